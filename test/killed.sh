#!/bin/sh
# Kills `run` as early as it can. The copy has to last as long as its program does.
set -eu

same() { [ "$1" = "$2" ] || { echo "expected $2, but got $1"; exit 1; }; }

cat > soon <<'END'
for _ in $(seq 3000); do
  if eval "$1"; then exit; fi
  sleep 0.01
done
echo "never true: $1"
exit 1
END

is_recovered='"$PROGRAM" recover s.json && [ -z "$("$PROGRAM" status s.json)" ]'

cat > editor <<'END'
kill -9 $PPID
sleep 0.1
"$PROGRAM" recover s.json
sed -i s/11/14/ "$MANYWIN_FILE"
touch done
END
for _ in 1 2 3 4 5 6 7 8; do
  rm -f done
  echo '{"font":11}' > s.json
  "$PROGRAM" run s.json sh editor || same $? 137
  sh soon '[ -e done ]'
  sh soon "$is_recovered"
  same "$(cat s.json)" '{"font":14}'
done
