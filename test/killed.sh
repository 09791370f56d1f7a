#!/bin/sh
# Kills `run` as early as it can. The copy has to last as long as its program does.
set -eu
cp "$(dirname "$0")/helpers.sh" .
. ./helpers.sh

is_recovered='"$PROGRAM" recover s.json && [ -z "$("$PROGRAM" status s.json)" ]'

cat > editor <<'END'
kill -9 $PPID
sleep 0.1
"$PROGRAM" recover s.json
sed -i s/11/14/ "$MANYWIN_FILE"
touch done
END
for _ in 1 2 3 4 5 6 7 8; do
  rm -f done
  echo '{"font":11}' > s.json
  "$PROGRAM" run s.json sh editor || same $? 137
  soon '[ -e done ]'
  soon "$is_recovered"
  same "$(cat s.json)" '{"font":14}'
done

# `sh patient COPY` saves once it's told to.
cat > patient <<'END'
. ./helpers.sh
touch started
soon '[ -e go ]'
sed -i s/11/14/ "$1"
END

# Each command that recovers windows has to leave the copy until its editor has quit.
outlasts() {
  "$PROGRAM" recover s.json
  "$PROGRAM" run s.json true
  "$PROGRAM" open s.json --pid $$ > /dev/null
  "$PROGRAM" close s.json --pid $$
  touch go
  soon "$is_recovered"
  same "$(cat s.json)" '{"font":14}'
}

reset() {
  rm -f started go
  echo '{"font":11}' > s.json
}

# However the editor goes on from there, and whether it's the program or was left running by it.
for program in \
  'kill -9 $PPID; exec sh patient "$0"' \
  'kill -9 $PPID; exec env -i sh patient "$0"' \
  'kill -9 $PPID; sh patient "$0" &' \
  'kill -9 $PPID; setsid -f setsid -f sh patient "$0"' \
  'run=$PPID; (kill -9 $run; exec sh patient "$0") &' \
  'run=$PPID; (sleep 0.2; kill -9 $run; sh patient "$0" &) &'
do
  echo "$program"
  reset
  "$PROGRAM" run s.json sh -c "$program" {} || same $? 137
  soon '[ -e started ]'
  outlasts
done

# Whenever the kill comes, and with a recovery right behind it, the program has its copy if it starts.
for delay in $(seq 0 2 40); do
  reset
  {
    timeout --foreground -s KILL "$(printf 0.%03d1 "$delay")" "$PROGRAM" run s.json sh patient {} || true
    "$PROGRAM" recover s.json
    touch recovered
  } | { cat; touch ended; } &

  # The pipe closes once nothing is left that could start the program.
  soon '[ -e recovered ]'
  soon '[ -e started ] || [ -e ended ]'
  if [ -e started ]; then outlasts; else soon "$is_recovered"; fi
  wait
  rm recovered ended
done
