#!/bin/sh
# `run` waits for each process that its program leaves, and for no other, whatever children it
# started with.
set -eu

cat > late <<'END'
sleep 0.3
echo "{\"case\": $CASE}" > "$MANYWIN_FILE"
END

# It outlasts `run`, but not this script.
cat > bystander <<'END'
for _ in $(seq 600); do
  if [ -e "over-$CASE" ]; then break; fi
  sleep 0.05
done
touch "gone-$CASE"
END

export CASE=0
for earlier in '' 'true &' 'sleep 0.1 &' 'sh bystander &' 'sleep 0.1 & sh bystander &'; do
  for program in 'sh late' 'setsid -f sh late' 'setsid -f setsid -f sh late'; do
    CASE=$((CASE + 1))
    echo "$earlier exec run $program"
    sh -c "$earlier exec \"\$PROGRAM\" run s.json $program"
    grep -qw "$CASE" s.json
    [ ! -e "gone-$CASE" ]
    touch "over-$CASE"
    case $earlier in *bystander*) until [ -e "gone-$CASE" ]; do sleep 0.05; done ;; esac
    [ -z "$("$PROGRAM" status s.json)" ]
  done
done
