#!/bin/sh
# Tries `run` with real processes, signals and inotify.
set -eu
. "$(dirname "$0")/helpers.sh"

exit_code() { "$@" 2> /dev/null && echo 0 || echo $?; }
is_listed() { "$PROGRAM" status s.json | grep -q "process $(cat "pid-$1"),"; }
is_recovered() { "$PROGRAM" recover s.json && [ -z "$("$PROGRAM" status s.json)" ]; }

# `sh editor NAME` saves in place at once, and by a rename when it's told to quit or gets SIGTERM.
cat > editor <<'END'
quit() { sed -i s/started/finished/ "$MANYWIN_FILE"; exit 7; }
trap quit TERM
echo $$ > "pid-$1"
echo "{\"$1\": \"$1 started\"}" > "$MANYWIN_FILE"
for _ in $(seq 600); do
  if [ -e "quit-$1" ]; then quit; fi
  sleep 0.05
done
END
echo '{}' > s.json

# Saves are merged while the editors run, and again as they quit. SIGTERM is passed on.
"$PROGRAM" run s.json sh -c 'touch opened; for _ in $(seq 600); do
  if grep -q left s.json; then exec sh editor right; fi; sleep 0.05; done' &
right=$!
soon '[ -e opened ]'
"$PROGRAM" run s.json -- sh editor left &
left=$!
soon 'grep -q "right started" s.json'
kill "$left"
touch quit-right
for helper in "$left" "$right"; do
  code=0
  wait "$helper" || code=$?
  same "$code" 7
done
same "$(tr -d '\n' < s.json)" '{  "left": "left finished",  "right": "right finished"}'
same "$("$PROGRAM" status s.json)" ''

# An editor that forks into the background is followed to its end.
"$PROGRAM" run s.json setsid -f sh editor forked &
helper=$!
soon 'grep -q "forked started" s.json'
touch quit-forked
wait "$helper"
grep -q 'forked finished' s.json

# A reader that the shell started for `run` only ends after `run` does, as with `> >(tee log)`.
mkfifo pipe
timeout -s KILL 20 sh -c 'cat pipe & exec "$PROGRAM" run s.json true > pipe'

# An editor outlives its helper, and keeps its window until it quits.
outlive() {
  signal=$1
  shift
  "$PROGRAM" run s.json "$@" editor "$signal" &
  helper=$!
  soon 'grep -q "$signal started" s.json'
  soon 'is_listed "$signal"'
  kill -s "$signal" "$helper"
  wait "$helper" 2> /dev/null || same $? 137
  same "$(exit_code is_recovered)" 1
  touch "quit-$signal"
  soon is_recovered
  grep -q "$signal finished" s.json
}
outlive KILL sh
outlive TERM setsid -f sh

# The program gets the copy's path, its other arguments and its input as they were given.
same "$("$PROGRAM" run s.json cat {})" "$(cat s.json)"
same "$(echo typed | "$PROGRAM" run s.json cat)" typed
odd=$(printf 'caf\351')
same "$("$PROGRAM" run s.json printf '%s|' --help '' -- "$odd")" "--help||--|$odd|"

same "$(exit_code "$PROGRAM" run s.json)" 2
same "$(exit_code "$PROGRAM" run s.json ./missing)" 127
same "$(exit_code "$PROGRAM" run s.json ./editor)" 126
same "$(exit_code "$PROGRAM" run s.json sh -c 'kill -KILL $$')" 137
same "$("$PROGRAM" status s.json)" ''

# The path can be an option's value, and the changes count whatever the program exits with.
echo '{"font": 11}' > t.json
same "$(exit_code "$PROGRAM" run t.json sh -c 'sed -i s/11/14/ "${0#--settings=}"; exit 7' --settings={})" 7
same "$(cat t.json)" '{"font": 14}'

# If a script becomes `run`, its own window's changes count, even if nothing can be started.
same "$(exit_code sh -c 'echo "{\"edited\": 1}" > "$("$PROGRAM" open s.json --pid $$)"
  exec "$PROGRAM" run s.json ./missing')" 127
grep -q edited s.json

# An editor that dies halfway through a save erases nothing.
cp s.json before
same "$(exit_code "$PROGRAM" run s.json truncate -s 0 {})" 1
cmp s.json before

# Its broken copy stays until it's discarded.
same "$(exit_code "$PROGRAM" run t.json sh -c 'echo "{\"font\": 1" > "$MANYWIN_FILE"')" 1
same "$(exit_code "$PROGRAM" recover t.json)" 1
same "$("$PROGRAM" status t.json | cut -d : -f 1)" 'window 2 (has quit, not merged yet)'
same "$(cat t.json.windows/2-*/t.json)" '{"font": 1'
"$PROGRAM" discard t.json 2
"$PROGRAM" recover t.json
same "$("$PROGRAM" status t.json)" ''
same "$(cat t.json)" '{"font": 14}'
