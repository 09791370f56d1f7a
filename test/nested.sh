#!/bin/sh
# Opens windows from inside other windows, whose `run` has inherited the processes that open them.
set -eu
cp "$(dirname "$0")/helpers.sh" .
. ./helpers.sh

# `sh inherited PID` waits until the program has exited, and `run` has recorded that process.
cat > inherited <<'END'
. ./helpers.sh
soon "[ \$(cut -d ' ' -f 4 /proc/$1/stat) = $RUN ] && grep -q '\"pid\": *$1,' s.json.windows/ledger.json"
END

# An editor goes into the background, and starts a second window.
echo '{"theme":"plain","font":11}' > s.json
cat > first <<'END'
. ./helpers.sh
loaded=$(cat "$MANYWIN_FILE")
soon '[ -e second-saved ]'
echo "$loaded" | sed s/11/14/ > "$MANYWIN_FILE"
touch first-saved
soon '[ ! -e /proc/$(cat second-pid) ]'
echo "$loaded" | sed s/11/16/ > "$MANYWIN_FILE"
END
cat > second <<'END'
echo $$ > second-pid
sh inherited $$
exec "$PROGRAM" run s.json sh -c 'sed -i s/plain/dark/ "$MANYWIN_FILE"
  touch second-saved
  . ./helpers.sh
  soon "[ -e first-saved ]"'
END
"$PROGRAM" run s.json sh -c 'export RUN=$PPID; sh first & sh second &'
same "$(cat s.json)" '{"theme":"dark","font":16}'
same "$("$PROGRAM" clashes s.json)" ''

# An editor restarts itself, after another window has saved.
echo '{"theme":"plain"}' > s.json
cat > restart <<'END'
export RUN=$PPID
"$PROGRAM" run s.json sed -i s/plain/dark/ {}
sh -c 'sh inherited $$; exec "$PROGRAM" run s.json cat {}' &
END
same "$("$PROGRAM" run s.json sh restart)" '{"theme":"dark"}'

# A script opens twice, and the editor that started it exits in between.
cat > script <<'END'
"$PROGRAM" open s.json --pid $$ > copies
touch opened
sh inherited $$
"$PROGRAM" open s.json --pid $$ >> copies
"$PROGRAM" close s.json --pid $$

# Its window is closed now, and the editor's isn't its to close.
"$PROGRAM" close s.json --pid $$ 2> /dev/null || echo refused
[ -e "$MANYWIN_FILE" ] && echo kept
END
said=$("$PROGRAM" run s.json sh -c '. ./helpers.sh; export RUN=$PPID; sh script & soon "[ -e opened ]"')
same "$(uniq -c copies | awk '{ print $1 }')" 2
same "$(echo $said)" 'refused kept'

# An editor becomes a `run`, and so does a script that has a copy.
for starter in '"$PROGRAM" run s.json sh becomes' 'MANYWIN_FILE= sh becomes'; do
  cat > becomes <<'END'
export earlier="${MANYWIN_FILE:-$("$PROGRAM" open s.json --pid $$)}"
exec "$PROGRAM" run s.json sh -c '[ "$MANYWIN_FILE" != "$earlier" ] && [ -e "$earlier" ]'
END
  eval "$starter"
  same "$("$PROGRAM" status s.json)" ''
done

# The program itself can name its window by its pid.
"$PROGRAM" run s.json sh -ec '[ "$("$PROGRAM" open s.json --pid $$)" = "$MANYWIN_FILE" ]
  "$PROGRAM" save s.json --pid $$'
