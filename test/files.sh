#!/bin/sh
# Tries $PROGRAM on a real disk: inodes, modes, links, and many processes at once.
set -eu
. "$(dirname "$0")/helpers.sh"

mkdir dotfiles
echo '{"a": 0}' > dotfiles/real.json
chmod 640 dotfiles/real.json
ln -s dotfiles/real.json link.json

# A window that only respelled its copy leaves even the inode and its times alone.
before=$(stat -c '%i %y %z' dotfiles/real.json)
copy=$("$PROGRAM" open link.json --pid $$)
echo '{ "a":0.0 }' > "$copy"
"$PROGRAM" save link.json --pid $$
same "$(stat -c '%i %y %z' dotfiles/real.json)" "$before"

# Nor does it undo another window's change, or bring in a comment.
printf '{\n  // mine\n  "font": 11, "theme": "plain",\n}\n' > s.json
older=$("$PROGRAM" open s.json --pid $$)
"$PROGRAM" run s.json sed -i s/plain/dark/ {}
before=$(stat -c '%i %y' s.json)
printf '%s\n' '{"theme":"pl\u0061in", /* typed */ "font":11.0}' > "$older"
"$PROGRAM" close s.json --pid $$
same "$(stat -c '%i %y' s.json)" "$before"
same "$(cat s.json)" "$(printf '{\n  // mine\n  "font": 11, "theme": "dark",\n}')"
same "$("$PROGRAM" clashes s.json)" ''

# Both names lead to one window, and a merge keeps the link and the mode.
echo '{"a": 1}' > "$copy"
"$PROGRAM" save dotfiles/real.json --pid $$
echo '{"a": 2}' > "$copy"
"$PROGRAM" save link.json --pid $$
same "$(cat dotfiles/real.json)" '{"a": 2}'
same "$(stat -c %a dotfiles/real.json dotfiles/real.json.windows | paste -s -d ' ')" '640 700'
[ -L link.json ]

# A merge waits for a program that's rewriting the file in place.
echo '{"a": 3}' > "$copy"
(exec > link.json; touch started; sleep 0.3; echo '{"a": 2, "b": 1}') &
until [ -e started ]; do sleep 0.01; done
"$PROGRAM" close link.json --pid $$
wait
same "$(cat link.json)" '{"a": 3, "b": 1}'

# The printed path works even if it isn't UTF-8, and a folder isn't a settings file.
same "$(cat "$("$PROGRAM" open "$(printf 'caf\351')" --pid $$)")" '{}'
"$PROGRAM" open dotfiles --pid $$ 2>&1 | grep -q folder

# A named pipe in place of the rules is refused, and not waited for.
echo '{"a":1}' > piped.json
mkfifo piped.json.rules
code=0
timeout -s KILL 20 "$PROGRAM" run piped.json true 2> err || code=$?
same "$code $(cat piped.json)" '1 {"a":1}'
grep -q piped.json.rules err

# Twenty windows open and quit at the same time.
echo '{"recent": ["old"]}' > many.json
for n in $(seq 20); do
  sh -ec 'copy=$("$PROGRAM" open many.json --pid $$)
    sed -i "s/\[/[\"file$0\", /" "$copy"
    "$PROGRAM" close many.json --pid $$' "$n" &
done
wait
same "$(grep -o 'file[0-9]*' many.json | sort)" "$(seq -f file%g 20 | sort)"
same "$(ls many.json.windows)" ledger.json
