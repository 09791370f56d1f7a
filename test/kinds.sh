#!/bin/sh
# Puts each kind of thing that isn't a file in place of each file that a command reads. The command
# has to name it and fail, and lose nothing.
set -eu

mkfifo pipe
mkdir folder
echo '{"a": 0}' > s.json
echo '{}' > s.json.rules

# Window 1 has a clash that's waiting, and a change that isn't merged yet.
copy=$("$PROGRAM" open s.json --pid $$)
"$PROGRAM" run s.json sed -i s/0/1/ {}
echo '{"a": 2}' > "$copy"
"$PROGRAM" save s.json --pid $$ 2> /dev/null
echo '{"a": 2, "b": 1}' > "$copy"
ledger=s.json.windows/ledger.json
before=$(cat s.json s.json.rules "$ledger" "$copy")

refuses() {
  path=$1
  shift
  mv "$path" aside
  for maker in mkfifo mkdir "ln -s $PWD/pipe" "ln -s $PWD/folder" 'ln -s /dev/null' 'ln -s nowhere'; do
    $maker "$path"
    for command in "$@"; do
      code=0
      timeout -s KILL 20 "$PROGRAM" $command > /dev/null 2> err || code=$?
      if [ "$code" != 1 ] || ! grep -qF "$path" err; then
        echo "after $maker $path, $command exited with $code: $(cat err)"
        exit 1
      fi
    done
    rm -d "$path"
  done
  mv aside "$path"
  [ "$(cat s.json s.json.rules "$ledger" "$copy")" = "$before" ]
}

set -- "save s.json --pid $$" "close s.json --pid $$"
refuses "$copy" "$@" "open s.json --pid $$" 'status s.json'
set -- "$@" 'run s.json true' "open s.json --pid $PPID" 'clashes s.json' 'take s.json 1'
refuses s.json.rules "$@"
refuses "$ledger" "$@" 'status s.json' 'recover s.json' 'drop s.json 1' 'discard s.json 1'

"$PROGRAM" close s.json --pid $$ 2> /dev/null
[ "$(cat s.json)" = '{"a": 1, "b": 1}' ]
