#!/bin/sh
# Deletes s.json.windows under a `run`, and then opens another window, which also gets number 1.
set -eu
cp "$(dirname "$0")/helpers.sh" .
. ./helpers.sh

# The old window saves what it had loaded, and makes its folder again.
echo '{"theme":"plain","recent":["a","b"]}' > s.json
cat > editor <<'END'
export old="$MANYWIN_FILE" remembered="$(cat "$MANYWIN_FILE")"
echo "$old" > old-path
"$PROGRAM" run s.json sed -i 's/plain/dark/; s/"a",//' {}
rm -r s.json.windows
"$PROGRAM" run s.json sh -c 'mkdir -p "${old%/*}"; echo "$remembered" > "$old"'
END
code=0
"$PROGRAM" run s.json sh editor 2> err || code=$?
same "$(cat s.json)" '{"theme":"dark","recent":["b"]}'
same "$code" 1
grep -qF "$(cat old-path) has to be merged by hand" err
same "$(cat "$(cat old-path)")" '{"theme":"plain","recent":["a","b"]}'

# The old window quits instead.
echo '{"font":11}' > t.json
"$PROGRAM" run t.json sh -c '. ./helpers.sh; echo $$ > old-pid; soon "[ -e new-open ]"' &
old=$!
soon '[ -s old-pid ] && "$PROGRAM" status t.json | grep -q "process $(cat old-pid),"'
rm -r t.json.windows
"$PROGRAM" run t.json sh -c '. ./helpers.sh; touch new-open; soon "[ -e old-gone ]"
  sed -i s/11/14/ "$MANYWIN_FILE"' &
new=$!
wait "$old"
touch old-gone
wait "$new"
same "$(cat t.json)" '{"font":14}'
