#!/bin/sh
# Merges far more than a real settings file has, to catch work that grows with the square of its size.
set -eu

size=${SIZE:-30000}

# Every single value is $1, and half of them have a comment. The list starts with $2, and the set
# lacks the multiples of $3.
settings() {
  awk -v size="$size" -v value="$1" -v first="$2" -v gap="$3" 'BEGIN {
    print "{"
    for (n = 1; n <= size; n++) printf "  \"key%d\": %d,%s\n", n, value, n % 2 ? " // about " n : ""
    printf "  \"recent\": [\"file%d\"", first
    for (n = 1; n <= size; n++) if (n != first) printf ", \"file%d\"", n
    printf "],\n  \"words\": [\"word\""
    for (n = 1; n <= size; n++) if (n % gap) printf ", \"word%d\"", n
    print "]\n}"
  }'
}

echo '{"sets": ["/words"]}' > s.json.rules
settings 0 1 $((size + 1)) > s.json
one=$("$PROGRAM" open s.json --pid $$)
two=$("$PROGRAM" open s.json --pid $PPID)
settings 1 "$size" 4 > "$one"
settings 2 2 2 > "$two"

"$PROGRAM" close s.json --pid $$
"$PROGRAM" close s.json --pid $PPID 2> err
grep -q 'clashes to settle' err
[ "$("$PROGRAM" clashes s.json | wc -l)" = $((size * 3)) ]
"$PROGRAM" take s.json 1
"$PROGRAM" drop s.json --all

settings 1 "$size" 2 | sed 's/"key1": 1/"key1": 2/; s/"file1", "file2"/"file2", "file1"/' | cmp - s.json

# A group has a long list and many short ones. One window empties them, and an older one adds to each.
tabs() {
  awk -v size="$size" -v entries="$1" 'BEGIN {
    printf "{\"p\": {\"long\": ["
    for (n = 1; n <= size && entries != ""; n++) printf "\"tab%d\", ", n
    printf "%s]", entries
    for (n = 1; n <= size; n++) printf ", \"l%d\": [%s]", n, entries
    print "}}"
  }'
}

echo '{"groups": {"panel": ["/p"]}}' > t.json.rules
tabs '"old"' > t.json
older=$("$PROGRAM" open t.json --pid $$)
tabs '' > t.json
tabs '"old", "new"' > "$older"
"$PROGRAM" close t.json --pid $$ 2> /dev/null
if "$PROGRAM" take t.json 1 2> err; then exit 1; fi
[ "$(grep -o '"[a-z0-9]*"' err | wc -l)" = $((size * 2 + 1)) ]
"$PROGRAM" take t.json 1 --restore
cmp t.json - <<END
$(tabs '"old", "new"')
END
