#!/bin/sh
# Merges far more than a real settings file has, to catch work that grows with the square of its size.
set -eu

size=${SIZE:-30000}

# Every single value is $1, and half of them have a comment. The list starts with $2, and the set
# lacks the multiples of $3.
settings() {
  awk -v size="$size" -v value="$1" -v first="$2" -v gap="$3" 'BEGIN {
    print "{"
    for (n = 1; n <= size; n++) printf "  \"key%d\": %d,%s\n", n, value, n % 2 ? " // about " n : ""
    printf "  \"recent\": [\"file%d\"", first
    for (n = 1; n <= size; n++) if (n != first) printf ", \"file%d\"", n
    printf "],\n  \"words\": [\"word\""
    for (n = 1; n <= size; n++) if (n % gap) printf ", \"word%d\"", n
    print "]\n}"
  }'
}

echo '{"sets": ["/words"]}' > s.json.rules
settings 0 1 $((size + 1)) > s.json
one=$("$PROGRAM" open s.json --pid $$)
two=$("$PROGRAM" open s.json --pid $PPID)
settings 1 "$size" 4 > "$one"
settings 2 2 2 > "$two"

"$PROGRAM" close s.json --pid $$
"$PROGRAM" close s.json --pid $PPID 2> err
grep -q 'clashes to settle' err
[ "$("$PROGRAM" clashes s.json | wc -l)" = $((size * 3)) ]
"$PROGRAM" take s.json 1
"$PROGRAM" drop s.json --all

settings 1 "$size" 2 | sed 's/"key1": 1/"key1": 2/; s/"file1", "file2"/"file2", "file1"/' | cmp - s.json
