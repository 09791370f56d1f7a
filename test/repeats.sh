#!/bin/sh
# A long keyed list has a separator after each entry. Two windows each remove a different one.
set -eu

size=${SIZE:-30000}

# The separator after entry $1 is missing, and every tenth entry has a comment above it.
bar() {
  awk -v size="$size" -v gap="$1" 'BEGIN {
    print "{\"bar\": ["
    for (n = 1; n <= size; n++) {
      printf "%s  {\"id\": %d},\n%s", n % 10 ? "" : "  // about " n "\n", n, n == gap ? "" : "  \"-\",\n"
    }
    print "]}"
  }'
}

echo '{"keys": {"/bar": "id"}, "latest": ["/bar"]}' > s.json.rules
bar 0 > s.json
copy=$("$PROGRAM" open s.json --pid $$)
bar 1 > s.json
bar "$size" > "$copy"
"$PROGRAM" close s.json --pid $$ 2> err
grep -q '1 clash to settle' err
bar 1 | cmp - s.json
"$PROGRAM" take s.json 1
bar "$size" | cmp - s.json

# With every entry removed, all of the comments stay.
copy=$("$PROGRAM" open s.json --pid $$)
echo '{"bar": []}' > "$copy"
"$PROGRAM" close s.json --pid $$
bar 0 | grep -v '^  [{"]' | cmp - s.json
