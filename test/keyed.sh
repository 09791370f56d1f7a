#!/bin/sh
# Two windows edit every entry of a long keyed list, and every entry clashes on one member.
set -eu

size=${SIZE:-50000}

# Each entry has the line $1 and the pin $2, and every tenth has a comment.
recent() {
  awk -v size="$size" -v line="$1" -v pin="$2" 'BEGIN {
    print "{\"recent\": ["
    for (n = 1; n <= size; n++) {
      printf "  {\"file\": \"f%d\", \"line\": %d, \"pin\": %s},%s\n",
        n, line, pin, n % 10 ? "" : " // about " n
    }
    print "]}"
  }'
}

echo '{"keys": {"/recent": "file"}}' > s.json.rules
recent 1 false > s.json
one=$("$PROGRAM" open s.json --pid $$)
two=$("$PROGRAM" open s.json --pid $PPID)
recent 2 false > "$one"
recent 3 true > "$two"
"$PROGRAM" close s.json --pid $$
"$PROGRAM" save s.json --pid $PPID 2> err
grep -q 'clashes to settle' err
recent 2 true | cmp - s.json

# The clashes are as quick to renew, list and take once the rule is gone.
rm s.json.rules
echo >> "$two"
"$PROGRAM" close s.json --pid $PPID 2> /dev/null
[ "$("$PROGRAM" clashes s.json | wc -l)" = $((size * 3)) ]
"$PROGRAM" take s.json 1
recent 2 true | sed '2s/"line": 2/"line": 3/' | cmp - s.json
