#!/bin/sh
# One save wins many settings, a large group, every member of a long keyed list and its order.
set -eu

size=${SIZE:-30000}

# Every value is $1. The list lacks the multiples of $2, and starts with its entries $3.
settings() {
  awk -v size="$size" -v value="$1" -v gap="$2" -v first="$3" 'BEGIN {
    split(first, start, " ")
    for (part = 1; part <= 2; part++) {
      printf "%s\"part%d\": {\n", part == 1 ? "{" : "", part
      for (n = 1; n <= size; n++) printf "  \"key%d\": %d,%s\n", n, value, n % 10 ? "" : " // about " n
      print "},"
    }
    print "\"recent\": ["
    for (n = 1; n <= size; n++) {
      if (n % gap) printf "  {\"file\": %d, \"line\": %d},\n", n in start ? start[n] : n, value
    }
    print "]}"
  }'
}

cat > s.json.rules <<END
{"keys": {"/recent": "file"}, "groups": {"g": ["/part2"]}, "latest": ["/part1", "/part2", "/recent"]}
END
settings 0 $((size + 1)) '1 2 3' > s.json
copy=$("$PROGRAM" open s.json --pid $$)
settings 1 $((size + 1)) '2 1 3' > s.json
settings 2 5 '1 3 2' > "$copy"
"$PROGRAM" close s.json --pid $$
[ -z "$("$PROGRAM" clashes s.json)" ]
settings 2 5 '1 3 2' | cmp - s.json
