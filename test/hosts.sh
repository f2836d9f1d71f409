#!/bin/sh
# Builds the library for C, and runs the examples in README.md and hosts/c, and the tests in test/c.
# It runs in the package's folder.
set -eu

stet build --lib c decom.stet -o dist/c

# An argument that's tested on its way in aborts the caller if it's bad, before any claim applies.
# So exports take plain numbers, and refuse the bad ones. Only a channel's `kind` has to be tested.
tested=$(grep -o '"name":"[^"]*"[^{}]*"is_tested":true' dist/c/decom.json | cut -d'"' -f4 |
  paste -sd' ')
if [ "$tested" != channels ]; then
  echo "Only channels should be able to abort a call, but these can: $tested" >&2
  exit 1
fi

# Builds the program at this path, and runs it.
run() {
  program=dist/$(basename "$1" .c)
  cc -O2 -Wall -Wextra -Werror -iquote dist/c -iquote hosts/c "$1" dist/c/libdecom.a -pthread \
    -o "$program"
  "$program"
}

# Prints README.md's listing in this language that has this number, from 1.
listing() {
  awk -v fence="\`\`\`$1" -v number="$2" \
    '/^```/ { is_inside = $0 == fence && ++count == number; next } is_inside' README.md
}

# README.md's C is built just as it's shown, and has to print what's shown below it.
for number in $(seq "$(grep -c '^```c$' README.md)"); do
  listing c "$number" > dist/readme.c
  run dist/readme.c > dist/readme.txt
  listing output "$number" | diff - dist/readme.txt
done

for example in ground live; do
  run hosts/c/$example.c > dist/$example.txt
  diff hosts/c/$example.expected dist/$example.txt
done

run test/c/interface.c
run test/c/load.c
run test/c/heaps.c
