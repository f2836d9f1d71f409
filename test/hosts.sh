#!/bin/sh
# Builds the library for C, and runs the examples in README.md and hosts/c, and the tests in test/c.
# It runs in the package's folder.
set -eu

stet build --lib c decom.stet -o dist/c

# An argument that's tested on its way in aborts the caller if it's bad, before any claim applies.
# So exports take plain numbers, and refuse the bad ones. Only a channel's `kind` has to be tested.
tested=$(grep -o '"name":"[^"]*"[^{}]*"is_tested":true' dist/c/decom.json | cut -d'"' -f4 |
  paste -sd' ')
if [ "$tested" != channels ]; then
  echo "Only channels should be able to abort a call, but these can: $tested" >&2
  exit 1
fi

# Builds the program at this path, and runs it.
run() {
  program=dist/$(basename "$1" .c)
  cc -O2 -Wall -Wextra -Werror -iquote dist/c -iquote hosts/c "$1" dist/c/libdecom.a -pthread \
    -o "$program"
  "$program"
}

# README.md's C is built and run just as it's shown.
sed -n '/^```c$/,/^```$/{/^```/!p;}' README.md > dist/readme.c
run dist/readme.c > dist/readme.txt
echo '60 readings' | diff - dist/readme.txt

for example in ground live; do
  run hosts/c/$example.c > dist/$example.txt
  diff hosts/c/$example.expected dist/$example.txt
done

run test/c/interface.c
run test/c/load.c
run test/c/heaps.c
