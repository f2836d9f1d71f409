#!/bin/sh
# Builds the library for C, and runs the C programs. It runs in the package's folder.
set -eu

stet build --lib c decom.stet -o dist/c

# An argument that's tested on its way in aborts the caller if it's bad, before any claim applies.
# So exports take plain numbers, and refuse the bad ones. Only a channel's `kind` has to be tested.
tested=$(grep -o '"name":"[^"]*"[^{}]*"is_tested":true' dist/c/decom.json | cut -d'"' -f4 |
  paste -sd' ')
if [ "$tested" != channels ]; then
  echo "Only channels should be able to abort a call, but these can: $tested" >&2
  exit 1
fi

compile() {
  cc -O2 -Wall -Wextra -Werror -iquote dist/c -iquote hosts/c "${2:-hosts/c}/$1.c" \
    dist/c/libdecom.a -pthread -o "dist/$1"
}

# README.md's C is built and run just as it's shown.
sed -n '/^```c$/,/^```$/{/^```/!p;}' README.md > dist/readme.c
compile readme dist
dist/readme > dist/readme.txt
echo '60 readings' | diff - dist/readme.txt

compile tests
dist/tests

for example in ground live; do
  compile $example
  dist/$example > dist/$example.txt
  diff hosts/c/$example.expected dist/$example.txt
done

compile load
dist/load

compile heaps
dist/heaps
