#!/bin/sh
# Builds the library for C, and runs the C programs. It runs in the package's folder.
set -eu

stet build --lib c decom.stet -o dist/c

compile() {
  cc -O2 -Wall -Wextra -Werror -iquote dist/c "hosts/c/$1.c" dist/c/libdecom.a -pthread \
    -o "dist/$1"
}

compile tests
dist/tests

compile ground
dist/ground > dist/ground.txt
diff hosts/c/ground.expected dist/ground.txt

compile load
dist/load
