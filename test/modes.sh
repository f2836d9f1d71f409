#!/bin/sh
# Times layouts whose modes have many choices. It runs beside hosts.sh, so it has its own build.
set -eu

stet build --lib c decom.stet -o dist/modes
cc -O2 -Wall -Wextra -Werror -iquote dist/modes test/c/modes.c dist/modes/libdecom.a -pthread \
  -o dist/modes/run
dist/modes/run
