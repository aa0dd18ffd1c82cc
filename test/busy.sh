#!/bin/sh
# Runs a busy diner through the built program, for up to 30,000 evenings. The checksums are of what
# the program printed before it was tuned.
set -eu
busy=$(dirname "$0")/../examples/busy.sh

expect_checksum() {
  actual=$(cksum)
  [ "$actual" = "$2" ] || { echo "$1: expected the checksum $2, but got $actual"; exit 1; }
}

sh "$busy" diner > diner
sh "$busy" 30 | "$PROGRAM" diner | expect_checksum "a month" "2823948815 430717"

sh "$busy" 3000 > timeline
"$PROGRAM" diner timeline | expect_checksum "a named file" "2260777598 42352212"
"$PROGRAM" diner < timeline | expect_checksum "redirected input" "2260777598 42352212"
STET_CORES=1 "$PROGRAM" diner timeline | expect_checksum "one core" "2260777598 42352212"

sh "$busy" 30000 | "$PROGRAM" diner | expect_checksum "30,000 evenings" "1001750771 423887636"
