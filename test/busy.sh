#!/bin/sh
# Runs a busy diner through the built program, for up to 30,000 evenings. The checksums are of what
# the program printed before it was tuned.
set -eu
busy=$(dirname "$0")/../examples/busy.sh

expect_checksum() {
  actual=$(cksum)
  [ "$actual" = "$2" ] || { echo "$1: expected the checksum $2, but got $actual"; exit 1; }
}

sh "$busy" diner > diner
sh "$busy" 30 | "$PROGRAM" diner | expect_checksum "a month" "2823948815 430717"

sh "$busy" 3000 > timeline
"$PROGRAM" diner timeline | expect_checksum "a named file" "2260777598 42352212"
"$PROGRAM" diner < timeline | expect_checksum "redirected input" "2260777598 42352212"
STET_CORES=1 "$PROGRAM" diner timeline | expect_checksum "one core" "2260777598 42352212"

sh "$busy" 30000 | "$PROGRAM" diner | expect_checksum "30,000 evenings" "1001750771 423887636"

# The cores have to stop together when the output is lost, and a late mistake has to print nothing.
code=0
timeout 20 "$PROGRAM" diner timeline > /dev/full 2> err || code=$?
[ "$code" = 3 ] || { echo "a full disk gave the exit code $code: $(cat err)"; exit 1; }

echo '1 19:00:00 window coin 5' >> timeline
code=0
"$PROGRAM" diner timeline > out 2> err || code=$?
[ "$code" = 1 ] && [ ! -s out ] && grep -q "line $(grep -c '' timeline): this is earlier" err ||
  { echo "a late mistake gave the exit code $code: $(cat err)"; exit 1; }
