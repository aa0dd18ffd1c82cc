#!/bin/sh
# Runs whole months through the built program, and checks that the listing accounts for every order.
set -eu
examples=$(dirname "$0")/../examples

check_month() {
  sh "$examples/month.sh" "$@" > timeline
  timeout 20 "$PROGRAM" "$1" timeline > out

  awk -v pressed="$(grep -c ' select ' timeline)" '
    $2 == "playing" { plays++; heard += gsub(/ waited /, "") }
    $2 == "garbled" { garbled += gsub(/ from /, "") }
    $2 == "refused" { refused++ }
    $1 == "orders" || $1 == "plays" { $1 = $1; totals = totals $0 "; " }
    END {
      listed = sprintf("orders %d: %d accepted, %d garbled, %d refused; ", pressed, heard, garbled, refused)
      listed = listed sprintf("plays %d, with %d orders merged; ", plays, heard - plays)
      if (listed != totals || !plays || !garbled || !refused) {
        print "the listing has " listed "but the totals say " totals
        exit 1
      }
    }
  ' out
}

check_month "$examples/diner.txt"

# A packed house, with 200 sides, 40 booths and a customer every few seconds.
{
  echo "booths $(seq -s ' ' 40)"
  seq 100 | sed 's/.*/record Band & | Hit & 2:30 | Flip & 2:10/'
} > large
check_month large 31 3
