#!/bin/sh
# Holds a great many orders at once. Each run takes about a second, unless a press or a call
# searches the held orders or the booths.
set -eu

make_diner() {
  echo "booths $(seq -s ' ' "$1")"
  seq "$2" | sed 's/.*/record Band & | Hit & 2:30 | Flip & 2:10/'
}

# Compares the lines that count the orders, the trains and the credit with standard input.
expect_counts() {
  timeout 20 "$PROGRAM" --resend diner timeline > out || { echo "it ended with the code $?"; exit 1; }
  grep -E '^  (orders|trains|credit) ' out > counts
  diff - counts
}

# In one tick, each booth pays for every side and presses its keys twice. Only each booth's first
# order is sent at once, and so garbled.
order_everything() {
  make_diner "$1" "$2" > diner
  awk -v booths="$1" -v records="$2" 'BEGIN {
    for (side = 0; side < 2 * records; side++) for (booth = 1; booth <= booths; booth++) {
      print "1 19:00:00", booth, "coin 5"
      for (i = 0; i < 2; i++) print "1 19:00:00", booth, "select", int(1 + side / 2) (side % 2 ? "B" : "A")
    }
  }' > timeline

  expect_counts <<END
  orders   1000000: 500000 accepted, 500000 refused
  trains   $((500000 + $1)) sent, $1 garbled
  credit   none left
END
}

order_everything 2 125000
order_everything 2500 100
order_everything 250000 1

# A revolution takes 4000.46 s here. Each booth presses just as the first one's order is called
# again, so that's garbled 99,999 times while the others pile up behind it.
make_diner 100000 1 > diner
seq 100000 | awk '{
  t = $1 < 3 ? 0 : ($1 - 2) * 400046
  at = sprintf("%d %02d:%02d:%02d.%02d", 1 + t / 8640000, t / 360000 % 24, t / 6000 % 60, t / 100 % 60, t % 100)
  print at, $1, "coin 5"
  print at, $1, "select 1A"
}' > timeline

expect_counts <<END
  orders   100000: 100000 accepted, 0 refused
  trains   299998 sent, 199998 garbled
  credit   none left
END
grep -q 'garbled  1A from 1 (try 99999), 1A from 100000$' out
