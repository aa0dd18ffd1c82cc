#!/bin/sh
# 100,000 orders merge behind a long song, and a million coins drop while their record is lifted.
# That takes under a second, unless the orders are copied again for each small batch of coins.
set -eu

# A huge title makes the batches as small as they get.
printf 'booths a\nrecord A | %0600000d 2880:00 | Y 1:00\n' 0 > diner

{
  yes '1 00:00:00 a coin 25' | head -n 20000
  echo '1 00:00:00 a select 1A'
  seq 100000 | awk '{
    printf "%d %02d:%02d:%02d a select 1B\n", 1 + $1 / 86400, $1 / 3600 % 24, $1 / 60 % 60, $1 % 60
  }'
  yes '3 00:00:06 a coin 5' | head -n 1000000
} > timeline

timeout 20 "$PROGRAM" --totals diner timeline > out || { echo "it ended with the code $?"; exit 1; }
diff - out <<'END'
Totals
  orders   100001: 100001 accepted, 0 garbled, 0 refused
  plays    2, with 99999 orders merged
  waits    2046:46 on average, 2880:07 at most
  takings  $55000.00
  credit   a 1019999
END
