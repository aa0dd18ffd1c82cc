#!/bin/sh
# month.sh DINER [DAYS [SECONDS]]
#
# Prints a made-up timeline for a diner: 30 evenings from 18:00 to midnight, with a customer every
# 300 seconds on average. The same arguments always give the same timeline.
set -eu

awk -v days="${2:-30}" -v pause="${3:-300}" '
  function below(n) { seed = seed * 16807 % 2147483647; return seed % n }
  function act(after_ms, what) {
    ms += after_ms
    if (ms >= 86400000) return
    printf "%d %02d:%02d:%02d.%03d %s\n", day, ms / 3600000, ms / 60000 % 60, ms / 1000 % 60,
      ms % 1000, what
  }
  # The front of the rack has the hits.
  function keys() { return (1 + below(1 + below(records))) (below(3) ? "A" : "B") }

  $1 == "booths" { for (i = 2; i <= NF; i++) booth[booths++] = $i }
  $1 == "record" { records++ }

  END {
    seed = 1957
    split("5 5 5 10", coins)
    for (day = 1; day <= days; day++) {
      for (ms = 64800000; ms < 86400000;) {
        name = booth[below(booths)]
        act(below(2000 * pause), name " coin " coins[1 + below(4)])
        act(below(5000), name " select " keys())
        # Now and then another booth tries its keys at about the same time.
        if (below(4) == 0) act(below(8000), booth[below(booths)] " select " keys())
      }
    }
  }
' "$1"
