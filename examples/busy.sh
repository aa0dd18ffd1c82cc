#!/bin/sh
# busy.sh diner
# busy.sh EVENINGS
#
# Prints a busy diner with 24 booths and 100 records, or a timeline for it. From 17:00 to midnight a
# customer comes every five minutes on average, drops a coin, and picks the songs that it buys 4 to
# 20 seconds apart, mostly among the hits. The same argument always gives the same text.
set -eu

awk -v what="$1" '
  function below(n) { seed = seed * 16807 % 2147483647; return seed % n }
  function word() { return words[1 + below(word_count)] }
  function song(seconds) {
    seconds = 120 + below(91)
    return sprintf("%s %s %d:%02d", word(), word(), seconds / 60, seconds % 60)
  }
  function keys() { return (1 + below(below(10) < 7 ? 15 : 100)) (below(4) ? "A" : "B") }

  # Customers overlap, so their lines wait here, in order of time.
  function plan(ms, text, i) {
    if (ms >= 86400000) return
    for (i = planned++; i > 0 && times[i - 1] > ms; i--) {
      times[i] = times[i - 1]
      texts[i] = texts[i - 1]
    }
    times[i] = ms
    texts[i] = text
  }

  function evening(day, arrival, ms, name, kind, picks, i) {
    planned = 0
    for (arrival = 61200000; arrival < 86400000;) {
      arrival += int(-300000 * log((1 + below(1000000)) / 1000000))
      name = booths[1 + below(24)]
      kind = below(20)
      plan(ms = arrival, name " coin " (kind < 8 ? 5 : kind < 16 ? 10 : 25))
      for (picks = kind < 8 ? 1 : kind < 16 ? 2 : 6; picks > 0; picks--) {
        plan(ms += 4000 + below(16001), name " select " keys())
      }
    }

    for (i = 0; i < planned; i++) {
      ms = times[i]
      printf "%d %02d:%02d:%02d.%03d %s\n", day, ms / 3600000, ms / 60000 % 60, ms / 1000 % 60,
        ms % 1000, texts[i]
    }
  }

  BEGIN {
    seed = 1957
    names = "window door middle corner kitchen counter jukebox pie-case"
    for (i = 1; i <= 8; i++) names = names " booth" i " stool" i
    split(names, booths)
    word_count = split("Blue Neon Cherry Moon Rain Coffee Saturday Boogie Midnight Darling " \
      "Highway Heartbreak Sugar Lonesome Rock Dream", words)

    if (what != "diner") {
      for (day = 1; day <= what + 0; day++) evening(day)
      exit
    }

    print "booths " names
    for (i = 0; i < 100; i++) print "record The " word() " Kings | " song() " | " song()
  }
'
