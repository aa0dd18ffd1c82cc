#!/bin/sh
# Clears a busy diner's boxes through 3,000 evenings, often while an order is on its way. Then checks
# from the printed report that each booth's plays are all accounted for.
set -eu
busy=$(dirname "$0")/../examples/busy.sh

sh "$busy" diner > diner
sh "$busy" 3000 | awk '{ print } NR % 7 == 0 { print $1, $2, $3, "clear" }' > timeline

for option in "" --resend; do
  timeout 20 "$PROGRAM" $option diner timeline > out
  timeout 20 "$PROGRAM" $option --totals diner timeline > totals
  sed -n '/^Totals$/,$p' out | diff - totals

  tr -d '(,' < out | awk '
    FILENAME == "timeline" {
      if ($4 == "coin") bought[$3] += $5 == 5 ? 1 : $5 == 10 ? 2 : 6
      next
    }
    $2 == "playing" { for (i = 4; i < NF; i++) if ($i == "waited") counted[$(i - 1)]++ }
    $2 == "cleared" { counted[$6] += $3; listed += $3 }
    $1 == "cleared" { total = $2 }
    $1 == "credit" { for (i = 2; i < NF; i += 2) counted[$i] += $(i + 1) }
    END {
      for (booth in bought) if (bought[booth] != counted[booth]) {
        print booth " bought " bought[booth] " plays, but the report has " counted[booth]
        exit 1
      }
      if (!listed || listed != total) {
        print "the listing clears " listed " credits, but the totals say " total
        exit 1
      }
    }
  ' timeline -
done
