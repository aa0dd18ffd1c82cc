# Reviews

## 2027-01-08, at eded956
One bug, in reading the timeline. None was found in the machine's rules or in the report.

### Bug: a timeline that's copied over during a run is read as a mix of both versions

    yes '1 19:00:00 window coin 10' | head -n 8000000 > tmp/timeline
    yes '1 19:00:00 corner coin 25' | head -n 8000000 > tmp/new
    tmp/main --totals examples/diner.txt tmp/timeline &
    sleep 0.01; kill -STOP $!; cp tmp/new tmp/timeline; kill -CONT $!; wait $!

**Right answer.** Takings of $800000.00 with credit at `window` alone, or $2000000.00 with credit at
`corner` alone. README.md said that a timeline which is replaced during a run is read as one whole
version. Exit code 2 would do as well, which is what a file that shrinks gets.

**What it did.** In 6 of 10 runs it exited with 0 and no warning, and printed totals that neither
file has, such as:

    takings  $1809346.55
    credit   window 2542058, corner 40373850

In 3 it exited with 1 for a mistake that neither file has, such as `line 2803723: the diner has no
such booth`. In 1 it exited with 2 and `it's busy`.

The pause only makes it easy to see. With no pause, 2 million lines and `STET_CORES=1`, a `cp` that
began in the first 20 ms gave wrong totals in 11 of 80 runs, and on four cores in none of 80. Writing
in place by `dd conv=notrunc` did it on one core and on four, even with an 840 KB file. Replacing the
file by `mv` was right in all 2,360 runs.

### For the owner to decide
- **Should the next party be able to play on a cleared box?** This is the open question in NOTES.md.
  Without `--resend`, and with examples/diner.txt:

      1 19:00:00 window coin 25
      1 19:00:00 door coin 5
      1 19:00:01 door select 1A
      1 19:00:01 window select 2A
      1 19:00:01.5 window clear
      1 20:00:00 window select 3A

  The clear cancels 5 of the 6 credits. It keeps one for 2A, though that train has already
  overlapped another and can't be accepted. An hour later 3A plays with no new coin, which is what
  `clear` was meant to stop. With `--resend`, 2A spends that credit and 3A is refused.

### Tried, and found right
- 5,100 made-up diners and timelines, each with and without `--resend`, against a model that was
  written for this review in another language. Every report matched byte for byte, and every mistake
  had the right line. They had up to 257 booths, 2,100 records and 100,000 lines; presses and clears
  in one tick, and a tick either side of a verdict; midnights; booths named `clear`, `coin` or `#`;
  long and accented names; tabs, CR LF and byte-order marks; and damaged or cut-off text. They ran
  from files, pipes and redirects, on one, two and four cores.
- A link, a named pipe, a slow writer, a slow reader, and standard input that was partly read or
  closed. A full disk, a timeline given twice over, and the listing piped back in.
- Day 999999, songs of 999999:59, and numbers too large for 64 bits.
- A million orders in one garbled chain or behind very long songs, 500,000 booths, 200,000 records
  and a 200 MB comment. Each took under 2 s. Only their times and exit codes were checked.
- A timeline with old Mac line endings that begins with `#` gives an empty report and exit code 0.
  That's as NOTES.md says, and the owner has settled it.

## 2027-01-08, at f666692
A second review, of what the one above didn't try. It found no new bug. The code hasn't changed, so
the bug above is still open.

### For the owner to decide
- **Should a `#` note at the end of a line in the diner's file be skipped, or refused?** Today it's
  read as part of the diner, and changes the report with exit code 0 and no warning:

      sed '/^booths/s/$/  # from front to back/' examples/diner.txt > tmp/diner
      examples/month.sh examples/diner.txt | tmp/main --totals tmp/diner

  The note's five words become five more booths, so every train is longer. The month then has 126
  garbled orders and 2496 plays, where it has 102 and 2520 without the note. The report never names
  those booths, so nothing gives them away. A note after a record is refused unless it ends in a
  time: `Last Call 2:12 # the label says 3:05` plays for 3:05, with the rest in its title.

  This isn't counted as a bug, since README.md allows only whole lines as comments, and `#1` is a
  fair name for a booth. But such a note is easy to write, and in a timeline it's refused.

### Tried, and found right
- The answers to very large inputs, where the review above checked only times. Twelve timelines of
  200,000 to a million lines matched a new model byte for byte, with and without `--resend` and
  `--totals`. They had up to 600,000 booths and 300,000 records, long garbled chains, clears, and
  orders piled up behind very long songs. No listing took more than about 2 s.
- A 4.7 GB timeline of 180 million lines: its takings, its clear, and a mistake on its last line.
- The ticket's promise about timelines with no `clear`. The 30,000 busy evenings gave the same bytes
  as a build of ef82288, from before clears, and the best of 11 times was within 6% in each mode.
  The 14 given cases pass too.
- 3,000 runs, eight at a time, with `STET_CORES` from 2 to 8, tiny batches, and some pinned to one
  processor. None hung, and each printed what one core does.
- Every change of one byte in a coin, a select and a clear line, 26,624 in all. The quick reader and
  the word-by-word one gave the same report or the same mistake.
- The example diner and evening, cut at every byte. A `record` line or a timeline's line that's cut
  short is always refused. So are UTF-16, a folder, and the two files in the wrong order.
- Signals during a run. An interrupted run never exits with 0, and one that's stopped and resumed
  while it prints loses nothing.
- A timeline typed at a terminal, sockets, pipes that don't block, and a reader or a writer that
  stalls for 400 s. The listing appended to its own timeline. Output that's closed, or that meets a
  limit on file size, gives exit code 3.
- README.md's gap about the time that a box holds an order. When 24 booths keyed six songs each in
  under a minute, all were accepted, the last after 12:20. That's about as fast as the wire allows.

## Since those reviews
The bug is fixed, and the owner has settled both questions. README.md and NOTES.md have the rules.
