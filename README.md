# Jukebox with wall boxes

This command simulates the mechanical jukebox in an old diner. You describe the diner and say when
its customers drop coins and press keys. It prints the order in which the songs play, how long each
customer waits, and which orders are garbled or refused.

Each booth has a wall box, whose rotor sends an order as a train of pulses. The boxes share one
wire, so two trains that overlap garble each other. A decoder raises a pin for each record side that
it hears, and a carriage sweeps the rack to find, flip and play those records.

## Running it
Build the command, and give it a diner and a timeline:

    $ stet build
    $ tmp/main examples/diner.txt examples/evening.txt
    Day 1
      19:00:07.76  playing  4A Sha-La Saturday, by The Del-Rays (window waited 0:04)
      19:00:20.00  refused  9A from corner: no credit
      19:00:31.56  garbled  2B from window, 9A from corner
      19:02:17.76  playing  9A A Nickel's Worth of You, by Dottie Lane (corner waited 1:38, counter waited 1:03)
      19:05:03.76  playing  2B Rain on Route 9, by Rita Vale (window waited 4:19)
    Totals
      orders   7: 4 accepted, 2 garbled, 1 refused
      plays    3, with 1 order merged
      waits    1:46 on average, 4:19 at most
      takings  $0.40
      credit   window 4, corner 1

A wait runs from the press of the keys until the needle comes down.

If you name no timeline, it's read from standard input, and `--totals` or `-t` prints only the
totals. This makes up a month of evenings, which the jukebox plays in a few milliseconds:

    $ examples/month.sh examples/diner.txt | tmp/main --totals examples/diner.txt

## The two files
The diner's file names the booths, and lists the records from slot 1 on, each with its artist, its A
side and its B side.

    booths window corner
    record The Starlighters | Blue Neon 2:31 | Last Call 2:12

Each line of the timeline has a day, a time, a booth and what happens there, and the lines are in
order of time. A coin of 5, 10 or 25 cents buys 1, 2 or 6 plays. A selection names a slot and a
side, and a clear cancels the booth's unused credit.

    1 19:00:02 window coin 25
    1 19:00:05.5 window select 1B
    1 19:40:00 window clear

Both may have blank lines, and comments, which are lines that begin with `#`. A comment needs a line
of its own, so on a `booths` or `record` line, a `#` that's a word by itself is a mistake. Spaces
and tabs end a word, and so do a record's bars. A `#` in a longer word is ordinary text, as in the
booth `#1` or the title `Love Potion #9`. So a note with no space after its `#` isn't noticed:
`booths window #front` names two booths.

## Sending orders again
An ordinary wall box refuses its keys while its rotor is still sending the last order, and doesn't
send a garbled order again. `--resend` gives the diner wall boxes with a memory, so that you can
compare one timeline both ways:

    $ tmp/main --resend --totals examples/diner.txt examples/evening.txt
    Totals
      orders   7: 6 accepted, 1 refused
      trains   8 sent, 2 garbled
      held     0:02 on average, 0:03 at most
      plays    3, with 3 orders merged
      waits    2:14 on average, 4:34 at most
      takings  $0.40
      credit   window 3

- A box holds each order from the press until the decoder accepts it, and spends the credit then.
- It takes its keys even while its rotor turns. It refuses them if it's `already holding it`, if the
  booth has `no credit`, or if it holds an order for each credit and so has `no credit to spare`.
  The listing gives the first of those reasons that applies.
- A box that holds nothing else sends a new order at once, whatever is on the wire. Otherwise the
  order waits to be called.
- Whenever the decoder accepts an order or finishes with a garbled chain, it calls the oldest order
  that any box holds. A new press can garble that train too. The order then keeps its place, and the
  listing numbers the try: `garbled  1A from window (try 2), 2A from counter`.

`orders` counts presses, and `trains` counts every try. `held` runs from the press to acceptance, and
a wait still runs from the press to the needle.

## Clearing a booth's credit
When a party leaves, a `clear` line in the timeline cancels its booth's unused credit, with or
without `--resend`:

    1 19:40:00 window clear

The listing says how much that was, unless there was none:

    19:40:00.00  cleared  4 credits from window

The totals add up all of the booths on a line after the takings, such as `cleared  13 credits`,
which is left out if nothing was cancelled.

- No money is given back, and later coins buy credit as usual.
- A clear sends nothing down the wire, and leaves the sides that are waiting or playing alone.
- Credit that an order still needs isn't cancelled. That's one credit while the booth's rotor turns
  or, with `--resend`, one for each order that the box holds.
- Without `--resend` that order may be garbled. Its credit then stays on the box, as any garbled
  order's does, until it's used or the box is cleared again.

## Mistakes and exit codes
Both files are checked to the end before anything is played, so a mistake prints no part of a report.

The exit code is 1 for a mistake in either file, 2 for a bad option or a file that can't be read or
changes as it's read, and 3 if output was lost. A pipe that's closed early, as by `| head`, ends the
command quietly with 141.

### Saving a file during a run
A report or a mistake comes from one whole version of each file. If one is written to while it's
being read, even just to add lines, the command prints no report and exits with 2:

    jukebox: timeline changed while it was being read

That goes for the diner, the timeline, and a file that's given as standard input. Renaming another
file over it, as `mv` does, is always safe, and gives the report of one version.

A change is seen by the file's size and its time of modification. If only its time of status change
moves, as after a rename or a save that puts the old time back, the file is read again, and refused
if that happens in four readings running. Some changes can't be noticed:
- A save may be part done when the reading begins, and start no further write until it's over, as
  when the saving program is paused or is in one long write. The file is then read as it stands.
- A change may leave the size and both times as they were. It can do that if it comes within a tick
  of the disk's clock after the last change (a few milliseconds, or 2 s on FAT), through a memory
  mapping, or from another machine on a network disk.
- No change is noticed in a file that comes through a pipe, as from `cat timeline |`.
- If the file is standard input and was partly read already or is open for writing too (`<>`), a
  save that keeps the size and puts the time back isn't noticed. On a system with no /dev/stdin, no
  change to such a file is.

## The machine
Everything runs on one clock, with ticks of 20 ms. A rotor sends 25 pulses a second, in four groups:

    booth   slot        side  filler
    |.|.|...|.|.|.|.|...|.|...|.|.|.|     is booth 3 ordering 5B

The filler makes every train the same length. So trains that overlap are either too long together
or, if they start in step, have too few gaps. The decoder sees only the wire, and rejects both.

The carriage passes a pin every 0.1 s. It takes 2 s to lift a record or return it, and 1 s to flip
it. It plays both sides in either direction, and parks where it is when no pin is raised.

## What's proved
These rules hold for any number of booths and records, and with or without `--resend` unless they
say otherwise. `stet prove --thorough` proves them.

**From end to end** (src/whole_run.stet). The timeline's lines are read into entries on a *tape*,
which is played in batches, and the report is written from *logs* of what happened. These rules hold
from the tape to the logs, for batches of any size. Reading the lines and writing the report are
only tested.

Here an order waits from when the decoder accepts it until its record is lifted, which leaves out
any time that a box holds it. The report's waits are longer, as they run from the keys to the needle.
- Without `--resend`, every press of the keys is refused, garbled or accepted, just once, and as the
  booth and the side that were pressed. Keys are refused only while that booth's rotor turns, or
  when all that it bought before that tick has been spent or cleared.
- With `--resend`, every press is refused or accepted, just once and as it was keyed, and orders are
  accepted in the order of their lines. Keys are refused only if the box holds that order, or when
  all that it bought before that tick has been spent, cleared or kept for the orders that it holds.
- No order comes from anywhere else.
- A train is accepted if it has the wire to itself, and garbled if it overlaps another, even in step.
- A booth's credit is what its coins bought, less one for each of its accepted orders, and less what
  the logs say was cleared from it. So a garbled train costs nothing, and nobody pays for another
  booth's.
- Credit is cleared only from a booth that has a `clear` in that tick, and never logged as 0 credits.
- The logs have every cent that was paid, and no more.
- The run comes to an end, and by then each accepted order has been answered by exactly one play, of
  its own side.
- Every play answers at least one order, and only ones that were read before its record was lifted.
- An order never waits through a play of its own side, so orders for a waiting side merge.
- While an order waits, no other side plays more than twice.

**Of the machine's parts.**
- A train keeps its box busy for one revolution, and a booth with no credit can't send. The decoder
  gives its verdict on a train, or on a chain of overlapping ones, at the tick when the last rotor
  is home. A refusal is logged with a reason that's true at that moment.
- With `--resend`, a box never holds more orders than its booth has credits, or two for one side. It
  refuses for the first reason that applies, and sends a new order at once just if it holds no other.
  Each verdict calls the oldest order that's still held, in the same tick.
- A clear leaves its booth just one credit for each order that the box holds or is sending, and logs
  the rest. It changes no other booth's credit, and starts or stops no order.
- A pin is raised just while an order waits for its side. It drops only as that side is played, and
  no later than the sweep after the one in which it went up. The carriage never parks meanwhile.
- After each move of the gripper, every record is in its own slot with its A side up, apart from one
  that's in hand. That one's slot is empty, the carriage stays there, and it's flipped only for a B
  side. The needle plays the side whose pin dropped, and the carriage reads no other pin until the
  song is over and the record is back.

**Of the code around it.**
- A tape gives back just the entries that were put on it, in order, even if it was joined from
  parts. Whatever the input, they're in order of time, and name only the diner's booths and sides.
- The quick reader of times agrees with the plain one on any bytes, and both accept just the times
  of a 24-hour clock, with up to three decimals.
- The quick reader of lines makes one entry of each line that it counts, and its table of words never
  takes any bytes for a word that they don't spell.
- If each job that it gives out is done and handed in, the agenda gives every stage each batch once
  and in order, and prints their pages in that order. It doesn't stall, or stop with any left.

The command doesn't call src/whole_run.stet, which runs the same two stages in a plain loop. The
proofs keep a history of the wall boxes (src/history.stet) and a ledger of the carriage
(src/ledger.stet), whose rules hold in the command too. A build keeps neither.

## What's only tested
`stet test --thorough --scripts` runs these tests.
- Just when a record is lifted depends on the carriage's speed along the rack and on where it parks,
  and neither is proved. The whole machine is compared with a plain model that takes every tick in
  turn and counts single pulses (src/model.tests).
- Tests check the number of each try and the times that orders are held. test/held.sh checks that a
  run's time stays in proportion to the held orders.
- Tests check that the diner's file is read rightly, that the carriage is given its playing times,
  and that each line of the timeline becomes the entry that it spells, or the right mistake.
- Tests check that a file which is saved during a run is read as one whole version, or refused. They
  save made-up diners and timelines in six ways, before each file operation in turn.
  test/saved_over.sh tries the built program, with standard input too.
- Tests check how the report is written from the logs: the order of its lines, its walk along each
  play's orders, the waits and the totals. The timeline's reader and the report are compared with a
  plain version (src/plain.tests), on made-up and damaged input.
- test/cleared.sh checks that the printed report accounts for every play that was bought, and
  test/busy.sh checks the reports of up to 30,000 evenings against saved checksums.
- Tests check that the cores do each job that they take and hand in its result (src/pipeline.stet),
  and that the answer is the same however the work is shared among them.

## What's checked at run time
- Each booth, artist and title is checked as it's made, so that none has a `#` as a word by itself.
- A job that's handed in has to be one that the agenda gave out, and is still waiting for.
- Each batch that reaches the carriage has to begin at the tick where the one before it ended.
- Indexes, sums and the other conditions on calls are checked wherever they aren't proved.

A failed check stops the program, and the proofs are about runs in which none fails.

## Speed
This makes 30,000 evenings in a busy diner, which is 8.6 million lines and 303 MB:

    $ examples/busy.sh diner > tmp/diner; examples/busy.sh 30000 > tmp/timeline
    $ tmp/main tmp/diner tmp/timeline > tmp/listing

Writing their 424 MB listing took 0.25 s and 34 MB on four cores, or 0.75 s and 30 MB on one
(`STET_CORES=1`). Most of the memory holds the timeline, at three bytes a line, since nothing is
printed until all of it has been checked. Lines with single spaces are the quickest to read, and a
pipe is read by one core.

With `--resend` it took 0.5 s. A press or a call takes no more steps when many orders are held. Two
million that were held at once took 1.2 s and 460 MB.

## Finding your way in the code
src/main.stet has src/input.stet read the diner, and then takes the timeline through these steps.

| Step | Module | Cores |
|-|-|-|
| Read the lines, and pack them onto a tape | input, timeline, entry, tape | all, on parts of the file |
| Run the wall boxes and the decoder | customers, wall_boxes, memory, pulses | one batch at a time |
| Run the pins and the carriage | jukebox, carriage, rack | one batch at a time |
| Write the listing | listing, page | any number of batches |
| Print it | pipeline | one batch at a time |

The last four overlap, on up to four cores, and src/agenda.stet shares out the jobs. Each batch has
a log (src/log.stet), which the wall boxes and the carriage fill in and the listing reads.

A module's tests are beside it. src/main.tests and src/command/ test the whole command on a
simulated machine, and the scripts in test/ run the built program. The spec functions, the history,
the ledger, src/whole_run.stet, src/model.tests and src/plain.tests are there to check the code, so
keep them apart from it even where they look like copies. NOTES.md has the rules that must always
hold, and the finer rules that this page leaves out.
