# Jukebox with wall boxes

Simulates a diner's mechanical jukebox. Each booth's wall box sends orders as pulses down one shared
wire, a decoder raises a pin for each side that it hears, and a carriage sweeps the rack to find,
flip and play the records. It prints the playing order, the waits and the garbled orders.

    $ stet build
    $ tmp/main examples/diner.txt examples/evening.txt
    Day 1
      19:00:07.76  playing  4A Sha-La Saturday, by The Del-Rays (window waited 0:04)
      19:00:20.00  refused  9A from corner: no credit
      19:00:31.56  garbled  2B from window, 9A from corner
      19:02:17.76  playing  9A A Nickel's Worth of You, by Dottie Lane (corner waited 1:38, counter waited 1:03)
      19:05:03.76  playing  2B Rain on Route 9, by Rita Vale (window waited 4:19)
    Totals
      orders   7: 4 accepted, 2 garbled, 1 refused
      plays    3, with 1 order merged
      waits    1:46 on average, 4:19 at most
      takings  $0.40
      credit   window 4, corner 1

This makes up a month of evenings, and prints only its totals:

    $ examples/month.sh examples/diner.txt | tmp/main --totals examples/diner.txt

That month takes a few milliseconds.

## Speed
This makes 30,000 evenings in a busy diner, which is 8.6 million lines and 303 MB:

    $ examples/busy.sh diner > tmp/diner; examples/busy.sh 30000 > tmp/timeline
    $ tmp/main tmp/diner tmp/timeline > tmp/listing

Writing their 424 MB listing took 0.25 s and 34 MB on four cores, or 0.75 s and 30 MB on one
(`STET_CORES=1`). Most of the memory holds the timeline, at three bytes a line, since nothing is
printed until all of it has been checked. Lines with single spaces are the quickest to read, and a
pipe is read by one core.

| Step | Module | Cores |
|-|-|-|
| Read the lines, and pack them onto a tape | input, timeline, tape | all, on parts of the file |
| Run the wall boxes and the decoder | wall_boxes, pulses | one batch at a time |
| Run the pins and the carriage | jukebox, carriage | one batch at a time |
| Write the listing | listing, page | any number of batches |
| Print it | pipeline | one batch at a time |

The last four overlap, on up to four cores, and src/agenda.stet shares out the jobs.

## Input
The diner's file names the booths, and lists the records from slot 1 on, each with its artist, its A
side and its B side.

    booths window corner
    record The Starlighters | Blue Neon 2:31 | Last Call 2:12

The timeline is a second file, or standard input. Each line has a day, a time, a booth and what
happens there, in order of time. A coin of 5, 10 or 25 cents buys 1, 2 or 6 plays.

    1 19:00:02 window coin 25
    1 19:00:05.5 window select 1B

Both may have blank lines, and lines that begin with `#`. The exit code is 1 for a mistake in
either, 2 for a bad option or a file that can't be read, and 3 if output was lost.

## The machine
Everything runs on one clock, with ticks of 20 ms. A rotor sends 25 pulses a second, in four groups:

    booth   slot        side  filler
    |.|.|...|.|.|.|.|...|.|...|.|.|.|     is booth 3 ordering 5B

The filler makes every train the same length. So trains that overlap are either too long together
or, if they start in step, have too few gaps. The decoder sees only the wire, and rejects both.

The carriage passes a pin every 0.1 s. It takes 2 s to lift a record or return it, and 1 s to flip
it. It plays both sides in either direction, and parks where it is when no pin is raised.

## What's proved
These hold for any number of booths and records.
- Trains that overlap on the wire raise no pin and spend no credit, even if they're in step.
- A train that has the wire to itself is read as the booth and the side that were pressed. It costs
  that booth one credit and the others nothing. A booth with no credit can't send.
- An order for a side that's already waiting changes nothing in the carriage or its pins.
- A raised pin drops only as its own side is played, and no later than the sweep after the one in
  which it went up. The carriage reads no other pin until that song is over.
- The carriage plays a side only for a raised pin, and never parks while one is raised.
- When the carriage has caught up with a batch of accepted orders, each one's side is waiting or has
  been played, and no other side has been added to those.
- After every play, every record is back in its own slot, the right way round.

## What's only tested
- The code that joins those parts: that it drives them at the right ticks, hands each of the
  decoder's readings to the pins, runs on until the music stops, and matches orders and waits to
  plays. It's compared with a plain model that takes every tick in turn and counts single pulses
  (src/model.tests).
- Reading the two inputs, packing the timeline and writing the report. The timeline's reader and the
  report are compared with a plain version (src/plain.tests), on made-up and damaged input.
- That the answer is the same however the work is cut up and shared among the cores.

Indexes, sums and the conditions on calls that aren't proved are checked as the program runs.
