# Notes

## Open questions
None.

## Rules that must always hold
1. If my train overlaps another on the wire, no song is selected by it and I keep my credit.
2. If my train has the wire to itself, it selects the song that I chose, and costs my booth one
   credit. Nobody else pays, and nobody orders without credit.
3. Orders for a side that's already waiting merge into one play.
4. Every waiting side plays within two sweeps, however many other orders come in.
5. Nothing plays unless somebody ordered it.
6. A record always returns to its own slot, the right way round.
7. With `--resend`, every order that a box takes is accepted exactly once, as it was keyed, and in
   the order of the presses across the whole diner. It costs one credit, however often it's sent.
8. A box never holds more orders than its booth has credits.
9. Every play that a booth's coins bought is counted just once: it's spent on an accepted order, or
   cleared, or still that booth's credit at the end.
10. A `clear` takes credit from its own booth alone.
11. A report, or a mistake that I'm told of, comes from one whole version of each of my files.
12. A `#` by itself never becomes a booth, or a word of an artist or a title.

## Other rules
- A rotor has a contact for each booth and each slot, so a larger diner has longer trains and more
  garbled orders. A revolution takes 40 ms for each booth and each record, and 0.42 s more.
- A revolution ends with 0.2 s of silence, and an order that starts in that time is an overlap too.
- A chain of overlapping orders is garbled as a whole, and listed on one line when the last one ends.
- Without `--resend`, a wall box refuses its keys while its rotor turns, but still takes coins. A
  garbled order isn't sent again.
- With `--resend`, a box holds each order from the press until the decoder accepts it, and takes its
  keys while its rotor turns. It refuses them for the first that applies of `already holding it`,
  `no credit` and `no credit to spare`.
- A box that holds nothing else sends a new order at once, and can garble any train. Each verdict of
  the decoder calls the oldest order that's held, whose train starts ahead of that tick's lines.
- A `clear` stops no order. It leaves one credit for each order that the box holds or, without
  `--resend`, one while its rotor turns. Once the rotor is home that credit is unused again, even if
  the garbled chain goes on.
- A `clear` doesn't cancel the credit of a train that turns out to be garbled. Without `--resend`,
  the next party can use that credit, unless the box is cleared again.
- An order that merges with a waiting one still costs a credit.
- The side that's playing isn't waiting. Its pin drops when the record is lifted, so an order that
  arrives after that gets a play of its own.
- A sweep is one pass along the rack, in either direction. A side plays in the sweep during which
  its pin was raised, or in the next one. An order that a box still holds has raised no pin.
- A time is rounded down to its tick. Within a tick the carriage acts first, then the decoder, and
  then the customers in the order of their lines.
- The carriage starts parked at 1A, heading up the rack. Pins run 1A, 1B, 2A and so on, and a record
  goes back to its slot even between its two sides.
- The carriage parks just past the side that it played last, and keeps its heading. So to play that
  side again, it goes to the end of the rack and back.
- The jukebox never closes: credit, waiting sides and the carriage's place carry over to the next
  day, and it plays on after the last line until nothing is held and no side waits.
- A wait runs from pressing the keys until the needle comes down, and is shown to the nearest
  second. The average counts every accepted order, including those that merged. The time that an
  order is held is averaged and rounded in the same way.
- A selection that isn't in the rack is a mistake in the input, since a wall box has no such keys.
  After any mistake nothing is played. Keys may be in lower case.
- Only LF or CR LF ends a line, and not a carriage return by itself. So a timeline with old Mac line
  endings is one line, and if that begins with `#`, the report is empty and the exit code 0.
- A day's number and a song's minutes go up to 999999, so that the clock can't overflow. A time has
  at most three decimals, and a side lasts at least a second.
- A booth's name is one word. Artists and titles can't contain `|` or control characters, even tabs.
  A comment may hold any bytes.
