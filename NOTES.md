# Notes

## Rules that must always hold
1. If my train overlaps another on the wire, no song is selected by it and I keep my credit.
2. If my train has the wire to itself, it selects the song that I chose, and costs my booth one
   credit. Nobody else pays, and nobody orders without credit.
3. Orders for a side that's already waiting merge into one play.
4. Every waiting side plays within two sweeps, however many other orders come in.
5. Nothing plays unless somebody ordered it.
6. A record always returns to its own slot, the right way round.
7. With `--resend`, a box never holds more orders than its booth has credits. Each order that it
   takes is accepted exactly once, as it was keyed, and in the order of the presses across the whole
   diner. It costs one credit, however often it's sent.
8. Every play that a booth's coins bought is counted just once: it's spent on an accepted order, or
   cancelled by a `clear` at that same booth, or still that booth's credit at the end.
9. A report, or a mistake that I'm told of, comes from one whole version of each of my files.
10. A `#` by itself never becomes a booth, or a word of an artist or a title.

## Other rules
- A rotor has a contact for each booth and each slot, so a larger diner has longer trains and more
  garbled orders. A revolution takes 40 ms for each booth and each record, and 0.42 s more. It ends
  with 0.2 s of silence, and a train that starts in that time is an overlap too.
- A chain of overlapping trains is garbled as a whole, and listed on one line when the last ends.
- A wall box takes coins even while its rotor turns.
- Without `--resend`, the credit that a `clear` leaves for a garbled train is unused again as soon
  as that booth's rotor is home, even if the chain goes on.
- An order that merges with a waiting one still costs a credit. The side that's playing isn't
  waiting: its pin drops when the record is lifted, so a later order gets a play of its own.
- A sweep is one pass along the rack, in either direction. A side's two sweeps are counted from when
  its pin is raised, and an order that a box still holds has raised no pin.
- A time is rounded down to its tick. Within a tick the carriage acts first, then the decoder, then
  any box that the decoder calls, and then the customers in the order of their lines.
- Pins run 1A, 1B, 2A and so on, and a record goes back to its slot even between its two sides.
- The carriage starts parked at 1A, heading up the rack. Later it parks just past the side that it
  played last, and keeps its heading, so to play that side again it goes to the end and back.
- The jukebox never closes: credit, waiting sides and the carriage's place carry over to the next
  day, and it plays on after the last line until nothing is held and no side waits.
- Waits, and the times that orders are held, are shown to the nearest second. Their averages count
  every accepted order, including those that merged.
- A selection that isn't in the rack is a mistake in the input, since a wall box has no such keys.
  Keys may be in lower case.
- Only LF or CR LF ends a line, and not a carriage return by itself. So a timeline with old Mac line
  endings is one line, and if that begins with `#`, the report is empty and the exit code 0.
- A day's number and a song's minutes go up to 999999, so that the clock can't overflow. A time has
  at most three decimals, and a side lasts at least a second.
- A booth's name is one word. Artists and titles can't contain `|` or control characters, even tabs.
  A comment may hold any bytes.
