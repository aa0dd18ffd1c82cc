# Notes

## Open questions
SPEC.md leaves these open. Each has the answer that the program gives today.
- **Does an order that merges with a waiting one still cost a credit?** Yes. The wall box can't see
  the pins, and the booth does hear its song.
- **Does a wall box send a garbled order again?** No. It keeps the credit, and somebody has to press
  the keys again.
- **Is the side that's playing still "waiting"?** No. Its pin drops when the record is lifted, so an
  order that arrives after that gets a play of its own.
- **What is a sweep?** One pass along the rack, in either direction. A side plays in the sweep
  during which its pin was raised, or in the next one.
- **Does a carriage return by itself end a line?** No, only LF or CR LF does. So a timeline with old
  Mac line endings is one line, and if that begins with `#`, the report is empty and the exit code 0.

## Rules that must always hold
1. If my order overlaps another on the wire, no song is selected by it and I keep my credit.
2. If my order has the wire to itself, it selects the song that I chose, and costs my booth one
   credit. Nobody else pays, and nobody orders without credit.
3. Orders for a side that's already waiting merge into one play.
4. Every waiting side plays within two sweeps, however many other orders come in.
5. Nothing plays unless somebody ordered it.
6. A record always returns to its own slot, the right way round.

## Other rules
- A rotor has a contact for each booth and each slot, so a larger diner has longer trains and more
  garbled orders. A revolution takes 40 ms for each booth and each record, and 0.42 s more.
- A revolution ends with 0.2 s of silence, and an order that starts in that time is an overlap too.
- A chain of overlapping orders is garbled as a whole, and listed on one line when the last one ends.
- A wall box refuses its keys while its rotor turns, but still takes coins.
- A time is rounded down to its tick. Within a tick the carriage acts first, then the decoder, and
  then the customers in the order of their lines.
- The carriage starts parked at 1A, heading up the rack. Pins run 1A, 1B, 2A and so on, and a record
  goes back to its slot even between its two sides.
- The carriage parks just past the side that it played last, and keeps its heading. So to play that
  side again, it goes to the end of the rack and back.
- The jukebox never closes: credit, waiting sides and the carriage's place carry over to the next
  day, and it plays on after the last line until no side waits.
- A wait runs from pressing the keys until the needle comes down, and is shown to the nearest
  second. The average counts every accepted order, including those that merged.
- A selection that isn't in the rack is a mistake in the input, since a wall box has no such keys.
  After any mistake nothing is played. Keys may be in lower case.
- A day's number and a song's minutes go up to 999999, so that the clock can't overflow. A time has
  at most three decimals, and a side lasts at least a second.
- A booth's name is one word. Artists and titles can't contain `|` or control characters, even tabs.
  A comment may hold any bytes.
