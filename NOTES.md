# Notes

## Open questions
SPEC.md leaves these open. Each has the answer that the program gives today.
- **Does an order that merges with a waiting one still cost a credit?** Yes. The wall box can't see
  the pins, and the booth does hear its song.
- **Does a wall box send a garbled order again?** No. It keeps the credit, and somebody has to press
  the keys again.
- **Is the side that's playing still "waiting"?** No. Its pin drops when the record is lifted, so an
  order that arrives after that gets a play of its own.
- **What is a sweep?** One pass along the rack, in either direction. A side plays in the sweep
  during which its pin was raised, or in the next one.

## Rules that must always hold
1. If my order overlaps another on the wire, no song is selected by it and I keep my credit.
2. If my order has the wire to itself, it selects the song that I chose, and costs my booth one
   credit. Nobody else pays, and nobody orders without credit.
3. Orders for a side that's already waiting merge into one play.
4. Every waiting side plays within two sweeps, however many other orders come in.
5. Nothing plays unless somebody ordered it.
6. A record always returns to its own slot, the right way round.
