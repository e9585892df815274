# Notes

## Open questions
- **What is "the distance"?** It's taken to be the gap between the two friends' feet at the moment
  of a hit. An exchange is two returns in a row, one by each, and is as wide as the *smaller* of its
  two gaps, since only that much has been returned from by both.
- **Does a return count if it bounces once and then isn't played?** Here it does, as in table
  tennis, so it can complete an exchange even though it ends the rally.
- **Should the record outlast the program?** SPEC.md names no file, so nothing is saved. The record
  lasts until you quit, and is printed then.

## What must always hold
1. A return counts only after exactly one bounce, on the far half, and nobody plays a ball before
   that bounce.
2. A distance is recorded only when both of us have returned from it, one after the other.
3. My record is my widest exchange. It never shrinks, and it shows the arcs that were really played.
4. My partner doesn't cheat: they go by the ball they can see, never run faster than their fixed
   speed, and never hit a ball that's out of their reach.
5. The ball never passes through the net, a rafter or a wall, however fast it goes.
6. My partner is friendly: their return lands on the table, and I can get to it.
