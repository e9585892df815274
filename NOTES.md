# Notes

## Open questions
- **How far may the player stray and still expect a ball they can get to?** A player who lobs and
  then runs off can outrun the partner's return. Rule 6 allows 10 m, since the first misses come
  just short of 11 m.
- **What is "the distance"?** It's taken to be the gap between the two friends' feet at the moment
  of a hit. An exchange is two returns in a row, one by each, and is as wide as the *smaller* of its
  two gaps, since only that much has been returned from by both.
- **Does a return count if it bounces once and then isn't played?** Here it does, as in table
  tennis, so it can complete an exchange even though it ends the rally. That includes a shot that
  beats the partner, and one that bounces and then hits a rafter, which the meter shows in red. The
  other choice is to count only a return that's played back.
- **Should a ball be hittable between two ticks?** Reach is checked 50 times a second, so a ball can
  cut a corner of it unplayed, and a shot from about 67 m or more can jump all of it. Someone on
  the ▲ or the △ always meets the ball. Checking its whole path would be more forgiving to both.
- **Should the record outlast the program?** SPEC.md names no file, so nothing is saved. The record
  lasts until you quit, and is printed then.

## What must always hold
1. A return counts only after exactly one bounce, on the far half, and nobody plays a ball before
   that bounce.
2. A distance is recorded only when both of us have returned from it, one after the other.
3. My record is my widest exchange. It never shrinks, and it shows the arcs that were really played.
4. My partner doesn't cheat: they go by the ball they can see, never run faster than their fixed
   speed, and never hit a ball that's out of their reach.
5. The ball never passes through the net, a rafter or a wall, however fast it goes.
6. My partner is friendly: anywhere within 110 m of the net, their return lands on the table. Beyond
   that, the net and the doorway may leave them no shot. While they're within 40 m, I can get to it
   if, as they hit, my distance from the net is within 10 m of theirs, even if I run the wrong way
   for half a second first. If I'm further off than that, they may have no shot that's deep or short
   enough.

## Other rules
- Each rally starts beside the table with a feed from the partner, which isn't a return. The lift
  and the spin start afresh too.
- The pace of a shot is chosen for the player, to reach the far half in still air.
- The table ends 1.37 m from the net on each side. It's 6 cm thick, its top is 76 cm up, and the net
  stands 15 cm above that.
- The hall runs from 13 m on the player's side to 11 m on the partner's, under a roof at 5 m. Its
  walls and roof are 30 cm thick, and its doorways 2.85 m tall.
- There are four rafters, each 40 cm wide and 35 cm deep. The player's are 9.5 and 5.5 m from the
  net, and 2.7 and 2.35 m up. The partner's are at 4.5 and 7.75 m, and 2.2 and 2.5 m up.
- Touching the net, a rafter, a wall or the roof ends the rally. There are no lets. Trees, cars and
  lamps are only scenery.
- The partner aims to send the player as far back as they are themselves, or short if they were
  stretched, but never more than 3 m from where the player is, or nearer than 2.3 m to the net. If
  no stroke carries just that far, the player may have further to run: up to about 7 m, within
  rule 6's limits of 40 m and 10 m.
- The wind blows only outdoors, at up to 5 m a second. It changes only as the partner hits, by 2 at
  most. The meter and the dotted arc allow for it. The partner allows for it when aiming, but not
  when running.
- The player has a doorway too, which leads to a lawn. Neither the lawn nor the lot has an end.
- Both friends can reach from 50 cm ahead of their feet to 30 cm behind, and from 35 to 140 cm up.
  A ball that has dropped below the table, less than 30 cm from its end, is out of reach.
- The player runs at 3 m a second. The partner watches a shot for 0.3 s, and then runs at 0.75.
- A missed ball is called too deep if it was behind its receiver as it dropped to the waist, and too
  short if it was still in front, wherever it then lands.
- A tie leaves the earlier record. Distances are shown rounded down to 0.1 m.
- For 0.8 s after a rally ends, Space does nothing, so that a late swing doesn't start the next.
- The game stands still on the help and record screens, and while the terminal is too small. Then
  you can still pause or quit, but no key changes the rally.
