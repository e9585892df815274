# Notes

## Open questions
None.

## What must always hold
1. A return counts only after exactly one bounce, on the far half, and nobody plays a ball before
   that bounce.
2. A distance is recorded only when both of us have returned from it, one after the other.
3. My record is my widest exchange. It never shrinks, and it shows the arcs that were really played.
4. My partner doesn't cheat: they go by the ball they can see, never run faster than their fixed
   speed, and never hit a ball that's out of their reach.
5. The ball never passes through the net, a rafter or a wall, however fast it goes.
6. My partner is friendly: anywhere within 110 m of the net, their return lands on the table. Beyond
   that, the net and the doorway may leave them no shot. While they're within 40 m, I can get to it
   if, as they hit, my distance from the net is within 10 m of theirs, even if I run the wrong way
   for half a second first. If I'm further off than that, they may have no shot that's deep or short
   enough.
7. Nothing I do in practice ever changes my record, on screen or saved.
8. My saved record never shrinks or is left half written, and comes back with exactly the arcs I
   played. A file that's unreadable, or isn't a whole record that keeps the rules, is never
   overwritten.
9. At every practice distance the feed lands, I can get to it, and some stroke of mine keeps the
   rally going.
10. In any wind, indoors or out, the dotted arc shows where my shot will really go if I swing in the
    middle of the meter's solid part.
11. The draft never pushes the ball harder than a fifth of the wind outdoors, and in calm air there's
    none.
12. Being told that I was early or late always points me toward the solid part's middle.
13. After any pause, a ball in the air waits for my key.
14. Leaving a rally never costs me a good return that has bounced.

## Other rules
### Play
- A real rally starts 4.8 m apart, with lift 5 and no spin. Every rally opens with a feed from the
  partner, which isn't a return.
- The distance is the gap between the two friends' feet at the moment of a hit. An exchange is two
  returns in a row, one by each, and is as wide as the smaller of its two gaps.
- A return that bounces once counts even if it isn't played, as when it beats the partner or goes on
  to hit a rafter.
- On leaving a rally, a return by either friend that has had its bounce counts, unless it would
  bounce on the table again if nobody played it. The record shows its arc as far as it had flown.
  Leaving is Q, Ctrl-C, SIGTERM, a closed terminal or choosing a rally from the list. Pausing isn't.
- Reach is checked once a tick, so a fast ball can slip through it. Someone on the ▲ or the △ always
  meets the ball.
- The pace of a shot is chosen for the player, to reach the far half in still air.
- The table ends 1.37 m from the net on each side. It's 6 cm thick, its top is 76 cm up, and the net
  stands 15 cm above that.
- The hall runs from 13 m on the player's side to 11 m on the partner's, under a roof at 5 m. Its
  walls and roof are 30 cm thick, and its doorways 2.85 m tall.
- There are four rafters, each 40 cm wide and 35 cm deep. The player's are 9.5 and 5.5 m from the
  net, and 2.7 and 2.35 m up. The partner's are at 4.5 and 7.75 m, and 2.2 and 2.5 m up.
- Touching the net, a rafter, a wall or the roof ends the rally. There are no lets. Trees, cars and
  lamps are only scenery.
- The partner aims to send the player as far back as they are themselves, or short if they were
  stretched, but never more than 3 m from where the player is, or nearer than 2.3 m to the net. If
  no stroke carries just that far, the player may have further to run: up to about 7 m, within
  rule 6's limits of 40 m and 10 m. In a wind, a partner who would be over 1 m out also tries
  bouncing the ball nearer the net or the table's end.
- The wind blows at up to 5 m a second. Every rally starts calm, and the wind changes only as the
  partner hits, by 2 at most.
- In the hall, from doorway to doorway and at every height, a draft pushes the ball the same way as
  the wind and a fifth as hard, before and after the bounce, whoever hit it, in practice too.
- The meter, the dotted arc, its description, the ▲ and the △ allow for the wind and the draft. The
  partner allows for them when aiming, but not when running.
- A swing's timing is measured from the one that the dotted arc is for, with the stroke that was hit
  and from where the ball was met. Of two middle columns, that's the left. Within 1 tick is "Sweet",
  2 to 4 is "A little" early or late, and 5 or more is "Very". Outside the solid part, 1 tick is "A
  little" too. A shot that had no solid part gets no word on its timing, as it flies or at its end.
- The top line always shows the outdoor wind: "calm", or an arrow for each meter a second.
- The player has a doorway too, which leads to a lawn. Neither the lawn nor the lot has an end.
- Both friends can reach from 50 cm ahead of their feet to 30 cm behind, and from 35 to 140 cm up.
  A ball that has dropped below the table, less than 30 cm from its end, is out of reach.
- The player runs at 3 m a second. The partner watches a shot for 0.3 s, and then runs at 0.75.
- A missed ball is called too deep if it was behind its receiver as it dropped to the waist, and too
  short if it was still in front, wherever it then lands.
- A missed ball is "Too early!" if it came within reach after a swing at it was over, whatever the
  ball then hits, and even if the meter had no solid part. A swing is at a ball if it starts after the
  partner's hit, and is over once it can no longer meet it, which is after 0.3 s.
- A tie leaves the earlier record. Distances are shown rounded down to 0.1 m.
- For 0.8 s after a rally ends, Space does nothing, so that a late swing doesn't start the next.
- The game stands still on the help, the record and the practice list, and while the terminal is too
  small. Then you can still pause or quit, but no key changes the rally.
- Leaving the record or the list goes to the pause screen if a ball is in the air. So does coming
  back from a terminal that was too small, even if P was pressed meanwhile, or from Ctrl-Z or any
  other stop. The record, the list, a waiting practice rally and a finished rally come back as they
  were, unless P, R or T changed the screen meanwhile. A resize that stays large enough doesn't pause.

### The saved record
- A missing file means no record. The first record makes the file, and its folders.
- A new record is saved by the time its rally ends or is abandoned, and on Q, Ctrl-C, SIGTERM or a
  closed terminal. Being killed outright may lose the rally in progress, but nothing earlier. Saving
  never makes play stutter.
- On a very slow disk, the game waits a quarter of a second at most, while the ball is dead. Then it
  plays on, and says "Record not saved" until it is. Being killed in that time loses the record.
- A record that was set before the hall had a draft still stands, and shows its arcs as they were
  played, without one.
- When two games share a file, the wider record stays in it, and a tie keeps the one saved first. A
  game doesn't show the other's record until it's started again.
- If the file can't be used at the start, the game names it on standard error and exits with 1. It
  also exits with 1 if there's neither a home folder nor `--record`.
- A path with `..` after a missing folder can't be used, whether it's from `--record` or the
  environment. The game says that the folder is missing, and makes nothing.
- If saving fails, play goes on, and the screen says "Record not saved" until a later try works.
  There's one every second, and each may take 10 s. Quitting tries again. If that fails, it prints
  why, and Q exits with 1.

### Practice
- The list has "Real rally", then 10 m, 15 m and so on, up to the first that's wider than the record,
  but never beyond 80 m. It opens on what's being played, and ↑ ↓ stop at its ends. Space or Enter
  abandons the present rally for the chosen one. T or Escape leaves it, changing nothing.
- Each friend starts half the distance from the net, already in view. The air is calm for the feed,
  and the wind gets up as usual after that.
- Each practice rally waits for Space before the feed, and that Space isn't a swing. While it waits
  the player can't move, but can set lift and spin.
- Lift and spin carry over between practice rallies until you quit.
- After a miss, Space sets up the same distance again.
- The top line says "practice" in place of the record, and never shows the ★.

### Looks
- A head is joined to its body at every size, the doorways are shown open, and a label on the ruler
  is shown whole or not at all.
- The record's older arcs fade in color, and none is left out. ↑ ↓ jump ten returns forward and back, stopping at the ends.
