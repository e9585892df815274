# Notes

## Open questions
None.

## What must always hold
1. A return counts only after exactly one bounce, on the far half, and nobody plays a ball before
   that bounce. It counts even if it isn't played, as when it beats my partner or goes on to hit a
   rafter. Every rally opens with a feed from my partner, which isn't a return.
2. A distance is recorded only when both of us have returned from it, one after the other. That's an
   exchange. It's as wide as the smaller of two gaps: those between our feet at each of its hits.
3. My record is my widest exchange. It never shrinks, a tie leaves the earlier one, and it shows the
   arcs that were really played.
4. My partner doesn't cheat: they go by the ball they can see, never run faster than their fixed
   speed, and never hit a ball that's out of their reach. They allow for the wind and the draft when
   they aim, but not when they run.
5. The ball never passes through the net, a rafter or a wall, however fast it goes. Touching one of
   those, or the roof, ends the rally, and there are no lets.
6. My partner is friendly: anywhere within 110 m of the net, their return lands on the table. Beyond
   that, the net and the doorway may leave them no shot. While they're within 40 m, I can get to it
   if, as they hit, my distance from the net is within 10 m of theirs, even if I run the wrong way
   for half a second first. If I'm further off than that, they may have no shot that's deep or short
   enough.
7. Nothing I do in practice ever changes my record, on screen or saved.
8. My saved record never shrinks or is left half written, and comes back with exactly the arcs I
   played, even if that was before the hall had a draft. A file that's unreadable, or isn't a whole
   record that keeps the rules, is never overwritten.
9. At every practice distance the feed lands, I can get to it, and some stroke of mine keeps the
   rally going.
10. In any wind, indoors or out, the dotted arc shows where my shot will really go if I swing in the
    middle of the meter's solid part. Of two middle columns, that's the left.
11. The draft pushes every ball the same way as the wind outdoors and a fifth as hard, never harder,
    so in calm air there's none. It fills the hall from doorway to doorway, at every height, and
    pushes before and after the bounce.
12. Being told that I was early or late always points me toward the solid part's middle, for the
    stroke that I hit and from where I met the ball. Within 1 tick of it is "Sweet", 2 to 4 is "A
    little" early or late, and 5 or more is "Very". Outside the solid part, 1 tick is "A little" too.
    A shot that had no solid part gets no word on its timing, as it flies or at its end.
13. After any pause, a ball in the air waits for my key, on the pause screen. The game also stands
    still on the record and the practice list, while the terminal is too small, and for Ctrl-Z or any
    other stop, and each of those counts as a pause. The record, the list, a waiting practice rally
    and a finished rally come back from a small terminal or a stop as they were. In a small terminal
    I can quit, and P, R and T change the screen that I'll come back to, but no key changes the rally
    or sets the ball off.
14. Leaving a rally never costs me a good return that has bounced. One by either of us counts, unless
    it would bounce on the table again if nobody played it, and the record shows its arc as far as it
    had flown. Leaving is Q, Ctrl-C, SIGTERM, a closed terminal or choosing a rally from the list,
    and not a pause.

## Other rules
### The court
- The table ends 1.37 m from the net on each side. It's 6 cm thick, its top is 76 cm up, and the net
  stands 15 cm above that.
- The hall runs from 13 m on the player's side to 11 m on the partner's, under a roof at 5 m. Its
  walls and roof are 30 cm thick, and its doorways 2.85 m tall.
- There are four rafters, each 40 cm wide and 35 cm deep. The player's are 9.5 and 5.5 m from the
  net, and 2.7 and 2.35 m up. The partner's are at 4.5 and 7.75 m, and 2.2 and 2.5 m up.
- The player's doorway leads to a lawn. Neither the lawn nor the lot has an end, and their trees,
  cars and lamps are only scenery.
- The wind blows at up to 5 m a second. Every rally starts calm, and the wind changes only as the
  partner hits, by 2 at most.

### Play
- A real rally starts with lift 5 and no spin.
- The pace of a shot is chosen for the player, to reach the far half in still air.
- Both friends can reach from 50 cm ahead of their feet to 30 cm behind, and from 35 to 140 cm up.
  A ball that has dropped below the table, less than 30 cm from its end, is out of reach. Someone on
  the ▲ or the △ always meets the ball.
- The player runs at 3 m a second. The partner watches a shot for 0.3 s before running.
- The partner aims to send the player short if they were stretched, and never nearer than 2.3 m to
  the net. If no stroke carries just as far as they aim, the player may have up to about 7 m to run,
  within rule 6's limits of 40 m and 10 m. In a wind, a partner who would be over 1 m out also tries
  bouncing the ball nearer the net or the table's end.
- A missed ball is called too deep if it was behind its receiver as it dropped to the waist, and too
  short if it was still in front, wherever it then lands.
- A missed ball is "Too early!" if it came within reach after a swing at it was over, whatever the
  ball then hits, and even if the meter had no solid part. A swing is at a ball if it starts after the
  partner's hit, and is over once it can no longer meet it, which is after 0.3 s.
- For 0.8 s after a rally ends, Space does nothing, so that a late swing doesn't start the next.

### The saved record
- A missing file means no record. The first record makes the file, and its folders.
- A new record is saved by the time its rally ends or is left. Being killed outright may lose the
  rally in progress, but nothing earlier.
- Saving never makes play stutter. On a very slow disk, the game waits a quarter of a second at most,
  while the ball is dead. Then it plays on, and says "Record not saved" until it is. Being killed in
  that time loses the record.
- If saving fails, play goes on, and the screen says "Record not saved" until a later try works.
  There's one every second, and each may take 10 s. Quitting tries again. If that fails, it prints
  why, and Q exits with 1.
- A game that shares its file doesn't show the other's record until it's started again.
- If the file can't be used at the start, the game names it on standard error and exits with 1. It
  also exits with 1 if there's neither a home folder nor `--record`.
- A path with `..` after a missing folder can't be used, whether it's from `--record` or the
  environment. The game says that the folder is missing, and makes nothing.

### Practice
- The list has "Real rally", and then 10 m, 15 m and so on. It opens on what's being played, and ↑ ↓
  stop at its ends. Closing it without a choice changes nothing.
- Each friend starts half the distance from the net, already in view.
- Each practice rally waits for Space before the feed, and that Space isn't a swing. While it waits
  the player can't move, but can set lift and spin.
- Lift and spin carry over between practice rallies until you quit.
- After a miss, Space sets up the same distance again.
- The top line says "practice" in place of the record, and never shows the ★.

### Looks
- Distances are shown rounded down to 0.1 m.
- A head is joined to its body at every size, the doorways are shown open, and a label on the ruler
  is shown whole or not at all.
- The record's older arcs fade in color, and none is left out. Stepping and jumping through them stop
  at the ends.
