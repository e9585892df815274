# The Longest Rally

A table tennis game for the terminal. Keep a friendly rally going while you coax your partner back,
a step at a time: under the rafters, out of the hall and across the windy parking lot. Your record
is the widest exchange that you both complete.

    stet build && tmp/main

It needs a Unicode terminal of at least 64 by 18, and looks best in full color.

| Key | What it does |
|-|-|
| ← → | Move. The ▲ on the ground is the best place to meet the ball. |
| Space | Swing, as the ● crosses the solid part of the meter. Early goes long, and late goes short. |
| ↑ ↓ or W S | Lift: how high the ball flies. |
| A D | Spin. Topspin carries the ball further after its bounce, and backspin checks it. |
| R | The record and the arcs that led to it. ← → step through its shots, and ↑ ↓ jump ten. |
| T | Practice. ↑ ↓ choose a distance or a real rally, and Space starts it. |
| P, Q | Pause and help, quit. |

The dotted arc is the shot you've chosen, and the △ is where it would send your partner. They can
manage a meter or two. Ask for more and they block it back short, or miss it. They send you as far
back as they are, and you need that room, since a shot carries further from further back.

After you swing, you can't swing again for 0.44 s, so a swing that's far too early can cost the ball.
From about 200 m apart, a ball may have no answer: no stroke of yours sends it back to your partner.

The top line shows the wind outdoors, with an arrow for each meter a second. In the hall it's only a
draft, a fifth as strong, so you can learn to read it there. The meter and the marks allow for it.

Practice starts you both far out, at any distance up to the first 5 m step beyond your record, and
80 m at most. It never changes your record.

## Your record
It's saved as you play, with all its shots and arcs, in the first of these whose variable is set:

    $XDG_DATA_HOME/longest-rally/record
    $LOCALAPPDATA/longest-rally/record
    $HOME/.local/share/longest-rally/record

`tmp/main --record FILE` keeps it in FILE instead. Games can share a file, and the wider record stays.
A file that isn't a whole record is never overwritten, so to start afresh, move it or remove it.
If the record's file is a link to another folder, you have to name it with `--record`.

## What's proved
Each item says how much is proved of the rule with the same number in NOTES.md. The proofs don't rule
out a crash or a hang, and arithmetic overflow is checked at run time. The game moves in ticks, and
that there are 50 of them in a second is only tested.

1. A shot is counted as a return exactly when it has had one bounce, on the far half, by the end of
   its flight (the opening feed never is), or as its rally is left (item 14). Nobody hits a ball
   before that bounce, or after a second. A bounce is on the table's surface, and nothing else turns
   a ball in flight upward.
2. The record is a distance that both of you returned from, in two good shots in a row, measured
   from where you stood as each was hit.
3. The record never shrinks while the game runs, and no exchange anywhere in the current real rally
   is wider. A new record's shots are the rally's own, each with the stroke that made it, and a
   replayed arc is the path that the ball took. The proof stops at the list of points, so drawing
   them is only tested.
4. Your partner never moves faster than 0.75 m a second, and only to chase your shot. Two shots that
   look the same move them the same way, whatever the wind. Nobody hits a ball outside the reach
   that NOTES.md gives, and your partner hits every playable ball that's within it at the end of a
   tick. A fast one can slip through between two ticks. That they predict the right place is only
   tested.
5. In each tick, the ball's straight path touches no part of the net, a rafter, a wall, the roof or
   the table's edge, as NOTES.md places them, or else the ball stops and the flight ends.
6. Only your partner's aim is proved: the place that they try to send you is at most 3 m from where
   you are. Where the ball then goes is only tested.
7. Nothing that's done in practice changes the game's record, and the only way from practice to a
   real rally is to start one at 4.8 m. That only the game's record is saved is only tested.
8. Only the choice of what to write is proved: a save never chooses to replace a record that's at
   least as wide as yours, or a file that it can't read as a record. That the new bytes read back as
   exactly your record is checked on every save. Telling a record from a damaged file, the writing
   itself, and that a wider record does get saved, are only tested.
9. Nothing of this rule is proved.
10. The shot behind the dotted arc flies just as a real one would, in the same wind and draft, if
    you hit it from the same spot with the same timing. The arc is for a swing in the middle of the
    meter's solid part, so an earlier or a later one goes elsewhere. That it picks the right spot and
    timing is only tested, as are the meter, the △ and the drawing of the dots.
11. In each tick without a bounce, the air in the hall changes the ball's speed by exactly a fifth of
    what it does outdoors, and calm air doesn't change it. The exception is a record from before the
    draft, which is replayed without one. The tick of a bounce is only tested.
12. Given the solid part, a shot is judged early only if the swing came before its middle, late only
    if it came after, and sweet only if it was a solid one. It goes unjudged just when there's no
    solid part. That it's the solid part you saw, the line between "A little" and "Very", and the
    words on the screen are only tested.
13. Pausing leaves no ball flying, and changes no other screen, and nothing moves on the pause
    screen. That a small terminal, Ctrl-Z or a stop from outside does pause is only tested.
14. Leaving a rally keeps all its returns, and adds only a ball that has had its one bounce, on the
    far half, and isn't the feed. After another rally is chosen, the record is at least as wide as
    the exchange that those end with. That the ball is added just when it wouldn't bounce again, and
    that quitting does the same, are only tested.

## What's only tested
- Rule 6: that your partner's return lands, from out to 110 m, and that out to 40 m you can get to
  it if your distance from the net is within 10 m of theirs. The tests try the tightest spots at that
  edge, and random ones inside it.
- Rule 8, on a simulated disk that fills, fails, stalls and loses power, with games that are killed
  or share a file. So is when the record is saved, and that play doesn't wait for the disk.
- That a path with `..` after a missing folder is refused at the start, and that others aren't.
- Rule 9, at each of the 15 distances.
- That a record from before the draft opens with the arcs that were played, on two saved samples.
- The physics: how lift, spin, timing and wind shape a shot, and that a ball flies on when nothing
  is in its way.
- All of the screen and the keys. The record's arcs, the meter, the dotted arc and the marks on the
  ground are read back from the screen, and compared with what the ball really does.
- The advice after a miss: that it points toward the place to meet the ball, and when it says "Too
  early!"

## The code
In src/, `court`, `ball`, `flight` and `stroke` are the physics, and `athlete`, `partner`, `rally`
and `record` are the rules. `coach` works out the hints, `practice` lists the distances, and `app`
holds the whole game. `record_bytes` is the saved format, `record_file` reads and writes it, and
`saver` decides when. `view` has the keys, and the other modules draw. src/proofs has the geometry
behind rule 5.

A saved record holds how each shot was hit, and its arcs are flown again as it's read. So a change to
the physics has to keep the old way for old shots, as `has_draft` does, or old records would be
unreadable. Tests in src/record_bytes.tests notice that. A release from before the draft refuses a
record that's saved now, and leaves the file as it is.
