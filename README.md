# The Longest Rally

A table tennis game for the terminal. Keep a friendly rally going while you coax your partner back,
a step at a time: under the rafters, out of the hall and across the windy parking lot. Your record
is the widest exchange that you both complete.

    stet build && tmp/main

It needs a Unicode terminal of at least 64 by 18, and looks best in full color.

| Key | What it does |
|-|-|
| ← → | Move. The ▲ on the ground is the best place to meet the ball. |
| Space | Swing, as the ● crosses the solid part of the meter. Early goes long, and late goes short. |
| ↑ ↓ or W S | Lift: how high the ball flies. |
| A D | Spin. Topspin carries the ball further after its bounce, and backspin checks it. |
| R | The record and the arcs that led to it. ← → step through its shots. |
| P, Q | Pause and help, quit. |

The dotted arc is the shot you've chosen, and the △ is where it would send your partner. They can
manage a meter or two. Ask for more and they block it back short, or miss it. They send you as far
back as they are, and you need that room, since a shot carries further from further back.

## What's proved
- A shot is counted as a return exactly when it has had one bounce, on the far half, by the end of
  its flight (the opening feed never is). Nobody hits a ball before that bounce, or after a second.
- The record is a distance that both of you returned from, in two good shots in a row. It never
  shrinks, no exchange just completed is wider, and its shots are the rally's own.
- Your partner never moves faster than their fixed speed. Two shots that look the same move them the
  same way, whatever the wind. Nobody hits a ball that fails the test of reach.
- A ball that flies on has passed the crossing test for the net, and for every rafter and wall.

## What's only tested
The tests of reach and of crossing themselves, the physics, that a replayed arc is the one that was
played, and all of the screen and keys. That your partner's return lands where you can get to it is
tested out to 40 m from the net. Arithmetic overflow is checked at run time.

## The code
In src/, `court`, `ball`, `flight` and `stroke` are the physics, and `athlete`, `partner`, `rally`
and `record` are the rules. `coach` works out the hints, and `app` holds the whole game. `view` has
the keys, and the other modules draw.
