# The Longest Rally

This is a table tennis game for the terminal, in which nobody is trying to win. You and a friend
want to see how far apart you can stand and still keep a rally going. So you coax your partner back,
a step at a time: under the rafters, out of the hall and across the windy parking lot. Your record
is the widest exchange that you complete, which is a good return by each of you, one after the
other.

## Your first rally
You need `stet` to build the game, and a Unicode terminal of at least 64 columns by 18 rows to play
it. It looks best in full color. Run these commands in this folder:

    stet build
    tmp/main --record tmp/first-record

The `--record` option keeps this try apart from any record that you already have.

1. The game opens on its help. Press Space, and your partner, on the right, feeds you the ball.
   Every real rally starts like this, with the two of you 4.8 m apart.
2. Stay where you are, and watch the meter under the picture. The ● slides toward the bar as the
   ball comes. Press Space when it's in the middle of the bar:

       swing ·····································███████●███████

3. The game says "Sweet!", or that you were early or late, and your partner returns the ball. Let
   that one go by, and the top line then has `2 returns   record 4.8 m ★`. If you missed the feed
   instead, wait a second and press Space for another.
4. Press Q. The game ends, and prints your record:

       Your widest exchange was 4.8 m.

Next time, run just `tmp/main`, and keep the rally going.

## How to play
| Key | What it does |
|-|-|
| ← → | These move you. The ▲ on the ground is the best place to meet the ball. |
| Space or Enter | This swings. It also plays on after a pause, and starts a new rally after a miss. |
| ↑ ↓ or W S | These set the lift, which is how high the ball flies. |
| A D | These set the spin. Topspin (D) carries the ball further after its bounce, and backspin (A) checks it. |
| P or `?` | This pauses the game and shows the help. Press it again to play on. |
| R | This opens or closes your record, with the arcs that led to it. There, ← → step through its shots, and ↑ ↓ jump ten forward or back. |
| T | This opens or closes the practice list. There, ↑ ↓ choose a distance or a real rally, and Space or Enter starts it in place of the present one. |
| Escape | This closes the record or the practice list. Anywhere else, it does the same as P. |
| Q | This quits. |

Swing as the ● crosses the solid part (█) of the meter's bar. A swing in the shaded part (░) still
meets the ball, but the shot won't be one that your partner can play. An early swing goes long, and
a late one goes short. After you swing, you can't swing again for 0.44 s, so a swing that's far too
early can cost you the ball.

The dotted arc is the shot that you've chosen, and the △ is where it would send your partner. They
can manage a meter or two. If you ask for more, they block the ball back short, or miss it. They
send you as far back as they are, and you need that room, since a shot carries further from further
back. From about 200 m apart, a ball may have no answer: no stroke of yours sends it back to your
partner.

The top line always shows the wind outdoors, as "calm" or as an arrow for each meter a second. In
the hall it's only a weak draft, so you can learn to read it there. The meter, the dotted arc, its
description and the marks on the ground all allow for it.

Practice starts you both far out. You can choose any distance up to the first 5 m step beyond your
record, and 80 m at most. Practice never changes your record.

## Your record
Your record is saved as you play, with all its shots and arcs. It goes in the first of these places
whose variable is set and isn't empty:

    $XDG_DATA_HOME/longest-rally/record
    $LOCALAPPDATA/longest-rally/record
    $HOME/.local/share/longest-rally/record

`tmp/main --record FILE` keeps it in FILE instead. Games can share a file. The wider record then
stays in it, and a tie keeps the one that was saved first. A file that isn't a whole record is never
overwritten, so to start afresh, move it or remove it. If the record's file is a link to another
folder, you have to name it with `--record`.

## What's proved
A proof covers every possible game, where a test only tries some. The proofs don't rule out a crash
or a hang, and arithmetic overflow is checked as the game runs. The game moves in ticks, and that
there are 50 of them in a second is only tested. Each item below says where its proof stops.

- **Returns.** When a shot is hit back or its flight ends, it's counted as a return exactly if it
  has had one bounce, on the far half, and isn't the opening feed. Nobody hits a ball before that
  bounce, or after a second. A bounce is on the table's surface, and nothing else turns a ball in
  flight upward.
- **Distances.** A record comes from two good shots in a row, one by each of you. You stood at least
  that far apart as each was hit.
- **The record.** It never shrinks while the game runs, and no exchange in the present rally is
  wider, unless that's practice. A new record's shots are the rally's own, each with the stroke that
  made it, and a replayed arc is the path that the ball took. Drawing those arcs is only tested.
- **Leaving a rally.** Leaving keeps all of a rally's returns. The only one that it can add is a
  ball in the air that has had its one bounce, on the far half, and isn't the feed. After you leave
  a real rally for another, the record is at least as wide as the exchange that those returns end
  with. It's only tested that the ball is added just when it wouldn't bounce again, and that
  quitting does the same.
- **Your partner's running.** They never move faster than 0.75 m a second, and only move to chase
  your shot. Two shots that look the same move them the same way, whatever the wind. That they
  predict the right place is only tested.
- **Reach.** Neither of you hits a ball that's out of reach, and your partner hits every playable
  ball that's within reach at the end of a tick. A fast one can slip through between two ticks.
- **Your partner's aim.** The place where they try to send you is at most 3 m from where you are.
  Where the ball then goes is only tested.
- **Obstacles.** In each tick, either the ball's straight path touches no part of the net, a rafter,
  a wall, the roof or the table's edge, or else the ball stops and its flight ends.
- **The draft.** In each tick without a bounce, the air in the hall pushes the ball exactly a fifth
  as hard as the wind does outdoors, and calm air doesn't push it. The exception is a record from
  before the hall had a draft, which is replayed without one. The tick of a bounce is only tested.
- **The dotted arc.** The shot behind it flies just as a real one would, in the same wind and draft,
  if you hit it from the same spot with the same timing. It's only tested that it picks the right
  spot, and the timing in the middle of the meter's solid part. An earlier or a later swing goes
  elsewhere.
- **Early and late.** Given the meter's solid part, a swing is judged early only if it came before
  the middle of that, late only if it came after, and sweet only if it was within that part. It goes
  unjudged just when there's no solid part. It's only tested that this is the solid part that you
  saw, and where "A little" turns into "Very".
- **Pausing.** When the game pauses itself, it leaves no ball flying, and changes the screen only if
  one was. No tick moves anything on the pause screen, the record or the practice list. It's only
  tested that it does pause for a small terminal, Ctrl-Z or a stop from outside.
- **Practice.** Nothing that's done in practice changes the game's record, and the only way from
  practice to a real rally is to start one at 4.8 m. That nothing but the game's record is saved is
  only tested.
- **Saving.** A save never chooses to replace a record that's at least as wide as yours, or a file
  that it can't read as a record. That the new bytes read back as exactly your record is checked on
  every save. The rest of saving is only tested.

## What's only tested
- Your partner's return lands on the table from anywhere out to 110 m from the net. Out to 40 m you
  can get to it, if your distance from the net is within 10 m of theirs. The tests try the tightest
  spots at that edge, and random ones inside it.
- At each of the 15 practice distances, the feed lands, you can get to it, and some stroke keeps the
  rally going.
- A wider record does get saved, and the file never shrinks or is left half written. This is tried
  on a simulated disk that fills, fails, stalls and loses power, with games that are killed or share
  a file. So are when the record is saved, and that play doesn't wait for the disk.
- A damaged file is told from a record. A pipe is refused at the start, and so is a path with `..`
  after a missing folder.
- Two records that were saved before the hall had a draft still open with the arcs that were played.
- Lift, spin, timing and wind shape a shot as described above, and a ball flies on when nothing is
  in its way.
- The keys do what the table says, and the screen shows what's happening. The tests read the
  record's arcs, the meter, the dotted arc and the marks on the ground back from the screen, and
  compare them with what the ball really does.
- The advice after a miss points toward the place to meet the ball, and says "Too early!" just when
  a swing was.

## The code
NOTES.md has the rules that must always hold, and the finer rules that this page leaves out. To
check a change, run `stet prove --thorough`, and then `stet test --thorough --scripts`.

In src/, `court`, `ball`, `flight` and `stroke` are the physics, and `athlete`, `partner`, `rally`
and `record` are the rules. `shot_notes` keeps what the commentary needs to know of a shot, `coach`
works out the hints, and `words` puts them into words. `practice` lists the distances, and `app`
holds the whole game. `record_bytes` is the saved format, `record_file` reads and writes it, and
`saver` decides when. `controls` has the keys, the clock and the reasons to pause, `view` chooses
the screen, and the other modules draw. src/proofs has the geometry behind the proof about
obstacles.

Most tests are beside their modules. They share a player in bot.tests, the ways to play a rally on
in driver.tests, and a game on a screen in screen.tests. games.tests runs whole games on a simulated
machine, and the scripts in test/ run the built program.

A saved record holds how each shot was hit, and its arcs are flown again as it's read. So a change
to the physics has to keep the old way for old shots, as `has_draft` does, or old records would be
unreadable. Tests in src/record_bytes.tests notice that. A release from before the draft refuses a
record that's saved now, and leaves the file as it is.
