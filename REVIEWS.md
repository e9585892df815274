# Reviews

## 2027-01-09, at 3c3260b

### Bug: in a wind, a miss is blamed on the opposite mistake
A swing that comes after the meter's solid part, and falls short, is called early. One that comes
before it, and goes long, is called late. A player who takes the advice misses by more.

- **Input.** Play out to about 70 m apart. In a headwind, the solid part then lies well left of the
  meter's middle. Swing just after the ● has left it: `░░░██●░░░░░░░░░`.
- **Right answer.** That swing was late, or at least not early. The help says to swing as the ●
  crosses the solid bar, and README.md says "Early goes long, and late goes short". The ball fell
  short, and a swing one tick sooner would have landed.
- **What it did.** "A little early, and your shot hits the net."
- **To repeat it,** in src/view.tests: make a `Game()`, press Space, and let `Bot(120 * cm)` play
  until there are 51 returns and `coach.approach` is 12 ticks away. That's 69.3 m apart, with
  "wind ←←", lift 4 and topspin 5. Wait until it's 2 ticks away, and press Space.
- **The other way.** `Bot(110 * cm)` at 109 returns is 126.9 m apart, with "wind →→→→→", lift 8 and
  topspin 5. Swing at -2 ticks, just before the solid part: `░░░░░░░░░●██░`. The ball flies 4 m past
  the table's end, and the game says "A little late, and your shot misses the table."
- **How often.** With every timing tried on each ball of 800 bot rallies, about 4% of the misses that
  are called early or late get the wrong word. Nearly all were from 40 m apart on, and a few from
  under 40 m. The praise is off in the same way: in 200 of those rallies, a swing in the very middle
  of the solid part was "Very early!" on 7% of the balls.

### For the owner to decide
- **Leaving a rally can lose its last exchange.** If you choose another rally while your partner's
  return has bounced but is still in the air, that return isn't counted. One record stayed at 21.7 m
  that way, and became 22.8 m if the ball was left to drop. README.md counts a shot at the end of
  its flight, but NOTES.md says that one bounce counts "even if it isn't played".
- **The dotted arc is for the middle of the solid part only.** Rule 10 doesn't say so. A swing at
  either end of it sent the partner 0.6 to 0.9 m from the △, at six distances from 7 to 53 m apart.
- **The usual record file can't be a link to another folder,** as a dotfiles tool might make it. The
  game won't start, and its message says to edit package.stet. Nothing is lost. A link to the whole
  folder works, and so does a link that's given to `--record`.
- **Beyond rule 6's 110 m, the partner ends the rally through no fault of yours.** Of 55 heights and
  winds, they had no shot in 1 at 118 m from the net, 15 at 124 m and 40 at 130 m. Bots that were
  stopped at 260 returns had got to 230 m apart, so only a near-perfect player would meet this.

### Tried, and found right
- Rule 6, on about 275,000 random replies, many at the edges of reach: all landed, out to 110 m. Out
  to 40 m the player got to each from 10 m off level, even after running the wrong way.
- 800 bot rallies with stray keys and bad timing. The meter, the arc and the △ matched the real shot,
  and the sampled records read back exactly. No reply slipped through the reach of a player within
  25 cm of the ▲, at six distances out to 110 m.
- The built game on a terminal, with 33 kinds of path and file: links, odd names, a pipe, and files
  that are empty or cut short. Also a wider record, and junk, put in the file's place during play.
- A new record outlasted Q, Ctrl-C, SIGTERM, SIGHUP, SIGQUIT, SIGKILL and a closed terminal.
- The rally, the help, a 121 m record and practice at 80 m, at 64 by 18. The game keeps its pace at
  240 by 65. At 480 by 135, with a stream of keys, it ran at about 60% of that.
