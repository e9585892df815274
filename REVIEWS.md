# Reviews

## 2027-01-09, at 3c3260b

### Bug: in a wind, a miss is blamed on the opposite mistake
A swing that comes after the meter's solid part, and falls short, is called early. One that comes
before it, and goes long, is called late. A player who takes the advice misses by more.

- **Input.** Play out to about 70 m apart. In a headwind, the solid part then lies well left of the
  meter's middle. Swing just after the ● has left it: `░░░██●░░░░░░░░░`.
- **Right answer.** That swing was late, or at least not early. The help says to swing as the ●
  crosses the solid bar, and README.md says "Early goes long, and late goes short". The ball fell
  short, and a swing one tick sooner would have landed.
- **What it did.** "A little early, and your shot hits the net."
- **To repeat it,** in src/view.tests: make a `Game()`, press Space, and let `Bot(120 * cm)` play
  until there are 51 returns and `coach.approach` is 12 ticks away. That's 69.3 m apart, with
  "wind ←←", lift 4 and topspin 5. Wait until it's 2 ticks away, and press Space.
- **The other way.** `Bot(110 * cm)` at 109 returns is 126.9 m apart, with "wind →→→→→", lift 8 and
  topspin 5. Swing at -2 ticks, just before the solid part: `░░░░░░░░░●██░`. The ball flies 4 m past
  the table's end, and the game says "A little late, and your shot misses the table."
- **How often.** With every timing tried on each ball of 800 bot rallies, about 4% of the misses that
  are called early or late get the wrong word. Nearly all were from 40 m apart on, and a few from
  under 40 m. The praise is off in the same way: in 200 of those rallies, a swing in the very middle
  of the solid part was "Very early!" on 7% of the balls.

### For the owner to decide
- **Leaving a rally can lose its last exchange.** If you choose another rally while your partner's
  return has bounced but is still in the air, that return isn't counted. One record stayed at 21.7 m
  that way, and became 22.8 m if the ball was left to drop. README.md counts a shot at the end of
  its flight, but NOTES.md says that one bounce counts "even if it isn't played".
- **The dotted arc is for the middle of the solid part only.** Rule 10 doesn't say so. A swing at
  either end of it sent the partner 0.6 to 0.9 m from the △, at six distances from 7 to 53 m apart.
- **The usual record file can't be a link to another folder,** as a dotfiles tool might make it. The
  game won't start, and its message says to edit package.stet. Nothing is lost. A link to the whole
  folder works, and so does a link that's given to `--record`.
- **Beyond rule 6's 110 m, the partner ends the rally through no fault of yours.** Of 55 heights and
  winds, they had no shot in 1 at 118 m from the net, 15 at 124 m and 40 at 130 m. Bots that were
  stopped at 260 returns had got to 230 m apart, so only a near-perfect player would meet this.

### Tried, and found right
- Rule 6, on about 275,000 random replies, many at the edges of reach: all landed, out to 110 m. Out
  to 40 m the player got to each from 10 m off level, even after running the wrong way.
- 800 bot rallies with stray keys and bad timing. The meter, the arc and the △ matched the real shot,
  and the sampled records read back exactly. No reply slipped through the reach of a player within
  25 cm of the ▲, at six distances out to 110 m.
- The built game on a terminal, with 33 kinds of path and file: links, odd names, a pipe, and files
  that are empty or cut short. Also a wider record, and junk, put in the file's place during play.
- A new record outlasted Q, Ctrl-C, SIGTERM, SIGHUP, SIGQUIT, SIGKILL and a closed terminal.
- The rally, the help, a 121 m record and practice at 80 m, at 64 by 18. The game keeps its pace at
  240 by 65. At 480 by 135, with a stream of keys, it ran at about 60% of that.

## 2027-01-09, at 3dbbb51

This looked where the review above didn't, and found no new bug. The code hasn't changed since, so
that review's bug and its four questions still stand.

### For the owner to decide
- **From about 204 m apart, some balls have no answer.** Of 300 rallies by a bot with perfect timing,
  86 ended on a ball that no lift, spin or swing in the solid part could send back to the partner,
  from where the bot stood. Most were in a wind of 1 toward the partner. With `Rally(299)` and
  `Bot(90 * cm)`, at 213 returns, the nearest that any stroke comes is "This shot brings your partner
  6.9 m in." That's inside rule 6's 110 m, but that rule only promises that the partner's shot lands.
- **A swing that's much too early can't be tried again for 0.44 s,** and no page says so. On the
  opening feed, press Space 0.3 s too soon, and again in the middle of the solid part. The second
  press does nothing, and the game says "You missed. Swing as the marker crosses the solid bar."
- **A record's path with `..` after a missing folder can't be saved to.** With `--record n/../r` and no
  `n`, the game starts, but on quitting says "access is denied" and exits with 1. The new record is
  lost. The same goes for XDG_DATA_HOME. It works if the folder before the `..` is there.
- **With 16 colors, a few things match their backdrop.** Outdoors, the friends' legs are as blue as
  the sky, and a dot of the arc is lost against a tree. Nothing vanished that way with 256 colors.

### Tried, and found right
- The shot's description against what then happened, for all 108 strokes on 1,296 balls, swung at
  the advised moment. Every fault that it foretold came true, and the partner returned every shot
  that was said to move them less than 1.4 m.
- A partner who starts on the △, or half a meter either side, met all of 36,656 shots, in every wind
  and out to 110 m, although the wind misleads them.
- Beyond rule 6's 40 m: a player who takes half a second to react got to all of 23,021 replies from
  40 to 110 m. Replies also landed from 18,645 spots and winds close to the table, the partner's
  rafters, their doorway and 110 m.
- 200 records that were saved by the code from before the draft (0bdcb7f), up to 221 m wide, opened
  with the same distance and the same arcs. A record of 3,102 returns opens and steps promptly.
- 6,000 damaged records with a mended checksum: each was refused or opened, with no crash or hang.
- The built game with about 20 settings of HOME, XDG_DATA_HOME and LOCALAPPDATA: empty, relative,
  linked and not UTF-8. Six games made the same new file at once. A write that was cut short was
  reported, and left no file.
- Ctrl-Z and back, a pasted Space, junk and mouse bytes among the keys, no terminal, a terminal of
  1 by 1, and NO_COLOR.
