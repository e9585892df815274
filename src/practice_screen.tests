import ./bot { Bot }
import ./coach
import ./court { cm, meter }
import ./driver { Driven, let_it_lie }
import ./frames
import ./record { Record }
import ./samples { record_of_width }
import ./screen { Game, down, in_play, left, up }
import ./words

// The lines between the list's title and its key hints.
fn choices(screen: Str) -> List<Text> {
  lines = screen.lines().map(line => copy line.trim()).filter(line => not line.is_empty())
  copy lines[1..lines.size - 1]
}

test "with no record or a narrow one, T lists a real rally and 10 m" {
  var game = Game(saved: if each(false, true) { record_of_width(990 * cm) } else { Record.new() })
  expect choices(game.press(each("t", "T", " t", "rt"))) == ["▸ Real rally", "10 m"]
  expect choices(game.press(down.repeat(3))) == ["Real rally", "▸ 10 m"]
  expect choices(game.press(up.repeat(4))) == ["▸ Real rally", "10 m"]
}

test "at 64 by 18, 80 m can be seen and chosen, and the list then opens on it" {
  var game = Game((64, 18), record_of_width(each(75, 133) * meter))
  expect choices(game.press("t")).size == 16
  expect choices(game.press(down.repeat(20))).last() == "▸ 80 m"
  expect game.press(each(" ", "\r")).contains("80.0 m apart   0 returns   practice   wind calm")
  expect choices(game.press("t")).last() == "▸ 80 m"
}

test "the list stops the game, and leaving it changes nothing" {
  var game = Game.played_until(Bot(meter), app => app.record.distance > 8 * meter)
  is_over = each(false, true)
  if is_over { let_it_lie(edit game.app) }
  before = in_play(game.app.rally)
  _ = game.press("t{down}{left}dw")
  game.wait(10)
  text = if each(false, true) { game.press("t") } else { game.escape() }
  expect text.contains("Space to play") == not is_over
  if not is_over { _ = game.press(" ") }
  expect game.app.screen is :playing and game.app.mode is :real
  expect in_play(game.app.rally) == before and game.screen().contains("★")
}

test "practice waits, says so, and leaves the record and the list as they were" {
  var game = Game(saved: bot.record_of(1))
  waiting = game.press("t{down} ")
  expect waiting.lines()[0].trim() == "10.0 m apart   0 returns   practice   wind calm"
  expect waiting.contains("Press Space for the feed")
  game.wait(250)
  expect game.screen() == waiting

  expect not game.press(" ").contains("Press Space")
  game.app.play_until(Bot(meter), app => app.rally.returns.size == 4)
  expect game.app.rally.returns.all(shot => shot.gap() > 8 * meter)
  expect game.screen().contains("4 returns   practice") and not game.screen().contains("★")
  expect game.press("r").contains("Widest exchange: 4.8 m")
  expect choices(game.press("t")) == ["Real rally", "▸ 10 m"]
  expect game.press("{up} ").lines()[0].trim()
    == "4.8 m apart   0 returns   record 4.8 m   wind calm"
  game.wait(10)
  expect game.app.rally.shot.flight.age == 10
}

test "while practice waits, the dotted arc and its description follow the stroke" {
  var game = Game(saved: record_of_width(3920 * cm))
  _ = game.press("t{down}{down}{down} ")
  var outlooks = Set<Text>()
  for keys in ["", down, "dd", up.repeat(5)] {
    text = game.press(keys)
    preview = coach.preview(game.app.rally, game.app.rally.stroke) else panic("there's no preview")
    outlook = words.outlook(preview, 10 * meter)
    expect text.contains(outlook) and outlooks.add(outlook)
    (marks, lens) = (frames.marks(game.frame(), top: 1), game.lens())
    for tick, point in preview.flight.arc() {
      cell = (lens.column(point.x), lens.row(point.y))
      if tick % 4 == 0 and cell.0 < lens.columns {
        expect marks.any(mark => (mark.column, mark.row) == cell)
      }
    }
  }
}

test "lift and spin carry over from one practice to the next, but not into a real rally" {
  var game = Game(saved: record_of_width(3920 * cm))
  first = game.press("t{down}{down}{down} ")
  expect first.contains("· 5 ") and first.contains("no spin")
  _ = game.press("{down}dd{left}")
  game.wait(20)
  changed = game.screen()
  expect changed.contains("20.0 m apart")
    and changed.contains("· 4 ")
    and changed.contains("topspin 2")

  _ = game.press(" ")
  game.let_it_drop()
  game.wait(38)
  expect game.press(" ").contains("✕")
  game.wait(1)
  expect game.press(" ") == changed

  real = game.press("t{up}{up}{up} ")
  expect real.contains("4.8 m apart") and real.contains("· 5 ") and real.contains("no spin")
  later = game.press("t{down} ")
  expect later.contains("10.0 m apart") and later.contains("· 4 ") and later.contains("topspin 2")
}
