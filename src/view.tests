import ./bot { Bot }
import ./court { cm, meter }
import ./driver { Driven, let_it_lie }
import ./frames
import ./record { Record, Shot }
import ./screen { Game, Input, down, in_play, left, right, up }
import ./words

test "before any exchange, the record says that there's none" {
  var game = Game()
  expect game.press("r{left}{right}{up}{down}").contains("No record yet")
  expect game.press("r").contains("Space to play")
}

test "the record shows the widest exchange, and steps through the shots that led to it" {
  var game = Game(each((64, 18), (80, 24)))
  _ = game.press(" ")
  game.app.play_until(Bot(meter), app => app.rally.returns.size == 10)
  record = copy game.app.record
  game.app.play_until(Bot(-meter), app => app.rally.returns.size == 16)
  expect game.app.record.shots.size < 16 and game.app.record.shots.first_items(10) == record.shots

  (count, distance) = (game.app.record.shots.size, words.meters(game.app.record.distance))
  last = game.press("r")
  expect last.contains("Widest exchange: {distance}") and last.contains("Return {count} of {count}")
  expect game.press(right) == last and not last.contains("…")
  expect game.press(left.repeat(20)).contains("Return 1 of {count}: you, 4.8 m apart")
  expect game.press(right).contains("Return 2 of {count}: partner")

  age = game.app.rally.shot.flight.age
  game.wait(5)
  expect game.press(" ").contains("Space to play") and game.app.rally.shot.flight.age == age
}

test "↑ and ↓ jump ten returns through the record, and stop at its ends" {
  var game = Game((64, 18))
  _ = game.press(" ")
  game.app.play_until(Bot(80 * cm), app => app.record.shots.size == 85)
  expect game.press("r").contains("Return 85 of 85")
  expect game.press(down).contains("Return 75 of 85")
  expect game.press("{up}{up}").contains("Return 85 of 85")
  expect game.press(down.repeat(8) + left).contains("Return 4 of 85")
  expect game.press(down).contains("Return 1 of 85")
  expect game.press(up).contains("Return 11 of 85")
}

// A record of just this width, from real shots with the player moved.
fn record_of_width(distance: Int) -> Record {
  shots =
    bot.record_of(1).shots.map(shot => Shot { ..shot, player_feet: distance - shot.partner_feet })
  Record.of_rally(shots) else panic("that's an exchange")
}

// The lines between the list's title and its key hints.
fn choices(screen: Str) -> List<Text> {
  lines = screen.lines().map(line => copy line.trim()).filter(line => not line.is_empty())
  copy lines[1..lines.size - 1]
}

test "with no record or a narrow one, T lists a real rally and 10 m" {
  var game = Game(saved: if each(false, true) { record_of_width(990 * cm) } else { Record.new() })
  expect choices(game.press(each("t", "T", " t", "rt"))) == ["▸ Real rally", "10 m"]
  expect choices(game.press(down.repeat(3))) == ["Real rally", "▸ 10 m"]
  expect choices(game.press(up.repeat(4))) == ["▸ Real rally", "10 m"]
}

test "at 64 by 18, 80 m can be seen and chosen, and the list then opens on it" {
  var game = Game((64, 18), record_of_width(each(75, 133) * meter))
  expect choices(game.press("t")).size == 16
  expect choices(game.press(down.repeat(20))).last() == "▸ 80 m"
  expect game.press(each(" ", "\r")).contains("80.0 m apart   0 returns   practice   wind calm")
  expect choices(game.press("t")).last() == "▸ 80 m"
}

test "the list stops the game, and leaving it changes nothing" {
  var game = Game.played_until(Bot(meter), app => app.record.distance > 8 * meter)
  is_over = each(false, true)
  if is_over { let_it_lie(edit game.app) }
  before = in_play(game.app.rally)
  _ = game.press("t{down}{left}dw")
  game.wait(10)
  text = if each(false, true) { game.press("t") } else { game.escape() }
  expect text.contains("Space to play") == not is_over
  if not is_over { _ = game.press(" ") }
  expect game.app.screen is :playing and game.app.mode is :real
  expect in_play(game.app.rally) == before and game.screen().contains("★")
}

test "practice waits, says so, and leaves the record and the list as they were" {
  var game = Game(saved: bot.record_of(1))
  waiting = game.press("t{down} ")
  expect waiting.lines()[0].trim() == "10.0 m apart   0 returns   practice   wind calm"
  expect waiting.contains("Press Space for the feed")
  game.wait(250)
  expect game.screen() == waiting

  expect not game.press(" ").contains("Press Space")
  game.app.play_until(Bot(meter), app => app.rally.returns.size == 4)
  expect game.app.rally.returns.all(shot => shot.gap() > 8 * meter)
  expect game.screen().contains("4 returns   practice") and not game.screen().contains("★")
  expect game.press("r").contains("Widest exchange: 4.8 m")
  expect choices(game.press("t")) == ["Real rally", "▸ 10 m"]
  expect game.press("{up} ").lines()[0].trim()
    == "4.8 m apart   0 returns   record 4.8 m   wind calm"
  game.wait(10)
  expect game.app.rally.shot.flight.age == 10
}

test "lift and spin carry over from one practice to the next, but not into a real rally" {
  var game = Game(saved: record_of_width(3920 * cm))
  first = game.press("t{down}{down}{down} ")
  expect first.contains("· 5 ") and first.contains("no spin")
  _ = game.press("{down}dd{left}")
  game.wait(20)
  changed = game.screen()
  expect changed.contains("20.0 m apart")
    and changed.contains("· 4 ")
    and changed.contains("topspin 2")

  _ = game.press(" ")
  game.let_it_drop()
  game.wait(38)
  expect game.press(" ").contains("✕")
  game.wait(1)
  expect game.press(" ") == changed

  real = game.press("t{up}{up}{up} ")
  expect real.contains("4.8 m apart") and real.contains("· 5 ") and real.contains("no spin")
  later = game.press("t{down} ")
  expect later.contains("10.0 m apart") and later.contains("· 4 ") and later.contains("topspin 2")
}

test "while practice waits, the dotted arc and its description follow the stroke" {
  var game = Game(saved: record_of_width(3920 * cm))
  _ = game.press("t{down}{down}{down} ")
  var outlooks = Set<Text>()
  for keys in ["", down, "dd", up.repeat(5)] {
    text = game.press(keys)
    shot = coach.preview(game.app.rally, game.app.rally.stroke) else panic("there's no preview")
    outlook = words.outlook(shot, 10 * meter)
    expect text.contains(outlook) and outlooks.add(outlook)
    (marks, lens) = (frames.marks(game.frame(), top: 1), game.lens())
    for tick, point in shot.flight.arc() {
      cell = (lens.column(point.x), lens.row(point.y))
      if tick % 4 == 0 and cell.0 < lens.columns {
        expect marks.any(mark => (mark.column, mark.row) == cell)
      }
    }
  }
}

test "every screen mentions T and fits 64 by 18, even with the record unsaved" {
  var game = Game((64, 18), record_of_width(133 * meter))
  (keys, hint) = each(
    ("", "T      Practice"),
    (" ", "←→ move Space swing ↑↓ lift A D spin P pause R record T practice"),
    ("r", "T practice   Q quit"),
    ("t" + down.repeat(15), "T back"),
    ("t" + down.repeat(15) + " ", "R record  T practice"),
  )

  is_unsaved = each(false, true)
  _ = game.press(keys)
  text = game.session
    .render((edit provider) => with ui.View = edit provider { show(edit game.app, is_unsaved) })
    .text()
  expect text.contains(hint) and not text.contains("…")
  expect text.contains("Record not saved") == is_unsaved
  if game.app.screen is :list(_) { expect text.contains("▸ 80 m") }
  if game.app.screen is :help {
    expect text.contains("Q to quit") and text.contains("record 133.0 m")
  }
}

test "no keys or sizes break the screen" (inputs: List<Input>, has_played: Bool) {
  var game = Game()
  _ = game.press(" ")
  if has_played {
    game.app.play_until(Bot(meter), app => app.rally.returns.size == 3)
  }

  for input in inputs.first_items(12) { game.send(input) }

  game.session.resize((80, 24))
  text = game.screen()
  expect text.contains("record") or text.contains("Widest exchange")
}
