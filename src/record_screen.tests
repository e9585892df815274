import ./app { App }
import ./bot { Bot }
import ./court { Point, cm, meter }
import ./driver { Driven }
import ./frames { Mark }
import ./screen { Game, down, left, right, up }

const columns = 200
const rows = 60

// A shot as someone saw it while it was being played.
data Watched { hitter: Side, gap: Int, path: List<Point> }

// Plays until the record has this many shots, and returns it with every shot since the feed.
fn watch(count: Int) -> (Record, List<Watched>) {
  var app = App(1), player = Bot(meter), watched = List<Watched>()
  app.act()
  while app.record.shots.size < count {
    if app.rally.is_over() { panic("the rally ended") }
    app.play_tick(edit player)
    flight = app.rally.shot.flight
    if watched.size > 0 { watched[watched.size - 1].path.push(flight.ball.at) }
    if flight.age == 0 {
      watched.push(Watched { hitter: flight.hitter, gap: app.rally.gap(), path: [flight.ball.at] })
    }
  }

  (app.record, watched)
}

fn drawn(record: Record, shown: Size) -> tui.Frame {
  var session = ui.Session.new((columns, rows))
  session.render((edit provider) => with ui.View = edit provider { show(record, shown) })
}

// The picture has one line of text above it, and two below.
fn lens_for(record: Record) -> Lens {
  Lens { camera: camera_for(record.shots), columns, rows: rows - 3 }
}

// Whether the ball went through this cell from one tick to the next.
fn is_on_path(mark: Mark, lens: Lens, path: [Point]) -> Bool {
  for at in 1..path.size {
    (from, to) = (path[at - 1], path[at])
    if lens.column(min(from.x, to.x)) <= mark.column <= lens.column(max(from.x, to.x))
        and lens.row(max(from.y, to.y)) <= mark.row <= lens.row(min(from.y, to.y)) {
      return true
    }
  }

  false
}

test "the arcs are where the ball really went, and nowhere else" {
  // These reach outdoors, so that some are bent by the wind.
  (record, watched) = watch(24)
  lens = lens_for(record)
  for shown in [0, 1, 2, 11, 23] {
    marks = frames.marks(drawn(record, shown), top: 1)
    cells = Set.of(marks.map(mark => (mark.column, mark.row)))
    var unexplained = marks.filter(mark => mark.is_dots())
    for at, shot in watched[..shown + 1] {
      is_full = at >= shown - 1
      color = if is_full { action.shirt(shot.hitter) } else { faded(shot.hitter, shown - 2 - at) }
      unexplained.retain(mark => not (mark.color == color and is_on_path(mark, lens, shot.path)))
      for tick, point in shot.path {
        if is_full or tick % 4 == 0 { expect cells.has((lens.column(point.x), lens.row(point.y))) }
      }
    }

    expect unexplained.is_empty()
  }
}

test "each shot is described, and each friend is drawn where they stood for it" {
  (record, watched) = watch(8)
  lens = lens_for(record)
  for shown, shot in record.shots {
    frame = drawn(record, shown)
    who = if watched[shown].hitter is :player { "you" } else { "partner" }
    stroke = "lift {shot.stroke.lift}, {words.spin(shot.flight.launch.spin)}"
    gap = words.meters(watched[shown].gap)
    expect frame.text().contains("Return {shown + 1} of 8: {who}, {gap} apart, {stroke}")

    chests = frames.marks(frame, top: 1)
      .filter(mark => mark.letter == '█' and mark.row == lens.row(120 * cm))
    for (side, x) in [(Side.player, -shot.player_feet), (Side.partner, shot.partner_feet)] {
      expect chests.any(mark => mark.color == action.shirt(side) and mark.column == lens.column(x))
    }
  }
}

test "the ground is marked under each hit so far" {
  (record, watched) = watch(8)
  (lens, shown) = (lens_for(record), each(0, 7))
  marks = frames.marks(drawn(record, shown), top: 1)
  dots = marks.filter(mark => mark.letter == '•' and mark.row == lens.ground_row())
  expect Set.of(dots.map(mark => mark.column))
    == Set.of(watched[..shown + 1].map(shot => lens.column(shot.path[0].x)))
}

test "the headline is the narrower of the last two shots" {
  (record, watched) = watch(8)
  widest = words.meters(min(watched[6].gap, watched[7].gap))
  expect drawn(record, each(0, 7)).text().contains("Widest exchange: {widest}")
}

fn brightness(color: Color) -> Int {
  :rgb(red, green, blue) = color else panic("an arc's color has its own mix")
  Int(red) + green + blue
}

test "an arc gets fainter with each return after it, until it's half as bright at most" {
  side = each(Side.all)
  for age in 0..100 {
    (newer, older) = (brightness(faded(side, age)), brightness(faded(side, age + 1)))
    expect newer < brightness(action.shirt(side))
    expect if age < 12 { older < newer } else { 2 * older <= brightness(action.shirt(side)) }
  }
}

test "before any exchange, the record says that there's none" {
  var game = Game()
  expect game.press("r{left}{right}{up}{down}").contains("No record yet")
  expect game.press("r").contains("Space to play")
}

test "the record shows the widest exchange, and steps through the shots that led to it" {
  var game = Game(each((64, 18), (80, 24)))
  _ = game.press(" ")
  game.app.play_until(Bot(meter), app => app.rally.returns.size == 10)
  record = copy game.app.record
  game.app.play_until(Bot(-meter), app => app.rally.returns.size == 16)
  expect game.app.record.shots.size < 16 and game.app.record.shots.first_items(10) == record.shots

  (count, distance) = (game.app.record.shots.size, words.meters(game.app.record.distance))
  last = game.press("r")
  expect last.contains("Widest exchange: {distance}") and last.contains("Return {count} of {count}")
  expect game.press(right) == last and not last.contains("…")
  expect game.press(left.repeat(20)).contains("Return 1 of {count}: you, 4.8 m apart")
  expect game.press(right).contains("Return 2 of {count}: partner")

  age = game.app.rally.shot.flight.age
  game.wait(5)
  expect game.press(" ").contains("Space to play") and game.app.rally.shot.flight.age == age
}

test "↑ and ↓ jump ten returns through the record, and stop at its ends" {
  var game = Game((64, 18))
  _ = game.press(" ")
  game.app.play_until(Bot(80 * cm), app => app.record.shots.size == 85)
  expect game.press("r").contains("Return 85 of 85")
  expect game.press(down).contains("Return 75 of 85")
  expect game.press("{up}{up}").contains("Return 85 of 85")
  expect game.press(down.repeat(8) + left).contains("Return 4 of 85")
  expect game.press(down).contains("Return 1 of 85")
  expect game.press(up).contains("Return 11 of 85")
}
