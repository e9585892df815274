import ./bot { Bot }
import ./court { Side, cm, meter }
import ./stroke { Stroke }

fn started(seed: Int = 1) -> App {
  var app = App(seed)
  app.act()
  app
}

fn App.play_tick(edit self, edit player: Bot) {
  if player.next_move(@rally) is some(move) { @make_move(move) }
  @tick()
}

fn App.let_it_drop(edit self) {
  while not @rally.is_over() { @tick() }
}

fn App.start_again(edit self) {
  while not @can_start_again() { @tick() }
  @act()
}

test "for 0.8 s after each rally ends, Space does nothing" {
  var app = started()
  for _ in 0..2 {
    app.let_it_drop()
    for _ in 1..40 {
      app.act()
      expect app.rally.is_over() and app.rally.swing_age is none
      app.tick()
    }

    app.act()
    expect not app.rally.is_over()
  }
}

test "a new rally starts afresh, with the old record to beat" {
  var app = started(), player = Bot(meter)
  while app.record.distance < 10 * meter { app.play_tick(edit player) }
  app.make_move(:more_spin)
  app.let_it_drop()
  expect app.record_to_beat == 0 and app.rally.stroke != Stroke { lift: 5, spin: 0 }
  app.start_again()
  expect app.rally.stroke == Stroke { lift: 5, spin: 0 } and app.rally.gap() == 480 * cm
  expect app.record_to_beat == app.record.distance and app.record.distance >= 10 * meter
}

fn App.play_for_winds(edit self) -> List<Int> {
  var player = Bot(0)
  while @rally.returns.size < 12 and not @rally.is_over() { @play_tick(edit player) }
  @rally.returns.map(shot => Int(shot.flight.wind))
}

test "each rally has its own gusts" {
  var app = started()
  first = app.play_for_winds()
  app.start_again()
  expect app.play_for_winds() != first
}

test "leaving the record pauses the game only if a ball is in the air" {
  var app = started()
  is_over = each(false, true)
  if is_over { app.let_it_drop() }
  app.toggle_record()
  app.toggle_record()
  expect app.screen == if is_over { :playing } else { :help }
}

// The widest exchange in these returns, which are the gaps at each hit in turn.
fn widest(gaps: [Int]) -> Int {
  var width = 0
  for at in 1..gaps.size { width = max(width, min(gaps[at - 1], gaps[at])) }
  width
}

// The onlooker counts the bounces themselves, and knows nothing of `returns` or `is_feed`.
test "over several rallies, the record is the widest exchange that an onlooker saw" (seed: u8) {
  var app = started(seed), best = 0
  for step in [2 * meter, 3 * meter, meter] {
    var player = Bot(step, 3.0, seed), gaps = List<Int>(), landings = List<Int>()
    var hitter = Side.partner
    for tick in 0..100_000 {
      if tick < 600 { app.play_tick(edit player) } else { app.tick() }
      flight = app.rally.shot.flight
      if flight.hitter != hitter {
        (hitter, landings) = (flight.hitter, [])
        gaps.push(app.rally.player_feet + app.rally.partner_feet)
      } else if flight.ball.at.y == 76 * cm and flight.ball.speed_y > 0 {
        landings.push(flight.ball.at.x)
      }

      if app.rally.is_over() { break }
    }

    is_last_good = landings is [x] and (x > 0) == (hitter is :player)
    if not is_last_good { _ = gaps.pop() }
    best = max(best, widest(gaps))
    expect app.record.distance == best and app.rally.returns.size == gaps.size
    app.start_again()
  }
}
