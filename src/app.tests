import ./bot { Bot }
import ./coach
import ./court { Side, meter }
import ./driver { Driven, let_it_lie }
import ./record { Shot }
import ./record_bytes

fn started(seed: Int = 1) -> App {
  var app = App(seed)
  app.act()
  app
}

fn App.start_again(edit self) {
  let_it_lie(edit self)
  @act()
}

test "for 0.8 s after each rally ends, Space does nothing" {
  var app = started()
  for _ in 0..2 {
    app.let_it_drop()
    for _ in 1..40 {
      app.act()
      expect app.rally.is_over() and app.rally.swing_age is none
      app.tick()
    }

    app.act()
    expect not app.rally.is_over()
  }
}

test "a new rally starts afresh, with the old record to beat" {
  var app = started()
  app.play_until(Bot(meter), now => now.record.distance >= 10 * meter)
  app.make_move(:more_spin)
  app.let_it_drop()
  expect app.record_to_beat == 0 and app.rally.stroke != Stroke { lift: 5, spin: 0 }
  app.start_again()
  expect app.rally.stroke == Stroke { lift: 5, spin: 0 } and app.rally.gap() == 480 * cm
  expect app.record_to_beat == app.record.distance and app.record.distance >= 10 * meter
}

fn App.play_for_winds(edit self) -> List<Int> {
  @play_until(Bot(0), now => now.rally.returns.size == 12)
  @rally.returns.map(shot => Int(shot.flight.air.wind))
}

test "each rally has its own gusts" {
  var app = started()
  first = app.play_for_winds()
  app.start_again()
  expect app.play_for_winds() != first
}

test "leaving the record pauses the game only if a ball is in the air" {
  var app = started()
  is_over = each(false, true)
  if is_over { app.let_it_drop() }
  app.toggle_record()
  app.toggle_record()
  expect app.screen == if is_over { :playing } else { :paused }
}

// The widest exchange in these returns, which are the gaps at each hit in turn.
fn widest(gaps: [Int]) -> Int {
  var width = 0
  for at in 1..gaps.size { width = max(width, min(gaps[at - 1], gaps[at])) }
  width
}

// The onlooker counts the bounces themselves, and knows nothing of `returns` or `is_feed`.
test "over several rallies, the record is the widest exchange that an onlooker saw" (seed: u8) {
  var app = started(seed), best = 0
  for step in [2 * meter, 3 * meter, meter] {
    var player = Bot(step, 3.0, seed), gaps = List<Int>(), landings = List<Int>()
    var hitter = Side.partner
    for tick in 0..100_000 {
      if tick < 600 { app.play_tick(edit player) } else { app.tick() }
      flight = app.rally.shot.flight
      if flight.hitter != hitter {
        (hitter, landings) = (flight.hitter, [])
        gaps.push(app.rally.player_feet + app.rally.partner_feet)
      } else if flight.ball.at.y == 76 * cm and flight.ball.speed_y > 0 {
        landings.push(flight.ball.at.x)
      }

      if app.rally.is_over() { break }
    }

    is_last_good = landings is [x] and (x > 0) == (hitter is :player)
    if not is_last_good { _ = gaps.pop() }
    best = max(best, widest(gaps))
    expect app.record.distance == best and app.rally.returns.size == gaps.size
    app.start_again()
  }
}

// How often a shot would bounce on the table from now on, if nobody played it.
fn bounces_to_come(shot: Shot) -> Int {
  var ball = shot.flight.ball, count = 0
  loop {
    touch = ball.advance(shot.flight.air) else continue
    if touch is :crash(_) { return count }
    count += 1
    if count == 2 { return count }
  }
}

// Checks the record of a player who leaves this real rally now, for another or for practice.
fn App.expect_fair_leaving(self) {
  shot = @rally.shot
  var played = copy @rally.returns
  has_landed = shot.flight.bounces == [shot.flight.hitter.other()]
  if not @rally.is_feed and not @rally.is_over() and has_landed and bounces_to_come(shot) == 0 {
    played.push(shot)
  }

  width = widest(played.map(one => one.gap()))
  for mode in [Mode.real, Mode.practice(10)] {
    var left = copy self
    left.start(mode)
    expect left.record.distance == width and left.record_to_beat == width
    expect left.record.shots == if width > @record.distance { played } else { copy @record.shots }
    expect width == 0 or record_bytes.decode(record_bytes.encode(left.record)) == left.record
  }
}

test "whenever a rally is left, the record has each good return that has bounced, and no other" (
  seed: u8,
) {
  var app = started(seed), player = Bot(2 * meter, 3.0, seed)
  for tick in 0..700 {
    app.play_tick(edit player)
    if (tick + seed) % 25 == 0 { app.expect_fair_leaving() }
  }
}

test "leaving doesn't count a return that would bounce on the table again" {
  var app = started(), doubles = 0
  app.play_until(
    Bot(meter),
    now => now.rally.returns.size == 1 and coach.approach(now.rally)?.ticks == 7,
  )

  app.choose(Stroke { lift: 9, spin: -3 })
  for _ in -7..=7 {
    var swung = copy app
    swung.act()
    swung.wait_until(now => {
      now.rally.is_over() or (now.rally.returns.size == 2 and now.rally.shot.flight.is_playable())
    })

    if not swung.rally.is_over() and bounces_to_come(swung.rally.shot) > 0 { doubles += 1 }
    swung.expect_fair_leaving()
    app.tick()
  }

  expect doubles > 0
}

test "a practice rally waits for Space, which isn't a swing, and only the stroke can be set" {
  var app = started()
  app.start(:practice(20))
  shot = app.rally.shot
  for move in Move.all {
    app.make_move(move)
    for _ in 0..50 { app.tick() }
  }

  app.make_move(:more_lift)
  expect app.is_waiting and app.rally.shot == shot and app.rally.stroke.lift == 6
  app.act()
  expect not app.is_waiting and app.rally.swing_age is none
  for _ in 0..20 { app.tick() }
  expect app.rally.shot.flight.age == 20 and app.rally.gap() == 20 * meter
}

test "both friends are in view as a practice rally is set up" {
  var app = started()
  app.start(:practice(80))
  expect app.camera.left < -41 * meter and app.camera.right > 41 * meter
}

test "after a miss in practice, Space sets up the same distance with the same stroke" {
  var app = started()
  app.start(:practice(10))
  app.act()
  app.play_until(Bot(meter), now => now.rally.returns.size == 4)
  app.let_it_drop()
  app.make_move(:less_spin)
  stroke = app.rally.stroke
  expect app.rally.gap() > 10 * meter and stroke != rally.starting_stroke
  app.start_again()
  expect app.is_waiting and app.rally.gap() == 10 * meter and app.rally.stroke == stroke
  expect app.rally.wind == 0 and app.rally.returns.is_empty()
}

test "a real rally's stroke doesn't carry over into practice" {
  var app = started()
  app.make_move(:more_spin)
  app.start(:practice(10))
  expect app.rally.stroke == Stroke { lift: 5, spin: 0 }
}

test "exchanges in practice set no record, then or in the real rally that follows" {
  saved = if each(false, true) { bot.record_of(1) } else { Record.new() }
  var app = App(1, saved)
  app.start(:practice(10))
  app.act()
  app.play_until(Bot(meter), now => now.rally.returns.size == 4)
  if each(false, true) { app.let_it_drop() }
  app.start(:real)
  app.let_it_drop()
  expect app.record == saved and app.record_to_beat == saved.distance
}

test "leaving the record doesn't pause a practice rally that's still waiting" {
  var app = started()
  app.start(:practice(10))
  app.toggle_record()
  app.toggle_record()
  expect app.screen == :playing and app.is_waiting
}
