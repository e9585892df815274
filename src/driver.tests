// The ways that a test can play a rally on, whether it has a bare rally or a whole game. None of
// them runs forever: one that waits for something panics if the rally ends first, or takes too
// long.
import ./app { App }
import ./bot { Bot }
import ./coach
import ./rally { Move, Rally }
import ./stroke { Stroke }

// This is over half an hour of play.
const most_ticks = 100_000

pub trait Driven {
  current_rally(self) -> read Rally
  send_move(edit self, move: Move)
  pass_tick(edit self)
}

pub Rally is Driven {
  fn current_rally(self) -> read Rally { self }

  fn send_move(edit self, move: Move) { @make_move(move) }

  fn pass_tick(edit self) { @tick() }
}

pub App is Driven {
  fn current_rally(self) -> read Rally { @rally }

  fn send_move(edit self, move: Move) { @make_move(move) }

  fn pass_tick(edit self) { @tick() }
}

pub table key_for(move: Move) -> Str {
  :step_back => "\x1b[D"
  :step_in   => "\x1b[C"
  :more_lift => "w"
  :less_lift => "s"
  :more_spin => "d"
  :less_spin => "a"
  :swing     => " "
}

// Before each tick, makes the move that `next_move` asks for, if any.
pub fn Driven.steer_until(edit self, next_move: fn(Rally) -> Move?, is_done: fn(Self) -> Bool) {
  for _ in 0..most_ticks {
    if is_done(self) { return }
    if @current_rally().is_over() { panic("the rally ended") }
    if next_move(@current_rally()) is some(move) { @send_move(move) }
    @pass_tick()
  }

  panic("the rally goes on, and what the test is waiting for never happens")
}

pub fn Driven.play_until(edit self, player: Bot, is_done: fn(Self) -> Bool) {
  var playing = copy player
  @steer_until(now => playing.next_move(now), is_done)
}

// For a test that looks at every tick. This one doesn't mind if the rally is over.
pub fn Driven.play_tick(edit self, edit player: Bot) {
  if player.next_move(@current_rally()) is some(move) { @send_move(move) }
  @pass_tick()
}

pub fn Driven.wait_until(edit self, is_done: fn(Self) -> Bool) { @steer_until(_ => none, is_done) }

// Presses nothing until the rally is over.
pub fn Driven.let_it_drop(edit self) { @wait_until(now => now.current_rally().is_over()) }

// Presses nothing until the ball in the air is hit, or the rally is over.
pub fn Driven.finish_shot(edit self) {
  hitter = @current_rally().shot.flight.hitter
  @wait_until(now => {
    now.current_rally().shot.flight.hitter != hitter or now.current_rally().is_over()
  })
}

pub fn Driven.choose(edit self, stroke: Stroke) {
  had = copy @current_rally().stroke
  for _ in had.lift..stroke.lift { @send_move(:more_lift) }
  for _ in stroke.lift..had.lift { @send_move(:less_lift) }
  for _ in had.spin..stroke.spin { @send_move(:more_spin) }
  for _ in stroke.spin..had.spin { @send_move(:less_spin) }
}

// Waits until a swing would be this many ticks before the middle of the meter's bar.
pub fn Driven.wait_for_timing(edit self, early: Int) {
  @wait_until(now => coach.approach(now.current_rally())?.ticks == early)
}

// Hits the ball that's coming without moving, and stops as it leaves the bat.
pub fn Driven.hit_with(edit self, stroke: Stroke, early: Int = 0) {
  @choose(stroke)
  @wait_for_timing(early)
  @send_move(:swing)
  @wait_until(now => now.current_rally().shot.flight.hitter is :player)
}

// Lets the ball drop, and then lie until Space would start another rally.
pub fn let_it_lie(edit app: App) {
  app.let_it_drop()
  for _ in 0..most_ticks {
    if app.can_start_again() { return }
    app.tick()
  }

  panic("no new rally can be started")
}
