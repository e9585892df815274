// The state of the whole game: the rally being played, the record, and which screen is showing.
import ./camera { Camera }
import ./court { cm }
import ./practice { Mode }
import ./rally { Move, Rally }
import ./record { Record }
import ./stroke { Stroke }

// A swing that comes just too late shouldn't start a new rally before the player sees what went
// wrong, so the ball lies dead for this many ticks.
const time_to_look = 40

// The pause screen shows the help. The record screen holds the position of the shot that it's
// showing, and the practice list that of the rally that's chosen.
pub type Screen = paused | playing | record(Size) | list(Size)

pub type App {
  pub readonly rally: Rally,
  pub readonly mode: Mode = :real,
  pub readonly is_waiting: Bool = false,  // for Space, before a practice rally's feed
  pub readonly record: Record,
  pub readonly camera: Camera,
  pub readonly screen: Screen = :paused,
  pub readonly record_to_beat: Int = 0,             // as it stood when this rally began
  practice_stroke: Stroke = rally.starting_stroke,  // as the last practice rally ended
  seed: Int,
  ticks_since_end: Int = 0,
}
  claim if @screen is :record(shown) { shown == 0 or shown < @record.shots.size }
  claim every method { @record.distance >= old @record.distance }
  claim every method except [tick, settle_record, quit, start, act] { @record == old @record }

  // Leaving a rally changes the record only for a wider exchange, with that rally's own shots.
  claim every method except [tick] {
    @record == old @record
      or (@record.distance > old @record.distance
        and @record.shots == (old @rally).returns_on_leaving())
  }

  // Nothing that's done in practice changes the record.
  claim every method {
    if (old @mode) is :practice(_) { @record == old @record }
  }

  // Nor does practice ever turn into a real rally, except by starting one from beside the table.
  claim every method {
    if (old @mode) is :practice(_) and @mode is :real {
      @rally.is_feed
        and @rally.returns.is_empty()
        and @rally.player_feet + @rally.partner_feet == 480 * cm
    }
  }

  // No exchange anywhere in a real rally is wider than the record.
  claim every count in 0..=@rally.returns.size {
    if @mode is :real {
      not record.both_returned_from(@rally.returns[..count], @record.distance + 1)
    }
  }

// The seed decides the wind.
pub fn App.new(seed: Int, take saved: Record = Record.new()) -> App {
  claim result.record == saved

  rally = Rally(seed)
  App { camera: camera_for(rally), rally, record_to_beat: saved.distance, record: saved, seed }
}

fn camera_for(rally: Rally) -> Camera { Camera.around(rally.player_feet, rally.partner_feet) }

pub fn App.tick(edit self) {
  // The record changes only for a wider exchange, and then its shots are this rally's own.
  claim @record == old @record
    or (@record.distance > old @record.distance and @record.shots == @rally.returns)

  // The game stands still on the other screens, and while it waits for Space.
  claim if @screen is not :playing or @is_waiting { identical(self, old self) }

  if @screen is not :playing or @is_waiting { return }
  @rally.tick()
  if @mode is :real { @record.consider(@rally.returns) }
  @camera.ease_toward(camera_for(@rally))
  if @rally.is_over() { @ticks_since_end += 1 }
}

// Every move comes this way. Until the feed, only the lift and the spin can be changed.
pub fn App.make_move(edit self, move: Move) {
  if not @is_waiting or move is :more_lift | :less_lift | :more_spin | :less_spin {
    @rally.make_move(move)
  }
}

// Whether there's a ball that would fly on if the game ran.
fn App.is_ball_in_air(self) -> Bool { not @is_waiting and not @rally.is_over() }

// Whether the rally that set the record is still going, and so may widen it.
pub fn App.is_record_rally_on(self) -> Bool {
  @record.distance > @record_to_beat and not @rally.is_over()
}

pub fn App.can_start_again(self) -> Bool { @ticks_since_end >= time_to_look }

// Does what Space does: goes back to the game, starts a new rally, calls for the feed or swings.
pub fn App.act(edit self) {
  if @screen is :record(_) {
    @toggle_record()
  } else if @screen is :list(chosen) {
    @start(@modes()[chosen])
  } else if @screen is :paused {
    @screen = :playing
  } else if @can_start_again() {
    @start(@mode)
  } else if @is_waiting {
    @is_waiting = false
  } else if @is_ball_in_air() {
    @make_move(:swing)
  }
}

// Counts what's still to be counted of a rally that's being left.
fn App.settle_record(edit self) {
  // The record's screen could be on a shot that a new record doesn't have.
  proved require @screen is not :record(_)
  claim if @mode is :real {
    not record.both_returned_from(@rally.returns_on_leaving(), @record.distance + 1)
  }

  if @mode is :real { @record.consider(@rally.returns_on_leaving()) }
}

// Closes whatever is on the screen, and leaves the present rally for good.
pub fn App.quit(edit self) {
  claim if @mode is :real {
    not record.both_returned_from(@rally.returns_on_leaving(), @record.distance + 1)
  }

  @screen = :paused
  @settle_record()
}

// Leaves the present rally for a new one.
pub fn App.start(edit self, mode: Mode) {
  // A real rally owes nothing to practice, so no record starts from far out.
  claim @mode == mode and @rally.is_feed and @rally.returns.is_empty()
  claim if mode is :real {
    @rally.player_feet == 240 * cm
      and @rally.partner_feet == 240 * cm
      and @rally.stroke == Stroke { lift: 5, spin: 0 }
  }

  // The rally that's left keeps its last exchange.
  claim if (old @mode) is :real {
    not record.both_returned_from((old @rally).returns_on_leaving(), @record.distance + 1)
  }

  @screen = :playing
  @settle_record()
  if @mode is :practice(_) { @practice_stroke = @rally.stroke }
  @seed = @seed +% 1
  match mode {
    :real => @rally = Rally(@seed)
    :practice(distance) => {
      @rally = Rally(@seed, practice.stand(distance), @practice_stroke)
      @camera = camera_for(@rally)
    }
  }

  (@mode, @is_waiting) = (mode, mode is :practice(_))
  (@ticks_since_end, @record_to_beat) = (0, @record.distance)
}

pub fn App.toggle_pause(edit self) {
  @screen = if @screen is :paused { :playing } else { :paused }
}

// Goes to the pause screen if the game is running with a ball in the air.
pub fn App.pause(edit self) {
  claim @screen is not :playing or @is_waiting or @rally.is_over()
  claim if (old @screen) is not :playing or @is_waiting or @rally.is_over() {
    @screen == old @screen
  }

  if @screen is :playing and @is_ball_in_air() { @screen = :paused }
}

// Leaving the record or the list goes to the pause screen if a ball is in the air, so that it's no
// surprise.
fn App.screen_to_go_back_to(self) -> Screen {
  if @is_ball_in_air() { :paused } else { :playing }
}

pub fn App.toggle_record(edit self) {
  @screen = match @screen {
    :record(_) => @screen_to_go_back_to()
    :paused | :playing | :list(_) => :record(max(@record.shots.size - 1, 0))
  }
}

// Shows an earlier or a later shot of the record, stopping at its ends.
pub fn App.browse_record(edit self, by: Int) {
  if @screen is :record(shown) and not @record.shots.is_empty() {
    @screen = :record((shown + by).clamp(0, @record.shots.size - 1))
  }
}

pub fn App.modes(self) -> List<Mode> { practice.modes(@record.distance) }

pub fn App.toggle_list(edit self) {
  @screen = match @screen {
    :list(_) => @screen_to_go_back_to()
    :paused | :playing | :record(_) =>
      :list(@modes().find(@mode) else panic("the record never shrinks, so nor does the list"))
  }
}

// Chooses the rally above or below in the list, if there is one.
pub fn App.browse_list(edit self, by: Int) {
  if @screen is :list(chosen) and 0 <= chosen + by < @modes().size { @screen = :list(chosen + by) }
}
