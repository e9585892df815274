// The lines above and below the scene: the score, the wind, the chosen stroke and the swing meter.
import extra/term_ui as ui
import extra/tui { Color, Run, Style }
import ./action
import ./app { App }
import ./coach { Preview }
import ./rally { Rally }
import ./stroke { Stroke, half_bar }
import ./words

// The meter has a column for each tick, from this many before the middle of its bar.
const meter_lead = 44

pub fn muted(text: Str) -> Run { Run { text, style: Style { dim: true } } }

pub fn strong(text: Str, color: Color = :usual) -> Run {
  Run { text, style: Style { color, bold: true } }
}

pub fn line(take runs: List<Run>) { ui.styled_text(runs, wraps: false, align: :center) }

pub fn show_score(app: App) {
  game = app.rally
  var runs: List<Run> = [
    strong(words.meters(game.gap())),
    muted(" apart   "),
    strong("{game.returns.size}"),
    muted(if game.returns.size == 1 { " return   " } else { " returns   " }),
  ]

  runs.append(record_so_far(app))
  arrows = (if game.wind > 0 { "→" } else { "←" }).repeat(game.wind.abs())
  runs.push(muted("   wind "))
  runs.push(strong((if game.wind == 0 { "calm" } else { "{arrows}" }).pad_end(5), :cyan))
  line(runs)
}

fn record_so_far(app: App) -> List<Run> {
  if app.mode is :practice(_) { return [strong("practice", action.good_color)] }
  record = words.meters(app.record.distance)
  is_new = app.record.distance > app.record_to_beat
  [muted("record "), if is_new { strong("{record} ★", action.ball_color) } else { strong(record) }]
}

pub fn show_controls(app: App, preview: Preview?, columns: Int) {
  if app.is_waiting {
    line([strong("Waiting for you. Press Space for the feed.", :yellow)])
  } else if preview is some(shown) {
    line(swing_meter(app.rally, shown))
  } else {
    line([muted(" ")])
  }

  line(stroke_gauges(app.rally.stroke))
  line([commentary(app.rally, preview)])
  line([muted(key_hints(app, columns))])
}

fn key_hints(app: App, columns: Int) -> Text {
  if app.rally.is_over() {
    return "Space new rally   R record   T practice   P help   Q quit"
  }

  if app.is_waiting {
    return "Space feed  ↑↓ lift  A D spin  P help  R record  T practice"
  }

  hints = "←→ move  Space swing  ↑↓ lift  A D spin  P pause  R record  T practice"
  if hints.char_count() <= columns { hints } else { hints.replace("  ", " ") }
}

// A marker slides along the meter as the ball comes. A swing meets the ball anywhere in the bar,
// and lands it where the bar is solid.
fn swing_meter(game: Rally, preview: Preview) -> List<Run> {
  meeting = preview.approach else {
    is_too_near = coach.stand(game) is some(stand) and stand > game.player_goal
    advice = if is_too_near { "← ← ←  Move back to the ▲" } else { "Move in to the ▲  → → →" }
    return [strong(advice, :yellow)]
  }

  var runs: List<Run> = [muted("swing ")]
  for ticks in reverse -half_bar..=meter_lead {
    runs.push(
      if ticks == min(meeting.ticks, meter_lead) {
        strong("●", action.ball_color)
      } else if ticks > half_bar {
        muted("·")
      } else if preview.is_solid_at(ticks) {
        strong("█", action.good_color)
      } else {
        strong("░", action.bad_color)
      }
    )
  }

  runs
}

fn stroke_gauges(stroke: Stroke) -> List<Run> {
  (back, top) = (max(-stroke.spin, 0), max(stroke.spin, 0))
  [
    muted("lift "),
    strong("■".repeat(stroke.lift), :cyan),
    muted("·".repeat(9 - stroke.lift)),
    strong(" {stroke.lift}"),
    muted("     spin {"·".repeat(3 - back)}"),
    strong("{"■".repeat(back)}|{"■".repeat(top)}", :cyan),
    muted("·".repeat(8 - top)),
    strong(" {words.spin(stroke.spin).pad_end(10)}"),
  ]
}

fn commentary(game: Rally, preview: Preview?) -> Run {
  if words.ending(game) is some(ending) { return strong(ending, action.bad_color) }
  if preview is some(shown) {
    color: Color = if shown.stand is none { action.bad_color } else { :usual }
    return strong(words.outlook(shown, game.partner_feet), color)
  }

  if coach.verdict(game) is some(verdict) { return strong("{words.verdict(verdict)}!") }
  muted(" ")
}
