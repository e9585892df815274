import ./athlete
import ./camera { Camera }
import ./court { meter }
import ./driver { Driven }
import ./frames { Mark }
import ./screen { Game, up }
import ./stroke { Stroke }

// Whether each half row is filled, in a column of a picture that has no backdrop.
fn solid_halves(frame: tui.Frame, column: Int) -> List<Bool> {
  frames.column_of(frame, column).flat_map(((letter, style)) => {
    halves: List<Bool> = [letter is '█' | '▀', letter is '█' | '▄' or style.background != :usual]
    halves
  })
}

test "a friend is in one piece from the hair to the hips, at every size" {
  (side, columns, feet) = (each(Side.all), each(64, 120, 300), each(2, 40) * meter)
  for rows in 12..=100 {
    lens = Lens { camera: Camera.around(feet, feet), columns, rows }
    var picture = Picture(columns, rows), frame = tui.Frame.new((columns, rows))
    draw_friend(edit picture, lens, side, feet, :ready)
    picture.paint(edit frame)
    halves = solid_halves(frame, lens.column(side.outward(feet)))
    expect halves[lens.half_row(175 * cm)..lens.half_row(60 * cm) + 1].all(is_solid => is_solid)
  }
}

test "the ball and both friends are drawn where they are" {
  var game = Game.outdoors_in_wind(2)
  (marks, lens) = (frames.marks(game.frame(), top: 1), game.lens())
  at = game.app.rally.shot.flight.ball.at
  expect marks.has(Mark {
    column: lens.column(at.x),
    row: lens.row(at.y),
    letter: '●',
    color: ball_color,
  })

  for (side, x) in [
    (Side.player, -game.app.rally.player_feet),
    (Side.partner, game.app.rally.partner_feet),
  ] {
    expect marks.any(mark => {
      mark.color == shirt(side) and mark.column == lens.column(x) and mark.row < lens.ground_row()
    })
  }
}

test "the ball has a short trail, and its whole arc is shown once the rally is over" {
  var game = Game.outdoors_in_wind(0)
  for (is_over, ticks) in [(false, 10), (true, 1000)] {
    if is_over { game.app.let_it_drop() }
    (marks, lens) = (frames.marks(game.frame(), top: 1), game.lens())
    for point in game.app.rally.shot.flight.arc().last_items(ticks) {
      (column, row) = (lens.column(point.x), lens.row(point.y))
      if column >= 0 {
        expect marks.any(mark => mark.column == column and mark.row == row)
      }
    }
  }
}

test "the dotted arc and the two marks on the ground show what then happens, in any wind" {
  (wind, is_indoors) = (each(-4, 0, 4), each(false, true))
  var game = if is_indoors { Game.indoors_in_wind(wind) } else { Game.outdoors_in_wind(wind) }
  (marks, lens) = (frames.marks(game.frame(), top: 1), game.lens())
  bar = game.meter()
  solid = List.filled_by(bar.size, at => at).filter(at => bar[at] == '█')
  stand = athlete.best_stand(game.app.rally.shot.flight) else panic("the ball isn't playable")
  expect marks.first_where(mark => mark.letter == '▲')?.column == lens.column(-stand)

  game.wait(solid[(solid.size - 1) / 2])
  _ = game.press(" ")
  game.wait_until(now => now.app.rally.shot.flight.hitter is :player)
  var flight = game.app.rally.shot.flight
  sent_to = athlete.best_stand(flight) else panic("the shot isn't playable")
  expect marks.first_where(mark => mark.letter == '△')?.column == lens.column(sent_to)

  while flight.ending is none {
    cell = (lens.column(flight.ball.at.x), lens.row(flight.ball.at.y))
    is_due = flight.age % 4 == 0 and cell.0 < lens.columns
    if is_due { expect marks.any(mark => (mark.column, mark.row) == cell) }
    flight.advance()
  }
}

test "a shot that would fail is marked, and says why" {
  var game = Game.outdoors_in_wind(0)
  text = game.press(up.repeat(8))
  expect text.contains("This shot hits the wall above the door.") and not text.contains("△")
  marks = frames.marks(game.frame()).filter(mark => mark.color == bad_color)
  expect marks.any(mark => mark.letter == '!') and marks.any(mark => mark.is_dots())
  expect not game.meter().has('█')
}

test "a partner who is stretched says Oof! for 1.2 s, and one who isn't says nothing" {
  (stroke, is_stretched) =
    each((Stroke { lift: 2, spin: 3 }, true), (Stroke { lift: 5, spin: 0 }, false))
  var game = Game()
  _ = game.press(" ")
  game.hit_with(stroke)
  game.finish_shot()
  expect game.top_line().contains("   1 return   ")
  for tick in 0..70 {
    is_shown = is_stretched and tick < 60
    expect game.screen().contains("Oof!") == is_shown
    if is_shown {
      (marks, lens) = (frames.marks(game.frame(), top: 1), game.lens())
      start = marks.first_where(mark => mark.letter == 'O') else panic("it isn't in the picture")
      expect start.column == lens.column(game.app.rally.partner_feet)
      expect start.row < lens.row(175 * cm)
    }

    game.wait(1)
  }
}
