// What holds for every screen. Each part of the view has its own tests, which screen.tests helps
// with.
import ./bot { Bot }
import ./court { meter }
import ./driver { Driven }
import ./samples { record_of_width }
import ./screen { Game, Input, down }

test "every screen mentions T and fits 64 by 18, even with the record unsaved" {
  var game = Game((64, 18), record_of_width(133 * meter))
  (keys, hint) = each(
    ("", "T      Practice"),
    (" ", "←→ move Space swing ↑↓ lift A D spin P pause R record T practice"),
    ("r", "T practice   Q quit"),
    ("t" + down.repeat(15), "T back"),
    ("t" + down.repeat(15) + " ", "R record  T practice"),
  )

  is_unsaved = each(false, true)
  _ = game.press(keys)
  text = game.frame(is_unsaved).text()
  expect text.contains(hint) and not text.contains("…")
  expect text.contains("Record not saved") == is_unsaved
  if game.app.screen is :list(_) { expect text.contains("▸ 80 m") }
  if game.app.screen is :paused {
    expect text.contains("Q to quit") and text.contains("record 133.0 m")
  }
}

test "no keys or sizes break the screen" (inputs: List<Input>, has_played: Bool) {
  var game = Game()
  _ = game.press(" ")
  if has_played {
    game.app.play_until(Bot(meter), app => app.rally.returns.size == 3)
  }

  for input in inputs.first_items(12) { game.send(input) }

  game.session.resize((80, 24))
  text = game.screen()
  expect text.contains("record") or text.contains("Widest exchange")
}
