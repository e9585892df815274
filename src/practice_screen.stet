// The list of rallies to choose from.
import extra/term_ui as ui
import ./dashboard { line, muted, strong }
import ./practice { Mode }

pub fn show(modes: [Mode], chosen: Size) {
  line([strong("Choose a rally"), muted("   Practice never changes your record.")])
  ui.row(() => {
    ui.spacer()

    // The view takes the keys, so the list only has to keep the choice in sight.
    _ = ui.list("modes", modes.size, chosen, width: :fixed(14), at => {
      ui.label("{if at == chosen { "▸" } else { " " }} {title(modes[at])}")
    })

    ui.spacer()
  })

  line([muted("↑↓ choose   Space start   T back   Q quit")])
}

fn title(mode: Mode) -> Text {
  match mode {
    :real => "Real rally"
    :practice(distance) => "{distance} m"
  }
}
