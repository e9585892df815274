// Plays the built program, PROGRAM, on a terminal of its own: one exchange, then the record, and
// then a second game that has it too.
import exec
import net
import settings
import tasks
import extra/tui

// Plays the program's output on `screen`, which is a terminal emulator, until that shows one of
// `texts`. Returns the position of the first that it shows.
fn wait_for(terminal: net.Conn, edit screen: tui.Pane, texts: [Str]) -> Int {
  loop {
    shown = screen.frame(0).text()
    if texts.find_where(text => shown.contains(text)) is some(at) { return at }
    output = tasks.limit_waits(10s, () => terminal.next()) catch _ { none }
    _ = screen.push(output else panic("it stopped at {shown}"))
  }
}

// The game runs in real time, so on a busy machine a swing can be late. Then this tries again.
fn set_a_record(terminal: net.Conn, edit screen: tui.Pane) {
  for _ in 0..8 {
    terminal.add(" ".bytes)
    _ = wait_for(terminal, edit screen, ["swing ●"])
    if wait_for(terminal, edit screen, ["█●█", "new rally"]) == 0 { terminal.add(" ".bytes) }
    if wait_for(terminal, edit screen, ["record 4.8 m ★", "new rally"]) == 0 { return }
    _ = tasks.sleep(2s)
  }

  panic("no swing set a record")
}

// Starts a game in the script's empty folder, sets a record unless it has one, looks at that and
// quits.
fn run_game(has_record: Bool) {
  program = settings.text("PROGRAM") else panic("PROGRAM isn't set")
  options = exec.Start {
    input: :terminal,
    output: :terminal,
    rows: 24,
    columns: 80,
    input_permit: exec.any_input(),
  }

  :started(child) = exec.start("{program} --record a/b/mine", options) else panic("it didn't start")
  terminal = Exec.stream(child, :input) else panic("it has no terminal")
  var screen = tui.Pane.new(80, 24, 0)
  _ = wait_for(terminal, edit screen, ["Space to play"])
  if not has_record { set_a_record(terminal, edit screen) }
  terminal.add("r".bytes)
  _ = wait_for(terminal, edit screen, ["Return 2 of 2: partner"])
  terminal.add("q".bytes)
  _ = wait_for(terminal, edit screen, ["Your widest exchange was 4.8 m."])

  // Read to the end, since it can't end while the terminal's buffer is full.
  while tasks.limit_waits(10s, () => terminal.next()) is not none {}
  if not exec.wait_for_end(child) is :exited(0) { panic("it didn't end cleanly") }
}

fn main() {
  run_game(has_record: false)
  run_game(has_record: true)
}
