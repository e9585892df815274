// These tests run whole games, which share a simulated disk and can be killed.
import extra/tui
import server/scenarios {
  HostProcess, becomes_true, main_host, power_loss, read_file_bytes, remove_file, set_disk_fault,
  start_command, wait, write_file,
}
import ./bot { Bot }
import ./court { cm, meter }
import ./driver { Driven, key_for }
import ./flight { a_tick_later }
import ./main
import ./rally { Move, Rally }
import ./record { Record }
import ./record_bytes
import ./words

with scenarios

// Gives the game the wind of Rally(1), so that a bot can play the same rally beside it.
type KnownWind {}

KnownWind is Random {
  fn below(self, n: Int) -> Int {
    if n == 1 << 32 { 1 } else { Random.below(n) }
  }

  fn bytes(self, n: Int) -> List<u8> { Random.bytes(n) }
}

fn main_in_known_wind() -> u8 {
  with Random = KnownWind {} { main.main() }
}

fn on_a_machine(scene: fn()) { scenarios.run(main_in_known_wind, autostart: false, scene) }

fn screen(game: HostProcess) -> Text {
  var pane = tui.Pane.new(80, 24, 0)
  _ = pane.push(game.terminal_output().bytes)
  pane.frame(0).text()
}

fn start_game(arguments: Str = "--record a/b/mine") -> HostProcess {
  game = start_command(arguments, has_terminal: true)
  expect becomes_true(1s, () => screen(game).contains("Space to play"))
  game
}

fn press(game: HostProcess, keys: Str) -> Text {
  game.type_text(keys)
  wait(100ms)
  screen(game)
}

fn quit(game: HostProcess) -> Int? {
  game.type_text("q")
  game.wait_for_exit(30s)
}

// A game that's being typed at, with the rally and the record that it should have by now.
type Mirror { game: read HostProcess, rally: Rally, record: Record = Record.new() }

// Presses Space, which has to set off this rally.
fn Mirror.new(game: HostProcess, start: Rally = Rally(1)) -> Mirror {
  game.type_text(" ")
  wait(10ms)
  Mirror { game, rally: start }
}

Mirror is Driven {
  fn current_rally(self) -> read Rally { @rally }

  fn send_move(edit self, move: Move) {
    @game.type_text(key_for(move))
    @rally.make_move(move)
  }

  fn pass_tick(edit self) {
    wait(20ms)
    @rally.tick()
    @record.consider(@rally.returns)
  }
}

// Has a bot play until it has an exchange this wide. Returns that record, with the ball still in
// the air.
fn play(game: HostProcess, distance: Int, start: Rally = Rally(1)) -> Record {
  var mirror = Mirror(game, start)
  mirror.play_until(Bot(meter), now => now.record.distance >= distance)
  mirror.record
}

fn saved_record(path: Str = "a/b/mine") -> Record {
  record_bytes.decode(read_file_bytes(path) else panic("it's missing")) else panic("it isn't whole")
}

test "a game without a record makes nothing and prints nothing" {
  on_a_machine(() => {
    game = start_game()
    expect quit(game) == 0 and screen(game).trim() == ""
    expect not main_host().edit_disk(disk => disk.is_folder("a"))
  })
}

test "the first rally in README.md goes as it says, wherever in the bar the swing is" {
  early = each(-7..=7)
  on_a_machine(() => {
    game = start_game("--record tmp/first-record")
    var mirror = Mirror(game)
    mirror.hit_with(rally.starting_stroke, early)
    expect screen(game).contains("Sweet!") == (early.abs() <= 1)
    wait_for_miss(game)
    expect screen(game).contains("2 returns   record 4.8 m ★")
    expect quit(game) == 0 and screen(game).trim() == "Your widest exchange was 4.8 m."
  })
}

test "after Ctrl-Z and fg, or a stop from outside, a ball in the air waits for Space" {
  is_by_key = each(true, false)
  on_a_machine(() => {
    game = start_game()
    expect not press(game, " ").contains("Space to play")
    if is_by_key { game.type_text("\x1a") } else { game.signal(:stop) }
    wait(1s)
    game.signal(:cont)
    wait(100ms)
    paused = screen(game)
    wait(4s)
    expect paused.contains("Space to play") and screen(game) == paused
    expect press(game, " ").contains("swing ●")
  })
}

type Goodbye = q | ctrl_c | sigterm | hangup | end_of_input

fn leave(game: HostProcess, goodbye: Goodbye) {
  match goodbye {
    :q => game.type_text("q")
    :ctrl_c => game.type_text("\x03")
    :sigterm => game.signal(:term)
    :hangup => game.signal(:hup)
    :end_of_input => game.close_input()
  }

  expect game.wait_for_exit(1s) is some(code) and (code == 0) == (goodbye is :q)
}

test "a record in the rally that's still going is there next time, however the game ends" {
  goodbye = each(Goodbye.all)
  on_a_machine(() => {
    game = start_game()
    played = play(game, 1)
    shown = press(game, "r")
    _ = press(game, "r")
    leave(game, goodbye)
    expect screen(game).trim() == "Your widest exchange was 4.8 m."
    expect saved_record() == played

    next = start_game()
    expect screen(next).contains("record 4.8 m") and not screen(next).contains("★")
    expect press(next, "r") == shown and shown.contains("Return 2 of 2: partner")
    expect quit(next) == 0 and screen(next).trim() == "Your widest exchange was 4.8 m."
  })
}

// Has a bot return the feed, and stops just as the partner's return has bounced, or just before.
// Returns that rally.
fn play_to_bounce(game: HostProcess, has_bounced: Bool = true, start: Rally = Rally(1)) -> Rally {
  var mirror = Mirror(game, start)
  mirror.play_until(Bot(meter), now => {
    flight = now.rally.shot.flight
    ahead = if has_bounced { copy flight } else { a_tick_later(flight) }
    now.rally.returns.size == 1 and ahead.is_playable()
  })

  mirror.rally
}

test "a return that has bounced counts, however the game ends, and one that hasn't doesn't" {
  (goodbye, has_bounced) = (each(Goodbye.all), each(true, false))
  on_a_machine(() => {
    game = start_game()
    played = play_to_bounce(game, has_bounced)
    leave(game, goodbye)
    if has_bounced {
      expect screen(game).trim() == "Your widest exchange was 4.8 m."
      expect saved_record().shots == played.returns + [played.shot]
      expect screen(start_game()).contains("record 4.8 m")
    } else {
      expect screen(game).trim() == "" and not main_host().edit_disk(disk => disk.is_folder("a"))
    }
  })
}

test "a return that has bounced counts as another rally is chosen, but not at a pause" {
  on_a_machine(() => {
    game = start_game()
    _ = play_to_bounce(game)
    expect press(game, "p").contains("record 0.0 m") and press(game, "r").contains("No record yet")
    expect press(game, "t ").contains("0 returns   record 4.8 m   wind")
    game.signal(:kill)
    expect saved_record().distance == 480 * cm
  })
}

test "a return that has bounced in practice leaves the record as it was" {
  before = record_bytes.encode(bot.record_of(1))
  on_a_machine(() => {
    write_file("a/b/mine", before)
    game = start_game()
    _ = press(game, "t\x1b[B ")
    expect play_to_bounce(game, start: Rally(2, 5 * meter)).shot.gap() > 8 * meter
    expect quit(game) == 0 and screen(game).trim() == "Your widest exchange was 4.8 m."
    expect read_file_bytes("a/b/mine") == before
  })
}

test "without --record, it's kept in the usual place for saved data" {
  (setting, path) = each(
    ("XDG_DATA_HOME=/data", "/data/longest-rally/record"),
    ("XDG_DATA_HOME=", "/home/ann/.local/share/longest-rally/record"),
  )

  scenarios.run(main_in_known_wind, autostart: false, settings: ["HOME=/home/ann", setting], () => {
    game = start_game("")
    _ = play(game, 1)
    expect quit(game) == 0 and saved_record(path).distance == 480 * cm
    expect screen(start_game("")).contains("record 4.8 m")
  })
}

test "XDG_DATA_HOME comes before LOCALAPPDATA, and that comes before HOME" {
  (setting, path) = each(
    ("XDG_DATA_HOME=/data", "/data/longest-rally/record"),
    ("XDG_DATA_HOME=", "/local/longest-rally/record"),
  )

  settings: List<Text> = ["HOME=/home/ann", "LOCALAPPDATA=/local", setting]
  scenarios.run(main_in_known_wind, autostart: false, settings: settings, () => {
    game = start_game("")
    played = play(game, 1)
    expect quit(game) == 0 and saved_record(path) == played
    expect main_host().edit_disk(disk => disk.files.size) == 1
  })
}

test "of two games on one file, the wider record stays, whichever quits first" {
  set_time_limit(120s)
  order = each("wide first", "narrow first", "at once")
  on_a_machine(() => {
    (first, second) = (start_game(), start_game())
    wide = play(first, 12 * meter)
    first.type_text("p")  // Or the ball that's in the air would widen it.
    if order == "wide first" { expect quit(first) == 0 }
    expect play(second, 8 * meter).distance < wide.distance
    if order == "narrow first" { expect quit(second) == 0 }
    for game in [first, second] {
      if game.exit_code() is none { game.type_text("q") }
    }

    expect first.wait_for_exit(1s) == 0 and second.wait_for_exit(1s) == 0
    expect saved_record() == wide
    expect screen(start_game()).contains("record {words.meters(wide.distance)}")
  })
}

test "a file that isn't a record is named, and left as it was" {
  good = record_bytes.encode(bot.record_of(1))
  contents = each(copy "hello".bytes, List<u8>(), copy good[..good.size / 2])
  on_a_machine(() => {
    write_file("a/b/mine", contents)
    ran = scenarios.run_command("--record a/b/mine")
    expect ran.exit_code == 1 and ran.stdout == "" and ran.stderr.contains("a/b/mine")
    expect read_file_bytes("a/b/mine") == contents
  })
}

test "a path with .. after a missing folder is refused at the start, until that folder is made" {
  (arguments, settings, path) = each(
    ("--record n/../r", List<Text>(), "n/../r"),
    ("", ["XDG_DATA_HOME=n/../data"], "n/../data/longest-rally/record"),
    ("", ["LOCALAPPDATA=n/.."], "n/../longest-rally/record"),
    ("", ["HOME=n/../ann"], "n/../ann/.local/share/longest-rally/record"),
  )

  scenarios.run(main_in_known_wind, autostart: false, settings: settings, () => {
    refused = start_command(arguments, has_terminal: true)
    expect refused.wait_for_exit(1s) == 1
    said = refused.terminal_output() + refused.stderr()
    expect said.contains(path) and said.contains("missing") and not said.contains("Space to play")
    expect main_host().edit_disk(disk => disk.files.is_empty() and not disk.is_folder("n"))

    write_file("n/other", "")
    game = start_game(arguments)
    played = play(game, 1)
    expect quit(game) == 0 and saved_record(path.trim_prefix("n/../")) == played
  })
}

// Returns as soon as the game has drawn this text. It waits for 10 s at most.
fn wait_until_drawn(game: HostProcess, text: Str, pause: Duration) {
  for _ in 0..10_000 / pause.ms() {
    if game.terminal_output().contains(text) { return }
    wait(pause)
  }

  panic("it never drew {text}")
}

// Lets the ball go by, and returns as soon as the screen shows that the rally is over.
fn wait_for_miss(game: HostProcess) { wait_until_drawn(game, "✕", 10ms) }

// Returns the feed and no more, so that the record is set just as the partner's return dies.
fn play_and_miss(game: HostProcess) {
  var mirror = Mirror(game)
  mirror.hit_with(rally.starting_stroke)
  wait_for_miss(game)
}

test "if saving fails, the screen says so, play goes on, and Q tries again" {
  is_removed = each(false, true)
  on_a_machine(() => {
    game = start_game()
    write_file("a/b/mine", "hello")
    play_and_miss(game)
    expect screen(game).contains("Record not saved")
    wait(1s)
    text = press(game, " ")
    expect text.contains("●") and not text.contains("✕") and text.contains("Record not saved")
    if is_removed {
      remove_file("a/b/mine")
      expect quit(game) == 0 and saved_record().distance == 480 * cm
    } else {
      expect quit(game) == 1 and read_file_bytes("a/b/mine") == "hello".bytes
      expect screen(game).contains(`can't save the record: "a/b/mine": it isn't a whole record`)
    }
  })
}

test "the warning goes once a later try works, even while the game is paused" {
  on_a_machine(() => {
    game = start_game()
    set_disk_fault(:full)
    play_and_miss(game)
    _ = press(game, "p")
    wait(5s)
    expect screen(game).contains("Record not saved")
    set_disk_fault(:ok)
    wait(1100ms)
    expect not screen(game).contains("not saved") and saved_record().distance == 480 * cm
  })
}

test "by the time that a rally is seen to end, its record outlasts a kill or a power cut" {
  is_power_cut = each(false, true)
  on_a_machine(() => {
    game = start_game()
    set_disk_fault(:slow(20ms))
    play_and_miss(game)
    expect not game.terminal_output().contains("not saved")
    if is_power_cut { power_loss() } else { game.signal(:kill) }
    expect screen(start_game()).contains("record 4.8 m")
  })
}

test "a wider record that's set while the last is still being saved is saved too" {
  on_a_machine(() => {
    game = start_game()
    set_disk_fault(:slow(2s))
    played = play(game, 481 * cm)
    expect press(game, "p").contains("record {words.meters(played.distance)} ★")
    expect read_file_bytes("a/b/mine") is none

    // The save that was under way is the first exchange's.
    expect becomes_true(10s, () => read_file_bytes("a/b/mine") is not none)
    expect saved_record().distance == 480 * cm
    wait(20s)
    expect saved_record() == played and game.exit_code() is none
    expect not screen(game).contains("Record not saved")
  })
}

test "a disk that has stopped answering holds up neither the ball nor, for long, quitting" {
  on_a_machine(() => {
    write_file("a/b/other", "")
    game = start_game()
    set_disk_fault(:stalled("a"))

    // The bot's keys would miss if the game lost a tick.
    played = play(game, 8 * meter)
    expect screen(game).contains("record {words.meters(played.distance)} ★")
    wait_for_miss(game)
    expect screen(game).contains("Record not saved")
    expect quit(game) == 1 and screen(game).contains("can't save the record")
  })
}

test "wider exchanges in practice leave the file's bytes as they were" {
  before = record_bytes.encode(bot.record_of(1))
  on_a_machine(() => {
    write_file("a/b/mine", before)
    game = start_game()
    expect press(game, "t\x1b[B ").contains("10.0 m apart")
    _ = play(game, 11 * meter, Rally(2, 5 * meter))  // Each rally takes the next seed.
    expect screen(game).contains("returns   practice") and not screen(game).contains(" 0 returns")
    expect press(game, "t\x1b[A ").contains("4.8 m apart   0 returns   record 4.8 m")
    expect quit(game) == 0 and screen(game).trim() == "Your widest exchange was 4.8 m."
    expect read_file_bytes("a/b/mine") == before
  })
}

test "a rally that's abandoned for practice keeps its record through a kill" {
  on_a_machine(() => {
    game = start_game()
    set_disk_fault(:slow(20ms))
    played = play(game, 8 * meter)
    game.type_text("t\x1b[B ")
    wait_until_drawn(game, "Press Space", 1ms)
    game.signal(:kill)
    expect saved_record() == played
    expect screen(start_game()).contains("record {words.meters(played.distance)}")
  })
}
