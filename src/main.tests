// These tests run the real main on a fake terminal. Time is simulated, so waiting takes no time.
import sockets { FakeSignals }
import system { FakeDisk, FakeEnv, FakeLog, FakeStdin, FakeStdout }
import unix { FakeTerminal }
import ./coach
import ./rally { Rally }

with Env = FakeEnv { vars: Map.of_pairs([("HOME", "/home/ann")]) },
  Fs, Disk, FileInfo, FileControl = FakeDisk.new(),
  Log = FakeLog.new(),
  Signals = FakeSignals.new(),
  Stdin = FakeStdin { input: [], stays_open: true },
  Stdout, Console = FakeStdout.new(),
  Terminal = FakeTerminal.new()

test "q quits, and the terminal is put back" {
  // If the q were lost, the program would rightly keep running.
  run_as_written()
  Stdin.after(1s, " ")
  Stdin.after(2s, "q")
  expect main() == 0 and Terminal.mode is :normal
  expect Stdout.out.contains("●")
}

test "the record is printed on quitting, if there is one" {
  run_as_written()
  has_swung = each(false, true)
  feed = coach.approach(Rally(0)) else panic("the feed is out of reach")
  Stdin.after(1s, " ")
  if has_swung { Stdin.after(1s + 20ms * feed.ticks, " ") }
  Stdin.after(15s, "q")
  expect main() == 0
  expect Stdout.out.contains("Your widest exchange was 4.8 m.") == has_swung
  expect Stdout.out.contains("Your widest") == has_swung
}

test "Ctrl-C isn't a success" {
  run_as_written()
  Stdin.after(1s, "\x03")
  expect main() == 130
}

test "the terminal is put back after SIGTERM" {
  run_as_written()  // If the signal were lost, the program would rightly keep running.
  Signals.after(1s, :term)
  _ = main()
  expect Terminal.mode is :normal and Signals.exit_signal == :term
}

test "it says so if there's no terminal" {
  Terminal.attached = false
  expect main() == 1 and Log.lines.any(line => line.contains("can't use the terminal"))
}

test "it says so if there's nowhere to keep the record" {
  Env.vars.clear()
  expect main() == 1 and Log.lines.any(line => line.contains("--record"))
}
