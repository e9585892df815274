import sim
import system { FakeDisk }
import tasks
import ./bot
import ./court { cm, meter }
import ./samples

with Fs, Disk, FileInfo, FileControl = FakeDisk.new()

fn file() -> RecordFile { RecordFile { path: "a/b/mine", folder: "a/b" } }

test "a missing file is no record, and the first record makes it and its folders" {
  expect file().load() == Record.new() and not io.exists("a")
  record = bot.record_of(8 * meter)
  file().save(record)
  expect file().load() == record and io.list_names("a/b") == ["mine"]
}

test "the wider record stays, whichever is saved first or if they're saved at once" {
  (narrow, wide) = (samples.widened_by(0), samples.widened_by(cm))
  var records: List<Record> = [narrow, wide]
  if each(false, true) { records.reverse() }
  max_tasks = each(1, 2)
  simulate(only: [], () => {
    _ = tasks.map(records, max_tasks: max_tasks, one => file().save(one))
  })

  expect file().load() == wide
}

test "a tie keeps the one that was saved first" {
  // The first exchange is 4.8 m wide in each, but the wind that each has stored differs.
  (first, second) = (bot.record_of(1, seed: 1), bot.record_of(1, seed: 2))
  expect first.distance == second.distance and first != second
  file().save(first)
  file().save(second)
  expect file().load() == first
}

test "a record from before the draft stays as it is until a wider one is saved" {
  Fs.files["a/b/mine"] = samples.before_the_draft()
  file().save(bot.record_of(8 * meter))
  expect io.read("a/b/mine") == samples.before_the_draft()
  wider = bot.record_of(file().load().distance + 1)
  file().save(wider)
  expect file().load() == wider
}

test "what isn't a record is neither loaded nor overwritten" {
  record = bot.record_of(8 * meter)
  good = encode(record)
  contents = each(copy "hello".bytes, List<u8>(), copy good[..good.size / 2])
  Fs.files["a/b/mine"] = contents
  expect file().load() fails Refused { reason: :not_a_record, .. }
  expect file().save(record) fails Refused { reason: :not_a_record, .. }
  expect io.read("a/b/mine") == contents
}

test "a file that can't be read isn't taken for a missing one" {
  Fs.files["a/b/mine"] = copy "secret".bytes
  Fs.denied = ["a/b/mine"]
  expect file().load() fails io.Error { reason: :denied, .. }
  expect file().save(bot.record_of(1)) fails io.Error { reason: :denied, .. }
  expect Fs.files["a/b/mine"] == "secret".bytes
}

test "a folder isn't taken for a record" {
  io.make_folders("a/b/mine")
  expect file().load() fails io.Error { reason: :is_folder, .. }
}

test "a record that the next start would refuse isn't saved" {
  (sound, longer) = (bot.record_of(1), bot.record_of(8 * meter))
  var unsound = Record.new()
  unsound.consider(longer.shots[1..])
  file().save(sound)
  expect file().save(unsound) fails Refused { reason: :wont_read_back, .. }
  expect file().load() == sound
}

test "a crash, a failing disk or a power cut leaves the old record or the new one, whole" {
  (before, after) = (samples.widened_by(0), samples.widened_by(cm))
  file().save(before)
  is_saved = simulate(() => sim.with_crashes(() => {
    file().save(after) catch _ { return false }
    true
  }))

  Disk.restart(Sim.below(9))
  expect file().load() == after or (not is_saved and file().load() == before)
}

test "a power cut at any point of a save leaves the old record or the new one, whole" {
  (before, after) = (samples.widened_by(0), samples.widened_by(cm))
  file().save(before)
  Disk.power_loss_after = each(0..12)
  file().save(after) catch _ {}
  Disk.restart(each(0..4))
  expect file().load() == after or file().load() == before
}
