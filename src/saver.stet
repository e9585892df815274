// Saves each new record in a task of its own, so that play doesn't wait for the disk.
import cores
import tasks
import ./record { Record }
import ./record_file { RecordFile }

// A try that takes longer than this has failed, as on a disk that has stopped answering.
pub const time_to_try = 10s

const time_between_tries = 1s

// How long the screen may stand still between rallies, for a record that isn't saved yet.
const time_to_catch_up = 250ms

// This is woken at each change to the backlog.
pub const changed = tasks.Notify.new()

// A record is `overdue` once a try has failed, or its rally has been over for too long.
pub type Status = saved | on_its_way | overdue

// `record` is the widest that this game has had.
pub type Backlog { record: Record, progress: Status = :saved }

pub shared port Saves = Backlog { widest, status, unsaved, add, mark_saved, mark_overdue }

pub fn Backlog.new(take saved: Record) -> Backlog { Backlog { record: saved } }

fn Backlog.widest(self) -> Int { @record.distance }

fn Backlog.status(self) -> Status { @progress }

fn Backlog.unsaved(self) -> Record? {
  if @progress is :saved { none } else { @record }
}

fn Backlog.add(edit self, take record: Record) {
  @record = record
  if @progress is :saved { @progress = :on_its_way }
  changed.wake_all()
}

// A wider record may have come in while this one was being saved.
fn Backlog.mark_saved(edit self, distance: Int) {
  if distance == @record.distance { @progress = :saved }
  changed.wake_all()
}

fn Backlog.mark_overdue(edit self) {
  if @progress is :on_its_way { @progress = :overdue }
  changed.wake_all()
}

// Has the record saved soon, if it's new.
pub fn offer(record: Record) {
  if record.distance > Saves.widest() { Saves.add(record) }
}

// Returns once the record is saved or overdue.
pub fn catch_up() {
  if not changed.wait_until(time_to_catch_up, () => Saves.status() is not :on_its_way) {
    Saves.mark_overdue()
  }
}

// Runs until it's canceled.
pub fn keep_saving(file: RecordFile) {
  while not tasks.is_canceled() and changed.wait_until(() => Saves.status() is not :saved) {
    try_to_save(file) catch _ {
      Saves.mark_overdue()
      _ = tasks.sleep(time_between_tries)
    }
  }
}

// Saves what's unsaved, if anything is. Quitting or a signal doesn't cut this short.
pub fn try_to_save(file: RecordFile) {
  record = Saves.unsaved() else return
  tasks.uncanceled(time_to_try, () => cores.without_blocking(() => file.save(record)))
  Saves.mark_saved(record.distance)
}
