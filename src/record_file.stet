// The file that keeps the record from one game to the next. Several games may share it.
import cli
import io
import settings
import ./record { Record }
import ./record_bytes { decode, encode }

pub data RecordFile { path: Path, folder: Path }

pub table Refusal | message: LogLine {
  not_a_record    | "it isn't a whole record, so it's been left as it is"
  wont_read_back  | "this record wouldn't read back as it was played"
  missing_folder  | "a folder before its .. is missing"
}

pub data Refused { path: Text, reason: Refusal }

pub Refused is Shown {
  fn text(self) -> LogLine { "{@path}: {@reason.message}" }
}

// The file that the user named, or else one in their usual place for saved data.
pub fn locate(named: cli.File?) -> RecordFile {
  if named is some(file) {
    return RecordFile { path: file.path(), folder: "{file.setting().parent_folder()}" }
  }

  folder = settings.path("XDG_DATA_HOME/longest-rally")
    else settings.path("LOCALAPPDATA/longest-rally")
    else settings.path("HOME/.local/share/longest-rally")
    else fail settings.invalid("HOME", "it isn't set, so name a file with --record")
  RecordFile { path: "{folder}/record", folder }
}

// A missing file means that there's no record yet.
pub fn RecordFile.load(self) -> Record {
  claim never uses files except [files.read]

  // A pipe or a device might never come to an end.
  if io.stat(@path)?.kind is some(kind) and kind is not :file | :folder {
    fail io.error(@path, :not_file)
  }

  contents = io.read(@path) catch io.Error { reason: :missing, .. } {
    if @is_dead_end() {
      fail Refused { path: @path.display(), reason: :missing_folder }
    }

    return Record.new()
  }

  decode(contents) else fail Refused { path: @path.display(), reason: :not_a_record }
}

// Whether `..` follows a missing folder, which no save would make. The limits don't let the game
// look at that folder, so this has `is_within` work out where the whole path leads. If it leads
// nowhere, that fails with `invalid`, or the limits deny it first.
fn RecordFile.is_dead_end(self) -> Bool {
  if not @path.display().split('/').has("..") { return false }
  _ = io.is_within(@path, @path) catch io.Error { reason: :invalid | :denied, .. } { return true }
  false
}

// Saves the record, unless the file has one as wide. Games take turns, and replace the file whole.
pub fn RecordFile.save(self, record: Record) {
  claim never uses files except [io.make_folders, io.update]

  io.make_folders(@folder)
  io.update(@path, held => {
    to_keep(held, record) catch reason { fail Refused { path: @path.display(), reason } }
  })
}

// What a file should hold once it has been offered this record. It fails if the file has to be
// left.
fn to_keep(held: [u8]?, offered: Record) -> List<u8> {
  // What isn't a record is never replaced, and nor is a record that's at least as wide.
  claim if held is some(contents) and decode(contents) is none { fails }
  claim if held is some(contents) and decode(contents) is some(kept) {
    if kept.distance >= offered.distance { succeeds and result == contents }
  }

  // Anything else that's written reads back as exactly the record that was offered.
  claim if succeeds {
    decode(result) == offered
      or (held is some(contents)
        and decode(contents) is some(kept)
        and kept.distance >= offered.distance)
  }

  if held is some(contents) {
    kept = decode(contents) else fail Refusal.not_a_record
    if kept.distance >= offered.distance { return copy contents }
  }

  encoded = encode(offered)
  if decode(encoded) != offered { fail Refusal.wont_read_back }
  encoded
}
