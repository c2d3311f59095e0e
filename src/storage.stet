// Writes the desk's file and the export, without overwriting anything else that's there.
import io
import ./desk { Desk }
import ./desk_file
import ./export { Export }

// How long to wait for another copy of the program that's saving. The screen is frozen meanwhile.
const longest_wait = 2s

// A desk that was read or saved, and its file's bytes at that time.
data Saved { desk: Desk, bytes: List<u8> }

// What the desk's file holds, if nothing else has touched it.
type FileState =
  // It was missing when it was opened, and there has been nothing to save.
  | not_made
  | holding(Saved)
  // A save has failed, and none has worked since. One that fails may still have replaced the file,
  // so that may hold what was `last` read or saved, if anything was, or any of the bytes `tried`.
  | in_doubt(last: Saved?, tried: List<List<u8>>)

fn FileState.last_saved(self) -> read Saved? {
  match self {
    :not_made => none
    :holding(saved) => saved
    :in_doubt(last, _) => last
  }
}

fn FileState.may_hold(self, found: [u8]) -> Bool {
  match self {
    :not_made => false
    :holding(saved) => saved.bytes == found
    :in_doubt(last, tried) => {
      (last is some(saved) and saved.bytes == found) or tried.any(bytes => bytes == found)
    }
  }
}

// The file is in doubt from when a save begins until it's known to have worked.
fn FileState.begin_save(edit self, bytes: [u8]) {
  if edit self is :in_doubt(_, tried) {
    tried.push_unique(bytes)
  } else {
    self = :in_doubt(@last_saved(), [bytes])
  }
}

pub type Storage { path: Path, file: FileState }

pub data ChangedElsewhere {}

pub ChangedElsewhere is Shown {
  fn text(self) -> Text { "something else has changed the file" }
}

fn contents_of(path: Path) -> List<u8>? {
  io.read(path) catch io.Error { reason: :missing, .. } { return none }
}

pub fn Storage.open(path: Path) -> Storage {
  bytes = contents_of(path) else return Storage { path, file: :not_made }
  Storage { path, file: :holding(Saved { desk: desk_file.decode(bytes), bytes }) }
}

// The desk that was last read or saved. Without one, it's an empty desk.
pub fn Storage.saved_desk(self) -> Desk { @file.last_saved()?.desk else Desk() }

// Makes sure that the file holds `desk`, and fails if something else has changed it. While the desk
// is unchanged and its file is there, this only reads, so it can be called all the time.
pub fn Storage.keep(edit self, desk: Desk) {
  needs_saving = match @file {
    :not_made => desk != Desk()
    :holding(saved) => desk != saved.desk or is_removed(@path, saved.bytes)
    :in_doubt(_, _) => true
  }

  if needs_saving { @save(desk) }
}

// Fails if the file is there, but holds something other than `expected`.
fn is_removed(path: Path, expected: [u8]) -> Bool {
  // Reading a pipe or a huge file that has taken the desk's place would freeze the screen.
  if io.stat(path) is some(stat) and stat.size != expected.size { fail ChangedElsewhere {} }

  found = contents_of(path) else return true
  if found != expected { fail ChangedElsewhere {} }
  false
}

fn Storage.save(edit self, desk: Desk) {
  // A desk that hasn't changed goes back just as it was laid out.
  bytes: List<u8> = if @file.last_saved() is some(saved) and saved.desk == desk {
    saved.bytes
  } else {
    desk_file.encode(desk).into_bytes()
  }

  @file.begin_save(bytes)
  io.update(@path, wait: longest_wait, contents => {
    if contents is some(found) and not @file.may_hold(found) { fail ChangedElsewhere {} }
    bytes
  })

  @file = :holding(Saved { desk, bytes })
}

pub data NotAnExport {}

pub NotAnExport is Shown {
  fn text(self) -> Text { "that file holds something other than an export" }
}

// Only replaces an earlier export, so that a slip on the command line can't cost a desk.
pub fn write_export(path: Path, exported: Export) {
  bytes = exported.to_json().into_bytes()
  io.update(path, wait: longest_wait, contents => {
    if contents is some(found) and not found.is_empty() and not export.is_export(found) {
      fail NotAnExport {}
    }

    bytes
  })
}
