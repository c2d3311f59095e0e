// Writes the desk's file and the export, without overwriting anything else that's there.
import io
import ./desk { Desk }
import ./desk_file
import ./export { Export }

// How long to wait for another copy of the program that's saving. The screen is frozen meanwhile.
const longest_wait = 2s

pub type Storage {
  path: Path,
  // The desk that was last read or saved, and its file's bytes, or none if it has never had a file.
  pub readonly saved: Desk,
  saved_bytes: List<u8>? = none,
  // What the file may hold if nobody else has touched it. There can be several, since a save that
  // fails may still have replaced the file.
  expected: List<List<u8>>,
  is_in_doubt: Bool = false,
}

pub data ChangedElsewhere {}

pub ChangedElsewhere is Shown {
  fn text(self) -> Text { "something else has changed the file" }
}

fn contents_of(path: Path) -> List<u8>? {
  io.read(path) catch io.Error { reason: :missing, .. } { return none }
}

// A missing file is an empty desk.
pub fn Storage.open(path: Path) -> Storage {
  bytes = contents_of(path) else return Storage { path, saved: Desk(), expected: [] }
  Storage { path, saved: desk_file.decode(bytes), saved_bytes: bytes, expected: [bytes] }
}

// After a save that failed, even the desk that was last saved has to be written again.
fn Storage.holds(self, desk: Desk) -> Bool { desk == @saved and not @is_in_doubt }

fn Storage.check_is_expected(self, found: [u8]) {
  if not @expected.any(known => known == found) { fail ChangedElsewhere {} }
}

pub fn Storage.save(edit self, desk: Desk) {
  if @holds(desk) { return }

  // A desk that hasn't changed goes back just as it was laid out.
  unchanged = if desk == @saved { @saved_bytes } else { none }
  bytes = unchanged else desk_file.encode(desk).into_bytes()
  @expected.push_unique(bytes)
  @is_in_doubt = true
  io.update(@path, wait: longest_wait, contents => {
    if contents is some(found) { @check_is_expected(found) }
    bytes
  })

  (@saved, @expected, @is_in_doubt) = (desk, [bytes], false)
  @saved_bytes = bytes
}

// Like `save`, but also makes sure that a desk which was read or saved earlier is still in the
// file. That only reads, unless the file has been removed, so it can be called all the time.
pub fn Storage.keep(edit self, desk: Desk) {
  if @saved_bytes is not none and @holds(desk) {
    // Reading a pipe or a huge file that has taken the desk's place would freeze the screen.
    if io.stat(@path) is some(stat) and not @expected.any(known => known.size == stat.size) {
      fail ChangedElsewhere {}
    }

    if contents_of(@path) is some(found) { return @check_is_expected(found) }
    @is_in_doubt = true
  }

  @save(desk)
}

pub data NotAnExport {}

pub NotAnExport is Shown {
  fn text(self) -> Text { "that file holds something other than an export" }
}

// Only replaces an earlier export, so that a slip on the command line can't cost a desk.
pub fn write_export(path: Path, exported: Export) {
  bytes = exported.to_json().into_bytes()
  io.update(path, wait: longest_wait, contents => {
    if contents is some(found) and not found.is_empty() and not export.is_export(found) {
      fail NotAnExport {}
    }

    bytes
  })
}
