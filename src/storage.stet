// The folder in which the dump and the marks are kept between runs. Each command replaces at most
// one file there, which is what makes it all or nothing.
import bytes { Anywhere, Bytes }
import error
import file_trees
import io
import settings
import ./dump { Dump }
import ./marks { Marks }

pub fn folder() -> Path { settings.path("UNREAD_DIR") else ".unread" }

// The dump may be confidential, so only its owner can open the folder.
pub fn create() { io.make_private_folders(folder()) }

// A command holds this from before it loads a file until it has saved it.
pub fn lock() -> io.Lock { io.lock("{folder()}/") }

fn dump_file() -> Path { "{folder()}/documents" }

fn marks_file() -> Path { "{folder()}/marks" }

// The folder may have the reporter's files too. `name` is how the path was written.
pub fn is_own_file(path: Path, name: Str) -> Bool {
  if not io.is_within(path, folder()) { return false }
  io.is_same_file(path, dump_file())
    or io.is_same_file(path, marks_file())
    or file_trees.is_unfinished(name.cut_last('/').1 else name)
}

pub fn load_dump() -> Dump { load<Dump>(dump_file()) else Dump.new() }

pub fn save_dump(dump: Dump) { io.save(dump_file(), bytes.encode(dump)) }

pub fn load_marks() -> Marks { load<Marks>(marks_file()) else Marks.new() }

pub fn save_marks(marks: Marks) { io.save(marks_file(), bytes.encode(marks)) }

// Returns none if the file has never been saved.
fn load<T: Bytes<Anywhere> + Owned>(path: Path) -> T? {
  saved = io.read(path) catch io.Error { reason: :missing, .. } { return none }
  value = bytes.try_decode<T>(saved)
    else fail error.other("{path.display()} is damaged, or was written by a later version")
  some(value)
}
