// The folder in which the dump and the marks are kept between runs. Each command replaces at most
// one file there, which is what makes it all or nothing.
import bytes { Anywhere, Bytes }
import error
import io
import settings
import ./dump { Dump }
import ./marks { Marks }

pub fn folder() -> Path { settings.path("UNREAD_DIR") else ".unread" }

// The dump may be confidential, so only its owner can open the folder.
pub fn create() { io.make_private_folders(folder()) }

// A command holds this from before it loads a file until it has saved it.
pub fn lock() -> io.Lock { io.lock("{folder()}/") }

pub fn load_dump() -> Dump { load<Dump>("{folder()}/documents") else Dump.new() }

pub fn save_dump(dump: Dump) { io.save("{folder()}/documents", bytes.encode(dump)) }

pub fn load_marks() -> Marks { load<Marks>("{folder()}/marks") else Marks.new() }

pub fn save_marks(marks: Marks) { io.save("{folder()}/marks", bytes.encode(marks)) }

// Returns none if the file has never been saved.
fn load<T: Bytes<Anywhere> + Owned>(path: Path) -> T? {
  saved = io.read(path) catch io.Error { reason: :missing, .. } { return none }
  value = bytes.try_decode<T>(saved)
    else fail error.other("{path.display()} is damaged, or was written by a later version")
  some(value)
}
