// The folder in which the dump is kept between runs. Each command replaces at most one file there,
// which is what makes it all or nothing.
import bytes
import error
import io
import settings
import ./dump { Dump }

pub fn folder() -> Path { settings.path("UNREAD_DIR") else ".unread" }

// The dump may be confidential, so only its owner can open the folder.
pub fn create() { io.make_private_folders(folder()) }

// A command holds this from before it loads a file until it has saved it.
pub fn lock() -> io.Lock { io.lock("{folder()}/") }

pub fn load_dump() -> Dump {
  path: Path = "{folder()}/documents"
  saved = io.read(path) catch io.Error { reason: :missing, .. } { return Dump.new() }
  bytes.try_decode<Dump>(saved) else fail damaged(path)
}

pub fn save_dump(dump: Dump) { io.save("{folder()}/documents", bytes.encode(dump)) }

fn damaged(path: Path) -> error.Error {
  error.other("{path.display()} is damaged, or was written by a later version")
}
