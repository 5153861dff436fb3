// Reads the files and folders that make up a delivery.
import cli
import io
import ./decoding
import ./dump { DeliveredFile }
import ./storage

pub data Skipped { name: Text, reason: Text }
pub data Delivery { files: List<DeliveredFile> = [], skipped: List<Skipped> = [] }

// Fails if any file can't be read, so that a delivery isn't added with a part missing.
pub fn read_delivery(operands: [cli.File]) -> Delivery {
  var delivery = Delivery {}
  for operand in operands {
    if io.stat(operand.path())?.kind == :folder {
      delivery.read_folder(operand.path(), operand.text().trim_end_chars("/"))
    } else {
      delivery.read_file(operand.path(), operand.text())
    }
  }

  delivery
}

fn Delivery.read_folder(edit self, folder: Path, folder_name: Str) {
  for entry in io.walk(folder, enter: _ => true) {
    name = "{folder_name}/{entry.name}"
    match entry.stat.kind {
      :folder => {}
      :file => @read_file(entry.path, name)
      // Someone else filled this folder, so a link could lead to any of the reporter's files.
      else => @skipped.push(Skipped { name, reason: "it's a link or a special file" })
    }
  }
}

fn Delivery.read_file(edit self, path: Path, given_name: Str) {
  if storage.is_own_file(path, given_name) { return }

  name = dump.name_of(given_name)
  match take decoding.decode(io.read(path)) {
    some(text) => @files.push(DeliveredFile { name, text })
    none => @skipped.push(Skipped { name, reason: "it isn't plain text" })
  }
}
