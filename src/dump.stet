// The documents that have been delivered so far, and the forms of their stamps.
import bytes { Bytes }

// `name` is the `name_of` the file's path, and deliveries are numbered from 1.
pub data Document { name: Text, delivery: Size, text: Text }

// A document is known by its position, which never changes. People see that position plus one.
// `forms` has those that are declared, oldest first.
pub type Dump { pub readonly documents: List<Document> = [], pub readonly forms: List<Text> = [] }

pub Dump is Bytes { is_saved = true }

pub data DeliveredFile { name: Text, text: Text }

// The name of the document that has this path, which leaves out any ./ at its start.
pub fn name_of(path: Str) -> Str {
  var name = path
  while name.strip_prefix("./") is some(rest) { name = rest.trim_start_chars("/") }
  name
}

pub fn Dump.new() -> Dump { Dump {} }

pub fn Dump.delivery_count(self) -> Size { @documents.last()?.delivery else 0 }

// Whether another document has this one's name, as when a file has changed between deliveries.
pub fn Dump.has_namesake(self, position: Size) -> Bool {
  claim result
    == any at, other in @documents { at != position and other.name == @documents[position].name }

  for at, other in @documents {
    if at != position and other.name == @documents[position].name { return true }
  }

  false
}

// Adds the files as one delivery, except those that the dump has with the same name and text.
pub fn Dump.add_delivery(edit self, take files: List<DeliveredFile>) {
  // Marks and citations refer to the earlier documents, so those stay as they are.
  claim @documents.size >= (old @documents).size
  claim @documents[..(old @documents).size] == old @documents
  claim @forms == old @forms

  // No file is lost, and each new document is one of the files, with its name and its text.
  claim every file in old files { @documents.any(document => is_file(document, file)) }
  claim every document in @documents[(old @documents).size..] {
    (old files).any(file => is_file(document, file))
  }

  delivery = @delivery_count() + 1
  var by_name = Map<Text, List<Size>>()
  for at, document in @documents { by_name.get_or_insert(document.name, []).push(at) }

  for position, file in take files {
    invariant every done in (old files)[..position] {
      @documents.any(document => is_file(document, done))
    }

    // The index lists only documents that have that name.
    invariant every name, positions in by_name {
      every at in positions { at < @documents.size and @documents[at].name == name }
    }

    edit namesakes = by_name.get_or_insert(file.name, [])
    if namesakes.any(at => @documents[at].text == file.text) { continue }
    namesakes.push(@documents.size)
    @documents.push(Document { name: take file.name, delivery, text: take file.text })
  }
}

spec fn is_file(document: Document, file: DeliveredFile) -> Bool {
  document.name == file.name and document.text == file.text
}

pub fn Dump.with_form(take self, form: Str) -> Dump {
  claim result.documents == old @documents
  claim result.forms == if (old @forms).has(form) { old @forms } else { old @forms + [form] }

  if not @forms.has(form) { @forms.push(form) }
  self
}

pub fn Dump.without_form(take self, form: Str) -> Dump {
  claim result.documents == old @documents
  claim result.forms == (old @forms).filter(other => other != form)

  @forms.retain(other => other != form)
  self
}

// Every answer is worked out from the dump and the marks, so none is changed either.
pub proof fn removing_undoes_declaring(dump: Dump, form: Text) {
  require not dump.forms.has(form)
  claim dump.with_form(form).without_form(form) == dump
}
