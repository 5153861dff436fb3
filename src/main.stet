// The command line, and what each command loads, saves and prints.
import cli
import error
import io
import system
import unicode
import ./batch
import ./delivery
import ./dump { Dump }
import ./line_numbers { Lines }
import ./marks { Marks }
import ./reading
import ./report
import ./reveals
import ./selection
import ./storage

// Marks are saved only by `mark` and `unmark`, and no file is written in any other way.
claim never uses storage.save_marks except [change_marks]

claim never uses files except [
  files.read,
  storage.create,
  storage.lock,
  storage.save_dump,
  storage.save_marks,
]

// Serves the documents of a growing dump that have the most text you haven't read.
type Command =
  | add(paths: Paths)              // add files and folders as a new delivery
  | next(Next)                     // print the documents that have the most unread text
  | list                           // list the documents, and how much is unread
  | show(document: Text, Show)     // print a document, given its number or its file
  | mark(documents: Selections)    // mark documents or their lines as read, as in 3 or 7:1-4,9
  | unmark(documents: Selections)  // take such marks back
  | reveals                        // print every blackout whose words another copy shows
  | stamp(form: Form?)             // declare a form of page stamp, as in 'CITY-#', or list them
  | unstamp(form: Form)            // remove such a form

data Next {
  documents: BatchSize = 5,  // the most documents to print
}

data Show {
  full: Bool,  // fold nothing
}

Command is cli.Cli
Next is cli.Cli { documents as "-n --documents N" }

type BatchSize = Int where it >= 1
type Paths = List<cli.File> where it.size > 0
type Selections = List<Text> where it.size > 0
type Form = Text where it.chars.any(char => unicode.is_letter(char)), "has to have a letter"

const exit_skipped = 3

fn add(paths: [cli.File]) -> u8 {
  // No line of a new document is marked when it arrives.
  claim before storage.save_dump(_) {
    any storage.load_dump returned earlier {
      any storage.load_marks returned marked {
        every document: Size, line: Size {
          if document >= earlier.documents.size { not marked.has(document, line) }
        }
      }
    }
  }

  delivered = delivery.read_delivery(paths)
  file_count = delivered.files.size

  storage.create()
  lock = storage.lock()
  before = storage.load_dump()
  marks = storage.load_marks()
  if not marks.are_within(before.documents.size) {
    folder = storage.folder().display()
    fail error.other(
      "{folder} has marks for documents that it has lost, so restore its file `documents`, or remove its file `marks`"
    )
  }

  var dump = copy before
  dump.add_delivery(take delivered.files)
  storage.save_dump(dump)
  _ = take lock

  for alert in report.alerts(dump, reveals.brought_by_delivery(before, dump)) {
    Console.print(alert)
  }

  Console.print(report.added(dump, before.documents.size, file_count))
  print_progress(dump, marks)
  for file in delivered.skipped { warn("skipped {file.name}: {file.reason}") }
  if delivered.skipped.is_empty() { 0 } else { exit_skipped }
}

fn next(limit: BatchSize) {
  // It prints the pages of the batch that the saved documents and marks call for, and its footer.
  claim if succeeds {
    any storage.load_dump returned dump {
      any storage.load_marks returned marks {
        catalog = reading.catalog_of(dump)
        picks = batch.choose(catalog, marks, limit)
        unread_words = catalog.totals(catalog.sightings(marks)).unread_words
        io.printed()
          == if picks.size == 0 {
            "Nothing is unread.\n".bytes
          } else {
            picks.flat_map(pick => "{report.page(dump, catalog, pick)}\n".bytes)
              + "{report.batch_footer(picks, unread_words)}\n"
          }
      }
    }
  }

  dump = existing_dump()
  catalog = reading.catalog_of(dump)
  marks = storage.load_marks()
  picks = batch.choose(catalog, marks, limit)
  if picks.is_empty() { return Console.print("Nothing is unread.") }

  for at, pick in picks {
    invariant io.printed()
      == picks[..at].flat_map(done => "{report.page(dump, catalog, done)}\n".bytes)

    Console.print(report.page(dump, catalog, pick))
  }

  Console.print(report.batch_footer(picks, catalog.totals(catalog.sightings(marks)).unread_words))
}

fn list() {
  dump = existing_dump()
  catalog = reading.catalog_of(dump)
  sightings = catalog.sightings(storage.load_marks())
  for document in 0..dump.documents.size {
    Console.print(report.heading(dump, document, catalog.unread_words(document, sightings)))
  }

  Console.print(report.progress(catalog.totals(sightings)))
}

fn show(name: Str, is_full: Bool) {
  // It prints the page of the document that's named, folded by the saved marks.
  claim if succeeds and not is_full {
    any storage.load_dump returned dump {
      any storage.load_marks returned marks {
        catalog = reading.catalog_of(dump)
        pick = batch.single(selection.find_document(dump, name), catalog, marks)
        io.printed() == report.page(dump, catalog, pick).trim_suffix("\n") + "\n"
      }
    }
  }

  dump = existing_dump()
  document = selection.find_document(dump, name)
  catalog = reading.catalog_of(dump)
  var pick = batch.single(document, catalog, storage.load_marks())
  line_count = dump.documents[document].text.lines().size
  if is_full and line_count > 0 {
    pick.parts = [:excerpt(Lines { first: 1, last: line_count })]
  }

  Console.print(report.page(dump, catalog, pick).trim_suffix("\n"))
}

fn change_marks(selections: [Text], is_read: Bool) {
  // The marks that it saves are those that it loaded, with just the named lines changed.
  claim before storage.save_marks(saved) {
    last storage.load_marks returned loaded
      and any selection.find_all(_, arguments) returned places {
        arguments == selections and every document: Size, line: Size {
          is_named = places.any(place => place.document == document and place.lines.has(line))
          saved.has(document, line) == if is_named { is_read } else { loaded.has(document, line) }
        }
      }
  }

  dump = existing_dump()
  places = selection.find_all(dump, selections)

  lock = storage.lock()
  var marks = storage.load_marks()
  spec loaded = marks
  for at, place in places {
    invariant every document: Size, line: Size {
      is_done = places[..at].any(done => done.document == document and done.lines.has(line))
      marks.has(document, line) == if is_done { is_read } else { loaded.has(document, line) }
    }

    marks.set(place, is_read)
  }

  storage.save_marks(marks)
  _ = take lock

  print_progress(dump, marks)
}

fn print_reveals() {
  dump = existing_dump()
  alerts = report.alerts(dump, reveals.find(dump))
  if alerts.is_empty() {
    return Console.print("No blacked-out words have been found in another copy.")
  }

  Console.print(alerts.join("\n").trim_suffix("\n"))
}

fn stamp(form: Str) {
  claim before storage.save_dump(saved) {
    last storage.load_dump returned loaded and saved == loaded.with_form(form)
  }

  _ = existing_dump()
  lock = storage.lock()
  before = storage.load_dump()
  marks = storage.load_marks()
  dump = before.with_form(form)

  // Even if the form isn't new, its last save may not have reached the disk.
  storage.save_dump(dump)
  _ = take lock

  for alert in report.alerts(dump, reveals.brought_by_stamp(before, dump)) { Console.print(alert) }
  Console.print(report.form_fit(dump, form))
  print_progress(dump, marks)
}

fn unstamp(form: Str) {
  claim before storage.save_dump(saved) {
    last storage.load_dump returned loaded and saved == loaded.without_form(form)
  }

  _ = existing_dump()
  lock = storage.lock()
  before = storage.load_dump()
  marks = storage.load_marks()
  if not before.forms.has(form) { fail error.other("the stamp {form} isn't declared") }
  dump = before.without_form(form)
  storage.save_dump(dump)
  _ = take lock

  Console.print(report.form_removed(form))
  print_progress(dump, marks)
}

fn list_stamps() {
  dump = existing_dump()
  if dump.forms.is_empty() { return Console.print("No stamps are declared.") }
  for form in dump.forms { Console.print(report.form_fit(dump, form)) }
}

fn print_progress(dump: Dump, marks: Marks) {
  catalog = reading.catalog_of(dump)
  Console.print(report.progress(catalog.totals(catalog.sightings(marks))))
}

// In the wrong folder, "nothing is unread" would be a harmful answer.
fn existing_dump() -> Dump {
  dump = storage.load_dump()
  if dump.documents.is_empty() {
    fail error.other("{storage.folder().display()} has no documents, so begin with `unread add`")
  }

  dump
}

fn run(command: Command) -> u8 {
  claim if command is not :mark(_) | :unmark(_) { storage.save_marks never called }

  match command {
    :add(paths) => return add(paths)
    :next(options) => next(options.documents)
    :list => list()
    :show(name, options) => show(name, is_full: options.full)
    :mark(selections) => change_marks(selections, is_read: true)
    :unmark(selections) => change_marks(selections, is_read: false)
    :reveals => print_reveals()
    :stamp(none) => list_stamps()
    :stamp(some(form)) => stamp(unicode.trim(form))
    :unstamp(form) => unstamp(unicode.trim(form))
  }

  0
}

fn warn(message: Str) { Log.line("unread: {system.unquoted_line(message)}") }

fn main() -> u8 {
  command = cli.read<Command>("unread") catch e { return cli.report(e) }
  run(command) catch e {
    warn("{e}")
    1
  }
}
