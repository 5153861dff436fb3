// Reads the arguments that name a document or some of its lines, such as 3 or memo.txt:1-4,9.
import error
import ./dump { Dump, name_of }
import ./line_numbers { Lines }
import ./marks { Place }

pub fn find_document(dump: Dump, name: Str) -> Size {
  if name.parse_digits(10) is some(number) {
    if 1 <= number <= dump.documents.size { return Size(number - 1) }
    fail error.other("there's no document {number}")
  }

  var found = List<Size>()
  for at, document in dump.documents {
    if document.name == name_of(name) { found.push(at) }
  }

  match found {
    [] => fail error.other("no document is named {name}")
    [only] => only
    else => {
      numbers = found.map(at => "{at + 1}").join(", ")
      fail error.other("several documents are named {name}, so give one's number: {numbers}")
    }
  }
}

pub fn find_all(dump: Dump, arguments: [Text]) -> List<Place> {
  arguments.flat_map(argument => find_places(dump, argument))
}

fn find_places(dump: Dump, argument: Str) -> List<Place> {
  is_a_name = not is_numbered(argument) and has_name(dump, argument)
  if is_a_name and is_citation(dump, argument) {
    fail error.other("{argument} names both a file and another's lines, so give a number")
  }

  (name, ranges) = if is_a_name { (argument, none) } else { argument.cut_last(':') }
  document = find_document(dump, name)
  line_count = dump.documents[document].text.lines().size
  given = ranges else return [Place { document, lines: Lines { first: 1, last: line_count } }]

  given.split(',').map(range => {
    lines = parse_lines(range, line_count)
      else fail error.other("{argument}: expected lines from 1 to {line_count}, as in 1-4,9")
    Place { document, lines }
  })
}

fn has_name(dump: Dump, path: Str) -> Bool {
  dump.documents.any(document => document.name == name_of(path))
}

fn is_citation(dump: Dump, argument: Str) -> Bool {
  argument.cut_last(':') is (path, some(ranges)) and are_ranges(ranges) and has_name(dump, path)
}

const range_chars = ascii_set("0123456789-,")

fn are_ranges(text: Str) -> Bool { text.trim_chars(range_chars).is_empty() }

// The command at the end of a batch has this form, so no file's name may give it another meaning.
fn is_numbered(argument: Str) -> Bool {
  (number, some(ranges)) = argument.cut(':') else return false
  number.parse_digits(10) is not none and are_ranges(ranges)
}

fn parse_lines(range: Str, line_count: Size) -> Lines? {
  (from, to) = range.cut('-')
  first = try from.parse_digits(10)
  last = try (to else from).parse_digits(10)
  if 1 <= first <= last <= line_count {
    Lines { first: Size(first), last: Size(last) }
  } else {
    none
  }
}
