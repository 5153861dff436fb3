// The lines that the reporter has marked as read. Nothing else about reading is saved.
import bytes { Bytes }
import ./line_numbers { Lines }

// Some lines of the document at a position in the dump.
pub data Place { document: Size, lines: Lines }

pub type Marks { marked: Set<(Size, Size)> = Set() }

pub Marks is Bytes { is_saved = true }

pub fn Marks.new() -> Marks { Marks {} }

pub fn Marks.has(self, document: Size, line: Size) -> Bool { @marked.has((document, line)) }

// Whether only the first `count` documents have marks.
pub fn Marks.are_within(self, count: Size) -> Bool {
  claim result == every document: Size, line: Size {
    if @has(document, line) { document < count }
  }

  @marked.all(((document, _)) => document < count)
}

pub fn Marks.covers(self, place: Place) -> Bool {
  claim result == every line in place.lines.first..=place.lines.last { @has(place.document, line) }

  for line in place.lines.first..=place.lines.last {
    if not @has(place.document, line) { return false }
  }

  true
}

pub fn Marks.set(edit self, place: Place, is_read: Bool) {
  // The place's lines are changed, and no others.
  claim every document: Size, line: Size {
    @has(document, line)
      == if document == place.document and place.lines.has(line) {
        is_read
      } else {
        (old self).has(document, line)
      }
  }

  for line in place.lines.first..place.lines.last + 1 {
    invariant every document: Size, other: Size {
      is_done = document == place.document and place.lines.first <= other < line
      @has(document, other) == if is_done { is_read } else { (old self).has(document, other) }
    }

    if is_read {
      _ = @marked.add((place.document, line))
    } else {
      _ = @marked.swap_remove((place.document, line))
    }
  }
}
