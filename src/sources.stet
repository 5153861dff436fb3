// Works out the lines that a fold's note cites.
import ./line_numbers { Lines }
import ./marks { Place }
import ./reading { Catalog, has_text }

// `ranges` are in ascending order.
pub data Source { document: Size, ranges: List<Lines> }

// One source for each document, in the order in which the copies first name them.
pub fn of_copies(copies: [Place], catalog: Catalog) -> List<Source> {
  // A line of text is cited only if it's in one of the copies, and all of their lines are cited.
  claim every document, own in catalog.documents {
    every line: Int {
      if has_text(own, line) and cites(result, document, line) { has_line(copies, document, line) }
    }
  }

  claim every document: Size, line: Int {
    if has_line(copies, document, line) { cites(result, document, line) }
  }

  copies.group_by(place => place.document).map((document, places) => Source {
    document,
    ranges: ranges_of(places.map(place => place.lines), catalog.has_passage[document]),
  })
}

pub spec fn cites(sources: [Source], document: Int, line: Int) -> Bool {
  sources.any(source => source.document == document and includes(source.ranges, line))
}

spec fn has_line(copies: [Place], document: Int, line: Int) -> Bool {
  copies.any(place => place.document == document and place.lines.first <= line <= place.lines.last)
}

// Joins the copies that overlap, touch, or have no passage between them.
fn ranges_of(copies: [Lines], has_passage: [Bool]) -> List<Lines> {
  // A line of text is cited only if it's in one of the copies, and all of their lines are cited.
  claim every line, is_text in has_passage {
    if is_text and includes(result, line) { includes(copies, line) }
  }

  claim every line: Int {
    if includes(copies, line) { includes(result, line) }
  }

  sorted = copies.sorted_by(lines => lines.first)
  var ranges = List<Lines>()
  for at, lines in sorted {
    invariant every range in ranges {
      every later in sorted[at..] { range.first <= later.first }
    }

    invariant every line: Int {
      if includes(sorted[..at], line) { includes(ranges, line) }
    }

    if edit ranges.last() is some(range) and not is_apart(range, lines, has_passage) {
      range = range.joined(lines)
    } else {
      ranges.push(lines)
    }
  }

  ranges
}

spec fn includes(ranges: [Lines], line: Int) -> Bool {
  ranges.any(range => range.first <= line <= range.last)
}

fn is_apart(earlier: Lines, later: Lines, has_passage: [Bool]) -> Bool {
  earlier.last < later.first and has_passage[earlier.last + 1..later.first].has(true)
}
