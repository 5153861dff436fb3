// Ranges of lines, and which lines a stretch of text is on.
import ./paragraphs { Span }

// Lines are numbered from 1, and both ends are included.
pub data Lines { first: Size, last: Size }

pub fn Lines.only(line: Size) -> Lines { Lines { first: line, last: line } }

pub fn Lines.has(self, line: Int) -> Bool { @first <= line <= @last }

// Includes the lines between the two.
pub fn Lines.joined(self, other: Lines) -> Lines {
  Lines { first: min(@first, other.first), last: max(@last, other.last) }
}

pub fn Lines.text(self) -> Text {
  if @first == @last { "{@first}" } else { "{@first}-{@last}" }
}

pub spec fn line_at(text: Str, offset: Int) -> Int {
  text.bytes[..offset.clamp(0, text.size)].count(byte => byte == '\n') + 1
}

// The offsets of a text's line feeds.
pub fn line_breaks(text: Str) -> List<Size> {
  claim are_breaks(result, text, text.size)

  var breaks = List<Size>()
  for at, byte in text.bytes {
    if byte == '\n' { breaks.push(at) }
  }

  breaks
}

// They're the line feeds before `end`, each of which ends the line that its position implies.
spec fn are_breaks(breaks: [Size], text: Str, end: Int) -> Bool {
  breaks.size == line_at(text, end) - 1 and every index, at in breaks {
    at < end and line_at(text, at) == index + 1 and line_at(text, at + 1) == index + 2
  }
}

// `breaks` are the `line_breaks` of the span's text.
pub fn Lines.of_span(span: Span, breaks: [Size]) -> Lines {
  Lines { first: line_of(span.start, breaks), last: line_of(span.end, breaks) }
}

fn line_of(offset: Size, breaks: [Size]) -> Size {
  claim every text: Text {
    if are_breaks(breaks, text, text.size) { result == line_at(text, offset) }
  }

  before = breaks.partition_point(at => at < offset)
  prove every text: Text {
    if are_breaks(breaks, text, text.size) { before + 1 == line_at(text, offset) }
  }

  before + 1
}
