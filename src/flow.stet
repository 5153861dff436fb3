// Works out how a document reads, apart from the lines that only lay it out.
import unicode
import ./amounts { is_dash }
import ./messages { Headings, Line }
import ./paragraphs { Span }
import ./stamps

// This white space stands for what's left out.
pub const filler: u8 = 0x0c

// The text without its stamps and separators. Their bytes become filler, so offsets are the same in
// both. So do the line feeds of a page break that's read as a line end, but for its last, so lines
// have to be counted in the original.
pub fn of(text: Str, forms: [Text]) -> Text {
  var bytes = copy text.bytes, stamp_starts = List<Size>(), start = 0
  for line in text.split('\n') {
    is_stamp = stamps.is_stamp(line, forms)
    if is_stamp { stamp_starts.push(start) }
    if is_stamp or is_separator(line) { bytes[start..start + line.size].fill(filler) }
    start += line.size + 1
  }

  if not stamp_starts.is_empty() {
    blanked = bytes.utf8() else panic("whole lines were replaced")
    for gap in line_ends(messages.lines_of(blanked), stamp_starts) {
      bytes[gap.start..gap.end].fill(filler)
    }
  }

  bytes.into_text() else panic("whole lines were replaced")
}

// The page breaks that are read as plain line ends, each from its first line feed up to its last.
fn line_ends(all: [Line], stamp_starts: [Size]) -> List<Span> {
  // `lines` leaves out the page breaks. Whether a doubtful one is in a header is only known later.
  var lines = List<Line>(), ends = List<Span>(), doubtful = List<(Size, Span)>()
  var previous: Size? = none
  for at, line in all {
    if line.text.is_empty() { continue }
    var follows_break = false
    if previous is some(before) and before + 1 < at {
      gap = Span { start: all[before + 1].start - 1, end: line.start - 1 }
      if not has_any(gap, stamp_starts) {
        lines.push(all[before + 1])
      } else if runs_on(all[before], line) {
        ends.push(gap)
      } else {
        follows_break = true
        doubtful.push((lines.size, gap))
      }
    }

    lines.push(Line { ..line, follows_break })
    previous = at
  }

  roles = Headings.new(lines).roles()
  ends
    + doubtful.filter_map(((at, gap)) => if roles[at] is :continues_heading { gap } else { none })
}

fn has_any(span: Span, sorted: [Size]) -> Bool {
  sorted.get(sorted.partition_point(offset => offset < span.start)) is some(next)
    and next < span.end
}

// A guess at whether one paragraph goes on over a page break.
fn runs_on(before: Line, after: Line) -> Bool {
  before.text.size >= paragraphs.full_line_bytes or after.begins_in_lowercase()
}

pub fn is_left_out(line: Str, forms: [Text]) -> Bool {
  stamps.is_stamp(line, forms) or is_separator(line)
}

// True of -----Original Message-----, which a mail program puts above the headers that it quotes.
fn is_separator(line: Str) -> Bool {
  (rest, dashes) = unicode.split_suffix_where(unicode.trim(line), char => is_dash(char))
  if dashes.is_empty() { return false }

  (lead, after) =
    unicode.split_prefix_where(paragraphs.unquote_line(rest).content, char => is_dash(char))
  title = unicode.trim_where(after, char => is_dash(char) or char.is_space())
  not lead.is_empty()
    and ["Original Message", "Forwarded message"].any(known => title.equals_no_case_ascii(known))
}
