// Finds the mail messages in a document, to say where each begins and when it was sent.
import unicode
import ./paragraphs { Role, Span }
import ./prose
import ./sending { RoughTime, HeaderTime }
import ./terms

// `text` has no quote marks, and no spaces at its ends. A page break before a line is read as a
// blank line, unless a header block goes on past it.
pub data Line { start: Size, depth: Size, indent: Size, text: Str, follows_break: Bool = false }

// The lines that begin a message. `first_line` is a position among the document's.
data Heading { first_line: Size, line_count: Size, dating: Dating }

// A time is only `rough` in `On … wrote:`, or in a block that has both `Sent:` and `Date:`. That
// tells messages apart, but such headings are compared word for word.
type Dating = undated | rough(RoughTime) | exact(DatedBlock)

fn Dating.of(time: RoughTime?) -> Dating { :rough(time else return :undated) }

fn Dating.sent(self) -> RoughTime? {
  match self {
    :undated => none
    :rough(time) => time
    :exact(block) => block.time.exact.rough
  }
}

// A header block that has just one of `Sent:` and `Date:`, with a time that can be read.
pub data DatedBlock { lines: [Line], time_line: Size, time: HeaderTime }

// All that the block says besides its time and zone.
pub fn DatedBlock.other_text(self) -> Text {
  var texts = @lines.map(line => line.text)
  texts[@time_line] = @time.remark
  texts.join("\n")
}

// From the start of the time's line to the end of the time. `text` is what the lines were read
// from.
pub fn DatedBlock.time_span(self, text: Str) -> Span {
  line = @lines[@time_line]
  margin = text[line.start..].find_bytes(line.text) else panic("the line is in the text")
  size = line.text.size - @time.zone.size - @time.remark.size
  Span { start: line.start, end: line.start + margin + size }
}

// A document's lines, and the headings among them, in order.
pub type Headings { lines: [Line], all: List<Heading> }

pub fn Headings.new(lines: [Line]) -> Headings {
  var all = List<Heading>(), at = 0
  while at < lines.size {
    if (header_block(lines[at..]) else attribution(lines[at..])) is some((line_count, dating)) {
      all.push(Heading { first_line: at, line_count, dating })
      at += line_count
    } else {
      at += 1
    }
  }

  Headings { lines, all }
}

// Says for each line whether it begins a heading, goes on with one, or neither.
pub fn Headings.roles(self) -> List<Role> {
  var roles = List.filled(@lines.size, Role.text)
  for heading in @all {
    roles[heading.first_line..heading.first_line + heading.line_count].fill(:continues_heading)
    roles[heading.first_line] = :begins_heading
  }

  roles
}

pub fn Headings.dated_blocks(self) -> List<DatedBlock> {
  @all.filter_map(heading => if heading.dating is :exact(block) { block } else { none })
}

// Says when any part of a document was sent.
pub type Timeline { parts: List<Part> }

// The text from offset `start` up to the next part's. It has no time outside a message.
data Part { start: Size, sent: RoughTime? }

pub fn Headings.timeline(self) -> Timeline {
  var parts = List<Part>()
  for index, heading in @all {
    parts.push(Part { start: @lines[heading.first_line].start, sent: heading.dating.sent() })
    end = @all.get(index + 1)?.first_line else @lines.size
    if early_end(@lines[heading.first_line + heading.line_count..end]) is some(start) {
      parts.push(Part { start, sent: none })
    }
  }

  Timeline { parts }
}

// A message ends before the next heading if a line has other quote marks than its first line of
// text. Returns that line's offset.
fn early_end(body: [Line]) -> Size? {
  first = try body.first_where(line => not line.text.is_empty())
  body.first_where(line => not line.text.is_empty() and line.depth != first.depth)?.start
}

pub fn Timeline.sent_at(self, offset: Size) -> RoughTime? {
  (try @parts.get(@parts.partition_point(part => part.start <= offset) - 1)).sent
}

pub fn lines_of(text: Str) -> List<Line> {
  var lines = List<Line>(), start = 0
  for whole in text.split('\n') {
    line = paragraphs.unquote_line(whole)
    trimmed = unicode.trim_where(line.content, char => char.is_space() or char == '\u{feff}')

    // The form feed that begins a page doesn't indent its first line.
    indent = whole.bytes[..whole.size - line.content.size].count(byte => byte != 0x0c)
    lines.push(Line { start, depth: line.depth, indent, text: trimmed })
    start += whole.size + 1
  }

  lines
}

// `On … wrote:`, on one line or two. Returns the count of lines, and their time.
fn attribution(lines: [Line]) -> (Size, Dating)? {
  first = try lines[0].text.strip_prefix("On ")
  if ends_attribution(first) { return (1, Dating.of(sending.of_attribution(first))) }

  Line { text: second, follows_break, .. } = try lines.get(1)
  if follows_break or not ends_attribution(second) or second.starts_with("On ") { return none }
  (2, Dating.of(sending.of_attribution("{first} {second}")))
}

fn ends_attribution(text: Str) -> Bool { text.ends_with("wrote:") }

// A block begins with one of these, and has each only once.
type Field = from | sent | date | to | cc | bcc | subject

// A scanner may have misread a field's name.
const field_shapes: List<Text> = Field.all.map(field => terms.shape_of(field.name))

// Mail programs print these in a block too. Any other name may be the first word of a message.
const other_fields =
  terms.word_set("attachments importance sensitivity categories reply-to message-id")

const name_chars = ascii_set_where(c => c is 'a'..='z' | 'A'..='Z' | '0'..='9' | '-' | '*')

// A header line's field, if it's a common one, and its value. Mail programs write a bold name as
// *From:*.
fn Line.header(self) -> (Field?, Str)? {
  size = @text.bytes.skip(0, name_chars)
  if size == 0 or @text.get(size) != ':' { return none }
  (field_named(@text[..size].trim_chars("*")), @text[size + 1..].trim_start_chars("*"))
}

// Few names are misread, and working out a shape is slow.
fn field_named(name: Str) -> Field? {
  at = Field.all.find_where(field => name.equals_no_case_ascii(field.name))
    else field_shapes.find(terms.shape_of(name.lower_ascii()))
  Field.all[try at]
}

// The same for the header lines that `lines` begins with, if they have `From:`.
fn header_block(lines: [Line]) -> (Size, Dating)? {
  (some(_), _) = try lines[0].header() else return none
  var fields = List<Field>(), time: HeaderTime? = none, time_line = 0, fields_end = 0, end = 0
  for at, line in lines {
    if line.text.is_empty() { break }
    if line.depth != lines[0].depth and not line.has_lost_quote_marks(lines[at - 1], lines[0]) {
      break
    }

    if line.header() is some((known, value)) {
      if known is some(field) {
        if fields.has(field) { break }
        fields.push(field)
        fields_end = at + 1
        if field is :sent | :date and time is none {
          (time, time_line) = (sending.of_header(value), at)
        }
      } else if other_fields.has(line.text.cut(':').0.trim_chars("*").lower_ascii()) {
        fields_end = at + 1
      }
    } else if not line.is_wrapped(lines[at - 1], lines[0]) or attribution(lines[at..]) is not none {
      break
    }

    end += 1
  }

  if not fields.has(:from) { return none }
  if lines[fields_end..end].find_where(line => line.follows_break) is some(at) {
    end = fields_end + at
  }

  line_count = start_of_prose(lines[..end], fields_end) else end
  known = time else return (line_count, :undated)
  if fields.has(:sent) and fields.has(:date) { return (line_count, :rough(known.exact.rough)) }
  (line_count, :exact(DatedBlock { lines: lines[..line_count], time_line, time: known }))
}

// Whether it goes on with the header on the line before, as a long list of addresses does.
fn Line.is_wrapped(self, previous: Line, first: Line) -> Bool {
  @is_plainly_wrapped(previous, first) or previous.text.size >= paragraphs.full_line_bytes
}

fn Line.is_plainly_wrapped(self, previous: Line, first: Line) -> Bool {
  @indent > first.indent or previous.text[previous.text.size - 1] is ',' | ';'
}

// The line before may have lost its marks too, so the block's first line says how many are due.
fn Line.has_lost_quote_marks(self, previous: Line, first: Line) -> Bool {
  @header() is none and paragraphs.is_overflow(@depth, first.depth, previous.text)
}

// After a long subject and no blank line, a message's text looks like more of the subject. If the
// lines past a block's last field have a full sentence, returns where that text begins.
fn start_of_prose(block: [Line], fields_end: Size) -> Size? {
  for at in fields_end..block.size {
    line = block[at]
    if line.header() is not none or line.is_plainly_wrapped(block[at - 1], block[0]) { continue }
    if line.begins_in_lowercase() { continue }

    var words = 0  // Tokens depend on the headings, so here words are counted by their spaces.
    for later in block[at..] {
      words += later.text.words().count()
      if words < prose.min_full_words { continue }
      if prose.ends_with_stop(later.text, skips_spaces: false) { return at }
    }

    break
  }

  none
}

pub fn Line.begins_in_lowercase(self) -> Bool {
  @text.bytes.decode_char(0) is some((char, _)) and unicode.is_lower(char)
}
