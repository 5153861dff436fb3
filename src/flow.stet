// Works out how a document reads, apart from the lines that only lay it out.
import unicode
import ./amounts { is_dash }
import ./paragraphs
import ./stamps

// The text with white space in place of what's left out, so that offsets are the same in both.
pub fn of(text: Str, forms: [Text]) -> Text {
  var flowed = ""
  for index, line in text.split('\n').list() {
    if index > 0 { flowed.push('\n') }
    if stamps.is_stamp(line, forms) or is_separator(line) {
      flowed.add(" ".repeat(line.size))
    } else {
      flowed.add(line)
    }
  }

  flowed
}

// True of -----Original Message-----, which a mail program puts above the headers that it quotes.
fn is_separator(line: Str) -> Bool {
  (rest, dashes) = unicode.split_suffix_where(unicode.trim(line), char => is_dash(char))
  if dashes.is_empty() { return false }

  (lead, after) =
    unicode.split_prefix_where(paragraphs.parse_line(rest).content, char => is_dash(char))
  title = unicode.trim_where(after, char => is_dash(char) or char.is_space())
  not lead.is_empty() and title.lower_ascii() is "original message" | "forwarded message"
}
