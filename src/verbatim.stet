// Prints a document's own text, so that it can't take over the terminal or pass for a note.

// Spells out the characters with which a document could take over the terminal or hide its text.
pub fn visible(text: Str) -> Text {
  claim result == printable(text)
  claim if is_plain(text) { result == text }

  var shown = ""
  for char in text.chars {
    invariant shown + printable(_rest) == printable(text)
    invariant if is_plain(text) { is_plain(_rest) and shown + _rest == text }

    if char.is_unsafe_to_print() and char != '\t' {
      shown.add("<U+{Int(char).hex(4).upper_ascii()}>")
    } else {
      shown.push_char(char)
    }
  }

  shown
}

pub spec fn printable(text: Str) -> [u8] {
  text.chars.remaining().flat_map(char => printed_char(char))
}

spec fn printed_char(char: Char) -> [u8] {
  if char == '\t' or not char.is_unsafe_to_print() { return "{char}" }
  "<U+{Int(char).hex(4).upper_ascii()}>"
}

spec fn is_plain(text: Str) -> Bool {
  every char in text.chars { char == '\t' or not char.is_unsafe_to_print() }
}

// The margin keeps a document's text from passing for a heading or a note.
pub fn numbered(lines: [Str], first_number: Size) -> Text {
  claim result
    == range_list(0, lines.size).flat_map(index => row(first_number + index, lines[index]))

  var text = ""
  for index, line in lines {
    margin = "{first_number + index}".pad_start(5)
    text.add(if line.is_empty() { "{margin} |\n" } else { "{margin} | {visible(line)}\n" })
  }

  text
}

pub spec fn row(number: Int, line: Str) -> [u8] {
  margin = signed_decimal(number).pad_start(5, ' ') + " |"
  if line.size == 0 { margin + "\n" } else { margin + " " + printable(line) + "\n" }
}
