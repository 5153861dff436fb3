import ./messages { Headings }

fn unquoted_of(text: Str) -> Unquoted {
  unquote(text, Headings.new(messages.lines_of(text)).roles())
}

fn paragraphs_of(text: Str) -> List<Text> {
  unquoted = unquoted_of(text)
  unquoted.paragraphs.map(span => unquoted.text[span.start..span.end].words().list().join(" "))
}

test "blank lines separate paragraphs, even in a quote" {
  expect paragraphs_of("a\nb\n\n\nc\r\n\r\nd") == ["a b", "c", "d"]
  expect paragraphs_of("> a\n> b\n>\n>> c\n > > d\n") == ["a b", "c d"]
  expect paragraphs_of(" \n>\n").is_empty()
}

test "any kind of space may stand around quote marks" {
  space = each(" ", "\t", "\u{a0}", "\u{202f}", "\u{3000}")
  quoted = "_>_>_We paid\n_>_>_40 men\n>_>_\n>_>_for\n_>>it".replace("_", space)
  expect paragraphs_of(quoted) == ["We paid 40 men", "for it"]
}

test "a change of speaker starts a paragraph" {
  expect paragraphs_of("Ann wrote:\n> Did we pay?\nWe did\n> When")
    == ["Ann wrote:", "Did we pay?", "We did", "When"]
}

test "the overflow of a quoted line stays in its paragraph" {
  long = "The council will be told about the harbor contract on"
  expect paragraphs_of("> {long}\nMonday\n> morning.") == ["{long} Monday morning."]
  expect paragraphs_of("> {long}.\nGood") == ["{long}.", "Good"]
}

test "the lines that begin a message are a paragraph by themselves" {
  expect paragraphs_of("a\nFrom: B\nTo: C\nFrom: D\nOn May 7 E\n> wrote:\n> f\n> g")
    == ["a", "From: B To: C", "From: D", "On May 7 E wrote:", "f g"]
}

test "a number keeps its greater-than sign" {
  comparison = each(">50 ppm", ">= 3", ">.5", ">-5", ">€50", ">US$5", ">½")
  expect paragraphs_of("> {comparison}") == [comparison]
}

test "a quote mark needs no space after it" {
  line = each("We paid", "- 5 items", "-----Original Message-----", "...and 5 more", "USD only")
  expect paragraphs_of(">{line}") == [line]
}

test "offsets and lines are those of the original" (text: Text) {
  unquoted = unquoted_of(text)
  expect unquoted.text.size == text.size
  for at, byte in text.bytes {
    expect unquoted.text[at] == byte or (unquoted.text[at] == ' ' and byte != '\n')
  }
}
