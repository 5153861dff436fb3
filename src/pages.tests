const forms: List<Text> = ["DRAFT", "P-#", "Page # of #"]

// The pages of all of a sketch's lines from `first` to `last`. A | ends a line, and ^ is a form
// feed.
fn cited(sketch: Str, first: Size, last: Size) -> Text {
  text = sketch.replace("|", "\n").replace("^", "\u{c}")
  pages = of_document(text, forms)
  (from, to) = ends(pages[first - 1..last]) else return "none"
  "{from}, {to}"
}

test cited {
  // A line is on the page of the first stamp below it that has a number.
  "a|DRAFT|  P-1\r|Page 1 of 9", 1, 1             => "P-1, P-1"
  "P-1|a|b|P-2", 2, 2                             => "P-2, P-2"
  "a|P-1|^|b|P-2|^c|Page 3 of 9", 1, 6            => "P-1, Page 3 of 9"
  "a|P-1^|> ^b|P-2^", 1, 3                        => "P-1, P-2"

  // Only text has a page.
  "|P-1|a|P-2|^|>|--Original Message--|P-3", 1, 8 => "P-2, P-2"
  "P-1||P-2", 1, 3                                => "none"

  // Some of this text has none.
  "a|DRAFT", 1, 1                                 => "none"
  "a|See P-1|> P-1", 1, 1                         => "none"
  "a|P-1|b", 1, 3                                 => "none"
  "a|^|P-1", 1, 1                                 => "none"
  "a^|P-1", 1, 1                                  => "none"
  "a^b|P-1", 1, 1                                 => "none"
  "a|^b|P-1", 1, 1                                => "none"
  "a|^DRAFT|P-1", 1, 1                            => "none"
  "a|^P-1|P-2", 1, 1                              => "none"
  "a|P-1|^b|^c|P-3", 1, 4                         => "none"
}

// How the form feed after a page is written.
table Turn  | text: Str {
  own_line  | "\n\u{c}\n"
  next_line | "\n\u{c}"
  same_line | "\u{c}\n"
}

data Sheet { has_banner: Bool, has_text: Bool, is_stamped: Bool, turn: Turn }
type Sheets = List<Sheet> where it.size <= 6

test "a page that's cited is the one that the text was printed on" (sheets: Sheets) {
  var text = "", written = List<(Size, Text?)>()
  for at, sheet in sheets {
    var lines = List<Text>()
    if sheet.has_banner { lines.push("DRAFT") }
    if sheet.has_text {
      page = if sheet.is_stamped { some("P-{at}") } else { none }
      written.push((Size(text.count("\n") + lines.size + 1), page))
      lines.extend(["Some text", ""])
    }

    // A stamp that's alone on its page still follows the form feed of the page before.
    if sheet.is_stamped { lines.push("P-{at}") }
    text.add(lines.join("\n") + sheet.turn.text)
  }

  pages = of_document(text, forms)
  for from, (first, first_page) in written {
    for to in from..written.size {
      (last, last_page) = written[to]
      found = ends(pages[first - 1..last])
      if written[from..to + 1].any(((_, page)) => page is none) {
        expect found is none
      } else {
        expect found is some((start, end)) and first_page == start and last_page == end
      }
    }
  }
}
