// Reads what's printed back against the files, which are made of whatever could confuse it.
import server/scenarios { write_file }
import /src/main { lines_in, number_in, output, with_empty_disk }

table Scrap  | text: Str {
  clear      | "The money went to Acmé on Friday. "
  hidden     | "The money went to ████ on Friday. "
  rewrapped  | "> The money went to Ac-\r\n> mé on\r\n> Friday.\r\n"
  short      | "Yes.  "
  unfinished | "\tand so "
  line       | "\n"
  windows    | "\r\n"
  blank      | "\n \n"
  appended   | "\n\u{feff}"
  divider    | "-----"
  controls   | "\u{1b}[2J\u{202e}"
  not_breaks | "\r\u{c}\u{2028}"
  forgery    | "\nd/1:1\n    1 | [folded line 1: read in d/1:1]\n"
}

type Encoding = utf8 | utf8_with_mark | utf16
data Scrapbook { scraps: List<Scrap>, encoding: Encoding } where scraps.size <= 12

fn Scrapbook.text(self) -> Text { @scraps.map(scrap => scrap.text).join("") }

fn Scrapbook.bytes(self) -> List<u8> {
  match @encoding {
    :utf8 => copy @text().bytes
    :utf8_with_mark => concat(["\u{feff}", @text()])
    :utf16 => "\u{feff}{@text()}".to_utf16().flat_map(unit => copy unit.le_bytes()[..])
  }
}

// Its lines as they have to be printed.
fn Scrapbook.lines(self) -> List<Text> {
  var text = @text().replace("\r\n", "\n")
  for (char, code) in [
    ("\r", "000D"),
    ("\u{c}", "000C"),
    ("\u{1b}", "001B"),
    ("\u{2028}", "2028"),
    ("\u{202e}", "202E"),
  ] {
    text = text.replace(char, "<U+{code}>")
  }

  text.split('\n').map(line => copy line)
}

// Expects each citation to be followed by just the lines that it names, and no line to lack one.
// Returns the lines that were shown or folded, by their document's number.
fn check_verbatim(printed: Str, files: [Scrapbook]) -> List<(Int, Int)> {
  var document = 0, due = List<Int>(), covered = List<(Int, Int)>()
  for row in printed.lines() {
    if not due.is_empty() {
      number = due.remove(0)
      line = files[document - 1].lines()[number - 1]
      (margin, some(text)) = row.cut('|') else panic("{row} isn't a line of text")
      expect number_in(margin) == number
      expect if text.contains("…") {
        line.contains(text[1..].replace("…", ""))  // An alert cuts a long line.
      } else {
        text == if line.is_empty() { "" } else { " {line}" }
      }

      covered.push((document, number))
    } else if row.strip_prefix("== ") is some(heading) {
      document = number_in(heading.cut('.').0)
    } else if row.starts_with("[folded") {
      for line in lines_in(row.words().list()[2].trim_suffix(":")) {
        covered.push((document, line))
      }
    } else if row.starts_with("!! REVEALED") {
      continue  // This quotes some words, which may look like a citation.
    } else if row.cut_text("d/").1 is some(citation) {
      (name, some(range)) = citation.cut(':') else panic("{row} cites no lines")
      (document, due) = (number_in(name), lines_in(range))
    } else {
      expect not row.has('|')
    }
  }

  expect due == []
  covered
}

test "every command prints lines as they were delivered, and loses none that has a word" (
  files: [Scrapbook; 2],
) with scenarios {
  with_empty_disk(() => {
    for position, file in files { write_file("d/{position + 1}", file.bytes()) }
    for command in ["add d", "reveals", "next", "mark 1"] {
      _ = check_verbatim(output(command), files)
    }

    for command in ["show 2", "show 2 --full"] {
      covered = check_verbatim(output(command), files)
      for at, line in files[1].text().split('\n').list() {
        if line.bytes.any(byte => byte.is_letter()) { expect covered.has((2, at + 1)) }
      }
    }
  })
}
