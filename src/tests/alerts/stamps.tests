// Alerts across page breaks, and those that a form of stamp brings.
import /src/reveals { brought_by_stamp, find }
import ../sample_mail { signature }
import ./helpers { clear, dump_of, found, hidden, summary }

const page_break = "\n\n{" ".repeat(70)}CITY-000059\r\n\u{c}\n\tDRAFT\n\n"

// The `|`s of a text are where it may be broken, and each line after one begins in lowercase.
fn broken(text: Str, breaks: [Bool], margin: Str, line_break: Str) -> Text {
  var whole = copy margin
  for at, part in text.split('|').list() {
    space = if whole.ends_with("-") { "" } else { " " }
    if at > 0 {
      whole.add(if breaks[at % breaks.size] { line_break + margin } else { space })
    }

    whole.add(part)
  }

  whole
}

// What declaring CITY-# alerts to.
fn raised(texts: [Str]) -> List<Text> {
  dump = dump_of(texts)
  brought_by_stamp(dump, dump.with_form("CITY-#")).map(one => summary(one))
}

test "a sentence that crosses pages alerts like one that only crosses lines" (
  breaks: [[Bool; 9]; 2],
  is_quoted: Bool,
) {
  story = "We met|at the dock. The money|went|to|*|for|the|harbor. Then we|all went home."
  (dark, shown) = each(
    ("a ██|firm", "a big|new|firm"),
    ("a [name|withheld]", "a Mr.|van Roe"),
    ("a ██-|owned lot", "a city-|owned lot"),
    ("a 5-|y██ plan", "a 5-|year plan"),
  )
  margin = if is_quoted { "> " } else { "" }
  alerts = ["\n", page_break].map(line_break => {
    texts = [(dark, 0), (shown, 1)].map(((words, at)) => {
      broken(story.replace("*", words), breaks[at], margin, line_break)
    })

    dump = dump_of([texts[0], texts[1]]).with_form("CITY-#").with_form("DRAFT")
    find(dump).map(one => (copy one.words, one.evidence, copy one.gist))
  })

  expect alerts[0].size == 1 and alerts[1] == alerts[0]
}

test "a header that crosses pages still gives its message's time" {
  letter = "From: Ann\n\nCITY-1\n\nSent: May #, 2019 1:17 PM\n\nBob,\n\n*\n\n{signature}"
  (day, count) = each(("7", 1), ("20", 0))
  dark = letter.replace("#", "7").replace("*", "██")
  shown = letter.replace("#", day).replace("*", "Acme won")
  expect find(dump_of([dark, shown]).with_form("CITY-#")).size == count
}

test "a form alerts to the readings that it brings, and to no others" {
  expect raised([hidden, clear.replace(" on ", "\n\nCITY-1\n\non ")]) == ["0:2 1:2 Acme Dredging"]
  expect raised([hidden, clear + "\nCITY-1"]) == []

  // Here the stamp was read as one of the hidden words.
  expect raised([hidden, clear.replace(" Dredging", "\nCITY-1\ndredging")])
    == ["0:2 1:2-4 Acme dredging"]
}

test "a form doesn't alert again to a reading whose sentence or neighbor had its stamp" {
  text = each("The money went to * on\nCITY-1\nthat day.", "We met at the dock. Ask *.\n\nCITY-1")
  (dark, shown) = (text.replace("*", "██"), text.replace("*", "Ann"))
  expect found([dark, shown]).size == 1 and raised([dark, shown]) == []
}

test "a form alerts to the same words for another blackout" {
  other = "The permit was signed by * in the spring."
  dark = hidden + other.replace("*", "██")
  expect raised([dark, clear, other.replace("* ", "Acme Dredging\n\nCITY-1\n\n")])
    == ["0:3 2:1 Acme Dredging?"]
}
