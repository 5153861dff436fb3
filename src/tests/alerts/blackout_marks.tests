// The ways in which a blackout is written.
import ./helpers { Mark, revealed }

test "exemptions that are run together, and a label with punctuation, are blackouts" {
  expect revealed(each("(b)(6)(b)(7)(C)", "[Name withheld.]"), "Ann Roe") == ["Ann Roe"]
}

test "a blackout that's spelled like a Roman numeral isn't given a number's signs" (mark: Mark) {
  for text in ["*—I think", "one—*", "<a@b.gov> *", "~*"] {
    expect (text, revealed(text.replace("*", mark.text), text.replace("*", "Ann")))
      == (text, ["Ann"])
  }
}

test "any two exemptions are one blackout, however they're joined" {
  exemptions = [
    "(b)(5)", "(b) (6)", "(b)(7)(C)", "(b)(7)(b)", "(b) (7) (E)", "(b)(7)\n(A)", "(B)(6)",
    "(b)(6), (7)(C)",
  ]
  mark = each(exemptions) + each("", " ", ", ", ";", "/", " / ", "\n") + each(exemptions)
  expect revealed(mark, "Ann Roe") == ["Ann Roe"]
}

test "each mark that agencies use is revealed, alone or in a word" {
  mark = each("(b)(6), (7)(C)", "(B)(6)", "b(6)", "b(7)(C)", "[b6]", "[b7C]", "░░░░", "\{redacted}")
  (dark, shown) =
    each(("*", "Ann Roe"), ("*'s", "Roe's"), ("*-owned", "Acme-owned"), ("($*)", "($50)"))
  expect revealed(dark.replace("*", mark), shown) == [shown]
  expect revealed(mark, each("██", "(b)(6), (7)(D)")) == []
}

test "a label in square brackets is a blackout, whatever its punctuation" {
  word = each("redacted", "REDACTED", "Withheld")
  joiner = each(" ", "\u{a0}", ", ", ": ", "; ", "-", " - ", "—", "_", "/")
  label = each("{word}{joiner}PII", "name{joiner}{word}", "{word}(b)(6)", "“{word}”", "*{word}*")
  expect revealed("[{label}{each("", ".")}]", "Ann Roe") == ["Ann Roe"]
}
