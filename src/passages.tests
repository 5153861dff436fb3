fn split(texts: [Str]) -> List<List<Passage>> {
  var vocabulary = Vocabulary.new(), wordings = Wordings.new()
  texts.map(text => passages_of(text, edit vocabulary, edit wordings))
}

// For each passage of `later`, whether it repeats one of `earlier`.
fn repeats(earlier: Str, later: Str) -> List<Bool> {
  both = split([earlier, later])
  both[1].map(passage => both[0].any(other => other.wording == passage.wording))
}

test "a passage knows its lines" {
  passages =
    split(["\nThe city will pay\nthem. The work is\nbad-\nly done.\n\nThanks,\n\nAnn\n"])[0]
  expect passages.map(passage => (passage.lines.first, passage.lines.last, passage.word_count))
    == [(2, 3, 5), (3, 5, 5), (7, 9, 2)]
}

test "a repeat is recognized despite quotes, wrapping and scanning errors" {
  original = "The committee will not approve the well-known contract for $1,500."
  expect repeats(
    original,
    each(
      "> > The committee will\n> > not approve the well-\n> > known con-\n> > tract for $1,500.",
      "“The committee will not approve the well-known contract for $1,500.”",
      "Tbe cornmittee wi11 n0t appr0ve tlie wcll-known contraet for $1,500",
      "The com mittee, will not approvethe well-known' contract for $1,500.",
    ),
  ) == [true]
}

test "passages that differ in a number or a negation aren't repeats" {
  (left, right) = each(
    ("$1,500", "$1,600"),
    ("1,500", "1.500"),
    ("1 500", "1500"),
    ("15", "1.5"),
    (".5", "5"),
    ("-5", "5"),
    ("−5", "5"),
    ("- 5", "5"),
    ("(5)", "5"),
    ("-$ 5", "$ 5"),
    ("( $ 5 )", "$ 5"),
    ("-(5)", "(5)"),
    ("$5", "€5"),
    ("5%", "5"),
    ("5'", "5\""),
    ("<5", ">5"),
    ("> 5", "5"),
    ("5-10", "5/10"),
    ("1 and 2", "2 and 1"),
    ("100", "1OO"),
    ("two million", "two billion"),
    ("twenty-one", "twenty-two"),
    ("Phase II", "Phase III"),
    ("not", ""),
    ("not", "now"),
    ("not not", "not"),
    ("did", "didn't"),
    ("ever", "never"),
    ("not able", "notable"),
    ("now here", "nowhere"),
    ("a typical", "atypical"),
    ("in action", "inaction"),
    ("use less", "useless"),
    ("lawful", "unlawful"),
    ("no, money", "no money"),
    ("not A but B", "A but not B"),
    ("x != y", "x = y"),
    ("☑", "☐"),
  )

  expect repeats("The report says {left} in the end.", "The report says {right} in the end.")
    == [false]
}

test "blackouts repeat each other, but not the words that they hide" {
  hidden = "The money went to ████ on Friday."
  expect repeats(hidden, hidden.replace("████", each("██\n██", "[Redacted]", "XXXXX"))) == [true]
  expect repeats(hidden, hidden.replace("████", each("Acme", "", "[not redacted]"))) == [false]
  expect repeats(hidden.replace("████", "(b)(5)"), hidden.replace("████", "(b)(6)")) == [false]
}

test "a short answer is a repeat only between the same sentences" {
  asked = "May we sign the contract?\n\nYes.\n\nIs the mayor coming too?"
  expect repeats(asked, "> {asked.replace("\n", "\n> ")}") == [true, true, true]
  expect repeats(asked, "May we shred the files?\n\nYes.\n\nIs the mayor coming too?")
    == [false, false, true]
  expect repeats("Ann?\n\nYes.\n\nBob?\n\nNo.", "Ann?\n\nNo.\n\nBob?\n\nYes.") == [false]
}

table Word | text: Str {
  the      | "the"
  council  | "council"
  paid     | "paid."
  price    | "$1,500"
  range    | "5 - 10"
  negation | "not"
  title    | "Mr."
  question | "why?"
  dash     | "--"
}

test "wrapping and quoting never change a paragraph's passages" (words: List<(Word, Bool)>) {
  plain = words.map(((word, _)) => word.text).join(" ")
  quoted = words.map(((word, wraps)) => word.text + if wraps { "\r\n> > " } else { "  " }).join("")
  both = split([plain, ">> {quoted}"])
  expect both[0].map(passage => passage.wording) == both[1].map(passage => passage.wording)
}

test "two different numbers are never folded together" (left: i32, right: i32, cents: u8) {
  expect repeats("We paid {left}.{cents} for it.", "We paid {right}.{cents} for it.")
    == [left == right]
}
