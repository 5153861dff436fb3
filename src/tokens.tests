import ./messages { Headings }

pub fn tokens_of_text(
  text: Str,
  edit vocabulary: Vocabulary,
  detail: Detail = :words,
) -> List<Token> {
  tokenize(text, Headings.new(messages.lines_of(text)).roles(), edit vocabulary, detail)
}

// The text's tokens as they're spelled, with / between sentences and // between paragraphs.
fn spelled(text: Str) -> Text {
  var vocabulary = Vocabulary.new()
  parts = tokens_of_text(text, edit vocabulary).map(token => {
    mark = match token.opens {
      :nothing => ""
      :sentence => "/ "
      :paragraph => "// "
    }

    mark + text[token.start..token.end]
  })

  copy parts.join(" ").trim_prefix("// ")
}

test "quotation marks and punctuation leave no token" {
  expect spelled("> “Well,” he said -- it's\n> *done* > (mostly)")
    == "Well he said it's done mostly"
  expect spelled(`He said "pay 500" twice`) == "He said pay 500 twice"
  expect spelled(`"$500" for a 9" gap`) == `$ 500 for a 9 " gap`
  expect spelled("-----\n\n...") == ""
}

test "a word that's broken at the end of a line is one token" {
  expect spelled("> a con-\r\n> tract - signed") == "a con-\r\n> tract signed"
  expect spelled("a wel1-known 5-year A1-rated plan") == "a wel1-known 5 - year A1 - rated plan"
  expect spelled("pre- and post-2019") == "pre and post - 2019"
}

test "a number keeps its signs" {
  expect spelled("-$1,500.25, (40) .5% 3:30") == "- $ 1 , 500 . 25 ( 40 . 5 % 3 : 30"
  expect spelled(`a 5' by 9" gap > 50 != 7-`) == `a 5 ' by 9 " gap > 50 ! = 7 -`
}

test "a pause after a negation is kept" {
  expect spelled("No, charges were filed") == "No , charges were filed"
  expect spelled("No. Charges were filed in No. 5") == "No / Charges were filed in No 5"
}

test "sentences end at a stop, but not at an abbreviation" {
  expect spelled("He left. \"Why?\" she\nasked!\n\nIt was 2019. So")
    == "He left / Why ? / she asked // It was 2019 / So"
  expect spelled("Mr. J. Doe of a.gov at 5 p.m. on Jan. 3") == "Mr J Doe of a gov at 5 p m on Jan 3"
  expect spelled("1. Pay him.\n2. Go.") == "1 Pay him / 2 Go"
}

fn blackouts_in(text: Str) -> List<Text> {
  var vocabulary = Vocabulary.new()
  tokens_of_text(text, edit vocabulary)
    .filter(token => token.kind is :blackout)
    .map(token => copy text[token.start..token.end])
}

test "each kind of blackout is one token" {
  mark = each(
    "█",
    "■■■",
    "███ ██\n██",
    "███-██-████",
    "XXX-XX-XXXX",
    "REDACTED",
    "[REDACTED]",
    "<redacted>",
    "[name\nwithheld]",
    "[name witbheld]",
    "(Redactcd)",
    "[Redacted: (b)(6)]",
    "(b)(6)",
    "(b) (7)(C)",
    "(b)(6)(7)(C)",
    "(b)(6), (7)(C)",
    "(b)(6);(7)(A),\n(7) (F)",
    "(b)(6) / (7)(c)",
    "(B)(6)",
    "(B)(6)(7)(C)",
    "b(1)",
    "b(7)(C)",
    "b(6), (7)(C)",
    "b(6)/b(7)(C)",
    "[b9]",
    "[b7C]",
    "░░░░",
    "\{redacted}",
    "\{name withheld}",
  )
  expect blackouts_in("to {mark}, who") == [mark]
}

test "other marks aren't blackouts" {
  expect blackouts_in("■ Under 552(b)(6) and (b) we redacted XXX [sic] <a@b.gov>") == []
  expect blackouts_in("[un-redacted] [Non-Redacted] [redacted.pdf] [redacted@b.gov]") == []
  expect blackouts_in("[I think that this should be redacted] [redacted") == []
  expect blackouts_in("b6 B(6) [B6] xxxx ▬▬▬ 552(B)(6) 552(b)(6), (7)(C) 26(a)(2)(B)(1) \{sic}")
    == []
  expect blackouts_in("club(6) 552b(6) 3.b(6) sub-b(6) b(6)x b (6) b(0) b(10) [b0] [b10] [b7G]")
    == []
}

test "a list's numbers aren't part of its exemptions" {
  expect blackouts_in("(1) (b)(6), (2) (b)(6)") == ["(b)(6)", "(b)(6)"]
  expect blackouts_in("(6) (b)(6), (7) (b)(5), (7) (B)(4), (7)(G), (b)(3), (8)(C)")
    == ["(b)(6)", "(b)(5)", "(B)(4)", "(b)(3)"]
}

// The parts of each word, joined by +. A blackout is a #, and so is each token of a citation.
fn word_parts(text: Str) -> Text {
  var vocabulary = Vocabulary.new(), parts = ""
  for token in tokens_of_text(text, edit vocabulary, :word_parts) {
    if token.opens is :sentence { parts.add(" /") }
    parts.add(if token.link is :apart { " " } else { "+{token.link.text}" })
    parts.add(if token.may_hide() { "#" } else { vocabulary.spelling(token) })
  }

  copy parts.trim()
}

test word_parts {
  "REDACTED's ex-XXXX-owned RXXXXe 20REDACTED"      => "#+'s ex+#+owned R+#+e 20+#"
  "> ex-\n> XXXX, non-\n> ██ or ██-\n> owned"       => "ex+# non+-+# or #+owned"
  "$4█,000 or 1,██0 in (20██—or R██?"               => "$+4+#+,+000 or 1+,#+0 in ( 20+# or R+# ?"
  "It was ██'s. Ask J. Roe"                         => "It was #+'s / Ask J Roe"
  "UNREDACTED XXXL 552(b)(6) 20(b)(6) 20(redacted)" => "UNREDACTED XXXL 552 b ( 6 20+#+#+# 20+#"
}

test "tokens are in order, and no letter or digit is left out" (text: Text, detail: Detail) {
  var vocabulary = Vocabulary.new(), at = 0
  for token in tokens_of_text(text, edit vocabulary, detail) {
    expect at <= token.start < token.end
    expect not text[at..token.start].chars.any(char => is_word_char(char))
    at = token.end
  }

  expect not text[at..].chars.any(char => is_word_char(char))
}
