import ./dump { DeliveredFile, Dump }

// Aligns all of `clue` with the start of `other`, and also returns the tokens of that.
fn align_texts(clue: Str, other: Str) -> (Aligned, List<Token>)? {
  var dump = Dump.new()
  dump.add_delivery([
    DeliveredFile { name: "a", text: clue },
    DeliveredFile { name: "b", text: other },
  ])
  corpus = Corpus.new(dump)
  start = corpus.sentences.count(sentence => sentence.document == 0)
  (try align(Stretch { first: 0, last: start - 1 }, start, corpus), corpus.documents[1])
}

// What `other` has in place of each blackout, joined by |, or none if it isn't a copy.
fn filled(clue: Str, other: Str) -> Text? {
  (Aligned { fills, .. }, others) = try align_texts(clue, other)
  fills.map(fill => other[others[fill.start].start..others[fill.end - 1].end]).join("|")
}

const clear = "Ann Lee paid $40,000 to the harbor contractor on May 5."

test "finds the words at the start, in the middle and at the end" {
  expect filled("███ paid $███ to the harbor contractor on (b)(6).", clear)
    == "Ann Lee|40,000|May 5"
  expect filled("Ann Lee paid ███ to the harbor contractor on May 5.", "{clear} Bye.") == "$40,000"
}

test "the copy may be quoted, misread and blacked out elsewhere" {
  clue = "███ paid $40,000 to the harbor contractor on May 5."
  expect filled(
    clue,
    each(
      "> Ann Lee paid $40,000 to tbe har bor\n> con-\n> tractor on May 5.",
      "Ann Lee paid ███ to the harbor contractor on ███. So it goes.",
    ),
  ) == "Ann Lee"
  expect filled(clue, clear.replace("Lee", "██")) == "Ann ██"
}

test "text that differs elsewhere isn't a copy" {
  clue = "███ paid $40,000 to the harbor contractor on May 5."
  (word, other) =
    each(("40", "50"), ("5.", "6."), ("to", "not to"), ("5.", "5 or so."), ("Ann Lee ", ""))
  expect filled(clue, clear.replace(word, other)) is none
  expect filled("I spoke to ███ today.", "I spoke to Ann today.") is none
}

test "a word is shared only if both copies show it" {
  clue = "So ███ to the mayor and the old clerk."
  other = "So we go to the mayor to the mayor and ██ clerk."
  expect align_texts(clue, other) is some((aligned, _)) and aligned.shared == [0, 2, 3, 4, 5, 8]
}

test "only a paragraph's blackout can hide more than one paragraph" {
  other = "We met at noon.\n\nHe lied. I know.\n\nAsk Ann.\n\nThen we left."
  expect filled("We met at noon.\n\n███\n███\n\nThen we left.", other)
    == "He lied. I know.\n\nAsk Ann"
  expect filled("We met at noon. ███ Then we left.", other) is none
  expect filled("We met at noon. ███ Then we left.", other.replace("\n\n", " "))
    == "He lied. I know. Ask Ann"
}

test "finds any run of words that's blacked out" (from: u8, count: u8) {
  words = "The mayor gave Acme Dredging two harbor contracts without any public bidding last spring".words()
    .list()
  start = Int(from) % words.size
  end = min(start + 1 + Int(count) % 9, words.size)
  clue = "{words[..start].join(" ")} ███ {words[end..].join(" ")}."
  expect filled(clue, "{words.join(" ")}.") == words[start..end].join(" ")
}

type Word = the | city | paid
type Words = List<Word> where 1 <= it.size <= 8

fn spelled(words: Words) -> Text { words.map(word => word.name).join(" ") }

test "a clear copy always fills the blackouts, however its words repeat" (parts: [Words; 4]) {
  [first, between, second, last] = parts.map(words => spelled(words)) else panic("there are four")
  start = "We all know well that"
  whole = "{start} {first} {between} {second} {last}."
  fills = filled("{start} ███ {between} ███ {last}.", whole) else ""
  (one, other) = fills.cut('|')
  expect "{start} {one} {between} {other else ""} {last}." == whole
}
