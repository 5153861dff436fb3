// Blackouts that hide part of a word or a number.
import ./helpers { Mark, found, revealed }

// `other` has none of this word's beginnings or endings.
table Secret | text: Str    | other: Str {
  name       | "Roe"        | "Mack"
  possessive | "Tillman's"  | "Oxford"
  curly      | "O’Neil’s"   | "Parker"
  compound   | "Acme-owned" | "city-built"
  former     | "ex-Acme"    | "former"
  negated    | "non-Acme"   | "rival"
  accented   | "Ibáñez"     | "Gomes"
  year       | "2019"       | "1987"
  badge      | "A4736"      | "B2958"
}

// The word stands for the *.
table Frame | text: Str {
  start     | "* got the harbor contract then."
  middle    | "We think that * is the best one."
  end       | "The harbor contract went to *."
}

// Hides one or more of a word's characters, but no hyphen or apostrophe at either end of them.
fn partly_hidden(word: Str, from: Int, to: Int, mark: Mark) -> Text? {
  chars = word.char_list().map(char => "{char}")
  if not (from < to <= chars.size) or to - from == chars.size { return none }
  if [from, to - 1].any(at => "-'’".contains(chars[at])) { return none }
  chars[..from].join("") + mark.text + chars[to..].join("")
}

test "a blackout may hide part of a word or a number" {
  story = "The council met on Monday night.\nThe Acme-owned lot was sold to an ex-Acme manager.\n"
    + "The price was kept secret.\n"
  expect found([story, story.replace("Acme", "████")]) == ["1:2 0:2 Acme-owned|ex-Acme"]
  expect found([
    "Officer R████ left the force in 20██ after the audit.",
    "Officer Roe left the force in 2019 after the audit.",
  ]) == ["0:1 1:1 Roe|2019?"]
}

test "the part of a word that's left showing has to agree" {
  expect found([
    "The ████-owned lot was sold to the city.\n\nHe left the force in 20██ after the audit.\n",
    "The Acme-leased lot was sold to the city.\n\nHe left the force in 1999 after the audit.\n",
    "> The ████-owned lot was sold to the city.\n",
  ]) == []
}

test "a word that only resembles what's left showing reveals nothing" {
  (dark, shown) = each(
    ("R██", "Miller"),
    ("██n", "Tom"),
    ("██'s", "Davis"),
    ("5██", "Smith"),
    ("20██", "2O19"),
    ("20██", "2,019"),
    ("15█", "1 55"),
    ("1█", "-15"),
    ("1,██0", "1500"),
    ("Roe██", "Roe"),
    ("Ro█oe", "Roe"),
    ("R█b█rt", "Rupert"),
    ("12(b)(6)", "12(c)"),
    ("552(b)(6)", "5521"),
    ("UNREDACTED", "unredacted"),
  )
  expect revealed(dark, shown) == []
}

test "what's left showing isn't looked for in the next sentence, or the one before" {
  expect found([
    "The lot by the dock is ██-owned.",
    "The lot by the dock is leased. Ours is city-owned.",
  ]) == []
  expect found([
    "20██ was the year of the audit.",
    "2018 was calm. 1999 was the year of the audit.",
  ]) == []
}

test "a partly hidden word isn't filled from an earlier sentence that begins like its own" {
  expect found(["If the Program does say so, then stop. If the Prog██m does not say, then go."])
    == []
}

test "a copy that hides less of a word reveals the rest" {
  expect revealed("R██", "Ro█") == ["Ro█"]
  expect revealed("20██", "██20") == ["██20"]
  expect revealed("Ro█", "R█b█") == ["R█b█"]
  expect revealed("Ro█", each("R██", "██", "Mo█", "RoXXXX")) == []
}

test "a copy may hide part of another word" {
  expect revealed("██ met Roe's aide", each("Ann met ██'s aide", "Ann met R██ aide")) == ["Ann"]
  expect revealed("██ met Roe's aide", "Ann met ██-owned aide") == []
  expect revealed("██'s aide", "Roe's ██") == ["Roe's"]
  expect revealed("██ O’██", "12(b)(6) O’██") == ["12(b)(6)"]
  expect found([
    "We met. ██ staff were told of the ██ deal.",
    "We met. ██x-Acme staff were told of the dock deal.",
  ]) == ["0:1 1:1 ██x-Acme|dock"]
}

test "what's left of a word isn't one of the five that a copy shares" {
  expect found(["I spoke to ██'s aide.", "I spoke to Roe's aide."]) == []
  expect found(["I spoke to ██'s aide today.", "I spoke to Roe's aide today."])
    == ["0:1 1:1 Roe's?"]
  expect found(["The price was $██,000 total.", "The price was $40,000 total."])
    == ["0:1 1:1 $40,000?"]
  note = "The permit was denied.\n\nSo sorry.\n\nFrom Roe's office"
  expect found([note.replace("Roe", "██"), note]) == ["0:5 1:5 Roe's"]
}

test "a partly hidden word is found among many sentences that resemble it" {
  others = List.filled_by(500, n => "Officer {n} left the force today.").join("\n")
  expect found(["Officer R██ left the force today.", others, "Officer Roe left the force today."])
    == ["0:1 2:1 Roe?"]
}

test "a partly hidden word alerts once, whatever marks its copies have" {
  texts =
    ["██", "XXXXX", "REDACTED", "Roe", "Roe"].map(name => "We think that {name}'s bid is best.")
  expect found([texts[0], texts[1], texts[2], texts[3], texts[4]]) == ["0:1 3:1 Roe's?"]
}

test "whatever part of a word is hidden, just a copy that fills it alerts" (
  secret: Secret,
  mark: Mark,
  other_mark: Mark,
  frame: Frame,
) {
  story = "We met at the dock. {frame.text} Then we all went home."
  whole = story.replace("*", secret.text)
  for from in 0..secret.text.size {
    for to in 0..=secret.text.size {
      dark = story.replace("*", partly_hidden(secret.text, from, to, mark) else continue)
      expect found([dark, whole]) == ["0:1 1:1 {secret.text}"]
      expect found([frame.text.replace("*", secret.text), dark]) == ["1:1 0:1 {secret.text}?"]
      expect found([dark, story.replace("*", secret.other)]) == []

      same_part = partly_hidden(secret.text, from, to, other_mark) else continue
      expect found([dark, story.replace("*", same_part)]) == []
    }
  }
}
