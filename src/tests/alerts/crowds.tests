// Finding a copy among many texts that resemble it.
import /src/reveals { find }
import ./helpers { clear, dump_of, found, hidden }

const report_words =
  "We met there. The city paid Acme for the riverside land today. Then we left.".words().list()

// What a copy has in place of a word and the space after it.
type Change = hidden | start_hidden | end_hidden | split | run_on | stop | paragraph | replaced
type Changes = List<(u8, Change)> where it.size <= 3

fn Change.of_word(self, word: Str) -> Text {
  match self {
    :hidden => if word.ends_with(".") { "██. " } else { "██ " }
    :start_hidden => "██{word[1..]} "
    :end_hidden => "{word[..1]}██ "
    :split => "{word[..1]} {word[1..]} "
    :run_on => copy word.trim_suffix(".")
    :stop => "{word}. "
    :paragraph => "{word}\n\n"
    :replaced => "other "
  }
}

fn changed_report(changes: [(u8, Change)]) -> Text {
  var words = report_words.map(word => "{word} ")
  for (place, change) in changes {
    at = Int(place) % words.size
    words[at] = change.of_word(report_words[at])
  }

  words.join("")
}

// Each has nearly all of the report's words. The * is a different number in each of its lines.
table Crowd   | line: Str {
  clear       | "We met. The city paid for the land today on lot * there, then we left."
  dark        | "We met. The city paid for the ██ land today on lot * there, then we left."
  dark_start  | "██ met there. ██ city paid * for the land today. Then ██ left."
  near_copies | "We met there. The city paid * for the ██ today. Then we left."
}

test "a copy is found among many sentences that resemble it" {
  others = List.filled_by(500, n => "The money went to dock {n} on Monday.").join("\n")
  expect found([hidden, others, clear, others]) == ["0:2 2:2 Acme Dredging"]
}

test "a misread word doesn't hide a copy that's quoted everywhere" {
  quotes = "The money went to Acme for the harbor on Friday.\n".repeat(250)
  expect found(["The money went to ███ for the har bor on Friday.", quotes]) == ["0:1 1:1 Acme?"]
}

test "whichever word is rare and damaged, a copy is found among many that have the others" {
  words = "mayor gave every harbor permit away after that meeting".words().list()
  rare = each(words)
  common = words.filter(word => word != rare)
  crowd = List.filled_by(250, at => {
    others = common.filter(word => word != common[at % common.size])
    "So {others.join(" ")} to ask for it.\n".repeat(2)
  })

  whole = "{words[..4].join(" ")} to * for {words[4..].join(" ")}."
  split = whole.replace(rare, "{rare[..2]} {rare[2..]}")
  (dark, shown) = each((split, whole), (whole, split), (whole, whole.replace(rare, "████")))

  alerts = found([dark.replace("*", "████"), crowd.join(""), shown.replace("*", "Acme")])
  expect alerts.has("0:1 2:1 Acme?")
}

test "a copy is found beside 201 lines that have its other words" {
  lots = List.filled_by(201, at => "The city paid for the land on lot {at + 1}.\n").join("")
  dark = "The city paid ████ for the Riverside land.\n"
  expect found([lots, dark, "The city paid Acme for the River side land.\n"]) == ["1:1 2:1 Acme?"]
  expect found([lots, dark, "The city paid Acme for the ████ land.\n"])
    == ["1:1 2:1 Acme?", "2:1 1:1 Riverside?"]
}

test "a copy that hides less takes no words away from one that hides more" {
  expect found([
    "He lied to us. ███ sent the money on Friday.",
    "We met at noon. ███ sent the money on Friday.",
    "We met at noon. He lied to us. Ann sent the money on Friday.",
  ]).has("1:1 2:1 He lied to us. Ann")
}

test "what a copy reveals in a dump of two files, it reveals in a larger one" (
  hidden_at: u8,
  changes: [Changes; 3],
  crowd: Crowd,
) {
  dark = changed_report(changes[0] + [(hidden_at, Change.hidden)])
  (shown, third) = (changed_report(changes[1]), changed_report(changes[2]))
  lines = List.filled_by(230, at => crowd.line.replace("*", "{at}")).join("\n\n")

  // README.md gives the limit on copies that have blackouts too. Some of these changes can leave
  // a blackout in a word, or as a sentence of its own.
  is_plain = (changes[0] + changes[1]).all(((_, change)) => change is :hidden | :split | :replaced)
  is_promised = not shown.contains("█")
    or (is_plain and (dark + shown).count("██") <= 4 and not shown.contains("██ ██ ██"))
  larger = find(dump_of([lines, third, dark, shown])).map(one => copy one.gist)
  for one in find(dump_of([dark, shown])) { expect larger.has(one.gist) or not is_promised }
}

test "a copy that's beyond those limits is found by a rare word" {
  crowd = List.filled_by(300, at => "Then ██ paid for lot {at} on Friday.\n\n").join("")
  (dark, shown, words) = each(
    (
      "Then ██'s aide paid for the marina on Friday.",
      "Then Roe's ██ paid for the marina on Friday.",
      "Roe's",
    ),
    (
      "██ and ██ and ██ and ██ paid Bo for a marina.",
      "Al and Cy and Di and Ed paid ██ for a marina.",
      "Al|Cy|Di|Ed",
    ),
    (
      "It was sold.\n\nThanks, ██. Do see the new marina.",
      "██\n\nThanks, Ann. Do see the new marina.",
      "Ann",
    ),
  )
  expect found([crowd, dark, shown]).any(alert => alert.trim_suffix("?").ends_with(" {words}"))
}
