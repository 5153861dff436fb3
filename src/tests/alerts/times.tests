// How the time of a message bears on what reveals it, and on what's cited.
import /src/reveals { brought_by_delivery, find }
import ../sample_mail { sent_on, signature }
import ./helpers { clear, dump_of, found, hidden }

// What's quoted for the blackouts of a message of May 7, by a copy that was sent on `day`.
fn revealed_on(day: Int, dark: Str, shown: Str) -> List<Text> {
  find(dump_of([sent_on(7, dark), sent_on(day, shown)]))
    .filter(one => one.hidden.place.document == 0)
    .flat_map(one => copy one.words)
}

// The neighbor is before or after the *, and the greeting or the signature on its other side.
fn letter_with(neighbor: Str, is_before: Bool) -> Text {
  if is_before { "{neighbor}\n\n*\n\n{signature}" } else { "Dear Bob Lee,\n\n*\n\n{neighbor}" }
}

test "a full sentence beside a blackout matches it at any time" {
  neighbor = each(
    "We will vote in June.",
    "Will we vote in June?",
    "We will vote in June!  \r",
    "He said “we vote\nin June.”",
    "(Will we vote in June?)",
    "The work goes to Acme Inc.",
    "- We will vote in June",
    "  * We will vote in June",
    "•We will vote in June",
    "- 5 of us vote in June",
  )
  text = letter_with(neighbor, each(true, false)).replace("\n", each("\n", "\n> "))
  texts = ["██", "Acme won"].map(words => text.replace("*\n", "{words}\n"))
  expect revealed_on(20, texts[0], texts[1]) == ["Acme won"]
}

test "a full sentence may share its paragraph or its line" {
  text = each("Hello. We will vote in June. *. Bye.", "Hello.\n\n*. • We will vote in June")
  expect revealed_on(20, text.replace("*", "██"), text.replace("*", "Acme won")) == ["Acme won"]
}

test "any other neighbor matches a blackout only at the same time" {
  neighbor = each(
    "We vote in June.",
    "We paid $40,000 today.",
    "- We vote in June",
    "We will vote in June",
    "We will vote as follows:",
    "Ann Roe, Director, Acme Inc.,",
    "-- \nAnn Roe, Director of Public Works",
    "-Ann Roe, Director of Public Works",
    "Ann Roe, Director of Public Works\n\n...",
  )
  text = letter_with(neighbor, each(true, false))
  (dark, shown) = (text.replace("*", "██"), text.replace("*", "Acme won"))
  expect revealed_on(20, dark, shown) == [] and revealed_on(8, dark, shown) == ["Acme won"]
}

test "a full sentence has to be directly beside the blackout" {
  text = "We will vote in June.\n\nBob,\n\n*\n\nBest,\n\nWe will meet in July."
  (dark, shown) = (text.replace("*", "██"), text.replace("*", "Acme won"))
  expect revealed_on(20, dark, shown) == [] and revealed_on(8, dark, shown) == ["Acme won"]
}

test "a full sentence that the copy hides doesn't match" {
  text = letter_with("We will all vote in June.", is_before: true)
  (dark, shown) = (text.replace("*", "██"), text.replace("*", "Acme won"))
  expect revealed_on(20, dark, shown.replace("all", "██")) == ["Acme won"]
  expect revealed_on(20, dark, shown.replace(each("We will all", "We will all vote in June"), "██"))
    == []
}

test "a full sentence in one copy of a blackout doesn't stand for another's" {
  texts = ["", "."].map(stop => sent_on(7, letter_with("We will vote in June{stop}", true)))
  shown = sent_on(20, letter_with("We will vote in June", true)).replace("*", "Acme won")
  expect found([texts[0].replace("*", "██"), texts[1].replace("*", "██"), shown])
    == ["1:6 2:6 Acme won"]
}

test "only a sentence that shows under five words is held to its time" {
  (dark, shown, words) = each(
    ("Ask ██ about the dock.", "Ask Roe about the dock.", 0),
    ("Ask ██'s aide about it.", "Ask Roe's aide about it.", 0),
    ("Ask ██ about the new dock.", "Ask Roe about the new dock.", 1),
  )
  text = letter_with("Bob,", is_before: true)
  expect revealed_on(20, text.replace("*", dark), text.replace("*", shown)).size == words
  expect revealed_on(7, text.replace("*", dark), text.replace("*", shown)).size == 1
}

test "a fill that runs into another message has the time of its first word" {
  dark = "Bob,\n\n██\n\n{signature}"
  older = sent_on(1, "Lunch\n\n{signature}")
  expect revealed_on(7, dark, "Bob,\n\nSee this.\n\n{older}").size == 1
  expect revealed_on(7, dark, "Bob,\n\n██\n\n{older}") == []
}

test "a longer sentence is cited in the message that has its copy's time" {
  expect found([sent_on(1, hidden), sent_on(7, hidden), clear, sent_on(7, clear)])
    == ["1:5 3:5 Acme Dredging"]
  expect found([sent_on(1, hidden), sent_on(7, hidden), sent_on(20, clear)])
    == ["0:5 2:5 Acme Dredging"]

  // Here the first blackout has the same neighbors as the copy, and the second has its time.
  alone = hidden.replace("dock", "club")
  expect found([hidden, sent_on(7, alone), sent_on(7, clear)]) == ["1:5 2:5 Acme Dredging?"]
}

test "a better pair for a reading doesn't alert again" {
  (dark, shown) = (sent_on(7, hidden), sent_on(7, clear))
  expect brought_by_delivery(dump_of([hidden, shown]), dump_of([hidden, shown, dark])).is_empty()
  expect brought_by_delivery(dump_of([dark, clear]), dump_of([dark, clear, shown])).is_empty()
}

test "a withheld text that quotes an older message is revealed whole" {
  letter = "Bob,\n\n*\n\n{signature}"
  body = "See this.\n\nOn May 1, 2019 1:17 PM Cy wrote:\n> Bob,\n>\n> Acme won"
  (dark, shown) = (letter.replace("*", "██"), letter.replace("*", body))
  expect found([sent_on(7, dark), sent_on(7, shown)])
    == ["0:6 1:6-11 See this. On May 1, 2019 1:17 PM Cy wrote: Bob, Acme won"]

  // Where the shorter reading counts, it's the only one. With no time, the longer is never taken.
  expect found([dark, sent_on(7, shown)]) == ["0:3 1:11 Acme won"]
  expect found([sent_on(1, dark), sent_on(7, shown)]) == ["0:6 1:11 Acme won"]
  expect found([sent_on(7, dark), shown]) == []
}

test "a withheld message isn't read on into the older one that it quotes" {
  dark = sent_on(7, "Bob,\n\n██\n\n{signature}")
  older = sent_on(1, "Bob,\n\nLunch\n\n{signature}")
  expect found([dark, sent_on(7, "Bob,\n\n██\n\n-----Original Message-----\n{older}")]) == []
}
