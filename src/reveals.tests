// Which alerts a dump and a delivery raise. tests/alerts has a file for each other subject.
import ./dump { DeliveredFile }
import ./passages
import ./tests/sample_mail { sent_on, signature, signed_letter }
import ./tests/alerts/helpers { Files, Mark, clear, dump_of, found, hidden, summary }

table Misreading | right: Str | wrong: Str {
  intact         | "e"        | "e"
  m_as_rn        | "m"        | "rn"
  w_as_vv        | "w"        | "vv"
  i_as_l         | "i"        | "l"
  h_as_b         | "th"       | "tb"
  o_as_zero      | "bo"       | "b0"
}

data Scan { is_quoted: Bool, words: [(Misreading, Bool); 14] }

// Returns the words as they're misread, and the text that they're wrapped into.
fn Scan.of_words(self, words: [Str]) -> (List<Text>, Text) {
  margin = if @is_quoted { "\r\n> > " } else { "\n" }
  var misread = List<Text>(), text = copy margin
  for at, word in words {
    (error, wraps) = @words[at]
    misread.push(word.replace(error.right, error.wrong))
    text.add(misread[at] + if wraps { margin } else { " " })
  }

  (misread, text)
}

// How a message's time is written, and what's before each line of its text. # is the day of May,
// and * the minute.
table Heading | text: Str                                         | margin: Str | has_time: Bool {
  printed     | "From: Ann\nSent: May #, 2019 1:* PM\nTo: Bob\n"  | ""          | true
  raw         | "Date: # May 2019 17:*:45 +0000\nFrom: Ann\n"     | ""          | true
  forwarded   | "> From: Ann\n> Sent: 5/#/2019 10:* AM\n>"        | "> "        | true
  quoted      | "On May #, 2019, at 1:* PM, Ann\nRoe wrote:"      | "> "        | true
  dark_time   | "From: Ann\nSent: May ██, 2019 1:* PM\nTo: Bob\n" | ""          | false
  other_form  | "On 2019-05-0# 13:*, Ann wrote:"                  | "> "        | false
}

table Body | text: Str {
  withheld | "(b)(5)"
  bids     | "Acme was told the other bids"
  water    | "The lead level is twice the limit"
  lunch    | "Lunch is at noon on Friday"
}

type Day = Int where 1 <= it <= 4
type MinutesAfter57 = Int where 0 <= it <= 5
data Mail { heading: Heading, day: Day, minute: MinutesAfter57, body: Body, is_new_file: Bool }
type Mailbox = List<Mail> where it.size <= 10

// `opening` is the paragraph before the body.
fn Mail.text(self, opening: Str) -> Text {
  minute = ((57 + @minute) % 60).zero_pad(2)
  lines = signed_letter(opening, @body.text).lines()
  @heading.text.replace("#", "{@day}").replace("*", minute)
    + lines.map(line => "\n{@heading.margin}{line}").join("")
}

fn Mail.has_time_of(self, other: Mail) -> Bool {
  @heading.has_time
    and other.heading.has_time
    and (@day - other.day).abs() <= 1
    and (@minute - other.minute).abs() <= 1
}

// Returns the files, and where each message has its body, as "DOCUMENT:LINE".
fn filed(mailbox: [Mail], opening: Str) -> (Dump, List<Text>) {
  var files = Files {}, places = List<Text>()
  for mail in mailbox {
    files.add("{mail.text(opening)}\n\n", mail.is_new_file)
    document = files.texts.size - 1
    places.push("{document}:{files.texts[document].lines().size - 5}")
  }

  (files.dump(), places)
}

// The positions of each withheld message and each clear one that may be a copy of it.
fn possible_copies(mailbox: [Mail], is_draft: Bool) -> List<(Size, Size)> {
  var pairs = List<(Size, Size)>()
  for dark_at, dark in mailbox {
    for shown_at, shown in mailbox {
      if dark.body is not :withheld or shown.body is :withheld { continue }
      is_untimed = not (dark.heading.has_time and shown.heading.has_time)
      if is_draft or is_untimed or dark.has_time_of(shown) { pairs.push((dark_at, shown_at)) }
    }
  }

  pairs
}

const draft_opening = "The council will vote in June."

fn opening_of(is_draft: Bool) -> Str {
  if is_draft { draft_opening } else { "Bob," }
}

// Those for the messages' bodies, as `found` gives them. A heading may have a blackout too.
fn body_alerts(alerts: [Reveal]) -> List<Text> {
  alerts
    .filter(one => Body.all.any(body => one.words.any(words => words.contains(body.text))))
    .map(one => summary(one))
}

// What's quoted for the blackouts of a message of May 7, by a copy that was sent on `day`.
fn revealed_on(day: Int, dark: Str, shown: Str) -> List<Text> {
  find(dump_of([sent_on(7, dark), sent_on(day, shown)]))
    .filter(one => one.hidden.place.document == 0)
    .flat_map(one => copy one.words)
}

// The neighbor is before or after the *, and the greeting or the signature on its other side.
fn letter_with(neighbor: Str, is_before: Bool) -> Text {
  if is_before { "{neighbor}\n\n*\n\n{signature}" } else { "Dear Bob Lee,\n\n*\n\n{neighbor}" }
}

table Greeting | text: Str {
  bob          | "Bob,\n\n"
  cy           | "Dear Cy Doe,\n\n"
  dark         | "██,\n\n"
  omitted      | ""
}

table Closing | text: Str {
  full        | "Thanks,\nAnn Roe\nDepartment of Public Works"
  spaced      | "Thanks.\n\nAnn Roe\n\nDepartment of Public Works"
  with_rule   | "Thanks,\nAnn Roe\nDepartment of Public Works\n\n-----Original Message-----"
  brief       | "Ann"
}

data Letter { greeting: Greeting, body: Body, closing: Closing, is_new_file: Bool }
type Letters = List<Letter> where it.size <= 8

// # is the day of May, and % the minute with any seconds.
table TimeForm | text: Str {
  short        | "Sent: Tue 5/#/2019 1:% PM"
  long         | "Sent: Tuesday, May 0#, 2019 1:% PM"
  raw          | "Date: # May 2019 13:%"
  bold         | "*Date:* May #, 2019, at 1:% pm"
}

table Time    | day: Str | minute: Str | zone: Str {
  first       | "7"      | "17"        | ""
  next_day    | "8"      | "17"        | ""
  next_minute | "7"      | "18"        | ""
  exact       | "7"      | "17:05"     | " -0400"
  later       | "7"      | "17:45"     | " -0400"
  western     | "7"      | "17:05"     | " -0700"
}

fn Time.line(self, form: TimeForm) -> Text {
  form.text.replace("#", @day).replace("%", @minute) + @zone
}

// The @ stands for the line with the time.
table Withheld | text: Str {
  sender       | "From: *\n@\nTo: Bob\n\nHi Bob,"
  recipient    | "From: Ann\n@\nTo: *"
  time_first   | "@\nFrom: *"
  body         | "From: Ann\n@\n\nHi Bob,\n\n*\n\nThanks, Ann"
  above_quote  | "See this.\n\n*\n\n@\nFrom: Ann"
}

const long_subject = "Subject: RE: Paving bids for the roads by the park"

test "a copy reveals words, whichever came first" {
  expect found([hidden, clear]) == ["0:2 1:2 Acme Dredging"]
  expect found([clear, hidden]) == ["1:2 0:2 Acme Dredging"]
  expect found([hidden, "You said:\n> The money went to Acme\n> Dredging on Friday."])
    == ["0:2 1:2-3 Acme Dredging?"]
}

test "copies that show nothing more don't alert" {
  expect found([hidden, hidden, hidden.replace("████", "[REDACTED]")]) == []
  expect found([hidden, clear.replace("Friday", "Monday")]) == []
  expect found(["███ sent the money on Friday.", "We met on Friday. ███ sent the money on Friday."])
    == []
  expect found(["███", "Anything at all could be here."]) == []
}

test "each reading is reported once, however often it's quoted" {
  expect found([
    hidden,
    clear,
    hidden,
    clear.replace("Acme", "Acrne"),
    clear.replace("Dredging", "██"),
  ]) == ["0:2 1:2 Acme Dredging", "0:2 4:2 Acme ██", "4:2 1:2 Dredging"]
}

test "a delivery alerts only to what it adds" {
  expect brought_by_delivery(dump_of([hidden]), dump_of([hidden, clear])).size == 1
  expect brought_by_delivery(dump_of([hidden, clear]), dump_of([hidden, clear, clear, hidden]))
    .is_empty()
}

test "a blackout may hide the same words as come after it" {
  expect found([
    "He told us that ███ to the mayor.",
    "He told us that he went to the mayor and gave cash to the mayor.",
  ]) == ["0:1 1:1 he went to the mayor and gave cash?"]
}

test "two copies that hide different words each reveal the other's" {
  expect found(["███ paid $40,000 to the harbor firm.", "Ann Lee paid ███ to the harbor firm."])
    == ["0:1 1:1 Ann Lee?", "1:1 0:1 $40,000?"]
}

test "a delivery alerts once to a damaged copy, whichever came first" (
  from: u8,
  count: u8,
  mark: Mark,
  scans: [Scan; 2],
  is_clear_first: Bool,
) {
  sentence =
    "The mayor gave Acme Dredging two harbor contracts without any public bidding this spring"
  words = sentence.words().list()
  start = Int(from) % words.size
  end = min(start + 1 + Int(count) % 9, words.size)
  (_, dark) = scans[0].of_words(words[..start] + [mark.text] + words[end..])
  (shown, whole) = scans[1].of_words(words)

  (first, second) = if is_clear_first { (whole, dark) } else { (dark, whole) }
  both = dump_of([first, second])
  alerts = brought_by_delivery(dump_of([first]), both)
  expect alerts.map(one => one.words.join("|")) == [shown[start..end].join(" ")]
  expect brought_by_delivery(both, dump_of([first, second, sentence])).is_empty()
}

test "a withheld message is revealed by just those that may be its copies" (
  mailbox: Mailbox,
  is_draft: Bool,
) {
  (dump, places) = filed(mailbox, opening_of(is_draft))
  pairs = possible_copies(mailbox, is_draft)
  alerts = body_alerts(find(dump))
  allowed =
    pairs.map(((dark, shown)) => "{places[dark]} {places[shown]} {mailbox[shown].body.text}")
  expect alerts.filter(alert => not allowed.has(alert)) == []
  for body in Body.all {
    is_shown = pairs.any(((_, shown)) => mailbox[shown].body == body)
    expect alerts.count(alert => alert.ends_with(body.text)) == Int(is_shown)
  }
}

test "each delivery of mail alerts to just the readings that it adds" (mailbox: Mailbox) {
  var before = Dump.new(), told = List<Text>()
  for document in filed(mailbox, "Bob,").0.documents {
    var after = copy before
    after.add_delivery([DeliveredFile { name: document.name, text: document.text }])
    told.extend(brought_by_delivery(before, after).map(one => copy one.gist))
    expect told.sorted() == find(after).map(one => copy one.gist).sorted()
    before = after
  }
}

test "a full sentence beside a blackout matches it at any time" {
  neighbor = each(
    "We will vote in June.",
    "Will we vote in June?",
    "We will vote in June!  \r",
    "He said “we vote\nin June.”",
    "(Will we vote in June?)",
    "The work goes to Acme Inc.",
    "- We will vote in June",
    "  * We will vote in June",
    "•We will vote in June",
    "- 5 of us vote in June",
  )
  text = letter_with(neighbor, each(true, false)).replace("\n", each("\n", "\n> "))
  texts = ["██", "Acme won"].map(words => text.replace("*\n", "{words}\n"))
  expect revealed_on(20, texts[0], texts[1]) == ["Acme won"]
}

test "a full sentence may share its paragraph or its line" {
  text = each("Hello. We will vote in June. *. Bye.", "Hello.\n\n*. • We will vote in June")
  expect revealed_on(20, text.replace("*", "██"), text.replace("*", "Acme won")) == ["Acme won"]
}

test "any other neighbor matches a blackout only at the same time" {
  neighbor = each(
    "We vote in June.",
    "We paid $40,000 today.",
    "- We vote in June",
    "We will vote in June",
    "We will vote as follows:",
    "Ann Roe, Director, Acme Inc.,",
    "-- \nAnn Roe, Director of Public Works",
    "-Ann Roe, Director of Public Works",
    "Ann Roe, Director of Public Works\n\n...",
  )
  text = letter_with(neighbor, each(true, false))
  (dark, shown) = (text.replace("*", "██"), text.replace("*", "Acme won"))
  expect revealed_on(20, dark, shown) == [] and revealed_on(8, dark, shown) == ["Acme won"]
}

test "a full sentence has to be directly beside the blackout" {
  text = "We will vote in June.\n\nBob,\n\n*\n\nBest,\n\nWe will meet in July."
  (dark, shown) = (text.replace("*", "██"), text.replace("*", "Acme won"))
  expect revealed_on(20, dark, shown) == [] and revealed_on(8, dark, shown) == ["Acme won"]
}

test "a full sentence that the copy hides doesn't match" {
  text = letter_with("We will all vote in June.", is_before: true)
  (dark, shown) = (text.replace("*", "██"), text.replace("*", "Acme won"))
  expect revealed_on(20, dark, shown.replace("all", "██")) == ["Acme won"]
  expect revealed_on(20, dark, shown.replace(each("We will all", "We will all vote in June"), "██"))
    == []
}

test "a full sentence in one copy of a blackout doesn't stand for another's" {
  texts = ["", "."].map(stop => sent_on(7, letter_with("We will vote in June{stop}", true)))
  shown = sent_on(20, letter_with("We will vote in June", true)).replace("*", "Acme won")
  expect found([texts[0].replace("*", "██"), texts[1].replace("*", "██"), shown])
    == ["1:6 2:6 Acme won"]
}

test "only a sentence that shows under five words is held to its time" {
  (dark, shown, words) = each(
    ("Ask ██ about the dock.", "Ask Roe about the dock.", 0),
    ("Ask ██'s aide about it.", "Ask Roe's aide about it.", 0),
    ("Ask ██ about the new dock.", "Ask Roe about the new dock.", 1),
  )
  text = letter_with("Bob,", is_before: true)
  expect revealed_on(20, text.replace("*", dark), text.replace("*", shown)).size == words
  expect revealed_on(7, text.replace("*", dark), text.replace("*", shown)).size == 1
}

test "a fill that runs into another message has the time of its first word" {
  dark = "Bob,\n\n██\n\n{signature}"
  older = sent_on(1, "Lunch\n\n{signature}")
  expect revealed_on(7, dark, "Bob,\n\nSee this.\n\n{older}").size == 1
  expect revealed_on(7, dark, "Bob,\n\n██\n\n{older}") == []
}

test "an alert cites the first pair that has one time, or else the first that may be copies" (
  mailbox: Mailbox,
  is_draft: Bool,
) {
  (dump, places) = filed(mailbox, opening_of(is_draft))
  all = possible_copies(mailbox, is_draft)
  best = Body.all.filter_map(body => {
    pairs = all.filter(((_, shown)) => mailbox[shown].body == body)
    timed = pairs.filter(((dark, shown)) => mailbox[dark].has_time_of(mailbox[shown]))
    copy (try (timed.first() else pairs.first()))
  })

  expect body_alerts(find(dump)) == best.sorted()
    .map(((dark, shown)) => "{places[dark]} {places[shown]} {mailbox[shown].body.text}")
}

test "a longer sentence is cited in the message that has its copy's time" {
  expect found([sent_on(1, hidden), sent_on(7, hidden), clear, sent_on(7, clear)])
    == ["1:5 3:5 Acme Dredging"]
  expect found([sent_on(1, hidden), sent_on(7, hidden), sent_on(20, clear)])
    == ["0:5 2:5 Acme Dredging"]

  // Here the first blackout has the same neighbors as the copy, and the second has its time.
  alone = hidden.replace("dock", "club")
  expect found([hidden, sent_on(7, alone), sent_on(7, clear)]) == ["1:5 2:5 Acme Dredging?"]
}

test "a better pair for a reading doesn't alert again" {
  (dark, shown) = (sent_on(7, hidden), sent_on(7, clear))
  expect brought_by_delivery(dump_of([hidden, shown]), dump_of([hidden, shown, dark])).is_empty()
  expect brought_by_delivery(dump_of([dark, clear]), dump_of([dark, clear, shown])).is_empty()
}

test "messages of different times never reveal one another, however they're filed" (
  letters: Letters,
) {
  var files = Files {}
  for at, letter in letters {
    text = "{letter.greeting.text}{letter.body.text}\n\n{letter.closing.text}\n\n"
    files.add(sent_on(2 * at + 1, text), letter.is_new_file)
  }

  expect find(files.dump()) == []
}

test "a withheld text that quotes an older message is revealed whole" {
  letter = "Bob,\n\n*\n\n{signature}"
  body = "See this.\n\nOn May 1, 2019 1:17 PM Cy wrote:\n> Bob,\n>\n> Acme won"
  (dark, shown) = (letter.replace("*", "██"), letter.replace("*", body))
  expect found([sent_on(7, dark), sent_on(7, shown)])
    == ["0:6 1:6-11 See this. On May 1, 2019 1:17 PM Cy wrote: Bob, Acme won"]

  // Where the shorter reading counts, it's the only one. With no time, the longer is never taken.
  expect found([dark, sent_on(7, shown)]) == ["0:3 1:11 Acme won"]
  expect found([sent_on(1, dark), sent_on(7, shown)]) == ["0:6 1:11 Acme won"]
  expect found([sent_on(7, dark), shown]) == []
}

test "a withheld message isn't read on into the older one that it quotes" {
  dark = sent_on(7, "Bob,\n\n██\n\n{signature}")
  older = sent_on(1, "Bob,\n\nLunch\n\n{signature}")
  expect found([dark, sent_on(7, "Bob,\n\n██\n\n-----Original Message-----\n{older}")]) == []
}

test "a sender that's hidden atop a message or in its quote is revealed by the other" {
  header = "From: *\nSent: May 7, 2019 1:17 PM\nSubject: Who won? Not us"
  quote = "Too late\n{header}\nWe lost.".replace("\n", each("\n", "\n> "))
  expect found([header.replace("*", "(b)(6)"), quote.replace("*", "Ann Roe")])
    == ["0:1-3 1:2 Ann Roe?"]
  expect found([quote.replace("*", "(b)(6)"), header.replace("*", "Ann Roe")])
    == ["0:2-4 1:1 Ann Roe?"]
}

test "times are one for alerts just if they're one for repeats" (
  withheld: Withheld,
  time: Time,
  forms: [TimeForm; 3],
) {
  (own, quoted) = (withheld.text.replace("*", "██"), withheld.text.replace("*", "Cy Doe"))
  darks = [forms[0], forms[1]].map(form => own.replace("@", time.line(form)))
  for other in Time.all {
    line = other.line(forms[2])
    (all, _) = passages.of_texts([darks[0], own.replace("@", line)], [])
    shown = "\n{quoted.replace("@", line)}".replace("\n", "\n> ")
    words = find(dump_of([darks[0], darks[1], shown])).map(one => one.words.join("|"))
    wordings = all.map(text => text.map(passage => passage.wording))
    expect (wordings[0] == wordings[1]) == (time == other)
    expect words == List.filled(Int(time == other), "Cy Doe")
  }
}

test "a time that's misread or hidden still matches its own form, and alerts once" {
  header = "From: *\nSent: Tuesday, May 07, 2019 1:17 PM"
  (dark, shown) = (header.replace("*", "██"), header.replace("*", "Ann"))
  expect found([dark.replace("Tuesday", "Tucsday"), dark, shown]) == ["1:1-2 2:1 Ann?"]
  expect found([dark, shown.replace("Tuesday", "Tucsday")]) == ["0:1-2 1:1 Ann?"]
  expect found([dark.replace("07", "██"), shown]) == ["0:1-2 1:1-2 Ann|07?"]
}

test "a time may be inside a blackout's label" {
  dark = "From: [redacted\nSent:5/7/2019 1:17 PM\n ]{each("", "\nTo: Bob Lee and Cy Doe")}"
  expect found([dark, dark]) == []
}

test "text that follows a long subject with no blank line is still revealed" {
  text = "We met at the dock, and talked there for an hour or\nso. The money went to * on Friday."
  expect found([
    "From: Ann\n{long_subject}\n{text.replace("*", "██")}",
    "The money went to Acme on Friday.",
  ]) == ["0:4 1:1 Acme?"]
}

test "a quoted header that has lost the quote marks of a wrapped line is still revealed" {
  expect found([
    "From: ██\n{long_subject} Lane\nTo: Bob",
    "> From: Ann\n> {long_subject}\nLane\n> To: Bob",
  ]) == ["0:1-3 1:1 Ann?"]
}
