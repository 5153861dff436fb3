// Withheld messages in drawn mailboxes, compared with trying every pair of messages.
import /src/dump { DeliveredFile, Dump }
import /src/reveals { Reveal, brought_by_delivery, find }
import ../sample_mail { sent_on, signed_letter }
import ./helpers { Files, summary }

// How a message's time is written, and what's before each line of its text. # is the day of May,
// and * the minute.
table Heading | text: Str                                         | margin: Str | has_time: Bool {
  printed     | "From: Ann\nSent: May #, 2019 1:* PM\nTo: Bob\n"  | ""          | true
  raw         | "Date: # May 2019 17:*:45 +0000\nFrom: Ann\n"     | ""          | true
  forwarded   | "> From: Ann\n> Sent: 5/#/2019 10:* AM\n>"        | "> "        | true
  quoted      | "On May #, 2019, at 1:* PM, Ann\nRoe wrote:"      | "> "        | true
  dark_time   | "From: Ann\nSent: May ██, 2019 1:* PM\nTo: Bob\n" | ""          | false
  other_form  | "On 2019-05-0# 13:*, Ann wrote:"                  | "> "        | false
}

table Body | text: Str {
  withheld | "(b)(5)"
  bids     | "Acme was told the other bids"
  water    | "The lead level is twice the limit"
  lunch    | "Lunch is at noon on Friday"
}

type Day = Int where 1 <= it <= 4
type MinutesAfter57 = Int where 0 <= it <= 5
data Mail { heading: Heading, day: Day, minute: MinutesAfter57, body: Body, is_new_file: Bool }
type Mailbox = List<Mail> where it.size <= 10

// `opening` is the paragraph before the body.
fn Mail.text(self, opening: Str) -> Text {
  minute = ((57 + @minute) % 60).zero_pad(2)
  lines = signed_letter(opening, @body.text).lines()
  @heading.text.replace("#", "{@day}").replace("*", minute)
    + lines.map(line => "\n{@heading.margin}{line}").join("")
}

fn Mail.has_time_of(self, other: Mail) -> Bool {
  @heading.has_time
    and other.heading.has_time
    and (@day - other.day).abs() <= 1
    and (@minute - other.minute).abs() <= 1
}

// Returns the files, and where each message has its body, as "DOCUMENT:LINE".
fn filed(mailbox: [Mail], opening: Str) -> (Dump, List<Text>) {
  var files = Files {}, places = List<Text>()
  for mail in mailbox {
    files.add("{mail.text(opening)}\n\n", mail.is_new_file)
    document = files.texts.size - 1
    places.push("{document}:{files.texts[document].lines().size - 5}")
  }

  (files.dump(), places)
}

// The positions of each withheld message and each clear one that may be a copy of it.
fn possible_copies(mailbox: [Mail], is_draft: Bool) -> List<(Size, Size)> {
  var pairs = List<(Size, Size)>()
  for dark_at, dark in mailbox {
    for shown_at, shown in mailbox {
      if dark.body is not :withheld or shown.body is :withheld { continue }
      is_untimed = not (dark.heading.has_time and shown.heading.has_time)
      if is_draft or is_untimed or dark.has_time_of(shown) { pairs.push((dark_at, shown_at)) }
    }
  }

  pairs
}

const draft_opening = "The council will vote in June."

fn opening_of(is_draft: Bool) -> Str {
  if is_draft { draft_opening } else { "Bob," }
}

// Those for the messages' bodies, as `found` gives them. A heading may have a blackout too.
fn body_alerts(alerts: [Reveal]) -> List<Text> {
  alerts
    .filter(one => Body.all.any(body => one.words.any(words => words.contains(body.text))))
    .map(one => summary(one))
}

table Greeting | text: Str {
  bob          | "Bob,\n\n"
  cy           | "Dear Cy Doe,\n\n"
  dark         | "██,\n\n"
  omitted      | ""
}

table Closing | text: Str {
  full        | "Thanks,\nAnn Roe\nDepartment of Public Works"
  spaced      | "Thanks.\n\nAnn Roe\n\nDepartment of Public Works"
  with_rule   | "Thanks,\nAnn Roe\nDepartment of Public Works\n\n-----Original Message-----"
  brief       | "Ann"
}

data Letter { greeting: Greeting, body: Body, closing: Closing, is_new_file: Bool }
type Letters = List<Letter> where it.size <= 8

test "a withheld message is revealed by just those that may be its copies" (
  mailbox: Mailbox,
  is_draft: Bool,
) {
  (dump, places) = filed(mailbox, opening_of(is_draft))
  pairs = possible_copies(mailbox, is_draft)
  alerts = body_alerts(find(dump))
  allowed =
    pairs.map(((dark, shown)) => "{places[dark]} {places[shown]} {mailbox[shown].body.text}")
  expect alerts.filter(alert => not allowed.has(alert)) == []
  for body in Body.all {
    is_shown = pairs.any(((_, shown)) => mailbox[shown].body == body)
    expect alerts.count(alert => alert.ends_with(body.text)) == Int(is_shown)
  }
}

test "each delivery of mail alerts to just the readings that it adds" (mailbox: Mailbox) {
  var before = Dump.new(), told = List<Text>()
  for document in filed(mailbox, "Bob,").0.documents {
    var after = copy before
    after.add_delivery([DeliveredFile { name: document.name, text: document.text }])
    told.extend(brought_by_delivery(before, after).map(one => copy one.gist))
    expect told.sorted() == find(after).map(one => copy one.gist).sorted()
    before = after
  }
}

test "an alert cites the first pair that has one time, or else the first that may be copies" (
  mailbox: Mailbox,
  is_draft: Bool,
) {
  (dump, places) = filed(mailbox, opening_of(is_draft))
  all = possible_copies(mailbox, is_draft)
  best = Body.all.filter_map(body => {
    pairs = all.filter(((_, shown)) => mailbox[shown].body == body)
    timed = pairs.filter(((dark, shown)) => mailbox[dark].has_time_of(mailbox[shown]))
    copy (try (timed.first() else pairs.first()))
  })

  expect body_alerts(find(dump)) == best.sorted()
    .map(((dark, shown)) => "{places[dark]} {places[shown]} {mailbox[shown].body.text}")
}

test "messages of different times never reveal one another, however they're filed" (
  letters: Letters,
) {
  var files = Files {}
  for at, letter in letters {
    text = "{letter.greeting.text}{letter.body.text}\n\n{letter.closing.text}\n\n"
    files.add(sent_on(2 * at + 1, text), letter.is_new_file)
  }

  expect find(files.dump()) == []
}
