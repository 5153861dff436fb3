fn split(texts: [Str]) -> List<List<Passage>> { of_texts(texts, ["CITY-#"]).0 }

// For each passage of `later`, whether it repeats one of `earlier`.
fn repeats(earlier: Str, later: Str) -> List<Bool> {
  both = split([earlier, later])
  both[1].map(passage => both[0].any(other => other.wording == passage.wording))
}

test "a passage knows its lines" {
  passages =
    split(["\nThe city will pay\nthem. The work is\nbad-\nly done.\n\nThanks,\n\nAnn\n"])[0]
  expect passages.map(passage => (passage.lines.first, passage.lines.last, passage.word_count))
    == [(2, 3, 5), (3, 5, 5), (7, 9, 2)]
}

test "a repeat is recognized despite quotes, wrapping and scanning errors" {
  original = "The committee will not approve the well-known contract for $1,500."
  expect repeats(
    original,
    each(
      "> > The committee will\n> > not approve the well-\n> > known con-\n> > tract for $1,500.",
      "“The committee will not approve the well-known contract for $1,500.”",
      "Tbe cornmittee wi11 n0t appr0ve tlie wcll-known contraet for $1,500",
      "The com mittee, will not approvethe well-known' contract for $1,500.",
    ),
  ) == [true]
}

test "a passage that crosses pages repeats its unbroken copy, and has the lines between" {
  (unbroken, paged) = each(
    ("The contract went to the mayor's cousin.", "The contract went to the mayor's~cousin."),
    ("The contract went to his cousin.", "> The con-~> tract went to his cousin."),
    (
      "The paving contract for the harbor road was given to Acme.",
      "The paving contract for the harbor road was given to~Acme.",
    ),
    ("From: Ann Roe\nTo: Bob Lee", "From: Ann Roe~To: Bob Lee"),
  )
  both = split([unbroken, paged.replace("~", "\n\nCITY-000059\n\u{c}\n") + "\nCITY-000060"])
  expect both[1] == [Passage { ..both[0][0], lines: Lines { first: 1, last: 5 } }]
}

test "the lines that begin a message are one passage, whatever is in them or around them" {
  heading = each(
    "From: Ann",
    "From: Ann Roe.\nSent: May 7, 2019 1:17 PM\nSubject: Who won? Acme did. Call me at home!",
    "On Monday wrote:",
    "On May 7, 2019, at 1:17 PM. Ann Roe <\nann@city.example> wrote:",
  )
  (before, after) = (each("Thanks", "It is too late for that"), each("Yes", "and so we paid them"))
  quoted = "{before}\n{heading}{each("\n", "\n\n")}{after}".replace("\n", each("\n", "\n> "))
  expect repeats(heading, quoted) == [false, true, false]
}

test "in a heading, a stop after a negation is a pause, unless it ends the heading" {
  heading = "From: Ann\nSubject: *"
  (left, right, are_repeats) = each(
    ("No. Charges were filed", "No charges were filed", false),
    ("“Never!” was said", "Never was said", false),
    ("Bid No. 5", "Bid no 5", true),
    ("I said no.", "I said no", true),
  )
  expect repeats(heading.replace("*", left), heading.replace("*", right)) == [are_repeats]
}

// A header block and a greeting.
fn mail(time_lines: Str) -> Text {
  "From: Ann Roe\n{time_lines}\nTo: Bob Lee\nSubject: Bid 5\n\nBob,"
}

const short_mail = mail("Sent: Tue 5/7/2019 1:17 PM")
const long_mail = mail("Sent: Tuesday, May 07, 2019 1:17 PM")

test "a header and its greeting are repeats, however their time is written" {
  field = each("Sent: ", "DATE:", "*Date:* ", "5ent: ")
  weekday = each("", "Tuesday, ", "Fri ")
  form = each(
    "May 7, 2019 1:17* PM",
    "May 07, 2019, at 1:17*\u{202f}pm",
    "05/07/2019 01:17* PM",
    "7 May 2019 13:17*",
  )
  seconds = each("", ":45")
  other = "\n" + mail(field + weekday + form.replace("*", seconds))
  expect repeats(
    short_mail.replace(":17", ":17{seconds}"),
    other.replace("\n", each("\n", "\r\n> ")),
  ) == [true, true]
}

test "headers that have one zone are repeats, wherever their time stands" {
  zone = each(
    "EDT",
    "E5T",
    "Z",
    "-0400",
    "+05:30",
    "+0000 (UTC)",
    "-0400(EDT)",
    "GMT+2",
    "GMT -5",
    "Eastern Daylight Time",
    "Eastem Standard Time (GMT-05:00)",
    "-0400 (Eastern Daylight Time)",
    "W. Europe Standard Time",
    "AUS Central Standard Time",
    "(UTC-05:00) Eastern Time (US & Canada)",
    "(UTC+00:00) Dublin, Edinburgh, Lisbon, London",
  )
  zoned = short_mail.replace("PM", "PM {zone}")
  moved = "Date: 7 May 2019 13:17  {zone}\n" + mail("*").replace("*\n", "")
  expect repeats(zoned, each(long_mail.replace("PM", "PM {zone}"), moved)) == [true, true]
  expect repeats(zoned, long_mail) == [false, false]
}

test "nothing else that follows a header's time is lost with its zone" {
  remarks: List<Text> = [
    "", "SENT", "NOT SENT", "NO", "Never", "Two", "Twenty-one", "II", "DRAFT", "VOID", "5", "(2)",
    "500", "-500", "-1500", "-5,000", "-6,000", "$5", "B1", "CITY-000059", "P.M.", "(AM)",
    "Subject: Bids", "Subject: Tests", "I will pay",
  ]
  tail = each("@", "EDT @", "@ -0400", "@ Eastern Time", "Eastern Time @", "(UTC-07:00) Arizona @")
  expect are_all_different(mail("Date: 7 May 2019 1:17 {tail}"), remarks)
}

test "a time that has a remark after it may be written another way too" {
  expect repeats(short_mail.replace("PM", "PM NOT SENT"), long_mail.replace("PM", "PM NOT SENT"))
    == [true, true]
}

test "any text can follow a header's time" (tail: Text, has_zone: Bool) {
  text = mail("Date: 7 May 2019 13:17 {if has_zone { "(UTC) -" } else { "" }}{tail}")
  expect repeats(text, text).all(is_repeat => is_repeat)
}

test "a header with another time, or other lines, isn't a repeat" {
  (part, changed) = each(
    ("07", "08"),
    ("May", "March"),
    ("2019", "2018"),
    ("1:17", "2:17"),
    ("1:17", "1:18"),
    ("PM", "AM"),
    ("Bid 5", "Bid 6"),
    ("Bid 5", "Not bid 5"),
    ("Ann Roe", "████"),
    ("To:", "Cc:"),
    ("To: Bob Lee\nSubject: Bid 5", "Subject: Bid 5\nTo: Bob Lee"),
    ("PM", "PM\n  Call me"),
  )
  expect repeats(short_mail, long_mail.replace(part, changed)) == [false, false]
}

test "a header's time may stand anywhere in its block, whatever ends the line before it" {
  subject = each("Bids", "I said no.", "“Never!”", "Who won?", "Bids\n  and more")
  var lines: List<Text> = ["From: Ann <ann@city>", "To: Bob -", "Subject: {subject}"]
  first = "Sent: 5/7/2019 1:17 PM\n{lines.join("\n")}"
  lines.insert(each(0..=3), "{each("Date", "5ent")}: 7 May 2019 13:17")
  expect repeats(first, lines.join(each("\n", "\n\nCITY-000059\n\u{c}"))) == [true]
}

test "a heading with two times, with none or with On … wrote: is compared word for word" {
  (left, right) = each(
    (mail("Sent: 5/7/2019 1:17 PM\nDate: 5/7/2019 1:17 PM"), short_mail),
    (mail("Sent: 5/7/2019 1:17 PM\nDate: today"), mail("Sent: 7 May 2019 13:17\nDate: today")),
    (mail("Sent: today\nDate: 5/7/2019 1:17 PM"), mail("Sent: today\nDate: 7 May 2019 13:17")),
    (mail("Sent: 5/7/19 1:17 PM"), mail("Date: 5/7/19 1:17 PM")),
    (mail("Sent: 5/7/2019 1:17 PM ███"), short_mail),
    (short_mail.replace("Sent: Tue 5/7/2019 1:17 PM\n", ""), short_mail),
    (short_mail.replace("From", "Cc"), long_mail.replace("From", "Cc")),
    ("On 5/7/2019 1:17 PM Ann wrote:\nBob,", "On 7 May 2019 13:17 Ann wrote:\nBob,"),
  )
  expect repeats(left, right) == [false, false]
  expect repeats(left, left.replace("Ann", "Anu")) == [true, true]
}

// The orders in which three texts can be delivered.
const orders = [[0, 1, 2], [0, 2, 1], [1, 0, 2], [1, 2, 0], [2, 0, 1], [2, 1, 0]]

test "a header whose time can't be read repeats its clean copy, and all that this repeats" {
  (right, wrong) = each(
    ("Tuesday", "Tucsday"),
    ("May", "rnay"),
    ("PM", "Prn"),
    ("Sent:", " Sent;"),
    ("2019 ", "2019\n  "),
    ("Roe\n", "Roe "),
  )
  texts = [short_mail, long_mail, long_mail.replace(right, wrong)]
  all = split(each(orders).map(at => texts[at][..]))
  expect all.map(own => own.map(passage => passage.wording)) == [[0, 1], [0, 1], [0, 1]]
}

test "a header whose zone is wrapped or misread repeats its clean copy, and all that this repeats" {
  (right, wrong) = each(
    (" Canada", "\nCanada"),
    (" (UTC", "\n (UTC"),
    ("Eastern", "Eastcrn"),
    ("Eastern", "East ern"),
  )
  zone = "PM (UTC-05:00) Eastern Time (US & Canada)"
  zoned = long_mail.replace("PM", zone)
  texts = [short_mail.replace("PM", zone), zoned, zoned.replace(right, wrong)]
  all = split(each(orders).map(at => texts[at][..]))
  expect all.map(own => own.map(passage => passage.wording)) == [[0, 1], [0, 1], [0, 1]]
}

test "no two zones or seconds are folded together, even beside a header that has none" {
  zones = """
    Z UTC GMT EST EDT CST CDT MST MDT PST PDT AKST HST AST NST BST IST CET CEST EET ECT EEST JST
    AWST ACST ACDT AEST AEDT -0400 -0700 +0400 -0430 +05:30 +05:45 GMT+2 GMT+3 GMT-2 -0400(AST)
    """.words()
      .map(zone => " {zone}")
    + [" Eastern Standard Time", " Eastern Daylight Time"]
  seconds = List.filled_by(60, second => ":{second.zero_pad(2)}")
  expect are_all_different(mail("Date: 7 May 2019 13:17@"), zones + seconds + [""])
}

// A number can end a header's other lines, or be its offset. Wrapped, it could be taken for either.
table Figure | text: Str {
  omitted    | ""
  four       | " -4"
  seven      | " -7"
}

type TimeLine = Int where 0 <= it <= 2
data Layout { time_line: TimeLine, is_raw: Bool, wraps_zone: Bool }

fn Layout.header(self, sender: Figure, zone: Figure, subject: Figure) -> Text {
  var lines: List<Text> = ["From: Desk{sender.text}", "Subject: Balance{subject.text}"]
  time = if @is_raw { "Date: 7 May 2019 13:17" } else { "Sent: 5/7/2019 1:17 PM" }
  wrap = if @wraps_zone and zone is not :omitted { "\n" } else { "" }
  lines.insert(@time_line, "{time}{wrap}{zone.text}")
  lines.join("\n")
}

test "headers whose numbers differ stay apart, whatever else is in the dump" (
  layouts: [Layout; 6],
) {
  figures = Figure.all.flat_map(sender => {
    Figure.all.flat_map(zone => Figure.all.map(subject => (sender, zone, subject)))
  })

  headers = layouts.flat_map(layout => figures.map(own => (layout, own)))
  texts = headers.map(((layout, own)) => layout.header(own.0, own.1, own.2))
  all = split(texts.map(text => text[..]))
  var by_wording = Map<Size, (Figure, Figure, Figure)>()
  for at, (layout, own) in headers {
    if not layout.wraps_zone {
      expect by_wording.get_or_insert(all[at][0].wording, own) == own
    }
  }

  expect by_wording.size == figures.size or layouts.all(layout => layout.wraps_zone)
}

test "a short passage between two headers is a repeat if both of them are" {
  thread = "{short_mail}\n\n{short_mail}"
  expect repeats(thread, "{long_mail}\n\n{long_mail}") == [true, true, true, true]
  expect repeats(thread, "{long_mail}\n\n{long_mail.replace("PM", "AM")}")
    == [true, false, false, false]
}

test "passages that differ in a number or a negation aren't repeats" {
  (left, right) = each(
    ("$1,500", "$1,600"),
    ("1,500", "1.500"),
    ("1 500", "1500"),
    ("15", "1.5"),
    (".5", "5"),
    ("-5", "5"),
    ("−5", "5"),
    ("- 5", "5"),
    ("(5)", "5"),
    ("-$ 5", "$ 5"),
    ("( $ 5 )", "$ 5"),
    ("-(5)", "(5)"),
    ("$5", "€5"),
    ("5%", "5"),
    ("5'", "5\""),
    ("<5", ">5"),
    ("> 5", "5"),
    ("> -5", "-5"),
    (">= 5", "= 5"),
    ("x <> y", "x < y"),
    ("10^-5", "10-5"),
    ("2 ^ 3", "2 * 3"),
    ("-US$5", "US$5"),
    ("(USD 5)", "USD 5"),
    ("> five", "five"),
    (">~5", "~5"),
    ("-$(5)", "$(5)"),
    ("-**5**", "**5**"),
    ("-\u{200e}5", "5"),
    ("5''", "5'"),
    ("5’’", "5’"),
    ("٥-", "٥"),
    ("[<5 pages withheld]", "[>5 pages withheld]"),
    ("[pages 1 2 withheld]", "[pages 12 withheld]"),
    ("5-10", "5/10"),
    ("1 and 2", "2 and 1"),
    ("100", "1OO"),
    ("two million", "two billion"),
    ("twenty-one", "twenty-two"),
    ("Phase II", "Phase III"),
    ("Phase I-II", "Phase III"),
    ("Titles II–V", "Titles II, V"),
    ("(i), (v)", "(iv)"),
    ("5 mW", "5 MW"),
    ("5 Mbps", "5 MBps"),
    ("not", ""),
    ("not", "now"),
    ("not not", "not"),
    ("did", "didn't"),
    ("ever", "never"),
    ("not able", "notable"),
    ("now here", "nowhere"),
    ("a typical", "atypical"),
    ("in action", "inaction"),
    ("use less", "useless"),
    ("lawful", "unlawful"),
    ("UN approved", "unapproved"),
    ("UN-approved", "unapproved"),
    ("no, money", "no money"),
    ("no — money", "no money"),
    ("“no”, money", "“no money”"),
    ("not A but B", "A but not B"),
    ("x != y", "x = y"),
    ("☑", "☐"),
  )

  expect repeats("The report says {left} in the end.", "The report says {right} in the end.")
    == [false]
}

test "a sum that moves to another column isn't a repeat" {
  expect repeats("Acme,500,", "Acme,,500") == [false]
  expect repeats(
    "Acme Paving,road repair,,500\n\nZenith Labs\twater tests\t\t900\tpaid\n\n\t\t40 trucks were sent to the depot.",
    "Acme Paving,road repair,500,\n\nZenith Labs\twater tests\t900\t\tpaid\n\n40 trucks were sent to the depot.",
  ) == [false, false, true]
}

test "a short answer that's a negation doesn't run into the next sentence" {
  expect repeats("No charges filed.", "No. Charges filed.") == [false]
}

test "any pause after a negation counts, in a passage of any length" {
  negation = each("No", "Never", "It wasn't", "“No”")
  rest = each("charges filed.", "charges were filed on that day.")
  pause = each(",", ";", ":", "-", "--", "–", "—", "…", "...", ".", "!", "\n\n")
  paused = "{negation}{each("", " ", "\n")}{pause} {rest}"
  expect repeats(paused, "{negation} {rest}") == [false]
  expect repeats(paused, "> {paused.replace("\n", "\n> ")}").all(is_repeat => is_repeat)
}

test "feet and inches count inside a quotation, and its marks don't" {
  (left, right) =
    each((`"a 5' gap"`, `"a 5 gap"`), (`“a 5' gap”`, `“a 5" gap”`), (`'a 5" gap'`, "a 5 gap"))
  expect repeats("It says {left} in the end.", "It says {right} in the end.") == [false]

  amount = each("5", "-5", ".5", "$5", "−€5")
  expect repeats("It says {amount} in the end.", "It says “{amount}” in the end.") == [true]
}

fn are_all_different(frame: Str, figures: [Text]) -> Bool {
  passages = split(figures.map(figure => frame.replace("@", figure)).map(text => text[..]))
  Set.of(passages.map(own => own.map(passage => passage.wording))).size == figures.size
}

const frames: List<Text> = ["The report says @ in the end.", "It has [@ pages withheld] in it."]

test "a sign counts, whatever is written around its amount" {
  amount = each("5", ".5", "$5", "$(5)", "USD 5", "٥")
  dressed = each("@", " @", "“@”", "**@**", "_@_", "\u{200e}@", "\u{200b}@").replace("@", amount)
  figures = ["", "-", "<", ">", "~", ">~", "<~", ">-"].map(sign => "{sign}{dressed}")
  expect are_all_different(each(frames), figures)
}

test "each column that an amount can be in is different, and has as many words" {
  separator = each(",", "\t")
  before = each("road repair", "in 2019", "to ████", "or not", "50%")
  amount =
    each("500", ".5", "-500", "+5", "(500)", "-(5)", "<5", "$5", "USD 5", "$██", `"1,500"`, "٥")
  rows = List.filled_by(4, at => "{separator.repeat(at + 1)}{amount}{separator.repeat(3 - at)}")
  frame = "Acme Paving did {before}@{separator}paid"
  expect are_all_different(frame, rows)

  counts = rows[1..].map(row => split([frame.replace("@", row)])[0][0].word_count)
  expect counts == List.filled(3, split([frame.replace("@", " {amount} ")])[0][0].word_count)
}

test "separators don't count at the start of a line, or before a word" {
  row = "Acme Paving paid for\n40 trucks,and then,five more"
  (plain, other) =
    each(("\n", "\n\t\t"), ("\n", "\n\t\t\t "), (",", ",,"), (",", "\t\t"), (" ", "\t"))
  margin = each("", "> ")
  expect repeats(row, margin + row.replace(plain, other).replace("\n", "\n{margin}")) == [true]
}

test "a comparison counts before a number that's spelled out" {
  number = each("five", "Twenty-five", "half", "rnillion", "“ten”", "III")
  expect are_all_different(each(frames), ["", "< ", "> ", "~"].map(sign => "{sign}{number}"))
}

test "a sign counts after any digit, and never after a letter" {
  digit = each("5", "½", "²", "٥", "５")
  figures = ["", "-", "'", "''", "\"", "{digit}", " {digit}"].map(sign => "{digit}{sign}")
  expect are_all_different(each(frames), figures)

  for code in 0xe0..0xf7 {
    name = "Mir{Char(u8(code))}"
    expect repeats("We met {name} at the dock.", "We met {name}’—at the dock.") == [true]
  }
}

test "a number, a list of two and a range are all different" {
  numbers = each(
    "I II III IV V VI IX X XI XX",
    "i ii iii iv v vi ix x xi xx",
    "one two five ten twenty",
    "1 2 5 11 12 15",
  )
    .words()
    .map(number => copy number)
  dash = each("-", "–")
  pairs =
    numbers.flat_map(first => numbers.flat_map(last => ["{first}, {last}", "{first}{dash}{last}"]))
  expect are_all_different(frames[0], numbers + pairs)
}

test "no two units are taken for each other" {
  metric =
    "W Wh V J Hz Pa L g m".words().list().flat_map(unit => ["5 m{unit}", "5 k{unit}", "5 M{unit}"])
  digital = "k M G T".words()
    .list()
    .flat_map(prefix => "b B bps Bps".words().map(unit => "5 {prefix}{unit}"))
  expect are_all_different(frames[0], metric + digital + ["5 mcg", "5 meg", "5 ppb", "5 pph"])
}

test "blackouts repeat each other, but not the words that they hide" {
  hidden = "The money went to ████ on Friday."
  expect repeats(hidden, hidden.replace("████", each("██\n██", "[Redacted]", "XXXXX"))) == [true]
  expect repeats(hidden, hidden.replace("████", each("Acme", "", "[not redacted]"))) == [false]
  expect repeats(hidden.replace("████", "(b)(5)"), hidden.replace("████", "(b)(6)")) == [false]

  both = hidden.replace("████", "(b)(6), (7)(C)")
  expect repeats(both, both.replace(", ", each("", "; ")).replace("b", each("b", "B"))) == [true]
  expect repeats(both, both.replace("C", "D")) == [false]
}

test "a short answer is a repeat only between the same sentences" {
  asked = "May we sign the contract?\n\nYes.\n\nIs the mayor coming too?"
  expect repeats(asked, "> {asked.replace("\n", "\n> ")}") == [true, true, true]
  expect repeats(asked, "May we shred the files?\n\nYes.\n\nIs the mayor coming too?")
    == [false, false, true]
  expect repeats("Ann?\n\nYes.\n\nBob?\n\nNo.", "Ann?\n\nNo.\n\nBob?\n\nYes.") == [false]
}

// Whether a passage is new where it follows another sentence than before.
fn is_tied_to_question(passage: Str) -> Bool {
  repeats("Did you draw it?\n{passage}", "Did you fire it?\n{passage}") == [false, false]
}

test is_tied_to_question {
  "A.Yes, I did so."         => true
  "**A:** Yes, I did."       => true
  "0012. A. Yes, I did."     => true
  "(12) A. Yes, I did."      => true
  "A man fired it."          => false
  "Ann: Yes, I did."         => false
  "Plan A: we both did."     => false
  "10:30 A.M. We both left." => false
}

test "an answer isn't paired with a heading" {
  heading = each("From: Ann\nSubject: Why?", "On Monday Ann wrote:")
  earlier = "{heading}\n\nA. Yes, I did."
  expect repeats(earlier, earlier.replace("Yes", "Well")) == [true, false]
  expect repeats(earlier, earlier.replace("Ann", "Bob")) == [false, true]
}

test "a short answer still needs the passage after it, and brings its question back" {
  earlier = "Q. Did you fire it?\nA. Yes.\nQ. Did you see him?"
  expect repeats(earlier, earlier.replace("\n", "\n\n> ")) == [true, true, true]
  expect repeats(earlier, earlier.replace("him", "her")) == [false, false, false]
}

test "one exchange may give the same answer to two questions" {
  own = split(["Q. Did you fire it?\nA. Yes, I did.\nA. Yes, I did."])[0]
  expect own.map(passage => passage.wording) == [0, 1, 2]
}

table Question | text: Str {
  draw         | "Did you draw your weapon?"
  fire         | "Did you fire your weapon?"
}

table Answer | text: Str {
  admits     | "Yes, I did."
  denies     | "No, I did not do so."
}

// What begins a line of an interview. The * is Q or A.
table Label        | text: Str {
  stop             | "*. "
  colon            | "*:\t"
  quoted           | "> *. "
  numbered         | "12   *. "
  page_and_line    | "4:12 *: "
  after_empty_line | "11\n12 *. "
}

type Interview = List<(Question, Answer)> where it.size <= 5

fn Label.of_interview(self, interview: Interview) -> Text {
  (asks, says) = (@text.replace("*", "Q"), @text.replace("*", "A"))
  interview.map(((question, answer)) => "{asks}{question.text}\n{says}{answer.text}\n").join("")
}

test "a question and its answer are repeats just if they've been together before" (
  earlier: Interview,
  later: Interview,
  label: Label,
) {
  expect repeats(label.of_interview(earlier), label.of_interview(later))
    == later.flat_map(pair => List.filled(2, earlier.has(pair)))
}

table Turn       | text: Str {
  question       | "Q. Did you fire your weapon?"
  other_question | "Q. Did you draw your weapon?"
  short_question | "Q. Why?"
  answer         | "A. Yes, I did."
  short_answer   | "A. Yes."
  remark         | "The witness left the room."
}

type Turns = List<Turn> where 1 <= it.size <= 7

test "whatever changes in an interview, neither a question nor its answer is shown alone" (
  turns: Turns,
  place: u8,
  changed: Turn,
) {
  var earlier = copy turns
  earlier[Int(place) % turns.size] = changed
  texts = [earlier, turns].map(own => own.map(turn => turn.text).join("\n"))
  are_repeats = repeats(texts[0], texts[1])
  for at, passage in split([texts[1]])[0] {
    if at > 0 and turns[passage.lines.first - 1] is :answer | :short_answer {
      expect are_repeats[at] == are_repeats[at - 1]
    }
  }
}

table Word | text: Str {
  the      | "the"
  council  | "council"
  paid     | "paid."
  price    | "$1,500"
  range    | "5 - 10"
  negation | "not"
  title    | "Mr."
  question | "why?"
  dash     | "--"
}

test "wrapping and quoting never change a paragraph's passages" (words: List<(Word, Bool)>) {
  plain = words.map(((word, _)) => word.text).join(" ")
  quoted = words.map(((word, wraps)) => word.text + if wraps { "\r\n> > " } else { "  " }).join("")
  both = split([plain, ">> {quoted}"])
  expect both[0].map(passage => passage.wording) == both[1].map(passage => passage.wording)
}

test "two different numbers are never folded together" (left: i32, right: i32, cents: u8) {
  expect repeats("We paid {left}.{cents} for it.", "We paid {right}.{cents} for it.")
    == [left == right]
}

// The rest puts each of many numbers and negations in one place of a drawn sentence, and damages
// two copies of it in different ways. The copies have to repeat each other, and nothing else.
const signs: List<Text> = ["", "-", "−", "+", "(", "<", "~", ">", ">=", "=", ">-", "~-"]
const currencies: List<Text> = ["", "$", "€", "US$"]
const amounts: List<Text> = ["5", ".5", "15", "51", "1.5", "1,5", "1 5", "150", "1,500", "5%", "5'"]

const other_figures = """
  no|not|not not|never|ever|nor|or|none|one|now|without|with|cannot|can|can't|did|didn't|less
  not able|notable|a typical|atypical|typical|lawful|unlawful|no one|not one|nine|ninety|nineteen
  two million|two billion|million two|first|fifth|half|twice|II|III|XI|XL|B1|B5|1O5|105|5-10|5/10
  """

fn all_figures() -> List<Text> {
  var figures: List<Text> = [""]  // This stands for a number or a negation that was dropped.
  for figure in other_figures.replace("\n", "|").split('|') { figures.push(figure) }
  for sign in signs {
    for currency in currencies {
      for amount in amounts { figures.push("{sign}{currency}{amount}") }
    }
  }

  figures
}

table Context | text: Str   | is_ordinary: Bool {
  committee   | "committee" | true
  will        | "will"      | true
  approve     | "approve"   | true
  the         | "the"       | true
  article     | "a"         | false
  negation    | "not"       | false
  number_word | "seven"     | false
  year        | "2019"      | false
  price       | "$1,500"    | false
}

// A zero never comes first, since `0ne` is spelled as numbers such as `1st` are.
table Misreading | right: Str | wrong: Str {
  m_as_rn        | "m"        | "rn"
  w_as_vv        | "w"        | "vv"
  o_as_zero      | "no"       | "n0"
  e_as_c         | "ve"       | "vc"
  l_as_bar       | "l"        | "|"
  i_as_l         | "i"        | "l"
  h_as_b         | "th"       | "tb"
  h_as_li        | "th"       | "tli"
}

type Damage = intact | misread(Misreading) | split | hyphenated | speck | in_quotes
data Noise { damage: Damage, wraps: Bool }

table Margin | text: Str {
  unquoted   | "\n"
  quoted     | "\n> "
  nested     | "\r\n> > "
  indented   | "\n  >> "
}

data Scan { margin: Margin, is_quotation: Bool, noise: [Noise; 12] }
type Contexts = List<Context> where it.size <= 4

// A space or a speck in a number or a negation would change it, so only ordinary words get those.
// None is split before b, c, d or u, where NOTES.md lets a space make a passage new.
fn damaged(word: Str, is_ordinary: Bool, damage: Damage, line_break: Str) -> Text {
  match damage {
    :misread(error) => word.replace_first(error.right, error.wrong)
    :split if is_ordinary => "{word[..2]} {word[2..]}"
    :hyphenated if is_ordinary => "{word[..2]}-{line_break}{word[2..]}"
    :speck if is_ordinary => "{word},"
    :in_quotes if is_ordinary => "‘{word}’"
    else => copy word
  }
}

fn Scan.of_sentence(self, before: Contexts, figure: Str, after: Contexts) -> Text {
  var words = List<(Str, Bool)>()
  for one in [Context.the, :committee] { words.push((one.text, true)) }
  for one in before { words.push((one.text, one.is_ordinary)) }
  for word in figure.words() { words.push((word, false)) }
  for one in after { words.push((one.text, one.is_ordinary)) }
  for word in ["report", "later"] { words.push((word, true)) }

  var text = ""
  for at, (word, is_ordinary) in words {
    noise = @noise[at % @noise.size]
    if at > 0 {
      text.add(if noise.wraps { @margin.text } else { " " })
    }

    text.add(damaged(word, is_ordinary, noise.damage, @margin.text))
  }

  @margin.text + if @is_quotation { "“{text}.”" } else { "{text}." }
}

test "however two copies are damaged, they're repeats just if their numbers and negations agree" (
  before: Contexts,
  after: Contexts,
  scans: [Scan; 2],
) {
  figures = all_figures()
  texts = figures.flat_map(figure => scans.map(scan => scan.of_sentence(before, figure, after)))
  all = split(texts.map(text => text[..]))
  var figure_of = Map<Size, Text>()
  for at, figure in figures {
    copies = all[2 * at..2 * at + 2].map(own => own.map(passage => passage.wording))
    expect (figure, copies[0].size, copies[0]) == (figure, 1, copies[1])
    expect figure_of.get_or_insert(copies[0][0], figure) == figure
  }
}
