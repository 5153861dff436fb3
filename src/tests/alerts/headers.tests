// Blackouts in and beside a message's header.
import /src/passages
import /src/reveals { find }
import ./helpers { dump_of, found }

// # is the day of May, and % the minute with any seconds.
table TimeForm | text: Str {
  short        | "Sent: Tue 5/#/2019 1:% PM"
  long         | "Sent: Tuesday, May 0#, 2019 1:% PM"
  raw          | "Date: # May 2019 13:%"
  bold         | "*Date:* May #, 2019, at 1:% pm"
}

table Time    | day: Str | minute: Str | zone: Str {
  first       | "7"      | "17"        | ""
  next_day    | "8"      | "17"        | ""
  next_minute | "7"      | "18"        | ""
  exact       | "7"      | "17:05"     | " -0400"
  later       | "7"      | "17:45"     | " -0400"
  western     | "7"      | "17:05"     | " -0700"
}

fn Time.line(self, form: TimeForm) -> Text {
  form.text.replace("#", @day).replace("%", @minute) + @zone
}

// The @ stands for the line with the time.
table Withheld | text: Str {
  sender       | "From: *\n@\nTo: Bob\n\nHi Bob,"
  recipient    | "From: Ann\n@\nTo: *"
  time_first   | "@\nFrom: *"
  body         | "From: Ann\n@\n\nHi Bob,\n\n*\n\nThanks, Ann"
  above_quote  | "See this.\n\n*\n\n@\nFrom: Ann"
}

const long_subject = "Subject: RE: Paving bids for the roads by the park"

test "a sender that's hidden atop a message or in its quote is revealed by the other" {
  header = "From: *\nSent: May 7, 2019 1:17 PM\nSubject: Who won? Not us"
  quote = "Too late\n{header}\nWe lost.".replace("\n", each("\n", "\n> "))
  expect found([header.replace("*", "(b)(6)"), quote.replace("*", "Ann Roe")])
    == ["0:1-3 1:2 Ann Roe?"]
  expect found([quote.replace("*", "(b)(6)"), header.replace("*", "Ann Roe")])
    == ["0:2-4 1:1 Ann Roe?"]
}

test "times are one for alerts just if they're one for repeats" (
  withheld: Withheld,
  time: Time,
  forms: [TimeForm; 3],
) {
  (own, quoted) = (withheld.text.replace("*", "██"), withheld.text.replace("*", "Cy Doe"))
  darks = [forms[0], forms[1]].map(form => own.replace("@", time.line(form)))
  for other in Time.all {
    line = other.line(forms[2])
    (all, _) = passages.of_texts([darks[0], own.replace("@", line)], [])
    shown = "\n{quoted.replace("@", line)}".replace("\n", "\n> ")
    words = find(dump_of([darks[0], darks[1], shown])).map(one => one.words.join("|"))
    wordings = all.map(text => text.map(passage => passage.wording))
    expect (wordings[0] == wordings[1]) == (time == other)
    expect words == List.filled(Int(time == other), "Cy Doe")
  }
}

test "a time that's misread or hidden still matches its own form, and alerts once" {
  header = "From: *\nSent: Tuesday, May 07, 2019 1:17 PM"
  (dark, shown) = (header.replace("*", "██"), header.replace("*", "Ann"))
  expect found([dark.replace("Tuesday", "Tucsday"), dark, shown]) == ["1:1-2 2:1 Ann?"]
  expect found([dark, shown.replace("Tuesday", "Tucsday")]) == ["0:1-2 1:1 Ann?"]
  expect found([dark.replace("07", "██"), shown]) == ["0:1-2 1:1-2 Ann|07?"]
}

test "a time may be inside a blackout's label" {
  dark = "From: [redacted\nSent:5/7/2019 1:17 PM\n ]{each("", "\nTo: Bob Lee and Cy Doe")}"
  expect found([dark, dark]) == []
}

test "text that follows a long subject with no blank line is still revealed" {
  text = "We met at the dock, and talked there for an hour or\nso. The money went to * on Friday."
  expect found([
    "From: Ann\n{long_subject}\n{text.replace("*", "██")}",
    "The money went to Acme on Friday.",
  ]) == ["0:4 1:1 Acme?"]
}

test "a quoted header that has lost the quote marks of a wrapped line is still revealed" {
  expect found([
    "From: ██\n{long_subject} Lane\nTo: Bob",
    "> From: Ann\n> {long_subject}\nLane\n> To: Bob",
  ]) == ["0:1-3 1:1 Ann?"]
}
