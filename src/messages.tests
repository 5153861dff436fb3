// For each line that ends in a ?, the minute at which it was sent, or - if it has no time. A # and
// a digit stand for a time with that minute.
fn minutes(sketch: Str) -> Text {
  var text = copy sketch
  for minute in 0..10 {
    text = text.replace("#{minute}", "May 7, 2019 1:0{minute} PM")
  }

  timeline = Headings.new(lines_of(text)).timeline()
  var found = ""
  for at, byte in text.bytes {
    if byte == '?' {
      found.add(timeline.sent_at(at).map(sent => "{sent.minute}") else "-")
    }
  }

  found
}

test "a message begins at a block of headers that has From:" {
  block = each(
    "From: Ann\nSent: #1",
    "Date: #1\nMessage-ID: <7@city>\nFrom: Ann",
    "From: Ann\nSubject: Bids\nDate: #1\nTo: Bob",
    "FROM:\tAnn\r\nSENT:\t#1\r",
    "\u{feff}From: (b)(6)\nSent: #1",
    "*From:* Ann\n*Sent:* #1",
    "Frorn: Ann\n5ent: #1",
    "From: Ann\nTo: Bob Lee\n  <bob@city>\nDate: #1",
    "From: Ann\nTo: Bob Lee;\nCy Doe\nDate: #1",
    "From: Ann\nTo: Bob Lee <bob@city.example>; Cy Doe <cy@city.example>; Di\nFox\nDate: #1",
  )
  text = "Before?\n{block}{each("\n", "\n\n")}Own?\n\nMore?".replace("\n", each("\n", "\n> "))
  expect minutes(text) == "-11"
}

test "a message begins at On … wrote:" {
  line = each("On #1 Ann wrote:", "On #1, Ann <\nann@city> wrote:", "On #1 Ann\nwrote: \r")
  text = "Before?\nOn we go\n{line}\n\n{each("", "> ")}Own?".replace("\n", each("\n", "\n> "))
  expect minutes(text) == "-1"
  expect minutes("On May 7, 2019 at\n1:01 PM Ann wrote:\n> Own?") == "1"
}

test minutes {
  // It runs until the next one begins, which may have no time.
  "From: A\nSent: #1\n\na?\n\nFrom: B\nSent: #2\n\nb?"     => "12"
  "From: A\nSent: #1\nFrom: B\nSent: #2\nb?"               => "2"
  "Date: #1\nFrom: A\na?\nDate: #2\nFrom: B\nb?"           => "12"
  "From: A\nSent: #1\n\na?\n\nFrom: B\n\nb?"               => "1-"
  "From: A\nSent: #1\n\na?\n\nOn (b)(6) wrote:\nb?"        => "1-"
  "From: A\nSent: #1\nTo: B;\nOn #2 B wrote:\n> b?"        => "2"
  "On #1 A wrote:\n> a?\n> On #2 B wrote:\n>> b?"          => "12"

  // Or it runs until the quote marks change. A blank line has no say.
  "On #1 A wrote:\n\n> a?\n\n> a?\n\nb?\n> c?"             => "11--"
  "From: A\nSent: #1\n\na?\n> b?\nc?"                      => "1--"
  "From: A\nSent: #1\n\n> a?\nb?"                          => "1-"
  "From: A\nSent: #1\n\na?\n>50 ppm?"                      => "11"

  // These are part of a message's text.
  "From: A\nSent: #1\n\nDate: #2\nTo: B\n\na?"             => "1"
  "From: A\nSent: #1\n\nOn #2 we met.\n\nSo he wrote:\na?" => "1"
  "From: A\nTo: B\nThe meeting is set.\nDate: #2\na?"      => "-"
  "From: A\n\nDate: #2\n\na?"                              => "-"
  "Sent: #1\nTo: B\n\na?"                                  => "-"
}

test "text with no heading has no time" (text: Text, offset: u8) {
  expect Headings.new(lines_of(text)).timeline().sent_at(offset) is none or text.contains(":")
}

// How many lines the heading has that a text begins with. A # stands for a header of 50 bytes.
fn heading_size(sketch: Str) -> Int {
  text = sketch.replace("#", "Subject: RE: Paving bids for the roads by the park")
  Headings.new(lines_of(text)).roles().count(role => role is not :text)
}

test heading_size {
  // These go on with a long header.
  "From: A\n#\nMain Street"                            => 3
  "From: A\n#\nAcme Inc."                              => 3
  "From: A\n#\nand all of the other roads."            => 3
  "From: A\n#\n  Acme was told the other bids."        => 3
  "From: A\nTo: B;\nCy Doe, Di Fox, Acme Inc."         => 3
  "From: A\n#\nAcme was told the other bids.\nTo: B"   => 4
  "> From: A\n> #\nMain Street\n> To: B"               => 4

  // These are the message's text.
  "From: A\n#\nAcme was told the other bids."          => 2
  "From: A\n#\n\u{c}Acme was told the other bids."     => 2
  "From: A\n#\nBob,\nWas Acme told “the other bids?”"  => 2
  "From: A\n#\nImportance: High\nAcme was told it all" => 3
  "> From: A\n> #\nAcme was told the other bids."      => 2
  "> From: A\n> #\nTo: B"                              => 2
  "> From: A\n> Subject: Bids\nMain Street"            => 2
}
