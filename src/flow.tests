test "a mail program's separator is a blank line" {
  title = each("Original Message", "Forwarded message", "ORIGINAL MESSAGE", " forwarded Message ")
  dashes = each("-", "-----", "——", "- - -")
  line = "{each("", "  ", "> ", ">>")}{dashes}{title}{dashes}{each("", " \r")}"
  expect of("a\n{line}\nb", []) == "a\n{"\u{c}".repeat(line.size)}\nb"
}

test "a line that has more or less than a separator is text" {
  line = each(
    "Original Message",
    "-----Original Message",
    "> Original Message-----",
    "-----Original Messages-----",
    "-----Not the Original Message-----",
    "See -----Original Message-----",
    "-----Original Message----- 2",
    "-----",
  )
  expect of(line, []) == line
}

const forms: List<Text> = ["CITY-#", "DRAFT"]

// The lines of a sketch as they're read, with / between them. In the sketch, ~ is a page break, and
// L is 49 bytes.
fn read_as(sketch: Str) -> Text {
  text = sketch.replace("~", "\n\n  CITY-59\r\n>\n\u{c}DRAFT\n").replace("L", "W".repeat(49))
  flowed = of(text, forms)
  expect flowed.size == text.size
  lines = flowed.split('\n').map(line => copy unicode.trim(line))
  lines.join("/").replace("W".repeat(49), "L").replace("///>//", "//")
}

test read_as {
  // The line before has 50 bytes, or the one after begins in lowercase.
  "L.~B"                               => "L./B"
  "A~b"                                => "A/b"
  "A~> > élan"                         => "A/> > élan"
  "A\nCITY-1\nb~c"                     => "A/b/c"
  "A\nCITY-1\n--Original Message--\nb" => "A/b"

  // Any other is a blank line, and so is one at either end of the text.
  "L~B"                                => "L//B"
  "> > L \r~B"                         => "> > L//B"
  "A~5 men"                            => "A//5 men"
  "A~“b”"                              => "A//“b”"
  "A\nCITY-1\nB"                       => "A//B"
  "~a L.~"                             => "//a L.//"
  "On May 7 Ann~Roe wrote:"            => "On May 7 Ann//Roe wrote:"

  // These aren't page breaks.
  "L.\n\n\u{c}\nb"                     => "L.///b"
  "L.\n--Original Message--\nb"        => "L.//b"
  "L.\nCITY-1 DRAFT\n\nb"              => "L./CITY-1 DRAFT//b"

  // A header block goes on to a field that it doesn't have yet.
  "From: A~Sent: B~To: C~Bob,"         => "From: A/Sent: B/To: C//Bob,"
  "> Date: A~> From: B"                => "> Date: A/> From: B"
  "From: A\nTo: B;~Cy Doe\nSubject: D" => "From: A/To: B;/Cy Doe/Subject: D"
  "From: A~*Attachments:* B"           => "From: A/*Attachments:* B"
  "From: A\nTo: B~From: C"             => "From: A/To: B//From: C"
  "From: A\nTo: B,~Cy Doe"             => "From: A/To: B,//Cy Doe"
  "From: A~Note: B"                    => "From: A//Note: B"
  "From: A~> To: B"                    => "From: A//> To: B"
  "Date: A~To: B"                      => "Date: A//To: B"
}

table Scrap | text: Str                | is_left_out: Bool {
  stamp     | " CITY-59\r"             | true
  banner    | "\u{c}DRAFT"             | true
  separator | "> --Original Message--" | true
  blank     | ""                       | true
  quoted    | "> CITY-59"              | false
  mention   | "CITY-59 DRAFT"          | false
  other     | "TOWN-59"                | false
  lowercase | "élan"                   | false
  sender    | "From: Ann"              | false
  receiver  | "To: Bob"                | false
}

test "only stamps and separators are left out, and no two other lines become one" (
  scraps: List<Scrap>,
) {
  text = scraps.map(scrap => scrap.text).join("\n")
  flowed = of(text, forms)
  expect flowed.split('\n').map(line => line.trim()).filter(line => line != "")
    == scraps.filter(scrap => not scrap.is_left_out).map(scrap => scrap.text)
  for at, byte in flowed.bytes { expect byte == text[at] or byte == filler }
}
