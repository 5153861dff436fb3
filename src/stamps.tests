test fits {
  "CITY-000059", "CITY-#"            => true
  "\u{c} \tCITY-5\u{a0}\r", "CITY-#" => true
  "Page 2 of 14", "Page # of #"      => true
  "CONFIDENTIAL", "CONFIDENTIAL"     => true
  "CITY-000059", "CITY-000#"         => true
  "A10100", "A#0#0"                  => true
  "CITY-", "CITY-#"                  => false
  "CITY-#", "CITY-#"                 => false
  "city-59", "CITY-#"                => false
  "CITY-5O", "CITY-#"                => false
  "CITY-1,000", "CITY-#"             => false
  "CITY-64 DRAFT", "CITY-#"          => false
  "See CITY-12", "CITY-#"            => false
  "> CITY-12", "CITY-#"              => false
  "Page 2  of 14", "Page # of #"     => false
  "A1", "A##"                        => false
}

// Tries every number of digits for each #.
fn fits_slowly(text: Str, form: Str) -> Bool {
  (start, some(rest)) = form.cut('#') else return text == form
  after = text.strip_prefix(start) else return false
  for size in 1..=after.size {
    if not after[size - 1].is_digit() { break }
    if fits_slowly(after[size..], rest) { return true }
  }

  false
}

// Every text of up to `size` of these characters.
fn all_texts(chars: Str, size: Int) -> List<Text> {
  if size == 0 { return [""] }
  var all: List<Text> = [""]
  for rest in all_texts(chars, size - 1) {
    for char in chars.chars { all.push("{char}{rest}") }
  }

  all
}

test "a line fits a form just if some digits for each # make the two the same" {
  lines = all_texts("A01", 6)
  for form in all_texts("A01#", 4) {
    expect (form, lines.filter(line => fits(line, form) != fits_slowly(line, form))) == (form, [])
  }
}

test "a form with many #s is quick to rule out" {
  expect not fits("A{"7".repeat(10_000)}x", "A{"#".repeat(20)}")
}
