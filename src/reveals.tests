// Which alerts a dump and a delivery raise. tests/alerts has a file for each other subject.
import ./tests/alerts/helpers { Mark, clear, dump_of, found, hidden }

table Misreading | right: Str | wrong: Str {
  intact         | "e"        | "e"
  m_as_rn        | "m"        | "rn"
  w_as_vv        | "w"        | "vv"
  i_as_l         | "i"        | "l"
  h_as_b         | "th"       | "tb"
  o_as_zero      | "bo"       | "b0"
}

data Scan { is_quoted: Bool, words: [(Misreading, Bool); 14] }

// Returns the words as they're misread, and the text that they're wrapped into.
fn Scan.of_words(self, words: [Str]) -> (List<Text>, Text) {
  margin = if @is_quoted { "\r\n> > " } else { "\n" }
  var misread = List<Text>(), text = copy margin
  for at, word in words {
    (error, wraps) = @words[at]
    misread.push(word.replace(error.right, error.wrong))
    text.add(misread[at] + if wraps { margin } else { " " })
  }

  (misread, text)
}

test "a copy reveals words, whichever came first" {
  expect found([hidden, clear]) == ["0:2 1:2 Acme Dredging"]
  expect found([clear, hidden]) == ["1:2 0:2 Acme Dredging"]
  expect found([hidden, "You said:\n> The money went to Acme\n> Dredging on Friday."])
    == ["0:2 1:2-3 Acme Dredging?"]
}

test "copies that show nothing more don't alert" {
  expect found([hidden, hidden, hidden.replace("████", "[REDACTED]")]) == []
  expect found([hidden, clear.replace("Friday", "Monday")]) == []
  expect found(["███ sent the money on Friday.", "We met on Friday. ███ sent the money on Friday."])
    == []
  expect found(["███", "Anything at all could be here."]) == []
}

test "each reading is reported once, however often it's quoted" {
  expect found([
    hidden,
    clear,
    hidden,
    clear.replace("Acme", "Acrne"),
    clear.replace("Dredging", "██"),
  ]) == ["0:2 1:2 Acme Dredging", "0:2 4:2 Acme ██", "4:2 1:2 Dredging"]
}

test "a delivery alerts only to what it adds" {
  expect brought_by_delivery(dump_of([hidden]), dump_of([hidden, clear])).size == 1
  expect brought_by_delivery(dump_of([hidden, clear]), dump_of([hidden, clear, clear, hidden]))
    .is_empty()
}

test "a blackout may hide the same words as come after it" {
  expect found([
    "He told us that ███ to the mayor.",
    "He told us that he went to the mayor and gave cash to the mayor.",
  ]) == ["0:1 1:1 he went to the mayor and gave cash?"]
}

test "two copies that hide different words each reveal the other's" {
  expect found(["███ paid $40,000 to the harbor firm.", "Ann Lee paid ███ to the harbor firm."])
    == ["0:1 1:1 Ann Lee?", "1:1 0:1 $40,000?"]
}

test "a delivery alerts once to a damaged copy, whichever came first" (
  from: u8,
  count: u8,
  mark: Mark,
  scans: [Scan; 2],
  is_clear_first: Bool,
) {
  sentence =
    "The mayor gave Acme Dredging two harbor contracts without any public bidding this spring"
  words = sentence.words().list()
  start = Int(from) % words.size
  end = min(start + 1 + Int(count) % 9, words.size)
  (_, dark) = scans[0].of_words(words[..start] + [mark.text] + words[end..])
  (shown, whole) = scans[1].of_words(words)

  (first, second) = if is_clear_first { (whole, dark) } else { (dark, whole) }
  both = dump_of([first, second])
  alerts = brought_by_delivery(dump_of([first]), both)
  expect alerts.map(one => one.words.join("|")) == [shown[start..end].join(" ")]
  expect brought_by_delivery(both, dump_of([first, second, sentence])).is_empty()
}
