// What the tests of alerts share.
import /src/dump { DeliveredFile, Dump }
import /src/reveals { Reveal, find }

pub fn dump_of(texts: [Str]) -> Dump {
  var dump = Dump.new()
  for text in texts {
    dump.add_delivery([DeliveredFile { name: "{dump.documents.size}", text }])
  }

  dump
}

// Texts that are put one after another, in one file or several.
pub data Files { texts: List<Text> = [""] }

pub fn Files.add(edit self, text: Str, is_new_file: Bool) {
  if is_new_file { @texts.push("") }
  @texts[@texts.size - 1].add(text)
}

pub fn Files.dump(self) -> Dump { dump_of(@texts.map(text => text[..])) }

// As "DOCUMENT:LINES DOCUMENT:LINES WORDS", with a ? if only one sentence agrees.
pub fn summary(one: Reveal) -> Text {
  places = [one.hidden.place, one.shown.place].map(place => "{place.document}:{place.lines.text()}")
  "{places.join(" ")} {one.words.join("|")}{if one.evidence is :one_sentence { "?" } else { "" }}"
}

pub fn found(texts: [Str]) -> List<Text> { find(dump_of(texts)).map(one => summary(one)) }

pub const hidden = "We met at the dock.\nThe money went to ████ on Friday.\n"
pub const clear = "We met at the dock.\nThe money went to Acme Dredging on Friday.\n"

// How much of a sentence such as "The clerk7 kept the 7th sum in safe7" is hidden.
pub type Cover = nothing | everything | start | second_word | end

// The sentence with its blackout, and those of its numbered words that this hides.
pub fn Cover.of_sentence(self, number: Int) -> (Text, List<Text>) {
  (who, place) = ("clerk{number}", "safe{number}")
  match self {
    :nothing => ("The {who} kept the {number}th sum in {place}", [])
    :everything => ("██", [who, place])
    :start => ("██ kept the {number}th sum in {place}", [who])
    :second_word => ("The ██ kept the {number}th sum in {place}", [who])
    :end => ("The {who} kept the {number}th sum in ██", [place])
  }
}

pub fn numbered_words(quotes: [Text]) -> List<Text> {
  words = quotes.flat_map(quote => quote.words().map(word => copy word.trim_suffix(".")))
  words.filter(word => word[word.size - 1].is_digit())
}

// The words that a copy reveals, if the two differ only in these.
pub fn revealed(dark: Str, shown: Str) -> List<Text> {
  texts = [dark, shown].map(words => "The report says {words} and nothing more.")
  find(dump_of([texts[0], texts[1]]))
    .filter(one => one.hidden.place.document == 0)
    .flat_map(one => copy one.words)
}

pub table Mark | text: Str {
  bar          | "████"
  xs           | "XXXX"
  word         | "REDACTED"
  label        | "[name withheld]"
  remark       | "(redacted)"
  exemption    | "(b)(6)"
}
