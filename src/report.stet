// Words what the commands print.
import ./reading { Totals }

pub fn progress(totals: Totals) -> Text {
  passages =
    "{totals.unread_passages.with_commas()} of {count(totals.passages, "different passage")}"
  "Unread: {passages} ({totals.unread_words.with_commas()} of {count(totals.words, "word")})."
}

pub fn count(number: Int, noun: Str) -> Text {
  "{number.with_commas()} {noun}{if number == 1 { "" } else { "s" }}"
}
