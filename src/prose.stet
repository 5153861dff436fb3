// What tells a full sentence from a greeting, a signature or the rest of a long header.
import unicode
import ./terms

pub const min_full_words = 5

// A sentence's stop may be inside these.
pub fn is_closer(char: Char) -> Bool { terms.is_quote(char) or char is ')' | ']' }

// With `skips_spaces`, there may also be spaces after the stop, as in `( See above. )`.
pub fn ends_with_stop(text: Str, skips_spaces: Bool) -> Bool {
  inner = unicode.trim_where(text, char => is_closer(char) or (skips_spaces and char.is_space()))
  inner.bytes.last() is some('.' | '?' | '!')
}

test ends_with_stop {
  "Was it “paid?”", false => true
  "( See above. )", false => false
  "( See above. )", true  => true
  "Acme Inc.,", true      => false
}
