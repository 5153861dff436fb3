// Recognizes where an amount begins, so that the sign before it isn't taken for punctuation.
import unicode
import ./blackouts
import ./terms { char_at }

const currency_codes = terms.word_set("USD EUR GBP JPY CNY CHF CAD AUD MXN INR")

const capitals = ascii_set_where(c => c is 'A'..='Z')

// True of text that begins as 5, .5, $ 5, $(5), US$5 or USD 5 does. $███ is an amount too, so that
// it has the same signs as a clear copy.
pub fn begins(text: Str) -> Bool {
  letters = text[..text.bytes.skip(0, capitals)]
  has_currency = currency_codes.has(letters) or is_currency(char_at(text, letters.size))
  if not has_currency { return begins_number(text) }

  number = after_any(text[letters.size..], char => is_currency(char) or char.is_space())
  [number, number.trim_prefix("(")].any(rest => begins_number(rest) or blackouts.begins(rest))
}

fn begins_number(text: Str) -> Bool { terms.is_digit(char_at(text.trim_prefix("."), 0)) }

// Also true if a sign comes directly before that, as in -5 or +$5.
pub fn begins_signed(text: Str) -> Bool { begins(after_any(text, char => is_sign(char))) }

// True of an amount with whatever a table may put before it, as in "-(5)" or <5. A sign that has a
// token of its own makes a blackout an amount, so that it's in the same column as in a clear copy.
pub fn begins_cell(text: Str) -> Bool {
  rest = after_any(text.trim_prefix("\""), char => is_sign(char) or char is '(' | '<' | '>' | '~')
  signs = text[..text.size - rest.size]
  begins(rest)
    or (blackouts.begins(rest) and signs.chars.any(char => char is '−' | '+' | '±' | '<'))
}

pub fn is_currency(char: Char) -> Bool { unicode.category(char) is :currency_symbol }

pub fn is_dash(char: Char) -> Bool { terms.is_hyphen(char) or char is '‒' | '–' | '—' | '―' }

pub fn is_sign(char: Char) -> Bool { is_dash(char) or char is '−' | '+' | '±' }

fn after_any(text: Str, is_skipped: fn(Char) -> Bool) -> Str {
  var at = 0
  for char in text.chars {
    if not is_skipped(char) { break }
    at += char.utf8_size()
  }

  text[at..]
}
