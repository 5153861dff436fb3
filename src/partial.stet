// Compares a word that's partly blacked out, such as R███ or ███-owned, with another copy of it.
import ./terms { ends_with, starts_with }
import ./tokens { Token, Vocabulary }

// If `text` begins with such a word, returns the number of its tokens.
pub fn word_size(text: [Token]) -> Size? {
  if text.size < 2 or text[0].link is not :apart or text[1].link is :apart { return none }
  word = first_word(text)
  if word.any(token => token.may_hide()) and word.any(token => token.is_visible_word()) {
    word.size
  } else {
    none
  }
}

pub fn first_word(text: [Token]) -> [Token] {
  text[..(text[1..].find_where(token => token.link is :apart) else text.size - 1) + 1]
}

// Leaves out the blackouts and what's left of the words that they touch. A clear copy has the rest.
pub fn whole_tokens(text: [Token]) -> List<Token> {
  var whole = List<Token>(), at = 0
  while at < text.size {
    if word_size(text[at..]) is some(size) {
      at += size
    } else {
      if not text[at].may_hide() { whole.push(text[at]) }
      at += 1
    }
  }

  whole
}

// A partly hidden word, ready to be compared with many stretches of a copy.
pub type Word { tokens: [Token], showing: Showing }

pub fn Word.new(tokens: [Token], vocabulary: Vocabulary) -> Word {
  Word { tokens, showing: Showing.of(tokens, vocabulary) }
}

// A quick test that every stretch that fits the word passes with its first token.
pub fn Word.may_begin_with(self, token: Token, vocabulary: Vocabulary) -> Bool {
  (own, other) = (@showing.first(), letters_of(token, vocabulary))
  starts_with(other, own) or starts_with(own, other)
}

// Whether `shown` could be what the word said. It may have blackouts of its own.
pub fn Word.fits(self, shown: [Token], vocabulary: Vocabulary) -> Bool {
  // Most stretches are ruled out by their last token alone.
  if not end_alike(@showing.last(), letters_of(shown[shown.size - 1], vocabulary)) { return false }

  // 12(b)(6) isn't a blackout if the copy has 12(c), whose number is no longer.
  if @tokens.find_where(token => token.link is :citation) is some(at) {
    number = @tokens[at - 1].term
    if shown.count(token => token.term == number) >= @tokens.count(token => token.term == number) {
      return false
    }
  }

  other = Showing.of(shown, vocabulary)
  if other.parts.size == 1 { return @showing.is_filled_by(other.first()) }
  @showing.begins_like(other) and end_alike(@showing.last(), other.last())
}

fn end_alike(text: Str, other: Str) -> Bool { ends_with(text, other) or ends_with(other, text) }

// Whether `shown`, which fits `word`, has anything that's hidden there.
pub fn shows_more(word: [Token], shown: [Token], vocabulary: Vocabulary) -> Bool {
  own = Showing.of(word, vocabulary)
  other = Showing.of(shown, vocabulary)
  other.parts.size == 1
    or not starts_with(own.first(), other.first())
    or not ends_with(own.last(), other.last())
    or not other.middle().all(part => own.parts.any(known => end_of(part, known, 0) is not none))
}

// Whether the first words of two texts agree as far as a blackout in either.
pub fn begin_alike(text: [Token], other: [Token], vocabulary: Vocabulary) -> Bool {
  Showing.of(first_word(text), vocabulary).begins_like(Showing.of(first_word(other), vocabulary))
}

// What some tokens show before, between and after their blackouts, in lower case.
type Showing { parts: List<Text> }

// Spaces and hyphens are dropped as they are when passages are compared, except in numbers.
fn Showing.of(text: [Token], vocabulary: Vocabulary) -> Showing {
  var parts = List<Text>(), part = ""
  for at, token in text {
    if at > 0 { part.add(token.link.text) }
    if token.may_hide() {
      if at == 0 or not text[at - 1].may_hide() { parts.push(replace(edit part, "")) }
    } else if token.kind is :symbol {
      sign = vocabulary.spelling(token)
      if sign != "-" or text.get(at + 1)?.kind == :number { part.add(sign) }
    } else {
      if token.kind is :number and text.get(at - 1)?.kind == :number { part.push(' ') }
      part.add(letters_of(token, vocabulary))
    }
  }

  parts.push(part)
  Showing { parts }
}

fn letters_of(token: Token, vocabulary: Vocabulary) -> Text {
  if token.may_hide() {
    ""
  } else {
    terms.lower_case(terms.without_hyphens(vocabulary.spelling(token)))
  }
}

fn Showing.first(self) -> Str { @parts[0] }

fn Showing.middle(self) -> [Text] { @parts[1..@parts.size - 1] }

fn Showing.last(self) -> Str { @parts[@parts.size - 1] }

fn Showing.begins_like(self, other: Showing) -> Bool {
  (@parts.size > 1 and starts_with(other.first(), @first()))
    or (other.parts.size > 1 and starts_with(@first(), other.first()))
}

// Each blackout has to hide something.
fn Showing.is_filled_by(self, clear: Str) -> Bool {
  var at = terms.end_of_part(@first(), clear, 0, is_inside: false) else return false
  for part in @middle() { at = end_of(part, clear, at + 1) else return false }
  at < clear.size and ends_with(clear.last_bytes(clear.size - at - 1), @last())
}

// The end of the first place at or after `from` where `text` has `part`.
fn end_of(part: Str, text: Str, from: Size) -> Size? {
  for at in from..=text.size {
    if terms.end_of_part(part, text, at, is_inside: true) is some(end) { return end }
  }

  none
}
