// Lines up text that has blackouts with another copy of it, to find what they hide. The other copy
// may have blackouts of its own.
import ./terms
import ./tokens { Token, Vocabulary }

// The clue's blackout at `blackout` stands where the copy has the tokens from `start` up to `end`.
pub data Fill { blackout: Size, start: Size, end: Size }

// With fewer words in common, two texts could match by chance.
pub const min_shared_words = 5

// This many tokens have to agree where the text is taken to resume after a blackout.
const resume_tokens = 3

// A search for the end of a blackout gives up after this many tokens.
const max_hidden_in_paragraph = 200
const max_hidden_paragraphs = 2000

// `clue` is some whole sentences. Returns a fill for each of its blackouts that could be placed, if
// `other` begins with the same sentences.
pub fn align(clue: [Token], other: [Token], vocabulary: Vocabulary) -> List<Fill>? {
  if is_hidden_paragraph(clue) and other.first()?.opens != :paragraph { return none }

  var fills = List<Fill>(), at = 0, other_at = 0, shared_words = 0
  while at < clue.size {
    if other_at == other.size { return none }
    if clue[at].kind is :blackout
        and hidden_size(clue[at..], other[other_at..], vocabulary) is some(size) {
      fills.push(Fill { blackout: at, start: other_at, end: other_at + size })
      at += 1
      other_at += size
    } else if other[other_at].kind is :blackout {
      at += try hidden_size(first_sentence(other[other_at..]), clue[at..], vocabulary)
      other_at += 1
    } else {
      (size, other_size) = try same_word(clue[at..], other[other_at..], vocabulary)
      shared_words += Int(is_visible_word(clue[at]))
      at += size
      other_at += other_size
    }
  }

  is_whole = other.get(other_at)?.opens != :nothing
  if is_whole and shared_words >= min_shared_words { fills } else { none }
}

pub fn is_visible_word(token: Token) -> Bool { token.kind is not :blackout | :symbol }

pub fn first_sentence(text: [Token]) -> [Token] {
  require text.size > 0

  if text[1..].find_where(token => token.opens is not :nothing) is some(at) {
    text[..at + 1]
  } else {
    text
  }
}

fn is_hidden_paragraph(text: [Token]) -> Bool {
  text[0].kind is :blackout
    and text[0].opens is :paragraph
    and (text.size == 1 or text[1].opens is :paragraph)
}

// `hidden` begins with a blackout. Returns how many of the first tokens of `shown` that stands for.
// Only a blackout that is a paragraph by itself can stand for more than one.
fn hidden_size(hidden: [Token], shown: [Token], vocabulary: Vocabulary) -> Size? {
  is_paragraph = is_hidden_paragraph(hidden)
  limit = if is_paragraph { max_hidden_paragraphs } else { max_hidden_in_paragraph }
  is_followed = hidden.size > 1 and hidden[1].kind is not :blackout
  for size in 1..=min(shown.size, limit) {
    opens = shown.get(size)?.opens else :paragraph
    resumes = if is_followed {
      begin_alike(hidden[1..], shown[size..], vocabulary)
    } else {
      opens is :paragraph or (opens is :sentence and not is_paragraph)
    }

    if resumes { return size }
    if opens is :paragraph and not is_paragraph { break }
  }

  none
}

// Compares the first few tokens of `text`, or those before a blackout in either.
fn begin_alike(text: [Token], other: [Token], vocabulary: Vocabulary) -> Bool {
  var at = 0, other_at = 0
  while at < min(text.size, resume_tokens) and text[at].kind is not :blackout {
    if other_at == other.size { return false }
    if other[other_at].kind is :blackout { return at > 0 }
    (size, other_size) = same_word(text[at..], other[other_at..], vocabulary) else return false
    at += size
    other_at += other_size
  }

  true
}

// If both begin with the same word, returns the tokens that it takes in each. That's two where a
// scanner has split it.
fn same_word(text: [Token], other: [Token], vocabulary: Vocabulary) -> (Size, Size)? {
  if text[0].term == other[0].term { return (1, 1) }
  if is_split(text[0], other, vocabulary) { return (1, 2) }
  if is_split(other[0], text, vocabulary) { return (2, 1) }
  none
}

fn is_split(whole: Token, parts: [Token], vocabulary: Vocabulary) -> Bool {
  parts.size >= 2
    and [whole, parts[0], parts[1]].all(token => token.kind is :word)
    and terms.is_joined(
      vocabulary.term(whole.term).shape,
      vocabulary.term(parts[0].term).shape,
      vocabulary.term(parts[1].term).shape,
    )
}
