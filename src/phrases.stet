// Reduces some tokens to what they say, which is the same in each of their repeats.
import ./tokens { Token, Vocabulary }

// What a passage says. `letters` has no spaces between ordinary words, because scanners split and
// join them. `figures` has the terms of the numbers, their signs and the negations.
pub data Phrase { letters: Text, figures: List<u32> }

// The ids of a passage's phrase, and of those around it if it's made of short sentences.
pub data Statement { phrase: Size, neighbors: (Size?, Size?)? }

pub fn Phrase.of(own: [Token], vocabulary: Vocabulary) -> Phrase {
  claim result.figures == figures_in(own)

  figures =
    own.filter(token => token.kind is :number | :symbol | :negation).map(token => token.term)
  Phrase { letters: letters_of(own, vocabulary), figures }
}

pub spec fn figures_in(own: [Token]) -> [u32] {
  own
    .filter(token => token.kind is :number or token.kind is :symbol or token.kind is :negation)
    .map(token => token.term)
}

pub fn letters_of(own: [Token], vocabulary: Vocabulary) -> Text {
  var letters = ""
  for at, token in own {
    // "No. Charges filed" isn't "No charges filed".
    if token.opens is not :nothing and own.get(at - 1)?.kind == :negation { letters.push('.') }
    shape = vocabulary.term(token.term).shape
    if token.kind is :word { letters.add(shape) } else { letters.add(" {shape} ") }
  }

  letters
}
