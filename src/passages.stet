// Splits a document into passages, and gives repeats the same wording.
import ./tokens { Token, Vocabulary }

// Lines are numbered from 1, and both ends are included.
pub data Lines { first: Size, last: Size }

pub fn Lines.only(line: Size) -> Lines { Lines { first: line, last: line } }

pub fn Lines.has(self, line: Int) -> Bool { @first <= line <= @last }

// Includes the lines between the two.
pub fn Lines.joined(self, other: Lines) -> Lines {
  Lines { first: min(@first, other.first), last: max(@last, other.last) }
}

pub fn Lines.text(self) -> Text {
  if @first == @last { "{@first}" } else { "{@first}-{@last}" }
}

// `wording` is a position in Wordings. Two passages are folded together only if theirs are equal.
pub data Passage { wording: Size, lines: Lines, word_count: Size }

// All that counts when passages are compared. `letters` has no spaces between ordinary words,
// because scanners split and join them. `figures` has the terms of the numbers, their signs and the
// negations. `neighbors` has the letters of the sentences around a passage of short ones.
data Wording { letters: Text, figures: List<Size>, neighbors: Text }

// The different wordings of a dump.
pub type Wordings { known: Map<Wording, Bool> = Map() }

pub fn Wordings.new() -> Wordings { Wordings {} }

pub fn Wordings.count(self) -> Size { @known.size }

// A sentence with fewer words, such as "Approved.", means nothing apart from its neighbors.
const min_words = 4

// The tokens from `start` up to `end` are one long sentence, or a run of short ones.
data Piece { start: Size, end: Size, is_short: Bool }

pub fn passages_of(
  text: Str,
  edit vocabulary: Vocabulary,
  edit wordings: Wordings,
) -> List<Passage> {
  all = tokens.tokenize(text, edit vocabulary)
  pieces = pieces_of(all)
  breaks = line_breaks(text)
  var passages = List<Passage>()
  for at, piece in pieces {
    own = all[piece.start..piece.end]
    neighbors = if piece.is_short { neighbors_of(at, pieces, all, vocabulary) } else { "" }
    passages.push(Passage {
      wording: wordings.id_of(own, neighbors, vocabulary),
      lines: lines_of(own, breaks),
      word_count: word_count(own),
    })
  }

  passages
}

fn Wordings.id_of(edit self, own: [Token], take neighbors: Text, vocabulary: Vocabulary) -> Size {
  // An id stands for one list of numbers, signs and negations, and always will.
  claim result < @known.size and @known.key_at(result).figures == figures_in(own)
  claim @known.size >= (old @known).size
  claim every id in 0..(old @known).size { @known.key_at(id) == (old @known).key_at(id) }

  figures =
    own.filter(token => token.kind is :number | :symbol | :negation).map(token => token.term)
  wording = Wording { letters: letters_of(own, vocabulary), figures, neighbors }
  @known.position_or_insert(wording, true)
}

spec fn figures_in(own: [Token]) -> [Size] {
  own
    .filter(token => token.kind is :number or token.kind is :symbol or token.kind is :negation)
    .map(token => token.term)
}

fn pieces_of(all: [Token]) -> List<Piece> {
  var pieces = List<Piece>(), start = 0
  for end in 1..=all.size {
    if end < all.size and all[end].opens is :nothing { continue }
    is_short = word_count(all[start..end]) < min_words
    if is_short and pieces.last()?.is_short == true {
      pieces[pieces.size - 1].end = end
    } else {
      pieces.push(Piece { start, end, is_short })
    }

    start = end
  }

  pieces
}

fn neighbors_of(at: Int, pieces: [Piece], all: [Token], vocabulary: Vocabulary) -> Text {
  sides = [at - 1, at + 1].map(side => match pieces.get(side) {
    some(piece) => letters_of(all[piece.start..piece.end], vocabulary)
    none => ""
  })

  sides.join("\n")
}

pub fn letters_of(own: [Token], vocabulary: Vocabulary) -> Text {
  var letters = ""
  for token in own {
    shape = vocabulary.term(token.term).shape
    if token.kind is :word { letters.add(shape) } else { letters.add(" {shape} ") }
  }

  letters
}

// Tokens that touch, such as those of $40,000, are one word.
fn word_count(own: [Token]) -> Size {
  var count = 0
  for at, token in own { count += Int(at == 0 or own[at - 1].end < token.start) }
  count
}

// The offsets of a text's line feeds.
pub fn line_breaks(text: Str) -> List<Size> {
  var breaks = List<Size>()
  for at, byte in text.bytes {
    if byte == '\n' { breaks.push(at) }
  }

  breaks
}

pub fn lines_of(own: [Token], breaks: [Size]) -> Lines {
  require own.size > 0

  Lines {
    first: breaks.partition_point(at => at < own[0].start) + 1,
    last: breaks.partition_point(at => at < own[own.size - 1].end) + 1,
  }
}
