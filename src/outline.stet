// A dump's tokens in one list, each with just what the search for copies asks about it.
import ./corpus { Corpus }
import ./partial
import ./terms
import ./tokens { Opening, TimeTokens, Token, Vocabulary }

// A gap is a run of tokens that another copy may spell differently: a blackout, and what's left of
// the words that it touches. `gap_size` counts the gap's tokens from this one on, and is 0 outside
// a gap. `joined` is the term of the word that
// this one and the next would make, if the dump has it.
pub data Cell {
  term: u32,
  joined: u32?,
  opens: Opening,
  is_blackout: Bool,
  spans_paragraphs: Bool,
  begins_time: Bool,
  gap_size: u32 = 0,
}

// `starts` has the position of each of the corpus's sentences, and then the end of the last.
// `times` has a field for the position of each cell that begins one.
pub data Outline { cells: List<Cell>, starts: List<Size>, times: Map<Size, TimeTokens> }

pub fn Outline.new(corpus: Corpus) -> Outline {
  joins = Joins.new(corpus.vocabulary)
  var outline = Outline { cells: [], starts: [], times: Map() }
  for text in corpus.documents {
    first = outline.cells.size
    for at, token in text {
      if token.opens is not :nothing { outline.starts.push(first + at) }
      if token.time is some(field) { outline.times[first + at] = field }
      outline.cells.push(Cell {
        term: token.term,
        joined: joins.term_of(text[at..], corpus.vocabulary),
        opens: token.opens,
        is_blackout: token.kind is :blackout,
        spans_paragraphs: token.spans_paragraphs,
        begins_time: token.time is not none,
      })
    }

    mark_gaps(text, edit outline.cells[first..])
  }

  outline.starts.push(outline.cells.size)
  outline
}

fn mark_gaps(text: [Token], edit cells: [Cell]) {
  var at = 0
  while at < text.size {
    word = partial.first_word(text[at..])

    // A copy may have run a word together with the end of the gap before it.
    may_be_run_on =
      cells.get(at - 1) is some(last) and last.gap_size > 0 and last.joined is not none
    if may_be_run_on or word.any(token => token.may_hide()) {
      for edit cell in cells[at..at + word.size] { cell.gap_size = 1 }
    }

    at += word.size
  }

  for index in reverse 0..text.size {
    if cells[index].gap_size == 0 { continue }
    next = copy (cells.get(index + 1) else continue)
    if next.is_blackout and next.opens is not :nothing { continue }  // It begins its own gap.
    cells[index].gap_size += next.gap_size
  }
}

// Finds the word that two others make, without spelling out every pair.
type Joins { weights: List<u64>, by_weight: Map<u64, List<Size>> }

fn Joins.new(vocabulary: Vocabulary) -> Joins {
  weights = List.filled_by(vocabulary.term_count(), id => terms.weight(vocabulary.term(id).shape))
  var by_weight = Map<u64, List<Size>>()
  for id, weight in weights {
    if vocabulary.term(id).kind is :word { by_weight.get_or_insert(weight, []).push(id) }
  }

  Joins { weights, by_weight }
}

// The term that a text's first two tokens would have, if they were one.
fn Joins.term_of(self, text: [Token], vocabulary: Vocabulary) -> u32? {
  if text.size < 2 or text[0].kind is not :word or text[1].kind is not :word { return none }
  (first, second) = (text[0].term, text[1].term)
  for id in try @by_weight.get(@weights[first] +% @weights[second]) {
    shapes = [id, first, second].map(term => vocabulary.term(term).shape[..])
    if terms.is_joined(shapes[0], shapes[1], shapes[2]) { return u32(id) }
  }

  none
}
