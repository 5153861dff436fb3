// Decides whether some text is a copy of a clue, which is some whole sentences with blackouts.
import ./alignment { Fill, Walk }
import ./corpus { Corpus, Stretch }
import ./lists { Fit }
import ./tokens { Token, Vocabulary }

// A fill for each of the clue's blackouts that could be placed, and the positions of the clue's
// words that the copy shows too.
pub data Aligned { fills: List<Fill>, shared: List<Size> }

// With fewer words in common, two texts could match by chance.
pub const min_shared_words = 5

// Returns none unless a copy of the clue begins at sentence `start`.
pub fn align(clue: Stretch, start: Size, corpus: Corpus) -> Aligned? {
  text = corpus.tokens_of(clue.first, clue.last)
  var (walk, fit) = try line_up(text, corpus.tokens_from(start), corpus.vocabulary)
  if not fit.allows(clue.first, start, corpus) { return none }
  walk.lengthen_hidden_sentences(corpus.vocabulary)
  Aligned { fills: take walk.fills, shared: take walk.shared }
}

// Whether `other` begins with the words of `text`. It needn't be a copy, since it may be another
// item of a list, and either may begin inside a sentence.
pub fn has_same_words(text: [Token], other: [Token], vocabulary: Vocabulary) -> Bool {
  line_up(text, other, vocabulary) is not none
}

fn line_up(clue: [Token], other: [Token], vocabulary: Vocabulary) -> (Walk, Fit)? {
  if clue.size < min_shared_words { return none }
  if alignment.is_hidden_paragraph(clue) and other.first()?.opens != :paragraph { return none }

  starts = lists.starts_of(clue, other)
  walk = try (walk_over(clue, other, starts, vocabulary)
    else walk_over(try lists.without_next_number(clue), other, starts, vocabulary))

  fit: Fit = if walk.at < clue.size {
    :number_missing
  } else if starts == (0, 0) and ends_sentence(other, walk.other_at) {
    :exact
  } else {
    :number_moved
  }

  if walk.shared.count(at => fit.is_evidence(clue[at])) < min_shared_words { return none }
  (walk, fit)
}

inline fn walk_over(
  clue: [Token],
  other: [Token],
  starts: (Size, Size),
  vocabulary: Vocabulary,
) -> Walk? {
  Walk.over(clue, other, starts, vocabulary, end => {
    ends_sentence(other, end) or lists.is_beside_number(other, end)
  })
}

fn ends_sentence(text: [Token], end: Size) -> Bool { text.get(end)?.opens != :nothing }
