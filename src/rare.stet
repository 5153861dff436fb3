// Finds sentences with blackouts by their rarest words. This is for the copies that src/search.stet
// leaves out, and it can miss one, as README.md says.
import ./corpus { Corpus }

// For each term, the sentences that have it, among those that are near a blackout.
pub type Index { by_term: List<List<Size>> }

// A copy's blackout may be this many sentences from the words that it shares.
const nearby = 2

// The next rarest terms are tried too, in case the copy has misread or blacked out the first.
const max_sentences = 100

pub fn Index.new(corpus: Corpus) -> Index {
  var by_term = List.filled(corpus.vocabulary.term_count(), List<Size>())
  is_dark = List.filled_by(corpus.sentences.size, sentence => corpus.has_blackout(sentence))
  for sentence in 0..corpus.sentences.size {
    if not is_dark[max(sentence - nearby, 0)..].first_items(2 * nearby + 1).has(true) { continue }
    for token in corpus.tokens_of(sentence, sentence) {
      if by_term[token.term].last() != sentence { by_term[token.term].push(sentence) }
    }
  }

  Index { by_term }
}

// The sentences that have the rarest of these terms, in no order.
pub fn Index.sentences_with(self, terms: Set<Size>) -> Set<Size> {
  var found = Set<Size>()
  for term in terms.keys().sorted_by(term => @by_term[term].size) {
    if found.size + @by_term[term].size > max_sentences { break }
    found.extend(@by_term[term])
  }

  found
}
