// A dump's tokens, with an index that finds the sentences that may be copies of some text.
import ./dump { Dump }
import ./marks { Place }
import ./paragraphs { Span }
import ./partial
import ./passages
import ./tokens { Token, Vocabulary }

// Its tokens are those of its document from `start` up to `end`.
pub data Sentence { document: Size, start: Size, end: Size }

// Some of a document's text, and the lines that it's on.
pub data Quote { place: Place, span: Span }

// A sentence is known by its position in `sentences`, which are in the dump's order.
pub type Corpus {
  pub readonly vocabulary: Vocabulary,
  pub readonly documents: List<List<Token>>,
  pub readonly sentences: List<Sentence>,
  sentences_by_term: List<List<Size>>,
  line_breaks: List<List<Size>>,
}

// Every sentence with a text's rarest term is a candidate. The next rarest are tried too, in case
// the copy has misread or blacked out that one, until there are this many.
const enough_candidates = 200

// The copy may lack all of those. So if one sentence has at least this many other terms, the first
// few that have them all are candidates too.
const min_common_terms = 4
const max_common_candidates = 20

pub fn Corpus.new(dump: Dump) -> Corpus {
  var vocabulary = Vocabulary.new()
  documents = dump.documents.map(
    document => with_blackouts_joined(tokens.tokenize(document.text, edit vocabulary, :word_parts))
  )

  var sentences = List<Sentence>()
  var sentences_by_term = List.filled(vocabulary.term_count(), List<Size>())
  for document, all in documents {
    for at, token in all {
      if token.opens is not :nothing { sentences.push(Sentence { document, start: at, end: at }) }
      position = Size(sentences.size - 1)
      sentences[position].end = at + 1
      if sentences_by_term[token.term].last() != position {
        sentences_by_term[token.term].push(position)
      }
    }
  }

  line_breaks = dump.documents.map(document => passages.line_breaks(document.text))
  Corpus { vocabulary, documents, sentences, sentences_by_term, line_breaks }
}

// Nothing shows where one blackout's words end and the next one's begin, as in (b)(6), (b)(7)(C) or
// a page of bars.
fn with_blackouts_joined(all: [Token]) -> List<Token> {
  var joined = List<Token>()
  for at, token in all {
    if edit joined.last() is some(last) and last.kind is :blackout and token.kind is :blackout {
      are_sentences = last.opens is not :nothing and all.get(at + 1)?.opens != :nothing
      if token.opens is :nothing or are_sentences {
        last.end = token.end
        continue
      }
    }

    joined.push(token)
  }

  joined
}

// The tokens of the sentences from `first` to `last`, which are in one document.
pub fn Corpus.tokens_of(self, first: Size, last: Size) -> [Token] {
  @documents[@sentences[first].document][@sentences[first].start..@sentences[last].end]
}

// The tokens from a sentence to the end of its document.
pub fn Corpus.tokens_from(self, first: Size) -> [Token] {
  @documents[@sentences[first].document][@sentences[first].start..]
}

// From the first of some tokens to the last.
pub fn Corpus.quote(self, document: Size, text: [Token]) -> Quote {
  Quote {
    place: Place { document, lines: passages.lines_of(text, @line_breaks[document]) },
    span: Span { start: text[0].start, end: text[text.size - 1].end },
  }
}

// The sentence that's `offset` after this one, if its document has one.
pub fn Corpus.neighbor(self, sentence: Size, offset: Int) -> Size? {
  other = try @sentences.get(sentence + offset)
  if other.document == @sentences[sentence].document { Size(sentence + offset) } else { none }
}

// The sentences that share one of the text's rarest terms or all of its common ones, and up to
// `lookback` before each, from the last to the first.
pub fn Corpus.candidates(self, text: [Token], lookback: Size) -> List<Size> {
  seeds = Set.of(partial.whole_tokens(text).map(token => token.term))
    .keys()
    .sorted_by(term => @sentences_by_term[term].size)
  var found = List<Size>(), rare_count = 0
  for term in seeds {
    if not found.is_empty() and found.size + @sentences_by_term[term].size > enough_candidates {
      break
    }

    found.extend(@sentences_by_term[term])
    rare_count += 1
  }

  found.sort()
  if lookback == 0 and seeds.size - rare_count >= min_common_terms {
    found.append(@sentences_with_all(seeds[rare_count..], except: found))
    found.sort()
  }

  var candidates = List<Size>()
  for sentence in reverse found {
    for back in 0..=lookback {
      earlier = @neighbor(sentence, -back) else break
      if earlier < (candidates.last() else @sentences.size) { candidates.push(earlier) }
    }
  }

  candidates
}

// The first few that have all the terms, of which the first is the rarest. `except` is sorted.
fn Corpus.sentences_with_all(self, terms: [Size], except: [Size]) -> List<Size> {
  var found = List<Size>()
  for sentence in @sentences_by_term[terms[0]] {
    if found.size == max_common_candidates { break }
    has_all = terms[1..].all(term => sorted_has(@sentences_by_term[term], sentence))
    if has_all and not sorted_has(except, sentence) { found.push(sentence) }
  }

  found
}

fn sorted_has(sentences: [Size], sentence: Size) -> Bool {
  sentences.get(sentences.partition_point(other => other < sentence)) == sentence
}
