// A dump's tokens and sentences.
import ./dump { Dump }
import ./flow
import ./line_numbers { Lines }
import ./lists
import ./marks { Place }
import ./messages { Headings, Timeline }
import ./numbering { Numbering }
import ./paragraphs { Span }
import ./sending { ExactTime }
import ./tokens { TimeTokens, Token, Vocabulary }

// Its tokens are those of its document from `start` up to `end`.
pub data Sentence { document: Size, start: Size, end: Size }

// The sentences from `first` to `last` of one document.
pub data Stretch { first: Size, last: Size }

// Some of a document's text, and the lines that it's on.
pub data Quote { place: Place, span: Span }

pub fn Quote.position(self) -> (Size, Size) { (@place.document, @span.start) }

// A sentence is known by its position in `sentences`, which are in the dump's order.
// `texts` has the flow of each document, which its tokens were found in.
pub type Corpus {
  pub readonly vocabulary: Vocabulary,
  pub readonly texts: List<Text>,
  pub readonly documents: List<List<Token>>,
  pub readonly sentences: List<Sentence>,
  pub readonly timelines: List<Timeline>,
  line_breaks: List<List<Size>>,
}

pub fn Corpus.new(dump: Dump) -> Corpus {
  var vocabulary = Vocabulary.new(), times = Numbering<ExactTime>()
  texts = dump.documents.map(document => flow.of(document.text, dump.forms))
  var documents = List<List<Token>>(), timelines = List<Timeline>()
  for text in texts {
    lines = messages.lines_of(text)
    headings = Headings.new(lines)
    documents.push(tokens_in(text, headings, edit vocabulary, edit times))
    timelines.push(headings.timeline())
  }

  var sentences = List<Sentence>()
  for document, all in documents {
    for at, token in all {
      if token.opens is not :nothing { sentences.push(Sentence { document, start: at, end: at }) }
      sentences[sentences.size - 1].end = at + 1
    }
  }

  line_breaks = dump.documents.map(document => line_numbers.line_breaks(document.text))
  Corpus { vocabulary, texts, documents, sentences, line_breaks, timelines }
}

fn tokens_in(
  text: Str,
  headings: Headings,
  edit vocabulary: Vocabulary,
  edit times: Numbering<ExactTime>,
) -> List<Token> {
  var all =
    with_blackouts_joined(tokens.tokenize(text, headings.roles(), edit vocabulary, :word_parts))
  lists.mark_item_numbers(edit all, text)
  for block in headings.dated_blocks() {
    span = block.time_span(text)
    first = all.partition_point(token => token.start < span.start)
    size = all[first..].partition_point(token => token.start < span.end)
    if size == 0 { continue }  // It's inside a label in brackets.
    id = times.id_of(block.time.exact)
    all[first].time = TimeTokens { id: u32(id), size: u32(size) }
  }

  all
}

// Nothing shows where one blackout's words end and the next one's begin, as in (b)(6), (b)(7)(C) or
// a page of bars.
fn with_blackouts_joined(all: [Token]) -> List<Token> {
  var joined = List<Token>()
  joined.reserve(all.size)
  for at, token in all {
    if edit joined.last() is some(last) and last.kind is :blackout and token.kind is :blackout {
      are_sentences = last.opens is not :nothing and all.get(at + 1)?.opens != :nothing
      if token.opens is :nothing or are_sentences {
        last.end = token.end
        if token.opens is :paragraph { last.spans_paragraphs = true }
        continue
      }
    }

    joined.push(token)
  }

  joined
}

// The tokens of the sentences from `first` to `last`, which are in one document.
pub fn Corpus.tokens_of(self, first: Size, last: Size) -> [Token] {
  @documents[@sentences[first].document][@sentences[first].start..@sentences[last].end]
}

// The tokens from a sentence to the end of its document.
pub fn Corpus.tokens_from(self, first: Size) -> [Token] {
  @documents[@sentences[first].document][@sentences[first].start..]
}

pub fn Corpus.has_blackout(self, sentence: Size) -> Bool {
  @tokens_of(sentence, sentence).any(token => token.may_hide())
}

pub fn Corpus.quote(self, document: Size, span: Span) -> Quote {
  Quote { place: Place { document, lines: Lines.of_span(span, @line_breaks[document]) }, span }
}

// The sentence that's `offset` after this one, if its document has one.
pub fn Corpus.neighbor(self, sentence: Size, offset: Int) -> Size? {
  other = try @sentences.get(sentence + offset)
  if other.document == @sentences[sentence].document { Size(sentence + offset) } else { none }
}
