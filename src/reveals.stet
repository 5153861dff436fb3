// Finds the blackouts whose words another copy shows.
import ./alignment { Fill }
import ./corpus { Corpus, Quote }
import ./dump { Dump }
import ./paragraphs
import ./partial
import ./passages
import ./search { Stretch }
import ./tokens { Link, Opening, Token }

// How much of the two copies agrees. One sentence could be a stock phrase.
pub type Evidence = with_neighbors | one_sentence

// `hidden` is a sentence with blackouts, and `shown` is where another copy has `words` for them.
// Reveals have the same `gist` if they fill in the same text with the same words.
pub data Reveal { hidden: Quote, shown: Quote, words: List<Text>, evidence: Evidence, gist: Text }

// The sentences from `first` to `last` are looked for, to fill the blackouts of `sentence`.
data Clue { sentence: Size, first: Size, last: Size, evidence: Evidence }

// A clue has up to this many sentences on each side, if it needs them for their words.
const max_neighbors = 5

// A blackout at the edge of a sentence may stand for whole sentences. A copy may have this many
// before the first word that it shares.
const max_hidden_sentences = 30

// A document's tokens for each blackout of a clue's sentence, and those of them that show more.
data Match { document: Size, fills: List<[Token]>, telling: List<[Token]> }

// Returns one reveal for each gist, however often its text has been quoted.
pub fn find(dump: Dump) -> List<Reveal> {
  corpus = Corpus.new(dump)
  var edges_by_subject = Map<Text, Set<(Size, Size)>>(), found = Map<Text, Reveal>()
  clues = clues_of(corpus)
  candidates =
    search.candidates(clues.map(clue => Stretch { first: clue.first, last: clue.last }), corpus)
  for id, clue in clues {
    subject = clue.subject(corpus)
    copies =
      clue.copies(candidates.of(id), corpus, edit edges_by_subject.get_or_insert(subject, Set()))
    for other in reverse copies {
      revealed = reveal_of(clue, other, subject, corpus, dump) else continue
      if not found.has(revealed.gist) { found[revealed.gist] = revealed }
    }
  }

  found.values().sorted_by(one => (one.hidden.place.document, one.hidden.span.start))
}

// The reveals that a delivery has brought, whichever of the two copies it had.
pub fn find_new(before: Dump, after: Dump) -> List<Reveal> {
  known = Set.of(find(before).map(one => copy one.gist))
  find(after).filter(one => not known.has(one.gist))
}

// The clues with more evidence come first, and one that has been met before is left out.
fn clues_of(corpus: Corpus) -> List<Clue> {
  var wide = List<Clue>(), narrow = List<Clue>()
  for sentence in 0..corpus.sentences.size {
    if not corpus.tokens_of(sentence, sentence).any(token => token.may_hide()) { continue }
    narrow.push(Clue { sentence, first: sentence, last: sentence, evidence: :one_sentence })
    clue = with_neighbors(sentence, corpus)
    if clue.first < clue.last { wide.push(clue) }
  }

  var seen = Set<(Int, List<(Size, Link, Opening)>)>()
  (wide + narrow).filter(clue => {
    text = corpus.tokens_of(clue.first, clue.last)
    has_enough_words(text)
      and not partial.whole_tokens(text).is_empty()
      and seen.add(
        (clue.sentence - clue.first, text.map(token => (token.term, token.link, token.opens)))
      )
  })
}

fn with_neighbors(sentence: Size, corpus: Corpus) -> Clue {
  var clue = Clue { sentence, first: sentence, last: sentence, evidence: :with_neighbors }
  for _ in 0..max_neighbors {
    clue.first = corpus.neighbor(clue.first, -1) else clue.first
    clue.last = corpus.neighbor(clue.last, 1) else clue.last
    if has_enough_words(partial.whole_tokens(corpus.tokens_of(clue.first, clue.last))) { break }
  }

  clue
}

fn has_enough_words(text: [Token]) -> Bool {
  text.count(token => token.is_visible_word()) >= alignment.min_shared_words
}

// Where the clue's sentence is among its tokens.
fn Clue.offset(self, corpus: Corpus) -> Int {
  corpus.sentences[@sentence].start - corpus.sentences[@first].start
}

// What the clue's sentence says. A short one, such as "Thanks, ███", is known by its neighbors.
fn Clue.subject(self, corpus: Corpus) -> Text {
  own = corpus.tokens_of(@sentence, @sentence)
  if has_enough_words(own) { return passages.letters_of(own, corpus.vocabulary) }
  "{@offset(corpus)}\n{passages.letters_of(corpus.tokens_of(@first, @last), corpus.vocabulary)}"
}

// Whether a copy that begins at this sentence soon has one of the clue's words. Otherwise a
// blackout at the clue's start could be filled with any sentence that comes before the copy.
fn Clue.may_begin_at(self, start: Size, words: Set<Size>, corpus: Corpus) -> Bool {
  for offset in 0..=@lookback(corpus) {
    sentence = corpus.neighbor(start, offset) else break
    if corpus.tokens_of(sentence, sentence).any(token => words.has(token.term)) { return true }
  }

  false
}

// How many sentences before one of the clue's words a copy may begin.
fn Clue.lookback(self, corpus: Corpus) -> Size {
  if @first == @last { return 0 }
  own = corpus.tokens_of(@sentence, @sentence)
  whole = partial.whole_tokens(own)
  is_at_edge = whole.first() != own.first() or whole.last() != own.last()
  @last - @first + if is_at_edge { max_hidden_sentences } else { 0 }
}

// Returns the copies from the last to the first, so that a blackout is filled with as little as
// fits. `edges` has the documents and offsets at which filled words have begun or ended. A copy
// that shares one is a worse reading of a place that's been found already.
fn Clue.copies(self, starts: [Size], corpus: Corpus, edit edges: Set<(Size, Size)>) -> List<Match> {
  text = corpus.tokens_of(@first, @last)
  own_start = @offset(corpus)
  own_end = own_start + corpus.tokens_of(@sentence, @sentence).size
  var copies = List<Match>()
  words = Set.of(partial.whole_tokens(text).map(token => token.term))
  for start in starts {
    other = corpus.tokens_from(start)
    aligned = alignment.align(text, other, corpus.vocabulary) else continue
    own = aligned.filter(fill => own_start <= fill.blackout < own_end)
    document = corpus.sentences[start].document
    own_edges = own.flat_map(fill => word_edges(fill, other).map(offset => (document, offset)))
    if own_edges.any(edge => edges.has(edge)) { continue }
    if not @may_begin_at(start, words, corpus) { continue }
    edges.extend(own_edges)
    fills = own.map(fill => other[fill.start..fill.end])
    telling = own.filter(fill => fill.is_telling).map(fill => other[fill.start..fill.end])
    copies.push(Match { document, fills, telling })
  }

  copies
}

// Where the first word that a fill touches begins, and where its last one ends.
fn word_edges(fill: Fill, other: [Token]) -> [Size; 2] {
  var first = fill.start, last = fill.end - 1
  while other[first].link is not :apart { first -= 1 }
  while other.get(last + 1) is some(next) and next.link is not :apart { last += 1 }
  [other[first].start, other[last].end]
}

// Returns none if the copy has the same words blacked out.
fn reveal_of(clue: Clue, other: Match, subject: Str, corpus: Corpus, dump: Dump) -> Reveal? {
  first = try other.telling.first()
  last = try other.telling.last()
  text = dump.documents[other.document].text
  letters = other.fills.map(fill => passages.letters_of(fill, corpus.vocabulary))
  own_document = corpus.sentences[clue.sentence].document
  Reveal {
    hidden: corpus.quote(own_document, corpus.tokens_of(clue.sentence, clue.sentence)),
    shown: corpus.quote(other.document, [first[0], last[last.size - 1]]),
    words: other.telling.map(
      fill => paragraphs.on_one_line(text[fill[0].start..fill[fill.size - 1].end])
    ),
    evidence: clue.evidence,
    gist: "{subject}\n{letters.join("\n")}",
  }
}
