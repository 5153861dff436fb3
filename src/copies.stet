// Finds each clue's copies, and leaves out the texts that only seem to match it.
import ./alignment { Fill }
import ./clues { Clue, shows_too_little }
import ./contexts { Context }
import ./corpus { Corpus, Sentence }
import ./matching
import ./partial
import ./phrases
import ./rare
import ./search
import ./tokens { Token }

// A document's tokens from where a copy begins, and its fill for each blackout of a clue's
// sentence. Two matches that have an edge in common are readings of one place. `shorter` has the
// contexts of such matches that begin later, which are in messages of other times.
pub data Match {
  document: Size,
  text: [Token],
  fills: List<Fill>,
  edges: List<Edge>,
  context: Context,
  shorter: List<Context>,
}

// A document, and an offset in it at which filled words begin or end.
pub type Edge = (Size, Size)

pub fn Match.meets(self, edges: Set<Edge>) -> Bool { @edges.any(edge => edges.has(edge)) }

// A text that matches a clue from sentence `start` on, and is yet to be judged. `text` and `fills`
// are as in a Match, and `shared` has the positions of the clue's words that it shows too.
data Candidate { clue: Clue, start: Size, text: [Token], fills: List<Fill>, shared: List<Size> }

// A blackout at the edge of a sentence may stand for whole sentences. A copy may have this many
// before the first word that it shares.
const max_hidden_sentences = 30

// The copies of each clue, in the dump's order.
pub fn copies_of(all: [Clue], corpus: Corpus) -> List<List<Match>> {
  searched = search.candidates(all.map(clue => clue.stretch()), corpus)
  index = rare.Index.new(corpus)
  List.filled_by(all.size, id => {
    reach = Reach.of(all[id], corpus)
    starts = searched.of(id) + reach.starts_by_rare_words(index, corpus)
    copies_at(starts, all[id], reach, corpus)
  })
}

// A copy has one of a clue's `terms` at most `lookback` sentences after it begins.
data Reach { terms: Set<Size>, lookback: Size }

fn Reach.of(clue: Clue, corpus: Corpus) -> Reach {
  text = corpus.tokens_of(clue.first, clue.last)
  terms: Set<Size> = Set.of(partial.whole_tokens(text).map(token => token.term))
  if clue.first == clue.last { return Reach { terms, lookback: 0 } }

  own = corpus.tokens_of(clue.sentence, clue.sentence)
  whole = partial.whole_tokens(own)
  is_at_edge = whole.first() != own.first() or whole.last() != own.last()
  hidden = if is_at_edge { max_hidden_sentences } else { 0 }
  Reach { terms, lookback: clue.last - clue.first + hidden }
}

fn Reach.starts_by_rare_words(self, index: rare.Index, corpus: Corpus) -> List<Size> {
  var starts = List<Size>()
  for sentence in index.sentences_with(@terms) {
    for back in 0..=@lookback { starts.push(corpus.neighbor(sentence, -back) else break) }
  }

  starts
}

// Tries the last start first, so that a blackout is filled with as little as fits.
fn copies_at(take starts: List<Size>, clue: Clue, reach: Reach, corpus: Corpus) -> List<Match> {
  from corpus

  starts.sort()
  starts.dedup()
  var copies = List<Match>(), taken = Map<Edge, List<Context>>()
  for start in reverse starts {
    candidate = Candidate.at(start, clue, corpus) else continue
    found = candidate.as_match(taken, corpus)
    if found.yields_to_shorter(clue, corpus)
        or candidate.begins_too_early(reach, corpus)
        or candidate.hides_the_same(corpus) {
      continue
    }

    for edge in found.edges { taken.get_or_insert(edge, []).push(found.context) }
    copies.push(found)
  }

  copies.reverse()
  copies
}

fn Candidate.at(start: Size, clue: Clue, corpus: Corpus) -> Candidate? {
  aligned = try matching.align(clue.stretch(), start, corpus)
  own_start = clue.offset(corpus)
  own_end = own_start + corpus.tokens_of(clue.sentence, clue.sentence + clue.count - 1).size
  var fills = take aligned.fills
  fills.retain(fill => own_start <= fill.blackout < own_end)
  Candidate { clue, start, text: corpus.tokens_from(start), fills, shared: take aligned.shared }
}

// `taken` has the contexts of the copies that begin later, by their edges.
fn Candidate.as_match(self, taken: Map<Edge, List<Context>>, corpus: Corpus) -> Match {
  from corpus

  document = corpus.sentences[@start].document
  edges = word_edges(@fills, @text).map(offset => (document, offset))
  shorter = edges.flat_map(edge => copy (taken.get(edge) else []))
  text = corpus.tokens_from(@start)
  Match { document, text, fills: @fills, edges, context: @context(corpus), shorter }
}

// Where the first word that each fill touches begins, and where its last one ends. A word with
// many fills is only gone over once.
fn word_edges(fills: [Fill], other: [Token]) -> List<Size> {
  var edges = List<Size>(), end = 0
  for fill in fills {
    if fill.end <= end { continue }
    var first = fill.start
    while other[first].link is not :apart { first -= 1 }
    end = fill.end
    while other.get(end) is some(next) and next.link is not :apart { end += 1 }
    edges.extend([other[first].start, other[end - 1].end])
  }

  edges
}

// A copy that reveals nothing has no time.
fn Candidate.context(self, corpus: Corpus) -> Context {
  var context = Context {
    sent: none,
    is_anchored_before: @shares(@clue.sentence - 1, corpus),
    is_anchored_after: @shares(@clue.sentence + @clue.count, corpus),
  }

  timeline = corpus.timelines[corpus.sentences[@start].document]
  fill = @fills.first_where(fill => fill.is_telling) else return context
  word = @text[fill.start..fill.end].first_where(token => token.is_visible_word())
  context.sent = timeline.sent_at((word else @text[fill.start]).start)
  if @shares_nothing_before(fill) { context.resumed = timeline.sent_at(@text[fill.end].start) }
  context
}

// Whether it has enough of one of the clue's sentences to match it. It may hide the rest.
fn Candidate.shares(self, sentence: Int, corpus: Corpus) -> Bool {
  if not (@clue.first <= sentence <= @clue.last) { return false }
  Sentence { start, end, .. } = corpus.sentences[sentence]
  clue_start = corpus.sentences[@clue.first].start
  @shared.count(at => start <= clue_start + at < end) >= matching.min_shared_words
}

fn Candidate.shares_nothing_before(self, fill: Fill) -> Bool { @shared[0] > fill.blackout }

// A longer reading of one place is left out, unless the times may rule out the shorter ones. But a
// fill that begins with a blackout is withheld too, and has only run on into the older message.
fn Match.yields_to_shorter(self, clue: Clue, corpus: Corpus) -> Bool {
  if @shorter.is_empty() { return false }
  may_replace_them = clue.evidence is :with_neighbors
    and @shorter.all(context => context.differs_in_time(@context))
    and not @text[@fills[0].start].may_hide()
    and shows_too_little(clue.sentence, corpus)
  not may_replace_them
}

// A copy has to come to one of the clue's words soon. Otherwise a blackout at the clue's start
// could be filled with any sentence that comes before the copy.
fn Candidate.begins_too_early(self, reach: Reach, corpus: Corpus) -> Bool {
  for offset in 0..=reach.lookback {
    sentence = corpus.neighbor(@start, offset) else break
    if corpus.tokens_of(sentence, sentence).any(token => reach.terms.has(token.term)) {
      return false
    }
  }

  true
}

// Whether the clue's first blackout is really one of the copy's, and was filled with other text.
// A copy's blackout agrees with any text, so it doesn't show where a fill begins. One message's
// hidden signature would stand for another's text, and all up to the next footer for its signature.
fn Candidate.hides_the_same(self, corpus: Corpus) -> Bool {
  fill = @fills.first() else return false
  fill.is_telling and (@hides_it_before(fill, corpus) or @hides_it_at_end_of(fill, corpus))
}

// If the copy goes straight on from a blackout as the clue does, that blackout is the clue's own.
fn Candidate.hides_it_before(self, fill: Fill, corpus: Corpus) -> Bool {
  if not @has_blackout_before(fill) { return false }
  rest = corpus.tokens_of(@clue.first, @clue.last)[fill.blackout + 1..]
  rest.first()?.may_hide() == false
    and matching.has_same_words(rest, @text[fill.start..fill.end], corpus.vocabulary)
}

// So is a hidden sentence that ends the fill, unless the text before shows where the fill begins.
fn Candidate.hides_it_at_end_of(self, fill: Fill, corpus: Corpus) -> Bool {
  last = @text[fill.end - 1]
  last.kind is :blackout
    and last.opens is not :nothing
    and (fill.start == 0 or @has_blackout_before(fill))
    and @shares_nothing_before(fill)
    and not @has_same_lead(corpus)
}

fn Candidate.has_blackout_before(self, fill: Fill) -> Bool {
  @text.get(fill.start - 1)?.kind == :blackout
}

// Whether the clue and the copy both begin their documents, or the sentence before the copy is in
// the clear text that leads up to the clue.
fn Candidate.has_same_lead(self, corpus: Corpus) -> Bool {
  before = corpus.neighbor(@start, -1) else return corpus.neighbor(@clue.first, -1) is none
  lead = corpus.tokens_of(before, before)
  letters = phrases.letters_of(lead, corpus.vocabulary)
  for back in 1..=max_hidden_sentences {
    sentence = corpus.neighbor(@clue.first, -back) else break
    own = corpus.tokens_of(sentence, sentence)
    if phrases.letters_of(own, corpus.vocabulary) == letters { return true }
    if matching.has_same_words(own, lead, corpus.vocabulary) { return true }
    if own.any(token => token.may_hide()) { break }
  }

  false
}
