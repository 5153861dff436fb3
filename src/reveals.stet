// Finds the blackouts whose words another copy shows.
import ./alignment { Fill }
import ./contexts { Context }
import ./corpus { Corpus, Quote, Sentence, Stretch }
import ./dump { Dump }
import ./lists
import ./matching
import ./pairing { Edge, Match, Site }
import ./paragraphs { Span }
import ./partial
import ./phrases
import ./quoting
import ./rare
import ./search
import ./tokens { Link, Opening, Token }

// How much of the two copies agrees. One sentence could be a stock phrase.
pub type Evidence = with_neighbors | one_sentence

// `hidden` is a sentence with blackouts, and `shown` is where another copy has `words` for them.
// `blackout` is the offset of the first that's filled. Reveals have the same `gist` if they fill in
// the same text with the same words.
pub data Reveal {
  hidden: Quote,
  blackout: Size,
  shown: Quote,
  words: List<Text>,
  evidence: Evidence,
  gist: Text,
}

// The sentences from `first` to `last` are looked for, to fill the blackouts of `count` of them,
// from `sentence` on. That's just one, except for a run of withheld items.
data Clue { sentence: Size, count: Size = 1, first: Size, last: Size, evidence: Evidence }

// A clue has up to this many sentences on each side, if it needs them for their words.
const max_neighbors = 5

// A blackout at the edge of a sentence may stand for whole sentences. A copy may have this many
// before the first word that it shares.
const max_hidden_sentences = 30

// Returns one reveal for each gist, however often its text has been quoted.
pub fn find(dump: Dump) -> List<Reveal> { first_of_each_gist(all_reveals(dump), except: Set()) }

// The reveals that a delivery has brought, whichever of the two copies it had.
pub fn brought_by_delivery(before: Dump, after: Dump) -> List<Reveal> {
  all = all_reveals(after)
  known = gists_where(all, one => one.latest_document() < before.documents.size)
  first_of_each_gist(all, except: known)
}

// The reveals that a form of stamp has brought. A stamp may have been part of a reveal's gist, so
// one that has the same words for the same blackout isn't new either.
pub fn brought_by_stamp(before: Dump, after: Dump) -> List<Reveal> {
  (earlier, all) = (all_reveals(before), all_reveals(after))
  readings = Set.of(earlier.map(one => one.reading()))
  reworded = gists_where(all, one => readings.has(one.reading()))
  first_of_each_gist(all, except: gists_where(earlier, _ => true).union(reworded))
}

fn Reveal.latest_document(self) -> Size { max(@hidden.place.document, @shown.place.document) }

fn Reveal.reading(self) -> (Size, Size, List<Text>) { (@hidden.place.document, @blackout, @words) }

fn gists_where(all: [Reveal], is_wanted: fn(Reveal) -> Bool) -> Set<Text> {
  var found = Set<Text>()
  for one in all {
    if is_wanted(one) { _ = found.add(one.gist) }
  }

  found
}

fn first_of_each_gist(all: [Reveal], except: Set<Text>) -> List<Reveal> {
  var seen = Set<Text>()
  all
    .filter(one => not except.has(one.gist) and seen.add(one.gist))
    .sorted_by(one => (one.hidden.position(), Int(one.evidence), one.shown.position()))
}

// Those that are better to cite come first.
fn all_reveals(dump: Dump) -> List<Reveal> {
  corpus = Corpus.new(dump)
  (clues, sites) = clues_of(corpus)
  candidates =
    search.candidates(clues.map(clue => Stretch { first: clue.first, last: clue.last }), corpus)
  index = rare.Index.new(corpus)
  copies = List.filled_by(clues.size, id => {
    clues[id].copies(candidates.of(id) + clues[id].starts_by_rare_words(index, corpus), corpus)
  })

  pairs = pairing.pairs(sites, copies).filter(pair => {
    copies[pair.clue][pair.match_at].fills.any(fill => fill.is_telling)
  })

  subjects = Subjects.new(Set.of(pairs.map(pair => pair.clue)).map(id => clues[id]), corpus)
  pairs.flat_map(pair => {
    clue = clues[pair.clue].moved_to(pair.sentence)
    reveals_of(clue, copies[pair.clue][pair.match_at], subjects, corpus)
  })
}

// The different clues, and the sentences that first have each pair of them in each context.
fn clues_of(corpus: Corpus) -> (List<Clue>, List<Site>) {
  var clues = Map<ClueText, Clue>(), sites = Map<(Size?, Size?, Context), Site>()
  for sentence in 0..corpus.sentences.size {
    if not corpus.tokens_of(sentence, sentence).any(token => token.may_hide()) { continue }
    around = with_neighbors(sentence, corpus)
    wide = if around.first < around.last { around.position(edit clues, corpus) } else { none }
    narrow = Clue.alone(sentence).position(edit clues, corpus)
    context = contexts.of_blackout(sentence, corpus)
    site = Site { sentence, wide, narrow, is_short: is_short(sentence, corpus), context }
    _ = sites.get_or_insert((wide, narrow, context), site)
  }

  runs = lists.withheld_runs(corpus, sentence => {
    corpus.tokens_of(sentence, sentence).any(token => token.may_hide())
      and is_short(sentence, corpus)
  })

  for run in runs {
    wide = around_items(run, corpus).position(edit clues, corpus)
    var context = contexts.of_blackout(run.first, corpus)
    context.is_anchored_after = contexts.of_blackout(run.last, corpus).is_anchored_after
    site = Site { sentence: run.first, wide, narrow: none, is_short: true, context }
    _ = sites.get_or_insert((wide, none, context), site)
  }

  (clues.values(), sites.values())
}

// Which of its sentences a clue is for, and all that counts in its tokens.
type ClueText = (Int, Size, List<(u32, Link, Opening, [Bool; 3])>)

// Adds the clue if its text is new. Returns none if it shows too little to be looked for.
fn Clue.position(self, edit clues: Map<ClueText, Clue>, corpus: Corpus) -> Size? {
  text = corpus.tokens_of(@first, @last)
  if not has_enough_words(text) or partial.whole_tokens(text).is_empty() { return none }
  all = text.map(token => {
    notes = [token.spans_paragraphs, token.is_item_number, token.time is not none]
    (token.term, token.link, token.opens, notes)
  })

  key = (@sentence - @first, @count, all)
  clues.position_or_insert(key, self)
}

fn Clue.alone(sentence: Size) -> Clue {
  Clue { sentence, first: sentence, last: sentence, evidence: :one_sentence }
}

// The same clue, where another sentence has its text.
fn Clue.moved_to(self, sentence: Size) -> Clue {
  shift = sentence - @sentence
  Clue { ..self, sentence, first: @first + shift, last: @last + shift }
}

fn with_neighbors(sentence: Size, corpus: Corpus) -> Clue {
  widened(Stretch { first: sentence, last: sentence }, corpus, text => has_enough_words(text))
}

fn around_items(run: Stretch, corpus: Corpus) -> Clue {
  widened(run, corpus, text => has_enough_words(lists.without_numbers(text)))
}

fn widened(own: Stretch, corpus: Corpus, is_enough: fn([Token]) -> Bool) -> Clue {
  Stretch { first, last } = own
  var clue = Clue {
    sentence: first,
    count: last - first + 1,
    first,
    last,
    evidence: :with_neighbors,
  }

  for _ in 0..max_neighbors {
    clue.first = corpus.neighbor(clue.first, -1) else clue.first
    clue.last = corpus.neighbor(clue.last, 1) else clue.last
    if is_enough(partial.whole_tokens(corpus.tokens_of(clue.first, clue.last))) { break }
  }

  clue
}

fn has_enough_words(text: [Token]) -> Bool {
  text.count(token => token.is_visible_word()) >= matching.min_shared_words
}

fn is_short(sentence: Size, corpus: Corpus) -> Bool {
  not has_enough_words(partial.whole_tokens(corpus.tokens_of(sentence, sentence)))
}

// Where the clue's sentence is among its tokens.
fn Clue.offset(self, corpus: Corpus) -> Int {
  corpus.sentences[@sentence].start - corpus.sentences[@first].start
}

// What each sentence with blackouts says. A header says the same however its time is written, and
// one whose time was misread says what its clean copy does, so `timed` goes by what's written.
type Subjects { timed: Map<Text, Text> = Map() }

fn Subjects.new(clues: [Clue], corpus: Corpus) -> Subjects {
  var subjects = Subjects {}
  for clue in clues {
    if corpus.tokens_of(clue.first, clue.last).all(token => token.time is none) { continue }
    written = clue.written_subject(corpus)
    timed = clue.subject(corpus, text => letters_and_times(text, corpus))
    if timed != written { _ = subjects.timed.get_or_insert(written, timed) }
  }

  subjects
}

fn Subjects.of(self, sentence: Size, corpus: Corpus) -> Text {
  written = with_neighbors(sentence, corpus).written_subject(corpus)
  copy (@timed.get(written) else written)
}

fn Clue.written_subject(self, corpus: Corpus) -> Text {
  @subject(corpus, text => phrases.letters_of(text, corpus.vocabulary))
}

// A short sentence, such as "Thanks, ███", is known by its neighbors.
fn Clue.subject(self, corpus: Corpus, spell: fn([Token]) -> Text) -> Text {
  own = corpus.tokens_of(@sentence, @sentence)
  if has_enough_words(own) { return spell(own) }
  (text, offset) = (corpus.tokens_of(@first, @last), @offset(corpus))
  "{spell(text[..offset])}\n{spell(text[offset..])}"
}

// Has the id of each header's time in place of its words.
fn letters_and_times(text: [Token], corpus: Corpus) -> Text {
  var letters = "", start = 0
  for at, token in text {
    field = token.time else continue
    letters.add("{phrases.letters_of(text[start..at], corpus.vocabulary)}\t{field.id}\t")
    start = at + field.size
  }

  letters + phrases.letters_of(text[start..], corpus.vocabulary)
}

// Whether a copy that begins at this sentence soon has one of the clue's words. Otherwise a
// blackout at the clue's start could be filled with any sentence that comes before the copy.
fn Clue.may_begin_at(self, start: Size, words: Set<Size>, corpus: Corpus) -> Bool {
  for offset in 0..=@lookback(corpus) {
    sentence = corpus.neighbor(start, offset) else break
    if corpus.tokens_of(sentence, sentence).any(token => words.has(token.term)) { return true }
  }

  false
}

// How many sentences before one of the clue's words a copy may begin.
fn Clue.lookback(self, corpus: Corpus) -> Size {
  if @first == @last { return 0 }
  own = corpus.tokens_of(@sentence, @sentence)
  whole = partial.whole_tokens(own)
  is_at_edge = whole.first() != own.first() or whole.last() != own.last()
  @last - @first + if is_at_edge { max_hidden_sentences } else { 0 }
}

// The terms that a clear copy has too.
fn Clue.terms(self, corpus: Corpus) -> Set<Size> {
  Set.of(partial.whole_tokens(corpus.tokens_of(@first, @last)).map(token => token.term))
}

fn Clue.starts_by_rare_words(self, index: rare.Index, corpus: Corpus) -> List<Size> {
  lookback = @lookback(corpus)
  var starts = List<Size>()
  for sentence in index.sentences_with(@terms(corpus)) {
    for back in 0..=lookback { starts.push(corpus.neighbor(sentence, -back) else break) }
  }

  starts
}

// Tries the last start first, so that a blackout is filled with as little as fits, and a longer
// reading of the same place is left out, unless the times may rule out the shorter ones. Returns
// the copies in the dump's order.
fn Clue.copies(self, take starts: List<Size>, corpus: Corpus) -> List<Match> {
  own_start = @offset(corpus)
  own_end = own_start + corpus.tokens_of(@sentence, @sentence + @count - 1).size
  words = @terms(corpus)
  starts.sort()
  starts.dedup()
  var copies = List<Match>(), taken = Map<Edge, List<Context>>()
  for start in reverse starts {
    other = corpus.tokens_from(start)
    aligned = matching.align(Stretch { first: @first, last: @last }, start, corpus) else continue
    own = aligned.fills.filter(fill => own_start <= fill.blackout < own_end)
    document = corpus.sentences[start].document
    edges = word_edges(own, other).map(offset => (document, offset))
    context = @context_of(start, own, aligned.shared, corpus)
    shorter = edges.flat_map(edge => copy (taken.get(edge) else []))
    found = Match { document, text: other, fills: own, edges, context, shorter }
    if not (found.shorter.is_empty() or @may_replace_shorter(found, corpus)) { continue }
    if not @may_begin_at(start, words, corpus) { continue }
    if own.first() is some(fill) and @is_astray(start, fill, aligned.shared, corpus) { continue }
    for edge in found.edges { taken.get_or_insert(edge, []).push(context) }
    copies.push(found)
  }

  copies.reverse()
  copies
}

// A copy's blackout agrees with any text, so it doesn't show where a fill begins. One message's
// hidden signature would stand for another's text, and all up to the next footer for its signature.
fn Clue.is_astray(self, start: Size, fill: Fill, shared: [Size], corpus: Corpus) -> Bool {
  other = corpus.tokens_from(start)
  follows_blackout = other.get(fill.start - 1)?.kind == :blackout
  if not fill.is_telling or not (follows_blackout or fill.start == 0) { return false }

  // If the copy goes straight on as the clue does, its blackout is the clue's own.
  rest = corpus.tokens_of(@first, @last)[fill.blackout + 1..]
  if follows_blackout
      and rest.first()?.may_hide() == false
      and matching.has_same_words(rest, other[fill.start..fill.end], corpus.vocabulary) {
    return true
  }

  // So is one that ends the fill, unless the text before shows that the fill begins where it does.
  last = other[fill.end - 1]
  last.kind is :blackout
    and last.opens is not :nothing
    and shared[0] > fill.blackout
    and not @has_same_lead(start, corpus)
}

// Whether the clue and the copy both begin their documents, or the sentence before the copy is in
// the clear text that leads up to the clue.
fn Clue.has_same_lead(self, start: Size, corpus: Corpus) -> Bool {
  before = corpus.neighbor(start, -1) else return corpus.neighbor(@first, -1) is none
  lead = corpus.tokens_of(before, before)
  letters = phrases.letters_of(lead, corpus.vocabulary)
  for back in 1..=max_hidden_sentences {
    sentence = corpus.neighbor(@first, -back) else break
    own = corpus.tokens_of(sentence, sentence)
    if phrases.letters_of(own, corpus.vocabulary) == letters { return true }
    if matching.has_same_words(own, lead, corpus.vocabulary) { return true }
    if own.any(token => token.may_hide()) { break }
  }

  false
}

// A fill that begins with a blackout is withheld too, and has only run on into the older message.
fn Clue.may_replace_shorter(self, other: Match, corpus: Corpus) -> Bool {
  @evidence is :with_neighbors
    and other.shorter.all(context => context.differs_in_time(other.context))
    and not other.text[other.fills[0].start].may_hide()
    and is_short(@sentence, corpus)
}

// That of the copy that begins at sentence `start`. One that reveals nothing has no time.
fn Clue.context_of(self, start: Size, fills: [Fill], shared: [Size], corpus: Corpus) -> Context {
  var context = Context {
    sent: none,
    is_anchored_before: @shares(@sentence - 1, shared, corpus),
    is_anchored_after: @shares(@sentence + @count, shared, corpus),
  }

  (document, other) = (corpus.sentences[start].document, corpus.tokens_from(start))
  fill = fills.first_where(fill => fill.is_telling) else return context
  word = other[fill.start..fill.end].first_where(token => token.is_visible_word())
  context.sent = corpus.timelines[document].sent_at((word else other[fill.start]).start)
  if shared[0] > fill.blackout {
    context.resumed = corpus.timelines[document].sent_at(other[fill.end].start)
  }

  context
}

// Whether a copy has enough of one of the clue's sentences to match it. It may hide the rest.
fn Clue.shares(self, sentence: Int, shared: [Size], corpus: Corpus) -> Bool {
  if not (@first <= sentence <= @last) { return false }
  Sentence { start, end, .. } = corpus.sentences[sentence]
  clue_start = corpus.sentences[@first].start
  shared.count(at => start <= clue_start + at < end) >= matching.min_shared_words
}

// Where the first word that each fill touches begins, and where its last one ends. A word with
// many fills is only gone over once.
fn word_edges(fills: [Fill], other: [Token]) -> List<Size> {
  var edges = List<Size>(), end = 0
  for fill in fills {
    if fill.end <= end { continue }
    var first = fill.start
    while other[first].link is not :apart { first -= 1 }
    end = fill.end
    while other.get(end) is some(next) and next.link is not :apart { end += 1 }
    edges.extend([other[first].start, other[end - 1].end])
  }

  edges
}

// One for each of the clue's sentences that the copy shows more of.
fn reveals_of(clue: Clue, other: Match, subjects: Subjects, corpus: Corpus) -> List<Reveal> {
  clue_start = corpus.sentences[clue.first].start
  var found = List<Reveal>(), rest = other.fills[..]
  for sentence in clue.sentence..clue.sentence + clue.count {
    Sentence { start, end, .. } = corpus.sentences[sentence]
    count = rest.partition_point(fill => clue_start + fill.blackout < end)
    own = rest[..count].map(fill => Fill { ..fill, blackout: clue_start + fill.blackout - start })
    if reveal_of(sentence, own, other, clue.evidence, subjects, corpus) is some(one) {
      found.push(one)
    }

    rest = rest[count..]
  }

  found
}

// `fills` count their blackouts from the sentence's start. Returns none if the copy has the same
// words blacked out.
fn reveal_of(
  sentence: Size,
  fills: [Fill],
  other: Match,
  evidence: Evidence,
  subjects: Subjects,
  corpus: Corpus,
) -> Reveal? {
  text = corpus.texts[other.document]
  telling = fills.filter(fill => fill.is_telling)
  quotes = quoting.Source { text, tokens: other.text }.quotes(telling)
  shown = Span { start: (try quotes.first()).start, end: (try quotes.last()).end }
  letters =
    fills.map(fill => phrases.letters_of(other.text[fill.start..fill.end], corpus.vocabulary))
  own = corpus.tokens_of(sentence, sentence)
  hidden = Span { start: own[0].start, end: own[own.size - 1].end }
  Reveal {
    hidden: corpus.quote(corpus.sentences[sentence].document, hidden),
    blackout: own[telling[0].blackout].start,
    shown: corpus.quote(other.document, shown),
    words: quotes.map(span => paragraphs.on_one_line(text[span.start..span.end])),
    evidence,
    gist: "{subjects.of(sentence, corpus)}\n{letters.join("\n")}",
  }
}
