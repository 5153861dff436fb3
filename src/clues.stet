// Chooses the text that's looked for in other copies, to fill each blackout.
import ./contexts { Context }
import ./corpus { Corpus, Stretch }
import ./lists
import ./matching
import ./pairing { Site }
import ./partial
import ./tokens { Link, Opening, Token }

// How much of the two copies agrees. One sentence could be a stock phrase.
pub type Evidence = with_neighbors | one_sentence

// The sentences from `first` to `last` are looked for, to fill the blackouts of `count` of them,
// from `sentence` on. That's just one, except for a run of withheld items.
pub data Clue { sentence: Size, count: Size = 1, first: Size, last: Size, evidence: Evidence }

// A clue has up to this many sentences on each side, if it needs them for their words.
const max_neighbors = 5

// Clues that have one text have the same copies. `sentences_before` and `count` say which of its
// sentences a clue is for.
data ClueText { sentences_before: Int, count: Size, tokens: List<ClueToken> }

// A token's term, and all else that counts when it's matched. As records, these took 20 times as
// long to hash.
type ClueToken = (u32, Link, Opening, Special)

// No token is two of these, since they're a blackout, a number with a period and part of a time.
type Special = ordinary | spans_paragraphs | item_number | begins_time

fn Special.of(token: Token) -> Special {
  if token.spans_paragraphs { return :spans_paragraphs }
  if token.is_item_number { return :item_number }
  if token.time is none { :ordinary } else { :begins_time }
}

// The different clues, and the sentences that first have each pair of them in each context.
pub fn clues_of(corpus: Corpus) -> (List<Clue>, List<Site>) {
  var chosen = Chosen {}
  for sentence in 0..corpus.sentences.size {
    if not corpus.has_blackout(sentence) { continue }
    around = Clue.with_neighbors(sentence, corpus)
    wide = if around.first < around.last { chosen.add_clue(around, corpus) } else { none }
    narrow = chosen.add_clue(Clue.alone(sentence), corpus)
    chosen.add_site(Stretch { first: sentence, last: sentence }, wide, narrow, corpus)
  }

  runs = lists.withheld_runs(corpus, at => corpus.has_blackout(at) and shows_too_little(at, corpus))
  for run in runs {
    wide = chosen.add_clue(Clue.around_items(run, corpus), corpus)
    chosen.add_site(run, wide, none, corpus)
  }

  (chosen.clues.values(), chosen.sites.values())
}

type Chosen {
  clues: Map<ClueText, Clue> = Map(),
  sites: Map<(Size?, Size?, Context), Site> = Map(),  // by their two clues and their context
}

// Adds the clue if its text is new, and returns the position of that text. Returns none if it shows
// too little to be looked for.
fn Chosen.add_clue(edit self, clue: Clue, corpus: Corpus) -> Size? {
  text = corpus.tokens_of(clue.first, clue.last)
  if not has_enough_words(text) or partial.whole_tokens(text).is_empty() { return none }
  all = text.map(token => (token.term, token.link, token.opens, Special.of(token)))
  key = ClueText { sentences_before: clue.sentence - clue.first, count: clue.count, tokens: all }
  @clues.position_or_insert(key, clue)
}

// `own` is the sentences whose blackouts the clues are for.
fn Chosen.add_site(edit self, own: Stretch, wide: Size?, narrow: Size?, corpus: Corpus) {
  context = contexts.of_blackouts(own, corpus)
  _ = @sites.get_or_insert_by((wide, narrow, context), () => Site {
    sentence: own.first,
    wide,
    narrow,
    shows_too_little: shows_too_little(own.first, corpus),
    context,
  })
}

fn Clue.alone(sentence: Size) -> Clue {
  Clue { sentence, first: sentence, last: sentence, evidence: :one_sentence }
}

// The same clue, where another sentence has its text.
pub fn Clue.moved_to(self, sentence: Size) -> Clue {
  shift = sentence - @sentence
  Clue { ..self, sentence, first: @first + shift, last: @last + shift }
}

pub fn Clue.with_neighbors(sentence: Size, corpus: Corpus) -> Clue {
  widened(Stretch { first: sentence, last: sentence }, corpus, text => has_enough_words(text))
}

fn Clue.around_items(run: Stretch, corpus: Corpus) -> Clue {
  widened(run, corpus, text => has_enough_words(lists.without_numbers(text)))
}

fn widened(own: Stretch, corpus: Corpus, is_enough: fn([Token]) -> Bool) -> Clue {
  Stretch { first, last } = own
  var clue = Clue {
    sentence: first,
    count: last - first + 1,
    first,
    last,
    evidence: :with_neighbors,
  }

  for _ in 0..max_neighbors {
    clue.first = corpus.neighbor(clue.first, -1) else clue.first
    clue.last = corpus.neighbor(clue.last, 1) else clue.last
    if is_enough(partial.whole_tokens(corpus.tokens_of(clue.first, clue.last))) { break }
  }

  clue
}

pub fn has_enough_words(text: [Token]) -> Bool {
  text.count(token => token.is_visible_word()) >= matching.min_shared_words
}

// Such a sentence is only matched together with its neighbors.
pub fn shows_too_little(sentence: Size, corpus: Corpus) -> Bool {
  not has_enough_words(partial.whole_tokens(corpus.tokens_of(sentence, sentence)))
}

pub fn Clue.stretch(self) -> Stretch { Stretch { first: @first, last: @last } }

// Where the clue's sentence is among its tokens.
pub fn Clue.offset(self, corpus: Corpus) -> Int {
  corpus.sentences[@sentence].start - corpus.sentences[@first].start
}
