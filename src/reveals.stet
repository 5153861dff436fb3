// Finds the blackouts whose words another copy shows. It chooses clues, finds their copies, pairs
// each copy with the sentence to cite, and keeps the best reveal of each gist. Each of those steps
// has a module of its own.
import ./alignment { Fill }
import ./clues { Clue, Evidence, clues_of }
import ./copies { Match, copies_of }
import ./corpus { Corpus, Quote, Sentence }
import ./dump { Dump }
import ./gists { Subjects }
import ./pairing
import ./paragraphs { Span }
import ./quoting

// `hidden` is a sentence with blackouts, and `shown` is where another copy has `words` for them.
// `blackout` is the offset of the first that's filled. Reveals have the same `gist` if they fill in
// the same text with the same words.
pub data Reveal {
  hidden: Quote,
  blackout: Size,
  shown: Quote,
  words: List<Text>,
  evidence: Evidence,
  gist: Text,
}

// Returns one reveal for each gist, however often its text has been quoted.
pub fn find(dump: Dump) -> List<Reveal> { first_of_each_gist(all_reveals(dump), except: Set()) }

// The reveals that a delivery has brought, whichever of the two copies it had.
pub fn brought_by_delivery(before: Dump, after: Dump) -> List<Reveal> {
  all = all_reveals(after)
  known = gists_where(all, one => one.latest_document() < before.documents.size)
  first_of_each_gist(all, except: known)
}

// The reveals that a form of stamp has brought. A stamp may have been part of a reveal's gist, so
// one that has the same words for the same blackout isn't new either.
pub fn brought_by_stamp(before: Dump, after: Dump) -> List<Reveal> {
  (earlier, all) = (all_reveals(before), all_reveals(after))
  readings = Set.of(earlier.map(one => one.reading()))
  reworded = gists_where(all, one => readings.has(one.reading()))
  first_of_each_gist(all, except: gists_where(earlier, _ => true).union(reworded))
}

fn Reveal.latest_document(self) -> Size { max(@hidden.place.document, @shown.place.document) }

fn Reveal.reading(self) -> (Size, Size, List<Text>) { (@hidden.place.document, @blackout, @words) }

fn gists_where(all: [Reveal], is_wanted: fn(Reveal) -> Bool) -> Set<Text> {
  var found = Set<Text>()
  for one in all {
    if is_wanted(one) { _ = found.add(one.gist) }
  }

  found
}

fn first_of_each_gist(all: [Reveal], except: Set<Text>) -> List<Reveal> {
  var seen = Set<Text>()
  all
    .filter(one => not except.has(one.gist) and seen.add(one.gist))
    .sorted_by(one => (one.hidden.position(), Int(one.evidence), one.shown.position()))
}

// Those that are better to cite come first.
fn all_reveals(dump: Dump) -> List<Reveal> {
  corpus = Corpus.new(dump)
  (clues, sites) = clues_of(corpus)
  copies = copies_of(clues, corpus)
  pairs = pairing.pairs(sites, copies).filter(pair => {
    copies[pair.clue][pair.match_at].fills.any(fill => fill.is_telling)
  })

  subjects = Subjects.new(Set.of(pairs.map(pair => pair.clue)).map(id => clues[id]), corpus)
  pairs.flat_map(pair => {
    clue = clues[pair.clue].moved_to(pair.sentence)
    reveals_of(clue, copies[pair.clue][pair.match_at], subjects, corpus)
  })
}

// One for each of the clue's sentences that the copy shows more of.
fn reveals_of(clue: Clue, other: Match, subjects: Subjects, corpus: Corpus) -> List<Reveal> {
  clue_start = corpus.sentences[clue.first].start
  var found = List<Reveal>(), rest = other.fills[..]
  for sentence in clue.sentence..clue.sentence + clue.count {
    Sentence { start, end, .. } = corpus.sentences[sentence]
    count = rest.partition_point(fill => clue_start + fill.blackout < end)
    own = rest[..count].map(fill => Fill { ..fill, blackout: clue_start + fill.blackout - start })
    if reveal_of(sentence, own, other, clue.evidence, subjects, corpus) is some(one) {
      found.push(one)
    }

    rest = rest[count..]
  }

  found
}

// `fills` count their blackouts from the sentence's start. Returns none if the copy has the same
// words blacked out.
fn reveal_of(
  sentence: Size,
  fills: [Fill],
  other: Match,
  evidence: Evidence,
  subjects: Subjects,
  corpus: Corpus,
) -> Reveal? {
  text = corpus.texts[other.document]
  telling = fills.filter(fill => fill.is_telling)
  quotes = quoting.Source { text, tokens: other.text }.quotes(telling)
  shown = Span { start: (try quotes.first()).start, end: (try quotes.last()).end }
  own = corpus.tokens_of(sentence, sentence)
  hidden = Span { start: own[0].start, end: own[own.size - 1].end }
  Reveal {
    hidden: corpus.quote(corpus.sentences[sentence].document, hidden),
    blackout: own[telling[0].blackout].start,
    shown: corpus.quote(other.document, shown),
    words: quotes.map(span => paragraphs.on_one_line(text[span.start..span.end])),
    evidence,
    gist: subjects.gist(sentence, fills, other.text, corpus),
  }
}
