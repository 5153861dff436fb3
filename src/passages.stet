// Splits a document into passages, and gives repeats the same wording.
import ./flow
import ./line_numbers { Lines, line_at }
import ./messages { DatedBlock, Headings }
import ./numbering { Numbering }
import ./paragraphs { Span }
import ./sending { ExactTime }
import ./splitting { Piece, pieces_of }
import ./tokens { Token, Vocabulary }

// A dump's wordings are numbered from 0. Two passages are folded together only if theirs are equal.
pub data Passage { wording: Size, lines: Lines, word_count: Size }

// What a passage says. `letters` has no spaces between ordinary words, because scanners split and
// join them. `figures` has the terms of the numbers, their signs and the negations.
data Phrase { letters: Text, figures: List<u32> }

// A passage that has no wording yet. `phrase` is its phrase's id, and `start` an offset.
// It has a question if it's an answer, and follows a passage that isn't a heading.
data Draft {
  phrase: Size,
  needs_neighbors: Bool,
  has_question: Bool,
  start: Size,
  lines: Lines,
  word_count: Size,
}

// Header blocks that have the same gist are repeats. `others` is what their other lines say.
data Gist { instant: ExactTime, zone: Phrase, others: Phrase }

// A passage's phrase, and those around it if it's made of short sentences.
data Statement { phrase: Size, neighbors: (Size?, Size?)? }

// A question and its answer. An answer may be the question of the next, as in "A. No. Q. Why?".
type Exchange = List<Statement>

// All that counts when passages are compared. `question` is a phrase, and `exchange` a position
// among a dump's different ones, so the passages of an exchange repeat together or not at all.
data Wording { statement: Statement, question: Size?, exchange: Size? }

// The passages of each of a dump's texts, and how many wordings they have.
pub fn of_texts(texts: [Str], forms: [Text]) -> (List<List<Passage>>, Size) {
  var vocabulary = Vocabulary.new(), phrases = Numbering<Phrase>(), gists = Map<Size, Gist>()
  drafts = texts.map(text => drafts_of(text, forms, edit vocabulary, edit phrases, edit gists))
  firsts = first_repeats(phrases.count(), gists)
  var wordings = Numbering<Wording>(), exchanges = Numbering<Exchange>()
  documents = drafts.map(own => passages_of(own, firsts, edit exchanges, edit wordings))
  (documents, wordings.count())
}

// For each phrase, the first that it's a repeat of, which may be itself. A phrase has at most one
// gist, so no third header can join two that differ. A header whose time was misread has the phrase
// of its clean copy, and so goes wherever that does.
fn first_repeats(phrase_count: Size, gists: Map<Size, Gist>) -> List<Size> {
  claim result.size == phrase_count

  // Two phrases are repeats just if they're headers that have one gist.
  claim every one in 0..phrase_count {
    every other in 0..one {
      (result[one] == result[other]) == (gists.has(one) and gists.get(one) == gists.get(other))
    }
  }

  // Whatever else is in the dump, they then agree in their time and zone, and in the numbers, signs
  // and negations of their other lines.
  claim every one in 0..phrase_count {
    every other in 0..one {
      if result[one] == result[other] {
        gists.get(one) is some(own)
          and gists.get(other) is some(theirs)
          and (own.instant, own.zone) == (theirs.instant, theirs.zone)
          and own.others.figures == theirs.others.figures
      }
    }
  }

  var firsts = List<Size>(), by_gist = Map<Gist, Size>()
  for phrase in 0..phrase_count {
    invariant firsts.size == phrase
    invariant every gist, first in by_gist { first < phrase and gists.get(first) == gist }
    invariant every done, first in firsts {
      if gists.get(done) is some(gist) { by_gist.get(gist) == first } else { first == done }
    }

    firsts.push(
      if gists.get(phrase) is some(gist) { by_gist.get_or_insert(gist, phrase) } else { phrase }
    )
  }

  firsts
}

fn passages_of(
  drafts: [Draft],
  firsts: [Size],
  edit exchanges: Numbering<Exchange>,
  edit wordings: Numbering<Wording>,
) -> List<Passage> {
  // Each passage keeps its lines. Its wording stands for the first repeat of its phrase, and always
  // will.
  claim result.size == drafts.size
  claim every at, draft in drafts { completes(result[at], draft, firsts, wordings) }
  claim wordings.extends(old wordings)

  // An answer's wording stands for its question too, so it's never that of an answer to another.
  claim every at in 0..drafts.size {
    wordings.value_of(result[at].wording).question == question_of(drafts, at, firsts)
  }

  said = drafts.map(draft => firsts[draft.phrase])
  statements = List.filled_by(drafts.size, at => {
    sides = (said.get(at - 1), said.get(at + 1))
    Statement { phrase: said[at], neighbors: if drafts[at].needs_neighbors { sides } else { none } }
  })

  own_exchanges = exchanges_of(drafts, statements, edit exchanges)
  var passages = List<Passage>()
  for at, draft in drafts {
    invariant passages.size == at and wordings.extends(old wordings)

    question = if draft.has_question { said.get(at - 1) } else { none }
    wording = Wording { statement: statements[at], question, exchange: own_exchanges[at] }
    passages.push(Passage {
      wording: wordings.id_of(wording),
      lines: draft.lines,
      word_count: draft.word_count,
    })
  }

  passages
}

// For each passage, the position in `known` of the exchange that it's part of.
fn exchanges_of(
  drafts: [Draft],
  statements: [Statement],
  edit known: Numbering<Exchange>,
) -> List<Size?> {
  var all = List<Size?>()
  for end in 1..=drafts.size {
    if drafts.get(end)?.has_question == true { continue }
    own = statements[all.size..end]
    all.grow_to(end, if own.size > 1 { known.id_of(copy own) } else { none })
  }

  all
}

spec fn question_of(drafts: [Draft], at: Int, firsts: [Size]) -> Size? {
  if drafts.get(at)?.has_question == true and drafts.get(at - 1) is some(before) {
    firsts.get(before.phrase)
  } else {
    none
  }
}

spec fn completes(
  passage: Passage,
  draft: Draft,
  firsts: [Size],
  wordings: Numbering<Wording>,
) -> Bool {
  passage.lines == draft.lines
    and passage.wording < wordings.count()
    and firsts.get(draft.phrase) == wordings.value_of(passage.wording).statement.phrase
    and (wordings.value_of(passage.wording).statement.neighbors is not none)
      == draft.needs_neighbors
}

// Also adds the gists of the text's dated header blocks, by their phrases.
fn drafts_of(
  text: Str,
  forms: [Text],
  edit vocabulary: Vocabulary,
  edit phrases: Numbering<Phrase>,
  edit gists: Map<Size, Gist>,
) -> List<Draft> {
  claim phrases.extends(old phrases)

  flowed = flow.of(text, forms)
  lines = messages.lines_of(flowed)
  headings = Headings.new(lines)
  all = tokens.tokenize(flowed, headings.roles(), edit vocabulary, :words)
  drafts = drafts_in(text, all, vocabulary, edit phrases)
  for block in headings.dated_blocks() {
    whole = drafts[drafts.partition_point(draft => draft.start < block.lines[0].start)]

    // A copy whose zone was wrapped or misread takes less of it for one, so a cleaner copy decides.
    zone = phrase_of(tokens.of_heading(block.time.zone, edit vocabulary), vocabulary)
    if gists.get(whole.phrase) is some(known) and known.zone.letters.size >= zone.letters.size {
      continue
    }

    gists[whole.phrase] = gist_of(block, zone, edit vocabulary)
  }

  drafts
}

fn gist_of(block: DatedBlock, take zone: Phrase, edit vocabulary: Vocabulary) -> Gist {
  // It has the block's time, and the numbers, signs and negations of its other text.
  claim result.instant == block.time.exact
  claim any tokens.of_heading(text, _) returned found {
    text == block.other_text() and result.others.figures == figures_in(found)
  }

  // These are scanned again, since whether a line's last mark counts depends on what follows it.
  others = tokens.of_heading(block.other_text(), edit vocabulary)
  Gist { instant: block.time.exact, zone, others: phrase_of(others, vocabulary) }
}

fn drafts_in(
  text: Str,
  all: [Token],
  vocabulary: Vocabulary,
  edit phrases: Numbering<Phrase>,
) -> List<Draft> {
  // There's a passage for each piece, with that piece's lines, numbers, signs and negations.
  claim result.size == pieces_of(all).size
  claim every at, piece in pieces_of(all) { describes(result[at], piece, text, all, phrases) }
  claim phrases.extends(old phrases)

  pieces = pieces_of(all)
  breaks = line_numbers.line_breaks(text)
  var drafts = List<Draft>()
  for at, piece in pieces {
    invariant drafts.size == at and phrases.extends(old phrases)

    own = all[piece.start..piece.end]
    drafts.push(Draft {
      phrase: phrases.id_of(phrase_of(own, vocabulary)),
      needs_neighbors: piece.needs_neighbors,
      has_question: all.get(piece.start - 1)?.is_in_heading == false and is_answer(own, text),
      start: own[0].start,
      lines: Lines.of_span(Span { start: own[0].start, end: own[own.size - 1].end }, breaks),
      word_count: tokens.word_count(own),
    })
  }

  drafts
}

// True of "A. Yes" and, with its line's number, "12 A: Yes", but not of "10:30 A.M. We left".
fn is_answer(own: [Token], text: Str) -> Bool {
  at = own.find_where(token => {
    token.kind is not :symbol
      and not text.bytes[token.start..token.end].all(byte => byte.is_digit())
  }) else return false

  rest = text[own[at].start..]
  rest.first_bytes(2) is "A." | "A:" and not (at > 0 and rest.starts_with("A.M."))
}

spec fn describes(
  draft: Draft,
  piece: Piece,
  text: Str,
  all: [Token],
  phrases: Numbering<Phrase>,
) -> Bool {
  piece.start < piece.end <= all.size
    and draft.lines.first == line_at(text, all[piece.start].start)
    and draft.lines.last == line_at(text, all[piece.end - 1].end)
    and draft.phrase < phrases.count()
    and phrases.value_of(draft.phrase).figures == figures_in(all[piece.start..piece.end])
}

fn phrase_of(own: [Token], vocabulary: Vocabulary) -> Phrase {
  claim result.figures == figures_in(own)

  figures =
    own.filter(token => token.kind is :number | :symbol | :negation).map(token => token.term)
  Phrase { letters: letters_of(own, vocabulary), figures }
}

spec fn figures_in(own: [Token]) -> [u32] {
  own
    .filter(token => token.kind is :number or token.kind is :symbol or token.kind is :negation)
    .map(token => token.term)
}

pub fn letters_of(own: [Token], vocabulary: Vocabulary) -> Text {
  var letters = ""
  for at, token in own {
    // "No. Charges filed" isn't "No charges filed".
    if token.opens is not :nothing and own.get(at - 1)?.kind == :negation { letters.push('.') }
    shape = vocabulary.term(token.term).shape
    if token.kind is :word { letters.add(shape) } else { letters.add(" {shape} ") }
  }

  letters
}
