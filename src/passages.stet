// Splits a document into passages, and gives repeats the same wording.
import ./answers { Exchange }
import ./flow
import ./header_repeats { Header }
import ./line_numbers { Lines, line_at }
import ./messages { Headings }
import ./numbering { Numbering }
import ./paragraphs { Span }
import ./phrases { Phrase, Statement, figures_in }
import ./splitting { Piece, pieces_of }
import ./tokens { Token, Vocabulary }

// A dump's wordings are numbered from 0. Two passages are folded together only if theirs are equal.
pub data Passage { wording: Size, lines: Lines, word_count: Size }

// A passage that has no wording yet. `phrase` is its phrase's id, and `start` an offset.
data Draft {
  phrase: Size,
  needs_neighbors: Bool,
  has_question: Bool,
  start: Size,
  lines: Lines,
  word_count: Size,
}

// All that counts when passages are compared.
data Wording {
  statement: Statement,

  // The id of the exchange that it's in. With this, a question that has a new answer is new too.
  exchange: Size?,

  // The phrase that it answers. One exchange may give the same answer to two questions, and only
  // this tells those apart.
  question: Size?,
}

// The passages of each of a dump's texts, and how many wordings they have.
pub fn of_texts(texts: [Str], forms: [Text]) -> (List<List<Passage>>, Size) {
  var vocabulary = Vocabulary.new(), phrases = Numbering<Phrase>(), headers = Map<Size, Header>()
  drafts =
    texts.map(text => split_document(text, forms, edit vocabulary, edit phrases, edit headers))
  firsts = header_repeats.first_repeats(phrases.count(), headers)
  var wordings = Numbering<Wording>(), exchanges = Numbering<Exchange>()
  documents = drafts.map(own => with_wordings(own, firsts, edit exchanges, edit wordings))
  (documents, wordings.count())
}

fn with_wordings(
  drafts: [Draft],
  firsts: [Size],
  edit exchanges: Numbering<Exchange>,
  edit wordings: Numbering<Wording>,
) -> List<Passage> {
  // Each passage keeps its lines. Its wording stands for the first repeat of its phrase, and always
  // will.
  claim result.size == drafts.size
  claim every at, draft in drafts { completes(result[at], draft, firsts, wordings) }
  claim wordings.extends(old wordings)

  // An answer's wording stands for its question too, so it's never that of an answer to another.
  claim every at in 0..drafts.size {
    wordings.value_of(result[at].wording).question == question_of(drafts, at, firsts)
  }

  said = drafts.map(draft => firsts[draft.phrase])
  statements = List.filled_by(drafts.size, at => {
    sides = (said.get(at - 1), said.get(at + 1))
    Statement { phrase: said[at], neighbors: if drafts[at].needs_neighbors { sides } else { none } }
  })

  own_exchanges = answers.exchanges_of(statements, edit exchanges, at => drafts[at].has_question)
  var passages = List<Passage>()
  for at, draft in drafts {
    invariant passages.size == at and wordings.extends(old wordings)

    question = if draft.has_question { said.get(at - 1) } else { none }
    wording = Wording { statement: statements[at], question, exchange: own_exchanges[at] }
    passages.push(Passage {
      wording: wordings.id_of(wording),
      lines: draft.lines,
      word_count: draft.word_count,
    })
  }

  passages
}

spec fn question_of(drafts: [Draft], at: Int, firsts: [Size]) -> Size? {
  if drafts.get(at)?.has_question == true and drafts.get(at - 1) is some(before) {
    firsts.get(before.phrase)
  } else {
    none
  }
}

spec fn completes(
  passage: Passage,
  draft: Draft,
  firsts: [Size],
  wordings: Numbering<Wording>,
) -> Bool {
  passage.lines == draft.lines
    and passage.wording < wordings.count()
    and firsts.get(draft.phrase) == wordings.value_of(passage.wording).statement.phrase
    and (wordings.value_of(passage.wording).statement.neighbors is not none)
      == draft.needs_neighbors
}

// Also records the text's dated header blocks.
fn split_document(
  text: Str,
  forms: [Text],
  edit vocabulary: Vocabulary,
  edit phrases: Numbering<Phrase>,
  edit headers: Map<Size, Header>,
) -> List<Draft> {
  claim phrases.extends(old phrases)

  flowed = flow.of(text, forms)
  lines = messages.lines_of(flowed)
  headings = Headings.new(lines)
  all = tokens.tokenize(flowed, headings.roles(), edit vocabulary, :words)
  drafts = draft_each_piece(text, all, vocabulary, edit phrases)
  for block in headings.dated_blocks() {
    whole = drafts[drafts.partition_point(draft => draft.start < block.lines[0].start)]
    header_repeats.record(edit headers, whole.phrase, block, edit vocabulary)
  }

  drafts
}

fn draft_each_piece(
  text: Str,
  all: [Token],
  vocabulary: Vocabulary,
  edit phrases: Numbering<Phrase>,
) -> List<Draft> {
  // There's a passage for each piece, with that piece's lines, numbers, signs and negations.
  claim result.size == pieces_of(all).size
  claim every at, piece in pieces_of(all) { describes(result[at], piece, text, all, phrases) }
  claim phrases.extends(old phrases)

  pieces = pieces_of(all)
  breaks = line_numbers.line_breaks(text)
  var drafts = List<Draft>()
  for at, piece in pieces {
    invariant drafts.size == at and phrases.extends(old phrases)

    own = all[piece.start..piece.end]
    drafts.push(Draft {
      phrase: phrases.id_of(Phrase.of(own, vocabulary)),
      needs_neighbors: piece.needs_neighbors,
      has_question: answers.has_question(piece, all, text),
      start: own[0].start,
      lines: Lines.of_span(Span { start: own[0].start, end: own[own.size - 1].end }, breaks),
      word_count: tokens.word_count(own),
    })
  }

  drafts
}

spec fn describes(
  draft: Draft,
  piece: Piece,
  text: Str,
  all: [Token],
  phrases: Numbering<Phrase>,
) -> Bool {
  piece.start < piece.end <= all.size
    and draft.lines.first == line_at(text, all[piece.start].start)
    and draft.lines.last == line_at(text, all[piece.end - 1].end)
    and draft.phrase < phrases.count()
    and phrases.value_of(draft.phrase).figures == figures_in(all[piece.start..piece.end])
}
