// Finds the sentences at which a copy of each clue may begin, so that few have to be aligned.
//
// All the clues are compared with all the sentences at once. They start as one group, which is
// divided by each next word, so a word that thousands of rows share is only passed once for each.
// Nothing depends on how rare a word is. The steps are those of src/alignment.stet, except that a
// gap may end wherever a blackout could. They have to allow whatever src/matching.stet does.
//
// That finds every clear copy. It finds one with blackouts of its own if the two have up to
// `max_mixed_gaps`, neither hides part of a word, and the copy hides no whole sentence.
// src/rare.stet looks for the rest.
import ./alignment
import ./corpus { Corpus, Stretch }
import ./lists
import ./matching
import ./outline { Cell, Outline }
import ./tokens { TimeTokens }

// How far a clue or a document has been read. `text` is its number, and `at` and `end` are
// positions in the outline. The reading began at sentence `from`, or at a later one.
data Cursor { text: u32, from: u32, at: u32, end: u32 }

// Clues, and copies that agree with all of them so far. Both are in order of text and position.
data Group { clues: List<Cursor>, copies: List<Cursor>, passed: Passed }

// What a group has gone over. It's mixed if any of those gaps were the copies' own.
data Passed { words: Int = 0, gaps: Int = 0, is_mixed: Bool = false }

// Each gap in either text doubles the ways to line them up, as in two lists of hidden addresses.
const max_mixed_gaps = 4

type Side = clue | other

// What decides where a gap can end, apart from its size. It's partial unless it's one blackout.
data GapKind { is_partial: Bool, may_span_paragraphs: Bool, is_sentence: Bool, ends_sentence: Bool }

// Stands for all of a group's gaps of one kind. The longest has `size` tokens, and `next_terms`
// has the words that follow them. Nothing shows where ██'s ends if a blackout comes next.
type Gap {
  kind: GapKind,
  side: Side,
  hides_blackouts: Bool,
  size: Size = 0,
  next_terms: Set<u32> = Set(),
  precedes_time: Bool = false,
  may_end_anywhere: Bool = false,
}

// For each clue, lists of sentences. The clues of one group share a list.
pub type Candidates { by_clue: List<List<Frozen<List<Size>>>> }

// These are in no order, and may be repeated.
pub fn Candidates.of(self, clue: Size) -> List<Size> {
  @by_clue[clue].flat_map(list => copy list.value)
}

type Search {
  cells: [Cell],
  starts: [Size],
  times: read Map<Size, TimeTokens>,
  pending: List<Group>,
  found: Candidates,
}

pub fn candidates(clues: [Stretch], corpus: Corpus) -> Candidates {
  found = Candidates { by_clue: List.filled(clues.size, []) }
  if clues.is_empty() { return found }

  outline = Outline.new(corpus)
  first = first_group(clues, corpus, outline.starts)
  pending: List<Group> = [first.as_items(clues, corpus), first]
  var search = Search {
    cells: outline.cells,
    starts: outline.starts,
    times: outline.times,
    pending,
    found,
  }

  while search.pending.pop() is some(group) { search.divide(group) }
  take search.found
}

fn first_group(clues: [Stretch], corpus: Corpus, starts: [Size]) -> Group {
  var group = Group { clues: [], copies: [], passed: Passed {} }
  for id, clue in clues {
    (at, end) = (u32(starts[clue.first]), u32(starts[clue.last + 1]))
    group.clues.push(Cursor { text: u32(id), from: u32(clue.first), at, end })
  }

  for id, sentence in corpus.sentences {
    (at, end) = (u32(starts[id]), u32(starts[id] + corpus.tokens_from(id).size))
    group.copies.push(Cursor { text: u32(sentence.document), from: u32(id), at, end })
  }

  group
}

// The texts that may begin an item, each with its own number and without the next item's.
fn Group.as_items(self, clues: [Stretch], corpus: Corpus) -> Group {
  var items = @clues.filter_map(clue => clue.at_number(corpus))
  for edit item in items {
    last = clues[item.text].last
    if lists.without_next_number(corpus.tokens_of(last, last)) is not none { item.end -= 1 }
  }

  Group {
    clues: items,
    copies: @copies.filter_map(other => other.at_number(corpus)),
    passed: @passed,
  }
}

// It's at the start of a sentence, and its number may have ended the one before.
fn Cursor.at_number(self, corpus: Corpus) -> Cursor? {
  Cursor { ..self, at: @at - try lists.distance_to_number(@from, corpus) }
}

fn Search.divide(edit self, take group: Group) {
  Passed { words, gaps, is_mixed } = group.passed
  if words >= matching.min_shared_words or not is_mixed {
    @report(group.clues.filter(clue => @has_ended(clue)), group.copies)
  }

  group.clues.retain(clue => not @has_ended(clue))
  group.copies.retain(other => other.at < other.end)

  // Each gap leads to more places. So after many, it's quicker to align a few texts outright.
  if min(text_count(group.clues), group.copies.size) < max(gaps, 1) {
    return @report(group.clues, group.copies)
  }

  if gaps < max_mixed_gaps or not is_mixed { @pass_gaps(group, :clue) }
  if gaps < max_mixed_gaps { @pass_gaps(group, :other) }
  @pass_time(group)
  @pass_word(group)
}

// A gap at the end of a clue could stand for anything.
fn Search.has_ended(self, clue: Cursor) -> Bool {
  clue.at == clue.end or clue.at + @cells[clue.at].gap_size >= clue.end
}

fn text_count(cursors: [Cursor]) -> Size {
  var count = 0
  for index, cursor in cursors { count += Int(cursors.get(index - 1)?.text != cursor.text) }
  count
}

fn Cursor.moved(self, size: u32) -> Cursor { Cursor { ..self, at: @at + size } }

// Makes a group for each word that both sides go on with. A word may be two in either.
fn Search.pass_word(edit self, group: Group) {
  var next = Map<(u32, Bool), Group>()  // The key says whether the clues have the word as two.
  empty = Group {
    clues: [],
    copies: [],
    passed: Passed { ..group.passed, words: group.passed.words + 1 },
  }

  for clue in group.clues {
    cell = @cells[clue.at]
    if cell.gap_size > 0 { continue }
    next.get_or_insert((cell.term, false), empty).clues.push(clue.moved(1))
    if cell.joined is some(term) and clue.at + 1 < clue.end {
      next.get_or_insert((term, true), empty).clues.push(clue.moved(2))
    }
  }

  for other in group.copies {
    cell = @cells[other.at]
    if cell.is_blackout { continue }  // The rest of a gap may be clear text, as in 12(b)(6).
    for is_split in [false, true] {
      if edit next.get((cell.term, is_split)) is some(same) { same.copies.push(other.moved(1)) }
    }

    if cell.joined is some(term) and edit next.get((term, false)) is some(same) {
      same.copies.push(other.moved(2))
    }
  }

  for (_, part) in take next.into_list() {
    if not part.copies.is_empty() { @pending.push(part) }
  }
}

// Makes a group for each header's time that both sides go on with. It has enough words to match.
fn Search.pass_time(edit self, group: Group) {
  var next = Map<u32, Group>()
  passed = Passed { ..group.passed, words: group.passed.words + matching.min_shared_words }
  for clue in group.clues {
    field = @time_at(clue.at) else continue
    next.get_or_insert(field.id, Group { clues: [], copies: [], passed }).clues
      .push(clue.moved(field.size))
  }

  if next.is_empty() { return }
  for other in group.copies {
    field = @time_at(other.at) else continue
    if edit next.get(field.id) is some(same) { same.copies.push(other.moved(field.size)) }
  }

  for (_, part) in take next.into_list() {
    if not part.copies.is_empty() { @pending.push(part) }
  }
}

fn Search.time_at(self, at: Size) -> TimeTokens? {
  if @cells[at].begins_time { @times.get(at) } else { none }
}

// Makes a group for each kind of gap that one side has come to.
fn Search.pass_gaps(edit self, group: Group, side: Side) {
  hiding = if side is :clue { group.clues[..] } else { group.copies[..] }
  showing = if side is :clue { group.copies[..] } else { group.clues[..] }
  var passed = group.passed
  passed.gaps += 1
  if side is :other { passed.is_mixed = true }

  at_gaps = hiding.filter(cursor => @cells[cursor.at].gap_size > 0)
  for kind, cursors in at_gaps.group_by(cursor => @gap_kind(cursor.at)) {
    // A copy's hidden sentence agrees with any. Beside a stock footer, it would make that copy's
    // signature a reading of every hidden one.
    if side is :other and kind.is_sentence { continue }

    var gap = Gap { kind, side, hides_blackouts: passed.gaps <= max_mixed_gaps }
    for cursor in cursors { gap.include(@cells[cursor.at..cursor.end]) }
    past = cursors.map(cursor => cursor.moved(@cells[cursor.at].gap_size))
    landed = @landings(showing, gap)
    (clues, copies) = if side is :clue { (past, landed) } else { (landed, past) }
    @pending.push(Group { clues, copies, passed })
  }
}

fn Search.gap_kind(self, at: Size) -> GapKind {
  cell = @cells[at]
  ends_sentence = @cells.get(at + cell.gap_size)?.opens != :nothing
  GapKind {
    is_partial: cell.gap_size > 1 or not cell.is_blackout,
    may_span_paragraphs: cell.spans_paragraphs
      or (cell.opens is :paragraph and @cells.get(at + 1)?.opens != :nothing),
    is_sentence: cell.opens is not :nothing and ends_sentence,
    ends_sentence,
  }
}

// `text` begins with one of the gaps that this stands for.
fn Gap.include(edit self, text: [Cell]) {
  @size = max(@size, text[0].gap_size)
  next = text.get(text[0].gap_size) else return
  if next.is_blackout and @kind.is_partial { @may_end_anywhere = true }
  if next.begins_time { @precedes_time = true }
  _ = @next_terms.add(next.term)
  if next.joined is some(term) { _ = @next_terms.add(term) }
}

// A word has to show where a gap ends, unless a sentence does.
fn Gap.may_end_before(self, text: [Cell]) -> Bool {
  next = text.first() else return @kind.ends_sentence
  if @may_end_anywhere or (@kind.ends_sentence and next.opens is not :nothing) { return true }
  if @precedes_time and next.begins_time { return true }
  not next.is_blackout
    and (@next_terms.has(next.term) or (next.joined is some(term) and @next_terms.has(term)))
}

// The most of a text's tokens that the gap could stand for.
fn Gap.reach(self, text: [Cell]) -> Size {
  most = text.first_items(@size * alignment.max_hidden(@kind.may_span_paragraphs))
  is_in_paragraph = not (@kind.is_partial or @kind.may_span_paragraphs)
  if @hides_blackouts and not is_in_paragraph { return most.size }
  for at, cell in most {
    if cell.is_blackout and not @hides_blackouts { return at }
    if is_in_paragraph and at > 0 and cell.opens is :paragraph { return at }
  }

  most.size
}

// Moves the cursors past each stretch of text that the gap could stand for. A place that several
// of them lead to gets one cursor, which stands for them all.
fn Search.landings(self, cursors: [Cursor], gap: Gap) -> List<Cursor> {
  reaches = cursors.map(cursor => cursor.at + gap.reach(@cells[cursor.at..cursor.end]))
  var landings = List<Cursor>(), earliest = 0
  for index, cursor in cursors {
    var last = reaches[index]
    if cursors.get(index + 1) is some(later) and later.text == cursor.text {
      last = min(last, later.at)
    }

    for at in cursor.at + 1..last + 1 {
      // Two gaps that stand for each other are passed as the clue's.
      if gap.side is :other and at == cursor.at + @cells[cursor.at].gap_size { continue }
      if not gap.may_end_before(@cells[at..cursor.end]) { continue }
      while cursors[earliest].text != cursor.text or reaches[earliest] < at { earliest += 1 }
      landings.push(Cursor { ..cursors[earliest], at: u32(at) })
    }
  }

  landings
}

// Makes each sentence that the copies may have begun at a candidate for each of the clues.
fn Search.report(edit self, clues: [Cursor], copies: [Cursor]) {
  if clues.is_empty() or copies.is_empty() { return }

  var sentences = List<Size>(), sentence: Size = 0
  for other in copies {
    sentence = max(sentence, other.from)
    while sentence == other.from or @starts[sentence] < other.at {
      sentences.push(sentence)
      sentence += 1
    }
  }

  list = Frozen.of(sentences)
  for index, clue in clues {
    if clues.get(index - 1)?.text != clue.text { @found.by_clue[clue.text].push(list) }
  }
}
