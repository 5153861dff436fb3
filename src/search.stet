// Finds the sentences at which a copy of each clue may begin, so that few have to be aligned.
//
// All the clues are compared with all the sentences at once. They start as one group, which is
// divided by each next word, so a word that thousands of rows share is only passed once for each.
// Nothing depends on how rare a word is. The steps are those of src/alignment.stet, except that a
// gap may end wherever a blackout could, so these have to allow whatever that does.
import ./alignment
import ./corpus { Corpus }
import ./outline { Cell, Outline }

// The sentences from `first` to `last` of one document.
pub data Stretch { first: Size, last: Size }

// How far a clue or a document has been read. `text` is its number, and `at` and `end` are
// positions in the outline. The reading began at sentence `from`, or at a later one.
data Cursor { text: u32, from: u32, at: u32, end: u32 }

// Clues, and copies that agree with all of them so far. Both are in order of text and position.
// They share up to `words` words, and have passed `gaps` gaps.
data Group { clues: List<Cursor>, copies: List<Cursor>, words: Int = 0, gaps: Int = 0 }

type Side = clue | other

// What decides where a gap can end, apart from its size. It's partial unless it's one blackout.
data GapKind { is_partial: Bool, is_paragraph: Bool, ends_sentence: Bool, words: Int }

// Where the other side may be once a gap has ended. At a `doubtful` place, only aligning can tell.
data Landings { likely: List<Cursor> = [], doubtful: List<Cursor> = [] }

// A group's doubtful places are given up if they make more pairs of a clue and a sentence than
// this. They only arise where both have blackouts and one hides part of a word. See README.md.
const max_doubtful_pairs = 1000

// For each clue, lists of sentences. The clues of one group share a list.
pub type Candidates { by_clue: List<List<Frozen<List<Size>>>> }

// The sentences at which a copy of a clue may begin, from the last to the first.
pub fn Candidates.of(self, clue: Size) -> List<Size> {
  var sentences = @by_clue[clue].flat_map(list => copy list.value).sorted()
  sentences.dedup()
  sentences.reversed()
}

type Search { cells: [Cell], starts: [Size], pending: List<Group>, found: Candidates }

pub fn candidates(clues: [Stretch], corpus: Corpus) -> Candidates {
  found = Candidates { by_clue: List.filled(clues.size, []) }
  if clues.is_empty() { return found }

  outline = Outline.new(corpus)
  pending: List<Group> = [first_group(clues, corpus, outline.starts)]
  var search = Search { cells: outline.cells, starts: outline.starts, pending, found }
  while search.pending.pop() is some(group) { search.divide(group) }
  take search.found
}

fn first_group(clues: [Stretch], corpus: Corpus, starts: [Size]) -> Group {
  var group = Group { clues: [], copies: [] }
  for id, clue in clues {
    (at, end) = (u32(starts[clue.first]), u32(starts[clue.last + 1]))
    group.clues.push(Cursor { text: u32(id), from: u32(clue.first), at, end })
  }

  for id, sentence in corpus.sentences {
    (at, end) = (u32(starts[id]), u32(starts[id] + corpus.tokens_from(id).size))
    group.copies.push(Cursor { text: u32(sentence.document), from: u32(id), at, end })
  }

  group
}

fn Search.divide(edit self, take group: Group) {
  ended = group.clues.filter(clue => {
    @has_ended(clue) and group.words + @last_words(clue) >= alignment.min_shared_words
  })

  @report(ended, group.copies)
  group.clues.retain(clue => not @has_ended(clue))
  group.copies.retain(other => other.at < other.end)

  // Each gap leads to more places. So after many, it's quicker to align a few texts outright.
  if min(text_count(group.clues), group.copies.size) < max(group.gaps, 1) {
    return @report(group.clues, group.copies)
  }

  @pass_gaps(group, :clue)
  @pass_gaps(group, :other)
  @pass_word(group)
}

// A gap at the end of a clue could stand for anything.
fn Search.has_ended(self, clue: Cursor) -> Bool {
  clue.at == clue.end or clue.at + @cells[clue.at].gap_size >= clue.end
}

fn Search.last_words(self, clue: Cursor) -> Int {
  if clue.at == clue.end { 0 } else { @cells[clue.at].gap_words }
}

fn text_count(cursors: [Cursor]) -> Size {
  var count = 0
  for index, cursor in cursors { count += Int(cursors.get(index - 1)?.text != cursor.text) }
  count
}

fn Cursor.moved(self, size: u32) -> Cursor { Cursor { ..self, at: @at + size } }

// Makes a group for each word that both sides go on with. A word may be two in either.
fn Search.pass_word(edit self, group: Group) {
  var next = Map<(u32, Bool), Group>()  // The key says whether the clues have the word as two.
  empty = Group { clues: [], copies: [], words: group.words + 1, gaps: group.gaps }
  for clue in group.clues {
    cell = @cells[clue.at]
    if cell.gap_size > 0 { continue }
    next.get_or_insert((cell.term, false), empty).clues.push(clue.moved(1))
    if cell.joined is some(term) and clue.at + 1 < clue.end {
      next.get_or_insert((term, true), empty).clues.push(clue.moved(2))
    }
  }

  for other in group.copies {
    cell = @cells[other.at]
    if cell.gap_size > 0 { continue }
    for is_split in [false, true] {
      if edit next.get((cell.term, is_split)) is some(same) { same.copies.push(other.moved(1)) }
    }

    if cell.joined is some(term) and edit next.get((term, false)) is some(same) {
      same.copies.push(other.moved(2))
    }
  }

  for (_, part) in take next.into_list() {
    if not part.copies.is_empty() { @pending.push(part) }
  }
}

// Makes a group for each kind of gap that one side has come to.
fn Search.pass_gaps(edit self, group: Group, side: Side) {
  hiding = if side is :clue { group.clues[..] } else { group.copies[..] }
  showing = if side is :clue { group.copies[..] } else { group.clues[..] }
  at_gaps = hiding.filter(cursor => @cells[cursor.at].gap_size > 0)
  for kind, cursors in at_gaps.group_by(cursor => @gap_kind(cursor.at)) {
    sizes = cursors.map(cursor => @cells[cursor.at].gap_size)
    past = cursors.map(cursor => cursor.moved(@cells[cursor.at].gap_size))
    Landings { likely, doubtful } = @landings(showing, kind, sizes.max() else panic("no gap"), side)
    if side is :clue { @report_if_few(past, doubtful) } else { @report_if_few(doubtful, past) }

    (clues, copies) = if side is :clue { (past, likely) } else { (likely, past) }
    @pending.push(Group { clues, copies, words: group.words + kind.words, gaps: group.gaps + 1 })
  }
}

fn Search.gap_kind(self, at: Size) -> GapKind {
  cell = @cells[at]
  GapKind {
    is_partial: cell.gap_size > 1 or not cell.is_blackout,
    is_paragraph: cell.opens is :paragraph and @cells.get(at + 1)?.opens != :nothing,
    ends_sentence: @cells.get(at + cell.gap_size)?.opens != :nothing,
    words: min(cell.gap_words, alignment.min_shared_words),
  }
}

// Moves the cursors past each stretch of text that a gap on `side` could stand for. A place that
// several of them lead to gets one cursor, which stands for them all.
fn Search.landings(self, cursors: [Cursor], kind: GapKind, size: Size, side: Side) -> Landings {
  reaches = cursors.map(cursor => @reach(cursor, kind, size))
  var landings = Landings {}, earliest = 0
  for index, cursor in cursors {
    var last = reaches[index]
    if cursors.get(index + 1) is some(later) and later.text == cursor.text {
      last = min(last, later.at)
    }

    repeats = @repeats(cursor, last)
    for at in cursor.at + 1..last + 1 {
      // Two gaps that stand for each other are passed as the clue's.
      if side is :other and at == cursor.at + @cells[cursor.at].gap_size { continue }
      while cursors[earliest].text != cursor.text or reaches[earliest] < at { earliest += 1 }

      landed = Cursor { ..cursors[earliest], at: u32(at) }
      next = @cells[at..cursor.end].first()
      is_break = next?.opens != :nothing
      is_clear = next?.gap_size == 0
      if (is_break and kind.ends_sentence) or (is_clear and not repeats.has(at)) {
        landings.likely.push(landed)
      } else if kind.is_partial or (not is_clear and next?.is_blackout == false) {
        landings.doubtful.push(landed)
      }
    }
  }

  landings
}

// The last position at which a gap of up to `size` tokens could end, if it began at the cursor.
fn Search.reach(self, cursor: Cursor, kind: GapKind, size: Size) -> Size {
  last: Size = min(cursor.at + size * alignment.max_hidden(kind.is_paragraph), cursor.end)
  if kind.is_partial or kind.is_paragraph { return last }
  rest = @cells[cursor.at + 1..last]
  cursor.at + 1 + (rest.find_where(cell => cell.opens is :paragraph) else rest.size)
}

// A fill that has a blackout in it ends at the first place where the text resumes. So these are
// the places up to `last` that come after a blackout, and go on as an earlier one does. Without
// this, a list of hidden addresses would be lined up with another in every possible way.
fn Search.repeats(self, cursor: Cursor, last: Size) -> Set<Size> {
  var repeats = Set<Size>(), seen = Set<[u32?; 3]>()
  blackout = @cells[cursor.at..last].find_where(cell => cell.is_blackout) else return repeats
  for at in cursor.at + 1..last + 1 {
    words = resuming_words(@cells[at..cursor.end]) else continue
    if not seen.add(words) and at > cursor.at + blackout { _ = repeats.add(at) }
  }

  repeats
}

// The terms that decide whether a text resumes here, unless a split word could bring in more.
fn resuming_words(cells: [Cell]) -> [u32?; 3]? {
  var words: [u32?; 3] = [none; 3]
  for index, cell in cells.first_items(alignment.resume_tokens) {
    if cell.joined is not none { return none }
    words[index] = cell.term
    if cell.is_blackout { break }
  }

  words
}

fn Search.report_if_few(edit self, clues: [Cursor], copies: [Cursor]) {
  if text_count(clues) * @beginnings(copies).size <= max_doubtful_pairs { @report(clues, copies) }
}

// Makes each sentence that the copies may have begun at a candidate for each of the clues.
fn Search.report(edit self, clues: [Cursor], copies: [Cursor]) {
  if clues.is_empty() or copies.is_empty() { return }

  sentences = Frozen.of(@beginnings(copies))
  for index, clue in clues {
    if clues.get(index - 1)?.text != clue.text { @found.by_clue[clue.text].push(sentences) }
  }
}

fn Search.beginnings(self, copies: [Cursor]) -> List<Size> {
  var sentences = List<Size>(), sentence: Size = 0
  for other in copies {
    sentence = max(sentence, other.from)
    while sentence == other.from or @starts[sentence] < other.at {
      sentences.push(sentence)
      sentence += 1
    }
  }

  sentences
}
