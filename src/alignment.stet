// Lines up text that has blackouts with another copy of it, to find what they hide. The other copy
// may have blackouts of its own. src/matching.stet decides whether that makes them a match.
import ./lists
import ./partial
import ./terms
import ./tokens { Token, Vocabulary }

// The clue's blackout at `blackout` stands where the copy has the tokens from `start` up to `end`.
// It's telling if those show something that the clue doesn't.
pub data Fill { blackout: Size, start: Size, end: Size, is_telling: Bool }

// This many tokens have to agree where the text is taken to resume after a blackout.
pub const resume_tokens = 3

// A search for the end of a blackout gives up after this many tokens.
pub fn max_hidden(may_span_paragraphs: Bool) -> Size {
  if may_span_paragraphs { 2000 } else { 200 }
}

// The two texts agree before `at` and `other_at`. There's a fill for each of the clue's blackouts
// that could be placed, and `shared` has the positions of the clue's words that the copy shows too.
pub type Walk {
  clue: [Token],
  other: [Token],
  pub at: Size = 0,
  pub other_at: Size = 0,
  pub shared: List<Size> = [],
  pub fills: List<Fill> = [],
  guess: Guess? = none,
}

// The position of the last whole blackout's fill, and the words that were shared before it.
data Guess { position: Size, shared_words: Size }

// Goes over both texts from `starts` to the clue's end. Returns none unless they agree, up to a
// position in `other` at which a match may end.
pub inline fn Walk.over(
  clue: [Token],
  other: [Token],
  starts: (Size, Size),
  vocabulary: Vocabulary,
  may_end_at: fn(Size) -> Bool,
) -> Walk? {
  var walk = Walk { clue, other, at: starts.0, other_at: starts.1 }
  while not (walk.finish(vocabulary) and may_end_at(walk.other_at)) {
    if not walk.lengthen_guess(vocabulary) { return none }
  }

  walk
}

// Returns false if the texts differ.
fn Walk.finish(edit self, vocabulary: Vocabulary) -> Bool {
  while @at < @clue.size {
    if not (@pass_partial_word(vocabulary) or @pass_token(vocabulary)) { return false }
  }

  true
}

// The words that seemed to come after a blackout may have been under it, so this goes back to the
// next place where it could end. It takes in only clear text, or a copy that hides the same words
// would be filled with its own later lines.
fn Walk.lengthen_guess(edit self, vocabulary: Vocabulary) -> Bool {
  guess = @guess else return false
  fill = @fills[guess.position]
  shown = @other[fill.start..]
  tried = Size(fill.end - fill.start)
  if shown[..tried].any(token => token.may_hide()) { return false }
  size =
    hidden_size(@clue[fill.blackout..], shown, vocabulary, longer_than: tried) else return false
  if shown[tried..size].any(token => token.may_hide()) { return false }

  @refill(guess, size)
  true
}

fn Walk.refill(edit self, guess: Guess, size: Size) {
  (@at, @other_at) = (@fills[guess.position].blackout, @fills[guess.position].start)
  @fills.truncate(guess.position)
  @shared.truncate(guess.shared_words)
  @fill_blackout(size)
}

// A hidden sentence may stand for several, and then the next blackout has taken in the rest. That
// one's own alert has as little as fits, so they're given back, or no alert would quote them.
pub fn Walk.lengthen_hidden_sentences(edit self, vocabulary: Vocabulary) {
  var position = 0
  while position + 1 < @fills.size {
    @take_sentences_from_next(position, vocabulary)
    position += 1
  }
}

// Takes as many as it can for the fill at `position`, so long as the same text matches.
fn Walk.take_sentences_from_next(edit self, position: Size, vocabulary: Vocabulary) {
  (fill, next) = (@fills[position], @fills[position + 1])
  hidden = @clue[fill.blackout..]
  if hidden[0].opens is :nothing or hidden[1].opens is :nothing or is_hidden_paragraph(hidden) {
    return
  }

  // The copy's blackout may hide a period.
  is_whole = @other[fill.end].opens is not :nothing or @other[fill.end - 1].may_hide()

  // Nothing holds the clue's start in place, so there each whole sentence is a reading of its own.
  if is_whole and fill.blackout == 0 { return }

  for end in reverse next.start + 1..next.end {
    if @other[end].opens is :nothing { continue }
    var trial = copy self
    shared_words = @shared.count(at => at < fill.blackout)
    trial.refill(Guess { position, shared_words }, end - fill.start)
    if trial.finish(vocabulary) and trial.other_at == @other_at and trial.shared == @shared {
      // The next fill keeps them too, since the hidden sentence's own clue may end too soon.
      if is_whole { @fills[position] = trial.fills[position] } else { @fills = take trial.fills }
      return
    }
  }
}

fn Walk.fill_blackout(edit self, size: Size) {
  is_telling = @other[@other_at..@other_at + size].any(token => tells(token, @clue[@at]))
  @guess = Guess { position: @fills.size, shared_words: @shared.size }
  @fills.push(Fill { blackout: @at, start: @other_at, end: @other_at + size, is_telling })
  @advance(1, size)
}

// Passes a blackout in either text, or a word or a time that's in both. Returns false if they
// differ.
fn Walk.pass_token(edit self, vocabulary: Vocabulary) -> Bool {
  (clue, other) = (@clue[@at..], @other[@other_at..])
  if other.is_empty() { return false }
  if clue[0].kind is :blackout and hidden_size(clue, other, vocabulary) is some(size) {
    @fill_blackout(size)
  } else if other[0].kind is :blackout {
    @advance(hidden_size(first_sentence(other), clue, vocabulary) else return false, 1)
  } else if same_time(clue[0], other[0]) is some((size, other_size)) {
    for at in @at..@at + size {
      if @clue[at].is_visible_word() { @shared.push(at) }
    }

    @advance(size, other_size)
  } else {
    (size, other_size) = same_word(clue, other, vocabulary) else return false
    if clue[0].is_visible_word() { @shared.push(@at) }
    @advance(size, other_size)
  }

  true
}

// Passes a word that's partly blacked out in either text, if the two agree only inside a token.
fn Walk.pass_partial_word(edit self, vocabulary: Vocabulary) -> Bool {
  (clue, other) = (@clue[@at..], @other[@other_at..])
  (size, other_size) = partial_word_sizes(clue, other, vocabulary) else return false
  if @can_pass_by_tokens(size, other_size, vocabulary) { return false }
  (word, shown) = (clue[..size], other[..other_size])

  // Nothing holds the clue's edge in place, so there any sentence nearby could supply the part.
  is_at_edge = @at == 0 or size == clue.size
  if is_at_edge and not (is_one_sentence(word) and is_one_sentence(shown)) { return false }

  if partial.word_size(clue) == size {
    is_telling = partial.shows_more(word, shown, vocabulary)
    (start, end) = differing_part(shown, word)
    @fills.push(Fill { blackout: @at, start: @other_at + start, end: @other_at + end, is_telling })
  }

  @advance(size, other_size)
  true
}

// If either text begins with a partly hidden word, returns the tokens that it takes in each.
fn partial_word_sizes(clue: [Token], other: [Token], vocabulary: Vocabulary) -> (Size, Size)? {
  if partial.word_size(clue) is some(size) {
    if hidden_word_size(clue, size, other, vocabulary) is some(other_size) {
      return (size, other_size)
    }
  } else if clue[0].kind is :blackout {
    return none  // It's filled with all of the other's word.
  }

  other_size = try partial.word_size(other)
  (try hidden_word_size(first_sentence(other), other_size, clue, vocabulary), other_size)
}

// 20(b)(6) hides what 20██ does.
fn tells(token: Token, blackout: Token) -> Bool {
  token.is_visible_word() and (blackout.link is :apart or not token.may_hide())
}

// The blackout of $██,000 stands for whole tokens, and is filled with just those.
fn Walk.can_pass_by_tokens(self, size: Size, other_size: Size, vocabulary: Vocabulary) -> Bool {
  var trial = Walk { clue: @clue[@at..], other: @other[@other_at..] }
  while trial.at < size {
    if not trial.pass_token(vocabulary) { return false }
  }

  (trial.at, trial.other_at) == (size, other_size)
}

fn Walk.advance(edit self, size: Size, other_size: Size) {
  @at += size
  @other_at += other_size
}

// Leaves out the tokens at each end that the word shows too, such as the other columns of
// Acme,5██,2019. The bracket of (2019) has a token only because a digit follows it, so (██19) has
// none.
fn differing_part(text: [Token], word: [Token]) -> (Size, Size) {
  var start = 0, end = text.size
  while end - start > 1 and is_same(text[start], word[start]) { start += 1 }
  while end - start > 1 and is_same(text[end - 1], word[word.size - (text.size - end) - 1]) {
    end -= 1
  }

  while end - start > 1 and text[start].kind is :symbol and text[start + 1].link is :apart {
    start += 1
  }

  while end - start > 1 and text[end - 1].kind is :symbol and text[end - 1].link is :apart {
    end -= 1
  }

  (start, end)
}

fn is_same(token: Token, known: Token) -> Bool { token.term == known.term and not known.may_hide() }

pub fn first_sentence(text: [Token]) -> [Token] {
  require text.size > 0

  if text[1..].find_where(token => token.opens is not :nothing) is some(at) {
    text[..at + 1]
  } else {
    text
  }
}

fn is_one_sentence(text: [Token]) -> Bool { first_sentence(text).size == text.size }

pub fn is_hidden_paragraph(text: [Token]) -> Bool {
  text[0].kind is :blackout
    and text[0].opens is :paragraph
    and (text.size == 1 or text[1].opens is :paragraph)
}

// `hidden` begins with a blackout. Returns how many of the first tokens of `shown` that stands for.
// Only a blackout that is a paragraph by itself, or spans several, can stand for more than one.
fn hidden_size(
  hidden: [Token],
  shown: [Token],
  vocabulary: Vocabulary,
  longer_than: Size = 0,
) -> Size? {
  is_paragraph = is_hidden_paragraph(hidden)
  may_span = is_paragraph or hidden[0].spans_paragraphs
  var first: Size? = none
  for size in max(longer_than, 1)..=min(shown.size, max_hidden(may_span)) {
    if size > longer_than and resumes(hidden[1..], shown[size..], is_paragraph, vocabulary) {
      if not lists.stops_inside_item(hidden, shown, size) { return size }
      first = first else size
    }

    if shown.get(size)?.opens == :paragraph and not may_span { break }
  }

  first
}

// The same, where the first `own_size` tokens of `hidden` are a word that's partly blacked out.
fn hidden_word_size(
  hidden: [Token],
  own_size: Size,
  shown: [Token],
  vocabulary: Vocabulary,
) -> Size? {
  word = partial.Word.new(hidden[..own_size], vocabulary)
  if not word.may_begin_with(try shown.first(), vocabulary) { return none }

  rest = hidden[own_size..]
  has_ending = not hidden[own_size - 1].may_hide()
  for size in 1..=min(shown.size, max_hidden(may_span_paragraphs: false)) {
    // Where a blackout comes next, only the word's ending shows where it stops.
    may_stop = resumes(rest, shown[size..], is_paragraph: false, vocabulary: vocabulary)
      or (has_ending and meets_blackout(rest, shown[size..]))
    if may_stop and not splits_partial_word(shown, size) and word.fits(shown[..size], vocabulary) {
      return size
    }

    if shown.get(size)?.opens == :paragraph { break }
  }

  none
}

// Whether `rest`, which follows a blackout, goes on at the start of `shown`.
fn resumes(rest: [Token], shown: [Token], is_paragraph: Bool, vocabulary: Vocabulary) -> Bool {
  if rest.size > 0 and rest[0].kind is not :blackout { return begin_alike(rest, shown, vocabulary) }
  opens = shown.first()?.opens else :paragraph
  if opens is :paragraph { return true }
  not is_paragraph and (opens is :sentence or lists.ends_last_item(rest, shown))
}

// Whether both go on with their sentence, and either does so with a word that has a blackout.
fn meets_blackout(text: [Token], other: [Token]) -> Bool {
  text.first()?.opens == :nothing
    and other.first()?.opens == :nothing
    and (text[0].kind is :blackout
      or other[0].kind is :blackout
      or partial.word_size(other) is not none)
}

fn splits_partial_word(text: [Token], at: Size) -> Bool {
  at < text.size
    and text[at].link is not :apart
    and (text[at - 1].may_hide() or text[at].may_hide())
}

// Compares the first few tokens of `text`, or those before a blackout in either.
fn begin_alike(text: [Token], other: [Token], vocabulary: Vocabulary) -> Bool {
  var at = 0, other_at = 0
  while at < min(text.size, resume_tokens) and text[at].kind is not :blackout {
    if other_at == other.size { return false }
    if other[other_at].kind is :blackout { return at > 0 }
    is_partial = partial.word_size(text[at..]) is not none
      or (at > 0 and partial.word_size(other[other_at..]) is not none)
    if is_partial
        and not other[other_at].may_hide()
        and partial.begin_alike(text[at..], other[other_at..], vocabulary) {
      return true
    }

    (size, other_size) = same_time(text[at], other[other_at])
      else same_word(text[at..], other[other_at..], vocabulary)
      else return false
    at += size
    other_at += other_size
  }

  true
}

// If both begin with the same word, returns the tokens that it takes in each. That's two where a
// scanner has split it.
fn same_word(text: [Token], other: [Token], vocabulary: Vocabulary) -> (Size, Size)? {
  if text[0].term == other[0].term { return (1, 1) }
  if is_split(text[0], other, vocabulary) { return (1, 2) }
  if is_split(other[0], text, vocabulary) { return (2, 1) }
  none
}

// The same, if both begin a header's field with one time.
fn same_time(token: Token, other: Token) -> (Size, Size)? {
  (own, theirs) = (try token.time, try other.time)
  if own.id == theirs.id { (own.size, theirs.size) } else { none }
}

fn is_split(whole: Token, parts: [Token], vocabulary: Vocabulary) -> Bool {
  parts.size >= 2
    and [whole, parts[0], parts[1]].all(token => token.kind is :word)
    and terms.is_joined(
      vocabulary.term(whole.term).shape,
      vocabulary.term(parts[0].term).shape,
      vocabulary.term(parts[1].term).shape,
    )
}
