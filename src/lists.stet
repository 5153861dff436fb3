// The rule for alerts in numbered lists.
//
// An item's number usually begins a sentence. But after an item with no period, as when a blackout
// hides it, the number ends that item's sentence. So two copies of a list may be split differently,
// and the rule is that this makes no difference:
// - A match may begin or end on either side of a number, and the copy may lack the last one.
// - If it takes that to match, both have to begin at the same item, and numbers aren't evidence.
// - A blackout that ends an item is filled up to the copy's next item.
// - A run of items that show too little is matched as a whole, by the text around it.
import ./corpus { Corpus, Sentence, Stretch }
import ./tokens { Token }

// A number and a period begin an item if they begin a sentence. So they do at the start of a line
// or after a blackout, if they count on from the last such number, or the line begins with 1.
pub fn mark_item_numbers(edit all: [Token], text: Str) {
  var previous: Int? = none
  for at in 0..all.size {
    if all[at].kind is not :number or not has_period(all[at], text) { continue }
    token = copy all[at]
    number = text[token.start..token.end].parse_digits(10)
    if token.opens is :nothing {
      begins_line = text[all[at - 1].end..token.start].has('\n')
      if token.link is not :apart or not (begins_line or all[at - 1].may_hide()) { continue }
      all[at].is_item_number =
        number is some(own) and (previous == own - 1 or (own == 1 and begins_line))
    } else {
      all[at].is_item_number = all.get(at + 1)?.opens == :nothing
    }

    previous = number
  }
}

fn has_period(token: Token, text: Str) -> Bool {
  text.get(token.end) == '.'
    and text.bytes.decode_char(token.end + 1) is some((next, _))
    and next.is_space()
}

// The number that a sentence begins with or directly follows, if it may be the first of an item.
fn leading_number(sentence: Size, corpus: Corpus) -> Token? {
  Sentence { document, start, .. } = corpus.sentences[sentence]
  corpus.documents[document][start - try distance_to_number(sentence, corpus)]
}

// How many tokens before the sentence's start that number is.
pub fn distance_to_number(sentence: Size, corpus: Corpus) -> u32? {
  Sentence { document, start, .. } = corpus.sentences[sentence]
  all = corpus.documents[document]
  distance: u32 = if all[start].is_item_number { 0 } else { 1 }
  if all.get(start - distance)?.kind == :number { distance } else { none }
}

// Where to start comparing two texts. That's past an item's number that only one of them begins
// with, unless the other may hide it.
pub fn starts_of(clue: [Token], other: [Token]) -> (Size, Size) {
  (own, theirs) = (clue[0], other.first() else return (0, 0))
  if own.term == theirs.term or own.may_hide() or theirs.may_hide() { return (0, 0) }
  match (own.is_item_number, theirs.is_item_number) {
    (true, false) => (1, 0)
    (false, true) => (0, 1)
    else => (0, 0)
  }
}

// Returns none unless the text ends with the next item's number.
pub fn without_next_number(text: [Token]) -> [Token]? {
  if text[text.size - 1].is_item_number { text[..text.size - 1] } else { none }
}

pub fn without_numbers(text: [Token]) -> List<Token> {
  text.filter(token => not token.is_item_number)
}

// Whether a match may end before the token at `at`, though its sentence goes on.
pub fn is_beside_number(text: [Token], at: Size) -> Bool {
  text[at - 1].is_item_number or text[at].is_item_number
}

// Whether a blackout may stop before `shown`, though no sentence does. It may if it ends the clue,
// so that nothing is left in `rest`, and the copy goes on to its next item.
pub fn ends_last_item(rest: [Token], shown: [Token]) -> Bool {
  rest.is_empty() and shown[0].is_item_number
}

// `hidden` begins with a blackout, which could stand for `size` tokens of `shown`. Says whether an
// item follows it, and only the same number follows those. The 2 of "1. Buy 2 trucks" isn't the
// next item's number, if the copy has that too.
pub fn stops_inside_item(hidden: [Token], shown: [Token], size: Size) -> Bool {
  hidden.get(1)?.is_item_number == true and not shown[size].is_item_number
}

// How a copy's ends agree with a clue's. It may have an item's number in another sentence, or lack
// the next item's, which the clue ends with.
pub type Fit = exact | number_moved | number_missing

// All lists have the same numbers, so those don't count unless the sentences are the same too.
pub fn Fit.is_evidence(self, shared: Token) -> Bool { self is :exact or not shared.is_item_number }

// Whether texts that begin at these two sentences may be copies. Items often have the same words,
// and then only their numbers tell them apart.
pub fn Fit.allows(self, sentence: Size, other_sentence: Size, corpus: Corpus) -> Bool {
  (own, other) = (leading_number(sentence, corpus), leading_number(other_sentence, corpus))
  is_item = [own, other].any(number => number?.is_item_number == true)
  match self {
    :exact => true
    :number_moved => not is_item or own?.term == other?.term
    :number_missing => is_item and own?.term == other?.term
  }
}

// The runs of items whose sentences are withheld. One in the middle of a long run has only numbers
// for neighbors, so it takes the text around the run to tell which list is a copy.
pub fn withheld_runs(corpus: Corpus, is_withheld: fn(Size) -> Bool) -> List<Stretch> {
  var runs = List<Stretch>()
  for sentence in 0..corpus.sentences.size {
    is_item = leading_number(sentence, corpus)?.is_item_number == true
      or without_next_number(corpus.tokens_of(sentence, sentence)) is not none
    if not (is_item and is_withheld(sentence)) { continue }
    if edit runs.last() is some(run) and corpus.neighbor(sentence, -1) == run.last {
      run.last = sentence
    } else {
      runs.push(Stretch { first: sentence, last: sentence })
    }
  }

  runs
}
