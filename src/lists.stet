// Finds the numbers of a list's items. After an item with no period, as when a blackout hides it,
// the next number ends that item's sentence. So two copies of a list may be split differently.
import ./tokens { Token }

// A number and a period begin an item if they begin a sentence. So they do at the start of a line
// or after a blackout, if they count on from the last such number, or the line begins with 1.
pub fn mark_item_numbers(edit all: [Token], text: Str) {
  var previous: Int? = none
  for at in 0..all.size {
    if all[at].kind is not :number or not has_period(all[at], text) { continue }
    token = copy all[at]
    number = text[token.start..token.end].parse_digits(10)
    if token.opens is :nothing {
      begins_line = text[all[at - 1].end..token.start].has('\n')
      if token.link is not :apart or not (begins_line or all[at - 1].may_hide()) { continue }
      all[at].is_item_number =
        number is some(own) and (previous == own - 1 or (own == 1 and begins_line))
    } else {
      all[at].is_item_number = all.get(at + 1)?.opens == :nothing
    }

    previous = number
  }
}

fn has_period(token: Token, text: Str) -> Bool {
  text.get(token.end) == '.'
    and text.bytes.decode_char(token.end + 1) is some((next, _))
    and next.is_space()
}

// How a copy's ends agree with a text's. It may have an item's number in another sentence, or lack
// the next item's, which the text ends with.
pub type Fit = exact | number_moved | number_missing

// Whether it counts for two texts that begin with these numbers, or directly follow them. Items
// often have the same words, and then only their numbers tell them apart.
pub fn Fit.counts(self, own: Token?, other: Token?) -> Bool {
  begins_item = [own, other].any(number => number?.is_item_number == true)
  match self {
    :exact => true
    :number_moved => not begins_item or own?.term == other?.term
    :number_missing => begins_item and own?.term == other?.term
  }
}
