// Ties each answer of an interview to its question, which is the passage before it.
import ./numbering { Numbering }
import ./phrases { Statement }
import ./splitting { Piece }
import ./tokens { Token }

// A question and its answer, which repeat together or not at all. It goes on if the answer is the
// question of the next, as in "A. No. Q. Why?".
pub type Exchange = List<Statement>

// Whether a piece of a text's tokens is an answer, and follows a passage that isn't a heading.
pub fn has_question(piece: Piece, all: [Token], text: Str) -> Bool {
  all.get(piece.start - 1)?.is_in_heading == false and is_answer(all[piece.start..piece.end], text)
}

// True of "A. Yes" and, with its line's number, "12 A: Yes", but not of "10:30 A.M. We left".
fn is_answer(own: [Token], text: Str) -> Bool {
  at = own.find_where(token => {
    token.kind is not :symbol
      and not text.bytes[token.start..token.end].all(byte => byte.is_digit())
  }) else return false

  rest = text[own[at].start..]
  rest.first_bytes(2) is "A." | "A:" and not (at > 0 and rest.starts_with("A.M."))
}

// For each of a document's passages, the id in `known` of the exchange that it's part of.
pub fn exchanges_of(
  statements: [Statement],
  edit known: Numbering<Exchange>,
  has_question_at: fn(Size) -> Bool,
) -> List<Size?> {
  var all = List<Size?>()
  for end in 1..=statements.size {
    if end < statements.size and has_question_at(end) { continue }
    own = statements[all.size..end]
    all.grow_to(end, if own.size > 1 { known.id_of(copy own) } else { none })
  }

  all
}
