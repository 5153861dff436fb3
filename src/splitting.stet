// Says where a document's passages begin and end among its tokens.
import ./tokens { Token }

// A sentence with fewer words, such as "Approved.", means nothing apart from its neighbors.
const min_words = 4

// The tokens from `start` up to `end` are one long sentence, a heading, or a run of short ones.
pub data Piece { start: Size, end: Size, needs_neighbors: Bool }

pub fn pieces_of(all: [Token]) -> List<Piece> {
  // Each token is in just one piece.
  claim divides(result, all.size)

  var pieces = List<Piece>(), start = 0
  for end in 1..all.size + 1 {
    invariant divides(pieces, start) and start < end

    if end < all.size and all[end].opens is :nothing { continue }
    needs_neighbors =
      not all[start].is_in_heading and tokens.word_count(all[start..end]) < min_words
    if needs_neighbors and pieces.last()?.needs_neighbors == true {
      pieces[pieces.size - 1].end = end
    } else {
      pieces.push(Piece { start, end, needs_neighbors })
    }

    start = end
  }

  pieces
}

spec fn divides(pieces: [Piece], size: Int) -> Bool {
  (pieces.last()?.end else 0) == size and every at, piece in pieces {
    piece.start < piece.end and piece.start == if at == 0 { 0 } else { pieces[at - 1].end }
  }
}
