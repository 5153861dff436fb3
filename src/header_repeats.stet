// Finds the header blocks that are repeats, though they write their time in different ways.
import ./messages { DatedBlock }
import ./phrases { Phrase, figures_in }
import ./sending { ExactTime }
import ./tokens { Vocabulary }

// What a dated block says, however and wherever it writes its time. `others` is its other lines.
pub data Header { time: ExactTime, zone: Phrase, others: Phrase }

// Makes this block's the Header of `phrase`, which is the id of what the block says word for word.
pub fn record(
  edit headers: Map<Size, Header>,
  phrase: Size,
  block: DatedBlock,
  edit vocabulary: Vocabulary,
) {
  // A copy whose zone was wrapped or misread takes less of it for one, so a cleaner copy decides.
  zone = Phrase.of(tokens.of_heading(block.time.zone, edit vocabulary), vocabulary)
  if headers.get(phrase) is some(known) and known.zone.letters.size >= zone.letters.size { return }
  headers[phrase] = Header.of(block, zone, edit vocabulary)
}

fn Header.of(block: DatedBlock, take zone: Phrase, edit vocabulary: Vocabulary) -> Header {
  // It has the block's time, and the numbers, signs and negations of its other text.
  claim result.time == block.time.exact
  claim any tokens.of_heading(text, _) returned found {
    text == block.other_text() and result.others.figures == figures_in(found)
  }

  // These are scanned again, since whether a line's last mark counts depends on what follows it.
  others = tokens.of_heading(block.other_text(), edit vocabulary)
  Header { time: block.time.exact, zone, others: Phrase.of(others, vocabulary) }
}

// For each phrase, the first that it's a repeat of, which may be itself. A phrase has at most one
// Header, so no third header can join two that differ. A header whose time was misread has the
// phrase of its clean copy, and so goes wherever that does.
pub fn first_repeats(phrase_count: Size, headers: Map<Size, Header>) -> List<Size> {
  claim result.size == phrase_count

  // Two phrases are repeats just if they have the same Header.
  claim every one in 0..phrase_count {
    every other in 0..one {
      (result[one] == result[other])
        == (headers.has(one) and headers.get(one) == headers.get(other))
    }
  }

  // Whatever else is in the dump, they then agree in their time and zone, and in the numbers, signs
  // and negations of their other lines.
  claim every one in 0..phrase_count {
    every other in 0..one {
      if result[one] == result[other] {
        headers.get(one) is some(own)
          and headers.get(other) is some(theirs)
          and (own.time, own.zone) == (theirs.time, theirs.zone)
          and own.others.figures == theirs.others.figures
      }
    }
  }

  var firsts = List<Size>(), by_header = Map<Header, Size>()
  for phrase in 0..phrase_count {
    invariant firsts.size == phrase
    invariant every header, first in by_header { first < phrase and headers.get(first) == header }
    invariant every done, first in firsts {
      if headers.get(done) is some(header) { by_header.get(header) == first } else { first == done }
    }

    firsts.push(
      if headers.get(phrase) is some(header) {
        by_header.get_or_insert(header, phrase)
      } else {
        phrase
      }
    )
  }

  firsts
}
