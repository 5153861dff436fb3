// Decides which alerts are the same. They are if they have one gist, which spells out a sentence
// with blackouts and the words that fill them, in a form that all of their repeats share.
import ./alignment { Fill }
import ./clues { Clue, has_enough_words }
import ./corpus { Corpus }
import ./phrases
import ./tokens { Token }

// What each sentence with blackouts says. A header says the same however its time is written, and
// one whose time was misread says what its clean copy does, so `timed` goes by what's written.
pub type Subjects { timed: Map<Text, Text> = Map() }

pub fn Subjects.new(clues: [Clue], corpus: Corpus) -> Subjects {
  var subjects = Subjects {}
  for clue in clues {
    if corpus.tokens_of(clue.first, clue.last).all(token => token.time is none) { continue }
    written = written_subject(clue, corpus)
    timed = subject(clue, corpus, text => letters_and_times(text, corpus))
    if timed != written { _ = subjects.timed.get_or_insert(written, timed) }
  }

  subjects
}

// `fills` are for the sentence's blackouts, and are parts of `shown`.
pub fn Subjects.gist(self, sentence: Size, fills: [Fill], shown: [Token], corpus: Corpus) -> Text {
  written = written_subject(Clue.with_neighbors(sentence, corpus), corpus)
  letters = fills.map(fill => phrases.letters_of(shown[fill.start..fill.end], corpus.vocabulary))
  "{@timed.get(written) else written}\n{letters.join("\n")}"
}

fn written_subject(clue: Clue, corpus: Corpus) -> Text {
  subject(clue, corpus, text => phrases.letters_of(text, corpus.vocabulary))
}

// A short sentence, such as "Thanks, ███", is known by its neighbors.
fn subject(clue: Clue, corpus: Corpus, spell: fn([Token]) -> Text) -> Text {
  own = corpus.tokens_of(clue.sentence, clue.sentence)
  if has_enough_words(own) { return spell(own) }
  (text, offset) = (corpus.tokens_of(clue.first, clue.last), clue.offset(corpus))
  "{spell(text[..offset])}\n{spell(text[offset..])}"
}

// Has the id of each header's time in place of its words.
fn letters_and_times(text: [Token], corpus: Corpus) -> Text {
  var letters = "", start = 0
  for at, token in text {
    field = token.time else continue
    letters.add("{phrases.letters_of(text[start..at], corpus.vocabulary)}\t{field.id}\t")
    start = at + field.size
  }

  letters + phrases.letters_of(text[start..], corpus.vocabulary)
}
