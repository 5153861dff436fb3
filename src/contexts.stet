// Says when a blackout may be matched by its neighbors alone. A greeting and a signature are the
// same in all of a sender's mail, so they don't show that two messages are one.
import unicode
import ./corpus { Corpus, Stretch }
import ./paragraphs
import ./prose
import ./sending { RoughTime }
import ./tokens

// When a blackout, or the first word that fills it, was sent. If a copy shares no word before that,
// only what follows makes it a copy, and `resumed` is the time of that. A blackout is anchored on a
// side if the sentence there is a full one, and its copy is if it matches that sentence.
pub data Context {
  sent: RoughTime?,
  resumed: RoughTime? = none,
  is_anchored_before: Bool,
  is_anchored_after: Bool,
}

// Drafts get sent again, so an anchor counts whatever the times.
pub fn Context.allows(self, other: Context) -> Bool {
  not @differs_in_time(other)
    or (@is_anchored_before and other.is_anchored_before)
    or (@is_anchored_after and other.is_anchored_after)
}

pub fn Context.agrees_in_time(self, other: Context) -> Bool {
  @sent is not none and other.sent is not none and not @differs_in_time(other)
}

pub fn Context.differs_in_time(self, other: Context) -> Bool {
  [@sent, @resumed].any(own => differ(own, other.sent) or differ(own, other.resumed))
}

fn differ(time: RoughTime?, other: RoughTime?) -> Bool {
  time is some(first) and other is some(second) and first.differs_from(second)
}

// That of some sentences, from the time of their first blackout and the sentences around them.
pub fn of_blackouts(own: Stretch, corpus: Corpus) -> Context {
  blackout = corpus.tokens_of(own.first, own.last).first_where(token => token.may_hide())
    else panic("the sentences have a blackout")
  Context {
    sent: corpus.timelines[corpus.sentences[own.first].document].sent_at(blackout.start),
    is_anchored_before: corpus.neighbor(own.first, -1) is some(id) and is_full(id, corpus),
    is_anchored_after: corpus.neighbor(own.last, 1) is some(id) and is_full(id, corpus),
  }
}

// Whether a sentence is long enough, and is written as prose or as an item of a list.
fn is_full(id: Size, corpus: Corpus) -> Bool {
  sentence = corpus.sentences[id]
  all = corpus.documents[sentence.document]
  text = corpus.texts[sentence.document]
  if tokens.word_count(all[sentence.start..sentence.end]) < prose.min_full_words { return false }

  // A question mark is a token. Any other stop is in the rest of the line, which isn't trimmed.
  last = all[sentence.end - 1]
  all.get(sentence.end)?.opens == :sentence
    or text[last.start] == '?'
    or prose.ends_with_stop(text[last.end..].cut('\n').0, skips_spaces: true)
    or has_bullet(text, all.get(sentence.start - 1)?.end, all[sentence.start].start)
}

// `start` is the offset of a sentence's first token, and `previous_end` where the one before ends.
fn has_bullet(text: Str, previous_end: Size?, start: Size) -> Bool {
  gap = text[previous_end else 0..start]
  lead = match gap.cut_last('\n') {
    (_, some(line)) => line
    _ if previous_end is none => gap
    else => unicode.split_prefix_where(gap, char => not char.is_space()).1
  }

  content = paragraphs.unquote_line(text[start - lead.size..]).content
  ["- ", "* ", "•"].any(bullet => content.starts_with(bullet))
}
