import ./tokens { Vocabulary, tokens_of_text }

const scraps =
  "Ann|5|2019|██|USD|no|s| |,|,,|.|-|—|–|'|\"|“|”|(|)|[|]|<|>|=|!|$|€|%|/|\t\t|\n> ".split('|')
    .list()

test "a quote has every word that was filled in, and never ends inside one" (
  picks: List<u8>,
  ends: (u8, u8),
) {
  text = picks.map(pick => scraps[Int(pick) % scraps.size]).join("")
  var vocabulary = Vocabulary.new()
  all = tokens_of_text(text, edit vocabulary, :word_parts)
  if all.is_empty() { return }

  (one, other) = (Int(ends.0) % all.size, Int(ends.1) % all.size)
  fill = Fill { blackout: 0, start: min(one, other), end: max(one, other) + 1, is_telling: true }
  if all[fill.start..fill.end].all(token => token.kind is :symbol) { return }

  [span] = Source { text, tokens: all }.quotes([fill]) else panic("one fill has one quote")
  quote = text[span.start..span.end]
  expect quote == quote.trim().trim_chars(",")
  for at, token in all {
    if token.kind is :symbol { continue }
    is_quoted = span.start <= token.start and token.end <= span.end
    is_apart = token.end < span.start or span.end < token.start
    expect is_quoted or not (fill.start <= at < fill.end)
    expect is_quoted or is_apart or not quote.bytes.all(byte => byte.is_letter() or byte.is_digit())
  }
}
