// Widens what fills a blackout to the whole words and numbers that an alert quotes.
import ./alignment { Fill }
import ./amounts { is_currency, is_dash }
import ./paragraphs { Span }
import ./terms { char_at, is_apostrophe, is_hyphen }
import ./tokens { Token }

// A document's text, and its tokens from the start of a sentence on.
pub data Source { text: Str, tokens: [Token] }

// Positions of tokens. Both are included.
data Run { first: Size, last: Size }

// Fills that touch one word share a quote.
pub fn Source.quotes(self, fills: [Fill]) -> List<Span> {
  var runs = List<Run>()
  for fill in fills {
    var run = @trimmed(Run { first: fill.start, last: fill.end - 1 })
    if runs.last() is some(earlier) and run.last <= earlier.last { continue }
    if runs.last()?.last is some(last) and run.first <= last {
      run.first = runs.remove(runs.size - 1).first
    }

    while @joined_to(run.first, -1) is some(at) { run.first = at }
    while @joined_to(run.last, 1) is some(at) { run.last = at }
    runs.push(run)
  }

  runs.map(run => @with_partners(@with_signs(run)))
}

fn Source.spelling(self, at: Size) -> Str { @text[@tokens[at].start..@tokens[at].end] }

// The start of the text reads as a space.
fn Source.char_before(self, offset: Size) -> Char {
  @text[..offset].last_bytes(4).char_list().last() else ' '
}

// Punctuation has a token if a number is beside it. What's part of that number is put back later.
fn Source.trimmed(self, take run: Run) -> Run {
  while run.first < run.last and @is_punctuation(run.first) { run.first += 1 }
  while run.first < run.last and @is_punctuation(run.last) { run.last -= 1 }
  run
}

fn Source.is_punctuation(self, at: Size) -> Bool {
  token = @tokens[at]
  if token.kind is not :symbol { return false }
  char = char_at(@text, token.start)
  if char is '!' | '<' { return char_at(@text, token.end) != '=' }
  is_dash(char) or char is ',' | '.' | ':' | ';' | '?' | '…' | '(' | '{' | '}' | '/' | '\t'
}

// The next word or number in this direction, if it's part of the same whole.
fn Source.joined_to(self, at: Size, direction: Int) -> Size? {
  (inner, outer) = (try @past_symbols(at, -direction), try @past_symbols(at + direction, direction))
  if @are_joined(min(inner, outer), max(inner, outer)) { outer } else { none }
}

fn Source.past_symbols(self, from: Int, direction: Int) -> Size? {
  var at = from
  while (try @tokens.get(at)).kind is :symbol { at += direction }
  Size(at)
}

fn Source.are_joined(self, left: Size, right: Size) -> Bool {
  if @tokens[right].opens is not :nothing { return false }
  between = @text[@tokens[left].end..@tokens[right].start]
  if between is "" | "." | "_" | "@" | "&" | "°" { return true }

  // These are as in US$5, Inc.'s, mid-$400s and 5%-owned. A hyphen may end a line.
  unwrapped = if between.has('\n') and is_hyphen(char_at(@text, @tokens[left].end)) {
    paragraphs.on_one_line(between)
  } else {
    copy between
  }

  var chars = unwrapped.char_list()
  if chars.last() is some(last) and is_currency(last) { _ = chars.pop() }
  if chars is ['.' | '%' | ')', _] { _ = chars.remove(0) }
  if chars is [] { return true }
  if chars is [char] and (is_hyphen(char) or is_apostrophe(char)) { return true }

  // These are references, such as 401(k) and 12(b)(6).
  if between == ")(" or (between == "(" and @is_figure(left)) {
    return char_at(@text, @tokens[right].end) == ')'
  }

  if not (@is_figure(left) and @is_figure(right)) { return false }
  if between == "," { return not are_columns(@spelling(left), @spelling(right)) }
  between is ":" | "/" | "^" | "^-" or chars is ['–']
}

// Digits, or a blackout that may hide some.
fn Source.is_figure(self, at: Size) -> Bool {
  @tokens[at].kind is :blackout or @spelling(at).chars.any(char => terms.is_digit(char))
}

// The comma of 2019,500 is neither between thousands nor before cents.
fn are_columns(left: Str, right: Str) -> Bool {
  digits = [left, right].map(side => side.char_list().count(char => terms.is_digit(char)))
  digits[1] > 3 or (digits[0] > 3 and digits[1] == 3)
}

// Adds an amount's currency and signs, and the brackets that are around just that.
fn Source.with_signs(self, word: Run) -> Span {
  var run = word
  while @has_sign_after(run.last) { run.last += 1 }
  var end = @tokens[run.last].end
  if not @tokens[run.first..run.last + 1].any(token => token.kind is :number | :blackout) {
    return Span { start: @tokens[run.first].start, end }
  }

  while run.first > 0 and @tokens[run.first].opens is :nothing {
    if @spelling(run.first - 1) != "(" {
      if not @has_sign_before(run.first) { break }
    } else if not closes(@text[@tokens[run.first].start..end], "(", ")") {
      rest = @text[end..].trim_start().strip_prefix(")") else break
      if not @is_amount(run) { break }
      end = @text.size - rest.size
    }

    run.first -= 1
  }

  start = @tokens[run.first].start
  match (@char_before(start), @char_before(end), char_at(@text, end)) {
    ('[', _, ']') if @is_amount(run) => Span { start: start - 1, end: end + 1 }
    // The last mark of “>60” was taken for inches.
    ('“' | '"', '”' | '"', _) | ('‘' | '\'', '’' | '\'', _) => Span {
      start,
      end: @tokens[run.last].start,
    }
    else => Span { start, end }
  }
}

fn Source.has_sign_after(self, at: Size) -> Bool {
  sign = @tokens.get(at + 1) else return false
  if sign.kind is not :symbol or sign.start > @tokens[at].end or @tokens[at].kind is :word {
    return false
  }

  char = char_at(@text, sign.start)
  if is_hyphen(char) or char is '−' | '+' { return not is_dash(char_at(@text, sign.end)) }
  is_currency(char) or is_apostrophe(char) or char is '%' | '‰' | '°' | '"' | '”'
}

// A dash is a minus only if it touches the amount and nothing else, and a long one never is.
fn Source.has_sign_before(self, at: Size) -> Bool {
  sign = @tokens[at - 1]
  between = @text[sign.end..@tokens[at].start]
  if not between.is_blank() or between.has('\t') { return false }
  if sign.kind is not :symbol {
    return sign.kind is :word and amounts.begins(@text[sign.start..])
  }

  (earlier, char) = (@char_before(sign.start), char_at(@text, sign.start))
  if is_currency(char) { return not terms.is_digit(earlier) }
  if @tokens.get(at - 2) is some(word) and word.kind is not :symbol and word.end == sign.start {
    return false
  }

  if @tokens[at].kind is :word and not amounts.begins(@text[@tokens[at].start..]) { return false }

  match char {
    '<' | '>' | '≤' | '≥' | '≠' | '~' | '≈' | '±' => true
    '=' => earlier is '<' | '>' | '!'
    '!' => char_at(@text, sign.end) == '='
    '.' => between.is_empty() and earlier != '.'
    else => between.is_empty()
      and amounts.is_sign(char)
      and char is not '—' | '―'
      and not (is_hyphen(char) and is_hyphen(earlier))
  }
}

// True of $9,000, USD 5 and 4.5%, but not of 5-year or 3/14.
fn Source.is_amount(self, run: Run) -> Bool {
  own = @tokens[run.first..run.last + 1]
  first = own.find_where(token => token.kind is :number) else return false
  last = own.find_last_where(token => token.kind is :number) else return false
  for at, token in own {
    is_part = match token.kind {
      :number | :blackout => true
      :symbol => not (first < at < last) or char_at(@text, token.start) is ',' | '.'
      else => amounts.begins(@text[token.start..])
    }

    if not is_part { return false }
  }

  @is_figure(run.first + first)
}

// Whether a bracket is closed in this text that wasn't opened in it.
fn closes(text: Str, opener: Str, closer: Str) -> Bool { text.cut_text(opener).0.contains(closer) }

// A bracket inside a quote gets its partner, if that's just outside: Ann (the mayor).
fn Source.with_partners(self, take span: Span) -> Span {
  for (opener, closer) in [("(", ")"), ("[", "]"), ("\{", "}"), ("<", ">")] {
    quote = @text[span.start..span.end]
    if closes(quote, opener, closer) and @text[..span.start].ends_with(opener) { span.start -= 1 }

    whole = @text[span.start..span.end]
    if whole.count(opener) > whole.count(closer) and @text[span.end..].starts_with(closer) {
      span.end += 1
    }
  }

  span
}
