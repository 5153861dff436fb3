// Splits a text into the words and symbols that carry its meaning, and finds where its sentences
// begin. Quotation marks, line breaks and most punctuation leave no token.
import unicode
import ./amounts { is_currency, is_dash, is_sign }
import ./blackouts
import ./paragraphs { Paragraph, Role }
import ./prose
import ./terms { Kind, Term, char_at, is_apostrophe, is_digit, is_hyphen, is_quote }

// What a token is the first of.
pub type Opening = nothing | sentence | paragraph

// Whether a token goes on with the word of the one before it, and what's written between them.
// A `citation` is inside an exemption that follows a number. That's a reference in 12(b)(6), so it
// keeps its tokens, but it's a blackout in 20(b)(6) if that was a year.
pub table Link | text: Str {
  apart        | ""
  joined       | ""
  apostrophe   | "'"
  comma        | ","
  point        | "."
  colon        | ":"
  citation     | ""
}

// `term` and `spelling` are positions in the Vocabulary. `start` and `end` are offsets in the
// document's text. A divider is the commas or tabs that put an amount in a column of its own.
// A heading is the lines that begin a message.
pub data Token {
  term: u32,
  spelling: u32,
  kind: Kind,
  start: Size,
  end: Size,
  opens: Opening,
  link: Link,
  is_in_heading: Bool,
  is_divider: Bool = false,

  // Only a Corpus sets these.
  spans_paragraphs: Bool = false,  // It's several blackouts, and a paragraph ends between them.
  is_item_number: Bool = false,    // See src/lists.stet.
  time: TimeTokens? = none,        // The field that it begins.
}

// A header's `Sent:` or `Date:` and its time, up to any zone, which take `size` tokens. Fields have
// one `id` if they give one time, in any form.
pub data TimeTokens { id: u32, size: u32 }

pub fn Token.may_hide(self) -> Bool { @kind is :blackout or @link is :citation }

pub fn Token.is_visible_word(self) -> Bool { @kind is not :blackout | :symbol }

// Tokens that touch, such as those of $40,000, are one word, unless a divider parts them.
pub fn word_count(own: [Token]) -> Size {
  var count = 0
  for at, token in own {
    if token.is_divider { continue }
    count += Int(at == 0 or own[at - 1].is_divider or own[at - 1].end < token.start)
  }

  count
}

// To compare passages, REDACTED's is a word like any other. To find what blackouts hide, it has to
// be a blackout that's linked to an s. Only `:word_parts` splits such words, and sets links.
pub type Detail = words | word_parts

// Numbers the terms of all documents, and works out each spelling's term only once.
pub type Vocabulary { ids: Map<Term, Size> = Map(), by_spelling: Map<Text, Size> = Map() }

pub fn Vocabulary.new() -> Vocabulary { Vocabulary {} }

pub fn Vocabulary.term(self, id: Size) -> read Term { @ids.key_at(id) }

pub fn Vocabulary.term_count(self) -> Size { @ids.size }

pub fn Vocabulary.spelling(self, token: Token) -> Str { @by_spelling.key_at(token.spelling) }

// Returns the spelling's position.
fn Vocabulary.id_of(edit self, spelling: Str, make_term: fn() -> Term) -> Size {
  if @by_spelling.position(spelling) is some(known) { return known }
  term = @ids.get_or_insert(make_term(), @ids.size)
  @by_spelling.position_or_insert(spelling, term)
}

const abbreviations = terms.word_set("""
  mr mrs ms dr prof gov sen rep gen col lt sgt capt det hon st jr sr inc corp co ltd dept div ave
  vs etc approx est fig sec art vol pp ext ref jan feb mar apr jun jul aug sep sept oct nov
  dec
  """)

const ascii_word_chars = ascii_set_where(c => c is 'a'..='z' | 'A'..='Z' | '0'..='9')

// Scans one paragraph. `text` ends where that does, and is blank where quote marks were.
type Scanner {
  text: Str,
  at: Size,
  detail: Detail,
  is_heading: Bool,
  opens: Opening = :paragraph,
  open_quote: Char? = none,
  citation_end: Size = 0,
  last_word_end: Size = 0,
}

// `roles` has one for each line, and comes from src/messages.stet.
pub fn tokenize(
  text: Str,
  roles: [Role],
  edit vocabulary: Vocabulary,
  detail: Detail,
) -> List<Token> {
  unquoted = paragraphs.unquote(text, roles)
  var tokens = List<Token>()
  for paragraph in unquoted.paragraphs {
    Paragraph { start, end, is_heading } = paragraph
    var scanner = Scanner { text: unquoted.text[..end], at: start, detail, is_heading }
    scanner.scan(edit tokens, edit vocabulary)
  }

  tokens
}

// All of `text` is one heading, and it has no quote marks.
pub fn of_heading(text: Str, edit vocabulary: Vocabulary) -> List<Token> {
  var scanner = Scanner { text, at: 0, detail: :words, is_heading: true }, tokens = List<Token>()
  scanner.scan(edit tokens, edit vocabulary)
  tokens
}

fn Scanner.scan(edit self, edit tokens: List<Token>, edit vocabulary: Vocabulary) {
  while @at < @text.size { @step(edit tokens, edit vocabulary) }
}

fn Scanner.step(edit self, edit tokens: List<Token>, edit vocabulary: Vocabulary) {
  start = @at
  char = char_at(@text, start)
  if is_word_char(char) and not @begins_exemption(start) {
    @at = if @detail is :word_parts { @part_end(start) } else { @word_end(start) }
    spelling = @text[start..@at]
    id = vocabulary.id_of(spelling, () => {
      if blackouts.is_mark(spelling) { blackouts.term(spelling) } else { terms.word_term(spelling) }
    })

    return @add_token(edit tokens, start, id, vocabulary)
  }

  @at += char.utf8_size()
  if char is ',' | '\t' and @empty_columns(start) is some(shape) {
    return @add_symbol(edit tokens, start, shape, edit vocabulary, is_divider: true)
  }

  if char.is_space() { return }

  // The token that this character is attached to, if any.
  attached = if tokens.last() is some(last) and last.end == start { some(last) } else { none }
  is_citation = char == '(' and @begins_citation(start, attached)
  if not is_citation and blackouts.mark_size(@text[start..]) is some(size) {
    @at = start + size
    mark = @text[start..@at]
    @add_token(edit tokens, start, vocabulary.id_of(mark, () => blackouts.term(mark)), vocabulary)
  } else if @symbol(char, attached, tokens) is some(shape) {
    follows_word = attached is some(token) and token.kind is :word | :distinct_word | :negation
    is_divider = char == ',' and follows_word and amounts.begins(@text[@at..])
    @add_symbol(edit tokens, start, shape, edit vocabulary, is_divider)
  } else if is_quote(char) {
    next = char_at(@text, @at)
    begins_text = is_word_char(next) or is_currency(next) or amounts.begins_signed(@text[@at..])
    follows_word = attached is some(token) and token.kind is not :symbol
    @open_quote = if begins_text and not follows_word { char } else { none }
  }

  if @opens is :nothing and not @is_heading and @ends_sentence(char, attached, tokens) {
    @opens = :sentence
  }
}

// If two or more commas or tabs end at `last` and an amount follows, returns them all. Tabs that
// begin a line have been made spaces.
fn Scanner.empty_columns(self, last: Size) -> Str? {
  separator = @text[last]
  if @text.get(last - 1) != separator { return none }
  if not amounts.begins_cell(@text[last + 1..]) { return none }
  first = @text.bytes[..last].find_last_where(byte => byte != separator) else -1
  @text[first + 1..last + 1]
}

// True of b(6) as a word of its own, and not in a reference such as 3.b(6).
fn Scanner.begins_exemption(self, start: Size) -> Bool {
  if @text[start] != 'b' or blackouts.exemption_size(@text[start..]) is none { return false }

  before = @text[..start].trim_suffix(".").trim_suffix("-").last_bytes(4).char_list()
  not is_word_char(before.last() else ' ')
}

// Whether the bracket at `start` is the rest of a reference. 552(b)(6) is the law that has the
// exemptions, so that one is never taken for a blackout.
fn Scanner.begins_citation(edit self, start: Size, attached: Token?) -> Bool {
  // Laws number their parts as in 26(a)(2)(B)(1).
  before = attached else return @text[..start].ends_with(")") and @text[start..].starts_with("(B)")
  if before.kind is not :number { return false }
  if @detail is :words or @text[before.start..before.end] is "552" | "552a" { return true }
  @citation_end = before.end + (blackouts.exemption_size(@text[before.end..]) else return false)
  true
}

fn Scanner.add_symbol(
  edit self,
  edit tokens: List<Token>,
  start: Size,
  shape: Str,
  edit vocabulary: Vocabulary,
  is_divider: Bool,
) {
  id = vocabulary.id_of(shape, () => Term { kind: :symbol, shape })
  @add_token(edit tokens, start, id, vocabulary)
  tokens[tokens.size - 1].is_divider = is_divider
}

fn Scanner.add_token(
  edit self,
  edit tokens: List<Token>,
  start: Size,
  spelling: Size,
  vocabulary: Vocabulary,
) {
  opens = replace(edit @opens, :nothing)
  term = vocabulary.by_spelling.value_at(spelling)
  kind = vocabulary.term(term).kind
  if kind is :blackout and opens is :nothing and tokens.last()?.term == term {
    tokens[tokens.size - 1].end = @at  // Wrapping may have broken one bar in two.
  } else {
    link: Link = if @detail is :word_parts and opens is :nothing {
      @link(tokens[tokens.size - 1], start, kind)
    } else {
      :apart
    }

    tokens.push(Token {
      term: u32(term),
      spelling: u32(spelling),
      kind,
      start,
      end: @at,
      opens,
      link,
      is_in_heading: @is_heading,
    })
  }
}

// A word runs on over hyphens and apostrophes, and over the signs of a number such as $40,000.
fn Scanner.link(self, previous: Token, start: Size, kind: Kind) -> Link {
  if start < @citation_end { return :citation }
  if kind is :symbol and not is_number_sign(char_at(@text, start)) { return :apart }
  if start == @citation_end { return :joined }
  if previous.kind is :symbol and not is_number_sign(char_at(@text, previous.start)) {
    return :apart
  }

  if previous.end == start { return :joined }

  joiner_at = if previous.link is :citation {
    @citation_end
  } else if previous.kind is :symbol {
    previous.start
  } else {
    previous.end
  }

  joiner = char_at(@text, joiner_at)
  if kind is :symbol or @after_joiner(joiner_at) != start { return :apart }
  if is_hyphen(joiner) { return :joined }
  if is_apostrophe(joiner) { return :apostrophe }

  // Before a blackout, a number's punctuation has no token.
  if previous.kind is not :number or kind is not :blackout { return :apart }
  match joiner {
    ',' => :comma
    '.' => :point
    ':' => :colon
    else => :apart
  }
}

fn Scanner.skip_while(self, from: Size, is_skipped: fn(Char) -> Bool) -> Size {
  var at = from
  while at < @text.size and is_skipped(char_at(@text, at)) { at += char_at(@text, at).utf8_size() }
  at
}

// An apostrophe or a hyphen between letters is part of the word, even at the end of a line.
fn Scanner.word_end(self, start: Size) -> Size {
  var end = start
  loop {
    part_start = end
    end = @skip_while(@text.bytes.skip(end, ascii_word_chars), char => is_word_char(char))
    joiner = char_at(@text, end)
    if not (is_apostrophe(joiner) or is_hyphen(joiner)) { return end }
    if @text[end - 1].is_digit() and terms.is_numeral(@text[part_start..end]) { return end }

    next = @after_joiner(end)
    if not is_word_char(char_at(@text, next)) or is_digit(char_at(@text, next)) { return end }
    end = next
  }
}

// Where a word would go on after the character at `at`. A hyphen may end a line.
fn Scanner.after_joiner(self, at: Size) -> Size {
  joiner = char_at(@text, at)
  next: Size = at + joiner.utf8_size()
  if not is_hyphen(joiner) { return next }
  after_spaces = @skip_while(next, char => char.is_space())
  if @text[next..after_spaces].has('\n') { after_spaces } else { next }
}

// The end of the mark that a word begins with, or else of its letters before any mark.
fn Scanner.part_end(edit self, start: Size) -> Size {
  // A word with many marks is only measured once.
  if start >= @last_word_end or blackouts.mark_in(@text[start..@last_word_end]) is none {
    @last_word_end = @word_end(start)
  }

  mark = blackouts.mark_in(@text[start..@last_word_end]) else return @last_word_end
  if mark.start == 0 { return start + mark.end }

  var end = start, at = start
  for char in @text[start..start + mark.start].chars {
    at += char.utf8_size()
    if is_word_char(char) { end = at }
  }

  end
}

// Returns the shape of the character that was just read, or none if it's mere punctuation.
fn Scanner.symbol(self, char: Char, attached: Token?, tokens: [Token]) -> Text? {
  if unicode.is_default_ignorable(char) { return none }
  if not is_punctuation(char) { return "{char}" }

  before = if attached is some(token) and token.is_visible_word() {
    @text[token.start..token.end]
  } else {
    ""
  }

  ends_number = terms.ends_with_digit(before)
  if is_quote(char) {
    // Inches may be written as two marks: 5''.
    follows_feet = attached is some(token) and is_apostrophe(char_at(@text, token.start))
    if follows_feet and is_apostrophe(char) and @open_quote is none { return "'" }

    // These are feet and inches, unless they close a quotation.
    closes = @open_quote is some(open) and is_apostrophe(open) == is_apostrophe(char)
    if not ends_number or closes { return none }
    return if is_apostrophe(char) { "'" } else { "\"" }
  }

  follows_negation = @opens is :nothing and tokens.last()?.kind == :negation
  is_kept = @starts_number(char)
    or (is_dash(char) and (ends_number or spells_range(before, @word_at(@at))))
    or (char is '!' | '>' and char_at(@text, @at) == '=')
    or @text[..@at].ends_with("<>")
    // "No, charges were filed" isn't "No charges were filed".
    or (follows_negation and (char is ',' | ';' | ':' | '…' or is_dash(char)))
    // No sentence ends inside a heading, so there a stop is such a pause.
    or (follows_negation
      and @is_heading
      and @ends_sentence(char, attached, tokens)
      and not @text[@at..].is_blank())
  if not is_kept { none } else if is_dash(char) { "-" } else { "{char}" }
}

// True of the punctuation in .5, 1,500, 3:30, ($40), -$5, 5 - 10, > five and 10^-3.
fn Scanner.starts_number(self, char: Char) -> Bool {
  var next = @skip_while(@at, c => unicode.is_default_ignorable(c))
  if char is '>' | '~' | '^' {
    next = @skip_while(next, c => is_padding(c) or is_sign(c) or (char == '>' and c is '~' | '≈'))
    return amounts.begins(@text[next..]) or (char != '^' and spells_number(@word_at(next)))
  }

  if char == '(' { next = @skip_while(next, c => c.is_space()) }
  if is_dash(char) {
    next = @skip_while(next, c => is_padding(c))
    if char_at(@text, next) == '(' { next += 1 }
  }

  amounts.begins(@text[next..])
}

fn Scanner.word_at(self, start: Size) -> Str {
  @text[start..@skip_while(start, char => is_word_char(char))]
}

fn spells_number(word: Str) -> Bool {
  not word.is_empty() and blackouts.mark_in(word) is none and terms.word_term(word).kind is :number
}

// True of the two ends of five–ten and i–v.
fn spells_range(from: Str, to: Str) -> Bool {
  [from, to].all(word => spells_number(word) or terms.is_roman(word))
}

// Capitals aren't consulted, since scanners misread them.
fn Scanner.ends_sentence(self, char: Char, attached: Token?, tokens: [Token]) -> Bool {
  if char is not '.' | '?' | '!' { return false }
  if not char_at(@text, @skip_while(@at, c => prose.is_closer(c))).is_space() { return false }
  if char != '.' { return true }

  token = attached else return true
  if token.link is not :apart and tokens[tokens.size - 2].kind is :blackout {
    return true  // The s of ███'s isn't an initial.
  }

  spelling = @text[token.start..token.end]
  if token.kind is :number { return token.opens is :nothing }  // Else it numbers a list's item.
  if token.kind is :negation {  // "No. 5" goes on, and "No. We didn't" ends.
    return not is_digit(char_at(@text, @skip_while(@at, c => c.is_space())))
  }

  is_initial = spelling.size == 1 and token.kind is not :symbol
  not (is_initial or abbreviations.has(spelling.lower_ascii()))
}

// Scanners read I and l as a vertical bar.
fn is_word_char(char: Char) -> Bool {
  if Int(char) < 0x80 { return char is 'a'..='z' | 'A'..='Z' | '0'..='9' | '|' }
  unicode.is_letter(char) or is_digit(char) or unicode.category(char).label.starts_with("M")
}

// These may stand between a sign and its number, as in > "5" or -**5**.
fn is_padding(char: Char) -> Bool {
  char.is_space() or is_quote(char) or char is '*' | '_' or unicode.is_default_ignorable(char)
}

fn is_number_sign(char: Char) -> Bool {
  is_hyphen(char) or is_apostrophe(char) or is_currency(char) or char is ',' | '.' | ':' | '%'
}

fn is_punctuation(char: Char) -> Bool {
  is_quote(char)
    or is_dash(char)
    or unicode.category(char) is :control
    or char is '.' | ',' | ';' | ':' | '!' | '(' | ')' | '[' | ']' | '*' | '_' | '~' | '^' | '>'
    or char is '…' | '·' | '•'
}
