// Splits a text into the words and symbols that carry its meaning, and finds where its sentences
// begin. Quotation marks, line breaks and most punctuation leave no token.
import unicode
import ./blackouts
import ./paragraphs
import ./terms { Kind, Term, is_apostrophe, is_digit, is_hyphen }

// What a token is the first of.
pub type Opening = nothing | sentence | paragraph

// `term` is a position in the Vocabulary. `start` and `end` are offsets in the document's text.
pub data Token { term: Size, kind: Kind, start: Size, end: Size, opens: Opening }

// Numbers the terms of all documents, and works out each spelling's term only once.
pub type Vocabulary { ids: Map<Term, Size> = Map(), by_spelling: Map<Text, Size> = Map() }

pub fn Vocabulary.new() -> Vocabulary { Vocabulary {} }

pub fn Vocabulary.term(self, id: Size) -> read Term { @ids.key_at(id) }

pub fn Vocabulary.term_count(self) -> Size { @ids.size }

fn Vocabulary.id_of(edit self, spelling: Str, make_term: fn() -> Term) -> Size {
  if @by_spelling.get(spelling) is some(known) { return known }
  id = @ids.get_or_insert(make_term(), @ids.size)
  @by_spelling[spelling] = id
  id
}

const abbreviations = terms.word_set("""
  mr mrs ms dr prof gov sen rep gen col lt sgt capt det hon st jr sr inc corp co ltd dept div ave
  vs etc approx est fig sec art vol pp ext ref jan feb mar apr jun jul aug sep sept oct nov
  dec
  """)

const ascii_word_chars = ascii_set_where(c => c is 'a'..='z' | 'A'..='Z' | '0'..='9')

// Scans one paragraph. `text` ends where that does, and is blank where quote marks were.
type Scanner { text: Str, at: Size, opens: Opening = :paragraph, has_open_quote: Bool = false }

pub fn tokenize(text: Str, edit vocabulary: Vocabulary) -> List<Token> {
  unquoted = paragraphs.unquote(text)
  var tokens = List<Token>()
  for paragraph in unquoted.paragraphs {
    var scanner = Scanner { text: unquoted.text[..paragraph.end], at: paragraph.start }
    while scanner.at < paragraph.end { scanner.step(edit tokens, edit vocabulary) }
  }

  tokens
}

fn Scanner.step(edit self, edit tokens: List<Token>, edit vocabulary: Vocabulary) {
  start = @at
  char = @char_at(start)
  if is_word_char(char) {
    @at = @word_end(start)
    spelling = @text[start..@at]
    id = vocabulary.id_of(spelling, () => {
      if blackouts.is_mark(spelling) { blackouts.term(spelling) } else { terms.word_term(spelling) }
    })

    return @add_token(edit tokens, start, id, vocabulary)
  }

  @at += char.utf8_size()
  if char.is_space() { return }

  // The token that this character is attached to, if any.
  attached = if tokens.last() is some(last) and last.end == start { some(last) } else { none }
  is_citation = char == '(' and attached?.kind == :number  // As in 552(b)(6).
  if not is_citation and blackouts.mark_size(@text[start..]) is some(size) {
    @at = start + size
    mark = @text[start..@at]
    @add_token(edit tokens, start, vocabulary.id_of(mark, () => blackouts.term(mark)), vocabulary)
  } else if @symbol(char, attached) is some(shape) {
    id = vocabulary.id_of(shape, () => Term { kind: :symbol, shape })
    @add_token(edit tokens, start, id, vocabulary)
  } else if is_quote(char) {
    next = @char_at(@at)
    @has_open_quote = attached is none and (is_word_char(next) or is_currency(next))
  }

  if @opens is :nothing and @ends_sentence(char, attached) { @opens = :sentence }
}

fn Scanner.add_token(
  edit self,
  edit tokens: List<Token>,
  start: Size,
  term: Size,
  vocabulary: Vocabulary,
) {
  opens = replace(edit @opens, :nothing)
  kind = vocabulary.term(term).kind
  if kind is :blackout and opens is :nothing and tokens.last()?.term == term {
    tokens[tokens.size - 1].end = @at  // Wrapping may have broken one bar in two.
  } else {
    tokens.push(Token { term, kind, start, end: @at, opens })
  }
}

// The end of the paragraph reads as a space.
fn Scanner.char_at(self, at: Int) -> Char {
  if @text.bytes.decode_char(at) is some((char, _)) { char } else { ' ' }
}

fn Scanner.skip_while(self, from: Size, is_skipped: fn(Char) -> Bool) -> Size {
  var at = from
  while at < @text.size and is_skipped(@char_at(at)) { at += @char_at(at).utf8_size() }
  at
}

// An apostrophe or a hyphen between letters is part of the word, even at the end of a line.
fn Scanner.word_end(self, start: Size) -> Size {
  var end = start
  loop {
    part_start = end
    end = @skip_while(@text.bytes.skip(end, ascii_word_chars), char => is_word_char(char))
    joiner = @char_at(end)
    if not (is_apostrophe(joiner) or is_hyphen(joiner)) { return end }
    if @text[end - 1].is_digit() and terms.is_numeral(@text[part_start..end]) { return end }

    var next: Size = end + joiner.utf8_size()
    if is_hyphen(joiner) {
      after_spaces = @skip_while(next, char => char.is_space())
      if @text[next..after_spaces].has('\n') { next = after_spaces }
    }

    if not is_word_char(@char_at(next)) or is_digit(@char_at(next)) { return end }
    end = next
  }
}

// Returns the shape of the character that was just read, or none if it's mere punctuation.
fn Scanner.symbol(self, char: Char, attached: Token?) -> Text? {
  if unicode.is_default_ignorable(char) { return none }
  if not is_punctuation(char) { return "{char}" }

  ends_number = attached is some(token) and is_digit(Char(@text[token.end - 1]))
  if is_quote(char) {
    // These are feet and inches.
    if not ends_number or @has_open_quote { return none }
    return if is_apostrophe(char) { "'" } else { "\"" }
  }

  is_kept = @starts_number(char)
    or (is_dash(char) and ends_number)
    or (char == '!' and @char_at(@at) == '=')
    // "No, charges were filed" isn't "No charges were filed".
    or (attached?.kind == :negation and (char is ',' | ';' | ':' or is_dash(char)))
  if not is_kept { none } else if is_dash(char) { "-" } else { "{char}" }
}

// True of the punctuation in .5, 1,500, 3:30, ($40), -$5, 5 - 10 and > 50.
fn Scanner.starts_number(self, char: Char) -> Bool {
  var next = @at
  if is_dash(char) or char is '>' | '~' | '(' { next = @skip_while(next, c => c.is_space()) }
  if is_dash(char) and @char_at(next) == '(' { next += 1 }
  if is_currency(@char_at(next)) {
    next = @skip_while(next, c => is_currency(c) or c.is_space())
  }

  if @char_at(next) == '.' { next += 1 }
  is_digit(@char_at(next))
}

// Capitals aren't consulted, since scanners misread them.
fn Scanner.ends_sentence(self, char: Char, attached: Token?) -> Bool {
  if char is not '.' | '?' | '!' { return false }
  if not @char_at(@skip_while(@at, c => is_quote(c) or c is ')' | ']')).is_space() { return false }
  if char != '.' { return true }

  token = attached else return true
  spelling = @text[token.start..token.end]
  if token.kind is :number { return token.opens is :nothing }  // Else it numbers a list's item.
  if token.kind is :negation {  // "No. 5" goes on, and "No. We didn't" ends.
    return not is_digit(@char_at(@skip_while(@at, c => c.is_space())))
  }

  is_initial = spelling.size == 1 and token.kind is not :symbol
  not (is_initial or abbreviations.has(spelling.lower_ascii()))
}

// Scanners read I and l as a vertical bar.
fn is_word_char(char: Char) -> Bool {
  if Int(char) < 0x80 { return char is 'a'..='z' | 'A'..='Z' | '0'..='9' | '|' }
  unicode.is_letter(char) or is_digit(char) or unicode.category(char).label.starts_with("M")
}

fn is_quote(char: Char) -> Bool {
  is_apostrophe(char) or char is '"' | '“' | '”' | '„' | '«' | '»'
}

fn is_currency(char: Char) -> Bool { unicode.category(char) is :currency_symbol }

fn is_dash(char: Char) -> Bool { is_hyphen(char) or char is '‒' | '–' | '—' | '―' }

fn is_punctuation(char: Char) -> Bool {
  is_quote(char)
    or is_dash(char)
    or unicode.category(char) is :control
    or char is '.' | ',' | ';' | ':' | '!' | '(' | ')' | '[' | ']' | '*' | '_' | '~' | '^' | '>'
    or char is '…' | '·' | '•'
}
