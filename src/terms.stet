// Decides when two spellings are the same word. A spelling is reduced to a shape that it shares
// with its usual misreadings, so that comparing shapes is all that's left to do.
import unicode

// A `distinct_word` is one that would turn into another word if it were misread or run together
// with the next. A `symbol` is a mark that carries meaning, such as a minus or a currency sign.
pub type Kind = word | distinct_word | number | negation | symbol | blackout

pub data Term { kind: Kind, shape: Text }

const negations =
  by_shape("no not never none nor neither nobody nothing nowhere cannot without less non")

const number_words = by_shape("""
  zero one two three four five six seven eight nine ten eleven twelve thirteen fourteen fifteen
  sixteen seventeen eighteen nineteen twenty thirty forty fifty sixty seventy eighty ninety
  hundred thousand million billion trillion dozen half twice
  first second third fourth fifth sixth seventh eighth ninth tenth
  """)

// Joined to the next word these negate it, as in "a typical" and "atypical".
const negating_prefixes = by_shape("a an in")

// Each of these has the shape of another real word, as "modem" has that of "modern".
const look_alikes = word_set("""
  al ail ball baud bum comer dam doc arc fall fed flied hall mall mcg ml modem mouth nell pall pph
  red scam scar sec slit stem tall toll tom wall yam
  """)
  .union(look_alike_zones)

// These time zones have the shapes of AEDT, AEST and EET, whose headers they'd be folded with.
const look_alike_zones = word_set("acdt acst ect")

// A change of case would make each of these another unit.
const cased_units = word_set("""
  mW MW mWh MWh mV MV mJ MJ mHz MHz mPa MPa mL ML Mg Mm
  kb kB Kb KB Mb MB Gb GB Tb TB kbps kBps Kbps KBps Mbps MBps Gbps GBps Tbps TBps
  """)

// From 1 to 3,999 in order, and in lower case.
const roman_numerals = all_roman_numerals()

fn all_roman_numerals() -> Set<Text> {
  var numerals = Set<Text>()
  for thousands in ["", "m", "mm", "mmm"] {
    for hundreds in ["", "c", "cc", "ccc", "cd", "d", "dc", "dcc", "dccc", "cm"] {
      for tens in ["", "x", "xx", "xxx", "xl", "l", "lx", "lxx", "lxxx", "xc"] {
        for ones in ["", "i", "ii", "iii", "iv", "v", "vi", "vii", "viii", "ix"] {
          numeral = "{thousands}{hundreds}{tens}{ones}"
          if not numeral.is_empty() { _ = numerals.add(numeral) }
        }
      }
    }
  }

  numerals
}

// Each of these has the shape of a smaller number, as "xl" has that of "xi", or of two that are run
// together, as "iv" does. A lone "l" isn't one, since it's far more often a misread "I".
const look_alike_numerals = roman_look_alikes()

fn roman_look_alikes() -> Set<Text> {
  var shapes = Set<Text>(), found = Set<Text>()
  for numeral in roman_numerals {
    has_known_shape = not shapes.add(shape_of(numeral))
    is_small = numeral.chars.all(char => char is 'i' | 'v' | 'x')
    if numeral.size > 1 and (has_known_shape or is_small) { _ = found.add(numeral) }
  }

  found
}

pub fn word_set(words: Str) -> Set<Text> { Set.of(words.words().map(word => copy word)) }

fn by_shape(words: Str) -> Map<Text, Text> {
  Map.of(words.words().list(), word => (shape_of(word), copy word))
}

// `spelling` is a run of letters and digits, which may have apostrophes and hyphens inside it.
pub fn word_term(spelling: Str) -> Term {
  if roman_range(spelling) is some(range) { return Term { kind: :number, shape: range } }

  joined = without_hyphens(spelling)
  if is_numeral(joined) { return Term { kind: :number, shape: joined } }
  if cased_units.has(joined) { return Term { kind: :distinct_word, shape: joined } }

  lower = lower_case(joined)
  if look_alikes.has(lower) or look_alike_numerals.has(lower) or begins_with_un(spelling) {
    return Term { kind: :distinct_word, shape: lower }
  }

  shape = shape_of(lower)
  if negations.get(shape) is some(word) { return Term { kind: :negation, shape: word } }
  if number_words.get(shape) is some(word) { return Term { kind: :number, shape: word } }
  if shape.ends_with("n't") { return Term { kind: :negation, shape } }
  Term { kind: if negating_prefixes.has(shape) { :distinct_word } else { :word }, shape }
}

// I-II keeps its hyphen, or it would be III.
fn roman_range(spelling: Str) -> Text? {
  parts = unicode.split_where(spelling, char => is_hyphen(char)).map(part => unicode.trim(part))
  if parts.size > 1 and parts.all(part => is_roman(part)) { parts.join("-") } else { none }
}

pub fn is_roman(spelling: Str) -> Bool { roman_numerals.has(spelling.lower_ascii()) }

// "UN approved" and "UN-approved" aren't "unapproved", though "UN-APPROVED" may be.
fn begins_with_un(spelling: Str) -> Bool {
  spelling == "UN" or (spelling.starts_with("UN-") and spelling != spelling.upper_ascii())
}

pub fn lower_case(text: Str) -> Text {
  if text.bytes.is_ascii() { text.lower_ascii() } else { unicode.nfc(unicode.fold_full(text)) }
}

// Also drops the line break after a hyphen, and gives apostrophes one form.
pub fn without_hyphens(spelling: Str) -> Text {
  var joined = ""
  for char in spelling.chars {
    if is_apostrophe(char) {
      joined.push('\'')
    } else if not (is_hyphen(char) or char.is_space()) {
      joined.push_char(char)
    }
  }

  joined
}

// The end of the text reads as a space.
pub fn char_at(text: Str, offset: Int) -> Char { text.bytes.decode_char(offset)?.0 else ' ' }

pub fn is_apostrophe(char: Char) -> Bool { char is '\'' | '’' | '‘' | '`' | '´' }

pub fn is_quote(char: Char) -> Bool {
  is_apostrophe(char) or char is '"' | '“' | '”' | '„' | '«' | '»'
}

pub fn is_hyphen(char: Char) -> Bool { char is '-' | '‐' | '‑' | '\u{ad}' }

// True of "1O5", "B1" and "XL", but not of a word with a misread letter, such as "appr0ved".
pub fn is_numeral(spelling: Str) -> Bool {
  chars = spelling.char_list()
  digits = chars.filter(char => is_digit(char))
  if digits.is_empty() {
    return spelling != "I" and chars.all(char => char is 'I' | 'V' | 'X' | 'L')
  }

  if not digits.all(digit => digit is '0' | '1' | '5') { return true }

  letter_count = chars.size - digits.size
  if is_digit(chars[0]) { return letter_count < 4 or is_digit(chars[1]) }
  digits.size > letter_count or (letter_count < 4 and not chars.any(c => unicode.is_lower(c)))
}

// Includes fractions and raised digits.
pub fn is_digit(char: Char) -> Bool {
  if Int(char) < 0x80 { char.is_digit() } else { unicode.category(char).label.starts_with("N") }
}

pub fn ends_with_digit(text: Str) -> Bool {
  not unicode.split_suffix_where(text, char => is_digit(char)).1.is_empty()
}

// Whether two words that are run together make a third. All three are shapes.
pub fn is_joined(whole: Str, first: Str, second: Str) -> Bool {
  whole.starts_with(first) and whole == shape_of(first + second)
}

// A hash of a shape, such that those of two words add up to that of the word that they make.
pub fn weight(shape: Str) -> u64 {
  var sum: u64 = 0
  for byte in shape_of(shape, is_inside: true).replace("h", "ii").bytes {
    mixed = u64(byte) *% 0x9e37_79b9_7f4a_7c15
    sum = sum +% (mixed ^ (mixed >> 29))
  }

  sum
}

// If `text` has a part of a word at `start`, returns where that ends. Both are in lower case. Their
// shapes alone wouldn't do, since that of "miller" begins with an r.
pub fn end_of_part(part: Str, text: Str, start: Size, is_inside: Bool) -> Size? {
  rest = try text.slice(start, text.size)
  if rest.starts_with(part) { return start + part.size }

  wanted = shape_of(part, is_inside)
  var shape = "", size = 0
  for char in rest.chars {
    add_shape(edit shape, char, is_inside or size > 0)
    size += char.utf8_size()
    if shape == wanted {
      return if is_numeral(part) or is_numeral(rest[..size]) { none } else { start + size }
    }

    if not wanted.starts_with(shape.trim_suffix("i")) { break }  // A "ti" may yet become "th".
  }

  none
}

pub fn starts_with(text: Str, part: Str) -> Bool {
  end_of_part(part, text, 0, is_inside: false) is not none
}

pub fn ends_with(text: Str, part: Str) -> Bool {
  if text.ends_with(part) { return true }
  if not shape_of(text, is_inside: true).ends_with(shape_of(part, is_inside: true)) { return false }
  for start in reverse 0..text.size {
    if end_of_part(part, text, start, is_inside: true) == text.size { return true }
  }

  false
}

pub fn shape_of(lower: Str, is_inside: Bool = false) -> Text {
  var shape = ""
  for char in lower.chars {
    add_shape(edit shape, char, is_inside or not shape.is_empty())
  }

  shape
}

// Gives the letters that scanners confuse one form. Some are told apart at the start of a word,
// where they would join too many real words: he and be, case and ease, dose and close.
fn add_shape(edit shape: Text, char: Char, is_inside: Bool) {
  match char {
    'l' | '1' | '|' => shape.push('i')
    '0' => shape.push('o')
    '5' => shape.push('s')
    'm' => shape.add("rn")
    'w' => shape.add("vv")
    'b' if is_inside => shape.push('h')
    'c' if is_inside => shape.push('e')
    'd' if is_inside => shape.add("ei")  // This is the shape of "cl".
    'u' if is_inside => shape.push('n')
    else => shape.push_char(char)
  }

  if shape.ends_with("tii") {  // "the" is often read as "tlie".
    shape.truncate(shape.size - 2)
    shape.push('h')
  }
}
