// Tells a time zone from other text that follows a header's time. A zone goes with its time,
// wherever that stands in the block. Anything doubtful isn't one.
import unicode
import ./blackouts
import ./terms

// What the text after a header's time is.
pub type Tail =
  | zone        // All of it surely is one.
  | remark      // It may have a zone among other words, as EDT NOT SENT does.
  | unreadable  // It leaves the time itself in doubt, as "or so" and a blackout do.

// A scanner may have misread a code. If a new one has another's shape, add it to
// `look_alike_zones` in src/terms.stet.
const code_shapes = shapes_of("""
  z ut utc gmt et est edt ct cst cdt mt mst mdt pt pst pdt akst akdt hst hdt hast hadt ast adt
  nst ndt sst chst art bot brt brst clt clst cot ect pet pyt uyt vet bst ist wet west cet cest
  met mest mez mesz eet eest msk msd trt wat cat eat sast idt irst irdt gst aft pkt npt mmt ict
  wib wita wit myt sgt pht hkt jst kst awst awdt acst acdt aest aedt nzst nzdt fjt pgt
  """)

const half_of_day_shapes = shapes_of("am pm")

// As in Eastern Time (US & Canada).
const region_words = terms.word_set("US & and Canada Mexico")

const punctuation = ascii_set("().")
const signs = ascii_set("+-")
const code_chars = ascii_set_where(c => c is 'A'..='Z' | '0'..='9' | '+' | '-' | ':' | '(' | ')')

fn shapes_of(words: Str) -> Set<Text> { Set.of(words.words().map(word => terms.shape_of(word))) }

pub fn classify(words: [Str]) -> Tail {
  require words.size > 0

  looks_like_zone = words[0].bytes.all(byte => code_chars.has(byte)) or words.has("Time")
  if not looks_like_zone or has_blackout(words.join(" ")) { return :unreadable }
  if is_only_zone(words) { :zone } else { :remark }
}

fn has_blackout(text: Str) -> Bool {
  unicode.char_indices(text).any(((at, _)) => blackouts.begins(text[at..]))
}

// True of -0400 (EDT), Eastern Daylight Time and (UTC-07:00) Arizona, but not of EDT NOT SENT.
fn is_only_zone(words: [Str]) -> Bool {
  code_count = words.find_where(word => not is_code(word)) else return true
  name = words[code_count..]
  if name.find_where(word => word.trim_chars(punctuation) == "Time") is some(end) {
    return name[..end].all(word => is_name(word))
      and name[end + 1..].all(
        word => is_code(word) or region_words.has(word.trim_chars(punctuation))
      )
  }

  words[0].first_bytes(4) is "(UTC" | "(GMT" and name.all(word => is_name(word))
}

// Such as EDT, -0400, GMT+2 or -0400(EDT).
fn is_code(word: Str) -> Bool {
  word.trim_chars(punctuation).split('(').all(part => {
    sign = part.find_in(signs) else return is_listed(part)
    (sign == 0 or is_listed(part[..sign])) and is_offset(part[sign + 1..])
  })
}

fn is_listed(code: Str) -> Bool {
  code == code.upper_ascii() and code_shapes.has(terms.shape_of(code.lower_ascii()))
}

// Such as 4, 0400 or 5:30. No zone is more than 14 hours from UTC.
fn is_offset(digits: Str) -> Bool {
  (hours, minutes) = match digits.cut(':') {
    (_, none) if digits.size == 4 => (digits.first_bytes(2), digits.last_bytes(2))
    (before, after) => (before, after else "00")
  }

  hours.size <= 2 and hours.parse_digits(10) is some(0..=14) and minutes is "00" | "30" | "45"
}

// A capitalized word, or a few capitals such as AUS, that isn't a number, a negation, AM or PM.
fn is_name(punctuated: Str) -> Bool {
  word = punctuated.trim_chars(punctuation)
  if word.get(0) is not some('A'..='Z') or (word.size > 3 and word == word.upper_ascii()) {
    return false
  }

  if not word.bytes.all(byte => byte.is_letter() or byte.is_digit() or byte == '-') { return false }
  word.split('-').all(part => {
    term = terms.word_term(part)
    term.kind is :word | :distinct_word and not half_of_day_shapes.has(term.shape)
  })
}
