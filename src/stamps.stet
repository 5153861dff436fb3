// Recognizes the lines that an agency has stamped on its pages, by the forms that were declared.
import unicode

pub fn is_stamp(line: Str, forms: [Text]) -> Bool {
  // Only a whole line that fits a declared form is a stamp.
  claim if result {
    forms.any(form => is_instance(unicode.trim(line).bytes, form.bytes))
  }

  forms.any(form => fits(line, form))
}

// Whether it's a stamp whose form has a #.
pub fn names_page(line: Str, forms: [Text]) -> Bool {
  claim if result {
    forms.any(form => form.has('#') and is_instance(unicode.trim(line).bytes, form.bytes))
  }

  forms.any(form => fits(line, form) and form.has('#'))
}

// How many of a text's lines fit a form.
pub fn count(text: Str, form: Str) -> Int {
  text.split('\n').list().count(line => fits(line, form))
}

fn fits(line: Str, form: Str) -> Bool {
  claim if result { is_instance(unicode.trim(line).bytes, form.bytes) }

  matches(unicode.trim(line).bytes, form.bytes)
}

// Each # takes one digit at first. On a mismatch only the latest takes another, since it can take
// any that an earlier one could have, so a form such as A###### doesn't try every way to part them.
fn matches(text: [u8], form: [u8]) -> Bool {
  claim if result { is_instance(text, form) }

  var at: Size = 0, form_at: Size = 0
  var latest: (Size, Size)? = none  // This has the positions of a #'s last digit, and of that #.
  while at < text.size {
    invariant if is_instance(text[at..], form[form_at..]) { is_instance(text, form) }
    invariant if latest is some((digit_at, sign_at)) {
      digit_at < at
        and sign_at < form.size
        and form[sign_at] == '#'
        and text[digit_at].is_digit()
        and if is_instance(text[digit_at..], form[sign_at..]) { is_instance(text, form) }
    }

    wanted = form.get(form_at)
    if wanted == '#' and text[at].is_digit() {
      latest = (at, form_at)
    } else if wanted == '#' or wanted != text[at] {
      (digit_at, sign_at) = latest else return false
      if not text[digit_at + 1].is_digit() { return false }
      (at, form_at) = (digit_at + 1, sign_at)
      latest = (at, form_at)
    }

    at += 1
    form_at += 1
  }

  form_at == form.size
}

// A # stands for one or more digits, and the rest has to match exactly.
pub spec fn is_instance(text: [u8], form: [u8]) -> Bool {
  if text.size == 0 or form.size == 0 { return text.size == form.size }
  if form[0] != '#' {
    return text[0] == form[0] and is_instance(text[1..], form[1..])
  }

  '0' <= text[0] <= '9' and (is_instance(text[1..], form[1..]) or is_instance(text[1..], form))
}
