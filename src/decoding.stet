// Turns a delivered file's bytes into text.

// Windows-1252 differs from Latin-1 only from 0x80 to 0x9f.
const windows_1252: List<Char> =
  "€\u{81}‚ƒ„…†‡ˆ‰Š‹Œ\u{8d}Ž\u{8f}\u{90}‘’“”•–—˜™š›œ\u{9d}žŸ".char_list()

// Returns none for a file that isn't plain text, such as a PDF or a picture.
pub fn decode(bytes: [u8]) -> Text? {
  if bytes.starts_with([0xff, 0xfe]) { return decode_utf16(bytes[2..], is_big_endian: false) }
  if bytes.starts_with([0xfe, 0xff]) { return decode_utf16(bytes[2..], is_big_endian: true) }
  if bytes.has(0) or bytes.starts_with("%PDF-") { return none }

  body = bytes.strip_prefix("\u{feff}") else bytes
  if body.utf8() is some(text) { copy text } else { decode_mixed(body) }
}

fn decode_utf16(bytes: [u8], is_big_endian: Bool) -> Text? {
  var units = List<u16>()
  for at in 0..bytes.size by 2 {
    units.push(try if is_big_endian { bytes.be16(at) } else { bytes.le16(at) })
  }

  if units.has(0) { none } else { Text.from_utf16(units) }
}

// Mail threads mix encodings, so text that's mostly UTF-8 has only its stray bytes read as
// Windows-1252. In any other text, bytes that happen to be UTF-8 are a coincidence.
fn decode_mixed(bytes: [u8]) -> Text {
  var mixed = "", utf8_count = 0, stray_count = 0, at = 0
  while at < bytes.size {
    if bytes.decode_char(at) is some((char, size)) {
      mixed.push_char(char)
      utf8_count += Int(size > 1)
      at += size
    } else {
      mixed.push_char(windows_char(bytes[at]))
      stray_count += 1
      at += 1
    }
  }

  if utf8_count >= stray_count { return mixed }

  var text = ""
  for byte in bytes { text.push_char(windows_char(byte)) }
  text
}

fn windows_char(byte: u8) -> Char {
  if 0x80 <= byte < 0xa0 { windows_1252[byte - 0x80] } else { Char(byte) }
}
