test "reads UTF-8, UTF-16 and Windows-1252" {
  expect decode("\u{feff}café\r\n") == "café\r\n"
  expect decode([0xff, 0xfe, 'a', 0, 0x88, 0x25]) == "a█"
  expect decode([0xfe, 0xff, 0, 'a', 0x25, 0x88]) == "a█"
  expect decode([0x93, 0x80, '5', 0x94, 0xe9, 0x9f, 0xa0]) == "“€5”éŸ\u{a0}"
  expect decode(concat(["█ ", [0x92]])) == "█ ’"
}

test "refuses what isn't text" {
  expect decode("%PDF-1.7\n") is none
  expect decode(['P', 'K', 3, 4, 0]) is none
  expect decode([0xff, 0xfe, 'a']) is none
}

test "text is kept as it is" (text: Text) {
  if not text.has(0) { expect decode("a{text}") == "a{text}" }
}

test "any bytes are read or refused" (bytes: List<u8>) { _ = decode(bytes) }
