test "a mail program's separator is a blank line" {
  title = each("Original Message", "Forwarded message", "ORIGINAL MESSAGE", " forwarded Message ")
  dashes = each("-", "-----", "——", "- - -")
  line = "{each("", "  ", "> ", ">>")}{dashes}{title}{dashes}{each("", " \r")}"
  expect of("a\n{line}\nb", []) == "a\n{" ".repeat(line.size)}\nb"
}

test "a line that has more or less than a separator is text" {
  line = each(
    "Original Message",
    "-----Original Message",
    "> Original Message-----",
    "-----Original Messages-----",
    "-----Not the Original Message-----",
    "See -----Original Message-----",
    "-----Original Message----- 2",
    "-----",
  )
  expect of(line, []) == line
}
