import ./dump { DeliveredFile }

fn places(argument: Str) -> List<(Int, Int, Int)> {
  var dump = Dump.new()
  files = [("a", "1\n2\n3\n"), ("at 9:30", "1"), ("draft", "old"), ("draft", "new"), ("1", "1\n2")]
  dump.add_delivery(files.map(((name, text)) => DeliveredFile { name, text }))
  find_places(dump, argument).map(place => (place.document, place.lines.first, place.lines.last))
}

test "a document is named by its number or its file" {
  expect places(each("1", "a", "./a")) == [(0, 1, 3)]
  expect places(each("1:3,1-2", "a:3,1-2")) == [(0, 3, 3), (0, 1, 2)]
  expect places(each("at 9:30", "at 9:30:1")) == [(1, 1, 1)]
  expect places("./1") == [(4, 1, 2)]
}

test "anything doubtful is refused" {
  expect places(
    each(
      "",
      "0",
      "6",
      "b",
      "draft",
      "a:",
      "a:0",
      "a:4",
      "a:2-1",
      "a:1-",
      "a:1,",
      "a:1-2-3",
      "99999999999999999999",
      "a:1-99999999999999999999",
    )
  ) fails
}

test "whatever else the dump has, a citation means its own lines or is refused" {
  names = ["a", "a:1", "a:1:1", "a:1-1", "a:1,1", "a:b", "at 9", "at 9:30"]
  (own, other, ranges) = (each(names), each(names), each("1", "1-1", "1,1"))
  var dump = Dump.new()
  dump.add_delivery([own, other].map(name => DeliveredFile { name, text: "1\n2\n" }))
  found = find_places(dump, "{own}:{ranges}") catch _ { [] }
  expect found.all(place => place == Place { document: 0, lines: Lines.only(1) })
  expect found.is_empty() == (other == "{own}:{ranges}")
}
