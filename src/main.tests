// These tests run the real main on a simulated machine. They're about deliveries and what's saved.
// tests/commands has a file for each other subject, and those use the helpers here.
import server/scenarios {
  CommandResult, check_all_or_nothing, check_concurrent, read_file, read_file_bytes, run_command,
  write_file,
}

pub const memo = """
  The harbor contract goes to Acme Dredging.
  The city will pay $40,000 for the first
  phase of the work.

  The council has not been told about it.

  """

pub const reply = """
  Please keep this between the two of us.

  > The harbor contract goes to Acme
  > Dredging. The city will pay $40,000 for
  > the first phase of the work.
  >
  > The council has not been told about it.

  """

pub const lunch = "Lunch is in the east room today.\n"

pub fn with_tool(scene: fn()) {
  files: [(Str, [u8])] = [("one/lunch", lunch), ("one/memo", memo), ("two/reply", reply)]
  scenarios.run(main, autostart: false, files: files, scene)
}

pub fn with_empty_disk(scene: fn()) { scenarios.run(main, autostart: false, scene) }

// Runs a command that has to succeed, and returns what it printed.
pub fn output(arguments: Str) -> Text {
  result = run_command(arguments)
  expect (result.exit_code, result.stderr) == (0, "")
  result.stdout
}

pub fn number_in(text: Str) -> Int { text.trim().to_int() else panic("{text} isn't a number") }

// Every line of a list such as 1-3,5.
pub fn lines_in(ranges: Str) -> List<Int> {
  ranges.split(',').list().flat_map(range => {
    (from, to) = range.cut('-')
    List.filled_by(number_in(to else from) - number_in(from) + 1, at => number_in(from) + at)
  })
}

pub const met = "The council met on Monday night.\n"
pub const bids = "The bids were opened at nine.\n"
pub const bribe = "The mayor took a large bribe.\n"
pub const vote = "The vote was put off until May.\n"

// What the first `add` prints after its alerts.
pub fn first_totals(documents: Int, passages: Int, words: Int) -> Text {
  "Delivery 1 adds {documents} documents to the dump.\n"
    + "Unread: {passages} of {passages} different passages ({words} of {words} words).\n"
}

// Each line of a text, beside its number.
pub fn rows(text: Str, first: Int = 1) -> Text {
  var all = ""
  for at, line in text.lines() {
    all.add("{"{first + at}".pad_start(5)} |{if line.is_empty() { "" } else { " " }}{line}\n")
  }

  all
}

// Every command that writes, and one that reads both files.
table Concurrent | arguments: Str {
  add            | "add two"
  add_again      | "add two/reply one"
  mark           | "mark 1"
  mark_more      | "mark 2:2-5"
  unmark         | "unmark 1 2"
  next           | "next"
  stamp          | "stamp CITY-#"
  unstamp        | "unstamp DRAFT"
}

test "a file is added once, unless it has changed" with scenarios {
  with_tool(() => {
    expect output("add one") == """
      Delivery 1 adds 2 documents to the dump.
      Unread: 4 of 4 different passages (34 of 34 words).

      """

    expect output("add ./one/ two two/reply") == """
      Delivery 2 adds 1 document to the dump. It already had 3 files.
      Unread: 5 of 5 different passages (42 of 42 words).

      """

    write_file("one/lunch", "Lunch is canceled.\n")
    expect output("add .") == """
      Delivery 3 adds 1 document to the dump. It already had 2 files.
      Unread: 6 of 6 different passages (45 of 45 words).

      """
    expect output("add one").starts_with("The dump has nothing new. It already had 2 files.\n")
  })
}

test "a relative path isn't cited as an absolute one" with scenarios {
  with_tool(() => {
    _ = output("add .//one/lunch")
    expect output("show 1").contains("\none/lunch:1\n")
  })
}

test "however a path begins, it's one document, and its citation leads to its file" with scenarios {
  starts = ["", "./", ".//", "././", ".///.//"]
  (first, second) = (each(starts), each(starts))
  with_tool(() => {
    _ = output("add {first}two")
    expect output("add {second}two/reply").starts_with("The dump has nothing new.")
    expect output("show {second}two/reply").contains("\ntwo/reply:1-7\n")
  })
}

test "a delivery may be inside the folder that the dump is kept in" with scenarios {
  scenarios.run(main, autostart: false, settings: ["UNREAD_DIR=case"], () => {
    write_file("case/one/memo", memo)
    expect run_command("add case/one").stdout.starts_with("Delivery 1 adds 1 document")
  })
}

test "wherever the dump is kept, every file is added but those that keep it" with scenarios {
  names = ["case/memo", "case/one/documents", "case/one/marks", "lunch"]
  folder = each(".unread", ".", "case", "case/kept")
  scenarios.run(main, autostart: false, settings: ["UNREAD_DIR={folder}"], () => {
    for name in names { write_file(name, lunch) }
    for command in ["add lunch", "mark 1"] { expect run_command(command).exit_code == 0 }
    write_file(
      "{folder}/.documents.88c6aea21c5b4185.saving~",
      "A save was killed before it finished.",
    )
    expect run_command("add .").exit_code == 0

    listed = run_command("list").stdout
    added = listed.lines().filter_map(line => line.cut_text(" (delivery").0.cut_text(". ").1)
    expect added.sorted() == names[..]
  })
}

test "a file that isn't text is named, and the rest are added" with scenarios {
  with_tool(() => {
    write_file("two/scan.pdf", "%PDF-1.4")
    result = run_command("add two")
    expect result.exit_code == 3
    expect result.stderr == "unread: skipped two/scan.pdf: it isn't plain text\n"
    expect result.stdout == """
      Delivery 1 adds 1 document to the dump.
      Unread: 4 of 4 different passages (35 of 35 words).

      """
  })
}

test "a delivery with a missing file isn't added" with scenarios {
  with_tool(() => {
    expect run_command("add one gone")
      == CommandResult { exit_code: 1, stderr: "unread: \"gone\": no such file or folder\n" }
    expect read_file(".unread/documents") is none
  })
}

test "a damaged dump is reported and left alone" with scenarios {
  with_tool(() => {
    _ = output("add one")
    write_file(".unread/documents", "?")
    expect run_command("add two") == CommandResult {
      exit_code: 1,
      stderr: "unread: \".unread/documents\" is damaged, or was written by a later version\n",
    }

    expect read_file(".unread/documents") == "?"
  })
}

test "a new document doesn't get the marks of one that was lost" with scenarios {
  with_tool(() => {
    _ = output("add one/lunch")
    backup = read_file_bytes(".unread/documents") else panic("it was saved")
    _ = output("add one/memo")
    _ = output("mark 2")
    write_file(".unread/documents", backup)
    expect run_command("add two") == CommandResult {
      exit_code: 1,
      stderr: "unread: \".unread\" has marks for documents that it has lost, so restore its file "
        + "`documents`, or remove its file `marks`\n",
    }

    expect read_file_bytes(".unread/documents") == backup
  })
}

test "whatever fails, a delivery is added whole or not at all" with scenarios {
  with_tool(() => {
    _ = output("add two")
    check_all_or_nothing("add one")
  })
}

test "two first deliveries at once are both kept" with scenarios {
  with_tool(() => check_concurrent("add one", "add two", reads: ["list"]))
}

test "whatever fails, the marks are the old ones or the new ones" with scenarios {
  with_tool(() => {
    _ = output("add one")
    _ = output("mark 2:1")
    check_all_or_nothing("mark 1 2")
  })
}

test "whatever fails, a form is declared or removed whole, and no document is lost" with scenarios {
  with_tool(() => {
    _ = output("add one")
    _ = output("stamp DRAFT")
    check_all_or_nothing(each("stamp CITY-#", "unstamp DRAFT"))
  })
}

test "a dump that was saved before there were stamps keeps its marks" with scenarios {
  with_tool(() => {
    start: List<u8> = [129, 117, 23, 161, 3, 223, 48, 144, 195, 216, 243, 65, 97, 1, 82]
    write_file(".unread/documents", concat([start, "Lunch is at noon.\n"]))
    write_file(".unread/marks", [129, 89, 130, 97, 98, 0, 1])
    expect output("stamp CITY-#").ends_with("\nUnread: 0 of 1 different passage (0 of 4 words).\n")
  })
}

test "two commands at once act as if one ran after the other" (
  first: Concurrent,
  second: Concurrent,
) with scenarios {
  set_time_limit(120s)
  with_tool(() => {
    _ = output("add one")
    _ = output("mark 2:1")
    _ = output("stamp DRAFT")
    check_concurrent(first.arguments, second.arguments, reads: ["list", "stamp"])
  })
}
