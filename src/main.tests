// These tests run the real main on a simulated machine. They're about deliveries and what's saved.
// tests/commands has a file for each other subject, and those use the helpers here.
import server/scenarios {
  CommandResult, check_all_or_nothing, check_concurrent, read_file, read_file_bytes, run_command,
  write_file,
}
import ./tests/sample_mail { header_block, signed_letter }

pub const memo = """
  The harbor contract goes to Acme Dredging.
  The city will pay $40,000 for the first
  phase of the work.

  The council has not been told about it.

  """

pub const reply = """
  Please keep this between the two of us.

  > The harbor contract goes to Acme
  > Dredging. The city will pay $40,000 for
  > the first phase of the work.
  >
  > The council has not been told about it.

  """

pub const lunch = "Lunch is in the east room today.\n"

pub fn with_tool(scene: fn()) {
  files: [(Str, [u8])] = [("one/lunch", lunch), ("one/memo", memo), ("two/reply", reply)]
  scenarios.run(main, autostart: false, files: files, scene)
}

pub fn with_empty_disk(scene: fn()) { scenarios.run(main, autostart: false, scene) }

// Runs a command that has to succeed, and returns what it printed.
pub fn output(arguments: Str) -> Text {
  result = run_command(arguments)
  expect (result.exit_code, result.stderr) == (0, "")
  result.stdout
}

pub fn number_in(text: Str) -> Int { text.trim().to_int() else panic("{text} isn't a number") }

// Every line of a list such as 1-3,5.
pub fn lines_in(ranges: Str) -> List<Int> {
  ranges.split(',').list().flat_map(range => {
    (from, to) = range.cut('-')
    List.filled_by(number_in(to else from) - number_in(from) + 1, at => number_in(from) + at)
  })
}

pub const met = "The council met on Monday night.\n"
pub const bids = "The bids were opened at nine.\n"
pub const bribe = "The mayor took a large bribe.\n"
pub const vote = "The vote was put off until May.\n"

// What the first `add` prints after its alerts.
pub fn first_totals(documents: Int, passages: Int, words: Int) -> Text {
  "Delivery 1 adds {documents} documents to the dump.\n"
    + "Unread: {passages} of {passages} different passages ({words} of {words} words).\n"
}

// Each line of a text, beside its number.
pub fn rows(text: Str, first: Int = 1) -> Text {
  var all = ""
  for at, line in text.lines() {
    all.add("{"{first + at}".pad_start(5)} |{if line.is_empty() { "" } else { " " }}{line}\n")
  }

  all
}

// A message from Ann to Bob. `sent` is its second line, and `body` begins on its eighth.
fn from_ann(sent: Str, subject: Str, body: Str) -> Text {
  "{header_block("Ann Roe", sent, "Bob Lee", subject)}\n{signed_letter("Bob,", body)}\n"
}

const withheld_bids = from_ann("Sent: Tuesday, May 7, 2019 1:17 PM", "Paving bids", "(b)(5)")

const about_lunch =
  from_ann("Sent: Monday, July 1, 2019 8:05 AM", "Lunch", "Lunch is at noon on Friday.")

// `hidden` and `shown` are each a document's number, its name and a line.
fn paragraph_alert(
  words: Str,
  hidden: (Int, Str, Int),
  shown: (Int, Str, Int),
  margin: Str = "",
) -> Text {
  """
    !! REVEALED: “{words}”
    Blacked out in document {hidden.0}, {hidden.1}:{hidden.2}
    {rows("(b)(5)", first: hidden.2)}Shown in document {shown.0}, {shown.1}:{shown.2}
    {rows("{margin}{words}.", first: shown.2)}The sentences around it match too.


    """
}

// Every command that writes, and one that reads both files.
table Concurrent | arguments: Str {
  add            | "add two"
  add_again      | "add two/reply one"
  mark           | "mark 1"
  mark_more      | "mark 2:2-5"
  unmark         | "unmark 1 2"
  next           | "next"
  stamp          | "stamp CITY-#"
  unstamp        | "unstamp DRAFT"
}

test "a file is added once, unless it has changed" with scenarios {
  with_tool(() => {
    expect output("add one") == """
      Delivery 1 adds 2 documents to the dump.
      Unread: 4 of 4 different passages (34 of 34 words).

      """

    expect output("add ./one/ two two/reply") == """
      Delivery 2 adds 1 document to the dump. It already had 3 files.
      Unread: 5 of 5 different passages (42 of 42 words).

      """

    write_file("one/lunch", "Lunch is canceled.\n")
    expect output("add .") == """
      Delivery 3 adds 1 document to the dump. It already had 2 files.
      Unread: 6 of 6 different passages (45 of 45 words).

      """
    expect output("add one").starts_with("The dump has nothing new. It already had 2 files.\n")
  })
}

test "a relative path isn't cited as an absolute one" with scenarios {
  with_tool(() => {
    _ = output("add .//one/lunch")
    expect output("show 1").contains("\none/lunch:1\n")
  })
}

test "however a path begins, it's one document, and its citation leads to its file" with scenarios {
  starts = ["", "./", ".//", "././", ".///.//"]
  (first, second) = (each(starts), each(starts))
  with_tool(() => {
    _ = output("add {first}two")
    expect output("add {second}two/reply").starts_with("The dump has nothing new.")
    expect output("show {second}two/reply").contains("\ntwo/reply:1-7\n")
  })
}

test "a delivery may be inside the folder that the dump is kept in" with scenarios {
  scenarios.run(main, autostart: false, settings: ["UNREAD_DIR=case"], () => {
    write_file("case/one/memo", memo)
    expect run_command("add case/one").stdout.starts_with("Delivery 1 adds 1 document")
  })
}

test "wherever the dump is kept, every file is added but those that keep it" with scenarios {
  names = ["case/memo", "case/one/documents", "case/one/marks", "lunch"]
  folder = each(".unread", ".", "case", "case/kept")
  scenarios.run(main, autostart: false, settings: ["UNREAD_DIR={folder}"], () => {
    for name in names { write_file(name, lunch) }
    for command in ["add lunch", "mark 1"] { expect run_command(command).exit_code == 0 }
    write_file(
      "{folder}/.documents.88c6aea21c5b4185.saving~",
      "A save was killed before it finished.",
    )
    expect run_command("add .").exit_code == 0

    listed = run_command("list").stdout
    added = listed.lines().filter_map(line => line.cut_text(" (delivery").0.cut_text(". ").1)
    expect added.sorted() == names[..]
  })
}

test "a file that isn't text is named, and the rest are added" with scenarios {
  with_tool(() => {
    write_file("two/scan.pdf", "%PDF-1.4")
    result = run_command("add two")
    expect result.exit_code == 3
    expect result.stderr == "unread: skipped two/scan.pdf: it isn't plain text\n"
    expect result.stdout == """
      Delivery 1 adds 1 document to the dump.
      Unread: 4 of 4 different passages (35 of 35 words).

      """
  })
}

test "a delivery with a missing file isn't added" with scenarios {
  with_tool(() => {
    expect run_command("add one gone")
      == CommandResult { exit_code: 1, stderr: "unread: \"gone\": no such file or folder\n" }
    expect read_file(".unread/documents") is none
  })
}

test "a damaged dump is reported and left alone" with scenarios {
  with_tool(() => {
    _ = output("add one")
    write_file(".unread/documents", "?")
    expect run_command("add two") == CommandResult {
      exit_code: 1,
      stderr: "unread: \".unread/documents\" is damaged, or was written by a later version\n",
    }

    expect read_file(".unread/documents") == "?"
  })
}

test "a new document doesn't get the marks of one that was lost" with scenarios {
  with_tool(() => {
    _ = output("add one/lunch")
    backup = read_file_bytes(".unread/documents") else panic("it was saved")
    _ = output("add one/memo")
    _ = output("mark 2")
    write_file(".unread/documents", backup)
    expect run_command("add two") == CommandResult {
      exit_code: 1,
      stderr: "unread: \".unread\" has marks for documents that it has lost, so restore its file "
        + "`documents`, or remove its file `marks`\n",
    }

    expect read_file_bytes(".unread/documents") == backup
  })
}

test "whatever fails, a delivery is added whole or not at all" with scenarios {
  with_tool(() => {
    _ = output("add two")
    check_all_or_nothing("add one")
  })
}

test "two first deliveries at once are both kept" with scenarios {
  with_tool(() => check_concurrent("add one", "add two", reads: ["list"]))
}

test "whatever fails, the marks are the old ones or the new ones" with scenarios {
  with_tool(() => {
    _ = output("add one")
    _ = output("mark 2:1")
    check_all_or_nothing("mark 1 2")
  })
}

test "a later copy that reveals words raises an alert once, and is unread" with scenarios {
  with_tool(() => {
    write_file("early", memo.replace("Acme Dredging", "████████"))
    _ = output("add early")
    _ = output("mark 1")
    expect output("reveals") == "No blacked-out words have been found in another copy.\n"

    alert = """
      !! REVEALED: “Acme Dredging”
      Blacked out in document 1, early:1
          1 | The harbor contract goes to ████████.
      Shown in document 2, two/reply:3-4
          3 | > The harbor contract goes to Acme
          4 | > Dredging. The city will pay $40,000 for
      The sentences around it match too.


      """
    expect output("add two").starts_with("{alert}Delivery 2 adds")
    expect output("reveals") == alert.trim_suffix("\n")
    expect output("next").contains("two/reply:1-4\n")
    expect output("add one").starts_with("Delivery 3 adds")
  })
}

test "a blacked-out name with 's raises an alert, and its words count as any others"
    with scenarios {
  with_tool(() => {
    write_file("memo.txt", "We think that (b)(6)'s bid is the best one.\n")
    write_file("reply.txt", "> We think that Ann Roe's bid\n> is the best one.\n")
    expect output("add memo.txt").ends_with("1 of 1 different passage (10 of 10 words).\n")

    alert = """
      !! REVEALED: “Ann Roe's”
      Blacked out in document 1, memo.txt:1
          1 | We think that (b)(6)'s bid is the best one.
      Shown in document 2, reply.txt:1
          1 | > We think that Ann Roe's bid
      Only this sentence matches, so check that it's a copy.


      """
    expect output("add reply.txt") == alert + """
      Delivery 2 adds 1 document to the dump.
      Unread: 2 of 2 different passages (20 of 20 words).

      """
    expect output("reveals") == alert.trim_suffix("\n")
  })
}

test "each common mark is a blackout, and counts as one word" with scenarios {
  with_tool(() => {
    write_file(
      "dark.txt",
      "On Monday (b)(6), (7)(C) met (B)(6) and then b(6) at the home of [b6] with \{redacted} and ░░░░ present.\n",
    )
    write_file(
      "clear.txt",
      "On Monday Ann Roe met Bob and then Carl at the home of Dina with Ed and Fay present.\n",
    )
    printed = output("add dark.txt clear.txt")
    expect printed.starts_with("!! REVEALED: “Ann Roe”, “Bob”, “Carl”, “Dina”, “Ed”, “Fay”\n")
    expect printed.ends_with("2 of 2 different passages (37 of 37 words).\n")
  })
}

test "another exemption reveals nothing, and a bare b6 hides nothing" with scenarios {
  with_tool(() => {
    text = "The call came from (b)(6), (7)(C) on Friday night.\n\nThe dose of vitamin b6 was raised on Friday.\n"
    write_file("a.txt", text)
    write_file("b.txt", text.replace("(C)", "(D)").replace("b6", "D"))
    expect output("add a.txt b.txt") == """
      Delivery 1 adds 2 documents to the dump.
      Unread: 4 of 4 different passages (34 of 34 words).

      """
  })
}

test "an alert shows only the nearby part of a very long line" with scenarios {
  with_tool(() => {
    filler = "So it is. "
    write_file("early", "The harbor contract goes to ███.\r\n")
    write_file("late", "{filler.repeat(99)}The harbor contract goes to Acme. {filler.repeat(99)}")
    lines = output("add early late").lines().map(line => copy line)
    expect lines[2] == "    1 | The harbor contract goes to ███."
    expect lines[4]
      == "    1 | …. {filler.repeat(17)}The harbor contract goes to Acme. {filler.repeat(19)}So it is…"
  })
}

test "an alert keeps the byte-order mark of a file that was appended" with scenarios {
  with_tool(() => {
    line = "\u{feff}The harbor contract goes to ███."
    write_file("joined", "{lunch}{line}")
    expect output("add joined one").contains("joined:2\n    2 | {line}\n")
  })
}

test "a withheld paragraph isn't filled from a message of another day" with scenarios {
  with_tool(() => {
    write_file("bids.txt", withheld_bids)
    write_file("lunch.txt", about_lunch)
    expect output("add bids.txt lunch.txt") == first_totals(2, 6, 47)
  })
}

test "a withheld paragraph isn't filled from a later message of its day" with scenarios {
  with_tool(() => {
    (subject, body) = ("RE: Paving bids", "I will call you after the meeting.")
    write_file("dark.txt", from_ann("Date: Tue, 7 May 2019 13:17:45 -0400", subject, "(b)(5)"))
    write_file("later.txt", from_ann("Date: Tue, 7 May 2019 15:42:03 -0400", subject, body))
    expect output("add dark.txt later.txt") == first_totals(2, 6, 51)
  })
}

test "a withheld paragraph is filled from another zone, but not another week" with scenarios {
  with_tool(() => {
    (subject, words) = ("Paving bids", "Acme was told the other bids")
    write_file("dark.txt", from_ann("Sent: Tuesday, April 30, 2019 11:59 PM", subject, "(b)(5)"))
    write_file("zone.txt", from_ann("Date: Wed, 1 May 2019 04:00:02 +0000", subject, "{words}."))
    write_file(
      "week.txt",
      from_ann("Sent: Tuesday, May 7, 2019 11:59 PM", subject, "The bids are due on Friday."),
    )
    expect output("add dark.txt zone.txt week.txt")
      == paragraph_alert(words, (1, "dark.txt", 8), (2, "zone.txt", 8)) + first_totals(3, 9, 71)
  })
}

test "a draft that's sent again reveals a withheld paragraph" with scenarios {
  with_tool(() => {
    lead = "The council will vote on the paving contract in June.\n\n"
    words = "The mayor owns a share of Acme"
    write_file("dark.txt", from_ann("Sent: Tuesday, May 7, 2019 1:17 PM", "Draft", "{lead}(b)(5)"))
    write_file(
      "again.txt",
      from_ann("Sent: Monday, May 20, 2019 4:50 PM", "Second draft", "{lead}{words}."),
    )
    expect output("add dark.txt again.txt")
      == paragraph_alert(words, (1, "dark.txt", 10), (2, "again.txt", 10)) + first_totals(2, 8, 58)
  })
}

test "text outside a message reveals a withheld paragraph" with scenarios {
  with_tool(() => {
    words = "Acme was told the other bids"
    write_file("dark.txt", withheld_bids)
    write_file("bare.txt", "Bob,\n\n{words}.\n\nThanks,\nAnn Roe\nDepartment of Public Works\n")
    expect output("add dark.txt bare.txt")
      == paragraph_alert(words, (1, "dark.txt", 8), (2, "bare.txt", 3)) + first_totals(2, 5, 32)
  })
}

test "a quoted message reveals its own withheld paragraph, and no other's" with scenarios {
  with_tool(() => {
    write_file("bids.txt", withheld_bids)
    write_file("lunch.txt", about_lunch)
    _ = output("add bids.txt lunch.txt")

    (lead, told) = ("The lead level is twice the limit", "Acme was told the other bids")
    write_file(
      "water.txt",
      from_ann("Sent: Friday, June 14, 2019 9:40 AM", "Water tests", "(b)(5)"),
    )
    write_file(
      "reply.txt",
      """
        From: Bob Lee
        Sent: Friday, June 14, 2019 11:02 AM
        To: Ann Roe
        Subject: RE: Water tests

        Please keep this out of the weekly report.

        -----Original Message-----
        {from_ann("Sent: 6/14/2019 9:40 AM", "Water tests", "{lead}.")}
        """,
    )
    lead_alert = paragraph_alert(lead, (3, "water.txt", 8), (4, "reply.txt", 16))
    expect output("add water.txt reply.txt") == """
      {lead_alert}Delivery 2 adds 2 documents to the dump.
      Unread: 12 of 12 different passages (98 of 98 words).

      """

    write_file(
      "quote.txt",
      """
        Who else knows about this?

        On Tue, May 7, 2019 at 10:18 AM Ann Roe <ann@city.example> wrote:
        > Bob,
        >
        > {told}.
        >
        > Thanks,
        > Ann Roe
        > Department of Public Works

        """,
    )
    bids_alert = paragraph_alert(told, (1, "bids.txt", 8), (5, "quote.txt", 6), margin: "> ")
    expect output("add quote.txt") == """
      {bids_alert}Delivery 3 adds 1 document to the dump.
      Unread: 16 of 16 different passages (123 of 123 words).

      """
    expect output("reveals") == bids_alert + lead_alert.trim_suffix("\n")
  })
}

test "a hidden item with no period is cited up to the next item's number" with scenarios {
  with_tool(() => {
    items = "1. The paving contract goes to *\n2. The sewer contract goes to @\n"
      + "3. The bridge is put off.\n"
    write_file("hidden.txt", items.replace("*", "████").replace("@", "████"))
    write_file("clear.txt", items.replace("*", "Acme.").replace("@", "Beta."))
    expect output("add hidden.txt clear.txt") == """
      !! REVEALED: “Acme”
      Blacked out in document 1, hidden.txt:1-2
          1 | 1. The paving contract goes to ████
          2 | 2. The sewer contract goes to ████
      Shown in document 2, clear.txt:1
          1 | 1. The paving contract goes to Acme.
      The sentences around it match too.

      !! REVEALED: “Beta”
      Blacked out in document 1, hidden.txt:2-3
          2 | 2. The sewer contract goes to ████
          3 | 3. The bridge is put off.
      Shown in document 2, clear.txt:2
          2 | 2. The sewer contract goes to Beta.
      The sentences around it match too.

      {first_totals(2, 6, 40)}
      """
  })
}

test "hidden signatures above a footer alert only once there's a clear copy" with scenarios {
  with_tool(() => {
    ending = "\n\n████\n\nThis message is confidential and may be privileged.\n"
    bill = "Please pay the paving bill this week.{ending}"
    write_file("mail.txt", "{bill}\nThe picnic has been moved to Friday.{ending}")
    expect output("add mail.txt") == """
      Delivery 1 adds 1 document to the dump.
      Unread: 5 of 5 different passages (24 of 24 words).

      """

    write_file("bill.txt", bill.replace("████", "Ann Roe"))
    expect output("add bill.txt") == """
      !! REVEALED: “Ann Roe”
      Blacked out in document 1, mail.txt:3
          3 | ████
      Shown in document 2, bill.txt:3
          3 | Ann Roe
      The sentences around it match too.

      Delivery 2 adds 1 document to the dump.
      Unread: 6 of 6 different passages (26 of 26 words).

      """
  })
}

test "a reply reveals a withheld message, though it writes the time another way" with scenarios {
  with_tool(() => {
    header = "From: Ann Roe\nSent: Tue 5/7/2019 1:17 PM\nTo: ████\nSubject: Paving bids\n"
    body = "\nHi Bob,\n\n████\n\nThanks, Ann\n"
    quote = header.replace("Tue 5/7/2019", "Tuesday, May 07, 2019").replace("████", "Bob Lee")
      + body.replace("████", "Acme was told the other bids.")
    write_file("dark.txt", header + body)
    write_file("reply.txt", "Keep this out of the report.\n\n-----Original Message-----\n{quote}")
    expect output("add dark.txt reply.txt") == """
      !! REVEALED: “Bob Lee”
      Blacked out in document 1, dark.txt:1-4
      {rows(header)}Shown in document 2, reply.txt:6
          6 | To: Bob Lee
      The sentences around it match too.

      !! REVEALED: “Acme was told the other bids”
      Blacked out in document 1, dark.txt:8
          8 | ████
      Shown in document 2, reply.txt:11
         11 | Acme was told the other bids.
      The sentences around it match too.

      {first_totals(2, 7, 50)}
      """
  })
}

test "a paragraph's last sentence and the next paragraph are revealed together" with scenarios {
  with_tool(() => {
    hidden = "The council met on Tuesday. ████\n\n████\n"
    clear = "The council met on Tuesday. Roe took a bribe.\n\nAcme paid it in cash.\n"
    write_file("hidden.txt", "{hidden}\nNobody else was told about it.\n")
    write_file("clear.txt", "{clear}\nNobody else was told about it.\n")
    expect output("add hidden.txt clear.txt") == """
      !! REVEALED: “Roe took a bribe. Acme paid it in cash”
      Blacked out in document 1, hidden.txt:1-3
      {rows(hidden)}Shown in document 2, clear.txt:1-3
      {rows(clear)}The sentences around it match too.

      {first_totals(2, 5, 22)}
      """
  })
}

test "whatever fails, a form is declared or removed whole, and no document is lost" with scenarios {
  with_tool(() => {
    _ = output("add one")
    _ = output("stamp DRAFT")
    check_all_or_nothing(each("stamp CITY-#", "unstamp DRAFT"))
  })
}

test "a dump that was saved before there were stamps keeps its marks" with scenarios {
  with_tool(() => {
    start: List<u8> = [129, 117, 23, 161, 3, 223, 48, 144, 195, 216, 243, 65, 97, 1, 82]
    write_file(".unread/documents", concat([start, "Lunch is at noon.\n"]))
    write_file(".unread/marks", [129, 89, 130, 97, 98, 0, 1])
    expect output("stamp CITY-#").ends_with("\nUnread: 0 of 1 different passage (0 of 4 words).\n")
  })
}

test "two commands at once act as if one ran after the other" (
  first: Concurrent,
  second: Concurrent,
) with scenarios {
  set_time_limit(120s)
  with_tool(() => {
    _ = output("add one")
    _ = output("mark 2:1")
    _ = output("stamp DRAFT")
    check_concurrent(first.arguments, second.arguments, reads: ["list", "stamp"])
  })
}
