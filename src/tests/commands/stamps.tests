// Declaring stamps, and reading and citing a release by its pages.
import server/scenarios { CommandResult, read_file_bytes, run_command, write_file }
import /src/main { bids, bribe, first_totals, met, output, rows, vote, with_tool }

const stamped_memo = "{met}The paving contract was given to the mayor's\n\nCITY-000059\n\n"
  + "cousin for $40,000.\nSee CITY-000012 for the other bids.\n"

const stamped_quote = "> The paving contract was given to ████ for $40,000.\n"

test "forms are declared for the whole dump, listed and removed" with scenarios {
  with_tool(() => {
    write_file("a", "CONFIDENTIAL\n{met}Page 1 of 2\n\u{c}CONFIDENTIAL\n{bids}  Page 2 of 2\n")
    write_file("b", "{met}\nPage 1 of 1\n")
    _ = output("add a one/lunch")
    _ = output("mark a:2")
    expect output("stamp") == "No stamps are declared.\n"
    _ = output("stamp 'Page # of #'")

    totals = "Unread: 2 of 3 different passages (13 of 19 words).\n"
    confidential = "Stamp CONFIDENTIAL fits 2 lines in 1 document.\n"
    expect output("stamp CONFIDENTIAL") == confidential + totals
    expect output(each("stamp 'Page # of #'", "stamp ' Page # of # '"))
      == "Stamp Page # of # fits 2 lines in 1 document.\n{totals}"
    expect output("stamp Ü#") == "Stamp Ü# fits 0 lines in 0 documents.\n{totals}"
    expect output("unstamp Ü#") == "Stamp Ü# is removed.\n{totals}"
    expect output("add b").ends_with(totals)
    expect output("stamp") == "Stamp Page # of # fits 3 lines in 2 documents.\n{confidential}"
  })
}

test "a form that brings an alert prints it once" with scenarios {
  with_tool(() => {
    write_file("dark", "The harbor contract goes\n\nDRAFT\n\nto ████.\n")
    expect output("add dark one").starts_with("Delivery 1")
    totals = "Stamp DRAFT fits 1 line in 1 document.\n"
      + "Unread: 5 of 5 different passages (40 of 40 words).\n"
    expect output("stamp DRAFT") == "{output("reveals")}\n{totals}"
    expect output("reveals").starts_with("!! REVEALED: “Acme Dredging”\n")
    expect output("stamp DRAFT") == totals
  })
}

test "a release is read across its pages, and cited by them" with scenarios {
  with_tool(() => {
    write_file("a.txt", "{stamped_memo}\n      CITY-000060\n\u{c}\n")
    write_file("b.txt", "{stamped_quote}\nCITY-000061\n")
    expect output("add a.txt b.txt") == first_totals(2, 7, 35)
    expect output("stamp 'CITY-#'") == """
      !! REVEALED: “the mayor's cousin”
      Blacked out in document 2, b.txt:1 (CITY-000061)
          1 | > The paving contract was given to ████ for $40,000.
      Shown in document 1, a.txt:2-6 (CITY-000059 to CITY-000060)
          2 | The paving contract was given to the mayor's
          3 |
          4 | CITY-000059
          5 |
          6 | cousin for $40,000.
      Only this sentence matches, so check that it's a copy.

      Stamp CITY-# fits 3 lines in 2 documents.
      Unread: 4 of 4 different passages (32 of 32 words).

      """

    expect output("next") == """
      == 1. a.txt (delivery 1, 23 unread words)
      a.txt:1-7 (CITY-000059 to CITY-000060)
      {rows(stamped_memo)}
      == 2. b.txt (delivery 1, 9 unread words)
      b.txt:1 (CITY-000061)
      {rows(stamped_quote)}
      This batch has 32 of 32 unread words. When you've read it, run:
        unread mark 1:1-7 2:1

      """

    minutes = "Minutes of the paving committee\n\nCITY-000062\n\u{c}\n"
      + "The council met on Monday night. The paving contract was given to the\n\n"
      + "CITY-000063\n\u{c}\nMayor's cousin for $40,000.\n\nCITY-000064 DRAFT\n"
    write_file("c.txt", minutes)
    expect output("add c.txt") == """
      Delivery 2 adds 1 document to the dump.
      Unread: 6 of 6 different passages (39 of 39 words).

      """

    expect output("show c.txt")
      == "== 3. c.txt (delivery 2, 24 unread words)\nc.txt:1-11\n"
        + rows(minutes.replace("\u{c}", "<U+000C>"))
    expect output("unstamp 'CITY-#'")
      == "Stamp CITY-# is removed.\nUnread: 13 of 13 different passages (55 of 55 words).\n"
  })
}

test "each excerpt has its own pages, and a fold's note has none" with scenarios {
  with_tool(() => {
    write_file("a", "{met}P-1\n{vote}P-2\n")
    write_file("b", "{bids}P-3\n{met}P-4\n{vote}{bribe}\nP-5\n")
    for command in ["add a b", "stamp P-#", "mark a:1,3"] { _ = output(command) }
    expect output("show b") == """
      == 2. b (delivery 1, 12 unread words)
      b:1 (P-3)
          1 | {bids.trim()}
      [folded lines 3-5: read in a:1-3]
      b:6 (P-5)
          6 | {bribe}
      """
    expect output("show b --full").contains("\nb:1-8 (P-3 to P-5)\n")
  })
}

test "a sentence that crosses pages is read once all the lines from its first to its last are marked"
    with scenarios {
  with_tool(() => {
    write_file("a", stamped_memo)
    for command in ["add a", "stamp CITY-#"] { _ = output(command) }
    expect output("mark a:1-2,6-7") == "Unread: 1 of 3 different passages (11 of 23 words).\n"
    expect output("mark a:3-5") == "Unread: 0 of 3 different passages (0 of 23 words).\n"
  })
}

test "declaring a form and removing it leaves every answer as it was" with scenarios {
  with_tool(() => {
    write_file("a", "{stamped_memo}\nDRAFT\nCITY-000060\n")
    write_file("b", "{stamped_quote}\nCITY-000061\n")
    for command in ["add a b", "stamp DRAFT", "mark a:1-4"] { _ = output(command) }
    commands = ["next", "list", "reveals", "stamp", "show a", "show b --full"]
    before = commands.map(command => output(command))
    _ = output("stamp CITY-#")
    for at, command in commands { expect output(command) != before[at] }
    _ = output("unstamp CITY-#")
    expect commands.map(command => output(command)) == before
  })
}

test "a form needs a letter and a dump, and has to be declared to be removed" with scenarios {
  with_tool(() => {
    for command in ["stamp", "stamp CITY-#", "unstamp CITY-#"] {
      expect run_command(command) == CommandResult {
        exit_code: 1,
        stderr: "unread: \".unread\" has no documents, so begin with `unread add`\n",
      }
    }

    _ = output("add one")
    saved = read_file_bytes(".unread/documents")
    for command in [
      "stamp '#'", "stamp ''", "stamp '- # -'", "unstamp 12", "unstamp", "stamp A B",
    ] {
      expect run_command(command).exit_code == 2
    }

    expect run_command("unstamp CITY-#")
      == CommandResult { exit_code: 1, stderr: "unread: the stamp \"CITY-#\" isn't declared\n" }
    expect read_file_bytes(".unread/documents") == saved
  })
}
