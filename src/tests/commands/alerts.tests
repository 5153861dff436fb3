// The alerts that `add` and `reveals` print.
import server/scenarios { write_file }
import /src/main { first_totals, lunch, memo, output, rows, with_tool }

test "a later copy that reveals words raises an alert once, and is unread" with scenarios {
  with_tool(() => {
    write_file("early", memo.replace("Acme Dredging", "████████"))
    _ = output("add early")
    _ = output("mark 1")
    expect output("reveals") == "No blacked-out words have been found in another copy.\n"

    alert = """
      !! REVEALED: “Acme Dredging”
      Blacked out in document 1, early:1
          1 | The harbor contract goes to ████████.
      Shown in document 2, two/reply:3-4
          3 | > The harbor contract goes to Acme
          4 | > Dredging. The city will pay $40,000 for
      The sentences around it match too.


      """
    expect output("add two").starts_with("{alert}Delivery 2 adds")
    expect output("reveals") == alert.trim_suffix("\n")
    expect output("next").contains("two/reply:1-4\n")
    expect output("add one").starts_with("Delivery 3 adds")
  })
}

test "a blacked-out name with 's raises an alert, and its words count as any others"
    with scenarios {
  with_tool(() => {
    write_file("memo.txt", "We think that (b)(6)'s bid is the best one.\n")
    write_file("reply.txt", "> We think that Ann Roe's bid\n> is the best one.\n")
    expect output("add memo.txt").ends_with("1 of 1 different passage (10 of 10 words).\n")

    alert = """
      !! REVEALED: “Ann Roe's”
      Blacked out in document 1, memo.txt:1
          1 | We think that (b)(6)'s bid is the best one.
      Shown in document 2, reply.txt:1
          1 | > We think that Ann Roe's bid
      Only this sentence matches, so check that it's a copy.


      """
    expect output("add reply.txt") == alert + """
      Delivery 2 adds 1 document to the dump.
      Unread: 2 of 2 different passages (20 of 20 words).

      """
    expect output("reveals") == alert.trim_suffix("\n")
  })
}

test "each common mark is a blackout, and counts as one word" with scenarios {
  with_tool(() => {
    write_file(
      "dark.txt",
      "On Monday (b)(6), (7)(C) met (B)(6) and then b(6) at the home of [b6] with \{redacted} and ░░░░ present.\n",
    )
    write_file(
      "clear.txt",
      "On Monday Ann Roe met Bob and then Carl at the home of Dina with Ed and Fay present.\n",
    )
    printed = output("add dark.txt clear.txt")
    expect printed.starts_with("!! REVEALED: “Ann Roe”, “Bob”, “Carl”, “Dina”, “Ed”, “Fay”\n")
    expect printed.ends_with("2 of 2 different passages (37 of 37 words).\n")
  })
}

test "another exemption reveals nothing, and a bare b6 hides nothing" with scenarios {
  with_tool(() => {
    text = "The call came from (b)(6), (7)(C) on Friday night.\n\nThe dose of vitamin b6 was raised on Friday.\n"
    write_file("a.txt", text)
    write_file("b.txt", text.replace("(C)", "(D)").replace("b6", "D"))
    expect output("add a.txt b.txt") == """
      Delivery 1 adds 2 documents to the dump.
      Unread: 4 of 4 different passages (34 of 34 words).

      """
  })
}

test "an alert shows only the nearby part of a very long line" with scenarios {
  with_tool(() => {
    filler = "So it is. "
    write_file("early", "The harbor contract goes to ███.\r\n")
    write_file("late", "{filler.repeat(99)}The harbor contract goes to Acme. {filler.repeat(99)}")
    lines = output("add early late").lines().map(line => copy line)
    expect lines[2] == "    1 | The harbor contract goes to ███."
    expect lines[4]
      == "    1 | …. {filler.repeat(17)}The harbor contract goes to Acme. {filler.repeat(19)}So it is…"
  })
}

test "an alert keeps the byte-order mark of a file that was appended" with scenarios {
  with_tool(() => {
    line = "\u{feff}The harbor contract goes to ███."
    write_file("joined", "{lunch}{line}")
    expect output("add joined one").contains("joined:2\n    2 | {line}\n")
  })
}

test "a hidden item with no period is cited up to the next item's number" with scenarios {
  with_tool(() => {
    items = "1. The paving contract goes to *\n2. The sewer contract goes to @\n"
      + "3. The bridge is put off.\n"
    write_file("hidden.txt", items.replace("*", "████").replace("@", "████"))
    write_file("clear.txt", items.replace("*", "Acme.").replace("@", "Beta."))
    expect output("add hidden.txt clear.txt") == """
      !! REVEALED: “Acme”
      Blacked out in document 1, hidden.txt:1-2
          1 | 1. The paving contract goes to ████
          2 | 2. The sewer contract goes to ████
      Shown in document 2, clear.txt:1
          1 | 1. The paving contract goes to Acme.
      The sentences around it match too.

      !! REVEALED: “Beta”
      Blacked out in document 1, hidden.txt:2-3
          2 | 2. The sewer contract goes to ████
          3 | 3. The bridge is put off.
      Shown in document 2, clear.txt:2
          2 | 2. The sewer contract goes to Beta.
      The sentences around it match too.

      {first_totals(2, 6, 40)}
      """
  })
}

test "a paragraph's last sentence and the next paragraph are revealed together" with scenarios {
  with_tool(() => {
    hidden = "The council met on Tuesday. ████\n\n████\n"
    clear = "The council met on Tuesday. Roe took a bribe.\n\nAcme paid it in cash.\n"
    write_file("hidden.txt", "{hidden}\nNobody else was told about it.\n")
    write_file("clear.txt", "{clear}\nNobody else was told about it.\n")
    expect output("add hidden.txt clear.txt") == """
      !! REVEALED: “Roe took a bribe. Acme paid it in cash”
      Blacked out in document 1, hidden.txt:1-3
      {rows(hidden)}Shown in document 2, clear.txt:1-3
      {rows(clear)}The sentences around it match too.

      {first_totals(2, 5, 22)}
      """
  })
}
