// Which rows, headers and answers are served, and which are folded.
import server/scenarios { CommandResult, run_command, write_file }
import ../sample_mail { header_block }
import /src/main { first_totals, output, rows, with_tool }

fn interview(name: Str, last_answer: Str) -> Text {
  """
    Interview of Officer {name}.

    Q. Were you on duty that night?
    A. Yes, I was.
    Q. Did you draw your weapon?
    A. Yes, I did.
    Q. Did you fire your weapon?
    A. {last_answer}

    """
}

test "a row whose sum has moved is new, and each of its columns is a word" with scenarios {
  with_tool(() => {
    trucks = "40 trucks were sent to the depot.\n"
    write_file(
      "a.txt",
      "Acme Paving,road repair,,500\n\nZenith Labs\twater tests\t\t900\tpaid\n\n\t\t{trucks}",
    )
    write_file(
      "b.txt",
      "Acme Paving,road repair,500,\n\nZenith Labs\twater tests\t900\t\tpaid\n\n{trucks}",
    )
    expect output("add a.txt b.txt").ends_with("5 of 5 different passages (29 of 29 words).\n")
  })
}

test "a quoted header repeats the one atop its own message, and reveals its sender" with scenarios {
  with_tool(() => {
    first = "From: Ann Roe\nSent: May 7, 2019 1:17 PM\nTo: Bob Lee\nSubject: Paving bids\n\n"
      + "Acme was told the other bids.\n"
    second = "From: Bob Lee\nSent: May 7, 2019 2:40 PM\nTo: Ann Roe\nSubject: RE: Paving bids\n\n"
      + "Keep this out of the report.\n\n-----Original Message-----\n{first}"
    third = "From: Ann Roe\nSent: May 8, 2019 9:05 AM\nTo: Bob Lee\nSubject: RE: Paving bids\n\n"
      + "It is too late for that\n-----Original Message-----\n{second}"
    write_file("first.txt", first)
    write_file("second.txt", second.replace_first("Bob Lee", "(b)(6)"))
    write_file("third.txt", third)
    hidden_header = """
      second.txt:1-4
          1 | From: (b)(6)
          2 | Sent: May 7, 2019 2:40 PM
          3 | To: Ann Roe
          4 | Subject: RE: Paving bids
      """
    expect output("add first.txt second.txt third.txt") == """
      !! REVEALED: “Bob Lee”
      Blacked out in document 2, {hidden_header}
      Shown in document 3, third.txt:8
          8 | From: Bob Lee
      The sentences around it match too.

      {first_totals(3, 7, 80)}
      """

    expect output("next") == """
      == 3. third.txt (delivery 1, 65 unread words)
      third.txt:1-21
      {rows(third)}
      == 2. second.txt (delivery 1, 15 unread words)
      {hidden_header}
      [folded lines 6-14: shown above in third.txt:13-21]

      This batch has 80 of 80 unread words. When you've read it, run:
        unread mark 3:1-21 2:1-4

      """
  })
}

test "a message is read once its quote is, though its time is written another way" with scenarios {
  with_tool(() => {
    short = "Tue 5/7/2019 1:17 PM"
    first = "From: Ann Roe\nSent: {short}\nTo: Bob Lee\nSubject: Paving bids\n\n"
      + "Bob,\n\nAcme was told the other bids.\n"
    answer = "From: Bob Lee\nSent: Wed 5/8/2019 9:05 AM\nTo: Ann Roe\nSubject: RE: Paving bids\n\n"
      + "Keep this out of the report.\n\n-----Original Message-----\n"
      + first.replace(short, "Tuesday, May 07, 2019 1:17 PM")
    write_file("first.txt", first)
    write_file("reply.txt", answer)
    expect output("add first.txt reply.txt") == first_totals(2, 5, 42)
    expect output("next") == """
      == 2. reply.txt (delivery 1, 42 unread words)
      reply.txt:1-16
      {rows(answer)}
      This batch has 42 of 42 unread words. When you've read it, run:
        unread mark 2:1-16

      """

    folded = "[folded lines 1-8: read in reply.txt:9-16]\n"
    expect output("mark 2:1-16") == "Unread: 0 of 5 different passages (0 of 42 words).\n"
    expect output("show first.txt") == "== 1. first.txt (delivery 1, 0 unread words)\n{folded}"

    undated = first.replace("Sent: {short}\n", "")
    write_file("print.txt", undated.replace("Paving bids", "Paving bids\nDate: 7 May 2019 13:17"))
    write_file("scan.txt", first.replace(short, "Tucsday, May 07, 2019 1:17 PM"))
    write_file("year.txt", first.replace(short, "5/7/19 1:17 PM"))
    water = first.replace("Paving bids", "Water tests")
    write_file("water.txt", water.replace(short, "May 7, 2019, at 1:17 PM"))
    write_file("june.txt", first.replace(short, "Fri 6/14/2019 9:40 AM"))
    expect output("add print.txt scan.txt year.txt water.txt june.txt") == """
      Delivery 2 adds 5 documents to the dump.
      Unread: 6 of 11 different passages (46 of 88 words).

      """
    expect output("show print.txt") == "== 3. print.txt (delivery 2, 0 unread words)\n{folded}"
    expect output("show year.txt") == """
      == 5. year.txt (delivery 2, 14 unread words)
      year.txt:1-6
          1 | From: Ann Roe
          2 | Sent: 5/7/19 1:17 PM
          3 | To: Bob Lee
          4 | Subject: Paving bids
          5 |
          6 | Bob,
      [folded line 8: read in reply.txt:16]

      """
  })
}

test "a header with a zone repeats only those with that zone and no remark" with scenarios {
  with_tool(() => {
    bare = "From: Ann Roe\nSent: 5/7/2019 1:17 PM\nTo: Bob Lee\n"
    (unsent, body) = (bare.replace("PM", "PM EDT NOT SENT"), "\nAcme was told the other bids.\n")
    moved = "From: Ann Roe\nTo: Bob Lee\nDate: 7 May 2019 13:17 EDT\n{body}"
    write_file("edt.txt", bare.replace("PM", "PM EDT") + body)
    write_file("moved.txt", moved)
    write_file("bare.txt", bare + body)
    write_file("unsent.txt", unsent + body)
    write_file("scan.pdf", "%PDF-1.4\n")
    expect run_command("add edt.txt moved.txt bare.txt unsent.txt scan.pdf") == CommandResult {
      exit_code: 3,
      stdout: first_totals(4, 4, 40),
      stderr: "unread: skipped scan.pdf: it isn't plain text\n",
    }

    expect output("mark edt.txt bare.txt")
      == "Unread: 1 of 4 different passages (13 of 40 words).\n"
    totals = "Unread: 2 of 4 different passages (23 of 40 words).\n"
    expect output("unmark bare.txt:2,5") == totals
    expect output("list") == """
      1. edt.txt (delivery 1, 0 unread words)
      2. moved.txt (delivery 1, 0 unread words)
      3. bare.txt (delivery 1, 10 unread words)
      4. unsent.txt (delivery 1, 13 unread words)
      {totals}
      """

    expect output("next -n 1") == """
      == 4. unsent.txt (delivery 1, 13 unread words)
      unsent.txt:1-3
      {rows(unsent)}[folded line 5: read in edt.txt:5]

      This batch has 13 of 23 unread words. When you've read it, run:
        unread mark 4:1-3

      """

    expect output("show moved.txt --full")
      == "== 2. moved.txt (delivery 1, 0 unread words)\nmoved.txt:1-5\n{rows(moved)}"
  })
}

test "notices that differ only in their seconds or their offset are each served" with scenarios {
  with_tool(() => {
    headers = ["13:17:05 -0400", "13:17:45 -0400", "13:17:05 -0700"].map(time => {
      header_block("Treasury Alerts", "Date: Tue, 7 May 2019 {time}", "Ann Roe", "Wire sent")
    })

    body = "\nA wire of $9,500 was sent to Acme Paving.\n"
    for at, name in ["one", "two", "west"] { write_file("{name}.txt", headers[at] + body) }
    expect output("add one.txt two.txt west.txt") == first_totals(3, 4, 57)
    expect output("next") == """
      == 1. one.txt (delivery 1, 25 unread words)
      one.txt:1-6
      {rows(headers[0] + body)}
      == 2. two.txt (delivery 1, 16 unread words)
      two.txt:1-4
      {rows(headers[1])}[folded line 6: shown above in one.txt:6]

      == 3. west.txt (delivery 1, 16 unread words)
      west.txt:1-4
      {rows(headers[2])}[folded line 6: shown above in one.txt:6]

      This batch has 57 of 57 unread words. When you've read it, run:
        unread mark 1:1-6 2:1-4 3:1-4

      """
  })
}

test "an answer that was given to another question is shown with its own" with scenarios {
  with_tool(() => {
    roe = interview("Ann Roe", "No, I did not.")
    write_file("roe.txt", roe)
    write_file("poe.txt", interview("Cy Poe", "Yes, I did."))
    expect output("add roe.txt poe.txt") == first_totals(2, 10, 52)
    expect output("next") == """
      == 1. roe.txt (delivery 1, 37 unread words)
      roe.txt:1-8
      {rows(roe)}
      == 2. poe.txt (delivery 1, 15 unread words)
      poe.txt:1
          1 | Interview of Officer Cy Poe.
      [folded lines 3-6: shown above in roe.txt:3-6]
      poe.txt:7-8
          7 | Q. Did you fire your weapon?
          8 | A. Yes, I did.

      This batch has 52 of 52 unread words. When you've read it, run:
        unread mark 1:1-8 2:1,7-8

      """
  })
}

test "an answer is tied to its question past its line's number" with scenarios {
  with_tool(() => {
    for verb in ["draw", "fire"] {
      write_file("{verb}.txt", "12 Q: Did you {verb} your weapon?\n13 A: Yes, I did.\n")
    }

    expect output("add draw.txt fire.txt") == first_totals(2, 4, 24)
  })
}
