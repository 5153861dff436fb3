// Which messages reveal one that's withheld.
import server/scenarios { write_file }
import ../sample_mail { header_block, signed_letter }
import /src/main { first_totals, output, rows, with_tool }

// A message from Ann to Bob. `sent` is its second line, and `body` begins on its eighth.
fn from_ann(sent: Str, subject: Str, body: Str) -> Text {
  "{header_block("Ann Roe", sent, "Bob Lee", subject)}\n{signed_letter("Bob,", body)}\n"
}

const withheld_bids = from_ann("Sent: Tuesday, May 7, 2019 1:17 PM", "Paving bids", "(b)(5)")

const about_lunch =
  from_ann("Sent: Monday, July 1, 2019 8:05 AM", "Lunch", "Lunch is at noon on Friday.")

// `hidden` and `shown` are each a document's number, its name and a line.
fn paragraph_alert(
  words: Str,
  hidden: (Int, Str, Int),
  shown: (Int, Str, Int),
  margin: Str = "",
) -> Text {
  """
    !! REVEALED: “{words}”
    Blacked out in document {hidden.0}, {hidden.1}:{hidden.2}
    {rows("(b)(5)", first: hidden.2)}Shown in document {shown.0}, {shown.1}:{shown.2}
    {rows("{margin}{words}.", first: shown.2)}The sentences around it match too.


    """
}

test "a withheld paragraph isn't filled from a message of another day" with scenarios {
  with_tool(() => {
    write_file("bids.txt", withheld_bids)
    write_file("lunch.txt", about_lunch)
    expect output("add bids.txt lunch.txt") == first_totals(2, 6, 47)
  })
}

test "a withheld paragraph isn't filled from a later message of its day" with scenarios {
  with_tool(() => {
    (subject, body) = ("RE: Paving bids", "I will call you after the meeting.")
    write_file("dark.txt", from_ann("Date: Tue, 7 May 2019 13:17:45 -0400", subject, "(b)(5)"))
    write_file("later.txt", from_ann("Date: Tue, 7 May 2019 15:42:03 -0400", subject, body))
    expect output("add dark.txt later.txt") == first_totals(2, 6, 51)
  })
}

test "a withheld paragraph is filled from another zone, but not another week" with scenarios {
  with_tool(() => {
    (subject, words) = ("Paving bids", "Acme was told the other bids")
    write_file("dark.txt", from_ann("Sent: Tuesday, April 30, 2019 11:59 PM", subject, "(b)(5)"))
    write_file("zone.txt", from_ann("Date: Wed, 1 May 2019 04:00:02 +0000", subject, "{words}."))
    write_file(
      "week.txt",
      from_ann("Sent: Tuesday, May 7, 2019 11:59 PM", subject, "The bids are due on Friday."),
    )
    expect output("add dark.txt zone.txt week.txt")
      == paragraph_alert(words, (1, "dark.txt", 8), (2, "zone.txt", 8)) + first_totals(3, 9, 71)
  })
}

test "a draft that's sent again reveals a withheld paragraph" with scenarios {
  with_tool(() => {
    lead = "The council will vote on the paving contract in June.\n\n"
    words = "The mayor owns a share of Acme"
    write_file("dark.txt", from_ann("Sent: Tuesday, May 7, 2019 1:17 PM", "Draft", "{lead}(b)(5)"))
    write_file(
      "again.txt",
      from_ann("Sent: Monday, May 20, 2019 4:50 PM", "Second draft", "{lead}{words}."),
    )
    expect output("add dark.txt again.txt")
      == paragraph_alert(words, (1, "dark.txt", 10), (2, "again.txt", 10)) + first_totals(2, 8, 58)
  })
}

test "text outside a message reveals a withheld paragraph" with scenarios {
  with_tool(() => {
    words = "Acme was told the other bids"
    write_file("dark.txt", withheld_bids)
    write_file("bare.txt", "Bob,\n\n{words}.\n\nThanks,\nAnn Roe\nDepartment of Public Works\n")
    expect output("add dark.txt bare.txt")
      == paragraph_alert(words, (1, "dark.txt", 8), (2, "bare.txt", 3)) + first_totals(2, 5, 32)
  })
}

test "a quoted message reveals its own withheld paragraph, and no other's" with scenarios {
  with_tool(() => {
    write_file("bids.txt", withheld_bids)
    write_file("lunch.txt", about_lunch)
    _ = output("add bids.txt lunch.txt")

    (lead, told) = ("The lead level is twice the limit", "Acme was told the other bids")
    write_file(
      "water.txt",
      from_ann("Sent: Friday, June 14, 2019 9:40 AM", "Water tests", "(b)(5)"),
    )
    write_file(
      "reply.txt",
      """
        From: Bob Lee
        Sent: Friday, June 14, 2019 11:02 AM
        To: Ann Roe
        Subject: RE: Water tests

        Please keep this out of the weekly report.

        -----Original Message-----
        {from_ann("Sent: 6/14/2019 9:40 AM", "Water tests", "{lead}.")}
        """,
    )
    lead_alert = paragraph_alert(lead, (3, "water.txt", 8), (4, "reply.txt", 16))
    expect output("add water.txt reply.txt") == """
      {lead_alert}Delivery 2 adds 2 documents to the dump.
      Unread: 12 of 12 different passages (98 of 98 words).

      """

    write_file(
      "quote.txt",
      """
        Who else knows about this?

        On Tue, May 7, 2019 at 10:18 AM Ann Roe <ann@city.example> wrote:
        > Bob,
        >
        > {told}.
        >
        > Thanks,
        > Ann Roe
        > Department of Public Works

        """,
    )
    bids_alert = paragraph_alert(told, (1, "bids.txt", 8), (5, "quote.txt", 6), margin: "> ")
    expect output("add quote.txt") == """
      {bids_alert}Delivery 3 adds 1 document to the dump.
      Unread: 16 of 16 different passages (123 of 123 words).

      """
    expect output("reveals") == bids_alert + lead_alert.trim_suffix("\n")
  })
}

test "hidden signatures above a footer alert only once there's a clear copy" with scenarios {
  with_tool(() => {
    ending = "\n\n████\n\nThis message is confidential and may be privileged.\n"
    bill = "Please pay the paving bill this week.{ending}"
    write_file("mail.txt", "{bill}\nThe picnic has been moved to Friday.{ending}")
    expect output("add mail.txt") == """
      Delivery 1 adds 1 document to the dump.
      Unread: 5 of 5 different passages (24 of 24 words).

      """

    write_file("bill.txt", bill.replace("████", "Ann Roe"))
    expect output("add bill.txt") == """
      !! REVEALED: “Ann Roe”
      Blacked out in document 1, mail.txt:3
          3 | ████
      Shown in document 2, bill.txt:3
          3 | Ann Roe
      The sentences around it match too.

      Delivery 2 adds 1 document to the dump.
      Unread: 6 of 6 different passages (26 of 26 words).

      """
  })
}

test "a reply reveals a withheld message, though it writes the time another way" with scenarios {
  with_tool(() => {
    header = "From: Ann Roe\nSent: Tue 5/7/2019 1:17 PM\nTo: ████\nSubject: Paving bids\n"
    body = "\nHi Bob,\n\n████\n\nThanks, Ann\n"
    quote = header.replace("Tue 5/7/2019", "Tuesday, May 07, 2019").replace("████", "Bob Lee")
      + body.replace("████", "Acme was told the other bids.")
    write_file("dark.txt", header + body)
    write_file("reply.txt", "Keep this out of the report.\n\n-----Original Message-----\n{quote}")
    expect output("add dark.txt reply.txt") == """
      !! REVEALED: “Bob Lee”
      Blacked out in document 1, dark.txt:1-4
      {rows(header)}Shown in document 2, reply.txt:6
          6 | To: Bob Lee
      The sentences around it match too.

      !! REVEALED: “Acme was told the other bids”
      Blacked out in document 1, dark.txt:8
          8 | ████
      Shown in document 2, reply.txt:11
         11 | Acme was told the other bids.
      The sentences around it match too.

      {first_totals(2, 7, 50)}
      """
  })
}
