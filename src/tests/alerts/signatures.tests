// Hidden signatures, which stand beside the same text in many messages.
import /src/reveals { find }
import ../sample_mail { sent_on, signature }
import ./helpers { Files, found }

table Footer | text: Str {
  legal      | "This message is confidential and may be privileged."
  green      | "Please think before you print this. Save a tree."
}

data Memo { has_header: Bool, is_spaced: Bool, footer: Footer, is_new_file: Bool }
type Memos = List<Memo> where 1 <= it.size <= 6

fn Memo.text(self, number: Int, signed: Str) -> Text {
  gap = if @is_spaced { "\n\n" } else { "\n" }
  body = "Please pay invoice {number} this week.\n\n{signed}{gap}{@footer.text}\n\n"
  if @has_header { sent_on(2 * number + 1, body, sender: "██") } else { body }
}

test "a signature is matched by its own message, and not by a stock footer" {
  footer = "This message is confidential and may be privileged."
  expect found([
    "The dock permit has been denied.\n\nThanks,\n███\n\n{footer}",
    "Lunch is in the east room.\n\nThanks,\nBob\n\n{footer}",
    "The dock permit has been denied.\n\nThanks,\nAnn\n\n{footer}",
  ]) == ["0:3-4 2:4 Ann"]
}

test "a copy's hidden paragraph doesn't make its signature a reading of every other" {
  signed = "\n\nThanks,\n*\n\nThis message is confidential and may be privileged.\n\n"
  mail = List.filled_by(300, at => "Permit {at} was denied." + signed.replace("*", "██")).join("")
  expect found([mail, "████" + signed.replace("*", "Ann")])
    .all(alert => not alert.ends_with(" Ann"))
}

test "a hidden signature is revealed by a clear copy of its message, and by no other" (
  memos: Memos,
  copied: u8,
) {
  signed = each("*", "Thanks,\n*", "*\nPublic Works")
  var files = Files {}
  for at, memo in memos {
    files.add(memo.text(at, signed.replace("*", "██")), memo.is_new_file)
  }

  expect find(files.dump()) == []

  at = Int(copied) % memos.size
  files.add(memos[at].text(at, signed.replace("*", "Ann Roe")), is_new_file: true)

  // Where a signature and its footer are one sentence, that matches in any message.
  alerts = find(files.dump())
  expect alerts.size > 0 and alerts.all(one => one.words == ["Ann Roe"])
  expect alerts.size == 1 or memos.any(memo => not memo.is_spaced)
}

test "a hidden signature isn't read on to a later message's clear one" {
  memo = Memo { has_header: each(true, false), is_spaced: true, footer: :legal, is_new_file: false }
  expect found([memo.text(0, "██") + memo.text(1, "██") + memo.text(2, "Ann Roe")]) == []
}

test "a message's signature isn't read as its withheld text, up to the next one's signature" {
  texts = ["Bob,\n\n██", "Cy,\n\nLunch is at noon"].map(text => "{text}\n\n{signature}\n\n")
  expect found([sent_on(7, texts[0]) + sent_on(20, texts[1])]) == []
}
