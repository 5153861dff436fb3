// Builds the messages that tests deliver.

pub const signature = "Thanks,\nAnn Roe\nDepartment of Public Works"

// A field that's left empty is left out.
pub fn header_block(sender: Str, time_line: Str, to: Str = "", subject: Str = "") -> Text {
  var block = "From: {sender}\n{time_line}\n"
  if not to.is_empty() { block.add("To: {to}\n") }
  if not subject.is_empty() { block.add("Subject: {subject}\n") }
  block
}

// The body's last line is the fifth from the end.
pub fn signed_letter(opening: Str, body: Str) -> Text { "{opening}\n\n{body}\n\n{signature}" }

// `day` is in May, and `text` begins on the fourth line.
pub fn sent_on(day: Int, text: Str, sender: Str = "Ann") -> Text {
  "{header_block(sender, "Sent: May {day}, 2019 1:17 PM")}\n{text}"
}
