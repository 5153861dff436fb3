// Words what the commands print.
import ./batch { Pick }
import ./dump { Document, Dump }
import ./layout { Fold, Part }
import ./line_numbers { Lines }
import ./pages { Page }
import ./paragraphs { Span }
import ./reading { Catalog, Totals }
import ./reveals { Reveal }
import ./sources { Source }
import ./stamps
import ./verbatim { numbered, printable, visible }

// A fold names this many of the documents that it repeats, and counts the rest.
const named_sources = 2

// An alert shows up to this much of a line on each side of the text that it's about.
const context_bytes = 200

pub fn heading(dump: Dump, position: Size, unread_words: Int) -> Text {
  document = dump.documents[position]
  facts = "delivery {document.delivery}, {count(unread_words, "unread word")}"
  "{position + 1}. {visible(document.name)} ({facts})"
}

pub fn page(dump: Dump, catalog: Catalog, pick: Pick) -> Text {
  claim result
    == "== {heading(dump, pick.document, pick.unread_words)}\n"
      + pick.parts.flat_map(part => match part {
        :excerpt(lines) => quoted(
          dump.documents[pick.document],
          page_note(pages.of_document(dump.documents[pick.document].text, dump.forms), lines),
          lines,
        )
        :fold(fold) => "{fold_note(dump, catalog, fold)}\n".bytes
      })

  all_lines = dump.documents[pick.document].text.lines()
  all_pages = pages.of_document(dump.documents[pick.document].text, dump.forms)
  var text = "== {heading(dump, pick.document, pick.unread_words)}\n"
  for part in pick.parts {
    match part {
      :excerpt(lines) =>
        text.add(excerpt(dump, pick.document, all_lines, page_note(all_pages, lines), lines))
      :fold(fold) => text.add("{fold_note(dump, catalog, fold)}\n")
    }
  }

  text
}

fn excerpt(dump: Dump, document: Size, all_lines: [Str], on_pages: Str, lines: Lines) -> Text {
  proved require document < dump.documents.size
    and all_lines == dump.documents[document].text.lines()
  claim result == quoted(dump.documents[document], on_pages, lines)

  "{citation(dump, document, [lines])}{on_pages}\n{numbered(all_lines[lines.first - 1..lines.last], lines.first)}"
}

// The file's name, the range and its pages, and then each line of that range, beside its number.
spec fn quoted(document: Document, on_pages: Str, lines: Lines) -> [u8] {
  cited(document, [lines])
    + on_pages
    + "\n"
    + range_list(lines.first, lines.last + 1)
      .flat_map(number => verbatim.row(number, document.text.lines().get(number - 1) else ""))
}

spec fn cited(document: Document, ranges: [Lines]) -> [u8] {
  printable(document.name) + ":" + ranges.map(lines => range_text(lines)).join(",")
}

spec fn range_text(lines: Lines) -> [u8] {
  signed_decimal(lines.first)
    + if lines.last == lines.first { "".bytes } else { "-" + signed_decimal(lines.last) }
}

// The command names only the lines that were shown. So if the reporter drops a document from it,
// text that was folded as "shown above" stays unread.
pub fn batch_footer(picks: [Pick], unread_words: Int) -> Text {
  claim result.ends_with("\n  unread mark " + picks.map(pick => shown_lines(pick)).join(" "))

  covered = picks.sum(pick => pick.unread_words)
  selections = picks.map(pick => {
    ranges =
      pick.parts.filter_map(part => if part is :excerpt(lines) { lines.text() } else { none })
    "{pick.document + 1}:{ranges.join(",")}"
  })

  """
    This batch has {covered.with_commas()} of {count(unread_words, "unread word")}. When you've read it, run:
      unread mark {selections.join(" ")}
    """
}

spec fn shown_lines(pick: Pick) -> [u8] {
  ranges =
    pick.parts.filter_map(part => if part is :excerpt(lines) { range_text(lines) } else { none })
  signed_decimal(pick.document + 1) + ":" + ranges.join(",")
}

pub fn alerts(dump: Dump, found: [Reveal]) -> List<Text> {
  var by_document = Map<Size, List<Page>>()  // A log may have thousands of alerts.
  found.map(one => {
    words = one.words.map(part => "“{visible(part)}”").join(", ")
    evidence = match one.evidence {
      :with_neighbors => "The sentences around it match too."
      :one_sentence => "Only this sentence matches, so check that it's a copy."
    }

    var text = "!! REVEALED: {words}\n"
    for (label, quote) in [("Blacked out", one.hidden), ("Shown", one.shown)] {
      place = quote.place
      original = dump.documents[place.document].text
      own = by_document.get_or_insert_by(
        place.document,
        () => pages.of_document(original, dump.forms),
      )
      cited_lines = citation(dump, place.document, [place.lines])
      text.add(
        "{label} in document {place.document + 1}, {cited_lines}{page_note(own, place.lines)}\n"
      )

      // `lines` would drop a byte-order mark from the start, where joined files can have one.
      context = "\n{with_context(original, quote.span)}"
      text.add(numbered(context.lines()[1..], place.lines.first))
    }

    "{text}{evidence}\n"
  })
}

// `before` is the number of documents that the dump had, and `files` of text files in the delivery.
pub fn added(dump: Dump, before: Size, files: Size) -> Text {
  new = dump.documents.size - before
  repeats = if files > new { " It already had {count(files - new, "file")}." } else { "" }
  if new == 0 { return "The dump has nothing new.{repeats}" }
  "Delivery {dump.delivery_count()} adds {count(new, "document")} to the dump.{repeats}"
}

pub fn form_fit(dump: Dump, form: Str) -> Text {
  counts = dump.documents.map(document => stamps.count(document.text, form))
  documents = count(counts.count(lines => lines > 0), "document")
  "Stamp {visible(form)} fits {count(counts.sum(), "line")} in {documents}."
}

pub fn form_removed(form: Str) -> Text { "Stamp {visible(form)} is removed." }

fn citation(dump: Dump, document: Size, ranges: [Lines]) -> Text {
  claim result == cited(dump.documents[document], ranges)

  "{visible(dump.documents[document].name)}:{ranges.map(lines => lines.text()).join(",")}"
}

// What follows a citation, if all of its text is on stamped pages.
fn page_note(all_pages: [Page], lines: Lines) -> Text {
  (first, last) = pages.ends(all_pages[lines.first - 1..lines.last]) else return ""
  if first == last { " ({visible(first)})" } else { " ({visible(first)} to {visible(last)})" }
}

// Widens a span to whole lines, unless they're very long. A whole dump can be one line.
fn with_context(text: Str, span: Span) -> Text {
  before = text[..span.start].last_bytes(context_bytes)
  lead = match before.cut_last('\n') {
    (_, some(line)) => copy line
    else => if before.size < span.start { "…{before}" } else { copy before }
  }

  after = text[span.end..].first_bytes(context_bytes)
  tail = match after.cut('\n') {
    (line, some(_)) => "{line}\n"
    else => if span.end + after.size < text.size { "{after}…" } else { copy after }
  }

  "{lead}{text[span.start..span.end]}{tail}"
}

fn fold_note(dump: Dump, catalog: Catalog, fold: Fold) -> Text {
  claim result == note(dump, fold, sources.of_copies(fold.copies, catalog))

  noun = if fold.lines.first == fold.lines.last { "line" } else { "lines" }
  reason = match fold.reason {
    :marked_read => "read"
    :shown_above => "shown above"
  }

  all = sources.of_copies(fold.copies, catalog)
  named = all.first_items(named_sources).map(source => source_citation(dump, source))
  others = all.size - named.size
  rest = if others > 0 { " and {count(others, "other document")}" } else { "" }
  "[folded {noun} {fold.lines.text()}: {reason} in {named.join(", ")}{rest}]"
}

// The folded lines, why they were folded, the first two sources, and a count of any others.
spec fn note(dump: Dump, fold: Fold, all: [Source]) -> [u8] {
  folded = if fold.lines.first != fold.lines.last { "[folded lines " } else { "[folded line " }
  reason = if fold.reason is :marked_read { ": read in " } else { ": shown above in " }
  named = all[..min(all.size, 2)].map(source => cited_source(dump, source))
  others = match all.size {
    0..=2 => "".bytes
    3 => " and 1 other document".bytes
    else => " and " + decimal_with_commas(all.size - 2) + " other documents"
  }

  folded + range_text(fold.lines) + reason + named.join(", ") + others + "]"
}

fn source_citation(dump: Dump, source: Source) -> Text {
  claim result == cited_source(dump, source)

  text = citation(dump, source.document, source.ranges)
  if dump.has_namesake(source.document) { "{text} (document {source.document + 1})" } else { text }
}

// A source has its number too, unless its name is enough to tell it from every other document.
spec fn cited_source(dump: Dump, source: Source) -> [u8] {
  document = dump.documents.get(source.document) else return "".bytes
  is_unique = every at, other in dump.documents {
    at == source.document or other.name != document.name
  }

  number = " (document " + signed_decimal(source.document + 1) + ")"
  cited(document, source.ranges) + if is_unique { "".bytes } else { number }
}

pub fn progress(totals: Totals) -> Text {
  passages =
    "{totals.unread_passages.with_commas()} of {count(totals.passages, "different passage")}"
  "Unread: {passages} ({totals.unread_words.with_commas()} of {count(totals.words, "word")})."
}

fn count(number: Int, noun: Str) -> Text {
  "{number.with_commas()} {noun}{if number == 1 { "" } else { "s" }}"
}
