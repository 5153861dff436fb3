// Compares batches, notes and marks with slow models, which know each sentence by what was
// generated and not by its text.
import server/scenarios { read_file, run_command, write_file }
import /src/main { lines_in, number_in, output, with_empty_disk }

table Sentence | text: Str                           | words: Int {
  pays         | "The city will pay 40 dollars."     | 6
  pays_more    | "The city will pay 90 dollars."     | 6
  refuses      | "The city will not pay 40 dollars." | 7
  meets        | "The committee meets today."        | 4
  resigns      | "The mayor resigned over the harbor contract last night." | 9
}

type Style = plain | quoted | wrapped | misread

data Paragraph { sentence: Sentence, style: Style, is_marked: Bool }
type Paragraphs = List<Paragraph> where 1 <= it.size <= 5
type Documents = List<Paragraphs> where 1 <= it.size <= 5

fn Paragraph.lines(self) -> List<Text> {
  text = @sentence.text
  match @style {
    :plain => [copy text]
    :quoted => ["> “{text}”"]
    :wrapped => text.words().map(word => ">> {word}")
    :misread => [text.replace("The", "Tbe").replace("m", "rn").replace("ll", "l1")]
  }
}

// Each paragraph is followed by a blank line.
fn first_line(paragraphs: [Paragraph], at: Int) -> Int {
  paragraphs[..at].sum(paragraph => paragraph.lines().size + 1) + 1
}

fn unread_words(paragraphs: [Paragraph], known: [Sentence]) -> Int {
  Sentence.all
    .filter(sentence => not known.has(sentence) and paragraphs.any(one => one.sentence == sentence))
    .sum(sentence => sentence.words)
}

// The batch's headings and its lines of text.
fn expected_batch(documents: Documents) -> List<Text> {
  var known = documents.flat_map(all => all.filter(one => one.is_marked).map(one => one.sentence))
  var lines = List<Text>()
  loop {
    gains = documents.map(paragraphs => unread_words(paragraphs, known))
    most = gains.max() else panic("there's a document")
    if most == 0 { return lines }

    chosen = gains.find(most) else panic("the most is one of them")
    lines.push("== {chosen + 1}. d/{chosen + 1} (delivery 1, {most} unread words)")
    for at, paragraph in documents[chosen] {
      if known.has(paragraph.sentence) { continue }
      known.push(paragraph.sentence)
      for offset, line in paragraph.lines() {
        number = "{first_line(documents[chosen], at) + offset}"
        lines.push("{number.pad_start(5)} | {line}")
      }
    }
  }
}

table Gap | text: Str {
  space   | " "
  line    | "\n"
  blank   | "\n\n"
  divider | "\n\n-----\n>\n"
}

data Entry { sentence: Sentence, is_wrapped: Bool, is_marked: Bool, gap: Gap }
type Entries = List<Entry> where 2 <= it.size <= 8
type Drafts = List<Entries> where 1 <= it.size <= 4

// Where an entry was written. A document is named by its number.
data Written { document: Int, lines: List<Int>, entry: Entry }

fn write_drafts(drafts: Drafts) -> List<Written> {
  var all = List<Written>()
  for position, entries in drafts {
    var text = ""
    for entry in entries {
      first = text.count("\n") + 1
      text.add(entry.sentence.text.replace_first(" ", if entry.is_wrapped { "\n" } else { " " }))
      lines = lines_in("{first}-{text.count("\n") + 1}")
      all.push(Written { document: position + 1, lines, entry })
      text.add(entry.gap.text)
    }

    write_file("d/{position + 1}", text)
  }

  all
}

fn has_text(all: [Written], document: Int, line: Int) -> Bool {
  all.any(one => one.document == document and one.lines.has(line))
}

// What a note says after "in", if it stands for these copies.
fn expected_sources(copies: [Written], all: [Written]) -> Text {
  documents = Set.of(copies.map(one => one.document)).keys()
  named = documents.first_items(2).map(document => {
    lines = copies.filter(one => one.document == document).flat_map(one => copy one.lines)
    var runs = List<(Int, Int)>()
    for line in lines.sorted() {
      if edit runs.last() is some(run)
          and lines_in("{run.1}-{line}").all(n => lines.has(n) or not has_text(all, document, n)) {
        run.1 = line
      } else {
        runs.push((line, line))
      }
    }

    ranges = runs.map(((first, last)) => if first == last { "{first}" } else { "{first}-{last}" })
    "d/{document}:{ranges.join(",")}"
  })

  named.join(", ") + ["", "", "", " and 1 other document", " and 2 other documents"][documents.size]
}

fn check_notes(printed: Str, all: [Written], marked: [(Int, Int)]) {
  read = all.filter(one => one.lines.all(line => marked.has((one.document, line))))
  var document = 0, above = List<Written>(), shown = List<(Int, Int)>()
  for row in printed.lines() {
    if row.strip_prefix("== ") is some(heading) {
      document = number_in(heading.cut('.').0)
      above.append(all.filter(one => one.document == document))
    } else if row.cut('|') is (margin, some(_)) {
      shown.push((document, number_in(margin)))
    } else if row.trim_suffix("]").cut_text(" in ") is (head, some(sources)) {
      is_read = head.ends_with("read")

      // No line of text is cited that the reporter hasn't met in that way.
      for source in sources.cut_text(" and ").0.split_text(", ") {
        (name, some(ranges)) = source.cut(':') else panic("a source has lines")
        cited = number_in(name.trim_prefix("d/"))
        for line in lines_in(ranges).filter(line => has_text(all, cited, line)) {
          expect if is_read { marked.has((cited, line)) } else { shown.has((cited, line)) }
        }
      }

      // The note names just the first copy of each folded sentence. A line that has sentences of
      // both kinds is shared between notes, so there the line doesn't say which they stand for.
      folded = lines_in(head.words().list()[2].trim_suffix(":"))
      sentences = all
        .filter(one => one.document == document and one.lines.any(line => folded.has(line)))
        .map(one => one.entry.sentence)
      if sentences.all(sentence => read.any(one => one.entry.sentence == sentence) == is_read) {
        met_already = read + above
        copies = sentences.filter_map(
          sentence => copy met_already.first_where(one => one.entry.sentence == sentence)
        )
        expect sources == expected_sources(copies, all)
      }
    }
  }
}

// Each step names a document and lines by position, which wraps around if there are fewer.
type Step = deliver | next | reveals | show(u8) | change(Change)
data Change { is_read: Bool, is_by_name: Bool, document: u8, ranges: Ranges }
type Ranges = List<(u8, u8)> where it.size <= 2
type Steps = List<Step> where it.size <= 10

// The command for a change, and the document's number and the lines that it names.
fn Change.command(self, delivered: Int) -> (Text, Int, List<Int>) {
  document = Int(@document) % delivered + 1
  line_count = (read_file("d/{document}") else panic("it was written")).lines().size
  ranges = @ranges
    .map(((from, to)) => {
      (one, other) = (Int(from) % line_count + 1, Int(to) % line_count + 1)
      "{min(one, other)}-{max(one, other)}"
    })
    .join(",")

  command =
    "{if @is_read { "mark" } else { "unmark" }} {if @is_by_name { "d/" } else { "" }}{document}"
  if ranges.is_empty() { return (command, document, lines_in("1-{line_count}")) }
  ("{command}:{ranges}", document, lines_in(ranges))
}

test "a batch shows each unread sentence once, verbatim, in the model's order" (
  documents: Documents,
) with scenarios {
  with_empty_disk(() => {
    var marked = List<Text>()
    for position, paragraphs in documents {
      write_file("d/{position + 1}", paragraphs.map(one => one.lines().join("\n")).join("\n\n"))
      for at, paragraph in paragraphs {
        first = first_line(paragraphs, at)
        if paragraph.is_marked {
          marked.push("{position + 1}:{first}-{first + paragraph.lines().size - 1}")
        }
      }
    }

    expect run_command("add d").exit_code == 0
    if not marked.is_empty() { expect run_command("mark {marked.join(" ")}").exit_code == 0 }

    batch = run_command("next").stdout
    printed = batch.lines().filter(line => line.starts_with("==") or line.contains(" | "))
    expect printed.map(line => copy line) == expected_batch(documents)

    // The command at the end of the batch marks all of it.
    if batch.cut_text("  unread ").1 is some(command) {
      expect run_command(command.trim()).exit_code == 0
    }

    expect run_command("next").stdout == "Nothing is unread.\n"
  })
}

test "a note cites the copies that its fold stands for, and no other text" (drafts: Drafts)
    with scenarios {
  with_empty_disk(() => {
    all = write_drafts(drafts)
    marked = all
      .filter(one => one.entry.is_marked)
      .flat_map(one => one.lines.map(line => (one.document, line)))
    _ = output("add d")
    if not marked.is_empty() {
      _ = output("mark {marked.map(((document, line)) => "{document}:{line}").join(" ")}")
    }

    check_notes(output("next"), all, marked)
    for document in 1..=drafts.size { check_notes(output("show {document}"), all, marked) }
  })
}

test "after any commands, what's read is just what has a wholly marked copy" (
  drafts: Drafts,
  steps: Steps,
) with scenarios {
  with_empty_disk(() => {
    all = write_drafts(drafts)
    var delivered = 0, marked = Set<(Int, Int)>()
    for step in [Step.deliver] + steps {
      match step {
        :deliver => {
          delivered = min(delivered + 1, drafts.size)
          _ = output("add d/1 d/{delivered}")
        }
        :next => _ = output("next")
        :reveals => _ = output("reveals")
        :show(position) => _ = output("show {Int(position) % delivered + 1}")
        :change(change) => {
          (command, document, lines) = change.command(delivered)
          _ = output(command)
          marked.retain(((other, line)) => other != document or not lines.has(line))
          if change.is_read { marked.extend(lines.map(line => (document, line))) }
        }
      }

      read = all.filter(one => one.lines.all(line => marked.has((one.document, line))))
      unread = Sentence.all.filter(sentence => not read.any(one => one.entry.sentence == sentence))
      headings = List.filled_by(delivered, at => {
        own = unread.filter(sentence => drafts[at].any(entry => entry.sentence == sentence))
        "{at + 1}. d/{at + 1} (delivery {at + 1}, {own.sum(one => one.words)} unread words)\n"
      })

      expect output("list").cut_text("Unread:").0 == headings.join("")
    }
  })
}
