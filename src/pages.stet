// Finds the stamped pages that a document's lines are on.
import unicode
import ./flow
import ./paragraphs
import ./stamps

// A page is known by its stamp. A blank line or a stamp has no text, so its page doesn't matter.
pub type Page = no_text | unknown | stamped(Text)

const form_feed: u8 = 0x0c

// The page of each of a document's lines.
pub fn of_document(text: Str, forms: [Text]) -> List<Page> {
  of_lines(text.split('\n').list(), forms)
}

fn of_lines(lines: [Str], forms: [Text]) -> List<Page> {
  claim result.size == lines.size
  claim every at, page in result { is_page_of(page, at, lines, forms) }

  var pages = List.filled(lines.size, Page.no_text), below: Size? = none
  for at, line in reverse lines {
    invariant every stamp: Size { (below == stamp) == is_next_stamp(stamp, at, lines, forms) }

    pages[at] = if not is_text(line, forms) {
      :no_text
    } else if below is some(stamp) and not ends_page(line) {
      :stamped(unicode.trim(lines[stamp]))
    } else {
      :unknown
    }

    if stamps.names_page(line, forms) {
      below = if begins_page(line) { none } else { at }
    } else if line.has(form_feed) {
      below = none
    }
  }

  pages
}

fn is_text(line: Str, forms: [Text]) -> Bool {
  not (paragraphs.unquote_line(line).content.is_empty() or flow.is_left_out(line, forms))
}

// A form feed before a line's text puts it on a new page, and a later one leaves some on the old.
fn begins_page(line: Str) -> Bool {
  unicode.split_prefix_where(line, char => char.is_space()).0.has(form_feed)
}

fn ends_page(line: Str) -> Bool { paragraphs.unquote_line(line).content.has(form_feed) }

// Text is on the page of the first stamp below it that names one, unless a form feed is between.
spec fn is_page_of(page: Page, at: Int, lines: [Str], forms: [Text]) -> Bool {
  line = lines.get(at) else return false
  match page {
    :no_text => not is_text(line, forms)
    :unknown => is_text(line, forms)
      and (ends_page(line) or every stamp: Size { not is_next_stamp(stamp, at + 1, lines, forms) })
    :stamped(name) => is_text(line, forms) and not ends_page(line) and any stamp, other in lines {
      is_next_stamp(stamp, at + 1, lines, forms) and name == unicode.trim(other)
    }
  }
}

spec fn is_next_stamp(stamp: Int, from: Int, lines: [Str], forms: [Text]) -> Bool {
  0 <= from <= stamp < lines.size
    and stamps.names_page(lines[stamp], forms)
    and not begins_page(lines[stamp])
    and every at in from..stamp {
      not stamps.names_page(lines[at], forms) and not lines[at].has(form_feed)
    }
}

// The stamps of the first and last page of some lines' text, if it all has a page.
pub fn ends(pages: [Page]) -> (Str, Str)? {
  claim (result is none) == (pages.has(:unknown) or pages.all(page => page is :no_text))
  claim if result is some((first, last)) {
    any at, page in pages {
      page is :stamped(name) and name == first and pages[..at].all(other => other is :no_text)
    }
      and any at, page in pages {
        page is :stamped(name) and name == last and pages[at + 1..].all(other => other is :no_text)
      }
  }

  if pages.has(:unknown) { return none }
  names = pages.filter_map(page => if page is :stamped(name) { name[..] } else { none })
  (try names.first(), try names.last())
}
