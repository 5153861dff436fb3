// Works out which of a dump's passages are unread.
import ./dump { Dump }
import ./marks { Marks, Place }
import ./passages { Passage }

// This is worked out again in each run, so that it can't be stale.
pub type Catalog {
  pub readonly documents: List<List<Passage>>,
  pub readonly wordings: List<List<Size>>,     // for each document, with no repeats
  pub readonly word_counts: List<Size>,        // for each wording
  pub readonly has_passage: List<List<Bool>>,  // for each document, by line number
}
  claim @wordings.size == @documents.size and @has_passage.size == @documents.size
  claim every document, own in @documents { lists_once(@wordings[document], own) }
  claim every document, own in @documents { flags_lines(@has_passage[document], own) }

pub spec fn has_wording(own: [Passage], wording: Int) -> Bool {
  own.any(passage => passage.wording == wording)
}

// Whether any of a document's passages is on a line. The other lines have only punctuation.
pub spec fn has_text(own: [Passage], line: Int) -> Bool {
  own.any(passage => passage.lines.first <= line <= passage.lines.last)
}

spec fn lists_once(wordings: [Size], own: [Passage]) -> Bool {
  wordings.all_distinct(wording => wording)
    and (every wording in wordings { has_wording(own, wording) })
    and every passage in own { wordings.has(passage.wording) }
}

spec fn flags_lines(flags: [Bool], own: [Passage]) -> Bool {
  every line: Int { (flags.get(line) == true) == has_text(own, line) }
}

pub fn catalog_of(dump: Dump) -> Catalog {
  claim result.documents.size == dump.documents.size

  (documents, wording_count) =
    passages.of_texts(dump.documents.map(document => document.text[..]), dump.forms)

  // Copies can differ by a split word, and the first one decides.
  var word_counts = List.filled(wording_count, Size(0))
  for document in reverse documents {
    for passage in reverse document { word_counts[passage.wording] = passage.word_count }
  }

  distinct = documents.map(own => distinct_wordings(own))
  has_passage = documents.map(own => lines_with_passages(own))
  Catalog { documents, wordings: distinct, word_counts, has_passage }
}

fn distinct_wordings(own: [Passage]) -> List<Size> {
  claim lists_once(result, own)

  Set.of(own.map(passage => passage.wording)).keys()
}

fn lines_with_passages(own: [Passage]) -> List<Bool> {
  claim flags_lines(result, own)

  var has_passage = List<Bool>()
  for passage in own {
    has_passage.grow_to(passage.lines.last + 1, false)
    for line in passage.lines.first..=passage.lines.last { has_passage[line] = true }
  }

  has_passage
}

// Why a wording needn't be read again, and where the reporter has met it.
pub data Sighting { reason: Reason, place: Place }
pub type Reason = marked_read | shown_above

// For each wording, the first passage with it whose lines have all been marked.
pub fn Catalog.sightings(self, marks: Marks) -> List<Sighting?> {
  claim result.size == @word_counts.size

  // A wording counts as read only if a passage with it is wholly marked, and that one is cited.
  claim every wording, found in result {
    if found is some(sighting) { @is_marked_copy(sighting, wording, marks) }
  }

  // Every passage that's wholly marked counts as read.
  claim every document, own in @documents {
    every passage in own {
      if marks.covers(Place { document, lines: passage.lines }) {
        result.get(passage.wording) is some(some(_))
      }
    }
  }

  claim every wording, found in result { (found is not none) == @is_read(wording, marks) }

  var sightings = List<Sighting?>.filled(@word_counts.size, none)
  for document, own in @documents {
    for passage in own {
      place = Place { document, lines: passage.lines }
      if sightings[passage.wording] is none and marks.covers(place) {
        sightings[passage.wording] = Sighting { reason: :marked_read, place }
      }
    }
  }

  sightings
}

spec fn Catalog.is_marked_copy(self, sighting: Sighting, wording: Int, marks: Marks) -> Bool {
  place = sighting.place
  sighting.reason is :marked_read
    and (every line in place.lines.first..=place.lines.last { marks.has(place.document, line) })
    and @has_copy(place, wording)
}

pub spec fn Catalog.has_copy(self, place: Place, wording: Int) -> Bool {
  @documents.get(place.document) is some(own)
    and own.any(passage => passage.wording == wording and passage.lines == place.lines)
}

pub spec fn Catalog.is_read(self, wording: Int, marks: Marks) -> Bool {
  any document, own in @documents {
    any passage in own {
      passage.wording == wording
        and every line in passage.lines.first..=passage.lines.last { marks.has(document, line) }
    }
  }
}

// The words of a document that have no sighting. A passage that it repeats counts once.
pub fn Catalog.unread_words(self, document: Size, sightings: [Sighting?]) -> Int {
  claim result == @unsighted_words(document, sightings)

  @wordings[document].sum(wording => if sightings[wording] is none {
    @word_counts[wording]
  } else {
    0
  })
}

pub spec fn Catalog.unsighted_words(self, document: Int, sightings: [Sighting?]) -> Int {
  (@wordings.get(document) else []).sum(wording => if sightings.get(wording) is some(none) {
    @word_counts.get(wording) else 0
  } else {
    0
  })
}

// These count each wording once, however many copies it has.
pub data Totals { passages: Int, unread_passages: Int, words: Int, unread_words: Int }

pub fn Catalog.totals(self, sightings: [Sighting?]) -> Totals {
  var totals = Totals { passages: 0, unread_passages: 0, words: 0, unread_words: 0 }
  for wording, word_count in @word_counts {
    totals.passages += 1
    totals.words += word_count
    if sightings[wording] is none {
      totals.unread_passages += 1
      totals.unread_words += word_count
    }
  }

  totals
}
