// Chooses what to read next.
import ./layout { Part, displays }
import ./marks { Marks }
import ./reading { Catalog, Sighting, has_text, has_wording }
import ./sources

// `unread_words` leaves out what the batch's earlier documents have shown.
pub data Pick { document: Size, unread_words: Int, parts: List<Part> }

// Picks up to `limit` documents, each for the unread text that it adds to those before it.
pub fn choose(catalog: Catalog, marks: Marks, limit: Int) -> List<Pick> {
  claim result.size <= max(limit, 0)
  claim every at, pick in result { is_best(pick, catalog, marks, result[..at]) }
  claim every at, pick in result { cites_truly(pick, marks, result[..at]) }
  claim every pick in result { hides_only_repeats(pick, catalog) }

  // A batch is short only if no document would add anything to it.
  claim if result.size < limit {
    every other in 0..catalog.documents.size { gain(other, catalog, marks, result) == 0 }
  }

  var sightings = catalog.sightings(marks), picks = List<Pick>()
  while picks.size < limit {
    // The claims speak of marks and picks, and this is why the code can go by sightings alone.
    invariant tracks(sightings, catalog, marks, picks)

    proof gain_is_unsighted(sightings, catalog, marks, picks)
    document = freshest(catalog, sightings) else break
    picks.push(pick_of(document, catalog, edit sightings, proof_only(marks), proof_only(picks)))
  }

  picks
}

// One document by itself, whether or not it has anything unread.
pub fn single(document: Size, catalog: Catalog, marks: Marks) -> Pick {
  claim result.document == document and result.unread_words == gain(document, catalog, marks, [])
  claim cites_truly(result, marks, []) and hides_only_repeats(result, catalog)

  var sightings = catalog.sightings(marks)
  pick_of(document, catalog, edit sightings, proof_only(marks), proof_only([]))
}

// Lays out a document that comes after the `earlier` picks, and records what it shows.
fn pick_of(
  document: Size,
  catalog: Catalog,
  edit sightings: [Sighting?],
  marks: ProofOnly<Marks>,
  earlier: ProofOnly<List<Pick>>,
) -> Pick {
  proved require tracks(sightings, catalog, marks, earlier)
  claim tracks(sightings, catalog, marks, earlier + [result])
  claim result.document == document
    and result.unread_words == gain(document, catalog, marks, earlier)
  claim cites_truly(result, marks, earlier)
  claim hides_only_repeats(result, catalog)

  unread_words = catalog.unread_words(document, sightings)
  parts = layout.lay_out(document, catalog.documents[document], edit sightings)
  Pick { document, unread_words, parts }
}

// Whether a wording is unread, and none of the `earlier` picks has it.
spec fn is_fresh(wording: Int, catalog: Catalog, marks: Marks, earlier: [Pick]) -> Bool {
  not catalog.is_read(wording, marks)
    and not earlier.any(
      pick => catalog.documents.get(pick.document) is some(own) and has_wording(own, wording)
    )
}

// The words that a document would add to the earlier picks.
spec fn gain(document: Int, catalog: Catalog, marks: Marks, earlier: [Pick]) -> Int {
  (catalog.wordings.get(document) else []).sum(wording => {
    words = catalog.word_counts.get(wording) else 0
    if is_fresh(wording, catalog, marks, earlier) { words } else { 0 }
  })
}

// The pick adds something, says how much, and is the earliest of those that add the most.
spec fn is_best(pick: Pick, catalog: Catalog, marks: Marks, earlier: [Pick]) -> Bool {
  most = pick.unread_words
  pick.document < catalog.documents.size
    and 0 < most
    and most == gain(pick.document, catalog, marks, earlier)
    and (every other in 0..pick.document { gain(other, catalog, marks, earlier) < most })
    and every other in 0..catalog.documents.size { gain(other, catalog, marks, earlier) <= most }
}

// Each line that a "read" fold cites was marked, and each that a "shown above" one cites was shown.
pub spec fn cites_truly(pick: Pick, marks: Marks, earlier: [Pick]) -> Bool {
  every at, part in pick.parts {
    if part is :fold(fold) {
      every place in fold.copies {
        every line in place.lines.first..=place.lines.last {
          match fold.reason {
            :marked_read => marks.has(place.document, line)
            :shown_above => shows(earlier, place.document, line)
              or (place.document == pick.document and displays(pick.parts[..at], line))
          }
        }
      }
    }
  }
}

// The same holds for every line of text in the ranges that a fold's note gives.
pub proof fn notes_cite_truly(
  pick: Pick,
  catalog: Catalog,
  marks: Marks,
  earlier: [Pick],
  at: Size,
) {
  require cites_truly(pick, marks, earlier)
  claim if pick.parts.get(at) is some(:fold(fold))
      and sources.of_copies(fold.copies, catalog) returns all {
    every document, own in catalog.documents {
      every line: Size {
        if has_text(own, line) and sources.cites(all, document, line) {
          match fold.reason {
            :marked_read => marks.has(document, line)
            :shown_above => shows(earlier, document, line)
              or (document == pick.document and displays(pick.parts[..at], line))
          }
        }
      }
    }
  }
}

spec fn shows(picks: [Pick], document: Int, line: Int) -> Bool {
  picks.any(pick => pick.document == document and displays(pick.parts, line))
}

// Each line of each passage is displayed, or is in a fold that cites a copy of that passage.
spec fn hides_only_repeats(pick: Pick, catalog: Catalog) -> Bool {
  catalog.documents.get(pick.document) is some(own) and every passage in own {
    every line in passage.lines.first..=passage.lines.last {
      displays(pick.parts, line)
        or pick.parts.any(
          part => part is :fold(fold)
            and fold.lines.first <= line <= fold.lines.last
            and fold.copies.any(place => catalog.has_copy(place, passage.wording))
        )
    }
  }
}

// The sightings are those of the marks and the picks so far, and each names a real copy.
spec fn tracks(sightings: [Sighting?], catalog: Catalog, marks: Marks, picks: [Pick]) -> Bool {
  sightings.size == catalog.word_counts.size
    and (every wording, found in sightings {
      (found is none) == is_fresh(wording, catalog, marks, picks)
    })
    and every wording, found in sightings {
      if found is some(sighting) {
        catalog.has_copy(sighting.place, wording) and has_true_reason(sighting, marks, picks)
      }
    }
}

spec fn has_true_reason(sighting: Sighting, marks: Marks, picks: [Pick]) -> Bool {
  place = sighting.place
  every line in place.lines.first..=place.lines.last {
    match sighting.reason {
      :marked_read => marks.has(place.document, line)
      :shown_above => shows(picks, place.document, line)
    }
  }
}

proof fn gain_is_unsighted(sightings: [Sighting?], catalog: Catalog, marks: Marks, picks: [Pick]) {
  require tracks(sightings, catalog, marks, picks)
  claim every document in 0..catalog.documents.size {
    gain(document, catalog, marks, picks) == catalog.unsighted_words(document, sightings)
  }
}

// The earliest of the documents with the most unread words, or none if nothing is unread.
fn freshest(catalog: Catalog, sightings: [Sighting?]) -> Size? {
  claim if result is some(chosen) {
    chosen < catalog.documents.size and catalog.unsighted_words(chosen, sightings) > 0
  }

  claim every other in 0..catalog.documents.size {
    catalog.unsighted_words(other, sightings)
      <= if result is some(chosen) { catalog.unsighted_words(chosen, sightings) } else { 0 }
  }

  claim if result is some(chosen) {
    every other in 0..chosen {
      catalog.unsighted_words(other, sightings) < catalog.unsighted_words(chosen, sightings)
    }
  }

  var best: Size? = none, most = 0
  for document in 0..catalog.documents.size {
    invariant most
      == if best is some(chosen) { catalog.unsighted_words(chosen, sightings) } else { 0 }

    // No earlier document has more.
    invariant every other in 0..document { catalog.unsighted_words(other, sightings) <= most }

    words = catalog.unread_words(document, sightings)
    if words > most { (best, most) = (some(document), words) }
  }

  best
}
