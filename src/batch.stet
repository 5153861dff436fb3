// Chooses what to read next.
import ./layout { Part }
import ./reading { Catalog, Sighting, has_wording }

// `unread_words` leaves out what the batch's earlier documents have shown.
pub data Pick { document: Size, unread_words: Int, parts: List<Part> }

// Picks up to `limit` documents, each for the unread text that it adds to those before it.
pub fn choose(catalog: Catalog, take sightings: List<Sighting?>, limit: Int) -> List<Pick> {
  claim result.size <= max(limit, 0)
  claim every at, pick in result { is_best(pick, catalog, old sightings, result[..at]) }

  // A batch is short only if no document would add anything to it.
  claim if result.size < limit {
    every other in 0..catalog.documents.size { gain(other, catalog, old sightings, result) == 0 }
  }

  spec before = sightings
  var picks = List<Pick>()
  while picks.size < limit {
    invariant picks.size <= max(limit, 0)
    invariant tracks(sightings, catalog, before, picks)
    invariant every at, pick in picks { is_best(pick, catalog, before, picks[..at]) }

    proof gain_is_unsighted(sightings, catalog, before, picks)
    document = freshest(catalog, sightings) else break
    unread_words = catalog.unread_words(document, sightings)
    parts = layout.lay_out(document, catalog.documents[document], edit sightings)
    picks.push(Pick { document, unread_words, parts })
  }

  picks
}

// Whether a wording had no sighting `before` the batch, and none of the `earlier` picks has it.
spec fn is_fresh(wording: Int, catalog: Catalog, before: [Sighting?], earlier: [Pick]) -> Bool {
  before.get(wording) is some(none)
    and not earlier.any(
      pick => catalog.documents.get(pick.document) is some(own) and has_wording(own, wording)
    )
}

// The words that a document would add to the earlier picks.
spec fn gain(document: Int, catalog: Catalog, before: [Sighting?], earlier: [Pick]) -> Int {
  (catalog.wordings.get(document) else []).sum(wording => {
    if is_fresh(wording, catalog, before, earlier) {
      catalog.word_counts.get(wording) else 0
    } else {
      0
    }
  })
}

// The pick adds something, says how much, and is the earliest of those that add the most.
spec fn is_best(pick: Pick, catalog: Catalog, before: [Sighting?], earlier: [Pick]) -> Bool {
  pick.document < catalog.documents.size
    and pick.unread_words > 0
    and pick.unread_words == gain(pick.document, catalog, before, earlier)
    and (every other in 0..pick.document {
      gain(other, catalog, before, earlier) < pick.unread_words
    })
    and every other in 0..catalog.documents.size {
      gain(other, catalog, before, earlier) <= pick.unread_words
    }
}

spec fn tracks(now: [Sighting?], catalog: Catalog, before: [Sighting?], picks: [Pick]) -> Bool {
  now.size == before.size
    and every wording, found in now { (found is none) == is_fresh(wording, catalog, before, picks) }
}

proof fn gain_is_unsighted(now: [Sighting?], catalog: Catalog, before: [Sighting?], picks: [Pick]) {
  require tracks(now, catalog, before, picks)
  claim every document in 0..catalog.documents.size {
    gain(document, catalog, before, picks) == catalog.unsighted_words(document, now)
  }
}

// The earliest of the documents with the most unread words, or none if nothing is unread.
fn freshest(catalog: Catalog, sightings: [Sighting?]) -> Size? {
  claim if result is some(chosen) {
    chosen < catalog.documents.size and catalog.unsighted_words(chosen, sightings) > 0
  }

  claim every other in 0..catalog.documents.size {
    catalog.unsighted_words(other, sightings)
      <= if result is some(chosen) { catalog.unsighted_words(chosen, sightings) } else { 0 }
  }

  claim if result is some(chosen) {
    every other in 0..chosen {
      catalog.unsighted_words(other, sightings) < catalog.unsighted_words(chosen, sightings)
    }
  }

  var best: Size? = none, most = 0
  for document in 0..catalog.documents.size {
    invariant most
      == if best is some(chosen) { catalog.unsighted_words(chosen, sightings) } else { 0 }

    // No earlier document has more.
    invariant every other in 0..document { catalog.unsighted_words(other, sightings) <= most }
    invariant if best is some(chosen) {
      every other in 0..chosen { catalog.unsighted_words(other, sightings) < most }
    }

    words = catalog.unread_words(document, sightings)
    if words > most { (best, most) = (some(document), words) }
  }

  best
}
