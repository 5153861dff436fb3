// Chooses what to read next.
import ./layout { Part }
import ./reading { Catalog, Sighting }

// `unread_words` leaves out what the batch's earlier documents have shown.
pub data Pick { document: Size, unread_words: Int, parts: List<Part> }

// Picks up to `limit` documents, each for the unread text that it adds to those before it.
pub fn choose(catalog: Catalog, take sightings: List<Sighting?>, limit: Int) -> List<Pick> {
  var picks = List<Pick>()
  while picks.size < limit {
    document = freshest(catalog, sightings) else break
    unread_words = catalog.unread_words(document, sightings)
    parts = layout.lay_out(document, catalog.documents[document], edit sightings)
    picks.push(Pick { document, unread_words, parts })
  }

  picks
}

// The earliest of the documents with the most unread words, or none if nothing is unread.
fn freshest(catalog: Catalog, sightings: [Sighting?]) -> Size? {
  claim if result is some(chosen) {
    chosen < catalog.documents.size and catalog.unread_words(chosen, sightings) > 0
  }

  claim every other in 0..catalog.documents.size {
    catalog.unread_words(other, sightings)
      <= if result is some(chosen) { catalog.unread_words(chosen, sightings) } else { 0 }
  }

  var best: Size? = none, most = 0
  for document in 0..catalog.documents.size {
    invariant most == if best is some(chosen) { catalog.unread_words(chosen, sightings) } else { 0 }

    // No earlier document has more.
    invariant every other in 0..document { catalog.unread_words(other, sightings) <= most }

    words = catalog.unread_words(document, sightings)
    if words > most { (best, most) = (some(document), words) }
  }

  best
}
