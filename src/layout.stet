// Decides which of a document's lines are shown and which are folded away.
import ./line_numbers { Lines }
import ./marks { Place }
import ./passages { Passage }
import ./reading { Reason, Sighting }

pub type Part = excerpt(Lines) | fold(Fold)

// `copies` says where the reporter has met each passage of these lines.
pub data Fold { lines: Lines, reason: Reason, copies: List<Place> }

// Shows each passage that has no sighting, and gives it one, so that its later copies are folded.
pub fn lay_out(document: Size, own: [Passage], edit sightings: [Sighting?]) -> List<Part> {
  claim sightings.size == (old sightings).size

  // Every passage is accounted for, and what was known stays known.
  claim every passage in own { sightings.get(passage.wording) is some(some(_)) }
  claim every wording, earlier in old sightings {
    if earlier is not none { sightings[wording] == earlier }
  }

  // A wording becomes familiar only because every line of one of its copies is in an excerpt.
  claim every wording, found in sightings {
    if (old sightings)[wording] is none and found is some(sighting) {
      is_shown_copy(sighting, wording, document, own)
        and every line in sighting.place.lines.first..=sighting.place.lines.last {
          displays(result, line)
        }
    }
  }

  // A fold cites only what had been met already, or has been displayed above it.
  claim cites_only(result, old sightings, document)

  // No line of a passage is left out without a fold that cites the passage's sighting.
  claim every passage in own {
    accounts_for(result, passage.lines.first, passage.lines.last + 1, sightings[passage.wording])
  }

  spec before = sightings
  shown = lines_to_show(document, own, edit sightings)
  var parts = List<Part>()
  for at, passage in own {
    for line in passage.lines.first..passage.lines.last + 1 {
      invariant cites_only(parts, before, document)

      invariant every done in own[..at] {
        displays_wanted(parts, done.lines.first, done.lines.last + 1, shown)
      }

      invariant displays_wanted(parts, passage.lines.first, line, shown)

      if shown.has(line) {
        add_shown(edit parts, line)
      } else {
        sighting = sightings[passage.wording] else panic("a passage is shown or has a sighting")
        prove was_met(sighting.reason, sighting.place, before, document, parts)
        add_folded(edit parts, line, sighting)
      }
    }
  }

  parts
}

spec fn is_shown_copy(sighting: Sighting, wording: Int, document: Int, own: [Passage]) -> Bool {
  sighting.reason is :shown_above
    and sighting.place.document == document
    and own.any(passage => passage.wording == wording and passage.lines == sighting.place.lines)
}

pub spec fn displays(parts: [Part], line: Int) -> Bool {
  parts.any(part => part is :excerpt(lines) and lines.first <= line <= lines.last)
}

// Whether a copy was sighted for that reason `before` the document, or is in the parts `above`.
spec fn was_met(
  reason: Reason,
  place: Place,
  before: [Sighting?],
  document: Int,
  above: [Part],
) -> Bool {
  before.any(
    found => found is some(earlier) and earlier.reason == reason and earlier.place == place
  )
    or (reason is :shown_above
      and place.document == document
      and every line in place.lines.first..=place.lines.last { displays(above, line) })
}

pub spec fn cites_only(parts: [Part], before: [Sighting?], document: Int) -> Bool {
  every at, part in parts {
    if part is :fold(fold) {
      every place in fold.copies { was_met(fold.reason, place, before, document, parts[..at]) }
    }
  }
}

spec fn folds(parts: [Part], line: Int, sighting: Sighting) -> Bool {
  parts.any(
    part => part is :fold(fold)
      and fold.lines.first <= line <= fold.lines.last
      and fold.reason == sighting.reason
      and fold.copies.has(sighting.place)
  )
}

pub spec fn accounts_for(parts: [Part], from: Int, to: Int, found: Sighting?) -> Bool {
  every line in from..to {
    displays(parts, line) or (found is some(sighting) and folds(parts, line, sighting))
  }
}

spec fn displays_wanted(parts: [Part], from: Int, to: Int, wanted: Set<Size>) -> Bool {
  every line in wanted {
    if from <= line < to { displays(parts, line) }
  }
}

// Whole lines are shown, so a line is folded only if all of its passages are familiar.
fn lines_to_show(document: Size, own: [Passage], edit sightings: [Sighting?]) -> Set<Size> {
  claim sightings.size == (old sightings).size
  claim every passage in own { sightings.get(passage.wording) is some(some(_)) }
  claim every wording, earlier in old sightings {
    if earlier is not none { sightings[wording] == earlier }
  }

  claim every wording, found in sightings {
    if (old sightings)[wording] is none and found is some(sighting) {
      is_shown_copy(sighting, wording, document, own)
        and every line in sighting.place.lines.first..=sighting.place.lines.last {
          result.has(line)
        }
    }
  }

  // The copy that's shown is the first.
  claim every at, passage in own {
    if (old sightings)[passage.wording] is none and sightings[passage.wording] is some(sighting) {
      own[..at + 1].any(earlier => earlier.lines == sighting.place.lines)
    }
  }

  var shown = Set<Size>()
  for passage in own {
    if sightings[passage.wording] is not none { continue }
    place = Place { document, lines: passage.lines }
    sightings[passage.wording] = Sighting { reason: :shown_above, place }
    for line in passage.lines.first..=passage.lines.last { _ = shown.add(line) }
  }

  shown
}

// A part grows over the lines that have no passage, such as blank ones.
fn add_shown(edit parts: List<Part>, line: Size) {
  claim displays(parts, line)
  claim every other: Int {
    if displays(old parts, other) { displays(parts, other) }
  }

  claim every other: Int, cited: Sighting {
    if folds(old parts, other, cited) { folds(parts, other, cited) }
  }

  claim every before: List<Sighting?>, document: Size {
    if cites_only(old parts, before, document) { cites_only(parts, before, document) }
  }

  if edit parts.last() is some(:excerpt(lines)) {
    lines = lines.joined(Lines.only(line))
  } else {
    parts.push(:excerpt(Lines.only(line)))
  }
}

fn add_folded(edit parts: List<Part>, line: Size, sighting: Sighting) {
  claim every other: Int {
    if displays(old parts, other) { displays(parts, other) }
  }

  claim folds(parts, line, sighting)
  claim every other: Int, cited: Sighting {
    if folds(old parts, other, cited) { folds(parts, other, cited) }
  }

  claim every before: List<Sighting?>, document: Size {
    if cites_only(old parts, before, document)
        and was_met(sighting.reason, sighting.place, before, document, old parts) {
      cites_only(parts, before, document)
    }
  }

  if edit parts.last() is some(:fold(fold)) and fold.reason == sighting.reason {
    fold.lines = fold.lines.joined(Lines.only(line))
    fold.copies.push(sighting.place)
  } else {
    parts.push(:fold(Fold {
      lines: Lines.only(line),
      reason: sighting.reason,
      copies: [sighting.place],
    }))
  }
}
