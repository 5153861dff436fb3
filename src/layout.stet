// Decides which of a document's lines are shown and which are folded away.
import ./marks { Place }
import ./passages { Lines, Passage }
import ./reading { Reason, Sighting }

pub type Part = excerpt(Lines) | fold(Fold)

// `copies` says where the reporter has met each passage of these lines.
pub data Fold { lines: Lines, reason: Reason, copies: List<Place> }

// Shows each passage that has no sighting, and gives it one, so that its later copies are folded.
pub fn lay_out(document: Size, own: [Passage], edit sightings: [Sighting?]) -> List<Part> {
  claim sightings.size == (old sightings).size

  // Every passage is accounted for, and what was known stays known.
  claim every passage in own { sightings.get(passage.wording) is some(some(_)) }
  claim every wording, earlier in old sightings {
    if earlier is not none { sightings[wording] == earlier }
  }

  // A wording becomes familiar only because every line of one of its copies is in an excerpt.
  claim every wording, found in sightings {
    if (old sightings)[wording] is none and found is some(sighting) {
      is_shown_copy(sighting, wording, document, own)
        and every line in sighting.place.lines.first..=sighting.place.lines.last {
          displays(result, line)
        }
    }
  }

  shown = lines_to_show(document, own, edit sightings)
  var parts = List<Part>()
  for at, passage in own {
    for line in passage.lines.first..passage.lines.last + 1 {
      invariant every done in own[..at] {
        displays_wanted(parts, done.lines.first, done.lines.last + 1, shown)
      }

      invariant displays_wanted(parts, passage.lines.first, line, shown)

      if shown.has(line) {
        add_shown(edit parts, line)
      } else {
        sighting = sightings[passage.wording] else panic("a passage is shown or has a sighting")
        add_folded(edit parts, line, sighting)
      }
    }
  }

  parts
}

spec fn is_shown_copy(sighting: Sighting, wording: Int, document: Int, own: [Passage]) -> Bool {
  sighting.reason is :shown_above
    and sighting.place.document == document
    and own.any(passage => passage.wording == wording and passage.lines == sighting.place.lines)
}

spec fn displays(parts: [Part], line: Int) -> Bool {
  parts.any(part => part is :excerpt(lines) and lines.first <= line <= lines.last)
}

spec fn displays_wanted(parts: [Part], from: Int, to: Int, wanted: Set<Size>) -> Bool {
  every line in wanted {
    if from <= line < to { displays(parts, line) }
  }
}

// Whole lines are shown, so a line is folded only if all of its passages are familiar.
fn lines_to_show(document: Size, own: [Passage], edit sightings: [Sighting?]) -> Set<Size> {
  claim sightings.size == (old sightings).size
  claim every passage in own { sightings.get(passage.wording) is some(some(_)) }
  claim every wording, earlier in old sightings {
    if earlier is not none { sightings[wording] == earlier }
  }

  claim every wording, found in sightings {
    if (old sightings)[wording] is none and found is some(sighting) {
      is_shown_copy(sighting, wording, document, own)
        and every line in sighting.place.lines.first..=sighting.place.lines.last {
          result.has(line)
        }
    }
  }

  var shown = Set<Size>()
  for passage in own {
    if sightings[passage.wording] is not none { continue }
    place = Place { document, lines: passage.lines }
    sightings[passage.wording] = Sighting { reason: :shown_above, place }
    for line in passage.lines.first..=passage.lines.last { _ = shown.add(line) }
  }

  shown
}

// A part grows over the lines that have no passage, such as blank ones.
fn add_shown(edit parts: List<Part>, line: Size) {
  claim displays(parts, line)
  claim every other: Int {
    if displays(old parts, other) { displays(parts, other) }
  }

  if edit parts.last() is some(:excerpt(lines)) {
    lines = lines.joined(Lines.only(line))
  } else {
    parts.push(:excerpt(Lines.only(line)))
  }
}

fn add_folded(edit parts: List<Part>, line: Size, sighting: Sighting) {
  claim every other: Int {
    if displays(old parts, other) { displays(parts, other) }
  }

  if edit parts.last() is some(:fold(fold)) and fold.reason == sighting.reason {
    fold.lines = fold.lines.joined(Lines.only(line))
    fold.copies.push(sighting.place)
  } else {
    parts.push(:fold(Fold {
      lines: Lines.only(line),
      reason: sighting.reason,
      copies: [sighting.place],
    }))
  }
}
