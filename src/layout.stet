// Decides which of a document's lines are shown and which are folded away.
import ./marks { Place }
import ./passages { Lines, Passage }
import ./reading { Reason, Sighting }

pub type Part = excerpt(Lines) | fold(Fold)

// `sources` says where the reporter has met these lines, with one place for each document.
pub data Fold { lines: Lines, reason: Reason, sources: List<Place> }

// Shows each passage that has no sighting, and gives it one, so that its later copies are folded.
pub fn lay_out(document: Size, own: [Passage], edit sightings: [Sighting?]) -> List<Part> {
  shown = lines_to_show(document, own, edit sightings)
  var parts = List<Part>()
  for passage in own {
    for line in passage.lines.first..=passage.lines.last {
      if shown.has(line) {
        add_shown(edit parts, line)
      } else {
        sighting = sightings[passage.wording] else panic("a passage is shown or has a sighting")
        add_folded(edit parts, line, sighting)
      }
    }
  }

  parts
}

// Whole lines are shown, so a line is folded only if all of its passages are familiar.
fn lines_to_show(document: Size, own: [Passage], edit sightings: [Sighting?]) -> Set<Size> {
  var shown = Set<Size>()
  for passage in own {
    if sightings[passage.wording] is not none { continue }
    place = Place { document, lines: passage.lines }
    sightings[passage.wording] = Sighting { reason: :shown_above, place }
    for line in passage.lines.first..=passage.lines.last { _ = shown.add(line) }
  }

  shown
}

// A part grows over the lines that have no passage, such as blank ones.
fn add_shown(edit parts: List<Part>, line: Size) {
  if edit parts.last() is some(:excerpt(lines)) {
    lines = lines.joined(Lines.only(line))
  } else {
    parts.push(:excerpt(Lines.only(line)))
  }
}

fn add_folded(edit parts: List<Part>, line: Size, sighting: Sighting) {
  if edit parts.last() is some(:fold(fold)) and fold.reason == sighting.reason {
    fold.lines = fold.lines.joined(Lines.only(line))
    fold.add_source(sighting.place)
  } else {
    parts.push(:fold(Fold {
      lines: Lines.only(line),
      reason: sighting.reason,
      sources: [sighting.place],
    }))
  }
}

fn Fold.add_source(edit self, place: Place) {
  if edit @sources.last_where(source => source.document == place.document) is some(source) {
    source.lines = source.lines.joined(place.lines)
  } else {
    @sources.push(place)
  }
}
