// Chooses which sentence with blackouts each copy is cited with, among those that have one text.
import ./contexts { Context }
import ./copies { Edge, Match }
import ./sending { RoughTime }

// A sentence with blackouts, and the positions of its clues with and without its neighbors. Each
// is the earliest clue that has the same text. If it shows too little, it's matched only by its
// neighbors.
pub data Site {
  sentence: Size,
  wide: Size?,
  narrow: Size?,
  shows_too_little: Bool,
  context: Context,
}

// A site's sentence, one of its clues, and a position among that clue's copies.
pub data Pair { sentence: Size, clue: Size, match_at: Size }

// `copies` has those of each clue. Pairs that have one time come first, and then those that match
// with their neighbors. Otherwise they're in the dump's order. A copy may be in several.
pub fn pairs(sites: [Site], copies: [List<Match>]) -> List<Pair> {
  at_one_time(sites, copies) + at_any_time(sites, copies)
}

// Pairs each copy with the first site that has its time.
fn at_one_time(sites: [Site], copies: [List<Match>]) -> List<Pair> {
  var unpaired = ByTime.new(copies), wide = List<Pair>(), narrow = List<Pair>()
  var wide_edges = Map<Size?, Set<Edge>>()
  for site in sites {
    sent = site.context.sent else continue
    if site.wide is some(id) {
      wide.append(site.pairs(id, unpaired.remove(id, sent, at => site.accepts(copies[id][at]))))
    }

    id = site.narrow else continue
    edges = wide_edges.get_or_insert_by(site.wide, () => site.wide_edges(copies, _ => true))
    narrow.append(site.pairs(id, unpaired.remove(id, sent, at => not copies[id][at].meets(edges))))
  }

  wide + narrow
}

// Pairs each copy with the first site that accepts it, even if their times are unknown or differ.
fn at_any_time(sites: [Site], copies: [List<Match>]) -> List<Pair> {
  var unpaired = copies.map(all => positions(all)), wide = List<Pair>(), narrow = List<Pair>()
  var seen = Set<SiteKind>()
  for site in sites {
    if not seen.add(site.kind()) { continue }
    if site.wide is some(id) {
      wide.append(site.pairs(id, positions(copies[id]).filter(at => site.accepts(copies[id][at]))))
    }

    // A place that's been read with the neighbors is left for a sentence that has other ones.
    id = site.narrow else continue
    edges = site.wide_edges(copies, other => site.accepts(other))
    narrow.append(site.pairs(id, unpaired[id].filter(at => not copies[id][at].meets(edges))))
    unpaired[id].retain(at => copies[id][at].meets(edges))
  }

  wide + narrow
}

fn positions(copies: [Match]) -> List<Size> { List.filled_by(copies.size, at => at) }

fn Site.pairs(self, clue: Size, matches: [Size]) -> List<Pair> {
  matches.map(match_at => Pair { sentence: @sentence, clue, match_at })
}

// Whether a match of its wide clue counts. A withheld text may quote an older message that has the
// same greeting, so a longer reading at the site's own time counts if no shorter one does.
fn Site.accepts(self, other: Match) -> Bool {
  if other.shorter.is_empty() {
    return not @shows_too_little or @context.allows(other.context)
  }

  @context.agrees_in_time(other.context) and not other.shorter.any(later => @context.allows(later))
}

fn Site.wide_edges(self, copies: [List<Match>], counts: fn(Match) -> Bool) -> Set<Edge> {
  var edges = Set<Edge>()
  for other in copies[@wide else return edges] {
    if counts(other) { edges.extend(other.edges) }
  }

  edges
}

// Sites of one kind accept the same copies, apart from those that have their time. It's their
// clues, and their anchors if their time can rule a copy out.
type SiteKind = (Size?, Size?, (Bool, Bool)?)

fn Site.kind(self) -> SiteKind {
  if not @shows_too_little or @context.sent is none { return (@wide, @narrow, none) }
  (@wide, @narrow, (@context.is_anchored_before, @context.is_anchored_after))
}

// The positions of the copies that have each clue and time. Thousands of messages may have one
// greeting and signature, so no site goes over them all.
type ByTime { positions: Map<(Size, RoughTime), List<Size>> }

fn ByTime.new(copies: [List<Match>]) -> ByTime {
  var index = ByTime { positions: Map() }
  for clue, all in copies {
    for at, other in all {
      index.positions.get_or_insert((clue, other.context.sent else continue), []).push(at)
    }
  }

  index
}

// Removes the wanted copies whose times don't differ from `sent`, and returns them in order.
fn ByTime.remove(
  edit self,
  clue: Size,
  sent: RoughTime,
  is_wanted: fn(Size) -> Bool,
) -> List<Size> {
  var removed = List<Size>()
  for near in sent.neighbors() {
    edit waiting = @positions.get((clue, near)) else continue
    removed.extend(waiting.filter(at => is_wanted(at)))
    waiting.retain(at => not is_wanted(at))
  }

  removed.sorted()
}
