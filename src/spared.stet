// Says which phrase spares an occurrence, without comparing it with every one on the page.
import ./page { Place }
import ./reading { Cluster }
import ./spelling { spelling }
import ./words { Extent }

// A phrase's line, and the position where one of its occurrences ends.
data Reach { line: Int, last: Size }

// For each position, the phrases that are over it, in the list's order. Each reaches farther than
// those before it, since it could never be the first to spare anything otherwise.
pub type Spared { over: List<List<Reach>>, parts: Set<Place> = Set() }

pub fn Spared.new() -> Spared { Spared { over: [] } }

// Adds one phrase's occurrences. Phrases have to be added in the list's order.
pub fn Spared.add(edit self, line: Int, extents: [Extent]) {
  // Going backward, an occurrence only has to be marked up to the one that it overlaps.
  for Extent { first, last, is_whole } in reverse extents {
    if not is_whole { continue }

    @over.grow_to(last + 1, [])
    for position in first..=last {
      edit reaches = @over[position]
      if reaches.last() is some(farthest) and farthest.last >= last { break }
      reaches.push(Reach { line, last })
    }
  }
}

// The line of the first phrase that has a whole occurrence around this one.
pub fn Spared.line_for(self, extent: Extent) -> Int? {
  reaches = try @over.get(extent.first)
  farthest = try reaches.last()
  if farthest.last < extent.last { return none }
  reaches.first_where(reach => reach.last >= extent.last)?.line
}

// Adds characters that are part of a phrase, or copies of those.
pub fn Spared.add_parts(edit self, places: Set<Place>) { @parts.add_all(places) }

// A reading leaves characters out, so other text may be listed between a phrase's letters.
pub fn Spared.has_letters_of(self, clusters: [Cluster]) -> Bool {
  clusters.all(
    cluster => @parts.has(cluster.places[0]) or spelling(cluster.text, keeps_dashes: true) is none
  )
}
