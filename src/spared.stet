// Finds a list's phrases on a page, and says which of them spares an entry's occurrence.
import ./copies { index_of, with_copies }
import ./marks { mark, marked_places }
import ./page { Page, Place }
import ./reading { Cluster }
import ./secrets { Item }
import ./spelling { spelling }
import ./words { Extent, WordedReading }

// An occurrence is spared if it's between a phrase's ends, and is made of phrases' characters. The
// first isn't enough, since a reading leaves characters out, and so other text may be listed
// between a phrase's letters.
pub type Spared {
  extents: PhraseExtents,
  characters: Set<Place>,  // Those that are part of a phrase, and their copies.
}

// A phrase that's found in one reading spares its entries in all of them.
pub fn Spared.new(page: Page, readings: [WordedReading], phrases: [Item]) -> Spared {
  var extents = PhraseExtents {}
  var marks = readings.map(worded => List.filled(worded.reading.clusters.size, false))
  for Item { line, query } in phrases {
    for at, worded in readings {
      // Such a reading joins bold words that are far apart, which is no reason to spare a name.
      if worded.reading.scope is :shared_spots { continue }

      occurrences = worded.reading.occurrences(query)
      own_extents = occurrences.map(one => worded.extent(query, one))
      extents.add(line, own_extents)
      for index, one in occurrences {
        if own_extents[index].is_whole { mark(edit marks[at], one) }
      }
    }
  }

  var found = Set<Place>()
  for at, worded in readings { found.add_all(marked_places(worded.reading, marks[at])) }
  characters = if found.is_empty() { found } else { with_copies(page, index_of(page), found) }
  Spared { extents, characters }
}

// The line of the first phrase that spares the occurrence with this extent and these clusters.
pub fn Spared.line_for(self, extent: Extent, clusters: [Cluster]) -> Int? {
  line = try @extents.first_around(extent)
  has_its_letters = clusters.all(cluster => {
    @characters.has(cluster.places[0]) or spelling(cluster.text, keeps_dashes: true) is none
  })

  if has_its_letters { line } else { none }
}

// A phrase's line, and the position where one of its occurrences ends.
data Reach { line: Int, last: Size }

// Finds the phrase around an occurrence, without comparing it with every one on the page. For each
// position, it has the phrases that are over it, in the list's order. Each reaches farther than
// those before it, since it could never be the first to spare anything otherwise.
type PhraseExtents { over: List<List<Reach>> = [] }

// Adds one phrase's occurrences. Phrases have to be added in the list's order.
fn PhraseExtents.add(edit self, line: Int, extents: [Extent]) {
  // Going backward, an occurrence only has to be marked up to the one that it overlaps.
  for Extent { first, last, is_whole } in reverse extents {
    if not is_whole { continue }

    @over.grow_to(last + 1, [])
    for position in first..=last {
      edit reaches = @over[position]
      if reaches.last() is some(farthest) and farthest.last >= last { break }
      reaches.push(Reach { line, last })
    }
  }
}

// The line of the first phrase that has a whole occurrence around this one.
fn PhraseExtents.first_around(self, extent: Extent) -> Int? {
  reaches = try @over.get(extent.first)
  farthest = try reaches.last()
  if farthest.last < extent.last { return none }
  reaches.first_where(reach => reach.last >= extent.last)?.line
}
