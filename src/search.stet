// Looks for a list's entries on a page, and decides which occurrences to withhold.
import unicode
import ./marks { is_marked, mark, marked_places }
import ./overprint { readings_of }
import ./page { Page, Place }
import ./reading { Cluster, Occurrence, Query, Reading }
import ./secrets { Item, Secrets }
import ./spared { Spared }
import ./words { Extent, WordedReading, with_words }

// An entry with this many letters and digits is withheld even inside a word.
const long_entry = 6

pub type Reason = inside_a_word | spared_by(line: Int)

// An occurrence that isn't withheld for its own sake, given by its first character.
pub data Kept { place: Place, line: Int, reason: Reason }

// What the report says about a list. It has only numbers, so it can't quote one.
pub data Listing { kept: List<Kept>, absent: List<Int> }

// Something else may yet withhold these places.
data Skipped { kept: Kept, places: List<Place> }

pub type Search {
  pub readonly taken: Set<Place> = Set(),
  skipped: List<Skipped> = [],
  absent: List<Int>,
}

// It gives the entry's line, and the occurrence's first character.
spec fn Kept.points_to(self, reading: Reading, one: Occurrence, line: Int) -> Bool {
  @line == line
    and reading.clusters.get(one.first) is some(first)
    and first.places.first() == @place
}

spec fn Skipped.is_for(self, reading: Reading, one: Occurrence, line: Int) -> Bool {
  opaque

  @kept.points_to(reading, one, line)
    and every place: Place { @places.has(place) == reading.holds(one, place) }
}

spec fn is_among(places: Set<Place>, reading: Reading, one: Occurrence) -> Bool {
  every place: Place {
    if reading.holds(one, place) { places.has(place) }
  }
}

// Every occurrence of an entry is either taken or noted as skipped.
pub spec fn Search.misses_nothing(self, reading: Reading, entries: [Item]) -> Bool {
  every entry in entries {
    every one: Occurrence {
      if reading.occurs(entry.query, one) {
        is_among(@taken, reading, one)
          or any skipped in @skipped { skipped.is_for(reading, one, entry.line) }
      }
    }
  }
}

// Every occurrence of an entry is either withheld or pointed out.
pub spec fn Listing.misses_nothing(
  self,
  withheld: Set<Place>,
  reading: Reading,
  entries: [Item],
) -> Bool {
  every entry in entries {
    every one: Occurrence {
      if reading.occurs(entry.query, one) {
        is_among(withheld, reading, one)
          or any kept in @kept { kept.points_to(reading, one, entry.line) }
      }
    }
  }
}

spec fn is_in_entry(place: Place, reading: Reading, entries: [Item]) -> Bool {
  opaque

  any entry in entries { reading.finds(entry.query, place) }
}

fn is_long(query: Query) -> Bool {
  query.letters.count(c => unicode.is_letter(c) or unicode.is_digit(c)) >= long_entry
}

fn reason_to_keep(
  extent: Extent,
  clusters: [Cluster],
  must_be_whole: Bool,
  spared: Spared,
) -> Reason? {
  if must_be_whole and not extent.is_whole { return :inside_a_word }

  :spared_by(try spared.line_for(extent, clusters))
}

// Marks the clusters of the entry's occurrences that are to be withheld, and returns the others.
fn sift(
  entry: Item,
  occurrences: [Occurrence],
  worded: WordedReading,
  spared: Spared,
  edit marks: [Bool],
) -> List<Skipped> {
  claim every one in occurrences {
    is_marked(marks, one)
      or any skipped in result { skipped.is_for(worded.reading, one, entry.line) }
  }

  claim every at, mark in marks {
    if (old marks)[at] {
      mark
    } else {
      not mark or any one in occurrences { one.first <= at < one.end }
    }
  }

  reading = worded.reading
  must_be_whole = not is_long(entry.query)
  var left = List<Skipped>()
  for index, one in occurrences {
    invariant every done in occurrences[..index] {
      is_marked(marks, done) or any skipped in left { skipped.is_for(reading, done, entry.line) }
    }

    extent = worded.extent(entry.query, one)
    clusters = reading.clusters[one.first..one.end]
    if reason_to_keep(extent, clusters, must_be_whole, spared) is some(reason) {
      kept = Kept { place: reading.clusters[one.first].places[0], line: entry.line, reason }
      skipped = Skipped { kept, places: reading.places_of(one) }
      left.push(skipped)
    } else {
      mark(edit marks, one)
    }
  }

  left
}

fn Search.read(edit self, worded: WordedReading, entries: [Item], spared: Spared) {
  claim @misses_nothing(worded.reading, entries)
  claim @taken.has_all(old @taken) and every skipped in old @skipped { @skipped.has(skipped) }
  claim every place in @taken {
    (old @taken).has(place) or is_in_entry(place, worded.reading, entries)
  }

  reading = worded.reading
  var marks = List.filled(reading.clusters.size, false)
  for index, entry in entries {
    invariant every done in entries[..index] {
      every one: Occurrence {
        if reading.occurs(done.query, one) {
          is_marked(marks, one)
            or any skipped in @skipped { skipped.is_for(reading, one, done.line) }
        }
      }
    }

    invariant every at, cluster in reading.clusters {
      if marks[at] {
        every place in cluster.places { is_in_entry(place, reading, entries) }
      }
    }

    occurrences = reading.occurrences(entry.query)
    if not occurrences.is_empty() { @absent.retain(line => line != entry.line) }
    @skipped.append(sift(entry, occurrences, worded, spared, edit marks))
  }

  @taken.add_all(marked_places(reading, marks))
}

pub fn search(page: Page, secrets: Secrets) -> Search {
  claim every reading in readings_of(page) { result.misses_nothing(reading, secrets.entries) }

  // A list takes nothing that its entries wouldn't as passages.
  claim every place in result.taken {
    any reading in readings_of(page) { is_in_entry(place, reading, secrets.entries) }
  }

  readings = readings_of(page)
  worded_readings = with_words(page, readings)
  spared = Spared(page, worded_readings, secrets.phrases)
  var found = Search { absent: secrets.entries.map(entry => entry.line) }
  for at, worded in worded_readings {
    invariant every done in readings[..at] { found.misses_nothing(done, secrets.entries) }
    invariant every place in found.taken {
      any done in readings { is_in_entry(place, done, secrets.entries) }
    }

    found.read(worded, secrets.entries, spared)
  }

  found
}

fn Kept.order(self) -> (Size, Size, Int, Int) {
  phrase = match @reason {
    :inside_a_word => 0
    :spared_by(line) => line
  }

  (@place.block, @place.index, @line, phrase)
}

// `withheld` is all that's removed from the page in the end.
pub fn Search.listing(self, withheld: Set<Place>) -> Listing {
  claim every reading: Reading {
    every entries: List<Item> {
      if @misses_nothing(reading, entries) and withheld.has_all(@taken) {
        result.misses_nothing(withheld, reading, entries)
      }
    }
  }

  var kept = List<Kept>()
  for at, skipped in @skipped {
    invariant every done in @skipped[..at] {
      kept.has(done.kept) or every place in done.places { withheld.has(place) }
    }

    if skipped.places.any(place => not withheld.has(place)) { kept.push(skipped.kept) }
  }

  kept.sort_by(one => one.order())
  kept.dedup()

  prove every skipped in @skipped {
    every reading: Reading {
      every one: Occurrence {
        every line: Int {
          if skipped.is_for(reading, one, line) {
            is_among(withheld, reading, one)
              or (kept.has(skipped.kept) and skipped.kept.points_to(reading, one, line))
          }
        }
      }
    }
  }

  Listing { kept, absent: @absent }
}
