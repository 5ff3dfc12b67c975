// Looks for a list's entries on a page, and decides which occurrences to withhold.
import unicode
import ./page { Page, Place }
import ./passages { readings_of }
import ./reading { Occurrence, Query, Reading }
import ./secrets { Item, Secrets }
import ./spared { Spared }
import ./words { Extent, Words }

// An entry with this many letters and digits is withheld even inside a word.
const long_entry = 6

pub type Reason = inside_a_word | spared_by(line: Int)

// An occurrence that isn't withheld for its own sake, given by its first character.
pub data Kept { place: Place, line: Int, reason: Reason }

// What the report says about a list. It has only numbers, so it can't quote one.
pub data Listing { kept: List<Kept>, absent: List<Int> }

// Something else may yet withhold these places.
data Skipped { kept: Kept, places: List<Place> }

pub type Search {
  pub readonly taken: Set<Place> = Set(),
  skipped: List<Skipped> = [],
  absent: List<Int>,
}

fn is_long(query: Query) -> Bool {
  query.letters.count(c => unicode.is_letter(c) or unicode.is_digit(c)) >= long_entry
}

fn reason_to_keep(extent: Extent, must_be_whole: Bool, spared: Spared) -> Reason? {
  if must_be_whole and not extent.is_whole { return :inside_a_word }
  :spared_by(try spared.line_for(extent))
}

fn words_of(page: Page, reading: Reading) -> Words {
  Words(page, Set.of(reading.clusters.flat_map(cluster => cluster.places)))
}

// A phrase that's found in one reading spares its entries in all of them.
fn spared_in(readings: [Reading], words: [Words], phrases: [Item]) -> Spared {
  var spared = Spared()
  for Item { line, query } in phrases {
    for at, reading in readings {
      spared.add(line, reading.occurrences(query).map(one => words[at].extent(query, one.start)))
    }
  }

  spared
}

fn Search.read(edit self, reading: Reading, words: Words, entries: [Item], spared: Spared) {
  // Occurrences may overlap a great deal, so their clusters are marked, and each is taken once.
  var is_taken = List.filled(reading.clusters.size, false)
  for Item { line, query } in entries {
    must_be_whole = not is_long(query)
    occurrences = reading.occurrences(query)
    if not occurrences.is_empty() { @absent.retain(other => other != line) }
    for occurrence in occurrences {
      extent = words.extent(query, occurrence.start)
      if reason_to_keep(extent, must_be_whole, spared) is some(reason) {
        places = reading.places_of(occurrence)
        @skipped.push(Skipped { kept: Kept { place: places[0], line, reason }, places })
      } else {
        for at in occurrence.first..occurrence.end { is_taken[at] = true }
      }
    }
  }

  for at, cluster in reading.clusters {
    if is_taken[at] { @taken.extend(cluster.places) }
  }
}

pub fn search(page: Page, secrets: Secrets) -> Search {
  readings = readings_of(page)
  words = readings.map(reading => words_of(page, reading))
  spared = spared_in(readings, words, secrets.phrases)
  var found = Search { absent: secrets.entries.map(entry => entry.line) }
  for at, reading in readings { found.read(reading, words[at], secrets.entries, spared) }

  found
}

fn Kept.order(self) -> (Size, Size, Int, Int) {
  phrase = match @reason {
    :inside_a_word => 0
    :spared_by(line) => line
  }

  (@place.block, @place.index, @line, phrase)
}

// `withheld` is all that's removed from the page in the end.
pub fn Search.listing(self, withheld: Set<Place>) -> Listing {
  var kept =
    @skipped.filter(one => one.places.any(place => not withheld.has(place))).map(one => one.kept)
  kept.sort_by(one => one.order())
  kept.dedup()
  Listing { kept, absent: @absent }
}
