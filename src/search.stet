// Looks for a list's entries on a page, and decides which occurrences to withhold.
import unicode
import ./page { Page, Place }
import ./passages { readings_of }
import ./reading { Occurrence, Query, Reading }
import ./secrets { Item, Secrets }
import ./words { Words }

// An entry with this many letters and digits is withheld even inside a word.
const long_entry = 6

pub type Reason = inside_a_word

// An occurrence that isn't withheld for its own sake, given by its first character.
pub data Kept { place: Place, line: Int, reason: Reason }

// What the report says about a list. It has only numbers, so it can't quote one.
pub data Listing { kept: List<Kept>, absent: List<Int> }

// Something else may yet withhold these places.
data Skipped { kept: Kept, places: List<Place> }

pub type Search {
  pub readonly taken: Set<Place> = Set(),
  skipped: List<Skipped> = [],
  found_lines: Set<Int> = Set(),
}

fn is_long(query: Query) -> Bool {
  query.letters.count(c => unicode.is_letter(c) or unicode.is_digit(c)) >= long_entry
}

fn words_of(page: Page, reading: Reading) -> Words {
  Words(page, Set.of(reading.clusters.flat_map(cluster => cluster.places)))
}

fn Search.read(edit self, reading: Reading, words: Words, entries: [Item]) {
  // Occurrences may overlap a great deal, so their clusters are marked, and each is taken once.
  var is_taken = List.filled(reading.clusters.size, false)
  for Item { line, query } in entries {
    must_be_whole = not is_long(query)
    occurrences = reading.occurrences(query)
    if not occurrences.is_empty() { @found_lines.add(line) }
    for occurrence in occurrences {
      if must_be_whole and not words.extent(query, occurrence.start).is_whole {
        places = reading.places_of(occurrence)
        kept = Kept { place: places[0], line, reason: :inside_a_word }
        @skipped.push(Skipped { kept, places })
      } else {
        for at in occurrence.first..occurrence.end { is_taken[at] = true }
      }
    }
  }

  for at, cluster in reading.clusters {
    if is_taken[at] { @taken.extend(cluster.places) }
  }
}

pub fn search(page: Page, secrets: Secrets) -> Search {
  var found = Search {}
  for reading in readings_of(page) {
    found.read(reading, words_of(page, reading), secrets.entries)
  }

  found
}

// `withheld` is all that's removed from the page in the end.
pub fn Search.listing(self, secrets: Secrets, withheld: Set<Place>) -> Listing {
  var kept =
    @skipped.filter(one => one.places.any(place => not withheld.has(place))).map(one => one.kept)
  kept.sort_by(one => (one.place.block, one.place.index, one.line))
  kept.dedup()
  Listing {
    kept,
    absent: secrets.entries.map(entry => entry.line).filter(line => not @found_lines.has(line)),
  }
}
