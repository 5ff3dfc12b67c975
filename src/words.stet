// Works out where a word runs on, from what the characters are and how close together they lie.
import unicode
import ./page { Page, Place }
import ./reading { ByDashes, Occurrence, Query, Reading }
import ./shape { shape_at }
import ./spelling { is_accent, spelling }

type Kind = cased | digit | separator | accent | other

// This goes by the code point as it's written, so ™ isn't part of a word though it's spelled "tm".
fn kind_of(c: Char) -> Kind {
  match unicode.category(c) {
    :uppercase_letter | :lowercase_letter | :titlecase_letter => :cased
    :decimal_number => :digit
    else => if unicode.nfkd("{c}") is "." | "," { :separator } else { :other }
  }
}

// One letter of the page's spelling, or something that has no spelling, such as a space.
data Sign { place: Place, kind: Kind, letter: Char? = none }

fn signs_of(page: Page) -> List<Sign> {
  var signs = List<Sign>()
  for place in page.places() {
    text = page.text_at(place)
    if text.is_empty() { signs.push(Sign { place, kind: :other }) }
    for c in text.chars {
      if spelling("{c}", keeps_dashes: true) is some(letters) {
        for letter in letters { signs.push(Sign { place, kind: kind_of(c), letter }) }
      } else {
        signs.push(Sign { place, kind: if is_accent("{c}") { :accent } else { :other } })
      }
    }
  }

  signs
}

fn is_joined(page: Page, first: Place, next: Place) -> Bool {
  first == next or shape_at(page, first).leads_into(shape_at(page, next))
}

// A sign that isn't an accent, and whether it's close enough to the one before to share a word.
data Link { position: Size, kind: Kind, is_joined: Bool }

// An accent may be drawn over its letter, or take up room of its own. So the next letter may be
// close to either.
fn links_of(page: Page, signs: [Sign], places: Set<Place>) -> List<Link> {
  var links = List<Link>(), letter: Place? = none, accent: Place? = none
  for position, Sign { place, kind, .. } in signs {
    if not places.has(place) { continue }

    joins = [letter, accent].any(end => end is some(before) and is_joined(page, before, place))
    if kind is not :accent {
      links.push(Link { position, kind, is_joined: joins })
      letter = place
      accent = none
    } else if joins {
      accent = place
    }
  }

  links
}

// True if these kinds come one after another from `start`, with no gap between them.
fn has_run(links: [Link], start: Int, kinds: [Kind]) -> Bool {
  if not 0 <= start <= links.size - kinds.size { return false }

  for at, kind in kinds {
    link = links[start + at]
    if link.kind != kind or (at > 0 and not link.is_joined) { return false }
  }

  true
}

// True if a word runs on into the link at this index, from the one before.
fn runs_into(links: [Link], at: Int) -> Bool {
  has_run(links, at - 1, [:cased, :cased])
    or has_run(links, at - 1, [:digit, :digit])
    or has_run(links, at - 1, [:digit, :separator, :digit])
    or has_run(links, at - 2, [:digit, :separator, :digit])
}

// Where a letter is in the page's whole text, and whether a word runs on into it or out of it.
data Letter { position: Size, runs_in: Bool, runs_out: Bool }

// These line up with the letters that a reading of the same characters searches.
type Words { letters: ByDashes<List<Letter>> }

// Reads the characters at these places, in the page's order.
fn Words.new(page: Page, places: Set<Place>) -> Words {
  signs = signs_of(page)
  links = links_of(page, signs, places)
  var with_dashes = List<Letter>(), without_dashes = List<Letter>()
  for at, Link { position, .. } in links {
    spelled = signs[position].letter else continue
    letter = Letter { position, runs_in: runs_into(links, at), runs_out: runs_into(links, at + 1) }
    with_dashes.push(letter)
    if spelled != '-' { without_dashes.push(letter) }
  }

  Words { letters: ByDashes { with_dashes, without_dashes } }
}

// The positions of an occurrence's first and last letters. They can be compared with another's,
// even if it's from a different reading or both are within one character.
pub data Extent { first: Size, last: Size, is_whole: Bool }

// `start` is where the query occurs in the reading's spelling.
fn Words.extent(self, query: Query, start: Size) -> Extent {
  letters = @letters.for_query(query)
  (first, last) = (letters[start], letters[start + query.letters.size - 1])
  Extent {
    first: first.position,
    last: last.position,
    is_whole: not first.runs_in and not last.runs_out,
  }
}

// True if these words have the same letters as an occurrence in another reading, inside a word.
fn Words.has_inside_a_word(self, query: Query, other: Extent) -> Bool {
  letters = @letters.for_query(query)
  start = letters.partition_point(letter => letter.position < other.first)
  start + query.letters.size <= letters.size
    and @extent(query, start) == Extent { ..other, is_whole: false }
}

// A reading, with what it takes to tell whether an occurrence in it is whole.
pub type WordedReading {
  pub readonly reading: read Reading,
  words: Frozen<Words>,
  // Leaving a layer out may cut a word short, as it does under a stamp. So a layer also has the
  // words of the readings that have the full text.
  uncut: List<Frozen<Words>>,
}

pub fn with_words(page: Page, readings: [Reading]) -> List<WordedReading> {
  from readings
  claim result.size == readings.size
  claim every at, worded in result { worded.reading == readings[at] }

  var words = List<Frozen<Words>>(), of_full_text = List<Frozen<Words>>()
  for reading in readings {
    own = Frozen.of(Words(page, Set.of(reading.clusters.flat_map(cluster => cluster.places))))
    if reading.scope is :full_text { of_full_text.push(own) }
    words.push(own)
  }

  List.filled_by(readings.size, at => WordedReading {
    reading: readings[at],
    words: words[at],
    uncut: if readings[at].scope is :full_text { [] } else { of_full_text },
  })
}

// An occurrence isn't whole if it's inside a word, either in its own reading or in an uncut one.
pub fn WordedReading.extent(self, query: Query, one: Occurrence) -> Extent {
  extent = @words.extent(query, one.start)
  is_cut = extent.is_whole and @uncut.any(other => other.has_inside_a_word(query, extent))
  Extent { ..extent, is_whole: extent.is_whole and not is_cut }
}
