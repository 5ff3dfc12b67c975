// Finds the characters that a page's passages name.
import unicode
import ./copies { with_copies }
import ./page { Page, Place, Span }

// The passage is given by its position in `withhold`, since its text is private.
pub data BadPassage { index: Size, problem: Problem }

pub table Problem | message: Str {
  blank           | "has nothing to look for"
  not_found       | "isn't on the page"
  bad_span        | "isn't a range of characters on the page"
}

// True for white space, and for the likes of a soft hyphen or a zero-width joiner.
fn is_invisible(c: Char) -> Bool { c.is_space() or unicode.is_default_ignorable(c) }

fn is_dash(c: Char) -> Bool { unicode.category(c) is :dash_punctuation or c == '−' }

// Text as it's compared: without case, spacing or ligatures, and with one kind of dash and quote.
fn spelling(text: Str, keeps_dashes: Bool) -> List<Char> {
  var letters = List<Char>()
  for c in unicode.fold_full(unicode.nfkd(text)).chars {
    if is_dash(c) {
      if keeps_dashes { letters.push('-') }
    } else if not is_invisible(c) {
      letters.push(match c {
        '‘' | '’' => '\''
        '“' | '”' => '"'
        else => c
      })
    }
  }

  letters
}

// All of a page's text as one run, so that a passage can carry on into the next line or block.
// `owners` has the position in `places` of the character that each letter came from.
type Reading { places: List<Place>, letters: List<Char>, owners: List<Size> }
  claim @owners.size == @letters.size and every owner in @owners { owner < @places.size }

fn Reading.new(page: Page, keeps_dashes: Bool) -> Reading {
  var places = List<Place>(), letters = List<Char>(), owners = List<Size>()
  for block, content in page.blocks {
    for index, character in content.characters {
      letters.append(spelling(character.text, keeps_dashes))
      owners.grow_to(letters.size, places.size)
      places.push(Place { block, index })
    }
  }

  Reading { places, letters, owners }
}

// Returns the characters of every occurrence, with the spaces and dashes inside it. Occurrences may
// overlap.
fn Reading.matches(self, wanted: [Char]) -> Set<Place> {
  require not wanted.is_empty()
  claim every start in 0..@letters.size - wanted.size + 1 {
    if @letters[start..start + wanted.size] == wanted {
      every at in @owners[start]..=@owners[start + wanted.size - 1] { result.has(@places[at]) }
    }
  }

  var found = Set<Place>()
  for start in 0..@letters.size - wanted.size + 1 {
    end = start + wanted.size
    if @letters[start..end] == wanted { found.extend(@places[@owners[start]..=@owners[end - 1]]) }
  }

  found
}

fn span_places(page: Page, span: Span) -> Set<Place> {
  claim succeeds
    == (1 <= span.block <= page.blocks.size
      and 1 <= span.first <= span.last <= page.blocks[span.block - 1].characters.size)
  claim if succeeds {
    every place: Place {
      result.has(place)
        == (place.block + 1 == span.block and span.first <= place.index + 1 <= span.last)
    }
  }

  if not 1 <= span.block <= page.blocks.size { fail Problem.bad_span }
  block = span.block - 1
  if not 1 <= span.first <= span.last <= page.blocks[block].characters.size {
    fail Problem.bad_span
  }

  var found = Set<Place>()
  for index in span.first - 1..span.last { found.add(Place { block, index }) }
  found
}

data Readings { with_dashes: Reading, without_dashes: Reading }

// Dashes are skipped like spaces, to find a name that's hyphenated at the end of a line, or a
// number that's grouped another way. But a dash at either end, as in "-500", has to be removed too.
fn text_places(readings: Readings, text: Str) -> Set<Place> {
  claim if succeeds { not result.is_empty() }

  dashed = spelling(text, keeps_dashes: true)
  if dashed.is_empty() { fail Problem.blank }

  found = if dashed.first() == '-' or dashed.last() == '-' {
    readings.with_dashes.matches(dashed)
  } else {
    readings.without_dashes.matches(spelling(text, keeps_dashes: false))
  }

  if found.is_empty() { fail Problem.not_found }
  found
}

pub fn withheld_places(page: Page) -> Set<Place> {
  // No passage is skipped, and all that each one names is withheld.
  claim if succeeds { span_places never failed and text_places never failed }
  claim if succeeds {
    span_places.calls.size + text_places.calls.size == page.withhold.size
  }

  claim if succeeds {
    every span_places returned found {
      every place in found { result.has(place) }
    }
  }

  claim if succeeds {
    every text_places returned found {
      every place in found { result.has(place) }
    }
  }

  readings = Readings {
    with_dashes: Reading(page, keeps_dashes: true),
    without_dashes: Reading(page, keeps_dashes: false),
  }

  var withheld = Set<Place>()
  for index, passage in page.withhold {
    invariant every span_places returned found {
      every place in found { withheld.has(place) }
    }

    invariant every text_places returned found {
      every place in found { withheld.has(place) }
    }

    found = match passage {
      :span(span) => span_places(page, span)
      :text(text) => text_places(readings, text)
    } catch problem {
      fail BadPassage { index, problem }
    }

    withheld.add_all(found)
  }

  with_copies(page, withheld)
}
