// Finds the characters that a page's passages name.
import ./copies { repeats, with_copies }
import ./page { Page, Place, Span }
import ./reading { Query, Reading }

// The passage is given by its position in `withhold`, since its text is private.
pub data BadPassage { index: Size, problem: Problem }

pub table Problem | message: Str {
  blank           | "has nothing to look for"
  not_found       | "isn't on the page"
  bad_span        | "isn't a range of characters on the page"
}

fn span_places(page: Page, span: Span) -> Set<Place> {
  claim succeeds
    == (1 <= span.block <= page.blocks.size
      and 1 <= span.first <= span.last <= page.blocks[span.block - 1].characters.size)
  claim if succeeds {
    every place: Place {
      result.has(place)
        == (place.block + 1 == span.block and span.first <= place.index + 1 <= span.last)
    }
  }

  if not 1 <= span.block <= page.blocks.size { fail Problem.bad_span }
  block = span.block - 1
  if not 1 <= span.first <= span.last <= page.blocks[block].characters.size {
    fail Problem.bad_span
  }

  var found = Set<Place>()
  for index in span.first - 1..span.last { found.add(Place { block, index }) }
  found
}

// Bold text that's printed a letter at a time reads as "BBoobb", so it's also read without its
// repeats. The whole text is still read too, since the letters of a ligature may share one box.
fn readings_of(page: Page) -> List<Reading> {
  places = page.places()
  repeated = repeats(page)
  var readings: List<Reading> = [Reading(page, places)]
  if not repeated.is_empty() {
    readings.push(Reading(page, places.filter(place => not repeated.has(place))))
  }

  readings
}

fn text_places(readings: [Reading], text: Str) -> Set<Place> {
  claim if succeeds { not result.is_empty() }

  query = Query.of(text) else fail Problem.blank
  var found = Set<Place>()
  for reading in readings { found.add_all(reading.matches(query)) }
  if found.is_empty() { fail Problem.not_found }
  found
}

pub fn withheld_places(page: Page) -> Set<Place> {
  // No passage is skipped, and all that each one names is withheld.
  claim if succeeds { span_places never failed and text_places never failed }
  claim if succeeds {
    span_places.calls.size + text_places.calls.size == page.withhold.size
  }

  claim if succeeds {
    every span_places returned found {
      every place in found { result.has(place) }
    }
  }

  claim if succeeds {
    every text_places returned found {
      every place in found { result.has(place) }
    }
  }

  readings = readings_of(page)
  var withheld = Set<Place>()
  for index, passage in page.withhold {
    invariant every span_places returned found {
      every place in found { withheld.has(place) }
    }

    invariant every text_places returned found {
      every place in found { withheld.has(place) }
    }

    found = match passage {
      :span(span) => span_places(page, span)
      :text(text) => text_places(readings, text)
    } catch problem {
      fail BadPassage { index, problem }
    }

    withheld.add_all(found)
  }

  with_copies(page, withheld)
}
