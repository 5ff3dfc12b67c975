// Finds the characters that a page's passages name.
import ./beneath { beneath }
import ./copies { has_its_copies, index_of, is_index_of, with_copies }
import ./nearby { Index }
import ./overprint { readings_of }
import ./page { Page, Passage, Place, Span }
import ./reading { Query, Reading }

// The passage is given by its position in `withhold`, since its text is private.
pub data BadPassage { index: Size, problem: Problem }

pub table Problem | message: Str {
  blank           | "has nothing to look for"
  not_found       | "isn't on the page"
  bad_span        | "isn't a range of characters on the page"
}

spec fn is_on_page(span: Span, page: Page) -> Bool {
  1 <= span.block <= page.blocks.size
    and 1 <= span.first <= span.last <= page.blocks[span.block - 1].characters.size
}

spec fn is_in_span(place: Place, span: Span) -> Bool {
  place.block + 1 == span.block and span.first <= place.index + 1 <= span.last
}

fn span_places(page: Page, span: Span) -> Set<Place> {
  claim succeeds == is_on_page(span, page)
  claim if succeeds {
    every place: Place { result.has(place) == is_in_span(place, span) }
  }

  if not 1 <= span.block <= page.blocks.size { fail Problem.bad_span }
  block = span.block - 1
  if not 1 <= span.first <= span.last <= page.blocks[block].characters.size {
    fail Problem.bad_span
  }

  var found = Set<Place>()
  for index in span.first - 1..span.last { found.add(Place { block, index }) }
  found
}

spec fn is_in_text(place: Place, text: Str, readings: [Reading]) -> Bool {
  opaque

  Query.of(text) is some(query) and any reading in readings { reading.finds(query, place) }
}

fn text_places(readings: [Reading], text: Str) -> Set<Place> {
  claim succeeds == any place: Place { is_in_text(place, text, readings) }
  claim if succeeds {
    every place: Place { result.has(place) == is_in_text(place, text, readings) }
  }

  query = Query.of(text) else fail Problem.blank
  var found = Set<Place>()
  for at, reading in readings {
    invariant every place: Place {
      found.has(place) == any done in readings[..at] { done.finds(query, place) }
    }

    found.add_all(reading.matches(query))
  }

  if found.is_empty() { fail Problem.not_found }
  prove is_in_text(found.keys()[0], text, readings)
  found
}

spec fn is_found(passage: Passage, page: Page, readings: [Reading]) -> Bool {
  match passage {
    :span(span) => is_on_page(span, page)
    :text(text) => any place: Place { is_in_text(place, text, readings) }
  }
}

spec fn is_named(place: Place, passages: [Passage], readings: [Reading]) -> Bool {
  any passage in passages {
    match passage {
      :span(span) => is_in_span(place, span)
      :text(text) => is_in_text(place, text, readings)
    }
  }
}

fn named_places(page: Page, readings: [Reading]) -> Set<Place> {
  claim succeeds == every passage in page.withhold { is_found(passage, page, readings) }
  claim if succeeds {
    every place: Place {
      result.has(place) == is_named(place, page.withhold, readings)
    }
  }

  var named = Set<Place>()
  for index, passage in page.withhold {
    invariant every place: Place {
      named.has(place) == is_named(place, page.withhold[..index], readings)
    }

    found = match passage {
      :span(span) => span_places(page, span)
      :text(text) => text_places(readings, text)
    } catch problem {
      fail BadPassage { index, problem }
    }

    named.add_all(found)
  }

  named
}

// The places include all that the passages name or a list takes, and every copy of any of them.
spec fn is_enough(places: Set<Place>, page: Page, readings: [Reading], taken: Set<Place>) -> Bool {
  has_its_copies(page, places) and places.has_all(taken) and every place: Place {
    if is_named(place, page.withhold, readings) { places.has(place) }
  }
}

// The characters that the passages name or a list takes, and their copies.
fn listed_places(page: Page, index: Index, taken: Set<Place>) -> Set<Place> {
  proved require is_index_of(index, page)
  claim succeeds == every passage in page.withhold { is_found(passage, page, readings_of(page)) }
  claim if succeeds { is_enough(result, page, readings_of(page), taken) }
  claim if succeeds {
    every other: Set<Place> {
      if is_enough(other, page, readings_of(page), taken) { other.has_all(result) }
    }
  }

  with_copies(page, index, named_places(page, readings_of(page)).union(taken))
}

// `taken` is what a list of secrets adds to the page's own passages.
pub fn withheld_places(page: Page, taken: Set<Place> = Set()) -> Set<Place> {
  // It's refused just when some passage isn't found.
  claim succeeds == every passage in page.withhold { is_found(passage, page, readings_of(page)) }

  // All that has to be withheld is, along with what's beneath it, and nothing else.
  claim if succeeds {
    layer = beneath(page, index_of(page), listed_places(page, index_of(page), taken))
    is_enough(result, page, readings_of(page), taken)
      and result.has_all(layer)
      and every other: Set<Place> {
        if is_enough(other, page, readings_of(page), taken) and other.has_all(layer) {
          other.has_all(result)
        }
      }
  }

  index = index_of(page)
  listed = listed_places(page, index, taken)
  listed.union(with_copies(page, index, beneath(page, index, listed)))
}
