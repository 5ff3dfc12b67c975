// A scan's two text layers may take turns in the listing, so that each is in the middle of the
// other's words. This works out which characters to leave out, to read one layer by itself.
import ./nearby { Entry, Index, by_position }
import ./page { Page, Place }
import ./shape { shape_at }
import ./spelling { spelling }

// The characters that have something to match. The others, such as spaces and a form's
// underscores, say nothing about layers.
pub type Letters { pub readonly places: List<Place>, centers: Index }

pub fn Letters.new(page: Page) -> Letters {
  places =
    page.places().filter(place => spelling(page.text_at(place), keeps_dashes: true) is not none)
  entries = places.map(place => Entry { place, bounds: shape_at(page, place).around_center() })
  Letters { places, centers: Index(by_position(entries)) }
}

// The others whose centers are inside this one's box. A watermark isn't a layer of the text that
// it's over, so neither may be over twice as high as the other.
fn Letters.within(self, page: Page, place: Place) -> List<Place> {
  shape = shape_at(page, place)
  @centers.near(shape.bounds).filter(other => {
    if other == place { return false }

    inner = shape_at(page, other)
    max(shape.height(), inner.height()) <= 2 * min(shape.height(), inner.height())
      and shape.has_center_of(inner)
  })
}

// Going through the letters in this order, the layer has each that doesn't share a spot or a stack
// with one that it already has. Returns the others, each with one that took its spot.
pub fn Letters.displaced(
  self,
  page: Page,
  order: [Place],
  first_of: Map<Place, Place>,
) -> Map<Place, Place> {
  var displaced = Map<Place, Place>(), by_stack = Map<Place, Place>()
  for place in order {
    if displaced.has(place) { continue }

    stack = first_of.get(place) else place
    if by_stack.get(stack) is some(taken) {
      displaced[place] = taken
      continue
    }

    others = @within(page, place)
    if others.first_where(other => by_stack.get(first_of.get(other) else other) == other)
        is some(taken) {
      displaced[place] = taken
    } else {
      by_stack[stack] = place
      for other in others { _ = displaced.get_or_insert(other, place) }
    }
  }

  displaced
}

// Adds the characters that aren't letters, apart from those that carry on from one that's read.
// Otherwise an occurrence on two lines would take the other layer's spaces from a whole line.
pub fn Letters.with_blanks(self, page: Page, take omitted: Set<Place>) -> Set<Place> {
  letters = Set.of(@places)
  var last_read: Place? = none
  for place in page.places() {
    is_read = if letters.has(place) {
      not omitted.has(place)
    } else {
      last_read is some(last)
        and (Place { ..last, index: last.index + 1 } == place
          or shape_at(page, last).leads_into(shape_at(page, place)))
    }

    if is_read { last_read = place } else { omitted.add(place) }
  }

  omitted
}
