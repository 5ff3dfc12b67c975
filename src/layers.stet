// A scan's two text layers may take turns in the listing, so that each is in the middle of the
// other's words. This works out which letters belong to each layer.
import ./copies { Stack, Stacks }
import ./nearby { Entry, Index, by_position }
import ./page { Page, Place }
import ./repeats { Repeats }
import ./shape { shape_at }
import ./spelling { spelling }

// The characters that have something to match. The others, such as spaces and a form's
// underscores, say nothing about layers.
type Letters { places: List<Place>, centers: Index }

fn Letters.new(page: Page) -> Letters {
  places =
    page.places().filter(place => spelling(page.text_at(place), keeps_dashes: true) is not none)
  entries = places.map(place => Entry { place, bounds: shape_at(page, place).around_center() })
  Letters { places, centers: Index(by_position(entries)) }
}

// The others whose centers are inside this one's box. A watermark isn't a layer of the text that
// it's over, so neither may be over twice as high as the other.
fn Letters.within(self, page: Page, place: Place) -> List<Place> {
  shape = shape_at(page, place)
  @centers.near(shape.bounds).filter(other => {
    if other == place { return false }

    inner = shape_at(page, other)
    max(shape.height(), inner.height()) <= 2 * min(shape.height(), inner.height())
      and shape.has_center_of(inner)
  })
}

// Going through the letters in this order, a layer has each that doesn't share a stack or a spot
// with one that it already has. Returns the others, each as a repeat of one that displaced it.
fn Letters.displaced(self, page: Page, stacks: Stacks, order: [Place]) -> Repeats {
  var displaced = Repeats(), chosen = Map<Stack, Place>()
  for place in order {
    if displaced.has(place) { continue }

    stack = stacks.at(place)
    if chosen.get(stack) is some(printing) {
      displaced.add(place, printing)
      continue
    }

    // Only a neighbor that's in the layer displaces this letter, and it's in the layer only if it's
    // the very printing that was chosen from its stack. One that was left out takes up no spot.
    neighbors = @within(page, place)
    if neighbors.first_where(neighbor => chosen.get(stacks.at(neighbor)) == neighbor)
        is some(neighbor) {
      displaced.add(place, neighbor)
    } else {
      chosen[stack] = place
      for neighbor in neighbors { displaced.add(neighbor, place) }
    }
  }

  displaced
}

// A layer is given by the letters that it leaves out.
pub data Layer {
  others: Set<Place>,
  second_letters: Set<Place>,  // Those of the others that may be half of its own double letters.
}

fn Letters.layer(self, page: Page, stacks: Stacks, order: [Place]) -> Layer {
  displaced = @displaced(page, stacks, order)

  // A word in one box is displaced by just one of its letters, which mustn't then seem double. So
  // what a letter displaces only counts toward that if it's in a row right after the letter.
  var printings = displaced.in_a_row(order)
  printings.retain_by_original(first => not displaced.has(first))
  Layer { others: displaced.places(), second_letters: printings.second_letters(page, order) }
}

pub data Layers {
  letters: List<Place>,
  first: Layer,  // It has the first letter that's listed at each spot.
  last: Layer,   // It has the last of the rest.
}

// Returns none if every letter has its spot to itself.
pub fn Layers.of(page: Page, stacks: Stacks) -> Layers? {
  letters = Letters(page)
  first = letters.layer(page, stacks, letters.places)
  if first.others.is_empty() { return none }

  // A word in one box may be listed among its letters, so the first layer's letters go last.
  backward = letters.places.reversed().sorted_by(place => not first.others.has(place))
  last = letters.layer(page, stacks, backward)
  Layers { letters: letters.places, first, last }
}

// The letters that have their spot to themselves, and so are in both layers.
pub fn Layers.alone(self) -> Set<Place> {
  Set.of(@letters.filter(place => not @first.others.has(place) and not @last.others.has(place)))
}

// Adds the characters that aren't letters, apart from those that carry on from one that's read.
// Otherwise an occurrence on two lines would take the other layer's spaces from a whole line.
pub fn Layers.with_blanks(self, page: Page, take omitted: Set<Place>) -> Set<Place> {
  letters = Set.of(@letters)
  var last_read: Place? = none
  for place in page.places() {
    is_read = if letters.has(place) {
      not omitted.has(place)
    } else {
      last_read is some(last)
        and (Place { ..last, index: last.index + 1 } == place
          or shape_at(page, last).leads_into(shape_at(page, place)))
    }

    if is_read { last_read = place } else { omitted.add(place) }
  }

  omitted
}
