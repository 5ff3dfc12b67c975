// A page may print a character twice in one spot, for a bold look or as a scan's text layer. If
// only one of the two were withheld, the other would be released, and quoted as innocent.
import ./page { Page, Place }
import ./region { Region }
import ./shape { Shape }

fn shape_at(page: Page, place: Place) -> Shape? {
  content = try page.blocks.get(place.block)
  character = try content.characters.get(place.index)
  Shape(content.frame, character.box)
}

// The area that the shapes share, if that's more than half of each.
fn common_spot(a: Shape, b: Shape) -> Region? {
  both = try a.overlap(b)
  if both.area() * 2.0 > max(a.outline.area(), b.outline.area()) { both } else { none }
}

pub spec fn is_copy(page: Page, original: Place, other: Place) -> Bool {
  opaque

  page.has(original)
    and page.has(other)
    and page.text_at(original) == page.text_at(other)
    and shape_at(page, original) is some(a)
    and shape_at(page, other) is some(b)
    and common_spot(a, b) is not none
}

pub spec fn has_its_copies(page: Page, places: Set<Place>) -> Bool {
  every original in places {
    every other: Place {
      if is_copy(page, original, other) { places.has(other) }
    }
  }
}

data Printing { place: Place, shape: Shape }

fn Printing.new(page: Page, place: Place) -> Printing {
  Printing { place, shape: shape_at(page, place) else panic("the place is on the page") }
}

data Lookalikes { by_text: Map<Text, List<Printing>> }

spec fn Lookalikes.are_on(self, page: Page) -> Bool {
  every text, printings in @by_text {
    every printing in printings {
      page.has(printing.place)
        and page.text_at(printing.place) == text
        and shape_at(page, printing.place) is some(shape)
        and identical(printing.shape, shape)
    }
  }
}

spec fn Lookalikes.include_if_alike(self, page: Page, place: Place) -> Bool {
  if @by_text.get(page.text_at(place)) is some(printings) {
    any printing in printings { printing.place == place }
  }
}

spec fn Lookalikes.are_for(self, page: Page, named: Set<Place>) -> Bool {
  opaque

  @are_on(page) and every place: Place {
    if page.has(place) and not named.has(place) { @include_if_alike(page, place) }
  }
}

// The characters that aren't named, but have the text of one that is.
fn Lookalikes.new(page: Page, named: Set<Place>) -> Lookalikes {
  claim result.are_for(page, named)
  claim every place in named { page.has(place) }

  var by_text = Map<Text, List<Printing>>()
  for place in named { by_text[page.text_at(place)] = [] }
  places = page.places()
  for at, place in places {
    invariant Lookalikes { by_text }.are_on(page)
    invariant every done in places[..at] {
      named.has(done) or Lookalikes { by_text }.include_if_alike(page, done)
    }

    if named.has(place) { continue }
    edit printings = by_text.get(page.text_at(place)) else continue
    printings.push(Printing(page, place))
  }

  Lookalikes { by_text }
}

// The copies of a character that aren't withheld yet.
fn Lookalikes.new_copies(self, page: Page, original: Place, withheld: Set<Place>) -> List<Place> {
  proved require @are_for(page, withheld) and page.has(original)
  claim every other in result { is_copy(page, original, other) }
  claim every other: Place {
    if is_copy(page, original, other) { withheld.has(other) or result.has(other) }
  }

  shape = Printing(page, original).shape
  var found = List<Place>()
  printings = @by_text[page.text_at(original)]
  for at, other in printings {
    invariant every done in printings[..at] {
      if is_copy(page, original, done.place) { withheld.has(done.place) or found.has(done.place) }
    }

    // Most are far away, and that's quicker to see than whether they're withheld.
    if shape.is_near(other.shape) and withheld.has(other.place) { continue }

    is_same = common_spot(shape, other.shape) is not none
    prove is_same == is_copy(page, original, other.place)
    if is_same { found.push(other.place) }
  }

  found
}

// Adds the copies of the named characters, and their copies in turn. A third printing may be close
// enough only to the second.
pub fn with_copies(page: Page, named: Set<Place>) -> Set<Place> {
  claim result.has_all(named) and has_its_copies(page, result)

  // Nothing else is added.
  claim every enough: Set<Place> {
    if enough.has_all(named) and has_its_copies(page, enough) { enough.has_all(result) }
  }

  lookalikes = Lookalikes(page, named)
  var withheld = named, pending = named.keys()
  while pending.pop() is some(original) {
    invariant lookalikes.are_for(page, withheld)
    invariant withheld.has_all(named)
      and every place in pending { withheld.has(place) and page.has(place) }

    // Each withheld character is still to be looked at, or has had its copies withheld.
    invariant every place in withheld {
      pending.has(place) or every other: Place {
        if is_copy(page, place, other) { withheld.has(other) }
      }
    }

    invariant every enough: Set<Place> {
      if enough.has_all(named) and has_its_copies(page, enough) {
        every place in withheld { enough.has(place) }
      }
    }

    unseen = lookalikes.new_copies(page, original, withheld)
    prove withheld.has(original)
    prove every enough: Set<Place> {
      if enough.has(original) and has_its_copies(page, enough) {
        every other in unseen { enough.has(other) }
      }
    }

    withheld.extend(unseen)
    pending.extend(unseen)
  }

  withheld
}

// The characters that are copies of earlier ones, each with one that it's a copy of.
pub fn repeats(page: Page) -> Map<Place, Place> {
  var found = Map<Place, Place>()
  for _, places in page.places().group_by(place => page.text_at(place)) {
    // Going down the page, each printing is only compared with those that are level with it.
    var printings = places.map(place => Printing(page, place))
    printings.sort_by_int(printing => printing.shape.top())
    for at, upper in printings {
      for lower in printings[at + 1..] {
        if lower.shape.top() > upper.shape.bottom() { break }
        if not upper.shape.is_near(lower.shape) { continue }

        (earlier, later) = if upper.place.is_before(lower.place) {
          (upper.place, lower.place)
        } else {
          (lower.place, upper.place)
        }

        if not found.has(later) and common_spot(upper.shape, lower.shape) is not none {
          found[later] = earlier
        }
      }
    }
  }

  found
}
