// A page may print a character twice in one spot, for a bold look or as a scan's text layer. If
// only one of the two were withheld, the other would be released, and quoted as innocent.
import graph { UnionFind }
import ./nearby { Entry, Index }
import ./page { Page, Place }
import ./region { Region }
import ./repeats { Repeats }
import ./shape { Shape, shape_at, shape_if_any }

// The area that the shapes share, if that's more than half of each, or their centers are close. A
// narrow letter is shifted as far as a wide one, which may be most of its width.
fn common_spot(a: Shape, b: Shape) -> Region? {
  claim if result is not none { a.bounds.meets(b.bounds) }

  both = try a.overlap(b)
  is_most = both.area() * 2.0 > max(a.outline.area(), b.outline.area())
  if is_most or a.is_centered_on(b) { both } else { none }
}

pub spec fn is_copy(page: Page, original: Place, other: Place) -> Bool {
  opaque

  page.has(original)
    and page.has(other)
    and page.text_at(original) == page.text_at(other)
    and shape_if_any(page, original) is some(a)
    and shape_if_any(page, other) is some(b)
    and common_spot(a, b) is not none
}

pub spec fn has_its_copies(page: Page, places: Set<Place>) -> Bool {
  every original in places {
    every other: Place {
      if is_copy(page, original, other) { places.has(other) }
    }
  }
}

pub spec fn is_index_of(index: Index, page: Page) -> Bool {
  opaque

  every place: Place {
    if shape_if_any(page, place) is some(shape) {
      index.entries.has(Entry { place, bounds: shape.bounds })
    }
  }
}

pub fn index_of(page: Page) -> Index {
  claim is_index_of(result, page)

  Index(page.places().map(place => Entry { place, bounds: shape_at(page, place).bounds }))
}

// The copies of a character that aren't withheld yet.
fn new_copies(page: Page, index: Index, original: Place, withheld: Set<Place>) -> List<Place> {
  proved require is_index_of(index, page)
  claim every other in result { is_copy(page, original, other) }
  claim every other: Place {
    if is_copy(page, original, other) { withheld.has(other) or result.has(other) }
  }

  shape = shape_at(page, original)
  var found = List<Place>()
  near = index.near(shape.bounds)
  prove every other: Place {
    if is_copy(page, original, other) { near.has(other) }
  }

  for at, other in near {
    invariant every done in near[..at] {
      if is_copy(page, original, done) { withheld.has(done) or found.has(done) }
    }

    if withheld.has(other) or page.text_at(other) != page.text_at(original) { continue }

    is_same = common_spot(shape, shape_at(page, other)) is not none
    prove is_same == is_copy(page, original, other)
    if is_same { found.push(other) }
  }

  found
}

// Adds the copies of the named characters, and their copies in turn. A third printing may be close
// enough only to the second.
pub fn with_copies(page: Page, index: Index, named: Set<Place>) -> Set<Place> {
  proved require is_index_of(index, page)
  claim result.has_all(named) and has_its_copies(page, result)

  // Nothing else is added.
  claim every enough: Set<Place> {
    if enough.has_all(named) and has_its_copies(page, enough) { enough.has_all(result) }
  }

  var withheld = named, pending = named.keys()
  while pending.pop() is some(original) {
    invariant withheld.has_all(named) and every place in pending { withheld.has(place) }

    // Each withheld character is still to be looked at, or has had its copies withheld.
    invariant every place in withheld {
      pending.has(place) or every other: Place {
        if is_copy(page, place, other) { withheld.has(other) }
      }
    }

    invariant every enough: Set<Place> {
      if enough.has_all(named) and has_its_copies(page, enough) {
        every place in withheld { enough.has(place) }
      }
    }

    unseen = new_copies(page, index, original, withheld)
    prove withheld.has(original)
    prove every enough: Set<Place> {
      if enough.has(original) and has_its_copies(page, enough) {
        every other in unseen { enough.has(other) }
      }
    }

    withheld.extend(unseen)
    pending.extend(unseen)
  }

  withheld
}

// A character with its copies, their copies, and so on. It's known by the one that's listed first.
pub data Stack { first: Place }

pub type Stacks {
  // The characters that are copies of earlier ones. Each one's original is such an earlier one.
  pub readonly later_copies: Repeats,
  // All but the first of each stack, which is their original.
  pub readonly all_but_first: Repeats,
}

pub fn Stacks.new(page: Page) -> Stacks {
  var later_copies = Repeats(), all_but_first = Repeats()
  for _, places in page.places().group_by(place => page.text_at(place)) {
    // Going down the page, each printing is only compared with those that are level with it.
    var shapes = List.filled_by(places.size, at => (at, shape_at(page, places[at])))
    shapes.sort_by_int(((_, shape)) => shape.bounds.top)

    var joined = UnionFind()
    for rank, (one, upper) in shapes {
      for (other, lower) in shapes[rank + 1..] {
        if lower.bounds.top > upper.bounds.bottom { break }
        if not upper.is_near(lower) { continue }

        (earlier, later) = (places[min(one, other)], places[max(one, other)])
        if joined.find(one) == joined.find(other) and later_copies.has(later) { continue }

        if common_spot(upper, lower) is not none {
          _ = joined.union(one, other)
          later_copies.add(later, earlier)
        }
      }
    }

    for at, place in places {
      first = joined.find(at)
      if first != at { all_but_first.add(place, places[first]) }
    }
  }

  Stacks { later_copies, all_but_first }
}

pub fn Stacks.at(self, place: Place) -> Stack { Stack { first: @all_but_first.original_of(place) } }

// The characters that have an earlier one of their stack in the same block. `places` is the page's.
pub fn Stacks.repeats_in_block(self, places: [Place]) -> Repeats {
  var found = Repeats(), latest = Map<Stack, Place>()
  for place in places {
    stack = @at(place)
    if stack.first == place { continue }

    previous = latest.get(stack) else stack.first
    if previous.block == place.block { found.add(place, previous) }
    latest[stack] = place
  }

  found
}
