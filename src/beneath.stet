// A scan's second text layer may have other case, misread letters, or a whole word in one box. So
// it's found by where it lies, and not by what it says.
import random
import ./coverage { remainder }
import ./nearby { Index }
import ./page { Page, Place }
import ./region { Region }
import ./shape { Shape, shape_at, shape_if_any }

// Areas in a turned frame are rounded, which mustn't make just half seem like more.
const half = 0.4999999999

// A piece of a character, and the places whose shapes are still to be cut out of it.
data Piece { region: Region, over: List<Place> }

fn may_overlap(region: Region, shape: Shape) -> Bool {
  not shape.outline.sides.any(side => region.is_outside(side))
}

// True if more than half of the character is within the shapes at these places, together.
fn is_mostly_within(character: Shape, over: [Place], shapes: Map<Place, Shape>) -> Bool {
  claim if result { not over.is_empty() }

  if over.is_empty() { return false }

  // A watermark may lie across thousands of characters. Cutting them out in a mixed order shares
  // the rest evenly among the pieces, as in a quicksort.
  var mixed = copy over, rng = random.new(0)
  rng.shuffle(edit mixed)

  limit = character.outline.area() * half
  var outside = 0.0, pending: List<Piece> = [Piece { region: character.outline, over: mixed }]
  while outside < limit {
    var piece = pending.pop() else return true
    place = piece.over.pop() else {
      outside += piece.region.area()
      continue
    }

    if remainder(piece.region, shapes[place]) is some(parts) {
      for region in parts {
        rest = piece.over.filter(other => may_overlap(region, shapes[other]))
        pending.push(Piece { region, over: rest })
      }
    } else {
      pending.push(piece)
    }
  }

  false
}

spec fn is_low_enough(page: Page, over: Place, place: Place) -> Bool {
  shape_if_any(page, over) is some(upper)
    and shape_if_any(page, place) is some(lower)
    and upper.height() <= 2 * lower.height()
}

fn shapes_at(page: Page, places: Set<Place>) -> Map<Place, Shape> {
  claim every place in places { result.has(place) }
  claim every place, shape in result { identical(shape_if_any(page, place), shape) }

  var shapes = Map<Place, Shape>()
  for place in places { shapes[place] = shape_at(page, place) }
  shapes
}

// The other characters that have more than half of their box within the listed ones' boxes.
pub fn beneath(page: Page, index: Index, listed: Set<Place>) -> Set<Place> {
  // Withholding a watermark spares the text that's under half as high.
  claim every place in result {
    any over in listed { is_low_enough(page, over, place) }
  }

  shapes = shapes_at(page, listed)
  listed_index = Index(index.entries.filter(entry => listed.has(entry.place)))
  var found = Set<Place>()
  for entry in index.entries {
    if listed.has(entry.place) { continue }

    near = listed_index.near(entry.bounds)
    if near.is_empty() { continue }

    character = shape_at(page, entry.place)
    over = near.filter(place => shapes[place].height() <= 2 * character.height())
    if is_mostly_within(character, over, shapes) {
      prove listed.has(over[0]) and is_low_enough(page, over[0], entry.place)
      found.add(entry.place)
    }
  }

  found
}
