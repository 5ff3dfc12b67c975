// The page description: what it holds, and how it's read and written as JSON.
import json { Json }

// Numbers are exact decimals, so two blackouts that are written as meeting really do meet. Their
// range keeps the geometry's products within 128 bits.
pub type Points = Decimal(4)
pub type Coordinate = Points where -100_000 <= it <= 100_000
pub type Degrees = Decimal(4)
pub type Angle = Degrees where -360 <= it <= 360
pub type Fraction = Decimal(4)
pub type Opacity = Fraction where 0 <= it <= 1

// A system of coordinates, whose origin is at (x, y) on the page. It's turned clockwise about that
// origin. On the page, x runs to the right and y runs down.
pub data Frame { x: Coordinate = 0, y: Coordinate = 0, angle: Angle = 0 }

// A rectangle that's upright in some frame.
pub data Rect { left: Coordinate, top: Coordinate, right: Coordinate, bottom: Coordinate }
  where left < right and top < bottom

// The text may be several code points, as it is for a ligature.
pub data Character { text: Text, box: Rect }
pub data Block { frame: Frame = Frame {}, characters: List<Character> }
pub data Blackout { frame: Frame = Frame {}, box: Rect, opacity: Opacity = 1 }

// Older cleaned pages list these, so they're still read. They aren't drawn, and hide nothing.
pub data Proposed { frame: Frame, box: Rect, touches_other_text: Bool }

// Blocks and characters are counted from 1, and both ends are included.
pub data Span { block: Int, first: Int, last: Int }
pub type Passage = text(Text) | span(Span)

// `withhold` has no default, so that a page can't be passed as clean because it was left out.
pub data Page {
  blocks: List<Block>,
  blackouts: List<Blackout>,
  withhold: List<Passage>,
  proposed: List<Proposed>? = none,
}

pub Page is Json { null_is_none = false }

// A block and a character in it, both counted from 0.
pub data Place { block: Size, index: Size }

pub spec fn Page.has(self, place: Place) -> Bool {
  place.block < @blocks.size and place.index < @blocks[place.block].characters.size
}

// The place of every character, in reading order.
pub fn Page.places(self) -> List<Place> {
  claim every place: Place { result.has(place) == @has(place) }
  claim every at in 1..result.size { result[at - 1].is_before(result[at]) }

  var places = List<Place>()
  for block, content in @blocks {
    for index in 0..content.characters.size {
      invariant every place: Place {
        places.has(place) == (@has(place) and place.is_before(Place { block, index }))
      }

      places.push(Place { block, index })
    }
  }

  places
}

pub fn Place.is_before(self, other: Place) -> Bool {
  @block < other.block or (@block == other.block and @index < other.index)
}

pub fn Page.text_at(self, place: Place) -> Str { @blocks[place.block].characters[place.index].text }

// The same for claims, and empty if there's no such character.
pub spec fn Page.bytes_at(self, place: Place) -> [u8] {
  if @has(place) { @blocks[place.block].characters[place.index].text.bytes } else { [] }
}

// A box is written as [left, top, right, bottom].
pub Rect is StandIn {
  is_lossless = true
  rejection = "must be [left, top, right, bottom], with left < right and top < bottom"

  fn stand_in(self) -> [Coordinate; 4] { [@left, @top, @right, @bottom] }

  fn from_stand_in(take edges: [Coordinate; 4]) -> Rect? {
    [left, top, right, bottom] = edges
    if left < right and top < bottom { Rect { left, top, right, bottom } } else { none }
  }
}

// Says where a description is wrong. It quotes no value from the input, since any may be private.
pub data Malformed { message: Text }

pub fn read(source: [u8]) -> Page {
  claim if succeeds { json.decode_strict<Page>(source) == result }

  json.decode_strict<Page>(source) catch e {
    path = e.logged_path()
    fail Malformed { message: if path.is_empty() { "{e.reason}" } else { "{path}: {e.reason}" } }
  }
}

pub fn Page.encode(self) -> Text {
  claim json.try_decode<Page>(result) == self

  json.encode(self)
}
