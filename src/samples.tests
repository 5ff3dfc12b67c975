// Short ways to build the parts of a page, for the other tests.
import ./page { Coordinate, Rect }

pub fn rect(left: Coordinate, top: Coordinate, right: Coordinate, bottom: Coordinate) -> Rect {
  Rect { left, top, right, bottom }
}
