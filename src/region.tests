// From (0, 0) to (10, 10).
const square = Region {
  sides: [
    Side { a: 1, b: 0, offset: 0 },
    Side { a: 0, b: 1, offset: 0 },
    Side { a: -1, b: 0, offset: 10 },
    Side { a: 0, b: -1, offset: 10 },
  ],
}

fn area_within(a: Component, b: Component, offset: Offset) -> F64? {
  square.within(Side { a, b, offset })?.area()
}

test "a cut keeps what's on one side of a line" {
  expect area_within(1, 0, 5) == 100.0
  expect area_within(1, 0, 0) == 100.0
  expect area_within(1, 0, -3) == 70.0
  expect area_within(1, 0, -10) is none
  expect area_within(1, 0, -11) is none
  expect area_within(1, 1, -10) == 50.0
  expect area_within(1, 1, -18) == 2.0
  expect area_within(1, 1, -20) is none
  expect area_within(-1, -1, 18) == 98.0
}

test "a cut may fall between two units" { expect area_within(-1024, 0, 1) == 10.0 / 1024.0 }

type Slope = Int where -3 <= it <= 3
type Near = Int where 0 <= it <= 10
data Line { a: Slope, b: Slope, x: Near, y: Near } where a != 0 or b != 0

test "cuts leave pieces that have area, and that add up to the whole" (lines: List<Line>) {
  var pieces: List<Region> = [square]
  for line in lines {
    side = Side { a: line.a, b: line.b, offset: -(line.a * line.x + line.b * line.y) }
    pieces = pieces.flat_map(piece => [side, side.opposite()].filter_map(cut => piece.within(cut)))
  }

  expect pieces.all(piece => piece.area() > 1e-9)
  expect (pieces.sum(piece => piece.area()) - 100.0).abs() < 1e-9
}
