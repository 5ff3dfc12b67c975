import math
import ./page { Points }
import ./samples { rect }

fn upright(box: Rect) -> Shape { Shape(Frame {}, box) }

test "a frame turns clockwise about its origin" {
  turned = Shape(Frame { x: 100, y: 50, angle: each(Angle(90), -270) }, rect(0, 0, 30, 10))
  expect turned.bounds == upright(rect(90, 50, 100, 80)).bounds
}

// The proofs take an angle's direction as given.
test "every angle in a quarter turn has a direction, to nine places" {
  for units in 0..=Degrees(90).units {
    Direction { cos, sin } = direction(Degrees.units(units))
    radians = F64(units) * math.pi / 1_800_000.0
    expect (F64(cos) - radians.cos() * 1e9).abs() < 0.501
      and (F64(sin) - radians.sin() * 1e9).abs() < 0.501
  }
}

test "a box's corners are where trigonometry puts them" (frame: Frame, box: Rect) {
  radians = F64(frame.angle).to_radians()
  expected = [
    (box.left, box.top),
    (box.right, box.top),
    (box.right, box.bottom),
    (box.left, box.bottom),
  ]
  for index, (x, y) in Shape(frame, box).outline.positions() {
    across = F64(expected[index].0.units)
    down = F64(expected[index].1.units)

    // These are in units, so the farthest box is within 0.0002 points.
    expect (F64(frame.x.units) + across * radians.cos() - down * radians.sin() - x).abs() < 2.0
    expect (F64(frame.y.units) + across * radians.sin() + down * radians.cos() - y).abs() < 2.0
  }
}

test "shapes that share only an edge or a corner touch, but don't overlap" {
  frame = Frame { x: 7, y: 9, angle: each(Angle(0), 0.0001, 33.3, 180, -100) }
  square = Shape(frame, rect(0, 0, 10, 10))
  other = Shape(frame, each(rect(10, 2, 20, 8), rect(10, 10, 20, 20)))
  expect square.touches(other) and square.overlap(other) is none
  expect not square.touches(Shape(frame, rect(10.0001, 0, 20, 10)))
  expect square.overlap(Shape(frame, rect(9.9999, 0, 20, 10))) is not none
}

test "a slanted shape doesn't touch what's only within its bounds" {
  slanted = Shape(Frame { angle: 45 }, rect(0, -1, 100, 1))
  beside = upright(rect(40, 0, 50, 10))
  expect slanted.is_near(beside)
  expect not slanted.touches(beside) and not beside.touches(slanted)
  expect slanted.touches(upright(rect(40, 40, 50, 50)))
}

test "any two shapes compare the same both ways" (a: (Frame, Rect), b: (Frame, Rect)) {
  first = Shape(a.0, a.1)
  second = Shape(b.0, b.1)
  expect first.touches(second) == second.touches(first)
  expect (first.overlap(second) is none) == (second.overlap(first) is none)
  expect first.touches(second) or first.overlap(second) is none
}

test "centers compare the same both ways, however far apart" (a: (Frame, Rect), b: (Frame, Rect)) {
  first = Shape(a.0, a.1)
  second = Shape(b.0, b.1)
  expect first.is_centered_on(first)
  expect first.is_centered_on(second) == second.is_centered_on(first)
}

test "a box leads into one that starts within a tenth of the smaller height, at any angle" (
  frame: Frame,
) {
  first = Shape(frame, rect(0, 0, 6, 10))
  for (x, y, is_close) in [
    (0, 0, true),
    (10_000, 0, true),
    (10_001, 0, false),
    (-10_000, 0, true),
    (-10_001, 0, false),
    (6000, -8000, true),
    (6000, -8001, false),
  ] {
    (right, down) = (Points.units(x), Points.units(y))
    next = Shape(frame, rect(6 + right, down - 10, 20, down + 20))
    expect first.leads_into(next) == is_close and not next.leads_into(first)
  }
}

test "a box leads into one in another frame, by where they are on the page" {
  first = Shape(Frame { x: 300, y: 100, angle: 90 }, rect(6, 0, 12, 10))
  expect first.leads_into(Shape(Frame { x: 300, y: 112, angle: 90 }, rect(0, 0, 6, 10)))
  expect first.leads_into(upright(rect(295, 107, 301, 117)))
  expect not first.leads_into(Shape(Frame { x: 286, y: 100, angle: 90 }, rect(12, 0, 18, 10)))
}
