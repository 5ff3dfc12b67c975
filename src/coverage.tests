import ./page { Angle, Coordinate, Frame, Opacity, Points, Rect }
import ./samples { rect }

const letter = rect(0, 0, 10, 10)

fn cover_in(frame: Frame, boxes: [Rect], opacity: Opacity = 1) -> Cover {
  cover_of(Shape(frame, letter), boxes.map(box => Patch(Blackout { frame, box, opacity })))
}

// In square points.
fn area_showing(cover: Cover) -> F64 {
  :partly(pieces) = cover else panic("it should be partly covered")
  pieces.sum(piece => piece.area()) / 1e8
}

fn each_frame() -> Frame {
  Frame { x: 72, y: 300, angle: each(Angle(0), 0.7, 45, 90, -123.4567) }
}

test "blackouts that meet exactly cover together, and the thinnest seam shows" {
  frame = each_frame()
  expect cover_in(frame, [letter]) is :covered
  expect cover_in(frame, [rect(0, 0, 4.1, 10), rect(4.1, 0, 10, 10)]) is :covered
  seam = cover_in(frame, [rect(0, 0, 4.1, 10), rect(4.1001, 0, 10, 10)])
  expect (area_showing(seam) - 0.001).abs() < 1e-9
}

test "a pinhole between four blackouts shows" {
  wheel = [rect(0, 0, 6, 5), rect(6, 0, 10, 6), rect(5, 6, 10, 10), rect(0, 5, 5, 10)]
  expect (area_showing(cover_in(each_frame(), wheel)) - 1.0).abs() < 1e-6
}

test "drawing over the same half twice doesn't cover the whole" {
  half = rect(0, 0, 5, 10)
  expect area_showing(cover_in(Frame {}, [half, half])) == 50.0
}

test "a blackout that isn't opaque hides nothing, however many there are" {
  expect cover_in(Frame {}, [letter; 3], each(Opacity(0.0001), 0.5, 0.9999)) is :see_through
  expect cover_in(Frame {}, [letter], 0) is :bare
}

test "a blackout that only meets the edge leaves a character bare" {
  expect cover_in(each_frame(), [rect(10, 0, 20, 10)], each(Opacity(1), 0.5)) is :bare
  expect cover_in(Frame {}, []) is :bare
}

test "an upright blackout misses the corners of a slanted character" {
  diamond = Shape(Frame { angle: 45 }, rect(-5, -5, 5, 5))
  octagon = cover_of(diamond, [Patch(Blackout { box: rect(-5, -5, 5, 5) })])
  expect (area_showing(octagon) - (300.0 - 200.0 * F64(2).sqrt())).abs() < 1e-6
  expect cover_of(diamond, [Patch(Blackout { box: rect(-7.08, -7.08, 7.08, 7.08) })]) is :covered
}

test "the largest boxes in the farthest frames don't overflow" {
  far = each(Coordinate(100_000), -100_000)
  whole = rect(-100_000, -100_000, 100_000, 100_000)
  character = Shape(Frame { x: far, y: far, angle: each(Angle(45), 135, 0.0001) }, whole)
  blackout = Blackout {
    frame: Frame { x: far, y: 90_000, angle: each(Angle(0), 44.9999) },
    box: whole,
  }

  expect cover_of(character, [Patch(blackout)]) is not :covered
}

type Line = Int where -1 <= it <= 11

data Drawn { left: Line, top: Line, right: Line, bottom: Line, is_opaque: Bool }
  where left < right and top < bottom

test "the area that shows matches a count of squares" (drawn: List<Drawn>, frame: Frame) {
  var squares = 0
  for x in 0..10 {
    for y in 0..10 {
      if not drawn.any(d => d.is_opaque and d.left <= x < d.right and d.top <= y < d.bottom) {
        squares += 1
      }
    }
  }

  patches = drawn.map(d => Patch(Blackout {
    frame,
    box: rect(Points(d.left), Points(d.top), Points(d.right), Points(d.bottom)),
    opacity: if d.is_opaque { 1 } else { 0.5 },
  }))

  cover = cover_of(Shape(frame, letter), patches)
  match squares {
    0 => expect cover is :covered
    100 => expect cover is :bare | :see_through
    else => expect (area_showing(cover) - F64(squares)).abs() < 1e-5
  }
}
