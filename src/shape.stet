// Rectangles as they lie on the page, at any angle.
import ./page { Angle, Coordinate, Degrees, Frame, Page, Place, Rect }
import ./region { Component, Point, Region, Side }

// The length of a Direction.
const one = 1_000_000_000

data Direction { cos: Component, sin: Component }

// A sine or a cosine is from -1 to 1, so nothing is really clamped. But the claims are stated in
// terms of `direction`, and they can only be passed along if it plainly can't panic.
fn component(value: F64) -> Component { (value * F64(one)).round().to_int_clamped(-one, one) }

// This is the only place where the geometry rounds. Whole quarter turns are taken out first, so
// that they're exact, and two frames that are a quarter turn apart have parallel edges.
fn direction(angle: Angle) -> Direction {
  claim never panics

  quarter = Degrees(90).units
  radians = F64(Degrees.units(angle.units.floor_mod(quarter))).to_radians()
  cos = component(radians.cos())
  sin = component(radians.sin())
  match angle.units.floor_div(quarter).floor_mod(4) {
    0 => Direction { cos, sin }
    1 => Direction { cos: -sin, sin: cos }
    2 => Direction { cos: -cos, sin: -sin }
    else => Direction { cos: sin, sin: -cos }
  }
}

// A point's x in a frame, multiplied by `one` and by the point's scale.
spec fn across(frame: Frame, point: Point) -> Int {
  direction(frame.angle).cos * (point.x - frame.x.units * point.scale)
    + direction(frame.angle).sin * (point.y - frame.y.units * point.scale)
}

// The same for its y.
spec fn down(frame: Frame, point: Point) -> Int {
  direction(frame.angle).cos * (point.y - frame.y.units * point.scale)
    - direction(frame.angle).sin * (point.x - frame.x.units * point.scale)
}

// The point is in the box or on its edge.
pub spec fn is_on(frame: Frame, box: Rect, point: Point) -> Bool {
  box.left.units * one * point.scale <= across(frame, point) <= box.right.units * one * point.scale
    and box.top.units * one * point.scale
      <= down(frame, point)
      <= box.bottom.units * one * point.scale
}

// The point is in the box, and not on its edge.
pub spec fn is_inside(frame: Frame, box: Rect, point: Point) -> Bool {
  box.left.units * one * point.scale < across(frame, point) < box.right.units * one * point.scale
    and box.top.units * one * point.scale
      < down(frame, point)
      < box.bottom.units * one * point.scale
}

fn outline(frame: Frame, box: Rect) -> Region {
  claim every point: Point { is_on(frame, box, point) == result.has(point) }
  claim every point: Point {
    if is_inside(frame, box, point) { result.owns(point) }
  }

  Direction { cos, sin } = direction(frame.angle)
  origin_across = cos * frame.x.units + sin * frame.y.units
  origin_down = cos * frame.y.units - sin * frame.x.units
  Region {
    sides: [
      Side { a: cos, b: sin, offset: -origin_across - box.left.units * one },
      Side { a: -sin, b: cos, offset: -origin_down - box.top.units * one },
      Side { a: -cos, b: -sin, offset: origin_across + box.right.units * one },
      Side { a: sin, b: -cos, offset: origin_down + box.bottom.units * one },
    ],
  }
}

// An upright box around a shape, in whole units. Comparing these is far quicker than comparing
// outlines, and rules out most pairs.
pub data Bounds { left: Int, top: Int, right: Int, bottom: Int }

spec fn Bounds.has(self, point: Point) -> Bool {
  @left * point.scale <= point.x <= @right * point.scale
    and @top * point.scale <= point.y <= @bottom * point.scale
}

pub fn Bounds.meets(self, other: Bounds) -> Bool {
  @left <= other.right and other.left <= @right and @top <= other.bottom and other.top <= @bottom
}

pub spec fn Bounds.is_within(self, outer: Bounds) -> Bool {
  outer.left <= @left and @right <= outer.right and outer.top <= @top and @bottom <= outer.bottom
}

pub fn Bounds.joined(self, other: Bounds) -> Bounds {
  Bounds {
    left: min(@left, other.left),
    top: min(@top, other.top),
    right: max(@right, other.right),
    bottom: max(@bottom, other.bottom),
  }
}

pub type Shape {
  pub readonly frame: Frame,
  pub readonly box: Rect,
  pub readonly outline: Region,
  pub readonly bounds: Bounds,
}
  claim every point: Point { is_on(@frame, @box, point) == @outline.has(point) }
  claim every point: Point {
    if is_inside(@frame, @box, point) { @outline.owns(point) }
  }
  claim every point: Point {
    if @outline.has(point) { @bounds.has(point) }
  }

pub fn Shape.new(frame: Frame, box: Rect) -> Shape {
  claim result.frame == frame and result.box == box

  edge = outline(frame, box)
  bounds = Bounds {
    left: -edge.reach(-1, 0),
    top: -edge.reach(0, -1),
    right: edge.reach(1, 0),
    bottom: edge.reach(0, 1),
  }

  Shape { frame, box, outline: edge, bounds }
}

// The shape of the character at this place, which has to be on the page.
pub fn shape_at(page: Page, place: Place) -> Shape {
  shape_if_any(page, place) else panic("the place is on the page")
}

// Claims use this one, since they're about every place.
pub fn shape_if_any(page: Page, place: Place) -> Shape? {
  content = try page.blocks.get(place.block)
  character = try content.characters.get(place.index)
  Shape(content.frame, character.box)
}

// The box's own height in units, however it's turned.
pub fn Shape.height(self) -> Int { @box.bottom.units - @box.top.units }

// A point on the page, multiplied by twice `one` so that it's whole.
type Spot = (i128, i128)

// The point that's halfway up the box, and halfway between these two x's of its frame.
fn Shape.midway(self, from: Coordinate, to: Coordinate) -> Spot {
  Direction { cos, sin } = direction(@frame.angle)
  x = i128(from.units + to.units)
  y = i128(@box.top.units + @box.bottom.units)
  (2 * one * @frame.x.units + cos * x - sin * y, 2 * one * @frame.y.units + sin * x + cos * y)
}

fn Shape.center(self) -> Spot { @midway(@box.left, @box.right) }

// Bounds that have the center.
pub fn Shape.around_center(self) -> Bounds {
  (x, y) = @center()
  (left, top) = (Int(x.floor_div(2 * one)), Int(y.floor_div(2 * one)))
  Bounds { left, top, right: left + 1, bottom: top + 1 }
}

// True if the other's center is inside this box, and not on its edge.
pub fn Shape.has_center_of(self, other: Shape) -> Bool {
  (x, y) = other.center()
  @outline.sides.all(side => side.a * x + side.b * y + i128(side.offset) * 2 * one > 0)
}

// Rounding may leave a direction a little longer than `one`. This is the square of its length.
fn Shape.stretch(self) -> Int {
  Direction { cos, sin } = direction(@frame.angle)
  cos * cos + sin * sin
}

// True if a spot on each shape is no farther from the other than a tenth of the smaller height. It
// allows for the stretch, so that a shift of just a tenth counts at every angle.
fn are_close(a: Shape, on_a: Spot, b: Shape, on_b: Spot) -> Bool {
  (dx, dy) = (on_a.0 - on_b.0, on_a.1 - on_b.1)
  height = i128(min(a.height(), b.height()))

  // Spots that are this far apart could overflow below.
  if max(dx.abs(), dy.abs()) > height * one / 4 { return false }

  25 * (dx * dx + dy * dy) <= height * height * max(one * one, max(a.stretch(), b.stretch()))
}

pub fn Shape.is_centered_on(self, other: Shape) -> Bool {
  are_close(self, @center(), other, other.center())
}

// True if the middle of this box's right edge is close to the middle of the next one's left edge.
pub fn Shape.leads_into(self, next: Shape) -> Bool {
  are_close(self, @midway(@box.right, @box.right), next, next.midway(next.box.left, next.box.left))
}

// False if the shapes are plainly apart.
pub fn Shape.is_near(self, other: Shape) -> Bool {
  claim every point: Point {
    if @outline.has(point) and other.outline.has(point) { result }
  }

  @bounds.meets(other.bounds)
}

// True if the shapes have any point in common, even if it's only on their edges.
pub fn Shape.touches(self, other: Shape) -> Bool {
  claim every point: Point {
    if is_on(@frame, @box, point) and is_on(other.frame, other.box, point) { result }
  }

  @is_near(other)
    and not other.outline.sides.any(side => @outline.is_clear_of(side))
    and not @outline.sides.any(side => other.outline.is_clear_of(side))
}

// The area that the shapes share, if they share any.
pub fn Shape.overlap(self, other: Shape) -> Region? {
  claim every point: Point {
    if is_inside(@frame, @box, point) and is_inside(other.frame, other.box, point) {
      result is not none
    }
  }

  if not @is_near(other) { return none }

  var shared_part = @outline
  for side in other.outline.sides {
    invariant every point: Point {
      if @outline.owns(point) and other.outline.owns(point) { shared_part.owns(point) }
    }

    shared_part = try shared_part.within(side)
  }

  shared_part
}
