// Convex regions of the page, in exact arithmetic. A region is kept as the lines that bound it and
// not as its corners, so cutting it any number of times rounds nothing.

part proofs/region

// Lengths here are in ten-thousandths of a point. This is the point (x / scale, y / scale), so a
// claim about every Point also covers those between the units.
pub spec data Point { x: Int, y: Int, scale: Int } where scale > 0

pub type Component = Int where -1_000_000_000 <= it <= 1_000_000_000
pub type Offset = Int where -4_000_000_000_000_000_000 <= it <= 4_000_000_000_000_000_000

// One side of a line: the points where a * x + b * y + offset isn't negative.
pub data Side { a: Component, b: Component, offset: Offset } where a != 0 or b != 0

// Positive on the inside, and zero on the line.
pub spec fn Side.depth(self, point: Point) -> Int {
  @a * point.x + @b * point.y + @offset * point.scale
}

// A point on a line belongs to just one of its two sides, so that a cut loses no point.
pub spec fn Side.owns(self, point: Point) -> Bool {
  @depth(point) > 0 or (@depth(point) == 0 and (@a > 0 or (@a == 0 and @b > 0)))
}

pub fn Side.opposite(self) -> Side {
  claim every point: Point { result.owns(point) != @owns(point) }

  Side { a: -@a, b: -@b, offset: -@offset }
}

// Positive if the second side faces less than half a turn clockwise from the first.
pub fn turn(first: Side, second: Side) -> Int { first.a * second.b - first.b * second.a }

// Where one side of a region meets the next.
pub data Corner { first: Side, second: Side }

// The corner's depth in `side`, multiplied by the turn at the corner.
pub fn Corner.scaled_depth(self, side: Side) -> i128 {
  i128(turn(@second, side)) * @first.offset
    + i128(turn(side, @first)) * @second.offset
    + i128(turn(@first, @second)) * side.offset
}

// True if nothing within the corner's two sides is deeper in `side` than the corner itself.
pub fn Corner.is_deepest_in(self, side: Side) -> Bool {
  turn(@first, @second) > 0 and turn(@second, side) >= 0 and turn(side, @first) >= 0
}

// True if no area within the corner's two sides is also in `side`.
fn Corner.excludes(self, side: Side) -> Bool {
  claim if result {
    every point: Point {
      not (@first.owns(point) and @second.owns(point) and side.owns(point))
    }
  }

  is_excluded = @is_deepest_in(side) and @scaled_depth(side) <= 0
  prove every point: Point {
    if is_excluded {
      not (@first.owns(point) and @second.owns(point) and side.owns(point))
    }
  } by {
    none_owns_all(self, side, point)
  }

  is_excluded
}

// For measuring only. Whether something is covered or touched never depends on a float.
pub fn Corner.position(self) -> (F64, F64) {
  x = i128(@first.b) * @second.offset - i128(@second.b) * @first.offset
  y = i128(@second.a) * @first.offset - i128(@first.a) * @second.offset
  scale = turn(@first, @second)
  (quotient(x, scale), quotient(y, scale))
}

// The whole part is divided first, so that a corner that's on a whole unit comes out exactly.
fn quotient(dividend: i128, divisor: Int) -> F64 {
  F64(dividend.floor_div(divisor)) + F64(dividend.floor_mod(divisor)) / F64(divisor)
}

// A convex polygon that has some area. Its sides are in clockwise order.
pub data Region { sides: List<Side> }

pub spec fn Region.owns(self, point: Point) -> Bool {
  every side in @sides { side.owns(point) }
}

// The point is in the region or on its edge.
pub spec fn Region.has(self, point: Point) -> Bool {
  every side in @sides { side.depth(point) >= 0 }
}

// The corner at the end of a side.
pub fn Region.corner(self, index: Size) -> Corner {
  require index < @sides.size

  Corner {
    first: @sides[index],
    second: @sides[if index + 1 < @sides.size { index + 1 } else { 0 }],
  }
}

// The part of the region that's in `cut`, or none if that has no area.
pub fn Region.within(self, cut: Side) -> Region? {
  claim every point: Point {
    if @owns(point) and cut.owns(point) { result is some(part) and part.owns(point) }
  }

  var sides = List<Side>()
  for index, side in @sides {
    end = @corner(index)
    if end.excludes(cut) { return none }

    start = @corner(if index > 0 { index - 1 } else { @sides.size - 1 })
    starts_inside = start.scaled_depth(cut) > 0
    ends_inside = end.scaled_depth(cut) > 0
    if starts_inside or ends_inside { sides.push(side) }
    if starts_inside and not ends_inside { sides.push(cut) }
  }

  Region { sides }
}

fn Region.deepest_corner(self, side: Side) -> Corner {
  claim result.is_deepest_in(side)
  claim every point: Point {
    if @has(point) {
      turn(result.first, result.second) * side.depth(point)
        <= result.scaled_depth(side) * point.scale
    }
  }

  for index in 0..@sides.size {
    corner = @corner(index)
    if corner.is_deepest_in(side) {
      prove every point: Point {
        if @has(point) {
          turn(corner.first, corner.second) * side.depth(point)
            <= corner.scaled_depth(side) * point.scale
        }
      } by {
        none_is_deeper(corner, side, point)
      }

      return corner
    }
  }

  panic("a polygon has a farthest corner in every direction")
}

// True if even the region's edge is outside `side`.
pub fn Region.is_clear_of(self, side: Side) -> Bool {
  claim every point: Point {
    if result and @has(point) { side.depth(point) < 0 }
  }

  @deepest_corner(side).scaled_depth(side) < 0
}

// True if `side` has none of the region's area, though it may have some of its edge.
pub fn Region.is_outside(self, side: Side) -> Bool { @deepest_corner(side).scaled_depth(side) <= 0 }

// A whole number just above the most that a * x + b * y comes to in the region.
pub fn Region.reach(self, a: Component, b: Component) -> Int {
  require a != 0 or b != 0
  claim every point: Point {
    if @has(point) { a * point.x + b * point.y <= result * point.scale }
  }

  side = Side { a, b, offset: 0 }
  corner = @deepest_corner(side)
  scale = turn(corner.first, corner.second)
  scaled = corner.scaled_depth(side)
  limit = Int(scaled.floor_div(scale)) + 1
  prove every point: Point {
    if @has(point) { side.depth(point) <= limit * point.scale }
  } by {
    divide_both_sides(scale, side.depth(point), scaled, limit, point.scale)
  }

  limit
}

pub fn Region.positions(self) -> List<(F64, F64)> {
  List.filled_by(@sides.size, index => @corner(index).position())
}

pub fn Region.area(self) -> F64 {
  corners = @positions()
  (x, y) = corners[0]
  var doubled = 0.0
  for index in 2..corners.size {
    (from_x, from_y) = corners[index - 1]
    (to_x, to_y) = corners[index]
    doubled += (from_x - x) * (to_y - y) - (to_x - x) * (from_y - y)
  }

  doubled / 2.0
}
