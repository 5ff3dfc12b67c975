part of region

// Any three sides, weighted by the turn between the other two, add up to a constant.
proof fn depths_add_up(corner: Corner, side: Side, point: Point) {
  claim turn(corner.second, side) * corner.first.depth(point)
      + turn(side, corner.first) * corner.second.depth(point)
      + turn(corner.first, corner.second) * side.depth(point)
    == corner.scaled_depth(side) * point.scale
}

// The same weights cancel the sides' directions.
proof fn directions_cancel(first: Side, second: Side, third: Side) {
  claim turn(second, third) * first.a
      + turn(third, first) * second.a
      + turn(first, second) * third.a
    == 0
  claim turn(second, third) * first.b
      + turn(third, first) * second.b
      + turn(first, second) * third.b
    == 0
}

spec fn leads_positive(depth: Int, a: Int, b: Int) -> Bool {
  depth > 0 or (depth == 0 and (a > 0 or (a == 0 and b > 0)))
}

proof fn weight_keeps_sign(weight: Int, depth: Int, a: Int, b: Int) {
  require weight >= 0, leads_positive(depth, a, b)
  claim if weight > 0 { leads_positive(weight * depth, weight * a, weight * b) }
  claim if weight == 0 { weight * depth == 0 and weight * a == 0 and weight * b == 0 }
}

proof fn none_owns_all(corner: Corner, side: Side, point: Point) {
  require corner.is_deepest_in(side), corner.scaled_depth(side) <= 0
  claim not (corner.first.owns(point) and corner.second.owns(point) and side.owns(point))

  first = corner.first
  second = corner.second
  if first.owns(point) and second.owns(point) and side.owns(point) {
    depths_add_up(corner, side, point)

    // On all three lines at once, ownership goes by direction, and the three can't all lead
    // positive.
    directions_cancel(first, second, side)
    weight_keeps_sign(turn(second, side), first.depth(point), first.a, first.b)
    weight_keeps_sign(turn(side, first), second.depth(point), second.a, second.b)
    weight_keeps_sign(turn(first, second), side.depth(point), side.a, side.b)
  }
}

proof fn none_is_deeper(corner: Corner, side: Side, point: Point) {
  require corner.is_deepest_in(side)
  require corner.first.depth(point) >= 0, corner.second.depth(point) >= 0
  claim turn(corner.first, corner.second) * side.depth(point)
    <= corner.scaled_depth(side) * point.scale

  depths_add_up(corner, side, point)
}

proof fn divide_both_sides(divisor: Int, depth: Int, scaled: Int, limit: Int, scale: Int) {
  require divisor > 0, scale > 0, divisor * depth <= scaled * scale, scaled <= limit * divisor
  claim depth <= limit * scale
}
