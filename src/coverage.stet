// Works out how much of a character the blackouts leave showing.
import ./page { Blackout, Opacity }
import ./region { Point, Region }
import ./shape { Shape, is_inside, is_on }

// A blackout as it lies on the page.
pub data Patch { shape: Shape, opacity: Opacity }

pub fn Patch.new(blackout: Blackout) -> Patch {
  Patch { shape: Shape(blackout.frame, blackout.box), opacity: blackout.opacity }
}

pub type Cover =
  | covered
  | partly(showing: List<Region>)  // These pieces don't overlap.
  | see_through                    // No opaque blackout is over it, but some other one is.
  | bare

// What's left of a piece outside a shape, or none if the shape takes nothing from it.
pub fn remainder(piece: Region, shape: Shape) -> List<Region>? {
  claim if result is some(parts) {
    every point: Point {
      if piece.owns(point) and not shape.outline.owns(point) {
        any part in parts { part.owns(point) }
      }
    }
  }

  claim every point: Point {
    if piece.owns(point) and shape.outline.owns(point) { result is not none }
  }

  // Most pieces are well away from the shape, and this finds that out without cutting them.
  if shape.outline.sides.any(side => piece.is_clear_of(side)) { return none }

  var parts = List<Region>(), rest = piece
  for index, side in shape.outline.sides {
    invariant every point: Point {
      if piece.owns(point) {
        (rest.owns(point) and every earlier in shape.outline.sides[..index] { earlier.owns(point) })
          or any part in parts { part.owns(point) }
      }
    }

    invariant every point: Point {
      if piece.owns(point) and shape.outline.owns(point) { rest.owns(point) }
    }

    if rest.within(side.opposite()) is some(outside) { parts.push(outside) }
    rest = try rest.within(side)
  }

  parts
}

// Cuts a shape out of the pieces. Returns true if that took anything from them.
fn cut_out(edit pieces: List<Region>, shape: Shape) -> Bool {
  claim every point: Point {
    if not shape.outline.owns(point) and any piece in old pieces { piece.owns(point) } {
      any piece in pieces { piece.owns(point) }
    }
  }

  claim if not result { pieces == old pieces }
  claim every point: Point {
    if shape.outline.owns(point) and any piece in old pieces { piece.owns(point) } { result }
  }

  before = replace(edit pieces, [])
  var is_cut = false
  for piece in before {
    if remainder(piece, shape) is some(parts) {
      pieces.append(parts)
      is_cut = true
    } else {
      pieces.push(piece)
    }
  }

  is_cut
}

pub spec fn is_hidden(point: Point, patches: [Patch]) -> Bool {
  any patch in patches {
    patch.opacity == 1 and is_on(patch.shape.frame, patch.shape.box, point)
  }
}

// Some point is inside both the character and the patch.
pub spec fn Patch.is_over(self, character: Shape) -> Bool {
  any point: Point {
    is_inside(character.frame, character.box, point) and is_inside(@shape.frame, @shape.box, point)
  }
}

pub fn cover_of(character: Shape, patches: [Patch]) -> Cover {
  // A character is covered only if every point in it is under some opaque blackout.
  claim if result is :covered {
    every point: Point {
      if is_inside(character.frame, character.box, point) { is_hidden(point, patches) }
    }
  }

  // Nothing that shows is left out of the pieces.
  claim if result is :partly(pieces) {
    every point: Point {
      if is_inside(character.frame, character.box, point) and not is_hidden(point, patches) {
        any piece in pieces { piece.owns(point) }
      }
    }
  }

  // A character isn't bare if anything that can be seen is over it, and isn't just seen through if
  // anything opaque is.
  claim every patch in patches {
    if patch.is_over(character) {
      (patch.opacity == 0 or result is not :bare)
        and (patch.opacity < 1 or result is not :see_through)
    }
  }

  var showing: List<Region> = [character.outline]
  var is_cut = false, is_tinted = false
  for index, patch in patches {
    invariant is_cut or showing == [character.outline]
    invariant every done in patches[..index] {
      if done.opacity > 0 and done.is_over(character) { is_cut or (is_tinted and done.opacity < 1) }
    }

    invariant every point: Point {
      if character.outline.owns(point) and not is_hidden(point, patches) {
        any piece in showing { piece.owns(point) }
      }
    }

    if not patch.shape.is_near(character) { continue }
    if patch.opacity == 1 {
      if cut_out(edit showing, patch.shape) { is_cut = true }
    } else if patch.opacity > 0 and patch.shape.overlap(character) is not none {
      is_tinted = true
    }
  }

  if showing.is_empty() { return :covered }
  if is_cut { :partly(showing) } else if is_tinted { :see_through } else { :bare }
}
