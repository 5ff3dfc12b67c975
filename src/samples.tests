// Short ways to build the parts of a page, for the other tests.
import ./masked { Cell, Masked, MaskedBlock }
import ./page { Blackout, Block, Character, Coordinate, Frame, Points, Rect }

pub fn rect(left: Coordinate, top: Coordinate, right: Coordinate, bottom: Coordinate) -> Rect {
  Rect { left, top, right, bottom }
}

// One line of characters that are 6 wide and 10 high, starting at the frame's origin.
pub fn line(text: Str, frame: Frame = Frame {}) -> Block {
  var characters = List<Character>()
  for index, c in text.char_list() {
    left = Points(6 * index)
    characters.push(Character { text: "{c}", box: rect(left, 0, left + 6, 10) })
  }

  Block { frame, characters }
}

// A page on which each # is withheld.
pub fn masked_page(blocks: [Block], blackouts: [Blackout] = []) -> Masked {
  Masked {
    blocks: blocks.map(block => MaskedBlock {
      frame: block.frame,
      cells: block.characters.map(c => Cell {
        text: if c.text == "#" { none } else { c.text },
        box: c.box,
      }),
    }),
    blackouts: copy blackouts,
  }
}
