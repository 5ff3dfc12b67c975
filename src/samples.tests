// Short ways to build the parts of a page, for the other tests.
import ./masked { Cell, Masked, MaskedBlock }
import ./page { Blackout, Block, Character, Coordinate, Frame, Points, Rect }

pub fn rect(left: Coordinate, top: Coordinate, right: Coordinate, bottom: Coordinate) -> Rect {
  Rect { left, top, right, bottom }
}

// One line of characters that are 6 wide and 10 high, starting at the frame's origin.
pub fn line(text: Str, frame: Frame = Frame {}) -> Block {
  var characters = List<Character>()
  for index, c in text.char_list() {
    left = Points(6 * index)
    characters.push(Character { text: "{c}", box: rect(left, 0, left + 6, 10) })
  }

  Block { frame, characters }
}

// A page on which each # is withheld.
pub fn masked_page(blocks: [Block], blackouts: [Blackout] = []) -> Masked {
  Masked {
    blocks: blocks.map(block => MaskedBlock {
      frame: block.frame,
      cells: block.characters.map(c => Cell {
        text: if c.text == "#" { none } else { c.text },
        box: c.box,
      }),
    }),
    blackouts: copy blackouts,
  }
}

// Widths at height 10.
table helvetica_width(c: Char) -> Points {
  'i' or 'l'        => 2.22
  ' ' or 't' or 'f' => 2.78
  'J' or 's'        => 5
  'A' or 'B' or 'S' => 6.67
  'm'               => 8.33
  'W'               => 9.44
  else              => 5.56
}

// A line of characters in Helvetica's widths.
pub fn helvetica(text: Str) -> List<Character> {
  var characters = List<Character>(), pen = Points(0)
  for c in text.chars {
    characters.push(Character { text: "{c}", box: rect(pen, 0, pen + helvetica_width(c), 10) })
    pen += helvetica_width(c)
  }

  characters
}

// How far a printing is to the right of its own spot, and below it.
pub type Shift = (Points, Points)

// Prints all of these characters once for each shift.
pub fn printed(characters: [Character], shifts: [Shift]) -> List<Character> {
  shifts.flat_map(((x, y)) => characters.map((Character { text, box }) => Character {
    text,
    box: rect(box.left + x, box.top + y, box.right + x, box.bottom + y),
  }))
}

// The same, but a letter at a time.
pub fn printed_by_letter(characters: [Character], shifts: [Shift]) -> List<Character> {
  characters.flat_map(character => printed([character], shifts))
}
