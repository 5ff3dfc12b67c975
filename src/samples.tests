// Short ways to build the parts of a page, for the other tests.
import ./masked { Cell, Masked, MaskedBlock }
import ./page {
  Blackout, Block, Character, Coordinate, Frame, Page, Passage, Place, Points, Rect, Span,
}

pub fn rect(left: Coordinate, top: Coordinate, right: Coordinate, bottom: Coordinate) -> Rect {
  Rect { left, top, right, bottom }
}

// One line of characters that are 6 wide and 10 high, starting at the frame's origin.
pub fn line(text: Str, frame: Frame = Frame {}) -> Block {
  var characters = List<Character>()
  for index, c in text.char_list() {
    left = Points(6 * index)
    characters.push(Character { text: "{c}", box: rect(left, 0, left + 6, 10) })
  }

  Block { frame, characters }
}

// Lines that are 14 apart.
pub fn lines(texts: [Str]) -> List<Block> {
  List.filled_by(texts.size, at => line(texts[at], Frame { x: 72, y: Points(100 + 14 * at) }))
}

// A line whose characters are each given by their text, and their left and right edges.
pub fn row(
  cells: [(Str, Coordinate, Coordinate)],
  frame: Frame = Frame {},
  height: Coordinate = 10,
) -> Block {
  characters =
    cells.map(((text, left, right)) => Character { text, box: rect(left, 0, right, height) })
  Block { frame, characters }
}

// The whole text as one character, which is as wide as its `line` would be.
pub fn one_box(text: Str, frame: Frame = Frame {}, height: Coordinate = 10) -> Block {
  row([(text, 0, Points(6 * text.char_count()))], frame, height)
}

pub fn span(block: Int, first: Int, last: Int) -> Passage { :span(Span { block, first, last }) }

// A page with no blackouts.
pub fn page_of(blocks: List<Block>, withhold: List<Passage> = []) -> Page {
  Page { blocks, blackouts: [], withhold }
}

// The text of each block, without the withheld characters.
pub fn text_left(page: Page, withheld: Set<Place> = Set()) -> List<Text> {
  var left: List<Text> = List.filled(page.blocks.size, "")
  for place in page.places() {
    if not withheld.has(place) { left[place.block].add(page.text_at(place)) }
  }

  left
}

// A page on which each # is withheld.
pub fn masked_page(blocks: [Block], blackouts: [Blackout] = []) -> Masked {
  Masked {
    blocks: blocks.map(block => MaskedBlock {
      frame: block.frame,
      cells: block.characters.map(c => Cell {
        text: if c.text == "#" { none } else { c.text },
        box: c.box,
      }),
    }),
    blackouts: copy blackouts,
  }
}

// Widths at height 10.
table helvetica_width(c: Char) -> Points {
  'i' or 'l'        => 2.22
  ' ' or 't' or 'f' => 2.78
  'J' or 's'        => 5
  'A' or 'B' or 'S' => 6.67
  'm'               => 8.33
  'W'               => 9.44
  else              => 5.56
}

// A line of characters in Helvetica's widths.
pub fn helvetica(text: Str) -> List<Character> {
  var characters = List<Character>(), pen = Points(0)
  for c in text.chars {
    characters.push(Character { text: "{c}", box: rect(pen, 0, pen + helvetica_width(c), 10) })
    pen += helvetica_width(c)
  }

  characters
}

// How far a printing is to the right of its own spot, and below it.
pub type Shift = (Points, Points)

// Prints all of these characters once for each shift.
pub fn printed(characters: [Character], shifts: [Shift]) -> List<Character> {
  shifts.flat_map(((x, y)) => characters.map((Character { text, box }) => Character {
    text,
    box: rect(box.left + x, box.top + y, box.right + x, box.bottom + y),
  }))
}

// The same, but a letter at a time.
pub fn printed_by_letter(characters: [Character], shifts: [Shift]) -> List<Character> {
  characters.flat_map(character => printed([character], shifts))
}

// A `line` that has each letter printed twice before the next.
pub fn bold(text: Str, frame: Frame = Frame {}) -> Block {
  Block { frame, characters: printed_by_letter(line(text).characters, [(0, 0), (0.3, 0)]) }
}

// Each word is printed a letter to a box, and then another layer has its own reading in one box.
pub fn in_turn(words: [(Str, Str)], start: Frame = Frame {}) -> List<Block> {
  var blocks = List<Block>(), frame = start
  for (word, scanned) in words {
    width = Points(6 * word.size)
    blocks.extend([line(word, frame), row([(scanned, 0, width)], frame)])
    frame.x += width + 6
  }

  blocks
}
