import ./page { Angle, Block, Character, Coordinate, Frame, Points, Rect }
import ./samples { line, page_of, rect }

// The blocks of the characters that are withheld if the first is named.
fn blocks_withheld(blocks: List<Block>) -> List<Int> {
  page = page_of(blocks)
  with_copies(page, index_of(page), Set.of([Place { block: 0, index: 0 }]))
    .map(place => Int(place.block))
    .sorted()
}

fn sevens_at(lefts: [Coordinate]) -> List<Block> { lefts.map(x => line("7", Frame { x })) }

test "a third printing is withheld though it's only close enough to the second" {
  expect blocks_withheld(sevens_at([0, 2, 4])) == [0, 1, 2]
  expect blocks_withheld(sevens_at([0, 6, 4, 9, 2])) == [0, 1, 2, 4]
}

test "a copy is found though its block is turned another way" {
  upside_down = line("7", Frame { x: 6, y: 10, angle: each(Angle(180), 179) })
  expect blocks_withheld([line("7"), upside_down]) == [0, 1]
}

test "an exact copy is found, wherever it is and whatever its size" (frame: Frame, box: Rect) {
  block = Block { frame, characters: [Character { text: "7", box }] }
  expect blocks_withheld([block, block]) == [0, 1]
}

fn narrow_letter(frame: Frame, x: Coordinate, y: Coordinate) -> Block {
  Block { frame, characters: [Character { text: "l", box: rect(x, y, x + 1.2, y + 10) }] }
}

test "the shift of a narrow letter is measured on the page" {
  angle = each(Angle(0), 0.3, 30, 90, -135)
  first = narrow_letter(Frame { x: 70, y: 50, angle }, 20, 30)
  expect blocks_withheld([first, narrow_letter(Frame { x: 71, y: 50, angle }, 20, 30)]) == [0, 1]

  upside_down = narrow_letter(Frame { x: each(Coordinate(2.2), 0.2), y: 10, angle: 180 }, 0, 0)
  expect blocks_withheld([narrow_letter(Frame {}, 0, 0), upside_down]) == [0, 1]
}

table Shift | x: Coordinate | y: Coordinate {
  right     | 1             | 0
  left      | -1            | 0
  slanting  | 0.8           | -0.6
}

test "a narrow letter's copy may be shifted by just a tenth of its height, at any angle" (
  frame: Frame,
  shift: Shift,
) {
  first = narrow_letter(frame, 0, 0)
  expect blocks_withheld([first, narrow_letter(frame, shift.x, shift.y)]) == [0, 1]
  farther = shift.x + if shift.x > 0 { 0.0001 } else { -0.0001 }
  expect blocks_withheld([first, narrow_letter(frame, farther, shift.y)]) == [0]
}

type Step = Int where 0 <= it <= 3
type Extent = Int where 3 <= it <= 5
type Padding = Int where 0 <= it <= 15

// Padding goes above and below, to make a narrow digit.
data Digit { is_seven: Bool, x: Step, y: Step, width: Extent, height: Extent, padding: Padding? }
type Digits = List<Digit> where 1 <= it.size <= 12

fn Digit.top(self) -> Int { @y - (@padding else 0) }
fn Digit.bottom(self) -> Int { @y + @height + (@padding else 0) }

fn Digit.block(self) -> Block {
  box = rect(Points(@x), Points(@top()), Points(@x + @width), Points(@bottom()))
  Block { characters: [Character { text: if @is_seven { "7" } else { "1" }, box }] }
}

fn Digit.is_copy_of(self, other: Digit) -> Bool {
  across = min(@x + @width, other.x + other.width) - max(@x, other.x)
  down = min(@bottom(), other.bottom()) - max(@top(), other.top())
  if @is_seven != other.is_seven or across <= 0 or down <= 0 { return false }

  (height, other_height) = (@bottom() - @top(), other.bottom() - other.top())
  twice_right = 2 * @x + @width - 2 * other.x - other.width
  twice_down = @top() + @bottom() - other.top() - other.bottom()
  2 * across * down > max(@width * height, other.width * other_height)
    or 25 * (twice_right.pow(2) + twice_down.pow(2)) <= min(height, other_height).pow(2)
}

test "the copies are those of a model in whole numbers" (digits: Digits) {
  var expected: List<Int> = [0]
  for _ in digits {
    for index, digit in digits {
      if expected.any(at => digit.is_copy_of(digits[at])) { expected.push_unique(index) }
    }
  }

  expect blocks_withheld(digits.map(digit => digit.block())) == expected.sorted()
}

test "a stack has just the characters that are withheld along with its first" (digits: Digits) {
  page = page_of(digits.map(digit => digit.block()))
  stacks = Stacks(page)
  for place in page.places() {
    stack = with_copies(page, index_of(page), Set.of([place]))
    expect page.places().first_where(other => stack.has(other)) == stacks.at(place).first
  }
}

test "the repeats are the characters with an earlier copy" (digits: Digits, rows: [Step; 12]) {
  // Spreading them down the page makes the search stop early.
  blocks = List.filled_by(digits.size, at => Block {
    ..digits[at].block(),
    frame: Frame { y: Points(rows[at] / 2 * 39) },
  })

  found = Stacks(page_of(blocks))
  for block, digit in digits {
    var has_copy = false
    for earlier in 0..block {
      if blocks[earlier].frame == blocks[block].frame and digit.is_copy_of(digits[earlier]) {
        has_copy = true
      }
    }

    expect found.later_copies.has(Place { block, index: 0 }) == has_copy
  }
}
