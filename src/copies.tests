import ./page { Angle, Block, Character, Coordinate, Frame, Points, Rect }
import ./samples { line, rect }

// The blocks of the characters that are withheld if the first is named.
fn blocks_withheld(blocks: List<Block>) -> List<Int> {
  page = Page { blocks, blackouts: [], withhold: [] }
  with_copies(page, Set.of([Place { block: 0, index: 0 }])).map(place => Int(place.block)).sorted()
}

fn sevens_at(lefts: [Coordinate]) -> List<Block> { lefts.map(x => line("7", Frame { x })) }

test "a third printing is withheld though it's only close enough to the second" {
  expect blocks_withheld(sevens_at([0, 2, 4])) == [0, 1, 2]
  expect blocks_withheld(sevens_at([0, 6, 4, 9, 2])) == [0, 1, 2, 4]
}

test "a copy is found though its block is turned another way" {
  upside_down = line("7", Frame { x: 6, y: 10, angle: each(Angle(180), 179) })
  expect blocks_withheld([line("7"), upside_down]) == [0, 1]
}

test "an exact copy is found, wherever it is and whatever its size" (frame: Frame, box: Rect) {
  block = Block { frame, characters: [Character { text: "7", box }] }
  expect blocks_withheld([block, block]) == [0, 1]
}

type Step = Int where 0 <= it <= 3
type Extent = Int where 3 <= it <= 5
data Digit { is_seven: Bool, x: Step, y: Step, width: Extent, height: Extent }
type Digits = List<Digit> where 1 <= it.size <= 12

fn Digit.block(self) -> Block {
  box = rect(Points(@x), Points(@y), Points(@x + @width), Points(@y + @height))
  Block { characters: [Character { text: if @is_seven { "7" } else { "1" }, box }] }
}

fn Digit.is_copy_of(self, other: Digit) -> Bool {
  across = min(@x + @width, other.x + other.width) - max(@x, other.x)
  down = min(@y + @height, other.y + other.height) - max(@y, other.y)
  @is_seven == other.is_seven
    and 2 * across * down > @width * @height
    and 2 * across * down > other.width * other.height
}

test "the copies are those of a model in whole numbers" (digits: Digits) {
  var expected: List<Int> = [0]
  for _ in digits {
    for index, digit in digits {
      if expected.any(at => digit.is_copy_of(digits[at])) { expected.push_unique(index) }
    }
  }

  expect blocks_withheld(digits.map(digit => digit.block())) == expected.sorted()
}

test "the repeats are the characters with an earlier copy" (digits: Digits, rows: [Step; 12]) {
  // Spreading them down the page makes the search stop early.
  blocks = List.filled_by(digits.size, at => Block {
    ..digits[at].block(),
    frame: Frame { y: Points(rows[at] / 2 * 9) },
  })

  found = repeats(Page { blocks, blackouts: [], withhold: [] })
  for block, digit in digits {
    var has_copy = false
    for earlier in 0..block {
      if blocks[earlier].frame == blocks[block].frame and digit.is_copy_of(digits[earlier]) {
        has_copy = true
      }
    }

    expect found.has(Place { block, index: 0 }) == has_copy
  }
}
