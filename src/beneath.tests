import ./copies { index_of }
import ./page { Angle, Block, Character, Frame, Points, Rect }
import ./passages { withheld_places }
import ./samples { line, page_of, rect, span }

fn block_of(frame: Frame, boxes: [Rect]) -> Block {
  Block { frame, characters: boxes.map(box => Character { text: "x", box }) }
}

// Whether the one character of the first block is beneath those of the second.
fn is_beneath(character: Block, over: Block) -> Bool {
  page = page_of([character, over])
  listed = Set.of(page.places()[1..])
  beneath(page, index_of(page), listed).has(Place { block: 0, index: 0 })
}

test "just half isn't enough, at any angle, however often it's printed over" (frame: Frame) {
  character = block_of(frame, [rect(3, 1, 9.2, 11)])
  expect not is_beneath(character, block_of(frame, [rect(0, 1, 6.1, 11); 3]))
  expect not is_beneath(character, block_of(frame, [rect(0, 0, 4.7, 12), rect(7.8, 0, 12, 12)]))
  expect is_beneath(character, block_of(frame, [rect(0, 0, 4.7, 12), rect(7.7999, 0, 12, 12)]))
}

test "a box counts if it's at most twice as high, each in its own frame" {
  character = block_of(Frame { angle: each(Angle(0), 90, 45) }, [rect(-3, -5, 3, 5)])
  frame = Frame { angle: each(Angle(0), 90, 10) }
  expect is_beneath(character, block_of(frame, [rect(-50, -10, 50, 10)]))
  expect not is_beneath(character, block_of(frame, [rect(-50, -10, 50, 10.0001)]))
}

type Count = Int where 0 <= it <= 100

test "a large character goes once more than half of it is under small ones" (count: Count) {
  squares = List.filled_by(count, at => {
    (x, y) = (Points(at * 37 % 100 / 10), Points(at * 37 % 10))
    rect(x, y, x + 1, y + 1)
  })

  frame = Frame { angle: 30 }
  expect is_beneath(block_of(frame, [rect(0, 0, 10, 10)]), block_of(frame, squares)) == (count > 50)
}

// A scan's layer may break the line anywhere, and read anything.
type Width = Int where 1 <= it <= 8
data Scanned { text: Text, width: Width }
type Layer = List<Scanned> where it.size <= 8

test "a second layer is withheld where it's mostly under the secret, at any angle" (
  layer: Layer,
  frame: Frame,
) {
  var characters = List<Character>(), expected = List<Bool>(), left = 0
  for word in layer {
    right = left + word.width
    box = rect(Points(6 * left), -1, Points(6 * right), 9)
    characters.push(Character { text: "?{word.text}", box })
    expected.push(2 * 9 * (min(right, 10) - max(left, 3)) > 10 * word.width)
    left = right
  }

  blocks: List<Block> = [line("To ANN LEE, paid", frame), Block { frame, characters }]
  withheld = withheld_places(page_of(blocks, [span(1, 4, 10)]))
  expect List.filled_by(layer.size, index => withheld.has(Place { block: 1, index })) == expected
  expect withheld.count(place => place.block == 0) == 7
}
