import ./copies { index_of }
import ./page { Angle, Block, Character, Frame, Points, Rect }
import ./samples { rect }

fn block_of(frame: Frame, boxes: [Rect]) -> Block {
  Block { frame, characters: boxes.map(box => Character { text: "x", box }) }
}

// Whether the one character of the first block is beneath those of the second.
fn is_beneath(character: Block, over: Block) -> Bool {
  page = Page { blocks: [character, over], blackouts: [], withhold: [] }
  listed = Set.of(page.places()[1..])
  beneath(page, index_of(page), listed).has(Place { block: 0, index: 0 })
}

test "just half isn't enough, at any angle, however often it's printed over" (frame: Frame) {
  character = block_of(frame, [rect(3, 1, 9.2, 11)])
  expect not is_beneath(character, block_of(frame, [rect(0, 1, 6.1, 11); 3]))
  expect not is_beneath(character, block_of(frame, [rect(0, 0, 4.7, 12), rect(7.8, 0, 12, 12)]))
  expect is_beneath(character, block_of(frame, [rect(0, 0, 4.7, 12), rect(7.7999, 0, 12, 12)]))
}

test "a box counts if it's at most twice as high, each in its own frame" {
  character = block_of(Frame { angle: each(Angle(0), 90, 45) }, [rect(-3, -5, 3, 5)])
  frame = Frame { angle: each(Angle(0), 90, 10) }
  expect is_beneath(character, block_of(frame, [rect(-50, -10, 50, 10)]))
  expect not is_beneath(character, block_of(frame, [rect(-50, -10, 50, 10.0001)]))
}

type Count = Int where 0 <= it <= 100

test "a large character goes once more than half of it is under small ones" (count: Count) {
  squares = List.filled_by(count, at => {
    (x, y) = (Points(at * 37 % 100 / 10), Points(at * 37 % 10))
    rect(x, y, x + 1, y + 1)
  })

  frame = Frame { angle: 30 }
  expect is_beneath(block_of(frame, [rect(0, 0, 10, 10)]), block_of(frame, squares)) == (count > 50)
}
