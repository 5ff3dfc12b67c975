import ./masked { Cell }
import ./page { Frame, Rect }

// Gives the block other secrets, at its end, and another frame if it has nothing else.
fn with_secrets(block: MaskedBlock, boxes: [Rect], frame: Frame) -> MaskedBlock {
  kept = block.cells.filter(cell => cell.text is not none)
  MaskedBlock {
    frame: if kept.is_empty() { frame } else { block.frame },
    cells: kept + boxes.map(box => Cell { text: none, box }),
  }
}

test "the cleaned page is the same, whatever was withheld and wherever it was" (
  page: Masked,
  boxes: List<Rect>,
  frame: Frame,
) {
  set_time_limit(120s)
  other = Masked { ..page, blocks: page.blocks.map(block => with_secrets(block, boxes, frame)) }
  expect review(other).cleaned.encode() == review(page).cleaned.encode()
}
