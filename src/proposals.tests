import ./coverage { Patch, cover_of }
import ./masked { Masked }
import ./page { Blackout, Block, Character }
import ./samples { line, masked_page, rect }
import ./survey { survey }

fn boxes_for(block: Block) -> List<Rect> {
  propose(survey(masked_page([block]))).map(run => run.box)
}

fn withheld_at(boxes: [Rect]) -> Block {
  Block { characters: boxes.map(box => Character { text: "#", box }) }
}

test "a run carries on over a space, but not over innocent text" {
  expect boxes_for(line("a ## ## b")) == [rect(12, 0, 42, 10)]
  expect boxes_for(line("##,##")) == [rect(0, 0, 12, 10), rect(18, 0, 30, 10)]
  expect boxes_for(line("a b")).is_empty()
}

test "a new line or a far column starts a new rectangle" {
  boxes = [
    rect(0, 0, 6, 10),
    each(rect(0, 9, 6, 19), rect(16.0001, 0, 22, 10), rect(-17, 0, -11, 10)),
  ]
  expect boxes_for(withheld_at(boxes)) == boxes
}

test "ragged boxes on one line get one rectangle, whichever way the text runs" {
  boxes = [rect(0, 0, 6, 10), rect(7, 3, 12, 13), rect(12, 8, 14, 10), rect(15, -1, 20, 9)]
  expect boxes_for(withheld_at(boxes)) == [rect(0, -1, 20, 13)]
  expect boxes_for(withheld_at(boxes.reversed())) == [rect(0, -1, 20, 13)]
}

test "drawing the proposals covers every withheld character of any page" (page: Masked) {
  findings = survey(page)
  patches = propose(findings).map(run => Patch(Blackout { frame: run.frame, box: run.box }))
  for block in findings {
    for finding in block {
      if finding.is_withheld() { expect cover_of(finding.shape, patches) is :covered }
    }
  }
}
