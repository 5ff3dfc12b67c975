// Compares every character on a page with the page's blackouts.
import ./coverage { Cover, Patch, cover_of, is_hidden }
import ./masked { Cell, Masked, MaskedBlock }
import ./page { Blackout, Frame, Place, Rect }
import ./region { Point }
import ./shape { Shape, is_inside, is_on }

// What was found out about one character. It has no text if it's withheld.
pub data Finding { place: Place, text: Text?, shape: Shape, cover: Cover }

pub fn Finding.is_withheld(self) -> Bool { @text is none }

// The claims' own test for innocent text: it's kept, and it isn't just white space.
pub spec fn is_innocent(text: Text?) -> Bool {
  text is some(kept) and not (kept.size > 0 and every c in kept.chars { c.is_space() })
}

// True for a character that should be left legible. A space has nothing to read, but a character
// with empty text may be a glyph that wasn't recognized.
pub fn Finding.is_innocent_text(self) -> Bool {
  claim result == is_innocent(@text)

  @text is some(text) and (text.is_empty() or text.chars.any(c => not c.is_space()))
}

spec fn is_under_opaque(point: Point, blackouts: [Blackout]) -> Bool {
  any blackout in blackouts {
    blackout.opacity == 1 and is_on(blackout.frame, blackout.box, point)
  }
}

pub spec fn is_blacked_out(frame: Frame, box: Rect, blackouts: [Blackout]) -> Bool {
  every point: Point {
    if is_inside(frame, box, point) { is_under_opaque(point, blackouts) }
  }
}

spec fn is_under_visible(point: Point, blackouts: [Blackout]) -> Bool {
  any blackout in blackouts {
    blackout.opacity > 0 and is_inside(blackout.frame, blackout.box, point)
  }
}

// No blackout that can be seen is over any part of the box.
pub spec fn is_unobscured(frame: Frame, box: Rect, blackouts: [Blackout]) -> Bool {
  every point: Point {
    if is_inside(frame, box, point) { not is_under_visible(point, blackouts) }
  }
}

spec fn is_true_of(finding: Finding, frame: Frame, cell: Cell, blackouts: [Blackout]) -> Bool {
  finding.text == cell.text
    and finding.shape.frame == frame
    and finding.shape.box == cell.box
    and if finding.cover is :covered { is_blacked_out(frame, cell.box, blackouts) }
    and if finding.cover is :bare { is_unobscured(frame, cell.box, blackouts) }
}

fn lay_out(blackouts: [Blackout]) -> List<Patch> {
  claim every point: Point {
    if is_hidden(point, result) { is_under_opaque(point, blackouts) }
  }

  claim result.size == blackouts.size and every index, blackout in blackouts {
    result[index].opacity == blackout.opacity
      and result[index].shape.frame == blackout.frame
      and result[index].shape.box == blackout.box
  }

  var patches = List<Patch>()
  for blackout in blackouts { patches.push(Patch(blackout)) }
  patches
}

pub spec fn describes(
  findings: [Finding],
  block: Int,
  content: MaskedBlock,
  blackouts: [Blackout],
) -> Bool {
  findings.size == content.cells.size and every index, finding in findings {
    finding.place.block == block
      and finding.place.index == index
      and is_true_of(finding, content.frame, content.cells[index], blackouts)
  }
}

// Returns a list of findings for each block.
pub fn survey(page: Masked) -> List<List<Finding>> {
  claim result.size == page.blocks.size
  claim every block, findings in result {
    describes(findings, block, page.blocks[block], page.blackouts)
  }

  patches = lay_out(page.blackouts)
  var blocks = List<List<Finding>>()
  for block, content in page.blocks {
    var findings = List<Finding>()
    for index, cell in content.cells {
      invariant findings.size == index
      invariant every done, finding in findings {
        finding.place.block == block
          and finding.place.index == done
          and is_true_of(finding, content.frame, content.cells[done], page.blackouts)
      }

      shape = Shape(content.frame, cell.box)
      cover = cover_of(shape, patches)
      findings.push(Finding { place: Place { block, index }, text: cell.text, shape, cover })
    }

    blocks.push(findings)
  }

  blocks
}
