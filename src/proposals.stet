// Proposes tidy rectangles to replace the hand-drawn ones: one for each run of withheld characters
// on a line, turned as its block is.
import ./page { Frame, Rect }
import ./passages { Place }
import ./shape { Shape }
import ./survey { Finding }

// A rectangle, and the first and last characters that it's for.
pub data Run { frame: Frame, box: Rect, first: Place, last: Place }

pub spec fn Run.hides(self, character: Shape) -> Bool {
  @frame == character.frame
    and @box.left <= character.box.left
    and character.box.right <= @box.right
    and @box.top <= character.box.top
    and character.box.bottom <= @box.bottom
}

fn hull(a: Rect, b: Rect) -> Rect {
  Rect {
    left: min(a.left, b.left),
    top: min(a.top, b.top),
    right: max(a.right, b.right),
    bottom: max(a.bottom, b.bottom),
  }
}

// True if the character is on the run's line, and no farther from it than the line is high.
fn Run.is_continued_by(self, next: Shape) -> Bool {
  height = @box.bottom - @box.top
  next_height = next.box.bottom - next.box.top
  shared_height = min(@box.bottom, next.box.bottom) - max(@box.top, next.box.top)
  gap = max(@box.left, next.box.left) - min(@box.right, next.box.right)
  next.frame == @frame
    and shared_height * 2 >= min(height, next_height)
    and gap <= max(height, next_height)
}

// Innocent text ends a run, but a space doesn't.
fn runs(block: [Finding]) -> List<Run> {
  claim every finding in block {
    if finding.text is none {
      any run in result { run.hides(finding.shape) }
    }
  }

  var found = List<Run>(), is_open = false
  for index, finding in block {
    invariant every done in block[..index] {
      if done.text is none {
        any run in found { run.hides(done.shape) }
      }
    }

    if finding.is_innocent_text() { is_open = false }
    if not finding.is_withheld() { continue }

    shape = finding.shape
    if is_open and found.last() is some(run) and run.is_continued_by(shape) {
      found[found.size - 1] = Run { ..run, box: hull(run.box, shape.box), last: finding.place }
    } else {
      found.push(Run {
        frame: shape.frame,
        box: shape.box,
        first: finding.place,
        last: finding.place,
      })
    }

    is_open = true
  }

  found
}

pub fn propose(blocks: [List<Finding>]) -> List<Run> {
  // Every withheld character is wholly inside some proposal.
  claim every block in blocks {
    every finding in block {
      if finding.text is none {
        any run in result { run.hides(finding.shape) }
      }
    }
  }

  blocks.flat_map(block => runs(block))
}
