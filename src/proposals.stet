// Proposes tidy rectangles to replace the hand-drawn ones: one for each run of withheld characters
// on a line, turned as its block is.
import ./page { Frame, Proposed, Rect }
import ./passages { Place }
import ./region { Point }
import ./shape { Shape, is_on }
import ./survey { Finding, is_innocent }

// A rectangle, and the first and last characters that it's for.
pub data Run { frame: Frame, box: Rect, first: Place, last: Place }

pub spec fn Run.hides(self, character: Shape) -> Bool {
  @frame == character.frame
    and @box.left <= character.box.left
    and character.box.right <= @box.right
    and @box.top <= character.box.top
    and character.box.bottom <= @box.bottom
}

fn hull(a: Rect, b: Rect) -> Rect {
  Rect {
    left: min(a.left, b.left),
    top: min(a.top, b.top),
    right: max(a.right, b.right),
    bottom: max(a.bottom, b.bottom),
  }
}

// True if the character is on the run's line, and no farther from it than the line is high.
fn Run.is_continued_by(self, next: Shape) -> Bool {
  height = @box.bottom - @box.top
  next_height = next.box.bottom - next.box.top
  shared_height = min(@box.bottom, next.box.bottom) - max(@box.top, next.box.top)
  gap = max(@box.left, next.box.left) - min(@box.right, next.box.right)
  next.frame == @frame
    and shared_height * 2 >= min(height, next_height)
    and gap <= max(height, next_height)
}

// Innocent text ends a run, but a space doesn't.
fn runs(block: [Finding]) -> List<Run> {
  claim every finding in block {
    if finding.text is none {
      any run in result { run.hides(finding.shape) }
    }
  }

  var found = List<Run>(), is_open = false
  for finding in block {
    if finding.is_innocent_text() { is_open = false }
    if not finding.is_withheld() { continue }

    shape = finding.shape
    if is_open and found.last() is some(run) and run.is_continued_by(shape) {
      found[found.size - 1] = Run { ..run, box: hull(run.box, shape.box), last: finding.place }
    } else {
      found.push(Run {
        frame: shape.frame,
        box: shape.box,
        first: finding.place,
        last: finding.place,
      })
    }

    is_open = true
  }

  found
}

// The character is innocent text, and its box has a point in common with the rectangle.
pub spec fn is_touched(finding: Finding, frame: Frame, box: Rect) -> Bool {
  is_innocent(finding.text) and any point: Point {
    is_on(frame, box, point) and is_on(finding.shape.frame, finding.shape.box, point)
  }
}

// A character that a rectangle touches. If it isn't overlapped, only their edges meet.
pub data Contact { place: Place, text: Text, is_overlapped: Bool }

fn contacts(run: Run, blocks: [List<Finding>]) -> List<Contact> {
  claim every block in blocks {
    every finding in block {
      if is_touched(finding, run.frame, run.box) {
        any contact in result { contact.place == finding.place }
      }
    }
  }

  shape = Shape(run.frame, run.box)
  var found = List<Contact>()
  for block in blocks {
    for finding in block {
      if shape.touches(finding.shape) and finding.is_innocent_text() {
        text = finding.text else panic("innocent text isn't withheld")
        is_overlapped = shape.overlap(finding.shape) is not none
        found.push(Contact { place: finding.place, text, is_overlapped })
      }
    }
  }

  found
}

pub data Proposal { run: Run, contacts: List<Contact> }

pub fn Proposal.is_flagged(self) -> Bool { not @contacts.is_empty() }

// The form that the cleaned page has.
pub fn Proposal.written(self) -> Proposed {
  claim result.frame == @run.frame and result.box == @run.box
  claim result.touches_other_text == (@contacts.size > 0)

  Proposed { frame: @run.frame, box: @run.box, touches_other_text: @is_flagged() }
}

pub fn propose(blocks: [List<Finding>]) -> List<Proposal> {
  // Every withheld character is wholly inside some proposal.
  claim every block in blocks {
    every finding in block {
      if finding.text is none {
        any proposal in result { proposal.run.hides(finding.shape) }
      }
    }
  }

  // A proposal lists all the innocent text that it touches, in any block.
  claim every proposal in result {
    every block in blocks {
      every finding in block {
        if is_touched(finding, proposal.run.frame, proposal.run.box) {
          any contact in proposal.contacts { contact.place == finding.place }
        }
      }
    }
  }

  all_runs = blocks.flat_map(block => runs(block))
  var proposals = List<Proposal>()
  for index, run in all_runs {
    invariant proposals.size == index and every at, done in proposals { done.run == all_runs[at] }

    proposals.push(Proposal { run, contacts: contacts(run, blocks) })
  }

  proposals
}
