// Proposes tidy rectangles to replace the hand-drawn ones: one for each run of withheld characters
// on a line, turned as its block is.
import ./nearby { Entry, Index }
import ./page { Coordinate, Frame, Place, Rect }
import ./region { Point }
import ./shape { Shape, is_on }
import ./survey { Finding, is_innocent }

part proofs/proposals

// A rectangle, and the first and last characters that it's for.
pub data Run { frame: Frame, box: Rect, first: Place, last: Place }

pub spec fn is_within(inner: Rect, outer: Rect) -> Bool {
  outer.left <= inner.left
    and inner.right <= outer.right
    and outer.top <= inner.top
    and inner.bottom <= outer.bottom
}

pub spec fn Run.hides(self, character: Shape) -> Bool {
  @frame == character.frame and is_within(character.box, @box)
}

// The run is for this character, which is withheld.
spec fn Run.is_for(self, finding: Finding) -> Bool {
  finding.text is none and @first.index <= finding.place.index <= @last.index
}

// The run goes from one withheld character of the block to another, with no innocent text between.
pub spec fn Run.is_stretch_of(self, block: [Finding]) -> Bool {
  @first.index <= @last.index < block.size
    and block[@first.index].place == @first
    and block[@first.index].text is none
    and block[@last.index].place == @last
    and block[@last.index].text is none
    and every index in @first.index..=@last.index {
      not is_innocent(block[index].text)
        and if block[index].text is none { @hides(block[index].shape) }
    }
}

// Each of the rectangle's edges is the edge of a character that it's for.
pub spec fn Run.has_no_margin(self, block: [Finding]) -> Bool {
  (any finding in block { @is_for(finding) and finding.shape.box.left == @box.left })
    and (any finding in block { @is_for(finding) and finding.shape.box.top == @box.top })
    and (any finding in block { @is_for(finding) and finding.shape.box.right == @box.right })
    and (any finding in block { @is_for(finding) and finding.shape.box.bottom == @box.bottom })
}

spec fn Run.has_character_at(self, y: Coordinate, block: [Finding]) -> Bool {
  any finding in block {
    @is_for(finding) and finding.shape.box.top < y < finding.shape.box.bottom
  }
}

// No level line can be drawn across the rectangle that passes between its characters.
pub spec fn Run.is_one_line(self, block: [Finding]) -> Bool {
  every y: Coordinate {
    if @box.top < y < @box.bottom { @has_character_at(y, block) }
  }
}

spec fn Run.has_character_near(self, x: Coordinate, block: [Finding]) -> Bool {
  any finding in block {
    @is_for(finding)
      and finding.shape.box.left.units - (@box.bottom.units - @box.top.units) <= x.units
      and x <= finding.shape.box.right
  }
}

// No gap between the rectangle's characters is wider than the rectangle is high.
pub spec fn Run.has_no_wide_gap(self, block: [Finding]) -> Bool {
  every x: Coordinate {
    if @box.left <= x <= @box.right { @has_character_near(x, block) }
  }
}

pub spec fn Run.is_tidy_in(self, block: [Finding]) -> Bool {
  opaque

  @is_stretch_of(block)
    and @has_no_margin(block)
    and @is_one_line(block)
    and @has_no_wide_gap(block)
}

pub spec fn is_numbered(block: [Finding]) -> Bool {
  every index, finding in block { finding.place.index == index }
}

fn hull(a: Rect, b: Rect) -> Rect {
  Rect {
    left: min(a.left, b.left),
    top: min(a.top, b.top),
    right: max(a.right, b.right),
    bottom: max(a.bottom, b.bottom),
  }
}

// True if the character is on the run's line, and no farther from it than the line is high.
fn Run.is_continued_by(self, next: Shape) -> Bool {
  height = @box.bottom - @box.top
  next_height = next.box.bottom - next.box.top
  shared_height = min(@box.bottom, next.box.bottom) - max(@box.top, next.box.top)
  gap = max(@box.left, next.box.left) - min(@box.right, next.box.right)
  next.frame == @frame
    and shared_height * 2 >= min(height, next_height)
    and gap <= max(height, next_height)
}

fn Run.new(only: Finding) -> Run {
  Run { frame: only.shape.frame, box: only.shape.box, first: only.place, last: only.place }
}

fn Run.extended_to(self, next: Finding) -> Run {
  Run { ..self, box: hull(@box, next.shape.box), last: next.place }
}

// Innocent text ends a run, but a space doesn't.
fn runs(block: [Finding]) -> List<Run> {
  proved require is_numbered(block)
  claim every finding in block {
    if finding.text is none {
      any run in result { run.hides(finding.shape) }
    }
  }

  claim every run in result { run.is_tidy_in(block) }

  var found = List<Run>(), is_open = false
  for index, finding in block {
    invariant every run in found { run.is_tidy_in(block) }
    invariant if is_open {
      found.last() is some(run)
        and run.last.index < index
        and every between in run.last.index + 1..index {
          block[between].text is not none and not is_innocent(block[between].text)
        }
    }

    if finding.is_innocent_text() { is_open = false }
    if not finding.is_withheld() { continue }

    if is_open and found.last() is some(run) and run.is_continued_by(finding.shape) {
      proof extending_keeps_tidy(run, block, index)
      found[found.size - 1] = run.extended_to(finding)
    } else {
      found.push(Run(finding))
    }

    is_open = true
  }

  found
}

// The two boxes have a point in common.
pub spec fn do_touch(frame: Frame, box: Rect, other_frame: Frame, other_box: Rect) -> Bool {
  opaque

  any point: Point {
    is_on(frame, box, point) and is_on(other_frame, other_box, point)
  }
}

pub spec fn is_touched(finding: Finding, frame: Frame, box: Rect) -> Bool {
  is_innocent(finding.text) and do_touch(frame, box, finding.shape.frame, finding.shape.box)
}

// A character that a rectangle touches. If it isn't overlapped, only their edges meet.
pub data Contact { place: Place, text: Text, is_overlapped: Bool }

spec fn is_index_of(index: Index, blocks: [List<Finding>]) -> Bool {
  every block, findings in blocks {
    every at, finding in findings {
      index.entries.has(Entry { place: Place { block, index: at }, bounds: finding.shape.bounds })
    }
  }
}

fn index_of(blocks: [List<Finding>]) -> Index {
  claim is_index_of(result, blocks)

  var entries = List<Entry>()
  for block, findings in blocks {
    for index, finding in findings {
      entries.push(Entry { place: Place { block, index }, bounds: finding.shape.bounds })
    }
  }

  Index(entries)
}

// The findings that a shape might touch.
fn findings_near(shape: Shape, blocks: [List<Finding>], index: Index) -> List<Finding> {
  proved require is_index_of(index, blocks)
  claim every block in blocks {
    every finding in block {
      if is_touched(finding, shape.frame, shape.box) { result.has(finding) }
    }
  }

  index.near(shape.bounds).map(place => blocks[place.block][place.index])
}

fn contacts_in(findings: [Finding], shape: Shape) -> List<Contact> {
  claim every finding in findings {
    if is_touched(finding, shape.frame, shape.box) {
      any contact in result { contact.place == finding.place }
    }
  }

  var found = List<Contact>()
  for finding in findings {
    if shape.touches(finding.shape) and finding.is_innocent_text() {
      text = finding.text else panic("innocent text isn't withheld")
      is_overlapped = shape.overlap(finding.shape) is not none
      found.push(Contact { place: finding.place, text, is_overlapped })
    }
  }

  found
}

pub data Proposal { run: Run, contacts: List<Contact> }

pub fn Proposal.is_flagged(self) -> Bool { not @contacts.is_empty() }

pub spec fn Proposal.lists_all_contacts(self, blocks: [List<Finding>]) -> Bool {
  opaque

  every block in blocks {
    every finding in block {
      if is_touched(finding, @run.frame, @run.box) {
        any contact in @contacts { contact.place == finding.place }
      }
    }
  }
}

fn Proposal.new(run: Run, blocks: [List<Finding>], index: Index) -> Proposal {
  proved require is_index_of(index, blocks)
  claim identical(result.run, run) and result.lists_all_contacts(blocks)

  shape = Shape(run.frame, run.box)
  Proposal { run, contacts: contacts_in(findings_near(shape, blocks, index), shape) }
}

fn propose_for(block: [Finding], blocks: [List<Finding>], index: Index) -> List<Proposal> {
  proved require is_numbered(block) and is_index_of(index, blocks)
  claim every finding in block {
    if finding.text is none {
      any proposal in result { proposal.run.hides(finding.shape) }
    }
  }

  claim every proposal in result {
    proposal.run.is_tidy_in(block) and proposal.lists_all_contacts(blocks)
  }

  runs(block).map(run => Proposal(run, blocks, index))
}

pub fn propose(blocks: [List<Finding>]) -> List<Proposal> {
  proved require every block in blocks { is_numbered(block) }

  // Every withheld character is wholly inside some proposal.
  claim every block in blocks {
    every finding in block {
      if finding.text is none {
        any proposal in result { proposal.run.hides(finding.shape) }
      }
    }
  }

  // A proposal is no larger than one line's run of withheld characters needs.
  claim every proposal in result {
    any block in blocks { proposal.run.is_tidy_in(block) }
  }

  // A proposal lists all the innocent text that it touches, in any block.
  claim every proposal in result { proposal.lists_all_contacts(blocks) }

  index = index_of(blocks)
  var proposals = List<Proposal>()
  for block in blocks { proposals.append(propose_for(block, blocks, index)) }
  proposals
}
