import ./coverage { Patch, cover_of }
import ./masked { Masked }
import ./page { Blackout, Block, Character, Points }
import ./samples { line, masked_page, rect }
import ./survey { survey }

fn boxes_for(block: Block) -> List<Rect> {
  propose(survey(masked_page([block]))).map(proposal => proposal.run.box)
}

fn withheld_at(boxes: [Rect]) -> Block {
  Block { characters: boxes.map(box => Character { text: "#", box }) }
}

test "a run carries on over a space, but not over innocent text" {
  expect boxes_for(line("a ## ## b")) == [rect(12, 0, 42, 10)]
  expect boxes_for(line("##,##")) == [rect(0, 0, 12, 10), rect(18, 0, 30, 10)]
  expect boxes_for(line("a b")).is_empty()
}

test "a new line or a far column starts a new rectangle" {
  boxes = [
    rect(0, 0, 6, 10),
    each(rect(0, 9, 6, 19), rect(16.0001, 0, 22, 10), rect(-17, 0, -11, 10)),
  ]
  expect boxes_for(withheld_at(boxes)) == boxes
}

test "ragged boxes on one line get one rectangle, whichever way the text runs" {
  boxes = [rect(0, 0, 6, 10), rect(7, 3, 12, 13), rect(12, 8, 14, 10), rect(15, -1, 20, 9)]
  expect boxes_for(withheld_at(boxes)) == [rect(0, -1, 20, 13)]
  expect boxes_for(withheld_at(boxes.reversed())) == [rect(0, -1, 20, 13)]
}

test "drawing the proposals covers every withheld character of any page" (page: Masked) {
  findings = survey(page)
  patches = propose(findings)
    .map(proposal => Patch(Blackout { frame: proposal.run.frame, box: proposal.run.box }))
  for block in findings {
    for finding in block {
      if finding.is_withheld() { expect cover_of(finding.shape, patches) is :covered }
    }
  }
}

// The text that the first proposal touches, and whether it's overlapped.
fn contacts_on(blocks: [Block]) -> List<(Text, Bool)> {
  propose(survey(masked_page(blocks)))[0].contacts
    .map(contact => (contact.text, contact.is_overlapped))
}

test "spaces and other withheld characters don't flag a proposal, but a comma at its edge does" {
  expect contacts_on([line("a ## b"), line("######", Frame { y: 5 })]).is_empty()
  expect contacts_on([line("a ##, b")]) == [(",", false)]
}

test "a watermark that crosses a passage flags it" {
  expect contacts_on([line("##"), line("COPY", Frame { x: 9, y: -13, angle: 45 })])
    == [("O", true), ("P", true)]
}

test "a glyph with no text flags a proposal" {
  glyph = Block { characters: [Character { text: "", box: rect(1, 1, 2, 2) }] }
  expect contacts_on([line("#"), glyph]) == [("", true)]
}

type Shift = Int where -12 <= it <= 12

test "a proposal is flagged just when a neighbor reaches it" (x: Shift, y: Shift, frame: Frame) {
  neighbor = Character { text: "a", box: rect(Points(x), Points(y), Points(x + 6), Points(y + 10)) }
  proposals =
    propose(survey(masked_page([Block { frame, characters: [neighbor] }, line("#", frame)])))
  expect proposals[0].is_flagged() == (x.abs() <= 6 and y.abs() <= 10)
}

// A character on a coarse grid, so that edges often meet and heights often tie.
type Step = Int where 0 <= it <= 8
type Extent = Int where 1 <= it <= 4
type Role = withheld | space | innocent
data Glyph { role: Role, x: Step, y: Step, width: Extent, height: Extent }

fn Glyph.character(self) -> Character {
  text = match @role {
    :withheld => "#"
    :space => " "
    :innocent => "a"
  }

  Character { text, box: rect(Points(@x), Points(@y), Points(@x + @width), Points(@y + @height)) }
}

// The unit intervals from the first that any glyph is in to the last, across and then down.
fn spread(glyphs: [Glyph]) -> (List<Int>, List<Int>) {
  units = List.filled_by(12, unit => unit)
  (
    units.filter(u => glyphs.any(g => g.x <= u) and glyphs.any(g => u < g.x + g.width)),
    units.filter(u => glyphs.any(g => g.y <= u) and glyphs.any(g => u < g.y + g.height)),
  )
}

fn belongs_with(group: [Glyph], next: Glyph) -> Bool {
  (columns, rows) = spread(group)
  shared_rows = rows.count(row => next.y <= row < next.y + next.height)
  gap = spread(group + [next]).0.size - columns.size - next.width
  (shared_rows * 2 >= rows.size or shared_rows * 2 >= next.height)
    and (gap <= rows.size or gap <= next.height)
}

test "the rectangles are those of a model that counts rows and columns" (glyphs: List<Glyph>) {
  var groups = List<List<Glyph>>()
  for stretch in glyphs.split_where(glyph => glyph.role is :innocent) {
    for index, glyph in stretch.filter(each_glyph => each_glyph.role is :withheld) {
      if index == 0 or not belongs_with(groups[groups.size - 1], glyph) { groups.push([]) }
      groups[groups.size - 1].push(glyph)
    }
  }

  expected = groups.map(group => {
    (columns, rows) = spread(group)
    (x, y) = (Points(columns[0]), Points(rows[0]))
    rect(x, y, x + Points(columns.size), y + Points(rows.size))
  })

  expect boxes_for(Block { characters: glyphs.map(glyph => glyph.character()) }) == expected
}
