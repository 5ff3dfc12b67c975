// Words the findings for the person who has to check the page.
import printf
import ./coverage { Cover }
import ./page { Points }
import ./region { Region }
import ./survey { Finding }

type Kind = covered | partly | see_through | bare

table kind_of(cover: Cover) -> Kind {
  :covered     => :covered
  :partly(_)   => :partly
  :see_through => :see_through
  :bare        => :bare
}

fn is_exposed(finding: Finding) -> Bool { finding.is_withheld() and finding.cover is not :covered }

fn is_obscured(finding: Finding) -> Bool {
  finding.is_innocent_text() and finding.cover is not :bare
}

// True if the blackouts hide all that they should, and nothing else.
pub fn passes(blocks: [List<Finding>]) -> Bool {
  claim if result {
    every block in blocks {
      every finding in block { finding.text is not none or finding.cover is :covered }
    }
  }

  not blocks.any(block => block.any(finding => is_exposed(finding) or is_obscured(finding)))
}

// A stretch is a run of characters in one block that fared alike. Withheld characters are measured
// by the stretch, since a list of their widths could be enough to spell them out.
fn stretches(block: [Finding]) -> List<[Finding]> {
  block.chunks_by(finding => (finding.is_withheld(), kind_of(finding.cover)))
}

// Leaves out the spaces at both ends. Returns none if there's no innocent text in the stretch.
fn innocent_part(stretch: [Finding]) -> [Finding]? {
  first = try stretch.find_where(finding => finding.is_innocent_text())
  last = try stretch.find_last_where(finding => finding.is_innocent_text())
  stretch[first..=last]
}

// Counts from 1, as a span does.
fn position(stretch: [Finding]) -> Text {
  first = stretch[0].place
  last = stretch[stretch.size - 1].place
  if first == last {
    return "block {first.block + 1}, character {first.index + 1}"
  }

  "block {first.block + 1}, characters {first.index + 1}-{last.index + 1}"
}

fn quote(stretch: [Finding]) -> Text {
  text = stretch.filter_map(finding => finding.text).join("")
  "\"{printf.replace_control_chars(text)}\""
}

// Rounding never makes a part look like none or all.
fn percent(share: F64) -> Text {
  if share < 0.001 { return "under 0.1%" }
  if share > 0.999 { return "over 99.9%" }
  "{(share * 100.0).to_fixed(1).without_trailing_zeros()}%"
}

fn pieces_showing(stretch: [Finding]) -> List<Region> {
  var all_pieces = List<Region>()
  for finding in stretch {
    if finding.cover is :partly(pieces) { all_pieces.extend(pieces) }
  }

  all_pieces
}

fn share_showing(stretch: [Finding]) -> F64 {
  pieces_showing(stretch).sum(piece => piece.area())
    / stretch.sum(finding => finding.shape.outline.area())
}

fn points(units: F64) -> Text {
  whole = units.to_int() else panic("a corner is somewhere near the page")
  Points.units(whole).text().without_trailing_zeros()
}

// Rounds outward, so that a blackout drawn to these numbers leaves nothing showing.
fn extent(values: [F64]) -> Text {
  (some(low), some(high)) = (values.min(), values.max()) else panic("a piece has corners")
  "{points(low.floor())} to {points(high.ceil())}"
}

fn exposure(stretch: [Finding]) -> Text? {
  match stretch[0].cover {
    :covered => none
    :partly(_) => {
      corners = pieces_showing(stretch).flat_map(piece => piece.positions())
      across = extent(corners.map(corner => corner.0))
      down = extent(corners.map(corner => corner.1))
      "{percent(share_showing(stretch))} shows, within x {across}, y {down}"
    }
    :see_through => "all shows through a blackout that isn't opaque"
    :bare => "all shows, with no blackout"
  }
}

fn obscurity(stretch: [Finding]) -> Text? {
  match stretch[0].cover {
    :covered => "is hidden"
    :partly(_) => "is {percent(1.0 - share_showing(stretch))} hidden"
    :see_through => "is under a blackout that isn't opaque"
    :bare => none
  }
}

fn section(title: Str, lines: [Text]) -> Text {
  if lines.is_empty() { return "" }
  "\n{title}:\n" + lines.map(line => "  {line}\n").join("")
}

fn summary(blocks: [List<Finding>]) -> Text {
  withheld = blocks.sum(block => block.count(finding => finding.is_withheld()))
  exposed = blocks.sum(block => block.count(is_exposed))
  obscured = blocks.sum(block => block.count(is_obscured))
  """
    {if passes(blocks) { "PASS" } else { "FAIL" }}
    Withheld characters: {withheld} ({withheld - exposed} covered, {exposed} exposed)
    Innocent characters obscured: {obscured}

    """
}

pub fn write(blocks: [List<Finding>]) -> Text {
  var exposed = List<Text>(), underneath = List<Text>(), obscured = List<Text>()
  for block in blocks {
    for stretch in stretches(block) {
      if stretch[0].is_withheld() {
        match exposure(stretch) {
          some(how) => exposed.push("{position(stretch)}: {how}")
          none => underneath.push(position(stretch))
        }
      } else if innocent_part(stretch) is some(part) and obscurity(part) is some(how) {
        obscured.push("{position(part)}: {quote(part)} {how}")
      }
    }
  }

  summary(blocks)
    + section("Withheld but exposed (removed from the cleaned page)", exposed)
    + section("Covered but still present underneath (removed from the cleaned page)", underneath)
    + section("Innocent but obscured (kept in the cleaned page)", obscured)
}
