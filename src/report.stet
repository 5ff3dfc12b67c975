// Words the findings for the person who has to check the page.
import printf
import ./coverage { Cover }
import ./page { Degrees, Place, Points }
import ./proposals { Contact, Proposal, Run }
import ./region { Region }
import ./search { Kept, Listing }
import ./survey { Finding, is_innocent }

// How many characters to quote on each side of one that a list kept.
pub type Context = Int where 1 <= it <= 100

// This stands for a withheld character in a quote. Leaving it out would join its neighbors.
const black_box = "█"

type Kind = covered | partly | see_through | bare

table kind_of(cover: Cover) -> Kind {
  :covered     => :covered
  :partly(_)   => :partly
  :see_through => :see_through
  :bare        => :bare
}

fn is_exposed(finding: Finding) -> Bool { finding.is_withheld() and finding.cover is not :covered }

fn is_obscured(finding: Finding) -> Bool {
  finding.is_innocent_text() and finding.cover is not :bare
}

// True if the blackouts hide all that they should, and nothing else.
pub fn passes(blocks: [List<Finding>]) -> Bool {
  claim result == every block in blocks {
    every finding in block {
      (finding.text is not none or finding.cover is :covered)
        and (not is_innocent(finding.text) or finding.cover is :bare)
    }
  }

  not blocks.any(block => block.any(finding => is_exposed(finding) or is_obscured(finding)))
}

// A stretch is a run of characters in one block that fared alike. Withheld characters are measured
// by the stretch, since a list of their widths could be enough to spell them out.
fn stretches(block: [Finding]) -> List<[Finding]> {
  block.chunks_by(finding => (finding.is_withheld(), kind_of(finding.cover)))
}

// Leaves out the spaces at both ends. Returns none if there's no innocent text in the stretch.
fn innocent_part(stretch: [Finding]) -> [Finding]? {
  first = try stretch.find_where(finding => finding.is_innocent_text())
  last = try stretch.find_last_where(finding => finding.is_innocent_text())
  stretch[first..=last]
}

// Counts from 1, as a span does.
fn range(first: Place, last: Place) -> Text {
  if first == last {
    return "block {first.block + 1}, character {first.index + 1}"
  }

  "block {first.block + 1}, characters {first.index + 1}-{last.index + 1}"
}

fn position(stretch: [Finding]) -> Text { range(stretch[0].place, stretch[stretch.size - 1].place) }

fn quote(texts: [Text]) -> Text { "\"{printf.replace_control_chars(texts.join(""))}\"" }

// Rounding never makes a part look like none or all.
fn percent(share: F64) -> Text {
  if share < 0.001 { return "under 0.1%" }
  if share > 0.999 { return "over 99.9%" }
  "{(share * 100.0).to_fixed(1).without_trailing_zeros()}%"
}

fn pieces_showing(stretch: [Finding]) -> List<Region> {
  var all_pieces = List<Region>()
  for finding in stretch {
    if finding.cover is :partly(pieces) { all_pieces.extend(pieces) }
  }

  all_pieces
}

fn share_showing(stretch: [Finding]) -> F64 {
  pieces_showing(stretch).sum(piece => piece.area())
    / stretch.sum(finding => finding.shape.outline.area())
}

fn number<D: Decimal>(value: D) -> Text { value.text().without_trailing_zeros() }

fn points(units: F64) -> Text {
  number(Points.units(units.to_int() else panic("a corner is somewhere near the page")))
}

// Rounds outward, so that a blackout drawn to these numbers leaves nothing showing.
fn extent(values: [F64]) -> Text {
  (some(low), some(high)) = (values.min(), values.max()) else panic("a piece has corners")
  "{points(low.floor())} to {points(high.ceil())}"
}

fn exposure(stretch: [Finding]) -> Text? {
  match stretch[0].cover {
    :covered => none
    :partly(_) => {
      corners = pieces_showing(stretch).flat_map(piece => piece.positions())
      across = extent(corners.map(corner => corner.0))
      down = extent(corners.map(corner => corner.1))
      "{percent(share_showing(stretch))} shows, within x {across}, y {down}"
    }
    :see_through => "all shows through a blackout that isn't opaque"
    :bare => "all shows, with no blackout"
  }
}

fn obscurity(stretch: [Finding]) -> Text? {
  match stretch[0].cover {
    :covered => "is hidden"
    :partly(_) => "is {percent(1.0 - share_showing(stretch))} hidden"
    :see_through => "is under a blackout that isn't opaque"
    :bare => none
  }
}

// Joins touched characters that follow one another into words.
fn words(contacts: [Contact]) -> List<List<Contact>> {
  claim result.is_empty() == contacts.is_empty()

  var found = List<List<Contact>>()
  for index, contact in contacts {
    if index > 0 and follows(contact, contacts[index - 1]) {
      found[found.size - 1].push(contact)
    } else {
      found.push([contact])
    }
  }

  found
}

fn follows(contact: Contact, previous: Contact) -> Bool {
  contact.place.block == previous.place.block
    and contact.place.index == previous.place.index + 1
    and contact.is_overlapped == previous.is_overlapped
}

pub fn rectangle_line(run: Run) -> Text {
  Run { frame, box, first, last } = run
  edges = [box.left, box.top, box.right, box.bottom].map(edge => number(Points(edge))).join(", ")
  origin = "x {number(Points(frame.x))}, y {number(Points(frame.y))}"
  "{range(first, last)}: box [{edges}] in frame {origin}, angle {number(Degrees(frame.angle))}"
}

fn flag(word: [Contact]) -> Text {
  how = if word[0].is_overlapped { "overlaps" } else { "meets the edge of" }
  text = quote(word.map(contact => contact.text))
  "{how} {text} at {range(word[0].place, word[word.size - 1].place)}"
}

// A rectangle's line, with a flag on the very next.
pub spec fn flagged(line: [u8]) -> [u8] { line + "\n    FLAGGED: ".bytes }

fn proposal_entry(proposal: Proposal) -> Text {
  claim if proposal.contacts.size > 0 {
    result.bytes.contains(flagged(rectangle_line(proposal.run)))
  }

  claim if proposal.contacts.is_empty() { result == rectangle_line(proposal.run) }

  line = rectangle_line(proposal.run)
  var entry = copy line
  for index, word in words(proposal.contacts) {
    invariant if index == 0 { entry == line } else { appears_at(entry, flagged(line), 0) }

    entry.add("\n    FLAGGED: {flag(word)}")
  }

  entry
}

fn section(title: Str, entries: [Text]) -> Text {
  claim every entry in entries { result.contains(entry) }

  if entries.is_empty() { return "" }
  "\n{title}:\n" + entries.map(entry => "  {entry}\n").join("")
}

fn summary(blocks: [List<Finding>], proposals: [Proposal]) -> Text {
  withheld = blocks.sum(block => block.count(finding => finding.is_withheld()))
  exposed = blocks.sum(block => block.count(is_exposed))
  obscured = blocks.sum(block => block.count(is_obscured))
  flagged = proposals.count(proposal => proposal.is_flagged())
  """
    {if passes(blocks) { "PASS" } else { "FAIL" }}
    Withheld characters: {withheld} ({withheld - exposed} covered, {exposed} exposed)
    Innocent characters obscured: {obscured}
    Proposed rectangles: {proposals.size} ({flagged} flagged)

    """
}

fn kept_line(kept: Kept) -> Text {
  why = match kept.reason {
    :inside_a_word => "inside a word"
    :spared_by(line) => "spared by line {line}"
  }

  "{range(kept.place, kept.place)}: line {kept.line}, {why}"
}

// The text of each character from `context` before this one to `context` after it.
fn surroundings(block: [Finding], index: Size, context: Context) -> List<Text> {
  claim if index < block.size {
    before = min(context, index)
    after = min(context, block.size - 1 - index)
    result.size == before + 1 + after and every at, shown in result {
      match block[index - before + at].text {
        some(text) => shown == text
        none => shown == "█"
      }
    }
  }

  nearby = block[max(index - context, 0)..min(index + context + 1, block.size)]
  nearby.map(finding => finding.text else black_box)
}

pub fn kept_entry(kept: Kept, blocks: [List<Finding>], context: Context?) -> Text {
  claim result.starts_with(kept_line(kept))
  claim if context is none { result == kept_line(kept) }

  reach = context else return kept_line(kept)
  "{kept_line(kept)}: {quote(surroundings(blocks[kept.place.block], kept.place.index, reach))}"
}

fn kept_count(listing: Listing?) -> Text {
  listed = listing else return ""
  "Listed but kept: {listed.kept.size}\n"
}

fn list_sections(blocks: [List<Finding>], listing: Listing?, context: Context?) -> Text {
  claim if listing is some(listed) {
    every kept in listed.kept { result.contains(kept_entry(kept, blocks, context)) }
  }

  listed = listing else return ""
  entries = listed.kept.map(kept => kept_entry(kept, blocks, context))
  section("Listed but kept (check each)", entries)
    + section("Not on the page", listed.absent.map(line => "line {line}"))
}

pub fn write(
  blocks: [List<Finding>],
  proposals: [Proposal],
  listing: Listing? = none,
  context: Context? = none,
) -> Text {
  claim result.starts_with(if passes(blocks) { "PASS\n" } else { "FAIL\n" })
  claim every proposal in proposals { result.contains(rectangle_line(proposal.run)) }
  claim every proposal in proposals {
    if proposal.contacts.size > 0 { result.bytes.contains(flagged(rectangle_line(proposal.run))) }
  }

  claim if listing is some(listed) {
    every kept in listed.kept { result.contains(kept_entry(kept, blocks, context)) }
  }

  var exposed = List<Text>(), underneath = List<Text>(), obscured = List<Text>()
  for block in blocks {
    for stretch in stretches(block) {
      if stretch[0].is_withheld() {
        match exposure(stretch) {
          some(how) => exposed.push("{position(stretch)}: {how}")
          none => underneath.push(position(stretch))
        }
      } else if innocent_part(stretch) is some(part) and obscurity(part) is some(how) {
        obscured.push("{position(part)}: {quote(part.filter_map(finding => finding.text))} {how}")
      }
    }
  }

  summary(blocks, proposals)
    + kept_count(listing)
    + section("Withheld but exposed (removed from the cleaned page)", exposed)
    + section("Covered but still present underneath (removed from the cleaned page)", underneath)
    + section("Innocent but obscured (kept in the cleaned page)", obscured)
    + section("Proposed rectangles", proposals.map(proposal_entry))
    + list_sections(blocks, listing, context)
}
