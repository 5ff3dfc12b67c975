import ./page { Blackout, Block, Frame, Points, Rect }
import ./proposals { propose }
import ./samples { line, masked_page, page_of, rect }
import ./search { Reason }
import ./survey { survey }

fn report_for(blocks: [Block], blackouts: [Blackout]) -> Text {
  findings = survey(masked_page(blocks, blackouts))
  write(findings, propose(findings))
}

fn report_on(block: Block, boxes: [Rect]) -> Text {
  report_for([block], boxes.map(box => Blackout { box }))
}

test "each kind of finding has its own line" {
  blocks = [line("To ####, hi"), line("## a ##", Frame { y: 20 })]
  blackouts = [
    Blackout { box: rect(12, 0, 31, 10) },
    Blackout { box: rect(31.5, 0, 45, 10) },
    Blackout { box: rect(54, 0, 66, 10) },
    Blackout { box: rect(0, 20, 24, 30), opacity: 0.8 },
  ]
  expect report_for(blocks, blackouts) == """
    FAIL
    Withheld characters: 8 (3 covered, 5 exposed)
    Innocent characters obscured: 4
    Proposed rectangles: 3 (1 flagged)

    Withheld but exposed (removed from the cleaned page):
      block 1, character 6: 8.3% shows, within x 31 to 31.5, y 0 to 10
      block 2, characters 1-2: all shows through a blackout that isn't opaque
      block 2, characters 6-7: all shows, with no blackout

    Covered but still present underneath (removed from the cleaned page):
      block 1, characters 4-5
      block 1, character 7

    Innocent but obscured (kept in the cleaned page):
      block 1, character 8: "," is 50% hidden
      block 1, characters 10-11: "hi" is hidden
      block 2, character 4: "a" is under a blackout that isn't opaque

    Proposed rectangles:
      block 1, characters 4-7: box [18, 0, 42, 10] in frame x 0, y 0, angle 0
        FLAGGED: meets the edge of "," at block 1, character 8
      block 2, characters 1-2: box [0, 0, 12, 10] in frame x 0, y 20, angle 0
      block 2, characters 6-7: box [30, 0, 42, 10] in frame x 0, y 20, angle 0

    """
}

test "covering only spaces as well still passes" {
  expect report_on(line("a # b"), [rect(6, 0, 24, 10)]).starts_with("PASS\n")
  expect report_on(line("a # b"), [rect(6, 0, 24.0001, 10)]).starts_with("FAIL\n")
}

test "a sliver along a passage is one line, and isn't rounded to nothing" {
  expect report_on(line("###"), [rect(0, 0.0001, 18, 10)])
    .contains("characters 1-3: under 0.1% shows, within x 0 to 18, y 0 to 0.0001\n")
  expect report_on(line("#"), [rect(0, 0, 0.0001, 10)]).contains("over 99.9% shows")
}

test "a sliver of turned text is located on the page" {
  expect report_on(line("#", Frame { x: 100, y: 50, angle: 90 }), [rect(90, 50, 100, 55)])
    .contains("16.7% shows, within x 90 to 100, y 55 to 56\n")
}

test "quoted text can't add lines or drive the terminal" {
  expect report_on(line("a\n\u{1b}b"), [rect(0, 0, 24, 10)])
    .contains("\"a\u{fffd}\u{fffd}b\" is hidden")
}

test "a flag names each word that a proposal touches" {
  expect report_for([line("#####"), line("ab cdef g", Frame { y: 9.5 })], []).ends_with("""
      block 1, characters 1-5: box [0, 0, 30, 10] in frame x 0, y 0, angle 0
        FLAGGED: overlaps "ab" at block 2, characters 1-2
        FLAGGED: overlaps "cd" at block 2, characters 4-5
        FLAGGED: meets the edge of "e" at block 2, character 6

    """)
}

type Shift = Int where -14 <= it <= 14

test "the flags name just the neighbors that reach a rectangle" (offsets: List<(Shift, Shift)>) {
  var blocks: List<Block> = [line("#")]
  var expected = "  block 1, character 1: box [0, 0, 6, 10] in frame x 0, y 0, angle 0\n"
  for (x, y) in offsets {
    blocks.push(line("a", Frame { x: Points(x), y: Points(y) }))
    if x.abs() <= 6 and y.abs() <= 10 {
      how = if x.abs() < 6 and y.abs() < 10 { "overlaps" } else { "meets the edge of" }
      expected.add("    FLAGGED: {how} \"a\" at block {blocks.size}, character 1\n")
    }
  }

  report = report_for(blocks, [])
  expect report.ends_with("Proposed rectangles:\n{expected}")
  expect report.contains("(1 flagged)") == expected.contains("FLAGGED")
}

// What's drawn over one character, and how the report words that for secret and for innocent text.
table Drawing | withheld_line: Str             | innocent_line: Str {
  nothing     | " all shows, with no blackout" | ""
  tint        | " all shows through a blackout that isn't opaque" | "is under a blackout that isn't opaque"
  top_half    | " 50% shows"                   | "is 50% hidden"
  whole       | ""                             | "is hidden"
}

table Role | text: Str {
  secret   | "#"
  innocent | "a"
  space    | " "
}

fn blackout_over(index: Int, drawing: Drawing) -> Blackout? {
  left = Points(6 * index)
  match drawing {
    :nothing => none
    :tint => Blackout { box: rect(left, 0, left + 6, 10), opacity: 0.5 }
    :top_half => Blackout { box: rect(left, 0, left + 6, 5) }
    :whole => Blackout { box: rect(left, 0, left + 6, 10) }
  }
}

// What the lines under a title say about a character, counted from 1.
fn said_about(number: Int, title: Str, report: Str) -> List<Text> {
  part = report.split_text("\n\n").first_where(part => part.starts_with(title)) else return []
  part.lines()[1..].filter_map(entry => {
    (range, said) = entry.cut(':')
    (first, last) = (try range.words().last()).cut('-')
    if try first.to_int() <= number <= try (last else first).to_int() {
      "{said else ""}"
    } else {
      none
    }
  })
}

test "each exposed, covered or obscured character is listed once, and no other" (
  cells: List<(Role, Drawing)>,
) {
  text = cells.map(cell => cell.0.text).join("")
  blackouts =
    List.filled_by(cells.size, at => blackout_over(at, cells[at].1)).filter_map(drawn => drawn)
  report = report_for([line(text)], blackouts)
  for at, (role, drawing) in cells {
    exposed = said_about(at + 1, "Withheld but exposed", report)
    expect exposed.size == Int(role is :secret and drawing is not :whole)
    expect exposed.all(said => said.starts_with(drawing.withheld_line))
    expect said_about(at + 1, "Covered", report).size == Int(role is :secret and drawing is :whole)

    // A space may be quoted along with the innocent text on both sides of it.
    obscured = said_about(at + 1, "Innocent but obscured", report)
    expect role is :space or obscured.size == Int(role is :innocent and drawing is not :nothing)
    expect obscured.all(said => said.ends_with(drawing.innocent_line))
  }
}

// The report on a page where a list kept something at each of these places.
fn kept_report(blocks: [Block], places: [Place], reason: Reason, context: Context?) -> Text {
  findings = survey(masked_page(blocks))
  listing = Listing { kept: places.map(place => Kept { place, line: 1, reason }), absent: [3] }
  write(findings, propose(findings), listing, context)
}

fn quote_at(text: Str, index: Size, context: Context) -> Text {
  report = kept_report([line(text)], [Place { block: 0, index }], :inside_a_word, context)
  rest = report.cut_text("inside a word: ").1 else panic("there's no quote")
  rest.lines()[0]
}

test quote_at {
  "Your annual fee is due.", 5, 9 => `"Your annual fee"`
  "a Leeds b", 4, 3               => `" Leeds "`
  "L", 0, 100                     => `"L"`
  "say \"Leeds\"", 5, 5           => `"say "Leeds""`
  "a\n\u{1b}b\u{202e}", 2, 2      => "\"a\u{fffd}\u{fffd}b\u{fffd}\""
  "Mr ### MrsLee", 10, 6          => `"██ MrsLee"`
  "##eds", 0, 2                   => `"██e"`
}

// A character's text on the page, and in a quote.
table Glyph | text: Str  | quoted: Str {
  letter    | "a"        | "a"
  space     | " "        | " "
  empty     | ""         | ""
  several   | "Ann"      | "Ann"
  ligature  | "\u{fb03}" | "\u{fb03}"
  accent    | "\u{301}"  | "\u{301}"
  newline   | "\n"       | "\u{fffd}"
  secret    | "#"        | "█"
}

fn block_of(glyphs: [Glyph], at: Int) -> Block {
  var block = line("x".repeat(glyphs.size), Frame { y: Points(14 * at) })
  for index, glyph in glyphs { block.characters[index].text = glyph.text }
  block
}

test "a context adds its quote to each kept line, and changes nothing else" (
  rows: List<List<Glyph>>,
  context: Context,
  is_spared: Bool,
) {
  blocks = List.filled_by(rows.size, at => block_of(rows[at], at))
  places = page_of(blocks).places()
  reason: Reason = if is_spared { :spared_by(2) } else { :inside_a_word }
  why = if is_spared { "spared by line 2" } else { "inside a word" }
  var expected = kept_report(blocks, places, reason, none)
  for Place { block, index } in places {
    var around = ""
    for at, glyph in rows[block] {
      if (at - index).abs() <= context { around.add(glyph.quoted) }
    }

    plain = "  block {block + 1}, character {index + 1}: line 1, {why}"
    expect expected.count("{plain}\n") == 1
    expected = expected.replace("{plain}\n", "{plain}: \"{around}\"\n")
  }

  expect kept_report(blocks, places, reason, context) == expected
}
