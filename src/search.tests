import ./page { Block, Character, Frame, Passage, Points }
import ./passages { withheld_places }
import ./samples { bold, in_turn, line, one_box, page_of, rect, span, text_left }

// Returns the text that's left in each block, and what the report would say.
fn outcome(blocks: List<Block>, list: Str, withhold: List<Passage> = []) -> (List<Text>, Listing) {
  page = page_of(blocks, withhold)
  found = search(page, secrets.read(list))
  withheld = withheld_places(page, found.taken)
  (text_left(page, withheld), found.listing(withheld))
}

fn left_by_list(text: Str, list: Str) -> Text { outcome([line(text)], list).0[0] }

test left_by_list {
  "Ann's annual, Joann", "Ann"                => "'s annual, Joann"
  "x4412. 94412.00 4412,5 1.4412", "4412"     => "x. 94412.00 4412,5 1.4412"
  "GB29NWBK60161331926819", "60-16-13\n31926" => "GB29NWBK31926819"
  "xA.B.C.D.Ex", "a.b.c.d.e"                  => "xA.B.C.D.Ex"
  "xMeisslx xMüllex", "Meißl\nMu\u{308}lle"   => "xx xMüllex"
  "3-500 -5000", "-500"                       => "3 -5000"
  "44.12 44.", "44."                          => "44.12 "
  "Zoe¨ Zoe¨y M¨Zoe", "Zoe"                   => " Zoe¨y M¨Zoe"
  "Jose´ Ann´s", "José\nAnn"                  => " ´s"
  "Gri\u{fb03}n Gri\u{fb00}", "Griff"         => "Gri\u{fb03}n "
  "致王明先生", "王明"                        => "致先生"
}

fn kept_at(block: Size, index: Size, line: Int, reason: Reason = :inside_a_word) -> Kept {
  Kept { place: Place { block, index }, line, reason }
}

test "what's kept is listed in the page's order, and what's absent in the list's" {
  blocks: List<Block> = [line("sleep Alan"), line("Leeds", Frame { y: 14 })]
  expect outcome(blocks, "Roy\nLee\nAla\n\nAl\nBob").1 == Listing {
    kept: [kept_at(0, 1, 2), kept_at(0, 6, 3), kept_at(0, 6, 5), kept_at(1, 0, 2)],
    absent: [1, 6],
  }
}

test "an occurrence is listed until the last of its characters is withheld" {
  expect outcome([line("Leeds")], "Lee", [span(1, 1, 2)]).1.kept == [kept_at(0, 0, 1)]
  expect outcome([line("Leeds")], "Lee", [span(1, 1, 3)]).1 == Listing { kept: [], absent: [] }
  expect outcome([line("Leeds")], "Lee\nLeeds").1 == Listing { kept: [], absent: [] }
}

test "a character is listed once for an entry, and goes if any occurrence in it is whole" {
  expect outcome([one_box("Alps also")], "Al").1.kept == [kept_at(0, 0, 1)]
  expect outcome([one_box("Alps, Al")], "Al") == ([""], Listing { kept: [], absent: [] })
}

test "bold text has the words that it has without its copies" {
  expect outcome([bold("Bob Bobby")], "Bob")
    == (["  BBoobbbbyy"], Listing { kept: [kept_at(0, 8, 1)], absent: [] })
}

test "bold text is also read with its copies, which end a word" {
  expect outcome([bold("Also")], "Al").0 == ["ssoo"]
  expect outcome([bold("Leeds")], "Lee").1.kept == [kept_at(0, 0, 1), kept_at(0, 1, 1)]
}

test "a line that's printed twice has each printing listed once" {
  expect outcome([line("Leeds"), line("Leeds")], "Lee").1.kept
    == [kept_at(0, 0, 1), kept_at(1, 0, 1)]
}

test "a phrase spares only what's entirely within a whole occurrence of it" {
  list = "Lee\nAnn Lee\nkeep: Lee Street"
  expect left_by_list("Lee, LEE-STREET", list) == ", LEE-STREET"
  expect left_by_list("Lee Streets", list) == " Streets"
  expect left_by_list("Ann Lee Street", list) == " Street"
  expect left_by_list("-500 Club, -500", "-500\nkeep: -500 Club") == "-500 Club, "
  expect left_by_list("A-B -5 C, -5", "-5\nkeep: AB 5C") == "A-B -5 C, "
}

test "the first phrase that spares an occurrence is named, unless it's inside a word" {
  list = "keep: Lee Lane\nLee\nkeep: Lee Street\nkeep: Old Lee Street\nkeep: Leeds"
  expect outcome([line("Old Lee Street, Leeds")], list).1
    == Listing { kept: [kept_at(0, 4, 2, :spared_by(3)), kept_at(0, 16, 2)], absent: [] }
}

test "a long entry that's inside a word is only kept for being spared" {
  expect outcome([line("Johnsons Ltd")], "Johnson\nkeep: Johnsons Ltd").1.kept
    == [kept_at(0, 0, 1, :spared_by(2))]
}

test "a phrase spares nothing that a passage withholds" {
  expect outcome([line("Lee Street")], "Lee\nkeep: Lee Street", [:text("Lee")])
    == ([" Street"], Listing { kept: [], absent: [] })
}

test "a phrase spares only its own part of a character's text" {
  list = "Lee\nkeep: Lee Street"
  expect outcome([one_box("Lee Street, Mr Lee")], list).0 == [""]
  expect outcome([one_box("Lee Street, Leeds, Lee Street")], list).1.kept
    == [kept_at(0, 0, 1), kept_at(0, 0, 1, :spared_by(2))]
}

test "a phrase spares its entry in every reading of overprinted text" {
  expect outcome([bold("Al Street")], "Al\nkeep: Al Street").0 == ["AAll  SSttrreeeett"]

  // The two letters of this "ff" share a box, so the page is also read as "Lee Ofice".
  plain = line("Lee Ofice").characters
  expect outcome([Block { characters: plain[..6] + plain[5..] }], "Lee\nkeep: Lee Office")
    == (["Lee Office"], Listing { kept: [kept_at(0, 0, 1, :spared_by(2))], absent: [] })
}

test "a phrase spares a copy of one of its words" {
  name = line("Lee", Frame { x: 24 })
  blocks: List<Block> = [line("Old"), name, name, line("Street", Frame { x: 48 })]
  expect outcome(blocks, "Lee\nkeep: Old Lee Street").0 == ["Old", "Lee", "Lee", "Street"]
}

test "a phrase spares an entry that takes a ´ after it" {
  expect left_by_list("Mr Jose´", "José\nkeep: Mr Jose") == "Mr Jose´"
}

test "a phrase spares its entry in two layers that take turns, if both spell it" {
  list = "Lee\nkeep: Old Lee Street"
  expect outcome(in_turn([("Old", "Old"), ("Lee", "Lee"), ("Street", "Street")]), list)
    == (
      ["Old", "Old", "Lee", "Lee", "Street", "Street"],
      Listing {
        kept: [kept_at(2, 0, 1, :spared_by(2)), kept_at(3, 0, 1, :spared_by(2))],
        absent: [],
      },
    )
}

test "a phrase doesn't spare the other layer's secret that's listed in the middle of it" {
  blocks = in_turn([("Old", "Mrs"), ("Oak", "Ann"), ("Street", "paid")])
  expect outcome(blocks, "Ann\nkeep: Old Oak Street").0 == ["Old", "Mrs", "", "", "Street", "paid"]
}

test "a short entry is whole in a layer that takes turns by letter, even on a form's zeros" {
  typed = line("4412").characters.flat_map(digit => [Character { ..digit, text: "0" }, digit])
  block = Block { characters: typed + line("000000").characters[4..] }
  expect outcome([block], "4412") == (["00"], Listing { kept: [], absent: [] })
}

test "a word isn't cut short by a stamp, or by being partly bold" {
  stamp = line(each("XXX", "X"), Frame { x: each(Points(0), 18) })
  expect outcome([line("annual"), stamp], "Ann").1.kept == [kept_at(0, 0, 1)]

  partly_bold = Block { characters: bold("Bob").characters + line("Bobby").characters[3..] }
  expect outcome([partly_bold], "Bob")
    == (["BBoobbby"], Listing { kept: [kept_at(0, 0, 1)], absent: [] })
}

test "a phrase isn't put together from bold words that are apart, or cut short by a stamp" {
  list = "Lee\nkeep: Lee Street"
  blocks: List<Block> = [
    bold("Lee"),
    line("lives at", Frame { y: 14 }),
    bold("Street", Frame { y: 28 }),
  ]
  expect outcome(blocks, list).0[0] == ""
  expect outcome([line("X", Frame { x: 60 }), line("Lee Streets")], list).0[1] == " Streets"
}

// The rest compares the search with a model of the rules, on plain ASCII that's never overprinted.
// In `plain`, ^ is an accent and # is a letter that has no case.
table Glyph  | text: Str  | plain: Str {
  a          | "a"        | "a"
  capital_a  | "Á"        | "a"
  ligature   | "\u{fb00}" | "ff"
  one        | "1"        | "1"
  ones       | "111"      | "111"
  point      | "."        | "."
  words      | "a a1"     | "a a1"
  space      | " "        | " "
  underscore | "_"        | " "
  dash       | "\u{2013}" | "-"
  accent     | "¨"        | "^"
  chinese    | "王"       | "#"
}

// A character's text, and how far it is from the one before.
table Spacing | units: Int {
  touching    | 0
  close       | 10_000
  apart       | 10_001
}

data Printed { glyph: Glyph, spacing: Spacing }
type PrintedText = List<Printed> where 1 <= it.size <= 12

// A line of the list is a stretch of the page's own text, so that it usually occurs.
type Count = Int where 0 <= it <= 11
data Stretch { start: Count, more: Count, is_phrase: Bool }
type Stretches = List<Stretch> where it.size <= 5

fn Stretch.of(self, printed: [Printed]) -> List<Glyph> {
  printed[@start % printed.size..].first_items(1 + @more / 2).map(one => one.glyph)
}

// The page's plain text without its accents, and with a bar for each gap. Each byte has the index
// of its character.
fn plain_text(printed: [Printed]) -> List<(u8, Int)> {
  var text = List<(u8, Int)>()
  for index, Printed { glyph, spacing } in printed {
    if spacing is :apart { text.push(('|', index)) }
    for c in glyph.plain.replace("^", "").bytes { text.push((c, index)) }
  }

  text
}

fn is_mid_word(text: [(u8, Int)], at: Int) -> Bool {
  bytes = text.map(((c, _)) => if c == 'f' { 'a' } else { c })
  [("a", "a"), ("1", "1"), ("1", ".1"), ("1.", "1")].any(
    ((before, after)) => bytes[..at].ends_with(before) and bytes[at..].starts_with(after)
  )
}

fn plain_query(glyphs: [Glyph]) -> Text {
  dashed = glyphs.map(glyph => glyph.plain).join("").replace(" ", "").replace("^", "")
  if dashed.starts_with("-") or dashed.ends_with("-") { dashed } else { dashed.replace("-", "") }
}

// Each occurrence's first and last bytes, and whether it's whole.
fn plain_occurrences(text: [(u8, Int)], wanted: Str) -> List<(Int, Int, Bool)> {
  skipped = if wanted.starts_with("-") or wanted.ends_with("-") { "| " } else { "| -" }
  letters = List.filled_by(text.size, at => Int(at)).filter(at => not skipped.has(text[at].0))
  var found = List<(Int, Int, Bool)>()
  for start, first in letters {
    run = letters[start..].first_items(wanted.size)
    if run.map(at => text[at].0) == wanted.bytes {
      last = run[run.size - 1]
      found.push((first, last, not is_mid_word(text, first) and not is_mid_word(text, last + 1)))
    }
  }

  found
}

// Returns the indexes of the withheld characters. Each line is a plain query, which may be a
// phrase.
fn model(printed: [Printed], lines: [(Text, Bool)]) -> (Set<Int>, Listing) {
  text = plain_text(printed)
  var withheld = Set<Int>(), left = List<(Int, Int, Int, Int)>(), absent = List<Int>()
  for at, (wanted, is_phrase) in lines {
    if is_phrase { continue }
    if plain_occurrences(text, wanted).is_empty() { absent.push(at + 1) }
    for (first, last, is_whole) in plain_occurrences(text, wanted) {
      var end = text[last].1 + 1
      while printed.get(end)?.glyph is some(:accent) { end += 1 }

      phrase = lines.find_where(
        ((other, spares)) => spares
          and plain_occurrences(text, other)
            .any(around => around.2 and around.0 <= first and last <= around.1)
      )
      if not is_whole and wanted.bytes.count(c => c is not ('.' | '-')) < 6 {
        left.push((text[first].1, at + 1, 0, end))
      } else if phrase is some(index) {
        left.push((text[first].1, at + 1, index + 1, end))
      } else {
        for index in text[first].1..end { withheld.add(index) }
      }
    }
  }

  var kept = List<Kept>()
  for (first, line, phrase, end) in left.sorted() {
    reason: Reason = if phrase == 0 { :inside_a_word } else { :spared_by(phrase) }
    for index in first..end {
      if not withheld.has(index) { kept.push_unique(kept_at(0, first, line, reason)) }
    }
  }

  (withheld, Listing { kept, absent })
}

test "a list withholds and reports what the model does" (
  printed: PrintedText,
  stretches: Stretches,
  frame: Frame,
) {
  var characters = List<Character>(), pen = Points(0)
  for Printed { glyph, spacing } in printed {
    pen += Points.units(spacing.units)
    characters.push(Character { text: glyph.text, box: rect(pen, 0, pen + 6, 10) })
    pen += 6
  }

  entry = each("a", "1", "1.1")
  var list = "{entry}\n", lines: List<(Text, Bool)> = [(entry, false)]
  for stretch in stretches {
    glyphs = stretch.of(printed)
    if plain_query(glyphs).is_empty() { continue }

    list.add(if stretch.is_phrase { "keep:" } else { "" })
    list.add(glyphs.map(glyph => glyph.text).join("") + "\n")
    lines.push((plain_query(glyphs), stretch.is_phrase))
  }

  page = page_of([Block { frame, characters }])
  found = search(page, secrets.read(list))
  withheld = withheld_places(page, found.taken)
  expect (Set.of(withheld.map(place => Int(place.index))), found.listing(withheld))
    == model(printed, lines)
}
