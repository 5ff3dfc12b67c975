// Compares the search with a model that uses no Unicode tables.
import ./page { Block, Character }
import ./samples { page_of, rect }

// `twin` is another way to type a glyph. In `plain`, 2 is an acute accent, and 1 is any other.
table Glyph      | text: Str  | twin: Str  | plain: Str {
  e              | "e"        | "E"        | "e"
  capital_e      | "E"        | "\u{ff45}" | "e"
  e_acute        | "\u{e9}"   | "E\u{301}" | "e2"
  acute          | "\u{301}"  | "\u{341}"  | "2"
  dot_below      | "\u{323}"  | "\u{323}"  | "1"
  e_diaeresis    | "\u{eb}"   | "\u{a8}E"  | "e"
  diaeresis_sign | "\u{a8}"   | "\u{308}"  | "1"
  acute_sign     | "\u{b4}"   | "\u{b4}"   | "2"
  f              | "f"        | "F"        | "f"
  ligature       | "\u{fb00}" | "fF"       | "ff"
  pair           | "fe"       | "F E"      | "fe"
  space          | " "        | "\n"       | ""
  no_break_space | "\u{a0}"   | " "        | ""
  soft_hyphen    | "\u{ad}"   | "\u{200b}" | ""
  hyphen         | "-"        | "\u{2014}" | "-"
  minus          | "\u{2212}" | "-"        | "-"
  apostrophe     | "\u{2019}" | "'"        | ""
  backtick       | "`"        | "\u{2032}" | ""
  underscore     | "_"        | "\u{ff3f}" | ""
  unrecognized   | ""         | " "        | ""
}

fn past_accents(glyphs: [Glyph], start: Int) -> Int {
  var end = start
  while glyphs.get(end) is some(:acute | :dot_below | :diaeresis_sign) { end += 1 }
  end
}

// The letters, each with the range of glyphs that it's from.
fn plain_letters(glyphs: [Glyph], keeps_dashes: Bool) -> List<(u8, Int, Int)> {
  var letters = List<(u8, Int, Int)>(), start = 0
  while start < glyphs.size {
    end = past_accents(glyphs, start + 1)
    for letter in glyphs[start].plain.bytes.filter(c => not c.is_digit()) {
      if keeps_dashes or letter != '-' { letters.push((letter, start, end)) }
    }

    start = end
  }

  letters
}

// The positions of the glyphs that a passage names, or none if it's blank.
fn model(glyphs: [Glyph], passage: [Glyph]) -> Set<Int>? {
  dashed = plain_letters(passage, true).map(letter => letter.0)
  keeps_dashes = try dashed.first() == '-' or try dashed.last() == '-'
  wanted = plain_letters(passage, keeps_dashes).map(letter => letter.0)
  letters = plain_letters(glyphs, keeps_dashes)
  ends_with_acute = passage.map(glyph => glyph.plain).join("").replace("1", "").ends_with("2")
  var named = Set<Int>()
  for end in 1..=letters.size {
    tail = letters[..end].last_items(wanted.size)
    if tail.map(letter => letter.0) == wanted {
      var after = tail[tail.size - 1].2
      if ends_with_acute and glyphs.get(after) is some(:acute_sign) {
        after = past_accents(glyphs, after + 1)
      }

      for at in tail[0].1..after { named.add(at) }
    }
  }

  named
}

type Line = List<Glyph> where it.size <= 8
type Lines = List<Line> where it.size <= 4
type Word = List<Glyph> where 1 <= it.size <= 3

fn expect_agreement(lines: [Line], passage: [Glyph]) {
  blocks = lines.map(glyphs => Block {
    characters: glyphs.map(glyph => Character { text: glyph.text, box: rect(0, 0, 6, 10) }),
  })

  page = page_of(blocks)
  found = Query.of(passage.map(glyph => glyph.twin).join("")).map(query => {
    reading = Reading(page, page.places())
    places = reading.matches(query)
    expect Set.of(reading.occurrences(query).flat_map(one => reading.places_of(one))) == places
    Set.of(places.map(place => lines[..place.block].sum(line => line.size) + place.index))
  })

  expect found == model(lines.flat_map(line => line), passage)
}

test "a passage names the characters that the model does" (lines: Lines, passage: Word) {
  expect_agreement(lines, passage)
}

test "so does each stretch of the page's own text" (lines: Lines) {
  glyphs = lines.flat_map(line => line)
  for start in 0..glyphs.size {
    for end in start + 1..=min(start + 5, glyphs.size) {
      expect_agreement(lines, glyphs[start..end])
    }
  }
}
