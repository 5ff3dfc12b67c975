import ./page { Angle, Block, Character, Coordinate, Frame, Points }
import ./samples { line, page_of, rect, span }
import ./search { search }
import ./secrets

// Each part of `text` between bars is a block. Returns it with a # for each withheld character.
fn marked_by(text: Str, withhold: List<Passage>) -> Text {
  parts = text.split('|').list()
  blocks = List.filled_by(parts.size, at => line(parts[at], Frame { y: Points(20 * at) }))
  places = withheld_places(page_of(blocks, withhold))
  var output = ""
  for block, part in parts {
    if block > 0 { output.add("|") }
    for index, c in part.char_list() {
      output.push_char(if places.has(Place { block, index }) { '#' } else { c })
    }
  }

  output
}

fn marked(text: Str, passage: Text) -> Text { marked_by(text, [:text(passage)]) }

test marked {
  "To Ann Lee, hi", "Ann Lee"           => "To #######, hi"
  "ANN and ann", "Ann"                  => "### and ###"
  "Dear Ann |Lee.", "Ann Lee"           => "Dear ####|###."
  "AnnLee", " Ann  Lee "                => "######"
  "Ann\u{a0}L\u{ad}ee", "Ann Lee"       => "########"
  "Mr John-|son", "Johnson"             => "Mr #####|###"
  "-12 34 56-", "12-34-56"              => "-########-"
  "500 or \u{2212}500", "-500"          => "500 or ####"
  "O’Neil", "O'Neil"                    => "######"
  "Jose\u{301}, Jos\u{e9}", "JOS\u{c9}" => "#####, ####"
  "Gri\u{fb03}n", "griff"               => "####n"
  "Oʼ‛K", "O''K"                        => "####"
  "'Al's'", "'Al'"                      => "'##'s'"
  "Zoe¨, Zoe¨", "Zoe"                   => "####, ####"
  "¨Ozil", "Özil"                       => "¨####"
  "Jose´, Jose's", "José"               => "#####, ####'s"
  "Ann´s", "Ann"                        => "###´s"
  "Søren, Soren", "Soren"               => "Søren, #####"
  "„Al“", `"Al"`                        => "####"
  "YILMAZ, Yılmaz", "Yılmaz"            => "######, ######"
  "DEMİR, DEMI\u{307}R", "Demir"        => "#####, ######"
  "Żak, Zak", "żak"                     => "###, ###"
  "STRASSE", "Straße"                   => "#######"
  "_A_l_ Al", "_Al_"                    => "_###_ ##"
  "500 or -500", "_-500"                => "500 or ####"
  "121212", "1212"                      => "######"
  "asleep", "Lee"                       => "as###p"
}

test "a span names just those characters" {
  expect marked_by("Lee|Lee Lee", [span(2, 5, 7), span(1, 1, 1), span(2, 6, 6)]) == "#ee|Lee ###"
}

test "a passage that names nothing is refused" {
  expect marked_by("Ann", [:text("Ann"), :text("Anne")]) fails BadPassage {
    index: 1,
    problem: :not_found,
  }

  expect marked("Ann", each("", " \n", "'", "__", "´ ¨\u{301}’")) fails BadPassage {
    index: 0,
    problem: :blank,
  }

  bad = each(
    span(0, 1, 1),
    span(2, 1, 1),
    span(1, 0, 1),
    span(1, 1, 4),
    span(1, 2, 1),
    span(Int.min_value(), 1, 1),
  )
  expect marked_by("Ann", [bad]) fails BadPassage { index: 0, problem: :bad_span }
}

type Letter = a | b
type Word = List<Letter> where 1 <= it.size <= 3
type Letters = List<Letter> where it.size <= 30

test "a character is withheld just when it's in some occurrence" (letters: Letters, word: Word) {
  text = letters.map(letter => letter.name).join("")
  wanted = word.map(letter => letter.name).join("")
  if not text.contains(wanted) {
    expect marked(text, wanted) fails BadPassage { problem: :not_found, .. }
    return
  }

  var expected = copy text.bytes
  for start in 0..text.size {
    if text[start..].starts_with(wanted) {
      for at in start..start + wanted.size { expected[at] = '#' }
    }
  }

  expect marked(text, wanted).bytes == expected
}

test "two accents on one letter are found in either order, even as characters of their own" {
  name = each("Vi\u{1ec7}t", "Vi\u{ea}\u{323}t", "Vie\u{302}\u{323}t", "Vie\u{323}\u{302}t")
  expect marked("Vi\u{1ec7}t, Vi\u{ea}\u{323}t, Vie\u{302}\u{323}t", name) == "####, #####, ######"
  arabic = "\u{645}\u{651}\u{64e}\u{62f}"
  expect marked(arabic, arabic) == "####"
}

test "a withheld letter takes its accent along" {
  expect marked("Jose\u{301}, Jos\u{e9}", "Jose") == "#####, ####"
}

// The rest is about how copies, what's beneath them and a list add to what the passages name.

// Whether withholding the first character of "11" also withholds a character that's printed at x.
fn takes_along(text: Str, x: Coordinate) -> Bool {
  page = page_of([line("11"), line(text, Frame { x })], [span(1, 1, 1)])
  places = withheld_places(page)
  not places.has(Place { block: 0, index: 1 }) and places.has(Place { block: 1, index: 0 })
}

test "a second printing of a withheld character in the same spot is withheld too" {
  expect takes_along("1", each(Coordinate(0), 0.3, -2.9))
  expect not takes_along("1", each(Coordinate(3), -6, 40))
}

test "so is another text, if more than half of it is there" {
  expect takes_along("7", each(Coordinate(0), 2.9999, -2.9999))
  expect not takes_along("7", each(Coordinate(3), -3, -6, 40))
}

test "a character that's taken from beneath brings its copies, but nothing else" {
  blocks = [("1", 0), ("7", 2), ("7", 4), ("7", 6), ("8", 4)].map(((text, x)) => line(text, Frame {
    x: Points(x),
  }))

  withheld = withheld_places(page_of(blocks, [span(1, 1, 1)]))
  expect withheld.map(place => Int(place.block)).sorted() == [0, 1, 2, 3]
}

// A character on a coarse grid, so that areas and heights often tie.
type Step = Int where 0 <= it <= 4
type Extent = Int where 1 <= it <= 5
data Tile { letter: Letter, is_named: Bool, x: Step, y: Step, width: Extent, height: Extent }
type Tiles = List<Tile> where it.size <= 10

fn Tile.has(self, x: Int, y: Int) -> Bool { @x <= x < @x + @width and @y <= y < @y + @height }

fn Tile.is_mostly_in(self, others: [Tile]) -> Bool {
  var squares = 0
  for x in @x..@x + @width {
    for y in @y..@y + @height {
      if others.any(other => other.has(x, y)) { squares += 1 }
    }
  }

  2 * squares > @width * @height
}

// At these sizes, two tiles whose centers are close always overlap.
fn Tile.is_copy_of(self, other: Tile) -> Bool {
  twice_right = 2 * @x + @width - 2 * other.x - other.width
  twice_down = 2 * @y + @height - 2 * other.y - other.height
  is_centered = 25 * (twice_right.pow(2) + twice_down.pow(2)) <= min(@height, other.height).pow(2)
  @letter == other.letter
    and (is_centered or (@is_mostly_in([other]) and other.is_mostly_in([self])))
}

fn Tile.block(self, frame: Frame) -> Block {
  box = rect(Points(@x), Points(@y), Points(@x + @width), Points(@y + @height))
  Block { frame, characters: [Character { text: @letter.name, box }] }
}

fn and_their_copies(take chosen: List<Tile>, tiles: [Tile]) -> List<Tile> {
  for _ in tiles {
    for tile in tiles {
      if chosen.any(other => tile.is_copy_of(other)) { chosen.push_unique(tile) }
    }
  }

  chosen
}

test "what's withheld from overlapping text is what a count of squares says" (tiles: Tiles) {
  listed = and_their_copies(tiles.filter(tile => tile.is_named), tiles)
  beneath =
    tiles.filter(tile => tile.is_mostly_in(listed.filter(over => over.height <= 2 * tile.height)))
  expected = and_their_copies(listed + beneath, tiles)

  var withhold = List<Passage>()
  for at, tile in tiles {
    if tile.is_named { withhold.push(span(at + 1, 1, 1)) }
  }

  frame = Frame { x: 72, y: 300, angle: each(Angle(0), 90) }
  blocks = tiles.map(tile => tile.block(frame))
  withheld = withheld_places(page_of(blocks, withhold))
  for block, tile in tiles {
    expect withheld.has(Place { block, index: 0 }) == expected.has(tile)
  }
}

// Each line is an entry, or a phrase to spare.
type ListLines = List<(Word, Bool)> where it.size <= 4

test "a list only adds to what the passages withhold, however the text overlaps" (
  tiles: Tiles,
  first: Word,
  rest: ListLines,
  frame: Frame,
) {
  var list = "", withhold = List<Passage>()
  for (word, is_phrase) in rest + [(first, false)] {
    list.add("{if is_phrase { "keep:" } else { "" }} {word.map(letter => letter.name).join("")}\n")
  }

  for at, tile in tiles {
    if tile.is_named { withhold.push(span(at + 1, 1, 1)) }
  }

  page = page_of(tiles.map(tile => tile.block(frame)), withhold)
  expect withheld_places(page, search(page, secrets.read(list)).taken)
    .has_all(withheld_places(page))
}
