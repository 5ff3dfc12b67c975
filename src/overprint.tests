import random
import ./page { Block, Character, Coordinate, Frame, Points }
import ./passages { BadPassage, withheld_places }
import ./samples { Shift, helvetica, line, page_of, printed, printed_by_letter, rect, text_left }

// Returns the text that's left once the passage is withheld.
fn left_of(blocks: List<Block>, passage: Text) -> Text {
  page = page_of(blocks, [:text(passage)])
  text_left(page, withheld_places(page)).join("")
}

// Each letter of `text` is printed where the digit below it says. Returns the text that's left.
fn left_in_columns(text: Str, columns: Str, passage: Text) -> Text {
  characters = List.filled_by(text.size, at => {
    left = Points(6 * Int(columns[at] - '0')) + Points.units(at * 100)
    Character { text: text[at..=at], box: rect(left, 0, left + 6, 10) }
  })

  left_of([Block { characters }], passage)
}

test "a passage is found in text that's printed twice, a letter or a word at a time" {
  expect left_in_columns("Bob,BBoobb..", "012344556677", "Bob") == ",.."
  expect left_in_columns("AAnnnnaa", "00112233", "Ann") == "aa"
  expect left_in_columns("AlAlBoBoCyCy", "010123234545", "Al Bo Cy") == ""
}

test "a passage is still found if two of its letters share a box" {
  expect left_in_columns("Jeff.", "01223", "Jeff") == "."
}

test "a passage is found if it's printed twice, and two of its letters share a box" {
  expect left_in_columns("Jeff,JJeeffff.", "01223445566667", "Jeff") == ",."
  expect left_in_columns("Jeff BBoobb.", "012234455667", "Jeff Bob") == "."
}

test "a bold double letter is found though it's only beside an apostrophe" {
  expect left_in_columns("OO''ffff ", "001122223", "O'ff") == " "
}

test "one letter that's printed twice needn't be read as a double letter" {
  expect left_in_columns("Bob,Boob.", "012345567", "Bob") == ",."
}

test "copies in a later layer of text aren't read as double letters" {
  expect left_in_columns(
    "1a2b3" + "1a2b3" + "bbaa",
    "01234" + "01234" + "3311",
    "ab",
  ) fails BadPassage { index: 0, problem: :not_found }
}

test "a double letter is found though each character has a block to itself" {
  printings =
    line("Jef").characters.flat_map(c => List.filled(if c.text == "f" { 4 } else { 2 }, c))
  blocks = printings.map(character => Block { characters: [character] })
  expect withheld_places(page_of(blocks, [:text("Jeff")])).size == 8
}

test "a bold ligature is read as a double letter though it's typed on underscores" {
  plain = printed_by_letter(helvetica("Jef"), [(0, 0), (0.3, 0)])
  underscores = helvetica("Jef").map(letter => Character { ..letter, text: "_" })
  characters = (plain + plain[4..] + underscores).sorted_by(character => character.box.left)
  expect left_of([Block { characters }], "Jeff") == ""
}

test "a secret is found though later printings join two of its letters into one stack" {
  characters = printed_by_letter(helvetica("Bob ll"), [(0, 0), (0.7, 0), (-0.7, 0)])
  expect left_of([Block { characters }], "Bob ll") == ""
}

// A ligature's letters are listed as characters with one box, or else as one character.
table Ligature | texts: Str {
  ff           | "f f"
  ffi          | "f f i"
  tt           | "t t"
  ft           | "f t"
  single       | "\u{fb00}"
}

type Lone = a | f | t
type Times = Int where 1 <= it <= 3
data Syllable { before: Ligature?, letter: Lone }
type Syllables = List<Syllable> where 1 <= it.size <= 2

// Each word is printed in its own way, and so is the space after it.
data PrintedWord {
  syllables: Syllables,
  ending: Ligature?,
  times: Times,
  space_times: Times,
  is_shifted: Bool,
  is_glyph_at_a_time: Bool,
}

type PrintedLine = List<PrintedWord> where 1 <= it.size <= 4

// The texts in each of the word's columns.
fn PrintedWord.glyphs(self) -> List<Text> {
  var glyphs = List<Text>()
  for syllable in @syllables {
    if syllable.before is some(ligature) { glyphs.push(ligature.texts) }
    glyphs.push(syllable.letter.name)
  }

  if @ending is some(ligature) { glyphs.push(ligature.texts) }
  glyphs
}

fn PrintedWord.block(self, x: Coordinate) -> Block {
  glyphs = @glyphs()
  var strokes = List<(Int, Int)>()
  for time in 0..@times {
    for column in 0..glyphs.size { strokes.push((column, time)) }
  }

  if @is_glyph_at_a_time { strokes.sort() }
  for time in 0..@space_times { strokes.push((glyphs.size, time)) }

  var characters = List<Character>()
  for (column, time) in strokes {
    left = Points(6 * column) + Points.units(if @is_shifted { 2500 * time } else { 0 })
    box = rect(left, 0, left + 6, 10)
    if glyphs.get(column) is some(glyph) {
      for text in glyph.words() { characters.push(Character { text, box }) }
    } else {
      characters.push(Character { text: " ", box })
    }
  }

  Block { frame: Frame { x }, characters }
}

test "words are withheld as a person reads them, however they're printed" (words: PrintedLine) {
  blocks = List.filled_by(words.size, at => words[at].block(Points(40 * at)))
  for first in 0..words.size {
    for end in first + 1..=words.size {
      passage = words[first..end].flat_map(word => word.glyphs()).join("")
      page = page_of(blocks, [:text(passage)])
      withheld = withheld_places(page)
      for place in page.places() {
        if first <= place.block < end and page.text_at(place) != " " { expect withheld.has(place) }
      }
    }
  }
}

// Widths in hundredths of the height. Each letter is followed by a gap of 13.
table Proportional | width: Int {
  i                | 11
  l                | 12
  t                | 25
  m                | 80
}

type Name = List<Proportional> where 1 <= it.size <= 6
type Height = Int where 4 <= it <= 72
type Offset = Int where -10 <= it <= 10

test "a bold name is withheld, and no more, however narrow its letters and whatever its size" (
  name: Name,
  height: Height,
  shift: Offset,
  times: Times,
  frame: Frame,
) {
  hundredth = Points.units(height * 100)
  var characters = List<Character>(), pen = 0
  for (text, width) in name.map(letter => (letter.name, letter.width)) + [(".", 11)] {
    for time in 0..times {
      left = hundredth * (pen + time * shift)
      box = rect(left, 0, left + hundredth * width, Points(height))
      characters.push(Character { text, box })
    }

    pen += width + 13 + (times - 1) * shift.abs()
  }

  passage = name.map(letter => letter.name).join("")
  page = page_of([Block { frame, characters }], [:text(passage)])
  withheld = withheld_places(page)
  for place in page.places() { expect withheld.has(place) == (page.text_at(place) != ".") }
}

table Secret | text: Str {
  bill       | "Bill Smith"
  jill       | "Jill Ann Willis"
  number     | "12045678"
}

// At 0.7, the outer printings of the two l's in "Bill" are copies of each other too.
table Reach | points: Points {
  near      | 0.3
  half      | 0.5
  far       | 0.7
}

type Side = Int where -1 <= it <= 1
type Sides = List<(Side, Side)> where it.size <= 4
data Embossing { reach: Reach, sides: Sides, is_by_word: Bool, seed: u32 }

// Prints each letter or word in its own spot and to each side of that, in a random order.
fn Embossing.of(self, characters: [Character]) -> List<Character> {
  var shifts: List<Shift> = [(0, 0)], rng = random.new(@seed)
  for (x, y) in @sides { shifts.push((@reach.points * x, @reach.points * y)) }

  var output = List<Character>(), start = 0
  for at, character in characters {
    if @is_by_word and character.text != " " and at + 1 < characters.size { continue }

    rng.shuffle(edit shifts)
    output.append(printed(characters[start..=at], shifts))
    start = at + 1
  }

  output
}

test "a secret is withheld, and no more, whatever the order of its printings" (
  secret: Secret,
  embossing: Embossing,
  frame: Frame,
) {
  characters = embossing.of(helvetica("{secret.text}."))
  expect left_of([Block { frame, characters }], secret.text) == ".".repeat(1 + embossing.sides.size)
}

// For each letter, whether another layer reads it as a 0.
type Misreading = [Bool; 15]
type Misreadings = List<Misreading> where it.size <= 2
type Grouping = by_layer | by_character | one_block

fn misread(characters: [Character], misreading: Misreading) -> List<Character> {
  List.filled_by(characters.size, at => {
    if misreading[at] { Character { ..characters[at], text: "0" } } else { characters[at] }
  })
}

test "a bold secret is withheld whatever other layers are listed before and after it" (
  secret: Secret,
  embossing: Embossing,
  before: Misreadings,
  after: Misreadings,
  grouping: Grouping,
) {
  plain = helvetica(secret.text)

  // Text that's printed a word at a time needs its own block, if it's between two other layers.
  is_plain_to_see = grouping is :by_layer or before.is_empty() or after.is_empty()
  bold = Embossing { ..embossing, is_by_word: embossing.is_by_word and is_plain_to_see }
  layers = before.map(wrong => misread(plain, wrong))
    + [bold.of(plain)]
    + after.map(wrong => misread(plain, wrong))
  blocks: List<Block> = match grouping {
    :by_layer => layers.map(characters => Block { characters })
    :by_character =>
      layers.flat_map(layer => layer.map(character => Block { characters: [character] }))
    :one_block => [Block { characters: layers.flat_map(layer => layer) }]
  }

  expect left_of(blocks, secret.text) == ""
}
