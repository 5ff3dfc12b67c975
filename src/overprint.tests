import random
import ./page { Block, Character, Frame, Points }
import ./passages { left_of }
import ./samples { Shift, helvetica, printed, printed_by_letter }

table Secret | text: Str {
  bill       | "Bill Smith"
  jill       | "Jill Ann Willis"
  number     | "12045678"
}

// At 0.7, the outer printings of the two l's in "Bill" are copies of each other too.
table Reach | points: Points {
  near      | 0.3
  half      | 0.5
  far       | 0.7
}

type Side = Int where -1 <= it <= 1
type Sides = List<(Side, Side)> where it.size <= 4
data Embossing { reach: Reach, sides: Sides, is_by_word: Bool, seed: u32 }

// Prints each letter or word in its own spot and to each side of that, in a random order.
fn Embossing.of(self, characters: [Character]) -> List<Character> {
  var shifts: List<Shift> = [(0, 0)], rng = random.new(@seed)
  for (x, y) in @sides { shifts.push((@reach.points * x, @reach.points * y)) }

  var output = List<Character>(), start = 0
  for at, character in characters {
    if @is_by_word and character.text != " " and at + 1 < characters.size { continue }

    rng.shuffle(edit shifts)
    output.append(printed(characters[start..=at], shifts))
    start = at + 1
  }

  output
}

test "a secret is withheld, and no more, whatever the order of its printings" (
  secret: Secret,
  embossing: Embossing,
  frame: Frame,
) {
  characters = embossing.of(helvetica("{secret.text}."))
  expect left_of([Block { frame, characters }], secret.text) == ".".repeat(1 + embossing.sides.size)
}

test "a secret is found though later printings join two of its letters into one stack" {
  characters = printed_by_letter(helvetica("Bob ll"), [(0, 0), (0.7, 0), (-0.7, 0)])
  expect left_of([Block { characters }], "Bob ll") == ""
}

// For each letter, whether another layer reads it as a 0.
type Misreading = [Bool; 15]
type Misreadings = List<Misreading> where it.size <= 2
type Grouping = by_layer | by_character | one_block

fn misread(characters: [Character], misreading: Misreading) -> List<Character> {
  List.filled_by(characters.size, at => {
    if misreading[at] { Character { ..characters[at], text: "0" } } else { characters[at] }
  })
}

test "a bold secret is withheld whatever other layers are listed before and after it" (
  secret: Secret,
  embossing: Embossing,
  before: Misreadings,
  after: Misreadings,
  grouping: Grouping,
) {
  plain = helvetica(secret.text)

  // Text that's printed a word at a time needs its own block, if it's between two other layers.
  is_plain_to_see = grouping is :by_layer or before.is_empty() or after.is_empty()
  bold = Embossing { ..embossing, is_by_word: embossing.is_by_word and is_plain_to_see }
  layers = before.map(wrong => misread(plain, wrong))
    + [bold.of(plain)]
    + after.map(wrong => misread(plain, wrong))
  blocks: List<Block> = match grouping {
    :by_layer => layers.map(characters => Block { characters })
    :by_character =>
      layers.flat_map(layer => layer.map(character => Block { characters: [character] }))
    :one_block => [Block { characters: layers.flat_map(layer => layer) }]
  }

  expect left_of(blocks, secret.text) == ""
}

test "a bold ligature is read as a double letter though it's typed on underscores" {
  plain = printed_by_letter(helvetica("Jef"), [(0, 0), (0.3, 0)])
  underscores = helvetica("Jef").map(letter => Character { ..letter, text: "_" })
  characters = (plain + plain[4..] + underscores).sorted_by(character => character.box.left)
  expect left_of([Block { characters }], "Jeff") == ""
}
