import ./page { Block, Character, Coordinate, Frame, Points }
import ./passages { withheld_places }
import ./samples { line, one_box, page_of, rect, row }
import ./search { search }
import ./secrets

// Each secret is what isn't in lower case.
table Sample | secret: Str      | text: Str {
  name       | "Bob Roy"        | "paid to BOB \nROY on a day"
  short      | "Ann"            | "for ANN or for \nfees"
  number     | "4412 5678 9012" | "card 4412 5678 \n9012 is due"
}

type Unit = letter | word | line
type Slip = faithful | misread | dropped | specked

// `slips` says what becomes of each word. A speck is a mark that's read in the space after it.
data Scan { unit: Unit, has_spaces: Bool, is_lower_case: Bool, slips: [Slip; 7] }

// A character, and which letter, word and line of the text it begins in.
data Glyph { character: Character, units: [Int; 3], is_secret: Bool }

fn Scan.of(self, text: Str, shift: Points) -> List<Glyph> {
  var glyphs = List<Glyph>(), word = 0, row = 0, column = 0
  for at, c in text.char_list() {
    if c == '\n' {
      row += 1
      column = 0
      continue
    }

    (left, top) = (Points(6 * column) + shift, Points(12 * row) + shift)
    units = [Int(at), word, row]
    slip = @slips[word]
    seen: Char? = match (c, slip) {
      (' ', :specked) => '*'
      (' ', _) => if @has_spaces or @unit is :line { ' ' } else { none }
      (_, :dropped) => none
      (_, :misread) => if column % 2 == 0 { '?' } else { c }
      else => if @is_lower_case { c.lower_ascii() } else { c }
    }

    column += 1
    if c == ' ' { word += 1 }

    read = seen else continue
    letters = [text[..=at].trim_end().bytes.last(), text[at..].trim_start().bytes.first()]
    is_secret = letters.all(letter => letter is not some('a'..='z'))
    if edit glyphs.last() is some(last)
        and last.units[Int(@unit)] == units[Int(@unit)]
        and (c != ' ' or @unit is :line) {
      last.character.text.push_char(read)
      last.character.box = rect(last.character.box.left, top, left + 6, top + 10)
    } else {
      character = Character { text: "{read}", box: rect(left, top, left + 6, top + 10) }
      glyphs.push(Glyph { character, units, is_secret })
    }
  }

  glyphs
}

// A layer's number, and a position in that layer.
type Id = (Int, Int)

// Lists the layers' characters in these groups, and returns those that the entry withholds.
fn withheld_from(layers: [List<Glyph>], groups: [List<Id>], frame: Frame, entry: Str) -> Set<Id> {
  blocks = groups.map(ids => Block {
    frame,
    characters: ids.map(((layer, at)) => layers[layer][at].character),
  })

  page = page_of(blocks)
  withheld = withheld_places(page, search(page, secrets.read(entry)).taken)
  Set.of(withheld.map(place => groups[place.block][place.index]))
}

type Grouping = by_turn | by_character | one_block
type Tenths = Int where -5 <= it <= 5

test "a secret that either layer spells is withheld, however they take turns" (
  sample: Sample,
  right: Scan,
  other: Scan,
  is_right_first: Bool,
  turn: Unit,
  grouping: Grouping,
  shift: Tenths,
  frame: Frame,
) {
  // README.md's limit: a secret is missed if each layer has something there that the other lacks.
  unevenness = other.slips.first_where(slip => slip is :dropped | :specked) else :faithful
  var slips = copy other.slips
  for edit slip in slips {
    if slip is :dropped | :specked { slip = unevenness }
  }

  var layers: List<List<Glyph>> = [
    Scan { ..right, slips: [:faithful; 7] }.of(sample.text, 0),
    Scan { ..other, slips }.of(sample.text, Points.units(1000 * shift)),
  ]

  if not is_right_first { layers.reverse() }

  whole =
    List.filled_by(2, layer => List.filled_by(layers[layer].size, at => (Int(layer), Int(at))))

  // A box may be listed among the other layer's, unless a dropped word would change which is first.
  largest = max(Int(turn), max(Int(right.unit), Int(other.unit)))
  unit = if unevenness is :dropped { largest } else { Int(turn) }
  by_turn =
    whole.flat_map(ids => ids).group_by(((layer, at)) => (layers[layer][at].units[unit], layer))
  turns = by_turn.keys().sorted().map(key => by_turn[key])
  groups: List<List<Id>> = match grouping {
    :by_turn => turns
    :by_character => turns.flat_map(ids => ids.map(id => List.filled(1, id)))
    :one_block => [turns.flat_map(ids => ids)]
  }

  expected = withheld_from(layers, whole, frame, sample.secret)
  withheld = withheld_from(layers, groups, frame, sample.secret)
  expect not expected.is_empty()

  // A line in one box may take the whole line along.
  has_line_boxes = right.unit is :line or other.unit is :line

  // A space is withheld if it's listed inside the secret. One that follows a dropped word, or a
  // word that's left out as a copy, may be listed far from where it's printed. It takes any speck
  // along.
  are_spaces_in_order = if right.unit == other.unit {
    unevenness is :faithful and right.has_spaces == other.has_spaces
  } else {
    unevenness is not :dropped
  }

  for id in whole.flat_map(ids => ids) {
    Glyph { character, is_secret, .. } = layers[id.0][id.1]
    if character.text is " " | "*" and not are_spaces_in_order { continue }

    if expected.has(id) { expect withheld.has(id) }
    if not is_secret and not has_line_boxes { expect not withheld.has(id) }
  }
}

// Whether the passage is found.
fn finds(passage: Text, blocks: List<Block>) -> Bool {
  _ = withheld_places(page_of(blocks, [:text(passage)])) catch _ { return false }

  true
}

// Whether a misread word with this box is left out of the layer that's listed around it.
fn is_other_layer(x: Coordinate, y: Coordinate, height: Coordinate) -> Bool {
  finds("Bob Roy", [
    one_box("Bob"),
    one_box("8ob", Frame { x, y }, height),
    one_box("Roy", Frame { x: 40 }),
  ])
}

test is_other_layer {
  8.9999, 4.9999, 10 => true
  9, 0, 10           => false
  0, 5, 10           => false
  0, -5, 20          => true
  0, -5, 20.0001     => false
  0, 0, 5            => true
  0, 0, 4.9999       => false
}

test "a watermark doesn't hide the layers that it's over" {
  watermark = Block { characters: [Character { text: "X", box: rect(-5, -20, 70, 30) }] }
  layers: List<Block> = [
    one_box("8ob"),
    one_box("Bob"),
    one_box("R0y", Frame { x: 24 }),
    one_box("Roy", Frame { x: 24 }),
  ]
  expect finds("Bob Roy", each(layers + [watermark], [watermark] + layers))
}

test "a layer is read with both letters of a ligature that has one box" {
  plain = line("Jefy").characters
  jeffy = Block { characters: plain[..3] + plain[2..] }
  jetty = row([("Jetty", 3, 21)])
  roy = line("Roy", Frame { x: 30 })
  expect finds(
    "Jeffy Roy",
    each(
      [jeffy, jetty, roy, one_box("R0y", Frame { x: 30 })],
      [jetty, jeffy, one_box("R0y", Frame { x: 30 }), roy],
    ),
  )
}
