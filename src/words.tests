import ./page { Block, Coordinate, Frame }
import ./samples { line, page_of, row, text_left }

// Returns the page's spelling, with a space wherever no word runs on.
fn words_in(blocks: List<Block>) -> Text {
  page = page_of(blocks)
  text = text_left(page).join("")
  spelled = spelling(text, keeps_dashes: true) else []
  letters = Words(page, Set.of(page.places())).letters
  expect letters.with_dashes.size == spelled.size
  expect letters.without_dashes.size == (spelling(text, keeps_dashes: false) else []).size

  var output = ""
  for at, letter in letters.with_dashes {
    expect letter.runs_in == (at > 0 and letters.with_dashes[at - 1].runs_out)
    if at > 0 and not letter.runs_in { output.add(" ") }
    output.push_char(spelled[at])
  }

  output
}

// It makes no difference whether the text is one character or many.
fn split(text: Str) -> Text {
  words = words_in([line(text)])
  expect words_in([row([(text, 0, 6)])]) == words
  words
}

test split {
  "Ann's annual fee"           => "ann s annual fee"
  "Ann´s Lee-Smith"            => "ann s lee - smith"
  "x4412y 94412.00"            => "x 4412 y 94412.00"
  "1,234.5, 6..7 .8 a.b 9.c"   => "1,234.5 , 6 . . 7 . 8 a . b 9 . c"
  "４４．０ ٤٤"                => "44.0 ٤٤"
  "致王明先生 Иван"            => "致 王 明 先 生 иван"
  "M¨uller Zoe\u{308}\u{323}y" => "muller zoey"
  "1\u{301}.\u{301}2"          => "1.2"
  "Gri\u{fb03}n Weiß"          => "griffin weiss"
  "Ann™ 4412²"                 => "ann t m 4412 2"
  "An\u{ad}na An\u{200b}na"    => "an na an na"
}

test "a gap or a new line ends a word, but a new block needn't" {
  expect words_in([line("Al"), line("so", Frame { x: 13 })]) == "also"
  expect words_in([line("Al"), line("so", each(Frame { x: 13.0001 }, Frame { y: 14 }))]) == "al so"
}

test "a gap on either side of a point ends a number" {
  expect words_in([line("1."), line("2", Frame { x: 14 })]) == "1 . 2"
  expect words_in([line("1"), line(".2", Frame { x: 8 })]) == "1 . 2"
}

test "a character with no text ends a word" {
  expect words_in([row([("a", 0, 6), ("", 6, 6.5), ("b", 6.5, 12)])]) == "a b"
}

test "an accent is passed over wherever it's drawn, but doesn't close a gap" {
  accent = each(("¨", Coordinate(1), Coordinate(5)), ("¨", 7, 11), ("¨", 50, 56))
  expect words_in([row([("o", 0, 6), accent, ("e", 6, 12)])]) == "oe"
  expect words_in([row([("o", 0, 6), accent, ("e", 56, 62)])]) == "o e"
}

test "the letters line up with the spelling, whatever the text" (texts: List<Text>) {
  _ = words_in([row(texts.map(text => (text[..], Coordinate(0), Coordinate(6))))])
}
