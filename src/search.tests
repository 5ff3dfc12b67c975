import ./page { Block, Character, Frame, Passage, Points, Span }
import ./passages { withheld_places }
import ./samples { line, rect }

// Returns the text that's left in each block, and what the report would say.
fn outcome(blocks: List<Block>, list: Str, withhold: List<Passage> = []) -> (List<Text>, Listing) {
  page = Page { blocks, blackouts: [], withhold }
  found = search(page, secrets.read(list))
  withheld = withheld_places(page, found.taken)
  var left: List<Text> = List.filled(blocks.size, "")
  for place in page.places() {
    if not withheld.has(place) { left[place.block].add(page.text_at(place)) }
  }

  (left, found.listing(withheld))
}

fn left_of(text: Str, list: Str) -> Text { outcome([line(text)], list).0[0] }

test left_of {
  "Ann's annual, Joann", "Ann"                => "'s annual, Joann"
  "x4412. 94412.00 4412,5 1.4412", "4412"     => "x. 94412.00 4412,5 1.4412"
  "GB29NWBK60161331926819", "60-16-13\n31926" => "GB29NWBK31926819"
  "xA.B.C.D.Ex", "a.b.c.d.e"                  => "xA.B.C.D.Ex"
  "xMeisslx xMüllex", "Meißl\nMu\u{308}lle"   => "xx xMüllex"
  "3-500 -5000", "-500"                       => "3 -5000"
  "44.12 44.", "44."                          => "44.12 "
  "Zoe¨ Zoe¨y M¨Zoe", "Zoe"                   => " Zoe¨y M¨Zoe"
  "Jose´ Ann´s", "José\nAnn"                  => " ´s"
  "Gri\u{fb03}n Gri\u{fb00}", "Griff"         => "Gri\u{fb03}n "
  "致王明先生", "王明"                        => "致先生"
}

fn kept_at(block: Size, index: Size, line: Int, reason: Reason = :inside_a_word) -> Kept {
  Kept { place: Place { block, index }, line, reason }
}

test "what's kept is listed in the page's order, and what's absent in the list's" {
  blocks: List<Block> = [line("sleep Alan"), line("Leeds", Frame { y: 14 })]
  expect outcome(blocks, "Roy\nLee\nAla\n\nAl\nBob").1 == Listing {
    kept: [kept_at(0, 1, 2), kept_at(0, 6, 3), kept_at(0, 6, 5), kept_at(1, 0, 2)],
    absent: [1, 6],
  }
}

fn span(first: Int, last: Int) -> Passage { :span(Span { block: 1, first, last }) }

test "an occurrence is listed until the last of its characters is withheld" {
  expect outcome([line("Leeds")], "Lee", [span(1, 2)]).1.kept == [kept_at(0, 0, 1)]
  expect outcome([line("Leeds")], "Lee", [span(1, 3)]).1 == Listing { kept: [], absent: [] }
  expect outcome([line("Leeds")], "Lee\nLeeds").1 == Listing { kept: [], absent: [] }
}

fn one_box(text: Str) -> Block {
  Block { characters: [Character { text, box: rect(0, 0, 90, 10) }] }
}

test "a character is listed once for an entry, and goes if any occurrence in it is whole" {
  expect outcome([one_box("Alps also")], "Al").1.kept == [kept_at(0, 0, 1)]
  expect outcome([one_box("Alps, Al")], "Al") == ([""], Listing { kept: [], absent: [] })
}

// Each letter is printed twice before the next.
fn bold(text: Str) -> Block {
  shifted = line(text).characters.flat_map(plain => [Points(0), 0.25].map(shift => Character {
    ..plain,
    box: rect(plain.box.left + shift, 0, plain.box.right + shift, 10),
  }))

  Block { characters: shifted }
}

test "bold text has the words that it has without its copies" {
  expect outcome([bold("Bob Bobby")], "Bob")
    == (["  BBoobbbbyy"], Listing { kept: [kept_at(0, 8, 1)], absent: [] })
}

test "bold text is also read with its copies, which end a word" {
  expect outcome([bold("Also")], "Al").0 == ["ssoo"]
  expect outcome([bold("Leeds")], "Lee").1.kept == [kept_at(0, 0, 1), kept_at(0, 1, 1)]
}

test "a line that's printed twice has each printing listed once" {
  expect outcome([line("Leeds"), line("Leeds")], "Lee").1.kept
    == [kept_at(0, 0, 1), kept_at(1, 0, 1)]
}

test "a phrase spares only what's entirely within a whole occurrence of it" {
  list = "Lee\nAnn Lee\nkeep: Lee Street"
  expect left_of("Lee, LEE-STREET", list) == ", LEE-STREET"
  expect left_of("Lee Streets", list) == " Streets"
  expect left_of("Ann Lee Street", list) == " Street"
  expect left_of("-500 Club, -500", "-500\nkeep: -500 Club") == "-500 Club, "
  expect left_of("A-B -5 C, -5", "-5\nkeep: AB 5C") == "A-B -5 C, "
}

test "the first phrase that spares an occurrence is named, unless it's inside a word" {
  list = "keep: Lee Lane\nLee\nkeep: Lee Street\nkeep: Old Lee Street\nkeep: Leeds"
  expect outcome([line("Old Lee Street, Leeds")], list).1
    == Listing { kept: [kept_at(0, 4, 2, :spared_by(3)), kept_at(0, 16, 2)], absent: [] }
}

test "a long entry that's inside a word is only kept for being spared" {
  expect outcome([line("Johnsons Ltd")], "Johnson\nkeep: Johnsons Ltd").1.kept
    == [kept_at(0, 0, 1, :spared_by(2))]
}

test "a phrase spares nothing that a passage withholds" {
  expect outcome([line("Lee Street")], "Lee\nkeep: Lee Street", [:text("Lee")])
    == ([" Street"], Listing { kept: [], absent: [] })
}

test "a phrase spares only its own part of a character's text" {
  list = "Lee\nkeep: Lee Street"
  expect outcome([one_box("Lee Street, Mr Lee")], list).0 == [""]
  expect outcome([one_box("Lee Street, Leeds, Lee Street")], list).1.kept
    == [kept_at(0, 0, 1), kept_at(0, 0, 1, :spared_by(2))]
}

test "a phrase spares its entry in every reading of overprinted text" {
  expect outcome([bold("Al Street")], "Al\nkeep: Al Street").0 == ["AAll  SSttrreeeett"]

  // The two letters of this "ff" share a box, so the page is also read as "Lee Ofice".
  plain = line("Lee Ofice").characters
  expect outcome([Block { characters: plain[..6] + plain[5..] }], "Lee\nkeep: Lee Office")
    == (["Lee Office"], Listing { kept: [kept_at(0, 0, 1, :spared_by(2))], absent: [] })
}
