import ./samples { line, masked_page, rect }

test "each character is compared in its own block's frame" {
  // The second line runs down the page, so the blackout is over its last character.
  blocks = [line("a#"), line("b #", Frame { x: 50, angle: 90 })]
  findings =
    survey(masked_page(blocks, [Blackout { box: rect(40, 12, 50, 18) }])).flat_map(block => block)
  expect findings.map(finding => finding.cover is :covered) == [false, false, false, false, true]
  expect findings.map(finding => finding.is_withheld()) == [false, true, false, false, true]
  expect findings.map(finding => finding.is_innocent_text()) == [true, false, true, false, false]
}

fn counts_as_innocent(text: Text) -> Bool {
  cell = Cell { text, box: rect(0, 0, 6, 10) }
  page = Masked { blocks: [MaskedBlock { frame: Frame {}, cells: [cell] }], blackouts: [] }
  survey(page)[0][0].is_innocent_text()
}

test counts_as_innocent {
  "."        => true
  ""         => true
  " a"       => true
  "\u{301}"  => true
  " "        => false
  "\t\r\n"   => false
  "\u{a0}"   => false
  "\u{3000}" => false
}
