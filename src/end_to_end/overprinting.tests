// Whole runs on pages that print more than one character in a spot.
import server/scenarios
import /src/main { list_command, released, with_list, with_page }
import /src/page { Blackout, Block, Character, Frame, Page, Points }
import /src/samples {
  Shift, bold, helvetica, in_turn, line, one_box, page_of, printed, printed_by_letter, rect, row,
  span,
}

// Copies.

test "a bold name is withheld though its letters are narrow" with scenarios {
  plain = row(
    [("B", 0, 6.7), ("i", 7.3, 8.2), ("l", 9.5, 10.4), ("l", 11.7, 12.6)],
    Frame { x: 72, y: 100 },
    height: 7.2,
  )
  doubled = row(
    [
      ("B", 0, 6.7),
      ("B", 0.5, 7.2),
      ("i", 7.3, 8.2),
      ("i", 7.8, 8.7),
      ("l", 9.5, 10.4),
      ("l", 10, 10.9),
      ("l", 11.7, 12.6),
      ("l", 12.2, 13.1),
    ],
    Frame { x: 72, y: 120 },
    height: 7.2,
  )
  original = Page {
    blocks: [plain, doubled],
    blackouts: [Blackout { box: rect(71, 99, 86, 108) }],
    withhold: [:text("Bill")],
  }

  report = """
    FAIL
    Withheld characters: 12 (4 covered, 8 exposed)
    Innocent characters obscured: 0
    Proposed rectangles: 2 (0 flagged)

    Withheld but exposed (removed from the cleaned page):
      block 2, characters 1-8: all shows, with no blackout

    Covered but still present underneath (removed from the cleaned page):
      block 1, characters 1-4

    Proposed rectangles:
      block 1, characters 1-4: box [0, 0, 12.6, 7.2] in frame x 72, y 100, angle 0
      block 2, characters 1-8: box [0, 0, 13.1, 7.2] in frame x 72, y 120, angle 0

    """
  with_page("", () => { expect released(original, report) == ["", ""] })
}

test "a double letter whose boxes overlap a little isn't a copy" with scenarios {
  original = page_of(
    [row([("a", 0, 5.6), ("l", 5.6, 8.1), ("l", 7.8, 10.3)], Frame { x: 72, y: 100 })],
    [span(1, 1, 2)],
  )

  report = """
    FAIL
    Withheld characters: 2 (0 covered, 2 exposed)
    Innocent characters obscured: 0
    Proposed rectangles: 1 (1 flagged)

    Withheld but exposed (removed from the cleaned page):
      block 1, characters 1-2: all shows, with no blackout

    Proposed rectangles:
      block 1, characters 1-2: box [0, 0, 8.1, 10] in frame x 72, y 100, angle 0
        FLAGGED: overlaps "l" at block 1, character 3

    """
  with_page("", () => { expect released(original, report) == ["l"] })
}

test "an embossed name is withheld though its middle printing is last" with scenarios {
  embossed: List<Shift> = [(-0.5, -0.5), (0.5, 0.5), (0, 0)]
  outlined: List<Shift> = [(-0.5, -0.5), (0.5, 0.5), (0.5, -0.5), (-0.5, 0.5), (0, 0)]
  jill = helvetica("Jill Ann Willis")
  by_word =
    printed(jill[..5], embossed) + printed(jill[5..9], embossed) + printed(jill[9..], embossed)
  original = Page {
    blocks: [
      Block {
        frame: Frame { x: 72, y: 100 },
        characters: printed_by_letter(helvetica("Bill Smith"), embossed),
      },
      Block {
        frame: Frame { x: 72, y: 120 },
        characters: printed_by_letter(helvetica("Bill Smith"), outlined),
      },
      Block { frame: Frame { x: 72, y: 140 }, characters: by_word },
      line("Dear Sir", Frame { x: 72, y: 160 }),
    ],
    blackouts: [
      Blackout { box: rect(71, 99, 112, 131) },
      Blackout { box: rect(71, 139, 132, 151) },
    ],
    withhold: [],
  }

  report = """
    FAIL
    Withheld characters: 125 (117 covered, 8 exposed)
    Innocent characters obscured: 0
    Proposed rectangles: 3 (0 flagged)
    Listed but kept: 0

    Withheld but exposed (removed from the cleaned page):
      block 1, characters 28-30: 30% shows, within x 112 to 114.17, y 99.5 to 110.5
      block 2, characters 46-50: 30% shows, within x 112 to 114.17, y 119.5 to 130.5

    Covered but still present underneath (removed from the cleaned page):
      block 1, characters 1-27
      block 2, characters 1-45
      block 3, characters 1-45

    Proposed rectangles:
      block 1, characters 1-30: box [-0.5, -0.5, 42.17, 10.5] in frame x 72, y 100, angle 0
      block 2, characters 1-50: box [-0.5, -0.5, 42.17, 10.5] in frame x 72, y 120, angle 0
      block 3, characters 1-45: box [-0.5, -0.5, 58.83, 10.5] in frame x 72, y 140, angle 0

    """
  with_list("Bill Smith\nJill Ann Willis\n", () => {
    expect released(original, report, list_command) == ["", "", "", "Dear Sir"]
  })
}

test "a bold name is withheld though two of its letters share a box" with scenarios {
  frame = Frame { x: 72, y: 100 }
  jef = bold("Jef").characters
  original = Page {
    blocks: [Block { frame, characters: jef + jef[4..] }, line("paid", Frame { x: 96, y: 100 })],
    blackouts: [Blackout { box: rect(71, 99, 91, 111) }],
    withhold: [:text("Jeff")],
  }

  report = """
    PASS
    Withheld characters: 8 (8 covered, 0 exposed)
    Innocent characters obscured: 0
    Proposed rectangles: 1 (0 flagged)

    Covered but still present underneath (removed from the cleaned page):
      block 1, characters 1-8

    Proposed rectangles:
      block 1, characters 1-8: box [0, 0, 18.3, 10] in frame x 72, y 100, angle 0

    """
  with_page("", () => { expect released(original, report) == ["", "paid"] })
}

// Layers.

test "a scan's second text layer is withheld, though it reads differently" with scenarios {
  frame = Frame { x: 72, y: 100 }
  layer = row([("Ann", 0, 18), ("Lce", 24, 42), ("paid", 48, 72)], frame)
  original = Page {
    blocks: [line("ANN LEE paid", frame), layer],
    blackouts: [Blackout { box: rect(71, 99, 115, 111) }],
    withhold: [span(1, 1, 7)],
  }

  report = """
    PASS
    Withheld characters: 9 (9 covered, 0 exposed)
    Innocent characters obscured: 0
    Proposed rectangles: 2 (0 flagged)

    Covered but still present underneath (removed from the cleaned page):
      block 1, characters 1-7
      block 2, characters 1-2

    Proposed rectangles:
      block 1, characters 1-7: box [0, 0, 42, 10] in frame x 72, y 100, angle 0
      block 2, characters 1-2: box [0, 0, 42, 10] in frame x 72, y 100, angle 0

    """
  with_page("", () => { expect released(original, report) == [" paid", "paid"] })
}

test "withholding a watermark spares the text beneath it" with scenarios {
  original = page_of(
    [
      line("Fee due", Frame { x: 72, y: 110 }),
      row([("L", 0, 20), ("E", 20, 40), ("E", 40, 60)], Frame { x: 72, y: 100 }, height: 30),
      row([("X", 0, 30)], Frame { x: 122, y: 100 }, height: 30),
    ],
    [span(2, 1, 3)],
  )

  report = """
    FAIL
    Withheld characters: 3 (0 covered, 3 exposed)
    Innocent characters obscured: 0
    Proposed rectangles: 1 (1 flagged)

    Withheld but exposed (removed from the cleaned page):
      block 2, characters 1-3: all shows, with no blackout

    Proposed rectangles:
      block 2, characters 1-3: box [0, 0, 60, 30] in frame x 72, y 100, angle 0
        FLAGGED: overlaps "Fee" at block 1, characters 1-3
        FLAGGED: overlaps "due" at block 1, characters 5-7
        FLAGGED: overlaps "X" at block 3, character 1

    """
  with_page("", () => { expect released(original, report) == ["Fee due", "", "X"] })
}

test "a bold secret is withheld though another layer is listed before it" with scenarios {
  (upper, lower) = (Frame { x: 72, y: 100 }, Frame { x: 72, y: 120 })
  original = page_of([
    line("Bob R0y", upper),
    bold("Bob Roy", upper),
    line("00000000", lower),
    bold("12045678", lower),
  ])

  report = """
    FAIL
    Withheld characters: 45 (0 covered, 45 exposed)
    Innocent characters obscured: 0
    Proposed rectangles: 4 (0 flagged)
    Listed but kept: 0

    Withheld but exposed (removed from the cleaned page):
      block 1, characters 1-7: all shows, with no blackout
      block 2, characters 1-14: all shows, with no blackout
      block 3, characters 1-8: all shows, with no blackout
      block 4, characters 1-16: all shows, with no blackout

    Proposed rectangles:
      block 1, characters 1-7: box [0, 0, 42, 10] in frame x 72, y 100, angle 0
      block 2, characters 1-14: box [0, 0, 42.3, 10] in frame x 72, y 100, angle 0
      block 3, characters 1-8: box [0, 0, 48, 10] in frame x 72, y 120, angle 0
      block 4, characters 1-16: box [0, 0, 48.3, 10] in frame x 72, y 120, angle 0

    """
  with_list("Bob Roy\n12045678\n", () => {
    expect released(original, report, list_command) == ["", "", "", ""]
  })
}

test "a number is withheld though its two layers take turns by word" with scenarios {
  words = ["Card", "4412", "5678", "9012", "paid"]
  blocks = in_turn(words.map(word => (word, word)), Frame { x: 72, y: 100 })

  report = """
    FAIL
    Withheld characters: 15 (0 covered, 15 exposed)
    Innocent characters obscured: 0
    Proposed rectangles: 6 (0 flagged)
    Listed but kept: 0

    Withheld but exposed (removed from the cleaned page):
      block 3, characters 1-4: all shows, with no blackout
      block 4, character 1: all shows, with no blackout
      block 5, characters 1-4: all shows, with no blackout
      block 6, character 1: all shows, with no blackout
      block 7, characters 1-4: all shows, with no blackout
      block 8, character 1: all shows, with no blackout

    Proposed rectangles:
      block 3, characters 1-4: box [0, 0, 24, 10] in frame x 102, y 100, angle 0
      block 4, character 1: box [0, 0, 24, 10] in frame x 102, y 100, angle 0
      block 5, characters 1-4: box [0, 0, 24, 10] in frame x 132, y 100, angle 0
      block 6, character 1: box [0, 0, 24, 10] in frame x 132, y 100, angle 0
      block 7, characters 1-4: box [0, 0, 24, 10] in frame x 162, y 100, angle 0
      block 8, character 1: box [0, 0, 24, 10] in frame x 162, y 100, angle 0

    """
  with_list("4412 5678 9012\n", () => {
    expect released(page_of(blocks), report, list_command).join("") == "CardCardpaidpaid"
  })
}

test "passages are withheld though two layers take turns by letter or by line" with scenarios {
  by_letter =
    line("Bob Roy").characters.flat_map(c => [c, Character { ..c, text: c.text.upper_ascii() }])
  var blocks: List<Block> = [Block { frame: Frame { x: 72, y: 60 }, characters: by_letter }]
  for at, (scanned, text) in [
    ("Flat 2", "Flat 2"),
    ("4 Hlgh Road", "4 High Road"),
    ("Leeds", "Leeds"),
  ] {
    frame = Frame { x: 72, y: Points(100 + 12 * at) }
    blocks.extend([one_box(scanned, frame), line(text, frame)])
  }

  original = Page {
    blocks: blocks + [line("Dear Sir", Frame { x: 72, y: 160 })],
    blackouts: [Blackout { box: rect(71, 59, 115, 71) }, Blackout { box: rect(71, 99, 139, 135) }],
    withhold: [:text("Bob Roy"), :text("Flat 2 4 High Road Leeds")],
  }

  report = """
    PASS
    Withheld characters: 39 (39 covered, 0 exposed)
    Innocent characters obscured: 0
    Proposed rectangles: 7 (0 flagged)

    Covered but still present underneath (removed from the cleaned page):
      block 1, characters 1-14
      block 2, character 1
      block 3, characters 1-6
      block 4, character 1
      block 5, characters 1-11
      block 6, character 1
      block 7, characters 1-5

    Proposed rectangles:
      block 1, characters 1-14: box [0, 0, 42, 10] in frame x 72, y 60, angle 0
      block 2, character 1: box [0, 0, 36, 10] in frame x 72, y 100, angle 0
      block 3, characters 1-6: box [0, 0, 36, 10] in frame x 72, y 100, angle 0
      block 4, character 1: box [0, 0, 66, 10] in frame x 72, y 112, angle 0
      block 5, characters 1-11: box [0, 0, 66, 10] in frame x 72, y 112, angle 0
      block 6, character 1: box [0, 0, 30, 10] in frame x 72, y 124, angle 0
      block 7, characters 1-5: box [0, 0, 30, 10] in frame x 72, y 124, angle 0

    """
  with_page("", () => { expect released(original, report).join("") == "Dear Sir" })
}

// Phrases to spare.

test "a phrase spares its own words in both layers, but not the other layer's secret"
    with scenarios {
  original = page_of(
    in_turn([("Old", "Old"), ("Lee", "Lee"), ("Street", "Street")], Frame { x: 72, y: 100 })
      + in_turn([("Old", "Mrs"), ("Oak", "Ann"), ("Street", "paid")], Frame { x: 72, y: 114 })
  )

  report = """
    FAIL
    Withheld characters: 4 (0 covered, 4 exposed)
    Innocent characters obscured: 0
    Proposed rectangles: 2 (0 flagged)
    Listed but kept: 2

    Withheld but exposed (removed from the cleaned page):
      block 9, characters 1-3: all shows, with no blackout
      block 10, character 1: all shows, with no blackout

    Proposed rectangles:
      block 9, characters 1-3: box [0, 0, 18, 10] in frame x 96, y 114, angle 0
      block 10, character 1: box [0, 0, 18, 10] in frame x 96, y 114, angle 0

    Listed but kept (check each):
      block 3, character 1: line 1, spared by line 3
      block 4, character 1: line 1, spared by line 3

    """
  with_list("Lee\nAnn\nkeep: Old Lee Street\nkeep: Old Oak Street\n", () => {
    expect released(original, report, list_command)
      == ["Old", "Old", "Lee", "Lee", "Street", "Street", "Old", "Mrs", "", "", "Street", "paid"]
  })
}

test "bold words that are apart make no phrase, and a stamp cuts no word short" with scenarios {
  original = page_of([
    bold("Lee", Frame { x: 72, y: 100 }),
    line("annual", Frame { x: 72, y: 114 }),
    bold("Street", Frame { x: 72, y: 128 }),
    line("XXX", Frame { x: 90, y: 114 }),
  ])

  report = """
    FAIL
    Withheld characters: 6 (0 covered, 6 exposed)
    Innocent characters obscured: 0
    Proposed rectangles: 1 (0 flagged)
    Listed but kept: 1

    Withheld but exposed (removed from the cleaned page):
      block 1, characters 1-6: all shows, with no blackout

    Proposed rectangles:
      block 1, characters 1-6: box [0, 0, 18.3, 10] in frame x 72, y 100, angle 0

    Listed but kept (check each):
      block 2, character 1: line 2, inside a word

    """
  with_list("Lee\nAnn\nkeep: Lee Street\n", () => {
    expect released(original, report, list_command) == ["", "annual", "SSttrreeeett", "XXX"]
  })
}
