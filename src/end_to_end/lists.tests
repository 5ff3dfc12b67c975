// Whole runs with --list.
import server/scenarios { read_file, run_command, write_file }
import /src/main { command, letter, list_command, refusal, released, with_list }
import /src/page { Blackout, Frame, Page }
import /src/samples { line, lines, one_box, page_of, rect, row, span }

// What a list withholds and spares.

test "a list's short names are withheld only where they're whole" with scenarios {
  original = Page {
    blocks: lines(["Dear Ann Lee,", "Ann's annual fee, Leeds"]),
    blackouts: [
      Blackout { box: rect(102, 100, 120, 110) },
      Blackout { box: rect(126, 100, 144, 110) },
      Blackout { box: rect(72, 114, 90, 124) },
    ],
    withhold: [],
  }

  report = """
    PASS
    Withheld characters: 9 (9 covered, 0 exposed)
    Innocent characters obscured: 0
    Proposed rectangles: 2 (2 flagged)
    Listed but kept: 2

    Covered but still present underneath (removed from the cleaned page):
      block 1, characters 6-8
      block 1, characters 10-12
      block 2, characters 1-3

    Proposed rectangles:
      block 1, characters 6-12: box [30, 0, 72, 10] in frame x 72, y 100, angle 0
        FLAGGED: meets the edge of "," at block 1, character 13
      block 2, characters 1-3: box [0, 0, 18, 10] in frame x 72, y 114, angle 0
        FLAGGED: meets the edge of "'" at block 2, character 4

    Listed but kept (check each):
      block 2, character 7: line 1, inside a word
      block 2, character 19: line 2, inside a word

    Not on the page:
      line 4

    """
  with_list("Ann\nLee\n\nBob Roy\n", () => {
    expect released(original, report, list_command) == ["Dear  ,", "'s annual fee, Leeds"]
  })
}

test "a short number is kept inside an amount, but a long one goes from an IBAN" with scenarios {
  original = Page {
    blocks: lines(["Card x4412.", "Paid 10.44", "12 Jan 4412.00", "GB29NWBK60161331926819"]),
    blackouts: [Blackout { box: rect(108, 100, 132, 110) }],
    withhold: [],
  }

  report = """
    FAIL
    Withheld characters: 10 (4 covered, 6 exposed)
    Innocent characters obscured: 0
    Proposed rectangles: 2 (2 flagged)
    Listed but kept: 3

    Withheld but exposed (removed from the cleaned page):
      block 4, characters 9-14: all shows, with no blackout

    Covered but still present underneath (removed from the cleaned page):
      block 1, characters 7-10

    Proposed rectangles:
      block 1, characters 7-10: box [36, 0, 60, 10] in frame x 72, y 100, angle 0
        FLAGGED: meets the edge of "x" at block 1, character 6
        FLAGGED: meets the edge of "." at block 1, character 11
      block 4, characters 9-14: box [48, 0, 84, 10] in frame x 72, y 142, angle 0
        FLAGGED: meets the edge of "K" at block 4, character 8
        FLAGGED: meets the edge of "3" at block 4, character 15

    Listed but kept (check each):
      block 2, character 9: line 1, inside a word
      block 3, character 8: line 1, inside a word
      block 4, character 15: line 3, inside a word

    """
  with_list("4412\r\n60-16-13\r\n31926\r\n", () => {
    expect released(original, report, list_command)
      == ["Card x.", "Paid 10.44", "12 Jan 4412.00", "GB29NWBK31926819"]
  })
}

test "words are told apart by their gaps, within a character and across blocks" with scenarios {
  original = page_of([
    row([("A", 0, 6), ("l", 6, 9), ("s", 10, 16), ("o", 16, 22)], Frame { x: 72, y: 100 }),
    row([("A", 0, 6), ("l", 6, 9), ("s", 10.25, 16.25), ("o", 16.25, 22.25)], Frame {
      x: 72,
      y: 114,
    }),
    row([("Al,", 0, 12), ("Alps", 15, 36)], Frame { x: 72, y: 128 }),
    line("Al", Frame { x: 300, y: 100, angle: 90 }),
    line("e", Frame { x: 300, y: 112, angle: 90 }),
    row([("致", 0, 10), ("王", 10, 20), ("明", 20, 30), ("先", 30, 40), ("生", 40, 50)], Frame {
      x: 72,
      y: 142,
    }),
  ])

  report = """
    FAIL
    Withheld characters: 5 (0 covered, 5 exposed)
    Innocent characters obscured: 0
    Proposed rectangles: 3 (1 flagged)
    Listed but kept: 3

    Withheld but exposed (removed from the cleaned page):
      block 2, characters 1-2: all shows, with no blackout
      block 3, character 1: all shows, with no blackout
      block 6, characters 2-3: all shows, with no blackout

    Proposed rectangles:
      block 2, characters 1-2: box [0, 0, 9, 10] in frame x 72, y 114, angle 0
      block 3, character 1: box [0, 0, 12, 10] in frame x 72, y 128, angle 0
      block 6, characters 2-3: box [10, 0, 30, 10] in frame x 72, y 142, angle 0
        FLAGGED: meets the edge of "致" at block 6, character 1
        FLAGGED: meets the edge of "先" at block 6, character 4

    Listed but kept (check each):
      block 1, character 1: line 1, inside a word
      block 3, character 2: line 1, inside a word
      block 4, character 1: line 1, inside a word

    """
  with_list("Al\n王明\n", () => {
    expect released(original, report, list_command) == ["Also", "so", "Alps", "Al", "e", "致先生"]
  })
}

test "a phrase spares a name, unless another entry withholds it" with scenarios {
  original = page_of(lines(["Mr Lee, 2 Lee Street", "Lee stated", "Ann Lee Street"]))

  report = """
    FAIL
    Withheld characters: 13 (0 covered, 13 exposed)
    Innocent characters obscured: 0
    Proposed rectangles: 3 (1 flagged)
    Listed but kept: 1

    Withheld but exposed (removed from the cleaned page):
      block 1, characters 4-6: all shows, with no blackout
      block 2, characters 1-3: all shows, with no blackout
      block 3, characters 1-7: all shows, with no blackout

    Proposed rectangles:
      block 1, characters 4-6: box [18, 0, 36, 10] in frame x 72, y 100, angle 0
        FLAGGED: meets the edge of "," at block 1, character 7
      block 2, characters 1-3: box [0, 0, 18, 10] in frame x 72, y 114, angle 0
      block 3, characters 1-7: box [0, 0, 42, 10] in frame x 72, y 128, angle 0

    Listed but kept (check each):
      block 1, character 11: line 1, spared by line 3

    """
  with_list("Lee\nkeep: Lee St\nkeep: LEE STREET\nAnn Lee\n", () => {
    expect released(original, report, list_command) == ["Mr , 2 Lee Street", " stated", " Street"]
  })
}

test "a list adds to the passages, and takes copies and second layers along" with scenarios {
  frame = Frame { x: 72, y: 128 }
  doubled = row(
    [
      ("B", 0, 6),
      ("B", 0.5, 6.5),
      ("o", 6, 12),
      ("o", 6.5, 12.5),
      ("b", 12, 18),
      ("b", 12.5, 18.5),
    ],
    frame,
  )
  original =
    page_of(lines(["Bob Street", "Bobby"]) + [doubled, one_box("8ob", frame)], [span(1, 1, 3)])

  report = """
    FAIL
    Withheld characters: 10 (0 covered, 10 exposed)
    Innocent characters obscured: 0
    Proposed rectangles: 3 (0 flagged)
    Listed but kept: 1

    Withheld but exposed (removed from the cleaned page):
      block 1, characters 1-3: all shows, with no blackout
      block 3, characters 1-6: all shows, with no blackout
      block 4, character 1: all shows, with no blackout

    Proposed rectangles:
      block 1, characters 1-3: box [0, 0, 18, 10] in frame x 72, y 100, angle 0
      block 3, characters 1-6: box [0, 0, 18.5, 10] in frame x 72, y 128, angle 0
      block 4, character 1: box [0, 0, 18, 10] in frame x 72, y 128, angle 0

    Listed but kept (check each):
      block 2, character 1: line 1, inside a word

    """
  with_list("Bob\nkeep: Bob Street\n", () => {
    expect released(original, report, list_command) == [" Street", "Bobby", "", ""]
  })
}

test "a page with none of the list's secrets passes" with scenarios {
  original = page_of(lines(["Terms apply."]))

  report = """
    PASS
    Withheld characters: 0 (0 covered, 0 exposed)
    Innocent characters obscured: 0
    Proposed rectangles: 0 (0 flagged)
    Listed but kept: 0

    Not on the page:
      line 1
      line 2

    """
  with_list("Ann Lee\n12345678", () => {
    expect released(original, report, list_command) == ["Terms apply."]
  })
}

test "a list's lines may end with CR alone, and begin with a byte order mark" with scenarios {
  original = page_of(lines(["Ann and Bob Roy", "4 Lee Street"]))
  report = """
    FAIL
    Withheld characters: 10 (0 covered, 10 exposed)
    Innocent characters obscured: 0
    Proposed rectangles: 2 (0 flagged)
    Listed but kept: 1

    Withheld but exposed (removed from the cleaned page):
      block 1, characters 1-3: all shows, with no blackout
      block 1, characters 9-15: all shows, with no blackout

    Proposed rectangles:
      block 1, characters 1-3: box [0, 0, 18, 10] in frame x 72, y 100, angle 0
      block 1, characters 9-15: box [48, 0, 90, 10] in frame x 72, y 100, angle 0

    Listed but kept (check each):
      block 2, character 3: line 5, spared by line 6

    Not on the page:
      line 4

    """
  with_list("Ann\rBob Roy\r\rZoe\rLee\r\n\u{feff}keep: Lee Street\r\n", () => {
    expect released(original, report, list_command) == [" and ", "4 Lee Street"]
  })
}

// Runs that are refused.

test "a bad list is refused without being quoted, and nothing is written" with scenarios {
  (list, message) = each(
    ("Ann\n\nkeep: '\n", "line 3: has nothing to look for"),
    ("keep: Lee Street\n", "has no entries"),
  )
  with_list(list, () => {
    expect run_command(list_command) == refusal("bad list: {message}")
    expect read_file("clean.json") is none
  })
}

test "so is one that can't be read, or a second one" with scenarios {
  with_list("Ann", () => {
    expect run_command("{command} --list x") == refusal(`"x": no such file or folder`)
    expect run_command("{list_command} --list list.txt") == refusal("--list was given twice")
    write_file("list.txt", [u8(0x4d), 0xfc, 0x6c])
    expect run_command(list_command) == refusal("bad list: isn't UTF-8 text")
    expect read_file("clean.json") is none
  })
}

test "a list that has a control character is refused, as one in UTF-16 is" with scenarios {
  (list, number) = each(
    ("Ann\nBob Roy\n".char_list().map(c => "{c}\u{0}").join(""), 1),
    ("Mr\tLee\n\nAnn\u{b}Bob Roy\n", 3),
  )
  with_list(list, () => {
    expect run_command(list_command)
      == refusal("bad list: line {number}: has a control character or a Unicode line break")
    expect read_file("clean.json") is none
  })
}

test "the list is never overwritten" with scenarios {
  with_list("Ann\n", () => {
    expect run_command("page.json --cleaned {each("list.txt", "./list.txt")} --list list.txt")
      == refusal("--cleaned would overwrite the list")
    expect read_file("list.txt") == "Ann\n"
  })
}

test "a passage still has to be on the page when there's a list" with scenarios {
  with_list("Ann", () => {
    write_file("page.json", letter("Anne").encode())
    expect run_command(list_command) == refusal("bad page: withhold[0]: isn't on the page")
    expect read_file("clean.json") is none
  })
}
