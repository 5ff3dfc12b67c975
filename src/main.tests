// These tests run the real main on a simulated machine.
import server/scenarios { CommandResult, check_all_or_nothing, read_file, run_command, write_file }
import ./page { Blackout, Block, Character, Frame, Page, Passage, Points, Proposed, Rect }
import ./samples {
  Shift, bold, helvetica, line, lines, one_box, page_of, printed, printed_by_letter, rect, row,
  span, text_left,
}

const command = "page.json --cleaned clean.json"

fn with_page(source: Str, scene: fn()) {
  scenarios.run(main, autostart: false, files: [("page.json", source)], scene)
}

fn refusal(message: Str) -> CommandResult {
  CommandResult { exit_code: 2, stderr: "blackboxes: {message}\n" }
}

// "To Ann", with one blackout exactly over the name.
fn letter(passage: Text = "Ann") -> Page {
  Page {
    blocks: [line("To Ann")],
    blackouts: [Blackout { box: rect(18, 0, 36, 10) }],
    withhold: [:text(passage)],
  }
}

fn cleaned_page() -> Page {
  page.read(read_file("clean.json") else panic("nothing was written"))
}

test "the cleaned page has everything but the withheld characters" with scenarios {
  with_page(letter().encode(), () => {
    expect run_command(command).exit_code == 0
    expect cleaned_page().blocks == [line("To ")]
    expect cleaned_page().blackouts == letter().blackouts and cleaned_page().withhold.is_empty()
  })
}

test "a page whose blackouts fall short is still cleaned, and ends the run with 1" with scenarios {
  with_page(Page { ..letter(), blackouts: [] }.encode(), () => {
    outcome = run_command(command)
    expect outcome.exit_code == 1 and outcome.stdout.starts_with("FAIL\n")
    expect cleaned_page().blocks == [line("To ")]
  })
}

test "a proposal is flagged in the report, and isn't in the cleaned page" with scenarios {
  with_page(letter("An").encode(), () => {
    expect run_command(command).stdout.contains(
      "box [18, 0, 30, 10] in frame x 0, y 0, angle 0\n    FLAGGED: meets the edge of \"n\""
    )
    expect cleaned_page().proposed is none
  })
}

// Returns all that a run puts out about a page whose fourth to sixth characters are withheld.
fn output_for(secret: Str, passage: Passage, box: Rect) -> (CommandResult, Text?) {
  write_file(
    "page.json",
    Page {
      blocks: [line("To {secret}.")],
      blackouts: [Blackout { box }],
      withhold: [passage],
    }.encode(),
  )
  (run_command(command), read_file("clean.json"))
}

test "the output is the same whatever the secret is" with scenarios {
  box = each(rect(0, 0, 50, 10), rect(15, 1, 39, 9), rect(20, 0, 26, 10), rect(90, 0, 99, 10))
  with_page("", () => {
    output = output_for("Ann", :text("Ann"), box)
    expect output.0.stdout.contains("Withheld characters: 3") and output.1 is not none
    expect output == output_for("4 é", :text("4É"), box)
    expect output == output_for("Bob", span(1, 4, 6), box)
  })
}

test "a page that can't be read is refused" with scenarios {
  with_page("", () => {
    expect run_command(command) == refusal("bad page: must be JSON, but is empty")
    expect run_command("x --cleaned clean.json") == refusal(`"x": no such file or folder`)
    expect read_file("clean.json") is none
  })
}

test "nothing is written if a passage is missing, and the passage isn't quoted" with scenarios {
  with_page(letter("Anne").encode(), () => {
    expect run_command(command) == refusal("bad page: withhold[0]: isn't on the page")
    expect read_file("clean.json") is none
  })
}

test "a run that's refused leaves an earlier cleaned page as it was" with scenarios {
  with_page(each(letter("Anne").encode(), "[]"), () => {
    write_file("clean.json", "earlier")
    expect run_command(command).exit_code == 2 and read_file("clean.json") == "earlier"
  })
}

test "the original is never overwritten" with scenarios {
  with_page(letter().encode(), () => {
    expect run_command("page.json --cleaned ./page.json")
      == refusal("--cleaned would overwrite the original page")
    expect read_file("page.json") == letter().encode()
  })
}

test "a cleaned page that can't be written ends the run with 3" with scenarios {
  with_page(letter().encode(), () => {
    expect run_command("page.json --cleaned no/clean.json") == CommandResult {
      exit_code: 3,
      stderr: "blackboxes: \"no/clean.json\": no such file or folder\n",
    }
  })
}

test "whatever fails, the cleaned page is whole or isn't there" with scenarios {
  with_page(letter().encode(), () => check_all_or_nothing(command))
}

// Returns the text of each block of the cleaned page, after checking the report and the exit code.
fn released(original: Page, report: Str, args: Str = command) -> List<Text> {
  write_file("page.json", original.encode())
  exit_code = if report.starts_with("PASS") { 0 } else { 1 }
  expect run_command(args) == CommandResult { exit_code, stdout: report }
  text_left(cleaned_page())
}

test "a bold name is withheld though its letters are narrow" with scenarios {
  plain = row(
    [("B", 0, 6.7), ("i", 7.3, 8.2), ("l", 9.5, 10.4), ("l", 11.7, 12.6)],
    Frame { x: 72, y: 100 },
    height: 7.2,
  )
  doubled = row(
    [
      ("B", 0, 6.7),
      ("B", 0.5, 7.2),
      ("i", 7.3, 8.2),
      ("i", 7.8, 8.7),
      ("l", 9.5, 10.4),
      ("l", 10, 10.9),
      ("l", 11.7, 12.6),
      ("l", 12.2, 13.1),
    ],
    Frame { x: 72, y: 120 },
    height: 7.2,
  )
  original = Page {
    blocks: [plain, doubled],
    blackouts: [Blackout { box: rect(71, 99, 86, 108) }],
    withhold: [:text("Bill")],
  }

  report = """
    FAIL
    Withheld characters: 12 (4 covered, 8 exposed)
    Innocent characters obscured: 0
    Proposed rectangles: 2 (0 flagged)

    Withheld but exposed (removed from the cleaned page):
      block 2, characters 1-8: all shows, with no blackout

    Covered but still present underneath (removed from the cleaned page):
      block 1, characters 1-4

    Proposed rectangles:
      block 1, characters 1-4: box [0, 0, 12.6, 7.2] in frame x 72, y 100, angle 0
      block 2, characters 1-8: box [0, 0, 13.1, 7.2] in frame x 72, y 120, angle 0

    """
  with_page("", () => { expect released(original, report) == ["", ""] })
}

test "a double letter whose boxes overlap a little isn't a copy" with scenarios {
  original = page_of(
    [row([("a", 0, 5.6), ("l", 5.6, 8.1), ("l", 7.8, 10.3)], Frame { x: 72, y: 100 })],
    [span(1, 1, 2)],
  )

  report = """
    FAIL
    Withheld characters: 2 (0 covered, 2 exposed)
    Innocent characters obscured: 0
    Proposed rectangles: 1 (1 flagged)

    Withheld but exposed (removed from the cleaned page):
      block 1, characters 1-2: all shows, with no blackout

    Proposed rectangles:
      block 1, characters 1-2: box [0, 0, 8.1, 10] in frame x 72, y 100, angle 0
        FLAGGED: overlaps "l" at block 1, character 3

    """
  with_page("", () => { expect released(original, report) == ["l"] })
}

test "a scan's second text layer is withheld, though it reads differently" with scenarios {
  frame = Frame { x: 72, y: 100 }
  layer = row([("Ann", 0, 18), ("Lce", 24, 42), ("paid", 48, 72)], frame)
  original = Page {
    blocks: [line("ANN LEE paid", frame), layer],
    blackouts: [Blackout { box: rect(71, 99, 115, 111) }],
    withhold: [span(1, 1, 7)],
  }

  report = """
    PASS
    Withheld characters: 9 (9 covered, 0 exposed)
    Innocent characters obscured: 0
    Proposed rectangles: 2 (0 flagged)

    Covered but still present underneath (removed from the cleaned page):
      block 1, characters 1-7
      block 2, characters 1-2

    Proposed rectangles:
      block 1, characters 1-7: box [0, 0, 42, 10] in frame x 72, y 100, angle 0
      block 2, characters 1-2: box [0, 0, 42, 10] in frame x 72, y 100, angle 0

    """
  with_page("", () => { expect released(original, report) == [" paid", "paid"] })
}

test "withholding a watermark spares the text beneath it" with scenarios {
  original = page_of(
    [
      line("Fee due", Frame { x: 72, y: 110 }),
      row([("L", 0, 20), ("E", 20, 40), ("E", 40, 60)], Frame { x: 72, y: 100 }, height: 30),
      row([("X", 0, 30)], Frame { x: 122, y: 100 }, height: 30),
    ],
    [span(2, 1, 3)],
  )

  report = """
    FAIL
    Withheld characters: 3 (0 covered, 3 exposed)
    Innocent characters obscured: 0
    Proposed rectangles: 1 (1 flagged)

    Withheld but exposed (removed from the cleaned page):
      block 2, characters 1-3: all shows, with no blackout

    Proposed rectangles:
      block 2, characters 1-3: box [0, 0, 60, 30] in frame x 72, y 100, angle 0
        FLAGGED: overlaps "Fee" at block 1, characters 1-3
        FLAGGED: overlaps "due" at block 1, characters 5-7
        FLAGGED: overlaps "X" at block 3, character 1

    """
  with_page("", () => { expect released(original, report) == ["Fee due", "", "X"] })
}

test "a name is withheld without its accents, or with them listed first" with scenarios {
  original = Page {
    blocks: lines(["Müller", "MULLER", "M¨uller", "MUELLER", "ΓΙΩΡΓΟΣ"]),
    blackouts: [Blackout { box: rect(71, 99, 109, 111) }],
    withhold: [:text("Müller"), :text("Γιώργος")],
  }

  report = """
    FAIL
    Withheld characters: 26 (6 covered, 20 exposed)
    Innocent characters obscured: 0
    Proposed rectangles: 4 (0 flagged)

    Withheld but exposed (removed from the cleaned page):
      block 2, characters 1-6: all shows, with no blackout
      block 3, characters 1-7: all shows, with no blackout
      block 5, characters 1-7: all shows, with no blackout

    Covered but still present underneath (removed from the cleaned page):
      block 1, characters 1-6

    Proposed rectangles:
      block 1, characters 1-6: box [0, 0, 36, 10] in frame x 72, y 100, angle 0
      block 2, characters 1-6: box [0, 0, 36, 10] in frame x 72, y 114, angle 0
      block 3, characters 1-7: box [0, 0, 42, 10] in frame x 72, y 128, angle 0
      block 5, characters 1-7: box [0, 0, 42, 10] in frame x 72, y 156, angle 0

    """
  with_page("", () => {
    expect released(original, report) == ["", "", "", "MUELLER", ""]
  })
}

test "a name is withheld with any apostrophe, or none" with scenarios {
  original = Page {
    blocks: lines(["O´Brien", "OBRIEN", "' O′Brien '"]),
    blackouts: [
      Blackout { box: rect(71, 99, 115, 125) },
      Blackout { box: rect(83, 127, 127, 139) },
    ],
    withhold: [:text("O'Brien")],
  }

  report = """
    PASS
    Withheld characters: 20 (20 covered, 0 exposed)
    Innocent characters obscured: 0
    Proposed rectangles: 3 (0 flagged)

    Covered but still present underneath (removed from the cleaned page):
      block 1, characters 1-7
      block 2, characters 1-6
      block 3, characters 3-9

    Proposed rectangles:
      block 1, characters 1-7: box [0, 0, 42, 10] in frame x 72, y 100, angle 0
      block 2, characters 1-6: box [0, 0, 36, 10] in frame x 72, y 114, angle 0
      block 3, characters 3-9: box [12, 0, 54, 10] in frame x 72, y 128, angle 0

    """
  with_page("", () => { expect released(original, report) == ["", "", "'  '"] })
}

test "the cleaned page doesn't give away the widths of a name's letters" with scenarios {
  question = row([("?", 0, 5.56)], Frame { x: 92, y: 100 })
  original = Page {
    blocks: [
      row([("W", 0, 9.44)], Frame { x: 72, y: 100 }),
      row([("i", 0, 2.22)], Frame { x: 81.44, y: 100 }),
      row([("l", 0, 2.22)], Frame { x: 83.66, y: 100 }),
      row([("l", 0, 2.22)], Frame { x: 85.88, y: 100 }),
      question,
    ],
    blackouts: [Blackout { box: rect(70, 99, 90, 111) }],
    withhold: [:text("Will")],
    proposed: [
      Proposed {
        frame: Frame { x: 72, y: 100 },
        box: rect(0, 0, 9.44, 10),
        touches_other_text: false,
      },
    ],
  }

  report = """
    PASS
    Withheld characters: 4 (4 covered, 0 exposed)
    Innocent characters obscured: 0
    Proposed rectangles: 4 (0 flagged)

    Covered but still present underneath (removed from the cleaned page):
      block 1, character 1
      block 2, character 1
      block 3, character 1
      block 4, character 1

    Proposed rectangles:
      block 1, character 1: box [0, 0, 9.44, 10] in frame x 72, y 100, angle 0
      block 2, character 1: box [0, 0, 2.22, 10] in frame x 81.44, y 100, angle 0
      block 3, character 1: box [0, 0, 2.22, 10] in frame x 83.66, y 100, angle 0
      block 4, character 1: box [0, 0, 2.22, 10] in frame x 85.88, y 100, angle 0

    """
  with_page("", () => {
    expect released(original, report) == ["", "", "", "", "?"]
    expect read_file("clean.json") is some(written) and not written.contains("proposed")
    expect cleaned_page().blocks == List.filled(4, Block { characters: [] }) + [question]
    expect cleaned_page().blackouts == original.blackouts
  })
}

const list_command = "page.json --cleaned clean.json --list list.txt"

fn with_list(list: Str, scene: fn()) {
  with_page(letter().encode(), () => {
    write_file("list.txt", list)
    scene()
  })
}

test "a list's short names are withheld only where they're whole" with scenarios {
  original = Page {
    blocks: lines(["Dear Ann Lee,", "Ann's annual fee, Leeds"]),
    blackouts: [
      Blackout { box: rect(102, 100, 120, 110) },
      Blackout { box: rect(126, 100, 144, 110) },
      Blackout { box: rect(72, 114, 90, 124) },
    ],
    withhold: [],
  }

  report = """
    PASS
    Withheld characters: 9 (9 covered, 0 exposed)
    Innocent characters obscured: 0
    Proposed rectangles: 2 (2 flagged)
    Listed but kept: 2

    Covered but still present underneath (removed from the cleaned page):
      block 1, characters 6-8
      block 1, characters 10-12
      block 2, characters 1-3

    Proposed rectangles:
      block 1, characters 6-12: box [30, 0, 72, 10] in frame x 72, y 100, angle 0
        FLAGGED: meets the edge of "," at block 1, character 13
      block 2, characters 1-3: box [0, 0, 18, 10] in frame x 72, y 114, angle 0
        FLAGGED: meets the edge of "'" at block 2, character 4

    Listed but kept (check each):
      block 2, character 7: line 1, inside a word
      block 2, character 19: line 2, inside a word

    Not on the page:
      line 4

    """
  with_list("Ann\nLee\n\nBob Roy\n", () => {
    expect released(original, report, list_command) == ["Dear  ,", "'s annual fee, Leeds"]
  })
}

test "a short number is kept inside an amount, but a long one goes from an IBAN" with scenarios {
  original = Page {
    blocks: lines(["Card x4412.", "Paid 10.44", "12 Jan 4412.00", "GB29NWBK60161331926819"]),
    blackouts: [Blackout { box: rect(108, 100, 132, 110) }],
    withhold: [],
  }

  report = """
    FAIL
    Withheld characters: 10 (4 covered, 6 exposed)
    Innocent characters obscured: 0
    Proposed rectangles: 2 (2 flagged)
    Listed but kept: 3

    Withheld but exposed (removed from the cleaned page):
      block 4, characters 9-14: all shows, with no blackout

    Covered but still present underneath (removed from the cleaned page):
      block 1, characters 7-10

    Proposed rectangles:
      block 1, characters 7-10: box [36, 0, 60, 10] in frame x 72, y 100, angle 0
        FLAGGED: meets the edge of "x" at block 1, character 6
        FLAGGED: meets the edge of "." at block 1, character 11
      block 4, characters 9-14: box [48, 0, 84, 10] in frame x 72, y 142, angle 0
        FLAGGED: meets the edge of "K" at block 4, character 8
        FLAGGED: meets the edge of "3" at block 4, character 15

    Listed but kept (check each):
      block 2, character 9: line 1, inside a word
      block 3, character 8: line 1, inside a word
      block 4, character 15: line 3, inside a word

    """
  with_list("4412\r\n60-16-13\r\n31926\r\n", () => {
    expect released(original, report, list_command)
      == ["Card x.", "Paid 10.44", "12 Jan 4412.00", "GB29NWBK31926819"]
  })
}

test "a phrase spares a name, unless another entry withholds it" with scenarios {
  original = page_of(lines(["Mr Lee, 2 Lee Street", "Lee stated", "Ann Lee Street"]))

  report = """
    FAIL
    Withheld characters: 13 (0 covered, 13 exposed)
    Innocent characters obscured: 0
    Proposed rectangles: 3 (1 flagged)
    Listed but kept: 1

    Withheld but exposed (removed from the cleaned page):
      block 1, characters 4-6: all shows, with no blackout
      block 2, characters 1-3: all shows, with no blackout
      block 3, characters 1-7: all shows, with no blackout

    Proposed rectangles:
      block 1, characters 4-6: box [18, 0, 36, 10] in frame x 72, y 100, angle 0
        FLAGGED: meets the edge of "," at block 1, character 7
      block 2, characters 1-3: box [0, 0, 18, 10] in frame x 72, y 114, angle 0
      block 3, characters 1-7: box [0, 0, 42, 10] in frame x 72, y 128, angle 0

    Listed but kept (check each):
      block 1, character 11: line 1, spared by line 3

    """
  with_list("Lee\nkeep: Lee St\nkeep: LEE STREET\nAnn Lee\n", () => {
    expect released(original, report, list_command) == ["Mr , 2 Lee Street", " stated", " Street"]
  })
}

test "words are told apart by their gaps, within a character and across blocks" with scenarios {
  original = page_of([
    row([("A", 0, 6), ("l", 6, 9), ("s", 10, 16), ("o", 16, 22)], Frame { x: 72, y: 100 }),
    row([("A", 0, 6), ("l", 6, 9), ("s", 10.25, 16.25), ("o", 16.25, 22.25)], Frame {
      x: 72,
      y: 114,
    }),
    row([("Al,", 0, 12), ("Alps", 15, 36)], Frame { x: 72, y: 128 }),
    line("Al", Frame { x: 300, y: 100, angle: 90 }),
    line("e", Frame { x: 300, y: 112, angle: 90 }),
    row([("致", 0, 10), ("王", 10, 20), ("明", 20, 30), ("先", 30, 40), ("生", 40, 50)], Frame {
      x: 72,
      y: 142,
    }),
  ])

  report = """
    FAIL
    Withheld characters: 5 (0 covered, 5 exposed)
    Innocent characters obscured: 0
    Proposed rectangles: 3 (1 flagged)
    Listed but kept: 3

    Withheld but exposed (removed from the cleaned page):
      block 2, characters 1-2: all shows, with no blackout
      block 3, character 1: all shows, with no blackout
      block 6, characters 2-3: all shows, with no blackout

    Proposed rectangles:
      block 2, characters 1-2: box [0, 0, 9, 10] in frame x 72, y 114, angle 0
      block 3, character 1: box [0, 0, 12, 10] in frame x 72, y 128, angle 0
      block 6, characters 2-3: box [10, 0, 30, 10] in frame x 72, y 142, angle 0
        FLAGGED: meets the edge of "致" at block 6, character 1
        FLAGGED: meets the edge of "先" at block 6, character 4

    Listed but kept (check each):
      block 1, character 1: line 1, inside a word
      block 3, character 2: line 1, inside a word
      block 4, character 1: line 1, inside a word

    """
  with_list("Al\n王明\n", () => {
    expect released(original, report, list_command) == ["Also", "so", "Alps", "Al", "e", "致先生"]
  })
}

test "a list adds to the passages, and takes copies and second layers along" with scenarios {
  frame = Frame { x: 72, y: 128 }
  doubled = row(
    [
      ("B", 0, 6),
      ("B", 0.5, 6.5),
      ("o", 6, 12),
      ("o", 6.5, 12.5),
      ("b", 12, 18),
      ("b", 12.5, 18.5),
    ],
    frame,
  )
  original =
    page_of(lines(["Bob Street", "Bobby"]) + [doubled, one_box("8ob", frame)], [span(1, 1, 3)])

  report = """
    FAIL
    Withheld characters: 10 (0 covered, 10 exposed)
    Innocent characters obscured: 0
    Proposed rectangles: 3 (0 flagged)
    Listed but kept: 1

    Withheld but exposed (removed from the cleaned page):
      block 1, characters 1-3: all shows, with no blackout
      block 3, characters 1-6: all shows, with no blackout
      block 4, character 1: all shows, with no blackout

    Proposed rectangles:
      block 1, characters 1-3: box [0, 0, 18, 10] in frame x 72, y 100, angle 0
      block 3, characters 1-6: box [0, 0, 18.5, 10] in frame x 72, y 128, angle 0
      block 4, character 1: box [0, 0, 18, 10] in frame x 72, y 128, angle 0

    Listed but kept (check each):
      block 2, character 1: line 1, inside a word

    """
  with_list("Bob\nkeep: Bob Street\n", () => {
    expect released(original, report, list_command) == [" Street", "Bobby", "", ""]
  })
}

test "a page with none of the list's secrets passes" with scenarios {
  original = page_of(lines(["Terms apply."]))

  report = """
    PASS
    Withheld characters: 0 (0 covered, 0 exposed)
    Innocent characters obscured: 0
    Proposed rectangles: 0 (0 flagged)
    Listed but kept: 0

    Not on the page:
      line 1
      line 2

    """
  with_list("Ann Lee\n12345678", () => {
    expect released(original, report, list_command) == ["Terms apply."]
  })
}

test "a bad list is refused without being quoted, and nothing is written" with scenarios {
  (list, message) = each(
    ("Ann\n\nkeep: '\n", "line 3: has nothing to look for"),
    ("keep: Lee Street\n", "has no entries"),
  )
  with_list(list, () => {
    expect run_command(list_command) == refusal("bad list: {message}")
    expect read_file("clean.json") is none
  })
}

test "so is one that can't be read, or a second one" with scenarios {
  with_list("Ann", () => {
    expect run_command("{command} --list x") == refusal(`"x": no such file or folder`)
    expect run_command("{list_command} --list list.txt") == refusal("--list was given twice")
    write_file("list.txt", [u8(0x4d), 0xfc, 0x6c])
    expect run_command(list_command) == refusal("bad list: isn't UTF-8 text")
    expect read_file("clean.json") is none
  })
}

test "the list is never overwritten" with scenarios {
  with_list("Ann\n", () => {
    expect run_command("page.json --cleaned {each("list.txt", "./list.txt")} --list list.txt")
      == refusal("--cleaned would overwrite the list")
    expect read_file("list.txt") == "Ann\n"
  })
}

test "a passage still has to be on the page when there's a list" with scenarios {
  with_list("Ann", () => {
    write_file("page.json", letter("Anne").encode())
    expect run_command(list_command) == refusal("bad page: withhold[0]: isn't on the page")
    expect read_file("clean.json") is none
  })
}

// Checks the report, and that the context has no effect on the exit code or the cleaned page.
fn check_context(original: Page, context: Int, report: Str) {
  _ = released(original, report, "{list_command} --context {context}")
  cleaned = read_file("clean.json")
  expect run_command(list_command).exit_code == 0
  expect read_file("clean.json") == cleaned
}

test "a context tells a harmless word from a name" with scenarios {
  original = page_of(lines(["Your annual fee is due.", "Ref MrsLee"]))
  report = """
    PASS
    Withheld characters: 0 (0 covered, 0 exposed)
    Innocent characters obscured: 0
    Proposed rectangles: 0 (0 flagged)
    Listed but kept: 2

    Listed but kept (check each):
      block 1, character 6: line 1, inside a word: "Your annual fee"
      block 2, character 8: line 2, inside a word: "Ref MrsLee"

    Not on the page:
      line 3

    """
  with_list("Ann\nLee\nBob Roy\n", () => check_context(original, 9, report))
}

test "a context tells an amount from the end of a card number" with scenarios {
  original = Page {
    blocks: lines(["Card ending 4412", "Paid by 5555000011114412 today", "Balance 94412.00"]),
    blackouts: [Blackout { box: rect(143, 99, 169, 111) }],
    withhold: [],
  }

  report = """
    PASS
    Withheld characters: 4 (4 covered, 0 exposed)
    Innocent characters obscured: 0
    Proposed rectangles: 1 (0 flagged)
    Listed but kept: 2

    Covered but still present underneath (removed from the cleaned page):
      block 1, characters 13-16

    Proposed rectangles:
      block 1, characters 13-16: box [72, 0, 96, 10] in frame x 72, y 100, angle 0

    Listed but kept (check each):
      block 2, character 21: line 1, inside a word: "5555000011114412 today"
      block 3, character 10: line 1, inside a word: "Balance 94412.00"

    """
  with_list("4412\r\n", () => check_context(original, 12, report))
}

test "every kept line gets a quote, whatever its reason" with scenarios {
  original = page_of(lines(["At 4 LEE Street, LEEDS"]))
  report = """
    PASS
    Withheld characters: 0 (0 covered, 0 exposed)
    Innocent characters obscured: 0
    Proposed rectangles: 0 (0 flagged)
    Listed but kept: 3

    Listed but kept (check each):
      block 1, character 6: line 1, spared by line 2: " LE"
      block 1, character 18: line 1, inside a word: " LE"
      block 1, character 18: line 3, inside a word: " LE"

    """
  with_list("lee\nkeep: Lee Street\nLeed\n", () => check_context(original, 1, report))
}

test "a quote counts characters as the report does, and spells them as the page does"
    with scenarios {
  var blocks = lines(["o\u{fb03}ce\t??ée 27", "to Joanne\u{301}!?"])
  blocks[0].characters[5].text = "Ann"
  blocks[0].characters[6].text = ""
  report = """
    PASS
    Withheld characters: 0 (0 covered, 0 exposed)
    Innocent characters obscured: 0
    Proposed rectangles: 0 (0 flagged)
    Listed but kept: 2

    Listed but kept (check each):
      block 1, character 3: line 2, inside a word: "o\u{fb03}ce\u{fffd}Année"
      block 2, character 4: line 1, inside a word: "to Joanne\u{301}"

    """
  with_list("Jo\nce\n", () => check_context(page_of(blocks), 6, report))
}

test "a quote stops at the ends of its block, and keeps its spaces" with scenarios {
  original = page_of(lines(["Our office, 4 Lee", "Street, is in Leeds "]))
  report = """
    PASS
    Withheld characters: 0 (0 covered, 0 exposed)
    Innocent characters obscured: 0
    Proposed rectangles: 0 (0 flagged)
    Listed but kept: 2

    Listed but kept (check each):
      block 1, character 15: line 1, spared by line 2: "Our office, 4 Lee"
      block 2, character 15: line 1, inside a word: "Street, is in Leeds "

    """
  with_list("Lee\nkeep: Lee Street\n", () => check_context(original, 100, report))
}

test "a context adds nothing if nothing is kept" with scenarios {
  original = page_of(lines(["Terms and conditions"]))
  report = """
    PASS
    Withheld characters: 0 (0 covered, 0 exposed)
    Innocent characters obscured: 0
    Proposed rectangles: 0 (0 flagged)
    Listed but kept: 0

    Not on the page:
      line 1

    """
  with_list("Ann\n", () => check_context(original, 20, report))
}

test "a quote shows nothing that's withheld, for whatever reason" with scenarios {
  // "Ann" is on the list, and has a copy of its A and a second layer. "Bo b" is a passage.
  var block = line("Ann MrsLee Bo b")
  block.characters.push(Character { text: "A", box: rect(0.25, 0, 6.25, 10) })
  block.characters.push(Character { text: "Arm", box: rect(0, 0, 18, 10) })
  with_list("Ann\nLee\n", () => {
    write_file("page.json", page_of([block], [:text("Bob")]).encode())
    expect run_command("{list_command} --context 20").stdout
      .ends_with("  block 1, character 8: line 2, inside a word: \"███ MrsLee ██████\"\n")
  })
}

test "a context that isn't a whole number from 1 to 100 is refused" with scenarios {
  (value, problem) = each(
    ("0", "must be 1 to 100"),
    ("101", "must be 1 to 100"),
    ("-3", "must be 1 to 100"),
    ("2.5", "has to be an integer"),
    ("nine", "has to be an integer"),
    ("99999999999999999999", "is out of range"),
  )
  with_list("Ann\n", () => {
    expect run_command("{list_command} --context {value}")
      == refusal("--context {problem} (see --help)")
    expect read_file("clean.json") is none
  })
}

test "so is a context without a list, or a second one" with scenarios {
  with_list("Ann\n", () => {
    expect run_command("{command} --context 9") == refusal("--context needs --list (see --help)")
    expect run_command("{list_command} --context 9 --context 5")
      == refusal("--context was given twice")
    expect read_file("clean.json") is none
  })
}

test "a list's lines may end with CR alone, and begin with a byte order mark" with scenarios {
  original = page_of(lines(["Ann and Bob Roy", "4 Lee Street"]))
  report = """
    FAIL
    Withheld characters: 10 (0 covered, 10 exposed)
    Innocent characters obscured: 0
    Proposed rectangles: 2 (0 flagged)
    Listed but kept: 1

    Withheld but exposed (removed from the cleaned page):
      block 1, characters 1-3: all shows, with no blackout
      block 1, characters 9-15: all shows, with no blackout

    Proposed rectangles:
      block 1, characters 1-3: box [0, 0, 18, 10] in frame x 72, y 100, angle 0
      block 1, characters 9-15: box [48, 0, 90, 10] in frame x 72, y 100, angle 0

    Listed but kept (check each):
      block 2, character 3: line 5, spared by line 6

    Not on the page:
      line 4

    """
  with_list("Ann\rBob Roy\r\rZoe\rLee\r\n\u{feff}keep: Lee Street\r\n", () => {
    expect released(original, report, list_command) == [" and ", "4 Lee Street"]
  })
}

test "a list that has a control character is refused, as one in UTF-16 is" with scenarios {
  (list, number) = each(
    ("Ann\nBob Roy\n".char_list().map(c => "{c}\u{0}").join(""), 1),
    ("Mr\tLee\n\nAnn\u{b}Bob Roy\n", 3),
  )
  with_list(list, () => {
    expect run_command(list_command)
      == refusal("bad list: line {number}: has a control character or a Unicode line break")
    expect read_file("clean.json") is none
  })
}

test "a name is found though it's typed on a form's underscores" with scenarios {
  frame = Frame { x: 72, y: 100 }
  underscores = List.filled_by(12, at => {
    left = Points(5 * at - 9)
    Character { text: "_", box: rect(left, 0, left + 5, 10) }
  })

  typed = (line("Bob Roy").characters + underscores).sorted_by(character => character.box.left)
  original = page_of([
    Block { frame, characters: typed },
    line("bob_roy.pdf", Frame { x: 72, y: 120 }),
    line("ann_fee", Frame { x: 72, y: 140 }),
  ])

  report = """
    FAIL
    Withheld characters: 25 (0 covered, 25 exposed)
    Innocent characters obscured: 0
    Proposed rectangles: 3 (3 flagged)
    Listed but kept: 0

    Withheld but exposed (removed from the cleaned page):
      block 1, characters 3-17: all shows, with no blackout
      block 2, characters 1-7: all shows, with no blackout
      block 3, characters 1-3: all shows, with no blackout

    Proposed rectangles:
      block 1, characters 3-17: box [0, 0, 42, 10] in frame x 72, y 100, angle 0
        FLAGGED: overlaps "_" at block 1, character 2
        FLAGGED: overlaps "_" at block 1, character 18
      block 2, characters 1-7: box [0, 0, 42, 10] in frame x 72, y 120, angle 0
        FLAGGED: meets the edge of "." at block 2, character 8
      block 3, characters 1-3: box [0, 0, 18, 10] in frame x 72, y 140, angle 0
        FLAGGED: meets the edge of "_" at block 3, character 4

    """
  with_list("Bob Roy\nAnn\n", () => {
    expect released(original, report, list_command) == ["____", ".pdf", "_fee"]
  })
}

test "an embossed name is withheld though its middle printing is last" with scenarios {
  embossed: List<Shift> = [(-0.5, -0.5), (0.5, 0.5), (0, 0)]
  outlined: List<Shift> = [(-0.5, -0.5), (0.5, 0.5), (0.5, -0.5), (-0.5, 0.5), (0, 0)]
  jill = helvetica("Jill Ann Willis")
  by_word =
    printed(jill[..5], embossed) + printed(jill[5..9], embossed) + printed(jill[9..], embossed)
  original = Page {
    blocks: [
      Block {
        frame: Frame { x: 72, y: 100 },
        characters: printed_by_letter(helvetica("Bill Smith"), embossed),
      },
      Block {
        frame: Frame { x: 72, y: 120 },
        characters: printed_by_letter(helvetica("Bill Smith"), outlined),
      },
      Block { frame: Frame { x: 72, y: 140 }, characters: by_word },
      line("Dear Sir", Frame { x: 72, y: 160 }),
    ],
    blackouts: [
      Blackout { box: rect(71, 99, 112, 131) },
      Blackout { box: rect(71, 139, 132, 151) },
    ],
    withhold: [],
  }

  report = """
    FAIL
    Withheld characters: 125 (117 covered, 8 exposed)
    Innocent characters obscured: 0
    Proposed rectangles: 3 (0 flagged)
    Listed but kept: 0

    Withheld but exposed (removed from the cleaned page):
      block 1, characters 28-30: 30% shows, within x 112 to 114.17, y 99.5 to 110.5
      block 2, characters 46-50: 30% shows, within x 112 to 114.17, y 119.5 to 130.5

    Covered but still present underneath (removed from the cleaned page):
      block 1, characters 1-27
      block 2, characters 1-45
      block 3, characters 1-45

    Proposed rectangles:
      block 1, characters 1-30: box [-0.5, -0.5, 42.17, 10.5] in frame x 72, y 100, angle 0
      block 2, characters 1-50: box [-0.5, -0.5, 42.17, 10.5] in frame x 72, y 120, angle 0
      block 3, characters 1-45: box [-0.5, -0.5, 58.83, 10.5] in frame x 72, y 140, angle 0

    """
  with_list("Bill Smith\nJill Ann Willis\n", () => {
    expect released(original, report, list_command) == ["", "", "", "Dear Sir"]
  })
}

test "a bold secret is withheld though another layer is listed before it" with scenarios {
  (upper, lower) = (Frame { x: 72, y: 100 }, Frame { x: 72, y: 120 })
  original = page_of([
    line("Bob R0y", upper),
    bold("Bob Roy", upper),
    line("00000000", lower),
    bold("12045678", lower),
  ])

  report = """
    FAIL
    Withheld characters: 45 (0 covered, 45 exposed)
    Innocent characters obscured: 0
    Proposed rectangles: 4 (0 flagged)
    Listed but kept: 0

    Withheld but exposed (removed from the cleaned page):
      block 1, characters 1-7: all shows, with no blackout
      block 2, characters 1-14: all shows, with no blackout
      block 3, characters 1-8: all shows, with no blackout
      block 4, characters 1-16: all shows, with no blackout

    Proposed rectangles:
      block 1, characters 1-7: box [0, 0, 42, 10] in frame x 72, y 100, angle 0
      block 2, characters 1-14: box [0, 0, 42.3, 10] in frame x 72, y 100, angle 0
      block 3, characters 1-8: box [0, 0, 48, 10] in frame x 72, y 120, angle 0
      block 4, characters 1-16: box [0, 0, 48.3, 10] in frame x 72, y 120, angle 0

    """
  with_list("Bob Roy\n12045678\n", () => {
    expect released(original, report, list_command) == ["", "", "", ""]
  })
}

test "a number is withheld though its two layers take turns by word" with scenarios {
  var blocks = List<Block>()
  for at, word in ["Card", "4412", "5678", "9012", "paid"] {
    frame = Frame { x: Points(72 + 30 * at), y: 100 }
    blocks.extend([line(word, frame), one_box(word, frame)])
  }

  report = """
    FAIL
    Withheld characters: 15 (0 covered, 15 exposed)
    Innocent characters obscured: 0
    Proposed rectangles: 6 (0 flagged)
    Listed but kept: 0

    Withheld but exposed (removed from the cleaned page):
      block 3, characters 1-4: all shows, with no blackout
      block 4, character 1: all shows, with no blackout
      block 5, characters 1-4: all shows, with no blackout
      block 6, character 1: all shows, with no blackout
      block 7, characters 1-4: all shows, with no blackout
      block 8, character 1: all shows, with no blackout

    Proposed rectangles:
      block 3, characters 1-4: box [0, 0, 24, 10] in frame x 102, y 100, angle 0
      block 4, character 1: box [0, 0, 24, 10] in frame x 102, y 100, angle 0
      block 5, characters 1-4: box [0, 0, 24, 10] in frame x 132, y 100, angle 0
      block 6, character 1: box [0, 0, 24, 10] in frame x 132, y 100, angle 0
      block 7, characters 1-4: box [0, 0, 24, 10] in frame x 162, y 100, angle 0
      block 8, character 1: box [0, 0, 24, 10] in frame x 162, y 100, angle 0

    """
  with_list("4412 5678 9012\n", () => {
    expect released(page_of(blocks), report, list_command).join("") == "CardCardpaidpaid"
  })
}

test "passages are withheld though two layers take turns by letter or by line" with scenarios {
  by_letter =
    line("Bob Roy").characters.flat_map(c => [c, Character { ..c, text: c.text.upper_ascii() }])
  var blocks: List<Block> = [Block { frame: Frame { x: 72, y: 60 }, characters: by_letter }]
  for at, (scanned, text) in [
    ("Flat 2", "Flat 2"),
    ("4 Hlgh Road", "4 High Road"),
    ("Leeds", "Leeds"),
  ] {
    frame = Frame { x: 72, y: Points(100 + 12 * at) }
    blocks.extend([one_box(scanned, frame), line(text, frame)])
  }

  original = Page {
    blocks: blocks + [line("Dear Sir", Frame { x: 72, y: 160 })],
    blackouts: [Blackout { box: rect(71, 59, 115, 71) }, Blackout { box: rect(71, 99, 139, 135) }],
    withhold: [:text("Bob Roy"), :text("Flat 2 4 High Road Leeds")],
  }

  report = """
    PASS
    Withheld characters: 39 (39 covered, 0 exposed)
    Innocent characters obscured: 0
    Proposed rectangles: 7 (0 flagged)

    Covered but still present underneath (removed from the cleaned page):
      block 1, characters 1-14
      block 2, character 1
      block 3, characters 1-6
      block 4, character 1
      block 5, characters 1-11
      block 6, character 1
      block 7, characters 1-5

    Proposed rectangles:
      block 1, characters 1-14: box [0, 0, 42, 10] in frame x 72, y 60, angle 0
      block 2, character 1: box [0, 0, 36, 10] in frame x 72, y 100, angle 0
      block 3, characters 1-6: box [0, 0, 36, 10] in frame x 72, y 100, angle 0
      block 4, character 1: box [0, 0, 66, 10] in frame x 72, y 112, angle 0
      block 5, characters 1-11: box [0, 0, 66, 10] in frame x 72, y 112, angle 0
      block 6, character 1: box [0, 0, 30, 10] in frame x 72, y 124, angle 0
      block 7, characters 1-5: box [0, 0, 30, 10] in frame x 72, y 124, angle 0

    """
  with_page("", () => { expect released(original, report).join("") == "Dear Sir" })
}
