// Whole runs on pages that spell a secret in other ways.
import server/scenarios
import /src/main { list_command, released, with_list, with_page }
import /src/page { Blackout, Block, Character, Frame, Page, Points }
import /src/samples { line, lines, page_of, rect }

test "a name is withheld without its accents, or with them listed first" with scenarios {
  original = Page {
    blocks: lines(["Müller", "MULLER", "M¨uller", "MUELLER", "ΓΙΩΡΓΟΣ"]),
    blackouts: [Blackout { box: rect(71, 99, 109, 111) }],
    withhold: [:text("Müller"), :text("Γιώργος")],
  }

  report = """
    FAIL
    Withheld characters: 26 (6 covered, 20 exposed)
    Innocent characters obscured: 0
    Proposed rectangles: 4 (0 flagged)

    Withheld but exposed (removed from the cleaned page):
      block 2, characters 1-6: all shows, with no blackout
      block 3, characters 1-7: all shows, with no blackout
      block 5, characters 1-7: all shows, with no blackout

    Covered but still present underneath (removed from the cleaned page):
      block 1, characters 1-6

    Proposed rectangles:
      block 1, characters 1-6: box [0, 0, 36, 10] in frame x 72, y 100, angle 0
      block 2, characters 1-6: box [0, 0, 36, 10] in frame x 72, y 114, angle 0
      block 3, characters 1-7: box [0, 0, 42, 10] in frame x 72, y 128, angle 0
      block 5, characters 1-7: box [0, 0, 42, 10] in frame x 72, y 156, angle 0

    """
  with_page("", () => {
    expect released(original, report) == ["", "", "", "MUELLER", ""]
  })
}

test "a passage and an entry both take an accent that follows, but not an apostrophe"
    with scenarios {
  blocks = lines(["Jose´ paid", "Ann´s fee", "Zoe¨ paid"])
  left: List<Text> = [" paid", "´s fee", " paid"]
  report = """
    FAIL
    Withheld characters: 12 (0 covered, 12 exposed)
    Innocent characters obscured: 0
    Proposed rectangles: 3 (1 flagged)

    Withheld but exposed (removed from the cleaned page):
      block 1, characters 1-5: all shows, with no blackout
      block 2, characters 1-3: all shows, with no blackout
      block 3, characters 1-4: all shows, with no blackout

    Proposed rectangles:
      block 1, characters 1-5: box [0, 0, 30, 10] in frame x 72, y 100, angle 0
      block 2, characters 1-3: box [0, 0, 18, 10] in frame x 72, y 114, angle 0
        FLAGGED: meets the edge of "´" at block 2, character 4
      block 3, characters 1-4: box [0, 0, 24, 10] in frame x 72, y 128, angle 0

    """
  with_list("José\nAnn\nZoe\n", () => {
    expect released(page_of(blocks, [:text("José"), :text("Ann"), :text("Zoe")]), report) == left

    with_count = report.replace("flagged)\n", "flagged)\nListed but kept: 0\n")
    expect released(page_of(blocks), with_count, list_command) == left
  })
}

test "a name is withheld with any apostrophe, or none" with scenarios {
  original = Page {
    blocks: lines(["O´Brien", "OBRIEN", "' O′Brien '"]),
    blackouts: [
      Blackout { box: rect(71, 99, 115, 125) },
      Blackout { box: rect(83, 127, 127, 139) },
    ],
    withhold: [:text("O'Brien")],
  }

  report = """
    PASS
    Withheld characters: 20 (20 covered, 0 exposed)
    Innocent characters obscured: 0
    Proposed rectangles: 3 (0 flagged)

    Covered but still present underneath (removed from the cleaned page):
      block 1, characters 1-7
      block 2, characters 1-6
      block 3, characters 3-9

    Proposed rectangles:
      block 1, characters 1-7: box [0, 0, 42, 10] in frame x 72, y 100, angle 0
      block 2, characters 1-6: box [0, 0, 36, 10] in frame x 72, y 114, angle 0
      block 3, characters 3-9: box [12, 0, 54, 10] in frame x 72, y 128, angle 0

    """
  with_page("", () => { expect released(original, report) == ["", "", "'  '"] })
}

test "a name is found though it's typed on a form's underscores" with scenarios {
  frame = Frame { x: 72, y: 100 }
  underscores = List.filled_by(12, at => {
    left = Points(5 * at - 9)
    Character { text: "_", box: rect(left, 0, left + 5, 10) }
  })

  typed = (line("Bob Roy").characters + underscores).sorted_by(character => character.box.left)
  original = page_of([
    Block { frame, characters: typed },
    line("bob_roy.pdf", Frame { x: 72, y: 120 }),
    line("ann_fee", Frame { x: 72, y: 140 }),
  ])

  report = """
    FAIL
    Withheld characters: 25 (0 covered, 25 exposed)
    Innocent characters obscured: 0
    Proposed rectangles: 3 (3 flagged)
    Listed but kept: 0

    Withheld but exposed (removed from the cleaned page):
      block 1, characters 3-17: all shows, with no blackout
      block 2, characters 1-7: all shows, with no blackout
      block 3, characters 1-3: all shows, with no blackout

    Proposed rectangles:
      block 1, characters 3-17: box [0, 0, 42, 10] in frame x 72, y 100, angle 0
        FLAGGED: overlaps "_" at block 1, character 2
        FLAGGED: overlaps "_" at block 1, character 18
      block 2, characters 1-7: box [0, 0, 42, 10] in frame x 72, y 120, angle 0
        FLAGGED: meets the edge of "." at block 2, character 8
      block 3, characters 1-3: box [0, 0, 18, 10] in frame x 72, y 140, angle 0
        FLAGGED: meets the edge of "_" at block 3, character 4

    """
  with_list("Bob Roy\nAnn\n", () => {
    expect released(original, report, list_command) == ["____", ".pdf", "_fee"]
  })
}

test "a dash that follows an entry's first underscore has to be on the page" with scenarios {
  original = page_of(lines(["Fee _500 or -500"]))
  report = """
    FAIL
    Withheld characters: 4 (0 covered, 4 exposed)
    Innocent characters obscured: 0
    Proposed rectangles: 1 (0 flagged)
    Listed but kept: 0

    Withheld but exposed (removed from the cleaned page):
      block 1, characters 13-16: all shows, with no blackout

    Proposed rectangles:
      block 1, characters 13-16: box [72, 0, 96, 10] in frame x 72, y 100, angle 0

    """
  with_list("_-500\n", () => {
    expect released(original, report, list_command) == ["Fee _500 or "]
  })
}
