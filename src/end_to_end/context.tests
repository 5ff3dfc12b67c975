// Whole runs with --context.
import server/scenarios { read_file, run_command, write_file }
import /src/main { cleaned_page, command, list_command, refusal, released, with_list }
import /src/page { Blackout, Character, Page }
import /src/samples { line, lines, page_of, rect, text_left }

// Checks the report, and that the context has no effect on the exit code or the cleaned page.
fn check_context(original: Page, context: Int, report: Str) {
  _ = released(original, report, "{list_command} --context {context}")
  cleaned = read_file("clean.json")
  expect run_command(list_command).exit_code == 0
  expect read_file("clean.json") == cleaned
}

test "a context tells a harmless word from a name" with scenarios {
  original = page_of(lines(["Your annual fee is due.", "Ref MrsLee"]))
  report = """
    PASS
    Withheld characters: 0 (0 covered, 0 exposed)
    Innocent characters obscured: 0
    Proposed rectangles: 0 (0 flagged)
    Listed but kept: 2

    Listed but kept (check each):
      block 1, character 6: line 1, inside a word: "Your annual fee"
      block 2, character 8: line 2, inside a word: "Ref MrsLee"

    Not on the page:
      line 3

    """
  with_list("Ann\nLee\nBob Roy\n", () => check_context(original, 9, report))
}

test "a context tells an amount from the end of a card number" with scenarios {
  original = Page {
    blocks: lines(["Card ending 4412", "Paid by 5555000011114412 today", "Balance 94412.00"]),
    blackouts: [Blackout { box: rect(143, 99, 169, 111) }],
    withhold: [],
  }

  report = """
    PASS
    Withheld characters: 4 (4 covered, 0 exposed)
    Innocent characters obscured: 0
    Proposed rectangles: 1 (0 flagged)
    Listed but kept: 2

    Covered but still present underneath (removed from the cleaned page):
      block 1, characters 13-16

    Proposed rectangles:
      block 1, characters 13-16: box [72, 0, 96, 10] in frame x 72, y 100, angle 0

    Listed but kept (check each):
      block 2, character 21: line 1, inside a word: "5555000011114412 today"
      block 3, character 10: line 1, inside a word: "Balance 94412.00"

    """
  with_list("4412\r\n", () => check_context(original, 12, report))
}

test "every kept line gets a quote, whatever its reason" with scenarios {
  original = page_of(lines(["At 4 LEE Street, LEEDS"]))
  report = """
    PASS
    Withheld characters: 0 (0 covered, 0 exposed)
    Innocent characters obscured: 0
    Proposed rectangles: 0 (0 flagged)
    Listed but kept: 3

    Listed but kept (check each):
      block 1, character 6: line 1, spared by line 2: " LE"
      block 1, character 18: line 1, inside a word: " LE"
      block 1, character 18: line 3, inside a word: " LE"

    """
  with_list("lee\nkeep: Lee Street\nLeed\n", () => check_context(original, 1, report))
}

test "a quote counts characters as the report does, and spells them as the page does"
    with scenarios {
  var blocks = lines(["o\u{fb03}ce\t??ée 27", "to Joanne\u{301}!?"])
  blocks[0].characters[5].text = "Ann"
  blocks[0].characters[6].text = ""
  report = """
    PASS
    Withheld characters: 0 (0 covered, 0 exposed)
    Innocent characters obscured: 0
    Proposed rectangles: 0 (0 flagged)
    Listed but kept: 2

    Listed but kept (check each):
      block 1, character 3: line 2, inside a word: "o\u{fb03}ce\u{fffd}Année"
      block 2, character 4: line 1, inside a word: "to Joanne\u{301}"

    """
  with_list("Jo\nce\n", () => check_context(page_of(blocks), 6, report))
}

test "a quote stops at the ends of its block, and keeps its spaces" with scenarios {
  original = page_of(lines(["Our office, 4 Lee", "Street, is in Leeds "]))
  report = """
    PASS
    Withheld characters: 0 (0 covered, 0 exposed)
    Innocent characters obscured: 0
    Proposed rectangles: 0 (0 flagged)
    Listed but kept: 2

    Listed but kept (check each):
      block 1, character 15: line 1, spared by line 2: "Our office, 4 Lee"
      block 2, character 15: line 1, inside a word: "Street, is in Leeds "

    """
  with_list("Lee\nkeep: Lee Street\n", () => check_context(original, 100, report))
}

test "a context adds nothing if nothing is kept" with scenarios {
  original = page_of(lines(["Terms and conditions"]))
  report = """
    PASS
    Withheld characters: 0 (0 covered, 0 exposed)
    Innocent characters obscured: 0
    Proposed rectangles: 0 (0 flagged)
    Listed but kept: 0

    Not on the page:
      line 1

    """
  with_list("Ann\n", () => check_context(original, 20, report))
}

test "a quote may begin in the middle of a withheld name" with scenarios {
  original = Page {
    blocks: lines(["Bob Roy, Leeds"]),
    blackouts: [Blackout { box: rect(72, 100, 114, 110) }],
    withhold: [],
  }

  report = """
    PASS
    Withheld characters: 7 (7 covered, 0 exposed)
    Innocent characters obscured: 0
    Proposed rectangles: 1 (1 flagged)
    Listed but kept: 1

    Covered but still present underneath (removed from the cleaned page):
      block 1, characters 1-7

    Proposed rectangles:
      block 1, characters 1-7: box [0, 0, 42, 10] in frame x 72, y 100, angle 0
        FLAGGED: meets the edge of "," at block 1, character 8

    Listed but kept (check each):
      block 1, character 10: line 2, inside a word: "█████, Leeds"

    """
  with_list("Bob Roy\nLee\n", () => {
    check_context(original, 7, report)
    expect text_left(cleaned_page()) == [", Leeds"]
  })
}

test "a quote shows nothing that's withheld, for whatever reason" with scenarios {
  // "Ann" is on the list, and has a copy of its A and a second layer. "Bo b" is a passage.
  var block = line("Ann MrsLee Bo b")
  block.characters.push(Character { text: "A", box: rect(0.25, 0, 6.25, 10) })
  block.characters.push(Character { text: "Arm", box: rect(0, 0, 18, 10) })
  with_list("Ann\nLee\n", () => {
    write_file("page.json", page_of([block], [:text("Bob")]).encode())
    expect run_command("{list_command} --context 20").stdout
      .ends_with("  block 1, character 8: line 2, inside a word: \"███ MrsLee ██████\"\n")
  })
}

test "a context that isn't a whole number from 1 to 100 is refused" with scenarios {
  (value, problem) = each(
    ("0", "must be 1 to 100"),
    ("101", "must be 1 to 100"),
    ("-3", "must be 1 to 100"),
    ("2.5", "has to be an integer"),
    ("nine", "has to be an integer"),
    ("99999999999999999999", "is out of range"),
  )
  with_list("Ann\n", () => {
    expect run_command("{list_command} --context {value}")
      == refusal("--context {problem} (see --help)")
    expect read_file("clean.json") is none
  })
}

test "so is a context without a list, or a second one" with scenarios {
  with_list("Ann\n", () => {
    expect run_command("{command} --context 9") == refusal("--context needs --list (see --help)")
    expect run_command("{list_command} --context 9 --context 5")
      == refusal("--context was given twice")
    expect read_file("clean.json") is none
  })
}
