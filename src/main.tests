// These tests run the real main on a simulated machine, and check its files and exit codes. Those
// in end_to_end/ use the same helpers to check whole reports, a subject to a file.
import server/scenarios { CommandResult, check_all_or_nothing, read_file, run_command, write_file }
import ./page { Blackout, Block, Frame, Page, Passage, Proposed, Rect }
import ./samples { line, rect, row, span, text_left }

pub const command = "page.json --cleaned clean.json"
pub const list_command = "page.json --cleaned clean.json --list list.txt"

// "To Ann", with one blackout exactly over the name.
pub fn letter(passage: Text = "Ann") -> Page {
  Page {
    blocks: [line("To Ann")],
    blackouts: [Blackout { box: rect(18, 0, 36, 10) }],
    withhold: [:text(passage)],
  }
}

pub fn with_page(source: Str, scene: fn()) {
  scenarios.run(main, autostart: false, files: [("page.json", source)], scene)
}

pub fn with_list(list: Str, scene: fn()) {
  with_page(letter().encode(), () => {
    write_file("list.txt", list)
    scene()
  })
}

pub fn refusal(message: Str) -> CommandResult {
  CommandResult { exit_code: 2, stderr: "blackboxes: {message}\n" }
}

pub fn cleaned_page() -> Page {
  page.read(read_file("clean.json") else panic("nothing was written"))
}

// Returns the text of each block of the cleaned page, after checking the report and the exit code.
pub fn released(original: Page, report: Str, args: Str = command) -> List<Text> {
  write_file("page.json", original.encode())
  exit_code = if report.starts_with("PASS") { 0 } else { 1 }
  expect run_command(args) == CommandResult { exit_code, stdout: report }
  text_left(cleaned_page())
}

// What a run puts out.

test "the cleaned page has everything but the withheld characters" with scenarios {
  with_page(letter().encode(), () => {
    expect run_command(command).exit_code == 0
    expect cleaned_page().blocks == [line("To ")]
    expect cleaned_page().blackouts == letter().blackouts and cleaned_page().withhold.is_empty()
  })
}

test "a page whose blackouts fall short is still cleaned, and ends the run with 1" with scenarios {
  with_page(Page { ..letter(), blackouts: [] }.encode(), () => {
    outcome = run_command(command)
    expect outcome.exit_code == 1 and outcome.stdout.starts_with("FAIL\n")
    expect cleaned_page().blocks == [line("To ")]
  })
}

test "a seam over turned text and a see-through blackout are both reported" with scenarios {
  original = Page {
    blocks: [
      line("PIN 9911, due", Frame { x: 300, y: 100, angle: 90 }),
      line("Ref 4412", Frame { x: 72, y: 200 }),
    ],
    blackouts: [
      Blackout { box: rect(290, 124, 300, 135) },
      Blackout { box: rect(290, 135.6, 300, 151) },
      Blackout { box: rect(96, 200, 120, 210), opacity: 0.9 },
    ],
    withhold: [:text("9911"), :text("4412")],
  }

  report = """
    FAIL
    Withheld characters: 8 (3 covered, 5 exposed)
    Innocent characters obscured: 1
    Proposed rectangles: 2 (1 flagged)

    Withheld but exposed (removed from the cleaned page):
      block 1, character 6: 10% shows, within x 290 to 300, y 135 to 135.6
      block 2, characters 5-8: all shows through a blackout that isn't opaque

    Covered but still present underneath (removed from the cleaned page):
      block 1, character 5
      block 1, characters 7-8

    Innocent but obscured (kept in the cleaned page):
      block 1, character 9: "," is 50% hidden

    Proposed rectangles:
      block 1, characters 5-8: box [24, 0, 48, 10] in frame x 300, y 100, angle 90
        FLAGGED: meets the edge of "," at block 1, character 9
      block 2, characters 5-8: box [24, 0, 48, 10] in frame x 72, y 200, angle 0

    """
  with_page("", () => { expect released(original, report) == ["PIN , due", "Ref "] })
}

test "a proposal is flagged in the report, and isn't in the cleaned page" with scenarios {
  with_page(letter("An").encode(), () => {
    expect run_command(command).stdout.contains(
      "box [18, 0, 30, 10] in frame x 0, y 0, angle 0\n    FLAGGED: meets the edge of \"n\""
    )
    expect cleaned_page().proposed is none
  })
}

// Returns all that a run puts out about a page whose fourth to sixth characters are withheld.
fn output_for(secret: Str, passage: Passage, box: Rect) -> (CommandResult, Text?) {
  write_file(
    "page.json",
    Page {
      blocks: [line("To {secret}.")],
      blackouts: [Blackout { box }],
      withhold: [passage],
    }.encode(),
  )
  (run_command(command), read_file("clean.json"))
}

test "the output is the same whatever the secret is" with scenarios {
  box = each(rect(0, 0, 50, 10), rect(15, 1, 39, 9), rect(20, 0, 26, 10), rect(90, 0, 99, 10))
  with_page("", () => {
    output = output_for("Ann", :text("Ann"), box)
    expect output.0.stdout.contains("Withheld characters: 3") and output.1 is not none
    expect output == output_for("4 é", :text("4É"), box)
    expect output == output_for("Bob", span(1, 4, 6), box)
  })
}

test "the cleaned page doesn't give away the widths of a name's letters" with scenarios {
  question = row([("?", 0, 5.56)], Frame { x: 92, y: 100 })
  original = Page {
    blocks: [
      row([("W", 0, 9.44)], Frame { x: 72, y: 100 }),
      row([("i", 0, 2.22)], Frame { x: 81.44, y: 100 }),
      row([("l", 0, 2.22)], Frame { x: 83.66, y: 100 }),
      row([("l", 0, 2.22)], Frame { x: 85.88, y: 100 }),
      question,
    ],
    blackouts: [Blackout { box: rect(70, 99, 90, 111) }],
    withhold: [:text("Will")],
    proposed: [
      Proposed {
        frame: Frame { x: 72, y: 100 },
        box: rect(0, 0, 9.44, 10),
        touches_other_text: false,
      },
    ],
  }

  report = """
    PASS
    Withheld characters: 4 (4 covered, 0 exposed)
    Innocent characters obscured: 0
    Proposed rectangles: 4 (0 flagged)

    Covered but still present underneath (removed from the cleaned page):
      block 1, character 1
      block 2, character 1
      block 3, character 1
      block 4, character 1

    Proposed rectangles:
      block 1, character 1: box [0, 0, 9.44, 10] in frame x 72, y 100, angle 0
      block 2, character 1: box [0, 0, 2.22, 10] in frame x 81.44, y 100, angle 0
      block 3, character 1: box [0, 0, 2.22, 10] in frame x 83.66, y 100, angle 0
      block 4, character 1: box [0, 0, 2.22, 10] in frame x 85.88, y 100, angle 0

    """
  with_page("", () => {
    expect released(original, report) == ["", "", "", "", "?"]
    expect read_file("clean.json") is some(written) and not written.contains("proposed")
    expect cleaned_page().blocks == List.filled(4, Block { characters: [] }) + [question]
    expect cleaned_page().blackouts == original.blackouts
  })
}

// Runs that are refused, or fail.

test "a page that can't be read is refused" with scenarios {
  with_page("", () => {
    expect run_command(command) == refusal("bad page: must be JSON, but is empty")
    expect run_command("x --cleaned clean.json") == refusal(`"x": no such file or folder`)
    expect read_file("clean.json") is none
  })
}

test "nothing is written if a passage is missing, and the passage isn't quoted" with scenarios {
  with_page(letter("Anne").encode(), () => {
    expect run_command(command) == refusal("bad page: withhold[0]: isn't on the page")
    expect read_file("clean.json") is none
  })
}

test "a run that's refused leaves an earlier cleaned page as it was" with scenarios {
  with_page(each(letter("Anne").encode(), "[]"), () => {
    write_file("clean.json", "earlier")
    expect run_command(command).exit_code == 2 and read_file("clean.json") == "earlier"
  })
}

test "the original is never overwritten" with scenarios {
  with_page(letter().encode(), () => {
    expect run_command("page.json --cleaned ./page.json")
      == refusal("--cleaned would overwrite the original page")
    expect read_file("page.json") == letter().encode()
  })
}

test "a cleaned page that can't be written ends the run with 3" with scenarios {
  with_page(letter().encode(), () => {
    expect run_command("page.json --cleaned no/clean.json") == CommandResult {
      exit_code: 3,
      stderr: "blackboxes: \"no/clean.json\": no such file or folder\n",
    }
  })
}

test "whatever fails, the cleaned page is whole or isn't there" with scenarios {
  with_page(letter().encode(), () => check_all_or_nothing(command))
}
