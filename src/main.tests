// These tests run the real main on a simulated machine.
import server/scenarios { CommandResult, check_all_or_nothing, read_file, run_command }
import ./page { Blackout, Page }
import ./samples { line, rect }

const command = "page.json --cleaned clean.json"

fn with_page(source: Str, scene: fn()) {
  scenarios.run(main, autostart: false, files: [("page.json", source)], scene)
}

fn refusal(message: Str) -> CommandResult {
  CommandResult { exit_code: 2, stderr: "blackboxes: {message}\n" }
}

// "To Ann", with one blackout exactly over the name.
fn letter(passage: Text = "Ann") -> Page {
  Page {
    blocks: [line("To Ann")],
    blackouts: [Blackout { box: rect(18, 0, 36, 10) }],
    withhold: [:text(passage)],
  }
}

fn cleaned_page() -> Page {
  page.read(read_file("clean.json") else panic("nothing was written"))
}

test "the cleaned page has everything but the withheld characters" with scenarios {
  with_page(letter().encode(), () => {
    expect run_command(command).exit_code == 0
    expect cleaned_page().blocks == [line("To ")]
    expect cleaned_page().blackouts == letter().blackouts and cleaned_page().withhold.is_empty()
  })
}

test "a page that can't be read is refused" with scenarios {
  with_page("", () => {
    expect run_command(command) == refusal("bad page: must be JSON, but is empty")
    expect run_command("x --cleaned clean.json") == refusal(`"x": no such file or folder`)
    expect read_file("clean.json") is none
  })
}

test "nothing is written if a passage is missing, and the passage isn't quoted" with scenarios {
  with_page(letter("Anne").encode(), () => {
    expect run_command(command) == refusal("bad page: withhold[0]: isn't on the page")
    expect read_file("clean.json") is none
  })
}

test "the original is never overwritten" with scenarios {
  with_page(letter().encode(), () => {
    expect run_command("page.json --cleaned ./page.json")
      == refusal("--cleaned would overwrite the original page")
    expect read_file("page.json") == letter().encode()
  })
}

test "a cleaned page that can't be written ends the run with 3" with scenarios {
  with_page(letter().encode(), () => {
    expect run_command("page.json --cleaned no/clean.json") == CommandResult {
      exit_code: 3,
      stderr: "blackboxes: \"no/clean.json\": no such file or folder\n",
    }
  })
}

test "whatever fails, the cleaned page is whole or isn't there" with scenarios {
  with_page(letter().encode(), () => check_all_or_nothing(command))
}
