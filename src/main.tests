// These tests run the real main on a simulated machine.
import server/scenarios { CommandResult, run_command }

fn with_page(source: Str, scene: fn()) {
  scenarios.run(main, autostart: false, files: [("page.json", source)], scene)
}

fn refusal(message: Str) -> CommandResult {
  CommandResult { exit_code: 2, stderr: "blackboxes: {message}\n" }
}

test "a page that can't be read is refused" with scenarios {
  with_page("", () => {
    expect run_command("page.json") == refusal("bad page: must be JSON, but is empty")
    expect run_command("x") == refusal(`"x": no such file or folder`)
  })
}
