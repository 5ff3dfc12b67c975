// blackboxes PAGE --cleaned FILE
import cli
import io
import system
import ./masked
import ./page
import ./passages
import ./review { review }

// Nothing is saved unless every passage was found, and never over the original.
claim before io.save(path, _, _) {
  passages.withheld_places returned _
    and any read_masked(original) returned _ { io.is_same_file(original, path) returned false }
}

claim never uses files except [io.read, io.is_same_file, io.save]

// Checks that a page's blackouts hide what should be withheld.
data Options {
  page: cli.File,
  cleaned: cli.File,  // where to write the page without its withheld characters
}

Options is cli.Cli { page as "PAGE", cleaned as "--cleaned FILE" }

// Each case holds the message for the user.
type Failure = refused(Text) | write_failed(Text)

// The original text and the passages go no further than this function.
fn read_masked(path: Path) -> masked.Masked {
  source = io.read(path) catch e { fail Failure.refused("{e}") }
  original = page.read(source) catch e { fail Failure.refused("bad page: {e.message}") }
  withheld = passages.withheld_places(original) catch e {
    fail Failure.refused("bad page: withhold[{e.index}]: {e.problem.message}")
  }

  masked.mask(original, withheld)
}

// Returns true if the blackouts pass.
fn run(options: Options) -> Bool {
  safe = read_masked(options.page.path())
  is_same = io.is_same_file(options.page.path(), options.cleaned.path()) catch e {
    fail Failure.write_failed("{e}")
  }

  if is_same {
    fail Failure.refused("--cleaned would overwrite the original page")
  }

  outcome = review(safe)
  io.save(options.cleaned.path(), outcome.cleaned.encode()) catch e {
    fail Failure.write_failed("{e}")
  }

  io.write_stdout(outcome.report) catch e {
    fail Failure.write_failed("the report is incomplete: {e}")
  }

  outcome.passes
}

fn complain(exit_code: u8, message: Str) -> u8 {
  io.report(exit_code, "blackboxes: {system.unquoted_line(message)}")
}

fn main() -> u8 {
  options = cli.read<Options>("blackboxes") catch e { return cli.report(e) }
  passes = run(options) catch failure {
    return match failure {
      :refused(message) => complain(2, message)
      :write_failed(message) => complain(3, message)
    }
  }

  if passes { 0 } else { 1 }
}
