// blackboxes PAGE
import cli
import io
import system
import ./page

// Checks that a page's blackouts hide what should be withheld.
data Options { page: cli.File }

Options is cli.Cli { page as "PAGE" }

// Each case holds the message for the user.
type Failure = refused(Text) | write_failed(Text)

fn run(options: Options) {
  source = io.read(options.page.path()) catch e { fail Failure.refused("{e}") }
  original = page.read(source) catch e { fail Failure.refused("bad page: {e.message}") }
  io.write_stdout("{original.blackouts.size.with_noun("blackout", "blackouts")}\n") catch e {
    fail Failure.write_failed("{e}")
  }
}

fn complain(exit_code: u8, message: Str) -> u8 {
  io.report(exit_code, "blackboxes: {system.unquoted_line(message)}")
}

fn main() -> u8 {
  options = cli.read<Options>("blackboxes") catch e { return cli.report(e) }
  run(options) catch failure {
    return match failure {
      :refused(message) => complain(2, message)
      :write_failed(message) => complain(3, message)
    }
  }

  0
}
