// blackboxes PAGE --cleaned FILE [--list FILE [--context N]]
import cli
import io
import system
import ./masked
import ./overprint
import ./page
import ./passages
import ./report { Context }
import ./review { review }
import ./search { Listing, Search, search }
import ./secrets { Secrets }

// Nothing is saved unless every passage was found, and never over the original.
claim before io.save(path, _, _) {
  passages.withheld_places returned _
    and any read_masked(original, _) returned _ { io.is_same_file(original, path) returned false }
}

// Nor is it saved over the list.
claim before io.save(path, _, _) {
  any cli.read<Options>(_, _, _, _, _) returned options {
    path == options.cleaned.path()
      and if options.list is some(list) { io.is_same_file(list.path(), path) returned false }
  }
}

// Nor is it saved where the report goes, unless both are thrown away.
claim before io.save(path, _, _) {
  io.is_same_file(path, standard_output()) returned false
    or io.is_same_file(path, null_device()) returned true
}

// What's saved and what's printed are the review of the page that the command line names, with the
// withheld characters masked. The report only follows a save that worked.
claim before io.save(path, contents, _) {
  any cli.read<Options>(_, _, _, _, _) returned options {
    path == options.cleaned.path() and any review(safe, listing, context) returned outcome {
      is_masked_from(options.page.path(), options.list?.path(), safe, listing)
        and context == options.context
        and contents == outcome.cleaned.encode().bytes
    }
  }
}

claim before io.write_stdout(printed) {
  io.save returned _ and any review(_, _, _) returned outcome { printed == outcome.report.bytes }
}

claim never uses files except [io.read, io.is_same_file, io.save]
claim never uses Stdout except [cli.read, cli.report, io.write_stdout]

spec fn is_masked_from(path: Path, list: Path?, safe: masked.Masked, listing: Listing?) -> Bool {
  any io.read(from, _) returned source {
    from == path and any page.read(parsed) returned original {
      parsed == source and any passages.withheld_places(searched, taken) returned withheld {
        searched == original and safe.is_from(original, withheld) and match list {
          some(file) =>
            listing is some(listed) and is_listed_from(file, original, taken, withheld, listed)
          none => taken.is_empty() and listing is none
        }
      }
    }
  }
}

// What's taken is what the list in this file takes, and each occurrence of its entries is either
// withheld or in the listing.
spec fn is_listed_from(
  path: Path,
  original: page.Page,
  taken: Set<page.Place>,
  withheld: Set<page.Place>,
  listing: Listing,
) -> Bool {
  any io.read(from, _) returned source {
    from == path and any secrets.read(parsed) returned list {
      parsed == source and any search(searched, wanted) returned found {
        searched == original
          and wanted == list
          and taken == found.taken
          and every reading in overprint.readings_of(original) {
            listing.misses_nothing(withheld, reading, list.entries)
          }
      }
    }
  }
}

// Checks that a page's blackouts hide what should be withheld.
data Options {
  page: cli.File,
  cleaned: cli.File,  // where to write the page without its withheld characters
  list: cli.File?,    // a customer's secrets, one to a line, which needn't be on the page
  context: Context?,  // with --list, quote N characters on each side of what it keeps
} where context is none or list is not none, "--context needs --list"

Options is cli.Cli {
  page as "PAGE", cleaned as "--cleaned FILE", list as "--list FILE", context as "--context N"
}

// Each case holds the message for the user.
type Failure = refused(Text) | write_failed(Text)

fn read_list(path: Path) -> Secrets {
  source = io.read(path) catch e { fail Failure.refused("{e}") }
  secrets.read(source) catch e { fail Failure.refused("bad list: {e.message()}") }
}

// The original text, the passages and the list go no further than this function.
fn read_masked(path: Path, list: Path?) -> (masked.Masked, Listing?) {
  claim if succeeds { is_masked_from(path, list, result.0, result.1) }

  source = io.read(path) catch e { fail Failure.refused("{e}") }
  original = page.read(source) catch e { fail Failure.refused("bad page: {e.message}") }
  found: Search? = if list is some(file) { search(original, read_list(file)) } else { none }
  withheld = passages.withheld_places(original, found?.taken else Set()) catch e {
    fail Failure.refused("bad page: withhold[{e.index}]: {e.problem.message}")
  }

  (masked.mask(original, withheld), found.map(done => done.listing(withheld)))
}

fn standard_output() -> Path { "/dev/stdout" }
fn null_device() -> Path { "/dev/null" }

// True if what's saved at this path would be mixed with the report, or would replace it.
fn leads_to_report(path: Path) -> Bool {
  if io.is_same_file(path, null_device()) { return false }

  // /dev/tty is a device of its own, which stands for the terminal.
  io.is_same_file(path, standard_output())
    or (Terminal.is_terminal(:output) and io.is_same_file(path, "/dev/tty"))
}

fn check_destination(original: Path, list: Path?, cleaned: Path) {
  (is_original, is_list, is_report) = (
    io.is_same_file(original, cleaned),
    list is some(file) and io.is_same_file(file, cleaned),
    leads_to_report(cleaned),
  ) catch e {
    fail Failure.write_failed("{e}")
  }

  if is_original {
    fail Failure.refused("--cleaned would overwrite the original page")
  }

  if is_list { fail Failure.refused("--cleaned would overwrite the list") }

  if is_report {
    fail Failure.refused("--cleaned leads to standard output, where the private report goes")
  }
}

// A second --list would replace the first, whose secrets would then be released.
fn check_no_repeats() {
  _ = cli.read<Options>("blackboxes", reject_repeats: true) catch e { fail Failure.refused("{e}") }
}

// Returns true if the blackouts pass.
fn run(options: Options) -> Bool {
  list = options.list?.path()
  if list is not none { check_no_repeats() }

  (safe, listing) = read_masked(options.page.path(), list)
  check_destination(options.page.path(), list, options.cleaned.path())
  outcome = review(safe, listing, options.context)
  io.save(options.cleaned.path(), outcome.cleaned.encode()) catch e {
    fail Failure.write_failed("{e}")
  }

  io.write_stdout(outcome.report) catch e {
    fail Failure.write_failed("the report is incomplete: {e}")
  }

  outcome.passes
}

fn complain(exit_code: u8, message: Str) -> u8 {
  io.report(exit_code, "blackboxes: {system.unquoted_line(message)}")
}

fn main() -> u8 {
  claim review.review.calls.size <= 1
    and io.save.calls.size <= 1
    and io.write_stdout.calls.size <= 1

  // Once the command line is accepted, 0 and 1 mean that both outputs were written, and give the
  // review's verdict. With 2, nothing was written.
  claim if cli.read<Options> returned _ {
    result <= 3 and (result <= 1) == (io.write_stdout returned _)
  }

  claim if result <= 1 {
    every review(_, _, _) returned outcome { (result == 0) == outcome.passes }
  }

  claim if result == 2 { not io.save called and not io.write_stdout called }

  options = cli.read<Options>("blackboxes") catch e { return cli.report(e) }
  passes = run(options) catch failure {
    return match failure {
      :refused(message) => complain(2, message)
      :write_failed(message) => complain(3, message)
    }
  }

  if passes { 0 } else { 1 }
}
