// name-awards --rules FILE --reviewer PROGRAM [--reviews N] [--timeout DURATION]
//
// Reads requests from standard input, and writes notices to standard output. README.md describes
// both.
import cli
import io
import json
import system
import ./clerk { Clerk }
import ./names { Matcher, Rules }
import ./reviews
import ./worker

// Reviews company names concurrently, and awards them as if in arrival order.
data Options {
  rules: cli.File,         // the spelling and word rules, in JSON
  reviewer: cli.Setting,   // the program that reviews one name
  reviews: AtOnce = 4,     // how many reviews to run at once
  timeout: Timeout = 10m,  // how long a review may take before it's started again
}

Options is cli.Cli {
  rules as "--rules FILE"
  reviewer as "--reviewer PROGRAM"
  timeout as "--timeout DURATION"
}

type AtOnce = Size where it >= 1, "must be at least 1"
type Timeout = Duration where it > 0s, "must be more than 0s"

const failed: u8 = 1
const bad_setup: u8 = 2
const unfinished: u8 = 3

fn report(exit_code: u8, message: Str) -> u8 {
  io.report(exit_code, "name-awards: {system.unquoted_line(message)}")
}

fn main() -> u8 {
  options = cli.read<Options>("name-awards") catch e { return cli.report(e) }
  matcher = Matcher(json.decode_strict<Rules>(io.read(options.rules.path()))) catch e {
    return report(bad_setup, match e {
      io.Error(problem) => "{problem}"
      json.Error(problem) => "the rules are wrong: {problem}"
      names.BadRule(problem) => "the rules are wrong: {problem.message()}"
    })
  }

  reviewing = reviews.Options {
    program: options.reviewer.setting(),
    at_once: options.reviews,
    time_limit: options.timeout,
  }

  ending = worker.run(Clerk(matcher), reviewing) catch e {
    return match e {
      reviews.CannotRun(problem) => report(bad_setup, "the reviewer won't start: {problem.reason}")
      else => report(failed, "{e}")
    }
  }

  match ending {
    :all_decided => 0
    :reviews_stuck =>
      report(unfinished, "the reviewer keeps failing, so some applicants still wait")
  }
}
