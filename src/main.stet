// name-awards --desk FOLDER --rules FILE --reviewer PROGRAM [--reviews N] [--timeout DURATION]
// name-awards --desk FOLDER --list
//
// Reads requests from standard input, and writes notices to standard output, or else lists the held
// names. README.md describes all three.
import cli
import io
import json
import system
import ./clerk { Clerk }
import ./journal { Journal }
import ./names { Rules }
import ./reviews
import ./worker

// A verdict reaches the desk only from a review, or from the saved history.
claim never uses Clerk.hear except [worker.run, Clerk.catch_up]
claim never uses Clerk.catch_up except [Journal.open, journal.open_to_list]

// Reviews company names concurrently, and awards them as if in arrival order.
data Options {
  desk: cli.File,          // the folder that keeps the applications and awards
  rules: cli.File?,        // the spelling and word rules, in JSON (required, except to list)
  reviewer: cli.Setting?,  // the program that reviews one name (required, except to list)
  reviews: AtOnce = 4,     // how many reviews to run at once
  timeout: Timeout = 10m,  // how long a review may take before it's started again
  list: Bool,              // just print a register request for each held name
}

Options is cli.Cli {
  desk as "--desk FOLDER"
  rules as "--rules FILE"
  reviewer as "--reviewer PROGRAM"
  timeout as "--timeout DURATION"
}

type AtOnce = Int where 1 <= it
type Timeout = Duration where it > 0s, "must be more than 0s"

const failed: u8 = 1
const bad_setup: u8 = 2
const unfinished: u8 = 3

fn report(exit_code: u8, message: Str) -> u8 {
  io.report(exit_code, "name-awards: {system.unquoted_line(message)}")
}

fn report_missing(message: LogLine) -> u8 { cli.report(cli.invalid("name-awards", message)) }

data NoRules { cause: io.Error }

fn run(options: Options) -> u8 {
  rules_file = options.rules else return report_missing("--rules is needed")
  reviewer = options.reviewer else return report_missing("--reviewer is needed")
  contents = io.read(rules_file.path()) catch cause { fail NoRules { cause } }
  rules = json.decode_strict<Rules>(contents)
  (saved, clerk) = Journal.open(options.desk.path(), rules)
  ending = worker.run(clerk, saved, reviews.Options {
    program: reviewer.setting(),
    at_once: options.reviews,
    time_limit: options.timeout,
  })

  match ending {
    :all_decided => 0
    :reviews_stuck =>
      report(unfinished, "the reviewer keeps failing, so some applicants still wait")
  }
}

fn list(desk: Path) -> u8 {
  claim never uses Stdin
  claim never uses programs

  clerk = journal.open_to_list(desk)
  io.write_stdout(clerk.held_names().map(request => json.encode(request) + "\n").join(""))
  if clerk.is_anyone_waiting() { report(unfinished, "some applicants still wait") } else { 0 }
}

fn main() -> u8 {
  options = cli.read<Options>("name-awards") catch e { return cli.report(e) }
  (if options.list { list(options.desk.path()) } else { run(options) }) catch e {
    match e {
      NoRules(problem) => report(bad_setup, "{problem.cause}")
      json.Error(problem) => report(bad_setup, "the rules are wrong: {problem}")
      names.BadRule(problem) => report(bad_setup, "the rules are wrong: {problem.message()}")
      journal.RulesChanged(_) => report(bad_setup, "this desk was started under other rules")
      journal.NoDesk(_) => report(bad_setup, "there's no desk in that folder")
      reviews.CannotRun(problem) => report(bad_setup, "the reviewer won't start: {problem.reason}")
      journal.DoesNotReplay(_) => report(failed, "the desk's history doesn't lead to its awards")
      journal.NotSafeOnDisk(_) => report(failed, "the desk's disk is full or failing")
      else => report(failed, "{e}")
    }
  }
}
