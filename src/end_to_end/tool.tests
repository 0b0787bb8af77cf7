// What the tests in this folder share. They run the real main on a simulated machine, with
// reviewers that take simulated time.
import io
import json
import tasks
import server/scenarios { CommandResult, run_command }
import ../main
import ../messages { Notice }
import ../requests { apply }

// The machine starts with the first of these in the file "rules".
pub const rules_file = `{"same_spellings": [["u", "oo", "ou"]], "ignored_words": ["llc"]}`
pub const al_and_llc_ignored = `{"same_spellings":[["u","oo","ou"]],"ignored_words":["al","llc"]}`

pub const command = "--desk desk --rules rules --reviewer review"
pub const shell_command = "--desk desk --rules rules --reviewer sh --reviews 1"
pub const list_command = "--desk desk --list"

pub fn with_tool(scene: fn()) {
  scenarios.run(
    main.main,
    autostart: false,
    files: [("rules", rules_file)],
    other_programs: run_reviewer,
    scene,
  )
}

fn run_reviewer(program: Str) -> u8 {
  input = io.read_stdin() catch _ { return 1 }
  [name, id] = input.utf8_lossy().lines().map(line => copy line) else return 1
  answer = if program == "sh" { shell(id) } else { review(name, id) }
  Console.print(answer else return 1)
  0
}

// An id such as "amal 30" makes each of that applicant's reviews take 30 s. Royal names are
// refused, a family name is approved only for that family, and one with "Crash" in it never gets a
// verdict.
fn review(name: Str, id: Str) -> Text? {
  _ = tasks.sleep(Duration.from_seconds(id.words().last()?.to_int() else 1))
  if name.contains("Crash") { return none }
  needs_consent = name.contains("Royal") or (name.contains("Haddad") and not id.contains("haddad"))
  if needs_consent { "refused: needs consent" } else { "approved" }
}

// With sh as the reviewer, an id such as "echo refused #3" is also its own review. This one knows
// only `echo` and comments, and takes a second.
fn shell(script: Str) -> Text? {
  _ = tasks.sleep(1s)
  script.cut('#').0.trim().strip_prefix("echo ")
}

pub fn lines(texts: [Str]) -> Text { texts.map(text => "{text}\n").join("") }

// The decisions in a run's output, in order, such as "amal 30=Noor" or "badr 1=".
pub fn decisions(output: Str) -> List<Text> {
  output.lines().filter_map(line => match json.try_decode<Notice>(line) else panic("not a notice") {
    :awarded(award) => "{award.id}={award.name}"
    :unsuccessful(loss) => "{loss.id}="
    else => none
  })
}

// Sends one application for each list of names, with the ids `first` and up, to a reviewer that
// takes them one at a time.
pub fn apply_in_turn(lists: [List<Text>], first: Int = 1) -> CommandResult {
  input = List.filled_by(lists.size, at => apply("#{first + at}", lists[at])).join("")
  run_command("{command} --reviews 1", input: input)
}

// The requests' ids are their reviews, which run one at a time.
pub fn expect_notices(requests: [Str], notices: [Str]) {
  ran = run_command(shell_command, input: lines(requests))
  expect ran.exit_code == 0 and ran.stdout == lines(notices)
}
