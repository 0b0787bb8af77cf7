// How lines are read, and which of them arrive together. test/together.py tries real files and
// pipes.
import json
import random
import sim
import server/scenarios { run_command, write_file }
import ../clerk { Clerk }
import ../names { Matcher, Rules }
import ../requests { add_name, apply, register, release, status, withdraw_name }
import ./one_at_a_time { Name }
import ./tool { command, decisions, expect_notices, lines, rules_file, shell_command, with_tool }

test "a wrong line is rejected by its number, and the rest go on" with scenarios {
  with_tool(() => {
    ran = run_command(command, input: "\nnonsense\n" + apply("a", ["Noor"]))
    expect ran.stdout.starts_with(`{"type":"rejected","line":2,`)
    expect ran.exit_code == 0 and decisions(ran.stdout) == ["a=Noor"]
  })
}

test "rejections come first in a round, and leave their id free" with scenarios {
  with_tool(() => {
    write_file("rules", `{}`)
    expect_notices(
      [
        `{"type":"apply","id":" ","names":["Noor"]}`,
        `{"type":"apply","id":"echo approved #1","names":[]}`,
        `{"type":"apply","id":"echo approved #1","names":["Noor","Noor"]}`,
        `{"type":"apply","id":"echo approved #1","names":["Noor","NOOR"]}`,
        `{"type":"withdraw_name","id":"echo approved #1","name":"noor"}`,
        `{"type":"withdraw_name","id":"echo approved #1","name":"Noor"}`,
        `{"type":"status","id":"echo approved #2"}`,
      ],
      [
        `{"type":"rejected","line":1,"id":" ","reason":"the id is blank"}`,
        `{"type":"rejected","line":2,"id":"echo approved #1","reason":"there are no names"}`,
        `{"type":"rejected","line":3,"id":"echo approved #1","reason":"a name is listed twice"}`,
        `{"type":"rejected","line":5,"id":"echo approved #1","reason":"the application doesn't list \"noor\""}`,
        `{"type":"rejected","line":7,"id":"echo approved #2","reason":"no application has this id"}`,
        `{"type":"waiting","id":"echo approved #1","name":"NOOR","obstacles":["review"],"passed_over":[{"name":"Noor","why":"withdrawn"}]}`,
        `{"type":"awarded","id":"echo approved #1","name":"NOOR","passed_over":[{"name":"Noor","why":"withdrawn"}]}`,
      ],
    )
  })
}

// A simulated pipe otherwise makes every read wait, which a real one does only when it's empty.
fn let_waiting_input_be_read_at_once() { sim.set_max_delay(0ms) }

fn expect_notices_with_any_ending(requests: [Str], notices: [Str]) {
  let_waiting_input_be_read_at_once()
  ran = run_command(shell_command, input: requests.join("\n") + each("", "\n", "\r\n"))
  expect ran.exit_code == 0 and ran.stdout == lines(notices)
}

test "a name that's added on the last line is in time" with scenarios {
  with_tool(() => {
    write_file("rules", `{}`)
    expect_notices_with_any_ending(
      [
        `{"type":"apply","id":"echo approved #1","names":["Falcon"]}`,
        `{"type":"withdraw_name","id":"echo approved #1","name":"Falcon"}`,
        `{"type":"add_name","id":"echo approved #1","name":"Noor"}`,
      ],
      [
        `{"type":"waiting","id":"echo approved #1","name":"Noor","obstacles":["review"],"passed_over":[{"name":"Falcon","why":"withdrawn"}]}`,
        `{"type":"awarded","id":"echo approved #1","name":"Noor","passed_over":[{"name":"Falcon","why":"withdrawn"}]}`,
      ],
    )
  })
}

test "a name that's registered on the last line is taken" with scenarios {
  with_tool(() => {
    write_file("rules", `{}`)
    expect_notices_with_any_ending(
      [
        `{"type":"apply","id":"echo approved #1","names":["Noor","Oasis"]}`,
        `{"type":"register","id":"L-7","name":"Noor"}`,
      ],
      [
        `{"type":"waiting","id":"echo approved #1","name":"Oasis","obstacles":["review"],"passed_over":[{"name":"Noor","why":"taken"}]}`,
        `{"type":"registered","id":"L-7","name":"Noor"}`,
        `{"type":"awarded","id":"echo approved #1","name":"Oasis","passed_over":[{"name":"Noor","why":"taken"}]}`,
      ],
    )
  })
}

// With so few ids and names, a request often depends on those around it.
fn draw_request(edit rng: random.Rng) -> Text {
  id = "#{rng.below(3)}"
  name = Name.all[rng.below(Name.all.size)].text
  match rng.below(8) {
    0..=2 => apply(id, [copy name])
    3 => withdraw_name(id, name)
    4 => add_name(id, name)
    5 => register("L-{rng.below(3)}", name)
    6 => release("L-{rng.below(3)}")
    else => status(id)
  }
}

// The notices of a clerk who has read all of the input before deciding anyone.
fn one_round(input: Str) -> Text {
  var whole = Clerk(Matcher(json.decode<Rules>(rules_file)))
  for at, line in input.lines() { whole.read_line(at + 1, line) }
  whole.finish_round().notices.map(notice => json.encode(notice) + "\n").join("")
}

test "what's waiting in a closed pipe is one round, however it ends and is read" (seed: u64)
    with scenarios {
  var rng = random.new(seed)
  requests = List.filled_by(1 + rng.below(12), _ => draw_request(edit rng)).join("")
  input = if rng.below(2) == 0 { requests.trim_end() } else { requests[..] }
  has_short_reads = rng.below(2) == 0
  with_tool(() => {
    let_waiting_input_be_read_at_once()
    ran = if has_short_reads {
      simulate(replay: "short_reads(stdin, 1)", () => run_command(command, input: input))
    } else {
      run_command(command, input: input)
    }

    expect ran.exit_code == 0 and ran.stdout.starts_with(one_round(input))
  })
}
