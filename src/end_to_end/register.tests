// Registering names, and releasing them.
import server/scenarios { CommandResult, run_command, start_command, wait, write_file }
import ../requests { apply, register, release }
import ./tool {
  al_and_llc_ignored, command, decisions, expect_notices, lines, list_command, with_tool,
}

test "registered names are taken until they're released, run after run, and held ones are listed"
    with scenarios {
  with_tool(() => {
    write_file("rules", al_and_llc_ignored)
    expect_notices(
      [
        `{"type":"apply","id":"echo approved #1","names":["Al Nour","Oasis"]}`,
        `{"type":"register","id":"L-7","name":"Noor LLC"}`,
        `{"type":"register","id":"L-8","name":"Nur"}`,
        `{"type":"register","id":"L-9","name":"Ромашка LLC"}`,
        `{"type":"apply","id":"echo approved #2","names":["Ромашка"]}`,
      ],
      [
        `{"type":"waiting","id":"echo approved #1","name":"Oasis","obstacles":["review"],"passed_over":[{"name":"Al Nour","why":"taken"}]}`,
        `{"type":"registered","id":"L-7","name":"Noor LLC"}`,
        `{"type":"registered","id":"L-8","name":"Nur"}`,
        `{"type":"registered","id":"L-9","name":"Ромашка LLC"}`,
        `{"type":"unsuccessful","id":"echo approved #2","passed_over":[{"name":"Ромашка","why":"taken"}]}`,
        `{"type":"awarded","id":"echo approved #1","name":"Oasis","passed_over":[{"name":"Al Nour","why":"taken"}]}`,
      ],
    )

    expect_notices(
      [
        `{"type":"register","id":"L-10","name":"Al Oasis"}`,
        `{"type":"register","id":"L-7","name":"Noor"}`,
        `{"type":"register","id":"echo approved #2","name":"Ромашка"}`,
        `{"type":"apply","id":"L-8","names":["Nur"]}`,
        `{"type":"register","id":"L-11","name":"Al LLC"}`,
        `{"type":"withdraw","id":"L-7"}`,
        `{"type":"release","id":"echo approved #2"}`,
        `{"type":"release","id":"L-10"}`,
        `{"type":"register","id":"L-7","name":"Noor LLC"}`,
      ],
      [
        `{"type":"rejected","line":1,"id":"L-10","reason":"\"Al Oasis\" clashes with an award"}`,
        `{"type":"rejected","line":2,"id":"L-7","reason":"another application has this id"}`,
        `{"type":"rejected","line":3,"id":"echo approved #2","reason":"another application has this id"}`,
        `{"type":"rejected","line":4,"id":"L-8","reason":"another application has this id"}`,
        `{"type":"rejected","line":5,"id":"L-11","reason":"\"Al LLC\" has no words that count"}`,
        `{"type":"rejected","line":6,"id":"L-7","reason":"the application is closed"}`,
        `{"type":"rejected","line":7,"id":"echo approved #2","reason":"this id holds no name"}`,
        `{"type":"rejected","line":8,"id":"L-10","reason":"no application has this id"}`,
        `{"type":"registered","id":"L-7","name":"Noor LLC"}`,
      ],
    )

    expect run_command(list_command) == CommandResult {
      stdout: lines([
        `{"type":"register","id":"echo approved #1","name":"Oasis"}`,
        `{"type":"register","id":"L-7","name":"Noor LLC"}`,
        `{"type":"register","id":"L-8","name":"Nur"}`,
        `{"type":"register","id":"L-9","name":"Ромашка LLC"}`,
      ]),
    }

    expect_notices(
      [
        `{"type":"release","id":"L-7"}`,
        `{"type":"apply","id":"echo approved #3","names":["Noor","Dune"]}`,
        `{"type":"release","id":"L-8"}`,
        `{"type":"apply","id":"echo approved #4","names":["Nour"]}`,
      ],
      [
        `{"type":"released","id":"L-7","name":"Noor LLC"}`,
        `{"type":"released","id":"L-8","name":"Nur"}`,
        `{"type":"waiting","id":"echo approved #3","name":"Dune","obstacles":["review"],"passed_over":[{"name":"Noor","why":"taken"}]}`,
        `{"type":"waiting","id":"echo approved #4","name":"Nour","obstacles":["review"],"passed_over":[]}`,
        `{"type":"awarded","id":"echo approved #3","name":"Dune","passed_over":[{"name":"Noor","why":"taken"}]}`,
        `{"type":"awarded","id":"echo approved #4","name":"Nour","passed_over":[]}`,
      ],
    )

    expect_notices(
      [
        `{"type":"apply","id":"echo approved #5","names":["Oasis LLC"]}`,
        `{"type":"release","id":"echo approved #1"}`,
        `{"type":"apply","id":"echo approved #6","names":["Al Oasis"]}`,
        `{"type":"apply","id":"echo approved #7","names":["Oasis","Pearl"]}`,
        `{"type":"release","id":"echo approved #7"}`,
      ],
      [
        `{"type":"rejected","line":5,"id":"echo approved #7","reason":"this id holds no name"}`,
        `{"type":"released","id":"echo approved #1","name":"Oasis"}`,
        `{"type":"unsuccessful","id":"echo approved #5","passed_over":[{"name":"Oasis LLC","why":"taken"}]}`,
        `{"type":"waiting","id":"echo approved #6","name":"Al Oasis","obstacles":["review"],"passed_over":[]}`,
        `{"type":"waiting","id":"echo approved #7","name":"Oasis","obstacles":["review","earlier_choice"],"passed_over":[]}`,
        `{"type":"awarded","id":"echo approved #6","name":"Al Oasis","passed_over":[]}`,
        `{"type":"waiting","id":"echo approved #7","name":"Pearl","obstacles":["review"],"passed_over":[{"name":"Oasis","why":"taken"}]}`,
        `{"type":"awarded","id":"echo approved #7","name":"Pearl","passed_over":[{"name":"Oasis","why":"taken"}]}`,
      ],
    )

    expect_notices(
      [
        `{"type":"register","id":"L-7","name":"Noor LLC"}`,
        `{"type":"apply","id":"echo approved #1","names":["Al Nour","Oasis"]}`,
        `{"type":"release","id":"L-8"}`,
        `{"type":"status","id":"echo approved #3"}`,
        `{"type":"status","id":"L-9"}`,
        `{"type":"apply","id":"echo approved #8","names":["Nur","Oasis"]}`,
      ],
      [
        `{"type":"released","id":"echo approved #1","name":"Oasis"}`,
        `{"type":"released","id":"L-7","name":"Noor LLC"}`,
        `{"type":"released","id":"L-8","name":"Nur"}`,
        `{"type":"registered","id":"L-9","name":"Ромашка LLC"}`,
        `{"type":"awarded","id":"echo approved #3","name":"Dune","passed_over":[{"name":"Noor","why":"taken"}]}`,
        `{"type":"unsuccessful","id":"echo approved #8","passed_over":[{"name":"Nur","why":"taken"},{"name":"Oasis","why":"taken"}]}`,
      ],
    )

    expect run_command(list_command) == CommandResult {
      stdout: lines([
        `{"type":"register","id":"L-9","name":"Ромашка LLC"}`,
        `{"type":"register","id":"echo approved #3","name":"Dune"}`,
        `{"type":"register","id":"echo approved #4","name":"Nour"}`,
        `{"type":"register","id":"echo approved #6","name":"Al Oasis"}`,
        `{"type":"register","id":"echo approved #7","name":"Pearl"}`,
      ]),
    }
  })
}

test "a registration stops a slow review, and a release doesn't bring it back" with scenarios {
  with_tool(() => {
    worker = start_command("{command} --reviews 1")
    worker.type_text(apply("amal 500", ["Noor"]))
    wait(10s)
    worker.type_text(register("L-7", "Nur") + release("L-7") + apply("badr 1", ["Nour"]))
    worker.close_input()
    expect worker.wait_for_exit(10s) == 0
    expect decisions(worker.stdout()) == ["amal 500=", "badr 1=Nour"]
  })
}
