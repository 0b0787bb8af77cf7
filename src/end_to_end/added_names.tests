// Adding a name to an application that is waiting.
import server/scenarios { CommandResult, power_loss, run_command, start_command, wait, write_file }
import ../requests { add_name, apply, register }
import ./tool { al_and_llc_ignored, command, decisions, expect_notices, list_command, with_tool }

test "added names are fallbacks, in the order that they came" with scenarios {
  with_tool(() => {
    write_file("rules", al_and_llc_ignored)
    expect_notices(
      [
        `{"type":"apply","id":"echo approved #1","names":["Pearl"]}`,
        `{"type":"add_name","id":"echo approved #1","name":"Dune"}`,
        `{"type":"add_name","id":"echo approved #1","name":"Oasis"}`,
        `{"type":"withdraw_name","id":"echo approved #1","name":"Pearl"}`,
        `{"type":"apply","id":"echo approved #2","names":["Falcon"]}`,
        `{"type":"add_name","id":"echo approved #2","name":"Creek"}`,
        `{"type":"apply","id":"echo refused #3","names":["Kite"]}`,
        `{"type":"add_name","id":"echo refused #3","name":"Palm"}`,
      ],
      [
        `{"type":"waiting","id":"echo approved #1","name":"Dune","obstacles":["review"],"passed_over":[{"name":"Pearl","why":"withdrawn"}]}`,
        `{"type":"waiting","id":"echo approved #2","name":"Falcon","obstacles":["review"],"passed_over":[]}`,
        `{"type":"waiting","id":"echo refused #3","name":"Kite","obstacles":["review"],"passed_over":[]}`,
        `{"type":"awarded","id":"echo approved #1","name":"Dune","passed_over":[{"name":"Pearl","why":"withdrawn"}]}`,
        `{"type":"awarded","id":"echo approved #2","name":"Falcon","passed_over":[]}`,
        `{"type":"waiting","id":"echo refused #3","name":"Palm","obstacles":["review"],"passed_over":[{"name":"Kite","why":"refused"}]}`,
        `{"type":"unsuccessful","id":"echo refused #3","passed_over":[{"name":"Kite","why":"refused"},{"name":"Palm","why":"refused"}]}`,
      ],
    )
  })
}

test "an added name holds up a later applicant until it can't be needed" with scenarios {
  with_tool(() => {
    write_file("rules", al_and_llc_ignored)
    expect_notices(
      [
        `{"type":"apply","id":"echo approved #1","names":["Pearl"]}`,
        `{"type":"apply","id":"echo approved #2","names":["Noor","Oasis"]}`,
        `{"type":"add_name","id":"echo approved #1","name":"Nour LLC"}`,
      ],
      [
        `{"type":"waiting","id":"echo approved #1","name":"Pearl","obstacles":["review"],"passed_over":[]}`,
        `{"type":"waiting","id":"echo approved #2","name":"Noor","obstacles":["review","earlier_fallback"],"passed_over":[]}`,
        `{"type":"awarded","id":"echo approved #1","name":"Pearl","passed_over":[]}`,
        `{"type":"waiting","id":"echo approved #2","name":"Noor","obstacles":["review"],"passed_over":[]}`,
        `{"type":"awarded","id":"echo approved #2","name":"Noor","passed_over":[]}`,
      ],
    )
  })
}

test "an added name is awarded ahead of a later applicant" with scenarios {
  with_tool(() => {
    write_file("rules", al_and_llc_ignored)
    expect_notices(
      [
        `{"type":"apply","id":"echo approved #1","names":["Pearl"]}`,
        `{"type":"apply","id":"echo approved #2","names":["Noor","Oasis"]}`,
        `{"type":"add_name","id":"echo approved #1","name":"Nour LLC"}`,
        `{"type":"register","id":"L-7","name":"Pearl LLC"}`,
      ],
      [
        `{"type":"waiting","id":"echo approved #1","name":"Nour LLC","obstacles":["review"],"passed_over":[{"name":"Pearl","why":"taken"}]}`,
        `{"type":"waiting","id":"echo approved #2","name":"Noor","obstacles":["review","earlier_choice"],"passed_over":[]}`,
        `{"type":"registered","id":"L-7","name":"Pearl LLC"}`,
        `{"type":"awarded","id":"echo approved #1","name":"Nour LLC","passed_over":[{"name":"Pearl","why":"taken"}]}`,
        `{"type":"waiting","id":"echo approved #2","name":"Oasis","obstacles":["review"],"passed_over":[{"name":"Noor","why":"taken"}]}`,
        `{"type":"awarded","id":"echo approved #2","name":"Oasis","passed_over":[{"name":"Noor","why":"taken"}]}`,
      ],
    )
  })
}

test "an added name can be taken, and a withdrawn one doesn't come back" with scenarios {
  with_tool(() => {
    write_file("rules", al_and_llc_ignored)
    expect_notices(
      [
        `{"type":"register","id":"L-7","name":"Al Noor"}`,
        `{"type":"apply","id":"echo approved #1","names":["Dune"]}`,
        `{"type":"apply","id":"echo approved #2","names":["Pearl"]}`,
        `{"type":"add_name","id":"echo approved #2","name":"Nour"}`,
        `{"type":"add_name","id":"echo approved #2","name":"Dune LLC"}`,
        `{"type":"add_name","id":"echo approved #2","name":"Oasis"}`,
        `{"type":"withdraw_name","id":"echo approved #2","name":"Pearl"}`,
        `{"type":"add_name","id":"echo approved #2","name":"Pearl"}`,
      ],
      [
        `{"type":"registered","id":"L-7","name":"Al Noor"}`,
        `{"type":"waiting","id":"echo approved #1","name":"Dune","obstacles":["review"],"passed_over":[]}`,
        `{"type":"waiting","id":"echo approved #2","name":"Dune LLC","obstacles":["review","earlier_choice"],"passed_over":[{"name":"Pearl","why":"withdrawn"},{"name":"Nour","why":"taken"}]}`,
        `{"type":"awarded","id":"echo approved #1","name":"Dune","passed_over":[]}`,
        `{"type":"waiting","id":"echo approved #2","name":"Oasis","obstacles":["review"],"passed_over":[{"name":"Pearl","why":"withdrawn"},{"name":"Nour","why":"taken"},{"name":"Dune LLC","why":"taken"}]}`,
        `{"type":"awarded","id":"echo approved #2","name":"Oasis","passed_over":[{"name":"Pearl","why":"withdrawn"},{"name":"Nour","why":"taken"},{"name":"Dune LLC","why":"taken"}]}`,
      ],
    )
  })
}

test "wrong additions are rejected, and repeats are still known after a restart" with scenarios {
  with_tool(() => {
    write_file("rules", al_and_llc_ignored)
    expect_notices(
      [
        `{"type":"register","id":"L-7","name":"Falcon"}`,
        `{"type":"apply","id":"echo approved #1","names":["Pearl"]}`,
        `{"type":"apply","id":"echo approved #2","names":["Dune"]}`,
        `{"type":"withdraw","id":"echo approved #2"}`,
        `{"type":"add_name","id":"nobody","name":"Oasis"}`,
        `{"type":"add_name","id":"L-7","name":"Falcon"}`,
        `{"type":"add_name","id":"echo approved #2","name":"Al LLC"}`,
        `{"type":"add_name","id":"echo approved #1","name":"Al LLC"}`,
        `{"type":"add_name","id":"echo approved #1","name":"Ромашка LLC"}`,
        `{"type":"add_name","id":"echo approved #1","name":"PEARL"}`,
        `{"type":"add_name","id":"echo approved #1","name":"Creek"}`,
        `{"type":"withdraw_name","id":"echo approved #1","name":"Pearl"}`,
      ],
      [
        `{"type":"rejected","line":5,"id":"nobody","reason":"no application has this id"}`,
        `{"type":"rejected","line":6,"id":"L-7","reason":"the application is closed"}`,
        `{"type":"rejected","line":7,"id":"echo approved #2","reason":"the application is closed"}`,
        `{"type":"rejected","line":8,"id":"echo approved #1","reason":"\"Al LLC\" has no words that count"}`,
        `{"type":"rejected","line":9,"id":"echo approved #1","reason":"\"Ромашка LLC\" mixes alphabets"}`,
        `{"type":"registered","id":"L-7","name":"Falcon"}`,
        `{"type":"waiting","id":"echo approved #1","name":"PEARL","obstacles":["review"],"passed_over":[{"name":"Pearl","why":"withdrawn"}]}`,
        `{"type":"withdrawn","id":"echo approved #2"}`,
        `{"type":"awarded","id":"echo approved #1","name":"PEARL","passed_over":[{"name":"Pearl","why":"withdrawn"}]}`,
      ],
    )

    expect_notices(
      [
        `{"type":"apply","id":"echo approved #1","names":["Pearl"]}`,
        `{"type":"add_name","id":"echo approved #1","name":"Creek"}`,
        `{"type":"add_name","id":"echo approved #1","name":"Oasis"}`,
        `{"type":"apply","id":"echo approved #1","names":["Pearl","PEARL","Creek"]}`,
        `{"type":"add_name","id":"echo approved #2","name":"Dune"}`,
      ],
      [
        `{"type":"rejected","line":3,"id":"echo approved #1","reason":"the application is closed"}`,
        `{"type":"rejected","line":4,"id":"echo approved #1","reason":"another application has this id"}`,
        `{"type":"awarded","id":"echo approved #1","name":"PEARL","passed_over":[{"name":"Pearl","why":"withdrawn"}]}`,
        `{"type":"withdrawn","id":"echo approved #2"}`,
      ],
    )
  })
}

test "an added name gets its own review, and the running ones carry on" with scenarios {
  with_tool(() => {
    worker = start_command(command)
    worker.type_text(apply("amal 30", ["Royal Falcon"]) + apply("badr 25", ["Nour", "Oasis"]))
    wait(20s)
    worker.type_text(add_name("amal 30", "Noor"))
    wait(15s)
    expect worker.stdout().contains(`"id":"amal 30","name":"Noor","obstacles":["review"]`)
    expect decisions(worker.stdout()).is_empty()

    wait(20s)
    expect decisions(worker.stdout()) == ["amal 30=Noor", "badr 25=Oasis"]
  })
}

test "a later applicant keeps an award that an earlier one tries to add, after a restart too"
    with scenarios {
  with_tool(() => {
    worker = start_command(command)
    worker.type_text(apply("amal 30", ["Royal"]) + apply("badr 1", ["Noor"]))
    wait(5s)
    worker.type_text(add_name("amal 30", "Nour") + add_name("amal 30", "Oasis"))
    wait(5s)
    rejection = `"id":"amal 30","reason":"\"Nour\" clashes with an award"`
    expect worker.stdout().contains(rejection)

    power_loss()
    ran = run_command(command, input: add_name("amal 30", "Nour"))
    expect ran.stdout.contains(rejection) and decisions(ran.stdout) == ["amal 30=Oasis"]
    expect run_command(list_command)
      == CommandResult { stdout: register("amal 30", "Oasis") + register("badr 1", "Noor") }
  })
}
