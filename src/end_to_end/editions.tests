// A desk goes on matching names as it did when it was started.
import server/scenarios { CommandResult, power_loss, run_command, write_file }
import ../requests { add_name, apply, register, release, status }
import ./saved_desks {
  a_is_approved, b_applies, b_is_approved, save_old_desk, save_records, save_second_edition_desk,
  saved_records, setup_record,
}
import ./tool {
  apply_in_turn, command, decisions, expect_notices, list_command, rules_file, with_tool,
}

test "a new desk's first record says which matching it was started with" with scenarios {
  with_tool(() => {
    write_file("rules", `{}`)
    expect run_command(command).exit_code == 0
    expect saved_records()[0]
      == `{"setup":{"rules":{"same_spellings":[],"same_words":[],"ignored_words":[],"compare":"words_in_order"},"edition":"third"}}`
  })
}

test "a new desk keeps its matching after a restart" with scenarios {
  with_tool(() => {
    if each(false, true) { save_records([]) }  // A first run may stop before it saves anything.
    expect decisions(run_command(command, input: apply("a", ["Søren"])).stdout) == ["a=Søren"]
    expect decisions(run_command(command, input: apply("b", ["Soren"])).stdout) == ["b="]
  })
}

test "an old desk opens again and again, and matches and accepts names as it did" with scenarios {
  with_tool(() => {
    save_old_desk()
    [one, two, three, four, five] =
      List.filled_by(5, at => "echo approved #{at + 1}") else panic("there are five ids")

    input = status(one) + status(two) + status(three) + apply(four, ["SØREN", "Soren™"])
    first = run_command(command, input: input)
    expect first.exit_code == 0
    expect decisions(first.stdout)
      == ["{one}=Søren", "{two}=Soren", "{three}=Nооr", "{four}=Soren™"]

    second = run_command(command, input: status(four) + apply(five, ["Sorentm", "ΟΚ Trading"]))
    expect second.exit_code == 0
    expect decisions(second.stdout) == ["{four}=Soren™", "{five}=ΟΚ Trading"]

    power_loss()
    expect decisions(run_command(command, input: apply("a", ["Søren", "Łódź", "Lodz"])).stdout)
      == ["a=Łódź"]
    expect decisions(run_command(command, input: apply("b", ["Lodz"])).stdout) == ["b=Lodz"]
  })
}

test "an older desk keeps its awards, and goes on matching gaps as it did" with scenarios {
  with_tool(() => {
    rules = `{"same_spellings":[["abdul","abd-al"],[" al "," el "]]}`
    write_file("rules", rules)
    save_records([
      `{"setup":{"rules":` + rules + `,"edition":"` + each("first", "second") + `"}}`,
      `{"changes":{"events":[{"request":{"type":"apply","id":"a","names":["El Noor"]}},{"request":{"type":"apply","id":"b","names":["El-Noor"]}},`
        + "{a_is_approved},{b_is_approved}"
        + `],"decisions":[{"position":0,"outcome":{"awarded":0}},{"position":1,"outcome":{"awarded":0}}]}}`,
      `"all_sent"`,
    ])

    ran = apply_in_turn([["Al Noor", "Al Al Dune"], ["El Al Dune", "Al El Dune"]])
    expect ran.exit_code == 0 and decisions(ran.stdout) == ["#1=Al Al Dune", "#2=Al El Dune"]
    expect run_command(list_command).stdout
      .starts_with(register("a", "El Noor") + register("b", "El-Noor"))
  })
}

test "an old desk keeps a register under its own matching, and its list moves to a new desk"
    with scenarios {
  with_tool(() => {
    save_old_desk()
    input = register("a", "Łódź") + register("b", "SOREN") + release("echo approved #2")
    ran = run_command(command, input: input + apply("c", ["ŁÓDŹ", "Soren"]) + apply("d", ["Lodz"]))
    expect ran.stdout.lines()[0].ends_with(`"id":"b","reason":"\"SOREN\" clashes with an award"}`)
    expect decisions(ran.stdout).sorted() == ["c=Soren", "d=Lodz"]

    listed = run_command(list_command)
    expect listed == CommandResult {
      stdout: register("echo approved #1", "Søren")
        + register("echo approved #3", "Nооr")
        + register("a", "Łódź")
        + register("c", "Soren")
        + register("d", "Lodz"),
    }

    write_file("rules", rules_file)
    moved = run_command(command.replace("--desk desk", "--desk new"), input: listed.stdout)
    expect moved.exit_code == 0 and run_command("--desk new --list") == listed
  })
}

test "an old desk checks an added name under its own matching" with scenarios {
  with_tool(() => {
    save_old_desk()
    input = apply("a", ["Royal"]) + add_name("a", "SOREN") + add_name("a", "ΟΚ Trading")
    expect decisions(run_command(command, input: input).stdout) == ["a=ΟΚ Trading"]
    expect decisions(run_command(command, input: status("a")).stdout) == ["a=ΟΚ Trading"]
  })
}

test "a second-edition desk is listed, and judges added names as it did" with scenarios {
  with_tool(() => {
    save_second_edition_desk()
    listed = run_command(list_command)
    expect listed.exit_code == 3
    expect listed.stdout == register("echo approved #2", "Mohammed Mohammed")

    expect_notices(
      [
        `{"type":"add_name","id":"echo approved #1","name":"Mohd Mohammed"}`,
        `{"type":"add_name","id":"echo approved #1","name":"Mohammed Mohd"}`,
        `{"type":"withdraw_name","id":"echo approved #1","name":"Pearl"}`,
      ],
      [
        `{"type":"waiting","id":"echo approved #1","name":"Pearl","obstacles":["review_delayed"],"passed_over":[]}`,
        `{"type":"rejected","line":1,"id":"echo approved #1","reason":"\"Mohd Mohammed\" clashes with an award"}`,
        `{"type":"waiting","id":"echo approved #1","name":"Mohammed Mohd","obstacles":["review"],"passed_over":[{"name":"Pearl","why":"withdrawn"}]}`,
        `{"type":"awarded","id":"echo approved #1","name":"Mohammed Mohd","passed_over":[{"name":"Pearl","why":"withdrawn"}]}`,
      ],
    )
  })
}

test "a history with no setup isn't taken for a new desk" with scenarios {
  with_tool(() => {
    save_records([`{"changes":{"events":[` + b_applies + `],"decisions":[]}}`])
    expect decisions(run_command(command).stdout) == ["b=Nour"]
    expect decisions(run_command(command, input: apply("c", ["Nour™"])).stdout) == ["c=Nour™"]
  })
}

test "a desk whose matching this worker doesn't know isn't opened with another" with scenarios {
  with_tool(() => {
    save_records([setup_record("later")])
    ran = run_command(command, input: apply("a", ["Noor"]))
    expect ran.exit_code == 1 and ran.stdout == ""
  })
}
