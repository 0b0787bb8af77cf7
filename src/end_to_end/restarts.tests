// What a start makes of the desk that an earlier run left.
import server/scenarios { CommandResult, run_command, start_command, wait, write_file }
import ../requests { apply }
import ./saved_desks {
  Mismatch, a_applies, a_is_approved, a_wins, b_applies, b_is_approved, b_loses, save_mismatch,
  save_round,
}
import ./tool { command, decisions, rules_file, with_tool }

test "a later run remembers the awards and the line" with scenarios {
  with_tool(() => {
    first = run_command(command, input: apply("a", ["Noor"]) + apply("b", ["Crash", "Oasis"]))
    expect decisions(first.stdout) == ["a=Noor"]

    withdrawal = `{"type":"withdraw_name","id":"b","name":"Crash"}`
    second = run_command(command, input: apply("c", ["Nour", "Oasis", "Pearl"]) + withdrawal)
    expect second.exit_code == 0 and decisions(second.stdout) == ["b=Oasis", "c=Pearl"]
    expect run_command(command) == CommandResult {}
  })
}

test "a desk keeps its rules, and has one worker at a time" with scenarios {
  with_tool(() => {
    worker = start_command(command)
    wait(1s)
    second = run_command(command, input: apply("a", ["Noor"]))
    expect second.exit_code == 1 and second.stdout == ""
    worker.close_input()
    expect worker.wait_for_exit(1s) == 0

    write_file("rules", `{}`)
    expect run_command(command) == CommandResult {
      exit_code: 2,
      stderr: "name-awards: this desk was started under other rules\n",
    }
  })
}

test "a change to any one rule is refused" with scenarios {
  with_tool(() => {
    expect run_command(command).exit_code == 0
    write_file(
      "rules",
      each(
        rules_file.replace(`, "ou"`, ""),
        rules_file.replace("llc", "fze"),
        rules_file.replace("}", `, "same_words": [["intl", "international"]]}`),
        rules_file.replace("}", `, "compare": "letters"}`),
      ),
    )
    expect run_command(command).stderr == "name-awards: this desk was started under other rules\n"
  })
}

test "a saved history that leads to its decisions is carried on" with scenarios {
  with_tool(() => {
    save_round([a_applies, b_applies, b_is_approved, a_is_approved], [a_wins, b_loses])
    ran = run_command(command, input: apply("c", ["Nur", "Oasis"]))
    expect ran.exit_code == 0 and decisions(ran.stdout) == ["a=Noor", "b=", "c=Oasis"]
  })
}

test "a saved history that doesn't lead to its decisions stops every start" with scenarios {
  with_tool(() => {
    save_mismatch(each(Mismatch.all))
    for _ in 0..2 {
      expect run_command(command, input: apply("c", ["Nur"])) == CommandResult {
        exit_code: 1,
        stderr: "name-awards: the desk's history doesn't lead to its awards\n",
      }
    }
  })
}

test "a saved record that can't be understood isn't skipped" with scenarios {
  with_tool(() => {
    save_round([a_applies, `{"verdict":[{"position":0,"rank":0},"perhaps"]}`], [])
    ran = run_command(command, input: apply("c", ["Nur"]))
    expect ran.exit_code == 1 and ran.stdout == ""
  })
}
