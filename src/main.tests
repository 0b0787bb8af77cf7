// These tests run the real main on a simulated machine, with a reviewer that takes simulated time.
import sim
import tasks
import server/scenarios {
  CommandResult, HostProcess, becomes_true, main_host, power_loss, read_file, run_command,
  start_command, wait, write_file,
}
import ./end_to_end/saved_desks {
  Mismatch, a_applies, a_is_approved, a_wins, b_applies, b_is_approved, b_loses, save_mismatch,
  save_old_desk, save_records, save_round, saved_records, setup_record, shadowed_spellings,
}
import ./end_to_end/tool {
  al_and_llc_ignored, apply_in_turn, command, decisions, expect_notices, lines, list_command,
  rules_file, shell_command, with_tool,
}
import ./requests { add_name, apply, register, release, status, withdraw_name }

test "a review that keeps failing holds its name, and ends a finished input with 3" with scenarios {
  with_tool(() => {
    input = apply("a", ["Crash", "Noor"]) + apply("b", ["Nour"]) + apply("c", ["Pearl"])
    ran = run_command(command, input: input)
    expect ran.exit_code == 3 and decisions(ran.stdout) == ["c=Pearl"]
    expect ran.stdout.contains(`"id":"a","name":"Crash","obstacles":["review_delayed"]`)
  })
}

test "as many reviews run at once as --reviews says" with scenarios {
  with_tool(() => {
    (option, at_once) = each(("", 4), (" --reviews 1", 1), (" --reviews 5", 5))
    worker = start_command(command + option)
    for number in 0..6 { worker.type_text(apply("{number} 10", ["Pearl {number}"])) }
    wait(15s)
    expect decisions(worker.stdout()).size == at_once
  })
}

test "a review is given as long as --timeout says" with scenarios {
  with_tool(() => {
    (option, limit) = each(("", 10m), (" --timeout 30s", 30s))
    worker = start_command(command + option)
    worker.type_text(apply("a 9999", ["Noor"]))
    wait(limit - 5s)
    expect not worker.stdout().contains("review_delayed")
    wait(10s)
    expect worker.stdout().contains("review_delayed") and decisions(worker.stdout()).is_empty()
  })
}

test "wrong options or rules stop it from starting" with scenarios {
  with_tool(() => {
    created = "journal: journal wasn't in desk, so a new empty one was created there\n"
    expect run_command(command) == CommandResult { stderr: created }
    expect run_command("{command} --reviews 0").exit_code == 2
    expect run_command("{command} --timeout 0s").exit_code == 2
    expect run_command(command.replace("--rules rules", "--rules nowhere")).exit_code == 2
    write_file("rules", each(`{"ignore_words": []}`, `{"ignored_words": [""]}`, "["))
    ran = run_command(command)
    expect ran.exit_code == 2 and ran.stderr.starts_with("name-awards: the rules are wrong: ")
  })
}

test "it stops if nobody is reading the notices" with scenarios {
  with_tool(() => {
    worker = start_command(command)
    worker.close_output()
    worker.type_text(apply("a", ["Noor"]))
    expect worker.wait_for_exit(1m) == 1
  })
}

test "rules that would keep a group's spellings apart start no desk" with scenarios {
  with_tool(() => {
    write_file("rules", shadowed_spellings)
    rivals_by_spelling: List<List<Text>> = [["Abdullah Trading"], ["Abdallah Trading"]]
    refused = apply_in_turn(rivals_by_spelling)
    expect refused.exit_code == 2 and refused.stdout == "" and refused.stderr.contains(`"abdallah"`)
    main_host().run_function(() => { expect not io.exists("desk") })

    // Nor do they take over a journal that a run left before it had saved anything.
    save_records([])
    expect apply_in_turn(rivals_by_spelling) == refused and saved_records().is_empty()

    write_file("rules", `{"same_spellings":[["abdullah","abdallah"],["a ","ah "]]}`)
    expect decisions(apply_in_turn(rivals_by_spelling).stdout) == ["#1=Abdullah Trading", "#2="]
  })
}

test "rules that are refused leave no desk behind" with scenarios {
  with_tool(() => {
    write_file("rules", `{"ignored_words": [""]}`)
    expect run_command(command).exit_code == 2
    main_host().run_function(() => { expect not io.exists("desk") })
  })
}

test "only a list does without the rules and the reviewer" with scenarios {
  with_tool(() => {
    (given, missing) = each(("--reviewer review", "--rules"), ("--rules rules", "--reviewer"))
    expect run_command("--desk desk {given}")
      == CommandResult { exit_code: 2, stderr: "name-awards: {missing} is needed (see --help)\n" }
  })
}

test "added names are fallbacks, in the order that they came" with scenarios {
  with_tool(() => {
    write_file("rules", al_and_llc_ignored)
    expect_notices(
      [
        `{"type":"apply","id":"echo approved #1","names":["Pearl"]}`,
        `{"type":"add_name","id":"echo approved #1","name":"Dune"}`,
        `{"type":"add_name","id":"echo approved #1","name":"Oasis"}`,
        `{"type":"withdraw_name","id":"echo approved #1","name":"Pearl"}`,
        `{"type":"apply","id":"echo approved #2","names":["Falcon"]}`,
        `{"type":"add_name","id":"echo approved #2","name":"Creek"}`,
        `{"type":"apply","id":"echo refused #3","names":["Kite"]}`,
        `{"type":"add_name","id":"echo refused #3","name":"Palm"}`,
      ],
      [
        `{"type":"waiting","id":"echo approved #1","name":"Dune","obstacles":["review"],"passed_over":[{"name":"Pearl","why":"withdrawn"}]}`,
        `{"type":"waiting","id":"echo approved #2","name":"Falcon","obstacles":["review"],"passed_over":[]}`,
        `{"type":"waiting","id":"echo refused #3","name":"Kite","obstacles":["review"],"passed_over":[]}`,
        `{"type":"awarded","id":"echo approved #1","name":"Dune","passed_over":[{"name":"Pearl","why":"withdrawn"}]}`,
        `{"type":"awarded","id":"echo approved #2","name":"Falcon","passed_over":[]}`,
        `{"type":"waiting","id":"echo refused #3","name":"Palm","obstacles":["review"],"passed_over":[{"name":"Kite","why":"refused"}]}`,
        `{"type":"unsuccessful","id":"echo refused #3","passed_over":[{"name":"Kite","why":"refused"},{"name":"Palm","why":"refused"}]}`,
      ],
    )
  })
}

test "an added name holds up a later applicant until it can't be needed" with scenarios {
  with_tool(() => {
    write_file("rules", al_and_llc_ignored)
    expect_notices(
      [
        `{"type":"apply","id":"echo approved #1","names":["Pearl"]}`,
        `{"type":"apply","id":"echo approved #2","names":["Noor","Oasis"]}`,
        `{"type":"add_name","id":"echo approved #1","name":"Nour LLC"}`,
      ],
      [
        `{"type":"waiting","id":"echo approved #1","name":"Pearl","obstacles":["review"],"passed_over":[]}`,
        `{"type":"waiting","id":"echo approved #2","name":"Noor","obstacles":["review","earlier_fallback"],"passed_over":[]}`,
        `{"type":"awarded","id":"echo approved #1","name":"Pearl","passed_over":[]}`,
        `{"type":"waiting","id":"echo approved #2","name":"Noor","obstacles":["review"],"passed_over":[]}`,
        `{"type":"awarded","id":"echo approved #2","name":"Noor","passed_over":[]}`,
      ],
    )
  })
}

test "an added name is awarded ahead of a later applicant" with scenarios {
  with_tool(() => {
    write_file("rules", al_and_llc_ignored)
    expect_notices(
      [
        `{"type":"apply","id":"echo approved #1","names":["Pearl"]}`,
        `{"type":"apply","id":"echo approved #2","names":["Noor","Oasis"]}`,
        `{"type":"add_name","id":"echo approved #1","name":"Nour LLC"}`,
        `{"type":"register","id":"L-7","name":"Pearl LLC"}`,
      ],
      [
        `{"type":"waiting","id":"echo approved #1","name":"Nour LLC","obstacles":["review"],"passed_over":[{"name":"Pearl","why":"taken"}]}`,
        `{"type":"waiting","id":"echo approved #2","name":"Noor","obstacles":["review","earlier_choice"],"passed_over":[]}`,
        `{"type":"registered","id":"L-7","name":"Pearl LLC"}`,
        `{"type":"awarded","id":"echo approved #1","name":"Nour LLC","passed_over":[{"name":"Pearl","why":"taken"}]}`,
        `{"type":"waiting","id":"echo approved #2","name":"Oasis","obstacles":["review"],"passed_over":[{"name":"Noor","why":"taken"}]}`,
        `{"type":"awarded","id":"echo approved #2","name":"Oasis","passed_over":[{"name":"Noor","why":"taken"}]}`,
      ],
    )
  })
}

test "an added name can be taken, and a withdrawn one doesn't come back" with scenarios {
  with_tool(() => {
    write_file("rules", al_and_llc_ignored)
    expect_notices(
      [
        `{"type":"register","id":"L-7","name":"Al Noor"}`,
        `{"type":"apply","id":"echo approved #1","names":["Dune"]}`,
        `{"type":"apply","id":"echo approved #2","names":["Pearl"]}`,
        `{"type":"add_name","id":"echo approved #2","name":"Nour"}`,
        `{"type":"add_name","id":"echo approved #2","name":"Dune LLC"}`,
        `{"type":"add_name","id":"echo approved #2","name":"Oasis"}`,
        `{"type":"withdraw_name","id":"echo approved #2","name":"Pearl"}`,
        `{"type":"add_name","id":"echo approved #2","name":"Pearl"}`,
      ],
      [
        `{"type":"registered","id":"L-7","name":"Al Noor"}`,
        `{"type":"waiting","id":"echo approved #1","name":"Dune","obstacles":["review"],"passed_over":[]}`,
        `{"type":"waiting","id":"echo approved #2","name":"Dune LLC","obstacles":["review","earlier_choice"],"passed_over":[{"name":"Pearl","why":"withdrawn"},{"name":"Nour","why":"taken"}]}`,
        `{"type":"awarded","id":"echo approved #1","name":"Dune","passed_over":[]}`,
        `{"type":"waiting","id":"echo approved #2","name":"Oasis","obstacles":["review"],"passed_over":[{"name":"Pearl","why":"withdrawn"},{"name":"Nour","why":"taken"},{"name":"Dune LLC","why":"taken"}]}`,
        `{"type":"awarded","id":"echo approved #2","name":"Oasis","passed_over":[{"name":"Pearl","why":"withdrawn"},{"name":"Nour","why":"taken"},{"name":"Dune LLC","why":"taken"}]}`,
      ],
    )
  })
}

test "wrong additions are rejected, and repeats are still known after a restart" with scenarios {
  with_tool(() => {
    write_file("rules", al_and_llc_ignored)
    expect_notices(
      [
        `{"type":"register","id":"L-7","name":"Falcon"}`,
        `{"type":"apply","id":"echo approved #1","names":["Pearl"]}`,
        `{"type":"apply","id":"echo approved #2","names":["Dune"]}`,
        `{"type":"withdraw","id":"echo approved #2"}`,
        `{"type":"add_name","id":"nobody","name":"Oasis"}`,
        `{"type":"add_name","id":"L-7","name":"Falcon"}`,
        `{"type":"add_name","id":"echo approved #2","name":"Al LLC"}`,
        `{"type":"add_name","id":"echo approved #1","name":"Al LLC"}`,
        `{"type":"add_name","id":"echo approved #1","name":"Ромашка LLC"}`,
        `{"type":"add_name","id":"echo approved #1","name":"PEARL"}`,
        `{"type":"add_name","id":"echo approved #1","name":"Creek"}`,
        `{"type":"withdraw_name","id":"echo approved #1","name":"Pearl"}`,
      ],
      [
        `{"type":"rejected","line":5,"id":"nobody","reason":"no application has this id"}`,
        `{"type":"rejected","line":6,"id":"L-7","reason":"the application is closed"}`,
        `{"type":"rejected","line":7,"id":"echo approved #2","reason":"the application is closed"}`,
        `{"type":"rejected","line":8,"id":"echo approved #1","reason":"\"Al LLC\" has no words that count"}`,
        `{"type":"rejected","line":9,"id":"echo approved #1","reason":"\"Ромашка LLC\" mixes alphabets"}`,
        `{"type":"registered","id":"L-7","name":"Falcon"}`,
        `{"type":"waiting","id":"echo approved #1","name":"PEARL","obstacles":["review"],"passed_over":[{"name":"Pearl","why":"withdrawn"}]}`,
        `{"type":"withdrawn","id":"echo approved #2"}`,
        `{"type":"awarded","id":"echo approved #1","name":"PEARL","passed_over":[{"name":"Pearl","why":"withdrawn"}]}`,
      ],
    )

    expect_notices(
      [
        `{"type":"apply","id":"echo approved #1","names":["Pearl"]}`,
        `{"type":"add_name","id":"echo approved #1","name":"Creek"}`,
        `{"type":"add_name","id":"echo approved #1","name":"Oasis"}`,
        `{"type":"apply","id":"echo approved #1","names":["Pearl","PEARL","Creek"]}`,
        `{"type":"add_name","id":"echo approved #2","name":"Dune"}`,
      ],
      [
        `{"type":"rejected","line":3,"id":"echo approved #1","reason":"the application is closed"}`,
        `{"type":"rejected","line":4,"id":"echo approved #1","reason":"another application has this id"}`,
        `{"type":"awarded","id":"echo approved #1","name":"PEARL","passed_over":[{"name":"Pearl","why":"withdrawn"}]}`,
        `{"type":"withdrawn","id":"echo approved #2"}`,
      ],
    )
  })
}

test "an added name gets its own review, and the running ones carry on" with scenarios {
  with_tool(() => {
    worker = start_command(command)
    worker.type_text(apply("amal 30", ["Royal Falcon"]) + apply("badr 25", ["Nour", "Oasis"]))
    wait(20s)
    worker.type_text(add_name("amal 30", "Noor"))
    wait(15s)
    expect worker.stdout().contains(`"id":"amal 30","name":"Noor","obstacles":["review"]`)
    expect decisions(worker.stdout()).is_empty()

    wait(20s)
    expect decisions(worker.stdout()) == ["amal 30=Noor", "badr 25=Oasis"]
  })
}

test "a later applicant keeps an award that an earlier one tries to add, after a restart too"
    with scenarios {
  with_tool(() => {
    worker = start_command(command)
    worker.type_text(apply("amal 30", ["Royal"]) + apply("badr 1", ["Noor"]))
    wait(5s)
    worker.type_text(add_name("amal 30", "Nour") + add_name("amal 30", "Oasis"))
    wait(5s)
    rejection = `"id":"amal 30","reason":"\"Nour\" clashes with an award"`
    expect worker.stdout().contains(rejection)

    power_loss()
    ran = run_command(command, input: add_name("amal 30", "Nour"))
    expect ran.stdout.contains(rejection) and decisions(ran.stdout) == ["amal 30=Oasis"]
    expect run_command(list_command)
      == CommandResult { stdout: register("amal 30", "Oasis") + register("badr 1", "Noor") }
  })
}
