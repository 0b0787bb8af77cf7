// These tests run the real main on a simulated machine, with a reviewer that takes simulated time.
import sim
import tasks
import server/scenarios {
  CommandResult, HostProcess, becomes_true, main_host, power_loss, read_file, run_command,
  start_command, wait, write_file,
}
import ./end_to_end/saved_desks {
  Mismatch, a_applies, a_is_approved, a_wins, b_applies, b_is_approved, b_loses, save_mismatch,
  save_old_desk, save_records, save_round, saved_records, setup_record, shadowed_spellings,
}
import ./end_to_end/tool {
  apply_in_turn, command, decisions, expect_notices, lines, list_command, rules_file, shell_command,
  with_tool,
}
import ./requests { add_name, apply, register, release, status, withdraw_name }

test "a review that keeps failing holds its name, and ends a finished input with 3" with scenarios {
  with_tool(() => {
    input = apply("a", ["Crash", "Noor"]) + apply("b", ["Nour"]) + apply("c", ["Pearl"])
    ran = run_command(command, input: input)
    expect ran.exit_code == 3 and decisions(ran.stdout) == ["c=Pearl"]
    expect ran.stdout.contains(`"id":"a","name":"Crash","obstacles":["review_delayed"]`)
  })
}

test "as many reviews run at once as --reviews says" with scenarios {
  with_tool(() => {
    (option, at_once) = each(("", 4), (" --reviews 1", 1), (" --reviews 5", 5))
    worker = start_command(command + option)
    for number in 0..6 { worker.type_text(apply("{number} 10", ["Pearl {number}"])) }
    wait(15s)
    expect decisions(worker.stdout()).size == at_once
  })
}

test "a review is given as long as --timeout says" with scenarios {
  with_tool(() => {
    (option, limit) = each(("", 10m), (" --timeout 30s", 30s))
    worker = start_command(command + option)
    worker.type_text(apply("a 9999", ["Noor"]))
    wait(limit - 5s)
    expect not worker.stdout().contains("review_delayed")
    wait(10s)
    expect worker.stdout().contains("review_delayed") and decisions(worker.stdout()).is_empty()
  })
}

test "wrong options or rules stop it from starting" with scenarios {
  with_tool(() => {
    created = "journal: journal wasn't in desk, so a new empty one was created there\n"
    expect run_command(command) == CommandResult { stderr: created }
    expect run_command("{command} --reviews 0").exit_code == 2
    expect run_command("{command} --timeout 0s").exit_code == 2
    expect run_command(command.replace("--rules rules", "--rules nowhere")).exit_code == 2
    write_file("rules", each(`{"ignore_words": []}`, `{"ignored_words": [""]}`, "["))
    ran = run_command(command)
    expect ran.exit_code == 2 and ran.stderr.starts_with("name-awards: the rules are wrong: ")
  })
}

test "it stops if nobody is reading the notices" with scenarios {
  with_tool(() => {
    worker = start_command(command)
    worker.close_output()
    worker.type_text(apply("a", ["Noor"]))
    expect worker.wait_for_exit(1m) == 1
  })
}

test "rules that would keep a group's spellings apart start no desk" with scenarios {
  with_tool(() => {
    write_file("rules", shadowed_spellings)
    rivals_by_spelling: List<List<Text>> = [["Abdullah Trading"], ["Abdallah Trading"]]
    refused = apply_in_turn(rivals_by_spelling)
    expect refused.exit_code == 2 and refused.stdout == "" and refused.stderr.contains(`"abdallah"`)
    main_host().run_function(() => { expect not io.exists("desk") })

    // Nor do they take over a journal that a run left before it had saved anything.
    save_records([])
    expect apply_in_turn(rivals_by_spelling) == refused and saved_records().is_empty()

    write_file("rules", `{"same_spellings":[["abdullah","abdallah"],["a ","ah "]]}`)
    expect decisions(apply_in_turn(rivals_by_spelling).stdout) == ["#1=Abdullah Trading", "#2="]
  })
}

test "rules that are refused leave no desk behind" with scenarios {
  with_tool(() => {
    write_file("rules", `{"ignored_words": [""]}`)
    expect run_command(command).exit_code == 2
    main_host().run_function(() => { expect not io.exists("desk") })
  })
}

test "a list ignores the rules, the reviewer and its input" with scenarios {
  with_tool(() => {
    _ = run_command(command, input: apply("a", ["Noor"]) + register("b", "Oasis"))
    options = each("", " --rules nowhere --reviewer nowhere", " --rules rules")
    write_file("rules", "[")
    listing = start_command(list_command + options)
    listing.type_text(release("a"))
    expect listing.wait_for_exit(1s) == 0
    expect listing.stdout() == register("a", "Noor") + register("b", "Oasis")
  })
}

test "only a list does without the rules and the reviewer" with scenarios {
  with_tool(() => {
    (given, missing) = each(("--reviewer review", "--rules"), ("--rules rules", "--reviewer"))
    expect run_command("--desk desk {given}")
      == CommandResult { exit_code: 2, stderr: "name-awards: {missing} is needed (see --help)\n" }
  })
}

test "a list ends with 3 if anyone waits, and leaves owed notices to the next worker"
    with scenarios {
  with_tool(() => {
    save_round(
      [a_applies, a_is_approved, `{"request":{"type":"apply","id":"b","names":["Dune"]}}`],
      [a_wins],
    )
    before = saved_records()
    listed = run_command(list_command)
    expect listed.exit_code == 3 and listed.stdout == register("a", "Noor")
    expect saved_records() == before
    expect decisions(run_command(command).stdout) == ["a=Noor", "b=Dune"]
    expect run_command(list_command)
      == CommandResult { stdout: register("a", "Noor") + register("b", "Dune") }
  })
}

test "with no desk, a list ends with 2 and starts none" with scenarios {
  with_tool(() => {
    no_desk = CommandResult {
      exit_code: 2,
      stderr: "name-awards: there's no desk in that folder\n",
    }

    expect run_command(list_command) == no_desk
    main_host().run_function(() => { expect not io.exists("desk") })

    main_host().run_function(() => io.make_folders("desk"))
    expect run_command(list_command) == no_desk
    main_host().run_function(() => { expect io.list_names("desk").is_empty() })

    for name in ["desk/journal.0", "desk/journal.1"] { write_file(name, "") }
    expect run_command(list_command) == no_desk and read_file("desk/journal.0") == ""

    save_records([])  // A first run may stop before it saves anything.
    expect run_command(list_command) == no_desk and saved_records().is_empty()

    expect run_command(command).exit_code == 0 and run_command(list_command) == CommandResult {}
  })
}

fn expect_no_list() {
  listed = run_command(list_command)
  expect listed.exit_code == 1 and listed.stdout == ""
}

test "a desk that's in use isn't listed" with scenarios {
  with_tool(() => {
    worker = start_command(command)
    worker.type_text(register("a", "Noor"))
    wait(1s)
    expect_no_list()
    worker.close_input()
    expect worker.wait_for_exit(1s) == 0
    expect run_command(list_command) == CommandResult { stdout: register("a", "Noor") }
  })
}

test "a damaged desk isn't listed" with scenarios {
  with_tool(() => {
    match each(0..5) {
      0 => save_mismatch(each(Mismatch.all))
      1 => save_records([setup_record("later")])
      2 => save_records([`{"changes":{"events":[` + b_applies + `],"decisions":[]}}`])
      3 => save_records([`{"rules":{"ignored_words":[""]}}`])
      else => {
        _ = run_command(command, input: register("a", "Noor"))
        contents = read_file("desk/journal.0") else panic("a new desk uses its first file")
        write_file("desk/journal.0", contents.replace("Noor", "Nour"))
      }
    }

    expect_no_list()
  })
}

test "a registration stops a slow review, and a release doesn't bring it back" with scenarios {
  with_tool(() => {
    worker = start_command("{command} --reviews 1")
    worker.type_text(apply("amal 500", ["Noor"]))
    wait(10s)
    worker.type_text(register("L-7", "Nur") + release("L-7") + apply("badr 1", ["Nour"]))
    worker.close_input()
    expect worker.wait_for_exit(10s) == 0
    expect decisions(worker.stdout()) == ["amal 500=", "badr 1=Nour"]
  })
}

const al_and_llc_ignored = `{"same_spellings":[["u","oo","ou"]],"ignored_words":["al","llc"]}`

test "registered names are taken until they're released, run after run, and held ones are listed"
    with scenarios {
  with_tool(() => {
    write_file("rules", al_and_llc_ignored)
    expect_notices(
      [
        `{"type":"apply","id":"echo approved #1","names":["Al Nour","Oasis"]}`,
        `{"type":"register","id":"L-7","name":"Noor LLC"}`,
        `{"type":"register","id":"L-8","name":"Nur"}`,
        `{"type":"register","id":"L-9","name":"Ромашка LLC"}`,
        `{"type":"apply","id":"echo approved #2","names":["Ромашка"]}`,
      ],
      [
        `{"type":"waiting","id":"echo approved #1","name":"Oasis","obstacles":["review"],"passed_over":[{"name":"Al Nour","why":"taken"}]}`,
        `{"type":"registered","id":"L-7","name":"Noor LLC"}`,
        `{"type":"registered","id":"L-8","name":"Nur"}`,
        `{"type":"registered","id":"L-9","name":"Ромашка LLC"}`,
        `{"type":"unsuccessful","id":"echo approved #2","passed_over":[{"name":"Ромашка","why":"taken"}]}`,
        `{"type":"awarded","id":"echo approved #1","name":"Oasis","passed_over":[{"name":"Al Nour","why":"taken"}]}`,
      ],
    )

    expect_notices(
      [
        `{"type":"register","id":"L-10","name":"Al Oasis"}`,
        `{"type":"register","id":"L-7","name":"Noor"}`,
        `{"type":"register","id":"echo approved #2","name":"Ромашка"}`,
        `{"type":"apply","id":"L-8","names":["Nur"]}`,
        `{"type":"register","id":"L-11","name":"Al LLC"}`,
        `{"type":"withdraw","id":"L-7"}`,
        `{"type":"release","id":"echo approved #2"}`,
        `{"type":"release","id":"L-10"}`,
        `{"type":"register","id":"L-7","name":"Noor LLC"}`,
      ],
      [
        `{"type":"rejected","line":1,"id":"L-10","reason":"\"Al Oasis\" clashes with an award"}`,
        `{"type":"rejected","line":2,"id":"L-7","reason":"another application has this id"}`,
        `{"type":"rejected","line":3,"id":"echo approved #2","reason":"another application has this id"}`,
        `{"type":"rejected","line":4,"id":"L-8","reason":"another application has this id"}`,
        `{"type":"rejected","line":5,"id":"L-11","reason":"\"Al LLC\" has no words that count"}`,
        `{"type":"rejected","line":6,"id":"L-7","reason":"the application is closed"}`,
        `{"type":"rejected","line":7,"id":"echo approved #2","reason":"this id holds no name"}`,
        `{"type":"rejected","line":8,"id":"L-10","reason":"no application has this id"}`,
        `{"type":"registered","id":"L-7","name":"Noor LLC"}`,
      ],
    )

    expect run_command(list_command) == CommandResult {
      stdout: lines([
        `{"type":"register","id":"echo approved #1","name":"Oasis"}`,
        `{"type":"register","id":"L-7","name":"Noor LLC"}`,
        `{"type":"register","id":"L-8","name":"Nur"}`,
        `{"type":"register","id":"L-9","name":"Ромашка LLC"}`,
      ]),
    }

    expect_notices(
      [
        `{"type":"release","id":"L-7"}`,
        `{"type":"apply","id":"echo approved #3","names":["Noor","Dune"]}`,
        `{"type":"release","id":"L-8"}`,
        `{"type":"apply","id":"echo approved #4","names":["Nour"]}`,
      ],
      [
        `{"type":"released","id":"L-7","name":"Noor LLC"}`,
        `{"type":"released","id":"L-8","name":"Nur"}`,
        `{"type":"waiting","id":"echo approved #3","name":"Dune","obstacles":["review"],"passed_over":[{"name":"Noor","why":"taken"}]}`,
        `{"type":"waiting","id":"echo approved #4","name":"Nour","obstacles":["review"],"passed_over":[]}`,
        `{"type":"awarded","id":"echo approved #3","name":"Dune","passed_over":[{"name":"Noor","why":"taken"}]}`,
        `{"type":"awarded","id":"echo approved #4","name":"Nour","passed_over":[]}`,
      ],
    )

    expect_notices(
      [
        `{"type":"apply","id":"echo approved #5","names":["Oasis LLC"]}`,
        `{"type":"release","id":"echo approved #1"}`,
        `{"type":"apply","id":"echo approved #6","names":["Al Oasis"]}`,
        `{"type":"apply","id":"echo approved #7","names":["Oasis","Pearl"]}`,
        `{"type":"release","id":"echo approved #7"}`,
      ],
      [
        `{"type":"rejected","line":5,"id":"echo approved #7","reason":"this id holds no name"}`,
        `{"type":"released","id":"echo approved #1","name":"Oasis"}`,
        `{"type":"unsuccessful","id":"echo approved #5","passed_over":[{"name":"Oasis LLC","why":"taken"}]}`,
        `{"type":"waiting","id":"echo approved #6","name":"Al Oasis","obstacles":["review"],"passed_over":[]}`,
        `{"type":"waiting","id":"echo approved #7","name":"Oasis","obstacles":["review","earlier_choice"],"passed_over":[]}`,
        `{"type":"awarded","id":"echo approved #6","name":"Al Oasis","passed_over":[]}`,
        `{"type":"waiting","id":"echo approved #7","name":"Pearl","obstacles":["review"],"passed_over":[{"name":"Oasis","why":"taken"}]}`,
        `{"type":"awarded","id":"echo approved #7","name":"Pearl","passed_over":[{"name":"Oasis","why":"taken"}]}`,
      ],
    )

    expect_notices(
      [
        `{"type":"register","id":"L-7","name":"Noor LLC"}`,
        `{"type":"apply","id":"echo approved #1","names":["Al Nour","Oasis"]}`,
        `{"type":"release","id":"L-8"}`,
        `{"type":"status","id":"echo approved #3"}`,
        `{"type":"status","id":"L-9"}`,
        `{"type":"apply","id":"echo approved #8","names":["Nur","Oasis"]}`,
      ],
      [
        `{"type":"released","id":"echo approved #1","name":"Oasis"}`,
        `{"type":"released","id":"L-7","name":"Noor LLC"}`,
        `{"type":"released","id":"L-8","name":"Nur"}`,
        `{"type":"registered","id":"L-9","name":"Ромашка LLC"}`,
        `{"type":"awarded","id":"echo approved #3","name":"Dune","passed_over":[{"name":"Noor","why":"taken"}]}`,
        `{"type":"unsuccessful","id":"echo approved #8","passed_over":[{"name":"Nur","why":"taken"},{"name":"Oasis","why":"taken"}]}`,
      ],
    )

    expect run_command(list_command) == CommandResult {
      stdout: lines([
        `{"type":"register","id":"L-9","name":"Ромашка LLC"}`,
        `{"type":"register","id":"echo approved #3","name":"Dune"}`,
        `{"type":"register","id":"echo approved #4","name":"Nour"}`,
        `{"type":"register","id":"echo approved #6","name":"Al Oasis"}`,
        `{"type":"register","id":"echo approved #7","name":"Pearl"}`,
      ]),
    }
  })
}

test "added names are fallbacks, in the order that they came" with scenarios {
  with_tool(() => {
    write_file("rules", al_and_llc_ignored)
    expect_notices(
      [
        `{"type":"apply","id":"echo approved #1","names":["Pearl"]}`,
        `{"type":"add_name","id":"echo approved #1","name":"Dune"}`,
        `{"type":"add_name","id":"echo approved #1","name":"Oasis"}`,
        `{"type":"withdraw_name","id":"echo approved #1","name":"Pearl"}`,
        `{"type":"apply","id":"echo approved #2","names":["Falcon"]}`,
        `{"type":"add_name","id":"echo approved #2","name":"Creek"}`,
        `{"type":"apply","id":"echo refused #3","names":["Kite"]}`,
        `{"type":"add_name","id":"echo refused #3","name":"Palm"}`,
      ],
      [
        `{"type":"waiting","id":"echo approved #1","name":"Dune","obstacles":["review"],"passed_over":[{"name":"Pearl","why":"withdrawn"}]}`,
        `{"type":"waiting","id":"echo approved #2","name":"Falcon","obstacles":["review"],"passed_over":[]}`,
        `{"type":"waiting","id":"echo refused #3","name":"Kite","obstacles":["review"],"passed_over":[]}`,
        `{"type":"awarded","id":"echo approved #1","name":"Dune","passed_over":[{"name":"Pearl","why":"withdrawn"}]}`,
        `{"type":"awarded","id":"echo approved #2","name":"Falcon","passed_over":[]}`,
        `{"type":"waiting","id":"echo refused #3","name":"Palm","obstacles":["review"],"passed_over":[{"name":"Kite","why":"refused"}]}`,
        `{"type":"unsuccessful","id":"echo refused #3","passed_over":[{"name":"Kite","why":"refused"},{"name":"Palm","why":"refused"}]}`,
      ],
    )
  })
}

test "an added name holds up a later applicant until it can't be needed" with scenarios {
  with_tool(() => {
    write_file("rules", al_and_llc_ignored)
    expect_notices(
      [
        `{"type":"apply","id":"echo approved #1","names":["Pearl"]}`,
        `{"type":"apply","id":"echo approved #2","names":["Noor","Oasis"]}`,
        `{"type":"add_name","id":"echo approved #1","name":"Nour LLC"}`,
      ],
      [
        `{"type":"waiting","id":"echo approved #1","name":"Pearl","obstacles":["review"],"passed_over":[]}`,
        `{"type":"waiting","id":"echo approved #2","name":"Noor","obstacles":["review","earlier_fallback"],"passed_over":[]}`,
        `{"type":"awarded","id":"echo approved #1","name":"Pearl","passed_over":[]}`,
        `{"type":"waiting","id":"echo approved #2","name":"Noor","obstacles":["review"],"passed_over":[]}`,
        `{"type":"awarded","id":"echo approved #2","name":"Noor","passed_over":[]}`,
      ],
    )
  })
}

test "an added name is awarded ahead of a later applicant" with scenarios {
  with_tool(() => {
    write_file("rules", al_and_llc_ignored)
    expect_notices(
      [
        `{"type":"apply","id":"echo approved #1","names":["Pearl"]}`,
        `{"type":"apply","id":"echo approved #2","names":["Noor","Oasis"]}`,
        `{"type":"add_name","id":"echo approved #1","name":"Nour LLC"}`,
        `{"type":"register","id":"L-7","name":"Pearl LLC"}`,
      ],
      [
        `{"type":"waiting","id":"echo approved #1","name":"Nour LLC","obstacles":["review"],"passed_over":[{"name":"Pearl","why":"taken"}]}`,
        `{"type":"waiting","id":"echo approved #2","name":"Noor","obstacles":["review","earlier_choice"],"passed_over":[]}`,
        `{"type":"registered","id":"L-7","name":"Pearl LLC"}`,
        `{"type":"awarded","id":"echo approved #1","name":"Nour LLC","passed_over":[{"name":"Pearl","why":"taken"}]}`,
        `{"type":"waiting","id":"echo approved #2","name":"Oasis","obstacles":["review"],"passed_over":[{"name":"Noor","why":"taken"}]}`,
        `{"type":"awarded","id":"echo approved #2","name":"Oasis","passed_over":[{"name":"Noor","why":"taken"}]}`,
      ],
    )
  })
}

test "an added name can be taken, and a withdrawn one doesn't come back" with scenarios {
  with_tool(() => {
    write_file("rules", al_and_llc_ignored)
    expect_notices(
      [
        `{"type":"register","id":"L-7","name":"Al Noor"}`,
        `{"type":"apply","id":"echo approved #1","names":["Dune"]}`,
        `{"type":"apply","id":"echo approved #2","names":["Pearl"]}`,
        `{"type":"add_name","id":"echo approved #2","name":"Nour"}`,
        `{"type":"add_name","id":"echo approved #2","name":"Dune LLC"}`,
        `{"type":"add_name","id":"echo approved #2","name":"Oasis"}`,
        `{"type":"withdraw_name","id":"echo approved #2","name":"Pearl"}`,
        `{"type":"add_name","id":"echo approved #2","name":"Pearl"}`,
      ],
      [
        `{"type":"registered","id":"L-7","name":"Al Noor"}`,
        `{"type":"waiting","id":"echo approved #1","name":"Dune","obstacles":["review"],"passed_over":[]}`,
        `{"type":"waiting","id":"echo approved #2","name":"Dune LLC","obstacles":["review","earlier_choice"],"passed_over":[{"name":"Pearl","why":"withdrawn"},{"name":"Nour","why":"taken"}]}`,
        `{"type":"awarded","id":"echo approved #1","name":"Dune","passed_over":[]}`,
        `{"type":"waiting","id":"echo approved #2","name":"Oasis","obstacles":["review"],"passed_over":[{"name":"Pearl","why":"withdrawn"},{"name":"Nour","why":"taken"},{"name":"Dune LLC","why":"taken"}]}`,
        `{"type":"awarded","id":"echo approved #2","name":"Oasis","passed_over":[{"name":"Pearl","why":"withdrawn"},{"name":"Nour","why":"taken"},{"name":"Dune LLC","why":"taken"}]}`,
      ],
    )
  })
}

test "wrong additions are rejected, and repeats are still known after a restart" with scenarios {
  with_tool(() => {
    write_file("rules", al_and_llc_ignored)
    expect_notices(
      [
        `{"type":"register","id":"L-7","name":"Falcon"}`,
        `{"type":"apply","id":"echo approved #1","names":["Pearl"]}`,
        `{"type":"apply","id":"echo approved #2","names":["Dune"]}`,
        `{"type":"withdraw","id":"echo approved #2"}`,
        `{"type":"add_name","id":"nobody","name":"Oasis"}`,
        `{"type":"add_name","id":"L-7","name":"Falcon"}`,
        `{"type":"add_name","id":"echo approved #2","name":"Al LLC"}`,
        `{"type":"add_name","id":"echo approved #1","name":"Al LLC"}`,
        `{"type":"add_name","id":"echo approved #1","name":"Ромашка LLC"}`,
        `{"type":"add_name","id":"echo approved #1","name":"PEARL"}`,
        `{"type":"add_name","id":"echo approved #1","name":"Creek"}`,
        `{"type":"withdraw_name","id":"echo approved #1","name":"Pearl"}`,
      ],
      [
        `{"type":"rejected","line":5,"id":"nobody","reason":"no application has this id"}`,
        `{"type":"rejected","line":6,"id":"L-7","reason":"the application is closed"}`,
        `{"type":"rejected","line":7,"id":"echo approved #2","reason":"the application is closed"}`,
        `{"type":"rejected","line":8,"id":"echo approved #1","reason":"\"Al LLC\" has no words that count"}`,
        `{"type":"rejected","line":9,"id":"echo approved #1","reason":"\"Ромашка LLC\" mixes alphabets"}`,
        `{"type":"registered","id":"L-7","name":"Falcon"}`,
        `{"type":"waiting","id":"echo approved #1","name":"PEARL","obstacles":["review"],"passed_over":[{"name":"Pearl","why":"withdrawn"}]}`,
        `{"type":"withdrawn","id":"echo approved #2"}`,
        `{"type":"awarded","id":"echo approved #1","name":"PEARL","passed_over":[{"name":"Pearl","why":"withdrawn"}]}`,
      ],
    )

    expect_notices(
      [
        `{"type":"apply","id":"echo approved #1","names":["Pearl"]}`,
        `{"type":"add_name","id":"echo approved #1","name":"Creek"}`,
        `{"type":"add_name","id":"echo approved #1","name":"Oasis"}`,
        `{"type":"apply","id":"echo approved #1","names":["Pearl","PEARL","Creek"]}`,
        `{"type":"add_name","id":"echo approved #2","name":"Dune"}`,
      ],
      [
        `{"type":"rejected","line":3,"id":"echo approved #1","reason":"the application is closed"}`,
        `{"type":"rejected","line":4,"id":"echo approved #1","reason":"another application has this id"}`,
        `{"type":"awarded","id":"echo approved #1","name":"PEARL","passed_over":[{"name":"Pearl","why":"withdrawn"}]}`,
        `{"type":"withdrawn","id":"echo approved #2"}`,
      ],
    )
  })
}

test "an added name gets its own review, and the running ones carry on" with scenarios {
  with_tool(() => {
    worker = start_command(command)
    worker.type_text(apply("amal 30", ["Royal Falcon"]) + apply("badr 25", ["Nour", "Oasis"]))
    wait(20s)
    worker.type_text(add_name("amal 30", "Noor"))
    wait(15s)
    expect worker.stdout().contains(`"id":"amal 30","name":"Noor","obstacles":["review"]`)
    expect decisions(worker.stdout()).is_empty()

    wait(20s)
    expect decisions(worker.stdout()) == ["amal 30=Noor", "badr 25=Oasis"]
  })
}

test "a later applicant keeps an award that an earlier one tries to add, after a restart too"
    with scenarios {
  with_tool(() => {
    worker = start_command(command)
    worker.type_text(apply("amal 30", ["Royal"]) + apply("badr 1", ["Noor"]))
    wait(5s)
    worker.type_text(add_name("amal 30", "Nour") + add_name("amal 30", "Oasis"))
    wait(5s)
    rejection = `"id":"amal 30","reason":"\"Nour\" clashes with an award"`
    expect worker.stdout().contains(rejection)

    power_loss()
    ran = run_command(command, input: add_name("amal 30", "Nour"))
    expect ran.stdout.contains(rejection) and decisions(ran.stdout) == ["amal 30=Oasis"]
    expect run_command(list_command)
      == CommandResult { stdout: register("amal 30", "Oasis") + register("badr 1", "Noor") }
  })
}
