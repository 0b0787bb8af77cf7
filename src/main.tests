// The options and the exit codes. The other tests that run main are in end_to_end/, by subject.
import io
import server/scenarios { CommandResult, main_host, run_command, start_command, wait, write_file }
import ./requests { apply }
import ./end_to_end/saved_desks { save_records, saved_records, shadowed_spellings }
import ./end_to_end/tool { apply_in_turn, command, decisions, with_tool }

test "as many reviews run at once as --reviews says" with scenarios {
  with_tool(() => {
    (option, at_once) = each(("", 4), (" --reviews 1", 1), (" --reviews 5", 5))
    worker = start_command(command + option)
    for number in 0..6 { worker.type_text(apply("{number} 10", ["Pearl {number}"])) }
    wait(15s)
    expect decisions(worker.stdout()).size == at_once
  })
}

test "a review is given as long as --timeout says" with scenarios {
  with_tool(() => {
    (option, limit) = each(("", 10m), (" --timeout 30s", 30s))
    worker = start_command(command + option)
    worker.type_text(apply("a 9999", ["Noor"]))
    wait(limit - 5s)
    expect not worker.stdout().contains("review_delayed")
    wait(10s)
    expect worker.stdout().contains("review_delayed") and decisions(worker.stdout()).is_empty()
  })
}

test "wrong options or rules stop it from starting" with scenarios {
  with_tool(() => {
    created = "journal: journal wasn't in desk, so a new empty one was created there\n"
    expect run_command(command) == CommandResult { stderr: created }
    expect run_command("{command} --reviews 0").exit_code == 2
    expect run_command("{command} --timeout 0s").exit_code == 2
    expect run_command(command.replace("--rules rules", "--rules nowhere")).exit_code == 2
    write_file("rules", each(`{"ignore_words": []}`, `{"ignored_words": [""]}`, "["))
    ran = run_command(command)
    expect ran.exit_code == 2 and ran.stderr.starts_with("name-awards: the rules are wrong: ")
  })
}

test "only a list does without the rules and the reviewer" with scenarios {
  with_tool(() => {
    (given, missing) = each(("--reviewer review", "--rules"), ("--rules rules", "--reviewer"))
    expect run_command("--desk desk {given}")
      == CommandResult { exit_code: 2, stderr: "name-awards: {missing} is needed (see --help)\n" }
  })
}

test "rules that are refused leave no desk behind" with scenarios {
  with_tool(() => {
    write_file("rules", `{"ignored_words": [""]}`)
    expect run_command(command).exit_code == 2
    main_host().run_function(() => { expect not io.exists("desk") })
  })
}

test "rules that would keep a group's spellings apart start no desk" with scenarios {
  with_tool(() => {
    write_file("rules", shadowed_spellings)
    rivals_by_spelling: List<List<Text>> = [["Abdullah Trading"], ["Abdallah Trading"]]
    refused = apply_in_turn(rivals_by_spelling)
    expect refused.exit_code == 2 and refused.stdout == "" and refused.stderr.contains(`"abdallah"`)
    main_host().run_function(() => { expect not io.exists("desk") })

    // Nor do they take over a journal that a run left before it had saved anything.
    save_records([])
    expect apply_in_turn(rivals_by_spelling) == refused and saved_records().is_empty()

    write_file("rules", `{"same_spellings":[["abdullah","abdallah"],["a ","ah "]]}`)
    expect decisions(apply_in_turn(rivals_by_spelling).stdout) == ["#1=Abdullah Trading", "#2="]
  })
}

test "a review that keeps failing holds its name, and ends a finished input with 3" with scenarios {
  with_tool(() => {
    input = apply("a", ["Crash", "Noor"]) + apply("b", ["Nour"]) + apply("c", ["Pearl"])
    ran = run_command(command, input: input)
    expect ran.exit_code == 3 and decisions(ran.stdout) == ["c=Pearl"]
    expect ran.stdout.contains(`"id":"a","name":"Crash","obstacles":["review_delayed"]`)
  })
}

test "it stops if nobody is reading the notices" with scenarios {
  with_tool(() => {
    worker = start_command(command)
    worker.close_output()
    worker.type_text(apply("a", ["Noor"]))
    expect worker.wait_for_exit(1m) == 1
  })
}
