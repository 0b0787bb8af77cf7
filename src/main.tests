// These tests run the real main on a simulated machine, with a reviewer that takes simulated time.
import random
import sim
import tasks
import server/scenarios {
  CommandResult, HostProcess, becomes_true, main_host, power_loss, read_file, run_command,
  start_command, wait, write_file,
}
import ./end_to_end/one_at_a_time { Name, OneAtATime }
import ./end_to_end/saved_desks {
  Mismatch, a_applies, a_is_approved, a_wins, b_applies, b_is_approved, b_loses, save_mismatch,
  save_old_desk, save_records, save_round, saved_records, setup_record, shadowed_spellings,
}
import ./end_to_end/tool {
  apply_in_turn, command, decisions, expect_notices, lines, list_command, rules_file, shell_command,
  with_tool,
}
import ./requests { add_name, apply, register, release, status, withdraw_name }

test "a review that keeps failing holds its name, and ends a finished input with 3" with scenarios {
  with_tool(() => {
    input = apply("a", ["Crash", "Noor"]) + apply("b", ["Nour"]) + apply("c", ["Pearl"])
    ran = run_command(command, input: input)
    expect ran.exit_code == 3 and decisions(ran.stdout) == ["c=Pearl"]
    expect ran.stdout.contains(`"id":"a","name":"Crash","obstacles":["review_delayed"]`)
  })
}

test "as many reviews run at once as --reviews says" with scenarios {
  with_tool(() => {
    (option, at_once) = each(("", 4), (" --reviews 1", 1), (" --reviews 5", 5))
    worker = start_command(command + option)
    for number in 0..6 { worker.type_text(apply("{number} 10", ["Pearl {number}"])) }
    wait(15s)
    expect decisions(worker.stdout()).size == at_once
  })
}

test "a review is given as long as --timeout says" with scenarios {
  with_tool(() => {
    (option, limit) = each(("", 10m), (" --timeout 30s", 30s))
    worker = start_command(command + option)
    worker.type_text(apply("a 9999", ["Noor"]))
    wait(limit - 5s)
    expect not worker.stdout().contains("review_delayed")
    wait(10s)
    expect worker.stdout().contains("review_delayed") and decisions(worker.stdout()).is_empty()
  })
}

test "wrong options or rules stop it from starting" with scenarios {
  with_tool(() => {
    created = "journal: journal wasn't in desk, so a new empty one was created there\n"
    expect run_command(command) == CommandResult { stderr: created }
    expect run_command("{command} --reviews 0").exit_code == 2
    expect run_command("{command} --timeout 0s").exit_code == 2
    expect run_command(command.replace("--rules rules", "--rules nowhere")).exit_code == 2
    write_file("rules", each(`{"ignore_words": []}`, `{"ignored_words": [""]}`, "["))
    ran = run_command(command)
    expect ran.exit_code == 2 and ran.stderr.starts_with("name-awards: the rules are wrong: ")
  })
}

test "it stops if nobody is reading the notices" with scenarios {
  with_tool(() => {
    worker = start_command(command)
    worker.close_output()
    worker.type_text(apply("a", ["Noor"]))
    expect worker.wait_for_exit(1m) == 1
  })
}

test "a later run remembers the awards and the line" with scenarios {
  with_tool(() => {
    first = run_command(command, input: apply("a", ["Noor"]) + apply("b", ["Crash", "Oasis"]))
    expect decisions(first.stdout) == ["a=Noor"]

    withdrawal = `{"type":"withdraw_name","id":"b","name":"Crash"}`
    second = run_command(command, input: apply("c", ["Nour", "Oasis", "Pearl"]) + withdrawal)
    expect second.exit_code == 0 and decisions(second.stdout) == ["b=Oasis", "c=Pearl"]
    expect run_command(command) == CommandResult {}
  })
}

test "a desk keeps its rules, and has one worker at a time" with scenarios {
  with_tool(() => {
    worker = start_command(command)
    wait(1s)
    second = run_command(command, input: apply("a", ["Noor"]))
    expect second.exit_code == 1 and second.stdout == ""
    worker.close_input()
    expect worker.wait_for_exit(1s) == 0

    write_file("rules", `{}`)
    expect run_command(command) == CommandResult {
      exit_code: 2,
      stderr: "name-awards: this desk was started under other rules\n",
    }
  })
}

test "a change to any one rule is refused" with scenarios {
  with_tool(() => {
    expect run_command(command).exit_code == 0
    write_file(
      "rules",
      each(
        rules_file.replace(`, "ou"`, ""),
        rules_file.replace("llc", "fze"),
        rules_file.replace("}", `, "same_words": [["intl", "international"]]}`),
        rules_file.replace("}", `, "compare": "letters"}`),
      ),
    )
    expect run_command(command).stderr == "name-awards: this desk was started under other rules\n"
  })
}

test "a saved history that leads to its decisions is carried on" with scenarios {
  with_tool(() => {
    save_round([a_applies, b_applies, b_is_approved, a_is_approved], [a_wins, b_loses])
    ran = run_command(command, input: apply("c", ["Nur", "Oasis"]))
    expect ran.exit_code == 0 and decisions(ran.stdout) == ["a=Noor", "b=", "c=Oasis"]
  })
}

test "rules that would keep a group's spellings apart start no desk" with scenarios {
  with_tool(() => {
    write_file("rules", shadowed_spellings)
    rivals_by_spelling: List<List<Text>> = [["Abdullah Trading"], ["Abdallah Trading"]]
    refused = apply_in_turn(rivals_by_spelling)
    expect refused.exit_code == 2 and refused.stdout == "" and refused.stderr.contains(`"abdallah"`)
    main_host().run_function(() => { expect not io.exists("desk") })

    // Nor do they take over a journal that a run left before it had saved anything.
    save_records([])
    expect apply_in_turn(rivals_by_spelling) == refused and saved_records().is_empty()

    write_file("rules", `{"same_spellings":[["abdullah","abdallah"],["a ","ah "]]}`)
    expect decisions(apply_in_turn(rivals_by_spelling).stdout) == ["#1=Abdullah Trading", "#2="]
  })
}

test "rules that are refused leave no desk behind" with scenarios {
  with_tool(() => {
    write_file("rules", `{"ignored_words": [""]}`)
    expect run_command(command).exit_code == 2
    main_host().run_function(() => { expect not io.exists("desk") })
  })
}

test "a saved history that doesn't lead to its decisions stops every start" with scenarios {
  with_tool(() => {
    save_mismatch(each(Mismatch.all))
    for _ in 0..2 {
      expect run_command(command, input: apply("c", ["Nur"])) == CommandResult {
        exit_code: 1,
        stderr: "name-awards: the desk's history doesn't lead to its awards\n",
      }
    }
  })
}

test "a saved record that can't be understood isn't skipped" with scenarios {
  with_tool(() => {
    save_round([a_applies, `{"verdict":[{"position":0,"rank":0},"perhaps"]}`], [])
    ran = run_command(command, input: apply("c", ["Nur"]))
    expect ran.exit_code == 1 and ran.stdout == ""
  })
}

const rivals = [("a 3", ["Royal", "Noor"]), ("b 1", ["Nour", "Oasis"]), ("c 2", ["Oasis", "Noor"])]

fn rival_applications() -> Text {
  rivals.map(((id, choices)) => apply(id, choices.map(name => copy name))).join("")
}

test "whatever fails, no award is lost, changed or given twice" with scenarios {
  with_tool(() => {
    first = simulate(() => run_command(command, input: rival_applications()))
    told = first.stdout

    // A newcomer gets in ahead of the repeats, and so takes the name if the desk has lost anything.
    second = run_command(command, input: apply("d", ["Nur"]) + rival_applications())
    expect second.exit_code == 0
    expected: List<Text> = if told.is_empty() and decisions(second.stdout).has("d=Nur") {
      ["a 3=", "b 1=Oasis", "c 2=", "d=Nur"]
    } else {
      ["a 3=Noor", "b 1=Oasis", "c 2=", "d="]
    }

    expect Set.of(decisions(told) + decisions(second.stdout)) == Set.of(expected)
  })
}

// A run that's cut short may have read and saved only the first few.
fn expect_saved_rivals_hear(first: CommandResult) {
  heard = first.stdout + run_command(command).stdout
  questions = rivals.map(((id, _)) => status(id))
  saved = decisions(run_command(command, input: questions.join("")).stdout)
  all: List<Text> = ["a 3=Noor", "b 1=Oasis", "c 2="]
  expect saved == if first.exit_code == 0 { all } else { copy all.first_items(saved.size) }
  expect Set.of(decisions(heard)) == Set.of(saved)
  expect rivals[saved.size..].all(((id, _)) => not heard.contains(json.quote(id)))
}

test "whatever fails, each saved application hears its decision without asking" with scenarios {
  with_tool(() => {
    expect_saved_rivals_hear(simulate(() => run_command(command, input: rival_applications())))
  })
}

test "a kill partway through the input leaves the applications that had been read" with scenarios {
  with_tool(() => {
    faults = "short_reads(stdin, 1), crash(Exec.spawn, 1)"
    first = simulate(replay: faults, () => run_command(command, input: rival_applications()))
    expect_saved_rivals_hear(first)
  })
}

test "whatever fails on a desk that was once closed cleanly, no decision goes untold"
    with scenarios {
  with_tool(() => {
    expect decisions(run_command(command, input: apply("a", ["Noor"])).stdout) == ["a=Noor"]
    first = simulate(() => run_command(command, input: apply("b", ["Nour", "Oasis"])))
    heard = first.stdout + run_command(command).stdout
    is_saved = run_command(command, input: `{"type":"status","id":"b"}`).stdout.contains("awarded")
    expect Set.of(decisions(heard)).keys() == if is_saved { ["b=Oasis"] } else { [] }
    expect is_saved or heard.is_empty()
  })
}

test "a start on a failed and full disk tells nobody what a power cut could undo" with scenarios {
  with_tool(() => {
    expect run_command(command).exit_code == 0

    // The round is long enough to begin a new block of the disk, which a failed sync loses.
    input = apply("a".repeat(5000), ["Noor"])
    working_changes = each(0..16)
    main_host().edit_disk(disk => {
      disk.failing_changes = [working_changes] + List.filled(99, 0)
    })

    first = run_command(command, input: input)
    main_host().edit_disk(disk => {
      disk.failing_changes = []
      disk.free_bytes = 0
    })

    heard = first.stdout + run_command(command).stdout
    power_loss()
    main_host().edit_disk(disk => { disk.free_bytes = 1 << 30 })
    last = run_command(command, input: apply("b", ["Nour"]))
    expect last.exit_code == 0
    expect heard.is_empty() or decisions(last.stdout).has("b=")
  })
}

test "run after run can be cut short, and the awards are still those of arrival order" (seed: u64)
    with scenarios {
  var rng = random.new(seed), model = OneAtATime(), expected = Set<Text>(), heard = ""
  with_tool(() => {
    for run in 0..4 {
      worker = start_command("{command} --reviews {1 + rng.below(4)}")
      for number in 0..=rng.below(2) {
        id = "{run}.{number} {1 + rng.below(5)}"
        choices = Set.of(List.filled_by(2, _ => Name.all[rng.below(Name.all.size)])).keys()
        worker.type_text(apply(id, choices.map(name => copy name.text)))
        expected.add(model.serve(id, choices))

        // Once it has had a notice, an application is never sent again.
        expect becomes_true(1s, () => worker.stdout().contains(json.quote(id)))
      }

      wait(Duration.from_ms(rng.below(6000)))
      if rng.below(2) == 0 { worker.signal(:kill) } else { power_loss() }
      wait(1s)
      heard.add(worker.stdout())
    }

    last = run_command(command)
    expect last.exit_code == 0 and Set.of(decisions(heard + last.stdout)) == expected
  })
}

test "a list ignores the rules, the reviewer and its input" with scenarios {
  with_tool(() => {
    _ = run_command(command, input: apply("a", ["Noor"]) + register("b", "Oasis"))
    options = each("", " --rules nowhere --reviewer nowhere", " --rules rules")
    write_file("rules", "[")
    listing = start_command(list_command + options)
    listing.type_text(release("a"))
    expect listing.wait_for_exit(1s) == 0
    expect listing.stdout() == register("a", "Noor") + register("b", "Oasis")
  })
}

test "only a list does without the rules and the reviewer" with scenarios {
  with_tool(() => {
    (given, missing) = each(("--reviewer review", "--rules"), ("--rules rules", "--reviewer"))
    expect run_command("--desk desk {given}")
      == CommandResult { exit_code: 2, stderr: "name-awards: {missing} is needed (see --help)\n" }
  })
}

test "a list ends with 3 if anyone waits, and leaves owed notices to the next worker"
    with scenarios {
  with_tool(() => {
    save_round(
      [a_applies, a_is_approved, `{"request":{"type":"apply","id":"b","names":["Dune"]}}`],
      [a_wins],
    )
    before = saved_records()
    listed = run_command(list_command)
    expect listed.exit_code == 3 and listed.stdout == register("a", "Noor")
    expect saved_records() == before
    expect decisions(run_command(command).stdout) == ["a=Noor", "b=Dune"]
    expect run_command(list_command)
      == CommandResult { stdout: register("a", "Noor") + register("b", "Dune") }
  })
}

test "with no desk, a list ends with 2 and starts none" with scenarios {
  with_tool(() => {
    no_desk = CommandResult {
      exit_code: 2,
      stderr: "name-awards: there's no desk in that folder\n",
    }

    expect run_command(list_command) == no_desk
    main_host().run_function(() => { expect not io.exists("desk") })

    main_host().run_function(() => io.make_folders("desk"))
    expect run_command(list_command) == no_desk
    main_host().run_function(() => { expect io.list_names("desk").is_empty() })

    for name in ["desk/journal.0", "desk/journal.1"] { write_file(name, "") }
    expect run_command(list_command) == no_desk and read_file("desk/journal.0") == ""

    save_records([])  // A first run may stop before it saves anything.
    expect run_command(list_command) == no_desk and saved_records().is_empty()

    expect run_command(command).exit_code == 0 and run_command(list_command) == CommandResult {}
  })
}

fn expect_no_list() {
  listed = run_command(list_command)
  expect listed.exit_code == 1 and listed.stdout == ""
}

test "a desk that's in use isn't listed" with scenarios {
  with_tool(() => {
    worker = start_command(command)
    worker.type_text(register("a", "Noor"))
    wait(1s)
    expect_no_list()
    worker.close_input()
    expect worker.wait_for_exit(1s) == 0
    expect run_command(list_command) == CommandResult { stdout: register("a", "Noor") }
  })
}

test "a damaged desk isn't listed" with scenarios {
  with_tool(() => {
    match each(0..5) {
      0 => save_mismatch(each(Mismatch.all))
      1 => save_records([setup_record("later")])
      2 => save_records([`{"changes":{"events":[` + b_applies + `],"decisions":[]}}`])
      3 => save_records([`{"rules":{"ignored_words":[""]}}`])
      else => {
        _ = run_command(command, input: register("a", "Noor"))
        contents = read_file("desk/journal.0") else panic("a new desk uses its first file")
        write_file("desk/journal.0", contents.replace("Noor", "Nour"))
      }
    }

    expect_no_list()
  })
}

test "whatever fails, no registration or release is lost or goes untold" with scenarios {
  with_tool(() => {
    before = run_command(command, input: apply("a", ["Noor"]) + register("b", "Pearl"))
    input = apply("early", ["Nur", "Dune"])
      + release("a")
      + register("c", "Oasis")
      + apply("late", ["Nour"])
    first = simulate(() => run_command(command, input: input))
    listed = run_command(list_command)
    heard = before.stdout + first.stdout + run_command(command).stdout

    questions = ["a", "b", "early", "c", "late"].map(status).join("")
    saved = run_command(command, input: questions).stdout
    expect saved.lines().all(line => line.contains("rejected") or heard.contains(line))
    expect first.stdout.lines().all(line => line.contains("waiting") or saved.contains(line))
    expect listed.stdout.contains(register("a", "Noor")) == not saved.contains("released")
    expect listed.stdout.contains(register("b", "Pearl"))
    expect listed.stdout.contains(register("c", "Oasis")) == saved.contains("Oasis")

    expect run_command(command, input: input).exit_code == 0
    expect run_command(list_command) == CommandResult {
      stdout: register("b", "Pearl")
        + register("early", "Dune")
        + register("c", "Oasis")
        + register("late", "Nour"),
    }
  })
}

test "a registration stops a slow review, and a release doesn't bring it back" with scenarios {
  with_tool(() => {
    worker = start_command("{command} --reviews 1")
    worker.type_text(apply("amal 500", ["Noor"]))
    wait(10s)
    worker.type_text(register("L-7", "Nur") + release("L-7") + apply("badr 1", ["Nour"]))
    worker.close_input()
    expect worker.wait_for_exit(10s) == 0
    expect decisions(worker.stdout()) == ["amal 500=", "badr 1=Nour"]
  })
}

const al_and_llc_ignored = `{"same_spellings":[["u","oo","ou"]],"ignored_words":["al","llc"]}`

test "registered names are taken until they're released, run after run, and held ones are listed"
    with scenarios {
  with_tool(() => {
    write_file("rules", al_and_llc_ignored)
    expect_notices(
      [
        `{"type":"apply","id":"echo approved #1","names":["Al Nour","Oasis"]}`,
        `{"type":"register","id":"L-7","name":"Noor LLC"}`,
        `{"type":"register","id":"L-8","name":"Nur"}`,
        `{"type":"register","id":"L-9","name":"Ромашка LLC"}`,
        `{"type":"apply","id":"echo approved #2","names":["Ромашка"]}`,
      ],
      [
        `{"type":"waiting","id":"echo approved #1","name":"Oasis","obstacles":["review"],"passed_over":[{"name":"Al Nour","why":"taken"}]}`,
        `{"type":"registered","id":"L-7","name":"Noor LLC"}`,
        `{"type":"registered","id":"L-8","name":"Nur"}`,
        `{"type":"registered","id":"L-9","name":"Ромашка LLC"}`,
        `{"type":"unsuccessful","id":"echo approved #2","passed_over":[{"name":"Ромашка","why":"taken"}]}`,
        `{"type":"awarded","id":"echo approved #1","name":"Oasis","passed_over":[{"name":"Al Nour","why":"taken"}]}`,
      ],
    )

    expect_notices(
      [
        `{"type":"register","id":"L-10","name":"Al Oasis"}`,
        `{"type":"register","id":"L-7","name":"Noor"}`,
        `{"type":"register","id":"echo approved #2","name":"Ромашка"}`,
        `{"type":"apply","id":"L-8","names":["Nur"]}`,
        `{"type":"register","id":"L-11","name":"Al LLC"}`,
        `{"type":"withdraw","id":"L-7"}`,
        `{"type":"release","id":"echo approved #2"}`,
        `{"type":"release","id":"L-10"}`,
        `{"type":"register","id":"L-7","name":"Noor LLC"}`,
      ],
      [
        `{"type":"rejected","line":1,"id":"L-10","reason":"\"Al Oasis\" clashes with an award"}`,
        `{"type":"rejected","line":2,"id":"L-7","reason":"another application has this id"}`,
        `{"type":"rejected","line":3,"id":"echo approved #2","reason":"another application has this id"}`,
        `{"type":"rejected","line":4,"id":"L-8","reason":"another application has this id"}`,
        `{"type":"rejected","line":5,"id":"L-11","reason":"\"Al LLC\" has no words that count"}`,
        `{"type":"rejected","line":6,"id":"L-7","reason":"the application is closed"}`,
        `{"type":"rejected","line":7,"id":"echo approved #2","reason":"this id holds no name"}`,
        `{"type":"rejected","line":8,"id":"L-10","reason":"no application has this id"}`,
        `{"type":"registered","id":"L-7","name":"Noor LLC"}`,
      ],
    )

    expect run_command(list_command) == CommandResult {
      stdout: lines([
        `{"type":"register","id":"echo approved #1","name":"Oasis"}`,
        `{"type":"register","id":"L-7","name":"Noor LLC"}`,
        `{"type":"register","id":"L-8","name":"Nur"}`,
        `{"type":"register","id":"L-9","name":"Ромашка LLC"}`,
      ]),
    }

    expect_notices(
      [
        `{"type":"release","id":"L-7"}`,
        `{"type":"apply","id":"echo approved #3","names":["Noor","Dune"]}`,
        `{"type":"release","id":"L-8"}`,
        `{"type":"apply","id":"echo approved #4","names":["Nour"]}`,
      ],
      [
        `{"type":"released","id":"L-7","name":"Noor LLC"}`,
        `{"type":"released","id":"L-8","name":"Nur"}`,
        `{"type":"waiting","id":"echo approved #3","name":"Dune","obstacles":["review"],"passed_over":[{"name":"Noor","why":"taken"}]}`,
        `{"type":"waiting","id":"echo approved #4","name":"Nour","obstacles":["review"],"passed_over":[]}`,
        `{"type":"awarded","id":"echo approved #3","name":"Dune","passed_over":[{"name":"Noor","why":"taken"}]}`,
        `{"type":"awarded","id":"echo approved #4","name":"Nour","passed_over":[]}`,
      ],
    )

    expect_notices(
      [
        `{"type":"apply","id":"echo approved #5","names":["Oasis LLC"]}`,
        `{"type":"release","id":"echo approved #1"}`,
        `{"type":"apply","id":"echo approved #6","names":["Al Oasis"]}`,
        `{"type":"apply","id":"echo approved #7","names":["Oasis","Pearl"]}`,
        `{"type":"release","id":"echo approved #7"}`,
      ],
      [
        `{"type":"rejected","line":5,"id":"echo approved #7","reason":"this id holds no name"}`,
        `{"type":"released","id":"echo approved #1","name":"Oasis"}`,
        `{"type":"unsuccessful","id":"echo approved #5","passed_over":[{"name":"Oasis LLC","why":"taken"}]}`,
        `{"type":"waiting","id":"echo approved #6","name":"Al Oasis","obstacles":["review"],"passed_over":[]}`,
        `{"type":"waiting","id":"echo approved #7","name":"Oasis","obstacles":["review","earlier_choice"],"passed_over":[]}`,
        `{"type":"awarded","id":"echo approved #6","name":"Al Oasis","passed_over":[]}`,
        `{"type":"waiting","id":"echo approved #7","name":"Pearl","obstacles":["review"],"passed_over":[{"name":"Oasis","why":"taken"}]}`,
        `{"type":"awarded","id":"echo approved #7","name":"Pearl","passed_over":[{"name":"Oasis","why":"taken"}]}`,
      ],
    )

    expect_notices(
      [
        `{"type":"register","id":"L-7","name":"Noor LLC"}`,
        `{"type":"apply","id":"echo approved #1","names":["Al Nour","Oasis"]}`,
        `{"type":"release","id":"L-8"}`,
        `{"type":"status","id":"echo approved #3"}`,
        `{"type":"status","id":"L-9"}`,
        `{"type":"apply","id":"echo approved #8","names":["Nur","Oasis"]}`,
      ],
      [
        `{"type":"released","id":"echo approved #1","name":"Oasis"}`,
        `{"type":"released","id":"L-7","name":"Noor LLC"}`,
        `{"type":"released","id":"L-8","name":"Nur"}`,
        `{"type":"registered","id":"L-9","name":"Ромашка LLC"}`,
        `{"type":"awarded","id":"echo approved #3","name":"Dune","passed_over":[{"name":"Noor","why":"taken"}]}`,
        `{"type":"unsuccessful","id":"echo approved #8","passed_over":[{"name":"Nur","why":"taken"},{"name":"Oasis","why":"taken"}]}`,
      ],
    )

    expect run_command(list_command) == CommandResult {
      stdout: lines([
        `{"type":"register","id":"L-9","name":"Ромашка LLC"}`,
        `{"type":"register","id":"echo approved #3","name":"Dune"}`,
        `{"type":"register","id":"echo approved #4","name":"Nour"}`,
        `{"type":"register","id":"echo approved #6","name":"Al Oasis"}`,
        `{"type":"register","id":"echo approved #7","name":"Pearl"}`,
      ]),
    }
  })
}

test "added names are fallbacks, in the order that they came" with scenarios {
  with_tool(() => {
    write_file("rules", al_and_llc_ignored)
    expect_notices(
      [
        `{"type":"apply","id":"echo approved #1","names":["Pearl"]}`,
        `{"type":"add_name","id":"echo approved #1","name":"Dune"}`,
        `{"type":"add_name","id":"echo approved #1","name":"Oasis"}`,
        `{"type":"withdraw_name","id":"echo approved #1","name":"Pearl"}`,
        `{"type":"apply","id":"echo approved #2","names":["Falcon"]}`,
        `{"type":"add_name","id":"echo approved #2","name":"Creek"}`,
        `{"type":"apply","id":"echo refused #3","names":["Kite"]}`,
        `{"type":"add_name","id":"echo refused #3","name":"Palm"}`,
      ],
      [
        `{"type":"waiting","id":"echo approved #1","name":"Dune","obstacles":["review"],"passed_over":[{"name":"Pearl","why":"withdrawn"}]}`,
        `{"type":"waiting","id":"echo approved #2","name":"Falcon","obstacles":["review"],"passed_over":[]}`,
        `{"type":"waiting","id":"echo refused #3","name":"Kite","obstacles":["review"],"passed_over":[]}`,
        `{"type":"awarded","id":"echo approved #1","name":"Dune","passed_over":[{"name":"Pearl","why":"withdrawn"}]}`,
        `{"type":"awarded","id":"echo approved #2","name":"Falcon","passed_over":[]}`,
        `{"type":"waiting","id":"echo refused #3","name":"Palm","obstacles":["review"],"passed_over":[{"name":"Kite","why":"refused"}]}`,
        `{"type":"unsuccessful","id":"echo refused #3","passed_over":[{"name":"Kite","why":"refused"},{"name":"Palm","why":"refused"}]}`,
      ],
    )
  })
}

test "an added name holds up a later applicant until it can't be needed" with scenarios {
  with_tool(() => {
    write_file("rules", al_and_llc_ignored)
    expect_notices(
      [
        `{"type":"apply","id":"echo approved #1","names":["Pearl"]}`,
        `{"type":"apply","id":"echo approved #2","names":["Noor","Oasis"]}`,
        `{"type":"add_name","id":"echo approved #1","name":"Nour LLC"}`,
      ],
      [
        `{"type":"waiting","id":"echo approved #1","name":"Pearl","obstacles":["review"],"passed_over":[]}`,
        `{"type":"waiting","id":"echo approved #2","name":"Noor","obstacles":["review","earlier_fallback"],"passed_over":[]}`,
        `{"type":"awarded","id":"echo approved #1","name":"Pearl","passed_over":[]}`,
        `{"type":"waiting","id":"echo approved #2","name":"Noor","obstacles":["review"],"passed_over":[]}`,
        `{"type":"awarded","id":"echo approved #2","name":"Noor","passed_over":[]}`,
      ],
    )
  })
}

test "an added name is awarded ahead of a later applicant" with scenarios {
  with_tool(() => {
    write_file("rules", al_and_llc_ignored)
    expect_notices(
      [
        `{"type":"apply","id":"echo approved #1","names":["Pearl"]}`,
        `{"type":"apply","id":"echo approved #2","names":["Noor","Oasis"]}`,
        `{"type":"add_name","id":"echo approved #1","name":"Nour LLC"}`,
        `{"type":"register","id":"L-7","name":"Pearl LLC"}`,
      ],
      [
        `{"type":"waiting","id":"echo approved #1","name":"Nour LLC","obstacles":["review"],"passed_over":[{"name":"Pearl","why":"taken"}]}`,
        `{"type":"waiting","id":"echo approved #2","name":"Noor","obstacles":["review","earlier_choice"],"passed_over":[]}`,
        `{"type":"registered","id":"L-7","name":"Pearl LLC"}`,
        `{"type":"awarded","id":"echo approved #1","name":"Nour LLC","passed_over":[{"name":"Pearl","why":"taken"}]}`,
        `{"type":"waiting","id":"echo approved #2","name":"Oasis","obstacles":["review"],"passed_over":[{"name":"Noor","why":"taken"}]}`,
        `{"type":"awarded","id":"echo approved #2","name":"Oasis","passed_over":[{"name":"Noor","why":"taken"}]}`,
      ],
    )
  })
}

test "an added name can be taken, and a withdrawn one doesn't come back" with scenarios {
  with_tool(() => {
    write_file("rules", al_and_llc_ignored)
    expect_notices(
      [
        `{"type":"register","id":"L-7","name":"Al Noor"}`,
        `{"type":"apply","id":"echo approved #1","names":["Dune"]}`,
        `{"type":"apply","id":"echo approved #2","names":["Pearl"]}`,
        `{"type":"add_name","id":"echo approved #2","name":"Nour"}`,
        `{"type":"add_name","id":"echo approved #2","name":"Dune LLC"}`,
        `{"type":"add_name","id":"echo approved #2","name":"Oasis"}`,
        `{"type":"withdraw_name","id":"echo approved #2","name":"Pearl"}`,
        `{"type":"add_name","id":"echo approved #2","name":"Pearl"}`,
      ],
      [
        `{"type":"registered","id":"L-7","name":"Al Noor"}`,
        `{"type":"waiting","id":"echo approved #1","name":"Dune","obstacles":["review"],"passed_over":[]}`,
        `{"type":"waiting","id":"echo approved #2","name":"Dune LLC","obstacles":["review","earlier_choice"],"passed_over":[{"name":"Pearl","why":"withdrawn"},{"name":"Nour","why":"taken"}]}`,
        `{"type":"awarded","id":"echo approved #1","name":"Dune","passed_over":[]}`,
        `{"type":"waiting","id":"echo approved #2","name":"Oasis","obstacles":["review"],"passed_over":[{"name":"Pearl","why":"withdrawn"},{"name":"Nour","why":"taken"},{"name":"Dune LLC","why":"taken"}]}`,
        `{"type":"awarded","id":"echo approved #2","name":"Oasis","passed_over":[{"name":"Pearl","why":"withdrawn"},{"name":"Nour","why":"taken"},{"name":"Dune LLC","why":"taken"}]}`,
      ],
    )
  })
}

test "wrong additions are rejected, and repeats are still known after a restart" with scenarios {
  with_tool(() => {
    write_file("rules", al_and_llc_ignored)
    expect_notices(
      [
        `{"type":"register","id":"L-7","name":"Falcon"}`,
        `{"type":"apply","id":"echo approved #1","names":["Pearl"]}`,
        `{"type":"apply","id":"echo approved #2","names":["Dune"]}`,
        `{"type":"withdraw","id":"echo approved #2"}`,
        `{"type":"add_name","id":"nobody","name":"Oasis"}`,
        `{"type":"add_name","id":"L-7","name":"Falcon"}`,
        `{"type":"add_name","id":"echo approved #2","name":"Al LLC"}`,
        `{"type":"add_name","id":"echo approved #1","name":"Al LLC"}`,
        `{"type":"add_name","id":"echo approved #1","name":"Ромашка LLC"}`,
        `{"type":"add_name","id":"echo approved #1","name":"PEARL"}`,
        `{"type":"add_name","id":"echo approved #1","name":"Creek"}`,
        `{"type":"withdraw_name","id":"echo approved #1","name":"Pearl"}`,
      ],
      [
        `{"type":"rejected","line":5,"id":"nobody","reason":"no application has this id"}`,
        `{"type":"rejected","line":6,"id":"L-7","reason":"the application is closed"}`,
        `{"type":"rejected","line":7,"id":"echo approved #2","reason":"the application is closed"}`,
        `{"type":"rejected","line":8,"id":"echo approved #1","reason":"\"Al LLC\" has no words that count"}`,
        `{"type":"rejected","line":9,"id":"echo approved #1","reason":"\"Ромашка LLC\" mixes alphabets"}`,
        `{"type":"registered","id":"L-7","name":"Falcon"}`,
        `{"type":"waiting","id":"echo approved #1","name":"PEARL","obstacles":["review"],"passed_over":[{"name":"Pearl","why":"withdrawn"}]}`,
        `{"type":"withdrawn","id":"echo approved #2"}`,
        `{"type":"awarded","id":"echo approved #1","name":"PEARL","passed_over":[{"name":"Pearl","why":"withdrawn"}]}`,
      ],
    )

    expect_notices(
      [
        `{"type":"apply","id":"echo approved #1","names":["Pearl"]}`,
        `{"type":"add_name","id":"echo approved #1","name":"Creek"}`,
        `{"type":"add_name","id":"echo approved #1","name":"Oasis"}`,
        `{"type":"apply","id":"echo approved #1","names":["Pearl","PEARL","Creek"]}`,
        `{"type":"add_name","id":"echo approved #2","name":"Dune"}`,
      ],
      [
        `{"type":"rejected","line":3,"id":"echo approved #1","reason":"the application is closed"}`,
        `{"type":"rejected","line":4,"id":"echo approved #1","reason":"another application has this id"}`,
        `{"type":"awarded","id":"echo approved #1","name":"PEARL","passed_over":[{"name":"Pearl","why":"withdrawn"}]}`,
        `{"type":"withdrawn","id":"echo approved #2"}`,
      ],
    )
  })
}

test "an added name gets its own review, and the running ones carry on" with scenarios {
  with_tool(() => {
    worker = start_command(command)
    worker.type_text(apply("amal 30", ["Royal Falcon"]) + apply("badr 25", ["Nour", "Oasis"]))
    wait(20s)
    worker.type_text(add_name("amal 30", "Noor"))
    wait(15s)
    expect worker.stdout().contains(`"id":"amal 30","name":"Noor","obstacles":["review"]`)
    expect decisions(worker.stdout()).is_empty()

    wait(20s)
    expect decisions(worker.stdout()) == ["amal 30=Noor", "badr 25=Oasis"]
  })
}

test "a later applicant keeps an award that an earlier one tries to add, after a restart too"
    with scenarios {
  with_tool(() => {
    worker = start_command(command)
    worker.type_text(apply("amal 30", ["Royal"]) + apply("badr 1", ["Noor"]))
    wait(5s)
    worker.type_text(add_name("amal 30", "Nour") + add_name("amal 30", "Oasis"))
    wait(5s)
    rejection = `"id":"amal 30","reason":"\"Nour\" clashes with an award"`
    expect worker.stdout().contains(rejection)

    power_loss()
    ran = run_command(command, input: add_name("amal 30", "Nour"))
    expect ran.stdout.contains(rejection) and decisions(ran.stdout) == ["amal 30=Oasis"]
    expect run_command(list_command)
      == CommandResult { stdout: register("amal 30", "Oasis") + register("badr 1", "Noor") }
  })
}

test "whatever fails, an added name that was answered stays on its list" with scenarios {
  with_tool(() => {
    // Both are left waiting, each for a first choice that never gets a verdict.
    line = apply("a", ["Crash", "Royal"]) + apply("b", ["Crash Two", "Nour", "Oasis"])
    expect run_command(command, input: line).exit_code == 3
    first = simulate(() => run_command(command, input: add_name("a", "Noor")))
    power_loss()

    // A start tells each applicant once, so a second notice of theirs is the answer.
    is_answered = first.stdout.lines().count(notice => notice.contains(`"id":"a"`)) > 1
    withdrawals = lines([
      `{"type":"withdraw_name","id":"a","name":"Crash"}`,
      `{"type":"withdraw_name","id":"b","name":"Crash Two"}`,
    ])
    decided = decisions(run_command(command, input: withdrawals).stdout)
    expect decided == ["a=Noor", "b=Oasis"] or (not is_answered and decided == ["a=", "b=Nour"])
  })
}
