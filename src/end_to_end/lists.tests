// What `--list` prints, and when it refuses to.
import io
import server/scenarios {
  CommandResult, main_host, read_file, run_command, start_command, wait, write_file,
}
import ../requests { apply, register, release }
import ./saved_desks {
  Mismatch, a_applies, a_is_approved, a_wins, b_applies, save_mismatch, save_records, save_round,
  saved_records, setup_record,
}
import ./tool { command, decisions, list_command, with_tool }

test "a list ignores the rules, the reviewer and its input" with scenarios {
  with_tool(() => {
    _ = run_command(command, input: apply("a", ["Noor"]) + register("b", "Oasis"))
    options = each("", " --rules nowhere --reviewer nowhere", " --rules rules")
    write_file("rules", "[")
    listing = start_command(list_command + options)
    listing.type_text(release("a"))
    expect listing.wait_for_exit(1s) == 0
    expect listing.stdout() == register("a", "Noor") + register("b", "Oasis")
  })
}

test "a list ends with 3 if anyone waits, and leaves owed notices to the next worker"
    with scenarios {
  with_tool(() => {
    save_round(
      [a_applies, a_is_approved, `{"request":{"type":"apply","id":"b","names":["Dune"]}}`],
      [a_wins],
    )
    before = saved_records()
    listed = run_command(list_command)
    expect listed.exit_code == 3 and listed.stdout == register("a", "Noor")
    expect saved_records() == before
    expect decisions(run_command(command).stdout) == ["a=Noor", "b=Dune"]
    expect run_command(list_command)
      == CommandResult { stdout: register("a", "Noor") + register("b", "Dune") }
  })
}

test "with no desk, a list ends with 2 and starts none" with scenarios {
  with_tool(() => {
    no_desk = CommandResult {
      exit_code: 2,
      stderr: "name-awards: there's no desk in that folder\n",
    }

    expect run_command(list_command) == no_desk
    main_host().run_function(() => { expect not io.exists("desk") })

    main_host().run_function(() => io.make_folders("desk"))
    expect run_command(list_command) == no_desk
    main_host().run_function(() => { expect io.list_names("desk").is_empty() })

    for name in ["desk/journal.0", "desk/journal.1"] { write_file(name, "") }
    expect run_command(list_command) == no_desk and read_file("desk/journal.0") == ""

    save_records([])  // A first run may stop before it saves anything.
    expect run_command(list_command) == no_desk and saved_records().is_empty()

    expect run_command(command).exit_code == 0 and run_command(list_command) == CommandResult {}
  })
}

fn expect_no_list() {
  listed = run_command(list_command)
  expect listed.exit_code == 1 and listed.stdout == ""
}

test "a desk that's in use isn't listed" with scenarios {
  with_tool(() => {
    worker = start_command(command)
    worker.type_text(register("a", "Noor"))
    wait(1s)
    expect_no_list()
    worker.close_input()
    expect worker.wait_for_exit(1s) == 0
    expect run_command(list_command) == CommandResult { stdout: register("a", "Noor") }
  })
}

test "a damaged desk isn't listed" with scenarios {
  with_tool(() => {
    match each(0..5) {
      0 => save_mismatch(each(Mismatch.all))
      1 => save_records([setup_record("later")])
      2 => save_records([`{"changes":{"events":[` + b_applies + `],"decisions":[]}}`])
      3 => save_records([`{"rules":{"ignored_words":[""]}}`])
      else => {
        _ = run_command(command, input: register("a", "Noor"))
        contents = read_file("desk/journal.0") else panic("a new desk uses its first file")
        write_file("desk/journal.0", contents.replace("Noor", "Nour"))
      }
    }

    expect_no_list()
  })
}
