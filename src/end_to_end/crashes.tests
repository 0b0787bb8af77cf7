// Nothing is lost or given twice, whenever the worker is killed or the power or the disk fails.
import json
import random
import server/scenarios {
  CommandResult, becomes_true, main_host, power_loss, run_command, start_command, wait,
}
import ../requests { add_name, apply, register, release, status }
import ./one_at_a_time { Name, OneAtATime }
import ./tool { command, decisions, lines, list_command, with_tool }

const rivals = [("a 3", ["Royal", "Noor"]), ("b 1", ["Nour", "Oasis"]), ("c 2", ["Oasis", "Noor"])]

fn rival_applications() -> Text {
  rivals.map(((id, choices)) => apply(id, choices.map(name => copy name))).join("")
}

test "whatever fails, no award is lost, changed or given twice" with scenarios {
  with_tool(() => {
    first = simulate(() => run_command(command, input: rival_applications()))
    told = first.stdout

    // A newcomer gets in ahead of the repeats, and so takes the name if the desk has lost anything.
    second = run_command(command, input: apply("d", ["Nur"]) + rival_applications())
    expect second.exit_code == 0
    expected: List<Text> = if told.is_empty() and decisions(second.stdout).has("d=Nur") {
      ["a 3=", "b 1=Oasis", "c 2=", "d=Nur"]
    } else {
      ["a 3=Noor", "b 1=Oasis", "c 2=", "d="]
    }

    expect Set.of(decisions(told) + decisions(second.stdout)) == Set.of(expected)
  })
}

// A run that's cut short may have read and saved only the first few.
fn expect_saved_rivals_hear(first: CommandResult) {
  heard = first.stdout + run_command(command).stdout
  questions = rivals.map(((id, _)) => status(id))
  saved = decisions(run_command(command, input: questions.join("")).stdout)
  all: List<Text> = ["a 3=Noor", "b 1=Oasis", "c 2="]
  expect saved == if first.exit_code == 0 { all } else { copy all.first_items(saved.size) }
  expect Set.of(decisions(heard)) == Set.of(saved)
  expect rivals[saved.size..].all(((id, _)) => not heard.contains(json.quote(id)))
}

test "whatever fails, each saved application hears its decision without asking" with scenarios {
  with_tool(() => {
    expect_saved_rivals_hear(simulate(() => run_command(command, input: rival_applications())))
  })
}

test "a kill partway through the input leaves the applications that had been read" with scenarios {
  with_tool(() => {
    faults = "short_reads(stdin, 1), crash(Exec.spawn, 1)"
    first = simulate(replay: faults, () => run_command(command, input: rival_applications()))
    expect_saved_rivals_hear(first)
  })
}

test "whatever fails on a desk that was once closed cleanly, no decision goes untold"
    with scenarios {
  with_tool(() => {
    expect decisions(run_command(command, input: apply("a", ["Noor"])).stdout) == ["a=Noor"]
    first = simulate(() => run_command(command, input: apply("b", ["Nour", "Oasis"])))
    heard = first.stdout + run_command(command).stdout
    is_saved = run_command(command, input: `{"type":"status","id":"b"}`).stdout.contains("awarded")
    expect Set.of(decisions(heard)).keys() == if is_saved { ["b=Oasis"] } else { [] }
    expect is_saved or heard.is_empty()
  })
}

test "a start on a failed and full disk tells nobody what a power cut could undo" with scenarios {
  with_tool(() => {
    expect run_command(command).exit_code == 0

    // The round is long enough to begin a new block of the disk, which a failed sync loses.
    input = apply("a".repeat(5000), ["Noor"])
    working_changes = each(0..16)
    main_host().edit_disk(disk => {
      disk.failing_changes = [working_changes] + List.filled(99, 0)
    })

    first = run_command(command, input: input)
    main_host().edit_disk(disk => {
      disk.failing_changes = []
      disk.free_bytes = 0
    })

    heard = first.stdout + run_command(command).stdout
    power_loss()
    main_host().edit_disk(disk => { disk.free_bytes = 1 << 30 })
    last = run_command(command, input: apply("b", ["Nour"]))
    expect last.exit_code == 0
    expect heard.is_empty() or decisions(last.stdout).has("b=")
  })
}

test "run after run can be cut short, and the awards are still those of arrival order" (seed: u64)
    with scenarios {
  var rng = random.new(seed), model = OneAtATime(), expected = Set<Text>(), heard = ""
  with_tool(() => {
    for run in 0..4 {
      worker = start_command("{command} --reviews {1 + rng.below(4)}")
      for number in 0..=rng.below(2) {
        id = "{run}.{number} {1 + rng.below(5)}"
        choices = Set.of(List.filled_by(2, _ => Name.all[rng.below(Name.all.size)])).keys()
        worker.type_text(apply(id, choices.map(name => copy name.text)))
        expected.add(model.serve(id, choices))

        // Once it has had a notice, an application is never sent again.
        expect becomes_true(1s, () => worker.stdout().contains(json.quote(id)))
      }

      wait(Duration.from_ms(rng.below(6000)))
      if rng.below(2) == 0 { worker.signal(:kill) } else { power_loss() }
      wait(1s)
      heard.add(worker.stdout())
    }

    last = run_command(command)
    expect last.exit_code == 0 and Set.of(decisions(heard + last.stdout)) == expected
  })
}

test "whatever fails, no registration or release is lost or goes untold" with scenarios {
  with_tool(() => {
    before = run_command(command, input: apply("a", ["Noor"]) + register("b", "Pearl"))
    input = apply("early", ["Nur", "Dune"])
      + release("a")
      + register("c", "Oasis")
      + apply("late", ["Nour"])
    first = simulate(() => run_command(command, input: input))
    listed = run_command(list_command)
    heard = before.stdout + first.stdout + run_command(command).stdout

    questions = ["a", "b", "early", "c", "late"].map(status).join("")
    saved = run_command(command, input: questions).stdout
    expect saved.lines().all(line => line.contains("rejected") or heard.contains(line))
    expect first.stdout.lines().all(line => line.contains("waiting") or saved.contains(line))
    expect listed.stdout.contains(register("a", "Noor")) == not saved.contains("released")
    expect listed.stdout.contains(register("b", "Pearl"))
    expect listed.stdout.contains(register("c", "Oasis")) == saved.contains("Oasis")

    expect run_command(command, input: input).exit_code == 0
    expect run_command(list_command) == CommandResult {
      stdout: register("b", "Pearl")
        + register("early", "Dune")
        + register("c", "Oasis")
        + register("late", "Nour"),
    }
  })
}

test "whatever fails, an added name that was answered stays on its list" with scenarios {
  with_tool(() => {
    // Both are left waiting, each for a first choice that never gets a verdict.
    line = apply("a", ["Crash", "Royal"]) + apply("b", ["Crash Two", "Nour", "Oasis"])
    expect run_command(command, input: line).exit_code == 3
    first = simulate(() => run_command(command, input: add_name("a", "Noor")))
    power_loss()

    // A start tells each applicant once, so a second notice of theirs is the answer.
    is_answered = first.stdout.lines().count(notice => notice.contains(`"id":"a"`)) > 1
    withdrawals = lines([
      `{"type":"withdraw_name","id":"a","name":"Crash"}`,
      `{"type":"withdraw_name","id":"b","name":"Crash Two"}`,
    ])
    decided = decisions(run_command(command, input: withdrawals).stdout)
    expect decided == ["a=Noor", "b=Oasis"] or (not is_answered and decided == ["a=", "b=Nour"])
  })
}
