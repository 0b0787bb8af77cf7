// Who gets which name, and when, while reviews run side by side.
import random
import server/scenarios { run_command, start_command, wait }
import ../requests { apply }
import ./one_at_a_time { Name, OneAtATime }
import ./tool { command, decisions, with_tool }

test "a quick applicant waits for a slow rival, and holds nobody else up" with scenarios {
  with_tool(() => {
    worker = start_command(command)
    worker.type_text(apply("amal 30", ["Royal Falcon", "Noor"]))
    worker.type_text(apply("badr 1", ["Nour LLC", "Oasis"]) + apply("dana 1", ["Pearl"]))
    wait(20s)
    expect decisions(worker.stdout()) == ["dana 1=Pearl"]
    expect worker.stdout()
      .contains(`"id":"badr 1","name":"Nour LLC","obstacles":["earlier_fallback"]`)

    wait(15s)  // Both of Amal's reviews ran at once.
    expect decisions(worker.stdout()) == ["dana 1=Pearl", "amal 30=Noor", "badr 1=Oasis"]
    worker.close_input()
    expect worker.wait_for_exit(1s) == 0
  })
}

test "a withdrawal frees a name at once, and its review isn't waited for" with scenarios {
  with_tool(() => {
    worker = start_command(command)
    worker.type_text(apply("amal 500", ["Noor"]) + apply("badr 1", ["Nour"]))
    wait(10s)
    worker.type_text(`{"type":"withdraw",`)
    wait(1s)
    worker.type_text(`"id":"amal 500"}`)
    worker.close_input()
    expect worker.wait_for_exit(5s) == 0
    expect decisions(worker.stdout()) == ["badr 1=Nour"]
  })
}

test "one applicant's approval isn't another's, whichever review ends first" with scenarios {
  with_tool(() => {
    (first, second) = each(("amal 1", "haddad 9"), ("amal 9", "haddad 1"))
    ran = run_command(command, input: apply(first, ["Haddad"]) + apply(second, ["Haddad"]))
    expect decisions(ran.stdout) == ["{first}=", "{second}=Haddad"]
  })
}

test "the awards are those of serving one applicant at a time" (lists: List<List<Name>>, seed: u64)
    with scenarios {
  var rng = random.new(seed), input = "", model = OneAtATime(), expected = List<Text>()
  for position, list in lists.first_items(6) {
    choices = Set.of(list).keys()
    if choices.is_empty() { continue }
    id = "{position} {rng.below(20)}"
    input.add(apply(id, choices.map(name => copy name.text)))
    expected.push(model.serve(id, choices))
  }

  at_once = 1 + rng.below(4)
  with_tool(() => {
    ran = run_command("{command} --reviews {at_once}", input: input)
    expect ran.exit_code == 0 and decisions(ran.stdout).sorted() == expected
  })
}

test "everyone in a large round gets a notice" with scenarios {
  with_tool(() => {
    worker = start_command(command)
    worker.type_text(List.filled_by(300, number => apply("{number} 500", ["Noor"])).join(""))
    wait(10s)
    expect worker.stdout().lines().size == 300
  })
}
