import exec { FakeChildren, FakeExec, FakeStreams, Script, Scripts }
import sim
import system { FakeDisk, FakeLog, FsError }
import unix { Children, FakeMachine, FakeProcess, SystemError }
import ./stories { desk_with }

with Exec, Scripts = FakeExec.new(), Net = FakeStreams.new(), Log = FakeLog.new()
with FileInfo = FakeDisk.new()
with Children = FakeChildren.new(), Process = FakeProcess.new(), Machine = FakeMachine.new()

fn answers(text: Str, after: Duration = 10s) -> Script {
  Script { steps: [:read_to_end, :sleep(after), :stdout(text)] }
}

fn first_choice(position: Size) -> ChoiceId { ChoiceId { position, rank: 0 } }

fn wanting(count: Size, at_once: Size) -> Reviews {
  sim.set_max_delay(0ms)
  var reviews = Reviews(Options { program: "review", at_once, time_limit: 1m })
  reviews.want(List.filled_by(count, first_choice))
  reviews
}

fn Reviews.next_verdicts(edit self) -> List<Verdict> {
  loop {
    @fill_slots(desk_with(["a", "b", "c"]))
    @enforce_time_limit()
    @wait()
    verdicts = @collect()
    if not verdicts.is_empty() { return verdicts.map(((_, verdict)) => verdict) }
  }
}

expect read_verdict("approved\n") == :approved
expect read_verdict("refused\r\n") == :refused("")
expect read_verdict("refused: see: rule 4\n") == :refused("see: rule 4")
expect read_verdict(each("", "not approved", "approved: if", "approved\nrefused")) is none

test "the reviewer is given the name and the id, and only so many run at once" {
  Exec.register("review", answers("approved"))
  var reviews = wanting(3, at_once: 2)
  expect reviews.next_verdicts().has(:approved)
  expect Exec.calls.size == 2
  expect Exec.stdin_of(0) == "a\n0\n" and Exec.stdin_of(1) == "b\n1\n"
}

test "a reviewer that fails, rambles or hangs gives no verdict, and is asked again" {
  Exec.register("review", answers("refused"))
  Exec.register_once(
    "review",
    each(
      Script { ..answers("approved"), code: 1 },
      answers("perhaps"),
      answers("approved" + " ".repeat(max_answer_bytes)),
      Script { ..answers("approved", after: 24h), ignores_signals: true },
    ),
  )
  var reviews = wanting(1, at_once: 1)
  expect reviews.next_verdicts() == [:no_answer]
  expect reviews.next_verdicts() == [:refused("")]
}

test "a reviewer that's still running at its time limit is asked to stop, whatever it has printed" {
  Exec.register("review", Script { steps: [:read_to_end, :stdout("approved"), :sleep(24h)] })
  var reviews = wanting(1, at_once: 1)
  began = Clock.monotonic()
  expect reviews.next_verdicts() == [:no_answer] and (Clock.monotonic() - began).seconds() == 60
  expect Exec.signals.first() == :term
  expect Log.lines == [`"0": the reviewer took too long, so it will be asked again`]
}

test "a reviewer that the system can't tell about is still stopped at its time limit" {
  Exec.register("review", Script { steps: [:read_to_end, :stdout("approved"), :sleep(24h)] })
  Machine.process.answer_next(:failed(each(:missing, :too_many)))
  if each(false, true) { Exec.signal.answer_next(:failed(:denied)) }
  var reviews = wanting(1, at_once: 1)
  began = Clock.monotonic()
  expect reviews.next_verdicts() == [:no_answer] and (Clock.monotonic() - began).seconds() == 60
}

test "an answer may come in pieces, and what goes to standard error is no part of it" {
  Exec.register("review", Script {
    steps: [:read_to_end, :stdout("refused: not "), :stderr("hm"), :sleep(1s), :stdout("approved")],
  })

  var reviews = wanting(1, at_once: 1)
  expect reviews.next_verdicts() == [:refused("not approved")]
}

test "an answer may be 64 KB long, and no more" {
  (size, verdict) = each((65_536, Verdict.approved), (65_537, Verdict.no_answer))
  Exec.register("review", answers("approved".pad_end(size)))
  var reviews = wanting(1, at_once: 1)
  expect reviews.next_verdicts() == [verdict]
}

test "a reviewer that prints too much is logged as such, whether or not it exits by itself" {
  Exec.register("review", Script {
    steps: [:read_to_end, :stdout("approved".pad_end(65_537)), :sleep(each(0s, 24h))],
  })

  var reviews = wanting(1, at_once: 1)
  expect reviews.next_verdicts() == [:no_answer]
  expect Log.lines == [`"0": the reviewer printed too much, so it will be asked again`]
}

test "a start that fails for a passing reason is tried again" {
  Exec.register("review", answers("approved"))
  Exec.spawn.answer_next(:failed(each(:busy, :full, :too_many, :other)))
  var reviews = wanting(1, at_once: 1)
  expect reviews.next_verdicts() == [:no_answer]
  expect reviews.next_verdicts() == [:approved]
}

// Makes the next start fail for one of the things that a system can run out of.
fn run_out_of_room() {
  cause: FsError = each(:too_many, :busy, :full, :other)
  Exec.spawn.answer_next(:failed(cause))
  if cause is :other { FileInfo.take_cause.answer_next(SystemError { number: 12 }) }  // ENOMEM
}

// The first review is running this script, and the second has found no room.
fn crowded_by(first: Script) -> Reviews {
  Exec.register("review", answers("approved"))
  Exec.register_once("review", first)
  var reviews = wanting(1, at_once: 3)
  reviews.fill_slots(desk_with(["a"]))
  reviews.want([first_choice(0), first_choice(1)])
  run_out_of_room()
  reviews.fill_slots(desk_with(["a", "b"]))
  reviews
}

test "a review with no room to start waits until another ends, with a verdict or without" {
  (first, verdict) = each(
    (answers("refused", after: 40s), Verdict.refused("")),
    (answers("perhaps", after: 40s), Verdict.no_answer),
    (answers("refused", after: 24h), Verdict.no_answer),
  )
  var reviews = crowded_by(first)
  expect reviews.next_verdicts() == [verdict] and Exec.spawn.calls.size == 2
  reviews.want([first_choice(1)])
  expect reviews.next_verdicts() == [:approved]
}

test "a review that no longer matters gives up its room" {
  var reviews = crowded_by(answers("refused", after: 50s))
  began = Clock.monotonic()
  reviews.want([first_choice(1)])
  expect reviews.next_verdicts() == [:approved] and Clock.monotonic() - began < 15s
}

test "a retry that has no room isn't another failure, and doesn't keep the worker busy" {
  Exec.register("review", answers("approved"))
  Exec.register_once("review", answers("refused", after: 40s))
  Exec.register_once("review", answers("perhaps"))
  var reviews = wanting(2, at_once: 2)
  expect reviews.next_verdicts() == [:no_answer]
  run_out_of_room()
  expect reviews.next_verdicts() == [:refused("")] and Exec.spawn.calls.size == 3
  reviews.want([first_choice(1)])
  expect reviews.next_verdicts() == [:approved] and Log.lines.size == 1
}

test "with none running, each review that has no room to start is a failure" {
  for _ in 0..3 { Exec.spawn.answer_next(:failed(:too_many)) }
  var reviews = wanting(3, at_once: 3)
  expect reviews.next_verdicts() == [:no_answer, :no_answer, :no_answer]
}

test "a start that fails for another reason is a failure, even while others run" {
  Exec.register("review", answers("approved"))
  var reviews = wanting(1, at_once: 2)
  reviews.fill_slots(desk_with(["a"]))
  reviews.want([first_choice(0), first_choice(1)])
  Exec.spawn.answer_next(:failed(:other))
  expect reviews.next_verdicts() == [:no_answer]
}

test "the delay before a retry doubles from 1 s up to 5 minutes" {
  Exec.register("review", Script { ..answers("", after: 0s), code: 1 })
  var reviews = wanting(1, at_once: 1)
  for seconds in [0, 1, 2, 4, 8, 16, 32, 64, 128, 256, 300, 300] {
    began = Clock.monotonic()
    expect reviews.next_verdicts() == [:no_answer]
    expect (Clock.monotonic() - began).seconds() == seconds
  }
}

test "retries slow down, and a stuck review goes behind the others" {
  Exec.register("review", Script { ..answers("", after: 0s), code: 1 })
  var reviews = wanting(1, at_once: 1)
  began = Clock.monotonic()
  for _ in 0..5 {
    expect not reviews.are_done_or_stuck()
    expect reviews.next_verdicts() == [:no_answer]
  }

  expect Log.lines[0] == `"0": the reviewer exited with 1, so it will be asked again`
  expect 15s <= Clock.monotonic() - began < 16s and reviews.are_done_or_stuck()
  _ = tasks.sleep(1h)
  reviews.want([first_choice(0), first_choice(1)])
  expect not reviews.are_done_or_stuck()
  _ = reviews.next_verdicts()
  expect Exec.stdin_of(5) == "b\n1\n"
}

test "a review that no longer matters gives up its slot" {
  Exec.register("review", answers("approved"))
  Exec.register_once("review", answers("refused", after: 50s))
  var reviews = wanting(1, at_once: 1)
  began = Clock.monotonic()
  reviews.fill_slots(desk_with(["a"]))
  reviews.want([first_choice(1)])
  expect reviews.next_verdicts() == [:approved] and Clock.monotonic() - began < 15s
}

test "a reviewer that can't be run is a failure" {
  if each(false, true) { Exec.register("review", Script { runnable: false }) }
  var reviews = wanting(1, at_once: 1)
  expect reviews.next_verdicts() fails CannotRun { .. }
}
