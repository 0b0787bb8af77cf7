import random
import ./stories { Step, desk_with, take_step }

fn Desk.outcomes(self) -> List<Outcome> { @applications.map(application => application.outcome) }

test "a quick review doesn't jump the line" {
  var state = desk_with(["a", "a b"])
  state.set_status(1, 0, :approved)
  state.set_status(1, 1, :approved)
  expect state.settle().is_empty()

  state.set_status(0, 0, :approved)
  expect state.settle() == [0, 1]
  expect state.outcomes() == [:awarded(0), :awarded(1)]
}

test "an applicant with no rival doesn't wait for earlier ones" {
  var state = desk_with(["a", "b"])
  state.set_status(1, 0, :approved)
  expect state.settle() == [1]
}

test "an approved fallback waits for the review of a higher choice" {
  var state = desk_with(["a b"])
  state.set_status(0, 1, :approved)
  expect state.settle().is_empty()

  state.set_status(0, 0, each(Status.refused("no"), Status.withdrawn))
  _ = state.settle()
  expect state.outcomes() == [:awarded(1)]
}

test "an earlier applicant's fallback holds a name until it can't be needed" {
  var state = desk_with(["a b", "b"])
  state.set_status(1, 0, :approved)
  expect state.settle().is_empty()

  match each(0..4) {
    0 => state.set_status(0, 0, :approved)
    1 => state.set_status(0, 1, :refused("no"))
    2 => state.set_status(0, 1, :withdrawn)
    else => state.withdraw(0)
  }

  expect state.settle().has(1) and state.applications[1].outcome == :awarded(0)
}

test "one verdict can push a whole chain onto its fallbacks" {
  var state = desk_with(["a", "a b", "b c", "c"])
  state.set_status(1, 1, :approved)
  state.set_status(2, 1, :approved)
  expect state.settle().is_empty()

  state.set_status(0, 0, :approved)
  _ = state.settle()
  expect state.outcomes() == [:awarded(0), :awarded(1), :awarded(1), :unsuccessful]
}

test "an added choice keeps its applicant's place, and holds up a later approval" {
  var state = desk_with(["a", "b"])
  state.set_status(1, 0, :approved)
  state.add_choice(0, Choice { name: "b", key: "b" })
  expect state.settle().is_empty()

  state.set_status(0, 0, :refused(""))
  state.set_status(0, 1, :approved)
  _ = state.settle()
  expect state.outcomes() == [:awarded(1), :unsuccessful]
}

test "a later award overtakes an applicant, even once it's released, and an earlier one doesn't" {
  var state = desk_with(["a", "b", "c"])
  state.set_status(1, 0, :approved)
  expect not state.is_overtaken(0, "b")

  _ = state.settle()
  if each(false, true) { state.release(1) }
  expect state.is_overtaken(0, "b") and not state.is_overtaken(2, "b")
}

test "a settled desk's queue has just the open applications" (steps: List<Step>) {
  var state = Desk()
  for step in steps {
    _ = take_step(edit state, step)
    _ = state.settle()
    positions = List.filled_by(state.applications.size, at => Size(at))
    expect state.queue == positions.filter(at => state.applications[at].outcome == :open)
  }
}

// A clerk who serves one applicant at a time, once every verdict is known.
fn one_at_a_time(applications: [Application]) -> List<Outcome> {
  var taken = List<Text>(), outcomes = List<Outcome>()
  for application in applications {
    best = application.choices.find_where(c => c.status == :approved and not taken.has(c.key))
    if application.outcome == :withdrawn {
      outcomes.push(:withdrawn)
    } else if best is some(rank) {
      taken.push(application.choices[rank].key)
      outcomes.push(:awarded(rank))
    } else {
      outcomes.push(:unsuccessful)
    }
  }

  outcomes
}

test "early decisions are those of a clerk who waits for every verdict" (
  steps: List<Step>,
  seed: u64,
) {
  var state = Desk(), rng = random.new(seed)
  for step in steps {
    _ = take_step(edit state, step)
    _ = state.settle()
  }

  // Every review ends, even one that the desk didn't wait for.
  var reviewed = copy state.applications
  for position, edit application in reviewed {
    for rank, edit choice in application.choices {
      if not choice.needs_review() { continue }
      choice.status = if rng.below(3) == 0 { :refused("") } else { :approved }
      if application.outcome == :open { state.set_status(position, rank, choice.status) }
    }
  }

  _ = state.settle()
  expect state.outcomes() == one_at_a_time(reviewed)
}

test "settling once at the end decides the same as settling after every step" (steps: List<Step>) {
  var eager = Desk(), lazy = Desk()
  for step in steps {
    if take_step(edit eager, step) { expect take_step(edit lazy, step) }
    _ = eager.settle()
  }

  _ = lazy.settle()
  expect lazy.applications == eager.applications
}
