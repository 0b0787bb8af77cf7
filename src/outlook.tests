import ./stories { Step, desk_with, take_step }

fn obstacles_of(state: Desk, position: Size) -> List<Obstacle> {
  Outlook.of(state).waits[position].obstacles
}

fn review_order(state: Desk) -> Text {
  Outlook.of(state).reviews
    .map(id => "{id.position}{state.applications[id.position].choices[id.rank].name}")
    .join(" ")
}

test "each kind of obstacle" {
  var state = desk_with(["a b", "a", "b", "c"])
  expect obstacles_of(state, 0) == [:review]
  expect obstacles_of(state, 1) == [:review, :earlier_choice]
  expect obstacles_of(state, 2) == [:review, :earlier_fallback]

  state.set_status(0, 0, :refused(""))
  state.set_status(2, 0, :approved)
  state.set_status(3, 0, :delayed)
  expect obstacles_of(state, 1) == [:review]
  expect obstacles_of(state, 2) == [:earlier_choice]
  expect obstacles_of(state, 3) == [:review_delayed]
}

test "uncontested first choices are reviewed first, and long shots last" {
  expect review_order(desk_with(["a b c", "a d", "e", "a"])) == "0a 2e 0b 1a 1d 0c 3a"
}

test "a second spelling of a name isn't its applicant's own rival" {
  expect review_order(desk_with(["a a", "b c", "a"])) == "0a 1b 0a 1c 2a"
}

test "a review that can't matter isn't wanted" {
  var state = desk_with(["a b", "a c", "d"])
  state.set_status(0, 0, :approved)
  state.withdraw(2)
  _ = state.settle()
  expect review_order(state) == "1c"
}

// The ranks that an applicant could still receive, worked out from the whole desk each time.
fn receivable(state: Desk, position: Size) -> List<Size> {
  awarded = state.applications.filter_map(other => {
    if other.outcome is :awarded(rank) { other.choices[rank].key } else { none }
  })

  application = state.applications[position]
  var ranks = List<Size>()
  for rank, choice in application.choices {
    if application.outcome != :open or awarded.has(choice.key) { continue }
    if choice.status is :unreviewed | :delayed | :approved { ranks.push(rank) }
  }

  ranks
}

fn expected_obstacles(state: Desk, position: Size, best: Choice) -> List<Obstacle> {
  var places = List<Size>()  // Where the name stands in each earlier applicant's remaining list.
  for earlier in 0..position {
    keys = receivable(state, earlier).map(rank => state.applications[earlier].choices[rank].key)
    if keys.find(best.key) is some(place) { places.push(place) }
  }

  var expected = List<Obstacle>()
  if best.status == :unreviewed { expected.push(:review) }
  if best.status == :delayed { expected.push(:review_delayed) }
  if places.has(0) { expected.push(:earlier_choice) }
  if places.size > 0 and not places.has(0) { expected.push(:earlier_fallback) }
  expected
}

test "everyone who waits has a true obstacle, and a review is under way for someone" (
  steps: List<Step>,
) {
  var state = Desk()
  for step in steps {
    _ = take_step(edit state, step)
    _ = state.settle()
    found = Outlook.of(state)
    expect found.waits.is_empty() == found.reviews.is_empty()
    for position, application in state.applications {
      ranks = receivable(state, position)
      expect found.reviews.filter(id => id.position == position).map(id => id.rank).sorted()
        == ranks.filter(rank => application.choices[rank].status != :approved)
      expect found.waits.has(position) == (application.outcome == :open)
      wait = found.waits.get(position) else continue
      expect wait.rank == ranks[0] and not wait.obstacles.is_empty()
      expect wait.obstacles == expected_obstacles(state, position, application.choices[wait.rank])
    }
  }
}

// How many things must fall through before a review is needed, as NOTES.md counts them.
fn doubts(state: Desk, id: ChoiceId) -> Int {
  key = state.applications[id.position].choices[id.rank].key
  var count = receivable(state, id.position).count(rank => rank < id.rank)
  for earlier in 0..id.position {
    choices = state.applications[earlier].choices
    if receivable(state, earlier).any(rank => choices[rank].key == key) { count += 1 }
  }

  count
}

test "reviews go by how much must fall through first, and then by arrival" (steps: List<Step>) {
  var state = desk_with(["a b a", "b c", "c a d"])
  for step in steps {
    _ = take_step(edit state, step)
    _ = state.settle()
    order = Outlook.of(state).reviews.map(id => (doubts(state, id), id.position, id.rank))
    expect order.is_sorted()
  }
}
