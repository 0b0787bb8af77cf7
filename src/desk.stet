// Who gets which name. Reviews end in any order, and the desk decides each application as soon as
// nothing that may still happen could change what it would get in arrival order.
//
// An application's position is its place in arrival order, and a choice's rank is its place in the
// applicant's list. Both count from 0. Two choices clash if they have the same key.

pub data Choice { name: Text, key: Text, status: Status = :unreviewed }

// A delayed choice is one whose review has failed to give a verdict, and is being tried again.
pub type Status = unreviewed | delayed | approved | refused(reason: Text) | withdrawn

pub type Outcome = open | awarded(rank: Size) | unsuccessful | withdrawn

pub data Application { id: Text, choices: List<Choice>, outcome: Outcome = :open }

pub type Desk {
  pub readonly applications: List<Application> = [],
  // For each key that has been awarded, the position of the application that has it.
  holders: Map<Text, Size> = Map(),
}

pub fn Desk.new() -> Desk { Desk {} }

pub fn Choice.needs_review(self) -> Bool { @status is :unreviewed | :delayed }

pub fn Choice.is_ruled_out(self) -> Bool { @status is :refused(_) | :withdrawn }

// Whether an open application could still receive this choice of its own. It doesn't matter how
// well its higher choices are doing, since the applicant may withdraw them.
pub fn Desk.is_live(self, choice: Choice) -> Bool {
  not choice.is_ruled_out() and not @holders.has(choice.key)
}

// Puts an application at the back of the line.
pub fn Desk.add(edit self, id: Str, take choices: List<Choice>) {
  @applications.push(Application { id, choices })
}

pub fn Desk.set_status(edit self, position: Size, rank: Size, take status: Status) {
  require position < @applications.size and @applications[position].outcome is :open
  require rank < @applications[position].choices.size
  require not @applications[position].choices[rank].is_ruled_out()

  @applications[position].choices[rank].status = status
}

pub fn Desk.withdraw(edit self, position: Size) {
  require position < @applications.size and @applications[position].outcome is :open

  @applications[position].outcome = :withdrawn
}

// Decides every application that needn't wait, and returns their positions. One pass is enough,
// because an award never takes anything from an earlier applicant.
pub fn Desk.settle(edit self) -> List<Size> {
  var decided = List<Size>()
  var wanted = Set<Text>()  // The keys that the applications passed so far are still in line for.
  for position in 0..@applications.size {
    if @applications[position].outcome is not :open { continue }
    outcome = @decide(@applications[position].choices, wanted)
    if outcome is :open {
      add_wanted(edit wanted, @applications[position].choices)
    } else {
      @close(position, outcome)
      decided.push(position)
    }
  }

  decided
}

fn Desk.decide(self, choices: [Choice], wanted: Set<Text>) -> Outcome {
  rank = choices.find_where(choice => @is_live(choice)) else return :unsuccessful
  best = choices[rank]
  if best.status is :approved and not wanted.has(best.key) { :awarded(rank) } else { :open }
}

fn add_wanted(edit wanted: Set<Text>, choices: [Choice]) {
  for choice in choices {
    if not choice.is_ruled_out() { wanted.add(choice.key) }
  }
}

fn Desk.close(edit self, position: Size, outcome: Outcome) {
  if outcome is :awarded(rank) {
    @holders[@applications[position].choices[rank].key] = position
  }

  @applications[position].outcome = outcome
}
