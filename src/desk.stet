// Who gets which name. Reviews end in any order, and the desk decides each application as soon as
// nothing that may still happen could change what it would get in arrival order.
//
// An application's position is its place in arrival order, and a choice's rank is its place in the
// applicant's list. Both count from 0. Two choices clash if they have the same key.
//
// A registration has a place in line too, as an application that's closed from the start and whose
// only choice is the registered name.

pub data Choice { name: Text, key: Text, status: Status = :unreviewed }

// A delayed choice is one whose review has failed to give a verdict, and is being tried again.
pub type Status = unreviewed | delayed | approved | refused(reason: Text) | withdrawn

pub type Outcome = open | awarded(rank: Size) | unsuccessful | withdrawn | registered

pub data Application {
  id: Text,
  choices: List<Choice>,
  added: Size = 0,  // How many of the choices, at the end, were added after it arrived.
  outcome: Outcome = :open,
  // Once its name is released, the position of the first application to arrive after that.
  released_at: Size? = none,
}

// Who holds a key, and who has given it back.
data Tenure {
  award: Size? = none,        // The position of the award that's still held.
  registrations: Int = 0,     // How many are still held.
  released: List<Size> = [],  // The positions of those who have given it back.
  free_from: Size = 0,        // The `released_at` of the latest release.
}

pub type Desk {
  pub readonly applications: List<Application> = [],
  // The positions of the open applications, so that a round's work doesn't grow with the closed
  // ones. One that's withdrawn stays here until the desk is next settled.
  pub readonly queue: List<Size> = [],
  // By key. It's one map, since each round looks up every choice of everyone who waits.
  tenures: Map<Text, Tenure> = Map(),
}
  // An award clashes with another name only if the earlier of them was released before the later
  // arrived. So one that's still held clashes with no other held name, and a released name never
  // goes to someone who applied before the release.
  claim every position, application in @applications {
    every earlier, other in @applications {
      if earlier < position and clash(other, application) { is_released_before(other, position) }
    }
  }
  // Nobody has a name that an earlier applicant could still receive.
  claim every position, application in @applications {
    if award(application) is some(won) { not is_wanted_before(@applications, position, won.key) }
  }
  // Everyone who is decided has their highest approved choice that wasn't lost, if there is one.
  claim every position, application in @applications {
    is_deserved(@applications, position, application.choices, application.outcome)
  }
  // Nobody loses their place in line, a list changes only by growing at its end, and a decision is
  // final.
  claim every method { carries_on(old @applications, @applications) }
  // Only `release` takes a name from its holder.
  claim every method except [release] { keeps_names(old @applications, @applications) }
  // Only `add_choice` lengthens a list.
  claim every method except [add_choice] { keeps_lengths(old @applications, @applications) }
  // A choice starts unreviewed, and only `set_status` changes that.
  claim every method except [set_status] { keeps_statuses(old @applications, @applications) }
  claim every application in @applications { application.added <= application.choices.size }
  claim is_queue_of(@applications, @queue)
  // A registration has one name, and only a name that was given can have been released.
  claim every position, application in @applications {
    (application.outcome is not :registered or application.choices.size == 1)
      and if application.released_at is some(next) {
        given(application) is not none and position < next <= @applications.size
      }
  }
  // `tenures` is up to date.
  claim every position, application in @applications {
    if award(application) is some(won) and application.released_at is none {
      tenure_of(@tenures, won.key).award == position
    }
  }
  claim every key: Text {
    if tenure_of(@tenures, key).award is some(position) {
      position < @applications.size and holds_award(@applications[position], key)
    }
  }
  claim every key: Text {
    tenure_of(@tenures, key).registrations
      == @applications.count(application => holds_registration(application, key))
  }
  claim every position, application in @applications {
    if given(application) is some(choice) and application.released_at is some(next) {
      next <= tenure_of(@tenures, choice.key).free_from
        and tenure_of(@tenures, choice.key).released.has(position)
    }
  }
  claim every key: Text {
    every position in tenure_of(@tenures, key).released {
      position < @applications.size and was_given(@applications[position], key)
    }
  }
  claim every key: Text {
    next = tenure_of(@tenures, key).free_from
    next == 0 or any application in @applications {
      was_given(application, key) and application.released_at == next
    }
  }

pub fn Desk.new() -> Desk { Desk {} }

pub fn Choice.needs_review(self) -> Bool { @status is :unreviewed | :delayed }

pub fn Choice.is_ruled_out(self) -> Bool { @status is :refused(_) | :withdrawn }

// The choice that was awarded or registered, even if it has since been released.
pub fn Application.granted(self) -> read Choice? {
  match @outcome {
    :awarded(rank) => @choices[rank]
    :registered => @choices[0]
    :open | :unsuccessful | :withdrawn => none
  }
}

// Whether an open application could still receive this choice of its own. It doesn't matter how
// well its higher choices are doing, since the applicant may withdraw them.
pub fn Desk.is_live(self, position: Size, choice: Choice) -> Bool {
  claim if @applications.get(position) is some(application)
      and application.outcome is :open
      and application.choices.has(choice) {
    result == not is_lost(@applications, position, choice)
  }

  if choice.is_ruled_out() { return false }
  tenure = @tenures.get(choice.key) else return true
  tenure.award is none and tenure.registrations == 0 and position >= tenure.free_from
}

pub fn Desk.is_awarded(self, key: Str) -> Bool {
  claim result == any application in @applications { holds_award(application, key) }

  @tenures.get(key)?.award is not none
}

// Whether a later applicant has been awarded this key, and nothing else makes it taken for this
// position. It can then be neither awarded here nor fairly passed over.
pub fn Desk.is_overtaken(self, position: Size, key: Str) -> Bool {
  require position < @applications.size and @applications[position].outcome is :open
  claim result == went_to_later(@applications, position, key)

  tenure = @tenures.get(key) else return false
  if tenure.registrations > 0 or (tenure.award is some(holder) and holder < position) {
    return false
  }

  if tenure.award is none and position >= tenure.free_from { return false }
  not tenure.released.any(at => {
    (at < position or @applications[at].outcome is :registered)
      and @applications[at].released_at is some(next)
      and position < next
  })
}

// Puts an application at the back of the line.
pub fn Desk.add(edit self, id: Str, take choices: List<Choice>) {
  proved require every choice in choices { choice.status is :unreviewed }
  claim @applications == old @applications + [Application { id, choices: old choices }]

  @queue.push(@applications.size)
  @applications.push(Application { id, choices })
}

// Puts a choice at the end of an open application's list.
pub fn Desk.add_choice(edit self, position: Size, take choice: Choice) {
  require position < @applications.size and @applications[position].outcome is :open
  proved require choice.status is :unreviewed
  proved require not went_to_later(@applications, position, choice.key)
  claim only_adds(old @applications, @applications, position, old choice)

  @applications[position].choices.push(choice)
  @applications[position].added += 1
}

// Records an existing company's name, which is then taken for every open application.
pub fn Desk.register(edit self, id: Str, take choice: Choice) {
  proved require choice.status is :unreviewed and not @is_awarded(choice.key)
  claim @applications
    == old @applications + [Application { id, choices: [old choice], outcome: :registered }]

  @tenures.get_or_insert(choice.key, Tenure {}).registrations += 1
  @applications.push(Application { id, choices: [choice], outcome: :registered })
}

// Gives back a held name. It stays taken for every application that has already arrived.
pub fn Desk.release(edit self, position: Size) {
  require position < @applications.size and @applications[position].released_at is none
  claim only_releases(old @applications, @applications, position)

  application = @applications[position]
  key = application.granted()?.key else panic("only a held name is released")
  edit tenure = @tenures[key]
  if application.outcome is :registered { tenure.registrations -= 1 } else { tenure.award = none }
  tenure.released.push(position)
  tenure.free_from = @applications.size
  @applications[position].released_at = @applications.size
}

pub fn Desk.set_status(edit self, position: Size, rank: Size, take status: Status) {
  require position < @applications.size and @applications[position].outcome is :open
  require rank < @applications[position].choices.size
  require not @applications[position].choices[rank].is_ruled_out()
  claim only_marks(old @applications, @applications, position, rank, old status)

  @applications[position].choices[rank].status = status
}

pub fn Desk.withdraw(edit self, position: Size) {
  require position < @applications.size and @applications[position].outcome is :open
  claim only_withdraws(old @applications, @applications, position)

  @applications[position].outcome = :withdrawn
}

// Decides every application that needn't wait, and returns their positions. One pass is enough,
// because an award never takes anything from an earlier applicant.
pub fn Desk.settle(edit self) -> List<Size> {
  // Nobody is left waiting without a reason.
  claim is_settled(@applications)
  claim only_decides(old @applications, @applications)
  claim reports(result, old @applications, @applications)

  var decided = List<Size>()
  var wanted = Set<Text>()  // The keys that the applications passed so far are still in line for.
  queue = @queue
  for done, position in queue {
    invariant @queue == queue
    invariant only_decides(old @applications, @applications)
    invariant carries_on(old @applications, @applications)
    invariant reports(decided, old @applications, @applications)
    invariant every key: Text {
      wanted.has(key) == is_wanted_before(@applications, reached(@applications, queue, done), key)
    }

    invariant every at, application in @applications {
      if at < reached(@applications, queue, done) and application.outcome is :open {
        has_to_wait(@applications, at, application.choices)
      }
    }

    // The queue skips only closed applications.
    prove every at, application in @applications {
      if position < at < reached(@applications, queue, done + 1) {
        application.outcome is not :open
      }
    }

    if @applications[position].outcome is not :open { continue }
    outcome = @decide(position, wanted)
    if outcome is :open {
      @add_wanted(edit wanted, position)
    } else {
      @close(position, outcome)
      decided.push(position)
    }
  }

  @queue = queue.filter(position => @applications[position].outcome is :open)
  decided
}

fn Desk.decide(self, position: Size, wanted: Set<Text>) -> Outcome {
  proved require position < @applications.size and @applications[position].outcome is :open
  proved require every key: Text {
    wanted.has(key) == is_wanted_before(@applications, position, key)
  }

  claim if result is :open {
    has_to_wait(@applications, position, @applications[position].choices)
  } else {
    @may_close(position, result)
  }

  choices = @applications[position].choices
  prove every choice in choices {
    @is_live(position, choice) == not is_lost(@applications, position, choice)
  }

  rank = choices.find_where(choice => @is_live(position, choice)) else return :unsuccessful
  best = choices[rank]
  if best.status is :approved and not wanted.has(best.key) { :awarded(rank) } else { :open }
}

fn Desk.add_wanted(self, edit wanted: Set<Text>, position: Size) {
  proved require position < @applications.size and @applications[position].outcome is :open
  claim every key: Text {
    wanted.has(key) == ((old wanted).has(key) or could_receive(@applications, position, key))
  }

  for choice in @applications[position].choices {
    if @is_live(position, choice) { wanted.add(choice.key) }
  }
}

fn Desk.close(edit self, position: Size, outcome: Outcome) {
  proved require position < @applications.size and @applications[position].outcome is :open
  proved require @may_close(position, outcome)

  // It frees no earlier applicant from waiting.
  claim every at, was in old @applications {
    if at < position and was.outcome is :open and has_to_wait(old @applications, at, was.choices) {
      has_to_wait(@applications, at, was.choices)
    }
  }

  if outcome is :awarded(rank) {
    @tenures.get_or_insert(@applications[position].choices[rank].key, Tenure {}).award = position
  }

  @applications[position].outcome = outcome
}

// The terms that the claims use. They call none of the code above.

// The queue is in arrival order, and no open application is missing from it.
spec fn is_queue_of(line: [Application], queue: [Size]) -> Bool {
  (every place, position in queue {
    position < line.size and every ahead in 0..place { queue[ahead] < position }
  })
    and every position, application in line {
      if application.outcome is :open { queue.has(position) }
    }
}

// How far along the line a pass has come, once it has done this many of the queue.
pub spec fn reached(line: [Application], queue: [Size], done: Int) -> Int {
  if 0 <= done < queue.size { queue[done] } else { line.size }
}

spec fn tenure_of(tenures: Map<Text, Tenure>, key: Text) -> Tenure {
  tenures.get(key) else Tenure {}
}

pub spec fn award(application: Application) -> Choice? {
  if application.outcome is :awarded(rank) { application.choices.get(rank) } else { none }
}

// The name that was awarded or registered.
pub spec fn given(application: Application) -> Choice? {
  if application.outcome is :registered { application.choices.get(0) } else { award(application) }
}

spec fn was_given(application: Application, key: Text) -> Bool {
  given(application) is some(choice) and choice.key == key
}

pub spec fn holds_award(application: Application, key: Text) -> Bool {
  application.outcome is :awarded(_)
    and was_given(application, key)
    and application.released_at is none
}

spec fn holds_registration(application: Application, key: Text) -> Bool {
  application.outcome is :registered
    and was_given(application, key)
    and application.released_at is none
}

spec fn is_released_before(application: Application, position: Int) -> Bool {
  application.released_at is some(next) and next <= position
}

// Two registrations are allowed to match.
spec fn clash(one: Application, other: Application) -> Bool {
  given(one) is some(choice)
    and was_given(other, choice.key)
    and not (one.outcome is :registered and other.outcome is :registered)
}

pub spec fn is_in_play(choice: Choice) -> Bool {
  choice.status is :unreviewed | :delayed | :approved
}

// A registration or an earlier applicant's award has this key, and wasn't released before the
// application at this position arrived.
pub spec fn is_taken_for(line: [Application], position: Int, key: Text) -> Bool {
  any at, other in line {
    was_given(other, key)
      and (at < position or other.outcome is :registered)
      and not is_released_before(other, position)
  }
}

// The key isn't taken for this position, and yet a later applicant was awarded it.
pub spec fn went_to_later(line: [Application], position: Int, key: Text) -> Bool {
  not is_taken_for(line, position, key)
    and any later, other in line { later > position and award(other)?.key == key }
}

spec fn could_receive(line: [Application], position: Int, key: Text) -> Bool {
  application = line.get(position) else return false
  application.outcome is :open and any choice in application.choices {
    choice.key == key and not is_lost(line, position, choice)
  }
}

pub spec fn is_wanted_before(line: [Application], position: Int, key: Text) -> Bool {
  any earlier, _ in line { earlier < position and could_receive(line, earlier, key) }
}

// The only fair reasons to pass over a choice.
pub spec fn is_lost(line: [Application], position: Int, choice: Choice) -> Bool {
  not is_in_play(choice) or is_taken_for(line, position, choice.key)
}

pub spec fn is_best(line: [Application], position: Int, choices: [Choice], rank: Int) -> Bool {
  0 <= rank < choices.size
    and not is_lost(line, position, choices[rank])
    and every higher in 0..rank { is_lost(line, position, choices[higher]) }
}

spec fn is_deserved(
  line: [Application],
  position: Int,
  choices: [Choice],
  outcome: Outcome,
) -> Bool {
  match outcome {
    :awarded(rank) => rank < choices.size
      and choices[rank].status is :approved
      and every higher in 0..rank { is_lost(line, position, choices[higher]) }
    :unsuccessful => every choice in choices { is_lost(line, position, choice) }
    :open | :withdrawn | :registered => true
  }
}

// The best choice has no verdict yet, or an earlier applicant could still take it.
spec fn has_to_wait(line: [Application], position: Int, choices: [Choice]) -> Bool {
  any rank, choice in choices {
    is_best(line, position, choices, rank)
      and (choice.status is not :approved or is_wanted_before(line, position, choice.key))
  }
}

pub spec fn is_settled(line: [Application]) -> Bool {
  every at, application in line {
    if application.outcome is :open { has_to_wait(line, at, application.choices) }
  }
}

spec fn Desk.may_close(self, position: Int, outcome: Outcome) -> Bool {
  application = @applications.get(position) else return false
  is_deserved(@applications, position, application.choices, outcome) and match outcome {
    :awarded(rank) => not is_taken_for(@applications, position, application.choices[rank].key)
      and not is_wanted_before(@applications, position, application.choices[rank].key)
    :unsuccessful => true
    :open | :withdrawn | :registered => false
  }
}

pub spec fn carries_on(before: [Application], after: [Application]) -> Bool {
  after.size >= before.size and every at, was in before {
    after[at].id == was.id
      and starts_with_names(was.choices, after[at].choices)
      and after[at].choices.size - after[at].added == was.choices.size - was.added
      and (was.outcome is :open
        or (after[at].outcome == was.outcome and after[at].choices == was.choices))
      and (was.released_at is none or after[at].released_at == was.released_at)
  }
}

// Nothing has been released.
pub spec fn keeps_names(before: [Application], after: [Application]) -> Bool {
  every at, application in after {
    application.released_at == if at < before.size { before[at].released_at } else { none }
  }
}

// No name has been added.
pub spec fn keeps_lengths(before: [Application], after: [Application]) -> Bool {
  every at, application in after {
    application.added == if at < before.size { before[at].added } else { 0 }
  }
}

spec fn starts_with_names(before: [Choice], after: [Choice]) -> Bool {
  after.size >= before.size
    and every rank, was in before { after[rank].name == was.name and after[rank].key == was.key }
}

spec fn keeps_statuses(before: [Application], after: [Application]) -> Bool {
  every at, application in after {
    every rank, choice in application.choices {
      if at < before.size and rank < before[at].choices.size {
        choice == before[at].choices[rank]
      } else {
        choice.status is :unreviewed
      }
    }
  }
}

// One choice has a new status, and nothing else has changed.
pub spec fn only_marks(
  before: [Application],
  after: [Application],
  position: Int,
  rank: Int,
  status: Status,
) -> Bool {
  after.size == before.size
    and carries_on(before, after)
    and keeps_names(before, after)
    and keeps_lengths(before, after)
    and every at, was in before {
      after[at].outcome == was.outcome and every place, choice in was.choices {
        after[at].choices[place].status
          == if at == position and place == rank { status } else { choice.status }
      }
    }
}

// One list has one more choice at its end, and nothing else has changed.
pub spec fn only_adds(
  before: [Application],
  after: [Application],
  position: Int,
  choice: Choice,
) -> Bool {
  after.size == before.size and every at, was in before {
    if at == position {
      after[at].choices == was.choices + [choice]
        and after[at].added == was.added + 1
        and Application { ..after[at], choices: was.choices, added: was.added } == was
    } else {
      after[at] == was
    }
  }
}

pub spec fn only_withdraws(before: [Application], after: [Application], position: Int) -> Bool {
  after.size == before.size and every at, was in before {
    after[at] == if at == position { Application { ..was, outcome: :withdrawn } } else { was }
  }
}

pub spec fn only_releases(before: [Application], after: [Application], position: Int) -> Bool {
  after.size == before.size and every at, was in before {
    if at == position {
      given(was) is not none
        and after[at].released_at == before.size
        and Application { ..after[at], released_at: none } == was
    } else {
      after[at] == was
    }
  }
}

// No verdict is invented, nobody is added or withdrawn, and nothing is released.
pub spec fn only_decides(before: [Application], after: [Application]) -> Bool {
  after.size == before.size and every at, was in before {
    after[at].choices == was.choices
      and after[at].added == was.added
      and after[at].released_at == was.released_at
      and (after[at].outcome is :withdrawn) == (was.outcome is :withdrawn)
  }
}

spec fn reports(decided: [Size], before: [Application], after: [Application]) -> Bool {
  after.size == before.size
    and every at, was in before { decided.has(at) == (after[at].outcome != was.outcome) }
}
