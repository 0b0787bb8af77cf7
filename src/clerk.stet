// Turns requests and verdicts into changes at the desk, and those into notices. The clerk works in
// rounds: it takes in whatever has happened, and then settles the desk once.
import json
import ./desk {
  Application, Choice, Desk, Outcome, Status, carries_on, given, holds_award, is_settled,
  is_taken_for, keeps_lengths, only_adds, only_decides, only_marks, only_releases, only_withdraws,
  went_to_later,
}
import ./messages {
  Applicant, Awarded, Form, Notice, OneName, PassedOver, Rejected, Request, Unsuccessful, Waiting,
}
import ./names { Matcher }
import ./outlook { ChoiceId, Outlook, Wait, are_true_up_to, could_matter, is_true_wait }

pub type Verdict = approved | refused(reason: Text) | no_answer

// A request that changed nothing, because it was wrong.
pub data Rejection { reason: Text }

// What a round did to the desk. Requests and verdicts that changed nothing are left out.
pub data Changes { events: List<Event> = [], decisions: List<Decision> = [] }
pub type Event = request(Request) | verdict(ChoiceId, Verdict)
pub data Decision { position: Size, outcome: Outcome }

pub data Round { changes: Changes, notices: List<Notice>, reviews: List<ChoiceId> }

pub type Clerk {
  matcher: Matcher,
  pub readonly state: Desk = Desk(),
  positions: Map<Text, Size> = Map(),  // By id.
  told: Map<Size, Wait> = Map(),       // What each waiting applicant last heard.
  due: Set<Size> = Set(),              // Who gets a notice this round, even if nothing has changed.
  rejected: List<Rejected> = [],
  events: List<Event> = [],
}
  // Each key is what the rules make of its name, so the desk's claims are about names that clash.
  claim every application in @state.applications {
    every choice in application.choices { @matcher.key(choice.name) == choice.key }
  }
  claim every method { identical(@matcher, old @matcher) }
  // The desk is never swapped for one that has forgotten something.
  claim every method { carries_on(old @state.applications, @state.applications) }
  // A list grows only by a request, now or in an earlier run.
  claim every method except [read_line, catch_up, carry_out, add_name] {
    keeps_lengths(old @state.applications, @state.applications)
  }
  // A name is approved or refused only by hearing of it, now or in an earlier run.
  claim every method except [hear, catch_up] {
    verdicts_come_from([], old @state.applications, @state.applications)
  }
  // The reviewer reads each of these as one line, so it's asked about just that name.
  claim every application in @state.applications {
    is_printable(application.id)
      and every choice in application.choices { is_printable(choice.name) }
  }
  // An id leads to its own application, so no two have the same one.
  claim every position, application in @state.applications {
    @positions.get(application.id) == position
  }
  claim every id, position in @positions {
    position < @state.applications.size and @state.applications[position].id == id
  }

pub fn Clerk.new(take matcher: Matcher) -> Clerk { Clerk { matcher } }

pub fn Clerk.read_line(edit self, number: Int, line: [u8]) {
  // A line does what it asks, or nothing.
  claim @state.applications == old @state.applications
    or (json.decode_strict<Request>(line) returns request
      and is_carried_out(request, old @state.applications, @state.applications))

  // If it changes anything, it's kept to be saved.
  claim (@events == old @events and @state.applications == old @state.applications)
    or (json.decode_strict<Request>(line) returns request
      and @events == old @events + [Event.request(request)])

  if line.trim().is_empty() { return }
  request = json.decode_strict<Request>(line) catch e {
    return @rejected.push(Rejected { line: number, id: none, reason: "not a request: {e}" })
  }

  @carry_out(request) catch e {
    @rejected.push(Rejected { line: number, id: request.id(), reason: e.reason })
  }
}

// A verdict that comes too late to matter is ignored.
pub fn Clerk.hear(edit self, id: ChoiceId, verdict: Verdict) {
  claim if awaits_verdict(old @state.applications, id) {
    only_marks(old @state.applications, @state.applications, id.position, id.rank, means(verdict))
  } else {
    @state.applications == old @state.applications
  }

  claim @events == old @events + [Event.verdict(id, verdict)]
    or (@events == old @events and @state.applications == old @state.applications)

  application = @state.applications[id.position]
  if application.outcome is not :open or not application.choices[id.rank].needs_review() { return }
  if verdict is :no_answer and application.choices[id.rank].status is :delayed { return }
  @events.push(:verdict(id, verdict))
  @state.set_status(id.position, id.rank, match verdict {
    :approved => :approved
    :refused(reason) => :refused(reason)
    :no_answer => :delayed
  })
}

pub fn Clerk.finish_round(edit self) -> Round {
  claim only_decides(old @state.applications, @state.applications)
  claim is_settled(@state.applications)
  claim every id: ChoiceId {
    result.reviews.has(id) == could_matter(@state.applications, id)
  }

  claim result.reviews.is_empty()
    == every application in @state.applications { application.outcome is not :open }

  // All that has changed is handed over to be saved.
  claim result.changes.events == old @events and @events.is_empty()
  claim lists_decisions(result.changes.decisions, old @state.applications, @state.applications)

  // Every notice is true.
  claim every notice in result.notices {
    notice is :rejected(_)
      or any at, _ in @state.applications { is_true(notice, @state.applications, at) }
  }

  // Whoever sent a request, has been decided or has a new wait gets one.
  claim are_true_up_to(@state.applications.size, @state.applications, @told)
  claim every at, was in old @state.applications {
    if (old @due).has(at)
        or @state.applications[at].outcome != was.outcome
        or (@told.has(at) and @told.get(at) != (old @told).get(at)) {
      any notice in result.notices { is_true(notice, @state.applications, at) }
    }
  }

  changes = Changes { events: replace(edit @events, []), decisions: @settle() }
  for decision in changes.decisions { @due.add(decision.position) }

  Outlook { waits, reviews } = Outlook.of(@state)
  for position, wait in waits {
    if @told.get(position) != wait { @due.add(position) }
  }

  // Everyone who is owed a notice is now in `due`, and the rest of the round sends one to each.
  prove every at, wait in waits { @told.get(at) == wait or @due.has(at) }
  prove every at, was in old @state.applications {
    if (old @due).has(at) or @state.applications[at].outcome != was.outcome { @due.has(at) }
  }

  @told = waits
  var notices = replace(edit @rejected, []).map(rejected => Notice.rejected(rejected))
  spec was_due = @due
  due = replace(edit @due, Set()).keys().sorted()
  prove every position in was_due { due.has(position) }
  for done, position in due {
    invariant every earlier in due[..done] {
      any notice in notices { is_true(notice, @state.applications, earlier) }
    }

    notices.push(@notice(position))
  }

  Round { changes, notices, reviews }
}

// Goes through earlier rounds again, and returns whether that leads to the same decisions. The
// desk is only settled at the end, and before a round that gives back an award that it hasn't made
// yet. That decides the same, and keeps a long history quick.
pub fn Clerk.catch_up(edit self, history: [Changes]) -> Bool {
  claim verdicts_come_from(history, old @state.applications, @state.applications)

  // No saved decision is changed or forgotten.
  claim if result {
    every changes in history { are_in_force(changes.decisions, @state.applications) }
  }

  for changes in history {
    // Partway through a round, settling could award a name that the rest of the round takes away.
    if changes.events.any(event => @releases_undecided(event)) { _ = @state.settle() }
    for event in changes.events {
      match event {
        :request(request) => @carry_out(request) catch _ { return false }
        :verdict(id, verdict) => {
          if id.rank >= (@state.applications.get(id.position)?.choices.size else 0) { return false }
          @hear(id, verdict)
        }
      }
    }
  }

  @events.clear()
  @due.clear()
  _ = @state.settle()
  @all_decisions()
    == history.flat_map(changes => changes.decisions).sorted_by(decision => decision.position)
}

fn Clerk.releases_undecided(self, event: Event) -> Bool {
  event is :request(:release(applicant))
    and @positions.get(applicant.id) is some(position)
    and @state.applications[position].outcome is :open
}

fn Clerk.all_decisions(self) -> List<Decision> {
  claim are_in_force(result, @state.applications)

  var decisions = List<Decision>()
  for position, application in @state.applications {
    if application.outcome is :awarded(_) | :unsuccessful {
      decisions.push(Decision { position, outcome: application.outcome })
    }
  }

  decisions
}

// Makes the next round tell everyone whom these changes may have closed or released. It tells those
// who are still waiting anyway, since a new clerk has told them nothing.
pub fn Clerk.repeat_notices(edit self, changes: Changes) {
  for decision in changes.decisions { @due.add(decision.position) }
  for event in changes.events {
    if event is :request(request) and request is :withdraw(_) | :register(_) | :release(_) {
      @due.add(@positions[request.id()])
    }
  }
}

// The requests that would register each held name at a new desk, in the order of their ids'
// arrival.
pub fn Clerk.held_names(self) -> List<Request> {
  claim lists_held_names(result, @state.applications)

  var requests = List<Request>()
  for application in @state.applications {
    if application.released_at is none and application.granted() is some(choice) {
      requests.push(:register(OneName { id: application.id, name: choice.name }))
    }
  }

  requests
}

pub fn Clerk.is_anyone_waiting(self) -> Bool {
  @state.applications.any(application => application.outcome is :open)
}

fn Clerk.settle(edit self) -> List<Decision> {
  claim only_decides(old @state.applications, @state.applications)
  claim is_settled(@state.applications)
  claim lists_decisions(result, old @state.applications, @state.applications)

  @state.settle()
    .map(position => Decision { position, outcome: @state.applications[position].outcome })
}

// Any request can be repeated, so that a sender who isn't sure that it arrived can send it again.
// Each kind returns whether it changed anything.
fn Clerk.carry_out(edit self, request: Request) {
  claim if succeeds {
    is_carried_out(request, old @state.applications, @state.applications)
  } else {
    @state.applications == old @state.applications and @events == old @events
  }

  claim @events == old @events + [Event.request(request)]
    or (@events == old @events and @state.applications == old @state.applications)

  claim if succeeds {
    @positions.get(request.id()) is some(position) and @due.has(position)
  }

  is_change = match request {
    :apply(form) => @apply(form)
    :withdraw(applicant) => @withdraw(@position_of(applicant.id))
    :withdraw_name(one) => @withdraw_name(@position_of(one.id), one.name)
    :status(_) => false
    :register(one) => @register(one)
    :release(applicant) => @release(@position_of(applicant.id))
    :add_name(one) => @add_name(@position_of(one.id), one.name)
  }

  if is_change { @events.push(:request(request)) }
  @due.add(@position_of(request.id()))
}

fn Clerk.position_of(self, id: Str) -> Size {
  @positions.get(id) else fail Rejection { reason: "no application has this id" }
}

fn Clerk.apply(edit self, form: Form) -> Bool {
  // A new application is turned away only for the reasons in NOTES.md.
  claim if not (old @positions).has(form.id) { succeeds == is_acceptable(form, @matcher) }

  if @positions.get(form.id) is some(position) {
    if not is_repeat_of_application(form, @state.applications[position]) { fail id_in_use() }
    return false
  }

  check_id(form.id)
  if form.names.is_empty() { fail Rejection { reason: "there are no names" } }
  if Set.of(form.names).size < form.names.size {
    fail Rejection { reason: "a name is listed twice" }
  }

  choices = form.names.map(name => @choice(name))
  for name in form.names { @check_alphabets(name) }
  @positions[form.id] = @state.applications.size
  @state.add(form.id, choices)
  true
}

fn Clerk.register(edit self, one: OneName) -> Bool {
  // A new registration is turned away only for the reasons in README.md.
  claim if not (old @positions).has(one.id) {
    succeeds == is_registrable(one, @matcher, old @state.applications)
  }

  if @positions.get(one.id) is some(position) {
    if not is_repeat_of_registration(one, @state.applications[position]) { fail id_in_use() }
    return false
  }

  check_id(one.id)
  choice = @choice(one.name)
  if @state.is_awarded(choice.key) { fail clash_with_award(one.name) }
  @positions[one.id] = @state.applications.size
  @state.register(one.id, choice)
  true
}

fn Clerk.add_name(edit self, position: Size, name: Str) -> Bool {
  // It's turned away only for the reasons in README.md.
  claim succeeds == is_addable(name, @matcher, old @state.applications, position)

  application = @state.applications[position]
  check_has_list(application)
  if application.choices.any(choice => choice.name == name) { return false }
  check_open(application)
  choice = @choice(name)
  @check_alphabets(name)
  if @state.is_overtaken(position, choice.key) { fail clash_with_award(name) }
  @state.add_choice(position, choice)
  true
}

// A repeat has just the names that were first sent, and none that were added.
fn is_repeat_of_application(form: Form, first: Application) -> Bool {
  first_choices = first.choices[..first.choices.size - first.added]
  first.outcome is not :registered and first_choices.map(choice => choice.name) == form.names
}

fn is_repeat_of_registration(one: OneName, first: Application) -> Bool {
  first.outcome is :registered and first.choices[0].name == one.name
}

fn check_id(id: Str) {
  if id.is_blank() { fail Rejection { reason: "the id is blank" } }
  check_characters(id)
}

fn Clerk.choice(self, name: Str) -> Choice {
  claim succeeds == (is_printable(name) and @matcher.key(name) is not none)
  claim if succeeds {
    result.name == name and @matcher.key(name) == result.key and result.status is :unreviewed
  }

  check_characters(name)
  key = @matcher.key(name)
    else fail Rejection { reason: "{json.quote(name)} has no words that count" }
  Choice { name, key }
}

fn Clerk.check_alphabets(self, name: Str) {
  if @matcher.mixes_alphabets(name) {
    fail Rejection { reason: "{json.quote(name)} mixes alphabets" }
  }
}

// The reviewer reads a line for each, and an override of direction could make one name look like
// another. The plain direction marks are harmless, and common in Arabic text.
fn check_characters(text: Str) {
  claim succeeds == is_printable(text)

  for char in text.chars {
    invariant is_printable(text) == is_printable(_rest)

    if char.is_unsafe_to_print() and char is not '\u{61c}' | '\u{200e}' | '\u{200f}' {
      fail Rejection { reason: "{json.quote(text)} has a control character" }
    }
  }
}

fn Clerk.withdraw(edit self, position: Size) -> Bool {
  if @state.applications[position].outcome is :withdrawn { return false }
  check_open(@state.applications[position])
  @state.withdraw(position)
  true
}

fn Clerk.withdraw_name(edit self, position: Size, name: Str) -> Bool {
  application = @state.applications[position]
  check_has_list(application)
  rank = application.choices.find_where(choice => choice.name == name)
    else fail Rejection { reason: "the application doesn't list {json.quote(name)}" }
  if application.choices[rank].is_ruled_out() { return false }
  check_open(application)
  @state.set_status(position, rank, :withdrawn)
  true
}

fn Clerk.release(edit self, position: Size) -> Bool {
  claim succeeds == (given((old @state.applications)[position]) is not none)

  application = @state.applications[position]
  if application.granted() is none { fail Rejection { reason: "this id holds no name" } }
  if application.released_at is not none { return false }
  @state.release(position)
  true
}

// A closed application still answers a repeat of a change to its list. A registration has no list
// to change, so it's rejected whichever name is sent.
fn check_has_list(application: Application) {
  if application.outcome is :registered { fail closed() }
}

fn check_open(application: Application) {
  if application.outcome is not :open { fail closed() }
}

fn closed() -> Rejection { Rejection { reason: "the application is closed" } }

fn id_in_use() -> Rejection { Rejection { reason: "another application has this id" } }

fn clash_with_award(name: Str) -> Rejection {
  Rejection { reason: "{json.quote(name)} clashes with an award" }
}

fn Clerk.notice(self, position: Size) -> Notice {
  proved require are_true_up_to(@state.applications.size, @state.applications, @told)
  claim is_true(result, @state.applications, position)

  application = @state.applications[position]
  Application { id, choices, outcome, released_at, .. } = application
  if released_at is not none and application.granted() is some(choice) {
    return :released(OneName { id, name: choice.name })
  }

  match outcome {
    :open => {
      Wait { rank, obstacles } = @told[position]
      passed_over = choices[..rank].map(why_lost)
      :waiting(Waiting { id, name: choices[rank].name, obstacles, passed_over })
    }
    :awarded(rank) => {
      :awarded(Awarded { id, name: choices[rank].name, passed_over: choices[..rank].map(why_lost) })
    }
    :unsuccessful => :unsuccessful(Unsuccessful { id, passed_over: choices.map(why_lost) })
    :withdrawn => :withdrawn(Applicant { id })
    :registered => :registered(OneName { id, name: choices[0].name })
  }
}

fn why_lost(choice: Choice) -> PassedOver {
  match choice.status {
    :refused("") => PassedOver { name: choice.name, why: :refused }
    :refused(reason) => PassedOver { name: choice.name, why: :refused, reason }
    :withdrawn => PassedOver { name: choice.name, why: :withdrawn }
    :unreviewed | :delayed | :approved => PassedOver { name: choice.name, why: :taken }
  }
}

// The terms that the claims use. They call none of the code above.

// The request has had its effect, now or when it was first sent, and nothing else has changed.
spec fn is_carried_out(request: Request, before: [Application], after: [Application]) -> Bool {
  match request {
    :apply(form) => if any was in before { was.id == form.id } {
      after == before
        and any was in before { is_as_sent(was, form) and was.outcome is not :registered }
    } else {
      after.size == before.size + 1
        and after[..before.size] == before
        and is_as_sent(after[before.size], form)
        and after[before.size].added == 0
        and after[before.size].outcome is :open
    }
    :withdraw(applicant) => any at, was in before {
      was.id == applicant.id and only_withdraws(before, after, at)
    }
    :withdraw_name(one) => any at, was in before {
      was.id == one.id and any rank, choice in was.choices {
        choice.name == one.name
          and if choice.status is :refused(_) | :withdrawn {
            after == before
          } else {
            only_marks(before, after, at, rank, :withdrawn)
          }
      }
    }
    :status(_) => after == before
    :register(one) => if any was in before { was.id == one.id } {
      after == before and any was in before { is_registration_of(was, one) }
    } else {
      after.size == before.size + 1
        and after[..before.size] == before
        and is_registration_of(after[before.size], one)
        and after[before.size].released_at is none
    }
    :release(applicant) => any at, was in before {
      was.id == applicant.id
        and if was.released_at is none { only_releases(before, after, at) } else { after == before }
    }
    :add_name(one) => any at, was in before {
      was.id == one.id
        and if lists(was, one.name) {
          after == before
        } else {
          after.get(at)?.choices.last() is some(choice)
            and choice.name == one.name
            and choice.status is :unreviewed
            and only_adds(before, after, at, choice)
        }
    }
  }
}

spec fn is_as_sent(application: Application, form: Form) -> Bool {
  application.id == form.id
    and form.names.size <= application.choices.size
    and application.choices.size - application.added == form.names.size
    and every rank, name in form.names { application.choices[rank].name == name }
}

spec fn is_registration_of(application: Application, one: OneName) -> Bool {
  application.id == one.id
    and application.outcome is :registered
    and application.choices.get(0)?.name == one.name
}

spec fn is_registrable(one: OneName, matcher: Matcher, line: [Application]) -> Bool {
  not one.id.is_blank()
    and is_printable(one.id)
    and is_printable(one.name)
    and matcher.key(one.name) is some(key)
    and every application in line { not holds_award(application, key) }
}

spec fn lists(application: Application, name: Str) -> Bool {
  any choice in application.choices { choice.name == name }
}

spec fn is_addable(name: Str, matcher: Matcher, line: [Application], position: Int) -> Bool {
  application = line.get(position) else return false
  if lists(application, name) { return application.outcome is not :registered }
  application.outcome is :open
    and is_printable(name)
    and matcher.key(name) is some(key)
    and not matcher.mixes_alphabets(name)
    and not went_to_later(line, position, key)
}

spec fn is_acceptable(form: Form, matcher: Matcher) -> Bool {
  not form.id.is_blank()
    and is_printable(form.id)
    and form.names.size > 0
    and form.names.all_distinct(name => name)
    and every name in form.names { is_printable(name) and matcher.key(name) is not none }
    and every name in form.names { not matcher.mixes_alphabets(name) }
}

spec fn is_printable(text: Str) -> Bool {
  every char in text.chars {
    not char.is_unsafe_to_print() or char is '\u{61c}' | '\u{200e}' | '\u{200f}'
  }
}

spec fn awaits_verdict(line: [Application], id: ChoiceId) -> Bool {
  application = line.get(id.position) else return false
  choice = application.choices.get(id.rank) else return false
  application.outcome is :open and choice.status is :unreviewed | :delayed
}

spec fn means(verdict: Verdict) -> Status {
  match verdict {
    :approved => :approved
    :refused(reason) => :refused(reason)
    :no_answer => :delayed
  }
}

// Each choice that's approved or refused was so before, or has that very verdict in the history.
spec fn verdicts_come_from(
  history: [Changes],
  before: [Application],
  after: [Application],
) -> Bool {
  every at, application in after {
    every rank, choice in application.choices {
      choice.status is not :approved | :refused(_)
        or before.get(at)?.choices.get(rank)?.status == choice.status
        or has_verdict(history, at, rank, choice.status)
    }
  }
}

spec fn has_verdict(history: [Changes], position: Int, rank: Int, status: Status) -> Bool {
  any changes in history {
    any event in changes.events {
      event is :verdict(id, verdict)
        and id.position == position
        and id.rank == rank
        and means(verdict) == status
    }
  }
}

// The notice gives the standing of the application at this position, and has only its own names.
spec fn is_true(notice: Notice, line: [Application], position: Int) -> Bool {
  Application { id, choices, outcome, released_at, .. } = line.get(position) else return false
  if (notice is :released(_)) != (released_at is not none) { return false }
  match notice {
    :waiting(told) => told.id == id and outcome is :open and any rank, choice in choices {
      told.name == choice.name
        and is_true_wait(line, position, Wait { rank, obstacles: told.obstacles })
        and explains(told.passed_over, choices[..rank], line, position)
    }
    :awarded(told) => told.id == id
      and outcome is :awarded(rank)
      and rank < choices.size
      and told.name == choices[rank].name
      and explains(told.passed_over, choices[..rank], line, position)
    :unsuccessful(told) => told.id == id
      and outcome is :unsuccessful
      and explains(told.passed_over, choices, line, position)
    :withdrawn(told) => told.id == id and outcome is :withdrawn
    :registered(told) => is_registration_of(line[position], told)
    :released(told) => told.id == id and given(line[position])?.name == told.name
    :rejected(_) => false
  }
}

spec fn explains(
  losses: [PassedOver],
  choices: [Choice],
  line: [Application],
  position: Int,
) -> Bool {
  losses.size == choices.size and every rank, choice in choices {
    losses[rank].name == choice.name and match losses[rank].why {
      :refused => choice.status is :refused(reason) and (losses[rank].reason else "") == reason
      :withdrawn => choice.status is :withdrawn
      :taken => is_taken_for(line, position, choice.key)
    }
  }
}

spec fn lists_held_names(requests: [Request], line: [Application]) -> Bool {
  holders =
    line.filter(application => given(application) is not none and application.released_at is none)
  requests.size == holders.size and every at, holder in holders {
    requests[at] is :register(one) and one.id == holder.id and given(holder)?.name == one.name
  }
}

spec fn lists_decisions(
  decisions: [Decision],
  before: [Application],
  after: [Application],
) -> Bool {
  after.size == before.size and are_in_force(decisions, after) and every at, was in before {
    (after[at].outcome != was.outcome) == any decision in decisions {
      decision.position == at and decision.outcome == after[at].outcome
    }
  }
}

spec fn are_in_force(decisions: [Decision], line: [Application]) -> Bool {
  every decision in decisions { line.get(decision.position)?.outcome == decision.outcome }
}
