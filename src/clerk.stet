// Turns requests and verdicts into changes at the desk, and those into notices. The clerk works in
// rounds: it takes in whatever has happened, and then settles the desk once.
import json
import ./desk { Application, Choice, Desk }
import ./messages {
  Applicant, Awarded, Form, Notice, PassedOver, Rejected, Request, Unsuccessful, Waiting,
}
import ./names { Matcher }
import ./outlook { ChoiceId, Outlook, Wait }

pub type Verdict = approved | refused(reason: Text) | no_answer

// A request that changed nothing, because it was wrong.
pub data Rejection { reason: Text }

pub data Round { notices: List<Notice>, reviews: List<ChoiceId> }

pub type Clerk {
  matcher: Matcher,
  pub readonly state: Desk = Desk(),
  positions: Map<Text, Size> = Map(),  // By id.
  told: Map<Size, Wait> = Map(),       // What each waiting applicant last heard.
  due: Set<Size> = Set(),              // Who gets a notice this round, even if nothing has changed.
  rejected: List<Rejected> = [],
}

pub fn Clerk.new(take matcher: Matcher) -> Clerk { Clerk { matcher } }

pub fn Clerk.read_line(edit self, number: Int, line: [u8]) {
  if line.trim().is_empty() { return }
  request = json.decode_strict<Request>(line) catch e {
    return @rejected.push(Rejected { line: number, id: none, reason: "{e}" })
  }

  @carry_out(request) catch e {
    @rejected.push(Rejected { line: number, id: request.id(), reason: e.reason })
  }
}

// A verdict that comes too late to matter is ignored.
pub fn Clerk.hear(edit self, id: ChoiceId, verdict: Verdict) {
  application = @state.applications[id.position]
  if application.outcome is not :open or not application.choices[id.rank].needs_review() { return }
  @state.set_status(id.position, id.rank, match verdict {
    :approved => :approved
    :refused(reason) => :refused(reason)
    :no_answer => :delayed
  })
}

pub fn Clerk.finish_round(edit self) -> Round {
  @due.extend(@state.settle())
  Outlook { waits, reviews } = Outlook.of(@state)
  for position, wait in waits {
    if @told.get(position) != wait { @due.add(position) }
  }

  @told = waits
  var notices = replace(edit @rejected, []).map(rejected => Notice.rejected(rejected))
  for position in replace(edit @due, Set()).keys().sorted() { notices.push(@notice(position)) }
  Round { notices, reviews }
}

// Any request can be repeated, so that a sender who isn't sure that it arrived can send it again.
fn Clerk.carry_out(edit self, request: Request) {
  match request {
    :apply(form) => @apply(form)
    :withdraw(applicant) => @withdraw(@position_of(applicant.id))
    :withdraw_name(one) => @withdraw_name(@position_of(one.id), one.name)
    :status(_) => {}
  }

  @due.add(@position_of(request.id()))
}

fn Clerk.position_of(self, id: Str) -> Size {
  @positions.get(id) else fail Rejection { reason: "no application has this id" }
}

fn Clerk.apply(edit self, form: Form) {
  if @positions.get(form.id) is some(position) {
    if @state.applications[position].choices.map(choice => choice.name) == form.names { return }
    fail Rejection { reason: "another application has this id" }
  }

  if form.id.is_blank() { fail Rejection { reason: "the id is blank" } }
  check_characters(form.id)
  if form.names.is_empty() { fail Rejection { reason: "there are no names" } }
  if Set.of(form.names).size < form.names.size {
    fail Rejection { reason: "a name is listed twice" }
  }

  choices = form.names.map(name => @choice(name))

  @positions[form.id] = @state.applications.size
  @state.add(form.id, choices)
}

fn Clerk.choice(self, name: Str) -> Choice {
  check_characters(name)
  key = @matcher.key(name)
    else fail Rejection { reason: "{json.quote(name)} has no words that count" }
  Choice { name, key }
}

// The reviewer reads a line for each, and an override of direction could make one name look like
// another. The plain direction marks are harmless, and common in Arabic text.
fn check_characters(text: Str) {
  for char in text.chars {
    if char.is_unsafe_to_print() and char is not '\u{61c}' | '\u{200e}' | '\u{200f}' {
      fail Rejection { reason: "{json.quote(text)} has a control character" }
    }
  }
}

fn Clerk.withdraw(edit self, position: Size) {
  if @state.applications[position].outcome is :withdrawn { return }
  check_open(@state.applications[position])
  @state.withdraw(position)
}

fn Clerk.withdraw_name(edit self, position: Size, name: Str) {
  application = @state.applications[position]
  rank = application.choices.find_where(choice => choice.name == name)
    else fail Rejection { reason: "the application doesn't list {json.quote(name)}" }
  if application.choices[rank].is_ruled_out() { return }
  check_open(application)
  @state.set_status(position, rank, :withdrawn)
}

fn check_open(application: Application) {
  if application.outcome is not :open { fail Rejection { reason: "the application is closed" } }
}

fn Clerk.notice(self, position: Size) -> Notice {
  Application { id, choices, outcome } = @state.applications[position]
  match outcome {
    :open => {
      Wait { rank, obstacles } = @told[position]
      passed_over = choices[..rank].map(why_lost)
      :waiting(Waiting { id, name: choices[rank].name, obstacles, passed_over })
    }
    :awarded(rank) => {
      :awarded(Awarded { id, name: choices[rank].name, passed_over: choices[..rank].map(why_lost) })
    }
    :unsuccessful => :unsuccessful(Unsuccessful { id, passed_over: choices.map(why_lost) })
    :withdrawn => :withdrawn(Applicant { id })
  }
}

fn why_lost(choice: Choice) -> PassedOver {
  match choice.status {
    :refused("") => PassedOver { name: choice.name, why: :refused }
    :refused(reason) => PassedOver { name: choice.name, why: :refused, reason }
    :withdrawn => PassedOver { name: choice.name, why: :withdrawn }
    :unreviewed | :delayed | :approved => PassedOver { name: choice.name, why: :taken }
  }
}
