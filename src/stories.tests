// Helpers for tests: short ways to build a desk, and steps for generated histories.
import ./desk { Choice, Desk }

// Each text is an application, such as "a b", whose words are both its names and their keys.
pub fn desk_with(applications: [Str]) -> Desk {
  var built = Desk()
  for position, names in applications {
    built.add("{position}", names.words().map(name => Choice { name, key: name }))
  }

  built
}

// There are so few keys that applications often clash.
pub type Word = a | b | c | d

// A step's numbers pick among the applications and choices that exist by then.
pub type Step =
  | apply(List<Word>)
  | add_name(u8, Word)
  | approve(u8, u8)
  | refuse(u8, u8)
  | delay(u8, u8)
  | withdraw_name(u8, u8)
  | withdraw(u8)

// Does nothing if the step makes no sense by now, and then returns false.
pub fn take_step(edit state: Desk, step: Step) -> Bool {
  match step {
    :apply(words) => {
      state.add("", words.first_items(4).map(word => Choice { name: word.name, key: word.name }))
      true
    }
    :add_name(who, word) => {
      position = pick_open(state, who) else return false
      if state.is_overtaken(position, word.name) { return false }
      state.add_choice(position, Choice { name: word.name, key: word.name })
      true
    }
    :approve(who, which) => mark(edit state, who, which, :approved)
    :refuse(who, which) => mark(edit state, who, which, :refused(""))
    :delay(who, which) => mark(edit state, who, which, :delayed)
    :withdraw_name(who, which) => mark(edit state, who, which, :withdrawn)
    :withdraw(who) => {
      state.withdraw(pick_open(state, who) else return false)
      true
    }
  }
}

fn pick_open(state: Desk, who: u8) -> Size? {
  if state.applications.is_empty() { return none }
  position = Int(who) % state.applications.size
  if state.applications[position].outcome is :open { position } else { none }
}

fn mark(edit state: Desk, who: u8, which: u8, status: desk.Status) -> Bool {
  position = pick_open(state, who) else return false
  choices = state.applications[position].choices
  if choices.is_empty() { return false }
  rank = Int(which) % choices.size
  if choices[rank].is_ruled_out() { return false }
  if status is not :withdrawn and not choices[rank].needs_review() { return false }
  state.set_status(position, rank, status)
  true
}
