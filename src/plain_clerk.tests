// A plain version of the clerk, written from README.md and NOTES.md. It marks a name as taken for
// everyone who is undecided while it's held, and serves the whole line again in each round.
import ./clerk { Verdict }
import ./messages {
  Applicant, Awarded, Form, Notice, OneName, PassedOver, Request, Unsuccessful, Waiting,
}
import ./outlook { ChoiceId, Obstacle }

// Names clash if they begin with the same letter, once "LLC" and spellings are dealt with.
pub const all_names: List<Text> = ["Noor", "Nour LLC", "Oasis", "OASIS", "Pearl", "Falcon"]

data Entry { name: Text, verdict: Verdict? = none, is_withdrawn: Bool = false }

data File {
  id: Text,
  entries: List<Entry>,
  first_names: List<Text> = [],
  taken: Set<u8> = Set(),  // By a registration or an earlier applicant.
  won_by_later: Set<u8> = Set(),
  is_withdrawn: Bool = false,
  registered: Text? = none,
  awarded: Text? = none,
  is_released: Bool = false,
}

pub type PlainClerk {
  files: List<File> = [],
  pub readonly standings: List<Notice> = [],  // As of the last round.
  asked: Set<Size> = Set(),
}

pub fn PlainClerk.new() -> PlainClerk { PlainClerk {} }

fn Entry.is_out(self) -> Bool { @is_withdrawn or @verdict is some(:refused(_)) }

fn File.held(self) -> Text? {
  if @is_released { none } else { @registered else @awarded }
}

pub fn PlainClerk.held_names(self) -> List<Request> {
  @files.filter_map(file => file.held()
    .map(name => Request.register(OneName { id: file.id, name })))
}

fn PlainClerk.mark_taken(edit self) {
  for holder in 0..@files.size {
    letter = @files[holder].held()?.get(0) else continue
    for position in 0..@files.size {
      if not @is_open(position) { continue }
      if holder < position or @files[holder].registered is not none {
        @files[position].taken.add(letter)
      } else {
        @files[position].won_by_later.add(letter)
      }
    }
  }
}

fn PlainClerk.is_open(self, position: Size) -> Bool {
  not @files[position].is_withdrawn
    and @files[position].awarded is none
    and @files[position].registered is none
    and @standings.get(position) is none | some(:waiting(_))
}

// Returns false if the request is rejected.
pub fn PlainClerk.accepts(edit self, request: Request) -> Bool {
  if request is :apply(form) and not @files.any(file => file.id == form.id) {
    if form.names.is_empty() or Set.of(form.names).size < form.names.size { return false }
    entries = form.names.map(name => Entry { name })
    @files.push(File { id: form.id, entries, first_names: form.names })
  }

  if request is :register(one) and not @files.any(file => file.id == one.id) {
    if @files.any(file => not file.is_released and file.awarded?.get(0) == one.name[0]) {
      return false
    }

    @files.push(File { id: one.id, entries: [], registered: one.name })
  }

  @mark_taken()
  position = @files.find_where(file => file.id == request.id()) else return false
  is_open = @is_open(position)
  edit file = @files[position]
  match request {
    :apply(form) => if file.first_names != form.names { return false }
    :withdraw(_) => {
      if not is_open and not file.is_withdrawn { return false }
      file.is_withdrawn = true
    }
    :withdraw_name(one) => {
      edit entry = file.entries.first_where(entry => entry.name == one.name) else return false
      if not entry.is_out() {
        if not is_open { return false }
        entry.is_withdrawn = true
      }
    }
    :status(_) => {}
    :register(one) => if file.registered != one.name { return false }
    :release(_) => {
      if file.held() is none and not file.is_released { return false }
      file.is_released = true
    }
    :add_name(one) => if not file.entries.any(entry => entry.name == one.name) {
      if not is_open { return false }
      if file.won_by_later.has(one.name[0]) and not file.taken.has(one.name[0]) { return false }
      file.entries.push(Entry { name: one.name })
    }
  }

  @asked.add(position)
  true
}

pub fn PlainClerk.hear(edit self, id: ChoiceId, verdict: Verdict) {
  if not @is_open(id.position) { return }
  edit entry = @files[id.position].entries[id.rank]
  if not entry.is_withdrawn and entry.verdict is none | some(:no_answer) { entry.verdict = verdict }
}

pub fn PlainClerk.finish_round(edit self) -> List<Notice> {
  var notices = List<Notice>(), standings = List<Notice>(), line = Line {}
  for position in 0..@files.size {
    standing = line.serve(@files[position])
    if standing is :awarded(won) {
      @files[position].awarded = won.name
      @mark_taken()
    }

    if @asked.has(position) or @standings.get(position) != standing { notices.push(standing) }
    standings.push(standing)
  }

  @standings = standings
  @asked.clear()
  notices
}

// The first letters of the names that those served so far want most, or may want.
data Line { best: List<u8> = [], wanted: List<u8> = [] }

fn Line.serve(edit self, file: File) -> Notice {
  id = file.id
  if file.is_released and (file.registered else file.awarded) is some(name) {
    return :released(OneName { id, name })
  }

  if file.registered is some(name) { return :registered(OneName { id, name }) }
  if file.is_withdrawn { return :withdrawn(Applicant { id }) }
  left = file.entries.filter(entry => not entry.is_out() and not file.taken.has(entry.name[0]))
  best = left.first()
    else return :unsuccessful(Unsuccessful { id, passed_over: file.entries.map(passed) })
  passed_over = file.entries[..file.entries.find(best) else 0].map(passed)

  var obstacles = List<Obstacle>()
  if best.verdict is none { obstacles.push(:review) }
  if best.verdict is some(:no_answer) { obstacles.push(:review_delayed) }
  if @best.has(best.name[0]) {
    obstacles.push(:earlier_choice)
  } else if @wanted.has(best.name[0]) {
    obstacles.push(:earlier_fallback)
  }

  if obstacles.is_empty() {
    return :awarded(Awarded { id, name: best.name, passed_over })
  }

  @best.push(best.name[0])
  @wanted += left.map(entry => entry.name[0])
  :waiting(Waiting { id, name: best.name, obstacles, passed_over })
}

fn passed(entry: Entry) -> PassedOver {
  if entry.verdict is some(:refused(reason)) {
    return PassedOver { name: entry.name, why: :refused, reason }
  }

  PassedOver { name: entry.name, why: if entry.is_withdrawn { :withdrawn } else { :taken } }
}
