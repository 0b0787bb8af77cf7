// What's in each open application's way, and which reviews are most worth starting. Nothing here
// can affect who gets a name.
import ./desk { Application, Choice, Desk, is_best, is_lost, is_settled, is_wanted_before, reached }

pub type Obstacle =
  | review            // The name's review hasn't ended.
  | review_delayed    // Its review failed to give a verdict, and is being tried again.
  | earlier_choice    // It clashes with an earlier applicant's best remaining choice.
  | earlier_fallback  // It only clashes with names that earlier applicants may yet fall back on.

// The best choice that an applicant has left, and why they can't have it yet.
pub data Wait { rank: Size, obstacles: List<Obstacle> }

pub data ChoiceId { position: Size, rank: Size }

pub data Outlook {
  waits: Map<Size, Wait> = Map(),  // By position, in arrival order.
  reviews: List<ChoiceId> = [],    // Every review that could still matter, most promising first.
}

// The earlier applicants who could still receive one key.
type Rivals { count: Size = 0, is_a_best_choice: Bool = false, last: Size? = none }
  claim if @last is not none or @is_a_best_choice { @count > 0 }

// Call it on a desk that has been settled.
pub fn Outlook.of(state: Desk) -> Outlook {
  proved require is_settled(state.applications)

  // Each open application, and no other, is given its best remaining choice and its true obstacles.
  claim are_true_up_to(state.applications.size, state.applications, result.waits)

  // The reviews are just those that could still matter.
  claim every id: ChoiceId {
    result.reviews.has(id) == could_matter(state.applications, id)
  }

  // Nobody is told to wait for nothing, and applicants never just wait for one another.
  claim every _, wait in result.waits { not wait.obstacles.is_empty() }
  claim result.reviews.is_empty()
    == every application in state.applications { application.outcome is not :open }

  spec line = state.applications
  var waits = Map<Size, Wait>(), reviews = List<(Int, ChoiceId)>(), rivals = Map<Str, Rivals>()
  for done, position in state.queue {
    // The applications passed so far have their waits and reviews.
    invariant are_true_up_to(reached(line, state.queue, done), line, waits)
    invariant are_listed_up_to(reached(line, state.queue, done), 0, line, reviews)

    // `rivals` knows which keys they could still receive.
    invariant every key: Str {
      has_rival(rivals, key) == is_wanted_before(line, reached(line, state.queue, done), key)
    }

    // It also knows which of those are someone's best choice.
    invariant every key: Str {
      has_best_rival(rivals, key) == is_best_before(line, reached(line, state.queue, done), key)
    }

    application = state.applications[position]
    if application.outcome is not :open { continue }
    var live_above = 0
    for rank, choice in application.choices {
      invariant live_above >= 0
      invariant are_listed_up_to(position, rank, line, reviews)
      invariant (live_above == 0)
        == every higher in 0..rank { is_lost(line, position, application.choices[higher]) }
      invariant are_true_up_to(if live_above == 0 { position } else { position + 1 }, line, waits)
      invariant every key: Str {
        has_rival(rivals, key)
          == (is_wanted_before(line, position, key) or any higher in 0..rank {
            not is_lost(line, position, application.choices[higher])
              and application.choices[higher].key == key
          })
      }

      invariant every key: Str {
        has_best_rival(rivals, key)
          == (is_best_before(line, position, key) or any higher in 0..rank {
            is_best(line, position, application.choices, higher)
              and application.choices[higher].key == key
          })
      }

      prove state.is_live(position, choice) == not is_lost(line, position, choice)
      if not state.is_live(position, choice) { continue }
      edit earlier = rivals.get_or_insert(choice.key, Rivals {})
      if live_above == 0 {
        waits[position] = Wait { rank, obstacles: obstacles(choice, earlier) }
      }

      // A review is the more promising, the fewer other choices have to fall through before its
      // verdict is needed.
      if choice.needs_review() {
        reviews.push((live_above + earlier.count_before(position), ChoiceId { position, rank }))
      }

      earlier.add(position, is_their_best: live_above == 0)
      live_above += 1
    }
  }

  proof first_in_line_needs_a_review(line)

  // Ties stay in arrival order, so the first applicant in line is never starved.
  reviews.sort_by_int(((doubts, _)) => doubts)
  Outlook { waits, reviews: reviews.map(((_, id)) => id) }
}

fn obstacles(best: Choice, earlier: Rivals) -> List<Obstacle> {
  claim result.has(:review) == (best.status is :unreviewed)
  claim result.has(:review_delayed) == (best.status is :delayed)
  claim result.has(:earlier_choice) == earlier.is_a_best_choice
  claim result.has(:earlier_fallback) == (earlier.count > 0 and not earlier.is_a_best_choice)

  var found = List<Obstacle>()
  if best.needs_review() {
    found.push(if best.status is :delayed { :review_delayed } else { :review })
  }

  if earlier.count > 0 {
    found.push(if earlier.is_a_best_choice { :earlier_choice } else { :earlier_fallback })
  }

  found
}

// An applicant who lists two spellings of a name is one rival, and not their own.
fn Rivals.add(edit self, position: Size, is_their_best: Bool = false) {
  if @last != position { @count += 1 }
  @last = position
  if is_their_best { @is_a_best_choice = true }
}

fn Rivals.count_before(self, position: Size) -> Int {
  if @last == position { @count - 1 } else { @count }
}

// The terms that the claims use. They call none of the code above.

// This is README.md's table of obstacles.
pub spec fn is_true_wait(line: [Application], position: Int, wait: Wait) -> Bool {
  choices = line.get(position)?.choices else return false
  best = choices.get(wait.rank) else return false
  is_best(line, position, choices, wait.rank)
    and wait.obstacles.has(:review) == (best.status is :unreviewed)
    and wait.obstacles.has(:review_delayed) == (best.status is :delayed)
    and wait.obstacles.has(:earlier_choice) == is_best_before(line, position, best.key)
    and wait.obstacles.has(:earlier_fallback)
      == (is_wanted_before(line, position, best.key)
        and not is_best_before(line, position, best.key))
}

// Whether this key is that of an earlier applicant's best remaining choice.
spec fn is_best_before(line: [Application], position: Int, key: Str) -> Bool {
  any earlier, other in line {
    earlier < position and other.outcome is :open and any rank, choice in other.choices {
      is_best(line, earlier, other.choices, rank) and choice.key == key
    }
  }
}

pub spec fn are_true_up_to(end: Int, line: [Application], waits: Map<Size, Wait>) -> Bool {
  (every position, wait in waits {
    position < end
      and position < line.size
      and line[position].outcome is :open
      and is_true_wait(line, position, wait)
  })
    and every position, application in line {
      if position < end and application.outcome is :open { waits.has(position) }
    }
}

pub spec fn could_matter(line: [Application], id: ChoiceId) -> Bool {
  application = line.get(id.position) else return false
  choice = application.choices.get(id.rank) else return false
  application.outcome is :open
    and choice.status is :unreviewed | :delayed
    and not is_lost(line, id.position, choice)
}

spec fn are_listed_up_to(
  position: Int,
  rank: Int,
  line: [Application],
  reviews: [(Int, ChoiceId)],
) -> Bool {
  every id: ChoiceId {
    (any review in reviews { review.1 == id })
      == (could_matter(line, id)
        and (id.position < position or (id.position == position and id.rank < rank)))
  }
}

spec fn has_rival(rivals: Map<Str, Rivals>, key: Str) -> Bool {
  rivals.get(key) is some(found) and found.count > 0
}

spec fn has_best_rival(rivals: Map<Str, Rivals>, key: Str) -> Bool {
  rivals.get(key) is some(found) and found.is_a_best_choice
}

// Nobody is ahead of the first open application, so only a review can be holding it up.
proof fn first_in_line_needs_a_review(line: [Application]) {
  require is_settled(line), line.size <= 1 << 48
  claim if any application in line { application.outcome is :open } {
    any id: ChoiceId { could_matter(line, id) }
  }

  if line.find_where(application => application.outcome is :open) is some(position) {
    choices = line[position].choices
    if choices.find_where(choice => not is_lost(line, position, choice)) is some(rank) {
      prove could_matter(line, ChoiceId { position, rank })
    }
  }
}
