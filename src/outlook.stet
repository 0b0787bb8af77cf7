// What's in each open application's way, and which reviews are most worth starting. Nothing here
// can affect who gets a name.
import ./desk { Choice, Desk }

pub type Obstacle =
  | review            // The name's review hasn't ended.
  | review_delayed    // Its review failed to give a verdict, and is being tried again.
  | earlier_choice    // It clashes with an earlier applicant's best remaining choice.
  | earlier_fallback  // It only clashes with names that earlier applicants may yet fall back on.

// The best choice that an applicant has left, and why they can't have it yet.
pub data Wait { rank: Size, obstacles: List<Obstacle> }

pub data ChoiceId { position: Size, rank: Size }

pub data Outlook {
  waits: Map<Size, Wait> = Map(),  // By position, in arrival order.
  reviews: List<ChoiceId> = [],    // Every review that could still matter, most promising first.
}

// The earlier applicants who could still receive one key.
data Rivals { count: Size = 0, is_a_best_choice: Bool = false, last: Size? = none }

// Call it on a desk that has been settled.
pub fn Outlook.of(state: Desk) -> Outlook {
  var waits = Map<Size, Wait>(), reviews = List<(Int, ChoiceId)>(), rivals = Map<Str, Rivals>()
  for position, application in state.applications {
    if application.outcome is not :open { continue }
    var live_above = 0
    for rank, choice in application.choices {
      if not state.is_live(choice) { continue }
      edit earlier = rivals.get_or_insert(choice.key, Rivals {})
      if live_above == 0 {
        waits[position] = Wait { rank, obstacles: obstacles(choice, earlier) }
      }

      // A review is the more promising, the fewer other choices have to fall through before its
      // verdict is needed.
      if choice.needs_review() {
        reviews.push((live_above + earlier.count_before(position), ChoiceId { position, rank }))
      }

      earlier.add(position, is_best: live_above == 0)
      live_above += 1
    }
  }

  // Ties stay in arrival order, so the first applicant in line is never starved.
  reviews.sort_by_int(((doubts, _)) => doubts)
  Outlook { waits, reviews: reviews.map(((_, id)) => id) }
}

fn obstacles(best: Choice, earlier: Rivals) -> List<Obstacle> {
  var found = List<Obstacle>()
  if best.needs_review() {
    found.push(if best.status is :delayed { :review_delayed } else { :review })
  }

  if earlier.count > 0 {
    found.push(if earlier.is_a_best_choice { :earlier_choice } else { :earlier_fallback })
  }

  found
}

// An applicant who lists two spellings of a name is one rival, and not their own.
fn Rivals.add(edit self, position: Size, is_best: Bool = false) {
  if @last != position { @count += 1 }
  @last = position
  if is_best { @is_a_best_choice = true }
}

fn Rivals.count_before(self, position: Size) -> Int {
  if @last == position { @count - 1 } else { @count }
}
