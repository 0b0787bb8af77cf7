// Replaces runs of letters or of words with a standard one. It goes from left to right, and takes
// the longest run that matches.

pub type Replacement<T: Equal + Copy + Owned> {
  standard: List<T>,
  shared_gap: T?,  // One of these can both end a run and begin the next.
  // Both lists are longest first.
  runs: List<List<T>> = [],
  runs_after_gap: List<List<T>> = [],  // What's left to match of those that begin with the gap.
}

pub fn Replacement.new<T: Equal + Copy + Owned>(
  take standard: List<T>,
  take shared_gap: T? = none,
) -> Replacement<T> {
  Replacement { standard, shared_gap }
}

pub fn Replacement.add(edit self, run: [T]) {
  require not run.is_empty()

  insert_by_size(edit @runs, run)

  // A run that's only the gap has nothing left to match.
  if run[0] == @shared_gap and run.size > 1 { insert_by_size(edit @runs_after_gap, run[1..]) }
}

pub fn Replacement.apply(self, items: [T]) -> List<T> {
  var replaced = List<T>(), at = 0, has_ended_on_gap = false
  while at < items.size {
    if @match_size(items[at..], has_ended_on_gap) is some(size) {
      replaced.extend(@standard)
      at += size
      has_ended_on_gap = items[at - 1] == @shared_gap
    } else {
      replaced.push(items[at])
      at += 1
      has_ended_on_gap = false
    }
  }

  replaced
}

// A run that begins on the gap where the last one ended is further left, so it comes first.
fn Replacement.match_size(self, rest: [T], has_ended_on_gap: Bool) -> Size? {
  if has_ended_on_gap and longest_at_start(@runs_after_gap, rest) is some(size) { return size }
  longest_at_start(@runs, rest)
}

fn insert_by_size<T: Copy + Owned>(edit runs: List<List<T>>, run: [T]) {
  runs.insert(runs.partition_point(other => other.size >= run.size), copy run)
}

// The size of the longest run that the items begin with. Neither they nor any run is empty, and
// comparing the first item alone rules out most runs quickly.
fn longest_at_start<T: Equal>(runs: [List<T>], items: [T]) -> Size? {
  runs.first_where(run => run[0] == items[0] and items.first_items(run.size) == run)?.size
}
