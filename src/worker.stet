// The event loop. It waits for requests and for reviews at the same time, and has the clerk deal
// with whatever has come.
import error
import io
import json
import streams
import system
import tasks
import ./clerk { Clerk }
import ./journal { Journal }
import ./messages { Notice }
import ./reviews { Reviews }

pub type Ending = all_decided | reviews_stuck

// This much of what's waiting in a pipe arrives together. Without a limit, a sender who never
// pauses would hold up the notices.
const batch_bytes = 64 << 10

type Worker {
  clerk: Clerk,
  journal: Journal,
  reviews: Reviews,
  lines: streams.LineReader = streams.LineReader.new(system.no_limit),
  is_input_a_file: Bool,
  is_input_open: Bool = true,
}

// Works until the input has ended, and no review that could decide anything is getting anywhere.
pub fn run(take clerk: Clerk, take journal: Journal, take options: reviews.Options) -> Ending {
  // The clerk hears only the verdicts that reviews have given, each for the name that it was about.
  claim before Clerk.hear(_, id, verdict) {
    last Reviews.collect returned verdicts and verdicts.has((id, verdict))
  }

  // Nobody is told anything until it has been saved.
  claim before announce(notices) {
    last Clerk.finish_round returned round
      and notices == round.notices
      and last Journal.save(_, changes) returned _
      and changes == round.changes
  }

  // No round is finished and then dropped, since later ones are built on it.
  claim before announce(_) { Clerk.finish_round.calls.size == Journal.save.calls.size }

  // A restart repeats only the last round's notices, so the earlier ones have to have been sent.
  claim before Journal.save(_, _) {
    announce.calls.size == Journal.save.calls.size and announce never failed
  }

  claim before Journal.mark_all_sent(_) {
    announce.calls.size == Journal.save.calls.size and announce never failed
  }

  claim never uses Stdout except [announce]

  // Even after a failure, the reviewers are asked to stop, and so get time to clean up.
  claim Reviews.stop_all called

  var worker = Worker {
    clerk,
    journal,
    reviews: Reviews(options),
    is_input_a_file: is_input_a_file(),
  }

  ending = worker.work() catch e {
    worker.reviews.stop_all()
    fail e
  }

  worker.reviews.stop_all()
  ending
}

fn Worker.work(edit self) -> Ending {
  // It reports that everyone is decided only if they are.
  claim if succeeds {
    (result is :all_decided)
      == every application in @clerk.state.applications { application.outcome is not :open }
  }

  loop {
    round = @clerk.finish_round()
    @journal.save(round.changes)
    announce(round.notices)
    @reviews.want(round.reviews)
    if not @is_input_open and @reviews.are_done_or_stuck() {
      @journal.mark_all_sent()
      return if round.reviews.is_empty() { :all_decided } else { :reviews_stuck }
    }

    while not @take_in_news() {}
  }
}

// Waits for something to happen, and returns whether the clerk has heard of anything.
fn Worker.take_in_news(edit self) -> Bool {
  // No round can begin partway through a file.
  claim if succeeds and @is_input_a_file { not @is_input_open }

  @reviews.fill_slots(@clerk.state)
  @reviews.enforce_time_limit()
  is_input_open = @is_input_open
  (_, input) = tasks.race(() => @reviews.wait(), () => next_input(is_input_open))
  verdicts = @reviews.collect()
  for (id, verdict) in verdicts { @clerk.hear(id, verdict) }

  has_input = is_input_open and @read_batch(input)
  has_input or not verdicts.is_empty()
}

// Goes on from a first read to all that arrives with it, and returns whether anything had come.
fn Worker.read_batch(edit self, take first: Stdin.read) -> Bool {
  var size = @take_in(first)
  if @is_input_a_file {
    while @is_input_open { _ = @take_in(Stdin.read(batch_bytes)) }
  }

  // Asking for one byte more shows whether a pipe has closed behind a full batch.
  while @is_input_open and size <= batch_bytes {
    more = @take_in(waiting_input(batch_bytes + 1 - size))
    if more == 0 { break }
    size += more
  }

  size > 0 or not @is_input_open
}

// Returns how many bytes came.
fn Worker.take_in(edit self, take input: Stdin.read) -> Size {
  match take input {
    :ok(bytes) => {
      size = bytes.size
      @read_lines(bytes)
      return size
    }
    :closed => {
      @is_input_open = false
      @read_lines([])
    }
    :timed_out | :canceled => {}
    :failed(reason) => fail error.other("the input can't be read: {reason}")
    :malformed => fail error.other("the input can't be read")
  }

  0
}

// `stat_file` overlooks a file that's open for writing too, or has been partly read. /dev/stdin
// shows those, where the system has it.
fn is_input_a_file() -> Bool {
  Stdin.stat_file() is :ok(_) or (io.stat("/dev/stdin") catch _ { none })?.kind == :file
}

fn next_input(is_open: Bool) -> Stdin.read {
  if is_open { return Stdin.read(batch_bytes) }
  _ = tasks.sleep(forever)
  :canceled
}

// The read is canceled as soon as it has to wait. A short time limit wouldn't do, since on a busy
// machine that can run out before the read is tried.
fn waiting_input(max_bytes: Int) -> Stdin.read {
  tasks.race(() => {}, () => Stdin.read(max_bytes)).1
}

fn Worker.read_lines(edit self, take bytes: List<u8>) {
  while @lines.next_from_buffer(edit bytes, not @is_input_open) {
    @clerk.read_line(@lines.number, @lines.line())
  }
}

fn announce(notices: [Notice]) {
  claim if succeeds and not notices.is_empty() { io.write_stdout returned _ }

  if notices.is_empty() { return }
  io.write_stdout(notices.map(notice => json.encode(notice) + "\n").join(""))
}
