// The event loop. It waits for requests and for reviews at the same time, and has the clerk deal
// with whatever has come.
import io
import json
import tasks
import ./clerk { Clerk }
import ./input { Input }
import ./journal { Journal }
import ./messages { Notice }
import ./reviews { Reviews }

pub type Ending = all_decided | reviews_stuck

type Worker { clerk: Clerk, journal: Journal, reviews: Reviews, input: Input }

// Works until the input has ended, and no review that could decide anything is getting anywhere.
pub fn run(take clerk: Clerk, take journal: Journal, take options: reviews.Options) -> Ending {
  // The clerk hears only the verdicts that reviews have given, each for the name that it was about.
  claim before Clerk.hear(_, id, verdict) {
    last Reviews.collect returned verdicts and verdicts.has((id, verdict))
  }

  // Nobody is told anything until it has been saved.
  claim before announce(notices) {
    last Clerk.finish_round returned round
      and notices == round.notices
      and last Journal.save(_, changes) returned _
      and changes == round.changes
  }

  // No round is finished and then dropped, since later ones are built on it.
  claim before announce(_) { Clerk.finish_round.calls.size == Journal.save.calls.size }

  // A restart repeats only the last round's notices, so the earlier ones have to have been sent.
  claim before Journal.save(_, _) {
    announce.calls.size == Journal.save.calls.size and announce never failed
  }

  claim before Journal.mark_all_sent(_) {
    announce.calls.size == Journal.save.calls.size and announce never failed
  }

  claim never uses Stdout except [announce]

  // Even after a failure, the reviewers are asked to stop, and so get time to clean up.
  claim Reviews.stop_all called

  var worker = Worker { clerk, journal, reviews: Reviews(options), input: Input() }
  ending = worker.work() catch e {
    worker.reviews.stop_all()
    fail e
  }

  worker.reviews.stop_all()
  ending
}

fn Worker.work(edit self) -> Ending {
  // It reports that everyone is decided only if they are.
  claim if succeeds {
    (result is :all_decided)
      == every application in @clerk.state.applications { application.outcome is not :open }
  }

  loop {
    round = @clerk.finish_round()
    @journal.save(round.changes)
    announce(round.notices)
    @reviews.want(round.reviews)
    if not @input.is_open and @reviews.are_done_or_stuck() {
      @journal.mark_all_sent()
      return if round.reviews.is_empty() { :all_decided } else { :reviews_stuck }
    }

    while not @wait_for_news() {}
  }
}

// Keeps the reviews going until something happens, and returns whether the clerk has heard of
// anything.
fn Worker.wait_for_news(edit self) -> Bool {
  // No round can begin partway through a file.
  claim if succeeds and @input.is_file { not @input.is_open }

  @reviews.fill_slots(@clerk.state)
  @reviews.enforce_time_limit()
  (_, first_read) = tasks.race(() => @reviews.wait(), () => @input.wait())
  verdicts = @reviews.collect()
  for (id, verdict) in verdicts { @clerk.hear(id, verdict) }

  has_input = @input.gather(first_read, (number, line) => @clerk.read_line(number, line))
  has_input or not verdicts.is_empty()
}

fn announce(notices: [Notice]) {
  claim if succeeds and not notices.is_empty() { io.write_stdout returned _ }

  if notices.is_empty() { return }
  io.write_stdout(notices.map(notice => json.encode(notice) + "\n").join(""))
}
