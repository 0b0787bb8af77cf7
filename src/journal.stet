// The desk's memory between runs: its setup, and then each round's changes. A round is saved before
// any of its notices is sent, and its notices are sent before the next round is saved.
import io
import json { Json }
import server/wal
import ./clerk { Changes, Clerk }
import ./editions { Edition, newest_edition }
import ./names { Matcher, Rules }

data Setup { rules: Rules, edition: Edition }

type Entry =
  | setup(Setup)
  | rules(Rules)  // The setup of a desk from before there were editions.
  | changes(Changes)
  | all_sent  // The last round's notices were sent.

Entry is Json { is_saved = true }

// The desk was started under other rules.
pub data RulesChanged {}

// The saved requests and verdicts don't lead to the saved decisions.
pub data DoesNotReplay {}

// After a crash, the log has to be copied before it can be relied on, and that failed.
pub data NotSafeOnDisk {}

// No desk has been started in the folder.
pub data NoDesk {}

data Saved { setup: Setup? = none, history: List<Changes> = [], is_all_sent: Bool = true }

pub type Journal { log: wal.BlockingLog }

// Opens or creates the journal, keeps other workers out of it, and returns it with a clerk who is
// up to date.
pub fn Journal.open(folder: Path, rules: Rules) -> (Journal, Clerk) {
  // No worker starts on a desk whose history hasn't been found to lead to its decisions.
  claim if succeeds { Clerk.catch_up returned true }

  // Nor on one that a power cut could still take back, since the worker announces what it has read.
  claim if succeeds { wal.BlockingLog.is_ok returned true }

  // Opening a journal creates it, so a new desk's rules are checked first.
  if not exists(folder) { _ = Matcher(rules, newest_edition) }

  (log, Saved { setup: saved, history, is_all_sent }) = open_log(folder)

  // Only a desk with no history is new.
  edition = saved?.edition else if history.is_empty() { newest_edition } else { Edition.first }
  setup = Setup { rules, edition }
  matcher = Matcher(rules, edition)
  var journal = Journal { log }
  if saved is none { journal.append(:setup(setup)) } else if saved != setup { fail RulesChanged {} }

  var clerk = replay(matcher, history)
  if not is_all_sent and history.last() is some(changes) { clerk.repeat_notices(changes) }
  (journal, clerk)
}

// Returns an up-to-date clerk for `--list`, which is given no rules and starts no desk. So it uses
// the saved rules, and if it can't, the desk is damaged.
pub fn open_to_list(folder: Path) -> Clerk {
  claim if succeeds {
    Clerk.catch_up returned true and wal.BlockingLog.is_ok returned true
  }

  // Nothing is added to the journal, so the next worker still sends the notices that are owed.
  claim wal.BlockingLog.append never called

  if not is_started(folder) { fail NoDesk {} }
  (_, saved) = open_log(folder)
  setup = saved.setup else fail DoesNotReplay {}
  matcher = Matcher(setup.rules, setup.edition) catch _ { fail DoesNotReplay {} }
  replay(matcher, saved.history)
}

fn replay(take matcher: Matcher, history: [Changes]) -> Clerk {
  var clerk = Clerk(matcher)
  if not clerk.catch_up(history) { fail DoesNotReplay {} }
  clerk
}

fn open_log(folder: Path) -> (wal.BlockingLog, Saved) {
  var saved = Saved {}
  log = wal.open_blocking(folder, "journal", record => {
    entry = json.decode_saved<Entry>(record) catch _ { return false }
    saved.is_all_sent = entry is not :changes(_)
    match take entry {
      :setup(found) => saved.setup = found
      :rules(found) => saved.setup = Setup { rules: found, edition: :first }
      :changes(changes) => saved.history.push(changes)
      :all_sent => {}
    }

    true
  })

  if not log.is_ok() { fail NotSafeOnDisk {} }
  (log, saved)
}

fn exists(folder: Path) -> Bool {
  io.exists("{folder}/journal.0") or io.exists("{folder}/journal.1")
}

// It only reads, since opening a journal that a first run left half made would create the rest.
fn is_started(folder: Path) -> Bool {
  if not exists(folder) { return false }
  var has_records = false
  wal.read(folder, "journal", _ => {
    has_records = true
    true
  })

  has_records
}

pub fn Journal.save(edit self, changes: Changes) {
  claim if succeeds and changes != Changes {} {
    any wal.BlockingLog.append(_, record) returned _ {
      record == json.encode(Entry.changes(changes)).bytes
    }
  }

  if changes != Changes {} { @append(:changes(changes)) }
}

// Spares the next run from repeating the last round's notices.
pub fn Journal.mark_all_sent(edit self) { @append(:all_sent) }

fn Journal.append(edit self, entry: Entry) { @log.append(json.encode(entry)) }
