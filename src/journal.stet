// The desk's memory between runs: its rules, and then each round's changes. A round is saved before
// any of its notices is sent, and its notices are sent before the next round is saved.
import json { Json }
import server/wal
import ./clerk { Changes, Clerk }
import ./names { Rules }

type Entry =
  | rules(Rules)
  | changes(Changes)
  | all_sent  // The last round's notices were sent.

Entry is Json { is_saved = true }

// The desk was started under other rules.
pub data RulesChanged {}

// The saved requests and verdicts don't lead to the saved decisions.
pub data DoesNotReplay {}

// After a crash, the log has to be copied before it can be relied on, and that failed.
pub data NotSafeOnDisk {}

pub type Journal { log: wal.BlockingLog }

// Opens or creates the journal, keeps other workers out of it, and brings a new clerk up to date.
pub fn Journal.open(folder: Path, rules: Rules, edit clerk: Clerk) -> Journal {
  // No worker starts on a desk whose history hasn't been found to lead to its decisions.
  claim if succeeds { Clerk.catch_up returned true }

  // Nor on one that a power cut could still take back, since the worker announces what it has read.
  claim if succeeds { wal.BlockingLog.is_ok returned true }

  var saved_rules: Rules? = none, history = List<Changes>(), is_all_sent = true
  log = wal.open_blocking(folder, "journal", record => {
    entry = json.decode_saved<Entry>(record) catch _ { return false }
    is_all_sent = entry is not :changes(_)
    match take entry {
      :rules(first) => saved_rules = first
      :changes(changes) => history.push(changes)
      :all_sent => {}
    }

    true
  })

  if not log.is_ok() { fail NotSafeOnDisk {} }
  var journal = Journal { log }
  if saved_rules is none {
    journal.append(:rules(rules))
  } else if saved_rules != rules {
    fail RulesChanged {}
  }

  if not clerk.catch_up(history) { fail DoesNotReplay {} }
  if not is_all_sent and history.last() is some(changes) { clerk.repeat_notices(changes) }
  journal
}

pub fn Journal.save(edit self, changes: Changes) {
  claim if succeeds and changes != Changes {} {
    any wal.BlockingLog.append(_, record) returned _ {
      record == json.encode(Entry.changes(changes)).bytes
    }
  }

  if changes != Changes {} { @append(:changes(changes)) }
}

// Spares the next run from repeating the last round's notices.
pub fn Journal.mark_all_sent(edit self) { @append(:all_sent) }

fn Journal.append(edit self, entry: Entry) { @log.append(json.encode(entry)) }
