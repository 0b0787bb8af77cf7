// The part of matching that's built into the worker. A desk keeps the edition that it was started
// with, so any change to which names clash, or to which names or rules are accepted, needs a new
// edition and a new feature.

// Oldest first. Each has all the features of those before it.
pub type Edition = first | second | third

pub const newest_edition = Edition.third

// Every way in which the editions differ.
pub table Feature          | since: Edition {
  look_alikes              | :second  // Letters such as "ø" are the ones that they look like.
  trademark_symbols        | :second  // "™" and "℠" are symbols, and not letters.
  checked_alphabets        | :second  // An applicant's name can't mix alphabets.
  checked_spellings        | :second  // A group's spellings have to come out the same.
  shared_gaps              | :third   // One gap serves the spellings on both sides of it.
  punctuation_as_later_gap | :third   // Listed punctuation is a gap again after its last group.
}

pub fn Edition.has(self, feature: Feature) -> Bool { Int(self) >= Int(feature.since) }
