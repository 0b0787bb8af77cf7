// A plain version of README.md's rules for names, written from that page. It shares only types
// with the real one, and knows no Unicode but the characters below.
import ./editions { Edition }
import ./names { Rules }

// Each character that drawn names are made of, and what's left of it once the differences that
// never count are gone. `as_read` has the differences between editions.
pub const letters = [
  ("a", "a"),
  ("A", "a"),
  ("Á", "a"),
  ("a\u{301}", "a"),
  ("𝐀", "a"),
  ("ａ", "a"),
  ("s", "s"),
  ("S", "s"),
  ("ß", "ss"),
  ("ℬ", "b"),
  ("b", "b"),
  ("o", "o"),
  ("Ø", "ø"),
  ("ǿ", "ø"),
  ("ي", "ي"),
  ("ی", "ی"),
  ("ﯼ", "ی"),
  ("ا", "ا"),
  ("أ", "ا"),
  ("ﺍ", "ا"),
  ("1", "1"),
  ("١", "1"),
]

pub const unseen = ["\u{200b}", "\u{ad}", "\u{300}", "\u{640}", "\u{64e}", "\u{670}"]
pub const gaps = [" ", "-", "&", "'", ". ", "™"]
const punctuation = ["-", "&", "'", ".", "™"]

fn as_read(text: Str, edition: Edition) -> Text {
  var left: Text = text
  for (written, meant) in letters { left = left.replace(written, meant) }
  for char in unseen { left = left.replace(char, "") }
  match edition {
    :first => left.replace("™", "tm")
    :second | :third => left.replace("ø", "o").replace("ی", "ي")
  }
}

fn rules_as_read(rules: Rules, edition: Edition) -> Rules {
  Rules {
    ..rules,
    same_spellings: rules.same_spellings.map(group => group.map(entry => as_read(entry, edition))),
    same_words: rules.same_words.map(group => group.map(entry => as_read(entry, edition))),
    ignored_words: rules.ignored_words.map(entry => as_read(entry, edition)),
  }
}

fn replace_longest(text: Str, spellings: [Text], standard: Str) -> Text {
  first = text.char_list().first() else return ""
  found = spellings.filter(spelling => spelling != "" and text.starts_with(spelling))
  if found.max_by(spelling => spelling.size) is some(longest) {
    standard + replace_longest(text.trim_prefix(longest), spellings, standard)
  } else {
    "{first}" + replace_longest(text.trim_prefix("{first}"), spellings, standard)
  }
}

// The same, where a gap that one spelling has ended on is still there for the next to begin with.
// Such a gap is at the start of the text, and isn't written out again.
fn replace_sharing_gaps(text: Str, spellings: [Text], standard: Str, starts_used: Bool) -> Text {
  first = text.char_list().first() else return ""
  found = spellings.filter(spelling => {
    spelling != "" and text.starts_with(spelling) and not (starts_used and spelling == " ")
  })

  if found.max_by(spelling => spelling.size) is some(longest) {
    rest = text.trim_prefix(longest.trim_suffix(" "))
    standard + replace_sharing_gaps(rest, spellings, standard, longest.ends_with(" "))
  } else {
    kept: Text = if starts_used { "" } else { "{first}" }
    kept + replace_sharing_gaps(text.trim_prefix("{first}"), spellings, standard, false)
  }
}

// The text as it's seen once `count` groups of `same_spellings` have had their turn.
fn with_plain_gaps(text: Str, rules: Rules, edition: Edition, count: Int) -> Text {
  listing = match edition {
    :first | :second => rules.same_spellings[..]
    :third => rules.same_spellings[count..]
  }

  entries = listing.flat_map(group => group)
  var spaced: Text = text
  for mark in punctuation {
    if not entries.any(entry => entry.contains(mark)) { spaced = spaced.replace(mark, " ") }
  }

  while spaced.contains("  ") { spaced = spaced.replace("  ", " ") }
  spaced
}

// The text as the first `count` groups of `same_spellings` leave it.
fn respelled(text: Str, rules: Rules, edition: Edition, count: Int) -> Text {
  if count == 0 { return with_plain_gaps(text, rules, edition, count) }
  spellings =
    rules.same_spellings[count - 1].map(entry => respelled(entry, rules, edition, count - 1))
  before = respelled(text, rules, edition, count - 1)
  standard = spellings.first() else ""
  after = match edition {
    :first | :second => replace_longest(before, spellings, standard)
    :third => replace_sharing_gaps(before, spellings, standard, starts_used: false)
  }

  with_plain_gaps(after, rules, edition, count)
}

fn spelled_words(text: Str, rules: Rules, edition: Edition) -> List<Text> {
  var spaced = respelled(" {text} ", rules, edition, rules.same_spellings.size)
  for mark in punctuation { spaced = spaced.replace(mark, " ") }
  spaced.words().map(word => copy word)
}

// The first word of each group of `same_words` that has this one.
fn standards(word: Str, rules: Rules, edition: Edition) -> List<Text> {
  rules.same_words
    .map(group => group.flat_map(entry => spelled_words(entry, rules, edition)))
    .filter(words => words.has(word))
    .map(words => words[0])
}

fn standard_words(text: Str, rules: Rules, edition: Edition) -> List<Text> {
  spelled_words(text, rules, edition).map(word => standards(word, rules, edition).first() else word)
}

pub fn key(name: Str, written: Rules, edition: Edition) -> Text? {
  rules = rules_as_read(written, edition)

  // With each word in brackets, only whole words can match.
  phrases = rules.ignored_words.map(entry => bracketed(entry, rules, edition))
  kept = replace_longest(bracketed(as_read(name, edition), rules, edition), phrases, "")
  words = kept.replace("<", "").replace(">", " ").words().map(word => copy word)
  if words.is_empty() { return none }
  match rules.compare {
    :words_in_order => words.join(" ")
    :words_in_any_order => words.sorted().join(" ")
    :letters => words.join("")
  }
}

fn bracketed(text: Str, rules: Rules, edition: Edition) -> Text {
  standard_words(text, rules, edition).map(word => "<{word}>").join("")
}

pub fn can_follow(rules: Rules, edition: Edition) -> Bool {
  has_usable_entries(rules_as_read(rules, edition), edition)
    and (edition is :first or rules.same_spellings.all(group => {
      Set.of(group.map(spelling => key(spelling, rules, edition))).size <= 1
    }))
}

fn has_usable_entries(rules: Rules, edition: Edition) -> Bool {
  for at, group in rules.same_spellings {
    for place, entry in group {
      if place > 0 and respelled(entry, rules, edition, at) == "" { return false }
    }
  }

  for entry in rules.same_words.flat_map(group => group) {
    [word] = spelled_words(entry, rules, edition) else return false
    if Set.of(standards(word, rules, edition)).size > 1 { return false }
  }

  rules.ignored_words.all(entry => not spelled_words(entry, rules, edition).is_empty())
}
