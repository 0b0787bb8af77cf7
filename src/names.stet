// When two company names clash. Each name is reduced to a key, and names with the same key clash.
// characters.stet removes the differences that never count, and then the desk's rules apply here.
import json { Json }
import ./characters { fold, has_mixed_alphabets, is_in_word }
import ./editions { Edition, newest_edition }
import ./replacement { Replacement }

// The rules as the desk supplies them. README.md describes each field.
pub data Rules {
  same_spellings: List<List<Text>> = [],
  same_words: List<List<Text>> = [],
  ignored_words: List<Text> = [],
  compare: Comparison = :words_in_order,
}

pub type Comparison = words_in_order | words_in_any_order | letters

pub Rules is Json

// A rule that can't be followed as it's written. Each case holds the entry that's at fault.
pub type BadRule = in_two_groups(Text) | not_one_word(Text) | empty(Text) | kept_apart(Text)

pub fn BadRule.message(self) -> Text {
  match self {
    :in_two_groups(entry) => "{json.quote(entry)} is in two groups, which should be joined"
    :not_one_word(entry) => "{json.quote(entry)} in same_words isn't one word"
    :empty(entry) => "{json.quote(entry)} has nothing to match"
    :kept_apart(entry) =>
      "{json.quote(entry)} in same_spellings doesn't come out the same as the first of its group"
  }
}

// The rules, ready to use. They apply in the order of these fields, and each rule's own entries
// have been through the steps before it, so that an entry covers all of its spellings.
pub type Matcher {
  edition: Edition,
  last_listed: Map<Char, Size> = Map(),  // The last group of `same_spellings` with each character.
  spellings: List<Replacement<Char>> = [],
  words: Map<Text, Text> = Map(),
  ignored: Replacement<Text> = Replacement([]),
  comparison: Comparison,
}

pub fn Matcher.new(rules: Rules, edition: Edition = newest_edition) -> Matcher {
  // From the second edition on, the spellings of a group are the same name.
  claim if succeeds and edition is not :first {
    every group in rules.same_spellings {
      every spelling in group { result.key(spelling) == result.key(group[0]) }
    }
  }

  var matcher = Matcher { edition, comparison: rules.compare }
  for at, group in rules.same_spellings {
    for char in group.flat_map(entry => fold(entry, edition)) { matcher.last_listed[char] = at }
  }

  for group in rules.same_spellings { matcher.add_spellings(group) }
  for group in rules.same_words { matcher.add_words(group) }
  for entry in rules.ignored_words {
    phrase = matcher.standard_words(entry)
    if phrase.is_empty() { fail BadRule.empty(entry) }
    matcher.ignored.add(phrase)
  }

  if edition.has(:checked_spellings) { matcher.check_spellings(rules.same_spellings) }
  matcher
}

// Returns none if the rules leave nothing of the name, as they might of "The Company LLC".
pub fn Matcher.key(self, name: Str) -> Text? {
  words = @ignored.apply(@standard_words(name))
  if words.is_empty() { return none }
  match @comparison {
    :words_in_order => words.join(" ")
    :words_in_any_order => words.sorted().join(" ")
    :letters => words.join("")
  }
}

pub fn Matcher.mixes_alphabets(self, name: Str) -> Bool {
  @edition.has(:checked_alphabets) and has_mixed_alphabets(fold(name, @edition))
}

fn Matcher.add_spellings(edit self, group: [Text]) {
  shared_gap: Char? = if @edition.has(:shared_gaps) { ' ' } else { none }

  // An empty group is kept too, since `last_listed` counts it.
  var replacement = Replacement(@respell(group.first() else ""), shared_gap)
  for at, entry in group {
    spelling = @respell(entry)
    if not spelling.is_empty() {
      replacement.add(spelling)
    } else if at > 0 {  // An empty first entry leaves the rest of the group out of names.
      fail BadRule.empty(entry)
    }
  }

  @spellings.push(replacement)
}

// One group can change letters that a later one needed, and so keep that one's spellings apart.
fn Matcher.check_spellings(self, groups: [List<Text>]) {
  claim succeeds == every group in groups {
    every spelling in group { @key(spelling) == @key(group[0]) }
  }

  for group in groups {
    for spelling in group {
      if @key(spelling) != @key(group[0]) { fail BadRule.kept_apart(spelling) }
    }
  }
}

fn Matcher.add_words(edit self, group: [Text]) {
  standard = @only_word(group.first() else return)
  for entry in group {
    word = @only_word(entry)
    if @words.get(word) is some(other) and other != standard { fail BadRule.in_two_groups(entry) }
    @words[word] = standard
  }
}

fn Matcher.only_word(self, entry: Str) -> Text {
  words = @spelled_words(entry)
  if words.size != 1 { fail BadRule.not_one_word(entry) }
  words[0]
}

fn Matcher.standard_words(self, text: Str) -> List<Text> {
  @spelled_words(text).map(word => @words.get(word) else word)
}

fn Matcher.spelled_words(self, text: Str) -> List<Text> {
  var words = List<Text>(), word = ""

  // The spaces around the text let a spelling treat the first and last words like the others.
  for char in @respell(" {text} ") + [' '] {
    if is_in_word(char) {
      word.push_char(char)
    } else if not word.is_empty() {
      words.push(replace(edit word, ""))
    }
  }

  words
}

fn Matcher.respell(self, text: Str) -> List<Char> {
  var chars = @with_plain_gaps(fold(text, @edition), next_group: 0)
  for at, group in @spellings {
    chars = @with_plain_gaps(group.apply(chars), next_group: at + 1)
  }

  chars
}

// Makes each gap between words one space, so that a space in a spelling matches however it's typed.
fn Matcher.with_plain_gaps(self, chars: [Char], next_group: Int) -> List<Char> {
  var plain = List<Char>()
  plain.reserve(chars.size)
  for char in chars {
    if is_in_word(char) or (char != ' ' and @is_literal(char, next_group)) {
      plain.push(char)
    } else if plain.last() != ' ' {
      plain.push(' ')
    }
  }

  plain
}

// Whether this group sees the punctuation as it's written, and not as a gap.
fn Matcher.is_literal(self, punctuation: Char, group: Int) -> Bool {
  last = @last_listed.get(punctuation) else return false
  group <= last or not @edition.has(:punctuation_as_later_gap)
}
