import random { Rng }
import ./plain_names { gaps, letters, unseen }

const dubai = Rules {
  same_spellings: [["u", "o", "oo", "ou"], ["m", "mm"], ["", "'"], [" and ", "&"]],
  same_words: [["mohammed", "muhammad", "mohd"], ["limited", "ltd"]],
  ignored_words: ["the", "al", "ltd", "llc", "L.L.C.", "free zone"],
}

pub fn clash(rules: Rules, first: Str, second: Str) -> Bool {
  matcher = Matcher(rules)
  expect matcher.key(first) is not none and matcher.key(second) is not none
  matcher.key(first) == matcher.key(second)
}

test "case, accents, punctuation and invisible characters never count" {
  expect clash(Rules {}, "Café Noor", "  CAFE--noor! ")
  expect clash(Rules {}, "Noor", "No\u{200b}or")
  expect clash(Rules {}, "Noor 24", "Ｎｏｏｒ ٢٤")
  expect clash(Rules {}, "أَمَل", "امـــل")
}

test "other letters, digits and vowel marks do count" {
  expect not clash(Rules {}, "Noor", "Nour")
  expect not clash(Rules {}, "Noor 24", "Noor 25")
  expect not clash(Rules {}, "कुल", "कल")
}

test "spellings in a group are the same, and the longest is matched first" {
  expect clash(dubai, "Noor", each("Nour", "Nur", "Nor"))
  expect clash(dubai, "Sa'id", "Said")
  expect clash(dubai, "Salt&Sand", "Salt and Sand")
  expect not clash(dubai, "Noor", "Nar")
}

test "an accent that's typed for an apostrophe can be left out like one" {
  rules = Rules { same_spellings: [["", "'", "´"]], ignored_words: ["llc"] }
  expect clash(rules, "Said", each("Sa´id", "Said LLC"))
}

test "a space in a spelling matches any gap between words" {
  rules = Rules { same_spellings: [[" and ", "&"], ["abdul", "abd al"], ["bnb", "b and b"]] }
  expect clash(rules, "Abd al Rahman", each("Abd-al Rahman", "Abd  al Rahman", "Abdul Rahman"))
  expect clash(rules, "B and B", "B & B")
}

test "a space in a spelling matches either end of a name" {
  rules = Rules { same_spellings: [["a ", "ah "], [" al ", " el "]], ignored_words: ["llc"] }
  expect clash(rules, "Fatimah", each("Fatimah ", "Fatimah LLC", "Fatima"))
  expect clash(rules, "El Noor", each(" El Noor", "Al Noor"))
}

test "spellings that share a gap are still matched from left to right, longest first" {
  matcher = Matcher(Rules { same_spellings: [[" x ", " a ", " b ", " b c ", " c d e "]] })
  expect matcher.key("a b c d e") == "x x d e"
}

test "spellings share a gap even if their group leaves it out" {
  matcher = Matcher(Rules { same_spellings: [["", " ", " co "]] })
  expect matcher.key("Noor Co Co Star") == "noorstar"
}

test "an older desk still misses a spelling straight after another of its group" {
  rules = Rules { same_spellings: [[" mohammed ", " mohd "]] }
  expect Matcher(rules, each(Edition.first, :second)).key("Mohd Mohd") == "mohammed mohd"
}

test "groups of spellings that overlap work together, in either order" {
  var groups: List<List<Text>> = [["ks", "x"], ["k", "q"], ["c", "K"]]
  if each(false, true) { groups.reverse() }
  expect clash(Rules { same_spellings: groups }, "Max", each("Maks", "Macs", "Maqs"))
}

test "a word that a spelling stands for is respelled too" {
  rules = Rules { same_spellings: [[" and ", "&"], ["e", "a"]], ignored_words: ["and"] }
  expect clash(rules, "Salt Sand", each("Salt & Sand", "Salt and Sand"))
}

test "words in a group are the same, however they're spelled" {
  expect clash(dubai, "Mohamed Foods", each("Muhammad Foods", "Mouhamad Foods", "Mohd. Foods"))
  expect not clash(dubai, "Mohd Foods", "Mohdi Foods")
}

test "ignored words and phrases are left out, but only whole ones" {
  expect clash(dubai, "Noor", each("The Al-Noor L.L.C.", "Noor Free Zone LLC", "Noor Limited"))
  expect not clash(dubai, "Noor", each("Alnoor", "Noor Zone", "Free Noor"))
}

test "a name may have nothing left" {
  expect Matcher(dubai).key(each("", " - ", "The L.L.C.")) is none
}

test "the comparison says whether order and spaces count" (compare: Comparison) {
  rules = Rules { compare }
  expect clash(rules, "Gulf Star", "Star Gulf") == (compare == :words_in_any_order)
  expect clash(rules, "Gulf Star", "Gulfstar") == (compare == :letters)
}

test "listed punctuation is literal, and a spelling doesn't reach across a gap" {
  expect not clash(Rules { same_spellings: [["abdul", "abd-al"]] }, "Abdul", "Abd al")
  rules = Rules { same_spellings: [["m", "mm"]], compare: :letters }
  expect not clash(rules, "Dream Maker", "Dreammaker")
}

test "listed punctuation stays literal up to and including the last group that lists it" {
  rules = Rules {
    same_spellings: [
      ["abdul", "abd-al"],
      [],
      [" al ", " el "],
      ["xray", "x-ray"],
      [" co ", " ltd "],
    ],
  }

  expect not clash(rules, "Al Noor", "El-Noor")
  expect clash(rules, "Xray Co", "X-ray-Ltd")
}

test "a rule that can't be followed is refused" {
  expect Matcher(Rules { same_words: [["a", "b"], ["b", "c"]] }) fails :in_two_groups("b")
  expect Matcher(Rules { same_words: [["fz", "free zone"]] }) fails :not_one_word("free zone")
  expect Matcher(Rules { same_spellings: [["h", ""]] }) fails :empty("")
  expect Matcher(Rules { ignored_words: ["&"] }) fails :empty("&")
}

test "a new desk refuses the first spelling that's kept apart from the first of its group" {
  rules = Rules {
    same_spellings: [
      ["a ", "ah "],
      ["abdullah", "ABDULLAH", "Abdallah", "abdellah"],
      ["sah", "zah"],
    ],
  }

  expect Matcher(rules) fails :kept_apart("Abdallah")
  expect Matcher(rules, :first).key("Abdallah") == "abdalla"
  expect Matcher(Rules { ..rules, ignored_words: ["&"] }) fails :empty("&")
}

test "spellings are the same if a later rule joins them, or leaves nothing of either" {
  rules = Rules { same_spellings: [["a ", "ah "], ["abdullah", "abdallah"]] }
  both: List<Text> = ["abdullah", "abdallah"]
  expect clash(Rules { ..rules, same_words: [both] }, "Abdullah Trading", "Abdallah Trading")
  expect clash(Rules { ..rules, ignored_words: both }, "Abdullah Trading", "Abdallah Trading")
  expect Matcher(Rules { ..rules, ignored_words: ["abdullah"] }) fails :kept_apart("abdallah")
}

test "adding ignored words never makes a name different" (name: Text) {
  matcher = Matcher(dubai)
  expect matcher.key("The, {name}, LLC") == matcher.key(name)
}

fn draw_letters(edit rng: Rng) -> Text {
  var text = ""
  for _ in 0..=rng.below(2) {
    text.add(letters[rng.below(letters.size)].0)
    if rng.below(4) == 0 { text.add(unseen[rng.below(unseen.size)]) }
  }

  text
}

fn draw_gap(edit rng: Rng) -> Text { gaps[rng.below(gaps.size)] }

// Most entries are one word. The rest are a phrase, a word beside a gap, just a gap, or nothing.
fn draw_entry(edit rng: Rng, odd_one_in: Int) -> Text {
  if rng.below(odd_one_in) > 0 { return draw_letters(edit rng) }
  match rng.below(8) {
    0 => ""
    1 => draw_gap(edit rng)
    2 => draw_gap(edit rng) + draw_letters(edit rng)
    3 => draw_letters(edit rng) + draw_gap(edit rng)
    else => draw_letters(edit rng) + draw_gap(edit rng) + draw_letters(edit rng)
  }
}

fn draw_entries(edit rng: Rng, odd_one_in: Int) -> List<Text> {
  List.filled_by(rng.below(4), _ => draw_entry(edit rng, odd_one_in))
}

fn draw_rules(edit rng: Rng) -> Rules {
  Rules {
    same_spellings: List.filled_by(rng.below(4), _ => draw_entries(edit rng, odd_one_in: 5)),
    same_words: List.filled_by(rng.below(3), _ => draw_entries(edit rng, odd_one_in: 20)),
    ignored_words: draw_entries(edit rng, odd_one_in: 3),
    compare: Comparison.all[rng.below(3)],
  }
}

// It's made mostly of the rules' own entries, so that they often apply.
fn draw_name(edit rng: Rng, rules: Rules) -> Text {
  entries = (rules.same_spellings + rules.same_words).flat_map(group => group) + rules.ignored_words
  var name = ""
  for _ in 0..=rng.below(5) {
    name.add(entries.get(rng.below(entries.size + 2)) else draw_letters(edit rng))
    if rng.below(4) > 0 { name.add(draw_gap(edit rng)) }
  }

  name
}

test "drawn rules and names get the keys that README.md's rules give" (seed: u64) {
  edition = each(Edition.all)
  var rng = random.new(seed)
  for _ in 0..10 {
    rules = draw_rules(edit rng)
    if not plain_names.can_follow(rules, edition) {
      expect Matcher(rules, edition) fails _
      continue
    }

    matcher = Matcher(rules, edition)
    for _ in 0..5 {
      name = draw_name(edit rng, rules)
      expect (rules, name, matcher.key(name))
        == (rules, name, plain_names.key(name, rules, edition))
    }
  }
}

test "whatever else the rules say, the entries of a group come out the same" (seed: u64) {
  edition = each(Edition.all)
  var rng = random.new(seed)
  for _ in 0..10 {
    rules = draw_rules(edit rng)
    if not plain_names.can_follow(rules, edition) { continue }
    matcher = Matcher(rules, edition)

    // A spelling is put inside a word, since an earlier group may be about the ends of words.
    spellings = rules.same_spellings.map(group => group.map(entry => "z{entry}z"))
    for group in spellings + rules.same_words {
      expect group.all(entry => matcher.key(entry) == matcher.key(group[0]))
    }

    expect rules.ignored_words.all(entry => matcher.key(entry) is none)
  }
}

test "under any rules that a new desk accepts, a group's spellings clash as whole names" (
  seed: u64,
) {
  var rng = random.new(seed)
  for _ in 0..30 {
    // A first group that's about the ends of words often spoils a later one.
    var rules = draw_rules(edit rng)
    if rng.below(2) == 0 {
      rules.same_spellings.insert(0, List.filled_by(3, _ => draw_letters(edit rng) + " "))
    }

    matcher = Matcher(rules) catch _ {
      expect not plain_names.can_follow(rules, newest_edition)
      continue
    }

    for group in rules.same_spellings {
      expect group.all(entry => matcher.key(entry) == matcher.key(group[0]))
    }
  }
}

test "whatever the rules say, only the punctuation that they list changes a key" (seed: u64) {
  unlisted = [" ", "  ", ",", ", ", " / ", "\u{a0}", "—", "،", "´"]  // No drawn rule has these.
  edition = each(Edition.all)
  var rng = random.new(seed)
  for _ in 0..20 {
    rules = draw_rules(edit rng)
    matcher = Matcher(rules, edition) catch _ { continue }
    name = draw_name(edit rng, rules)
    gap = unlisted[rng.below(unlisted.size)]
    for retyped in [name.replace(" ", gap), gap + name, name + gap] {
      expect (rules, name, gap, matcher.key(name)) == (rules, name, gap, matcher.key(retyped))
    }
  }
}

// Each row has ways to write the same words, and no two rows share a word.
const ways_to_write: List<List<Text>> = [
  ["mohammed", "mohd", "md"],
  ["al", "el"],
  ["fz", "free zone"],
  ["", "co", "ltd", "l l c"],
]

// The rules that give each row as a group of spellings with a gap on both sides.
fn draw_whole_word_rules(edit rng: Rng) -> Rules {
  var groups = ways_to_write.map(row => row.map(words => " {words} "))
  rng.shuffle(edit groups)
  Rules { same_spellings: groups }
}

// Returns a name, in which one row often comes several times running, and the key that it should
// have.
fn draw_whole_word_name(edit rng: Rng) -> (Text, Text?) {
  var typed = List<Text>(), meant = List<Text>()
  for _ in 0..=rng.below(3) {
    row = ways_to_write[rng.below(ways_to_write.size)]
    for _ in 0..=rng.below(4) {
      typed.push(row[rng.below(row.size)])
      meant.push(row[0])
    }
  }

  name = typed.join(" ").words().map(word => word + draw_gap(edit rng)).join("")
  meant.retain(words => not words.is_empty())
  (name, if meant.is_empty() { none } else { meant.join(" ") })
}

test "on a new desk, a spelling between gaps is matched whatever comes beside it" (seed: u64) {
  var rng = random.new(seed)
  matcher = Matcher(draw_whole_word_rules(edit rng))
  (name, key) = draw_whole_word_name(edit rng)
  expect (name, matcher.key(name)) == (name, key)
}

test "on a new desk, earlier groups that match nothing in a name don't change its key" (seed: u64) {
  var rng = random.new(seed), rules = draw_whole_word_rules(edit rng)
  for _ in 0..=rng.below(3) {
    rules.same_spellings.insert(0, ["qq", "q{draw_gap(edit rng)}q"])  // No drawn name has a q.
  }

  (name, key) = draw_whole_word_name(edit rng)
  expect (rules, name, Matcher(rules).key(name)) == (rules, name, key)
}

test "under any rules, punctuation that only earlier groups list is a gap like any other" (
  seed: u64,
) {
  var rng = random.new(seed)
  for _ in 0..20 {
    rules = draw_rules(edit rng)
    matcher = Matcher(rules) catch _ { continue }
    earlier: List<List<Text>> = [["qq", "q,q"], ["qqq", "q/q"]]
    with_earlier = Matcher(Rules { ..rules, same_spellings: earlier + rules.same_spellings })
    name = draw_name(edit rng, rules)
    retyped = name.replace(" ", [",", ", ", " / ", "/,"][rng.below(4)])
    expect (rules, retyped, with_earlier.key(retyped)) == (rules, retyped, matcher.key(name))
  }
}

test "two groups of words may share their first" {
  expect clash(Rules { same_words: [["co", "company"], ["co", "corp"]] }, "Company", "Corp")
}
