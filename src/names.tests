import random { Rng }
import ./plain_names { gaps, letters, unseen }

const dubai = Rules {
  same_spellings: [["u", "o", "oo", "ou"], ["m", "mm"], ["", "'"], [" and ", "&"]],
  same_words: [["mohammed", "muhammad", "mohd"], ["limited", "ltd"]],
  ignored_words: ["the", "al", "ltd", "llc", "L.L.C.", "free zone"],
}

fn clash(rules: Rules, first: Str, second: Str) -> Bool {
  matcher = Matcher(rules)
  expect matcher.key(first) is not none and matcher.key(second) is not none
  matcher.key(first) == matcher.key(second)
}

test "case, accents, punctuation and invisible characters never count" {
  expect clash(Rules {}, "Café Noor", "  CAFE--noor! ")
  expect clash(Rules {}, "Noor", "No\u{200b}or")
  expect clash(Rules {}, "Noor 24", "Ｎｏｏｒ ٢٤")
  expect clash(Rules {}, "أَمَل", "امـــل")
}

test "other letters, digits and vowel marks do count" {
  expect not clash(Rules {}, "Noor", "Nour")
  expect not clash(Rules {}, "Noor 24", "Noor 25")
  expect not clash(Rules {}, "कुल", "कल")
}

test "spellings in a group are the same, and the longest is matched first" {
  expect clash(dubai, "Noor", each("Nour", "Nur", "Nor"))
  expect clash(dubai, "Sa'id", "Said")
  expect clash(dubai, "Salt&Sand", "Salt and Sand")
  expect not clash(dubai, "Noor", "Nar")
}

test "groups of spellings that overlap work together, in either order" {
  var groups: List<List<Text>> = [["ks", "x"], ["k", "q"], ["c", "K"]]
  if each(false, true) { groups.reverse() }
  expect clash(Rules { same_spellings: groups }, "Max", each("Maks", "Macs", "Maqs"))
}

test "a word that a spelling stands for is respelled too" {
  rules = Rules { same_spellings: [[" and ", "&"], ["e", "a"]], ignored_words: ["and"] }
  expect clash(rules, "Salt Sand", each("Salt & Sand", "Salt and Sand"))
}

test "words in a group are the same, however they're spelled" {
  expect clash(dubai, "Mohamed Foods", each("Muhammad Foods", "Mouhamad Foods", "Mohd. Foods"))
  expect not clash(dubai, "Mohd Foods", "Mohdi Foods")
}

test "ignored words and phrases are left out, but only whole ones" {
  expect clash(dubai, "Noor", each("The Al-Noor L.L.C.", "Noor Free Zone LLC", "Noor Limited"))
  expect not clash(dubai, "Noor", each("Alnoor", "Noor Zone", "Free Noor"))
}

test "a name may have nothing left" {
  expect Matcher(dubai).key(each("", " - ", "The L.L.C.")) is none
}

test "the comparison says whether order and spaces count" (compare: Comparison) {
  rules = Rules { compare }
  expect clash(rules, "Gulf Star", "Star Gulf") == (compare == :words_in_any_order)
  expect clash(rules, "Gulf Star", "Gulfstar") == (compare == :letters)
}

test "a rule that can't be followed is refused" {
  expect Matcher(Rules { same_words: [["a", "b"], ["b", "c"]] }) fails :in_two_groups("b")
  expect Matcher(Rules { same_words: [["fz", "free zone"]] }) fails :not_one_word("free zone")
  expect Matcher(Rules { same_spellings: [["h", ""]] }) fails :empty("")
  expect Matcher(Rules { ignored_words: ["&"] }) fails :empty("&")
}

test "adding ignored words never makes a name different" (name: Text) {
  matcher = Matcher(dubai)
  expect matcher.key("The, {name}, LLC") == matcher.key(name)
}

fn draw_letters(edit rng: Rng) -> Text {
  var text = ""
  for _ in 0..=rng.below(2) {
    text.add(letters[rng.below(letters.size)].0)
    if rng.below(4) == 0 { text.add(unseen[rng.below(unseen.size)]) }
  }

  text
}

fn draw_gap(edit rng: Rng) -> Text { gaps[rng.below(gaps.size)] }

// Most entries are one word. The rest are a phrase, some punctuation or nothing.
fn draw_entry(edit rng: Rng, odd_one_in: Int) -> Text {
  if rng.below(odd_one_in) > 0 { return draw_letters(edit rng) }
  match rng.below(6) {
    0 => ""
    1 => draw_gap(edit rng)
    else => draw_letters(edit rng) + draw_gap(edit rng) + draw_letters(edit rng)
  }
}

fn draw_entries(edit rng: Rng, odd_one_in: Int) -> List<Text> {
  List.filled_by(rng.below(4), _ => draw_entry(edit rng, odd_one_in))
}

fn draw_rules(edit rng: Rng) -> Rules {
  Rules {
    same_spellings: List.filled_by(rng.below(4), _ => draw_entries(edit rng, odd_one_in: 5)),
    same_words: List.filled_by(rng.below(3), _ => draw_entries(edit rng, odd_one_in: 20)),
    ignored_words: draw_entries(edit rng, odd_one_in: 3),
    compare: Comparison.all[rng.below(3)],
  }
}

// It's made mostly of the rules' own entries, so that they often apply.
fn draw_name(edit rng: Rng, rules: Rules) -> Text {
  entries = (rules.same_spellings + rules.same_words).flat_map(group => group) + rules.ignored_words
  var name = ""
  for _ in 0..=rng.below(5) {
    name.add(entries.get(rng.below(entries.size + 2)) else draw_letters(edit rng))
    if rng.below(4) > 0 { name.add(draw_gap(edit rng)) }
  }

  name
}

test "drawn rules and names get the keys that README.md's rules give" (seed: u64) {
  var rng = random.new(seed)
  for _ in 0..10 {
    rules = draw_rules(edit rng)
    if not plain_names.can_follow(rules) {
      expect Matcher(rules) fails _
      continue
    }

    matcher = Matcher(rules)
    for _ in 0..5 {
      name = draw_name(edit rng, rules)
      expect (rules, name, matcher.key(name)) == (rules, name, plain_names.key(name, rules))
    }
  }
}

test "whatever else the rules say, the entries of a group come out the same" (seed: u64) {
  var rng = random.new(seed)
  for _ in 0..10 {
    rules = draw_rules(edit rng)
    if not plain_names.can_follow(rules) { continue }
    matcher = Matcher(rules)
    for group in rules.same_spellings + rules.same_words {
      expect group.all(entry => matcher.key(entry) == matcher.key(group[0]))
    }

    expect rules.ignored_words.all(entry => matcher.key(entry) is none)
  }
}

test "two groups of words may share their first" {
  expect clash(Rules { same_words: [["co", "company"], ["co", "corp"]] }, "Company", "Corp")
}
