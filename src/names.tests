const dubai = Rules {
  same_spellings: [["u", "o", "oo", "ou"], ["m", "mm"], ["", "'"], [" and ", "&"]],
  same_words: [["mohammed", "muhammad", "mohd"], ["limited", "ltd"]],
  ignored_words: ["the", "al", "ltd", "llc", "L.L.C.", "free zone"],
}

fn clash(rules: Rules, first: Str, second: Str) -> Bool {
  matcher = Matcher(rules)
  expect matcher.key(first) is not none and matcher.key(second) is not none
  matcher.key(first) == matcher.key(second)
}

test "case, accents, punctuation and invisible characters never count" {
  expect clash(Rules {}, "Café Noor", "  CAFE--noor! ")
  expect clash(Rules {}, "Noor", "No\u{200b}or")
  expect clash(Rules {}, "Noor 24", "Ｎｏｏｒ ٢٤")
  expect clash(Rules {}, "أَمَل", "امـــل")
}

test "other letters, digits and vowel marks do count" {
  expect not clash(Rules {}, "Noor", "Nour")
  expect not clash(Rules {}, "Noor 24", "Noor 25")
  expect not clash(Rules {}, "कुल", "कल")
}

test "spellings in a group are the same, and the longest is matched first" {
  expect clash(dubai, "Noor", each("Nour", "Nur", "Nor"))
  expect clash(dubai, "Sa'id", "Said")
  expect clash(dubai, "Salt&Sand", "Salt and Sand")
  expect not clash(dubai, "Noor", "Nar")
}

test "groups of spellings that overlap work together, in either order" {
  var groups: List<List<Text>> = [["ks", "x"], ["k", "q"], ["c", "K"]]
  if each(false, true) { groups.reverse() }
  expect clash(Rules { same_spellings: groups }, "Max", each("Maks", "Macs", "Maqs"))
}

test "a word that a spelling stands for is respelled too" {
  rules = Rules { same_spellings: [[" and ", "&"], ["e", "a"]], ignored_words: ["and"] }
  expect clash(rules, "Salt Sand", each("Salt & Sand", "Salt and Sand"))
}

test "words in a group are the same, however they're spelled" {
  expect clash(dubai, "Mohamed Foods", each("Muhammad Foods", "Mouhamad Foods", "Mohd. Foods"))
  expect not clash(dubai, "Mohd Foods", "Mohdi Foods")
}

test "ignored words and phrases are left out, but only whole ones" {
  expect clash(dubai, "Noor", each("The Al-Noor L.L.C.", "Noor Free Zone LLC", "Noor Limited"))
  expect not clash(dubai, "Noor", each("Alnoor", "Noor Zone", "Free Noor"))
}

test "a name may have nothing left" {
  expect Matcher(dubai).key(each("", " - ", "The L.L.C.")) is none
}

test "the comparison says whether order and spaces count" (compare: Comparison) {
  rules = Rules { compare }
  expect clash(rules, "Gulf Star", "Star Gulf") == (compare == :words_in_any_order)
  expect clash(rules, "Gulf Star", "Gulfstar") == (compare == :letters)
}

test "a rule that can't be followed is refused" {
  expect Matcher(Rules { same_words: [["a", "b"], ["b", "c"]] }) fails :in_two_groups("b")
  expect Matcher(Rules { same_words: [["fz", "free zone"]] }) fails :not_one_word("free zone")
  expect Matcher(Rules { same_spellings: [["h", ""]] }) fails :empty("")
  expect Matcher(Rules { ignored_words: ["&"] }) fails :empty("&")
}

test "adding ignored words never makes a name different" (name: Text) {
  matcher = Matcher(dubai)
  expect matcher.key("The, {name}, LLC") == matcher.key(name)
}
