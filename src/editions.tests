// Desks rely on matching and accepting names just as they did when they were started. These
// digests were taken from the worker that started them, so if one differs, never update it: put the
// change in a new edition. The drawn cases share nothing with other tests, so that they stay fixed.
import codec
import json
import random { Rng }
import sha256 { Sha256 }
import ./clerk { Clerk }
import ./messages { Form, Request }
import ./names { Comparison, Matcher, Rules }

fn short_hex(hash: Sha256) -> Text { codec.hex(hash.digest()[..8]) }

// It takes in unassigned characters too, since a later version of Unicode could make them letters.
fn digest_of_characters(edition: Edition) -> Text {
  matcher = Matcher(Rules {}, edition)
  var hash = Sha256()
  for code in 0..=0x10ffff {
    char = Char.of(u32(code)) else continue
    hash.add("{matcher.key("n{char}r") else ""} {char.is_unsafe_to_print()}\n")
  }

  short_hex(hash)
}

const pieces = "a|a|h|o|O|ø|Ł|l|tm|™|®|´|о|Ω|ي|ی|ک|١|\u{301}|\u{200b}|\u{202e}| | |-|&"

fn draw_text(edit rng: Rng) -> Text {
  choices = pieces.split('|').list()
  List.filled_by(1 + rng.below(3), _ => choices[rng.below(choices.size)]).join("")
}

fn draw_texts(edit rng: Rng) -> List<Text> {
  List.filled_by(rng.below(4), _ => draw_text(edit rng))
}

// Covers which rules are refused, which applications are rejected, and each name's key.
fn digest_of_drawn_desks(edition: Edition) -> Text {
  var hash = Sha256(), rng = random.new(1)
  for _ in 0..2000 {
    rules = Rules {
      same_spellings: List.filled_by(rng.below(4), _ => draw_texts(edit rng)),
      same_words: List.filled_by(rng.below(3), _ => draw_texts(edit rng)),
      ignored_words: draw_texts(edit rng),
      compare: [Comparison.words_in_order, :words_in_any_order, :letters][rng.below(3)],
    }

    matcher = Matcher(rules, edition) catch _ {
      hash.add("refused\n")
      continue
    }

    var clerk = Clerk(matcher)
    entries = (rules.same_spellings + rules.same_words + [rules.ignored_words]).flat_map(it => it)
    for line in 0..10 {
      name = (rng.choice(entries) else "") + draw_texts(edit rng).join(" ")
      clerk.read_line(line, json.encode(Request.apply(Form { id: "{line}", names: [name] })))
    }

    for application in clerk.state.applications {
      hash.add("{application.id} {application.choices[0].key}\n")
    }
  }

  short_hex(hash)
}

fn draw_among_gaps(edit rng: Rng, most_words: Int) -> Text {
  gaps = [" ", " ", " ", "", "-", "&"]
  var text: Text = gaps[rng.below(gaps.size)]
  for _ in 0..=rng.below(most_words) {
    text.add(["a", "b", "c"][rng.below(3)] + gaps[rng.below(gaps.size)])
  }

  text
}

// Covers spellings that begin or end with a gap, and punctuation that only some groups list.
fn digest_of_drawn_gaps(edition: Edition) -> Text {
  var hash = Sha256(), rng = random.new(1)
  for _ in 0..2000 {
    groups = List.filled_by(1 + rng.below(3), _ => {
      List.filled_by(2 + rng.below(2), _ => draw_among_gaps(edit rng, most_words: 2))
    })

    matcher = Matcher(Rules { same_spellings: groups }, edition) catch _ {
      hash.add("refused\n")
      continue
    }

    for _ in 0..10 {
      hash.add("{matcher.key(draw_among_gaps(edit rng, most_words: 6)) else ""}\n")
    }
  }

  short_hex(hash)
}

table digests(edition: Edition) -> (Str, Str, Str) {
  :first  => ("c283dd6a6cec0084", "e50b1489fa11acdb", "4b1b38902c55c76b")
  :second => ("58f1a9047c6287d3", "bec361b5697032c6", "377aa04b393626a7")
  :third  => ("58f1a9047c6287d3", "952592ec5c08a946", "b705530017fa9737")
}

test "no character is matched differently than it was" {
  set_time_limit(120s)
  edition = each(Edition.all)
  expect digest_of_characters(edition) == digests(edition).0
}

test "no rule or name is matched or accepted differently than it was" {
  edition = each(Edition.all)
  expect digest_of_drawn_desks(edition) == digests(edition).1
}

test "no gap is matched differently than it was" {
  edition = each(Edition.all)
  expect digest_of_drawn_gaps(edition) == digests(edition).2
}
