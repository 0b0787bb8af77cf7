import random { Rng }
import unicode
import ./editions { Edition }
import ./plain_clerk { PlainClerk, all_names }
import ./requests { add_name, release }

const rules = names.Rules { same_spellings: [["u", "oo", "ou"]], ignored_words: ["llc"] }

fn Clerk.news(edit self) -> List<Text> {
  @finish_round().notices.map(notice => json.encode(notice))
}

fn Clerk.ask(edit self, line: Str) -> List<Text> {
  @read_line(1, line)
  @news()
}

fn Clerk.tell(edit self, position: Size, rank: Size, verdict: Verdict) -> List<Text> {
  @hear(ChoiceId { position, rank }, verdict)
  @news()
}

// Also checks that the rejection has the request's line number, and that nothing has changed.
fn Clerk.reason_to_reject(edit self, line: Str) -> Text {
  before = copy @state.applications
  @read_line(7, line)
  [:rejected(rejected)] = @finish_round().notices else panic("expected one rejection")
  expect rejected.line == 7 and @state.applications == before
  rejected.reason
}

const amal = `{"type":"apply","id":"amal","names":["Falcon","Noor"]}`
const badr = `{"type":"apply","id":"badr","names":["Nour LLC","Oasis"]}`

fn with_amal_and_badr() -> Clerk {
  var clerk = Clerk(Matcher(rules))
  for line in [amal, badr] { _ = clerk.ask(line) }
  clerk
}

test "applicants hear of each change to their standing, and of nothing else" {
  var clerk = Clerk(Matcher(rules))
  expect clerk.ask(amal)
    == [`{"type":"waiting","id":"amal","name":"Falcon","obstacles":["review"],"passed_over":[]}`]
  expect clerk.ask(badr) == [
    `{"type":"waiting","id":"badr","name":"Nour LLC","obstacles":["review","earlier_fallback"],"passed_over":[]}`,
  ]
  expect clerk.tell(1, 1, :approved).is_empty()
  expect clerk.tell(1, 0, :approved) == [
    `{"type":"waiting","id":"badr","name":"Nour LLC","obstacles":["earlier_fallback"],"passed_over":[]}`,
  ]
  expect clerk.tell(0, 0, :refused("a trademark")) == [
    `{"type":"waiting","id":"amal","name":"Noor","obstacles":["review"],"passed_over":[{"name":"Falcon","why":"refused","reason":"a trademark"}]}`,
    `{"type":"waiting","id":"badr","name":"Nour LLC","obstacles":["earlier_choice"],"passed_over":[]}`,
  ]
  expect clerk.tell(0, 1, :approved) == [
    `{"type":"awarded","id":"amal","name":"Noor","passed_over":[{"name":"Falcon","why":"refused","reason":"a trademark"}]}`,
    `{"type":"awarded","id":"badr","name":"Oasis","passed_over":[{"name":"Nour LLC","why":"taken"}]}`,
  ]
}

test "a withdrawal frees a name for the next in line" {
  var clerk = with_amal_and_badr()
  _ = clerk.tell(1, 0, :approved)
  news = clerk.ask(
    each(`{"type":"withdraw","id":"amal"}`, `{"type":"withdraw_name","id":"amal","name":"Noor"}`)
  )
  expect news.size == 2
  expect news[1] == `{"type":"awarded","id":"badr","name":"Nour LLC","passed_over":[]}`
}

test "a withdrawn name stays withdrawn, whatever its review says" {
  var clerk = with_amal_and_badr()
  _ = clerk.ask(`{"type":"withdraw_name","id":"amal","name":"Falcon"}`)
  expect clerk.tell(0, 0, :approved).is_empty()
  expect clerk.tell(0, 1, :refused(""))[0]
    == `{"type":"unsuccessful","id":"amal","passed_over":[{"name":"Falcon","why":"withdrawn"},{"name":"Noor","why":"refused"}]}`
}

test "a review with no answer isn't a refusal" {
  var clerk = with_amal_and_badr()
  expect clerk.tell(0, 0, :no_answer) == [
    `{"type":"waiting","id":"amal","name":"Falcon","obstacles":["review_delayed"],"passed_over":[]}`,
  ]
  expect clerk.tell(0, 0, :no_answer).is_empty()
  expect clerk.tell(0, 0, :approved)[0].starts_with(`{"type":"awarded","id":"amal","name":"Falcon"`)
}

test "a repeated request changes nothing, and gets the same answer" {
  var clerk = with_amal_and_badr()
  line = each(
    badr,
    `{"type":"withdraw","id":"badr"}`,
    `{"type":"withdraw_name","id":"badr","name":"Oasis"}`,
    `{"type":"status","id":"badr"}`,
    `{"type":"add_name","id":"badr","name":"Pearl"}`,
  )
  first = clerk.ask(line)
  before = copy clerk.state.applications
  expect first.size == 1 and clerk.ask(line) == first
  expect clerk.state.applications == before
}

test "a wrong request is rejected, and changes nothing" {
  (line, reason) = each(
    (`{"type":"apply","id":"amal","names":["Noor"]}`, "another application has this id"),
    (`{"type":"apply","id":" ","names":["A"]}`, "the id is blank"),
    (`{"type":"apply","id":"x","names":[]}`, "there are no names"),
    (`{"type":"apply","id":"x","names":["A","A"]}`, "a name is listed twice"),
    (`{"type":"apply","id":"x","names":["A","LLC"]}`, `"LLC" has no words that count`),
    (`{"type":"apply","id":"x","names":["A\nB"]}`, "has a control character"),
    (`{"type":"apply","id":"x","names":["\u202erooN"]}`, "has a control character"),
    (`{"type":"apply","id":"x\n","names":["A"]}`, "has a control character"),
    (`{"type":"status","id":"x"}`, "no application has this id"),
    (`{"type":"withdraw","id":"amal"}`, "the application is closed"),
    (`{"type":"withdraw_name","id":"amal","name":"Falcon"}`, "the application is closed"),
    (`{"type":"withdraw_name","id":"badr","name":"Noor"}`, `doesn't list "Noor"`),
    (`{"type":"withdraw","id":"badr","name":"Oasis"}`, "name"),
    ("nonsense", "not a request: "),
  )
  var clerk = with_amal_and_badr()
  _ = clerk.tell(0, 0, :approved)
  expect clerk.reason_to_reject(line).contains(reason)
}

// Every edition after the first, so that a new one is tried as soon as it's added.
const alphabet_checking_editions = Edition.all.filter(edition => edition != :first)

fn rejection(edition: Edition, choices: [Text]) -> Text? {
  var clerk = Clerk(Matcher(rules, edition))
  _ = clerk.carry_out(:apply(Form { id: "a", names: choices })) catch e { return e.reason }
  none
}

test "no Latin letter is accepted beside a Cyrillic or Greek one, and any other letter is" {
  edition = each(alphabet_checking_editions)
  for code in 0..0x20000 {
    letter = Char.of(u32(code)) else continue
    if not unicode.is_letter(letter) or unicode.nfkd("{letter}") != "{letter}" { continue }
    script = unicode.script(letter)
    for (name, is_mixed) in [
      ("n{letter}", script is :cyrillic | :greek),
      ("{letter} ж", script is :latin),
      ("λ-{letter}", script is :latin),
    ] {
      expect (name, rejection(edition, [name]) is not none) == (name, is_mixed)
    }
  }
}

test "alphabets are judged without the differences that never count, and before the rules" {
  edition = each(alphabet_checking_editions)
  mixed: Text = each("Ромашка LLC", "𝐍оор", "N𝛐𝛐r", "Nóόr", "µTech", "Ромашка №1")
  expect rejection(edition, ["Oasis", mixed, "Nооr"]) == "{json.quote(mixed)} mixes alphabets"
  expect rejection(:first, [mixed]) is none
}

test "only the letters of one name can mix alphabets" {
  edition = each(alphabet_checking_editions)
  name: Text = each("Ромашка™", "Ромашка℠ ٢٤", "Ром\u{363}ашка", "Noor\u{483} ϶")
  expect rejection(edition, [name, "Oasis", "Ωμέγα"]) is none
}

test "any other reason to reject an application comes before mixed alphabets" {
  edition = each(alphabet_checking_editions)
  other: Text = each("LLC", "A\nB", "Nооr")
  expect rejection(:first, ["Nооr", other]) is some(reason)
    and rejection(edition, ["Nооr", other]) == reason
}

test "a damaged line gets one answer" (position: u16, new_byte: u8?) {
  var line = copy badr.bytes, clerk = Clerk(Matcher(rules))
  at = 1 + Int(position) % (line.size - 1)
  if new_byte is some(byte) { line[at] = byte } else { line.truncate(at) }
  clerk.read_line(1, line)
  expect clerk.news().size == 1
}

test "a new clerk catches up, and repeats a round's notices" {
  var clerk = Clerk(Matcher(rules))
  for line in [amal, badr] { clerk.read_line(1, line) }
  first = clerk.finish_round()
  clerk.hear(ChoiceId { position: 1, rank: 0 }, :approved)
  clerk.read_line(1, `{"type":"withdraw","id":"amal"}`)
  second = clerk.finish_round()

  var next = Clerk(Matcher(rules))
  expect next.catch_up([first.changes, second.changes])
  next.repeat_notices(second.changes)
  expect next.finish_round() == Round { ..second, changes: Changes {} }
}

test "a history that would now end differently is refused" {
  var clerk = Clerk(Matcher(names.Rules {}))
  for line in [amal, badr] { clerk.read_line(1, line) }
  clerk.hear(ChoiceId { position: 1, rank: 0 }, :approved)
  var stricter = Clerk(Matcher(rules))
  expect not stricter.catch_up([clerk.finish_round().changes])
}

fn draw_request(edit rng: Rng, sent: [Request], id_count: Int) -> Request {
  id = "{rng.below(id_count)}"
  names = List.filled_by(1 + rng.below(3), _ => all_names[rng.below(all_names.size)])
  match rng.below(20) {
    0 => :withdraw(Applicant { id })
    1 => :status(Applicant { id })
    2 | 3 => rng.choice(sent) else :status(Applicant { id })
    4..=7 => :withdraw_name(OneName { id, name: names[0] })
    8 => :register(OneName { id, name: names[0] })
    9..=11 => :release(Applicant { id })
    12..=15 => :add_name(OneName { id, name: names[0] })
    else => :apply(Form { id, names })
  }
}

fn draw_verdict(edit rng: Rng) -> Verdict {
  match rng.below(4) {
    0 => :refused("rule {rng.below(9)}")
    1 => :no_answer
    else => :approved
  }
}

test "drawn rounds get a plain clerk's notices, with restarts in between" (seed: u64) {
  var rng = random.new(seed), clerk = Clerk(Matcher(rules)), plain = PlainClerk()
  var history = List<Changes>(), sent = List<Request>(), under_way = List<ChoiceId>()
  has_late_arrivals = each(false, true)  // Some come long after names have been released.
  for count in 1..=25 {
    var rejected = List<(Int, Text?)>()
    for number in 0..rng.below(5) {
      if rng.below(2) == 0 and rng.choice(under_way) is some(id) {
        verdict = draw_verdict(edit rng)
        clerk.hear(id, verdict)
        plain.hear(id, verdict)
      } else {
        request = draw_request(edit rng, sent, if has_late_arrivals { count } else { 8 })
        clerk.read_line(number, json.encode(request))
        if not plain.accepts(request) { rejected.push((number, request.id())) }
        sent.push(request)
      }
    }

    round = clerk.finish_round()
    expect round.notices.filter(notice => notice is not :rejected(_)) == plain.finish_round()
    expect rejected == round.notices.filter_map(notice => {
      if notice is :rejected(found) { (found.line, found.id) } else { none }
    })

    expect clerk.held_names() == plain.held_names()
    history.push(round.changes)
    under_way = round.reviews
    if rng.below(5) == 0 {
      clerk = Clerk(Matcher(rules))
      expect clerk.catch_up(history) and clerk.held_names() == plain.held_names()
      waiting = plain.standings.filter(standing => standing is :waiting(_))
      expect clerk.finish_round()
        == Round { changes: Changes {}, notices: waiting, reviews: under_way }
    }
  }
}

test "a withdrawal wins over an approval that arrives with it" {
  var clerk = with_amal_and_badr()
  clerk.hear(ChoiceId { position: 0, rank: 0 }, :approved)
  news = clerk.ask(`{"type":"withdraw_name","id":"amal","name":"Falcon"}`)
  expect news[0].starts_with(`{"type":"waiting","id":"amal","name":"Noor"`)
}

test "a blank line gets no answer" {
  var clerk = Clerk(Matcher(rules))
  expect clerk.ask(each("", " \t", "\r")).is_empty()
}

const noor = `{"type":"register","id":"L-7","name":"Noor LLC"}`
const noor_is_registered = `{"type":"registered","id":"L-7","name":"Noor LLC"}`

test "a registration takes a name from those who applied earlier, even as it's approved" {
  var clerk = with_amal_and_badr()
  _ = clerk.tell(0, 0, :refused(""))
  is_approved_first = each(false, true)
  if is_approved_first { clerk.hear(ChoiceId { position: 0, rank: 1 }, :approved) }
  clerk.read_line(1, noor)
  if not is_approved_first { clerk.hear(ChoiceId { position: 0, rank: 1 }, :approved) }
  round = clerk.finish_round()
  expect round.notices.map(notice => json.encode(notice)) == [
    `{"type":"unsuccessful","id":"amal","passed_over":[{"name":"Falcon","why":"refused"},{"name":"Noor","why":"taken"}]}`,
    `{"type":"waiting","id":"badr","name":"Oasis","obstacles":["review"],"passed_over":[{"name":"Nour LLC","why":"taken"}]}`,
    noor_is_registered,
  ]
  expect round.reviews == [ChoiceId { position: 1, rank: 1 }]
}

test "a registration may be repeated, clash with another or mix alphabets" {
  var clerk = Clerk(Matcher(rules, each(Edition.all)))
  _ = clerk.ask(noor)
  line = each(
    noor,
    `{"type":"register","id":"L-8","name":"Nur"}`,
    `{"type":"register","id":"L-9","name":"Ромашка LLC"}`,
  )
  expect clerk.ask(line) == [line.replace("register", "registered")]
}

test "a wrong registration, or a withdrawal of one, is rejected for its first fault" {
  (line, reason) = each(
    (`{"type":"register","id":"L-7","name":"Noor"}`, "another application has this id"),
    (`{"type":"register","id":"L-7","name":"LLC"}`, "another application has this id"),
    (`{"type":"register","id":"dana","name":"Pearl"}`, "another application has this id"),
    (`{"type":"apply","id":"L-7","names":["Noor LLC"]}`, "another application has this id"),
    (`{"type":"register","id":" ","name":"Pearl"}`, "the id is blank"),
    (`{"type":"register","id":"x\n","name":"LLC"}`, `"x\n" has a control character`),
    (`{"type":"register","id":"x","name":"Pearl\n"}`, `"Pearl\n" has a control character`),
    (`{"type":"register","id":"x","name":"LLC"}`, `"LLC" has no words that count`),
    (`{"type":"register","id":"x","name":"PEARL llc"}`, `"PEARL llc" clashes with an award`),
    (`{"type":"withdraw","id":"L-7"}`, "the application is closed"),
    (`{"type":"withdraw_name","id":"L-7","name":"Noor LLC"}`, "the application is closed"),
    (`{"type":"withdraw_name","id":"L-7","name":"Oasis"}`, "the application is closed"),
  )
  var clerk = Clerk(Matcher(rules))
  _ = clerk.ask(`{"type":"apply","id":"dana","names":["Pearl"]}`)
  _ = clerk.tell(0, 0, :approved)
  _ = clerk.ask(noor)
  expect clerk.reason_to_reject(line) == reason
}

const noor_is_released = `{"type":"released","id":"L-7","name":"Noor LLC"}`

test "a new clerk repeats the notice of a registration or a release" {
  var clerk = Clerk(Matcher(rules)), history = List<Changes>()
  for (line, notice) in [(noor, noor_is_registered), (release("L-7")[..], noor_is_released)] {
    clerk.read_line(1, line)
    history.push(clerk.finish_round().changes)
    var next = Clerk(Matcher(rules))
    expect next.catch_up(history)
    next.repeat_notices(history[history.size - 1])
    expect next.news() == [notice]
  }
}

test "a released name stays taken for an earlier applicant, who holds nobody up for it" {
  var clerk = Clerk(Matcher(rules))
  for line in [amal, noor, release("L-7"), badr] { clerk.read_line(1, line) }
  round = clerk.finish_round()
  expect round.notices.size == 3 and json.encode(round.notices[1]) == noor_is_released
  expect not round.reviews.has(ChoiceId { position: 0, rank: 1 })
  expect clerk.tell(2, 0, :approved)
    == [`{"type":"awarded","id":"badr","name":"Nour LLC","passed_over":[]}`]

  _ = clerk.ask(release("badr"))
  _ = clerk.tell(0, 1, :approved)
  expect clerk.tell(0, 0, :refused("")) == [
    `{"type":"unsuccessful","id":"amal","passed_over":[{"name":"Falcon","why":"refused"},{"name":"Noor","why":"taken"}]}`,
  ]
}

test "a repeated release doesn't take the name from someone who applied after the first" {
  var clerk = Clerk(Matcher(rules))
  for line in [noor, release("L-7"), badr] { _ = clerk.ask(line) }
  expect clerk.ask(each(noor, release("L-7"))) == [noor_is_released]
  expect clerk.tell(1, 0, :approved)[0].starts_with(`{"type":"awarded","id":"badr","name":"Nour`)
}

test "a release that arrives with its own approval is too early" {
  var clerk = with_amal_and_badr()
  clerk.hear(ChoiceId { position: 0, rank: 0 }, :approved)
  expect clerk.ask(release("amal"))[..2] == [
    `{"type":"rejected","line":1,"id":"amal","reason":"this id holds no name"}`,
    `{"type":"awarded","id":"amal","name":"Falcon","passed_over":[]}`,
  ]
}

test "catching up on a release doesn't award a name that its round then registered" {
  var clerk = with_amal_and_badr(), next = with_amal_and_badr()
  clerk.hear(ChoiceId { position: 0, rank: 0 }, :approved)
  first = clerk.finish_round().changes
  clerk.hear(ChoiceId { position: 1, rank: 0 }, :approved)
  for line in [release("amal")[..], noor, `{"type":"register","id":"L-8","name":"Falcon"}`] {
    clerk.read_line(1, line)
  }

  second = clerk.finish_round().changes
  expect second.events.size == 4 and next.catch_up([first, second])
  expect next.state.applications == clerk.state.applications
}

test "a name that arrives with the verdict that would close its application is still added" {
  var clerk = with_amal_and_badr()
  _ = clerk.tell(0, 0, :refused(""))
  (verdict, standing) = each(
    (Verdict.refused(""), `{"type":"waiting","id":"amal","name":"Pearl"`),
    (Verdict.approved, `{"type":"awarded","id":"amal","name":"Noor"`),
  )
  clerk.hear(ChoiceId { position: 0, rank: 1 }, verdict)
  expect clerk.ask(add_name("amal", "Pearl"))[0].starts_with(standing)
  expect clerk.state.applications[0].choices.map(choice => copy choice.name)
    == ["Falcon", "Noor", "Pearl"]
}

test "an added name holds up a later applicant whose approval arrives with it" {
  var clerk = with_amal_and_badr()
  _ = clerk.tell(1, 0, :refused(""))
  clerk.hear(ChoiceId { position: 1, rank: 1 }, :approved)
  expect clerk.ask(add_name("amal", "Oasis LLC")) == [
    `{"type":"waiting","id":"amal","name":"Falcon","obstacles":["review"],"passed_over":[]}`,
    `{"type":"waiting","id":"badr","name":"Oasis","obstacles":["earlier_fallback"],"passed_over":[{"name":"Nour LLC","why":"refused"}]}`,
  ]
}

test "a name that's already listed only repeats the notice, and doesn't come back" {
  var clerk = with_amal_and_badr()
  _ = match each(0..4) {
    0 => clerk.tell(0, 0, :refused(""))
    1 => clerk.tell(0, 0, :approved)
    2 => clerk.ask(`{"type":"withdraw_name","id":"amal","name":"Falcon"}`)
    else => clerk.ask(`{"type":"withdraw","id":"amal"}`)
  }

  standing = clerk.ask(`{"type":"status","id":"amal"}`)
  before = copy clerk.state.applications
  expect clerk.ask(add_name("amal", "Falcon")) == standing and clerk.state.applications == before
}

test "a name that can't be added is rejected for its first fault" {
  (id, name, reason) = each(
    ("x", "LLC", "no application has this id"),
    ("L-7", "Noor LLC", "the application is closed"),
    ("amal", "LLC", "the application is closed"),
    ("amal", "FALCON", "the application is closed"),
    ("badr", "\n", `"\n" has a control character`),
    ("badr", "Nооr\n", `"Nооr\n" has a control character`),
    ("badr", "LLC", `"LLC" has no words that count`),
    ("badr", "Nооr", `"Nооr" mixes alphabets`),
  )
  var clerk = with_amal_and_badr()
  _ = clerk.tell(0, 0, :approved)
  _ = clerk.ask(noor)
  expect clerk.reason_to_reject(add_name(id, name)) == reason
}

test "only the original application is a repeat, once a name has been added" {
  var clerk = with_amal_and_badr()
  standing = clerk.ask(add_name("amal", "Pearl"))
  expect clerk.ask(amal) == standing
  other = each(amal.replace(`]`, `,"Pearl"]`), amal.replace(`,"Noor"`, ""))
  expect clerk.reason_to_reject(other) == "another application has this id"
}

// Amal still waits, and Badr has been awarded "Oasis".
fn with_later_award() -> Clerk {
  var clerk = with_amal_and_badr()
  _ = clerk.tell(1, 0, :refused(""))
  _ = clerk.tell(1, 1, :approved)
  clerk
}

test "a name that a later applicant was awarded can't be added, even once it's released" {
  var clerk = with_later_award()
  if each(false, true) { _ = clerk.ask(release("badr")) }
  expect clerk.reason_to_reject(add_name("amal", "OASIS")) == `"OASIS" clashes with an award`
}

test "a name that a later applicant was awarded is added if a registration took it too" {
  var clerk = with_later_award()
  for line in [release("badr")[..], `{"type":"register","id":"L-8","name":"Oasis"}`] {
    _ = clerk.ask(line)
  }

  if each(false, true) { _ = clerk.ask(release("L-8")) }
  _ = clerk.ask(add_name("amal", "OASIS"))
  _ = clerk.tell(0, 0, :refused(""))
  expect clerk.tell(0, 1, :refused(""))[0].ends_with(`{"name":"OASIS","why":"taken"}]}`)
}

test "a name that's added after its release is still taken, whoever has won it since" {
  var clerk = Clerk(Matcher(rules))
  _ = clerk.ask(each(noor, `{"type":"apply","id":"L-7","names":["Noor"]}`))
  _ = clerk.tell(0, 0, :approved)
  for line in [`{"type":"apply","id":"dana","names":["Pearl"]}`, release("L-7")[..], badr] {
    _ = clerk.ask(line)
  }

  if each(false, true) { _ = clerk.tell(2, 0, :approved) }
  _ = clerk.ask(add_name("dana", "Nur"))
  expect clerk.tell(1, 0, :refused("")) == [
    `{"type":"unsuccessful","id":"dana","passed_over":[{"name":"Pearl","why":"refused"},{"name":"Nur","why":"taken"}]}`,
  ]
}
