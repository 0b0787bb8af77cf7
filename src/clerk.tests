const rules = names.Rules { same_spellings: [["u", "oo", "ou"]], ignored_words: ["llc"] }

fn Clerk.news(edit self) -> List<Text> {
  @finish_round().notices.map(notice => json.encode(notice))
}

fn Clerk.ask(edit self, line: Str) -> List<Text> {
  @read_line(1, line)
  @news()
}

fn Clerk.tell(edit self, position: Size, rank: Size, verdict: Verdict) -> List<Text> {
  @hear(ChoiceId { position, rank }, verdict)
  @news()
}

const amal = `{"type":"apply","id":"amal","names":["Falcon","Noor"]}`
const badr = `{"type":"apply","id":"badr","names":["Nour LLC","Oasis"]}`

fn with_amal_and_badr() -> Clerk {
  var clerk = Clerk(Matcher(rules))
  for line in [amal, badr] { _ = clerk.ask(line) }
  clerk
}

test "applicants hear of each change to their standing, and of nothing else" {
  var clerk = Clerk(Matcher(rules))
  expect clerk.ask(amal)
    == [`{"type":"waiting","id":"amal","name":"Falcon","obstacles":["review"],"passed_over":[]}`]
  expect clerk.ask(badr) == [
    `{"type":"waiting","id":"badr","name":"Nour LLC","obstacles":["review","earlier_fallback"],"passed_over":[]}`,
  ]
  expect clerk.tell(1, 1, :approved).is_empty()
  expect clerk.tell(1, 0, :approved) == [
    `{"type":"waiting","id":"badr","name":"Nour LLC","obstacles":["earlier_fallback"],"passed_over":[]}`,
  ]
  expect clerk.tell(0, 0, :refused("a trademark")) == [
    `{"type":"waiting","id":"amal","name":"Noor","obstacles":["review"],"passed_over":[{"name":"Falcon","why":"refused","reason":"a trademark"}]}`,
    `{"type":"waiting","id":"badr","name":"Nour LLC","obstacles":["earlier_choice"],"passed_over":[]}`,
  ]
  expect clerk.tell(0, 1, :approved) == [
    `{"type":"awarded","id":"amal","name":"Noor","passed_over":[{"name":"Falcon","why":"refused","reason":"a trademark"}]}`,
    `{"type":"awarded","id":"badr","name":"Oasis","passed_over":[{"name":"Nour LLC","why":"taken"}]}`,
  ]
}

test "a withdrawal frees a name for the next in line" {
  var clerk = with_amal_and_badr()
  _ = clerk.tell(1, 0, :approved)
  news = clerk.ask(
    each(`{"type":"withdraw","id":"amal"}`, `{"type":"withdraw_name","id":"amal","name":"Noor"}`)
  )
  expect news.size == 2
  expect news[1] == `{"type":"awarded","id":"badr","name":"Nour LLC","passed_over":[]}`
}

test "a withdrawn name stays withdrawn, whatever its review says" {
  var clerk = with_amal_and_badr()
  _ = clerk.ask(`{"type":"withdraw_name","id":"amal","name":"Falcon"}`)
  expect clerk.tell(0, 0, :approved).is_empty()
  expect clerk.tell(0, 1, :refused(""))[0]
    == `{"type":"unsuccessful","id":"amal","passed_over":[{"name":"Falcon","why":"withdrawn"},{"name":"Noor","why":"refused"}]}`
}

test "a review with no answer isn't a refusal" {
  var clerk = with_amal_and_badr()
  expect clerk.tell(0, 0, :no_answer) == [
    `{"type":"waiting","id":"amal","name":"Falcon","obstacles":["review_delayed"],"passed_over":[]}`,
  ]
  expect clerk.tell(0, 0, :no_answer).is_empty()
  expect clerk.tell(0, 0, :approved)[0].starts_with(`{"type":"awarded","id":"amal","name":"Falcon"`)
}

test "a repeated request changes nothing, and gets the same answer" {
  var clerk = with_amal_and_badr()
  line = each(
    badr,
    `{"type":"withdraw","id":"badr"}`,
    `{"type":"withdraw_name","id":"badr","name":"Oasis"}`,
    `{"type":"status","id":"badr"}`,
  )
  first = clerk.ask(line)
  before = copy clerk.state.applications
  expect first.size == 1 and clerk.ask(line) == first
  expect clerk.state.applications == before
}

test "a wrong request is rejected, and changes nothing" {
  (line, reason) = each(
    (`{"type":"apply","id":"amal","names":["Noor"]}`, "another application has this id"),
    (`{"type":"apply","id":" ","names":["A"]}`, "the id is blank"),
    (`{"type":"apply","id":"x","names":[]}`, "there are no names"),
    (`{"type":"apply","id":"x","names":["A","A"]}`, "a name is listed twice"),
    (`{"type":"apply","id":"x","names":["A","LLC"]}`, `"LLC" has no words that count`),
    (`{"type":"apply","id":"x","names":["A\nB"]}`, "has a control character"),
    (`{"type":"apply","id":"x","names":["\u202erooN"]}`, "has a control character"),
    (`{"type":"apply","id":"x\n","names":["A"]}`, "has a control character"),
    (`{"type":"status","id":"x"}`, "no application has this id"),
    (`{"type":"withdraw","id":"amal"}`, "the application is closed"),
    (`{"type":"withdraw_name","id":"amal","name":"Falcon"}`, "the application is closed"),
    (`{"type":"withdraw_name","id":"badr","name":"Noor"}`, `doesn't list "Noor"`),
    (`{"type":"withdraw","id":"badr","name":"Oasis"}`, "name"),
    ("nonsense", "not a request: "),
  )
  var clerk = with_amal_and_badr()
  _ = clerk.tell(0, 0, :approved)
  before = copy clerk.state.applications
  clerk.read_line(7, line)
  [:rejected(rejected)] = clerk.finish_round().notices else panic("expected one rejection")
  expect rejected.line == 7 and rejected.reason.contains(reason)
  expect clerk.state.applications == before
}

test "a damaged line gets one answer" (position: u16, new_byte: u8?) {
  var line = copy badr.bytes, clerk = Clerk(Matcher(rules))
  at = 1 + Int(position) % (line.size - 1)
  if new_byte is some(byte) { line[at] = byte } else { line.truncate(at) }
  clerk.read_line(1, line)
  expect clerk.news().size == 1
}

test "a new clerk catches up, and repeats a round's notices" {
  var clerk = Clerk(Matcher(rules))
  for line in [amal, badr] { clerk.read_line(1, line) }
  first = clerk.finish_round()
  clerk.hear(ChoiceId { position: 1, rank: 0 }, :approved)
  clerk.read_line(1, `{"type":"withdraw","id":"amal"}`)
  second = clerk.finish_round()

  var next = Clerk(Matcher(rules))
  expect next.catch_up([first.changes, second.changes])
  next.repeat_notices(second.changes)
  expect next.finish_round() == Round { ..second, changes: Changes {} }
}

test "a history that would now end differently is refused" {
  var clerk = Clerk(Matcher(names.Rules {}))
  for line in [amal, badr] { clerk.read_line(1, line) }
  clerk.hear(ChoiceId { position: 1, rank: 0 }, :approved)
  var stricter = Clerk(Matcher(rules))
  expect not stricter.catch_up([clerk.finish_round().changes])
}
