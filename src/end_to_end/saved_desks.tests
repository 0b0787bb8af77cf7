// Helpers that write a journal by hand, as an earlier run or an older worker left it, or read one.
import server/scenarios { main_host, write_file }
import server/wal
import ../editions { newest_edition }
import ./tool { rules_file }

pub fn save_records(records: [Text]) {
  main_host().run_function(() => {
    var log = wal.open_blocking("desk", "journal", _ => true)
    for record in records { log.append(record) }
    wal.ended(log)
  })
}

pub fn saved_records() -> List<Text> {
  var records = List<Text>()
  main_host().run_function(() => wal.read("desk", "journal", record => {
    records.push(record.utf8_lossy())
    true
  }))

  records
}

pub fn setup_record(edition: Str) -> Text {
  `{"setup":{"rules":` + rules_file + `,"edition":"` + edition + `"}}`
}

// Leaves a desk as an old or a new worker would have, with one round that's written out in the
// saved format.
pub fn save_round(events: [Str], decisions: [Str]) {
  save_records([
    each(`{"rules":` + rules_file + "}", setup_record("second"), setup_record(newest_edition.name)),
    `{"changes":{"events":[` + events.join(",") + `],"decisions":[` + decisions.join(",") + "]}}",
  ])
}

// Events and decisions for `save_round`.
pub const a_applies = `{"request":{"type":"apply","id":"a","names":["Noor","Oasis"]}}`
pub const b_applies = `{"request":{"type":"apply","id":"b","names":["Nour"]}}`
pub const a_is_approved = `{"verdict":[{"position":0,"rank":0},"approved"]}`
pub const b_is_approved = `{"verdict":[{"position":1,"rank":0},"approved"]}`
pub const a_wins = `{"position":0,"outcome":{"awarded":0}}`
pub const b_loses = `{"position":1,"outcome":"unsuccessful"}`

// The ways in which a saved history may not lead to its saved decisions.
pub type Mismatch =
  | award_without_approval
  | award_missing
  | other_name_awarded
  | clashing_awards
  | decided_twice
  | request_for_nobody
  | verdict_for_nobody
  | verdict_for_no_name

pub fn save_mismatch(mismatch: Mismatch) {
  match mismatch {
    :award_without_approval => save_round([a_applies], [a_wins])
    :award_missing => save_round([a_applies, a_is_approved], [])
    :other_name_awarded =>
      save_round([a_applies, a_is_approved], [`{"position":0,"outcome":{"awarded":1}}`])
    :clashing_awards => save_round(
      [a_applies, b_applies, a_is_approved, b_is_approved],
      [a_wins, `{"position":1,"outcome":{"awarded":0}}`],
    )
    :decided_twice => save_round([a_applies, a_is_approved], [a_wins, a_wins])
    :request_for_nobody => save_round([`{"request":{"type":"withdraw","id":"a"}}`], [])
    :verdict_for_nobody => save_round([a_applies, b_is_approved], [])
    :verdict_for_no_name =>
      save_round([a_applies, `{"verdict":[{"position":0,"rank":2},"approved"]}`], [])
  }
}

// Only a desk of the first edition accepts these, since one group spoils the next.
pub const shadowed_spellings = `{"same_spellings":[["a ","ah "],["abdullah","abdallah"]]}`

// What a worker from before there were editions saved, once it had awarded three names under those
// rules. The last of them has Cyrillic letters.
const old_journal = [
  `2184213496 1 `,
  `1919011113 15 {"rules":{"same_spellings":[["a ","ah "],["abdullah","abdallah"]],"same_words":[],"ignored_words":[],"compare":"words_in_order"}}`,
  `2020939148 160 {"changes":{"events":[{"request":{"type":"apply","id":"echo approved #1","names":["Søren"]}},{"request":{"type":"apply","id":"echo approved #2","names":["Soren"]}},{"request":{"type":"apply","id":"echo approved #3","names":["Nооr"]}}],"decisions":[]}}`,
  `4009520994 431 {"changes":{"events":[{"verdict":[{"position":0,"rank":0},"approved"]}],"decisions":[{"position":0,"outcome":{"awarded":0}}]}}`,
  `509196697 574 {"changes":{"events":[{"verdict":[{"position":1,"rank":0},"approved"]}],"decisions":[{"position":1,"outcome":{"awarded":0}}]}}`,
  `3675586557 716 {"changes":{"events":[{"verdict":[{"position":2,"rank":0},"approved"]}],"decisions":[{"position":2,"outcome":{"awarded":0}}]}}`,
  `2398042861 859 "all_sent"`,
  `1152045541 =886`,
]

pub fn save_old_desk() { save_files(shadowed_spellings, old_journal) }

// What a worker of the second edition saved, once it had awarded "Mohammed Mohammed" to the second
// applicant while the review of the first one's "Pearl" was delayed.
const second_edition_journal = [
  `2184213496 1 `,
  `1396284811 15 {"setup":{"rules":{"same_spellings":[[" mohammed "," mohd "]],"same_words":[],"ignored_words":[],"compare":"words_in_order"},"edition":"second"}}`,
  `3713002667 176 {"changes":{"events":[{"request":{"type":"apply","id":"echo approved #1","names":["Pearl"]}},{"request":{"type":"apply","id":"echo approved #2","names":["Mohammed Mohammed"]}}],"decisions":[]}}`,
  `4205744257 386 {"changes":{"events":[{"verdict":[{"position":0,"rank":0},"no_answer"]}],"decisions":[]}}`,
  `1049257833 492 {"changes":{"events":[{"verdict":[{"position":1,"rank":0},"approved"]}],"decisions":[{"position":1,"outcome":{"awarded":0}}]}}`,
  `834396853 635 "all_sent"`,
  `2371612502 =661`,
]

pub fn save_second_edition_desk() {
  save_files(`{"same_spellings":[[" mohammed "," mohd "]]}`, second_edition_journal)
}

fn save_files(rules: Str, journal: [Str]) {
  write_file("rules", rules)
  write_file("desk/journal.0", journal.map(record => "\n{record}\n").join(""))
  write_file("desk/journal.1", "\n{"-".repeat(62)}\n")
}
