// A plain desk that serves one applicant at a time, for whole runs to be compared with.

// Under `tool.rules_file`, names clash if they have the same root.
pub table Name | text: Str  | root: Str {
  noor         | "Noor"     | "noor"
  nour         | "Nour LLC" | "noor"
  oasis        | "Oasis"    | "oasis"
  pearl        | "Pearl"    | "pearl"
  royal        | "Royal"    | "royal"
}

pub type OneAtATime { taken: Set<Text> = Set() }

pub fn OneAtATime.new() -> OneAtATime { OneAtATime {} }

// Returns the decision as `tool.decisions` words it. The reviewer refuses only the royal name.
pub fn OneAtATime.serve(edit self, id: Str, choices: [Name]) -> Text {
  won = choices.first_where(name => name != :royal and not @taken.has(name.root))
  if won is some(name) { @taken.add(name.root) }
  "{id}={won?.text else ""}"
}
