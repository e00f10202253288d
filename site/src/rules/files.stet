// A problem as the text of a file.
import json
import ./edits { Refusal }
import ./problem { Problem }

pub fn text_of(problem: Problem) -> Text { json.pretty(json.encode(problem)) }

pub fn read_problem(text: Str) -> Problem {
  // A misspelled field would otherwise be skipped, and leave a clause meaning something else.
  json.decode_strict<Problem>(text) catch e {
    fail Refusal { reason: "That isn't a file of settings and clauses: {e}" }
  }
}
