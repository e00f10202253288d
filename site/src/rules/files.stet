// A problem as the text of a file.
import json
import ./names { check_names }
import ./problem { Problem }
import ./refusal { Refusal }

pub fn text_of(problem: Problem) -> Text { json.pretty(json.encode(problem)) }

pub fn read_problem(text: Str) -> Problem {
  // A misspelled field would otherwise be skipped, and leave a clause meaning something else.
  problem = json.decode_strict<Problem>(text) catch e {
    fail Refusal { reason: "That isn't a file of settings and clauses: {e}" }
  }

  for at, setting in problem.settings {
    check_names(setting, problem.settings[..at], none) catch refusal {
      fail Refusal { reason: "That file wasn't opened. {refusal.reason}" }
    }
  }

  problem
}
