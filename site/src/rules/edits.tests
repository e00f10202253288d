import ./generated { SmallProblem }
import ./wording { sentence }

// Each clause as the engineer reads it.
fn sentences(problem: Problem) -> List<(Text, Bool)> {
  problem.clauses.map(clause => (sentence(clause, problem.settings), clause.is_on))
}

test "deleting a setting leaves every sentence that doesn't have its name" (small: SmallProblem) {
  original = small.built()
  for at, setting in original.settings {
    var problem = copy original
    remove_setting(edit problem, at)
    expect problem.settings == original.settings.filter(other => other.name != setting.name)
    expect sentences(problem)
      == sentences(original).filter(((text, _)) => not text.contains(setting.name))
  }
}
