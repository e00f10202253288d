// Clauses in words.
import ./clauses { Clause, Comparison }
import ./settings { Setting }

// The short name of the clause at a position.
pub fn tag(at: Size) -> Text { "C{at + 1}" }

// Joins names as in "a, b and c".
pub fn listed(names: [Text]) -> Text {
  if names.size <= 1 { return names.join("") }
  "{names[..names.size - 1].join(", ")} and {names[names.size - 1]}"
}

pub fn tags(positions: [Size]) -> Text { listed(positions.map(tag)) }

fn phrase(comparison: Comparison, settings: [Setting]) -> Text {
  left = settings[comparison.setting]
  if left.kind == :mode {
    verb = if comparison.relation == :equal { "is" } else { "is not" }
    return "{left.name} {verb} {left.show(comparison.amount)}"
  }

  start = "{left.name} {comparison.relation.symbol}"
  other = comparison.other else return "{start} {left.show(comparison.amount)}"
  if comparison.amount == 0 { return "{start} {settings[other].name}" }
  sign = if comparison.amount > 0 { "+" } else { "−" }
  "{start} {settings[other].name} {sign} {left.show(comparison.amount.abs())}"
}

pub fn sentence(clause: Clause, settings: [Setting]) -> Text {
  var text = ""
  if not clause.conditions.is_empty() {
    text.add("When {clause.conditions.map(each => phrase(each, settings)).join(" and ")}, ")
  }

  if clause.locked is some(locked) { text.add("{settings[locked].name} changes only while ") }
  text + clause.needs.map(need => phrase(need, settings)).join(" or ")
}
