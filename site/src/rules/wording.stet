// Clauses, writes and dead ends in words.
import ./clauses { Clause, Comparison, Relation }
import ./impasse { Impasse, Party }
import ./mild { Plan }
import ./problem { Problem, Step }
import ./settings { Kind, Setting, Value }

// The short name of the clause at a position.
pub fn tag(at: Size) -> Text { "C{at + 1}" }

// Joins names as in "a, b and c".
pub fn listed(names: [Text]) -> Text {
  if names.size <= 1 { return names.join("") }
  "{names[..names.size - 1].join(", ")} and {names[names.size - 1]}"
}

pub fn tags(positions: [Size]) -> Text { listed(positions.map(tag)) }

pub fn verb(relation: Relation, kind: Kind) -> Text {
  if kind != :mode { relation.symbol } else if relation == :equal { "is" } else { "is not" }
}

fn phrase(comparison: Comparison, settings: [Setting]) -> Text {
  left = settings[comparison.setting]
  start = "{left.name} {verb(comparison.relation, left.kind)}"
  other = comparison.other else return "{start} {left.show(comparison.amount)}"
  if comparison.amount == 0 { return "{start} {settings[other].name}" }
  sign = if comparison.amount > 0 { "+" } else { "−" }
  "{start} {settings[other].name} {sign} {left.show(comparison.amount.abs())}"
}

pub fn sentence(clause: Clause, settings: [Setting]) -> Text {
  var text = ""
  if not clause.conditions.is_empty() {
    text.add("When {clause.conditions.map(each => phrase(each, settings)).join(" and ")}, ")
  }

  if clause.locked is some(locked) { text.add("{settings[locked].name} changes only while ") }
  text + clause.needs.map(need => phrase(need, settings)).join(" or ")
}

pub fn names(problem: Problem, settings: [Size]) -> Text {
  listed(settings.map(at => problem.settings[at].name))
}

pub fn assignment(setting: Setting, value: Value) -> Text {
  "{setting.name} → {setting.show(value)}"
}

// A setting's detour limits, if it has any.
pub fn limits_of(setting: Setting) -> Text? {
  limits = setting.limits
  if not limits.unticked.is_empty() {
    var ticked = List<Text>()
    for at, option in setting.options {
      if limits.admit(at) { ticked.push(option) }
    }

    return "Detour only through {ticked.join(", ")}"
  }

  match (limits.lowest, limits.highest) {
    (some(low), some(high)) => "Detour from {setting.entry(low)} to {setting.show(high)}"
    (some(low), none) => "Detour no lower than {setting.show(low)}"
    (none, some(high)) => "Detour no higher than {setting.show(high)}"
    (none, none) => none
  }
}

// The writes that lead to a dead end.
pub fn lead_up(problem: Problem, plan: Plan) -> Text {
  writes = plan.steps.map(step => assignment(problem.settings[step.setting], step.value()))
  "{listed(writes)}. {if plan.may_be_harsh { "Milder writes may exist. " } else { "" }}But then:"
}

// Whether a party is only in the way, and can't get out of it by a write of its own.
spec fn is_immovable(party: Party) -> Bool { party.wanted is none and not party.can_make_way }

pub fn headline(problem: Problem, impasse: Impasse) -> Text {
  claim every party in impasse.parties {
    if is_immovable(party) {
      result.contains("{problem.settings[party.setting].name} blocks ")
    }
  }

  circles = impasse.circles().map(circle => "{names(problem, circle)} block one another.")
  var causes = List<Text>(), asides = List<Text>()
  for at, party in impasse.parties {
    invariant every it in impasse.parties[..at] {
      if is_immovable(it) {
        problem.settings.get(it.setting) is some(setting)
          and any cause in causes { cause.starts_with("{setting.name} blocks ") }
      }
    }

    (name, waiting) = (problem.settings[party.setting].name, names(problem, impasse.held_up_by(at)))
    if party.can_make_way {
      asides.push("{name} holds up {waiting}. It can detour, but that isn't enough.")
    } else if party.wanted is none {
      causes.push("{name} blocks {waiting}.")
    } else if not impasse.waits.any(wait => wait.from == at) {
      causes.push("{name} is blocked by a clause about itself.")
    }
  }

  sentences = if circles.is_empty() { causes + asides } else { circles + causes }

  // Each cause is one of the sentences, and so is in the headline.
  proof joining_keeps(sentences)
  sentences.join(" ")
}

// Joining sentences loses none of them.
proof fn joining_keeps(sentences: [Text]) {
  claim every it in sentences { sentences.join(" ").contains(it) }

  if sentences.size > 1 { joining_keeps(sentences[..sentences.size - 1]) }
}

pub fn plight(party: Party, setting: Setting) -> Text {
  // So any setting that's marked in one of these two ways is named by the headline.
  claim if party.wanted is none {
    is_immovable(party)
      == (result.ends_with("may not detour") or result.ends_with("can't help alone"))
  }

  held = setting.show(party.held)
  if party.wanted is some(wanted) { return "{held} → {setting.show(wanted)}" }
  if party.can_make_way { return "{held}, can detour" }
  if setting.may_detour { "{held}, can't help alone" } else { "{held}, may not detour" }
}

// Cuts text to fit a drawing, where it can't wrap.
pub fn shortened(text: Str, most: Size) -> Text {
  if text.char_count() <= most { return text }
  var start = ""
  for char in text.chars {
    if start.char_count() + 1 >= most { break }
    start.push_char(char)
  }

  "{start}…"
}

pub fn numbered_lines(problem: Problem, steps: [Step]) -> Text {
  var text = ""
  for at, step in steps {
    text.add("{at + 1}. {assignment(problem.settings[step.setting], step.value())}\n")
  }

  text
}
