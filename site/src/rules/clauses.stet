// Clauses, and whether they hold. A clause names a setting by its position, and a configuration is
// a list with a value for each setting.
import ./meaning/rejections { compares, is_named }
import ./settings { Setting, Value }

pub table Relation | symbol: Str | opposite: Relation {
  at_most          | "≤"         | :above
  below            | "<"         | :at_least
  at_least         | "≥"         | :below
  above            | ">"         | :at_most
  equal            | "="         | :unequal
  unequal          | "≠"         | :equal
}

// Compares a setting with `amount`, or with the `other` setting plus `amount`.
pub data Comparison { setting: Size, relation: Relation, other: Size? = none, amount: Value = 0 }

// When all the `conditions` are true, at least one of the `needs` has to be. A clause with a
// `locked` setting applies only just before that setting changes, and any other applies always.
pub data Clause {
  conditions: List<Comparison> = [],
  locked: Size? = none,
  needs: List<Comparison>,
  is_on: Bool = true,
}

pub fn Comparison.holds(self, values: [Value]) -> Bool {
  left = values[@setting]
  right: Int = if @other is some(other) { values[other] + @amount } else { @amount }
  match @relation {
    :at_most => left <= right
    :below => left < right
    :at_least => left >= right
    :above => left > right
    :equal => left == right
    :unequal => left != right
  }
}

pub fn Comparison.negated(self) -> Comparison {
  Comparison { ..self, relation: @relation.opposite }
}

pub fn Clause.holds(self, values: [Value]) -> Bool {
  @needs.any(need => need.holds(values)) or not @conditions.all(each => each.holds(values))
}

// A mode is only compared with one of its options, and a quantity with another of its kind.
pub fn Comparison.suits(self, settings: [Setting]) -> Bool {
  left = settings.get(@setting) else return false
  if left.kind == :mode {
    return @other is none and @relation is :equal | :unequal and 0 <= @amount <= left.high
  }

  other = @other else return true
  other < settings.size and other != @setting and settings[other].kind == left.kind
}

pub fn Clause.suits(self, settings: [Setting]) -> Bool {
  if @locked is some(locked) and locked >= settings.size { return false }
  not @needs.is_empty()
    and @needs.all(need => need.suits(settings))
    and @conditions.all(condition => condition.suits(settings))
}

// The positions of the settings that a clause names, each once.
pub fn Clause.mentions(self) -> List<Size> {
  claim every setting: Size { result.has(setting) == is_named(setting, self) }

  var named = Set<Size>()
  if @locked is some(locked) { named.add(locked) }
  comparisons = @conditions + @needs
  for done, comparison in comparisons {
    invariant every setting: Size {
      named.has(setting)
        == (@locked == setting or any at in 0..done { compares(comparisons[at], setting) })
    }

    named.add(comparison.setting)
    if comparison.other is some(other) { named.add(other) }
  }

  named.keys()
}

pub fn Clause.map_comparisons(self, change: fn(Comparison) -> Comparison) -> Clause {
  Clause { ..self, conditions: @conditions.map(change), needs: @needs.map(change) }
}
