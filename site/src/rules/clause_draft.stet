// A clause while it's being built, when its numbers are still just what has been typed.
import ./clauses { Clause, Comparison, Relation }
import ./edits { read_value }
import ./refusal { Refusal }
import ./settings { Setting }

// For a mode, `amount` is the name of an option.
pub data ComparisonDraft { setting: Size, relation: Relation, other: Size? = none, amount: Text }

pub data ClauseDraft {
  conditions: List<ComparisonDraft> = [],
  locked: Size? = none,
  needs: List<ComparisonDraft>,
  is_on: Bool = true,
}

pub fn ComparisonDraft.about(at: Size, settings: [Setting]) -> ComparisonDraft {
  if settings[at].kind == :mode {
    ComparisonDraft { setting: at, relation: :equal, amount: settings[at].options[0] }
  } else {
    ComparisonDraft { setting: at, relation: :at_most, amount: "" }
  }
}

fn ComparisonDraft.from_comparison(comparison: Comparison, settings: [Setting]) -> ComparisonDraft {
  Comparison { setting, relation, other, amount } = comparison
  typed = if other is not none and amount == 0 { "" } else { settings[setting].entry(amount) }
  ComparisonDraft { setting, relation, other, amount: typed }
}

pub fn ClauseDraft.from_clause(clause: Clause, settings: [Setting]) -> ClauseDraft {
  ClauseDraft {
    conditions: clause.conditions.map(each => ComparisonDraft.from_comparison(each, settings)),
    locked: clause.locked,
    needs: clause.needs.map(each => ComparisonDraft.from_comparison(each, settings)),
    is_on: clause.is_on,
  }
}

fn ComparisonDraft.build(self, settings: [Setting]) -> Comparison {
  left = settings[@setting]
  amount = if left.kind == :mode {
    read_value(left, @amount)
  } else if @amount.is_blank() {
    if @other is none {
      fail Refusal { reason: "Enter a value to compare {left.name} with." }
    }

    0
  } else {
    left.kind.parse(@amount) else fail Refusal { reason: left.kind.why_unreadable(@amount) }
  }

  Comparison { setting: @setting, relation: @relation, other: @other, amount }
}

pub fn ClauseDraft.build(self, settings: [Setting]) -> Clause {
  Clause {
    conditions: @conditions.map(each => each.build(settings)),
    locked: @locked,
    needs: @needs.map(each => each.build(settings)),
    is_on: @is_on,
  }
}
