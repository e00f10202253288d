// What the claims mean by the changes that a way out may make, and by their being no help. A
// setting's leeway is its Detour switch and its detour limits.
import ../clauses { Clause }
import ../meaning { has_order, may_pass }
import ../problem { Problem }
import ../settings { Setting, Value, no_limits }

// Whether `changed` is the problem with some choice of Detour switches.
pub spec fn differs_only_in_detours(problem: Problem, changed: Problem) -> Bool {
  changed.clauses == problem.clauses
    and changed.settings.size == problem.settings.size
    and every at, setting in changed.settings {
      setting == Setting { ..problem.settings[at], may_detour: setting.may_detour }
    }
}

// Whether `changed` is the problem with some choice of Detour switches and of limits.
pub spec fn differs_only_in_leeway(problem: Problem, changed: Problem) -> Bool {
  changed.clauses == problem.clauses
    and changed.settings.size == problem.settings.size
    and every at, setting in changed.settings {
      is_same_but_for_leeway(setting, problem.settings[at])
    }
}

spec fn is_same_but_for_leeway(one: Setting, other: Setting) -> Bool {
  Setting { ..one, may_detour: false, limits: no_limits }
    == Setting { ..other, may_detour: false, limits: no_limits }
}

// Whether `changed` is the problem with the clause at `off` switched off.
pub spec fn has_clause_off(problem: Problem, off: Int, changed: Problem) -> Bool {
  changed.settings == problem.settings
    and changed.clauses.size == problem.clauses.size
    and every at, clause in problem.clauses {
      changed.clauses[at] == Clause { ..clause, is_on: clause.is_on and at != off }
    }
}

// There's no order if just the settings in `extra` are allowed to detour as well, or any fewer.
pub spec fn are_too_few(problem: Problem, extra: [Size]) -> Bool {
  every changed: Problem {
    if differs_only_in_detours(problem, changed) and every at, setting in changed.settings {
      if setting.may_detour { problem.settings[at].may_detour or extra.has(at) }
    } {
      not has_order(changed)
    }
  }
}

// There's no order with any Detour switches and limits that give more leeway only to the `freed`.
pub spec fn are_too_few_to_free(problem: Problem, freed: [Size]) -> Bool {
  every changed: Problem {
    if differs_only_in_leeway(problem, changed) and every at, setting in changed.settings {
      freed.has(at) or every value: Value {
        if may_pass(setting, value) { may_pass(problem.settings[at], value) }
      }
    } {
      not has_order(changed)
    }
  }
}

// There's still no order with the clause at `off` switched off.
pub spec fn is_no_help(problem: Problem, off: Int) -> Bool {
  every changed: Problem {
    if has_clause_off(problem, off, changed) { not has_order(changed) }
  }
}

// No choice of Detour switches and limits gives an order, nor does switching off any one clause.
pub spec fn is_hopeless(problem: Problem) -> Bool {
  every changed: Problem {
    if differs_only_in_leeway(problem, changed)
        or any off in 0..problem.clauses.size { has_clause_off(problem, off, changed) } {
      not has_order(changed)
    }
  }
}
