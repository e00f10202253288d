// Small changes to a problem that has no order, after which it has one.
import ./meaning { has_order }
import ./meaning/ways_out {
  are_too_few, are_too_few_to_free, differs_only_in_detours, differs_only_in_leeway, has_clause_off,
  is_hopeless, is_no_help,
}
import ./problem { Problem }
import ./report { Report }
import ./settings { Setting, no_limits }

// Lifting a setting's limits also turns on its Detour switch.
pub type Concession =
  | allow_detours(settings: List<Size>)
  | lift_limits(settings: List<Size>)
  | switch_off(clause: Size)

pub data Remedy { concession: Concession, writes: Size }

// If a search stopped at its limit, there may be more remedies than those that are offered.
pub data Remedies { offered: List<Remedy>, has_stopped: Bool }

// Whether `changed` is the problem with just this concession made.
spec fn is_applied(concession: Concession, problem: Problem, changed: Problem) -> Bool {
  match concession {
    :allow_detours(settings) => differs_only_in_detours(problem, changed)
      and every at, setting in changed.settings {
        setting.may_detour == (problem.settings[at].may_detour or settings.has(at))
      }
    :lift_limits(settings) => differs_only_in_leeway(problem, changed)
      and every at, setting in changed.settings {
        if settings.has(at) { is_free(setting) } else { setting == problem.settings[at] }
      }
    :switch_off(at) => has_clause_off(problem, at, changed)
  }
}

fn is_free(setting: Setting) -> Bool { setting.may_detour and setting.limits == no_limits }

pub fn Concession.applied_to(self, take problem: Problem) -> Problem {
  claim is_applied(self, old problem, result) and result.marked == (old problem).marked

  match self {
    :allow_detours(settings) => for done, at in settings {
      invariant is_applied(:allow_detours(settings[..done]), old problem, problem)

      problem.settings[at].may_detour = true
    }
    :lift_limits(settings) => for done, at in settings {
      invariant is_applied(:lift_limits(settings[..done]), old problem, problem)

      problem.settings[at].may_detour = true
      problem.settings[at].limits = no_limits
    }
    :switch_off(at) => problem.clauses[at].is_on = false
  }

  problem
}

// Whether the page's own search gives the promised order, once the concession is made.
spec fn keeps_promise(blocked: Report, remedy: Remedy) -> Bool {
  Report(remedy.concession.applied_to(blocked.problem), blocked.effort).order()?.size
    == remedy.writes
}

spec fn offers(offered: [Remedy], concession: Concession) -> Bool {
  any remedy in offered { remedy.concession == concession }
}

// Whether each detour in a set is needed.
spec fn has_none_to_spare(problem: Problem, concession: Concession) -> Bool {
  match concession {
    :allow_detours(set) => set.size <= 1
      or every spared in set { are_too_few(problem, set.filter(at => at != spared)) }
    :lift_limits(set) => set.size <= 1
      or every spared in set { are_too_few_to_free(problem, set.filter(at => at != spared)) }
    :switch_off(_) => true
  }
}

// Whether each single detour that works is offered, or else a set if any does.
spec fn misses_no_detour(problem: Problem, offered: [Remedy]) -> Bool {
  (every at, setting in problem.settings {
    setting.may_detour or offers(offered, :allow_detours([at])) or are_too_few(problem, [at])
  })
    and ((any remedy in offered { remedy.concession is :allow_detours(_) })
      or every changed: Problem {
        if differs_only_in_detours(problem, changed) { not has_order(changed) }
      })
}

// Whether each setting is offered whose limits alone are in the way, and something is if any choice
// of Detour switches and limits works.
spec fn misses_no_limit(problem: Problem, offered: [Remedy]) -> Bool {
  (every at, setting in problem.settings {
    setting.limits == no_limits
      or offers(offered, :allow_detours([at]))
      or offers(offered, :lift_limits([at]))
      or are_too_few_to_free(problem, [at])
  })
    and ((any remedy in offered { remedy.concession is not :switch_off(_) })
      or no_leeway_helps(problem))
}

spec fn no_leeway_helps(problem: Problem) -> Bool {
  every changed: Problem {
    if differs_only_in_leeway(problem, changed) { not has_order(changed) }
  }
}

spec fn misses_no_clause(problem: Problem, offered: [Remedy], count: Int) -> Bool {
  every at, clause in problem.clauses {
    if at < count and clause.is_on { offers(offered, :switch_off(at)) or is_no_help(problem, at) }
  }
}

// Detours come first, since they leave the controller's rules as they are.
pub fn find_remedies(blocked: Report) -> Remedies {
  require blocked.answer is not :invalid(_, _)
  claim every remedy in result.offered { keeps_promise(blocked, remedy) }

  // Each search goes as far as the engineer chose, and none is left undecided without her being
  // told.
  claim before Report.new(_, effort) { effort == blocked.effort }
  claim result.has_stopped == any Report.new(_, _) returned report { report.answer is :stopped(_) }

  // Nobody is told that there's no way out when there is one.
  claim if result.offered.is_empty() and not result.has_stopped { is_hopeless(blocked.problem) }

  // Unless she's told that it stopped, nothing that works is missed and no detour is needless.
  claim if not result.has_stopped {
    misses_no_detour(blocked.problem, result.offered)
      and misses_no_limit(blocked.problem, result.offered)
      and misses_no_clause(blocked.problem, result.offered, blocked.problem.clauses.size)
      and every remedy in result.offered { has_none_to_spare(blocked.problem, remedy.concession) }
  }

  var has_stopped = false
  detours = detour_remedies(blocked, edit has_stopped)
  lifts = limit_remedies(blocked, detours, edit has_stopped)
  switches = clause_remedies(blocked, edit has_stopped)
  offered = detours + lifts + switches

  // With nothing offered and nothing missed, nothing works.
  proof if offered.is_empty() and not has_stopped { nothing_helps(blocked.problem, offered) }
  Remedies { offered, has_stopped }
}

// A clause that's already off needs no attempt, since that would be the problem as it is.
proof fn nothing_helps(problem: Problem, offered: [Remedy]) {
  require offered.is_empty(), misses_no_limit(problem, offered)
  require misses_no_clause(problem, offered, problem.clauses.size)
  claim is_hopeless(problem)
}

fn detour_remedies(blocked: Report, edit has_stopped: Bool) -> List<Remedy> {
  spec problem = blocked.problem
  claim every remedy in result { keeps_promise(blocked, remedy) }
  claim if not has_stopped {
    misses_no_detour(problem, result)
      and every remedy in result { has_none_to_spare(problem, remedy.concession) }
  }

  settings = blocked.problem.settings
  fixed = positions(settings.size).filter(at => not settings[at].may_detour)
  var offered = List<Remedy>()
  for done, at in fixed {
    invariant every remedy in offered {
      keeps_promise(blocked, remedy) and remedy.concession is :allow_detours(set) and set.size == 1
    }

    invariant every earlier in 0..done {
      has_stopped
        or offers(offered, :allow_detours([fixed[earlier]]))
        or are_too_few(problem, [fixed[earlier]])
    }

    if attempt(blocked, :allow_detours([at]), edit has_stopped) is some(remedy) {
      offered.push(remedy)
    }
  }

  if offered.is_empty()
      and remedy_by_set(blocked, :within_limits, fixed, edit has_stopped) is some(remedy) {
    offered.push(remedy)
  }

  offered
}

// `detours` are the remedies that keep her limits.
fn limit_remedies(blocked: Report, detours: [Remedy], edit has_stopped: Bool) -> List<Remedy> {
  spec problem = blocked.problem
  proved require has_stopped or misses_no_detour(problem, detours)
  proved require every remedy in detours { remedy.concession is :allow_detours(_) }
  claim if old has_stopped { has_stopped }
  claim every remedy in result { keeps_promise(blocked, remedy) }
  claim if not has_stopped {
    misses_no_limit(problem, detours + result)
      and every remedy in result { has_none_to_spare(problem, remedy.concession) }
  }

  settings = blocked.problem.settings
  if settings.all(setting => setting.limits == no_limits) {
    proof if detours.is_empty() and not has_stopped { new_limits_never_help(problem) }
    return []
  }

  var offered = List<Remedy>()
  for at, setting in settings {
    invariant every remedy in offered {
      keeps_promise(blocked, remedy) and remedy.concession is :lift_limits(set) and set.size == 1
    }

    invariant every earlier in 0..at {
      has_stopped
        or settings[earlier].limits == no_limits
        or offers(detours, :allow_detours([earlier]))
        or offers(offered, :lift_limits([earlier]))
        or are_too_few_to_free(problem, [earlier])
    }

    if setting.limits == no_limits { continue }
    if detours.any(remedy => remedy.concession == :allow_detours([at])) { continue }
    if attempt(blocked, :lift_limits([at]), edit has_stopped) is some(remedy) {
      offered.push(remedy)
    }
  }

  if not detours.is_empty() or not offered.is_empty() { return offered }
  held = positions(settings.size).filter(at => not is_free(settings[at]))
  if remedy_by_set(blocked, :without_limits, held, edit has_stopped) is some(remedy) {
    return [remedy]
  }

  proof if not has_stopped { the_rest_are_free(problem, held) }
  []
}

// A setting that's already free can't be given any more leeway.
proof fn the_rest_are_free(problem: Problem, held: [Size]) {
  require are_too_few_to_free(problem, held)
  require every at, setting in problem.settings { is_free(setting) or held.has(at) }
  claim no_leeway_helps(problem)
}

// With no limits to lift, turning on every Detour switch gives all the leeway that there is.
proof fn new_limits_never_help(problem: Problem) {
  require every setting in problem.settings { setting.limits == no_limits }
  require every changed: Problem {
    if differs_only_in_detours(problem, changed) { not has_order(changed) }
  }

  claim no_leeway_helps(problem)

  freest = Problem {
    ..problem,
    settings: problem.settings.map(it => Setting { ..it, may_detour: true }),
  }

  prove differs_only_in_detours(problem, freest)
  prove not has_order(freest)
}

fn clause_remedies(blocked: Report, edit has_stopped: Bool) -> List<Remedy> {
  claim if old has_stopped { has_stopped }
  claim every remedy in result {
    keeps_promise(blocked, remedy) and remedy.concession is :switch_off(_)
  }

  claim has_stopped or misses_no_clause(blocked.problem, result, blocked.problem.clauses.size)

  var offered = List<Remedy>()
  for at, clause in blocked.problem.clauses {
    if clause.is_on and attempt(blocked, :switch_off(at), edit has_stopped) is some(remedy) {
      offered.push(remedy)
    }
  }

  offered
}

fn positions(count: Size) -> List<Size> { List.filled_by(count, at => at) }

spec fn is_in_vain(problem: Problem, concession: Concession) -> Bool {
  match concession {
    :allow_detours(settings) => are_too_few(problem, settings)
    :lift_limits(settings) => are_too_few_to_free(problem, settings)
    :switch_off(at) => is_no_help(problem, at)
  }
}

// Sets `has_stopped` if a limit leaves it undecided whether the concession gives an order.
fn attempt(blocked: Report, concession: Concession, edit has_stopped: Bool) -> Remedy? {
  claim if old has_stopped { has_stopped }
  claim if result is some(remedy) {
    remedy.concession == concession and keeps_promise(blocked, remedy)
  } else {
    has_stopped or is_in_vain(blocked.problem, concession)
  }

  changed = concession.applied_to(blocked.problem)
  match Report(changed, blocked.effort).answer {
    :found(order, _) => return Remedy { concession, writes: order.steps.size }
    :impossible(_, _) => {
      proof settles(blocked.problem, concession, changed)
    }
    :stopped(_) => has_stopped = true
    :invalid(_, _) => panic("a concession never breaks a clause")
  }

  none
}

// How far the settings that are let detour may go.
type Leeway = within_limits | without_limits

fn detour_concession(settings: List<Size>, leeway: Leeway) -> Concession {
  if leeway == :within_limits { :allow_detours(settings) } else { :lift_limits(settings) }
}

// A remedy that lets a set of the `held` settings detour. It starts with all of them, and then
// takes back each that turns out not to be needed.
fn remedy_by_set(blocked: Report, leeway: Leeway, held: [Size], edit has_stopped: Bool) -> Remedy? {
  spec problem = blocked.problem
  claim if old has_stopped { has_stopped }
  claim if result is some(remedy) {
    keeps_promise(blocked, remedy)
      and (any set: List<Size> { remedy.concession == detour_concession(set, leeway) })
      and (has_stopped or has_none_to_spare(problem, remedy.concession))
  } else {
    has_stopped or is_in_vain(problem, detour_concession(held, leeway))
  }

  var needed: List<Size> = held
  var best = try attempt(blocked, detour_concession(needed, leeway), edit has_stopped)
  for done, at in held {
    invariant best.concession == detour_concession(needed, leeway) and keeps_promise(blocked, best)
    invariant every kept in needed { held.has(kept) }
    invariant every earlier in 0..done {
      if needed.has(held[earlier]) and not has_stopped {
        is_in_vain(
          problem,
          detour_concession(needed.filter(other => other != held[earlier]), leeway),
        )
      }
    }

    fewer = needed.filter(other => other != at)
    if attempt(blocked, detour_concession(fewer, leeway), edit has_stopped) is some(remedy) {
      prove every kept in fewer {
        if is_in_vain(problem, detour_concession(needed.filter(other => other != kept), leeway)) {
          is_in_vain(problem, detour_concession(fewer.filter(other => other != kept), leeway))
        }
      } by {
        fewer_are_too_few(
          problem,
          leeway,
          needed.filter(other => other != kept),
          fewer.filter(other => other != kept),
        )
      }

      (needed, best) = (fewer, remedy)
    }
  }

  best
}

// An order with less leeway would still work with more, so one search settles them all.
proof fn settles(problem: Problem, concession: Concession, changed: Problem) {
  require is_applied(concession, problem, changed), not has_order(changed)
  claim is_in_vain(problem, concession)
}

proof fn fewer_are_too_few(problem: Problem, leeway: Leeway, more: List<Size>, fewer: List<Size>) {
  require is_in_vain(problem, detour_concession(more, leeway)), every at in fewer { more.has(at) }
  claim is_in_vain(problem, detour_concession(fewer, leeway))
}
