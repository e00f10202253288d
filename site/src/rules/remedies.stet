// Small changes to a problem that has no order, after which it has one.
import ./meaning { is_hopeless }
import ./problem { Problem }
import ./report { Report }

pub type Concession = allow_detours(settings: List<Size>) | switch_off(clause: Size)

pub data Remedy { concession: Concession, writes: Size }

pub fn Concession.applied_to(self, take problem: Problem) -> Problem {
  match self {
    :allow_detours(settings) => for at in settings { problem.settings[at].may_detour = true }
    :switch_off(at) => problem.clauses[at].is_on = false
  }

  problem
}

// Detours come first, since they leave the controller's rules as they are.
pub fn find_remedies(problem: Problem) -> List<Remedy> {
  // The page takes an empty list to mean that there's no way out.
  claim if result.is_empty() { is_hopeless(problem) }

  fixed = positions(problem.settings.size).filter(at => not problem.settings[at].may_detour)
  var remedies = fixed.filter_map(at => attempt(problem, :allow_detours([at])))
  if remedies.is_empty() and several_detours(problem, fixed) is some(remedy) {
    remedies.push(remedy)
  }

  active = positions(problem.clauses.size).filter(at => problem.clauses[at].is_on)
  remedies + active.filter_map(at => attempt(problem, :switch_off(at)))
}

fn positions(count: Size) -> List<Size> { List.filled_by(count, at => at) }

fn attempt(problem: Problem, concession: Concession) -> Remedy? {
  steps = try Report(concession.applied_to(problem), :standard).order()
  Remedy { concession, writes: steps.size }
}

// Allows every detour, and then takes back each that turns out not to be needed.
fn several_detours(problem: Problem, fixed: [Size]) -> Remedy? {
  var needed: List<Size> = fixed
  var best = try attempt(problem, :allow_detours(needed))
  for at in fixed {
    fewer = needed.filter(other => other != at)
    if attempt(problem, :allow_detours(fewer)) is some(remedy) { (needed, best) = (fewer, remedy) }
  }

  best
}
