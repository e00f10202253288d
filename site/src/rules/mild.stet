// Brings the detours of some writes as near their settings' desired values as they can go. There
// are two passes, and both always run.
//
// 1. alone.stet eases one detour at a time. It's cheap, and settles nothing.
// 2. together.stet eases them all at once, and settles that none could be milder. That can take
//    more trials than there are.
//
// The claims would hold without the first pass. It stays because it leaves the second less to do
// within its trials, and because writes can be mild in more than one way. Where they can, the first
// pass largely decides which values she's shown.
import ./alone { ease_alone }
import ./idle { drop_idle_writes }
import ./meaning { is_path }
import ./meaning/dead_ends { can_be_extended }
import ./meaning/mildness { gets_as_far, is_as_mild, is_mild }
import ./problem { Problem, Step }
import ./together { ease_together }

// Writes to show the engineer, as an order or as the way to a dead end. They `may_be_harsh` if the
// trials ran out before it was settled that no detours could be milder.
pub data Plan { steps: List<Step>, may_be_harsh: Bool = false }

pub fn make_mild(problem: Problem, given: [Step], max_trials: Size) -> Plan {
  proved require is_path(problem, given)
  claim gets_as_far(problem, given, result.steps) and result.steps.size <= given.size
  claim result.may_be_harsh or is_mild(problem, result.steps)
  claim if result.steps.size == given.size { is_as_mild(problem, given, result.steps) }
  claim can_be_extended(result.steps)

  var steps: List<Step> = given
  ease_alone(problem, edit steps, max_trials)
  loop {
    invariant gets_as_far(problem, given, steps) and steps.size <= given.size
    invariant if steps.size == given.size { is_as_mild(problem, given, steps) }

    may_be_harsh = not ease_together(problem, edit steps, max_trials)

    // What was settled for some writes isn't settled for fewer, so a drop means another round.
    count = steps.size
    drop_idle_writes(problem, edit steps, 0, count)
    if steps.size == count { return Plan { steps, may_be_harsh } }
  }
}
