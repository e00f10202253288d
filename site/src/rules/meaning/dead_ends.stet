// What the claims mean by a dead end, and by the closest that any writes can get.
import ../meaning { end_of, is_at_desired, is_path }
import ../problem { Problem, Step }
import ../settings { Value }
import ./rejections { can_write }

pub spec fn is_change(problem: Problem, at: Int) -> Bool {
  problem.settings.get(at) is some(setting) and setting.current != setting.desired
}

pub spec fn is_unmade(problem: Problem, values: [Value], at: Int) -> Bool {
  is_change(problem, at) and not is_at_desired(problem, values, at)
}

pub spec fn changes_to_make(problem: Problem, values: [Value]) -> Int {
  range_list(0, problem.settings.size).count(at => is_unmade(problem, values, at))
}

pub spec fn detours_to_undo(problem: Problem, values: [Value]) -> Int {
  range_list(0, problem.settings.size)
    .count(at => not is_change(problem, at) and not is_at_desired(problem, values, at))
}

// A configuration is closer if it has made more of the changes, or else has fewer detours to undo.
pub spec fn is_as_close(problem: Problem, one: [Value], other: [Value]) -> Bool {
  changes_to_make(problem, one) < changes_to_make(problem, other)
    or (changes_to_make(problem, one) == changes_to_make(problem, other)
      and detours_to_undo(problem, one) <= detours_to_undo(problem, other))
}

// Whether a configuration has made the change that's asked for, if one is.
pub spec fn has_made(problem: Problem, values: [Value], done: Size?) -> Bool {
  if done is some(at) { is_at_desired(problem, values, at) }
}

// No writes that the controller accepts get closer, and have made the change `done`.
pub spec fn is_closest(problem: Problem, values: [Value], done: Size?) -> Bool {
  has_made(problem, values, done) and every steps: List<Step> {
    end = end_of(problem, steps)
    if is_path(problem, steps) and has_made(problem, end, done) {
      is_as_close(problem, values, end)
    }
  }
}

// The controller rejects each desired value that's still to be written.
pub spec fn is_dead_end(problem: Problem, values: [Value]) -> Bool {
  every at, setting in problem.settings {
    is_at_desired(problem, values, at) or not can_write(problem, values, at, setting.desired)
  }
}

// Whether one more write would still fit in a List, which is true of any writes that fit in memory.
// The proof that eased writes still end at a dead end has to ask what one more write would do, so
// whatever eases them claims this.
pub spec fn can_be_extended(steps: [Step]) -> Bool { steps.size < Size.max_items() }

// Whether `steps` get as close as any that make the change `done`, and can then go no further.
pub spec fn is_best_try(problem: Problem, steps: [Step], done: Size?) -> Bool {
  is_path(problem, steps)
    and is_closest(problem, end_of(problem, steps), done)
    and is_dead_end(problem, end_of(problem, steps))
}

pub spec fn can_be_made(problem: Problem, setting: Int) -> Bool {
  any steps: List<Step> {
    is_path(problem, steps) and is_at_desired(problem, end_of(problem, steps), setting)
  }
}

// Whether `rivals` are the best tries at each change that `closest` misses and that can be made.
pub spec fn are_rivals(problem: Problem, closest: [Value], rivals: [List<Step>]) -> Bool {
  (every rival in rivals {
    any setting: Size {
      is_unmade(problem, closest, setting) and is_best_try(problem, rival, setting)
    }
  })
    and every setting: Size {
      if is_unmade(problem, closest, setting) and can_be_made(problem, setting) {
        any rival in rivals { is_best_try(problem, rival, setting) }
      }
    }
}

// Whether these are "the closest you can get" and each "Or you could write".
pub spec fn are_dead_ends(problem: Problem, closest: [Step], rivals: [List<Step>]) -> Bool {
  is_best_try(problem, closest, none) and are_rivals(problem, end_of(problem, closest), rivals)
}
