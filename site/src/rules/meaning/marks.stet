// What the claims mean by "Write last". The marked write is the final one of the setting that has
// the mark, and it moves to a later place in the order.
import ../meaning { is_path }
import ../problem { Problem, Step }
import ./mildness { is_no_harsher, is_same_write }

// Whether the write at `at` is the final one of the setting that's marked "Write last".
pub spec fn is_marked_write(problem: Problem, steps: [Step], at: Int) -> Bool {
  0 <= at < steps.size
    and problem.marked == steps[at].setting
    and every later in at + 1..steps.size { steps[later].setting != steps[at].setting }
}

// Where the write at `index` was, before the one at `at` was moved to `place`.
pub spec fn index_before(at: Int, place: Int, index: Int) -> Int {
  if index == place { at } else if at <= index < place { index + 1 } else { index }
}

// Whether `moved` has the write at `at` at `place`, and the other writes in the order that they
// had.
pub spec fn is_moved(at: Int, place: Int, steps: [Step], moved: [Step]) -> Bool {
  0 <= at <= place < steps.size == moved.size
    and every index, step in moved { is_same_write(steps[index_before(at, place, index)], step) }
}

// Whether the controller accepts the whole order with the write at `at` moved to `place`.
pub spec fn can_move(problem: Problem, steps: [Step], at: Int, place: Int) -> Bool {
  any moved: List<Step> {
    is_moved(at, place, steps, moved) and is_path(problem, moved)
  }
}

// Whether the marked write, if there is one, couldn't go at any later place.
pub spec fn is_marked_late(problem: Problem, steps: [Step]) -> Bool {
  every at in 0..steps.size {
    if is_marked_write(problem, steps, at) {
      every place in at + 1..steps.size { not can_move(problem, steps, at, place) }
    }
  }
}

// Whether `proposed` has the write at `at` at `place`, and the other writes in the order that they
// had, with no value farther out.
pub spec fn is_eased_move(
  problem: Problem,
  at: Int,
  place: Int,
  plain: [Step],
  proposed: [Step],
) -> Bool {
  0 <= at <= place < plain.size == proposed.size and every index, step in proposed {
    is_no_harsher(problem, plain[index_before(at, place, index)], step)
  }
}

// Whether `proposed` is the order `plain` with its marked write moved as late as it can go. That
// write can go no later in it, and is at least as late as it could have gone in `plain`.
pub spec fn is_latest_move(problem: Problem, plain: [Step], proposed: [Step]) -> Bool {
  is_marked_late(problem, proposed)
    and if is_marked_late(problem, plain) {
      proposed == plain
    } else {
      any at in 0..plain.size {
        is_marked_write(problem, plain, at) and any place in at + 1..plain.size {
          is_eased_move(problem, at, place, plain, proposed)
            and every later in place + 1..plain.size { not can_move(problem, plain, at, later) }
        }
      }
    }
}
