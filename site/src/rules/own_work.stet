// Tells the engineer's own work from what can be replaced without asking her.
import ./examples { Example }
import ./problem { Problem }

// Whether opening one problem in place of another would lose anything that she has entered.
pub fn would_lose_work(present: Problem, opened: Problem) -> Bool {
  not present.settings.is_empty()
    and present != opened
    and not Example.all.any(example => example.problem() == present)
}
