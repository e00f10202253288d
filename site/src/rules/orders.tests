// Ways for the tests to write out an order, and to read one back.
import ./model
import ./problem { Problem, Step }
import ./report { Report }
import ./settings { Value }

// Steps that make these writes, whether or not a search would.
pub fn steps_for(problem: Problem, writes: [(Size, Value)]) -> List<Step> {
  var steps = List<Step>()
  for (setting, value) in writes {
    steps.push(Step { setting, values: model.with_value(problem.after(steps), setting, value) })
  }

  steps
}

pub fn writes_in(steps: [Step]) -> List<(Size, Value)> {
  steps.map(step => (step.setting, step.value()))
}

// The order that a Standard search proposes, which mustn't say that a milder one may exist.
pub fn proposed_order(problem: Problem) -> List<Step> {
  :found(order, _) = Report(problem, :standard).answer else panic("no order was found")
  expect not order.may_be_harsh
  order.steps
}
