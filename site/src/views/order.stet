// An order, as a numbered list of writes.
import ../rules/problem { Problem, Step }

pub view StepList(problem: Problem, steps: [Step]) {
  <ol class="steps">
    for at, step in steps key at {
      setting = problem.settings[step.setting]
      before = if at == 0 { setting.current } else { steps[at - 1].values[step.setting] }
      <li class="step">
        <span class="count">"{at + 1}"</span>
        <span class="write">
          <strong>{setting.name}</strong>
          " "
          <span class="values">
            <span class="muted">"{setting.show(before)} → "</span>{setting.show(step.value())}
          </span>
        </span>
      </li>
    }
  </ol>
}
