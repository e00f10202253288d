// An order, as a trace and as a numbered list. Pointing at a step in either marks it in both.
import icons { Icon }
import ../rules/problem { Problem, Step }
import ../rules/timeline { prerequisite }
import ../rules/wording { numbered_lines, tags }
import ../state/transfer
import ./trace_chart { TraceChart }

pub view Order(problem: Problem, steps: [Step]) {
  var pointed_at: Size = 0

  // The number of writes that have been made at the marked moment. A new order may be shorter.
  live cursor = min(@pointed_at, steps.size)

  if steps.is_empty() { return }
  <TraceChart problem={problem} steps={steps} cursor={@cursor} on.point={@pointed_at = value}/>
  <ol class="steps">
    for at in 0..steps.size {
      <li>
        <button
          class="plain step"
          class.marked={@cursor == at + 1}
          on.click={@pointed_at = at + 1}
          on.focus={@pointed_at = at + 1}
          on.pointerenter={@pointed_at = at + 1}
        >
          <StepSummary problem={problem} steps={steps} at={at}/>
        </button>
      </li>
    }
  </ol>
  <div class="row">
    <button class="small" on.click={transfer.copy_text(numbered_lines(problem, steps))}>
      <Icon name={icons.copy_icon}/>
      "Copy the order"
    </button>
  </div>
}

view StepSummary(problem: Problem, steps: [Step], at: Size) {
  step = steps[at]
  setting = problem.settings[step.setting]
  before = problem.after(steps[..at])[step.setting]

  <span class="count">"{at + 1}"</span>
  <span class="what">
    <span class="write">
      <strong>{setting.name}</strong>
      " "
      <span class="values">
        <span class="muted">"{setting.show(before)} → "</span>{setting.show(step.value())}
      </span>
    </span>
    if step.value() != setting.desired { " " <span class="badge warning">"detour"</span> }
  </span>
  if prerequisite(problem, steps, at) is some(needed) {
    <small class="reason muted">"needs step {needed.step + 1}, for {tags(needed.clauses)}"</small>
  }
}
