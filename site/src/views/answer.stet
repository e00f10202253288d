// The verdict, and what goes with it.
import icons { Icon }
import widgets/tabs
import ../rules/mild { Plan }
import ../rules/report { Effort, Report }
import ../rules/wording { assignment, tags }
import ../rules/write_last { obstacle_to_last_place }
import ../state/solver
import ./bench { Bench }
import ./blocked { Blocked }
import ./order { Order }

pub view AnswerPanel() {
  <section class="panel" aria-labelledby="answer-title">
    <header>
      <h2 id="answer-title">"Write order"</h2>
      <label class="effort">
        "Search"
        <select value={solver.effort} on.change={solver.set_effort(value)}>
          for effort in Effort.all { <option value={effort.name}>{effort.label}</option> }
        </select>
      </label>
    </header>
    <div role="status">
      if solver.latest is some(report) and solver.is_up_to_date {
        <Verdict report={report}/>
      } else {
        <Banner tone="busy" icon={icons.loader_circle} title="Searching…">
          "It will stop after trying {solver.effort.trials.with_commas()} writes."
        </Banner>
      }
    </div>
    if solver.latest is some(report) and report.answer is not :invalid(_, _) {
      <div class="stack" class.stale={not solver.is_up_to_date} inert={not solver.is_up_to_date}>
        <Findings report={report}/>
      </div>
    }
  </section>
}

table Section | label: Str {
  answer      | "Answer"
  bench       | "Try your own order"
}

view Findings(report: Report) {
  var shown = Section.answer

  if report.problem.current() == report.problem.desired() { return }
  <tabs.Tabs
    id="findings"
    aria-label="Findings"
    items={Section.all}
    selected={@shown}
    on.select={@shown = value}
  >
    view label(section) { {section.label} }
  </tabs.Tabs>
  <tabs.Panel id="findings">
    // Both stay drawn, so that a look at the bench doesn't start the search for ways out again.
    <div class="stack" hidden={@shown != :answer}><Details report={report}/></div>
    <div class="stack" hidden={@shown != :bench}>
      <Bench key={report.problem.settings} report={report}/>
    </div>
  </tabs.Panel>
}

view Details(report: Report) {
  match report.answer {
    :found(order, _) => <Order problem={report.problem} steps={order.steps}/>
    :impossible(closest, rivals) => <Blocked report={report} closest={closest} rivals={rivals}/>
    :stopped(_) => <SearchFurther effort={report.effort}/>
    :invalid(_, _) => {}
  }
}

view Verdict(report: Report) {
  match report.answer {
    :invalid(current, desired) => <Invalid current={current} desired={desired}/>
    :found(order, may_be_long) => <Found report={report} order={order} may_be_long={may_be_long}/>
    :impossible(_, _) => <Banner tone="bad" icon={icons.octagon_x} title="No order exists">
      "The desired values are valid, but no writes that you allow can reach them."
    </Banner>
    :stopped(:out_of_trials) => <Stopped reason={too_many_trials(report.effort)}/>
    :stopped(:out_of_stops) => <Stopped reason={too_many_values(report.effort)}/>
  }
}

fn too_many_trials(effort: Effort) -> Text {
  "It used up its {effort.trials.with_commas()} trial writes."
}

fn too_many_values(effort: Effort) -> Text {
  "A setting has over {effort.stops.with_commas()} values worth trying."
}

view Invalid(current: [Size], desired: [Size]) {
  <Banner tone="bad" icon={icons.triangle_alert} title="These values aren't valid">
    if not current.is_empty() { "The current values break {tags(current)}. " }
    if not desired.is_empty() { "The desired values break {tags(desired)}. " }
    "Correct them, or the clause, to get an order."
  </Banner>
}

view Found(report: Report, order: Plan, may_be_long: Bool) {
  changes = report.problem.changes_left(report.problem.current()).size
  writes = order.steps.size

  if writes == 0 {
    <Banner tone="good" icon={icons.circle_check} title="Nothing to write">
      "No setting has a desired value that differs from its current one."
    </Banner>
  } else {
    <Banner
      tone="good"
      icon={icons.circle_check}
      title="Loads in {writes.with_noun("write", "writes")}"
    >
      "That's {changes.with_noun("change", "changes")}"
      if writes > changes { ", and {(writes - changes).with_commas()} more for detours" }
      ". Every step satisfies every clause that's on."
      if report.answered_at != report.effort {
        " The {report.effort.label} search stopped at its limit, "
        "so this order is from {report.answered_at.label}."
      } else if may_be_long {
        " {too_many_values(report.effort)}"
      }
      if may_be_long { " A shorter order may exist." }
      if order.may_be_harsh { " A milder order may exist." }
    </Banner>
    <UnmetMark report={report}/>
  }
}

view UnmetMark(report: Report) {
  problem = report.problem
  marked = problem.marked else return
  steps = report.order() else return
  obstacle = obstacle_to_last_place(problem, steps) else return
  write = assignment(problem.settings[obstacle.step.setting], obstacle.step.value())

  <p class="unmet alert warning">
    "{problem.settings[marked].name} isn't written last, "
    "since {tags(obstacle.clauses)} would then reject {write}. No other order was tried."
  </p>
}

view Stopped(reason: Str) {
  <Banner tone="unsure" icon={icons.hourglass} title="The search stopped at its limit">
    "{reason} An order may still exist."
  </Banner>
}

view SearchFurther(effort: Effort) {
  <div class="row">
    if effort.next is some(next) {
      <button class="primary" on.click={solver.set_effort(next)}>"Search further"</button>
    }
    <span class="muted">"Allowing fewer detours makes a search smaller."</span>
  </div>
}

view Banner(tone: Literal, icon: icons.Drawing, title: Str, children: view()) {
  <div class="banner {tone}">
    <Icon name={icon}/>
    <div><h3>{title}</h3><p>children()</p></div>
  </div>
}
