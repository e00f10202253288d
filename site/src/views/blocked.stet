// Which changes block one another, and by which clauses.
import ../rules/impasse { Impasse, Party }
import ../rules/problem { Problem, Step }
import ../rules/report { Report }
import ../rules/wording { assignment, listed, names, sentence, tag }
import ./wait_diagram { WaitDiagram }

pub view Blocked(report: Report, steps: [Step]) {
  live impasse = Impasse.at(report.problem, report.problem.after(steps), report.effort.stops)

  problem = report.problem

  <figure class="scope">
    <figcaption>
      <strong>{headline(problem, @impasse)}</strong>
      " An arrow points at what's in a change's way."
    </figcaption>
    <WaitDiagram problem={problem} impasse={@impasse}/>
  </figure>
  <p class="progress">{progress(problem, steps)}</p>
  <ul class="rejections">
    for party in @impasse.parties key party.setting { <Rejection problem={problem} party={party}/> }
  </ul>
}

fn headline(problem: Problem, impasse: Impasse) -> Text {
  circles = impasse.circles().map(circle => "{names(problem, circle)} block one another.")
  if not circles.is_empty() { return circles.join(" ") }
  waiting = impasse.parties.filter(it => it.wanted is not none).map(it => it.setting)
  unmoved = impasse.parties.filter(it => it.wanted is none).map(it => it.setting)
  if unmoved.is_empty() { return "Nothing can free {names(problem, waiting)}." }
  "{names(problem, unmoved)} {if unmoved.size == 1 { "blocks" } else { "block" }} {names(problem, waiting)}."
}

fn progress(problem: Problem, steps: [Step]) -> Text {
  if steps.is_empty() {
    return "No order completes any of the changes. From the current values:"
  }

  writes = steps.map(step => assignment(problem.settings[step.setting], step.value()))
  "The closest you can get is to write {listed(writes)}. After that:"
}

view Rejection(problem: Problem, party: Party) {
  wanted = party.wanted else return

  <li>
    <strong>{assignment(problem.settings[party.setting], wanted)}</strong>
    " is rejected by "
    <Citations problem={problem} clauses={party.rejected_by}/>
  </li>
}

pub view Citations(problem: Problem, clauses: [Size]) {
  for at in clauses {
    <span class="citation">
      <span class="tag">{tag(at)}</span> " {sentence(problem.clauses[at], problem.settings)} "
    </span>
  }
}
