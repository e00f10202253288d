// Which changes block one another, and by which clauses.
import ../rules/impasse { Impasse, Party }
import ../rules/mild { Plan }
import ../rules/problem { Problem }
import ../rules/report { Report }
import ../rules/wording { assignment, headline, lead_up, sentence, tag }
import ./wait_diagram { WaitDiagram }
import ./ways_out { WaysOut }

pub view Blocked(report: Report, closest: Plan, rivals: [Plan]) {
  <WaysOut report={report}/>
  <DeadEnd problem={report.problem} plan={closest} opening="The closest you can get is to write"/>
  for at, rival in rivals key at {
    <DeadEnd problem={report.problem} plan={rival} opening="Or you could write"/>
  }
}

view DeadEnd(problem: Problem, plan: Plan, opening: Str) {
  live impasse = Impasse.at(problem, problem.after(plan.steps))

  if not plan.steps.is_empty() { <p class="progress">"{opening} {lead_up(problem, plan)}"</p> }
  <figure class="scope">
    <figcaption>
      <strong>{headline(problem, @impasse)}</strong>
      <span>"Arrows mean “waits for”"</span>
    </figcaption>
    <WaitDiagram problem={problem} impasse={@impasse}/>
  </figure>
  <ul class="rejections">
    for party in @impasse.parties key party.setting { <Rejection problem={problem} party={party}/> }
  </ul>
}

view Rejection(problem: Problem, party: Party) {
  wanted = party.wanted else return

  <li>
    <strong>{assignment(problem.settings[party.setting], wanted)}</strong>
    " is rejected by "
    <Citations problem={problem} clauses={party.rejected_by}/>
  </li>
}

pub view Citations(problem: Problem, clauses: [Size]) {
  for at in clauses {
    <span class="citation">
      <span class="tag">{tag(at)}</span> " {sentence(problem.clauses[at], problem.settings)} "
    </span>
  }
}
