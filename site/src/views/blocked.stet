// Which changes block one another, and by which clauses.
import ../rules/impasse { Impasse, Party }
import ../rules/problem { Problem, Step }
import ../rules/report { Report }
import ../rules/search { Outcome }
import ../rules/wording { assignment, headline, lead_up, sentence, tag }
import ./wait_diagram { WaitDiagram }
import ./ways_out { WaysOut }

pub view Blocked(report: Report, outcome: Outcome) {
  <WaysOut report={report}/>
  <DeadEnd
    report={report}
    steps={outcome.steps}
    may_be_harsh={outcome.may_be_harsh}
    opening="The closest you can get is to write"
  />
  for at, rival in outcome.rivals key at {
    <DeadEnd
      report={report}
      steps={rival.steps}
      may_be_harsh={rival.may_be_harsh}
      opening="Or you could write"
    />
  }
}

view DeadEnd(report: Report, steps: [Step], may_be_harsh: Bool, opening: Str) {
  live impasse = Impasse.at(report.problem, report.problem.after(steps))

  problem = report.problem

  if not steps.is_empty() {
    <p class="progress">"{opening} {lead_up(problem, steps, may_be_harsh)}"</p>
  }
  <figure class="scope">
    <figcaption>
      <strong>{headline(problem, @impasse)}</strong>
      <span>"Arrows mean “waits for”"</span>
    </figcaption>
    <WaitDiagram problem={problem} impasse={@impasse}/>
  </figure>
  <ul class="rejections">
    for party in @impasse.parties key party.setting { <Rejection problem={problem} party={party}/> }
  </ul>
}

view Rejection(problem: Problem, party: Party) {
  wanted = party.wanted else return

  <li>
    <strong>{assignment(problem.settings[party.setting], wanted)}</strong>
    " is rejected by "
    <Citations problem={problem} clauses={party.rejected_by}/>
  </li>
}

pub view Citations(problem: Problem, clauses: [Size]) {
  for at in clauses {
    <span class="citation">
      <span class="tag">{tag(at)}</span> " {sentence(problem.clauses[at], problem.settings)} "
    </span>
  }
}
