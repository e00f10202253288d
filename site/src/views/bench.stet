// A list of writes to drag into any order, with the controller's answer to each.
import extra/sortable { Sortable }
import ../rules/problem { Problem }
import ../rules/rehearsal {
  Arrangement, Rehearsal, Write, in_table_order, is_outside_limits, rehearse, writes_of,
}
import ../rules/report { Report }
import ../rules/wording { assignment, listed }
import ./blocked { Citations }

// This outlasts the bench, which isn't drawn while the values are invalid.
var arrangement = Arrangement {}

pub view Bench(report: Report) {
  live writes = @arrangement.writes_for(report.problem)
  live rehearsed = rehearse(report.problem, @writes)

  fn arrange(order: [Write]) {
    @arrangement = Arrangement { settings: report.problem.settings, writes: order }
  }

  problem = report.problem

  <div class="row">
    <span class="muted">"Drag the writes into any order."</span>
    <button class="small end" on.click={arrange(in_table_order(problem))}>
      "Start from the table"
    </button>
    if report.order() is some(steps) {
      <button class="small" on.click={arrange(writes_of(steps))}>"Start from the answer"</button>
    }
  </div>
  <Sortable
    class="bench"
    label="Your order"
    items={@writes}
    id={write => write.id}
    name={write => assignment(problem.settings[write.setting], write.value)}
    on.move={
      var moved = copy @writes
      value.apply(edit moved, write => write.id)
      arrange(moved)
    }
  >
    view row(write) {
      <Attempt problem={problem} write={write} rehearsed={@rehearsed}/>
    }
  </Sortable>
  <Tally problem={problem} rehearsed={@rehearsed} count={@writes.size}/>
}

view Attempt(problem: Problem, write: Write, rehearsed: Rehearsal) {
  setting = problem.settings[write.setting]

  <div class="attempt">
    <span>
      <strong>"{assignment(setting, write.value)} "</strong>
      if is_outside_limits(setting, write.value) {
        <span class="badge warning">"outside your limits"</span> " "
      }
    </span>
    if rehearsed.rejections.get(write.id) is some(clauses) {
      <span class="badge danger">"rejected"</span>
      <small><Citations problem={problem} clauses={clauses}/></small>
    } else {
      <span class="badge success">"accepted"</span>
    }
  </div>
}

view Tally(problem: Problem, rehearsed: Rehearsal, count: Size) {
  rejected = rehearsed.rejections.size
  misses = problem.changes_left(rehearsed.values).map(at => {
    "{problem.settings[at].name} at {problem.settings[at].show(rehearsed.values[at])}"
  })

  is_clean = rejected == 0 and misses.is_empty()

  <p class="tally alert" class.success={is_clean} class.warning={not is_clean} role="status">
    "The controller accepts {count - rejected} of {count}. "
    if misses.is_empty() {
      "It ends with exactly the desired values."
    } else {
      "That leaves {listed(misses)}."
    }
  </p>
}
