// An impasse as a column of boxes. Arrows go down its right side and up its left, so changes that
// wait for one another make a loop.
//
// The browser wraps the text of each box and label, and so decides the heights of the grid's rows.
import ../rules/impasse { Impasse, Party, Wait }
import ../rules/problem { Problem }
import ../rules/routes { Route, Span, lay_out }
import ../rules/settings { Setting }
import ../rules/wording { plight, tag }

pub view WaitDiagram(problem: Problem, impasse: Impasse) {
  live layout = lay_out(impasse.parties.size, impasse.waits)

  <div
    class="diagram"
    role="img"
    aria-label="What each change waits for"
    style.--lanes={F64(@layout.lanes)}
  >
    for at, party in impasse.parties key at {
      <PartyBox party={party} setting={problem.settings[party.setting]} rows={@layout.boxes[at]}/>
    }
    for at, wait in impasse.waits key at {
      <Arrow
        wait={wait}
        route={@layout.routes[at]}
        is_circular={impasse.waits_for(wait.on, wait.from)}
      />
    }
  </div>
}

view PartyBox(party: Party, setting: Setting, rows: Span) {
  <div
    class="party kind-{setting.kind.name}"
    class.unmoved={party.wanted is none}
    style.grid-row="{rows.top} / {rows.bottom}"
  >
    <div class="title">{setting.name}</div>
    <div class="change">{plight(party, setting)}</div>
  </div>
}

view Arrow(wait: Wait, route: Route, is_circular: Bool) {
  <div class="arrow" class.upward={wait.on < wait.from} class.circular={is_circular}>
    <div
      class="line"
      style.grid-row="{min(route.tail, route.head)} / {max(route.tail, route.head)}"
      style.--lane={F64(route.lane)}
    >
      <svg viewBox="0 0 10 10"><polygon points="0,5 10,0 10,10"/></svg>
    </div>
    <span style.grid-row="{route.tail - 1} / {route.tail}">{wait.clauses.map(tag).join(" ")}</span>
  </div>
}
