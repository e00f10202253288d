// An impasse as a column of boxes. Arrows go down its right side and up its left, so changes that
// wait for one another make a loop.
//
// The browser wraps each box's text, and so decides its height. A box takes up two rows of a grid,
// which puts a grid line through its middle for the arrows to start and end at.
import ../rules/impasse { Impasse, Party, Wait }
import ../rules/problem { Problem }
import ../rules/settings { Setting }
import ../rules/wording { plight, tag }

pub view WaitDiagram(problem: Problem, impasse: Impasse) {
  count = impasse.parties.size

  <div class="diagram" role="img" aria-label="What each change waits for">
    for at, party in impasse.parties key at {
      <PartyBox party={party} setting={problem.settings[party.setting]}/>
    }
    for at, wait in impasse.waits key at {
      <Arrow wait={wait} boxes={count} is_circular={impasse.waits_for(wait.on, wait.from)}/>
    }
  </div>
}

// The grid line through a box's middle. CSS counts them from 1.
fn middle_of(box: Size) -> Int { 2 * box + 2 }

view PartyBox(party: Party, setting: Setting) {
  <div class="party kind-{setting.kind.name}" class.unmoved={party.wanted is none}>
    <div class="title">{setting.name}</div>
    <div class="change">{plight(party, setting)}</div>
  </div>
}

view Arrow(wait: Wait, boxes: Size, is_circular: Bool) {
  (upper, lower) = (min(wait.from, wait.on), max(wait.from, wait.on))

  <div
    class="arrow"
    class.upward={wait.on < wait.from}
    class.circular={is_circular}
    style.grid-row="{middle_of(upper)} / {middle_of(lower)}"
    style.--reach={F64(lower - upper) / F64(boxes)}
  >
    <div class="line"></div>
    <svg viewBox="0 0 10 10"><polygon points="0,5 10,0 10,10"/></svg>
    <span>{wait.clauses.map(tag).join(" ")}</span>
  </div>
}
