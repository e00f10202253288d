// An impasse as a column of boxes. Arrows go down its right side and up its left, so changes that
// wait for one another make a loop.
import ../rules/impasse { Impasse, Party, Wait }
import ../rules/problem { Problem }
import ../rules/settings { Setting }
import ../rules/wording { plight, shortened, tag }

const half_width = 220
const box_half_width = 110
const box_height = 48
const row_height = 66

pub view WaitDiagram(problem: Problem, impasse: Impasse) {
  count = impasse.parties.size

  <svg
    viewBox="{-half_width} 0 {2 * half_width} {count * row_height}"
    role="img"
    aria-label="What each change waits for"
  >
    for at, party in impasse.parties key at {
      <PartyBox row={at} party={party} setting={problem.settings[party.setting]}/>
    }
    for at, wait in impasse.waits key at {
      <Arrow wait={wait} rows={count} is_circular={impasse.waits_for(wait.on, wait.from)}/>
    }
  </svg>
}

fn middle_of(row: Size) -> Int { row * row_height + row_height / 2 }

view PartyBox(row: Size, party: Party, setting: Setting) {
  y = middle_of(row)

  <g class="party kind-{setting.kind.name}" class.unmoved={party.wanted is none}>
    <rect
      x={-box_half_width}
      y={y - box_height / 2}
      width={2 * box_half_width}
      height={box_height}
      rx="8"
    />
    <text class="title" y={y - 4}>{shortened(setting.name, 26)}</text>
    <text class="change" y={y + 14}>{shortened(plight(party, setting), 30)}</text>
  </g>
}

// A longer arrow swings wider, so that it clears the shorter ones.
view Arrow(wait: Wait, rows: Size, is_circular: Bool) {
  side = if wait.on > wait.from { 1 } else { -1 }
  edge = side * box_half_width
  (start, end) = (middle_of(wait.from) + side * 9, middle_of(wait.on) - side * 9)
  swing = side * (20 + 76 * (Int(wait.on) - wait.from).abs() / rows)
  (pull, neck) = (edge + swing * 4 / 3, edge + side * 10)

  <g class="arrow" class.circular={is_circular}>
    <path d="M {edge} {start} C {pull} {start} {pull} {end} {neck} {end}"/>
    <polygon points="{edge},{end} {neck},{end - 5} {neck},{end + 5}"/>
    <text x={edge + swing} y={(start + end) / 2 + 4}>{wait.clauses.map(tag).join(" ")}</text>
  </g>
}
