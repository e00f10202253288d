// An order as a logic analyzer would show it, with a lane for each setting and a column for each
// configuration. Each lane is scaled to the values that it holds.
import ../rules/problem { Problem, Step }
import ../rules/settings { Setting, Value }
import ../rules/timeline { Hold }
import ../rules/wording { shortened }

const axis_height = 22
const lane_height = 42
const swing = 18
const least_column_width = 46
const letters_per_column = 7

pub view TraceChart(problem: Problem, steps: [Step], cursor: Size, on.point: Size) {
  columns = steps.size + 1

  <figure class="scope trace">
    <Readout problem={problem} steps={steps[..cursor]}/>
    <div
      class="scroller"
      tabindex="0"
      role="img"
      aria-label="Each setting's value after each write"
    >
      <svg
        width="100%"
        height={axis_height + problem.settings.size * lane_height}
        style.min-width="{columns * least_column_width}px"
      >
        for column in 0..columns {
          <g class="column" class.marked={column == cursor} on.pointerenter={on.point(column)}>
            <rect x="{percent(column, columns)}%" width="{percent(1, columns)}%" height="100%"/>
            <text x="{percent(column, columns)}%" dx="4" y="14">
              if column == 0 { "now" } else { "{column}" }
            </text>
          </g>
        }
        for at, setting in problem.settings key at {
          <Lane
            row={at}
            setting={setting}
            holds={timeline.holds(problem, steps, at)}
            columns={columns}
          />
        }
      </svg>
    </div>
  </figure>
}

fn percent(column: Int, columns: Int) -> F64 { 100.0 * F64(column) / F64(columns) }

// The lanes' names, with the configuration that some steps leave.
view Readout(problem: Problem, steps: [Step]) {
  values = problem.after(steps)

  <div class="readout">
    <small style.height="{axis_height}px">
      if steps.is_empty() { "Now" } else { "After write {steps.size}" }
    </small>
    for at, setting in problem.settings key at {
      <div class="kind-{setting.kind.name}" style.height="{lane_height}px">
        <strong>{setting.name}</strong>
        <span>{setting.show(values[at])}</span>
      </div>
    }
  </div>
}

fn level(row: Size, holds: [Hold], value: Value) -> Int {
  floor = axis_height + (row + 1) * lane_height - 7
  values = holds.map(hold => hold.value)
  (lowest, highest) = (values.min() else value, values.max() else value)
  if lowest == highest { return floor - swing / 2 }
  floor - swing * (value - lowest) / (highest - lowest)
}

view Lane(row: Size, setting: Setting, holds: [Hold], columns: Int) {
  <g class="lane kind-{setting.kind.name}">
    for at, hold in holds key at {
      (left, right) = (percent(hold.from, columns), percent(hold.to + 1, columns))
      y = level(row, holds, hold.value)
      <g class="hold" class.detour={at > 0 and hold.value != setting.desired}>
        if at > 0 {
          <line x1="{left}%" x2="{left}%" y1={level(row, holds, holds[at - 1].value)} y2={y}/>
        }
        <line class="level" x1="{left}%" x2="{right}%" y1={y} y2={y}/>
        <text x="{left}%" dx="4" y={y - 5}>
          {shortened(setting.entry(hold.value), (hold.to + 1 - hold.from) * letters_per_column)}
        </text>
      </g>
    }
  </g>
}
