// The changes that the engineer can make to a problem.
import ./problem { Problem }
import ./settings { Setting, Value }

// Why an entry or a change was turned down, as a sentence for the engineer.
pub data Refusal { reason: Text }

// The two configurations that she enters.
pub table End | label: Str {
  current     | "Current"
  desired     | "Desired"
}

pub fn End.of_setting(self, setting: Setting) -> Value {
  if self == :current { setting.current } else { setting.desired }
}

// Reads a number within the setting's range, or the name of one of a mode's options.
pub fn read_value(setting: Setting, text: Str) -> Value {
  claim if succeeds { setting.low <= result <= setting.high }

  if setting.kind == :mode {
    return setting.options.find(text)
      else fail Refusal { reason: "{setting.name} has no such option." }
  }

  if setting.kind.parse(text) is some(value) and setting.low <= value <= setting.high {
    return value
  }

  fail Refusal { reason: "{setting.name} takes {setting.range()}, in steps of {setting.show(1)}." }
}

pub fn set_value(edit problem: Problem, at: Size, end: End, text: Str) {
  value = read_value(problem.settings[at], text)
  match end {
    :current => problem.settings[at].current = value
    :desired => problem.settings[at].desired = value
  }
}

// Plans the way back.
pub fn swap_ends(edit problem: Problem) {
  problem.settings =
    problem.settings.map(it => Setting { ..it, current: it.desired, desired: it.current })
}
