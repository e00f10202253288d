// A setting while it's being defined, when its numbers are still just what has been typed.
import unicode
import ./edits { Refusal, read_value }
import ./settings { Kind, Setting, Value }

// A mode has `options`, and any other kind has `low` and `high`.
pub data SettingDraft {
  name: Text = "",
  kind: Kind = :speed,
  options: List<Text> = ["Stopped", "Running"],
  low: Text = "0",
  high: Text = "",
  current: Text = "",
  desired: Text = "",
  may_detour: Bool = false,
}

pub fn SettingDraft.from_setting(setting: Setting) -> SettingDraft {
  shared = SettingDraft {
    name: setting.name,
    kind: setting.kind,
    current: setting.entry(setting.current),
    desired: setting.entry(setting.desired),
    may_detour: setting.may_detour,
  }

  if setting.kind == :mode { return SettingDraft { ..shared, options: setting.options } }
  SettingDraft { ..shared, low: setting.entry(setting.low), high: setting.entry(setting.high) }
}

// Replaces a value that a change of kind or of options has left without a meaning.
pub fn SettingDraft.drop_stale_values(edit self) {
  (@current, @desired) = (@usable(@current), @usable(@desired))
}

fn SettingDraft.usable(self, typed: Str) -> Text {
  is_usable = if @kind == :mode { @options.has(typed) } else { @kind.parse(typed) is not none }
  if is_usable { typed } else { "" }
}

pub fn SettingDraft.build(self) -> Setting {
  name = unicode.trim(@name)
  if name.is_empty() { fail Refusal { reason: "Give the setting a name." } }
  (low, high) = @bounds()
  options: List<Text> = if @kind == :mode { @options } else { [] }
  blank = Setting {
    name,
    kind: @kind,
    options,
    low,
    high,
    current: low,
    desired: low,
    may_detour: @may_detour,
  }

  if @current.is_blank() or @desired.is_blank() {
    fail Refusal { reason: "Give {name} a current and a desired value." }
  }

  Setting { ..blank, current: read_value(blank, @current), desired: read_value(blank, @desired) }
}

fn SettingDraft.bounds(self) -> (Value, Value) {
  if @kind == :mode {
    if @options.size < 2 or not settings.are_names(@options) {
      fail Refusal { reason: "A mode needs at least two options, all different." }
    }

    return (0, @options.size - 1)
  }

  (low, high) = (@bound(@low), @bound(@high))
  if low > high {
    fail Refusal { reason: "The lowest value is above the highest." }
  }

  (low, high)
}

fn SettingDraft.bound(self, typed: Str) -> Value {
  if typed.is_blank() {
    fail Refusal { reason: "Enter the lowest and the highest value." }
  }

  @kind.parse(typed) else fail Refusal { reason: @kind.why_unreadable(typed) }
}
