// A setting while it's being defined, when its numbers are still just what has been typed.
import unicode
import ./edits { read_value }
import ./names { check_typed_name, check_typed_options }
import ./refusal { Refusal }
import ./settings { DetourLimits, Kind, Setting, Value }

// A mode has `options` and `ticks`, and any other kind has a range and the two detour limits. An
// option is reordered by removing it and entering it again, so its tick outlasts it.
pub data SettingDraft {
  name: Text = "",
  kind: Kind = :speed,
  options: List<Text> = ["Stopped", "Running"],
  low: Text = "0",
  high: Text = "",
  current: Text = "",
  desired: Text = "",
  may_detour: Bool = false,
  lowest_detour: Text = "",
  highest_detour: Text = "",
  ticks: Map<Text, Bool> = Map(),
}

pub fn SettingDraft.from_setting(setting: Setting) -> SettingDraft {
  shared = SettingDraft {
    name: setting.name,
    kind: setting.kind,
    current: setting.entry(setting.current),
    desired: setting.entry(setting.desired),
    may_detour: setting.may_detour,
  }

  limits = setting.limits
  if setting.kind == :mode {
    ticks = Map.of(limits.unticked, at => (setting.options[at], false))
    return SettingDraft { ..shared, options: setting.options, ticks }
  }

  SettingDraft {
    ..shared,
    low: setting.entry(setting.low),
    high: setting.entry(setting.high),
    lowest_detour: limits.lowest.map(it => setting.entry(it)) else "",
    highest_detour: limits.highest.map(it => setting.entry(it)) else "",
  }
}

pub fn SettingDraft.is_ticked(self, option: Str) -> Bool { @ticks.get(option) else true }

pub fn SettingDraft.set_kind(edit self, kind: Kind) {
  if kind == @kind { return }
  (@kind, @lowest_detour, @highest_detour, @ticks) = (kind, "", "", Map())
  @drop_stale_values()
}

// A new option starts unticked if the mode has limits.
pub fn SettingDraft.set_options(edit self, options: [Text]) {
  is_free = @options.all(option => @is_ticked(option))
  for option in @options { _ = @ticks.get_or_insert(option, true) }
  for option in options { _ = @ticks.get_or_insert(option, is_free) }
  @options = options
  @drop_stale_values()
}

// Replaces a value that a change of kind or of options has left without a meaning.
fn SettingDraft.drop_stale_values(edit self) {
  (@current, @desired) = (@usable(@current), @usable(@desired))
}

fn SettingDraft.usable(self, typed: Str) -> Text {
  is_usable = if @kind == :mode { @options.has(typed) } else { @kind.parse(typed) is not none }
  if is_usable { typed } else { "" }
}

pub fn SettingDraft.build(self) -> Setting {
  name = unicode.trim(@name)
  check_typed_name(name)
  (low, high) = @bounds()
  options: List<Text> = if @kind == :mode { @options } else { [] }
  blank = Setting {
    name,
    kind: @kind,
    options,
    low,
    high,
    current: low,
    desired: low,
    may_detour: @may_detour,
  }

  if @current.is_blank() or @desired.is_blank() {
    fail Refusal { reason: "Give {name} a current and a desired value." }
  }

  Setting {
    ..blank,
    current: read_value(blank, @current),
    desired: read_value(blank, @desired),
    limits: @limits(blank),
  }
}

fn SettingDraft.limits(self, setting: Setting) -> DetourLimits {
  if @kind == :mode {
    var unticked = List<Value>()
    for at, option in @options {
      if not @is_ticked(option) { unticked.push(at) }
    }

    if unticked.size == @options.size {
      fail Refusal { reason: "Tick at least one option that {setting.name} may detour through." }
    }

    return DetourLimits { unticked }
  }

  (lowest, highest) = (read_limit(setting, @lowest_detour), read_limit(setting, @highest_detour))
  if lowest is some(lower) and highest is some(higher) and lower > higher {
    fail Refusal { reason: "The lower detour limit is above the higher." }
  }

  DetourLimits { lowest, highest }
}

fn read_limit(setting: Setting, typed: Str) -> Value? {
  claim if succeeds {
    result == if typed.is_blank() { none } else { setting.kind.parse(typed) }
  }

  if typed.is_blank() { return none }
  kind = setting.kind
  limit = kind.parse(typed) else fail Refusal { reason: kind.why_unreadable(typed) }
  if not (setting.low <= limit <= setting.high) {
    fail Refusal {
      reason: "The detour limit {kind.with_unit(limit)} is outside the range, {setting.range()}.",
    }
  }

  limit
}

fn SettingDraft.bounds(self) -> (Value, Value) {
  if @kind == :mode {
    check_typed_options(@options)
    return (0, @options.size - 1)
  }

  (low, high) = (@bound(@low), @bound(@high))
  if low > high {
    fail Refusal { reason: "The lowest value is above the highest." }
  }

  (low, high)
}

fn SettingDraft.bound(self, typed: Str) -> Value {
  if typed.is_blank() {
    fail Refusal { reason: "Enter the lowest and the highest value." }
  }

  @kind.parse(typed) else fail Refusal { reason: @kind.why_unreadable(typed) }
}
