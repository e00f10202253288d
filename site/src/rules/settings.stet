// A controller's settings, and how their values are shown and read.
import ./names { are_filled_and_unequal }

// A register holds nine digits and a sign.
pub const max_value = 999_999_999

// A value as its register holds it. That's a count of the kind's smallest unit, so 12.5 A is 125,
// or for a mode the position of one of its options.
pub type Value = Int where -max_value <= it <= max_value

pub table Kind | label: Str | unit: Str | has_tenths: Bool {
  speed        | "Speed"    | "rpm"     | false
  current      | "Current"  | "A"       | true
  voltage      | "Voltage"  | "V"       | true
  number       | "Number"   | ""        | false
  mode         | "Mode"     | ""        | false
}

// The engineer's own limits on a setting's detours, which the controller knows nothing of. A mode
// has the positions of its `unticked` options, and any other kind has the two inclusive bounds.
pub data DetourLimits { lowest: Value? = none, highest: Value? = none, unticked: List<Value> = [] }

pub const no_limits = DetourLimits {}

pub fn DetourLimits.admit(self, value: Value) -> Bool {
  (@lowest else value) <= value <= (@highest else value) and not @unticked.has(value)
}

fn DetourLimits.suit(self, kind: Kind) -> Bool {
  if kind == :mode { @lowest is none and @highest is none } else { @unticked.is_empty() }
}

fn DetourLimits.lie_within(self, low: Value, high: Value) -> Bool {
  low <= (@lowest else low) <= high
    and low <= (@highest else high) <= high
    and @unticked.all(option => low <= option <= high)
}

// A setting that `may_detour` can be given any value in its range and its limits on the way. Any
// other is only ever given its desired value.
pub data Setting {
  name: Text,
  kind: Kind,
  options: List<Text> = [],
  low: Value,
  high: Value,
  current: Value,
  desired: Value,
  may_detour: Bool = false,
  limits: DetourLimits = DetourLimits {},
}
  where low <= current <= high and low <= desired <= high,
    kind != :mode or (low == 0 and high == options.size - 1 and are_filled_and_unequal(options)),
    limits.suit(kind), "a mode's detours are limited by ticks, and any other kind's by numbers",
    limits.lie_within(low, high), "a detour limit is outside the setting's range",
    (limits.lowest else low) <= (limits.highest else high),
    "the lower detour limit is above the higher",
    limits.unticked.is_empty() or Set.of(limits.unticked).size < options.size,
    "a mode has no option ticked to detour through"

type Tenths = Decimal(1)

// A number without its unit, as it's typed in a field.
pub fn Kind.digits(self, value: Value) -> Text {
  if @has_tenths and value % 10 != 0 { return "{Tenths.units(value)}" }
  "{if @has_tenths { value / 10 } else { value }}"
}

pub fn Kind.with_unit(self, value: Value) -> Text {
  if @unit.is_empty() { @digits(value) } else { "{@digits(value)} {@unit}" }
}

// Whether some text is a whole number's digits, alone or followed by a point and only zeros.
spec fn spells_whole(text: [u8], number: Int) -> Bool {
  parsed_int(text) == number or any point in 0..text.size - 1 {
    parsed_int(text[..point]) == number
      and text[point] == '.'
      and every at in point + 1..text.size { text[at] == '0' }
  }
}

// Returns none for a number that the register can't hold exactly, and never rounds one.
pub fn Kind.parse(self, text: Str) -> Value? {
  claim every value: Value {
    (result == value)
      == if @has_tenths {
        Tenths.read(text.trim())?.units == value
      } else {
        spells_whole(text.trim(), value)
      }
  }

  if @has_tenths { return Value.of((try Tenths.read(text.trim())).units) }
  (whole, fraction) = text.trim().cut('.')
  if fraction is some(digits) and (digits.is_empty() or digits.bytes.any(digit => digit != '0')) {
    return none
  }

  Value.of(try whole.to_int())
}

pub fn Kind.why_unreadable(self, text: Str) -> Text {
  "“{text}” isn't a number of up to nine digits, in steps of {@with_unit(1)}."
}

pub fn Setting.can_detour_to(self, value: Int) -> Bool {
  @may_detour and @low <= value <= @high and @limits.admit(value)
}

pub fn Setting.allows(self, value: Value) -> Bool { value == @desired or @can_detour_to(value) }

pub fn Setting.show(self, value: Value) -> Text {
  if @kind == :mode { @options[value] } else { @kind.with_unit(value) }
}

pub fn Setting.range(self) -> Text {
  if @kind == :mode { @options.join(", ") } else { "{@kind.digits(@low)} to {@show(@high)}" }
}

// A value as a field holds it, which is without its unit.
pub fn Setting.entry(self, value: Value) -> Text {
  if @kind == :mode { @options[value] } else { @kind.digits(value) }
}
