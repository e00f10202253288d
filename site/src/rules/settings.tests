expect Kind.speed.with_unit(3000) == "3000 rpm"
expect Kind.current.with_unit(125) == "12.5 A"
expect Kind.current.with_unit(120) == "12 A"
expect Kind.voltage.with_unit(-5) == "-0.5 V"
expect Kind.number.with_unit(7) == "7"

expect Kind.current.parse(" 12.5 ") == 125
expect Kind.current.parse("12") == 120
expect Kind.speed.parse("-40") == -40

test "a number that the register can't hold isn't rounded" {
  expect Kind.current.parse(each("12.55", "", "fast", "100000000")) is none
  expect Kind.speed.parse(each("12.5", "1,000", "1000000000", "99999999999999999999")) is none
}

test "a value reads back as it's shown" (kind: Kind, value: Value) {
  expect kind.parse(kind.digits(value)) == value
}

type Digit = Int where 0 <= it <= 9

test "a decimal is read as exactly its value if the register can hold that, and otherwise refused" (
  kind: Kind,
  is_negative: Bool,
  whole: u32,
  places: List<Digit>,
  zeros: u8,
) {
  fraction = places.map(digit => "{digit}").join("") + "0".repeat(zeros)
  typed =
    "{if is_negative { "-" } else { "" }}{whole}{if fraction == "" { "" } else { "." }}{fraction}"
  kept = if kind.has_tenths { 1 } else { 0 }
  units = if kind.has_tenths { Int(whole) * 10 + (places.first() else 0) } else { Int(whole) }
  is_exact = places[min(kept, places.size)..].all(digit => digit == 0)
  expect kind.parse(typed)
    == if is_exact {
      Value.of(if is_negative { -units } else { units })
    } else {
      none
    }
}

test "a point makes nothing else a whole number" {
  expect Kind.speed.parse(each("4500.", ".0", "-.0", "4500.0.0", "4500 .0", "45.0e2", "1e3"))
    is none
}
