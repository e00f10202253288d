expect Kind.speed.with_unit(3000) == "3000 rpm"
expect Kind.current.with_unit(125) == "12.5 A"
expect Kind.current.with_unit(120) == "12 A"
expect Kind.voltage.with_unit(-5) == "-0.5 V"
expect Kind.number.with_unit(7) == "7"

expect Kind.current.parse(" 12.5 ") == 125
expect Kind.current.parse("12") == 120
expect Kind.speed.parse("-40") == -40

test "a number that the register can't hold isn't rounded" {
  expect Kind.current.parse(each("12.55", "", "fast", "100000000")) is none
  expect Kind.speed.parse(each("12.5", "1,000", "1000000000", "99999999999999999999")) is none
}

test "a value reads back as it's shown" (kind: Kind, value: Value) {
  expect kind.parse(kind.digits(value)) == value
}
