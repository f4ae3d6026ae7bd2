fn calculate(op: Op, a: Str, b: Str = "0") -> Text {
  first = parse_literal(a) else panic("a literal")
  second = parse_literal(b) else panic("a literal")
  Value { of: op.gives, bits: op.evaluate(first.bits, second.bits) }.literal()
}

// Returns the answer of every operation that takes a type, for one pair of operands.
fn answers(takes: Type, a: Str, b: Str) -> Text {
  chosen = Op.all.filter(op => op.takes == takes)
  chosen.map(op => "{op.mnemonic}={calculate(op, a, b)}").join(" ")
}

test "each operation, worked by hand" {
  expect answers(:int, "-7", "2")
    == "add=-5 sub=-9 mul=-14 div=-3 rem=-1 min=-7 max=2 "
      + "lt=true le=true eq=false to_float=-7.0"
  expect answers(:int, "3", "3")
    == "add=6 sub=0 mul=9 div=1 rem=0 min=3 max=3 " + "lt=false le=true eq=true to_float=3.0"
  expect answers(:float, "0.0", "2.0")
    == "add=2.0 sub=-2.0 mul=0.0 div=0.0 min=0.0 max=2.0 "
      + "lt=true le=true eq=false abs=0.0 sqrt=0.0 sin=0.0 cos=1.0 to_int=0"
  expect answers(:float, "2.25", "2.25").starts_with(
    "add=4.5 sub=0.0 mul=5.0625 div=1.0 min=2.25 max=2.25 lt=false le=true eq=true abs=2.25 sqrt=1.5"
  )
  expect calculate(:abs, "-2.5") == "2.5" and calculate(:to_int, "-2.5") == "-2"
  expect answers(:bool, "true", "false") == "and=false or=true not=false"
}

test "awkward operands have answers too" {
  (lowest, highest) = ("-9223372036854775808", "9223372036854775807")
  expect calculate(:add_int, highest, "1") == lowest
  expect calculate(:div_int, "5", "0") == "0" and calculate(:rem_int, "5", "0") == "5"
  expect calculate(:div_int, lowest, "-1") == lowest and calculate(:rem_int, lowest, "-1") == "0"
  expect calculate(:div_float, "-1.0", "0.0") == "-inf" and calculate(:sqrt, "-1.0") == "nan"
  expect calculate(:to_int, "nan") == "0" and calculate(:to_int, "1e300") == highest
  expect calculate(each(Op.min_float, Op.max_float), "nan", "1.0") == "1.0"
  expect calculate(each(Op.min_float, Op.max_float), "1.0", "nan") == "1.0"
}

test "any value reads back from its literal" (bits: u64, number: F64, truth: Bool) {
  for value in [int(Int.wrap(bits)), float(F64.from_bits(bits)), float(number), bool(truth)] {
    expect parse_literal(value.literal()) == value
  }
}

test "a negative zero keeps its sign" { expect float(-0.0).literal() == "-0.0" }

test "a number that doesn't fit isn't a literal" {
  expect parse_literal(each("9223372036854775808", "1e999", "", "-", "1x", "e5", "-nan")) is none
}
