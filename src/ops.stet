// The bytecode's values and operations. Every operation gives an answer for all operands, so a
// conversion can't stop halfway and leave a frame that belongs to neither version.

pub type Type = int | float | bool

// A value's 64 bits, as a frame's slot holds them, and the type that they have.
pub data Value { of: Type, bits: u64 }

// A listing uses the mnemonic, and the operands' type chooses among the operations that share it.
pub table Op | mnemonic: Str | arity: Int | takes: Type | gives: Type {
  add_int    | "add"         | 2          | :int        | :int
  sub_int    | "sub"         | 2          | :int        | :int
  mul_int    | "mul"         | 2          | :int        | :int
  div_int    | "div"         | 2          | :int        | :int
  rem_int    | "rem"         | 2          | :int        | :int
  min_int    | "min"         | 2          | :int        | :int
  max_int    | "max"         | 2          | :int        | :int
  lt_int     | "lt"          | 2          | :int        | :bool
  le_int     | "le"          | 2          | :int        | :bool
  eq_int     | "eq"          | 2          | :int        | :bool
  to_float   | "to_float"    | 1          | :int        | :float
  add_float  | "add"         | 2          | :float      | :float
  sub_float  | "sub"         | 2          | :float      | :float
  mul_float  | "mul"         | 2          | :float      | :float
  div_float  | "div"         | 2          | :float      | :float
  min_float  | "min"         | 2          | :float      | :float
  max_float  | "max"         | 2          | :float      | :float
  lt_float   | "lt"          | 2          | :float      | :bool
  le_float   | "le"          | 2          | :float      | :bool
  eq_float   | "eq"          | 2          | :float      | :bool
  abs        | "abs"         | 1          | :float      | :float
  sqrt       | "sqrt"        | 1          | :float      | :float
  sin        | "sin"         | 1          | :float      | :float
  cos        | "cos"         | 1          | :float      | :float
  to_int     | "to_int"      | 1          | :float      | :int
  both       | "and"         | 2          | :bool       | :bool
  either     | "or"          | 2          | :bool       | :bool
  invert     | "not"         | 1          | :bool       | :bool
}

pub fn int(number: Int) -> Value { Value { of: :int, bits: u64.wrap(number) } }
pub fn float(number: F64) -> Value { Value { of: :float, bits: float_bits(number) } }
pub fn bool(truth: Bool) -> Value { Value { of: :bool, bits: u64(truth) } }

// Every NaN gets the same bits, so that a value's text says exactly what it is.
fn float_bits(number: F64) -> u64 {
  if number.is_nan() { 0x7ff8_0000_0000_0000 } else { number.bits() }
}

// An operation with one operand ignores `b`.
pub fn Op.evaluate(self, a: u64, b: u64) -> u64 {
  (m, n) = (Int.wrap(a), Int.wrap(b))
  (x, y) = (F64.from_bits(a), F64.from_bits(b))
  match self {
    :add_int => a +% b
    :sub_int => a -% b
    :mul_int => a *% b
    :div_int => u64.wrap(quotient(m, n))
    :rem_int => a -% u64.wrap(quotient(m, n)) *% b
    :min_int => if m < n { a } else { b }
    :max_int => if m < n { b } else { a }
    :lt_int => u64(m < n)
    :le_int => u64(m <= n)
    :eq_int => u64(m == n)
    :to_float => float_bits(F64(m))
    :add_float => float_bits(x + y)
    :sub_float => float_bits(x - y)
    :mul_float => float_bits(x * y)
    :div_float => float_bits(x / y)
    :min_float => if x < y or y.is_nan() { a } else { b }
    :max_float => if y < x or y.is_nan() { a } else { b }
    :lt_float => u64(x < y)
    :le_float => u64(x <= y)
    :eq_float => u64(x == y)
    :abs => float_bits(x.abs())
    :sqrt => float_bits(x.sqrt())
    :sin => float_bits(x.sin_full_range())
    :cos => float_bits(x.cos_full_range())
    :to_int => if x.is_nan() { 0 } else { u64.wrap(x.to_int_clamped()) }
    :both => a & b
    :either => a | b
    :invert => a ^ 1
  }
}

// As on an ARM processor, dividing by zero gives zero, and the one overflow wraps.
fn quotient(dividend: Int, divisor: Int) -> Int {
  if divisor == 0 { 0 } else if divisor == -1 { 0 -% dividend } else { dividend / divisor }
}

// A literal's spelling gives its type: `3` is an int, and `3.0` or `3e0` is a float.
pub fn parse_literal(word: Str) -> Value? {
  match word {
    "true" => bool(true)
    "false" => bool(false)
    "inf" => float(F64.infinity())
    "-inf" => float(-F64.infinity())
    "nan" => float(F64.nan())
    else => parse_number(word)
  }
}

const float_marks = ascii_set(".eE")

fn parse_number(word: Str) -> Value? {
  if word.get(0) is not some('0'..='9' | '-' | '+') { return none }
  if word.find_in(float_marks) is none { return int(try word.to_int()) }
  number = try word.to_float()
  if number.is_finite() { float(number) } else { none }
}

// Returns the text that `parse_literal` reads as this value.
pub fn Value.literal(self) -> Text {
  match @of {
    :int => "{Int.wrap(@bits)}"
    :bool => if @bits == 0 { "false" } else { "true" }
    :float => float_literal(F64.from_bits(@bits))
  }
}

fn float_literal(number: F64) -> Text {
  if number.is_nan() { return "nan" }
  sign = if number.bits() >> 63 == 1 { "-" } else { "" }
  if not number.is_finite() { return "{sign}inf" }
  digits = "{number.abs()}"
  if digits.find_in(float_marks) is none { "{sign}{digits}.0" } else { "{sign}{digits}" }
}
