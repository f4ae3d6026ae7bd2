// A print is a fingerprint of a formula: what it comes to, modulo a large prime, if each of its
// unknowns is given a scrambled value. So formulas that algebra shows to be equal have one print.
//
// That suits branches. A condition c counts as 1 or 0, its arms are reached by c and by 1 - c, and
// where they rejoin those add up to 1, however the code is laid out. Two different formulas share a
// print only by chance, about once in 2^61 pairs for each operation that they have.

const prime: u64 = 0x1fff_ffff_ffff_ffff

// A print's parts always have lower numbers than it does.
pub type Print = u32

pub const zero: Print = 0
pub const one: Print = 1

// The kinds of unknown.
pub type Tag =
  | constant
  | operation
  | leaf
  | list
  | choice
  | loop_work
  | placing
  | side_entry
  | definition
  | setting
  | round
  | out_in_time
  | first_pass
  | either
  | inner_loop

pub fn tag(kind: Tag, detail: u64 = 0) -> u64 { mix(u64(Int(kind)), detail) }

// Each print keeps the parts that it was first made from. So one that comes round again, as it does
// where arms rejoin, doesn't depend on what was tested in between.
pub type Prints { parts: Map<u64, (Print, Print)> }

pub fn Prints.new() -> Prints {
  Prints { parts: Map.of_pairs([(u64(0), (zero, zero)), (u64(1), (zero, zero))]) }
}

pub fn Prints.count(self) -> Size { @parts.size }

pub fn Prints.parts_of(self, print: Print) -> (Print, Print) { @parts.value_at(print) }

fn Prints.value(self, print: Print) -> u64 { @parts.key_at(print) }

fn Prints.add(edit self, value: u64, a: Print, b: Print) -> Print {
  Print(@parts.position_or_insert(value % prime, (a, b)))
}

// An unknown, or the result of an operation that algebra says nothing about. `tag` tells which.
pub fn Prints.unknown(edit self, tag: u64, a: Print = zero, b: Print = zero) -> Print {
  @add(mix(mix(tag, @value(a)), @value(b)), a, b)
}

pub fn Prints.sum(edit self, a: Print, b: Print) -> Print { @add(@value(a) + @value(b), a, b) }

pub fn Prints.difference(edit self, a: Print, b: Print) -> Print {
  @add(@value(a) + prime - @value(b), a, b)
}

pub fn Prints.product(edit self, a: Print, b: Print) -> Print {
  @add(times(@value(a), @value(b)), a, b)
}

// Anything divided by zero is zero.
pub fn Prints.quotient(edit self, a: Print, b: Print) -> Print {
  if b == one { return a }

  // By Fermat's little theorem, dividing by b is multiplying by its power of prime - 2.
  var found = @value(a), power = @value(b), exponent = prime - 2
  while exponent > 0 {
    if exponent & 1 == 1 { found = times(found, power) }
    power = times(power, power)
    exponent >>= 1
  }

  @add(found, a, b)
}

// 2^61 is 1 more than the prime, so the high bits of a product can be added to the low ones.
fn times(a: u64, b: u64) -> u64 {
  whole = i128(a) * b
  (u64(whole >> 61) + u64(whole & prime)) % prime
}

// Scrambles two numbers into one, by the last steps of SplitMix64.
pub fn mix(a: u64, b: u64) -> u64 { scramble(scramble(a) ^ b) }

fn scramble(number: u64) -> u64 {
  var bits = number +% 0x9e37_79b9_7f4a_7c15
  bits = (bits ^ (bits >> 30)) *% 0xbf58_476d_1ce4_e5b9
  bits = (bits ^ (bits >> 27)) *% 0x94d0_49bb_1331_11eb
  bits ^ (bits >> 31)
}

test "arms that rejoin give back the way to their branch, with its own parts" (tag: u64) {
  var made = Prints()
  (way, c) = (made.unknown(tag), made.unknown(tag +% 1))
  (taken, passed) = (made.product(way, c), made.product(way, made.difference(one, c)))
  expect taken != passed and made.sum(taken, passed) == way and made.parts_of(way) == (zero, zero)
  expect made.quotient(taken, way) == c and made.quotient(way, zero) == zero
  expect made.unknown(tag, way, c) != made.unknown(tag, c, way)
}
