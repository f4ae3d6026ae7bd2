// Parts of random routines that have running values of every type.
import random { Rng }
import ../ops { Type }
import ./samples

pub const running_values: List<(Type, Text)> = [
  (:float, "target"),
  (:int, "count"),
  (:bool, "flag"),
  (:float, "drift"),
  (:int, "turns"),
]

// A literal, a running value, one that's set before the loop, or one that each pass sets.
pub fn typed_operand(edit rng: Rng, of: Type) -> Text {
  match rng.below(8) {
    0 => samples.literal(edit rng, of)
    1..=3 => rng.choice(running_values.filter(value => value.0 == of))?.1 else panic("it has one")
    4 => "fixed_{of.name}"
    else => "{of.name}{rng.below(2)}"
  }
}

// Sets the running values, and those that the loop leaves alone.
pub fn typed_startup(edit rng: Rng) -> List<Text> {
  fixed = Type.all.map(of => (of, Text("fixed_{of.name}")))
  (running_values + fixed).map(
    ((of, name)) => "{of.name} {name}\n{name} = {samples.literal(edit rng, of)}"
  )
}
