// Random listings for the tests.
import random { Rng }

// Returns `size` lines of code with jumps in all directions, so loops overlap and have several ways
// in. It uses the ints v0 to v4, which straddle the end of the first 64 slots, and sets them first.
pub fn tangle(edit rng: Rng, size: Int) -> Text {
  var text =
    "bool c\nint {List.filled_by(61, n => "unused{n}").join(", ")}\nint v0, v1, v2, v3, v4\n"
  for n in 0..5 {
    text.add("v{n} = {if rng.chance(0.5) { "read dial" } else { "{n}" }}\n")
  }

  label_count = size / 4 + 1
  var body = List.filled_by(label_count, n => "l{n}:")
  for n in 0..size {
    (a, b, to) = ("v{rng.below(5)}", "v{rng.below(5)}", "v{rng.below(5)}")
    label = "l{rng.below(label_count)}"
    body.push(match rng.below(16) {
      0..=2 => "checkpoint p{n}"
      3..=5 => "c = lt {a}, {b}\nbranch c, {label}"
      6 => "jump {label}"
      7 => "{to} = read dial"
      8 => "{to} = {a}"
      9 => "{to} = {rng.below(3)}"
      10 => "{to} = add {a}, {rng.below(3)}"
      11 => "{to} = mul {a}, {b}"
      12 => "{to} = sub {a}, {b}"
      else => "write out, {a}"
    })
  }

  rng.shuffle(edit body)
  text + body.join("\n")
}

// With these, even a loop that never ends keeps returning to the test.
pub fn with_checkpoint_at_each_label(listing: Str) -> Text {
  listing.lines()
    .map(line => {
      if line.strip_suffix(":") is some(label) { "{line}\ncheckpoint {label}" } else { "{line}" }
    })
    .join("\n")
}

pub fn dials(edit rng: Rng) -> Text {
  "dial {List.filled_by(100, _ => "{rng.between(-9, 9)}").join(" ")}"
}
