// Small routines, and parts of them, that the tests of several subjects share.

pub const counter = "int n, step; n = 0; step = 2; top:; n = add n, step; checkpoint p; jump top"

// A loop that reads `c`, runs `body` and writes `n`.
pub fn pass_of(body: Str) -> Text {
  "int n; bool c; n = 0; top:; c = read a; {body}; write out, n; jump top"
}

// A loop that counts in `n`.
pub fn counting(before_loop: Str, pass: Str) -> Text {
  "int n, e; n = 0; {before_loop}; top:; {pass}; jump top"
}

// In this order, these set `z`, add readings to it in a loop, and write it on each pass of another.
pub const started = "int z, e, saved; bool c; e = read a; c = lt e, 0; z = 0"
pub const summed = "sum:; e = read a; z = add z, e; c = read more; branch c, sum"
pub const used = "top:; checkpoint p; write out, z; jump top"

// Runs `steps` at startup, and tracks unless they jump to `out`.
pub fn starting(steps: Str) -> Text {
  "int x, i; bool a, b, c; a = read a; b = read b; x = read x; {steps}; "
    + "top:; checkpoint p; write motor, 1; jump top; out:"
}

pub fn counting_to(limit: Int) -> Text {
  "i = 0; count:; i = add i, 1; c = lt i, {limit}; branch c, count"
}

// A loop that moves `t` on, runs `body`, and then needs the variables in `needed`.
pub fn aiming(body: Str, needed: Str) -> Text {
  keeps = needed.words().map(name => "keep {name}; ").join("")
  "int t, a, b, e; bool c; t = read catalog; top:; t = add t, 5; {body}; checkpoint p; {keeps}jump top"
}

// Advice for that loop.
pub const nudge = "t = add old.t, 1"

// A tracker, and a new version of it that adds up its errors.
pub const following = "int target, position, error; target = read catalog; checkpoint ready; track:; checkpoint top; target = add target, 5; position = read encoder; error = sub target, position; checkpoint measured; write motor, error; jump track"

pub const drifting = following
  .replace("error; target = read catalog", "error, drift; target = read catalog; drift = 0")
  .replace("write motor, error", "drift = add drift, error; write motor, drift")
