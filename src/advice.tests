import ./testing/listings { unpack }

const old_code = "int n, gone\nfloat x\nn = read dial\ncheckpoint p\ncheckpoint q"
const new_code = "float x\nint n, at\ncheckpoint p\ncheckpoint r\nwrite gain, 1"

fn parsed(text: Str) -> Advice {
  parse(unpack(text), listing.parse(old_code), listing.parse(new_code))
}

fn problem(text: Str) -> Text {
  _ = parsed(text) catch e { return "{e}" }
  "none"
}

test "a plain name has what earlier lines gave it, and the last line decides" {
  advised = parsed("n = old.gone; at = n; n = 7")
  expect advised.value("p", 2) == :original(1) and advised.value("p", 1) == :literal(ops.int(7))
  expect advised.value("p", 0) is none
}

test "the lines below an `at` apply once to each of its checkpoints, and to no others" {
  advised = parsed("n = old.n; at p; n = old.gone; at p, q, p; n = mul n, n")
  expect ["p", "q", "r"].map(name => advised.value(name, 1))
    == [:formula(0), :formula(1), :original(0)]
  expect advised.formulas.map(formula => formula.a) == [:original(1), :original(0)]
}

test "a plain name has to be given everywhere that its line applies" {
  expect problem("n = add n, 1") == "line 1: no earlier line gives `n`"
  expect problem("at p; n = 1; at p, q; at = n") == "line 4: no earlier line gives `n` at `q`"
  expect problem("at p; n = 1; at q; n = 2; at p, q; at = n") == "none"
}

test "a name has to be one that its version has" {
  expect problem("gone = 1") == "line 1: the new version doesn't declare `gone`"
  expect problem("n = gone") == "line 1: the new version doesn't declare `gone`"
  expect problem("old.n = 1") == "line 1: the new version doesn't declare `old.n`"
  expect problem("n = old.at") == "line 1: the old version doesn't declare `at`"
  expect problem("at p, s") == "line 1: neither version has a checkpoint `s`"
  expect problem("accept motor") == "line 1: neither version has a channel `motor`"
  expect problem("accept dial; accept gain; skip q; skip r") == "none"
}

test "a wrong type, a read and a malformed line are refused" {
  expect problem("skip p; at p; x = old.n") == "line 3: `x` has type float, but is given int"
  expect problem("x = add old.x, 1") == "line 1: there's no operation `add float, int`"
  expect problem("n = read dial") == "line 1: advice can't read a channel"
  for line in ["at", "skip", "skip p q", "accept", "n =", "int m", "write gain 1"] {
    expect problem(line) == "line 1: `{line}` isn't advice"
  }
}
