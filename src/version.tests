fn verdict(text: Str) -> Text {
  _ = load(text) catch e { return "{e}" }
  "accepted"
}

test "a variable has to be set on every path to a read" {
  expect verdict("int n\nn = add n, 1") == "line 2: `n` may be read before it's set"
  expect verdict("int n\nkeep n") == "line 2: `n` may be read before it's set"
  expect verdict(
    "int n\nbool c\nc = read key\nbranch c, on\nn = 1\nwrite out, n\non:\nwrite out, n"
  ) == "line 8: `n` may be read before it's set"
  expect verdict("int n\njump set\nshow:\nwrite out, n\nstop\nset:\nn = 1\njump show") == "accepted"
}

test "the read that's named is one that can come first" {
  expect verdict(
    "int n\nbool c\ntop:\nc = read key\nbranch c, set\nbranch c, show\njump top\nshow:\nkeep n\nset:\nn = 1\nkeep n\njump top"
  ) == "line 9: `n` may be read before it's set"
  expect verdict("int n\nbool c\nc = read key\nbranch c, set\nkeep n\nset:\nn = 1\nkeep n")
    == "line 5: `n` may be read before it's set"
}

test "code that can't be reached isn't held to that" {
  expect verdict("int n\nstop\nwrite out, n") == "accepted"
  expect verdict("") == "accepted"
}
