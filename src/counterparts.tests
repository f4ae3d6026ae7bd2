import ./testing/listings { load }

// Returns, for each of the new version's loops, the label of its counterpart.
fn partners(old_code: Str, new_code: Str) -> Text {
  start = "int n; bool c; n = 0; c = read a"
  (outgoing, incoming) = (load("{start}; {old_code}"), load("{start}; {new_code}"))
  (old_nest, new_nest) = (loops.find(outgoing.graph), loops.find(incoming.graph))
  found = find(outgoing, old_nest, incoming, new_nest)
  labels: List<Text> = new_nest.blocks().filter(id => new_nest.is_head(id)).map(head => {
    block = outgoing.graph.blocks.get(found.number(head)) else return "-"
    outgoing.routine.label_at(block.start)
  })

  labels.join(" ")
}

fn looping(label: Str, body: Str) -> Text { "{label}:; {body}; branch c, {label}; " }

test "a loop is known by its label, its operations, its checkpoint, its readings or its order" {
  (adding, doubling) = ("n = add n, 1", "n = mul n, 2")
  expect partners(
    looping("a", adding) + looping("b", doubling),
    looping("b", adding) + looping("a", doubling),
  ) == "b a"
  expect partners(looping("a", adding), looping("x", doubling) + looping("y", adding)) == "- a"
  expect partners(
    looping("a", "{adding}; checkpoint p"),
    looping("x", doubling) + looping("y", "{doubling}; checkpoint p"),
  ) == "- a"
  expect partners(
    looping("a", "{adding}; n = read b"),
    looping("x", doubling) + looping("y", "n = read b"),
  ) == "- a"
  expect partners(looping("a", adding), looping("x", doubling) + looping("y", doubling)) == "a -"
}
