import ./terms { Terms }
import ./testing/listings { load }

// Returns true if `x` holds a certain constant at the end of the code.
fn ends_certain(code: Str) -> Bool {
  var table = Terms()
  loaded = load("int x, y; bool c; c = read key; {code}; checkpoint end; keep x")
  values = numbering.number_alone(loaded, edit table)
  find(loaded, values.outline).is_certain(values.snapshots[0]?.first() else panic("x is live"))
}

test ends_certain {
  "y = 2; x = mul y, 3"                                  => true
  "x = read dial; x = 1"                                 => true
  "x = 1; x = read dial"                                 => false
  "y = read dial; x = mul y, 0"                          => false
  "x = 1; branch c, on; x = 1; on:"                      => false
  "y = 1; x = y; branch c, on; y = 2; on:; write out, y" => false
  "y = 1; branch c, on; y = read dial; stop; on:; x = y" => true
}
