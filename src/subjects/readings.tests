// A reading is copied only from the same reading of the old version.
import random
import ../testing/samples
import ../testing/switches { check_first_switch, run_alone, update_between }
import ../testing/verdicts { outcome }
import ../version

test "a reading that the old code has finished with, or hasn't made yet, has no source" {
  early = "int x; x = read a; checkpoint p; write out, x"
  expect outcome("int x; x = read a; write out, x; checkpoint p", early)
    == "x not_live, lost reading x"
  expect outcome("int x; checkpoint p; x = read a; write out, x", early)
    == "x not_live, lost reading x"
  expect outcome(early.replace("read a", "read b"), early) == "x differs, lost reading x"
}

test "two readings into one variable are told apart by when they run, and not where they're listed" {
  rest = "checkpoint p; write out, x; write out, y"
  in_order = "int x, y; x = read a; y = x; x = read a; {rest}"
  reversed = "int x, y; jump first; second:; x = read a; jump on; first:; x = read a; y = x; jump second; on:; {rest}"
  expect outcome(in_order, reversed) == "x copied, y copied in 0"
}

test "a reading isn't taken for the one before it, when its arm of a branch changes places" {
  start = "int x, y; bool c; c = read key"
  (once, twice) = ("x = read a; stop", "x = read a; y = x; x = read a; checkpoint p; write out, x")
  expect outcome(
    "{start}; branch c, other; {once}; other:; {twice}; keep y",
    "{start}; c = not c; branch c, other; {twice}; stop; other:; {once}",
  ) == "x differs, lost reading x"
}

test "two readings of a channel aren't swapped when they trade variables" {
  code =
    "int x, y, t, u; t = read a; x = t; u = read a; y = u; checkpoint p; write out, x; write out, y"
  traded =
    code.replace("t = read a; x = t; u = read a; y = u", "u = read a; x = u; t = read a; y = t")
  expect outcome(code, traded) == "x differs, lost reading u; y differs, lost reading t"
  expect outcome(code, code.replace("t = read a", "y = read a; t = read a"))
    == "x copied, y copied in 0"
}

test "nor are they swapped when another reading of it is added or dropped too" {
  rest = "checkpoint p; write out, x; write out, y"
  code = "int x, y, t, u, v; t = read a; x = t; u = read a; y = u; {rest}"
  traded = "int x, y, t, u, v; u = read a; x = u; t = read a; y = t; {rest}"
  refusal = "x differs, lost reading u; y differs, lost reading t"
  expect outcome(code, "{traded}; v = read a") == refusal
  expect outcome("{code}; v = read a", traded) == refusal
}

test "a reading that was taken once isn't passed off as one that each pass takes, or the reverse" {
  rest = "checkpoint p; write out, wind; jump top"
  (once, each_pass) =
    ("int wind; wind = read a; top:; {rest}", "int wind; top:; wind = read a; {rest}")
  expect outcome(once, each_pass) == "wind differs, lost reading wind"
  expect outcome(each_pass, once) == "wind differs, lost reading wind"
}

test "nor is one that an earlier loop took passed off as one that the loop in hand takes" {
  code = "int wind; bool c; wait:; A; c = read b; branch c, wait; top:; B; checkpoint p; write out, wind; jump top"
  early = code.replace("A", "wind = read a").replace("B", "")
  late = code.replace("A", "").replace("B", "wind = read a")
  expect outcome(early, late) == "wind differs, lost reading wind"
  expect outcome(late, late.replace("top", "track")) == "wind copied in 0"

  // A loop that takes the reading again may be dropped, but the old one may not pass a new test.
  retrying = late.replace("wind = read a", "again:; wind = read a; c = lt wind, 0; branch c, again")
  expect outcome(late, retrying) == "wind differs, lost reading wind"
  expect outcome(retrying, retrying) == "wind copied in 0"
  expect outcome(retrying, retrying.replace("wind, 0", "wind, 5"))
    == "wind differs, lost reading wind"
  expect outcome(retrying, late) == "wind copied in 0"
}

// Reads a channel into these variables in turn, saves the readings, and takes some more afterward.
fn reading_into(variables: [Text], more: Int) -> Text {
  var text = "{samples.prologue}\n", writes = ""
  for n, variable in variables {
    text.add("{variable} = read other\nw{n} = {variable}\n")
    writes.add("write out, w{n}\n")
  }

  "{text}checkpoint p\n{writes}{"i = read other\n".repeat(more)}"
}

test "readings keep their order, whichever variables take them and however many follow" (
  seed: u32,
) {
  var rng = random.new(seed)
  was: List<Text> = List.filled_by(4, _ => "v{rng.below(4)}")
  var now = copy was
  rng.shuffle(edit now)
  (old_code, new_code) = (reading_into(was, rng.below(3)), reading_into(now, rng.below(3)))
  expect check_first_switch(old_code, new_code, "dial 0\nother 1 2 3 4 5 6") or now != was
}

// Reads the wind at one of five places: at startup, in a loop there, for each star, in a loop that
// settles on the star, or on each pass.
fn reading_wind_at(place: Int) -> Text {
  counted = "i = add i, 1\nc = lt i, 3\nbranch c,"
  code = [
    "int i, wind\nbool c\n@0\ni = 0\nwarm:\n@1\n{counted} warm",
    "star:\n@2\ni = 0\nsettle:\n@3\n{counted} settle",
    "i = 0\ntop:\n@4\ncheckpoint p\nwrite out, wind\n{counted} top\njump star",
  ].join("\n").replace("@{place}", "wind = read dial")

  code.lines().filter(line => not line.starts_with("@")).join("\n")
}

// Returns, for each of its first passes, whether a routine writes a newer reading than on the last.
fn has_news(code: Str) -> List<Bool> {
  written = run_alone(code, "dial {List.filled_by(99, n => "{n}").join(" ")}")
  passes = written.lines()
  List.filled_by(9, n => passes[n + 1] != passes[n])
}

test "wherever a reading moves, a switch never hands on a staler one than the new code would have" {
  (old_code, new_code) = (reading_wind_at(each(0..5)), reading_wind_at(each(0..5)))
  if update_between(version.load(old_code), version.load(new_code)) is none {
    expect old_code != new_code
    return
  }

  was_new = has_news(old_code)
  for n, is_new in has_news(new_code) { expect was_new[n] or not is_new }
}
