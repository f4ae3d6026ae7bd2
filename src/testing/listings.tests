// The tests write a short listing, or its advice, on one line, with `; ` in place of each line
// break.
import ../advice { Advice }
import ../version { Version }

pub fn unpack(text: Str) -> Text { text.replace("; ", "\n") }

pub fn load(code: Str) -> Version { version.load(unpack(code)) }

pub fn load_advice(text: Str, outgoing: Version, incoming: Version) -> Advice {
  advice.parse(unpack(text), outgoing.routine, incoming.routine)
}

// Replaces a name only where it's a whole word.
pub fn renamed(code: Str, name: Str, new_name: Str) -> Text {
  code.split(' ')
    .map(word => {
      bare = word.trim_suffix(",").trim_suffix(";")
      if bare == name { "{new_name}{word[bare.size..]}" } else { "{word}" }
    })
    .join(" ")
}

expect renamed("int t, top; t = add t, 1; keep t", "t", "aim")
  == "int aim, top; aim = add aim, 1; keep aim"
