// What the program's text formats share: a line is a list of words, and `;` begins a comment.

pub data BadLine { line: Int, message: Text }

BadLine is Shown {
  fn text(self) -> Text { "line {@line}: {@message}" }
}

// What's wrong with a line, from code that doesn't know its number.
pub data Mistake { message: Text }

const separators = ascii_set(" \t\r,")
const name_bytes = ascii_set_where(c => c is 'a'..='z' | 'A'..='Z' | '0'..='9' | '_')

// Calls `visit` with the number and the words of each line that has any.
pub fn each_line(text: Str, visit: fn(Int, [Str]) fails Mistake) fails BadLine {
  var words = List<Str>(), line = 0
  for whole in text.trim_prefix("\u{feff}").split('\n') {
    line += 1
    (code, _) = whole.cut(';')
    words.clear()
    var start = code.skip(0, separators)
    while start < code.size {
      end = start + (code[start..].find_in(separators) else code.size - start)
      words.push(code[start..end])
      start = code.skip(end, separators)
    }

    if words.is_empty() { continue }
    visit(line, words) catch e { fail BadLine { line, message: e.message } }
  }
}

pub fn check_name(word: Str) fails Mistake {
  if word.is_empty() or word[0].is_digit() or word.skip(0, name_bytes) < word.size {
    fail Mistake { message: "`{word}` isn't a name" }
  }
}
