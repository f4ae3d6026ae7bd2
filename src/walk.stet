// Works out an answer for a term from the answers for its parts. A formula can be as deep as the
// routine is long, so this keeps its own stack.
import ./memo { Memo }
import ./terms { TermId }

// The answer for this part has to be worked out first.
pub data Waiting { part: TermId }

pub fn part<T: Plain + Copy>(answers: Memo<T>, id: TermId) -> T fails Waiting {
  answers.get(id) else fail Waiting { part: id }
}

// `decide` gets each answer that it needs by `part`. If one is missing, it's called for that part,
// and then again for the whole. So it has to store each part's answer where `part` will look.
pub fn answer<T>(root: TermId, decide: fn(TermId) -> T fails Waiting) -> T {
  var wholes = List<TermId>(), id = root
  loop {
    found = decide(id) catch missing {
      wholes.push(replace(edit id, missing.part))
      continue
    }

    id = wholes.pop() else return found
  }
}

test "each part is worked out once, however deep or shared it is" {
  var sums = memo.new<Int>(), decided = 0
  total = answer(100_000, id => {
    sum = if id < 2 { 1 } else { max(part(sums, id - 1), part(sums, id - 2)) + 1 }
    sums.put(id, sum)
    decided += 1
    sum
  })

  expect total == 100_000 and decided == 100_001
}
