// Remembers answers by number, and forgets one along with all those that were worked out from it.

data Link { user: u32, next: u32? }
data Cell<T> { answer: T?, first_link: u32? }

pub type Memo<T> { cells: List<Cell<T>> = [], links: List<Link> = [], waiting: List<u32> = [] }

pub fn new<T: Plain + Copy>() -> Memo<T> { Memo {} }

pub fn Memo.get<T: Plain + Copy>(self, id: u32) -> T? { (try @cells.get(id)).answer }

pub fn Memo.put<T: Plain + Copy>(edit self, id: u32, answer: T) {
  @make_room(id)
  @cells[id].answer = answer
}

// The link lasts, so it needn't be made again when the answer is.
pub fn Memo.link<T: Plain + Copy>(edit self, user: u32, depends_on: u32) {
  @make_room(depends_on)
  @links.push(Link { user, next: @cells[depends_on].first_link })
  @cells[depends_on].first_link = u32(@links.size - 1)
}

pub fn Memo.forget<T: Plain + Copy>(edit self, id: u32) {
  if id >= @cells.size { return }
  @cells[id].answer = none
  @waiting.push(id)
  while @waiting.pop() is some(forgotten) {
    var at = @cells[forgotten].first_link
    while at is some(position) {
      Link { user, next } = @links[position]
      if @get(user) is not none {
        @cells[user].answer = none
        @waiting.push(user)
      }

      at = next
    }
  }
}

fn Memo.make_room<T: Plain + Copy>(edit self, id: u32) {
  if id >= @cells.size {
    @cells.grow_to(Int(id) + 1, Cell { answer: none, first_link: none })
  }
}

test "forgetting an answer forgets those that depend on it, and no others" {
  var answers = new<Int>()
  answers.link(1, depends_on: 0)
  answers.link(2, depends_on: 1)
  answers.link(3, depends_on: 9)
  for _ in 0..2 {
    for id in 0..4 { answers.put(u32(id), id) }
    answers.forget(0)
    expect [u32(0), 1, 2, 3].map(id => answers.get(id)) == [none, none, none, 3]
  }

  answers.forget(9)
  expect answers.get(3) is none
}
