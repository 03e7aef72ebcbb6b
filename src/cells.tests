fn sample(size: Int) -> Comment {
  Comment { id: 7, depth: 2, body: Body { parent: 3, author: "ann", text: "x".repeat(size) } }
}

test "a comment reads back from its cells" (comment: Comment) {
  cells = cut(comment)
  expect join(cells) == comment
  expect cells[0].head() == Head { id: comment.id, depth: comment.depth }
}

test "a comment reads back wherever its text ends in a cell" {
  for size in 0..300 {
    for comment in [sample(size), sample(0).edited("y".repeat(size))] {
      quoting = Comment { ..comment, quotes: true }
      expect join(cut(comment)) == comment and join(cut(quoting)) == quoting
    }
  }
}

// A round trip would still pass if the writer and the reader changed together.
test "the marks stay as they are on disk" {
  (plain, quoting) = (sample(0), Comment { ..sample(0), quotes: true })
  unmarked = copy cut(plain)[0].payload()
  expect cut(plain.edited(""))[0].payload() == concat([unmarked, "\u{1}"])
  expect cut(quoting)[0].payload() == concat([unmarked, "\u{3}"])
  expect cut(quoting.edited(""))[0].payload() == concat([unmarked, "\u{4}"])
  expect cut(plain.removed())[0].payload().ends_with("\u{2}")
  expect cut(quoting.removed()) == cut(plain.removed())
}

test "a removed comment takes one cell, which says nothing of its words" (
  comment: Comment,
  author: Text,
  text: Text,
) {
  other = Comment { ..comment, body: Body { ..comment.body, author, text } }
  expect cut(comment.removed()).size == 1 and cut(comment.removed()) == cut(other.removed())
}

test "part of a comment, or two comments, aren't a comment" {
  cells = cut(sample(150))
  expect cells.size == 3
  expect join([]) is none
  expect join(cells[1..]) is none
  expect join(cells[..2]) is none
  expect join([cells[0], cells[2]]) is none
  expect join(cells + cells) is none
}

test "any cells that are accepted start and end as a comment does" (cells: List<Cell>) {
  expect join(cells) is none or (cells[0].head() is not none and cells[cells.size - 1].is_last())
}
