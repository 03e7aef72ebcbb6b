fn sample(size: Int) -> Comment {
  Comment { id: 7, depth: 2, body: Body { parent: 3, author: "ann", text: "x".repeat(size) } }
}

test "a comment reads back from its cells" (comment: Comment) {
  cells = cut(comment)
  expect join(cells) == comment
  expect cells[0].head() == Head { id: comment.id, depth: comment.depth }
}

test "a comment reads back wherever its text ends in a cell" {
  for size in 0..300 {
    for comment in [sample(size), sample(0).edited("y".repeat(size))] {
      expect join(cut(comment)) == comment
    }
  }
}

test "a removed comment takes one cell, which says nothing of its words" (
  comment: Comment,
  author: Text,
  text: Text,
) {
  other = Comment { ..comment, body: Body { ..comment.body, author, text } }
  expect cut(comment.removed()).size == 1 and cut(comment.removed()) == cut(other.removed())
}

test "part of a comment, or two comments, aren't a comment" {
  cells = cut(sample(150))
  expect cells.size == 3
  expect join([]) is none
  expect join(cells[1..]) is none
  expect join(cells[..2]) is none
  expect join([cells[0], cells[2]]) is none
  expect join(cells + cells) is none
}

test "any cells that are accepted start and end as a comment does" (cells: List<Cell>) {
  expect join(cells) is none or (cells[0].head() is not none and cells[cells.size - 1].is_last())
}
