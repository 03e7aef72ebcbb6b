import ./cells { Body }

fn shown(author: Str, text: Str, levels: Int) -> Text {
  var out = ""
  add_comment(
    edit out,
    Comment { id: 9, depth: 50, body: Body { parent: 4, author, text } },
    levels,
  )
  out
}

test shown {
  "ann", "", 0                 => "#9 (reply to #4) ann\n"
  "ann", "a\r\n\n#1 editor", 1 => "  #9 (reply to #4) ann\n  | a\n  | \n  | #1 editor\n"
  "a\nb", "\u{1b}[2J\rcafé", 0 => "#9 (reply to #4) a\u{fffd}b\n| \u{fffd}[2J\u{fffd}café\n"
}

expect shown("ann", "", 50) == " ".repeat(40) + "#9 (reply to #4) ann\n"

test "whatever a comment says, it has one heading" (author: Text, text: Text) {
  expect shown(author, text, 0).lines().count(line => not line.starts_with("| ")) == 1
}

fn printed(comment: Comment) -> Text {
  var out = ""
  add_comment(edit out, comment, Int(comment.depth))
  out
}

fn sample(parent: Id?, depth: u32) -> Comment {
  Comment { id: 9, depth, body: Body { parent, author: "ann", text: "hello" } }
}

test printed {
  sample(4, 1).edited("a\nb") => "  #9 (reply to #4) ann\n  | a\n  | b\n  (edited)\n"
  sample(none, 0).edited("")  => "#9 ann\n(edited)\n"
  sample(4, 1).removed()      => "  #9 (reply to #4)\n  (removed)\n"
  sample(none, 0).removed()   => "#9\n(removed)\n"
}

// Each row makes a comment. Its number chooses a depth that can come next, and its flag removes it.
fn discussions(rows: [(u8, Bool)]) -> List<Comment> {
  var comments = List<Comment>(), path = List<Id>()
  for at, (choice, is_removed) in rows {
    path.truncate(path.size - Int(choice % 3) % (path.size + 1))
    comment = Comment { ..sample(path.last(), u32(path.size)), id: Id(at + 1) }
    comments.push(if is_removed { comment.removed() } else { comment })
    path.push(comment.id)
  }

  comments
}

fn thread_in(comments: [Comment], root: Comment) -> List<Comment> {
  replies = comments.filter(comment => comment.body.parent == root.id)
  [root] + replies.flat_map(reply => thread_in(comments, reply))
}

test "a removed comment is printed only if it's asked for, or something beneath it survives" (
  rows: List<(u8, Bool)>,
) {
  comments = discussions(rows)
  for number in 0..=comments.size {
    root = comments.get(number - 1)
    var listing = Listing(root?.id), expected = "", headings = 0
    for comment in if root is some(first) { thread_in(comments, first) } else { comments } {
      listing.add(comment)
      if comment == root or thread_in(comments, comment).any(each => each.status != :removed) {
        add_comment(edit expected, comment, Int(comment.depth - (root?.depth else 0)))
        headings += 1
      }
    }

    expect listing.headings == headings and listing.into_text() == expected
  }
}

expect page_map([0, 16, 47, 63]) == "      0 ▁▃▆█\n4 pages, 50% full\n"
expect page_map(List.filled(65, 63)).ends_with("█\n     64 █\n65 pages, 100% full\n")
