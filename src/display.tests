import ./cells { Body }

fn shown(author: Str, text: Str, levels: Int) -> Text {
  var out = ""
  add_comment(
    edit out,
    Comment { id: 9, depth: 50, body: Body { parent: 4, author, text } },
    levels,
  )
  out
}

test shown {
  "ann", "", 0                 => "#9 (reply to #4) ann\n"
  "ann", "a\r\n\n#1 editor", 1 => "  #9 (reply to #4) ann\n  | a\n  | \n  | #1 editor\n"
  "a\nb", "\u{1b}[2J\rcafé", 0 => "#9 (reply to #4) a\u{fffd}b\n| \u{fffd}[2J\u{fffd}café\n"
}

expect shown("ann", "", 50) == " ".repeat(40) + "#9 (reply to #4) ann\n"

test "whatever a comment says, it has one heading" (author: Text, text: Text) {
  expect shown(author, text, 0).lines().count(line => not line.starts_with("| ")) == 1
}

fn printed(comment: Comment) -> Text {
  var out = ""
  add_comment(edit out, comment, Int(comment.depth))
  out
}

fn sample(parent: Id?, depth: u32) -> Comment {
  Comment { id: 9, depth, body: Body { parent, author: "ann", text: "hello" } }
}

test printed {
  sample(4, 1).edited("a\nb") => "  #9 (reply to #4) ann\n  | a\n  | b\n  (edited)\n"
  sample(none, 0).edited("")  => "#9 ann\n(edited)\n"
  sample(4, 1).removed()      => "  #9 (reply to #4)\n  (removed)\n"
  sample(none, 0).removed()   => "#9\n(removed)\n"
}

// Each row makes a comment. Its number chooses a depth that can come next, and its flag removes it.
fn discussions(rows: [(u8, Bool)]) -> List<Comment> {
  var comments = List<Comment>(), path = List<Id>()
  for at, (choice, is_removed) in rows {
    path.truncate(path.size - Int(choice % 3) % (path.size + 1))
    comment = Comment { ..sample(path.last(), u32(path.size)), id: Id(at + 1) }
    comments.push(if is_removed { comment.removed() } else { comment })
    path.push(comment.id)
  }

  comments
}

fn thread_in(comments: [Comment], root: Comment) -> List<Comment> {
  replies = comments.filter(comment => comment.body.parent == root.id)
  [root] + replies.flat_map(reply => thread_in(comments, reply))
}

test "a removed comment is printed only if it's asked for, or something beneath it survives" (
  rows: List<(u8, Bool)>,
) {
  comments = discussions(rows)
  for number in 0..=comments.size {
    root = comments.get(number - 1)
    var listing = root.map(first => Listing.of_thread(first, none)) else Listing.of_discussions()
    var expected = "", headings = 0
    for comment in if root is some(first) { thread_in(comments, first) } else { comments } {
      if comment != root { listing.add(comment) }
      if comment == root or thread_in(comments, comment).any(each => each.status != :removed) {
        add_comment(edit expected, comment, Int(comment.depth - (root?.depth else 0)))
        headings += 1
      }
    }

    expect listing.headings == headings and listing.into_text() == expected
  }
}

fn listed(comments: [Comment]) -> Text {
  var listing = Listing.of_discussions()
  for comment in comments { listing.add(comment) }
  listing.into_text()
}

fn opener(author: Str, text: Str) -> Comment {
  Comment { id: 4, depth: 0, body: Body { parent: none, author, text } }
}

test "an author with a # is between quotes, and nothing in it is escaped" {
  expect printed(opener("(reply to #1) ann", "hi")) == `#4 "(reply to #1) ann"` + "\n| hi\n"
  expect shown(`the "#1" \ fan`, "", 0) == `#9 (reply to #4) "the "#1" \ fan"` + "\n"
  expect shown(`"bo" (Leeds)`, "#1", 0) == `#9 (reply to #4) "bo" (Leeds)` + "\n| #1\n"
}

test "outside its quotes, a heading names no ids but its own and its parent's" (parts: List<Text>) {
  (parent, start) = each((Id.of(0), "#9 "), (Id.of(4), "#9 (reply to #4) "))
  body = Body { parent, author: parts.join("#"), text: "" }
  heading = printed(Comment { id: 9, depth: 0, body })
  expect heading.starts_with(start)
  rest = heading.trim_prefix(start)
  expect not rest.has('#') or (rest.starts_with("\"") and rest.ends_with("\"\n"))
}

fn quoting_reply() -> Comment { Comment { ..sample(4, 1), quotes: true } }

// The quotation in a reply to a comment with this text.
fn quotation_of(text: Str) -> Text? {
  printed = listed([opener("desk", text), quoting_reply()])
  printed.lines().filter_map(line => line.strip_prefix("  > ")).first().map(line => copy line)
}

test quotation_of {
  "one\ntwo"            => "one"
  "one\r\ntwo"          => "one"
  ""                    => none
  "\ntwo"               => none
  "\r\ntwo"             => none
  " \ntwo"              => " "
  "\u{feff}\ntwo"       => none
  "\u{feff}\u{feff}one" => "\u{feff}one"
  "a\tb\rc\u{2028}d\r"  => "a\u{fffd}b\u{fffd}c\u{fffd}d\u{fffd}"
}

test "a long line is cut by its code points" {
  expect quotation_of("é".repeat(60)) == "é".repeat(60)
  expect quotation_of("é".repeat(60) + "\r\ntwo") == "é".repeat(60)
  expect quotation_of("😀".repeat(61)) == "😀".repeat(60) + "..."
  expect quotation_of("\t".repeat(61)) == "\u{fffd}".repeat(60) + "..."
  expect quotation_of("x".repeat(59) + "e\u{301}") == "x".repeat(59) + "e..."
}

test "direction marks are printed as they are, and count in the cut" {
  mark = each("\u{200e}", "\u{200f}", "\u{61c}")
  expect shown("ann{mark}", "hi!{mark}\t", 0) == "#9 (reply to #4) ann{mark}\n| hi!{mark}\u{fffd}\n"
  expect quotation_of(mark + "x".repeat(60)) == mark + "x".repeat(59) + "..."
}

// Controls, separators, embeddings, overrides, isolates, and what stands for bytes that aren't
// UTF-8.
fn is_replaced(code: Int) -> Bool {
  code is 0..=0x1f | 0x7f..=0x9f | 0x2028..=0x202e | 0x2066..=0x2069 | 0x10fe80..=0x10feff
}

test "just the characters that could disturb other text are replaced, wherever they're printed" {
  (first, end) = each((0, 0x2100), (0x10fe00, 0x110000))
  mark = each("", "\u{200f}")
  for code in first..end {
    if code == 0xa { continue }  // This ends a line.
    written = "{mark}{Char.of(u32(code)) else panic("it's no surrogate")}x"
    expected = if is_replaced(code) { "{mark}\u{fffd}x" } else { written }
    expect shown(written, written, 0).count(expected) == 2 and quotation_of(written) == expected
  }
}

test "a line of the widest characters is cut in the same place, whatever is around it" {
  (start, count) = (each("", "\u{feff}"), each(59..=63))
  text = start + "😀".repeat(count) + each("", "\n", "\r\n")
  expected = if count <= 60 { "😀".repeat(count) } else { "😀".repeat(60) + "..." }
  expect quotation_of(text) == expected
}

test "an edited reply still quotes, and a removed one doesn't" {
  (parent, start) = (opener("desk", "Budget"), "#4 desk\n| Budget\n  #9 (reply to #4)")
  expect listed([parent, quoting_reply().edited("")]) == "{start} ann\n  > Budget\n  (edited)\n"

  answer = Comment { ..sample(9, 2), id: 10, quotes: true }
  expect listed([parent, quoting_reply().removed(), answer])
    == "{start}\n  (removed)\n    #10 (reply to #9) ann\n    | hello\n"
}

test "a quotation is indented no further than its heading" {
  parent = Comment { ..opener("desk", "Budget"), depth: 30 }
  indent = " ".repeat(40)
  expect listed([parent, Comment { ..quoting_reply(), depth: 31 }])
    .ends_with("\n{indent}#9 (reply to #4) ann\n{indent}> Budget\n{indent}| hello\n")
  expect listed([parent.edited("Cuts"), Comment { ..quoting_reply(), depth: 31 }])
    .ends_with("\n{indent}> Cuts\n{indent}(quoted comment was edited)\n{indent}| hello\n")
}

test "no author or text can pass for a quotation" (author: Text, text: Text) {
  ending = each("", "\n", "\r", "\r\n", "\u{b}", "\u{85}", "\u{2028}")
  forged = opener("{author}{ending}> forged", "{text}{ending}> forged")
  reply = Comment { ..sample(4, 1), body: Body { ..forged.body, parent: 4 } }
  for quotes in [false, true] {
    lines = listed([forged, Comment { ..reply, quotes }]).split('\n').map(line => copy line)
    expect lines.all(line => line.char_list().all(c => not is_replaced(Int(c))))
    has_quotation = quotes and lines[1] != "| "
    expect lines.count(line => line.trim_start().starts_with(">"))
      == if has_quotation { 1 } else { 0 }
  }
}

test "just the quotation of an edited comment is marked, whatever anyone writes" (words: Text) {
  mark = "(quoted comment was edited)"
  ending = each("", "\n", "\r", "\r\n", "\u{b}", "\u{85}", "\u{2028}")
  forged = "{words}{ending}{mark}"
  reply = Comment { ..quoting_reply(), body: Body { parent: 4, author: forged, text: forged } }
  for parent in [opener(forged, forged), opener(forged, "").edited(forged)] {
    lines = listed([parent, reply]).split('\n').map(line => copy line.trim_start())
    for at in 1..lines.size {
      expect lines[at].starts_with(mark)
        == (parent.status == :edited and lines[at - 1].starts_with("> "))
    }
  }
}

// The model takes a quotation from what's printed for the parent, and not from its text.
fn model_lines(comment: Comment, comments: [Comment]) -> List<Text> {
  var lines = printed(comment).split('\n').map(line => copy line)
  if comment.quotes and comment.body.parent is some(parent) {
    parents_lines = printed(comments[parent - 1]).split('\n').map(line => copy line.trim_start())
    if parents_lines[1].strip_prefix("| ") is some(line) and line != "" {
      indent = "  ".repeat(min(Int(comment.depth), 20))
      var quotation = indent + "> "
      for c in line.char_list().first_items(60) { quotation.push_char(c) }
      lines.insert(1, if line.char_count() > 60 { quotation + "..." } else { quotation })
      if parents_lines.has("(edited)") { lines.insert(2, "{indent}(quoted comment was edited)") }
    }
  }

  lines
}

data Draft { choice: u8, is_removed: Bool, is_edited: Bool, quotes: Bool, padding: u8, text: Text }

test "each quotation is its own parent's first line, as that's printed" (drafts: List<Draft>) {
  var comments = discussions(drafts.map(draft => (draft.choice, draft.is_removed)))
  for at, draft in drafts {
    if draft.is_removed { continue }
    comments[at].body.text = "{at},".repeat(Int(draft.padding % 32)) + draft.text
    comments[at].quotes = draft.quotes
    if draft.is_edited { comments[at].status = :edited }
  }

  visible =
    comments.filter(comment => thread_in(comments, comment).any(each => each.status != :removed))
  expect listed(comments)
    == visible.map(comment => model_lines(comment, comments).join("\n")).join("")
}

expect page_map([0, 16, 47, 63]) == "      0 ▁▃▆█\n4 pages, 50% full\n"
expect page_map(List.filled(65, 63)).ends_with("█\n     64 █\n65 pages, 100% full\n")
