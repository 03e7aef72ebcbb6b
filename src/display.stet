// How comments look when they're printed.
import printf { replace_control_chars }
import ./cells { Comment, Id }

// Deeper replies are indented no further, or a long argument would be mostly spaces. Their headings
// still say whom they answer.
const max_indent_levels = 20

// Each line of the text gets a bar in front, so that no comment can pass for another's heading.
pub fn add_comment(edit out: Text, comment: Comment, levels_below_root: Int) {
  indent = "  ".repeat(min(levels_below_root, max_indent_levels))
  out.add("{indent}#{comment.id} ")
  if comment.body.parent is some(parent) { out.add("(reply to #{parent}) ") }
  out.add("{replace_control_chars(comment.body.author)}\n")
  for line in comment.body.text.lines() { out.add("{indent}| {replace_control_chars(line)}\n") }
}

pub fn footer(comments: Int, array_reads: Int, index_reads: Int) -> Text {
  shown = comments.with_noun("comment", "comments")
  pages = (array_reads + index_reads).with_noun("page", "pages")
  "{shown}, {pages} read ({array_reads} of the array, {index_reads} of the index)\n"
}

pub fn batch_receipt(ids: [Id]) -> Text {
  match ids {
    [] => "posted nothing"
    [only] => "posted #{only}"
    else => "posted #{ids[0]} to #{ids[ids.size - 1]}"
  }
}

pub fn clean_bill(comments: Int) -> Text {
  "ok: {comments.with_noun("comment", "comments")} in reading order, and every link is good\n"
}
