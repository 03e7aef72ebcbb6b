// What the command prints.
import ./cells { Comment, Id }
import ./windows { page_capacity }

// Deeper replies are indented no further, or a long argument would be mostly spaces. Their headings
// still say whom they answer.
const max_indent_levels = 20

const max_quoted_chars = 60

// This has room for a byte order mark, the longest quotation, and what shows whether its line ends.
const opening_bytes = 3 + 4 * (max_quoted_chars + 1)

// The start of a comment's text, which is all that a reply can quote.
data Opening { id: Id, depth: u32, text: Text, is_edited: Bool }

// The line is empty if there's nothing to quote.
data Quoted { line: Text = "", is_edited: Bool = false }

// The openings of the latest comment and its ancestors, so that a quotation costs no page.
type Ancestry { openings: List<Opening> = [] }

// Takes the next comment in reading order, and returns what it quotes.
fn Ancestry.add(edit self, comment: Comment) -> Quoted {
  // Only a reply that quotes gets a line, and it never comes from any comment but its parent. It's
  // marked just if that has been edited.
  claim result.line.is_empty()
    or (comment.quotes and any opening in old @openings {
      opening.id == comment.body.parent
        and result.line == quotation(opening.text)
        and result.is_edited == opening.is_edited
    })

  // All that's kept under a comment's id is the start of its own text, and whether it was edited.
  claim every opening in @openings {
    (old @openings).has(opening)
      or (opening.id == comment.id
        and comment.body.text.starts_with(opening.text)
        and opening.is_edited == (comment.status == :edited))
  }

  while @openings.last() is some(ended) and ended.depth >= comment.depth { _ = @openings.pop() }
  var quoted = Quoted {}
  if comment.quotes and @openings.last() is some(parent) and parent.id == comment.body.parent {
    quoted = Quoted { line: quotation(parent.text), is_edited: parent.is_edited }
  }

  (text, is_edited) = (comment.body.text.first_bytes(opening_bytes), comment.status == :edited)
  @openings.push(Opening { id: comment.id, depth: comment.depth, text, is_edited })
  quoted
}

fn quotation(text: Str) -> Text {
  claim if text.lines().first() is some(line) {
    if line.char_count() <= 60 { result == line } else { result == "{line.first_chars(60)}..." }
  } else {
    result.is_empty()
  }

  // However long the text is, a quotation is one short line.
  claim not result.has('\n') and result.size <= 4 * 60 + 3

  line = text.lines().first() else return ""
  kept = line.first_chars(max_quoted_chars)
  if kept.size < line.size { "{kept}..." } else { kept }
}

// Takes comments in reading order. A removed one is only printed if it's the one that was asked
// for, or something beneath it is printed.
pub type Listing {
  root_depth: u32 = 0,
  held_back: List<Comment> = [],  // These are removed, and each is the parent of the next.
  ancestry: Ancestry = Ancestry {},
  text: Text = "",
  pub readonly headings: Int = 0,
}

pub fn Listing.of_discussions() -> Listing { Listing {} }

// Starts with the comment that was asked for. Its replies can only quote comments in the thread,
// but the one that it quotes itself is outside, and isn't printed.
pub fn Listing.of_thread(root: Comment, quoted: Comment?) -> Listing {
  var listing = Listing { root_depth: root.depth }
  if quoted is some(parent) { _ = listing.ancestry.add(parent) }
  listing.print(root, listing.ancestry.add(root))
  listing
}

pub fn Listing.add(edit self, comment: Comment) {
  quoted = @ancestry.add(comment)
  while @held_back.last() is some(ended) and ended.depth >= comment.depth { _ = @held_back.pop() }
  if comment.status == :removed {
    @held_back.push(comment)
    return
  }

  for ancestor in replace(edit @held_back, []) { @print(ancestor, Quoted {}) }
  @print(comment, quoted)
}

pub fn Listing.into_text(take self) -> Text { @text }

fn Listing.print(edit self, comment: Comment, quoted: Quoted) {
  add_comment(edit @text, comment, Int(comment.depth) - @root_depth, quoted)
  @headings += 1
}

// Each line of the text gets a bar in front, so that it can't pass for any other kind of line.
fn add_comment(
  edit out: Text,
  comment: Comment,
  levels_below_root: Int,
  quoted: Quoted = Quoted {},
) {
  indent = "  ".repeat(min(levels_below_root, max_indent_levels))
  out.add("{indent}#{comment.id}")
  if comment.body.parent is some(parent) { out.add(" (reply to #{parent})") }
  if comment.status == :removed {
    out.add("\n{indent}(removed)\n")
    return
  }

  // The quotes keep an author from passing for "(reply to #1)".
  author = comment.body.author
  finish_line(edit out, if author.has('#') { " \"{author}\"" } else { " {author}" })
  if not quoted.line.is_empty() {
    out.add("{indent}> ")
    finish_line(edit out, quoted.line)
    if quoted.is_edited { out.add("{indent}(quoted comment was edited)\n") }
  }

  for line in comment.body.text.lines() {
    out.add("{indent}| ")
    finish_line(edit out, line)
  }

  if comment.status == :edited { out.add("{indent}(edited)\n") }
}

// Ends a line with a commenter's words, made safe to print.
fn finish_line(edit out: Text, words: Str) {
  if words.chars.all(is_printable) {
    out.add(words)
  } else {
    for c in words.chars {
      out.push_char(if is_printable(c) { c } else { '\u{fffd}' })
    }
  }

  out.add("\n")
}

// Hebrew and Arabic need the three direction marks, which reorder no more than their letters do.
fn is_printable(c: Char) -> Bool {
  not c.is_unsafe_to_print() or c is '\u{200e}' | '\u{200f}' | '\u{61c}'
}

pub fn footer(comments: Int, array_reads: Int, index_reads: Int) -> Text {
  shown = comments.with_noun("comment", "comments")
  pages = (array_reads + index_reads).with_noun("page", "pages")
  "{shown}, {pages} read ({array_reads.with_commas()} of the array, {index_reads} of the index)\n"
}

pub fn batch_receipt(ids: [Id]) -> Text {
  match ids {
    [] => "posted nothing"
    [only] => "posted #{only}"
    else => "posted #{ids[0]} to #{ids[ids.size - 1]}"
  }
}

pub fn clean_bill(comments: Int) -> Text {
  "ok: {comments.with_noun("comment", "comments")} in reading order, and every link is good\n"
}

// The parsers of arguments and of JSON give a u32's range for an id that doesn't fit in one. This
// returns what to say in place of such a complaint, or none if it's about something else.
pub fn id_range_problem(complaint: Str) -> Text? {
  last = u32.max_value()
  if complaint.contains("0 to {last}") { "must be from 1 to {last}" } else { none }
}

const bars: List<Text> = ["▁", "▂", "▃", "▄", "▅", "▆", "▇", "█"]
const pages_per_row = 64

// Draws a bar for each page, from the number of cells in each.
pub fn page_map(fills: [Size]) -> Text {
  var out = ""
  for first in 0..fills.size by pages_per_row {
    out.add("{first}".pad_start(7) + " ")
    for fill in fills[first..].first_items(pages_per_row) {
      out.add(bars[fill * bars.size / (page_capacity + 1)])
    }

    out.add("\n")
  }

  pages = fills.size.with_noun("page", "pages")
  out + "{pages}, {100 * fills.sum() / (fills.size * page_capacity)}% full\n"
}
