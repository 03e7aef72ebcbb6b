// Looking over a whole store: whether it keeps the rules, and where its gaps are.
import ./array { Array }
import ./cells { Comment, Id }
import ./index { Index, NoSuchComment }
import ./pager { Pager }
import ./pages { Damaged }
import ./windows { min_fill }

// The number of cells in each page of the array.
pub fn page_fills(folder: Path) -> List<Size> {
  var files = pager.open(folder, :reading)
  array = Array.of_height(Index.load(edit files).array_height())
  fills_of(array, edit files)
}

fn fills_of(array: Array, edit files: Pager) -> List<Size> {
  var fills = List<Size>()
  for number in 0..array.page_count() { fills.push(array.page(edit files, number).size) }
  fills
}

// Follows comments as they come in the array, and fails at the first that's out of reading order.
type OrderCheck {
  path: List<Id> = [],                 // The latest comment, after all of its ancestors.
  last_replies: Map<Id?, Id> = Map(),  // Discussions are under none.
  seen: Set<Id> = Set(),
}

fn OrderCheck.add(edit self, comment: Comment) {
  (id, parent, depth) = (comment.id, comment.body.parent, Int(comment.depth))
  if @seen.has(id) { fail broken(id, "is there twice") }
  if depth > @path.size or parent != @path[..depth].last() {
    fail broken(id, "isn't in its parent's thread")
  }

  if (@last_replies.get(parent) else parent) is some(earlier) and earlier > id {
    fail broken(id, "comes after #{earlier}, which is newer")
  }

  @seen.add(id)
  @last_replies[parent] = id
  @path.truncate(depth)
  @path.push(id)
}

fn broken(id: Id, problem: Str) -> Damaged { Damaged { what: "comment #{id} {problem}" } }

// Reads every page, and fails unless the order, the links and the gaps are all as they should be.
// Returns the number of comments.
pub fn check(folder: Path) -> Int {
  var files = pager.open(folder, :reading)
  check_files(edit files)
}

pub fn check_files(edit files: Pager) -> Int {
  var index = Index.load(edit files)
  array = Array.of_height(index.array_height())

  var cursor = array.start(edit files), order = OrderCheck {}
  while cursor.peek_head(array, edit files) is not none {
    page = cursor.page
    comment = cursor.read_comment(array, edit files)

    // Edits and removals came after the ledger, so a header that has none is an old copy.
    if comment.status != :posted and files.ledger.is_blank() {
      fail broken(comment.id, "has changed since the header was written")
    }

    order.add(comment)
    link = index.link(edit files, comment.id) catch NoSuchComment(e) {
      fail broken(e.id, "has no link")
    }

    if link.page != page { fail broken(comment.id, "isn't where its link leads") }
  }

  for id in 1..=index.comment_count() {
    if not order.seen.has(id) { fail broken(id, "is missing") }
  }

  for id in 1..=index.comment_count() {
    if index.link(edit files, id).last_reply != order.last_replies.get(id) {
      fail broken(id, "has a link with the wrong last reply")
    }
  }

  if index.last_in_thread(edit files, none) != order.path.last() {
    fail Damaged { what: "the header names the wrong last discussion" }
  }

  if array.height > 0 and fills_of(array, edit files).any(fill => fill < min_fill) {
    fail Damaged { what: "a page of the array is nearly empty" }
  }

  order.seen.size
}
