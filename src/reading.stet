// Finding a comment by its link, and reading threads in the order that they're stored.
part of store

// Returns the place before a comment, and what its first cell says.
fn Store.find(edit self, id: Id) -> (Cursor, Head) {
  claim @only_touched_links(old self)
  claim every image: Image {
    layout = @array.layout(image)
    if succeeds and holds(image) {
      @index.links(image) == (old @index).links(image)
        and result.0.is_in(layout)
        and result.1.id == id
        and head_at(@cells(image), result.0.position(layout)) == result.1
    }
  }

  // Every id that has been given out is found, unless a page can't be read.
  claim every image: Image {
    if holds(image) and (old self).is_sound(image) and Pager.read never failed {
      succeeds == (id <= (old @index).comment_count())
    }
  }

  link = @index.link(edit @pager, id)
  var cursor = @array.find(edit @pager, link.page, id)
  head = cursor.peek_head(@array, edit @pager) else panic("find stops at a first cell")
  (cursor, head)
}

// Returns the place before a comment, and the whole comment.
fn Store.fetch(edit self, id: Id) -> (Cursor, Stored) {
  claim @only_touched_links(old self)
  claim every image: Image {
    if succeeds and holds(image) {
      @index.links(image) == (old @index).links(image)
        and result.1.comment.id == id
        and @has_at(image, result.0, result.1.cell_count, result.1.comment)
    }
  }

  start = @find(id).0
  var cursor = copy start
  (start, cursor.read_stored(@array, edit @pager))
}

spec fn Store.has_at(self, image: Image, start: Cursor, cell_count: Int, comment: Comment) -> Bool {
  layout = @array.layout(image)
  start.is_in(layout)
    and is_comment_at(
      @cells(image),
      start.position(layout),
      start.position(layout) + cell_count,
      comment,
    )
}

// A comment, and the place where its replies start. A change to the store makes it out of date.
pub type Thread { pub readonly root: Comment, replies: Cursor }

pub fn Store.open_thread(edit self, id: Id) -> Thread {
  claim never uses files except [Pager.read]

  var cursor = @find(id).0
  root = cursor.read_comment(@array, edit @pager)
  Thread { root, replies: cursor }
}

// Passes on everything beneath the thread's root, in reading order.
pub fn Store.read_replies<E>(edit self, take thread: Thread, visit: fn(Comment) fails E) {
  claim never uses files except [Pager.read, visit]

  min_depth = Int(thread.root.depth) + 1
  @read_from(take thread.replies, min_depth, visit)
}

// Passes on every comment, in reading order.
pub fn Store.read_discussions<E>(edit self, visit: fn(Comment) fails E) {
  claim never uses files except [Pager.read, visit]

  @read_from(@array.start(edit @pager), min_depth: 0, visit: visit)
}

// Stops at the first comment that isn't this deep.
fn Store.read_from<E>(edit self, take cursor: Cursor, min_depth: Int, visit: fn(Comment) fails E) {
  while cursor.peek_head(@array, edit @pager) is some(next) and next.depth >= min_depth {
    visit(cursor.read_comment(@array, edit @pager))
  }
}

// The comment that this one quotes, if it does.
pub fn Store.quoted_by(edit self, reply: Comment) -> Comment? {
  claim never uses files except [Pager.read]

  if not reply.quotes { return none }
  @fetch(try reply.body.parent).1.comment
}
