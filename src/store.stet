// The engine's face: posting comments, and reading threads.
import io
import ./array { Array, Cursor, Rewritten }
import ./cells { Body, Comment, Head, Id }
import ./index { Index }
import ./inspection
import ./journal
import ./ledger { Extent }
import ./pager { Access, Pager }
import ./pages { Damaged }

// It holds the store's lock until it's dropped.
pub type Store { pub readonly pager: Pager, index: Index, array: Array }

fn open(folder: Path, access: Access) -> Store {
  var files = pager.open(folder, access)
  if files.ledger.is_blank() { adopt(edit files) }
  index = Index.load(edit files)
  array = Array.of_height(index.array_height())
  Store { pager: files, index, array }
}

// A store from before there were ledgers may have an old copy of a page, which only a check of the
// whole store can find.
fn adopt(edit files: Pager) {
  _ = inspection.check_files(edit files)
  index = Index.load(edit files)
  array = Array.of_height(index.array_height())
  files.start_ledger(Extent { index: index.page_count(), array: array.page_count() })
}

pub fn open_to_read(folder: Path) -> Store { open(folder, :reading) }

// Either way, the change is durable. The next writer applies a journal that was left behind.
pub type Saved = in_place | in_journal(io.Error)

pub fn create(folder: Path) -> Saved {
  commit(Store { pager: pager.create(folder), index: Index.empty(), array: Array.empty() })
}

// Saves all that `work` posts, or if it fails, nothing.
pub fn change<E>(folder: Path, work: fn(edit Store) fails E) -> Saved {
  var store = open(folder, :writing)
  work(edit store)
  commit(store)
}

fn commit(take store: Store) -> Saved {
  claim if succeeds { journal.save returned _ }
  claim before io.File.write_at(_, _, _) { journal.save returned _ }

  store.index.set_array_height(store.array.height)
  store.pager.commit(
    store.index.encode_header(),
    store.index.changed_pages() + store.array.changed_pages(),
    id => match id.region {
      :index => store.index.encode_changed(id.number)
      :array => store.array.encode_changed(id.number)
    },
  )

  store.pager.apply_journal() catch io.Error(cause) { return :in_journal(cause) }
  :in_place
}

// Returns the place before a comment, and what its first cell says.
fn Store.find(edit self, id: Id) -> (Cursor, Head) {
  link = @index.link(edit @pager, id)
  var cursor = @array.find(edit @pager, link.page, id)
  head = cursor.peek_head(@array, edit @pager) else panic("find stops at a first cell")
  (cursor, head)
}

// Returns the place for a new reply at this depth, which is after all of its parent's thread.
fn Store.end_of_thread(edit self, parent: Id?, depth: u32) -> Cursor {
  last = @index.last_in_thread(edit @pager, parent) else return @array.start(edit @pager)
  var spot = @find(last).0
  _ = spot.read_comment(@array, edit @pager)

  // The links proposed this place. If the array disagrees, a reply would adopt another's replies.
  var ahead = copy spot
  if ahead.peek_head(@array, edit @pager) is some(next) and next.depth >= depth {
    fail Damaged { what: "the links say that a thread ends at #{last}, but it goes on" }
  }

  spot
}

// Adds a comment, and returns its permanent link.
pub fn Store.post(edit self, take body: Body) -> Id {
  var depth: u32 = 0
  if body.parent is some(parent) {
    parent_depth = @find(parent).1.depth
    if parent_depth >= parent {
      fail Damaged { what: "comment #{parent} is too deep for its id" }
    }

    depth = parent_depth + 1
  }

  spot = @end_of_thread(body.parent, depth)
  id = @index.add(edit @pager, body.parent)
  rewritten = @array.insert(edit @pager, spot, Comment { id, depth, body })
  if rewritten.page_count == 1 {
    @index.relink(edit @pager, id, u32(rewritten.first_page))  // No other comment changed pages.
  } else {
    @relink_all(rewritten)
  }

  id
}

fn Store.relink_all(edit self, rewritten: Rewritten) {
  for page in rewritten.first_page..rewritten.first_page + rewritten.page_count {
    for cell in @array.page(edit @pager, page) {
      if cell.head() is some(head) { @index.relink(edit @pager, head.id, u32(page)) }
    }
  }
}

// Passes on a comment and then all of its replies, in reading order. With no root, it passes on
// every discussion.
pub fn Store.read_thread<E>(edit self, root: Id?, visit: fn(Comment) fails E) {
  var cursor = if root is some(id) { @find(id).0 } else { @array.start(edit @pager) }
  var reply_depth = 0
  if root is not none {
    first = cursor.read_comment(@array, edit @pager)
    reply_depth = Int(first.depth) + 1
    visit(first)
  }

  while cursor.peek_head(@array, edit @pager) is some(next) and next.depth >= reply_depth {
    visit(cursor.read_comment(@array, edit @pager))
  }
}
