// The engine's face: posting, editing and removing comments, and reading threads.
import io
import ./array { Array, Cursor, Rewritten, Stored }
import ./cells { Body, Cell, Comment, Head, Id }
import ./index { Index, have_same_replies, is_added, replies_are_newer }
import ./inspection
import ./journal
import ./layouts { head_at, in_order, inserted, is_comment_at, is_filled, replaced }
import ./ledger { Extent }
import ./pager { Access, Pager, holds }
import ./pages { Damaged, Image, PageId, header_id }
import ./permalinks {
  all_lead_home, is_relinked, keeps_heads, lead_home_outside, page_has, some_page_has,
}
import ./revisions { are_removed, has_version, is_revised, is_revision }
import ./threads { has_each_once, is_depth_for, is_place_for, replies_are_in_threads, starts_at }

pub data WasRemoved { id: Id }

// It holds the store's lock until it's dropped.
pub type Store { pub readonly pager: Pager, index: Index, array: Array }

// The whole array in reading order, if the files hold this image.
pub spec fn Store.cells(self, image: Image) -> [Cell] { in_order(@array.layout(image)) }

// The rules that a new store meets, and that every post, edit and removal keeps.
pub spec fn Store.is_sound(self, image: Image) -> Bool {
  @is_in_order(image) and is_filled(@array.layout(image))
}

// This is how an edit or a removal leaves it, until the short pages have been refilled.
spec fn Store.is_sound_but_for_short_pages(self, image: Image) -> Bool {
  @is_in_order(image) and @array.tracks_short_pages(image)
}

pub spec fn Store.is_in_order(self, image: Image) -> Bool {
  (layout, links) = (@array.layout(image), @index.links(image))
  all_lead_home(layout, links)
    and has_each_once(@cells(image), links.size)
    and replies_are_newer(links)
    and replies_are_in_threads(@cells(image), links)
    and (@index.has_discussion() or @cells(image).is_empty())
    and @index.tracks_changes(image)
    and @index.array_height() == @array.height
}

fn open(folder: Path, access: Access) -> Store {
  claim if succeeds { not result.pager.ledger.is_blank() }

  var files = pager.open(folder, access)
  if files.ledger.is_blank() { adopt(edit files) }
  Store.load(files)
}

// It has the other's header, and no pages in memory.
spec fn Store.is_reopened(self, saved: Store) -> Bool {
  identical(@index, saved.index.reloaded())
    and identical(@array, Array.of_height(saved.index.array_height()))
}

fn Store.load(take files: Pager) -> Store {
  claim every image: Image {
    every saved: Store {
      if succeeds and holds(image) and saved.is_saved_as(header_id, image.body(header_id)) {
        result.is_reopened(saved)
      }
    }
  }

  index = Index.load(edit files)
  array = Array.of_height(index.array_height())
  Store { pager: files, index, array }
}

// A store from before there were ledgers may have an old copy of a page, which only a check of the
// whole store can find.
fn adopt(edit files: Pager) {
  _ = inspection.check_files(edit files)
  index = Index.load(edit files)
  array = Array.of_height(index.array_height())
  files.start_ledger(Extent { index: index.page_count(), array: array.page_count() })
}

pub fn open_to_read(folder: Path) -> Store { open(folder, :reading) }

// Either way, the change is durable. The next writer applies a journal that was left behind.
pub type Saved = in_place | in_journal(io.Error)

pub fn create(folder: Path) -> Saved { commit(Store.empty(pager.create(folder))) }

fn Store.empty(take files: Pager) -> Store {
  claim every image: Image { result.is_sound(image) and result.cells(image).is_empty() }

  Store { pager: files, index: Index.empty(), array: Array.empty() }
}

// Saves all that `work` changes, or if it fails, nothing.
pub fn change<E>(folder: Path, work: fn(edit Store) fails E) -> Saved {
  var store = open(folder, :writing)
  store.index.check_count(edit store.pager)  // Otherwise an id could be given out twice.
  work(edit store)
  store.touch_first_page()
  commit(store)
}

fn Store.touch_first_page(edit self) {
  claim if succeeds { @array.has_changed(0) }
  claim every image: Image {
    if holds(image) and (old self).is_sound(image) {
      @is_sound(image) and @cells(image) == (old self).cells(image)
    }
  }

  @array.touch_first_page(edit @pager)
}

spec fn Store.has_changed(self, id: PageId) -> Bool {
  match id.region {
    :index => id == header_id or @index.has_changed(id.number)
    :array => @array.has_changed(id.number)
  }
}

// The body is that of this changed page.
spec fn Store.is_saved_as(self, id: PageId, body: [u8]) -> Bool {
  match id.region {
    :index => if id == header_id {
      @index.is_header(body)
    } else {
      @index.is_saved_as(id.number, body)
    }
    :array => @array.is_saved_as(id.number, body)
  }
}

// Once the changed pages are in place, whoever opens the store finds it as it is now.
pub proof fn store_reads_back(store: Store, before: Image, reopened: Store, after: Image) {
  require store.is_sound(before)
  require every id: PageId {
    if store.has_changed(id) {
      store.is_saved_as(id, after.body(id))
    } else if id.region == :index or id.number < store.array.page_count() {
      after.body(id) == before.body(id)
    }
  }

  require reopened.is_reopened(store)
  claim reopened.is_sound(after) and reopened.cells(after) == store.cells(before)

  array.array_reads_back(store.array, before, after)
  index.index_reads_back(store.index, before, after)
}

fn commit(take store: Store) -> Saved {
  proved require store.array.has_changed(0)  // This is the page that gives away an old index.
  claim if succeeds { journal.save returned _ }
  claim before io.File.write_at(_, _, _) { journal.save returned _ }

  // The journal gets every changed page of both files, as it is now.
  claim every id: PageId {
    if succeeds and store.has_changed(id) { journal.add_page(id) returned _ }
  }

  claim before journal.add_page(id, page, _) {
    if store.has_changed(id) {
      pages.is_sealed(id, page) and store.is_saved_as(id, pages.body_of(page))
    }
  }

  erasures = store.pager.ledger.erasures
  store.pager.end_array_at(store.array.page_count())
  store.pager.commit(
    store.index.encode_header(),
    store.index.changed_pages() + store.array.changed_pages(),
    id => match id.region {
      :index => store.index.encode_changed(id.number)
      :array => store.array.encode_changed(id.number, store.index.comment_count(), erasures)
    },
  )

  store.pager.apply_journal() catch io.Error(cause) { return :in_journal(cause) }
  :in_place
}

// The array and the header are as they were, and no change to a link has gone unmarked.
spec fn Store.only_touched_links(self, before: Store) -> Bool {
  identical(@array, before.array) and @index.header == before.index.header and every image: Image {
    if holds(image) and before.index.tracks_changes(image) { @index.tracks_changes(image) }
  }
}

// Returns the place before a comment, and what its first cell says.
fn Store.find(edit self, id: Id) -> (Cursor, Head) {
  claim @only_touched_links(old self)
  claim every image: Image {
    layout = @array.layout(image)
    if succeeds and holds(image) {
      @index.links(image) == (old @index).links(image)
        and result.0.is_in(layout)
        and result.1.id == id
        and head_at(@cells(image), result.0.position(layout)) == result.1
    }
  }

  // Every id that has been given out is found, unless a page can't be read.
  claim every image: Image {
    if holds(image) and (old self).is_sound(image) and Pager.read never failed {
      succeeds == (id <= (old @index).comment_count())
    }
  }

  link = @index.link(edit @pager, id)
  var cursor = @array.find(edit @pager, link.page, id)
  head = cursor.peek_head(@array, edit @pager) else panic("find stops at a first cell")
  (cursor, head)
}

// Returns the place for a new reply at this depth, which is after all of its parent's thread.
fn Store.end_of_thread(edit self, parent: Id?, depth: u32) -> Cursor {
  claim @only_touched_links(old self)
  claim every image: Image {
    layout = @array.layout(image)
    if succeeds
        and holds(image)
        and (old self).is_sound(image)
        and is_depth_for(@cells(image), parent, depth) {
      @index.links(image) == (old @index).links(image)
        and result.is_in(layout)
        and is_place_for(@cells(image), parent, result.position(layout), depth)
    }
  }

  last = @index.last_in_thread(edit @pager, parent) else return @array.start(edit @pager)
  var spot = @find(last).0
  spec before_last = spot
  _ = spot.read_comment(@array, edit @pager)

  // The links proposed this place. If the array disagrees, a reply would adopt another's replies.
  var ahead = copy spot
  if ahead.peek_head(@array, edit @pager) is some(next) and next.depth >= depth {
    fail Damaged { what: "the links say that a thread ends at #{last}, but it goes on" }
  }

  prove every image: Image {
    if holds(image) and (old self).is_sound(image) and is_depth_for(@cells(image), parent, depth) {
      is_place_for(@cells(image), parent, spot.position(@array.layout(image)), depth)
    }
  } by {
    (layout, links) = (@array.layout(image), (old @index).links(image))
    if parent is some(id) {
      threads.place_is_after_last_descendant(
        @cells(image),
        links,
        id,
        before_last.position(layout),
        spot.position(layout),
        depth,
      )
    }
  }

  spot
}

// Adds a comment, and returns its permanent link.
pub fn Store.post(edit self, take body: Body) -> Id {
  // The comment goes after all of its parent's thread, nothing else in the reading order changes,
  // and every link still leads to its comment.
  claim every image: Image {
    before = (old self).cells(image)
    if succeeds and holds(image) and (old self).is_sound(image) {
      @is_sound(image) and any depth: u32 {
        any position in 0..=before.size {
          is_place_for(before, body.parent, position, depth)
            and @cells(image)
              == inserted(before, position, cells.cut(Comment { id: result, depth, body }))
        }
      }
    }
  }

  // It changes no file, so one image agrees with all that it reads.
  claim never uses files except [files.read]
  claim never uses files except [Pager.read]

  var depth: u32 = 0
  if body.parent is some(parent) {
    (start, head) = @find(parent)
    if start.is_at_removed() { fail WasRemoved { id: parent } }
    if head.depth >= parent {
      fail Damaged { what: "comment #{parent} is too deep for its id" }
    }

    depth = head.depth + 1
  }

  spot = @end_of_thread(body.parent, depth)
  @add_at(spot, depth, body)
}

spec fn Store.is_ready_for(self, image: Image, spot: Cursor, parent: Id?, depth: Int) -> Bool {
  layout = @array.layout(image)
  @is_sound(image)
    and spot.is_in(layout)
    and is_place_for(@cells(image), parent, spot.position(layout), depth)
}

fn Store.add_at(edit self, spot: Cursor, depth: u32, take body: Body) -> Id {
  claim every image: Image {
    if succeeds and holds(image) and (old self).is_ready_for(image, spot, body.parent, depth) {
      @is_sound(image)
        and @cells(image) == inserted(
          (old self).cells(image),
          spot.position((old @array).layout(image)),
          cells.cut(Comment { id: result, depth, body }),
        )
    }
  }

  parent = body.parent
  id = @index.add(edit @pager, parent)
  added = cells.cut(Comment { id, depth, body })
  rewritten = @array.insert(edit @pager, spot, added, id)
  @index.set_array_height(@array.height)
  spec (first, end) = (rewritten.first_page, rewritten.end())
  prove every image: Image {
    (layout, links) = (@array.layout(image), (old @index).links(image))
    if holds(image) and (old self).is_ready_for(image, spot, parent, depth) {
      lead_home_outside(layout, @index.links(image), first, end)
        and if end == first + 1 { all_lead_home(layout, links) and page_has(layout, first, id) }
    }
  } by {
    permalinks.insertion_only_strands_its_window(
      (old @array).layout(image),
      @array.layout(image),
      (old @index).links(image),
      spot.page,
      spot.at,
      added,
      first,
      end,
    )
  }

  if rewritten.page_count == 1 {
    @index.relink(edit @pager, id, u32(rewritten.first_page))  // No other comment changed pages.
  } else {
    @relink_all(rewritten)
  }

  prove every image: Image {
    if holds(image) and (old self).is_ready_for(image, spot, parent, depth) {
      has_each_once(@cells(image), id)
        and replies_are_in_threads(@cells(image), @index.links(image))
    }
  } by {
    (before, links) = ((old self).cells(image), (old @index).links(image))
    position = spot.position((old @array).layout(image))
    threads.posting_keeps_each_once(before, links.size, position, added, depth)
    threads.posting_keeps_replies_in_threads(
      before,
      links,
      @index.links(image),
      parent,
      position,
      added,
      depth,
    )
  }

  id
}

fn Store.relink_all(edit self, rewritten: Rewritten) {
  claim @only_touched_links(old self)
  claim every image: Image {
    (layout, before, after) = (@array.layout(image), (old @index).links(image), @index.links(image))
    if succeeds
        and holds(image)
        and lead_home_outside(layout, before, rewritten.first_page, rewritten.end()) {
      all_lead_home(layout, after) and have_same_replies(before, after)
    }
  }

  for page in rewritten.first_page..rewritten.end() {
    invariant @only_touched_links(old self)
    invariant every image: Image {
      (layout, before, now) = (@array.layout(image), (old @index).links(image), @index.links(image))
      if holds(image) and lead_home_outside(layout, before, rewritten.first_page, rewritten.end()) {
        lead_home_outside(layout, now, page, rewritten.end()) and have_same_replies(before, now)
      }
    }

    spec earlier = @index
    @relink_page(page)

    // This page's comments no longer count among those whose links may be wrong.
    prove every image: Image {
      (layout, end) = (@array.layout(image), rewritten.end())
      if holds(image) and lead_home_outside(layout, earlier.links(image), page, end) {
        lead_home_outside(layout, @index.links(image), page + 1, end)
      }
    }
  }
}

fn Store.relink_page(edit self, page: Size) {
  claim @only_touched_links(old self)
  claim every image: Image {
    if succeeds and holds(image) {
      is_relinked((old @index).links(image), @index.links(image), @array.layout(image)[page], page)
    }
  }

  page_cells = @array.page(edit @pager, page)
  for at, cell in page_cells {
    invariant @only_touched_links(old self)
    invariant every image: Image {
      if holds(image) {
        is_relinked((old @index).links(image), @index.links(image), page_cells[..at], page)
      }
    }

    proof permalinks.one_more_cell(page_cells, at)
    if cell.head() is some(head) { @index.relink(edit @pager, head.id, u32(page)) }
  }
}

// Replaces a comment's text.
pub fn Store.edit_text(edit self, id: Id, text: Str) {
  // The comment gets the text, unless it was removed. The order and every other comment stay as
  // they were, and every link still leads to its comment.
  claim every image: Image {
    before = (old self).cells(image)
    if succeeds and holds(image) and (old self).is_sound(image) {
      @is_sound(image) and any earlier: Comment {
        has_version(before, earlier)
          and earlier.id == id
          and earlier.status != :removed
          and is_revised(before, @cells(image), earlier.edited(text))
      }
    }
  }

  claim never uses files except [Pager.read]

  (start, stored) = @fetch(id)
  prove every image: Image {
    if holds(image) { has_version((old self).cells(image), stored.comment) }
  } by {
    position = start.position(@array.layout(image))
    revisions.is_found(@cells(image), position, position + stored.cell_count, stored.comment)
  }

  if stored.comment.status == :removed { fail WasRemoved { id } }
  @rewrite(start, stored, stored.comment.edited(text))
  @refill_short_pages()
}

// Erases these comments' authors and texts, and returns how many hadn't been removed already.
pub fn Store.remove(edit self, ids: [Id]) -> Int {
  // Just these comments lose their words. The order and every other comment stay as they were, and
  // every link still leads to its comment.
  claim every image: Image {
    if succeeds and holds(image) and (old self).is_sound(image) {
      @is_sound(image) and are_removed((old self).cells(image), @cells(image), ids)
    }
  }

  claim never uses files except [Pager.read]

  var count = 0
  for at, id in ids {
    invariant every image: Image {
      if holds(image) and (old self).is_sound(image) {
        @is_sound_but_for_short_pages(image)
          and are_removed((old self).cells(image), @cells(image), ids[..at])
      }
    }

    if @remove_one(id) { count += 1 }
  }

  @refill_short_pages()  // Doing this once, at the end, spreads a long thread's pages only once.
  count
}

// Returns false if it had been removed already.
fn Store.remove_one(edit self, id: Id) -> Bool {
  claim every image: Image {
    if succeeds and holds(image) and (old self).is_sound_but_for_short_pages(image) {
      @is_sound_but_for_short_pages(image)
        and are_removed((old self).cells(image), @cells(image), [id])
    }
  }

  (start, stored) = @fetch(id)
  prove every image: Image {
    every other: Comment {
      if holds(image)
          and (old self).is_in_order(image)
          and has_version(@cells(image), other)
          and other.id == id {
        other == stored.comment
      }
    }
  } by {
    position = start.position(@array.layout(image))
    revisions.has_one_version(
      @cells(image),
      @index.comment_count(),
      position,
      position + stored.cell_count,
      stored.comment,
      other,
    )
  }

  if stored.comment.status == :removed { return false }
  @rewrite(start, stored, stored.comment.removed())
  true
}

// These comments and everything beneath them, once each.
pub fn Store.with_replies(edit self, roots: [Id]) -> List<Id> {
  var found = Set<Id>()

  // A reply is newer than its parent, so in this order no comment is read twice.
  for root in roots.sorted() {
    if not found.has(root) { @read_thread(root, comment => found.add(comment.id)) }
  }

  found.keys()
}

// Returns the place before a comment, and the whole comment.
fn Store.fetch(edit self, id: Id) -> (Cursor, Stored) {
  claim @only_touched_links(old self)
  claim every image: Image {
    if succeeds and holds(image) {
      @index.links(image) == (old @index).links(image)
        and result.1.comment.id == id
        and @has_at(image, result.0, result.1.cell_count, result.1.comment)
    }
  }

  start = @find(id).0
  var cursor = copy start
  (start, cursor.read_stored(@array, edit @pager))
}

spec fn Store.has_at(self, image: Image, start: Cursor, cell_count: Int, comment: Comment) -> Bool {
  layout = @array.layout(image)
  start.is_in(layout)
    and is_comment_at(
      @cells(image),
      start.position(layout),
      start.position(layout) + cell_count,
      comment,
    )
}

// Puts a comment's new version in the place of its old cells. That may leave pages short.
fn Store.rewrite(edit self, start: Cursor, stored: Stored, comment: Comment) {
  proved require comment.id == stored.comment.id, comment.depth == stored.comment.depth
  claim every image: Image {
    if succeeds and holds(image) and (old self).is_ready_to_rewrite(image, start, stored) {
      @is_sound_but_for_short_pages(image)
        and is_revised((old self).cells(image), @cells(image), comment)
    }
  }

  @pager.count_erasure()
  fresh = cells.cut(comment)
  @replace_cells(start, stored.cell_count, fresh)
  prove every image: Image {
    if holds(image) and (old self).is_ready_to_rewrite(image, start, stored) {
      @is_sound_but_for_short_pages(image)
        and is_revised((old self).cells(image), @cells(image), comment)
    }
  } by {
    (before, from) = ((old self).cells(image), start.position((old @array).layout(image)))
    to = from + stored.cell_count
    prove is_revision(before, from, to, fresh)
    array.fits_its_pages(old @array, image)
    revisions.revising_changes_one_comment(before, from, to, fresh, comment)
    revisions.revising_keeps_threads(before, (old @index).links(image), from, to, fresh)
  }
}

fn Store.replace_cells(edit self, start: Cursor, count: Size, fresh: [Cell]) {
  claim every image: Image {
    layout = (old @array).layout(image)
    if succeeds and holds(image) and start.is_in(layout) and (old self).is_in_order(image) {
      (before, from) = ((old self).cells(image), start.position(layout))
      if is_revision(before, from, from + count, fresh) {
        @cells(image) == replaced(before, from, from + count, fresh)
          and @follows_moves(old self, image)
      }
    }
  }

  claim every image: Image {
    if succeeds and (old @array).tracks_short_pages(image) { @array.tracks_short_pages(image) }
  }

  end = @array.overwrite(edit @pager, start, count, fresh.first_items(count))
  prove every image: Image {
    layout = (old @array).layout(image)
    if holds(image) and start.is_in(layout) and (old self).is_in_order(image) {
      (before, from) = ((old self).cells(image), start.position(layout))
      if is_revision(before, from, from + count, fresh) {
        keeps_heads(before[from..from + count], fresh.first_items(count))
          and all_lead_home(@array.layout(image), @index.links(image))
      }
    }
  }

  if fresh.size > count { @lengthen(end, fresh[count..]) }
}

spec fn Store.is_ready_to_rewrite(self, image: Image, start: Cursor, stored: Stored) -> Bool {
  @is_sound_but_for_short_pages(image) and @has_at(image, start, stored.cell_count, stored.comment)
}

// Only the pages that the links name may differ from those of the earlier store, and they're right.
spec fn Store.follows_moves(self, earlier: Store, image: Image) -> Bool {
  all_lead_home(@array.layout(image), @index.links(image))
    and have_same_replies(earlier.index.links(image), @index.links(image))
    and @index.header == index.Header { ..earlier.index.header, array_height: @array.height }
    and (@index.tracks_changes(image) or not earlier.index.tracks_changes(image))
}

// Inserts the cells that a comment's old ones had no room for.
fn Store.lengthen(edit self, end: Cursor, rest: [Cell]) {
  claim every image: Image {
    layout = (old @array).layout(image)
    if succeeds
        and holds(image)
        and end.is_in(layout)
        and all_lead_home(layout, (old @index).links(image)) {
      @cells(image) == inserted((old self).cells(image), end.position(layout), rest)
        and @follows_moves(old self, image)
    }
  }

  claim every image: Image {
    if succeeds and (old @array).tracks_short_pages(image) { @array.tracks_short_pages(image) }
  }

  rewritten = @array.insert(edit @pager, end, rest, @newest())
  @index.set_array_height(@array.height)
  prove every image: Image {
    (before, after, links) =
      ((old @array).layout(image), @array.layout(image), (old @index).links(image))
    if holds(image) and end.is_in(before) and all_lead_home(before, links) {
      lead_home_outside(after, links, rewritten.first_page, rewritten.end())
        and (rewritten.page_count > 1 or all_lead_home(after, links))
    }
  } by {
    permalinks.insertion_only_strands_its_window(
      (old @array).layout(image),
      @array.layout(image),
      (old @index).links(image),
      end.page,
      end.at,
      rest,
      rewritten.first_page,
      rewritten.end(),
    )
  }

  if rewritten.page_count > 1 { @relink_all(rewritten) }
}

fn Store.newest(self) -> Id {
  Id.of(@index.comment_count()) else panic("a comment has been found")
}

fn Store.refill_short_pages(edit self) {
  claim every image: Image {
    if succeeds and holds(image) and (old self).is_sound_but_for_short_pages(image) {
      @is_sound(image) and @cells(image) == (old self).cells(image)
    }
  }

  short = @array.short_pages()
  for at, page in short {
    invariant every number: Size {
      if @array.is_short(number) { short[at..].has(number) }
    }

    invariant every image: Image {
      if holds(image) and (old self).is_sound_but_for_short_pages(image) {
        @is_sound_but_for_short_pages(image) and @cells(image) == (old self).cells(image)
      }
    }

    if @array.is_short(page) { @refill(page) }  // It may have been in an earlier page's window.
  }
}

fn Store.refill(edit self, page: Size) {
  claim if succeeds {
    every number: Size {
      if @array.is_short(number) { (old @array).is_short(number) and number != page }
    }
  }

  claim every image: Image {
    if succeeds and holds(image) and (old self).is_sound_but_for_short_pages(image) {
      @is_sound_but_for_short_pages(image) and @cells(image) == (old self).cells(image)
    }
  }

  rewritten = @array.refill(edit @pager, page, @newest())
  @index.set_array_height(@array.height)
  prove every image: Image {
    if holds(image) and (old self).is_in_order(image) {
      lead_home_outside(
        @array.layout(image),
        @index.links(image),
        rewritten.first_page,
        rewritten.end(),
      )
    }
  } by {
    permalinks.refilling_only_strands_its_window(
      (old @array).layout(image),
      @array.layout(image),
      (old @index).links(image),
      rewritten.first_page,
      rewritten.end(),
    )
  }

  @relink_all(rewritten)
}

// Passes on a comment and then all of its replies, in reading order. With no root, it passes on
// every discussion.
pub fn Store.read_thread<E>(edit self, root: Id?, visit: fn(Comment) fails E) {
  claim never uses files except [Pager.read, visit]

  var cursor = if root is some(id) { @find(id).0 } else { @array.start(edit @pager) }
  var reply_depth = 0
  if root is not none {
    first = cursor.read_comment(@array, edit @pager)
    reply_depth = Int(first.depth) + 1
    visit(first)
  }

  while cursor.peek_head(@array, edit @pager) is some(next) and next.depth >= reply_depth {
    visit(cursor.read_comment(@array, edit @pager))
  }
}
