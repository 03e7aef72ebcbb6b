// The engine's face: opening a store, posting comments and saving the change. Its other parts read
// threads, edit and remove comments, and keep the links good.
part moderation, reading, relinking

import io
import ./array { Array, Cursor, Rewritten, Stored }
import ./cells { Cell, Comment, Draft, Head, Id }
import ./index { Index, have_same_replies, replies_are_newer }
import ./journal
import ./layouts {
  AnyLayout, crowded, head_at, in_order, inserted, is_comment_at, is_filled, replaced,
}
import ./pager { Access, Counts, Pager, holds }
import ./pages { Damaged, Image, PageId, header_id }
import ./permalinks {
  all_lead_home, is_relinked, keeps_heads, lead_home_outside, lead_home_with, led_home_before_move,
}
import ./revisions { are_removed, has_version, is_revised, is_revision }
import ./threads { has_each_once, is_depth_for, is_place_for, replies_are_in_threads }

pub data WasRemoved { id: Id }

pub WasRemoved is Shown {
  fn text(self) -> Text { "comment #{@id} was removed" }
}

// It holds the store's lock until it's dropped.
pub type Store { pub readonly pager: Pager, index: Index, array: Array }

// The whole array in reading order, if the files hold this image.
pub spec fn Store.cells(self, image: Image) -> [Cell] { in_order(@array.layout(image)) }

// The rules that a new store meets, and that every post, edit and removal keeps.
pub spec fn Store.is_sound(self, image: Image) -> Bool {
  @is_in_order(image) and is_filled(@array.layout(image))
}

// This is how an edit or a removal leaves it, until the short pages have been refilled.
spec fn Store.is_sound_but_for_short_pages(self, image: Image) -> Bool {
  @is_in_order(image) and @array.tracks_short_pages(image)
}

pub spec fn Store.is_in_order(self, image: Image) -> Bool {
  (layout, links) = (@array.layout(image), @index.links(image))
  all_lead_home(layout, links)
    and has_each_once(@cells(image), links.size)
    and replies_are_newer(links)
    and replies_are_in_threads(@cells(image), links)
    and (@index.has_discussion() or @cells(image).is_empty())
    and @index.tracks_changes(image)
    and @index.array_height() == @array.height
}

fn open(folder: Path, access: Access) -> Store {
  claim if succeeds { not result.pager.ledger.is_blank() }

  var files = pager.open(folder, access)
  if files.ledger.is_blank() { files.adopt() }
  Store.load(files)
}

// It has the other's header, and no pages in memory.
spec fn Store.is_reopened(self, saved: Store) -> Bool {
  identical(@index, saved.index.reloaded())
    and identical(@array, Array.of_height(saved.index.array_height()))
}

fn Store.load(take files: Pager) -> Store {
  claim every image: Image {
    every saved: Store {
      if succeeds and holds(image) and saved.is_saved_as(header_id, image.body(header_id)) {
        result.is_reopened(saved)
      }
    }
  }

  index = Index.load(edit files)
  array = Array.of_height(index.array_height())
  Store { pager: files, index, array }
}

pub fn open_to_read(folder: Path) -> Store { open(folder, :reading) }

// Either way, the change is durable. The next writer applies a journal that was left behind.
pub type Saved = in_place | in_journal(io.Error)

pub fn create(folder: Path) -> Saved { commit(Store.empty(pager.create(folder))) }

fn Store.empty(take files: Pager) -> Store {
  claim every image: Image { result.is_sound(image) and result.cells(image).is_empty() }

  Store { pager: files, index: Index.empty(), array: Array.empty() }
}

// Saves all that `work` changes, or if it fails, nothing.
pub fn change<E>(folder: Path, work: fn(edit Store) fails E) -> Saved {
  claim if succeeds and result is :in_place { Pager.apply_journal never failed }

  var store = open(folder, :writing)
  store.pager.check_header_is_latest(store.index)  // Otherwise an id could be given out twice.
  work(edit store)
  store.touch_first_page()
  commit(store)
}

fn Store.touch_first_page(edit self) {
  claim if succeeds { @array.has_changed(0) }
  claim every image: Image {
    if holds(image) and (old self).is_sound(image) {
      @is_sound(image) and @cells(image) == (old self).cells(image)
    }
  }

  @array.touch_first_page(edit @pager)
}

spec fn Store.has_changed(self, id: PageId) -> Bool {
  match id.region {
    :index => id == header_id or @index.has_changed(id.number)
    :array => @array.has_changed(id.number)
  }
}

// The body is that of this changed page.
spec fn Store.is_saved_as(self, id: PageId, body: [u8]) -> Bool {
  match id.region {
    :index => if id == header_id {
      @index.is_header(body)
    } else {
      @index.is_saved_as(id.number, body)
    }
    :array => @array.is_saved_as(id.number, body)
  }
}

// Once the changed pages are in place, whoever opens the store finds it as it is now.
pub proof fn store_reads_back(store: Store, before: Image, reopened: Store, after: Image) {
  require store.is_sound(before)
  require every id: PageId {
    if store.has_changed(id) {
      store.is_saved_as(id, after.body(id))
    } else if id.region == :index or id.number < store.array.page_count() {
      after.body(id) == before.body(id)
    }
  }

  require reopened.is_reopened(store)
  claim reopened.is_sound(after) and reopened.cells(after) == store.cells(before)

  array.array_reads_back(store.array, before, after)
  index.index_reads_back(store.index, before, after)
}

fn commit(take store: Store) -> Saved {
  proved require store.array.has_changed(0)  // This is the page that gives away an old index.
  claim if succeeds { journal.save returned _ }
  claim before io.File.write_at(_, _, _) { journal.save returned _ }

  // The journal gets every changed page of both files, as it is now.
  claim every id: PageId {
    if succeeds and store.has_changed(id) { journal.add_page(id) returned _ }
  }

  claim before journal.add_page(id, page, _) {
    if store.has_changed(id) {
      pages.is_sealed(id, page) and store.is_saved_as(id, pages.body_of(page))
    }
  }

  counts = Counts { comments: store.index.comment_count(), erasures: store.pager.ledger.erasures }
  store.pager.end_array_at(store.array.page_count())
  store.pager.commit(
    store.index.encode_header(),
    store.index.changed_pages() + store.array.changed_pages(),
    id => match id.region {
      :index => store.index.encode_changed(id.number)
      :array => pager.with_counts(id, store.array.encode_changed(id.number), counts)
    },
  )

  store.pager.apply_journal() catch io.Error(cause) { return :in_journal(cause) }
  :in_place
}

// The array and the header are as they were, and no change to a link has gone unmarked.
spec fn Store.only_touched_links(self, before: Store) -> Bool {
  identical(@array, before.array) and @index.header == before.index.header and every image: Image {
    if holds(image) and before.index.tracks_changes(image) { @index.tracks_changes(image) }
  }
}

// Returns the place for a new reply at this depth, which is after all of its parent's thread.
fn Store.end_of_thread(edit self, parent: Id?, depth: u32) -> Cursor {
  claim @only_touched_links(old self)
  claim every image: Image {
    layout = @array.layout(image)
    if succeeds
        and holds(image)
        and (old self).is_sound(image)
        and is_depth_for(@cells(image), parent, depth) {
      @index.links(image) == (old @index).links(image)
        and result.is_in(layout)
        and is_place_for(@cells(image), parent, result.position(layout), depth)
    }
  }

  last = @index.last_in_thread(edit @pager, parent) else return @array.start(edit @pager)
  var spot = @find(last).0
  spec before_last = spot
  _ = spot.read_comment(@array, edit @pager)

  // The links proposed this place. If the array disagrees, a reply would adopt another's replies.
  var ahead = copy spot
  if ahead.peek_head(@array, edit @pager) is some(next) and next.depth >= depth {
    fail Damaged { what: "the links say that a thread ends at #{last}, but it goes on" }
  }

  prove every image: Image {
    if holds(image) and (old self).is_sound(image) and is_depth_for(@cells(image), parent, depth) {
      is_place_for(@cells(image), parent, spot.position(@array.layout(image)), depth)
    }
  } by {
    (layout, links) = (@array.layout(image), (old @index).links(image))
    if parent is some(id) {
      threads.place_is_after_last_descendant(
        @cells(image),
        links,
        id,
        before_last.position(layout),
        spot.position(layout),
        depth,
      )
    }
  }

  spot
}

// Adds a comment, and returns its permanent link.
pub fn Store.post(edit self, take draft: Draft) -> Id {
  // The comment goes after all of its parent's thread, nothing else in the reading order changes,
  // and every link still leads to its comment.
  claim every image: Image {
    before = (old self).cells(image)
    if succeeds and holds(image) and (old self).is_sound(image) {
      @is_sound(image) and any depth: u32 {
        any position in 0..=before.size {
          is_place_for(before, draft.body.parent, position, depth)
            and @cells(image) == inserted(before, position, cells.cut(draft.posted(result, depth)))
        }
      }
    }
  }

  claim never uses files except [Pager.read]

  var depth: u32 = 0
  if draft.body.parent is some(parent) {
    (start, head) = @find(parent)
    if start.is_at_removed() { fail WasRemoved { id: parent } }
    if head.depth >= parent {
      fail Damaged { what: "comment #{parent} is too deep for its id" }
    }

    depth = head.depth + 1
  }

  spot = @end_of_thread(draft.body.parent, depth)
  @add_at(spot, depth, draft)
}

spec fn Store.is_ready_for(self, image: Image, spot: Cursor, parent: Id?, depth: Int) -> Bool {
  layout = @array.layout(image)
  @is_sound(image)
    and spot.is_in(layout)
    and is_place_for(@cells(image), parent, spot.position(layout), depth)
}

fn Store.add_at(edit self, spot: Cursor, depth: u32, take draft: Draft) -> Id {
  claim every image: Image {
    if succeeds
        and holds(image)
        and (old self).is_ready_for(image, spot, draft.body.parent, depth) {
      @is_sound(image)
        and @cells(image) == inserted(
          (old self).cells(image),
          spot.position((old @array).layout(image)),
          cells.cut(draft.posted(result, depth)),
        )
    }
  }

  parent = draft.body.parent
  id = @index.add(edit @pager, parent, u32(spot.page))
  added = cells.cut(draft.posted(id, depth))
  @insert(spot, added)
  prove every image: Image {
    if holds(image) and (old self).is_ready_for(image, spot, parent, depth) {
      has_each_once(@cells(image), id)
        and replies_are_in_threads(@cells(image), @index.links(image))
    }
  } by {
    (before, links) = ((old self).cells(image), (old @index).links(image))
    position = spot.position((old @array).layout(image))
    threads.posting_keeps_each_once(before, links.size, position, added, depth)
    threads.posting_keeps_replies_in_threads(
      before,
      links,
      @index.links(image),
      parent,
      position,
      added,
      depth,
    )
  }

  id
}
