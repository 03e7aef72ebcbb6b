// Editing and removing. A comment's new version goes where its old one was, and then any pages that
// this left short are refilled.
part of store

// Replaces a comment's text.
pub fn Store.edit_text(edit self, id: Id, text: Str) {
  // The comment gets the text, unless it was removed. The order and every other comment stay as
  // they were, and every link still leads to its comment.
  claim every image: Image {
    before = (old self).cells(image)
    if succeeds and holds(image) and (old self).is_sound(image) {
      @is_sound(image) and any earlier: Comment {
        has_version(before, earlier)
          and earlier.id == id
          and earlier.status != :removed
          and is_revised(before, @cells(image), earlier.edited(text))
      }
    }
  }

  claim never uses files except [Pager.read]

  (start, stored) = @fetch(id)
  prove every image: Image {
    if holds(image) { has_version((old self).cells(image), stored.comment) }
  }

  if stored.comment.status == :removed { fail WasRemoved { id } }
  @rewrite(start, stored, stored.comment.edited(text))
  @refill_short_pages()
}

// Erases these comments' authors and texts, and returns how many hadn't been removed already.
pub fn Store.remove(edit self, ids: [Id]) -> Int {
  // Just these comments lose their words. The order and every other comment stay as they were, and
  // every link still leads to its comment.
  claim every image: Image {
    if succeeds and holds(image) and (old self).is_sound(image) {
      @is_sound(image) and are_removed((old self).cells(image), @cells(image), ids)
    }
  }

  claim never uses files except [Pager.read]

  var count = 0
  for at, id in ids {
    invariant every image: Image {
      if holds(image) and (old self).is_sound(image) {
        @is_sound_but_for_short_pages(image)
          and are_removed((old self).cells(image), @cells(image), ids[..at])
      }
    }

    if @remove_one(id) { count += 1 }
  }

  @refill_short_pages()  // Doing this once, at the end, spreads a long thread's pages only once.
  count
}

// Returns false if it had been removed already.
fn Store.remove_one(edit self, id: Id) -> Bool {
  claim every image: Image {
    if succeeds and holds(image) and (old self).is_sound_but_for_short_pages(image) {
      @is_sound_but_for_short_pages(image)
        and are_removed((old self).cells(image), @cells(image), [id])
    }
  }

  (start, stored) = @fetch(id)
  prove every image: Image {
    every other: Comment {
      if holds(image)
          and (old self).is_in_order(image)
          and has_version(@cells(image), other)
          and other.id == id {
        other == stored.comment
      }
    }
  } by {
    position = start.position(@array.layout(image))
    revisions.has_one_version(
      @cells(image),
      @index.comment_count(),
      position,
      position + stored.cell_count,
      stored.comment,
      other,
    )
  }

  if stored.comment.status == :removed { return false }
  @rewrite(start, stored, stored.comment.removed())
  true
}

// These comments and everything beneath them, once each.
pub fn Store.with_replies(edit self, roots: [Id]) -> List<Id> {
  var found = Set<Id>()

  // A reply is newer than its parent, so in this order no comment is read twice.
  for root in roots.sorted() {
    if found.has(root) { continue }
    found.add(root)
    @read_replies(@open_thread(root), reply => found.add(reply.id))
  }

  found.keys()
}

// Puts a comment's new version in the place of its old cells. That may leave pages short.
fn Store.rewrite(edit self, start: Cursor, stored: Stored, comment: Comment) {
  proved require comment.id == stored.comment.id, comment.depth == stored.comment.depth
  claim every image: Image {
    if succeeds and holds(image) and (old self).is_ready_to_rewrite(image, start, stored) {
      @is_sound_but_for_short_pages(image)
        and is_revised((old self).cells(image), @cells(image), comment)
    }
  }

  @pager.count_erasure()
  fresh = cells.cut(comment)
  @replace_cells(start, stored.cell_count, fresh)
  prove every image: Image {
    if holds(image) and (old self).is_ready_to_rewrite(image, start, stored) {
      @is_sound_but_for_short_pages(image)
        and is_revised((old self).cells(image), @cells(image), comment)
    }
  } by {
    (before, from) = ((old self).cells(image), start.position((old @array).layout(image)))
    to = from + stored.cell_count
    array.fits_its_pages(old @array, image)
    revisions.revising_changes_one_comment(before, from, to, fresh, comment)
    revisions.revising_keeps_threads(before, (old @index).links(image), from, to, fresh)
  }
}

fn Store.replace_cells(edit self, start: Cursor, count: Size, fresh: [Cell]) {
  claim every image: Image {
    layout = (old @array).layout(image)
    if succeeds and holds(image) and start.is_in(layout) and (old self).is_in_order(image) {
      (before, from) = ((old self).cells(image), start.position(layout))
      if is_revision(before, from, from + count, fresh) {
        @cells(image) == replaced(before, from, from + count, fresh)
          and @follows_moves(old self, image)
      }
    }
  }

  claim every image: Image {
    if succeeds and (old @array).tracks_short_pages(image) { @array.tracks_short_pages(image) }
  }

  end = @array.overwrite(edit @pager, start, count, fresh.first_items(count))
  prove every image: Image {
    layout = (old @array).layout(image)
    if holds(image) and start.is_in(layout) and (old self).is_in_order(image) {
      (before, from) = ((old self).cells(image), start.position(layout))
      if is_revision(before, from, from + count, fresh) {
        keeps_heads(before[from..from + count], fresh.first_items(count))
          and all_lead_home(@array.layout(image), @index.links(image))
      }
    }
  }

  if fresh.size > count { @insert(end, fresh[count..]) }  // The old cells had no room for these.
}

spec fn Store.is_ready_to_rewrite(self, image: Image, start: Cursor, stored: Stored) -> Bool {
  @is_sound_but_for_short_pages(image) and @has_at(image, start, stored.cell_count, stored.comment)
}

fn Store.refill_short_pages(edit self) {
  claim every image: Image {
    if succeeds and holds(image) and (old self).is_sound_but_for_short_pages(image) {
      @is_sound(image) and @cells(image) == (old self).cells(image)
    }
  }

  short = @array.short_pages()
  for at, page in short {
    invariant every number: Size {
      if @array.is_short(number) { short[at..].has(number) }
    }

    invariant every image: Image {
      if holds(image) and (old self).is_sound_but_for_short_pages(image) {
        @is_sound_but_for_short_pages(image) and @cells(image) == (old self).cells(image)
      }
    }

    if @array.is_short(page) { @refill(page) }  // It may have been in an earlier page's window.
  }
}

fn Store.refill(edit self, page: Size) {
  claim if succeeds {
    every number: Size {
      if @array.is_short(number) { (old @array).is_short(number) and number != page }
    }
  }

  claim every image: Image {
    if succeeds and holds(image) and (old self).is_sound_but_for_short_pages(image) {
      @is_sound_but_for_short_pages(image) and @cells(image) == (old self).cells(image)
    }
  }

  rewritten = @array.refill(edit @pager, page, @newest())
  @follow_move(rewritten)
}
