// Writing over a run of cells where it is.
part of array

// Puts fresh cells in the places of the `count` after the cursor, and gives up the places that are
// left over. Returns the place after the fresh cells. No other cell changes pages, so some pages
// may be left short.
pub fn Array.overwrite(
  edit self,
  edit pager: Pager,
  take cursor: Cursor,
  count: Size,
  fresh: [Cell],
) -> Cursor {
  require fresh.size <= count
  claim @height == old @height
  claim every image: Image {
    if (old self).tracks_short_pages(image) { @tracks_short_pages(image) }
  }

  claim every image: Image {
    if succeeds and holds(image) and (old cursor).is_in((old self).layout(image)) {
      @is_overwritten(old self, image, old cursor, count, fresh, result)
    }
  }

  var done = 0
  while done < count {
    invariant 0 <= done <= count and @height == old @height
    invariant every image: Image {
      if holds(image) and (old cursor).is_in((old self).layout(image)) {
        @is_overwritten(old self, image, old cursor, done, fresh[..min(done, fresh.size)], cursor)
      }
    }

    _ = cursor.peek(self, edit pager) else panic("the caller has read these cells")
    here = min(count - done, cursor.cells.size - cursor.at)
    (from, to) = (min(done, fresh.size), min(done + here, fresh.size))
    spec earlier = self
    @splice(edit cursor, here, fresh[from..to])

    // This page's part carries on from the earlier pages' parts.
    prove every image: Image {
      if holds(image) and (old cursor).is_in((old self).layout(image)) {
        @is_overwritten(old self, image, old cursor, done + here, fresh[..to], cursor)
      }
    } by {
      before = in_order((old self).layout(image))
      start = (old cursor).position((old self).layout(image))
      run = in_order(earlier.layout(image))[start + from..start + from + here]
      prove run == before[start + done..start + done + here]
      prove in_order(@layout(image)) == replaced(before, start, start + done + here, fresh[..to])
      permalinks.keeps_heads_in_parts(before[start..start + done + here], fresh[..to], done)
    }

    done += here
  }

  cursor
}

// The fresh cells have replaced the `count` after `start`, and they end at `end`. If they start the
// same comments, then every comment still starts in the page where it did.
pub spec fn Array.is_overwritten(
  self,
  earlier: Array,
  image: Image,
  start: Cursor,
  count: Int,
  fresh: [Cell],
  end: Cursor,
) -> Bool {
  require start.is_in(earlier.layout(image)), count >= 0

  (before, after) = (earlier.layout(image), @layout(image))
  position = start.position(before)
  position + count <= in_order(before).size
    and in_order(after) == replaced(in_order(before), position, position + count, fresh)
    and end.is_at(after, position + fresh.size)
    and if keeps_heads(in_order(before)[position..position + count], fresh) {
      keeps_starts(before, after)
    }
}

// Does the part of `overwrite` that's in the cursor's page.
fn Array.splice(edit self, edit cursor: Cursor, count: Size, fresh: [Cell]) {
  require fresh.size <= count <= cursor.cells.size - cursor.at
  require cursor.page < @page_count(), cursor.cells.size <= page_capacity
  claim @height == old @height
  claim every image: Image {
    if (old self).tracks_short_pages(image) { @tracks_short_pages(image) }
  }

  claim every image: Image {
    if (old cursor).is_in((old self).layout(image)) {
      @is_overwritten(old self, image, old cursor, count, fresh, cursor)
    }
  }

  page = cursor.cells[..cursor.at] + fresh + cursor.cells[cursor.at + count..]
  @changed[cursor.page] = page
  cursor = Cursor { page: cursor.page, cells: page, at: cursor.at + fresh.size }
  prove every image: Image {
    if (old cursor).is_in((old self).layout(image)) {
      @is_overwritten(old self, image, old cursor, count, fresh, cursor)
    }
  } by {
    (before, after) = ((old self).layout(image), @layout(image))
    layouts.splicing_replaces(before, after, cursor.page, (old cursor).at, count, fresh)
    permalinks.splicing_keeps_starts(before, after, cursor.page, (old cursor).at, count, fresh)
  }
}
