// Keeping every link good when the array moves comments.
part of store

// The index has only changed to follow comments that moved, and every link leads to its comment.
spec fn Store.follows_moves(self, earlier: Store, image: Image) -> Bool {
  all_lead_home(@array.layout(image), @index.links(image))
    and have_same_replies(earlier.index.links(image), @index.links(image))
    and @index.header == index.Header { ..earlier.index.header, array_height: @array.height }
    and (@index.tracks_changes(image) or not earlier.index.tracks_changes(image))
}

fn Store.newest(self) -> Id {
  Id.of(@index.comment_count()) else panic("a comment has been added or found")
}

// Inserts cells at the spot. If they start a comment, its link has to lead to the spot's page.
fn Store.insert(edit self, spot: Cursor, added: [Cell]) {
  claim every image: Image {
    layout = (old @array).layout(image)
    if succeeds
        and holds(image)
        and spot.is_in(layout)
        and (old @index).array_height() == old @array.height
        and lead_home_with(layout, (old @index).links(image), spot.page, added) {
      @cells(image) == inserted((old self).cells(image), spot.position(layout), added)
        and @follows_moves(old self, image)
        and (is_filled(@array.layout(image)) or not is_filled(layout))
    }
  }

  claim every image: Image {
    if succeeds and (old @array).tracks_short_pages(image) { @array.tracks_short_pages(image) }
  }

  rewritten = @array.insert(edit @pager, spot, added, @newest())
  prove every image: Image {
    (layout, links) = ((old @array).layout(image), (old @index).links(image))
    if holds(image) and spot.is_in(layout) and lead_home_with(layout, links, spot.page, added) {
      before = AnyLayout { pages: crowded(layout, spot.page, spot.at, added) }
      led_home_before_move(
        before,
        @array.layout(image),
        links,
        rewritten.first_page,
        rewritten.end(),
      )
    }
  } by {
    permalinks.crowding_keeps_links(
      (old @array).layout(image),
      (old @index).links(image),
      spot.page,
      spot.at,
      added,
    )
  }

  if rewritten.page_count > 1 { @follow_move(rewritten) }  // Otherwise no comment changed pages.
}

// Brings the index up to date once the array has spread out a window, and perhaps changed its size.
fn Store.follow_move(edit self, rewritten: Rewritten) {
  claim identical(@array, old @array)
  claim every image: Image {
    every before: AnyLayout {
      (layout, links) = (@array.layout(image), (old @index).links(image))
      if succeeds
          and holds(image)
          and led_home_before_move(before, layout, links, rewritten.first_page, rewritten.end()) {
        @follows_moves(old self, image)
      }
    }
  }

  @index.set_array_height(@array.height)
  spec (first, end) = (rewritten.first_page, rewritten.end())
  prove every image: Image {
    every before: AnyLayout {
      (layout, links) = (@array.layout(image), @index.links(image))
      if led_home_before_move(before, layout, links, first, end) {
        lead_home_outside(layout, links, first, end)
      }
    }
  } by {
    permalinks.moving_only_strands_its_window(
      before,
      @array.layout(image),
      @index.links(image),
      first,
      end,
    )
  }

  @relink_all(rewritten)
}

fn Store.relink_all(edit self, rewritten: Rewritten) {
  claim @only_touched_links(old self)
  claim every image: Image {
    (layout, before, after) = (@array.layout(image), (old @index).links(image), @index.links(image))
    if succeeds
        and holds(image)
        and lead_home_outside(layout, before, rewritten.first_page, rewritten.end()) {
      all_lead_home(layout, after) and have_same_replies(before, after)
    }
  }

  for page in rewritten.first_page..rewritten.end() {
    invariant every image: Image {
      (layout, before, now) = (@array.layout(image), (old @index).links(image), @index.links(image))
      if holds(image) and lead_home_outside(layout, before, rewritten.first_page, rewritten.end()) {
        lead_home_outside(layout, now, page, rewritten.end()) and have_same_replies(before, now)
      }
    }

    spec earlier = @index
    @relink_page(page)

    // This page's comments no longer count among those whose links may be wrong.
    prove every image: Image {
      (layout, end) = (@array.layout(image), rewritten.end())
      if holds(image) and lead_home_outside(layout, earlier.links(image), page, end) {
        lead_home_outside(layout, @index.links(image), page + 1, end)
      }
    }
  }
}

fn Store.relink_page(edit self, page: Size) {
  claim @only_touched_links(old self)
  claim every image: Image {
    if succeeds and holds(image) {
      is_relinked((old @index).links(image), @index.links(image), @array.layout(image)[page], page)
    }
  }

  page_cells = @array.page(edit @pager, page)
  for at, cell in page_cells {
    invariant every image: Image {
      if holds(image) {
        is_relinked((old @index).links(image), @index.links(image), page_cells[..at], page)
      }
    }

    proof permalinks.one_more_cell(page_cells, at)
    if cell.head() is some(head) { @index.relink(edit @pager, head.id, u32(page)) }
  }
}
