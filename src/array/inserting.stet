// Inserting cells, and choosing the window that's spread to make room for them.
part of array

// Inserts cells at the spot, and spreads out the smallest window that has room for them.
pub fn Array.insert(
  edit self,
  edit pager: Pager,
  spot: Cursor,
  added: [Cell],
  newest: Id,
) -> Rewritten {
  claim if succeeds { result.first_page <= spot.page < result.end() }

  // The whole array reads as it did, but for the cells at the spot, and only the window changes.
  claim every image: Image {
    (before, after) = ((old self).layout(image), @layout(image))
    if succeeds and holds(image) and spot.is_in(before) {
      in_order(after) == inserted(in_order(before), spot.position(before), added)
        and is_respread(
          crowded(before, spot.page, spot.at, added),
          after,
          result.first_page,
          result.end(),
        )
    }
  }

  // That window meets its limit, and no smaller one around the spot does.
  claim every image: Image {
    if succeeds and holds(image) and spot.is_in((old self).layout(image)) {
      any level: Height {
        result.page_count == windows.page_count(level)
          and result.first_page == spot.page - spot.page % result.page_count
          and (old self).is_first_with_room(image, spot, added, level)
      }
    }
  }

  // No page is left nearly empty.
  claim every image: Image {
    (before, after) = ((old self).layout(image), @layout(image))
    if succeeds and holds(image) and spot.is_in(before) and is_filled(before) { is_filled(after) }
  }

  claim every image: Image {
    if succeeds and (old self).tracks_short_pages(image) { @tracks_short_pages(image) }
  }

  window = @smallest_window(edit pager, spot, added)
  check_ids(window.cells, newest)
  spread = spreading.spread(window, newest)
  rewritten = Rewritten { first_page: window.first_page(), page_count: spread.size }
  spec dealt = spread
  @replace_pages(window.height, rewritten.first_page, spread)
  prove every image: Image {
    (before, after) = ((old self).layout(image), @layout(image))
    if holds(image) and spot.is_in(before) {
      in_order(after) == inserted(in_order(before), spot.position(before), added)
        and is_respread(
          crowded(before, spot.page, spot.at, added),
          after,
          rewritten.first_page,
          rewritten.end(),
        )
    }
  } by {
    (before, after) = ((old self).layout(image), @layout(image))
    prove after[rewritten.first_page..rewritten.end()] == dealt
    layouts.crowding_inserts(before, spot.page, spot.at, added)
    layouts.spreading_keeps_order(
      crowded(before, spot.page, spot.at, added),
      after,
      rewritten.first_page,
      rewritten.end(),
    )
  }

  rewritten
}

// The window has just the cells of its pages, and the added ones at the spot.
spec fn is_window_on(window: Window, layout: [List<Cell>], spot: Cursor, added: [Cell]) -> Bool {
  require spot.is_in(layout)

  window.cells == cells_between(
    crowded(layout, spot.page, spot.at, added),
    window.first_page(),
    window.first_page() + windows.page_count(window.level),
  )
}

// Whether the window of this level around the spot would meet its limit, with the added cells.
spec fn Array.has_room(self, image: Image, spot: Cursor, added: [Cell], level: Height) -> Bool {
  require spot.is_in(@layout(image))

  count = windows.page_count(level)
  first = spot.page - spot.page % count
  cells_between(crowded(@layout(image), spot.page, spot.at, added), first, first + count).size
    <= windows.upper_limit(level, max(@height, level))
}

spec fn Array.is_first_with_room(
  self,
  image: Image,
  spot: Cursor,
  added: [Cell],
  level: Height,
) -> Bool {
  require spot.is_in(@layout(image))

  @has_room(image, spot, added, level)
    and every smaller in 0..level { not @has_room(image, spot, added, smaller) }
}

fn Array.smallest_window(self, edit pager: Pager, spot: Cursor, added: [Cell]) -> Window {
  claim if succeeds { result.meets_upper_limit() and result.spot_page == spot.page }
  claim if succeeds { result.height == max(@height, result.level) }
  claim if succeeds { result.level == 0 or result.meets_lower_limit() }
  claim every image: Image {
    if succeeds and holds(image) and spot.is_in(@layout(image)) {
      is_window_on(result, @layout(image), spot, added)
        and @is_first_with_room(image, spot, added, result.level)
    }
  }

  var window = Window(@height, spot.page, spot.cells, spot.at, added)
  while not window.meets_upper_limit() {
    invariant window.spot_page == spot.page and window.height == max(@height, window.level)
    invariant every image: Image {
      if holds(image) and spot.is_in(@layout(image)) {
        is_window_on(window, @layout(image), spot, added)
      }
    }

    invariant every image: Image {
      if holds(image) and spot.is_in(@layout(image)) {
        every level in 0..window.level { not @has_room(image, spot, added, level) }
      }
    }

    if window.neighbor() is some(first) {
      count = windows.page_count(window.level)
      spec own = window.first_page()
      prove every image: Image {
        layout = @layout(image)
        if spot.is_in(layout) {
          joins_neighbor(layout, crowded(layout, spot.page, spot.at, added), own, first, count)
        }
      } by {
        layouts.widening_joins(@layout(image), spot.page, spot.at, added, own, first, count)
      }

      window.widen(@read_pages(edit pager, first, first + count))
    } else {
      window.double_array()
    }
  }

  window
}
