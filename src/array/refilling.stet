// Refilling the pages that an overwrite left short, and halving an array that's too empty.
part of array

pub fn Array.is_short(self, number: Size) -> Bool {
  @height > 0 and @changed.get(number) is some(page) and page.size < min_fill
}

pub fn Array.short_pages(self) -> List<Size> {
  claim every number: Size { result.has(number) == @is_short(number) }

  @changed.keys().filter(number => @is_short(number)).sorted()
}

// Spreads out the smallest window around a short page that has enough cells. If not even the whole
// array has, it's halved until it does.
pub fn Array.refill(edit self, edit pager: Pager, short: Size, newest: Id) -> Rewritten {
  claim if succeeds {
    every number: Size {
      if @is_short(number) { (old self).is_short(number) and number != short }
    }
  }

  // The whole array reads as it did, and unless it's halved, only the window changes.
  claim every image: Image {
    (before, after) = ((old self).layout(image), @layout(image))
    if succeeds and holds(image) {
      in_order(after) == in_order(before)
        and if @height == old @height {
          is_respread(before, after, result.first_page, result.end())
        } else {
          result.first_page == 0 and result.end() == after.size
        }
    }
  }

  // That window meets its limits, and no smaller one around the page does.
  claim every image: Image {
    if succeeds and holds(image) and @height == old @height {
      any level: Height {
        level <= @height
          and result.page_count == windows.page_count(level)
          and result.first_page == short - short % result.page_count
          and (old self).has_enough(image, short, level)
          and (old self).window_size(image, short, level) <= windows.upper_limit(level, @height)
          and every smaller in 0..level { not (old self).has_enough(image, short, smaller) }
      }
    }
  }

  // It's only halved if no window has enough, and then just as often as it takes to meet its
  // limits.
  claim every image: Image {
    count = in_order((old self).layout(image)).size
    if succeeds and holds(image) and @height != old @height {
      @height < old @height
        and windows.lower_limit(@height, @height) <= count <= windows.upper_limit(@height, @height)
        and count < windows.lower_limit(@height + 1, @height + 1)
        and every level in 0..=old @height { not (old self).has_enough(image, short, level) }
    }
  }

  claim every image: Image {
    if succeeds and (old self).tracks_short_pages(image) { @tracks_short_pages(image) }
  }

  var window = @window_with_enough(edit pager, short)
  spec widened = window
  while not window.meets_lower_limit() {
    invariant window.cells == widened.cells and window.meets_upper_limit()
    invariant identical(window, widened)
      or (not widened.meets_lower_limit()
        and window.level == window.height < @height
        and window.cells.size < windows.lower_limit(window.height + 1, window.height + 1))

    window.halve_array()
  }

  check_ids(window.cells, newest)
  spread = spreading.spread_evenly(window)
  rewritten = Rewritten { first_page: window.first_page(), page_count: spread.size }
  if window.height < @height { self = Array.of_height(window.height) }  // Every page is replaced.
  spec dealt = spread
  @replace_pages(window.height, rewritten.first_page, spread)
  prove every image: Image {
    @layout(image)[rewritten.first_page..rewritten.end()] == dealt
  }

  prove every image: Image {
    (before, after) = ((old self).layout(image), @layout(image))
    if holds(image) and @height == old @height {
      is_respread(before, after, rewritten.first_page, rewritten.end())
        and in_order(after) == in_order(before)
    }
  } by {
    layouts.spreading_keeps_order(
      (old self).layout(image),
      @layout(image),
      rewritten.first_page,
      rewritten.end(),
    )
  }

  rewritten
}

// The number of cells in the window of this level around the page.
spec fn Array.window_size(self, image: Image, page: Size, level: Height) -> Int {
  count = windows.page_count(level)
  first = page - page % count
  cells_between(@layout(image), first, first + count).size
}

spec fn Array.has_enough(self, image: Image, page: Size, level: Height) -> Bool {
  level <= @height and @window_size(image, page, level) >= windows.lower_limit(level, @height)
}

// The smallest window around the page that has enough cells, or else the whole array.
fn Array.window_with_enough(self, edit pager: Pager, short: Size) -> Window {
  claim if succeeds { result.spot_page == short and result.height == @height }
  claim if succeeds {
    result.meets_upper_limit() and (result.meets_lower_limit() or result.level == @height)
  }

  claim every image: Image {
    if succeeds and holds(image) {
      first = result.first_page()
      result.cells == cells_between(@layout(image), first, first + windows.page_count(result.level))
        and every level in 0..result.level { not @has_enough(image, short, level) }
    }
  }

  var window = Window(@height, short, @page(edit pager, short), 0, [])
  while not window.meets_lower_limit() and window.neighbor() is some(first) {
    invariant window.spot_page == short and window.height == @height and window.meets_upper_limit()
    invariant every image: Image {
      own = window.first_page()
      if holds(image) {
        window.cells == cells_between(@layout(image), own, own + windows.page_count(window.level))
      }
    }

    invariant every image: Image {
      if holds(image) {
        every level in 0..window.level { not @has_enough(image, short, level) }
      }
    }

    count = windows.page_count(window.level)
    spec own = window.first_page()
    prove every image: Image {
      joins_neighbor(@layout(image), @layout(image), own, first, count)
    } by {
      start = min(own, first)
      layouts.splits(@layout(image), start, start + count, start + 2 * count)
    }

    window.widen(@read_pages(edit pager, first, first + count))
  }

  window
}
