// The packed memory array: every comment's cells in reading order, in pages that each have a gap at
// the end. Changed pages stay in memory until the store commits them.
import ./cells { Cell, Comment, Head, Id, cell_size }
import ./layouts {
  cells_between, crowded, head_at, in_order, inserted, is_comment_at, is_filled, is_respread,
  joins_neighbor, replaced, start_of,
}
import ./pager { Pager, holds }
import ./pages { Damaged, Image, PageId }
import ./permalinks { keeps_heads, keeps_starts, page_has }
import ./spreading
import ./windows { Height, Window, min_fill, page_capacity }

pub type Array { pub readonly height: Height, changed: Map<Size, List<Cell>> = Map() }
  claim every number, page in @changed {
    number < windows.page_count(@height) and page.size <= page_capacity
  }

pub fn Array.of_height(height: Height) -> Array { Array { height } }

// A new store's array, which is one page with nothing in it.
pub fn Array.empty() -> Array { Array { height: 0, changed: Map.of_pairs([(0, [])]) } }

pub fn Array.page_count(self) -> Size { windows.page_count(@height) }

fn page_id(number: Size) -> PageId { PageId { region: :array, number } }

spec fn Array.page_in(self, image: Image, number: Int) -> [Cell] {
  if not (0 <= number < @page_count()) { return [] }
  @changed.get(number) else decode_page(image.body(page_id(number))) else []
}

// Every page's cells, if the files hold this image.
pub spec fn Array.layout(self, image: Image) -> [List<Cell>] {
  opaque

  claim result.size == @page_count()
  claim every number, page in result { page == @page_in(image, number) }

  range_list(0, @page_count()).map(number => @page_in(image, number))
}

pub proof fn fits_its_pages(array: Array, image: Image) {
  claim in_order(array.layout(image)).size <= page_capacity * array.page_count()

  layouts.is_within_capacity(array.layout(image))
}

pub fn Array.page(self, edit pager: Pager, number: Size) -> List<Cell> {
  claim if succeeds { number < @page_count() and result.size <= page_capacity }
  claim every image: Image {
    if succeeds and holds(image) { result == @layout(image)[number] }
  }

  if @changed.get(number) is some(page) { return page }
  id = page_id(number)
  if number >= @page_count() { fail id.damaged("is past its end") }
  decode_page(pager.read(id)) else fail id.damaged("has too many cells")
}

pub spec fn Array.has_changed(self, number: Int) -> Bool { @changed.has(number) }

// The body is that of this changed page.
pub spec fn Array.is_saved_as(self, number: Int, body: [u8]) -> Bool {
  @changed.get(number) is some(page) and spells(body, page)
}

// Saving the changed pages is enough: the whole array then reads back as it is now.
pub proof fn array_reads_back(array: Array, before: Image, after: Image) {
  require every number in 0..array.page_count() {
    body = after.body(page_id(number))
    if array.has_changed(number) {
      array.is_saved_as(number, body)
    } else {
      body == before.body(page_id(number))
    }
  }

  claim Array.of_height(array.height).layout(after) == array.layout(before)
}

pub fn Array.changed_pages(self) -> List<PageId> {
  claim every id: PageId {
    result.has(id) == (id.region == :array and @has_changed(id.number))
  }

  @changed.keys().sorted().map(number => page_id(number))
}

// Has the next commit save the first page, whether or not its cells change.
pub fn Array.touch_first_page(edit self, edit pager: Pager) {
  claim @height == old @height
  claim if succeeds { @has_changed(0) }
  claim every image: Image {
    if holds(image) { @layout(image) == (old self).layout(image) }
  }

  @changed[0] = @page(edit pager, 0)
}

// The page reads back whatever is put after these bytes.
pub fn Array.encode_changed(self, number: Size) -> List<u8> {
  claim @is_saved_as(number, result) and @is_saved_as(number, pages.padded(result))

  encode_page(@changed.get(number) else panic("the page is one of changed_pages"))
}

// A page has the number of its cells, and then the cells.
spec fn spells(body: [u8], page: [Cell]) -> Bool {
  page.size <= page_capacity
    and body.size >= 1 + page.size * cell_size
    and body[0] == page.size
    and every at, cell in page { body[1 + at * cell_size..][..cell_size] == cell.bytes }
}

// Any page of cells reads back from its bytes.
pub proof fn page_reads_back(id: PageId, page: [Cell]) {
  require page.size <= page_capacity
  claim decode_page(pages.body_of(pages.seal(id, encode_page(page)))) == page
}

pub fn encoded_size(page: [Cell]) -> Int { 1 + page.size * cell_size }

fn encode_page(page: [Cell]) -> List<u8> {
  require page.size <= page_capacity
  claim result.size == 1 + page.size * cell_size and spells(result, page)

  var contents: List<u8> = [u8(page.size)]
  for cell in page { contents.extend(cell.bytes) }
  contents
}

pub fn decode_page(body: [u8]) -> List<Cell>? {
  require body.size == pages.body_size
  claim never panics
  claim if result is some(page) { spells(body, page) }
  claim every page: List<Cell> {
    if spells(body, page) { result == page }
  }

  count = Int(body[0])
  if count > page_capacity { return none }
  List.filled_by(count, at => {
    var cell = Cell { bytes: [0; cell_size] }
    cell.bytes.copy_from(body[1 + at * cell_size..][..cell_size])
    cell
  })
}

// The pages of the window that was chosen.
pub data Rewritten { first_page: Size, page_count: Size }

pub fn Rewritten.end(self) -> Int { @first_page + @page_count }

// Inserts the newest comment's cells, and spreads out the smallest window that has room for it.
pub fn Array.insert(
  edit self,
  edit pager: Pager,
  spot: Cursor,
  added: [Cell],
  newest: Id,
) -> Rewritten {
  claim if succeeds { result.first_page <= spot.page < result.end() }

  // The whole array reads as it did, but for the cells at the spot, and only the window changes.
  claim every image: Image {
    (before, after) = ((old self).layout(image), @layout(image))
    if succeeds and holds(image) and spot.is_in(before) {
      in_order(after) == inserted(in_order(before), spot.position(before), added)
        and is_respread(
          crowded(before, spot.page, spot.at, added),
          after,
          result.first_page,
          result.end(),
        )
    }
  }

  // That window meets its limit, and no smaller one around the spot does.
  claim every image: Image {
    if succeeds and holds(image) and spot.is_in((old self).layout(image)) {
      any level: Height {
        result.page_count == windows.page_count(level)
          and result.first_page == spot.page - spot.page % result.page_count
          and (old self).is_first_with_room(image, spot, added, level)
      }
    }
  }

  // No page is left nearly empty.
  claim every image: Image {
    (before, after) = ((old self).layout(image), @layout(image))
    if succeeds and holds(image) and spot.is_in(before) and is_filled(before) { is_filled(after) }
  }

  claim every image: Image {
    if succeeds and (old self).tracks_short_pages(image) { @tracks_short_pages(image) }
  }

  window = @smallest_window(edit pager, spot, added)
  check_ids(window.cells, newest)
  spread = spreading.spread(window, newest)
  rewritten = Rewritten { first_page: window.first_page(), page_count: spread.size }
  spec dealt = spread
  @replace_pages(window.height, rewritten.first_page, spread)
  prove every image: Image {
    (before, after) = ((old self).layout(image), @layout(image))
    if holds(image) and spot.is_in(before) {
      in_order(after) == inserted(in_order(before), spot.position(before), added)
        and is_respread(
          crowded(before, spot.page, spot.at, added),
          after,
          rewritten.first_page,
          rewritten.end(),
        )
    }
  } by {
    (before, after) = ((old self).layout(image), @layout(image))
    prove after[rewritten.first_page..rewritten.end()] == dealt
    layouts.crowding_inserts(before, spot.page, spot.at, added)
    layouts.spreading_keeps_order(
      crowded(before, spot.page, spot.at, added),
      after,
      rewritten.first_page,
      rewritten.end(),
    )
  }

  rewritten
}

fn check_ids(found: [Cell], newest: Id) {
  if found.any(cell => cell.head() is some(head) and not (1 <= head.id <= newest)) {
    fail Damaged { what: "the array has a comment that the index doesn't know" }
  }
}

// The window has just the cells of its pages, and the added ones at the spot.
spec fn is_window_on(window: Window, layout: [List<Cell>], spot: Cursor, added: [Cell]) -> Bool {
  require spot.is_in(layout)

  window.cells == cells_between(
    crowded(layout, spot.page, spot.at, added),
    window.first_page(),
    window.first_page() + windows.page_count(window.level),
  )
}

// Whether the window of this level around the spot would meet its limit, with the added cells.
spec fn Array.has_room(self, image: Image, spot: Cursor, added: [Cell], level: Height) -> Bool {
  require spot.is_in(@layout(image))

  count = windows.page_count(level)
  first = spot.page - spot.page % count
  cells_between(crowded(@layout(image), spot.page, spot.at, added), first, first + count).size
    <= windows.upper_limit(level, max(@height, level))
}

spec fn Array.is_first_with_room(
  self,
  image: Image,
  spot: Cursor,
  added: [Cell],
  level: Height,
) -> Bool {
  require spot.is_in(@layout(image))

  @has_room(image, spot, added, level)
    and every smaller in 0..level { not @has_room(image, spot, added, smaller) }
}

fn Array.smallest_window(self, edit pager: Pager, spot: Cursor, added: [Cell]) -> Window {
  claim if succeeds { result.meets_upper_limit() and result.spot_page == spot.page }
  claim if succeeds { result.height == max(@height, result.level) }
  claim if succeeds { result.level == 0 or result.meets_lower_limit() }
  claim every image: Image {
    if succeeds and holds(image) and spot.is_in(@layout(image)) {
      is_window_on(result, @layout(image), spot, added)
        and @is_first_with_room(image, spot, added, result.level)
    }
  }

  var window = Window(@height, spot.page, spot.cells, spot.at, added)
  while not window.meets_upper_limit() {
    invariant window.spot_page == spot.page and window.height == max(@height, window.level)
    invariant every image: Image {
      if holds(image) and spot.is_in(@layout(image)) {
        is_window_on(window, @layout(image), spot, added)
      }
    }

    invariant every image: Image {
      if holds(image) and spot.is_in(@layout(image)) {
        every level in 0..window.level { not @has_room(image, spot, added, level) }
      }
    }

    if window.neighbor() is some(first) {
      count = windows.page_count(window.level)
      spec own = window.first_page()
      prove every image: Image {
        layout = @layout(image)
        if spot.is_in(layout) {
          joins_neighbor(layout, crowded(layout, spot.page, spot.at, added), own, first, count)
        }
      } by {
        layouts.widening_joins(@layout(image), spot.page, spot.at, added, own, first, count)
      }

      window.widen(@read_pages(edit pager, first, first + count))
    } else {
      window.double_array()
    }
  }

  window
}

// Puts fresh cells in the places of the `count` after the cursor, and gives up the places that are
// left over. Returns the place after the fresh cells. No other cell changes pages, so some pages
// may be left short.
pub fn Array.overwrite(
  edit self,
  edit pager: Pager,
  take cursor: Cursor,
  count: Size,
  fresh: [Cell],
) -> Cursor {
  require fresh.size <= count
  claim @height == old @height
  claim every image: Image {
    if (old self).tracks_short_pages(image) { @tracks_short_pages(image) }
  }

  claim every image: Image {
    if succeeds and holds(image) and (old cursor).is_in((old self).layout(image)) {
      @is_overwritten(old self, image, old cursor, count, fresh, result)
    }
  }

  var done = 0
  while done < count {
    invariant 0 <= done <= count and @height == old @height
    invariant every image: Image {
      if holds(image) and (old cursor).is_in((old self).layout(image)) {
        @is_overwritten(old self, image, old cursor, done, fresh[..min(done, fresh.size)], cursor)
      }
    }

    _ = cursor.peek(self, edit pager) else panic("the caller has read these cells")
    here = min(count - done, cursor.cells.size - cursor.at)
    (from, to) = (min(done, fresh.size), min(done + here, fresh.size))
    spec earlier = self
    @splice(edit cursor, here, fresh[from..to])

    // This page's part carries on from the earlier pages' parts.
    prove every image: Image {
      if holds(image) and (old cursor).is_in((old self).layout(image)) {
        @is_overwritten(old self, image, old cursor, done + here, fresh[..to], cursor)
      }
    } by {
      before = in_order((old self).layout(image))
      start = (old cursor).position((old self).layout(image))
      run = in_order(earlier.layout(image))[start + from..start + from + here]
      prove run == before[start + done..start + done + here]
      prove in_order(@layout(image)) == replaced(before, start, start + done + here, fresh[..to])
      permalinks.keeps_heads_in_parts(before[start..start + done + here], fresh[..to], done)
    }

    done += here
  }

  cursor
}

// The fresh cells have replaced the `count` after `start`, and they end at `end`. If they start the
// same comments, then every comment still starts in the page where it did.
pub spec fn Array.is_overwritten(
  self,
  earlier: Array,
  image: Image,
  start: Cursor,
  count: Int,
  fresh: [Cell],
  end: Cursor,
) -> Bool {
  require start.is_in(earlier.layout(image)), count >= 0

  (before, after) = (earlier.layout(image), @layout(image))
  position = start.position(before)
  position + count <= in_order(before).size
    and in_order(after) == replaced(in_order(before), position, position + count, fresh)
    and end.is_at(after, position + fresh.size)
    and if keeps_heads(in_order(before)[position..position + count], fresh) {
      keeps_starts(before, after)
    }
}

// Does the part of `overwrite` that's in the cursor's page.
fn Array.splice(edit self, edit cursor: Cursor, count: Size, fresh: [Cell]) {
  require fresh.size <= count <= cursor.cells.size - cursor.at
  require cursor.page < @page_count(), cursor.cells.size <= page_capacity
  claim @height == old @height
  claim every image: Image {
    if (old self).tracks_short_pages(image) { @tracks_short_pages(image) }
  }

  claim every image: Image {
    if (old cursor).is_in((old self).layout(image)) {
      @is_overwritten(old self, image, old cursor, count, fresh, cursor)
    }
  }

  page = cursor.cells[..cursor.at] + fresh + cursor.cells[cursor.at + count..]
  @changed[cursor.page] = page
  cursor = Cursor { page: cursor.page, cells: page, at: cursor.at + fresh.size }
  prove every image: Image {
    if (old cursor).is_in((old self).layout(image)) {
      @is_overwritten(old self, image, old cursor, count, fresh, cursor)
    }
  } by {
    (before, after) = ((old self).layout(image), @layout(image))
    layouts.splicing_replaces(before, after, cursor.page, (old cursor).at, count, fresh)
    permalinks.splicing_keeps_starts(before, after, cursor.page, (old cursor).at, count, fresh)
  }
}

// Only a page that has changed can have fallen short.
pub spec fn Array.tracks_short_pages(self, image: Image) -> Bool {
  @height == 0
    or every number, page in @layout(image) { page.size >= min_fill or @has_changed(number) }
}

pub fn Array.is_short(self, number: Size) -> Bool {
  @height > 0 and @changed.get(number) is some(page) and page.size < min_fill
}

pub fn Array.short_pages(self) -> List<Size> {
  claim every number: Size { result.has(number) == @is_short(number) }

  @changed.keys().filter(number => @is_short(number)).sorted()
}

// Spreads out the smallest window around a short page that has enough cells. If not even the whole
// array has, it's halved until it does.
pub fn Array.refill(edit self, edit pager: Pager, short: Size, newest: Id) -> Rewritten {
  claim if succeeds {
    every number: Size {
      if @is_short(number) { (old self).is_short(number) and number != short }
    }
  }

  // The whole array reads as it did, and unless it's halved, only the window changes.
  claim every image: Image {
    (before, after) = ((old self).layout(image), @layout(image))
    if succeeds and holds(image) {
      in_order(after) == in_order(before)
        and if @height == old @height {
          is_respread(before, after, result.first_page, result.end())
        } else {
          result.first_page == 0 and result.end() == after.size
        }
    }
  }

  // That window meets its limits, and no smaller one around the page does.
  claim every image: Image {
    if succeeds and holds(image) and @height == old @height {
      any level: Height {
        level <= @height
          and result.page_count == windows.page_count(level)
          and result.first_page == short - short % result.page_count
          and (old self).has_enough(image, short, level)
          and (old self).window_size(image, short, level) <= windows.upper_limit(level, @height)
          and every smaller in 0..level { not (old self).has_enough(image, short, smaller) }
      }
    }
  }

  // It's only halved if no window has enough, and then just as often as it takes to meet its
  // limits.
  claim every image: Image {
    count = in_order((old self).layout(image)).size
    if succeeds and holds(image) and @height != old @height {
      @height < old @height
        and windows.lower_limit(@height, @height) <= count <= windows.upper_limit(@height, @height)
        and count < windows.lower_limit(@height + 1, @height + 1)
        and every level in 0..=old @height { not (old self).has_enough(image, short, level) }
    }
  }

  claim every image: Image {
    if succeeds and (old self).tracks_short_pages(image) { @tracks_short_pages(image) }
  }

  var window = @window_with_enough(edit pager, short)
  spec widened = window
  while not window.meets_lower_limit() {
    invariant window.cells == widened.cells and window.meets_upper_limit()
    invariant identical(window, widened)
      or (not widened.meets_lower_limit()
        and window.level == window.height < @height
        and window.cells.size < windows.lower_limit(window.height + 1, window.height + 1))

    window.halve_array()
  }

  check_ids(window.cells, newest)
  spread = spreading.spread_evenly(window)
  rewritten = Rewritten { first_page: window.first_page(), page_count: spread.size }
  if window.height < @height { self = Array.of_height(window.height) }  // Every page is replaced.
  spec dealt = spread
  @replace_pages(window.height, rewritten.first_page, spread)
  prove every image: Image {
    @layout(image)[rewritten.first_page..rewritten.end()] == dealt
  }

  prove every image: Image {
    (before, after) = ((old self).layout(image), @layout(image))
    if holds(image) and @height == old @height {
      is_respread(before, after, rewritten.first_page, rewritten.end())
        and in_order(after) == in_order(before)
    }
  } by {
    layouts.spreading_keeps_order(
      (old self).layout(image),
      @layout(image),
      rewritten.first_page,
      rewritten.end(),
    )
  }

  rewritten
}

// The number of cells in the window of this level around the page.
spec fn Array.window_size(self, image: Image, page: Size, level: Height) -> Int {
  count = windows.page_count(level)
  first = page - page % count
  cells_between(@layout(image), first, first + count).size
}

spec fn Array.has_enough(self, image: Image, page: Size, level: Height) -> Bool {
  level <= @height and @window_size(image, page, level) >= windows.lower_limit(level, @height)
}

// The smallest window around the page that has enough cells, or else the whole array.
fn Array.window_with_enough(self, edit pager: Pager, short: Size) -> Window {
  claim if succeeds { result.spot_page == short and result.height == @height }
  claim if succeeds {
    result.meets_upper_limit() and (result.meets_lower_limit() or result.level == @height)
  }

  claim every image: Image {
    if succeeds and holds(image) {
      first = result.first_page()
      result.cells == cells_between(@layout(image), first, first + windows.page_count(result.level))
        and every level in 0..result.level { not @has_enough(image, short, level) }
    }
  }

  var window = Window(@height, short, @page(edit pager, short), 0, [])
  while not window.meets_lower_limit() and window.neighbor() is some(first) {
    invariant window.spot_page == short and window.height == @height and window.meets_upper_limit()
    invariant every image: Image {
      own = window.first_page()
      if holds(image) {
        window.cells == cells_between(@layout(image), own, own + windows.page_count(window.level))
      }
    }

    invariant every image: Image {
      if holds(image) {
        every level in 0..window.level { not @has_enough(image, short, level) }
      }
    }

    count = windows.page_count(window.level)
    spec own = window.first_page()
    prove every image: Image {
      joins_neighbor(@layout(image), @layout(image), own, first, count)
    } by {
      start = min(own, first)
      layouts.splits(@layout(image), start, start + count, start + 2 * count)
    }

    window.widen(@read_pages(edit pager, first, first + count))
  }

  window
}

fn Array.read_pages(self, edit pager: Pager, first: Size, end: Size) -> List<Cell> {
  require first <= end <= @page_count()
  claim if succeeds { result.size <= page_capacity * (end - first) }
  claim every image: Image {
    if succeeds and holds(image) { result == in_order(@layout(image)[first..end]) }
  }

  var found = List<Cell>()
  for number in first..end { found.append(@page(edit pager, number)) }

  found
}

fn Array.replace_pages(
  edit self,
  height: Height,
  first: Size,
  take replacements: List<List<Cell>>,
) {
  proved require height >= @height, first + replacements.size <= windows.page_count(height)
  proved require every page in replacements { page.size <= page_capacity }
  claim @height == height
  claim every number: Size {
    @changed.get(number) == (replacements.get(number - first) else (old @changed).get(number))
  }

  @height = height
  for offset, page in take replacements {
    invariant every number: Size {
      @changed.get(number)
        == ((old replacements)[..offset].get(number - first) else (old @changed).get(number))
    }

    @changed[first + offset] = page
  }
}

// A place between two cells, with the page that it's in. A change makes it out of date.
pub type Cursor { pub readonly page: Size, cells: List<Cell>, pub readonly at: Size }
  where at <= cells.size

pub spec fn Cursor.is_in(self, layout: [List<Cell>]) -> Bool {
  @page < layout.size and @cells == layout[@page]
}

// The number of cells before it in the whole array.
pub spec fn Cursor.position(self, layout: [List<Cell>]) -> Int {
  require @is_in(layout)
  claim 0 <= result <= in_order(layout).size by { layouts.splits_around(layout, @page) }
  claim if @at < @cells.size { in_order(layout).get(result) == @cells[@at] } by {
    layouts.splits_around(layout, @page)
  }

  start_of(layout, @page) + @at
}

pub spec fn Cursor.is_at(self, layout: [List<Cell>], position: Int) -> Bool {
  @is_in(layout) and @position(layout) == position
}

pub fn Array.start(self, edit pager: Pager) -> Cursor {
  claim every image: Image {
    if succeeds and holds(image) { result.is_at(@layout(image), 0) }
  }

  Cursor { page: 0, cells: @page(edit pager, 0), at: 0 }
}

// Returns the place before a comment, given the page that its link names.
pub fn Array.find(self, edit pager: Pager, page: Size, id: Id) -> Cursor {
  claim every image: Image {
    if holds(image) and Pager.read never failed and page_has(@layout(image), page, id) { succeeds }
  }

  claim every image: Image {
    layout = @layout(image)
    if succeeds and holds(image) {
      result.is_in(layout)
        and head_at(in_order(layout), result.position(layout)) is some(head)
        and head.id == id
    }
  }

  page_cells = @page(edit pager, page)
  at = page_cells.find_where(cell => cell.head()?.id == u32(id))
    else fail page_id(page).damaged("doesn't have comment #{id}, whose link leads there")
  Cursor { page, cells: page_cells, at }
}

// Returns the next cell, after crossing any gap before it, or none at the end of the array.
fn Cursor.peek(edit self, array: Array, edit pager: Pager) -> Cell? {
  claim if succeeds and result is not none { @at < @cells.size }
  claim every image: Image {
    layout = array.layout(image)
    if succeeds and holds(image) and (old self).is_in(layout) {
      @is_at(layout, (old self).position(layout))
        and result == in_order(layout).get(@position(layout))
    }
  }

  while @at == @cells.size {
    invariant every image: Image {
      layout = array.layout(image)
      if holds(image) and (old self).is_in(layout) { @is_at(layout, (old self).position(layout)) }
    }

    prove every image: Image {
      layout = array.layout(image)
      if @is_in(layout) { @position(layout) == start_of(layout, @page + 1) }
    } by {
      layouts.splits_around(array.layout(image), @page)
    }

    next = @page + 1
    if next == array.page_count() { return none }
    self = Cursor { page: next, cells: array.page(edit pager, next), at: 0 }
  }

  @cells[@at]
}

// Says which comment comes next, without reading the rest of it.
pub fn Cursor.peek_head(edit self, array: Array, edit pager: Pager) -> Head? {
  claim every image: Image {
    layout = array.layout(image)
    if succeeds and holds(image) and (old self).is_in(layout) {
      position = (old self).position(layout)
      @is_at(layout, position)
        and result == head_at(in_order(layout), position)
        and (result is none) == (position == in_order(layout).size)
    }
  }

  cell = try @peek(array, edit pager)
  cell.head() else fail page_id(@page).damaged("has a cell that's in no comment")
}

// Whether the comment that `peek_head` found has been removed.
pub fn Cursor.is_at_removed(self) -> Bool { @cells[@at].is_removed_comment() }

// Reads the next comment, and stops just after it, in the page that has its last cell.
pub fn Cursor.read_comment(edit self, array: Array, edit pager: Pager) -> Comment {
  claim every image: Image {
    layout = array.layout(image)
    if succeeds and holds(image) and (old self).is_in(layout) {
      @is_in(layout)
        and is_comment_at(in_order(layout), (old self).position(layout), @position(layout), result)
    }
  }

  @read_stored(array, edit pager).comment
}

// A comment, and how many cells it takes.
pub data Stored { comment: Comment, cell_count: Size }

pub fn Cursor.read_stored(edit self, array: Array, edit pager: Pager) -> Stored {
  claim every image: Image {
    layout = array.layout(image)
    if succeeds and holds(image) and (old self).is_in(layout) {
      start = (old self).position(layout)
      @is_at(layout, start + result.cell_count)
        and is_comment_at(in_order(layout), start, start + result.cell_count, result.comment)
    }
  }

  var parts = List<Cell>()
  while @peek(array, edit pager) is some(cell) {
    invariant every image: Image {
      layout = array.layout(image)
      if holds(image) and (old self).is_in(layout) {
        start = (old self).position(layout)
        @is_at(layout, start + parts.size) and parts == in_order(layout)[start..start + parts.size]
      }
    }

    parts.push(cell)
    @at += 1
    if cell.is_last() { break }
  }

  comment = cells.join(parts) else fail page_id(@page).damaged("has a comment that can't be read")
  Stored { comment, cell_count: parts.size }
}
