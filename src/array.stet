// The packed memory array: every comment's cells in reading order, in pages that each have a gap at
// the end. Changed pages stay in memory until the store commits them.
part array/cursors, array/encoding, array/inserting, array/overwriting, array/refilling

import ./cells { Cell, Comment, Head, Id, cell_size }
import ./layouts {
  cells_between, crowded, head_at, in_order, inserted, is_comment_at, is_filled, is_respread,
  joins_neighbor, replaced, start_of,
}
import ./pager { Pager, holds }
import ./pages { Damaged, Image, PageId }
import ./permalinks { keeps_heads, keeps_starts, page_has }
import ./spreading
import ./windows { Height, Window, min_fill, page_capacity }

pub type Array { pub readonly height: Height, changed: Map<Size, List<Cell>> = Map() }
  claim every number, page in @changed {
    number < windows.page_count(@height) and page.size <= page_capacity
  }

pub fn Array.of_height(height: Height) -> Array { Array { height } }

// A new store's array, which is one page with nothing in it.
pub fn Array.empty() -> Array { Array { height: 0, changed: Map.of_pairs([(0, [])]) } }

pub fn Array.page_count(self) -> Size { windows.page_count(@height) }

fn page_id(number: Size) -> PageId { PageId { region: :array, number } }

spec fn Array.page_in(self, image: Image, number: Int) -> [Cell] {
  if not (0 <= number < @page_count()) { return [] }
  @changed.get(number) else decode_page(image.body(page_id(number))) else []
}

// Every page's cells, if the files hold this image.
pub spec fn Array.layout(self, image: Image) -> [List<Cell>] {
  opaque

  claim result.size == @page_count()
  claim every number, page in result { page == @page_in(image, number) }

  range_list(0, @page_count()).map(number => @page_in(image, number))
}

pub proof fn fits_its_pages(array: Array, image: Image) {
  claim in_order(array.layout(image)).size <= page_capacity * array.page_count()

  layouts.is_within_capacity(array.layout(image))
}

pub fn Array.page(self, edit pager: Pager, number: Size) -> List<Cell> {
  claim if succeeds { number < @page_count() and result.size <= page_capacity }
  claim every image: Image {
    if succeeds and holds(image) { result == @layout(image)[number] }
  }

  if @changed.get(number) is some(page) { return page }
  id = page_id(number)
  if number >= @page_count() { fail id.damaged("is past its end") }
  decode_page(pager.read(id)) else fail id.damaged("has too many cells")
}

pub spec fn Array.has_changed(self, number: Int) -> Bool { @changed.has(number) }

// The body is that of this changed page.
pub spec fn Array.is_saved_as(self, number: Int, body: [u8]) -> Bool {
  @changed.get(number) is some(page) and spells(body, page)
}

// Saving the changed pages is enough: the whole array then reads back as it is now.
pub proof fn array_reads_back(array: Array, before: Image, after: Image) {
  require every number in 0..array.page_count() {
    body = after.body(page_id(number))
    if array.has_changed(number) {
      array.is_saved_as(number, body)
    } else {
      body == before.body(page_id(number))
    }
  }

  claim Array.of_height(array.height).layout(after) == array.layout(before)
}

pub fn Array.changed_pages(self) -> List<PageId> {
  claim every id: PageId {
    result.has(id) == (id.region == :array and @has_changed(id.number))
  }

  @changed.keys().sorted().map(number => page_id(number))
}

// Has the next commit save the first page, whether or not its cells change.
pub fn Array.touch_first_page(edit self, edit pager: Pager) {
  claim @height == old @height
  claim if succeeds { @has_changed(0) }
  claim every image: Image {
    if holds(image) { @layout(image) == (old self).layout(image) }
  }

  @changed[0] = @page(edit pager, 0)
}

// The page reads back whatever is put after these bytes.
pub fn Array.encode_changed(self, number: Size) -> List<u8> {
  claim @is_saved_as(number, result) and @is_saved_as(number, pages.padded(result))

  encode_page(@changed.get(number) else panic("the page is one of changed_pages"))
}

// Only a page that has changed can have fallen short.
pub spec fn Array.tracks_short_pages(self, image: Image) -> Bool {
  @height == 0
    or every number, page in @layout(image) { page.size >= min_fill or @has_changed(number) }
}

// The pages of the window that was chosen.
pub data Rewritten { first_page: Size, page_count: Size }

pub fn Rewritten.end(self) -> Int { @first_page + @page_count }

fn check_ids(found: [Cell], newest: Id) {
  if found.any(cell => cell.head() is some(head) and not (1 <= head.id <= newest)) {
    fail Damaged { what: "the array has a comment that the index doesn't know" }
  }
}

fn Array.read_pages(self, edit pager: Pager, first: Size, end: Size) -> List<Cell> {
  require first <= end <= @page_count()
  claim if succeeds { result.size <= page_capacity * (end - first) }
  claim every image: Image {
    if succeeds and holds(image) { result == in_order(@layout(image)[first..end]) }
  }

  var found = List<Cell>()
  for number in first..end { found.append(@page(edit pager, number)) }

  found
}

fn Array.replace_pages(
  edit self,
  height: Height,
  first: Size,
  take replacements: List<List<Cell>>,
) {
  proved require height >= @height, first + replacements.size <= windows.page_count(height)
  proved require every page in replacements { page.size <= page_capacity }
  claim @height == height
  claim every number: Size {
    @changed.get(number) == (replacements.get(number - first) else (old @changed).get(number))
  }

  @height = height
  for offset, page in take replacements {
    invariant every number: Size {
      @changed.get(number)
        == ((old replacements)[..offset].get(number - first) else (old @changed).get(number))
    }

    @changed[first + offset] = page
  }
}
