// The packed memory array: every comment's cells in reading order, in pages that each have a gap at
// the end. Changed pages stay in memory until the store commits them.
import ./cells { Cell, Comment, Head, Id, cell_size }
import ./pager { Pager }
import ./pages { Damaged, PageId }
import ./spreading
import ./windows { Height, Window, page_capacity }

pub type Array { pub readonly height: Height, changed: Map<Size, List<Cell>> = Map() }

pub fn Array.of_height(height: Height) -> Array { Array { height } }

// A new store's array, which is one page with nothing in it.
pub fn Array.empty() -> Array { Array { height: 0, changed: Map.of_pairs([(0, [])]) } }

pub fn Array.page_count(self) -> Size { windows.page_count(@height) }

fn page_id(number: Size) -> PageId { PageId { region: :array, number } }

pub fn Array.page(self, edit pager: Pager, number: Size) -> List<Cell> {
  if @changed.get(number) is some(page) { return page }
  id = page_id(number)
  if number >= @page_count() { fail id.damaged("is past its end") }
  decode_page(pager.read(id)) else fail id.damaged("has too many cells")
}

pub fn Array.changed_pages(self) -> List<PageId> {
  @changed.keys().sorted().map(number => page_id(number))
}

pub fn Array.encode_changed(self, number: Size) -> List<u8> {
  encode_page(@changed.get(number) else panic("the page is one of changed_pages"))
}

// A page has the number of its cells, and then the cells.
pub spec fn spells(body: [u8], page: [Cell]) -> Bool {
  page.size <= page_capacity
    and body.size >= 1 + page.size * cell_size
    and body[0] == page.size
    and every at, cell in page { body[1 + at * cell_size..][..cell_size] == cell.bytes }
}

// Any page of cells reads back from its bytes.
pub proof fn page_reads_back(id: PageId, page: [Cell]) {
  require page.size <= page_capacity
  claim decode_page(pages.body_of(pages.seal(id, encode_page(page)))) == page
}

fn encode_page(page: [Cell]) -> List<u8> {
  require page.size <= page_capacity
  claim result.size == 1 + page.size * cell_size and spells(result, page)

  var contents: List<u8> = [u8(page.size)]
  for cell in page { contents.extend(cell.bytes) }
  contents
}

fn decode_page(body: [u8]) -> List<Cell>? {
  require body.size == pages.body_size
  claim never panics
  claim if result is some(page) { spells(body, page) }
  claim every page: List<Cell> {
    if spells(body, page) { result == page }
  }

  count = Int(body[0])
  if count > page_capacity { return none }
  List.filled_by(count, at => {
    var cell = Cell { bytes: [0; cell_size] }
    cell.bytes.copy_from(body[1 + at * cell_size..][..cell_size])
    cell
  })
}

// The pages of the window that an insertion chose.
pub data Rewritten { first_page: Size, page_count: Size }

// Inserts the newest comment, and spreads out the smallest window that has room for it.
pub fn Array.insert(edit self, edit pager: Pager, spot: Cursor, newest: Comment) -> Rewritten {
  var window = Window(@height, spot.page, spot.cells, spot.at, cells.cut(newest))
  while not window.meets_limit() {
    if window.neighbor() is some(first) {
      end = first + windows.page_count(window.level)
      var neighbor_cells = List<Cell>()
      for number in first..end { neighbor_cells.append(@page(edit pager, number)) }
      window.widen(neighbor_cells)
    } else {
      window.double_array()
    }
  }

  if window.cells.any(cell => cell.head() is some(head) and not (1 <= head.id <= newest.id)) {
    fail Damaged { what: "the array has a comment that the index doesn't know" }
  }

  @height = window.height
  first_page = window.first_page()
  for offset, page in take spreading.spread(window, newest.id) {
    @changed[first_page + offset] = page
  }

  Rewritten { first_page, page_count: windows.page_count(window.level) }
}

// A place between two cells, with the page that it's in. An insertion makes it out of date.
pub type Cursor { pub readonly page: Size, cells: List<Cell>, at: Size } where at <= cells.size

pub fn Array.start(self, edit pager: Pager) -> Cursor {
  Cursor { page: 0, cells: @page(edit pager, 0), at: 0 }
}

// Returns the place before a comment, given the page that its link names.
pub fn Array.find(self, edit pager: Pager, page: Size, id: Id) -> Cursor {
  page_cells = @page(edit pager, page)
  at = page_cells.find_where(cell => cell.head()?.id == u32(id))
    else fail page_id(page).damaged("doesn't have comment #{id}, whose link leads there")
  Cursor { page, cells: page_cells, at }
}

// Returns the next cell, after crossing any gap before it, or none at the end of the array.
fn Cursor.peek(edit self, array: Array, edit pager: Pager) -> Cell? {
  while @at == @cells.size {
    next = @page + 1
    if next == array.page_count() { return none }
    self = Cursor { page: next, cells: array.page(edit pager, next), at: 0 }
  }

  @cells[@at]
}

// Says which comment comes next, without reading the rest of it.
pub fn Cursor.peek_head(edit self, array: Array, edit pager: Pager) -> Head? {
  cell = try @peek(array, edit pager)
  cell.head() else fail page_id(@page).damaged("has a cell that's in no comment")
}

// Reads the next comment, and stops just after it, in the page that has its last cell.
pub fn Cursor.read_comment(edit self, array: Array, edit pager: Pager) -> Comment {
  var parts = List<Cell>()
  while @peek(array, edit pager) is some(cell) {
    parts.push(cell)
    @at += 1
    if cell.is_last() { break }
  }

  cells.join(parts) else fail page_id(@page).damaged("has a comment that can't be read")
}
