// Reading the array in order, across the gaps between its pages.
part of array

// A place between two cells, with the page that it's in. A change makes it out of date.
pub type Cursor { pub readonly page: Size, cells: List<Cell>, pub readonly at: Size }
  where at <= cells.size

pub spec fn Cursor.is_in(self, layout: [List<Cell>]) -> Bool {
  @page < layout.size and @cells == layout[@page]
}

// The number of cells before it in the whole array.
pub spec fn Cursor.position(self, layout: [List<Cell>]) -> Int {
  require @is_in(layout)
  claim 0 <= result <= in_order(layout).size by { layouts.splits_around(layout, @page) }
  claim if @at < @cells.size { in_order(layout).get(result) == @cells[@at] } by {
    layouts.splits_around(layout, @page)
  }

  start_of(layout, @page) + @at
}

pub spec fn Cursor.is_at(self, layout: [List<Cell>], position: Int) -> Bool {
  @is_in(layout) and @position(layout) == position
}

pub fn Array.start(self, edit pager: Pager) -> Cursor {
  claim every image: Image {
    if succeeds and holds(image) { result.is_at(@layout(image), 0) }
  }

  Cursor { page: 0, cells: @page(edit pager, 0), at: 0 }
}

// Returns the place before a comment, given the page that its link names.
pub fn Array.find(self, edit pager: Pager, page: Size, id: Id) -> Cursor {
  claim every image: Image {
    if holds(image) and Pager.read never failed and page_has(@layout(image), page, id) { succeeds }
  }

  claim every image: Image {
    layout = @layout(image)
    if succeeds and holds(image) {
      result.is_in(layout)
        and head_at(in_order(layout), result.position(layout)) is some(head)
        and head.id == id
    }
  }

  page_cells = @page(edit pager, page)
  at = page_cells.find_where(cell => cell.head()?.id == u32(id))
    else fail page_id(page).damaged("doesn't have comment #{id}, whose link leads there")
  Cursor { page, cells: page_cells, at }
}

// Returns the next cell, after crossing any gap before it, or none at the end of the array.
fn Cursor.peek(edit self, array: Array, edit pager: Pager) -> Cell? {
  claim if succeeds and result is not none { @at < @cells.size }
  claim every image: Image {
    layout = array.layout(image)
    if succeeds and holds(image) and (old self).is_in(layout) {
      @is_at(layout, (old self).position(layout))
        and result == in_order(layout).get(@position(layout))
    }
  }

  while @at == @cells.size {
    invariant every image: Image {
      layout = array.layout(image)
      if holds(image) and (old self).is_in(layout) { @is_at(layout, (old self).position(layout)) }
    }

    prove every image: Image {
      layout = array.layout(image)
      if @is_in(layout) { @position(layout) == start_of(layout, @page + 1) }
    } by {
      layouts.splits_around(array.layout(image), @page)
    }

    next = @page + 1
    if next == array.page_count() { return none }
    self = Cursor { page: next, cells: array.page(edit pager, next), at: 0 }
  }

  @cells[@at]
}

// Says which comment comes next, without reading the rest of it.
pub fn Cursor.peek_head(edit self, array: Array, edit pager: Pager) -> Head? {
  claim every image: Image {
    layout = array.layout(image)
    if succeeds and holds(image) and (old self).is_in(layout) {
      position = (old self).position(layout)
      @is_at(layout, position)
        and result == head_at(in_order(layout), position)
        and (result is none) == (position == in_order(layout).size)
    }
  }

  cell = try @peek(array, edit pager)
  cell.head() else fail page_id(@page).damaged("has a cell that's in no comment")
}

// Whether the comment that `peek_head` found has been removed.
pub fn Cursor.is_at_removed(self) -> Bool { @cells[@at].is_removed_comment() }

// Reads the next comment, and stops just after it, in the page that has its last cell.
pub fn Cursor.read_comment(edit self, array: Array, edit pager: Pager) -> Comment {
  claim every image: Image {
    layout = array.layout(image)
    if succeeds and holds(image) and (old self).is_in(layout) {
      @is_in(layout)
        and is_comment_at(in_order(layout), (old self).position(layout), @position(layout), result)
    }
  }

  @read_stored(array, edit pager).comment
}

// A comment, and how many cells it takes.
pub data Stored { comment: Comment, cell_count: Size }

pub fn Cursor.read_stored(edit self, array: Array, edit pager: Pager) -> Stored {
  claim every image: Image {
    layout = array.layout(image)
    if succeeds and holds(image) and (old self).is_in(layout) {
      start = (old self).position(layout)
      @is_at(layout, start + result.cell_count)
        and is_comment_at(in_order(layout), start, start + result.cell_count, result.comment)
    }
  }

  var parts = List<Cell>()
  while @peek(array, edit pager) is some(cell) {
    invariant every image: Image {
      layout = array.layout(image)
      if holds(image) and (old self).is_in(layout) {
        start = (old self).position(layout)
        @is_at(layout, start + parts.size) and parts == in_order(layout)[start..start + parts.size]
      }
    }

    parts.push(cell)
    @at += 1
    if cell.is_last() { break }
  }

  comment = cells.join(parts) else fail page_id(@page).damaged("has a comment that can't be read")
  Stored { comment, cell_count: parts.size }
}
