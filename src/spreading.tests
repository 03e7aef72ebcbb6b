import ./cells { Body, Comment }

// The whole of an array that's just large enough for the cells.
fn window_of(cells: [Cell]) -> Window {
  var window = Window(0, 0, [], 0, cells)
  while not window.meets_upper_limit() { window.double_array() }
  window
}

fn page_sizes(count: Int) -> List<Int> {
  spread(window_of(List.filled(count, Cell { bytes: [0; 64] })), 1).map(page => page.size)
}

// With no recent comments, the spread is even.
test page_sizes {
  5   => [5]
  63  => [63]
  64  => [32, 32]
  95  => [24, 24, 24, 23]
  189 => [48, 47, 47, 47]
}

fn one_cell(id: Id) -> Cell {
  cells.cut(Comment { id, depth: 0, body: Body { parent: none, author: "", text: "" } })[0]
}

test "the page with a busy thread gets more gaps than the pages far from it" {
  // There are 2,000 old comments, and ten new ones together.
  busy_at = each(0, 333, 1000, 1700, 2000)
  old_cells = List.filled_by(2000, at => one_cell(Id(1 + at)))
  new_cells = List.filled_by(10, at => one_cell(Id(100_001 + at)))
  pages = spread(window_of(old_cells[..busy_at] + new_cells + old_cells[busy_at..]), 100_010)

  busy_page = pages.find_where(page => page.has(one_cell(100_005))) else panic("it's somewhere")
  expect pages.size == 64 and pages[busy_page].size == min_fill
  farthest = if busy_page < 32 { pages[48..] } else { pages[..16] }
  expect farthest.all(page => page.size > 2010 / 64)
}

test "an even spread takes no notice of what's busy" {
  cells = List.filled_by(2010, at => one_cell(Id(if at < 10 { 100_001 + at } else { at })))
  pages = spread_evenly(window_of(cells))
  expect pages.flat_map(page => page) == cells and pages.all(page => page.size is 31 | 32)
}
