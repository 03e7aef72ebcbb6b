// Deals a window's cells out to its pages.
import ./cells { Cell }
import ./windows { Height, Window, capacity, min_fill, page_capacity, page_count }

// Returns the new cells of each of the window's pages.
pub fn spread(window: Window) -> List<List<Cell>> {
  proved require window.meets_limit()
  claim result.flat_map(page => page) == window.cells
  claim result.size == page_count(window.level)
  claim every page in result { page.size <= page_capacity }
  claim if window.level > 0 {
    every page in result { page.size >= min_fill }
  }

  if window.level == 0 { return [window.cells] }
  deal(window.cells, window.level)
}

// Divides the cells between the two halves of a window, and then does the same in each half.
fn deal(cells: [Cell], level: Height) -> List<List<Cell>> {
  proved require min_fill * page_count(level) <= cells.size <= capacity(level)
  claim result.flat_map(page => page) == cells
  claim result.size == page_count(level)
  claim every page in result { min_fill <= page.size <= page_capacity }

  if level == 0 { return [copy cells] }
  middle = cells.size / 2
  deal(cells[..middle], level - 1) + deal(cells[middle..], level - 1)
}
