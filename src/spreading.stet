// Deals a window's cells out to its pages, leaving more of the gaps near busy threads.
import ./cells { Cell, Id }
import ./windows { Height, Window, capacity, upper_limit, min_fill, page_capacity, page_count }

// Returns the new cells of each of the window's pages. `newest` is the comment being posted.
pub fn spread(window: Window, newest: Id) -> List<List<Cell>> {
  proved require window.meets_upper_limit(), window.level == 0 or window.meets_lower_limit()
  claim result.flat_map(page => page) == window.cells
  claim result.size == page_count(window.level)
  claim every page in result { page.size <= page_capacity }
  claim if window.level > 0 {
    every page in result { page.size >= min_fill }
  }

  if window.level == 0 { return [window.cells] }
  deal(window.cells, running_heat(window.cells, newest), window.level, window.height)
}

// This is for a window with a page that fell short. Leaving the gaps near busy threads would put
// those pages back on the brink, and each removal there would spread the same window again.
pub fn spread_evenly(window: Window) -> List<List<Cell>> {
  proved require window.meets_limits()
  claim result.flat_map(page => page) == window.cells
  claim result.size == page_count(window.level)
  claim every page in result { page.size <= page_capacity }
  claim if window.height > 0 {
    every page in result { page.size >= min_fill }
  }

  if window.level == 0 { return [window.cells] }
  same_heat = List.filled_by(window.cells.size + 1, count => Int(count))
  deal(window.cells, same_heat, window.level, window.height)
}

// Heat is a guess at how likely a reply is to land after a cell. Every cell has 1, and the end of a
// comment has more if it's recent, since replies land near other recent replies. Ids give that
// away, so nothing has to be stored. The numbers were chosen by simulating several kinds of
// traffic.
fn recency_heat(age: u32) -> Int { 65_536 / (Int(age) + 16) }

// Item n is the heat of the first n cells.
fn running_heat(cells: [Cell], newest: Id) -> List<Int> {
  claim result.size == cells.size + 1

  var totals: List<Int> = [0], total = 0, comment_heat = 0
  for cell in cells {
    if cell.head() is some(head) { comment_heat = recency_heat(newest - head.id) }
    total += if cell.is_last() { 1 + comment_heat } else { 1 }
    totals.push(total)
  }

  totals
}

// Divides the cells between the two halves of a window, and then does the same in each half.
fn deal(cells: [Cell], heat: [Int], level: Height, height: Height) -> List<List<Cell>> {
  require heat.size == cells.size + 1, level <= height
  proved require min_fill * page_count(level) <= cells.size <= capacity(level)
  claim result.flat_map(page => page) == cells
  claim result.size == page_count(level)
  claim every page in result { min_fill <= page.size <= page_capacity }

  if level == 0 { return [copy cells] }
  most = most_for_a_half(cells.size, level, height)
  cut = balanced_cut(heat, capacity(level - 1), cells.size - most, most)
  deal(cells[..cut], heat[..cut + 1], level - 1, height)
    + deal(cells[cut..], heat[cut..], level - 1, height)
}

// A quiet half may be packed as tightly as the whole window's limit, which is below its own, so it
// still has room if the guess is wrong. And it has to leave enough for the other half's pages.
fn most_for_a_half(count: Size, level: Height, height: Height) -> Int {
  require 1 <= level <= height

  packed = max(upper_limit(level, height) / 2, count.ceil_div(2))
  min(packed, count - min_fill * page_count(level - 1))
}

// Searches from `low` to `high` for the cut that gives both halves as many gaps for their heat.
fn balanced_cut(heat: [Int], half_capacity: Size, low: Size, high: Size) -> Size {
  require low <= high < heat.size
  claim low <= result <= high

  count = heat.size - 1
  var from = low, to = high
  while from < to {
    cut = from + (to - from) / 2
    (first_gaps, second_gaps) = (half_capacity - cut, half_capacity - (count - cut))
    (first_heat, second_heat) = (heat[cut] - heat[0], heat[count] - heat[cut])
    if i128(first_gaps) * second_heat > i128(second_gaps) * first_heat {
      from = cut + 1
    } else {
      to = cut
    }
  }

  from
}
