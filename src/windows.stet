// Windows of the array, and their density limits. The array has 2^height pages, and a window at
// some level is an aligned run of 2^level of them.
import ./cells { Cell }

pub const page_capacity = 63  // cells

// Once there's more than one page, each has at least this many cells. That bounds the pages that a
// reader has to load.
pub const min_fill = 16

claim 4 * min_fill >= page_capacity

// A link holds its page's number in 32 bits.
pub const max_height = 32

pub type Height = Int where 0 <= it <= max_height

pub data ArrayIsFull {}

// The most cells that a window may hold and still be chosen. One page may be full, the whole array
// may be three quarters full, and the limit falls evenly in between. So spreading out a window
// leaves every smaller window inside it some room.
pub fn upper_limit(level: Height, height: Height) -> Size {
  require level <= height
  claim 3 * capacity(level) / 4 <= result <= capacity(level)
  claim if level == 0 { result == page_capacity }
  claim if level == height and height > 0 { result == 3 * capacity(level) / 4 }

  if height == 0 { return page_capacity }
  capacity(level) * (4 * height - level) / (4 * height)
}

// Each page's share of a third of the array. That's less than half of the upper limit, so an array
// that has just doubled isn't too empty, and one that has just halved isn't too full.
const min_average_fill = page_capacity / 3

// The fewest cells that a window may hold and still be chosen. One page needs `min_fill`, the whole
// array needs a third of its cells, and the limit rises evenly in between. So spreading out a
// window leaves every smaller window inside it some cells to spare.
pub fn lower_limit(level: Height, height: Height) -> Size {
  require level <= height
  claim result <= capacity(level) / 3
  claim if height > 0 { result >= min_fill * page_count(level) } else { result == 0 }
  claim if level == 0 and height > 0 { result == min_fill }
  claim if level == height and height > 0 { result == capacity(level) / 3 }

  if height == 0 { return 0 }
  (page_count(level) * (min_fill * height + (min_average_fill - min_fill) * level)).ceil_div(height)
}

pub fn page_count(level: Height) -> Size { 1 << level }

pub fn capacity(level: Height) -> Size { page_capacity * page_count(level) }

// The cells of a window in reading order, with any that are being inserted. It starts as one page,
// and can only be widened while it's outside its limits. So the first window that meets its limits
// is also the smallest.
pub type Window {
  pub readonly height: Height,
  pub readonly level: Height,
  pub readonly spot_page: Size,
  pub readonly cells: List<Cell>,
}
  claim @level <= @height and @spot_page < page_count(@height)

// Starts from the page numbered `spot_page`, and puts `added` after the first `at` of its cells.
pub fn Window.new(
  height: Height,
  spot_page: Size,
  page: [Cell],
  at: Size,
  added: [Cell],
) -> Window {
  require at <= page.size, spot_page < page_count(height)
  claim result.cells == page[..at] + added + page[at..]
  claim result.level == 0 and result.height == height and result.spot_page == spot_page

  var cells = copy page[..at]
  cells.extend(added)
  cells.extend(page[at..])
  Window { height, level: 0, spot_page, cells }
}

pub fn Window.first_page(self) -> Size {
  claim result <= @spot_page < result + page_count(@level)
  claim result + page_count(@level) <= page_count(@height)

  @spot_page - @spot_page % page_count(@level)
}

pub fn Window.meets_upper_limit(self) -> Bool {
  // In fractions, the window is no fuller than 1 - level / (4 * height).
  claim result
    == if @level == 0 {
      @cells.size <= 63
    } else {
      @cells.size * 4 * @height <= 63 * (1 << @level) * (4 * @height - @level)
    }

  @cells.size <= upper_limit(@level, @height)
}

pub fn Window.meets_lower_limit(self) -> Bool {
  // In fractions, its pages have an average of at least 16 + 5 * level / height cells.
  claim result == (@cells.size * @height >= (1 << @level) * (16 * @height + 5 * @level))

  @cells.size >= lower_limit(@level, @height)
}

pub spec fn Window.meets_limits(self) -> Bool { @meets_lower_limit() and @meets_upper_limit() }

fn Window.is_second_half(self) -> Bool { @spot_page / page_count(@level) % 2 == 1 }

// The first page of the other half of the next wider window, or none if this is the whole array.
pub fn Window.neighbor(self) -> Int? {
  claim (result is none) == (@level == @height)
  claim if result is some(first) {
    (first == @first_page() - page_count(@level) or first == @first_page() + page_count(@level))
      and 0 <= first <= page_count(@height) - page_count(@level)
  }

  if @level == @height { return none }
  pages = page_count(@level)
  if @is_second_half() { @first_page() - pages } else { @first_page() + pages }
}

// Takes in the cells of the neighbor's pages.
pub fn Window.widen(edit self, take neighbor_cells: List<Cell>) {
  proved require not @meets_limits()
  require @level < @height
  claim @level == old @level + 1 and @height == old @height and @spot_page == old @spot_page
  claim if (old self).neighbor() is some(neighbor) {
    if neighbor < (old self).first_page() {
      @cells == old neighbor_cells + old @cells and @first_page() == neighbor
    } else {
      @cells == old @cells + old neighbor_cells and @first_page() == (old self).first_page()
    }
  }

  // One step never takes a window from beyond one limit to beyond the other.
  claim if not (old self).meets_upper_limit() { @meets_lower_limit() }
  claim if not (old self).meets_lower_limit()
      and (old neighbor_cells).size <= capacity(old @level) {
    @meets_upper_limit()
  }

  if @is_second_half() { swap(edit @cells, edit neighbor_cells) }
  @cells.append(neighbor_cells)
  @level += 1
}

// Adds as many empty pages to the end of the array as it has already, and takes them in.
pub fn Window.double_array(edit self) {
  proved require not @meets_upper_limit()
  require @level == @height
  claim @cells == old @cells and @spot_page == old @spot_page
  claim fails == (old @height == max_height)
  claim if succeeds {
    @height == old @height + 1 and @level == @height and @meets_lower_limit()
  }

  if @height == max_height { fail ArrayIsFull {} }
  @height += 1
  @level += 1
}

// Gives up the second half of the array's pages, and keeps all of the cells.
pub fn Window.halve_array(edit self) {
  proved require not @meets_lower_limit()
  require @level == @height
  claim @cells == old @cells and @meets_upper_limit()
  claim @height == old @height - 1 and @level == @height

  @height -= 1
  @level -= 1
  @spot_page = 0
}
