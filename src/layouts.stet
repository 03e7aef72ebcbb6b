// Terms for claims about the array as a whole. A layout is the list of all its pages' cells.
import ./cells { Cell, Comment, Head, is_one_comment, join }
import ./windows { min_fill, page_capacity }

// The most items that a List can have. A claim's lists have no limit, so it has to say that one is
// within this before it passes that to ordinary code, such as `join`.
pub const max_list_size = 1 << 48

// For a claim about every layout, even one that's too large for a List.
pub spec data AnyLayout { pages: List<List<Cell>> }

// The cells in reading order, without the gaps.
pub spec fn in_order(layout: [List<Cell>]) -> [Cell] { layout.flat_map(page => page) }

pub spec fn inserted(cells: [Cell], position: Int, added: [Cell]) -> [Cell] {
  require 0 <= position <= cells.size

  cells[..position] + added + cells[position..]
}

pub spec fn replaced(cells: [Cell], start: Int, end: Int, fresh: [Cell]) -> [Cell] {
  require 0 <= start <= end <= cells.size

  cells[..start] + fresh + cells[end..]
}

// The comment that starts at this position, if one does.
pub spec fn head_at(cells: [Cell], position: Int) -> Head? { (try cells.get(position)).head() }

// The cells from `start` to `end` are this comment.
pub spec fn is_comment_at(cells: [Cell], start: Int, end: Int, comment: Comment) -> Bool {
  0 <= start < end <= cells.size
    and end - start <= max_list_size
    and is_one_comment(cells[start..end])
    and join(cells[start..end]) == comment
}

// Where a page's cells start in the reading order.
pub spec fn start_of(layout: [List<Cell>], page: Int) -> Int {
  require 0 <= page <= layout.size
  claim 0 <= result <= in_order(layout).size by { splits(layout, 0, page, layout.size) }

  in_order(layout[..page]).size
}

pub proof fn splits(layout: [List<Cell>], from: Int, middle: Int, to: Int) {
  require 0 <= from <= middle <= to <= layout.size
  claim in_order(layout[from..to]) == in_order(layout[from..middle]) + in_order(layout[middle..to])
}

pub proof fn splits_around(layout: [List<Cell>], page: Int) {
  require 0 <= page < layout.size
  claim in_order(layout) == in_order(layout[..page]) + layout[page] + in_order(layout[page + 1..])
  claim start_of(layout, page + 1) == start_of(layout, page) + layout[page].size
}

pub proof fn is_within_capacity(layout: [List<Cell>]) {
  require every page in layout { page.size <= page_capacity }
  claim in_order(layout).size <= page_capacity * layout.size
}

// The layout if the added cells all went in one page, however full that made it.
pub spec fn crowded(layout: [List<Cell>], page: Int, at: Int, added: [Cell]) -> [List<Cell>] {
  require 0 <= page < layout.size, 0 <= at <= layout[page].size

  layout.with_item_at(page, inserted(layout[page], at, added))
}

pub proof fn crowding_inserts(layout: [List<Cell>], page: Int, at: Int, added: [Cell]) {
  require 0 <= page < layout.size, 0 <= at <= layout[page].size
  claim start_of(layout, page) + at <= in_order(layout).size
    and in_order(crowded(layout, page, at, added))
      == inserted(in_order(layout), start_of(layout, page) + at, added)

  after = crowded(layout, page, at, added)
  splits_around(after, page)
}

// In one page, the fresh cells have replaced the `count` that were at `at`.
pub spec fn is_spliced(
  before: [List<Cell>],
  after: [List<Cell>],
  page: Int,
  at: Int,
  count: Int,
  fresh: [Cell],
) -> Bool {
  0 <= page < before.size
    and 0 <= at <= at + count <= before[page].size
    and after == before.with_item_at(page, replaced(before[page], at, at + count, fresh))
}

pub proof fn splicing_replaces(
  before: [List<Cell>],
  after: [List<Cell>],
  page: Int,
  at: Int,
  count: Int,
  fresh: [Cell],
) {
  require is_spliced(before, after, page, at, count, fresh)

  spec position = start_of(before, page) + at
  claim start_of(after, page) == start_of(before, page)
  claim position + count <= in_order(before).size
    and in_order(before)[position..position + count] == before[page][at..at + count]
    and in_order(after) == replaced(in_order(before), position, position + count, fresh)

  splits_around(before, page)
  splits_around(after, page)
}

// The cells of a run of pages. Any pages beyond the end are empty.
pub spec fn cells_between(layout: [List<Cell>], first: Int, end: Int) -> [Cell] {
  if 0 <= first <= min(end, layout.size) {
    in_order(layout[first..min(end, layout.size)])
  } else {
    []
  }
}

// Once there's more than one page, none is nearly empty.
pub spec fn is_filled(layout: [List<Cell>]) -> Bool {
  layout.size == 1 or every page in layout { page.size >= min_fill }
}

// Two neighboring runs of `count` pages have the cells of one, and then those of the other. Only
// the run at `own` differs from the layout.
pub spec fn joins_neighbor(
  layout: [List<Cell>],
  wanted: [List<Cell>],
  own: Int,
  neighbor: Int,
  count: Int,
) -> Bool {
  require 0 <= neighbor <= neighbor + count <= layout.size

  (ours, theirs) =
    (cells_between(wanted, own, own + count), in_order(layout[neighbor..neighbor + count]))
  first = min(own, neighbor)
  cells_between(wanted, first, first + 2 * count)
    == if neighbor < own { theirs + ours } else { ours + theirs }
}

pub proof fn widening_joins(
  layout: [List<Cell>],
  page: Int,
  at: Int,
  added: [Cell],
  own: Int,
  neighbor: Int,
  count: Int,
) {
  require 0 <= own <= page < own + count <= layout.size, 0 <= at <= layout[page].size
  require 0 <= neighbor <= layout.size - count, neighbor == own - count or neighbor == own + count
  claim joins_neighbor(layout, crowded(layout, page, at, added), own, neighbor, count)

  wanted = crowded(layout, page, at, added)
  first = min(own, neighbor)
  splits(wanted, first, first + count, first + 2 * count)
}

// No page is dropped, and only those in this run are changed or added.
spec fn differs_only_in(before: [List<Cell>], after: [List<Cell>], first: Int, end: Int) -> Bool {
  0 <= first < min(end, before.size)
    and after.size == max(before.size, end)
    and every number, page in before { first <= number < end or after[number] == page }
}

// This run of pages has the cells that it had, in the same order, and no other page is changed.
pub spec fn is_respread(before: [List<Cell>], after: [List<Cell>], first: Int, end: Int) -> Bool {
  differs_only_in(before, after, first, end)
    and in_order(after[first..end]) == cells_between(before, first, end)
}

pub proof fn spreading_keeps_order(
  before: [List<Cell>],
  after: [List<Cell>],
  first: Int,
  end: Int,
) {
  require is_respread(before, after, first, end)
  claim in_order(after) == in_order(before)

  old_end = min(end, before.size)
  splits(before, 0, first, old_end)
  splits(before, 0, old_end, before.size)
  splits(after, 0, first, end)
  splits(after, 0, end, after.size)
}
