// Terms for claims about links, and why only those of a window's comments need to change.
import ./cells { Cell }
import ./index { Link, have_same_replies }
import ./layouts { AnyLayout, crowded, head_at, in_order, is_respread, is_spliced }
import ./threads { has_comment, starts_at }

pub spec fn page_has(layout: [List<Cell>], page: Int, id: Int) -> Bool {
  0 <= page < layout.size and has_comment(layout[page], id)
}

pub spec fn some_page_has(layout: [List<Cell>], first: Int, end: Int, id: Int) -> Bool {
  any page in first..end { page_has(layout, page, id) }
}

// Each link names a page where its comment starts.
pub spec fn all_lead_home(layout: [List<Cell>], links: [Link]) -> Bool {
  every at, link in links { page_has(layout, link.page, at + 1) }
}

// The only links that may be wrong are those of the comments in this run of pages.
pub spec fn lead_home_outside(layout: [List<Cell>], links: [Link], first: Int, end: Int) -> Bool {
  every at, link in links {
    page_has(layout, link.page, at + 1) or some_page_has(layout, first, end, at + 1)
  }
}

// The links of the comments that start in these cells now name this page, and that's all that
// changed.
pub spec fn is_relinked(before: [Link], after: [Link], cells: [Cell], page: Int) -> Bool {
  have_same_replies(before, after) and every at, link in after {
    link.page == if has_comment(cells, at + 1) { page } else { before[at].page }
  }
}

pub proof fn one_more_cell(cells: [Cell], at: Int) {
  require 0 <= at < cells.size
  claim every id: Int {
    has_comment(cells[..at + 1], id) == (has_comment(cells[..at], id) or starts_at(cells, at, id))
  }
}

proof fn joined_has(front: [Cell], back: [Cell], id: Int) {
  claim has_comment(front + back, id) == (has_comment(front, id) or has_comment(back, id))
}

proof fn run_has(layout: [List<Cell>], first: Int, end: Int, id: Int) {
  require 0 <= first <= end <= layout.size
  decreases end - first
  claim has_comment(in_order(layout[first..end]), id) == some_page_has(layout, first, end, id)

  if first < end {
    run_has(layout, first, end - 1, id)
    joined_has(in_order(layout[first..end - 1]), layout[end - 1], id)
  }
}

// Each link will lead to its comment once these cells have been added to the page.
pub spec fn lead_home_with(layout: [List<Cell>], links: [Link], page: Int, added: [Cell]) -> Bool {
  every at, link in links {
    page_has(layout, link.page, at + 1) or (link.page == page and starts_at(added, 0, at + 1))
  }
}

pub proof fn crowding_keeps_links(
  layout: [List<Cell>],
  links: [Link],
  page: Int,
  at: Int,
  added: [Cell],
) {
  require 0 <= page < layout.size, 0 <= at <= layout[page].size
  require lead_home_with(layout, links, page, added)
  claim all_lead_home(crowded(layout, page, at, added), links)
}

// A comment either stays in its page, or moves within the window.
proof fn spreading_keeps(
  before: [List<Cell>],
  after: [List<Cell>],
  first: Int,
  end: Int,
  page: Int,
  id: Int,
) {
  require is_respread(before, after, first, end), page_has(before, page, id)
  claim if first <= page < end {
    some_page_has(after, first, end, id)
  } else {
    page_has(after, page, id)
  }

  run_has(before, first, min(end, before.size), id)
}

// The links were good before a move that kept the reading order. Its window is either respread, or
// is all that's left of the array.
pub spec fn led_home_before_move(
  before: AnyLayout,
  after: [List<Cell>],
  links: [Link],
  first: Int,
  end: Int,
) -> Bool {
  opaque

  all_lead_home(before.pages, links)
    and in_order(after) == in_order(before.pages)
    and (is_respread(before.pages, after, first, end) or (first == 0 and end == after.size))
}

pub proof fn moving_only_strands_its_window(
  before: AnyLayout,
  after: [List<Cell>],
  links: [Link],
  first: Int,
  end: Int,
) {
  require led_home_before_move(before, after, links, first, end)
  claim lead_home_outside(after, links, first, end)

  prove every number, link in links {
    page_has(after, link.page, number + 1) or some_page_has(after, first, end, number + 1)
  } by {
    if is_respread(before.pages, after, first, end) {
      spreading_keeps(before.pages, after, first, end, link.page, number + 1)
    } else {
      run_has(before.pages, 0, before.pages.size, number + 1)
      run_has(after, 0, after.size, number + 1)  // It's still somewhere in the array.
    }
  }
}

// Wherever the old cells start a comment, the fresh ones start the same one.
pub spec fn keeps_heads(cells: [Cell], fresh: [Cell]) -> Bool {
  every at in 0..cells.size {
    head_at(cells, at) is none or head_at(fresh, at) == head_at(cells, at)
  }
}

pub proof fn keeps_heads_in_parts(cells: [Cell], fresh: [Cell], cut: Int) {
  require 0 <= cut <= cells.size

  spec fresh_cut = min(cut, fresh.size)
  claim if keeps_heads(cells, fresh) {
    keeps_heads(cells[..cut], fresh[..fresh_cut]) and keeps_heads(cells[cut..], fresh[fresh_cut..])
  }
}

// Every comment starts in the page where it did.
pub spec fn keeps_starts(before: [List<Cell>], after: [List<Cell>]) -> Bool {
  every page in 0..before.size {
    every id: Int {
      if page_has(before, page, id) { page_has(after, page, id) }
    }
  }
}

pub proof fn splicing_keeps_starts(
  before: [List<Cell>],
  after: [List<Cell>],
  page: Int,
  at: Int,
  count: Int,
  fresh: [Cell],
) {
  require is_spliced(before, after, page, at, count, fresh)
  claim if keeps_heads(before[page][at..at + count], fresh) { keeps_starts(before, after) }
}
