// Terms for claims about threads. `cells` is always the whole array in reading order, where a
// comment's thread is that comment and the deeper ones that directly follow it.
import ./cells { Cell, Id, is_one_comment }
import ./index { Link, is_added, last_descendant }
import ./layouts { head_at, inserted }

pub spec fn starts_at(cells: [Cell], position: Int, id: Int) -> Bool {
  head_at(cells, position) is some(head) and head.id == id
}

pub spec fn has_comment(cells: [Cell], id: Int) -> Bool {
  any position in 0..cells.size { starts_at(cells, position, id) }
}

// A comment starts at `start`, and its thread goes on at least as far as `end`.
pub spec fn thread_reaches(cells: [Cell], start: Int, end: Int) -> Bool {
  head_at(cells, start) is some(root) and start < end <= cells.size and every at in start + 1..end {
    if head_at(cells, at) is some(head) { head.depth > root.depth }
  }
}

// No comment is cut in two here, and no comment of this depth or more comes next.
pub spec fn is_break(cells: [Cell], position: Int, depth: Int) -> Bool {
  position == cells.size or (head_at(cells, position) is some(next) and next.depth < depth)
}

// A reply goes just after all of its parent's thread, and one level below the parent. A discussion
// goes after everything.
pub spec fn is_place_for(cells: [Cell], parent: Id?, position: Int, depth: Int) -> Bool {
  id = parent else return position == cells.size and depth == 0
  is_break(cells, position, depth) and any start in 0..position {
    head_at(cells, start) is some(head)
      and head.id == id
      and head.depth + 1 == depth
      and thread_reaches(cells, start, position)
  }
}

// The comments are those from #1 to #count, once each.
pub spec fn has_each_once(cells: [Cell], count: Int) -> Bool {
  (every id in 1..=count { has_comment(cells, id) }) and every at in 0..cells.size {
    if head_at(cells, at) is some(head) {
      1 <= head.id <= count
        and every other in 0..cells.size { other == at or not starts_at(cells, other, head.id) }
    }
  }
}

// Each link's last reply is in its comment's thread.
pub spec fn replies_are_in_threads(cells: [Cell], links: [Link]) -> Bool {
  every start in 0..cells.size {
    every at in 0..cells.size {
      if head_at(cells, start) is some(root)
          and head_at(cells, at) is some(head)
          and links.get(root.id - 1)?.last_reply is some(reply)
          and reply == head.id {
        start < at and thread_reaches(cells, start, at + 1)
      }
    }
  }
}

proof fn last_descendant_is_in_thread(cells: [Cell], links: [Link], id: Id, start: Int, at: Int) {
  require has_each_once(cells, links.size), replies_are_in_threads(cells, links)
  require starts_at(cells, start, id), starts_at(cells, at, last_descendant(links, id))
  decreases max(links.size - id, 0)
  claim thread_reaches(cells, start, at + 1)

  if links.get(id - 1)?.last_reply is some(reply) and id < reply <= links.size {
    prove every middle in 0..cells.size {
      if starts_at(cells, middle, reply) { thread_reaches(cells, start, at + 1) }
    } by {
      last_descendant_is_in_thread(cells, links, reply, middle, at)
    }
  }
}

pub spec fn is_depth_for(cells: [Cell], parent: Id?, depth: Int) -> Bool {
  id = parent else return depth == 0
  any start in 0..cells.size {
    head_at(cells, start) is some(head) and head.id == id and head.depth + 1 == depth
  }
}

pub proof fn place_is_after_last_descendant(
  cells: [Cell],
  links: [Link],
  parent: Id,
  last: Int,
  position: Int,
  depth: Int,
) {
  require has_each_once(cells, links.size), replies_are_in_threads(cells, links)
  require is_depth_for(cells, parent, depth), starts_at(cells, last, last_descendant(links, parent))
  require last < position, is_break(cells, position, depth), is_one_comment(cells[last..position])
  claim is_place_for(cells, parent, position, depth)

  prove every start in 0..cells.size {
    if starts_at(cells, start, parent) { thread_reaches(cells, start, position) }
  } by {
    last_descendant_is_in_thread(cells, links, parent, start, last)
  }
}

pub spec fn is_comment_with(added: [Cell], id: Int, depth: Int) -> Bool {
  is_one_comment(added)
    and head_at(added, 0) is some(head)
    and head.id == id
    and head.depth == depth
}

// Where a cell is once `count` more have been inserted at the position.
pub spec fn moved(at: Int, position: Int, count: Int) -> Int {
  if at < position { at } else { at + count }
}

spec fn unmoved(at: Int, position: Int, count: Int) -> Int {
  if at < position { at } else { at - count }
}

proof fn heads_move(cells: [Cell], position: Int, added: [Cell]) {
  require 0 <= position <= cells.size, is_one_comment(added)

  spec after = inserted(cells, position, added)
  claim head_at(after, position) == head_at(added, 0)
  claim every at in 0..cells.size {
    head_at(after, moved(at, position, added.size)) == head_at(cells, at)
  }

  claim every at in 0..after.size {
    if position < at < position + added.size {
      head_at(after, at) is none
    } else {
      at == position or head_at(after, at) == head_at(cells, unmoved(at, position, added.size))
    }
  }
}

// The harm that a misplaced comment would do: no comment enters or leaves a thread because another
// was posted.
pub proof fn no_comment_changes_threads(
  cells: [Cell],
  position: Int,
  added: [Cell],
  id: Int,
  depth: Int,
  start: Int,
  at: Int,
) {
  require is_comment_with(added, id, depth), is_break(cells, position, depth)
  require head_at(cells, start) is not none, head_at(cells, at) is not none
  claim thread_reaches(cells, start, at + 1) == thread_reaches(
    inserted(cells, position, added),
    moved(start, position, added.size),
    moved(at, position, added.size) + 1,
  )
}

pub proof fn posting_keeps_each_once(
  cells: [Cell],
  count: Int,
  position: Int,
  added: [Cell],
  depth: Int,
) {
  require has_each_once(cells, count), count >= 0
  require is_comment_with(added, count + 1, depth), 0 <= position <= cells.size
  claim has_each_once(inserted(cells, position, added), count + 1)
}

pub proof fn posting_keeps_replies_in_threads(
  cells: [Cell],
  links: [Link],
  new_links: [Link],
  parent: Id?,
  position: Int,
  added: [Cell],
  depth: Int,
) {
  require has_each_once(cells, links.size), replies_are_in_threads(cells, links)
  require index.replies_are_newer(links), is_added(links, new_links, parent)
  require is_comment_with(added, links.size + 1, depth),
    is_place_for(cells, parent, position, depth)
  claim replies_are_in_threads(inserted(cells, position, added), new_links)

  heads_move(cells, position, added)
}
