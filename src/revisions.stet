// Terms for claims about editing and removing, and why a comment's new version disturbs no other.
// `cells` is always the whole array in reading order.
import ./cells { Cell, Comment, Head, Id, is_one_comment, join, spells }
import ./index { Link }
import ./layouts { head_at, is_comment_at, max_list_size, replaced }
import ./threads { has_each_once, is_comment_with, replies_are_in_threads, starts_at }

// Every comment's id and depth, in order. That's all that decides which threads it's in.
pub spec fn outline(cells: [Cell]) -> [Head] { cells.flat_map(cell => heads_of(cell)) }

spec fn heads_of(cell: Cell) -> [Head] {
  if cell.head() is some(head) { [head] } else { [] }
}

// The cells were either written for this comment, or have been read as it.
pub spec fn reads_as(run: [Cell], comment: Comment) -> Bool {
  opaque

  claim if result { is_comment_with(run, comment.id, comment.depth) }

  spells(run, comment) or (run.size <= max_list_size and join(run) == comment)
}

pub spec fn has_run_at(cells: [Cell], start: Int, run: [Cell]) -> Bool {
  0 <= start <= cells.size - run.size and cells[start..start + run.size] == run
}

pub spec fn has_version(cells: [Cell], comment: Comment) -> Bool {
  any run: List<Cell> {
    reads_as(run, comment) and any start in 0..cells.size { has_run_at(cells, start, run) }
  }
}

proof fn is_version(cells: [Cell], start: Int, run: [Cell], comment: Comment) {
  require has_run_at(cells, start, run), reads_as(run, comment)
  claim has_version(cells, comment)
}

// The cells from `start` to `end` are a comment, and the fresh ones are another version of it.
pub spec fn is_revision(cells: [Cell], start: Int, end: Int, fresh: [Cell]) -> Bool {
  0 <= start < end <= cells.size
    and is_one_comment(cells[start..end])
    and is_one_comment(fresh)
    and head_at(fresh, 0) == head_at(cells, start)
}

// Where a cell that's outside the comment is once the comment has been replaced.
spec fn shifted(at: Int, start: Int, growth: Int) -> Int {
  if at <= start { at } else { at + growth }
}

proof fn heads_shift(cells: [Cell], start: Int, end: Int, fresh: [Cell]) {
  require is_revision(cells, start, end, fresh)

  spec (after, growth) = (replaced(cells, start, end, fresh), fresh.size - (end - start))
  claim every at in 0..cells.size {
    if start < at < end {
      head_at(cells, at) is none
    } else {
      head_at(after, shifted(at, start, growth)) == head_at(cells, at)
    }
  }

  claim every at in 0..after.size {
    if start < at < start + fresh.size {
      head_at(after, at) is none
    } else {
      head_at(after, at) == head_at(cells, shifted(at, start, -growth))
    }
  }
}

pub proof fn revising_keeps_threads(
  cells: [Cell],
  links: [Link],
  start: Int,
  end: Int,
  fresh: [Cell],
) {
  require is_revision(cells, start, end, fresh)
  require has_each_once(cells, links.size), replies_are_in_threads(cells, links)
  claim has_each_once(replaced(cells, start, end, fresh), links.size)
  claim replies_are_in_threads(replaced(cells, start, end, fresh), links)

  heads_shift(cells, start, end, fresh)
}

proof fn outline_of_tail(cells: [Cell]) {
  require every cell in cells { cell.head() is none }
  claim outline(cells).is_empty()
}

proof fn outline_of_comment(cells: [Cell]) {
  require is_one_comment(cells)
  claim outline(cells) == heads_of(cells[0])

  outline_of_tail(cells[1..])
}

proof fn revising_keeps_outline(cells: [Cell], start: Int, end: Int, fresh: [Cell]) {
  require is_revision(cells, start, end, fresh)
  claim outline(replaced(cells, start, end, fresh)) == outline(cells)

  outline_of_comment(fresh)
  outline_of_comment(cells[start..end])
}

// The harm that a misplaced edit would do: every other comment reads as it did.
proof fn revising_keeps_others(cells: [Cell], start: Int, end: Int, fresh: [Cell], other: Comment) {
  require is_revision(cells, start, end, fresh)
  require has_version(cells, other), not starts_at(cells, start, other.id)
  claim has_version(replaced(cells, start, end, fresh), other)

  spec (after, growth) = (replaced(cells, start, end, fresh), fresh.size - (end - start))
  prove every run: List<Cell> {
    every from in 0..cells.size {
      if reads_as(run, other) and has_run_at(cells, from, run) { has_version(after, other) }
    }
  } by {
    prove starts_at(cells, from, other.id)
    prove from + run.size <= start or end <= from
    is_version(after, shifted(from, start, growth), run, other)
  }
}

pub proof fn has_one_version(
  cells: [Cell],
  count: Int,
  start: Int,
  end: Int,
  found: Comment,
  other: Comment,
) {
  require has_each_once(cells, count), is_comment_at(cells, start, end, found)
  require has_version(cells, other), other.id == found.id
  claim other == found

  prove every run: List<Cell> {
    every from in 0..cells.size {
      if reads_as(run, other) and has_run_at(cells, from, run) { other == found }
    }
  } by {
    // They start at the same cell, and neither can go on past the other's last.
    last = min(run.size, end - start) - 1
    prove cells[start..end][last] == run[last]
  }
}

// This is now the version of its comment, and the order and every other comment are as they were.
pub spec fn is_revised(before: [Cell], after: [Cell], comment: Comment) -> Bool {
  opaque

  outline(after) == outline(before) and has_version(after, comment) and every other: Comment {
    if other.id != comment.id and has_version(before, other) { has_version(after, other) }
  }
}

pub proof fn revising_changes_one_comment(
  cells: [Cell],
  start: Int,
  end: Int,
  fresh: [Cell],
  comment: Comment,
) {
  require is_revision(cells, start, end, fresh), spells(fresh, comment)
  claim is_revised(cells, replaced(cells, start, end, fresh), comment)

  spec after = replaced(cells, start, end, fresh)
  revising_keeps_outline(cells, start, end, fresh)
  prove has_run_at(after, start, fresh) and reads_as(fresh, comment)
  prove every other: Comment {
    if other.id != comment.id and has_version(cells, other) { has_version(after, other) }
  } by {
    revising_keeps_others(cells, start, end, fresh, other)
  }
}

// Those of the comments that have these ids are removed, and nothing else is changed.
pub spec fn are_removed(before: [Cell], after: [Cell], ids: [Id]) -> Bool {
  outline(after) == outline(before) and every comment: Comment {
    if has_version(before, comment) {
      has_version(
        after,
        if ids.has(comment.id) and comment.status != :removed {
          comment.removed()
        } else {
          comment
        },
      )
    }
  }
}
