import system { FakeDisk }
import ./cells { Body }

with Fs, Disk, FileInfo, FileControl = FakeDisk.new()

// A comment that takes this many cells.
fn sample(id: Id, cell_count: Int) -> Comment {
  Comment {
    id,
    depth: 0,
    body: Body { parent: none, author: "", text: "x".repeat(63 * cell_count - 40) },
  }
}

fn insert_first(edit array: Array, edit files: Pager, comment: Comment) -> Rewritten {
  spot = array.start(edit files)
  array.insert(edit files, spot, cells.cut(comment), comment.id)
}

fn whole_page(page: Size) -> Rewritten { Rewritten { first_page: page, page_count: 1 } }

test "an insertion takes the smallest window that meets its limit" {
  var files = pager.create("db"), array = Array.empty()
  expect insert_first(edit array, edit files, sample(1, 63)) == whole_page(0)
  expect insert_first(edit array, edit files, sample(2, 37)).page_count == 4

  // The first page can be filled to the brim, and only then does its neighbor have to help.
  room = page_capacity - array.page(edit files, 0).size
  expect insert_first(edit array, edit files, sample(3, room)) == whole_page(0)
  expect insert_first(edit array, edit files, sample(4, 1)).page_count == 2
  expect array.height == 2
}

test "comments that span pages read back from the disk in order" {
  var files = pager.create("db"), array = Array.empty()
  comments = [sample(4, 5), sample(3, 200), sample(2, 1), sample(1, 70)]
  for comment in reverse comments { _ = insert_first(edit array, edit files, comment) }
  files.commit([], array.changed_pages(), id => array.encode_changed(id.number, 4))

  saved = Array.of_height(array.height)
  var cursor = saved.find(edit files, 0, 4)
  for comment in comments { expect cursor.read_comment(saved, edit files) == comment }
  expect cursor.peek_head(saved, edit files) is none
  expect files.array_reads == saved.page_count()
  expect saved.find(edit files, 0, 1) fails Damaged { .. }
}

test "a comment that's newer than the newest is damage" {
  var files = pager.create("db"), array = Array.empty()
  _ = insert_first(edit array, edit files, sample(20, 60))
  expect insert_first(edit array, edit files, sample(4, 10)) fails Damaged { .. }
}
