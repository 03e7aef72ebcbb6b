import system { FakeDisk }
import ./cells { Body }

with Fs, Disk, FileInfo, FileControl = FakeDisk.new()

// A comment that takes this many cells.
fn sample(id: Id, cell_count: Int) -> Comment {
  Comment {
    id,
    depth: 0,
    body: Body { parent: none, author: "", text: "x".repeat(63 * cell_count - 40) },
  }
}

fn insert_first(edit array: Array, edit files: Pager, comment: Comment) -> Rewritten {
  spot = array.start(edit files)
  array.insert(edit files, spot, cells.cut(comment), comment.id)
}

fn whole_page(page: Size) -> Rewritten { Rewritten { first_page: page, page_count: 1 } }

test "an insertion takes the smallest window that meets its limit" {
  var files = pager.create("db"), array = Array.empty()
  expect insert_first(edit array, edit files, sample(1, 63)) == whole_page(0)
  expect insert_first(edit array, edit files, sample(2, 37)).page_count == 4

  // The first page can be filled to the brim, and only then does its neighbor have to help.
  room = page_capacity - array.page(edit files, 0).size
  expect insert_first(edit array, edit files, sample(3, room)) == whole_page(0)
  expect insert_first(edit array, edit files, sample(4, 1)).page_count == 2
  expect array.height == 2
}

test "comments that span pages read back from the disk in order" {
  var files = pager.create("db"), array = Array.empty()
  comments = [sample(4, 5), sample(3, 200), sample(2, 1), sample(1, 70)]
  for comment in reverse comments { _ = insert_first(edit array, edit files, comment) }
  files.commit([], array.changed_pages(), id => array.encode_changed(id.number))

  saved = Array.of_height(array.height)
  var cursor = saved.find(edit files, 0, 4)
  for comment in comments { expect cursor.read_comment(saved, edit files) == comment }
  expect cursor.peek_head(saved, edit files) is none
  expect files.array_reads == saved.page_count()
  expect saved.find(edit files, 0, 1) fails Damaged { .. }
}

test "a comment that's newer than the newest is damage" {
  var files = pager.create("db"), array = Array.empty()
  _ = insert_first(edit array, edit files, sample(20, 60))
  expect insert_first(edit array, edit files, sample(4, 10)) fails Damaged { .. }
}

// An array whose pages have these numbers of cells. Each cell is a comment, and ids count up.
fn array_of(height: Height, fills: [Int]) -> Array {
  var array = Array.of_height(height)
  for number, fill in fills {
    first = 1 + fills[..number].sum()
    array.changed[number] = List.filled_by(fill, at => cells.cut(sample(Id(first + at), 1))[0])
  }

  array
}

fn Array.fills(self) -> List<Int> {
  List.filled_by(@page_count(), number => Int(@changed[number].size))
}

test "overwriting keeps cells in their pages, and gives up the places that are left over" {
  var files = pager.create("db"), array = array_of(2, [20, 20, 20, 20])
  before = array.read_pages(edit files, 0, 4)
  fresh = cells.cut(sample(11, 13))
  after = array.overwrite(edit files, array.find(edit files, 0, 11), 52, fresh)
  expect array.read_pages(edit files, 0, 4) == before[..10] + fresh + before[62..]
  expect array.fills() == [20, 3, 0, 18] and array.short_pages() == [1, 2]
  expect (after.page, after.at) == (3, 0)
}

// The pages after refilling the second of four. Two pages need 37 cells, and all four need 84.
fn refilled(fills: [Int]) -> List<Int> {
  var files = pager.create("db"), array = array_of(2, fills)
  before = array.read_pages(edit files, 0, 4)
  _ = array.refill(edit files, 1, 999)
  expect array.read_pages(edit files, 0, array.page_count()) == before
  expect array.changed_pages().size == array.page_count()
  array.fills()
}

test refilled {
  [22, 15, 16, 16] => [19, 18, 16, 16]
  [63, 0, 63, 63]  => [32, 31, 63, 63]
  [21, 15, 16, 32] => [21, 21, 21, 21]
  [21, 15, 16, 31] => [42, 41]
  [21, 0, 0, 21]   => [21, 21]
  [21, 0, 0, 20]   => [41]
  [1, 0, 0, 0]     => [1]
}
