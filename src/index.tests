import system { FakeDisk }
import ./tampering

with Fs, Disk, FileInfo, FileControl = FakeDisk.new()

fn save_and_load(index: Index, edit files: Pager) -> Index {
  // Every store has this page.
  ids = index.changed_pages() + [PageId { region: :array, number: 0 }]
  files.commit(index.encode_header(), ids, id => match id.region {
    :index => index.encode_changed(id.number)
    :array => []
  })

  files.apply_journal()
  Index.load(edit files)
}

test "links read back on both sides of a page's edge, and only changed pages are saved" {
  var files = pager.create("db"), index = Index.empty()
  for page in 0..2 * links_per_page + 1 {
    id = index.add(edit files, none, page: 0)
    index.relink(edit files, id, u32(page))
  }

  index = save_and_load(index, edit files)
  for id in 1..=2 * links_per_page + 1 {
    expect index.link(edit files, Id(id)) == Link { page: u32(id - 1), last_reply: none }
  }

  index.relink(edit files, 1, 0)
  index.relink(edit files, 512, 9)
  expect index.changed_pages().map(id => id.number) == [2]
  expect index.link(edit files, 1024) fails NoSuchComment { id: 1024 }
}

test "a thread ends with its last reply's thread" {
  var files = pager.create("db"), index = Index.empty()
  expect index.last_in_thread(edit files, none) is none
  parents: List<Id?> = [none, 1, 1, 3, 2, none]
  for parent in parents { _ = index.add(edit files, parent, page: 0) }

  index = save_and_load(index, edit files)
  roots: List<Id?> = [1, 2, 3, 5, none]
  expect roots.map(root => index.last_in_thread(edit files, root)) == [4, 5, 4, 5, 6]
}

test "an old header is noticed by the links, if posts left the array's first page alone" {
  {
    var files = pager.create("db"), index = Index.empty()
    _ = index.add(edit files, none, page: 0)
    index = save_and_load(index, edit files)
    stale = tampering.all_pages()[header_id]
    _ = index.add(edit files, 1, page: 0)
    _ = save_and_load(index, edit files)
    tampering.put_page(header_id, stale)
  }

  var files = pager.open("db", :reading)
  index = Index.load(edit files)
  expect files.check_header_is_latest(index) fails Damaged {
    what: "page 1 of the index isn't the version that the header expects",
  }
}

test "a link that would loop is damage" {
  var files = pager.create("db"), index = Index.empty()
  id = index.add(edit files, none, page: 0)
  index.set_link(edit files, id, Link { page: 0, last_reply: id })
  expect index.last_in_thread(edit files, id) fails Damaged { .. }
}

test "ids run out instead of wrapping around" {
  var files = pager.create("db"), index = Index.empty()
  index.header.comment_count = u32.max_value()
  expect index.add(edit files, none, page: 0) fails OutOfIds {}
}
