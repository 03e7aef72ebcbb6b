import system { FakeDisk }
import ./pages { Damaged, page_size }

with Fs, Disk, FileInfo, FileControl = FakeDisk.new()

const ids: List<PageId> = [
  PageId { region: :index, number: 0 },
  PageId { region: :array, number: 0 },
  PageId { region: :array, number: 1 },
]

// Each page says which it is, and which commit wrote it.
fn write_version(edit pager: Pager, version: u8) {
  pager.commit(ids, id => [version, u8(Int(id.region)), u8(id.number)])
}

fn make_store() {
  var pager = create("db")
  write_version(edit pager, 1)
}

fn read_page(id: PageId) -> List<u8> {
  var pager = open("db", :reading)
  pager.read(id)
}

test "pages read back, and each read is counted" {
  make_store()
  var pager = open("db", :reading)
  expect ids.map(id => copy pager.read(id)[..4]) == [[1, 0, 0, 0], [1, 1, 0, 0], [1, 1, 1, 0]]
  expect pager.index_reads == 1 and pager.array_reads == 2
}

test "a folder is a store from its first commit on" {
  expect open("db", :writing) fails FolderError.not_a_store
  _ = create("db")
  expect open("db", :reading) fails FolderError.not_a_store
  make_store()
  expect create("db") fails FolderError.already_a_store
}

test "a change to any byte of a page is noticed" (at: u16, bit: u8) {
  make_store()
  Fs.files["db/array"][Int(at) % page_size] ^= u8(1) << (bit % 8)
  expect read_page(ids[1]) fails Damaged { what: "page 0 of the array fails its checksum" }
}

test "a page that's in the wrong place or cut short is noticed" {
  make_store()
  Fs.files["db/array"].remove_range(0, page_size)
  expect read_page(ids[1]) fails Damaged { what: "page 0 of the array fails its checksum" }
  expect read_page(ids[2]) fails Damaged { what: "page 1 of the array is missing" }
}
