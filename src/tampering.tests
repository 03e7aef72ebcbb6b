// Ways for tests to change the files of the store in db, behind the engine's back.
import bytes { Bytes }
import crc
import io
import system { FakeDisk }
import ./journal { OldSizes }
import ./ledger { Ledger, header_room }
import ./pager { Access, Format }
import ./pages { Damaged, PageId, Region, header_id, page_size }

with Fs, Disk, FileInfo, FileControl = FakeDisk.new()

// The store's two files at some time, and a journal to go with them.
pub data Snapshot { index: List<u8>, array: List<u8>, journal: List<u8> }

// The files as they are now, with this journal.
pub fn snapshot_with(saved_journal: [u8]) -> Snapshot {
  Snapshot { index: io.read("db/index"), array: io.read("db/array"), journal: saved_journal }
}

pub fn put_back(snapshot: Snapshot) {
  io.save("db/index", snapshot.index)
  io.save("db/array", snapshot.array)
  io.save("db/journal", snapshot.journal)
}

// With these files put back, opening the store has to report damage and change no file.
pub fn expect_refused(snapshot: Snapshot, why: Str? = none, accesses: [Access] = Access.all) {
  put_back(snapshot)
  files = copy Fs.files
  for access in accesses {
    var reported: Text? = none
    _ = pager.open("db", access) catch Damaged(e) { reported = e.what }
    expect reported is not none and (why is none or reported == why)
  }

  expect Fs.files == files
}

// The file as it looks if a power cut tore its first page, which then fails its checksum.
pub fn torn(take file: List<u8>) -> List<u8> {
  file[100] ^= 1
  file
}

pub fn all_pages() -> Map<PageId, List<u8>> {
  var found = Map<PageId, List<u8>>()
  for region in Region.all {
    saved = io.read("db/{region.name}")
    for number in 0..saved.size / page_size {
      found[PageId { region, number }] = copy saved[number * page_size..][..page_size]
    }
  }

  found
}

pub fn put_page(id: PageId, page: [u8]) {
  io.open_to_write("db/{id.region.name}").write_at(id.offset(), page)
}

fn without_ledger(header: [u8]) -> List<u8> {
  pages.seal(header_id, pages.body_of(header)[..header_room])
}

pub fn drop_ledger() {
  header = copy io.read("db/index")[..page_size]
  extent = (Ledger.in_header(pages.body_of(header)) else panic("the header is good")).extent
  io.open_to_write("db/array").resize(extent.array * page_size)
  put_page(header_id, without_ledger(header))
}

data Directory { old_sizes: OldSizes, ids: List<PageId>, old_header: u32? }
Directory is Bytes

data EarlierDirectory { old_sizes: OldSizes, ids: List<PageId> }
EarlierDirectory is Bytes

// One of this release's journals, without the old header or the ledger if the format lacks them.
pub fn journal_in(format: Format, saved: [u8]) -> List<u8> {
  if format.names_old_header { return saved }
  var at = 12  // The directory comes after its size and its checksum.
  found = bytes.try_decode_at<Directory>(saved, edit at) else panic("the journal is good")
  directory = bytes.encode(EarlierDirectory { old_sizes: found.old_sizes, ids: found.ids })
  header = saved.last_items(page_size)
  concat([
    u64(directory.size).le_bytes(),
    crc.crc32c(0, directory).le_bytes(),
    directory,
    saved[at..saved.size - page_size],
    if format.has_ledger { header } else { without_ledger(header) },
  ])
}
