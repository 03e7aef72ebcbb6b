// Ways for tests to change the files of the store in db, behind the engine's back.
import bytes { Bytes }
import crc
import io
import ./journal { OldSizes }
import ./ledger { Ledger, header_room }
import ./pages { PageId, Region, header_id, page_size }

pub fn all_pages() -> Map<PageId, List<u8>> {
  var found = Map<PageId, List<u8>>()
  for region in Region.all {
    saved = io.read("db/{region.name}")
    for number in 0..saved.size / page_size {
      found[PageId { region, number }] = copy saved[number * page_size..][..page_size]
    }
  }

  found
}

pub fn put_page(id: PageId, page: [u8]) {
  io.open_to_write("db/{id.region.name}").write_at(id.offset(), page)
}

// Makes it a store from before there were ledgers.
pub fn drop_ledger() {
  body = copy pages.body_of(io.read("db/index")[..page_size])
  extent = (Ledger.in_header(body) else panic("the header is good")).extent
  io.open_to_write("db/array").resize(extent.array * page_size)
  put_page(header_id, pages.seal(header_id, body[..header_room]))
}

data EarlierDirectory { old_sizes: OldSizes, ids: List<PageId> }
EarlierDirectory is Bytes

fn EarlierDirectory.journal(self, sealed_pages: [u8]) -> List<u8> {
  directory = bytes.encode(self)
  prefix = concat([u64(directory.size).le_bytes(), crc.crc32c(0, directory).le_bytes()])
  prefix + directory + sealed_pages
}

// A journal of these pages, as a release that didn't name the old header would have left it.
pub fn earlier_journal(saved: Map<PageId, List<u8>>) -> List<u8> {
  old_sizes = OldSizes { index: io.read("db/index").size, array: io.read("db/array").size }
  EarlierDirectory { old_sizes, ids: saved.keys() }.journal(saved.values().flat_map(page => page))
}

data Directory { old_sizes: OldSizes, ids: List<PageId>, old_header: u32? }
Directory is Bytes

// One of this release's journals, as such a release would have written it.
pub fn without_old_header(saved: [u8]) -> List<u8> {
  var at = 12
  found = bytes.try_decode_at<Directory>(saved, edit at) else panic("the journal is good")
  EarlierDirectory { old_sizes: found.old_sizes, ids: found.ids }.journal(saved[at..])
}
