// The journal holds the new version of every page that one commit changes. It's saved under a
// temporary name and then renamed, so if it exists it's complete, and the commit has happened.
//
// The file has the directory's size and checksum, the directory, which lists the pages' ids, and
// then the sealed pages in that order.
import bytes { Bytes }
import crc
import file_trees
import io
import ./pages { Damaged, PageId, Region, page_size }

// The files' sizes before the commit. Every page beyond them is in the journal.
pub data OldSizes { index: Size, array: Size }

pub fn OldSizes.of(self, region: Region) -> Size {
  if region == :index { @index } else { @array }
}

// `old_header` is the checksum of the header that the commit replaces, or 0 for a new store.
// It's none in the earlier formats, which staleness.stet lists.
data Directory { old_sizes: OldSizes, ids: List<PageId>, old_header: u32? }
Directory is Bytes { is_saved = true }

const prefix_size = 12

pub type Journal {
  file: io.File,
  pub readonly old_sizes: OldSizes,
  pub readonly old_header: u32?,
  pub readonly offsets: Map<PageId, Int>,
}

pub fn save(
  path: Path,
  old_sizes: OldSizes,
  old_header: u32,
  ids: [PageId],
  sealed: fn(PageId) -> List<u8>,
) {
  claim if succeeds { io.save_with(durable: true) returned _ }

  // Every page is added, in the directory's order.
  claim before add_page(id, _, _) { ids.get(add_page.calls.size) == id }
  claim if succeeds {
    every id in ids { add_page(id) returned _ }
  }

  directory = bytes.encode(Directory { old_sizes, ids, old_header })
  io.save_with(path, add => {
    add(u64(directory.size).le_bytes())
    add(crc.crc32c(0, directory).le_bytes())
    add(directory)
    add_pages(ids, sealed, add)
  })
}

fn add_pages(ids: [PageId], sealed: fn(PageId) -> List<u8>, add: fn([u8]) fails io.Error) {
  claim before add_page(id, _, _) { ids.get(add_page.calls.size) == id }
  claim if succeeds {
    every id in ids { add_page(id) returned _ }
  }

  for at, id in ids {
    invariant add_page.calls.size == at
    invariant every done in ids[..at] { add_page(done) returned _ }

    add_page(id, sealed(id), add)
  }
}

// This is a function so that claims can say which pages go in the journal.
fn add_page(_id: PageId, page: [u8], add: fn([u8]) fails io.Error) { add(page) }

// Removes the journals that killed writers left half made. A save tries that too, but carries on if
// it can't. The next save's sync of the folder makes this durable.
pub fn remove_unfinished(folder: Path) {
  for name in io.list_names(folder) {
    if name.starts_with(".journal.") and file_trees.is_unfinished(name) {
      io.remove("{folder}/{name}", durable: false)
    }
  }
}

// Returns none if there's no journal.
pub fn open(path: Path) -> Journal? {
  file = io.open(path) catch io.Error { reason: :missing, .. } { return none }
  damaged = Damaged { what: "the journal's list of pages can't be read" }
  prefix = file.read_exact(0, prefix_size) else fail damaged
  size = Size.of(prefix.load_le64(0)) else fail damaged
  if size > file.size() { fail damaged }
  encoded = file.read_exact(prefix_size, size) else fail damaged
  if crc.crc32c(0, encoded) != prefix.load_le32(8) { fail damaged }
  directory = bytes.try_decode<Directory>(encoded) else fail damaged

  var offsets = Map<PageId, Int>()
  for at, id in directory.ids { offsets[id] = prefix_size + size + at * page_size }
  Journal { file, old_sizes: directory.old_sizes, old_header: directory.old_header, offsets }
}

// Returns the sealed page, or none if the commit didn't change it.
pub fn Journal.page(self, id: PageId) -> List<u8>? {
  pages.read_sealed(@file, try @offsets.get(id), id)
}

pub fn Journal.checksum(self, id: PageId) -> u32? { pages.checksum_in(try @page(id)) }

pub fn Journal.check_pages(self) {
  @each_page((_, _) => {}) catch Damaged(e) { fail Damaged { what: "in the journal, {e.what}" } }
}

pub fn Journal.each_page<E>(self, visit: fn(PageId, [u8]) fails E) {
  for id, offset in @offsets { visit(id, pages.read_sealed(@file, offset, id)) }
}
