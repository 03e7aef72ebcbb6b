// A store's folder: its files of pages, their journal, and the locks that let many runs share them.
part staleness

import io
import ./array { Array }
import ./index { Index }
import ./inspection
import ./journal { Journal, OldSizes }
import ./ledger { Extent, Ledger, PageCount }
import ./pages { Damaged, Image, PageId, Region, first_page_id, header_id }

pub type FolderError = not_a_store | already_a_store

// A commit failed so late that it may count.
pub data MaybeSaved { cause: Text }

// It holds the store's lock until it's dropped.
pub type Pager {
  folder: Path,
  index: io.File,
  array: io.File,
  unapplied: Journal? = none,  // A commit that may not have reached the two files yet.
  pub readonly ledger: Ledger = Ledger.blank(),
  is_erasing: Bool = false,
  _turn: io.Lock?,
  pub readonly index_reads: Int = 0,
  pub readonly array_reads: Int = 0,
}

// Whether any part of a store is there. This needs no lock, because the first commit's journal is
// looked for before the files that it fills.
fn has_store(folder: Path) -> Bool {
  io.exists("{folder}/journal") or has_bytes("{folder}/index") or has_bytes("{folder}/array")
}

fn has_bytes(path: Path) -> Bool { io.stat(path) is some(found) and found.size > 0 }

// Makes the folder and its empty files. They become a store at the first commit.
pub fn create(folder: Path) -> Pager {
  claim never uses files except [
    files.read,
    io.make_folders,
    io.lock,
    io.File.lock,
    io.open_to_write,
  ]

  io.make_folders(folder)
  turn = io.lock("{folder}/")
  if has_store(folder) { fail FolderError.already_a_store }
  index = io.open_to_write("{folder}/index")
  array = io.open_to_write("{folder}/array")
  index.lock()
  Pager { folder, index, array, _turn: turn }
}

pub type Access = reading | writing

// Readers share the lock on the index, and a writer has it alone. Everyone passes the folder's lock
// on the way there, and a writer keeps it, so a stream of readers can't keep a writer waiting.
pub fn open(folder: Path, access: Access) -> Pager {
  // It only changes a file, or removes the journal, by applying the journal.
  claim never uses files except [
    files.read,
    io.lock,
    io.File.lock,
    io.open_to_write,
    io.sync,
    Pager.apply_journal,
  ]
  claim if access == :reading { Pager.apply_journal never called }

  // A journal is checked against the files before it's applied, or left for the caller to read.
  claim if succeeds { Pager.check_journal_belongs returned _ }
  claim before Pager.apply_journal(_) { Pager.check_journal_belongs returned _ }

  if not has_store(folder) { fail FolderError.not_a_store }
  is_reader = access == :reading
  turn = io.lock("{folder}/", shared: is_reader)
  index = open_file("{folder}/index", access)
  index.lock(shared: is_reader)
  unapplied = journal.open("{folder}/journal")

  // Whoever left the journal may have been killed before its name was durable.
  if unapplied is not none { io.sync(folder) }

  array = open_file("{folder}/array", access)
  var pager = Pager { folder, index, array, unapplied, _turn: if is_reader { none } else { turn } }
  pager.load_ledger()
  pager.check_file_sizes()
  pager.check_journal_belongs()

  // A reader looks in the journal instead, so it works on a full disk or without leave to write.
  if not is_reader { pager.recover() }
  pager
}

fn open_file(path: Path, access: Access) -> io.File {
  match access {
    :reading => io.open(path)
    :writing => io.open_to_write(path, create: false)
  }
}

fn Pager.file(self, region: Region) -> read io.File {
  match region {
    :index => @index
    :array => @array
  }
}

fn Pager.read_sealed(self, id: PageId) -> List<u8> {
  @unapplied?.page(id) else pages.read_sealed(@file(id.region), id.offset(), id)
}

fn Pager.load_ledger(edit self) {
  @ledger = Ledger.in_header(pages.body_of(@read_sealed(header_id)))
    else fail header_id.damaged("isn't a header")
}

// Every page that has been read agrees with the image. A claim that's made for every such image is
// about whatever the files hold, including the pages that weren't read.
pub spec fn holds(image: Image) -> Bool {
  every Pager.read(_, id) returned body { body == image.body(id) }
}

// Returns the body of a page's latest version. Only the ledger's sheets are cached here, so the
// counts are of real reads.
pub fn Pager.read(edit self, id: PageId) -> List<u8> {
  claim if succeeds { result.size == pages.body_size }
  claim if succeeds and id != header_id and not (old @ledger).is_blank() {
    @ledger.checksum(id) == pages.checksum(id, result)
  }

  // The ledger is never made to fit the page.
  claim @ledger.keeps(old @ledger)

  // It changes no file. So a caller that only reaches the files through this can't skip the ledger,
  // and one image agrees with all that it reads.
  claim never uses files except [files.read]

  if id == header_id or @ledger.is_blank() { return copy pages.body_of(@read_counted(id)) }
  @read_latest(id)
}

fn Pager.read_counted(edit self, id: PageId) -> List<u8> {
  match id.region {
    :index => @index_reads += 1
    :array => @array_reads += 1
  }

  @read_sealed(id)
}

fn Pager.read_latest(edit self, id: PageId) -> List<u8> {
  claim if succeeds { result.size == pages.body_size }
  claim if succeeds { @ledger.checksum(id) == pages.checksum(id, result) }
  claim @ledger.keeps(old @ledger)

  @load_sheet_for(id)
  page = @read_counted(id)
  @check_against_ledger(id, page)
  copy pages.body_of(page)
}

fn Pager.load_sheet_for(edit self, id: PageId) {
  claim @ledger.keeps(old @ledger)

  if @ledger.checksum(id) is none { @load_sheet(@ledger.page_above(id)) }
}

fn Pager.load_sheet(edit self, id: PageId) {
  claim @ledger.extent == old @ledger.extent
  claim (old @ledger).has_read(id) or @ledger.keeps(old @ledger)

  body = @read_latest(id)
  @ledger.add_sheet(id, body)
}

// Says that the next commit erases a comment's words.
pub fn Pager.count_erasure(edit self) {
  @ledger.count_erasure()
  @is_erasing = true
}

fn Pager.load_all_sheets(edit self) {
  for id in @ledger.unread_sheets() { @load_sheet(id) }
}

// Has the next commit drop any of the array's pages beyond these.
pub fn Pager.end_array_at(edit self, page_count: PageCount) {
  if page_count >= @ledger.extent.array { return }
  @load_all_sheets()
  @ledger.shrink_array_to(page_count)
}

// Has the ledger read or add the sheets that these pages' checksums go in.
fn Pager.make_room_for(edit self, ids: [PageId]) {
  extent = @ledger.extent
  grown = extent.covering([header_id] + ids)
  if grown.array > extent.array { @load_all_sheets() }
  @ledger.grow_to(grown)
  for id in ids { @load_sheet_for(id) }
}

// Changes the header and all of these pages, or nothing, asking for each one's contents in turn.
// The change is durable when this returns, though it's only in the journal until `apply_journal`.
pub fn Pager.commit(edit self, header: [u8], ids: [PageId], contents_of: fn(PageId) -> List<u8>) {
  require @unapplied is none
  claim if succeeds {
    every id in [header_id] + ids { journal.add_page(id) returned _ }
  }

  claim before journal.add_page(id, page, _) {
    pages.is_sealed(id, page)
      and if id == header_id {
        header.is_prefix_of(pages.body_of(page))
      } else if ids.has(id) {
        pages.body_of(page) == pages.padded(contents_of(id))
      }
  }

  @make_room_for(ids)
  if @is_erasing { journal.remove_unfinished(@folder) }  // They may have the words too.
  path: Path = "{@folder}/journal"
  old_sizes = OldSizes { index: @index.size(), array: @array.size() }
  old_header = @checksum_in_place(header_id) else 0
  {
    journal.save(path, old_sizes, old_header, ids + @ledger.pages_to_save(), id => {
      @ledger.seal(id, @ledger.own_contents(id, header) else contents_of(id))
    })

    @unapplied = journal.open(path) else fail io.error(path, :missing)
  } catch cause {
    may_exist = io.exists(path) catch _ { true }
    if may_exist { fail MaybeSaved { cause: "{cause}" } }
    fail cause
  }
}

// Applies a journal that was left behind. If it's damaged, the files may be the only good copy.
fn Pager.recover(edit self) {
  if @unapplied is some(unapplied) { unapplied.check_pages() }
  @apply_journal()
}

// Copies the journal's pages to their places. It's safe to do that any number of times.
pub fn Pager.apply_journal(edit self) {
  // The journal is only given up once both files have been synced, and no write comes after a sync.
  claim before io.remove(_, _) {
    any io.File.sync(file) returned _ { file.name == old @index.name }
  }

  claim before io.remove(_, _) {
    any io.File.sync(file) returned _ { file.name == old @array.name }
  }

  claim before io.File.write_at(_, _, _) { not io.File.sync called }

  // Before that, each of its pages has been written where it belongs, and nothing else has.
  claim before io.remove(_, _) {
    old @unapplied is some(saved)
      and every id, _ in saved.offsets { Pager.write_page(id: id) returned _ }
  }

  claim before Pager.write_page(_, id, page) {
    old @unapplied is some(saved)
      and last pages.read_sealed(_, offset, id) returned found
      and saved.offsets.get(id) == offset
      and found == page
  }

  claim never uses io.File.write_at except [Pager.write_page]

  if @unapplied is not some(unapplied) { return }

  // If an earlier try's sync failed, the blocks that it added may never reach the disk, even when
  // they're written again. So give them up first, along with any pages that the commit dropped.
  var array_size = unapplied.old_sizes.array
  if not @ledger.is_blank() {
    array_size = min(array_size, @ledger.extent.file_size(:array))
  }

  @index.resize(unapplied.old_sizes.index)
  @array.resize(array_size)

  unapplied.each_page((id, page) => @write_page(id, page))
  @index.sync()
  @array.sync()

  // If a power cut brings the journal back, it's still the latest one: the next commit replaces it
  // durably before any page changes.
  io.remove("{@folder}/journal", durable: false)
  @unapplied = none
}

fn Pager.write_page(self, id: PageId, page: [u8]) {
  claim if succeeds { io.File.write_at returned _ }
  claim before io.File.write_at(file, at, written) {
    file.name == (if id.region == :index { @index.name } else { @array.name })
      and at == 4096 * id.number
      and written == page
  }

  @file(id.region).write_at(id.offset(), page)
}
