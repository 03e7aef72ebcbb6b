// A store's folder: its files of pages, their journal, and the locks that let many runs share them.
import io
import ./journal { Journal, OldSizes }
import ./pages { PageId, Region }

pub type FolderError = not_a_store | already_a_store

// A commit failed so late that it may count.
pub data MaybeSaved { cause: Text }

// It holds the store's lock until it's dropped.
pub type Pager {
  folder: Path,
  index: io.File,
  array: io.File,
  unapplied: Journal? = none,  // A commit that may not have reached the two files yet.
  _turn: io.Lock?,
  pub readonly index_reads: Int = 0,
  pub readonly array_reads: Int = 0,
}

// Makes the folder and its empty files. They become a store at the first commit.
pub fn create(folder: Path) -> Pager {
  io.make_folders(folder)
  turn = io.lock("{folder}/")
  index = io.open_to_write("{folder}/index")
  array = io.open_to_write("{folder}/array")
  index.lock()
  if index.size() > 0 or array.size() > 0 or io.exists("{folder}/journal") {
    fail FolderError.already_a_store
  }

  Pager { folder, index, array, _turn: turn }
}

pub type Access = reading | writing

// Readers share the lock on the index, and a writer has it alone. Everyone passes the folder's lock
// on the way there, and a writer keeps it, so a stream of readers can't keep a writer waiting.
pub fn open(folder: Path, access: Access) -> Pager {
  if not io.exists("{folder}/index") { fail FolderError.not_a_store }
  is_reader = access == :reading
  turn = io.lock("{folder}/", shared: is_reader)
  index = open_file("{folder}/index", access)
  index.lock(shared: is_reader)
  unapplied = journal.open("{folder}/journal")
  if unapplied is none and index.size() == 0 { fail FolderError.not_a_store }

  // Whoever left the journal may have been killed before its name was durable.
  if unapplied is not none { io.sync(folder) }

  array = open_file("{folder}/array", access)
  var pager = Pager { folder, index, array, unapplied, _turn: if is_reader { none } else { turn } }

  // A reader looks in the journal instead, so it works on a full disk or without leave to write.
  if not is_reader { pager.apply_journal() }
  pager
}

fn open_file(path: Path, access: Access) -> io.File {
  match access {
    :reading => io.open(path)
    :writing => io.open_to_write(path, create: false)
  }
}

fn Pager.file(self, region: Region) -> read io.File {
  match region {
    :index => @index
    :array => @array
  }
}

// Returns a page's body. Nothing is cached here, so the counts are of real reads.
pub fn Pager.read(edit self, id: PageId) -> List<u8> {
  claim if succeeds { result.size == pages.body_size }

  match id.region {
    :index => @index_reads += 1
    :array => @array_reads += 1
  }

  page = @unapplied?.page(id) else pages.read_sealed(@file(id.region), id.offset(), id)
  copy pages.body_of(page)
}

// Changes all of these pages or none, asking for each one's contents in turn. The change is durable
// when this returns, though it's only in the journal until `apply_journal`.
pub fn Pager.commit(edit self, ids: [PageId], contents_of: fn(PageId) -> List<u8>) {
  require @unapplied is none

  path: Path = "{@folder}/journal"
  old_sizes = OldSizes { index: @index.size(), array: @array.size() }
  {
    journal.save(path, old_sizes, ids, contents_of)
    @unapplied = journal.open(path) else fail io.error(path, :missing)
  } catch cause {
    may_exist = io.exists(path) catch _ { true }
    if may_exist { fail MaybeSaved { cause: "{cause}" } }
    fail cause
  }
}

// Copies the journal's pages to their places. It's safe to do that any number of times, so this is
// also all that recovery takes.
pub fn Pager.apply_journal(edit self) {
  // The journal is only given up once both files have been synced, and no write comes after a sync.
  claim before io.remove(_, _) {
    any io.File.sync(file) returned _ { file.name == old @index.name }
  }

  claim before io.remove(_, _) {
    any io.File.sync(file) returned _ { file.name == old @array.name }
  }

  claim before io.File.write_at(_, _, _) { not io.File.sync called }

  if @unapplied is not some(unapplied) { return }

  // If an earlier try's sync failed, the blocks that it added may never reach the disk, even when
  // they're written again. So give them up first.
  @index.resize(unapplied.old_sizes.index)
  @array.resize(unapplied.old_sizes.array)

  unapplied.each_page((id, page) => @file(id.region).write_at(id.offset(), page))
  @index.sync()
  @array.sync()

  // If a power cut brings the journal back, it's still the latest one: the next commit replaces it
  // durably before any page changes.
  io.remove("{@folder}/journal", durable: false)
  @unapplied = none
}
