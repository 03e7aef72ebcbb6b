// A store's folder: its files of pages, and the locks that let many runs share them.
import io
import ./pages { PageId, Region }

pub type FolderError = not_a_store | already_a_store

// It holds the store's lock until it's dropped.
pub type Pager {
  index: io.File,
  array: io.File,
  _turn: io.Lock?,
  pub readonly index_reads: Int = 0,
  pub readonly array_reads: Int = 0,
}

// Makes the folder and its empty files. They become a store at the first commit.
pub fn create(folder: Path) -> Pager {
  io.make_folders(folder)
  turn = io.lock("{folder}/")
  index = io.open_to_write("{folder}/index")
  array = io.open_to_write("{folder}/array")
  index.lock()
  if index.size() > 0 or array.size() > 0 { fail FolderError.already_a_store }
  Pager { index, array, _turn: turn }
}

pub type Access = reading | writing

// Readers share the lock on the index, and a writer has it alone. Everyone passes the folder's lock
// on the way there, and a writer keeps it, so a stream of readers can't keep a writer waiting.
pub fn open(folder: Path, access: Access) -> Pager {
  if not io.exists("{folder}/index") { fail FolderError.not_a_store }
  is_reader = access == :reading
  turn = io.lock("{folder}/", shared: is_reader)
  index = open_file("{folder}/index", access)
  index.lock(shared: is_reader)
  if index.size() == 0 { fail FolderError.not_a_store }
  array = open_file("{folder}/array", access)
  Pager { index, array, _turn: if is_reader { none } else { turn } }
}

fn open_file(path: Path, access: Access) -> io.File {
  match access {
    :reading => io.open(path)
    :writing => io.open_to_write(path, create: false)
  }
}

fn Pager.file(self, region: Region) -> read io.File {
  match region {
    :index => @index
    :array => @array
  }
}

// Returns a page's body. Nothing is cached here, so the counts are of real reads.
pub fn Pager.read(edit self, id: PageId) -> List<u8> {
  claim if succeeds { result.size == pages.body_size }

  match id.region {
    :index => @index_reads += 1
    :array => @array_reads += 1
  }

  copy pages.body_of(pages.read_sealed(@file(id.region), id.offset(), id))
}

// Writes the pages, asking for each one's contents in turn.
pub fn Pager.commit(edit self, ids: [PageId], contents_of: fn(PageId) -> List<u8>) {
  for id in ids {
    @file(id.region).write_at(id.offset(), pages.seal(id, contents_of(id)))
  }

  @index.sync()
  @array.sync()
}
