// Telling old copies of a store's files from the current ones.
//
//   An old copy of            is caught by              which runs
//   any page but the header   check_against_ledger      whenever that page is read
//   the header or the index   check_file_sizes          on opening
//                             check_header_is_latest    before a change, or calling an id unknown
//   anything, with no ledger  adopt                     before comments are shown or changed
//   the journal               check_journal_belongs     on opening
//
// README.md says what they can miss.
part of pager

// The formats that releases have written, oldest first. Each can be read, and a commit always
// writes the current one. Where a format lacks the ledger or the first page's `Counts`, it has
// zeros. The last column says whether its journal has the checksum of the header that it replaces.
// A release from before edits or quotations may write the current format, but can't read the marks
// that those leave in a comment's cells.
pub table Format | has_ledger: Bool | has_counts: Bool | names_old_header: Bool {
  before_ledger  | false            | false            | false
  before_counts  | true             | false            | false
  current        | true             | true             | true
}

// How far a store has come. Every post, edit and removal raises one of these, and neither falls.
pub data Counts { comments: u32, erasures: u64 = 0 }

// The array's first page has the count of comments just after its cells, and ends with the other.
const erasures_offset = pages.body_size - 8

// Adds the counts to a page's encoded cells, if it's the array's first page.
pub fn with_counts(id: PageId, take contents: List<u8>, counts: Counts) -> List<u8> {
  claim (old contents).is_prefix_of(result)

  if id == first_page_id {
    contents.put_le32(counts.comments)
    contents.grow_to(erasures_offset, 0)
    contents.put_le64(counts.erasures)
  }

  contents
}

// How far this page shows the store to have come, by its counts or else by the ids that it has.
fn counts_shown_by(id: PageId, body: [u8]) -> Counts {
  if id.region == :index {
    return Counts {
      comments: index.newest_id_in(id.number, body),
      erasures: if id == header_id { Ledger.in_header(body)?.erasures else 0 } else { 0 },
    }
  }

  var shown = Counts { comments: 0 }
  if id == first_page_id { shown.erasures = body.load_le64(erasures_offset) }
  if array.decode_page(body) is some(page) {
    counted = if id == first_page_id { body.load_le32(array.encoded_size(page)) } else { 0 }
    shown.comments = max(counted, page.filter_map(cell => cell.head()?.id).max() else 0)
  }

  shown
}

// An old copy of a page passes its own checksum, but the ledger has that of the latest version.
fn Pager.check_against_ledger(self, id: PageId, page: [u8]) {
  if @ledger.checksum(id) != pages.checksum_in(page) {
    fail id.damaged("isn't the version that the header expects")
  }
}

// A file is only longer than the header says until the journal that shortens it has been applied.
fn Pager.check_file_sizes(self) {
  if @ledger.is_blank() { return }
  for region in Region.all {
    before_commit = @unapplied?.old_sizes.of(region) else 0
    if @file(region).size() > max(@ledger.extent.file_size(region), before_commit) {
      fail header_id.damaged("is older than the rest of the store")
    }
  }
}

// Nothing has the header's checksum, so this tries its ledger on the pages that a later commit
// would have changed. The counts always change the array's first page. Without them, a post may
// only have changed the last page of links.
pub fn Pager.check_header_is_latest(edit self, links: Index) {
  if links.last_page_if_unread() is some(id) { _ = @read(id) }
  _ = @read(first_page_id)
}

// Gives a ledger to a store that has none, for the next commit to save. Only a check of the whole
// store can show that none of its pages is an old copy. Reads are counted from after that.
pub fn Pager.adopt(edit self) {
  _ = inspection.check_files(edit self)
  links = Index.load(edit self)
  array_pages = Array.of_height(links.array_height()).page_count()
  @ledger = @ledger_of_files(Extent { index: links.page_count(), array: array_pages })
  (@index_reads, @array_reads) = (0, 0)
}

// Takes every page as it is.
fn Pager.ledger_of_files(self, extent: Extent) -> Ledger {
  var started = Ledger.blank()
  started.grow_to(extent)
  for (region, count) in [(Region.index, extent.index), (Region.array, extent.array)] {
    for number in 0..count {
      id = PageId { region, number }
      if id != header_id { started.record(id, pages.checksum_in(@read_sealed(id))) }
    }
  }

  started
}

// A journal from another time would undo the later commits, or skip the ones in between. After a
// kill or a power cut, each page in place is from just before the commit, is the journal's own, or
// is torn. So the journal is refused if a whole page can be shown to be neither of the first two.
fn Pager.check_journal_belongs(self) {
  if @unapplied is not some(unapplied) { return }
  format = @format_of(unapplied)
  if format.names_old_header { @check_header_in_place(unapplied) }
  @check_none_is_later(@pages_to_compare(unapplied, format))
  if format.has_ledger { @check_first_page_in_place(unapplied) }
}

// While a journal is waiting, the ledger is the one in its header.
fn Pager.format_of(self, unapplied: Journal) -> Format {
  if unapplied.old_header is not none { return :current }
  if @ledger.is_blank() { :before_ledger } else { :before_counts }
}

// Catches a journal of any other commit, unless the header is torn, or is as old as the journal.
fn Pager.check_header_in_place(self, unapplied: Journal) {
  found = @checksum_in_place(header_id) else return
  if unapplied.old_header != found and unapplied.checksum(header_id) != found {
    fail Damaged { what: "the journal wasn't written for this version of the index" }
  }
}

// Catches a journal in any format, if one of these pages shows a later post, edit or removal.
fn Pager.check_none_is_later(self, ids: [PageId]) {
  committed = counts_shown_by(header_id, pages.body_of(@read_sealed(header_id)))
  for id in ids {
    page = @page_in_place(id) else continue
    shown = counts_shown_by(id, pages.body_of(page))
    if shown.erasures > committed.erasures {
      fail Damaged { what: "the journal is from before a comment was edited or removed" }
    }

    if shown.comments > committed.comments {
      fail Damaged { what: "the journal is from before a comment was posted" }
    }
  }
}

// Catches a journal from before the counts that left the array's first page alone, if that page has
// been given its counts since. An empty `load` does that without raising them.
fn Pager.check_first_page_in_place(self, unapplied: Journal) {
  if unapplied.offsets.has(first_page_id) { return }
  found = @checksum_in_place(first_page_id) else return
  if @ledger.checksum(first_page_id) != found {
    fail Damaged { what: "the journal wasn't written for this version of the array" }
  }
}

// With counts, the journal has the first page of each file, and those show every change. Without
// them, or if one of the two is torn, any page may be the only sign of a later post.
fn Pager.pages_to_compare(self, unapplied: Journal, format: Format) -> List<PageId> {
  has_both_counts =
    format.has_counts and [header_id, first_page_id].all(id => @page_in_place(id) is not none)
  ids = if has_both_counts { unapplied.offsets.keys() } else { @all_pages_in_place() }

  // A sheet's checksums could pass for comments, and the commit may be moving the sheets.
  old_sheets = ledger.sheets_in_array_file(unapplied.old_sizes.array)
  ids.filter(id => not old_sheets.has(id) and not @ledger.is_sheet(id))
}

fn Pager.all_pages_in_place(self) -> List<PageId> {
  Region.all.flat_map(region => {
    List.filled_by(@file(region).size() / pages.page_size, number => PageId { region, number })
  })
}

// The page as its own file has it, or none if a commit has yet to write all of it.
fn Pager.page_in_place(self, id: PageId) -> List<u8>? {
  pages.read_sealed(@file(id.region), id.offset(), id) catch Damaged(_) { return none }
}

fn Pager.checksum_in_place(self, id: PageId) -> u32? { pages.checksum_in(try @page_in_place(id)) }
