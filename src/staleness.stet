// Telling the latest journal from one of another time, which would undo the later commits, or skip
// the ones in between. After a kill or a power cut, each page in place is from before the commit,
// is the journal's own, or is torn. So none can show an id or an erasure that the journal lacks.
part of pager

// How far a store has come. Every post, edit and removal raises one of these, and neither falls.
pub data Counts { comments: u32, erasures: u64 = 0 }

// The array's first page has the count of comments just after its cells, and ends with the other.
const erasures_offset = pages.body_size - 8

// Adds the counts to a page's encoded cells, if it's the array's first page.
pub fn with_counts(id: PageId, take contents: List<u8>, counts: Counts) -> List<u8> {
  claim (old contents).is_prefix_of(result)

  if id == first_page_id {
    contents.put_le32(counts.comments)
    contents.grow_to(erasures_offset, 0)
    contents.put_le64(counts.erasures)
  }

  contents
}

// How far this page shows the store to have come, by its counts or else by the ids that it has.
fn counts_shown_by(id: PageId, body: [u8]) -> Counts {
  if id.region == :index {
    return Counts {
      comments: index.newest_id_in(id.number, body),
      erasures: if id == header_id { Ledger.in_header(body)?.erasures else 0 } else { 0 },
    }
  }

  var shown = Counts { comments: 0 }
  if id == first_page_id { shown.erasures = body.load_le64(erasures_offset) }
  if array.decode_page(body) is some(page) {
    counted = if id == first_page_id { body.load_le32(array.encoded_size(page)) } else { 0 }
    shown.comments = max(counted, page.filter_map(cell => cell.head()?.id).max() else 0)
  }

  shown
}

// An old copy of a page passes its own checksum, but the ledger has that of the latest version.
fn Pager.check_against_ledger(self, id: PageId, page: [u8]) {
  if @ledger.checksum(id) != pages.checksum_in(page) {
    fail id.damaged("isn't the version that the header expects")
  }
}

// A file is only longer than the header says until the journal that shortens it has been applied.
fn Pager.check_file_sizes(self) {
  if @ledger.is_blank() { return }
  for region in Region.all {
    before_commit = @unapplied?.old_sizes.of(region) else 0
    if @file(region).size() > max(@ledger.extent.file_size(region), before_commit) {
      fail header_id.damaged("is older than the rest of the store")
    }
  }
}

// Nothing has the header's checksum, so this tries its ledger on the pages that a later commit
// would have changed. The counts always change the array's first page. Without them, a post may
// only have changed the last page of links.
pub fn Pager.check_header_is_latest(edit self, links: Index) {
  if links.last_page_if_unread() is some(id) { _ = @read(id) }
  _ = @read(first_page_id)
}

// Gives a ledger to a store that has none, for the next commit to save. Only a check of the whole
// store can show that none of its pages is an old copy. Reads are counted from after that.
pub fn Pager.adopt(edit self) {
  _ = inspection.check_files(edit self)
  links = Index.load(edit self)
  array_pages = Array.of_height(links.array_height()).page_count()
  @ledger = @ledger_of_files(Extent { index: links.page_count(), array: array_pages })
  (@index_reads, @array_reads) = (0, 0)
}

// Takes every page as it is.
fn Pager.ledger_of_files(self, extent: Extent) -> Ledger {
  var started = Ledger.blank()
  started.grow_to(extent)
  for (region, count) in [(Region.index, extent.index), (Region.array, extent.array)] {
    for number in 0..count {
      id = PageId { region, number }
      if id != header_id { started.record(id, pages.checksum_in(@read_sealed(id))) }
    }
  }

  started
}

fn Pager.check_journal_belongs(self) {
  if @unapplied is not some(unapplied) { return }
  if @checksum_in_place(header_id) is some(header) and not unapplied.goes_with(header) {
    fail Damaged { what: "the journal wasn't written for this version of the index" }
  }

  // That isn't enough if the header is torn or old too, or an earlier release wrote the journal.
  committed = counts_shown_by(header_id, pages.body_of(@read_sealed(header_id)))
  for id in @pages_to_compare(unapplied) {
    page = @page_in_place(id) else continue
    shown = counts_shown_by(id, pages.body_of(page))
    if shown.erasures > committed.erasures {
      fail Damaged { what: "the journal is from before a comment was edited or removed" }
    }

    if shown.comments > committed.comments {
      fail Damaged { what: "the journal is from before a comment was posted" }
    }
  }

  // An earlier release's journal may not have the first page, which even an empty `load` changes.
  if not (@ledger.is_blank() or unapplied.offsets.has(first_page_id))
      and @checksum_in_place(first_page_id) is some(found)
      and @ledger.checksum(first_page_id) != found {
    fail Damaged { what: "the journal wasn't written for this version of the array" }
  }
}

// This release's journal replaces the first page of each file, and those count every change. If one
// is torn, or an earlier release was at work, any page may be the only sign of a later post.
fn Pager.pages_to_compare(self, unapplied: Journal) -> List<PageId> {
  var ids = unapplied.offsets.keys()
  if unapplied.is_from_earlier_release()
      or [header_id, first_page_id].any(id => @page_in_place(id) is none) {
    ids = Region.all.flat_map(region => {
      List.filled_by(@file(region).size() / pages.page_size, number => PageId { region, number })
    })
  }

  ids.filter(id => not @may_be_sheet(id, unapplied.old_sizes))
}

// Whether one of the ledger's sheets is here, before the commit or after it.
fn Pager.may_be_sheet(self, id: PageId, old_sizes: OldSizes) -> Bool {
  // The array's own pages are a power of two in number, and fewer sheets than that follow them.
  old_pages = old_sizes.array / pages.page_size
  was_sheet =
    id.region == :array and id.number < old_pages and id.number >= 1 << (old_pages.bit_width() - 1)
  was_sheet or (not @ledger.is_blank() and @ledger.extent.sheet_in(id) is not none)
}
