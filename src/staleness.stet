// Telling the latest journal from one of another time, which would undo the later commits, or skip
// the ones in between. After a kill or a power cut, each page in place is from before the commit,
// is the journal's own, or is torn. So none can show an id or an erasure that the journal lacks.
part of pager

// How far a store has come. Every post, edit and removal raises one of these, and neither falls.
pub data Counts { comments: u32, erasures: u64 = 0 }

// The array's first page has the count of comments just after its cells, and ends with the other.
const erasures_offset = pages.body_size - 8

// Adds the counts to a page's encoded cells, if it's the array's first page.
pub fn with_counts(id: PageId, take contents: List<u8>, counts: Counts) -> List<u8> {
  claim (old contents).is_prefix_of(result)

  if id == first_page_id {
    contents.put_le32(counts.comments)
    contents.grow_to(erasures_offset, 0)
    contents.put_le64(counts.erasures)
  }

  contents
}

// How far this page shows the store to have come, by its counts or else by the ids that it has.
fn counts_shown_by(id: PageId, body: [u8]) -> Counts {
  if id.region == :index {
    return Counts {
      comments: index.newest_id_in(id.number, body),
      erasures: if id == header_id { Ledger.in_header(body)?.erasures else 0 } else { 0 },
    }
  }

  var shown = Counts { comments: 0 }
  if id == first_page_id { shown.erasures = body.load_le64(erasures_offset) }
  if array.decode_page(body) is some(page) {
    counted = if id == first_page_id { body.load_le32(array.encoded_size(page)) } else { 0 }
    shown.comments = max(counted, page.filter_map(cell => cell.head()?.id).max() else 0)
  }

  shown
}

fn Pager.check_journal_belongs(self) {
  if @unapplied is not some(unapplied) { return }
  if @checksum_in_place(header_id) is some(header) and not unapplied.goes_with(header) {
    fail Damaged { what: "the journal wasn't written for this version of the index" }
  }

  // That isn't enough if the header is torn or old too, or an earlier release wrote the journal.
  committed = counts_shown_by(header_id, pages.body_of(@read_sealed(header_id)))
  for id in @pages_to_compare(unapplied) {
    page = @page_in_place(id) else continue
    shown = counts_shown_by(id, pages.body_of(page))
    if shown.erasures > committed.erasures {
      fail Damaged { what: "the journal is from before a comment was edited or removed" }
    }

    if shown.comments > committed.comments {
      fail Damaged { what: "the journal is from before a comment was posted" }
    }
  }

  // An earlier release's journal may not have the first page, which even an empty `load` changes.
  if not (@ledger.is_blank() or unapplied.offsets.has(first_page_id))
      and @checksum_in_place(first_page_id) is some(found)
      and @ledger.checksum(first_page_id) != found {
    fail Damaged { what: "the journal wasn't written for this version of the array" }
  }
}

// This release's journal replaces the first page of each file, and those count every change. If one
// is torn, or an earlier release was at work, any page may be the only sign of a later post.
fn Pager.pages_to_compare(self, unapplied: Journal) -> List<PageId> {
  var ids = unapplied.offsets.keys()
  if unapplied.is_from_earlier_release()
      or [header_id, first_page_id].any(id => @page_in_place(id) is none) {
    ids = Region.all.flat_map(region => {
      List.filled_by(@file(region).size() / pages.page_size, number => PageId { region, number })
    })
  }

  ids.filter(id => not @may_be_sheet(id, unapplied.old_sizes))
}

// Whether one of the ledger's sheets is here, before the commit or after it.
fn Pager.may_be_sheet(self, id: PageId, old_sizes: OldSizes) -> Bool {
  // The array's own pages are a power of two in number, and fewer sheets than that follow them.
  old_pages = old_sizes.array / pages.page_size
  was_sheet =
    id.region == :array and id.number < old_pages and id.number >= 1 << (old_pages.bit_width() - 1)
  was_sheet or (not @ledger.is_blank() and @ledger.extent.sheet_in(id) is not none)
}
