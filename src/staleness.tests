import system { FakeDisk }
import ./tampering

with Fs, Disk, FileInfo, FileControl = FakeDisk.new()

test "the array's first page shows the counts that it was given, and no other page gets them" (
  counts: Counts,
) {
  no_cells: List<u8> = [0]
  first_page = pages.seal(first_page_id, with_counts(first_page_id, no_cells, counts))
  expect counts_shown_by(first_page_id, pages.body_of(first_page)) == counts
  expect with_counts(PageId { region: :array, number: 1 }, no_cells, counts) == no_cells
}

test "a journal that names no old header goes with any that doesn't show a later change" (
  ending: u32,
) {
  make_store()
  leave_journal(2)
  io.save("db/journal", tampering.journal_in(:before_counts, io.read("db/journal")))
  header = concat([List.filled(pages.body_size - 4, u8(0)), ending.le_bytes()])
  tampering.put_page(header_id, pages.seal(header_id, header))
  expect versions() == [2, 2, 2]
}
