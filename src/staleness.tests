test "the array's first page shows the counts that it was given, and no other page gets them" (
  counts: Counts,
) {
  no_cells: List<u8> = [0]
  first_page = pages.seal(first_page_id, with_counts(first_page_id, no_cells, counts))
  expect counts_shown_by(first_page_id, pages.body_of(first_page)) == counts
  expect with_counts(PageId { region: :array, number: 1 }, no_cells, counts) == no_cells
}
