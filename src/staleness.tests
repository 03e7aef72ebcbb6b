import system { FakeDisk }
import ./cells { Body, Comment }
import ./tampering { Snapshot, expect_refused, put_back, snapshot_with, torn }

with Fs, Disk, FileInfo, FileControl = FakeDisk.new()

test "the array's first page shows the counts that it was given, and no other page gets them" (
  counts: Counts,
) {
  no_cells: List<u8> = [0]
  first_page = pages.seal(first_page_id, with_counts(first_page_id, no_cells, counts))
  expect counts_shown_by(first_page_id, pages.body_of(first_page)) == counts
  expect with_counts(PageId { region: :array, number: 1 }, no_cells, counts) == no_cells
}

test "a journal that names no old header goes with any that doesn't show a later change" (
  ending: u32,
) {
  make_store()
  leave_journal(2)
  io.save("db/journal", tampering.journal_in(:before_counts, io.read("db/journal")))
  header = concat([List.filled(pages.body_size - 4, u8(0)), ending.le_bytes()])
  tampering.put_page(header_id, pages.seal(header_id, header))
  expect versions() == [2, 2, 2]
}

test "a sheet of the ledger isn't taken for later comments, wherever the journal moves it" {
  header = Index.empty().encode_header()
  (page_count, last_sheet) = each((2048, 2050), (1024, 1024), (1, 1024))
  {
    var pager = create("db")
    pager.commit(header, [ids[1], PageId { ..far_page, number: 1023 }], _ => [1])
    pager.apply_journal()
    pager.end_array_at(page_count)
    pager.commit(header, [PageId { ..far_page, number: page_count - 1 }], _ => [2])
  }

  // Checksums could happen to spell this.
  later = Comment { id: 99, depth: 0, body: Body { parent: none, author: "", text: "" } }
  for number in [1024, last_sheet] {
    id = PageId { ..far_page, number }
    tampering.put_page(id, pages.seal(id, concat([[1], cells.cut(later)[0].bytes])))
  }

  Fs.files["db/index"] = torn(Fs.files["db/index"])
  _ = open("db", :writing)
  expect read_page(PageId { ..far_page, number: page_count - 1 })[0] == 2
}

test "an old journal isn't applied to files that have grown since" {
  make_store()
  leave_journal(2)
  stale = copy Fs.files["db/journal"]
  {
    var pager = open("db", :writing)
    pager.commit([3], [PageId { region: :array, number: 2 }], _ => [3])
    pager.apply_journal()
  }

  expect_refused(snapshot_with(stale), "page 0 of the index is older than the rest of the store")
}

test "an old journal doesn't undo a later commit" {
  make_store()
  leave_journal(2)
  stale = copy Fs.files["db/journal"]
  leave_journal(3)
  _ = open("db", :writing)

  expect_refused(snapshot_with(stale), "the journal wasn't written for this version of the index")
  io.remove("db/journal")
  expect versions() == [3, 3, 3]
}

test "a journal is used with the files from just before or after it, and no others" (
  commits: Commits,
) {
  history = make_history(commits)
  for journal_version, wanted in history {
    for files_version, found in history {
      mixed = Snapshot { ..found, journal: wanted.journal }
      if journal_version - 1 <= files_version <= journal_version {
        put_back(mixed)
        expect read_page(header_id)[0] == journal_version
        _ = open("db", :writing)
        expect io.read("db/index") == wanted.index and io.read("db/array") == wanted.array
      } else {
        expect_refused(mixed)
      }
    }
  }
}
