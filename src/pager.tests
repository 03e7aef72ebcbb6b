import system { FakeDisk }
import ./pages { Damaged, page_size }
import ./tampering { Snapshot, expect_refused, snapshot_with }

with Fs, Disk, FileInfo, FileControl = FakeDisk.new()

const ids: List<PageId> = [
  PageId { region: :index, number: 0 },
  PageId { region: :array, number: 0 },
  PageId { region: :array, number: 1 },
]

// Each page says which it is, and which commit wrote it.
fn write_version(edit pager: Pager, version: u8) {
  pager.commit([version], ids[1..], id => [version, u8(Int(id.region)), u8(id.number)])
}

fn make_store() {
  var pager = create("db")
  write_version(edit pager, 1)
  pager.apply_journal()
}

// Commits, and stops there as a killed writer would.
fn leave_journal(version: u8) {
  var pager = open("db", :writing)
  write_version(edit pager, version)
}

fn read_page(id: PageId) -> List<u8> {
  var pager = open("db", :reading)
  pager.read(id)
}

test "pages read back, and each read is counted" {
  make_store()
  var pager = open("db", :reading)
  expect ids.map(id => copy pager.read(id)[..4]) == [[1, 0, 0, 0], [1, 1, 0, 0], [1, 1, 1, 0]]
  expect pager.index_reads == 1 and pager.array_reads == 2
}

test "a folder is a store from its first commit on" {
  expect open("db", :writing) fails FolderError.not_a_store
  _ = create("db")
  expect open("db", :reading) fails FolderError.not_a_store
  make_store()
  expect create("db") fails FolderError.already_a_store
}

test "a change to any byte of a page is noticed" (at: u16, bit: u8) {
  make_store()
  Fs.files["db/array"][Int(at) % page_size] ^= u8(1) << (bit % 8)
  expect read_page(ids[1]) fails Damaged { what: "page 0 of the array fails its checksum" }
}

test "a page that's in the wrong place or cut short is noticed" {
  make_store()
  Fs.files["db/array"].remove_range(0, page_size)
  expect read_page(ids[1]) fails Damaged { what: "page 0 of the array fails its checksum" }
  expect read_page(ids[2]) fails Damaged { what: "page 1 of the array is missing" }
}

fn versions() -> List<u8> { ids.map(id => read_page(id)[0]) }

test "a reader sees a commit that's only in the journal, and the next writer applies it" {
  make_store()
  leave_journal(2)
  files = copy Fs.files
  expect versions() == [2, 2, 2]
  expect Fs.files == files

  _ = open("db", :writing)
  expect not Fs.files.has("db/journal")
  expect versions() == [2, 2, 2]
}

// Commits version 2 and applies it, but cuts the power after each operation in turn, and tries this
// many choices of what the disk loses. Returns the version that the header then has.
fn version_after_power_cut<E>(loss_choices: Int, commit: fn(edit Pager) fails E) -> u8 {
  Disk.power_loss_after = each(0..16)
  var is_committed = false
  {
    var pager = open("db", :writing)
    commit(edit pager)
    is_committed = true
    pager.apply_journal()
  } catch _ {}

  Disk.restart(each(0..loss_choices))

  version = read_page(header_id)[0]
  expect version == 2 or (version == 1 and not is_committed)
  version
}

test "a power cut leaves all of a commit or none of it" {
  make_store()
  version = version_after_power_cut(10, (edit pager) => write_version(edit pager, 2))
  expect versions() == [version, version, version]
  _ = open("db", :writing)
  expect versions() == [version, version, version]
}

test "a damaged journal is reported, and is never dropped" (at: u16, is_cut: Bool) {
  make_store()
  leave_journal(2)
  edit saved = Fs.files["db/journal"]
  position = Int(at) % saved.size
  if is_cut { saved.truncate(position) } else { saved[position] ^= 1 }
  expect open("db", :writing) fails Damaged { .. }
  expect Fs.files.has("db/journal")
}

test "a failed commit changes nothing, unless it says that it may have" {
  make_store()
  Fs.failing_changes = [each(0..8)]
  var may_be_saved = true
  leave_journal(2) catch e { may_be_saved = e is MaybeSaved(_) }
  Fs.failing_changes = []
  expect versions() == if may_be_saved { [2, 2, 2] } else { [1, 1, 1] }
}

test "pages that a failed sync lost at the end of a file are durable after recovery" {
  {
    var pager = create("db")
    write_version(edit pager, 1)
    Fs.syncs_before_failure = each(0, 1)
    expect pager.apply_journal() fails io.Error { .. }
  }

  Fs.syncs_before_failure = none
  _ = open("db", :writing)
  io.sync("db")
  Disk.restart(each(0..4))
  expect versions() == [1, 1, 1]
}

test "what a reader has seen in a killed writer's journal survives a power cut" {
  make_store()
  leave_journal(2)

  // This is how things stand if the writer is killed just after the rename.
  io.rename("db/journal", "db/unfinished")
  io.rename("db/unfinished", "db/journal", durable: false)

  expect versions() == [2, 2, 2]
  Disk.restart(each(0..4))
  expect versions() == [2, 2, 2]
}

// The header has the checksums of only the array's first 512 pages.
const far_page = PageId { region: :array, number: 512 }

test "a power cut leaves all of a commit or none of it, when the ledger's sheets move" {
  make_store()
  {
    var pager = open("db", :writing)
    pager.commit([1], [far_page], _ => [1])
    pager.apply_journal()
  }

  // This page takes the place of the sheet that has the other's checksum.
  next_page = PageId { ..far_page, number: 513 }
  version = version_after_power_cut(4, (edit pager) => pager.commit([2], [next_page], _ => [2]))
  for access in Access.all {
    var pager = open("db", access)
    expect pager.read(header_id)[0] == version and pager.read(far_page)[0] == 1
    if version == 2 { expect pager.read(next_page)[0] == 2 }
  }
}

test "a power cut leaves all of a commit or none of it, when the array gets shorter" {
  make_store()
  {
    var pager = open("db", :writing)
    pager.commit([1], [far_page, PageId { ..far_page, number: 514 }], _ => [1])
    pager.apply_journal()
  }

  // The sheet that has the far page's checksum either moves up, or is dropped.
  (page_count, file_pages) = each((513, 514), (2, 2))
  version = version_after_power_cut(4, (edit pager) => {
    pager.end_array_at(page_count)
    pager.commit([2], [ids[1]], _ => [2])
  })

  for access in Access.all {
    var pager = open("db", access)
    expect ids.map(id => pager.read(id)[0]) == [version, version, 1]
    if version == 1 or page_count == 513 { expect pager.read(far_page)[0] == 1 }
  }

  expect Fs.files["db/array"].size == page_size * if version == 2 { file_pages } else { 516 }
}

// For each commit, how many pages the array has, all of which it writes.
type Commits = List<FewPages> where it.size <= 5
type FewPages = Int where 1 <= it <= 3

// The files once each commit is in place, with the journal that it had.
fn make_history(commits: Commits) -> List<Snapshot> {
  var pager = create("db"), history = List<Snapshot>()
  for version, count in commits {
    written = List.filled_by(count, number => PageId { region: :array, number })
    pager.end_array_at(count)
    pager.commit([u8(version)], written, _ => [u8(version)])
    saved = io.read("db/journal")
    pager.apply_journal()
    history.push(snapshot_with(saved))
  }

  history
}

test "a damaged journal isn't half applied" {
  make_store()
  leave_journal(2)
  edit saved = Fs.files["db/journal"]
  saved[saved.size - page_size - 1] ^= 1  // This is in the second of its three pages.
  expect open("db", :writing) fails Damaged { .. }

  io.remove("db/journal")
  expect versions() == [1, 1, 1]
}

test "wherever a journal is damaged, no file changes" (commits: Commits, at: u16, is_cut: Bool) {
  history = make_history(commits)
  for version, snapshot in history {
    var damaged = copy snapshot.journal
    position = Int(at) % damaged.size
    if is_cut { damaged.truncate(position) } else { damaged[position] ^= 1 }

    // A power cut can bring back a journal that has been applied.
    for found in history[..version + 1].last_items(2) {
      expect_refused(Snapshot { ..found, journal: damaged }, accesses: [:writing])
    }
  }
}
