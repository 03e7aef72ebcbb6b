// What the tests of whole commands share. They run the real main on a simulated machine.
import server/scenarios { CommandResult, main_host, read_file_bytes, run_command, write_file }
import ../cells { Id }
import ../main { with_machine }

pub fn output_of(command: Str) -> Text {
  result = run_command(command)
  expect result.exit_code == 0 and result.stderr == ""
  result.stdout
}

pub fn failure(exit_code: Int, message: Str) -> CommandResult {
  CommandResult { exit_code, stderr: "comments: {message}\n" }
}

pub fn contents_of(path: Str) -> List<u8> { read_file_bytes(path) else panic("the file is there") }

pub fn store_files() -> List<List<u8>?> {
  ["db/index", "db/array", "db/journal"].map(path => read_file_bytes(path))
}

pub fn array_pages() -> List<List<u8>> {
  contents_of("db/array").chunks(4096).map(page => copy page)
}

pub fn has_libel() -> Bool {
  store_files().any(file => file is some(saved) and saved.contains("libel"))
}

// A batch of comments that each take four cells.
pub fn batch_of(count: Int, parent: Id?) -> Text {
  field = if parent is some(id) { ", \"reply_to\": {id}" } else { "" }
  "\{\"author\": \"ann\", \"text\": \"{"x".repeat(200)}\"{field}}\n".repeat(count)
}

// What `show` prints before its footer.
pub fn shown(id: Str) -> Text { output_of("db show {id}").trim_end().cut_last('\n').0 + "\n" }

// Runs a change that only gets as far as its journal.
pub fn with_failing_disk(change: fn()) {
  // The journal's file and its folder are synced, and then the disk fails.
  main_host().edit_disk(disk => disk.syncs_before_failure = 2)
  change()
  main_host().edit_disk(disk => disk.syncs_before_failure = none)
}

// Runs a test's commands on a machine that has an empty store, named db.
pub fn with_store(scene: fn()) {
  with_machine(() => {
    expect output_of("db init") == ""
    scene()
  })
}

// A store of four pages, where a short reply to #1 fits in its page and a long one doesn't.
pub fn with_crowded_store(scene: fn()) {
  with_store(() => {
    write_file("batch", batch_of(32, none))
    _ = output_of("db load batch")
    scene()
  })
}

// A store of eight pages, where #33 is a long reply to #1, and #2 has many short ones.
pub fn with_long_reply(scene: fn()) {
  with_store(() => {
    _ = run_command("db load -", input: batch_of(3, none) + batch_of(29, 2))
    _ = output_of("db reply 1 bo {"libel,".repeat(900)}")
    scene()
  })
}

// The commands that look over either of those two stores. `check` follows every link, and these
// threads are read through theirs.
pub const reads: List<Text> = [
  "db show", "db show 1", "db show 9", "db show 32", "db check", "db map",
]

// #2 is quoted by #4, which is pages away from it.
pub fn with_distant_quotation(scene: fn()) {
  with_store(() => {
    _ = output_of("db post desk Budget")
    _ = output_of("db reply 1 ann 'A libel\nand more'")
    _ = output_of("db reply 2 bo {"y".repeat(20_000)}")
    expect output_of("db quote 2 cy Really") == "4\n"
    scene()
  })
}
