// What the commands report when a file is damaged, lost or old.
import server/scenarios { read_file_bytes, remove_file, run_command, write_file }
import ../tampering
import ./helpers {
  array_pages, batch_of, contents_of, failure, output_of, store_files, with_distant_quotation,
  with_failing_disk, with_store,
}

test "a damaged page is reported instead of shown" with scenarios {
  with_store(() => {
    _ = output_of("db post ann hello")
    saved = contents_of("db/array")
    write_file("db/array", saved.replace("hello", "jello"))
    damaged = failure(3, "the store is damaged: page 0 of the array fails its checksum")
    expect run_command("db show") == damaged
    expect run_command("db check") == damaged
    expect run_command("db reply 1 bo hi") == damaged
  })
}

test "a store whose index was emptied is damaged" with scenarios {
  with_store(() => {
    _ = output_of("db post ann hello")
    write_file("db/index", "")
    expect run_command("db check")
      == failure(3, "the store is damaged: page 0 of the index is missing")
  })
}

type Fate = kept | emptied | removed

fn Fate.apply_to(self, path: Str) {
  match self {
    :kept => {}
    :emptied => write_file(path, "")
    :removed => remove_file(path)
  }
}

test "whichever files are lost, the store is damaged, or else it can be made anew" with scenarios {
  (index, array) = (each(Fate.all), each(Fate.all))
  is_gone = index != :kept and array != :kept
  exit_code = if is_gone { 1 } else if index == array { 0 } else { 3 }
  with_store(() => {
    _ = output_of("db post ann hello")
    index.apply_to("db/index")
    array.apply_to("db/array")
    for command in ["show", "show 1", "check", "map", "post bo hi", "reply 1 bo hi", "load -"] {
      expect run_command("db {command}").exit_code == exit_code
    }

    before = (read_file_bytes("db/index"), read_file_bytes("db/array"))
    expect run_command("db init").exit_code == if is_gone { 0 } else { 1 }
    expect is_gone or (read_file_bytes("db/index"), read_file_bytes("db/array")) == before
  })
}

test "an old copy of a page is reported instead of shown" with scenarios {
  with_store(() => {
    _ = run_command("db load -", input: batch_of(1, none) + batch_of(299, 1))
    before = array_pages()
    expect run_command("db load -", input: batch_of(40, 100)).stdout == "posted #301 to #340\n"
    after = array_pages()
    expect after.size == before.size and after != before

    for number, stale in before {
      if stale == after[number] { continue }
      write_file(
        "db/array",
        (after[..number] + [stale] + after[number + 1..]).flat_map(page => page),
      )
      problem = "page {number} of the array isn't the version that the header expects"
      expect run_command("db show 1") == failure(3, "the store is damaged: {problem}")
    }
  })
}

test "an old copy of the quoted comment's page is reported instead of quoted" with scenarios {
  with_distant_quotation(() => {
    stale = copy array_pages()[0]
    _ = output_of("db edit 2 'A tribute'")
    write_file("db/array", ([stale] + array_pages()[1..]).flat_map(page => page))
    problem = "page 0 of the array isn't the version that the header expects"
    expect run_command("db show 4") == failure(3, "the store is damaged: {problem}")
  })
}

test "an old copy of the whole index is reported, and doesn't give a link away" with scenarios {
  with_store(() => {
    _ = run_command("db load -", input: batch_of(300, none))
    stale = contents_of("db/index")
    expect output_of("db reply 150 ann first") == "301\n"
    write_file("db/index", stale)

    problem = "page 0 of the array isn't the version that the header expects"
    expect run_command(each("db post bo second", "db show 301"))
      == failure(3, "the store is damaged: {problem}")
  })
}

type Disguise = damaged_header | old_index | earlier_format

test "an old journal is reported by every command, though the header can't rule it out"
    with scenarios {
  disguise = each(Disguise.all)
  with_store(() => {
    old_index = contents_of("db/index")
    with_failing_disk(() => _ = run_command("db post desk one"))
    stale = contents_of("db/journal")
    expect output_of("db post ann two") == "2\n" and output_of("db post bo three") == "3\n"

    write_file("db/journal", stale)
    match disguise {
      :damaged_header => write_file("db/index", tampering.torn(contents_of("db/index")))
      :old_index => write_file("db/index", old_index)
      :earlier_format => write_file("db/journal", tampering.journal_in(:before_counts, stale))
    }

    before = store_files()
    for command in [
      "show", "show 1", "show 2", "check", "map", "post cy four", "reply 1 cy four",
      "quote 1 cy four", "load -", "edit 1 four", "remove 1",
    ] {
      expect run_command("db {command}")
        == failure(3, "the store is damaged: the journal is from before a comment was posted")
      expect store_files() == before
    }
  })
}
