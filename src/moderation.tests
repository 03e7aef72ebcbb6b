import random
import system { FakeDisk }
import ./cells { Body }
import ./inspection
import ./models { Length, Post, Step, expect_store_is, post_all, reply_to, start_model }

with Fs, Disk, FileInfo, FileControl = FakeDisk.new()

// Whatever isn't a cell's payload or a count is zeros, so no gap can keep erased words.
fn expect_no_stray_bytes() {
  expect Fs.files.keys().sorted() == ["db/array", "db/index"]
  saved = Fs.files["db/array"]
  for start in 0..saved.size by 4096 {
    page = saved[start..start + 4096]
    cells_end = 5 + 64 * Int(page[4])
    for at in 5..cells_end by 64 {
      expect page[at + 1 + Int(page[at] & 0x3f)..at + 64].all(byte => byte == 0)
    }

    gap = if start == 0 { page[cells_end + 4..4088] } else { page[cells_end..] }
    expect gap.all(byte => byte == 0)
  }
}

fn run_steps(steps: [Step]) {
  var model = start_model()
  for number, step in steps {
    step.apply(edit model, number)

    // The cells are all that the comments need, and the file is all that the pages need.
    fills = inspection.page_fills("db")
    expect fills.sum() == model.sum(comment => cells.cut(comment).size)
    expect fills.size == 1 or fills.all(fill => 4 * fill >= 63)
    expect Fs.files["db/array"].size == 4096 * fills.size
    expect_no_stray_bytes()
  }

  expect_store_is(model)
}

test "posts, edits and removals leave what a plain model gives" (steps: List<Step>) {
  run_steps(steps)
}

test "the model agrees as the array grows and shrinks, again and again" {
  var rng = random.new(each(1, 2, 3))
  run_steps(List.filled_by(240, number => {
    is_growing = number % 80 < 30
    length = Length.all[rng.below(2) + if is_growing { 2 } else { 0 }]
    pick = u8(rng.below(256))
    if is_growing and rng.below(3) == 0 {
      post = Post { target: :any_of(pick), length, ends_run: true }
      if number % 2 == 0 { Step.post(post) } else { Step.quote(pick, length) }
    } else if not is_growing and rng.below(8) == 0 {
      if rng.below(2) == 0 { :remove([pick, pick / 2]) } else { :remove_threads([pick]) }
    } else {
      :edit_text(pick, length)
    }
  }))
}

fn is_on_disk(word: Str) -> Bool { Fs.files.any((_, saved) => saved.contains(word)) }

// A store whose libel is also in the files that two killed writers were making into journals.
fn make_libel() {
  _ = create("db")
  post_all([Body { parent: none, author: "ann", text: "libel ".repeat(2000) }, reply_to(1)])
  for name in ["380681e886cb2118", "0123456789abcdef"] {
    io.save("db/.journal.{name}.saving~", "libel")
  }
}

fn erase_libel(is_removal: Bool) -> Saved {
  change("db", (edit store) => {
    if is_removal { _ = store.remove([1]) } else { store.edit_text(1, "fair comment") }
  })
}

test "whichever operation fails, words are gone for good once a change is in place" {
  make_libel()
  Fs.failing_changes = [each(0..24)]
  outcome: Saved? = some(erase_libel(each(false, true))) catch _ { none }
  Fs.failing_changes = []
  saved = outcome else return
  if saved is :in_journal(_) { post_all([reply_to(2)]) }
  expect not is_on_disk("libel")
  Disk.restart(each(0..4))
  expect not is_on_disk("libel")
}
