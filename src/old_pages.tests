// Stores in which an old copy of a page or a file has been put back.
import system { FakeDisk }
import ./cells { Body, Comment, Draft, Id }
import ./inspection
import ./models {
  Post, Step, expect_same_as_model, model_of, model_thread, post_all, posts_after, reply_to,
  start_model, thread_of,
}
import ./pager { Access }
import ./pages { Damaged, PageId }
import ./store { change, create, open_db, open_to_read }
import ./tampering

with Fs, Disk, FileInfo, FileControl = FakeDisk.new()

// Returns none if the store is reported as damaged.
fn thread_unless_damaged(root: Id?) -> List<Comment>? {
  {
    var store = open_to_read("db")
    thread_of(edit store, root)
  } catch Damaged(_) {
    return none
  }
}

fn try_to_post(parent: Id?) {
  _ = change("db", (edit store) => _ = store.post(Draft { body: reply_to(parent) }))
}

data Abandoned {}

// The id that a post is given. The post isn't saved.
fn next_id() -> Id? {
  var given: Id? = none
  _ = change("db", (edit store) => {
    given = store.post(Draft { body: reply_to(none) })
    fail Abandoned {}
  }) catch Abandoned(_) {}

  given
}

// What has to hold of a damaged store that should have these comments.
fn expect_right_or_refused(model: [Comment]) {
  expect inspection.check("db") fails Damaged { .. }
  for comment in model {
    thread = thread_unless_damaged(comment.id)
    expect thread is none or thread == model_thread(model, comment.id)
  }

  given = next_id() catch Damaged(_) { none }
  expect given is none or given == Id(model.size + 1)
}

type ShortScript = List<Post> where it.size <= 6

test "with an old copy of any page, a thread is right or is refused, and no id is given twice" (
  earlier: ShortScript,
  later: ShortScript,
) {
  _ = create("db")
  posts = posts_after(0, earlier + later)
  post_all(posts[..earlier.size])
  stale_pages = tampering.all_pages()
  post_all(posts[earlier.size..])
  latest_pages = tampering.all_pages()

  for id, stale in stale_pages {
    if stale == latest_pages[id] { continue }
    tampering.put_page(id, stale)
    expect_right_or_refused(model_of(posts))
    tampering.put_page(id, latest_pages[id])
  }
}

// Makes a store of eight long comments, and then posts each of the script's by itself. Returns all
// the posts, and the files before each of the script's.
fn make_history(script: [Post]) -> (List<Body>, List<Map<Text, List<u8>>>) {
  _ = create("db")
  posts = posts_after(8, script)
  post_all(posts[..8])

  var history = List<Map<Text, List<u8>>>()
  for body in posts[8..] {
    history.push(Fs.files)
    post_all([body])
  }

  (posts, history)
}

test "with an old copy of either file, a thread is right or is refused, and no id is given twice" (
  script: ShortScript,
) {
  (posts, history) = make_history(script)
  for name in ["db/index", "db/array"] {
    latest = copy Fs.files[name]
    for stale in history {
      Fs.files[name] = stale[name]
      expect_right_or_refused(model_of(posts))
    }

    Fs.files[name] = latest
  }
}

type FewSteps = List<Step> where it.size <= 4

test "after edits and removals, no old copy of a page or a file gives a wrong thread" (
  steps: FewSteps,
) {
  set_time_limit(120s)
  var model = model_of(make_history([]).0), history = List<Map<Text, List<u8>>>()
  for number, step in steps {
    history.push(Fs.files)
    step.apply(edit model, number)
  }

  latest = copy Fs.files
  for stale in history {
    for name in ["db/index", "db/array"] {
      // The whole file is put back, and then each of its pages alone.
      var versions: List<List<u8>> = [stale[name]]
      for at in 0..min(stale[name].size, latest[name].size) by 4096 {
        versions.push(latest[name][..at] + stale[name][at..at + 4096] + latest[name][at + 4096..])
      }

      for version in versions.filter(file => file != latest[name]) {
        Fs.files[name] = version
        expect_right_or_refused(model)
      }

      Fs.files[name] = latest[name]
    }
  }
}

test "nothing is added to an old index, though the edit since was far from the first page" {
  _ = make_history([])
  stale = copy Fs.files["db/index"]
  _ = change("db", (edit store) => store.edit_text(8, "y".repeat(890)))
  Fs.files["db/index"] = stale
  expect try_to_post(1) fails Damaged {
    what: "page 0 of the array isn't the version that the header expects",
  }
}

test "a reply isn't placed by the links in an old copy of the index" {
  _ = start_model()
  stale = copy Fs.files["db/index"]
  post_all([reply_to(1)])
  Fs.files["db/index"] = stale
  expect try_to_post(1) fails Damaged {
    what: "page 0 of the array isn't the version that the header expects",
  }
}

test "an index from before the ledger is refused after an erasure" {
  var model = start_model()
  tampering.drop_ledger()
  stale = copy Fs.files["db/index"]
  each(Step.edit_text(0, :short), Step.remove([0])).apply(edit model, 0)
  Fs.files["db/index"] = stale
  expect open_db(each(Access.all)) fails Damaged {
    what: "comment #1 has changed since the header was written",
  }
}

test "an old header is noticed when the new links all went in a new page" {
  _ = create("db")
  post_all(List.filled(511, reply_to(none)))
  stale = tampering.all_pages()[pages.header_id]
  post_all([reply_to(none)])
  tampering.put_page(pages.header_id, stale)
  expect open_db(each(Access.all)) fails Damaged {
    what: "page 0 of the index is older than the rest of the store",
  }
}

test "an old header is noticed when the new link is all zeros" {
  _ = create("db")
  (count, parent) = each((1, Id.of(0)), (600, Id.of(1)))
  post_all(List.filled(count, reply_to(none)))
  stale = tampering.all_pages()
  post_all([reply_to(parent)])
  last_links = PageId { region: :index, number: 1 + count / 511 }
  expect tampering.all_pages()[last_links] == stale[last_links]

  tampering.put_page(pages.header_id, stale[pages.header_id])
  expect thread_unless_damaged(Id(count + 1)) is none
  expect try_to_post(none) fails Damaged { .. }
}

test "old copies are noticed in a store whose ledger has outgrown the header, and has moved" {
  set_time_limit(120s)
  _ = create("db")
  long = Body { parent: none, author: "", text: "x".repeat(1_600_000) }
  post_all([long])
  if each(false, true) { tampering.drop_ledger() }
  post_all([long, reply_to(none)])
  stale_pages = tampering.all_pages()
  post_all([reply_to(3)])
  expect inspection.check("db") == 4

  var changed = List<Text>()
  for id, latest in tampering.all_pages() {
    if latest == stale_pages[id] { continue }
    changed.push("{id.region} {id.number}")
    tampering.put_page(id, stale_pages[id])
    if id == (PageId { region: :array, number: 0 }) {
      expect next_id() fails Damaged { .. }  // The thread isn't in this page.
    } else {
      expect thread_unless_damaged(3) is none
    }

    tampering.put_page(id, latest)
  }

  // The array has 2,048 pages, and the reply cost one sheet to save and one to read.
  expect changed == ["index 0", "index 1", "array 0", "array 2047", "array 2050"]
  var store = open_to_read("db")
  expect thread_of(edit store, 3).size == 2 and store.pager.array_reads == 2
}

test "a store with no ledger can be read, and gets one with its next post" {
  _ = create("db")
  posts: List<Body> = [reply_to(none), reply_to(1), reply_to(1)]
  post_all(posts[..2])
  tampering.drop_ledger()
  files = copy Fs.files
  expect_same_as_model(posts[..2])
  expect Fs.files == files

  post_all(posts[2..])
  expect not pager.open("db", :reading).ledger.is_blank()
  expect_same_as_model(posts)
}

test "an old copy of a page is noticed in a store with no ledger" {
  _ = create("db")
  post_all([reply_to(none)])
  stale = copy Fs.files["db/array"]
  post_all([reply_to(1)])
  tampering.drop_ledger()
  Fs.files["db/array"] = stale
  expect open_db(each(Access.all)) fails Damaged { what: "comment #2 is missing" }
}
