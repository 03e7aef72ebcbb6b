import random
import system { FakeDisk }
import ./cells { Body }
import ./index { NoSuchComment }
import ./inspection
import ./pager { Format }
import ./pages { PageId }
import ./tampering { Snapshot, expect_refused, put_back, snapshot_with, torn }

with Fs, Disk, FileInfo, FileControl = FakeDisk.new()

// The model is the list of comments, whose ids count from 1.
fn model_of(posts: [Body]) -> List<Comment> {
  var model = List<Comment>()
  for body in posts { add_to(edit model, body) }
  model
}

fn add_to(edit model: List<Comment>, body: Body) {
  depth = if body.parent is some(parent) { model[parent - 1].depth + 1 } else { 0 }
  model.push(Comment { id: Id(model.size + 1), depth, body })
}

// A thread is a comment, and then the thread of each reply to it, oldest first.
fn model_thread(model: [Comment], root: Id?) -> List<Comment> {
  var thread = List<Comment>()
  if root is some(id) { thread.push(model[id - 1]) }
  for comment in model {
    if comment.body.parent == root { thread.append(model_thread(model, comment.id)) }
  }

  thread
}

fn thread_of(edit store: Store, root: Id?) -> List<Comment> {
  var found = List<Comment>()
  if root is some(id) {
    thread = store.open_thread(id)
    found.push(thread.root)
    store.read_replies(thread, reply => found.push(reply))
  } else {
    store.read_discussions(comment => found.push(comment))
  }

  found
}

fn expect_same_as_model(posts: [Body]) { expect_store_is(model_of(posts)) }

fn expect_store_is(model: [Comment]) {
  expect inspection.check("db") == model.size
  var store = open_to_read("db")
  everything = model_thread(model, none)
  expect thread_of(edit store, none) == everything
  for comment in everything {
    reads_before = store.pager.array_reads
    thread = thread_of(edit store, comment.id)
    expect thread == model_thread(model, comment.id)

    // Only the page at each end, and one to see that the thread is over, can be poor value.
    expect store.pager.array_reads - reads_before
      <= thread.sum(each => cells.cut(each).size) / 16 + 3

    parent = comment.body.parent.map(id => model[id - 1])
    expect store.quoted_by(thread[0]) == if comment.quotes { parent } else { none }
  }
}

type Target = nobody | first | newest | any_of(u8)

table Length | bytes: Int {
  empty      | 0
  short      | 120
  long       | 900
  two_pages  | 5000
}

data Post { target: Target, length: Length, ends_run: Bool }

fn Post.body(self, posted: Int) -> Body {
  parent = if posted == 0 {
    none
  } else {
    match @target {
      :nobody => none
      :first => Id.of(1)
      :newest => Id.of(posted)
      :any_of(n) => Id.of(1 + Int(n) % posted)
    }
  }

  Body { parent, author: "author {posted + 1}", text: "x".repeat(@length.bytes) }
}

// This many long comments, and then the script's. Eight take several pages, so that a later post
// leaves most of them alone.
fn posts_after(long_count: Size, script: [Post]) -> List<Body> {
  var posts =
    List.filled(long_count, Post { target: :nobody, length: :long, ends_run: false }.body(0))
  for post in script { posts.push(post.body(posts.size)) }
  posts
}

fn post_all(bodies: [Body]) {
  expect change("db", (edit store) => for body in bodies { _ = store.post(Draft { body }) })
    == :in_place
}

fn run_against_model(script: [Post]) {
  _ = create("db")
  var posts = List<Body>(), saved = 0
  for post in script {
    posts.push(post.body(posts.size))
    if post.ends_run {
      post_all(posts[saved..])
      saved = posts.size
    }
  }

  post_all(posts[saved..])
  expect_same_as_model(posts)
}

test "every link leads to the thread that a plain model gives" (script: List<Post>) {
  run_against_model(script)
}

test "the model agrees after many redistributions" {
  var rng = random.new(each(1, 2, 3))
  run_against_model(List.filled_by(200, _ => Post {
    target: [Target.nobody, :first, :newest, :any_of(u8(rng.below(256))), :any_of(3)][rng.below(5)],
    length: if rng.below(4) == 0 { Length.all[rng.below(4)] } else { :short },
    ends_run: rng.below(10) == 0,
  }))
}

// A number picks one of the comments so far.
type Step =
  | post(Post)
  | quote(u8, Length)
  | edit_text(u8, Length)
  | remove(List<u8>)
  | remove_threads(List<u8>)

// Makes the same change to the store and to the model. No two steps write the same words.
fn Step.apply(self, edit model: List<Comment>, number: Int) {
  match self {
    :post(post) => {
      body = Body { ..post.body(model.size), text: words(number, post.length) }
      if body.parent is some(parent) and model[parent - 1].status == :removed {
        expect change("db", (edit store) => _ = store.post(Draft { body })) fails WasRemoved { .. }
        return
      }

      post_all([body])
      add_to(edit model, body)
    }
    :quote(pick, length) => {
      parent = picked(model, pick)
      body = Body { parent, author: "quoter", text: words(number, length) }
      quoting = Draft { body, quotes: true }
      if model[parent - 1].status == :removed {
        expect change("db", (edit store) => _ = store.post(quoting)) fails WasRemoved { .. }
        return
      }

      expect change("db", (edit store) => _ = store.post(quoting)) == :in_place
      add_to(edit model, body)
      model[model.size - 1].quotes = true
    }
    :edit_text(pick, length) => {
      (id, text) = (picked(model, pick), words(number, length))
      if model[id - 1].status == :removed {
        expect change("db", (edit store) => store.edit_text(id, text)) fails WasRemoved { .. }
        return
      }

      expect change("db", (edit store) => store.edit_text(id, text)) == :in_place
      model[id - 1].body.text = text
      model[id - 1].status = :edited
    }
    :remove(picks) => {
      ids = picks.map(pick => picked(model, pick))
      count = remove_from(edit model, ids)
      expect change("db", (edit store) => expect store.remove(ids) == count) == :in_place
    }
    :remove_threads(picks) => {
      roots = picks.map(pick => picked(model, pick))
      ids = roots.flat_map(root => model_thread(model, root).map(comment => comment.id))
      count = remove_from(edit model, ids)
      saved = change("db", (edit store) => expect store.remove(store.with_replies(roots)) == count)
      expect saved == :in_place
    }
  }
}

fn picked(model: [Comment], pick: u8) -> Id { Id(1 + Int(pick) % model.size) }

fn remove_from(edit model: List<Comment>, ids: [Id]) -> Int {
  count = model.count(comment => ids.has(comment.id) and comment.status != :removed)
  for id in ids {
    edit comment = model[id - 1]
    (comment.body.author, comment.body.text, comment.status) = ("", "", :removed)
    comment.quotes = false
  }

  count
}

fn words(number: Int, length: Length) -> Text { "<{number.zero_pad(4)}>".repeat(length.bytes / 6) }

// Makes a store of one comment, and returns its model.
fn start_model() -> List<Comment> {
  _ = create("db")
  post_all([reply_to(none)])
  model_of([reply_to(none)])
}

// Whatever isn't a cell's payload or a count is zeros, so no gap can keep erased words.
fn expect_no_stray_bytes() {
  expect Fs.files.keys().sorted() == ["db/array", "db/index"]
  saved = Fs.files["db/array"]
  for start in 0..saved.size by 4096 {
    page = saved[start..start + 4096]
    cells_end = 5 + 64 * Int(page[4])
    for at in 5..cells_end by 64 {
      expect page[at + 1 + Int(page[at] & 0x3f)..at + 64].all(byte => byte == 0)
    }

    gap = if start == 0 { page[cells_end + 4..4088] } else { page[cells_end..] }
    expect gap.all(byte => byte == 0)
  }
}

fn run_steps(steps: [Step]) {
  var model = start_model()
  for number, step in steps {
    step.apply(edit model, number)

    // The cells are all that the comments need, and the file is all that the pages need.
    fills = inspection.page_fills("db")
    expect fills.sum() == model.sum(comment => cells.cut(comment).size)
    expect fills.size == 1 or fills.all(fill => 4 * fill >= 63)
    expect Fs.files["db/array"].size == 4096 * fills.size
    expect_no_stray_bytes()
  }

  expect_store_is(model)
}

test "posts, edits and removals leave what a plain model gives" (steps: List<Step>) {
  run_steps(steps)
}

test "the model agrees as the array grows and shrinks, again and again" {
  var rng = random.new(each(1, 2, 3))
  run_steps(List.filled_by(240, number => {
    is_growing = number % 80 < 30
    length = Length.all[rng.below(2) + if is_growing { 2 } else { 0 }]
    pick = u8(rng.below(256))
    if is_growing and rng.below(3) == 0 {
      post = Post { target: :any_of(pick), length, ends_run: true }
      if number % 2 == 0 { Step.post(post) } else { Step.quote(pick, length) }
    } else if not is_growing and rng.below(8) == 0 {
      if rng.below(2) == 0 { :remove([pick, pick / 2]) } else { :remove_threads([pick]) }
    } else {
      :edit_text(pick, length)
    }
  }))
}

fn reply_to(parent: Id?) -> Body { Body { parent, author: "ann", text: "hello" } }

test "a change that fails saves none of its posts, and uses up no ids" {
  _ = create("db")
  expect change("db", (edit store) => {
    _ = store.post(Draft { body: reply_to(none) })
    _ = store.post(Draft { body: reply_to(2) })
  }) fails NoSuchComment { id: 2 }

  expect_same_as_model([])
  post_all([reply_to(none)])
  expect_same_as_model([reply_to(none)])
}

test "a reply is refused if the links and the array disagree about where it goes" {
  _ = create("db")
  post_all([reply_to(none)])
  stale_links = copy Fs.files["db/index"]
  post_all([reply_to(1)])
  Fs.files["db/index"] = stale_links
  expect change("db", (edit store) => _ = store.post(Draft { body: reply_to(1) })) fails Damaged {
    ..,
  }
}

test "a reply is refused if the links are wrong, though every page is the latest" {
  _ = create("db")
  var store = open("db", :writing)
  _ = store.post(Draft { body: reply_to(none) })
  stale_links = copy store.index
  _ = store.post(Draft { body: reply_to(1) })
  store.index = stale_links
  expect store.post(Draft { body: reply_to(1) }) fails Damaged {
    what: "the links say that a thread ends at #1, but it goes on",
  }
}

// Returns none if the store is reported as damaged.
fn thread_unless_damaged(root: Id?) -> List<Comment>? {
  {
    var store = open_to_read("db")
    thread_of(edit store, root)
  } catch Damaged(_) {
    return none
  }
}

data Abandoned {}

// The id that a post is given. The post isn't saved.
fn next_id() -> Id? {
  var given: Id? = none
  _ = change("db", (edit store) => {
    given = store.post(Draft { body: reply_to(none) })
    fail Abandoned {}
  }) catch Abandoned(_) {}

  given
}

// What has to hold of a damaged store that should have these comments.
fn expect_right_or_refused(model: [Comment]) {
  expect inspection.check("db") fails Damaged { .. }
  for comment in model {
    thread = thread_unless_damaged(comment.id)
    expect thread is none or thread == model_thread(model, comment.id)
  }

  given = next_id() catch Damaged(_) { none }
  expect given is none or given == Id(model.size + 1)
}

type ShortScript = List<Post> where it.size <= 6

test "with an old copy of any page, a thread is right or is refused, and no id is given twice" (
  earlier: ShortScript,
  later: ShortScript,
) {
  _ = create("db")
  posts = posts_after(0, earlier + later)
  post_all(posts[..earlier.size])
  stale_pages = tampering.all_pages()
  post_all(posts[earlier.size..])
  latest_pages = tampering.all_pages()

  for id, stale in stale_pages {
    if stale == latest_pages[id] { continue }
    tampering.put_page(id, stale)
    expect_right_or_refused(model_of(posts))
    tampering.put_page(id, latest_pages[id])
  }
}

// Makes a store of eight long comments, and then posts each of the script's by itself. Returns all
// the posts, and the files before each of the script's.
fn make_history(script: [Post]) -> (List<Body>, List<Map<Text, List<u8>>>) {
  _ = create("db")
  posts = posts_after(8, script)
  post_all(posts[..8])

  var history = List<Map<Text, List<u8>>>()
  for body in posts[8..] {
    history.push(Fs.files)
    post_all([body])
  }

  (posts, history)
}

test "with an old copy of either file, a thread is right or is refused, and no id is given twice" (
  script: ShortScript,
) {
  (posts, history) = make_history(script)
  for name in ["db/index", "db/array"] {
    latest = copy Fs.files[name]
    for stale in history {
      Fs.files[name] = stale[name]
      expect_right_or_refused(model_of(posts))
    }

    Fs.files[name] = latest
  }
}

type FewSteps = List<Step> where it.size <= 4

test "after edits and removals, no old copy of a page or a file gives a wrong thread" (
  steps: FewSteps,
) {
  set_time_limit(120s)
  var model = model_of(make_history([]).0), history = List<Map<Text, List<u8>>>()
  for number, step in steps {
    history.push(Fs.files)
    step.apply(edit model, number)
  }

  latest = copy Fs.files
  for stale in history {
    for name in ["db/index", "db/array"] {
      // The whole file is put back, and then each of its pages alone.
      var versions: List<List<u8>> = [stale[name]]
      for at in 0..min(stale[name].size, latest[name].size) by 4096 {
        versions.push(latest[name][..at] + stale[name][at..at + 4096] + latest[name][at + 4096..])
      }

      for version in versions.filter(file => file != latest[name]) {
        Fs.files[name] = version
        expect_right_or_refused(model)
      }

      Fs.files[name] = latest[name]
    }
  }
}

test "nothing is added to an old index, though the edit since was far from the first page" {
  _ = make_history([])
  stale = copy Fs.files["db/index"]
  _ = change("db", (edit store) => store.edit_text(8, "y".repeat(890)))
  Fs.files["db/index"] = stale
  expect change("db", (edit store) => _ = store.post(Draft { body: reply_to(1) })) fails Damaged {
    what: "page 0 of the array isn't the version that the header expects",
  }
}

fn journal_of_edit(text: Str) -> List<u8> { journal_of((edit store) => store.edit_text(1, text)) }

// Makes the change, and returns the journal that it had.
fn journal_of<E>(work: fn(edit Store) fails E) -> List<u8> {
  Fs.syncs_before_failure = 2  // These are of the journal's file and its folder.
  expect change("db", work) is :in_journal(_)
  Fs.syncs_before_failure = none
  left = copy Fs.files["db/journal"]
  _ = open("db", :writing)
  left
}

const from_before_erasure = "the journal is from before a comment was edited or removed"

test "an old journal is refused, though a later edit brought back the text from before it" {
  _ = start_model()
  _ = journal_of_edit("fair comment")
  stale = journal_of_edit("a libel")
  _ = journal_of_edit("fair comment")
  found = snapshot_with(stale)
  expect_refused(found, "the journal wasn't written for this version of the index")
  expect_refused(Snapshot { ..found, index: torn(found.index) }, from_before_erasure)
}

test "a journal in an earlier format is used until the first erasure, and is refused after it" {
  format = each(Format.before_counts, Format.before_ledger)
  _ = create("db")
  var model = model_of([reply_to(none)])
  stale = tampering.journal_in(format, journal_of_posts(:current, [reply_to(none)]))
  if not format.has_ledger { tampering.drop_ledger() }
  io.save("db/journal", stale)
  expect_store_is(model)

  each(Step.edit_text(0, :short), Step.remove([0])).apply(edit model, 0)
  expect_store_is(model)
  expect_refused(snapshot_with(stale), from_before_erasure)
}

// Posts as a release of this format did, and returns the journal that it had.
fn journal_of_posts(format: Format, bodies: [Body]) -> List<u8> {
  if format.has_counts {
    return journal_of((edit store) => for body in bodies { _ = store.post(Draft { body }) })
  }

  var store = open("db", :writing)
  for body in bodies { _ = store.post(Draft { body }) }
  changed = store.index.changed_pages() + store.array.changed_pages()
  store.pager.commit(store.index.encode_header(), changed, id => match id.region {
    :index => store.index.encode_changed(id.number)
    :array => store.array.encode_changed(id.number)
  })

  saved = tampering.journal_in(format, Fs.files["db/journal"])
  store.pager.apply_journal()
  if not format.has_ledger { tampering.drop_ledger() }
  saved
}

// The first version has this many long comments, and each of the others has one more post. Each has
// the journal that brought it about.
fn make_versions(format: Format, first_count: Size, script: [Post]) -> List<Snapshot> {
  _ = create("db")
  posts = posts_after(first_count, script)
  var versions: List<Snapshot> = [snapshot_with(journal_of_posts(format, posts[..first_count]))]
  for body in posts[first_count..] {
    versions.push(snapshot_with(journal_of_posts(format, [body])))
  }

  versions
}

type Mishap = kept | torn_first_page | old_first_page | old_file

fn Mishap.befall(self, file: [u8], stale: [u8]) -> List<u8> {
  match self {
    :kept => file
    :torn_first_page => torn(file)
    :old_first_page => stale[..4096] + file[4096..]
    :old_file => stale
  }
}

type FewPosts = List<Post> where it.size <= 3

test "an old journal is refused if either file is as the later changes left it" (
  format: Format,
  is_large: Bool,
  script: FewPosts,
) {
  var versions = make_versions(format, if is_large { 8 } else { 1 }, script)
  versions.push(snapshot_with(journal_of_edit("sorry")))

  for at, latest in versions {
    for age, stale in versions[..at] {
      found = Snapshot { ..latest, journal: stale.journal }

      // The other file may be put back from just before the journal was applied, or just after.
      for other in versions[..age + 1].last_items(2) {
        for mishap in Mishap.all {
          expect_refused(Snapshot { ..found, index: mishap.befall(found.index, other.index) })
          expect_refused(Snapshot { ..found, array: mishap.befall(found.array, other.array) })
        }
      }
    }
  }
}

test "with both first pages torn, any other page that has a later id gives an old journal away" {
  // The first shows only in the array's last page, and the second only in a link.
  (first_count, target) = each((8, Target.nobody), (1, Target.first))
  later = Post { target, length: :empty, ends_run: true }
  versions = make_versions(each(Format.all), first_count, [Post { ..later, target: :first }, later])
  index = versions[if target == :nobody { 1 } else { 2 }].index
  expect_refused(Snapshot { ..versions[1], index: torn(index), array: torn(versions[2].array) })
}

test "an old journal isn't written over a later post, though the index and first page are as old" {
  post = Post { target: :nobody, length: :empty, ends_run: true }
  versions = make_versions(each(Format.all), 8, [post, post])
  array = Mishap.old_first_page.befall(versions[2].array, versions[1].array)
  expect_refused(Snapshot { ..versions[1], array })
}

test "a journal from before the counts is refused once the first page has been given them" {
  post = Post { target: :nobody, length: :empty, ends_run: true }
  stale = copy make_versions(:before_counts, 8, [post])[1]
  post_all([])
  expect_refused(
    snapshot_with(stale.journal),
    "the journal wasn't written for this version of the array",
  )
}

// Each page that differs is as it was before, as it is after, or half of each.
fn partly_written(before: [u8], after: [u8], edit rng: random.Rng) -> List<u8> {
  var file = copy before
  file.grow_to(after.size, 0)
  for at in 0..after.size by 2048 {
    if rng.below(2) == 0 { file[at..at + 2048].copy_from(after[at..at + 2048]) }
  }

  file
}

test "the latest journal is used, however much of it has been written in place" (
  format: Format,
  is_large: Bool,
  script: FewPosts,
  seed: u16,
) {
  var rng = random.new(seed)
  first_count = if is_large { 8 } else { 1 }
  versions = make_versions(format, first_count, script)
  for at, after in versions[1..] {
    index = partly_written(versions[at].index, after.index, edit rng)
    array = partly_written(versions[at].array, after.array, edit rng)
    put_back(Snapshot { ..after, index, array })
    expect_store_is(model_of(posts_after(first_count, script[..at + 1])))
    _ = open("db", :writing)
    expect io.read("db/index") == after.index and io.read("db/array") == after.array
  }
}

test "an index from before the ledger is refused after an erasure" {
  var model = start_model()
  tampering.drop_ledger()
  stale = copy Fs.files["db/index"]
  each(Step.edit_text(0, :short), Step.remove([0])).apply(edit model, 0)
  Fs.files["db/index"] = stale
  expect open("db", each(Access.all)) fails Damaged {
    what: "comment #1 has changed since the header was written",
  }
}

test "an old header is noticed when the new links all went in a new page" {
  _ = create("db")
  post_all(List.filled(511, reply_to(none)))
  stale = tampering.all_pages()[pages.header_id]
  post_all([reply_to(none)])
  tampering.put_page(pages.header_id, stale)
  expect open("db", each(Access.all)) fails Damaged {
    what: "page 0 of the index is older than the rest of the store",
  }
}

test "an old header is noticed when the new link is all zeros" {
  _ = create("db")
  (count, parent) = each((1, Id.of(0)), (600, Id.of(1)))
  post_all(List.filled(count, reply_to(none)))
  stale = tampering.all_pages()
  post_all([reply_to(parent)])
  last_links = PageId { region: :index, number: 1 + count / 511 }
  expect tampering.all_pages()[last_links] == stale[last_links]

  tampering.put_page(pages.header_id, stale[pages.header_id])
  expect thread_unless_damaged(Id(count + 1)) is none
  expect change("db", (edit store) => _ =
    store.post(Draft { body: reply_to(none) })) fails Damaged { .. }
}

test "old copies are noticed in a store whose ledger has outgrown the header, and has moved" {
  set_time_limit(120s)
  _ = create("db")
  long = Body { parent: none, author: "", text: "x".repeat(1_600_000) }
  post_all([long])
  if each(false, true) { tampering.drop_ledger() }
  post_all([long, reply_to(none)])
  stale_pages = tampering.all_pages()
  post_all([reply_to(3)])
  expect inspection.check("db") == 4

  var changed = List<Text>()
  for id, latest in tampering.all_pages() {
    if latest == stale_pages[id] { continue }
    changed.push("{id.region} {id.number}")
    tampering.put_page(id, stale_pages[id])
    if id == (PageId { region: :array, number: 0 }) {
      expect next_id() fails Damaged { .. }  // The thread isn't in this page.
    } else {
      expect thread_unless_damaged(3) is none
    }

    tampering.put_page(id, latest)
  }

  // The array has 2,048 pages, and the reply cost one sheet to save and one to read.
  expect changed == ["index 0", "index 1", "array 0", "array 2047", "array 2050"]
  var store = open_to_read("db")
  expect thread_of(edit store, 3).size == 2 and store.pager.array_reads == 2
}

test "a store with no ledger can be read, and gets one with its next post" {
  _ = create("db")
  posts: List<Body> = [reply_to(none), reply_to(1), reply_to(1)]
  post_all(posts[..2])
  tampering.drop_ledger()
  files = copy Fs.files
  expect_same_as_model(posts[..2])
  expect Fs.files == files

  post_all(posts[2..])
  expect not pager.open("db", :reading).ledger.is_blank()
  expect_same_as_model(posts)
}

test "an old copy of a page is noticed in a store with no ledger" {
  _ = create("db")
  post_all([reply_to(none)])
  stale = copy Fs.files["db/array"]
  post_all([reply_to(1)])
  tampering.drop_ledger()
  Fs.files["db/array"] = stale
  expect open("db", each(Access.all)) fails Damaged { what: "comment #2 is missing" }
}

fn is_on_disk(word: Str) -> Bool { Fs.files.any((_, saved) => saved.contains(word)) }

// A store whose libel is also in the files that two killed writers were making into journals.
fn make_libel() {
  _ = create("db")
  post_all([Body { parent: none, author: "ann", text: "libel ".repeat(2000) }, reply_to(1)])
  for name in ["380681e886cb2118", "0123456789abcdef"] {
    io.save("db/.journal.{name}.saving~", "libel")
  }
}

fn erase_libel(is_removal: Bool) -> Saved {
  change("db", (edit store) => {
    if is_removal { _ = store.remove([1]) } else { store.edit_text(1, "fair comment") }
  })
}

test "whichever operation fails, words are gone for good once a change is in place" {
  make_libel()
  Fs.failing_changes = [each(0..24)]
  outcome: Saved? = some(erase_libel(each(false, true))) catch _ { none }
  Fs.failing_changes = []
  saved = outcome else return
  if saved is :in_journal(_) { post_all([reply_to(2)]) }
  expect not is_on_disk("libel")
  Disk.restart(each(0..4))
  expect not is_on_disk("libel")
}
