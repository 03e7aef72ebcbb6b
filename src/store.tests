import random
import system { FakeDisk }
import ./cells { Body }
import ./index { NoSuchComment }
import ./models { Length, Post, Target, expect_same_as_model, post_all, reply_to }

with Fs, Disk, FileInfo, FileControl = FakeDisk.new()

pub fn open_db(access: Access) -> Store { open("db", access) }

// Posts as the releases did that left the array's first page without counts. Returns the journal.
pub fn post_without_counts(bodies: [Body]) -> List<u8> {
  var store = open("db", :writing)
  for body in bodies { _ = store.post(Draft { body }) }
  changed = store.index.changed_pages() + store.array.changed_pages()
  store.pager.commit(store.index.encode_header(), changed, id => match id.region {
    :index => store.index.encode_changed(id.number)
    :array => store.array.encode_changed(id.number)
  })

  saved = io.read("db/journal")
  store.pager.apply_journal()
  saved
}

fn run_against_model(script: [Post]) {
  _ = create("db")
  var posts = List<Body>(), saved = 0
  for post in script {
    posts.push(post.body(posts.size))
    if post.ends_run {
      post_all(posts[saved..])
      saved = posts.size
    }
  }

  post_all(posts[saved..])
  expect_same_as_model(posts)
}

test "every link leads to the thread that a plain model gives" (script: List<Post>) {
  run_against_model(script)
}

test "the model agrees after many redistributions" {
  var rng = random.new(each(1, 2, 3))
  run_against_model(List.filled_by(200, _ => Post {
    target: [Target.nobody, :first, :newest, :any_of(u8(rng.below(256))), :any_of(3)][rng.below(5)],
    length: if rng.below(4) == 0 { Length.all[rng.below(4)] } else { :short },
    ends_run: rng.below(10) == 0,
  }))
}

test "a change that fails saves none of its posts, and uses up no ids" {
  _ = create("db")
  expect change("db", (edit store) => {
    _ = store.post(Draft { body: reply_to(none) })
    _ = store.post(Draft { body: reply_to(2) })
  }) fails NoSuchComment { id: 2 }

  expect_same_as_model([])
  post_all([reply_to(none)])
  expect_same_as_model([reply_to(none)])
}

test "a reply is refused if the links are wrong, though every page is the latest" {
  _ = create("db")
  var store = open("db", :writing)
  _ = store.post(Draft { body: reply_to(none) })
  stale_links = copy store.index
  _ = store.post(Draft { body: reply_to(1) })
  store.index = stale_links
  expect store.post(Draft { body: reply_to(1) }) fails Damaged {
    what: "the links say that a thread ends at #1, but it goes on",
  }
}
