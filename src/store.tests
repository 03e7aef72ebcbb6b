import random
import system { FakeDisk }
import ./index { NoSuchComment }
import ./inspection

with Fs, Disk, FileInfo, FileControl = FakeDisk.new()

// The model is the list of posts, whose ids count from 1. A thread is a comment, and then the
// thread of each reply to it, oldest first.
fn model_thread(posts: [Body], root: Id?, depth: u32 = 0) -> List<Comment> {
  var thread = List<Comment>()
  if root is some(id) { thread.push(Comment { id, depth, body: posts[id - 1] }) }
  for at, post in posts {
    if post.parent == root {
      thread.append(model_thread(posts, Id(at + 1), if root is none { 0 } else { depth + 1 }))
    }
  }

  thread
}

fn thread_of(edit store: Store, root: Id?) -> List<Comment> {
  var thread = List<Comment>()
  store.read_thread(root, comment => thread.push(comment))
  thread
}

fn expect_same_as_model(posts: [Body]) {
  expect inspection.check("db") == posts.size
  var store = open_to_read("db")
  everything = model_thread(posts, none)
  expect thread_of(edit store, none) == everything
  for comment in everything {
    reads_before = store.pager.array_reads
    thread = thread_of(edit store, comment.id)
    expect thread == model_thread(posts, comment.id, comment.depth)

    // Only the page at each end, and one to see that the thread is over, can be poor value.
    expect store.pager.array_reads - reads_before
      <= thread.sum(each => cells.cut(each).size) / 16 + 3
  }
}

type Target = nobody | first | newest | any_of(u8)

table Length | bytes: Int {
  empty      | 0
  short      | 120
  long       | 900
  two_pages  | 5000
}

data Post { target: Target, length: Length, ends_run: Bool }

fn Post.body(self, posted: Int) -> Body {
  parent = if posted == 0 {
    none
  } else {
    match @target {
      :nobody => none
      :first => Id.of(1)
      :newest => Id.of(posted)
      :any_of(n) => Id.of(1 + Int(n) % posted)
    }
  }

  Body { parent, author: "author {posted + 1}", text: "x".repeat(@length.bytes) }
}

fn post_all(bodies: [Body]) {
  expect change("db", (edit store) => for body in bodies { _ = store.post(body) }) == :in_place
}

fn run_against_model(script: [Post]) {
  _ = create("db")
  var posts = List<Body>(), saved = 0
  for post in script {
    posts.push(post.body(posts.size))
    if post.ends_run {
      post_all(posts[saved..])
      saved = posts.size
    }
  }

  post_all(posts[saved..])
  expect_same_as_model(posts)
}

test "every link leads to the thread that a plain model gives" (script: List<Post>) {
  run_against_model(script)
}

test "the model agrees after many redistributions" {
  var rng = random.new(each(1, 2, 3))
  run_against_model(List.filled_by(200, _ => Post {
    target: [Target.nobody, :first, :newest, :any_of(u8(rng.below(256))), :any_of(3)][rng.below(5)],
    length: if rng.below(4) == 0 { Length.all[rng.below(4)] } else { :short },
    ends_run: rng.below(10) == 0,
  }))
}

fn reply_to(parent: Id?) -> Body { Body { parent, author: "ann", text: "hello" } }

test "a change that fails saves none of its posts, and uses up no ids" {
  _ = create("db")
  expect change("db", (edit store) => {
    _ = store.post(reply_to(none))
    _ = store.post(reply_to(2))
  }) fails NoSuchComment { id: 2 }

  expect_same_as_model([])
  post_all([reply_to(none)])
  expect_same_as_model([reply_to(none)])
}

test "a reply is refused if the links and the array disagree about where it goes" {
  _ = create("db")
  post_all([reply_to(none)])
  stale_links = copy Fs.files["db/index"]
  post_all([reply_to(1)])
  Fs.files["db/index"] = stale_links
  expect change("db", (edit store) => _ = store.post(reply_to(1))) fails Damaged { .. }
}
