// A plain model of the store in db, and the changes that tests make to both.
import ./cells { Body, Comment, Draft, Id }
import ./inspection
import ./store { Store, WasRemoved, change, create, open_to_read }

// The model is the list of comments, whose ids count from 1.
pub fn model_of(posts: [Body]) -> List<Comment> {
  var model = List<Comment>()
  for body in posts { add_to(edit model, body) }
  model
}

fn add_to(edit model: List<Comment>, body: Body) {
  depth = if body.parent is some(parent) { model[parent - 1].depth + 1 } else { 0 }
  model.push(Comment { id: Id(model.size + 1), depth, body })
}

// A thread is a comment, and then the thread of each reply to it, oldest first.
pub fn model_thread(model: [Comment], root: Id?) -> List<Comment> {
  var thread = List<Comment>()
  if root is some(id) { thread.push(model[id - 1]) }
  for comment in model {
    if comment.body.parent == root { thread.append(model_thread(model, comment.id)) }
  }

  thread
}

pub fn thread_of(edit store: Store, root: Id?) -> List<Comment> {
  var found = List<Comment>()
  if root is some(id) {
    thread = store.open_thread(id)
    found.push(thread.root)
    store.read_replies(thread, reply => found.push(reply))
  } else {
    store.read_discussions(comment => found.push(comment))
  }

  found
}

pub fn expect_store_is(model: [Comment]) {
  expect inspection.check("db") == model.size
  var store = open_to_read("db")
  everything = model_thread(model, none)
  expect thread_of(edit store, none) == everything
  for comment in everything {
    reads_before = store.pager.array_reads
    thread = thread_of(edit store, comment.id)
    expect thread == model_thread(model, comment.id)

    // Only the page at each end, and one to see that the thread is over, can be poor value.
    expect store.pager.array_reads - reads_before
      <= thread.sum(each => cells.cut(each).size) / 16 + 3

    parent = comment.body.parent.map(id => model[id - 1])
    expect store.quoted_by(thread[0]) == if comment.quotes { parent } else { none }
  }
}

pub fn expect_same_as_model(posts: [Body]) { expect_store_is(model_of(posts)) }

pub fn reply_to(parent: Id?) -> Body { Body { parent, author: "ann", text: "hello" } }

pub fn post_all(bodies: [Body]) {
  expect change("db", (edit store) => for body in bodies { _ = store.post(Draft { body }) })
    == :in_place
}

// Makes a store of one comment, and returns its model.
pub fn start_model() -> List<Comment> {
  _ = create("db")
  post_all([reply_to(none)])
  model_of([reply_to(none)])
}

pub type Target = nobody | first | newest | any_of(u8)

pub table Length | bytes: Int {
  empty          | 0
  short          | 120
  long           | 900
  two_pages      | 5000
}

pub data Post { target: Target, length: Length, ends_run: Bool }

pub fn Post.body(self, posted: Int) -> Body {
  parent = if posted == 0 {
    none
  } else {
    match @target {
      :nobody => none
      :first => Id.of(1)
      :newest => Id.of(posted)
      :any_of(n) => Id.of(1 + Int(n) % posted)
    }
  }

  Body { parent, author: "author {posted + 1}", text: "x".repeat(@length.bytes) }
}

// This many long comments, and then the script's. Eight take several pages, so that a later post
// leaves most of them alone.
pub fn posts_after(long_count: Size, script: [Post]) -> List<Body> {
  var posts =
    List.filled(long_count, Post { target: :nobody, length: :long, ends_run: false }.body(0))
  for post in script { posts.push(post.body(posts.size)) }
  posts
}

// A number picks one of the comments so far.
pub type Step =
  | post(Post)
  | quote(u8, Length)
  | edit_text(u8, Length)
  | remove(List<u8>)
  | remove_threads(List<u8>)

fn picked(model: [Comment], pick: u8) -> Id { Id(1 + Int(pick) % model.size) }

fn words(number: Int, length: Length) -> Text { "<{number.zero_pad(4)}>".repeat(length.bytes / 6) }

fn remove_from(edit model: List<Comment>, ids: [Id]) -> Int {
  count = model.count(comment => ids.has(comment.id) and comment.status != :removed)
  for id in ids {
    edit comment = model[id - 1]
    (comment.body.author, comment.body.text, comment.status) = ("", "", :removed)
    comment.quotes = false
  }

  count
}

// Makes the same change to the store and to the model. No two steps write the same words.
pub fn Step.apply(self, edit model: List<Comment>, number: Int) {
  match self {
    :post(post) => {
      body = Body { ..post.body(model.size), text: words(number, post.length) }
      if body.parent is some(parent) and model[parent - 1].status == :removed {
        expect change("db", (edit store) => _ = store.post(Draft { body })) fails WasRemoved { .. }
        return
      }

      post_all([body])
      add_to(edit model, body)
    }
    :quote(pick, length) => {
      parent = picked(model, pick)
      body = Body { parent, author: "quoter", text: words(number, length) }
      quoting = Draft { body, quotes: true }
      if model[parent - 1].status == :removed {
        expect change("db", (edit store) => _ = store.post(quoting)) fails WasRemoved { .. }
        return
      }

      expect change("db", (edit store) => _ = store.post(quoting)) == :in_place
      add_to(edit model, body)
      model[model.size - 1].quotes = true
    }
    :edit_text(pick, length) => {
      (id, text) = (picked(model, pick), words(number, length))
      if model[id - 1].status == :removed {
        expect change("db", (edit store) => store.edit_text(id, text)) fails WasRemoved { .. }
        return
      }

      expect change("db", (edit store) => store.edit_text(id, text)) == :in_place
      model[id - 1].body.text = text
      model[id - 1].status = :edited
    }
    :remove(picks) => {
      ids = picks.map(pick => picked(model, pick))
      count = remove_from(edit model, ids)
      expect change("db", (edit store) => expect store.remove(ids) == count) == :in_place
    }
    :remove_threads(picks) => {
      roots = picks.map(pick => picked(model, pick))
      ids = roots.flat_map(root => model_thread(model, root).map(comment => comment.id))
      count = remove_from(edit model, ids)
      saved = change("db", (edit store) => expect store.remove(store.with_replies(roots)) == count)
      expect saved == :in_place
    }
  }
}
