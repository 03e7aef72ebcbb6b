import system { FakeDisk }
import ./cells { Body, Draft }
import ./store
import ./tampering

with Fs, Disk, FileInfo, FileControl = FakeDisk.new()

// Each row has an id, its parent's id or 0, and its depth.
fn verdict(rows: [(Id, u32, u32)]) -> Text {
  var order = OrderCheck {}
  for (id, parent, depth) in rows {
    body = Body { parent: Id.of(parent), author: "", text: "" }
    order.add(Comment { id, depth, body }) catch e { return e.what }
  }

  "ok"
}

test "each way to break the reading order is found" {
  expect verdict([(1, 0, 0), (2, 1, 1), (5, 2, 2), (3, 1, 1), (4, 0, 0)]) == "ok"
  expect verdict([(2, 1, 1), (1, 0, 0)]) == "comment #2 isn't in its parent's thread"
  expect verdict([(1, 0, 0), (2, 1, 1), (3, 1, 1), (4, 2, 2)])
    == "comment #4 isn't in its parent's thread"
  expect verdict([(1, 0, 0), (3, 1, 1), (2, 1, 1)]) == "comment #2 comes after #3, which is newer"
  expect verdict([(2, 0, 0), (1, 0, 0)]) == "comment #1 comes after #2, which is newer"
  expect verdict([(1, 0, 0), (3, 1, 1), (2, 0, 0), (3, 2, 1)]) == "comment #3 is there twice"
}

fn post(parent: Id?, size: Int) {
  body = Body { parent, author: "", text: "x".repeat(size) }
  _ = store.change("db", (edit comments) => _ = comments.post(Draft { body }))
}

// Gives the store a third comment, and then puts back one of the files from before that. Without
// its ledger, only the order and the links show it.
fn verdict_on_stale(file: Str) -> Text {
  _ = store.create("db")
  post(none, 100)
  post(none, 100)
  stale = copy Fs.files[file]
  post(1, 100)
  expect check("db") == 3
  Fs.files[file] = stale
  tampering.drop_ledger()
  _ = check("db") catch Damaged(e) { return e.what }
  "ok"
}

expect verdict_on_stale("db/array") == "comment #3 is missing"
expect verdict_on_stale("db/index") == "comment #3 has no link"

test "a link to the wrong page is found" {
  _ = store.create("db")
  post(none, 5000)
  {
    var files = pager.open("db", :writing)
    var index = Index.load(edit files)
    index.relink(edit files, 1, 1)
    files.commit(
      index.encode_header(),
      index.changed_pages(),
      id => index.encode_changed(id.number),
    )
  }

  expect check("db") fails Damaged { what: "comment #1 isn't where its link leads" }
}
