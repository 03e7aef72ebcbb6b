// Stores that are found with a journal, in each format and from each time.
import io
import random
import system { FakeDisk }
import ./cells { Body, Draft }
import ./models {
  Post, Step, Target, expect_store_is, model_of, post_all, posts_after, reply_to, start_model,
}
import ./pager { Format }
import ./store { Store, change, create, open_db, post_without_counts }
import ./tampering { Snapshot, expect_refused, put_back, snapshot_with, torn }

with Fs, Disk, FileInfo, FileControl = FakeDisk.new()

// Makes the change, and returns the journal that it had.
fn journal_of<E>(work: fn(edit Store) fails E) -> List<u8> {
  Fs.syncs_before_failure = 2  // These are of the journal's file and its folder.
  expect change("db", work) is :in_journal(_)
  Fs.syncs_before_failure = none
  left = copy Fs.files["db/journal"]
  _ = open_db(:writing)
  left
}

fn journal_of_edit(text: Str) -> List<u8> { journal_of((edit store) => store.edit_text(1, text)) }

// Posts as a release of this format did, and returns the journal that it had.
fn journal_of_posts(format: Format, bodies: [Body]) -> List<u8> {
  if format.has_counts {
    return journal_of((edit store) => for body in bodies { _ = store.post(Draft { body }) })
  }

  saved = post_without_counts(bodies)
  if not format.has_ledger { tampering.drop_ledger() }
  tampering.journal_in(format, saved)
}

const from_before_erasure = "the journal is from before a comment was edited or removed"

test "an old journal is refused, though a later edit brought back the text from before it" {
  _ = start_model()
  _ = journal_of_edit("fair comment")
  stale = journal_of_edit("a libel")
  _ = journal_of_edit("fair comment")
  found = snapshot_with(stale)
  expect_refused(found, "the journal wasn't written for this version of the index")
  expect_refused(Snapshot { ..found, index: torn(found.index) }, from_before_erasure)
}

test "a journal in an earlier format is used until the first erasure, and is refused after it" {
  format = each(Format.before_counts, Format.before_ledger)
  _ = create("db")
  var model = model_of([reply_to(none)])
  stale = tampering.journal_in(format, journal_of_posts(:current, [reply_to(none)]))
  if not format.has_ledger { tampering.drop_ledger() }
  io.save("db/journal", stale)
  expect_store_is(model)

  each(Step.edit_text(0, :short), Step.remove([0])).apply(edit model, 0)
  expect_store_is(model)
  expect_refused(snapshot_with(stale), from_before_erasure)
}

// The first version has this many long comments, and each of the others has one more post. Each has
// the journal that brought it about.
fn make_versions(format: Format, first_count: Size, script: [Post]) -> List<Snapshot> {
  _ = create("db")
  posts = posts_after(first_count, script)
  var versions: List<Snapshot> = [snapshot_with(journal_of_posts(format, posts[..first_count]))]
  for body in posts[first_count..] {
    versions.push(snapshot_with(journal_of_posts(format, [body])))
  }

  versions
}

type Mishap = kept | torn_first_page | old_first_page | old_file

fn Mishap.befall(self, file: [u8], stale: [u8]) -> List<u8> {
  match self {
    :kept => file
    :torn_first_page => torn(file)
    :old_first_page => stale[..4096] + file[4096..]
    :old_file => stale
  }
}

type FewPosts = List<Post> where it.size <= 3

test "an old journal is refused if either file is as the later changes left it" (
  format: Format,
  is_large: Bool,
  script: FewPosts,
) {
  var versions = make_versions(format, if is_large { 8 } else { 1 }, script)
  versions.push(snapshot_with(journal_of_edit("sorry")))

  for at, latest in versions {
    for age, stale in versions[..at] {
      found = Snapshot { ..latest, journal: stale.journal }

      // The other file may be put back from just before the journal was applied, or just after.
      for other in versions[..age + 1].last_items(2) {
        for mishap in Mishap.all {
          expect_refused(Snapshot { ..found, index: mishap.befall(found.index, other.index) })
          expect_refused(Snapshot { ..found, array: mishap.befall(found.array, other.array) })
        }
      }
    }
  }
}

test "with both first pages torn, any other page that has a later id gives an old journal away" {
  // The first shows only in the array's last page, and the second only in a link.
  (first_count, target) = each((8, Target.nobody), (1, Target.first))
  later = Post { target, length: :empty, ends_run: true }
  versions = make_versions(each(Format.all), first_count, [Post { ..later, target: :first }, later])
  index = versions[if target == :nobody { 1 } else { 2 }].index
  expect_refused(Snapshot { ..versions[1], index: torn(index), array: torn(versions[2].array) })
}

test "an old journal isn't written over a later post, though the index and first page are as old" {
  post = Post { target: :nobody, length: :empty, ends_run: true }
  versions = make_versions(each(Format.all), 8, [post, post])
  array = Mishap.old_first_page.befall(versions[2].array, versions[1].array)
  expect_refused(Snapshot { ..versions[1], array })
}

test "a journal from before the counts is refused once the first page has been given them" {
  post = Post { target: :nobody, length: :empty, ends_run: true }
  stale = copy make_versions(:before_counts, 8, [post])[1]
  post_all([])
  expect_refused(
    snapshot_with(stale.journal),
    "the journal wasn't written for this version of the array",
  )
}

// Each page that differs is as it was before, as it is after, or half of each.
fn partly_written(before: [u8], after: [u8], edit rng: random.Rng) -> List<u8> {
  var file = copy before
  file.grow_to(after.size, 0)
  for at in 0..after.size by 2048 {
    if rng.below(2) == 0 { file[at..at + 2048].copy_from(after[at..at + 2048]) }
  }

  file
}

test "the latest journal is used, however much of it has been written in place" (
  format: Format,
  is_large: Bool,
  script: FewPosts,
  seed: u16,
) {
  var rng = random.new(seed)
  first_count = if is_large { 8 } else { 1 }
  versions = make_versions(format, first_count, script)
  for at, after in versions[1..] {
    index = partly_written(versions[at].index, after.index, edit rng)
    array = partly_written(versions[at].array, after.array, edit rng)
    put_back(Snapshot { ..after, index, array })
    expect_store_is(model_of(posts_after(first_count, script[..at + 1])))
    _ = open_db(:writing)
    expect io.read("db/index") == after.index and io.read("db/array") == after.array
  }
}
