# Comments in Reading Order

This is a storage engine for a newspaper's comments, with a command that drives it. It serves a site
whose readers load long discussions from top to bottom while new replies land in the middle, and whose
moderators have to correct some comments and erase others.

It keeps the comments on disk in the order that they're read, so a thread comes from a few neighboring
pages, however scattered in time its replies were. To make room for those replies, it leaves gaps in the
pages, and more of them near busy threads.

## Posting and reading a discussion
Build the program with `stet build -o tmp/comments`, and put the folder tmp on your PATH. Each command
starts with the name of a store, which is the folder that holds the comments.

    $ comments talk init
    $ comments talk post desk 'The budget is out'
    1
    $ comments talk reply 1 ann 'Too high'
    2
    $ comments talk reply 1 bo 'Too low'
    3
    $ echo '{"author": "cy", "text": "Which part?", "reply_to": 2}' | comments talk load -
    posted #4
    $ comments talk show 1
    #1 desk
    | The budget is out
      #2 (reply to #1) ann
      | Too high
        #4 (reply to #2) cy
        | Which part?
      #3 (reply to #1) bo
      | Too low
    4 comments, 3 pages read (1 of the array, 2 of the index)
    $ comments talk check
    ok: 4 comments in reading order, and every link is good

A post prints the new comment's id, which is its permanent link. `show` with no id prints every
discussion, and `check` reads the whole store to see that it's sound.

`load FILE` posts one comment for each line of JSON, all of them or none. A line has `author` and
`text`. A reply also has `reply_to`, an id, or `reply_to_line`, the number of an earlier line.

An author or a text that is `-h`, `--help` or `--` is refused unless `--` comes first. So a script should
always write `post -- "$author" "$text"` or `edit -- "$id" "$text"`.

An author that contains `#` is printed between double quotes, with nothing escaped, so that
`#3 "(reply to #1) ann"` isn't taken for a reply. Look-alikes of `#`, such as `＃`, aren't caught.

## What's in a store
A store has two files, which are made of pages of 4,096 bytes, and sometimes a third.

- **The array** has the comments in reading order. Each of its pages has up to 63 cells, and a comment
  takes as many cells as it needs. It's a packed memory array: when a page gets too full or too empty,
  the cells are spread out over the smallest run of pages around it that is neither. That run is called
  a **window**. If not even the whole array will do, it doubles or halves.
- **The index** has each comment's link, which gives the page where it starts and its last reply. The
  index's first page is the **header**, which says how large the store is.
- **The journal** is only there while a change is being saved. The new version of every changed page
  goes there first, and is then copied into place. If a kill, a power cut or a full disk stops that
  copying, readers use the journal, and the next change finishes the job.

Every page has a checksum. The **ledger** is a list of what those checksums should be, so that an old
copy of a page can be told from the latest. It fits in the header while the array has up to 512 pages.
Beyond that, the rest of it follows the array, and a thread or a post usually costs one to three more
pages.

Stores in two **earlier formats** can still be used. The first has no ledger. Neither has a count of
comments in the array's first page, or says in its journal which header that replaces.

## Quoting
`quote ID AUTHOR TEXT` is a reply that opens with a quotation, and so is a reply in `load` that has
`"quote": true`. The quotation is the first line of the parent's text, cut to 60 characters and `...`
if it's longer. It's looked up each time, so it follows the parent's edits, and there's none if that
line is empty or the parent has been removed. If the parent has been edited, before the reply or after
it, the quotation is followed by `(quoted comment was edited)`.

    $ comments talk quote 3 di 'For whom?'
    5
    $ comments talk show 5
    #5 (reply to #3) di
    > Too low
    | For whom?
    1 comment, 4 pages read (2 of the array, 2 of the index)

## Editing and removing
`edit ID TEXT` replaces a comment's text. `remove ID...` erases authors and texts, and with `--thread`
everything beneath them too. A removed comment can't be edited or answered. Its link still works, but
in a longer thread it's only shown if something beneath it survives.

    $ comments talk edit 3 'Far too low'
    edited #3
    $ comments talk remove 2
    removed 1 comment
    $ comments talk show 1
    #1 desk
    | The budget is out
      #2 (reply to #1)
      (removed)
        #4 (reply to #2) cy
        | Which part?
      #3 (reply to #1) bo
      | Far too low
      (edited)
        #5 (reply to #3) di
        > Far too low
        (quoted comment was edited)
        | For whom?
    5 comments, 3 pages read (1 of the array, 2 of the index)

Once either command exits with 0 and no warning, the erased words are in none of the store's files.
That's only sure of a store that passes `check`, since an old copy of another page may have them too.
The file system may also still have the words in blocks that it has freed.

A warning says that the change is only in the journal so far. The words then stay on disk until the next
change, for which `load` of an empty file will do. If that warning can't be written, the change stands
and the exit code is 4.

## Seeing the gaps
`map` draws how full each page is. After a run of new discussions, the gaps are at the end:

    $ yes '{"author": "ann", "text": "Hear, hear"}' | head -n 700 | comments talk load -
    posted #6 to #705
    $ comments talk map
          0 ▇▇▇▇▇▆▆▆▇▇▇▆▆▅▄▃
    16 pages, 69% full

## Exit codes
| Exit code | Meaning |
|-|-|
| 0 | The command was carried out |
| 1 | It was refused, as for an unknown id, a removed comment or a bad line. Nothing was changed |
| 2 | The command line is wrong |
| 3 | A file couldn't be read or written, and nothing was changed. Or the store is damaged |
| 4 | The change was saved, or may have been, but couldn't be confirmed. Look before you repeat it. Erased words may still be on disk |
| 141 | The reader of the output went away before it was all written, as can happen with `show \| head`. A command that changed the store exits with 4 instead |

## Backups
**A plain copy of a store that's in use, as by `cp -r`, is often damaged,** and `cp` seldom says so.
Hold a shared lock on the store's folder for the whole copy:

    $ mkdir backup && flock -s talk cp -rLp talk/. backup

If the store passes `check`, so does this copy, and it has every change that was confirmed before it
began. Changes wait until it ends. Copy the whole folder, since a journal is part of the store, and
always into a new one, so that no earlier copy's journal is left there. Restore into a new folder too.

**Restoring a backup brings removed words back,** along with the old text of edited comments, and
nothing notices. Repeat the edits and removals that were made since.

## Old copies of pages and files
A bad restore or a faulty disk can bring back part of a store as it once was. The program checks for
that as it runs, and reports it as damage.

Every page that's read has to match its own checksum and, apart from the header, the ledger's. So an old
copy of a page is reported, unless its 32-bit checksum matches. A commenter can choose words that make
it match, and an old page can then bring those words back unnoticed, even by `check`.

Every post, edit and removal changes the array's first page. So an old header, or an old copy of either
file, is noticed before a change, before an id is called unknown, and when a page that has changed since
is read. A whole store that's put back is simply the earlier store, and gives the later ids out again.

## Old journals
A journal that was left behind is only used if the index has the header from just before or just after
its change, or a damaged one, and no page that it would replace shows a later post, edit or removal.
One in an earlier format can't be tested against the header in that way. A journal that was left behind
is also checked whole before either file is changed.

A journal from before a later change is damage: every command that reads or changes the store exits
with 3, and changes no file. If nothing else is wrong, moving that journal out of the folder mends the
store. Leave any other journal alone.

**The limit:** an old journal is only sure to be noticed if the index's header or the array's first
page is whole, and shows a later change. Every change shows in both, though a post in one of the earlier
formats may show only in the header. If both are damaged or old, the files can look just as they would
after a power cut. The journal may then be used, which can undo later changes and give their ids out
again. It's still refused if a page that it would replace shows a later id, or if any whole page does
while one of those two is damaged. A change that's only in its journal so far, as after a warning, may
show in neither, so it can also be lost unnoticed if an old journal is copied over that one.

## Other limits
- Don't move a store's files while it's in use. A file that's moved aside during a change loses that
  change, though its receipt is printed.
- No command repairs a store. One bad byte in the array's first page stops every change, so a comment
  in another page may still be shown, but can't be removed.
- Don't go back to an earlier release after a store's first edit, removal or reply that quotes. Nothing
  stops you, but after an edit or a removal, one post by an earlier release can leave the store
  unreadable.
- The journal doesn't take the modes of the store's files, though it has whole pages of comments and
  stays after a kill. To keep a store private, restrict its folder.
- A store's name can't end in `/.`, so write `talk` or `talk/`.

## Speed
A million comments of about 200 bytes take 520 MB, and load in 10 to 20 seconds. In that store a
reply, an edit or a removal usually takes a few milliseconds, removing a thread of 100,000 takes about
a second, and a thread of 2,000 comments reads 320 pages. A window is spread in memory, so the rare
change that doubles or halves such a store takes seconds and about 1 GB, and readers wait for it.
`load` and `show` also hold their input or output in memory.

A reply costs more if the comment just before its place is long, since all of that comment is read.

## What's proved
The rules for posts, edits and removals are proved of the change that a command makes in memory, if it
succeeds. They suppose that the store met them beforehand, as a new one does, and that nothing else
changes or moves its files meanwhile. The next section says what each group of proofs leaves to tests.

**Posts** (`Store.post`)
- A reply goes just after the whole of its parent's thread, one level deeper, and a discussion goes
  after everything. That the thread really ends there is checked on every post, which fails otherwise.
- Every other comment reads as before, in the same order and the same threads. Each is there once.
- Every link leads to its comment, unless a page can't be read.
- No page is overfull, and once there's more than one, each is at least a quarter full.
- The window that's spread is the smallest around the spot that meets its density limit. No comment
  outside it moves (`Array.insert`).

**Edits and removals** (`Store.edit_text` and `Store.remove`)
- An edited comment has the new text, and keeps its id, author and parent. A removed one can't be
  edited.
- A comment that's removed reads back with no author or text.
- Every comment keeps its depth and its place in the reading order, and every other comment reads as
  before.
- The rules above for links and for how full a page is still hold.
- If a page falls short, the window that's spread is the smallest around it that meets both of its
  limits. The array halves only if no window around that page has enough, and just as often as it has
  to (`Array.refill`).
- If the change can't be copied from the journal to both files, the program only exits with 0 after a
  write to standard error has succeeded (`main`).

**Quotations**
- A reply that quotes is stored with a mark, and no words but its own. An edit keeps the mark, and a
  removal drops it.
- A quotation can only come from the start of the parent's text, and a comment that doesn't quote gets
  none. It counts as edited just if the parent has been (`Ancestry.add`).
- It's a single line, and one of more than 60 characters is cut to 60 and `...` (`quotation`).

**Saving a change**
- Comments, pages of cells, links, the header and the ledger's pages each read back from their bytes.
- The journal is given the header, and the new version of every changed page of links or of the array.
- No page is written in place, and no id or receipt is printed, until the journal is saved. Nothing is
  saved after a post, an edit or a removal has failed.
- Applying the journal only removes it after each of its pages has been written to its place, and both
  files have been synced.
- If the files then have those pages, the others are as they were, and the store opens, it has the same
  comments and still meets the rules above (`store_reads_back`).

**Damage and old copies**
- Reading a thread, posting, editing and removing can't skip the check of a page against the ledger,
  and a read never changes a checksum in the ledger (`Pager.read`).
- Opening a store can't skip the check for an old journal (`pager.open`).

## What's only tested
**Commands**
- A valid command is accepted, passes on the right id, words and request to quote, and prints the right
  id or count.
- `show` prints the whole of a thread and no more, and `load` gives each line the right parent. Both
  are compared with plain models, on stores of 100,000 comments, and threads on generated posts too.
- Busy threads get more gaps, and a thread reads few pages.
- Commands that run at the same time act as if they took turns, and the command under Backups makes a
  good copy beside them.

**Edits and removals**
- `--thread` finds all the comments beneath one, and a reply to a removed comment is refused.
- `show` hides just the removed comments that it should, and the store matches a plain model after
  generated posts, edits and removals.
- Erased words leave the files, including the gaps and any journal that a killed writer left half made,
  and a power cut doesn't bring them back. Nor does an old copy of a page, of a file or of a journal,
  within the limits above. If they're still on disk, the warning says so.
- A removed comment takes one cell, and the array's file gets shorter when the array halves.

**Quotations**
- A reply that quotes gets its quotation, with as much of the parent's first line as it should have. It's
  printed properly, with the line that says if it was edited.
- No author or text can pass for a quotation, or for the line that marks one as edited. A quotation
  follows its parent's edits and removal, and a whole discussion reads each of its pages once.

**Saving a change**
- The files do end up with the journal's pages, and the store opens again.
- A post, an edit or a removal is all done or not at all after a kill, a power cut or a disk error at
  any file operation, on a simulated disk. The built program is also killed at random.
- The format on disk stays as it is, and a store in an earlier format can still be used.

**Damage and old copies**
- A checksum notices a changed byte or a misplaced page, and the ledger is kept up to date.
- With an old copy of any one page or of either file, a thread is either right or refused, and no id is
  given out twice.
- A journal that's damaged, or is from another time, changes no file, and the latest is recovered from
  any mix of old, new and half-written pages. Journals in the earlier formats are tried too.

## Reading the code
Start with src/store.stet, which posts a comment and saves the change.

| For | Read, in src/ |
|-|-|
| The command and what it prints | main.stet, batches.stet, display.stet and inspection.stet |
| Reading threads, editing and removing, and keeping links good | reading.stet, moderation.stet and relinking.stet, which are parts of the store |
| The array, its windows and its gaps | array.stet and its parts in array/, windows.stet and spreading.stet |
| Comments, links and pages as bytes | cells.stet, index.stet and pages.stet |
| Saving and recovering | pager.stet, journal.stet and ledger.stet |
| What each earlier format lacks, and which check catches which old copy | staleness.stet |
| The terms and lemmas that claims use | layouts.stet, threads.stet, permalinks.stet and revisions.stet |

`stet prove --thorough` checks the proofs, and `stet test --thorough --scripts` runs the tests. Those in
src/commands/ run whole commands on a simulated machine, and the scripts in test/ run the built program.
slow/deep_ledger.py tries old pages in a store of 540 MB, and has to be run by hand.
