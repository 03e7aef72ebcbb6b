# Comments in Reading Order

A storage engine that keeps threaded comments on disk in the order that they're displayed, so a
thread is read from neighboring pages. It's a packed memory array: when a page fills, the smallest
window around it that has room is spread out, with extra gaps near busy threads.

## Running it
Build it with `stet build -o tmp/comments`, and put that on your PATH. A store is a folder.

    $ comments talk init
    $ comments talk post desk 'The budget is out'
    1
    $ comments talk reply 1 ann 'Too high'
    2
    $ comments talk reply 1 bo 'Too low'
    3
    $ echo '{"author": "cy", "text": "Which part?", "reply_to": 2}' | comments talk load -
    posted #4
    $ comments talk show 1
    #1 desk
    | The budget is out
      #2 (reply to #1) ann
      | Too high
        #4 (reply to #2) cy
        | Which part?
      #3 (reply to #1) bo
      | Too low
    4 comments, 3 pages read (1 of the array, 2 of the index)
    $ comments talk check
    ok: 4 comments in reading order, and every link is good

A comment's id is its permanent link. `show` with no id prints every discussion. A script should
put `--` first, as in `post -- "$author" "$text"` or `edit -- "$id" "$text"`, or `-h`,
`--help` and `--` are refused.

An author that contains `#` is printed between double quotes, with nothing escaped, so that
`#3 "(reply to #1) ann"` isn't taken for a reply. Look-alikes of `#`, such as `＃`, aren't caught.

`load FILE` posts one comment for each line of JSON, all of them or none. A line has `author` and
`text`. A reply also has `reply_to`, an id, or `reply_to_line`, the number of an earlier line.

`quote ID AUTHOR TEXT` is a reply that opens with a quotation, and so is a reply in `load` that has
`"quote": true`. The quotation is the first line of the parent's text, cut to 60 characters and `...`
if it's longer. It's looked up each time, so it follows the parent's edits, and there's none if that
line is empty or the parent has been removed. If the parent has been edited, before the reply or after
it, the quotation is followed by `(quoted comment was edited)`.

    $ comments talk quote 3 di 'For whom?'
    5
    $ comments talk show 5
    #5 (reply to #3) di
    > Too low
    | For whom?
    1 comment, 4 pages read (2 of the array, 2 of the index)

`edit ID TEXT` replaces a comment's text. `remove ID...` erases authors and texts, and with `--thread`
everything beneath them too. A removed comment can't be edited or answered. Its link still works, but
in a longer thread it's only shown if something beneath it survives.

    $ comments talk edit 3 'Far too low'
    edited #3
    $ comments talk remove 2
    removed 1 comment
    $ comments talk show 1
    #1 desk
    | The budget is out
      #2 (reply to #1)
      (removed)
        #4 (reply to #2) cy
        | Which part?
      #3 (reply to #1) bo
      | Far too low
      (edited)
        #5 (reply to #3) di
        > Far too low
        (quoted comment was edited)
        | For whom?
    5 comments, 3 pages read (1 of the array, 2 of the index)

Once either exits with 0 and no warning, the erased words are in none of the store's files. That's only
sure of a store that passes `check`, since an old copy of another page may have them too. After a
warning, they're on disk until the next change, for which `load` of an empty file will do. If that
warning can't be written, the change stands and the exit code is 4. The file system may still have the
words in blocks that it has freed.

`map` draws how full each page is. After a run of new discussions, the gaps are at the end:

    $ yes '{"author": "ann", "text": "Hear, hear"}' | head -n 700 | comments talk load -
    posted #6 to #705
    $ comments talk map
          0 ▇▇▇▇▇▆▆▆▇▇▇▆▆▅▄▃
    16 pages, 69% full

| Exit code | Meaning |
|-|-|
| 1 | It was refused, as for an unknown id, a removed comment or a bad line. Nothing was changed |
| 2 | The command line is wrong |
| 3 | A file couldn't be read or written, and nothing was changed. Or the store is damaged |
| 4 | The change was saved, or may have been, but couldn't be confirmed. Look before you repeat it. Erased words may still be on disk |

## Backups
**A plain copy of a store that's in use, as by `cp -r`, is often damaged,** and `cp` seldom says so.
Hold a shared lock on the store's folder for the whole copy:

    $ mkdir backup && flock -s talk cp -rLp talk/. backup

If the store passes `check`, so does this copy, and it has every change that was confirmed before it
began. Changes wait until it ends. Copy the whole folder, since a journal is part of the store, and
always into a new one, so that no earlier copy's journal is left there. Restore into a new folder too.

**Restoring a backup brings removed words back,** along with the old text of edited comments, and
nothing notices. Repeat the edits and removals that were made since.

## Old journals
A journal that a kill or a power cut left is applied by the next change. One from before a later change
is damage: every command that reads or changes the store exits with 3, and changes no file. If nothing
else is wrong, moving that journal out of the folder mends the store. Leave any other journal alone.

**The limit:** an old journal is only sure to be noticed if the index's header or the array's first
page is whole, and shows a later change. Every change shows in both, though a post by one of the first
releases may show only in the header. If both are damaged or old, the files can look just as they would
after a power cut. The journal may then be used, which can undo later changes and give their ids out
again. It's still refused if a page that it would replace shows a later id, or if any whole page does
while one of those two is damaged. A change that's only in its journal so far, as after a warning, may
show in neither, so it can also be lost unnoticed if an old journal is copied over that one.

## How it works
| File | What it holds |
|-|-|
| array | Pages of 4,096 bytes, each with up to 63 cells. A comment takes as many cells as it needs. The rest of the ledger follows them |
| index | A header with the top of the ledger, and each comment's link: the page where it starts, and its last reply |
| journal | The new version of each page that a command changes, until they're all in place |

src/store.stet is the place to start reading, and src/moderation.stet is its part that edits and
removes. src/windows.stet chooses a window, src/spreading.stet places the gaps, and src/pager.stet
commits and recovers. src/layouts.stet, src/threads.stet, src/permalinks.stet and src/revisions.stet
have no code, only the terms and lemmas that claims use.

An edit or a removal writes over the comment's cells, and gives up those that it doesn't need. If that
leaves a page with fewer than 16, the smallest window that has enough is spread evenly. The lower limit
rises from a quarter for one page to a third for the whole array, which halves if even it falls short.

A reply that quotes only has a mark that says so. src/display.stet keeps the start of each ancestor's
text as a thread goes by, so a quotation costs no page unless its reply is the id that was asked for.

The ledger, in src/ledger.stet, is a tree with the checksum of each page's latest version. It fits in
the header's page while the array has up to 512 pages. Beyond that, a thread or a post usually costs
one to three more pages.

A million comments of about 200 bytes take 520 MB, and load in 10 to 20 seconds. In that store a
reply, an edit or a removal usually takes a few milliseconds, removing a thread of 100,000 takes about
a second, and a thread of 2,000 comments reads 320 pages. A window is spread in memory, so the rare
change that doubles or halves such a store takes seconds and about 1 GB, and readers wait for it.
`load` and `show` also hold their input or output in memory.

## What's proved
The rules for posts, edits and removals are proved of the change that a command makes in memory, if it
succeeds. They suppose that the store met them beforehand, as a new one does, and that nothing else
changes or moves its files meanwhile. It's only tested that a valid command is accepted, that it passes
on the right id, words and request to quote, and that it prints the right id or count.

**Posts** (`Store.post`)
- A reply goes just after the whole of its parent's thread, one level deeper, and a discussion goes
  after everything. That the thread really ends there is checked on every post, which fails otherwise.
- Every other comment reads as before, in the same order and the same threads. Each is there once.
- Every link leads to its comment, unless a page can't be read.
- No page is overfull, and once there's more than one, each is at least a quarter full.
- The window that's spread is the smallest around the spot that meets its density limit. No comment
  outside it moves (`Array.insert`).

**Edits and removals** (`Store.edit_text` and `Store.remove`)
- An edited comment has the new text, and keeps its id, author and parent. A removed one can't be
  edited.
- A comment that's removed reads back with no author or text.
- Every comment keeps its depth and its place in the reading order, and every other comment reads as
  before.
- The rules above for links and for how full a page is still hold.
- If a page falls short, the window that's spread is the smallest around it that meets both of its
  limits. The array halves only if no window around that page has enough, and just as often as it has
  to (`Array.refill`).
- If the change can't be copied from the journal to both files, the program only exits with 0 after a
  write to standard error has succeeded (`main`). What that warning says is only tested.

That erased words leave the files is only tested. So are finding the comments beneath one for
`--thread`, and refusing a reply to a removed comment.

**Quotations**
- A reply that quotes is stored with a mark, and no words but its own. An edit keeps the mark, and a
  removal drops it.
- A quotation can only come from the start of the parent's text, and a comment that doesn't quote gets
  none. It counts as edited just if the parent has been (`Ancestry.add`).
- It's a single line, and one of more than 60 characters is cut to 60 and `...` (`quotation`).

It's only tested that a reply gets its quotation at all, that this has as much of the parent's first
line as it should, and that it's printed properly, with the line that says it was edited.

**Saving a change**
- Comments, pages of cells, links, the header and the ledger's pages each read back from their bytes.
- The journal is given the header, and the new version of every changed page of links or of the array.
- No page is written in place, and no id or receipt is printed, until the journal is saved. Nothing is
  saved after a post, an edit or a removal has failed.
- Applying the journal only removes it after each of its pages has been written to its place, and both
  files have been synced.
- If the files then have those pages, the others are as they were, and the store opens, it has the same
  comments and still meets the rules above (`store_reads_back`).

It's only tested that the files do end up so, and that the store opens again. So surviving a kill or a
power cut is tested, and not proved. So is telling the latest journal from an old one, though it's
proved that opening a store can't skip that check.

## What's checked at run time
- Every page that's read has to match its own checksum and, apart from the header, the ledger's. It's
  proved that reading a thread, posting, editing and removing can't skip this, and that a read never
  changes a checksum in the ledger. So an old copy of a page is reported as damage, unless its 32-bit
  checksum matches. A commenter can choose words that make it match, and an old page can then bring
  those words back unnoticed, even by `check`. That the ledger is kept up to date is only tested.
- Every post, edit and removal changes the array's first page. So an old header, or an old copy of
  either file, is noticed before a change, before an id is called unknown, and when a page that has
  changed since is read. A whole store that's put back is simply the earlier store.
- A journal is only used if the index has the header from just before or just after its commit, or a
  torn one, and no page that it would replace shows a later id or counts a later edit or removal
  (src/staleness.stet). One that was left behind is checked whole before either file is changed.

## What's only tested
- `show` prints the whole of a thread and no more, and `load` gives each line the right parent. Both
  are compared with plain models, on stores of 100,000 comments, and threads on generated posts too.
- `show` hides just the removed comments that it should, and the store matches a plain model after
  generated posts, edits and removals.
- No author or text can pass for a quotation, or for the line that marks one as edited. A quotation
  follows its parent's edits and removal, and a whole discussion reads each of its pages once.
- A post, an edit or a removal is all done or not at all after a kill, a power cut or a disk error at
  any file operation, on a simulated disk. The built program is also killed at random.
- Erased words leave the files, including the gaps and any journal that a killed writer left half made,
  and a power cut doesn't bring them back. Nor does an old copy of a page, of a file or of a journal,
  within the limits above.
- A removed comment takes one cell, and the array's file gets shorter when the array halves.
- Commands that run at the same time act as if they took turns, and the command under Backups makes a
  good copy beside them.
- A checksum notices a changed byte or a misplaced page. With an old copy of any one page or of either
  file, a thread is either right or refused, and no id is given out twice. slow/deep_ledger.py, which
  the gate doesn't run, tries old pages in a store of 540 MB.
- A journal that's damaged, or is from another time, changes no file, and the latest is recovered from
  any mix of old, new and torn pages. Earlier releases' journals are tried too.
- The format on disk stays as it is until a store's first edit, removal or reply that quotes, and a
  store from an earlier release can still be used. Don't go back to an earlier release after that.
- Busy threads get more gaps, and a thread reads few pages.
