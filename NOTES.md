# Notes

## Open questions about the spec
None.

## Rules that must always hold
1. A reply always follows its parent, and every earlier sibling with all of that sibling's replies.
2. Spreading comments out, editing and removing never change the reading order, never lose or repeat a
   comment, and never change one that they weren't asked to.
3. Every link that was ever given out leads to its own comment, wherever that has been moved, or says
   that it was removed. No id is given out again.
4. After a kill, a power cut or a failed write, each command is all done or not done at all. One whose
   receipt was printed is done.
5. A window is chosen only if it meets its density limits, and it's the smallest one that does.
6. A thread is read from neighboring pages. If there are several, each is at least a quarter full. A
   whole discussion reads each of its pages once, whatever it quotes.
7. A damaged page is reported, and is never shown as comments. An old copy of a page is damaged, but
   it goes unnoticed if its checksum matches, which chosen words can bring about.
8. An old journal never silently undoes a confirmed change or has an id given out again, within the
   limit that README.md gives.
9. Short of restoring a backup, erased words are never shown again, even with an old copy of a page,
   of one file or of a journal, within the limits of rules 7 and 8.
10. Once `edit` or `remove` exits with 0 and no warning, in a store that passes `check`, the erased
    words are in none of its files. After a warning, the next change finishes the job.
11. A quotation has only words of the comment that its reply answers, and is marked if that comment
    has been edited. No author or text can pass for a quotation, or for that mark.
12. A comment that doesn't quote is shown with no quotation, and costs no more pages to show.
13. A copy of a sound store that's made as README.md says passes `check`, and has every change that was
    confirmed before it began. So a writer holds the folder's `flock` for as long as it changes files.

## Other rules that a user would notice

### Posting
- Ids count from 1 in the order of posting, and discussions and siblings are shown oldest first.
- An author or a text may be empty, and neither has a limit on its length.
- The format has room for 4,294,967,295 comments and 2^32 pages. A post beyond that is refused.
- Threads may be of any depth, but a reply takes a step for each level below its parent. So a batch that
  answers each comment of a chain of 50,000, from the top down, holds the lock for 20 seconds.
- Bytes that aren't UTF-8 are accepted in an argument, and shown as U+FFFD. `load` refuses them.
- `load` skips blank lines, though they count for `reply_to_line`. It refuses unknown fields, and a
  `quote` that isn't `true` or `false`.

### Showing
- A line of a text ends at LF or CR LF, and an ending at the very end of the text adds no empty line.
  Any other CR is a control character.
- One byte order mark that opens a text is left out, from its quotation too. Any other is printed.
- `show` indents at most 20 levels, and prints control characters, including tabs, as U+FFFD. The same
  goes for U+2028 to U+202E and U+2066 to U+2069. The direction marks U+200E, U+200F and U+061C are
  printed as they are, and each counts as one of a quotation's 60 characters.
- A first line of only spaces isn't empty, so it's quoted.
- "Pages read" counts the header, the link's page, and a page that's only read to see that the thread
  has ended. The ledger's own pages count as pages of the array, whose file they're in. A page counts
  the same if it comes from the journal. The checks of a journal that was left behind, and of a store
  that has no ledger, aren't counted.
- If the id that's asked for quotes, `show` also reads the quoted comment's link and all of its pages,
  and fails if one is damaged. They count as pages read, even one that the thread is in too.

### Room in the array
- The windows around a spot are its page, and then the aligned runs of 2, 4, 8 and more pages.
- Upper limits: a page may be full, the whole array may be three quarters full, and the limit falls
  evenly with each doubling in between.
- Lower limits: a page needs 16 of its 63 cells, the whole array needs a third of its cells, and the
  limit rises evenly with each doubling in between. An array of one page has none.
- The array only doubles when a page overflows, and only halves, as often as needed, when a page falls
  short. So it can stay between a quarter and a third full.
- A thread is busy if it has had comments lately, counted in posts to the whole store and not in time.
  A window that's spread because a page fell short is spread evenly, whatever is busy.
- A removed comment keeps one cell for good, so `show` still reads the pages of those that it hides.
- A comment takes one byte more if it has been edited, or if it quotes.

### The store's files
- `init` refuses a folder that already has a store's files with anything in them.
- A store that has lost one of its two files is reported with exit code 3, and not as no store.
- Writers take turns and wait for readers, with no time limit. Readers never change a file.
- While a change can't be copied from the journal into place, later changes fail. If its warning can't
  be written, the receipt is still printed, and only `edit` and `remove` exit with 4.
- An edit or a removal deletes any half-made journals in the store's folder, and fails if it can't.
- If the index and the array's first page are put back together, that may go unnoticed, and the later
  ids are then given out again.
- While a journal is waiting, each command first reads the pages that it would replace. If the header
  or the array's first page is torn, or the journal is in an earlier format, that's both files whole,
  which takes about half a second for a million comments. The next change ends that.
- A store from an earlier release is brought up to date by its next change, even a `load` of an empty
  file. Until then, one that has no ledger is checked whole before it's shown or changed, which takes
  about a second for a million comments. In one that has no count of comments in the array's first
  page, an old copy of the index may go unnoticed, except by `check`. Before going back to an earlier
  release, `load` an empty file to apply any journal, which that release may call damaged.
