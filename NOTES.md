# Notes

## Open questions about the spec
- **Which windows "surround" a spot?** We use the usual ones for a packed memory array: the page,
  and then the aligned runs of 2, 4, 8 and more pages that hold it.
- **What are the density limits?** The spec gives no numbers. A single page may be full, the whole
  array may be three quarters full, and the limit falls evenly with each doubling in between.
- **What makes a thread busy?** We take it to be the comments that it has had lately, counted in
  posts to the whole store and not in time.
- **Can a comment be edited or removed?** The spec doesn't say so, so it can't.
- **Can a store from before the ledger be trusted?** We don't assume so. Showing or posting first
  checks all of it, which takes about a second for a million comments, and refuses it if that fails.
  Its next post or `load`, even of an empty file, saves a ledger and ends that.
- **Should a store that's put back whole be noticed?** It isn't, so it gives the later ids out again.
  So may one whose index and first page of the array are put back together, though `check` reports
  that. Noticing would take a count kept outside the store, or ids that aren't counted.
- **Can threads be tens of thousands of levels deep?** They may, but a reply takes a step for each
  level below its parent. So a batch that answers each comment of a chain of 50,000, from the top down,
  holds the lock for 20 seconds, and twice the chain takes four times as long. The alternatives are a
  limit on depth, or a more elaborate index.

## Rules that must always hold
1. A reply always follows its parent, and every earlier sibling with all of that sibling's replies.
2. Spreading comments out never changes the reading order, and never loses or repeats a comment.
3. A comment's permanent link always leads to that comment, wherever it has been moved.
4. After a kill, a power cut or a failed write, a post is either all there or not there at all. One
   whose link was printed is there.
5. A window is chosen only if it meets its density limit, and it's the smallest one that does.
6. A thread is read from neighboring pages, and gaps never make those pages mostly empty.
7. A damaged page is reported, and is never shown as comments. An old copy of a page is damaged.

## Other rules that a user would notice
- Ids count from 1 in the order of posting, and discussions and siblings are shown oldest first.
- An author or a text may be empty, and neither has a limit on its length.
- The format has room for 4,294,967,295 comments and 2^32 pages. A post beyond that is refused.
- The array doubles when even the whole of it is over its limit, and never shrinks.
- `show` indents at most 20 levels, and prints control characters, including tabs, as U+FFFD.
- Bytes that aren't UTF-8 are accepted in an argument, and shown as U+FFFD. `load` refuses them.
- "Pages read" counts the header, the link's page, and a page that's only read to see that the thread
  has ended. The ledger's sheets count as pages of the array, whose file they're in. A page counts the
  same if it comes from the journal. The check of a store that has no ledger isn't counted.
- `load` skips blank lines, though they count for `reply_to_line`, and refuses unknown fields.
- `init` refuses a folder that already has a store's files with anything in them.
- Writers take turns and wait for readers, with no time limit. Readers never change a file.
- If a post is in the journal but can't be copied into place, as on a full disk, it succeeds with a
  warning. Readers see it, and later posts fail until it can be copied.
- An old copy of the index may go unnoticed, except by `check`, if every post since was made by a
  release that didn't put the count of comments in the array's first page.
- A journal that an earlier release left doesn't name the header that it replaces, so it's only known
  to be old if the files have grown since. An earlier release calls this one's journal damaged, so
  before going back to one, `load` an empty file to apply any journal.
- A store that has lost one of its two files is reported with exit code 3, and not as no store.
