# Notes

## Open questions about the spec
- **Which windows "surround" a spot?** We use the usual ones for a packed memory array: the page,
  and then the aligned runs of 2, 4, 8 and more pages that hold it.
- **What are the density limits?** The spec gives no numbers. A single page may be full, the whole
  array may be three quarters full, and the limit falls evenly with each doubling in between.
- **What makes a thread busy?** We take it to be the comments that it has had lately, counted in
  posts to the whole store and not in time.
- **Can a comment be edited or removed?** The spec doesn't say so, so it can't.

## Rules that must always hold
1. A reply always follows its parent, and every earlier sibling with all of that sibling's replies.
2. Spreading comments out never changes the reading order, and never loses or repeats a comment.
3. A comment's permanent link always leads to that comment, wherever it has been moved.
4. After a kill, a power cut or a failed write, a post is either all there or not there at all. One
   whose link was printed is there.
5. A window is chosen only if it meets its density limit, and it's the smallest one that does.
6. A thread is read from neighboring pages, and gaps never make those pages mostly empty.
7. A damaged page is reported, and is never shown as comments.
