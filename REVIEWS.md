# Reviews

## 2027-01-08, of 4c0f8bf
One bug, which takes two mishaps at once. None was found in quoting, or in a store that only the
program has touched.

### Bug: with a damaged header, an old journal silently undoes later posts
Keep a journal from a post that was killed, post twice more, then put the journal back and change one
byte of the header:

    comments t init
    strace -f -o /dev/null -e inject=ftruncate:signal=KILL comments t post desk one
    cp t/journal old-journal
    comments t post ann two      # prints 2
    comments t post bo three     # prints 3
    cp old-journal t/journal
    printf X | dd of=t/index bs=1 seek=100 conv=notrunc

**Right answer:** `show`, `check` and `post` report damage, exit with 3 and change no file. `show`
reports either mishap alone. NOTES.md says that every link leads to its own comment and no id is given
out again (rule 3), and README.md says that a journal from another time changes no file. README.md does
allow a journal beside a torn header, but the array is intact here, and has all three comments.

**What it did:** `show` printed only #1 and exited with 0, `show 2` said "there's no comment #2", and
`check` said "ok: 1 comment in reading order, and every link is good". Then `post cy four` printed 2.
So ann's link now leads to cy's comment, and ann's and bo's are overwritten, with no warning.

### For the owner to decide
Each of these was seen in the built program.
- **An earlier release's journal undoes later posts in the same way,** with no damaged header, as
  NOTES.md allows. With one from 5b51fd5 put back after a `quote`, `check` passed without that reply,
  and the next post got its id.
- **A file that's moved aside during a change loses that change.** During a long `load`, run
  `mv t/array aside; cp aside t/array`. It prints its receipt and exits with 0, and the store is then
  damaged until `aside` is moved back. The index is the same. If the whole folder is moved and copied
  back, the batch is only in the moved one, and `check` passes. README.md supposes that nobody does
  this. Renaming a copy over a file is safe: there's a warning, and nothing is lost.
- **Removed words can stay in a damaged store.** Let a comment move to another page, put back an old
  copy of the page that it left, and `remove` it. That exits with 0 and no warning, and the words are
  still in the array's file. `check` reports the page. A cheap removal can't read every page, so
  should rule 10 say that it needs a store that passes `check`?
- **One bad byte in the array's first page stops posts and removals everywhere.** A libel in another
  page is still shown, but can't be removed, and no command repairs a store.
- **An edit changes what a reply seems to agree with.** "Me too" that quoted "I like cats" is shown
  under "> I like fraud" after an edit, and its own link has no sign of that. This is NOTES.md's open
  question.
- **An author can make a discussion look like a reply.** After `post '(reply to #1) ann' hi`, its link
  shows `#3 (reply to #1) ann`, just as a real reply's does.
- **Answering each comment of a chain of 50,000** in one batch took 29 seconds on a busy machine, and
  readers wait for that. NOTES.md has this cost.

### What was tried, and held
- 29,000 random posts, quotes, batches, edits and removals, each followed by `check` and by comparing
  `show` with a separate model. Texts ran from empty to 110 KB, with 58 to 62 characters of each width,
  CR, CR LF and byte order marks. The files were searched for long texts that had been erased.
- A kill, an I/O error and a full disk at each file call of `init`, `quote`, `edit` and `remove`, as
  the array doubled or halved: 1,600 runs. Power cuts weren't tried.
- 261 stores with a file cut short, or an old page, file or journal. Stores from three earlier releases.
- Arguments that look like options, text that looks like a quotation, odd JSON, closed and full
  streams, a store or a file behind a link, a store inside another, `show` piped into `load`, and six
  callers at once.
- A million comments as a tree, one flat thread and one chain, each loaded in under 20 seconds.
  Removing a thread of a million took under 4. A comment of 600 MB was loaded, quoted and edited.
