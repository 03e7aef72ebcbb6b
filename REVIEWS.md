# Reviews

## 2027-01-08, of 4c0f8bf
One bug, which takes two mishaps at once. None was found in quoting, or in a store that only the
program has touched.

### Bug: with a damaged header, an old journal silently undoes later posts
Keep a journal from a post that was killed, post twice more, then put the journal back and change one
byte of the header:

    comments t init
    strace -f -o /dev/null -e inject=ftruncate:signal=KILL comments t post desk one
    cp t/journal old-journal
    comments t post ann two      # prints 2
    comments t post bo three     # prints 3
    cp old-journal t/journal
    printf X | dd of=t/index bs=1 seek=100 conv=notrunc

**Right answer:** `show`, `check` and `post` report damage, exit with 3 and change no file. `show`
reports either mishap alone. NOTES.md says that every link leads to its own comment and no id is given
out again (rule 3), and README.md says that a journal from another time changes no file. README.md does
allow a journal beside a torn header, but the array is intact here, and has all three comments.

**What it did:** `show` printed only #1 and exited with 0, `show 2` said "there's no comment #2", and
`check` said "ok: 1 comment in reading order, and every link is good". Then `post cy four` printed 2.
So ann's link now leads to cy's comment, and ann's and bo's are overwritten, with no warning.

### For the owner to decide
Each of these was seen in the built program.
- **An earlier release's journal undoes later posts in the same way,** with no damaged header, as
  NOTES.md allows. With one from 5b51fd5 put back after a `quote`, `check` passed without that reply,
  and the next post got its id.
- **A file that's moved aside during a change loses that change.** During a long `load`, run
  `mv t/array aside; cp aside t/array`. It prints its receipt and exits with 0, and the store is then
  damaged until `aside` is moved back. The index is the same. If the whole folder is moved and copied
  back, the batch is only in the moved one, and `check` passes. README.md supposes that nobody does
  this. Renaming a copy over a file is safe: there's a warning, and nothing is lost.
- **Removed words can stay in a damaged store.** Let a comment move to another page, put back an old
  copy of the page that it left, and `remove` it. That exits with 0 and no warning, and the words are
  still in the array's file. `check` reports the page. A cheap removal can't read every page, so
  should rule 10 say that it needs a store that passes `check`?
- **One bad byte in the array's first page stops posts and removals everywhere.** A libel in another
  page is still shown, but can't be removed, and no command repairs a store.
- **An edit changes what a reply seems to agree with.** "Me too" that quoted "I like cats" is shown
  under "> I like fraud" after an edit, and its own link has no sign of that. This is NOTES.md's open
  question.
- **An author can make a discussion look like a reply.** After `post '(reply to #1) ann' hi`, its link
  shows `#3 (reply to #1) ann`, just as a real reply's does.
- **Answering each comment of a chain of 50,000** in one batch took 29 seconds on a busy machine, and
  readers wait for that. NOTES.md has this cost.

### What was tried, and held
- 29,000 random posts, quotes, batches, edits and removals, each followed by `check` and by comparing
  `show` with a separate model. Texts ran from empty to 110 KB, with 58 to 62 characters of each width,
  CR, CR LF and byte order marks. The files were searched for long texts that had been erased.
- A kill, an I/O error and a full disk at each file call of `init`, `quote`, `edit` and `remove`, as
  the array doubled or halved: 1,600 runs. Power cuts weren't tried.
- 261 stores with a file cut short, or an old page, file or journal. Stores from three earlier releases.
- Arguments that look like options, text that looks like a quotation, odd JSON, closed and full
  streams, a store or a file behind a link, a store inside another, `show` piped into `load`, and six
  callers at once.
- A million comments as a tree, one flat thread and one chain, each loaded in under 20 seconds.
  Removing a thread of a million took under 4. A comment of 600 MB was loaded, quoted and edited.

## 2027-01-08, a second review, of cc574e9
The code is the same, so this one looked where the first didn't. It found one more bug, which is narrow.

### Bug: if its warning can't be written, an unfinished erasure passes for a finished one
Have writes fail both in the array and in the log that takes standard error. A limit on the size of
files does both. In bash, with standard output on a terminal or a pipe:

    comments t init
    yes '{"author": "a", "text": "b"}' | head -n 2000 | comments t load -
    comments t post ann 'Ring 555-0199'      # prints 2001
    head -c 70000 /dev/zero > log
    (ulimit -f 64; comments t remove 2001 2>>log; echo $?)
    grep -c 555-0199 t/array

**Right answer:** an exit code other than 0, as there is when a receipt can't be printed. README.md and
rule 10 of NOTES.md say that after an exit with 0 and no warning, the words are in none of the files.

**What it did:** it printed `removed 1 comment` and exited with 0, no warning appeared anywhere, and the
phone number was still in the array's file. `show 2001` then said `(removed)` and `check` said ok. The
number stayed until the next change. `edit` does the same. So do both with ENOSPC injected into the
array's writes and `2>/dev/full`. If standard error can be written, the warning is right.

### For the owner to decide
Each of these was seen in the built program.
- **A backup of a store that's in use is often damaged.** With 100,000 comments and under 20 replies a
  second, 13 of 40 copies by `cp -r` failed `check`. `cp` complained of only one, and 11 of them still
  took a post. All 40 by `flock -s STORE cp -r STORE COPY` were good. README.md speaks of restoring
  backups, but not of how to make one.
- **One post by an earlier release can make the whole store unreadable.** After an edit or a removal,
  `post` by f4a9660 exits with 0. Then this release's `show`, `post` and `load` all report damage, even
  for other threads, and nothing repairs it. NOTES.md says not to do this, but nothing stops it.
- **A commenter can choose words that an old page brings back.** README.md allows for a checksum that
  "happens to match", and rules 7 and 9 don't. But the match can be worked out at once. Load 200 of the
  lines above, `post ann 'He is a thief ininllimmmhhhhhh'`, copy the array, and `remove 201`. Put back
  the old page 3, and `show 201` prints the words and `check` says ok. With the whole old array,
  `show 201` prints them too, though `check` fails. Without the last word, both are reported as damage.
- **The first review's bug has a form with no damaged byte.** Copy the index along with the journal, and
  put both back in place of the `dd`. `check` then passes with one comment, and the next post is #2
  again. NOTES.md only excuses an index that's put back with the array's first page.
- **The journal ignores the modes of the store's files.** After `chmod 600` of the index and the array,
  it's still made 644 under the usual umask. It has whole pages of comments, and stays after a kill.
- **Direction marks are shown as U+FFFD,** including U+200E, U+200F and U+061C, which ordinary Hebrew and
  Arabic text can have. NOTES.md only names control characters.
- **A reply costs more if the comment just before its place is long.** Answering each of a chain of 5,000
  took 22 seconds with a last comment of 10 MB, and 0.2 with a short one. NOTES.md only gives the cost of
  depth.
- **A store's name can't end in `/.`.** `comments talk/. check` exits with 3 and calls the path invalid.
  `.`, `talk/` and `talk/./` work.

### What was tried, and held
- 680 stores as a power cut could leave them while a journal is applied: the program's own journal, with
  old, new and unwritten sectors mixed in both files. The array grew to 4,096 pages and halved again, so
  the ledger's sheets moved. Half also got a signal or an I/O error aimed at recovery. Each read right,
  was left alone by readers, and recovered byte for byte. No real power was cut.
- Up to 100 writers and 100 readers at once. None failed, no id was repeated, and the slowest took
  4 seconds.
- 200,000 replies crowded into a store in each of six patterns, in under 3 seconds each. Removals that
  name 100,000 ids or more, reversed, shuffled, repeated or overlapping, took under one.
- "Pages read" against the real reads. They agree, but for the header, which is read twice.
- Every Unicode character from U+00A0 up, every control character, and quotations of bytes that aren't
  UTF-8. Repeated JSON names, half a surrogate pair, huge numbers, and a million brackets.
- Odd spellings of ids and of `--thread`, 22 odd names for a store, `load` from a named pipe, and a link
  that's switched to another store during a `load`.
