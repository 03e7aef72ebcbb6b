# Comments in Reading Order

A storage engine that keeps threaded comments on disk in the order that they're displayed, so a
thread is read from neighboring pages. It's a packed memory array: when a page fills, the smallest
window around it that has room is spread out, with extra gaps near busy threads.

## Running it
Build it with `stet build -o tmp/comments`, and put that on your PATH. A store is a folder.

    $ comments talk init
    $ comments talk post desk 'The budget is out'
    1
    $ comments talk reply 1 ann 'Too high'
    2
    $ comments talk reply 1 bo 'Too low'
    3
    $ echo '{"author": "cy", "text": "Which part?", "reply_to": 2}' | comments talk load -
    posted #4
    $ comments talk show 1
    #1 desk
    | The budget is out
      #2 (reply to #1) ann
      | Too high
        #4 (reply to #2) cy
        | Which part?
      #3 (reply to #1) bo
      | Too low
    4 comments, 3 pages read (1 of the array, 2 of the index)
    $ comments talk check
    ok: 4 comments in reading order, and every link is good

A comment's id is its permanent link. `show` with no id prints every discussion.

`load FILE` posts one comment for each line of JSON, all of them or none. A line has `author` and
`text`. A reply also has `reply_to`, an id, or `reply_to_line`, the number of an earlier line.

`map` draws how full each page is. After a run of new discussions, the gaps are at the end:

    $ yes '{"author": "ann", "text": "Hear, hear"}' | head -n 700 | comments talk load -
    posted #5 to #704
    $ comments talk map
          0 ▇▇▇▇▇▆▆▆▇▇▇▆▆▅▄▃
    16 pages, 69% full

| Exit code | Meaning |
|-|-|
| 1 | It was refused, as for an unknown id or a bad line. Nothing was posted |
| 2 | The command line is wrong |
| 3 | A file couldn't be read or written, and nothing was posted. Or the store is damaged |
| 4 | The post was saved, or may have been, but couldn't be confirmed. Look before you repeat it |

## How it works
| File | What it holds |
|-|-|
| array | Pages of 4,096 bytes, each with up to 63 cells. A comment takes as many cells as it needs |
| index | A header, and each comment's link: the page where it starts, and its last reply |
| journal | The new version of each page that a post changes, until they're all in place |

src/store.stet is the place to start reading. src/windows.stet chooses a window,
src/spreading.stet places the gaps, and src/pager.stet commits and recovers.

A million comments of about 200 bytes take 520 MB, and load in 10 to 20 seconds. In that store a
reply usually takes a few milliseconds, and a thread of 2,000 comments reads 320 pages. A window is
spread in memory, so the rare post that doubles such a store takes seconds and about 1 GB, and
readers wait for it. `load` and `show` also hold their input or output in memory.

## What's proved
- A window is only spread if it meets its density limit, and only widened if it doesn't.
- Widening a window keeps its cells in order, and spreading it gives back exactly those cells in that
  order. Reading the right pages into a window, and putting them back, is only tested.
- Spreading never overfills a page, and leaves each page of a wider window at least a quarter full.
- A commit writes no page in place until its journal is saved, and no id is printed before that.
  The journal is only removed after both files have been synced. What the journal holds is only
  tested.

## What's only tested
- A reply follows its parent and its earlier siblings' threads, and each link leads to its comment.
  Both are compared with plain models, on generated posts and on stores of 100,000 comments.
- A post is all there or not at all after a kill, a power cut or a disk error at any file operation,
  on a simulated disk. The built program is also killed at random.
- Commands that run at the same time act as if they took turns.
- Busy threads get more gaps, and a thread reads few pages.

## What's checked at run time
Every page that's read has to match its checksum, and each post checks that the thread really ends
where the links say. An old copy of a page has a good checksum, so only `check` looks for those, by
comparing the whole array with the links.
