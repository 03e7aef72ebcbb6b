// These tests run the real main on a simulated machine.
import codec
import system { FakeDisk }
import ./ledger
import ./pages { PageId, Region }
import ./tampering
import server/scenarios {
  CommandResult, check_all_or_nothing, check_concurrent, main_host, read_file_bytes, remove_file,
  run_command, start_command, write_file,
}

fn output_of(command: Str) -> Text {
  result = run_command(command)
  expect result.exit_code == 0 and result.stderr == ""
  result.stdout
}

fn failure(exit_code: Int, message: Str) -> CommandResult {
  CommandResult { exit_code, stderr: "comments: {message}\n" }
}

// Runs a test's commands on a machine that has an empty store, named db.
fn with_store(scene: fn()) {
  scenarios.run(main, autostart: false, () => {
    expect output_of("db init") == ""
    scene()
  })
}

test "replies land in reading order" with scenarios {
  with_store(() => {
    expect output_of("db show") == "0 comments, 2 pages read (1 of the array, 1 of the index)\n"
    expect output_of("db post desk Budget") == "1\n"
    expect output_of("db post desk Football") == "2\n"
    expect output_of("db reply 1 ann 'Too high'") == "3\n"
    expect output_of("db reply 1 bo 'Too low'") == "4\n"
    expect output_of("db reply 3 cy -1") == "5\n"
    expect output_of("db check") == "ok: 5 comments in reading order, and every link is good\n"
    expect output_of("db show") == """
      #1 desk
      | Budget
        #3 (reply to #1) ann
        | Too high
          #5 (reply to #3) cy
          | -1
        #4 (reply to #1) bo
        | Too low
      #2 desk
      | Football
      5 comments, 2 pages read (1 of the array, 1 of the index)

      """
    expect output_of("db show 3") == """
      #3 (reply to #1) ann
      | Too high
        #5 (reply to #3) cy
        | -1
      2 comments, 3 pages read (1 of the array, 2 of the index)

      """
  })
}

test "each refusal has its message and exit code" with scenarios {
  with_store(() => {
    expect run_command("db init") == failure(1, "db already has a store's files")
    expect run_command("other show") == failure(1, "other isn't a store; `init` makes one")
    expect run_command("other post a b") == failure(1, "other isn't a store; `init` makes one")
    expect run_command("db show 1") == failure(1, "there's no comment #1")
    expect run_command("db reply 1 a b") == failure(1, "there's no comment #1")
    expect run_command("db reply 0 a b").exit_code == 2
    expect run_command("db quote 1 a b") == failure(1, "there's no comment #1")
    expect run_command("db quote 0 a b").exit_code == 2
    expect run_command("--help").stdout.contains("usage")
  })
}

test "an id that's out of range is told the range that ids really have" with scenarios {
  id = each("4294967296", "-1")
  range = "must be from 1 to 4294967295"
  with_store(() => {
    for command in ["show {id}", "reply {id} a b", "quote {id} a b", "edit {id} b"] {
      expect run_command("db {command}") == failure(2, "ID {range} (see --help)")
    }

    expect run_command("db remove 1 {id}") == failure(2, "IDS {range} (see --help)")
    expect run_command("db load -", input: batch_of(1, 7).replace("7", id))
      == failure(1, "line 1: \"reply_to\": {range}")
    expect run_command("db show 0") == failure(2, "ID must be at least 1 (see --help)")
    expect run_command("db show 4294967295") == failure(1, "there's no comment #4294967295")
  })
}

test "a comment that says -h isn't taken as a request for help" with scenarios {
  with_store(() => {
    expect run_command("db post ann -h")
      == failure(2, "put -- before an author or a text that is -h or --help (see --help)")
  })
}

const odd_words: List<Text> = ["plain", "help", "-h", "--help", "-hx", "--help=x", "--version", "-"]

test "whatever a comment says, it's posted or the command fails, and -- always works"
    with scenarios {
  (author, text) = (each(odd_words), each(odd_words))
  (command, dashes) = (each("post", "reply 1"), each("", "--"))
  with_store(() => {
    _ = output_of("db post desk Budget")
    result = run_command("db {command} {dashes} {author} {text}")
    if result.exit_code == 0 or dashes == "--" {
      expect result.stdout == "2\n" and output_of("db show 2").contains(" {author}\n| {text}\n")
    } else {
      expect result.exit_code == 2 and result.stdout == ""
      expect output_of("db check").starts_with("ok: 1 comment ")
    }
  })
}

test "an edit keeps the comment's place, and is marked even if the text is the same"
    with scenarios {
  with_store(() => {
    for command in ["post desk Budget", "reply 1 ann High", "reply 2 cy Why", "reply 1 bo Low"] {
      _ = output_of("db {command}")
    }

    expect output_of("db edit 2 'Too high'") == "edited #2\n"
    expect output_of("db edit 4 Low") == "edited #4\n"
    expect run_command("db edit 5 Low") == failure(1, "there's no comment #5")
    expect run_command("db edit 4").exit_code == 2
    expect output_of("db show") == """
      #1 desk
      | Budget
        #2 (reply to #1) ann
        | Too high
        (edited)
          #3 (reply to #2) cy
          | Why
        #4 (reply to #1) bo
        | Low
        (edited)
      4 comments, 2 pages read (1 of the array, 1 of the index)

      """
  })
}

// The ticket's discussion.
fn with_libel_and_spam(scene: fn()) {
  batch = [
    `{"author": "desk", "text": "The budget is out"}`,
    `{"author": "ann", "text": "The minister is a thief", "reply_to": 1}`,
    `{"author": "bo", "text": "Too low", "reply_to": 1}`,
    `{"author": "cy", "text": "Prove it", "reply_to": 2}`,
    `{"author": "pills4u", "text": "Buy pills", "reply_to": 1}`,
    `{"author": "di", "text": "Go away", "reply_to": 5}`,
    `{"author": "ed", "text": "Ring me at home", "reply_to": 3}`,
    `{"author": "pills4u", "text": "Buy more pills", "reply_to": 6}`,
  ]

  with_store(() => {
    expect run_command("db load -", input: batch.join("\n") + "\n").stdout == "posted #1 to #8\n"
    scene()
  })
}

test "a libel leaves a stub for its reply, and spam leaves only its links" with scenarios {
  with_libel_and_spam(() => {
    expect output_of("db remove 2 7 5 2") == "removed 3 comments\n"
    expect output_of("db remove --thread 5 6") == "removed 2 comments\n"
    expect output_of("db edit 3 'Far too low\nfor schools'") == "edited #3\n"
    expect run_command("db reply 2 fay 'I agree'") == failure(1, "comment #2 was removed")
    expect output_of("db show 1") == """
      #1 desk
      | The budget is out
        #2 (reply to #1)
        (removed)
          #4 (reply to #2) cy
          | Prove it
        #3 (reply to #1) bo
        | Far too low
        | for schools
        (edited)
      4 comments, 3 pages read (1 of the array, 2 of the index)

      """
    expect output_of("db show 6")
      == "#6 (reply to #5)\n(removed)\n1 comment, 3 pages read (1 of the array, 2 of the index)\n"

    _ = output_of("db remove --thread 1")
    expect output_of("db show") == "0 comments, 2 pages read (1 of the array, 1 of the index)\n"
    expect output_of("db show 1").starts_with("#1\n(removed)\n1 comment, ")
  })
}

test "remove counts each comment once, and only if it wasn't removed already" with scenarios {
  with_libel_and_spam(() => {
    expect output_of("db remove 6") == "removed 1 comment\n"
    expect output_of("db remove 6 6") == "removed 0 comments\n"
    expect output_of("db remove --thread 6") == "removed 1 comment\n"
    expect output_of("db remove 4 1 2 --thread") == "removed 6 comments\n"
    expect output_of("db check") == "ok: 8 comments in reading order, and every link is good\n"
    expect output_of("db post desk Football") == "9\n"

    _ = run_command("db load -", input: batch_of(1199, 9))
    expect output_of("db remove --thread 9") == "removed 1,200 comments\n"
  })
}

fn store_files() -> List<List<u8>?> {
  ["db/index", "db/array", "db/journal"].map(path => read_file_bytes(path))
}

test "a refused edit, removal or reply changes nothing" with scenarios {
  with_libel_and_spam(() => {
    _ = output_of("db remove 2")
    before = store_files()
    expect run_command("db remove 3 9") == failure(1, "there's no comment #9")
    expect run_command("db remove --thread 1 9") == failure(1, "there's no comment #9")
    expect run_command("db remove").exit_code == 2
    expect run_command("db remove --thread").exit_code == 2
    expect run_command("db edit 2 Sorry") == failure(1, "comment #2 was removed")
    expect run_command("db reply 2 fay 'I agree'") == failure(1, "comment #2 was removed")
    expect run_command("db quote 2 fay 'I agree'") == failure(1, "comment #2 was removed")
    expect run_command("db load -", input: batch_of(1, 1) + batch_of(1, 2))
      == failure(1, "line 2: comment #2 was removed")
    expect store_files() == before

    expect output_of("db reply 4 fay 'I agree'") == "9\n"
  })
}

test "edit reads its text as post does" with scenarios {
  (dashes, text) = (each("", "--"), each(odd_words + ["--", "--thread", "''"]))
  with_store(() => {
    _ = output_of("db post ann Budget")
    posted = run_command("db post {dashes} ann {text}")
    edited = run_command("db edit {dashes} 1 {text}")
    expect edited.exit_code == posted.exit_code
    if posted.exit_code == 0 {
      (as_posted, _) = output_of("db show 2").trim_prefix("#2").cut_text("1 comment")
      expect output_of("db show 1").starts_with("#1{as_posted}(edited)\n")
    } else {
      expect edited.stdout == "" and output_of("db show 1").contains("Budget")
    }
  })
}

test "quote reads its arguments as reply does" with scenarios {
  (dashes, word) = (each("", "--"), each(odd_words + ["--", "''", ""]))
  arguments = each("{dashes} 1 ann {word}", "{dashes} 1 {word} hello")
  with_store(() => {
    _ = output_of("db post desk Budget")
    replied = run_command("db reply {arguments}")
    quoted = run_command("db quote {arguments}")
    expect quoted.exit_code == replied.exit_code
    expect quoted.stderr == replied.stderr.replace("reply", "quote")
    if replied.exit_code == 0 {
      expect replied.stdout == "2\n" and quoted.stdout == "3\n"
      expect shown("3") == shown("2").replace_first("#2", "#3").replace_first("\n", "\n> Budget\n")
    } else {
      expect quoted.stdout == ""
      expect output_of("db check").starts_with("ok: 1 comment ")
    }
  })
}

// What `show` prints before its footer.
fn shown(id: Str) -> Text { output_of("db show {id}").trim_end().cut_last('\n').0 + "\n" }

// #2 is quoted by #4, which is pages away from it.
fn with_distant_quotation(scene: fn()) {
  with_store(() => {
    _ = output_of("db post desk Budget")
    _ = output_of("db reply 1 ann 'A libel\nand more'")
    _ = output_of("db reply 2 bo {"y".repeat(20_000)}")
    expect output_of("db quote 2 cy Really") == "4\n"
    scene()
  })
}

test "the reply that's asked for has its quotation, and its parent isn't shown or counted"
    with scenarios {
  with_distant_quotation(() => {
    _ = output_of("db quote 4 di Yes")
    expect output_of("db show 4") == """
      #4 (reply to #2) cy
      > A libel
      | Really
        #5 (reply to #4) di
        > Really
        | Yes
      2 comments, 4 pages read (2 of the array, 2 of the index)

      """
  })
}

test "a whole discussion reads each of its pages once, whatever it quotes" with scenarios {
  with_distant_quotation(() => {
    for id in ["", "1", "2"] {
      printed = output_of("db show {id}")
      expect printed.contains("  > A libel\n")
        and printed.contains("({array_pages().size} of the array")
    }
  })
}

test "a quotation says that its comment was edited, whether before the reply or after"
    with scenarios {
  commands = ["quote 1 ann 'Me too'", "edit 1 'I like fraud'"]
  first = each(0, 1)
  with_store(() => {
    for command in ["post desk 'I like cats'", commands[first], commands[1 - first]] {
      _ = output_of("db {command}")
    }

    expect output_of("db show 2") == """
      #2 (reply to #1) ann
      > I like fraud
      (quoted comment was edited)
      | Me too
      1 comment, 4 pages read (2 of the array, 2 of the index)

      """
  })
}

test "a quotation follows its comment's edits, and keeps no erased words" with scenarios {
  (command, quotation) = each(
    ("edit 2 Sorry", "> Sorry\n(quoted comment was edited)\n"),
    ("edit 2 ''", ""),
    ("remove 2", ""),
  )
  with_distant_quotation(() => {
    _ = output_of("db {command}")
    expect shown("4") == "#4 (reply to #2) cy\n{quotation}| Really\n"
    expect shown("").ends_with(shown("4").lines().map(line => "    {line}\n").join(""))
    expect not has_libel()
  })
}

test "an edited reply still quotes, and a removed one prints as any other" with scenarios {
  with_distant_quotation(() => {
    _ = output_of("db edit 4 Never")
    expect shown("4") == "#4 (reply to #2) cy\n> A libel\n| Never\n(edited)\n"
    _ = output_of("db remove 4")
    expect output_of("db show 4")
      == "#4 (reply to #2)\n(removed)\n1 comment, 3 pages read (1 of the array, 2 of the index)\n"
  })
}

test "an old copy of the quoted comment's page is reported instead of quoted" with scenarios {
  with_distant_quotation(() => {
    stale = copy array_pages()[0]
    _ = output_of("db edit 2 'A tribute'")
    write_file("db/array", ([stale] + array_pages()[1..]).flat_map(page => page))
    problem = "page 0 of the array isn't the version that the header expects"
    expect run_command("db show 4") == failure(3, "the store is damaged: {problem}")
  })
}

test "help can be asked for, with or without a command" with scenarios {
  with_store(() => {
    for command in [
      "", "db", "db post", "db reply", "db reply 1", "db show", "db load", "db edit", "db remove",
      "db quote", "db quote 1",
    ] {
      expect output_of("{command} --help").starts_with("usage")
    }
  })
}

test "a damaged page is reported instead of shown" with scenarios {
  with_store(() => {
    _ = output_of("db post ann hello")
    saved = read_file_bytes("db/array") else panic("init makes it")
    write_file("db/array", saved.replace("hello", "jello"))
    damaged = failure(3, "the store is damaged: page 0 of the array fails its checksum")
    expect run_command("db show") == damaged
    expect run_command("db check") == damaged
    expect run_command("db reply 1 bo hi") == damaged
  })
}

test "a store whose index was emptied is damaged" with scenarios {
  with_store(() => {
    _ = output_of("db post ann hello")
    write_file("db/index", "")
    expect run_command("db check")
      == failure(3, "the store is damaged: page 0 of the index is missing")
  })
}

type Fate = kept | emptied | removed

fn Fate.apply_to(self, path: Str) {
  match self {
    :kept => {}
    :emptied => write_file(path, "")
    :removed => remove_file(path)
  }
}

test "whichever files are lost, the store is damaged, or else it can be made anew" with scenarios {
  (index, array) = (each(Fate.all), each(Fate.all))
  is_gone = index != :kept and array != :kept
  exit_code = if is_gone { 1 } else if index == array { 0 } else { 3 }
  with_store(() => {
    _ = output_of("db post ann hello")
    index.apply_to("db/index")
    array.apply_to("db/array")
    for command in ["show", "show 1", "check", "map", "post bo hi", "reply 1 bo hi", "load -"] {
      expect run_command("db {command}").exit_code == exit_code
    }

    before = (read_file_bytes("db/index"), read_file_bytes("db/array"))
    expect run_command("db init").exit_code == if is_gone { 0 } else { 1 }
    expect is_gone or (read_file_bytes("db/index"), read_file_bytes("db/array")) == before
  })
}

// Each part is an offset and the bytes there, in hex. The rest is zeros.
fn file_of(page_count: Int, parts: [(Int, Str)]) -> List<u8> {
  var file = List<u8>()
  for (offset, hex) in parts {
    file.grow_to(offset, 0)
    file.extend(codec.from_hex(hex) else panic("it's hex"))
  }

  file.grow_to(page_count * 4096, 0)
  file
}

// A round trip would still pass if the writer and the reader changed together.
test "a store from an earlier release can be read, and the format stays as it is" with scenarios {
  budget = (4, "02dc0100000000000000833016d8f32cf5e046427564676574446465736b")
  too_high = (69, "dd0200000001000000833016d8f32cf50148546f6f206869676843616e6e")
  earlier_array = file_of(1, [(0, "6a4b63f6"), budget, too_high])
  array = file_of(1, [(0, "8623fc02"), budget, too_high, (133, "02")])

  links = (4096, "c9d45a6c0000000002")
  first_index = file_of(2, [(0, "62448b2483f95e37e859fa000201"), links])
  second_index = file_of(2, [
    (0, "fe478d9a83f95e37e859fa000201"),
    (112, "020000000000000001000000000000006a4b63f6"),
    (2180, "c9d45a6c"),
    links,
  ])
  index = file_of(2, [
    (0, "d14a11b383f95e37e859fa000201"),
    (112, "020000000000000001000000000000008623fc02"),
    (2180, "c9d45a6c"),
    links,
  ])

  earlier_index = if each(true, false) { first_index } else { second_index }
  with_store(() => {
    _ = output_of("db post desk Budget")
    _ = output_of("db reply 1 ann 'Too high'")
    shown = output_of("db show 1")
    expect read_file_bytes("db/array") == array and read_file_bytes("db/index") == index

    write_file("db/array", earlier_array)
    write_file("db/index", earlier_index)
    expect output_of("db show 1") == shown
    expect output_of("db load -") == "posted nothing\n"
    expect read_file_bytes("db/array") == array and read_file_bytes("db/index") == index
  })
}

test "a reader that goes away ends show with 141, but a lost id is reported" with scenarios {
  with_store(() => {
    poster = start_command("db post ann hello")
    poster.close_output()
    expect poster.wait_for_exit(1m) == 4

    reader = start_command("db show 1")
    reader.close_output()
    expect reader.wait_for_exit(1m) == 141
  })
}

test "a batch can answer the store's comments and its own" with scenarios {
  with_store(() => {
    _ = output_of("db post desk Budget")
    write_file(
      "batch",
      [
        `{"author": "desk", "text": "Football"}`,
        "",
        `{"author": "ann", "text": "one\ntwo", "reply_to": 1}`,
        `{"author": "bo", "text": "three", "reply_to_line": 3}`,
      ].join("\r\n"),
    )
    expect output_of("db load batch") == "posted #2 to #4\n"
    expect output_of("db show") == """
      #1 desk
      | Budget
        #3 (reply to #1) ann
        | one
        | two
          #4 (reply to #3) bo
          | three
      #2 desk
      | Football
      4 comments, 2 pages read (1 of the array, 1 of the index)

      """
    expect output_of("db load -") == "posted nothing\n"
    expect run_command("db load -", input: `{"author": "", "text": ""}`).stdout == "posted #5\n"
  })
}

table BadEnding | fields: Str                         | problem: Str {
  misspelled    | `"replyto": 1`                      | "replyto isn't allowed here. Did you mean reply_to?"
  missing       | `"reply_to": 2`                     | "there's no comment #2"
  itself        | `"reply_to_line": 3`                | "line 3 isn't an earlier comment"
  blank         | `"reply_to_line": 2`                | "line 2 isn't an earlier comment"
  zero          | `"reply_to_line": 0`                | "line 0 isn't an earlier comment"
  both          | `"reply_to": 1, "reply_to_line": 1` | "it has two parents"
  quoting_none  | `"quote": true`                     | "it quotes, but answers nothing"
  quoting_null  | `"reply_to": null, "quote": true`   | "it quotes, but answers nothing"
  quoting_gone  | `"reply_to": 2, "quote": true`      | "there's no comment #2"
  not_a_flag    | `"reply_to": 1, "quote": 1`         | `"quote": must be true or false`
}

test "one bad line refuses the whole batch" with scenarios {
  bad = each(BadEnding.all)
  with_store(() => {
    start = `{"author": "ann", "text": "hi"`
    result = run_command("db load -", input: start + "}\n\n" + start + ", " + bad.fields + "}\n")
    expect result == failure(1, "line 3: {bad.problem}")
    expect output_of("db show").starts_with("0 comments")
  })
}

test "a batch's replies quote just if their lines say so" with scenarios {
  batch = [
    `{"author": "desk", "text": "The budget is out\nRead it here"}`,
    `{"author": "ann", "text": "The café tax alone will cost every family in the county £400 a year", "reply_to": 1, "quote": true}`,
    `{"author": "bo", "text": "Schools need every penny of it, and so do all our hospitals.", "reply_to_line": 2, "quote": true}`,
    `{"author": "cy", "text": "\nSee above", "reply_to": 1, "quote": false}`,
    `{"author": "di", "text": "See what?", "reply_to": 4, "quote": true}`,
  ]
  bad_batch = [
    `{"author": "gil", "text": "Yes", "reply_to": 1, "quote": true}`,
    `{"author": "desk", "text": "Rail fares rise", "quote": true}`,
  ]

  with_store(() => {
    expect run_command("db load -", input: batch.join("\n") + "\n").stdout == "posted #1 to #5\n"
    expect output_of("db quote 3 ed 'Hear, heer'") == "6\n"
    expect output_of("db edit 6 '> Hear, hear'") == "edited #6\n"
    expect run_command("db quote 7 fay 'Who said that?'") == failure(1, "there's no comment #7")
    expect run_command("db load -", input: bad_batch.join("\n") + "\n")
      == failure(1, "line 2: it quotes, but answers nothing")
    expect output_of("db show 1")
      == [
        "#1 desk",
        "| The budget is out",
        "| Read it here",
        "  #2 (reply to #1) ann",
        "  > The budget is out",
        "  | The café tax alone will cost every family in the county £400 a year",
        "    #3 (reply to #2) bo",
        "    > The café tax alone will cost every family in the county £400...",
        "    | Schools need every penny of it, and so do all our hospitals.",
        "      #6 (reply to #3) ed",
        "      > Schools need every penny of it, and so do all our hospitals.",
        "      | > Hear, hear",
        "      (edited)",
        "  #4 (reply to #1) cy",
        "  | ",
        "  | See above",
        "    #5 (reply to #4) di",
        "    | See what?",
        "6 comments, 3 pages read (1 of the array, 2 of the index)",
        "",
      ].join("\n")
    expect output_of("db check") == "ok: 6 comments in reading order, and every link is good\n"
  })
}

test "a discussion with an edited quotation, misleading authors and Hebrew" with scenarios {
  batch = [
    `{"author": "desk", "text": "I like cats"}`,
    `{"author": "ann", "text": "Me too", "reply_to": 1, "quote": true}`,
    `{"author": "(reply to #1) ann", "text": "hi"}`,
    `{"author": "\u05d3\u05e0\u05d4\u200f", "text": "\u05e9\u05dc\u05d5\u05dd!\u200f a\u200eb\u061c \u202ex\u2066y\tz", "reply_to": 3}`,
    `{"author": "the \"#1\" fan", "text": "Yes", "reply_to": 4, "quote": true}`,
  ]
  greeting = "\u{5e9}\u{5dc}\u{5d5}\u{5dd}!\u{200f} a\u{200e}b\u{61c} \u{fffd}x\u{fffd}y\u{fffd}z"

  with_store(() => {
    expect run_command("db load -", input: batch.join("\n") + "\n").stdout == "posted #1 to #5\n"
    expect output_of("db edit 1 'I like fraud'") == "edited #1\n"
    expect output_of("db quote 1 'bo (Leeds)' '(quoted comment was edited)'") == "6\n"
    expect output_of("db show") == """
      #1 desk
      | I like fraud
      (edited)
        #2 (reply to #1) ann
        > I like fraud
        (quoted comment was edited)
        | Me too
        #6 (reply to #1) bo (Leeds)
        > I like fraud
        (quoted comment was edited)
        | (quoted comment was edited)
      #3 "(reply to #1) ann"
      | hi
        #4 (reply to #3) \u{5d3}\u{5e0}\u{5d4}\u{200f}
        | {greeting}
          #5 (reply to #4) "the "#1" fan"
          > {greeting}
          | Yes
      6 comments, 2 pages read (1 of the array, 1 of the index)

      """
    expect output_of("db check") == "ok: 6 comments in reading order, and every link is good\n"
  })
}

test "a long argument is indented 20 levels at most, below a text with a byte order mark and CR LF"
    with scenarios {
  var batch: List<Text> = [
    `{"author": "ann", "text": "Ring 555-0199", "reply_to": 1}`,
    "",
    `{"author": "bo", "text": "No thanks", "reply_to_line": 1, "quote": true}`,
  ]
  var expected = """
    #1 -h
    | Rail fares rise
    | again
      #2 (reply to #1)
      (removed)
        #3 (reply to #2) bo
        | No thanks

    """
  for id in 4..=23 {
    (author, text) = if id % 2 == 0 { ("cy", "Yes") } else { ("di", "No") }
    batch.push("\{\"author\": \"{author}\", \"text\": \"{text}\", \"reply_to_line\": {id - 1}}")
    indent = "  ".repeat(min(id - 1, 20))
    expected.add("{indent}#{id} (reply to #{id - 1}) {author}\n{indent}| {text}\n")
  }

  with_store(() => {
    expect output_of("db post -- -h '\u{feff}Rail fares rise\r\nagain\n'") == "1\n"
    write_file("argument.jsonl", batch.join("\n") + "\n")
    expect output_of("db load argument.jsonl") == "posted #2 to #23\n"
    expect run_command("db reply 1 ed -h")
      == failure(2, "put -- before an author or a text that is -h or --help (see --help)")
    expect output_of("db remove 2") == "removed 1 comment\n"
    expect run_command("db init") == failure(1, "db already has a store's files")
    expect output_of("db show")
      == expected + "23 comments, 2 pages read (1 of the array, 1 of the index)\n"
    expect output_of("db map") == "      0 ▃\n1 page, 36% full\n"
  })
}

test "a line that says not to quote is like one that doesn't say" with scenarios {
  with_store(() => {
    _ = run_command("db load -", input: batch_of(1, none) + batch_of(1, 1))
    _ = output_of("other init")
    batch = (batch_of(1, none) + batch_of(1, 1)).replace("}", `, "quote": false}`)
    expect run_command("other load -", input: batch).stdout == "posted #1 to #2\n"
    expect read_file_bytes("other/array") == read_file_bytes("db/array")
  })
}

// A batch of comments that each take four cells.
fn batch_of(count: Int, parent: Id?) -> Text {
  field = if parent is some(id) { ", \"reply_to\": {id}" } else { "" }
  "\{\"author\": \"ann\", \"text\": \"{"x".repeat(200)}\"{field}}\n".repeat(count)
}

test "an old copy of a page is reported instead of shown" with scenarios {
  with_store(() => {
    _ = run_command("db load -", input: batch_of(1, none) + batch_of(299, 1))
    before = array_pages()
    expect run_command("db load -", input: batch_of(40, 100)).stdout == "posted #301 to #340\n"
    after = array_pages()
    expect after.size == before.size and after != before

    for number, stale in before {
      if stale == after[number] { continue }
      write_file(
        "db/array",
        (after[..number] + [stale] + after[number + 1..]).flat_map(page => page),
      )
      problem = "page {number} of the array isn't the version that the header expects"
      expect run_command("db show 1") == failure(3, "the store is damaged: {problem}")
    }
  })
}

test "an old copy of the whole index is reported, and doesn't give a link away" with scenarios {
  with_store(() => {
    _ = run_command("db load -", input: batch_of(300, none))
    stale = read_file_bytes("db/index") else panic("init makes it")
    expect output_of("db reply 150 ann first") == "301\n"
    write_file("db/index", stale)

    problem = "page 0 of the array isn't the version that the header expects"
    expect run_command(each("db post bo second", "db show 301"))
      == failure(3, "the store is damaged: {problem}")
  })
}

fn contents_of(path: Str) -> List<u8> { read_file_bytes(path) else panic("the file is there") }

// Runs a change that only gets as far as its journal.
fn with_failing_disk(change: fn()) {
  // The journal's file and its folder are synced, and then the disk fails.
  main_host().edit_disk(disk => disk.syncs_before_failure = 2)
  change()
  main_host().edit_disk(disk => disk.syncs_before_failure = none)
}

type Disguise = damaged_header | old_index | earlier_format

test "an old journal is reported by every command, though the header can't rule it out"
    with scenarios {
  disguise = each(Disguise.all)
  with_store(() => {
    old_index = contents_of("db/index")
    with_failing_disk(() => _ = run_command("db post desk one"))
    stale = contents_of("db/journal")
    expect output_of("db post ann two") == "2\n" and output_of("db post bo three") == "3\n"

    write_file("db/journal", stale)
    match disguise {
      :damaged_header => write_file("db/index", tampering.torn(contents_of("db/index")))
      :old_index => write_file("db/index", old_index)
      :earlier_format => write_file("db/journal", tampering.journal_in(:before_counts, stale))
    }

    before = store_files()
    for command in [
      "show", "show 1", "show 2", "check", "map", "post cy four", "reply 1 cy four",
      "quote 1 cy four", "load -", "edit 1 four", "remove 1",
    ] {
      expect run_command("db {command}")
        == failure(3, "the store is damaged: the journal is from before a comment was posted")
      expect store_files() == before
    }
  })
}

test "the gaps gather at the busy end of the array, and then at a busy thread" with scenarios {
  with_store(() => {
    write_file("discussions", batch_of(200, none))
    _ = output_of("db load discussions")
    expect output_of("db map") == "      0 ▆▅▆▅▅▅▅▅▅▅▅▄▄▄▄▄▃▃▃▃▃▃▃▃▃▃▃▃▃▃▃▄\n32 pages, 39% full\n"

    write_file("replies", batch_of(100, 20))
    _ = output_of("db load replies")
    expect output_of("db map") == "      0 ▇▆▅▄▅▄▄▃▃▃▃▃▆▅▅▇▇▇▇▆▆▆▆▆▆▆▆▅▆▅▅▅\n32 pages, 59% full\n"
  })
}

// A store of four pages, where a short reply to #1 fits in its page and a long one doesn't.
fn with_crowded_store(scene: fn()) {
  with_store(() => {
    write_file("batch", batch_of(32, none))
    _ = output_of("db load batch")
    scene()
  })
}

// `check` follows every link, and these threads are read through theirs.
const reads: List<Text> = ["db show", "db show 1", "db show 9", "db show 32", "db check", "db map"]

table Insertion | text_size: Int | pages_changed: Int | pages_after: Int {
  in_place      | 10             | 1                  | 4
  spreading     | 2000           | 2                  | 4
  doubling      | 6000           | 8                  | 8
}

fn Insertion.command(self) -> Text { "db reply 1 bo {"y".repeat(@text_size)}" }

fn array_pages() -> List<List<u8>> {
  saved = read_file_bytes("db/array") else panic("init makes it")
  saved.chunks(4096).map(page => copy page)
}

test "the insertions that are put through crashes move what they're meant to" with scenarios {
  insertion = each(Insertion.all)
  with_crowded_store(() => {
    before = array_pages()
    _ = output_of(insertion.command())
    after = array_pages()
    expect after.size == insertion.pages_after
    expect after.count(page => not before.has(page)) == insertion.pages_changed
  })
}

test "whatever fails, a reply and its moves are all made or not at all" with scenarios {
  set_time_limit(120s)
  insertion = each(Insertion.all)
  with_crowded_store(() => check_all_or_nothing(insertion.command(), reads: reads))
}

// A store of eight pages, where #33 is a long reply to #1, and #2 has many short ones.
fn with_long_reply(scene: fn()) {
  with_store(() => {
    _ = run_command("db load -", input: batch_of(3, none) + batch_of(29, 2))
    _ = output_of("db reply 1 bo {"libel,".repeat(900)}")
    scene()
  })
}

table Erasure | arguments: Str        | text_size: Int | pages_after: Int {
  lengthening | "edit 9 "             | 12_000         | 16
  shortening  | "edit 33 "            | 3000           | 8
  removing    | "remove 9 33 10"      | 0              | 4
  clearing    | "remove --thread 1 2" | 0              | 1
}

fn Erasure.command(self) -> Text { "db {@arguments}{"y".repeat(@text_size)}" }

test "the erasures that are put through crashes resize the array as they're meant to"
    with scenarios {
  erasure = each(Erasure.all)
  with_long_reply(() => {
    expect array_pages().size == 8
    _ = output_of(erasure.command())
    expect array_pages().size == erasure.pages_after
  })
}

test "whatever fails, an edit or a removal is all done or not at all" with scenarios {
  set_time_limit(240s)
  erasure = each(Erasure.all)
  with_long_reply(() => check_all_or_nothing(erasure.command(), reads: reads))
}

fn has_libel() -> Bool {
  store_files().any(file => file is some(saved) and saved.contains("libel"))
}

test "a warning says if erased words are still on disk, and the next change ends that"
    with scenarios {
  command = each("db edit 33 sorry", "db remove 33")
  with_long_reply(() => {
    with_failing_disk(() => {
      result = run_command(command)
      expect result.exit_code == 0 and result.stderr.contains("the old words are still on disk")
    })

    expect not output_of("db show").contains("libel")
    _ = output_of(each("db post cy hello", "db remove 3", "db load -"))
    expect not has_libel() and read_file_bytes("db/journal") is none
  })
}

test "whatever fails, a batch is all posted or not at all" with scenarios {
  with_crowded_store(() => check_all_or_nothing("db load batch", reads: reads))
}

test "whatever fails, a new store is whole or can be made again" with scenarios {
  scenarios.run(main, autostart: false, () => check_all_or_nothing("db init", reads: ["db check"]))
}

table Concurrent | command: Str {
  post           | "db post cy hello"
  reply          | "db reply 1 di hello"
  load           | "db load batch"
  show           | "db show 32"
  check          | "db check"
}

test "two commands at once act as if one ran after the other" with scenarios {
  set_time_limit(120s)
  (first, second) = (each(Concurrent.all), each(Concurrent.all))
  with_crowded_store(() => check_concurrent(first.command, second.command, reads: reads))
}

test "an edit or a removal takes its turn with other commands" with scenarios {
  set_time_limit(120s)
  first = each("db edit 1 sorry", "db remove --thread 1")
  second = each("db reply 1 di hello", "db edit 1 again", "db remove 1 33", "db show 1")
  with_long_reply(() => check_concurrent(first, second, reads: reads))
}

test "a quotation takes its turn with a change to the comment that it quotes" with scenarios {
  set_time_limit(120s)
  first = each("db edit 2 sorry", "db remove 2")
  second = each("db quote 2 di hello", "db show 4")
  with_distant_quotation(() => check_concurrent(first, second, reads: ["db show", "db check"]))
}

test "of two inits at once, one makes the store, and a post can't slip in between" with scenarios {
  other = each("db init", "db post ann hello")
  scenarios.run(main, autostart: false, () => check_concurrent("db init", other, reads: [
    "db show",
  ]))
}

// Changes one byte of a page's body, and gives the page a good checksum again, in the ledger too.
fn forge(id: PageId, at: Int, flipped_bits: u8) {
  var files = pager.open("db", :writing)
  var body = files.read(id)
  body[at] ^= flipped_bits
  header = if id == pages.header_id { copy body } else { files.read(pages.header_id) }
  files.commit(
    header[..ledger.header_room],
    [id].filter(each => each != pages.header_id),
    _ => body,
  )
  files.apply_journal()
}

fn reply_with(size: Int, parent: Id?, quotes: Bool = false) {
  draft = Draft { body: Body { parent, author: "ann", text: "x".repeat(size) }, quotes }
  _ = store.change("db", (edit comments) => _ = comments.post(draft))
}

test "nonsense under a good checksum causes no panic"
    with Fs, Disk, FileInfo, FileControl = FakeDisk.new() {
  _ = store.create("db")
  reply_with(0, none)
  reply_with(0, 1)
  reply_with(5000, 2, quotes: true)
  reply_with(0, none)

  // These bytes have the header, the links, a page's size and the start of each comment in it.
  id = PageId { region: each(Region.all), number: each(0, 1) }
  forge(
    id,
    each(0..32) + if id.region == :array { each(0, 64, 128) } else { 0 },
    each(1, 0x40, 0xff),
  )

  is_sound = { inspection.check("db") == 4 } catch _ { false }
  for root in [Id.of(0), Id.of(1), Id.of(3)] {
    _ = thread_text("db", root) catch _ { expect not is_sound }
    reply_with(3000, root) catch _ { expect not is_sound }
  }

  for size in [9000, 0] {
    _ = store.change("db", (edit comments) => comments.edit_text(3, "y".repeat(size))) catch _ {
      expect not is_sound
    }
  }

  _ = store.change("db", (edit comments) => _ =
      comments.remove(comments.with_replies([1]))) catch _ {
    expect not is_sound
  }
}
