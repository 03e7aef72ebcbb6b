// Posting a batch with `load`.
import server/scenarios { read_file_bytes, run_command, write_file }
import ./helpers { batch_of, failure, output_of, with_store }

test "a batch can answer the store's comments and its own" with scenarios {
  with_store(() => {
    _ = output_of("db post desk Budget")
    write_file(
      "batch",
      [
        `{"author": "desk", "text": "Football"}`,
        "",
        `{"author": "ann", "text": "one\ntwo", "reply_to": 1}`,
        `{"author": "bo", "text": "three", "reply_to_line": 3}`,
      ].join("\r\n"),
    )
    expect output_of("db load batch") == "posted #2 to #4\n"
    expect output_of("db show") == """
      #1 desk
      | Budget
        #3 (reply to #1) ann
        | one
        | two
          #4 (reply to #3) bo
          | three
      #2 desk
      | Football
      4 comments, 2 pages read (1 of the array, 1 of the index)

      """
    expect output_of("db load -") == "posted nothing\n"
    expect run_command("db load -", input: `{"author": "", "text": ""}`).stdout == "posted #5\n"
  })
}

table BadEnding | fields: Str                         | problem: Str {
  misspelled    | `"replyto": 1`                      | "replyto isn't allowed here. Did you mean reply_to?"
  missing       | `"reply_to": 2`                     | "there's no comment #2"
  itself        | `"reply_to_line": 3`                | "line 3 isn't an earlier comment"
  blank         | `"reply_to_line": 2`                | "line 2 isn't an earlier comment"
  zero          | `"reply_to_line": 0`                | "line 0 isn't an earlier comment"
  both          | `"reply_to": 1, "reply_to_line": 1` | "it has two parents"
  quoting_none  | `"quote": true`                     | "it quotes, but answers nothing"
  quoting_null  | `"reply_to": null, "quote": true`   | "it quotes, but answers nothing"
  quoting_gone  | `"reply_to": 2, "quote": true`      | "there's no comment #2"
  not_a_flag    | `"reply_to": 1, "quote": 1`         | `"quote": must be true or false`
}

test "one bad line refuses the whole batch" with scenarios {
  bad = each(BadEnding.all)
  with_store(() => {
    start = `{"author": "ann", "text": "hi"`
    result = run_command("db load -", input: start + "}\n\n" + start + ", " + bad.fields + "}\n")
    expect result == failure(1, "line 3: {bad.problem}")
    expect output_of("db show").starts_with("0 comments")
  })
}

test "a batch's replies quote just if their lines say so" with scenarios {
  batch = [
    `{"author": "desk", "text": "The budget is out\nRead it here"}`,
    `{"author": "ann", "text": "The café tax alone will cost every family in the county £400 a year", "reply_to": 1, "quote": true}`,
    `{"author": "bo", "text": "Schools need every penny of it, and so do all our hospitals.", "reply_to_line": 2, "quote": true}`,
    `{"author": "cy", "text": "\nSee above", "reply_to": 1, "quote": false}`,
    `{"author": "di", "text": "See what?", "reply_to": 4, "quote": true}`,
  ]
  bad_batch = [
    `{"author": "gil", "text": "Yes", "reply_to": 1, "quote": true}`,
    `{"author": "desk", "text": "Rail fares rise", "quote": true}`,
  ]

  with_store(() => {
    expect run_command("db load -", input: batch.join("\n") + "\n").stdout == "posted #1 to #5\n"
    expect output_of("db quote 3 ed 'Hear, heer'") == "6\n"
    expect output_of("db edit 6 '> Hear, hear'") == "edited #6\n"
    expect run_command("db quote 7 fay 'Who said that?'") == failure(1, "there's no comment #7")
    expect run_command("db load -", input: bad_batch.join("\n") + "\n")
      == failure(1, "line 2: it quotes, but answers nothing")
    expect output_of("db show 1")
      == [
        "#1 desk",
        "| The budget is out",
        "| Read it here",
        "  #2 (reply to #1) ann",
        "  > The budget is out",
        "  | The café tax alone will cost every family in the county £400 a year",
        "    #3 (reply to #2) bo",
        "    > The café tax alone will cost every family in the county £400...",
        "    | Schools need every penny of it, and so do all our hospitals.",
        "      #6 (reply to #3) ed",
        "      > Schools need every penny of it, and so do all our hospitals.",
        "      | > Hear, hear",
        "      (edited)",
        "  #4 (reply to #1) cy",
        "  | ",
        "  | See above",
        "    #5 (reply to #4) di",
        "    | See what?",
        "6 comments, 3 pages read (1 of the array, 2 of the index)",
        "",
      ].join("\n")
    expect output_of("db check") == "ok: 6 comments in reading order, and every link is good\n"
  })
}

test "a line that says not to quote is like one that doesn't say" with scenarios {
  with_store(() => {
    _ = run_command("db load -", input: batch_of(1, none) + batch_of(1, 1))
    _ = output_of("other init")
    batch = (batch_of(1, none) + batch_of(1, 1)).replace("}", `, "quote": false}`)
    expect run_command("other load -", input: batch).stdout == "posted #1 to #2\n"
    expect read_file_bytes("other/array") == read_file_bytes("db/array")
  })
}
