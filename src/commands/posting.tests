// Posting comments, and what `show` and `map` then print.
import server/scenarios { run_command, start_command, write_file }
import ./helpers { batch_of, failure, output_of, with_store }

test "replies land in reading order" with scenarios {
  with_store(() => {
    expect output_of("db show") == "0 comments, 2 pages read (1 of the array, 1 of the index)\n"
    expect output_of("db post desk Budget") == "1\n"
    expect output_of("db post desk Football") == "2\n"
    expect output_of("db reply 1 ann 'Too high'") == "3\n"
    expect output_of("db reply 1 bo 'Too low'") == "4\n"
    expect output_of("db reply 3 cy -1") == "5\n"
    expect output_of("db check") == "ok: 5 comments in reading order, and every link is good\n"
    expect output_of("db show") == """
      #1 desk
      | Budget
        #3 (reply to #1) ann
        | Too high
          #5 (reply to #3) cy
          | -1
        #4 (reply to #1) bo
        | Too low
      #2 desk
      | Football
      5 comments, 2 pages read (1 of the array, 1 of the index)

      """
    expect output_of("db show 3") == """
      #3 (reply to #1) ann
      | Too high
        #5 (reply to #3) cy
        | -1
      2 comments, 3 pages read (1 of the array, 2 of the index)

      """
  })
}

test "a long argument is indented 20 levels at most, below a text with a byte order mark and CR LF"
    with scenarios {
  var batch: List<Text> = [
    `{"author": "ann", "text": "Ring 555-0199", "reply_to": 1}`,
    "",
    `{"author": "bo", "text": "No thanks", "reply_to_line": 1, "quote": true}`,
  ]
  var expected = """
    #1 -h
    | Rail fares rise
    | again
      #2 (reply to #1)
      (removed)
        #3 (reply to #2) bo
        | No thanks

    """
  for id in 4..=23 {
    (author, text) = if id % 2 == 0 { ("cy", "Yes") } else { ("di", "No") }
    batch.push("\{\"author\": \"{author}\", \"text\": \"{text}\", \"reply_to_line\": {id - 1}}")
    indent = "  ".repeat(min(id - 1, 20))
    expected.add("{indent}#{id} (reply to #{id - 1}) {author}\n{indent}| {text}\n")
  }

  with_store(() => {
    expect output_of("db post -- -h '\u{feff}Rail fares rise\r\nagain\n'") == "1\n"
    write_file("argument.jsonl", batch.join("\n") + "\n")
    expect output_of("db load argument.jsonl") == "posted #2 to #23\n"
    expect run_command("db reply 1 ed -h")
      == failure(2, "put -- before an author or a text that is -h or --help (see --help)")
    expect output_of("db remove 2") == "removed 1 comment\n"
    expect run_command("db init") == failure(1, "db already has a store's files")
    expect output_of("db show")
      == expected + "23 comments, 2 pages read (1 of the array, 1 of the index)\n"
    expect output_of("db map") == "      0 ▃\n1 page, 36% full\n"
  })
}

test "the gaps gather at the busy end of the array, and then at a busy thread" with scenarios {
  with_store(() => {
    write_file("discussions", batch_of(200, none))
    _ = output_of("db load discussions")
    expect output_of("db map") == "      0 ▆▅▆▅▅▅▅▅▅▅▅▄▄▄▄▄▃▃▃▃▃▃▃▃▃▃▃▃▃▃▃▄\n32 pages, 39% full\n"

    write_file("replies", batch_of(100, 20))
    _ = output_of("db load replies")
    expect output_of("db map") == "      0 ▇▆▅▄▅▄▄▃▃▃▃▃▆▅▅▇▇▇▇▆▆▆▆▆▆▆▆▅▆▅▅▅\n32 pages, 59% full\n"
  })
}

test "a reader that goes away ends show with 141, but a lost id is reported" with scenarios {
  with_store(() => {
    poster = start_command("db post ann hello")
    poster.close_output()
    expect poster.wait_for_exit(1m) == 4

    reader = start_command("db show 1")
    reader.close_output()
    expect reader.wait_for_exit(1m) == 141
  })
}
