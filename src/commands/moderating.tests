// Editing and removing comments.
import server/scenarios { read_file_bytes, run_command }
import ./helpers {
  batch_of, failure, has_libel, output_of, store_files, with_failing_disk, with_long_reply,
  with_store,
}

test "an edit keeps the comment's place, and is marked even if the text is the same"
    with scenarios {
  with_store(() => {
    for command in ["post desk Budget", "reply 1 ann High", "reply 2 cy Why", "reply 1 bo Low"] {
      _ = output_of("db {command}")
    }

    expect output_of("db edit 2 'Too high'") == "edited #2\n"
    expect output_of("db edit 4 Low") == "edited #4\n"
    expect run_command("db edit 5 Low") == failure(1, "there's no comment #5")
    expect run_command("db edit 4").exit_code == 2
    expect output_of("db show") == """
      #1 desk
      | Budget
        #2 (reply to #1) ann
        | Too high
        (edited)
          #3 (reply to #2) cy
          | Why
        #4 (reply to #1) bo
        | Low
        (edited)
      4 comments, 2 pages read (1 of the array, 1 of the index)

      """
  })
}

// A discussion where #2 is a libel that has a reply, and #5 and #8 are spam.
fn with_libel_and_spam(scene: fn()) {
  batch = [
    `{"author": "desk", "text": "The budget is out"}`,
    `{"author": "ann", "text": "The minister is a thief", "reply_to": 1}`,
    `{"author": "bo", "text": "Too low", "reply_to": 1}`,
    `{"author": "cy", "text": "Prove it", "reply_to": 2}`,
    `{"author": "pills4u", "text": "Buy pills", "reply_to": 1}`,
    `{"author": "di", "text": "Go away", "reply_to": 5}`,
    `{"author": "ed", "text": "Ring me at home", "reply_to": 3}`,
    `{"author": "pills4u", "text": "Buy more pills", "reply_to": 6}`,
  ]

  with_store(() => {
    expect run_command("db load -", input: batch.join("\n") + "\n").stdout == "posted #1 to #8\n"
    scene()
  })
}

test "a libel leaves a stub for its reply, and spam leaves only its links" with scenarios {
  with_libel_and_spam(() => {
    expect output_of("db remove 2 7 5 2") == "removed 3 comments\n"
    expect output_of("db remove --thread 5 6") == "removed 2 comments\n"
    expect output_of("db edit 3 'Far too low\nfor schools'") == "edited #3\n"
    expect run_command("db reply 2 fay 'I agree'") == failure(1, "comment #2 was removed")
    expect output_of("db show 1") == """
      #1 desk
      | The budget is out
        #2 (reply to #1)
        (removed)
          #4 (reply to #2) cy
          | Prove it
        #3 (reply to #1) bo
        | Far too low
        | for schools
        (edited)
      4 comments, 3 pages read (1 of the array, 2 of the index)

      """
    expect output_of("db show 6")
      == "#6 (reply to #5)\n(removed)\n1 comment, 3 pages read (1 of the array, 2 of the index)\n"

    _ = output_of("db remove --thread 1")
    expect output_of("db show") == "0 comments, 2 pages read (1 of the array, 1 of the index)\n"
    expect output_of("db show 1").starts_with("#1\n(removed)\n1 comment, ")
  })
}

test "remove counts each comment once, and only if it wasn't removed already" with scenarios {
  with_libel_and_spam(() => {
    expect output_of("db remove 6") == "removed 1 comment\n"
    expect output_of("db remove 6 6") == "removed 0 comments\n"
    expect output_of("db remove --thread 6") == "removed 1 comment\n"
    expect output_of("db remove 4 1 2 --thread") == "removed 6 comments\n"
    expect output_of("db check") == "ok: 8 comments in reading order, and every link is good\n"
    expect output_of("db post desk Football") == "9\n"

    _ = run_command("db load -", input: batch_of(1199, 9))
    expect output_of("db remove --thread 9") == "removed 1,200 comments\n"
  })
}

test "a refused edit, removal or reply changes nothing" with scenarios {
  with_libel_and_spam(() => {
    _ = output_of("db remove 2")
    before = store_files()
    expect run_command("db remove 3 9") == failure(1, "there's no comment #9")
    expect run_command("db remove --thread 1 9") == failure(1, "there's no comment #9")
    expect run_command("db remove").exit_code == 2
    expect run_command("db remove --thread").exit_code == 2
    expect run_command("db edit 2 Sorry") == failure(1, "comment #2 was removed")
    expect run_command("db reply 2 fay 'I agree'") == failure(1, "comment #2 was removed")
    expect run_command("db quote 2 fay 'I agree'") == failure(1, "comment #2 was removed")
    expect run_command("db load -", input: batch_of(1, 1) + batch_of(1, 2))
      == failure(1, "line 2: comment #2 was removed")
    expect store_files() == before

    expect output_of("db reply 4 fay 'I agree'") == "9\n"
  })
}

test "a warning says if erased words are still on disk, and the next change ends that"
    with scenarios {
  command = each("db edit 33 sorry", "db remove 33")
  with_long_reply(() => {
    with_failing_disk(() => {
      result = run_command(command)
      expect result.exit_code == 0 and result.stderr.contains("the old words are still on disk")
    })

    expect not output_of("db show").contains("libel")
    _ = output_of(each("db post cy hello", "db remove 3", "db load -"))
    expect not has_libel() and read_file_bytes("db/journal") is none
  })
}
