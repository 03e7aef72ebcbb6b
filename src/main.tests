// These tests run the real main on a simulated machine.
import server/scenarios { CommandResult, read_file_bytes, run_command, start_command, write_file }

fn output_of(command: Str) -> Text {
  result = run_command(command)
  expect result.exit_code == 0 and result.stderr == ""
  result.stdout
}

fn failure(exit_code: Int, message: Str) -> CommandResult {
  CommandResult { exit_code, stderr: "comments: {message}\n" }
}

// Runs a test's commands on a machine that has an empty store, named db.
fn with_store(scene: fn()) {
  scenarios.run(main, autostart: false, () => {
    expect output_of("db init") == ""
    scene()
  })
}

test "replies land in reading order" with scenarios {
  with_store(() => {
    expect output_of("db show") == "0 comments, 2 pages read (1 of the array, 1 of the index)\n"
    expect output_of("db post desk Budget") == "1\n"
    expect output_of("db post desk Football") == "2\n"
    expect output_of("db reply 1 ann 'Too high'") == "3\n"
    expect output_of("db reply 1 bo 'Too low'") == "4\n"
    expect output_of("db reply 3 cy -1") == "5\n"
    expect output_of("db check") == "ok: 5 comments in reading order, and every link is good\n"
    expect output_of("db show") == """
      #1 desk
      | Budget
        #3 (reply to #1) ann
        | Too high
          #5 (reply to #3) cy
          | -1
        #4 (reply to #1) bo
        | Too low
      #2 desk
      | Football
      5 comments, 2 pages read (1 of the array, 1 of the index)

      """
    expect output_of("db show 3") == """
      #3 (reply to #1) ann
      | Too high
        #5 (reply to #3) cy
        | -1
      2 comments, 3 pages read (1 of the array, 2 of the index)

      """
  })
}

test "each refusal has its message and exit code" with scenarios {
  with_store(() => {
    expect run_command("db init") == failure(1, "db already has a store's files")
    expect run_command("other show") == failure(1, "other isn't a store; `init` makes one")
    expect run_command("other post a b") == failure(1, "other isn't a store; `init` makes one")
    expect run_command("db show 1") == failure(1, "there's no comment #1")
    expect run_command("db reply 1 a b") == failure(1, "there's no comment #1")
    expect run_command("db reply 0 a b").exit_code == 2
    expect run_command("--help").stdout.contains("usage")
  })
}

test "a damaged page is reported instead of shown" with scenarios {
  with_store(() => {
    _ = output_of("db post ann hello")
    saved = read_file_bytes("db/array") else panic("init makes it")
    write_file("db/array", saved.replace("hello", "jello"))
    damaged = failure(3, "the store is damaged: page 0 of the array fails its checksum")
    expect run_command("db show") == damaged
    expect run_command("db check") == damaged
    expect run_command("db reply 1 bo hi") == damaged
  })
}

test "a reader that goes away ends show with 141, but a lost id is reported" with scenarios {
  with_store(() => {
    poster = start_command("db post ann hello")
    poster.close_output()
    expect poster.wait_for_exit(1m) == 4

    reader = start_command("db show 1")
    reader.close_output()
    expect reader.wait_for_exit(1m) == 141
  })
}

test "a batch can answer the store's comments and its own" with scenarios {
  with_store(() => {
    _ = output_of("db post desk Budget")
    write_file(
      "batch",
      [
        `{"author": "desk", "text": "Football"}`,
        "",
        `{"author": "ann", "text": "one\ntwo", "reply_to": 1}`,
        `{"author": "bo", "text": "three", "reply_to_line": 3}`,
      ].join("\r\n"),
    )
    expect output_of("db load batch") == "posted #2 to #4\n"
    expect output_of("db show") == """
      #1 desk
      | Budget
        #3 (reply to #1) ann
        | one
        | two
          #4 (reply to #3) bo
          | three
      #2 desk
      | Football
      4 comments, 2 pages read (1 of the array, 1 of the index)

      """
    expect output_of("db load -") == "posted nothing\n"
    expect run_command("db load -", input: `{"author": "", "text": ""}`).stdout == "posted #5\n"
  })
}

table BadEnding | fields: Str                         | problem: Str {
  misspelled    | `"replyto": 1`                      | "replyto isn't allowed here. Did you mean reply_to?"
  missing       | `"reply_to": 2`                     | "there's no comment #2"
  itself        | `"reply_to_line": 3`                | "line 3 isn't an earlier comment"
  blank         | `"reply_to_line": 2`                | "line 2 isn't an earlier comment"
  zero          | `"reply_to_line": 0`                | "line 0 isn't an earlier comment"
  both          | `"reply_to": 1, "reply_to_line": 1` | "it has two parents"
}

test "one bad line refuses the whole batch" with scenarios {
  bad = each(BadEnding.all)
  with_store(() => {
    start = `{"author": "ann", "text": "hi"`
    result = run_command("db load -", input: start + "}\n\n" + start + ", " + bad.fields + "}\n")
    expect result == failure(1, "line 3: {bad.problem}")
    expect output_of("db show").starts_with("0 comments")
  })
}

// A batch of comments that each take four cells.
fn batch_of(count: Int, parent: Id?) -> Text {
  field = if parent is some(id) { ", \"reply_to\": {id}" } else { "" }
  "\{\"author\": \"ann\", \"text\": \"{"x".repeat(200)}\"{field}}\n".repeat(count)
}

test "the gaps gather at the busy end of the array, and then at a busy thread" with scenarios {
  with_store(() => {
    write_file("discussions", batch_of(200, none))
    _ = output_of("db load discussions")
    expect output_of("db map") == "      0 ▆▅▆▅▅▅▅▅▅▅▅▄▄▄▄▄▃▃▃▃▃▃▃▃▃▃▃▃▃▃▃▄\n32 pages, 39% full\n"

    write_file("replies", batch_of(100, 20))
    _ = output_of("db load replies")
    expect output_of("db map") == "      0 ▇▆▅▄▅▄▄▃▃▃▃▃▆▅▅▇▇▇▇▆▆▆▆▆▆▆▆▅▆▅▅▅\n32 pages, 59% full\n"
  })
}
