// How the command line is read, and what a refusal says.
import server/scenarios { run_command }
import ./helpers { batch_of, failure, output_of, shown, with_store }

test "each refusal has its message and exit code" with scenarios {
  with_store(() => {
    expect run_command("db init") == failure(1, "db already has a store's files")
    expect run_command("other show") == failure(1, "other isn't a store; `init` makes one")
    expect run_command("other post a b") == failure(1, "other isn't a store; `init` makes one")
    expect run_command("db show 1") == failure(1, "there's no comment #1")
    expect run_command("db reply 1 a b") == failure(1, "there's no comment #1")
    expect run_command("db reply 0 a b").exit_code == 2
    expect run_command("db quote 1 a b") == failure(1, "there's no comment #1")
    expect run_command("db quote 0 a b").exit_code == 2
    expect run_command("--help").stdout.contains("usage")
  })
}

test "an id that's out of range is told the range that ids really have" with scenarios {
  id = each("4294967296", "-1")
  range = "must be from 1 to 4294967295"
  with_store(() => {
    for command in ["show {id}", "reply {id} a b", "quote {id} a b", "edit {id} b"] {
      expect run_command("db {command}") == failure(2, "ID {range} (see --help)")
    }

    expect run_command("db remove 1 {id}") == failure(2, "IDS {range} (see --help)")
    expect run_command("db load -", input: batch_of(1, 7).replace("7", id))
      == failure(1, "line 1: \"reply_to\": {range}")
    expect run_command("db show 0") == failure(2, "ID must be at least 1 (see --help)")
    expect run_command("db show 4294967295") == failure(1, "there's no comment #4294967295")
  })
}

test "help can be asked for, with or without a command" with scenarios {
  with_store(() => {
    for command in [
      "", "db", "db post", "db reply", "db reply 1", "db show", "db load", "db edit", "db remove",
      "db quote", "db quote 1",
    ] {
      expect output_of("{command} --help").starts_with("usage")
    }
  })
}

test "a comment that says -h isn't taken as a request for help" with scenarios {
  with_store(() => {
    expect run_command("db post ann -h")
      == failure(2, "put -- before an author or a text that is -h or --help (see --help)")
  })
}

const odd_words: List<Text> = ["plain", "help", "-h", "--help", "-hx", "--help=x", "--version", "-"]

test "whatever a comment says, it's posted or the command fails, and -- always works"
    with scenarios {
  (author, text) = (each(odd_words), each(odd_words))
  (command, dashes) = (each("post", "reply 1"), each("", "--"))
  with_store(() => {
    _ = output_of("db post desk Budget")
    result = run_command("db {command} {dashes} {author} {text}")
    if result.exit_code == 0 or dashes == "--" {
      expect result.stdout == "2\n" and output_of("db show 2").contains(" {author}\n| {text}\n")
    } else {
      expect result.exit_code == 2 and result.stdout == ""
      expect output_of("db check").starts_with("ok: 1 comment ")
    }
  })
}

test "edit reads its text as post does" with scenarios {
  (dashes, text) = (each("", "--"), each(odd_words + ["--", "--thread", "''"]))
  with_store(() => {
    _ = output_of("db post ann Budget")
    posted = run_command("db post {dashes} ann {text}")
    edited = run_command("db edit {dashes} 1 {text}")
    expect edited.exit_code == posted.exit_code
    if posted.exit_code == 0 {
      (as_posted, _) = output_of("db show 2").trim_prefix("#2").cut_text("1 comment")
      expect output_of("db show 1").starts_with("#1{as_posted}(edited)\n")
    } else {
      expect edited.stdout == "" and output_of("db show 1").contains("Budget")
    }
  })
}

test "quote reads its arguments as reply does" with scenarios {
  (dashes, word) = (each("", "--"), each(odd_words + ["--", "''", ""]))
  arguments = each("{dashes} 1 ann {word}", "{dashes} 1 {word} hello")
  with_store(() => {
    _ = output_of("db post desk Budget")
    replied = run_command("db reply {arguments}")
    quoted = run_command("db quote {arguments}")
    expect quoted.exit_code == replied.exit_code
    expect quoted.stderr == replied.stderr.replace("reply", "quote")
    if replied.exit_code == 0 {
      expect replied.stdout == "2\n" and quoted.stdout == "3\n"
      expect shown("3") == shown("2").replace_first("#2", "#3").replace_first("\n", "\n> Budget\n")
    } else {
      expect quoted.stdout == ""
      expect output_of("db check").starts_with("ok: 1 comment ")
    }
  })
}
