// Replies that quote the comment that they answer.
import server/scenarios { run_command }
import ./helpers { array_pages, has_libel, output_of, shown, with_distant_quotation, with_store }

test "the reply that's asked for has its quotation, and its parent isn't shown or counted"
    with scenarios {
  with_distant_quotation(() => {
    _ = output_of("db quote 4 di Yes")
    expect output_of("db show 4") == """
      #4 (reply to #2) cy
      > A libel
      | Really
        #5 (reply to #4) di
        > Really
        | Yes
      2 comments, 4 pages read (2 of the array, 2 of the index)

      """
  })
}

test "a whole discussion reads each of its pages once, whatever it quotes" with scenarios {
  with_distant_quotation(() => {
    for id in ["", "1", "2"] {
      printed = output_of("db show {id}")
      expect printed.contains("  > A libel\n")
        and printed.contains("({array_pages().size} of the array")
    }
  })
}

test "a quotation says that its comment was edited, whether before the reply or after"
    with scenarios {
  commands = ["quote 1 ann 'Me too'", "edit 1 'I like fraud'"]
  first = each(0, 1)
  with_store(() => {
    for command in ["post desk 'I like cats'", commands[first], commands[1 - first]] {
      _ = output_of("db {command}")
    }

    expect output_of("db show 2") == """
      #2 (reply to #1) ann
      > I like fraud
      (quoted comment was edited)
      | Me too
      1 comment, 4 pages read (2 of the array, 2 of the index)

      """
  })
}

test "a quotation follows its comment's edits, and keeps no erased words" with scenarios {
  (command, quotation) = each(
    ("edit 2 Sorry", "> Sorry\n(quoted comment was edited)\n"),
    ("edit 2 ''", ""),
    ("remove 2", ""),
  )
  with_distant_quotation(() => {
    _ = output_of("db {command}")
    expect shown("4") == "#4 (reply to #2) cy\n{quotation}| Really\n"
    expect shown("").ends_with(shown("4").lines().map(line => "    {line}\n").join(""))
    expect not has_libel()
  })
}

test "an edited reply still quotes, and a removed one prints as any other" with scenarios {
  with_distant_quotation(() => {
    _ = output_of("db edit 4 Never")
    expect shown("4") == "#4 (reply to #2) cy\n> A libel\n| Never\n(edited)\n"
    _ = output_of("db remove 4")
    expect output_of("db show 4")
      == "#4 (reply to #2)\n(removed)\n1 comment, 3 pages read (1 of the array, 2 of the index)\n"
  })
}

test "a discussion with an edited quotation, misleading authors and Hebrew" with scenarios {
  batch = [
    `{"author": "desk", "text": "I like cats"}`,
    `{"author": "ann", "text": "Me too", "reply_to": 1, "quote": true}`,
    `{"author": "(reply to #1) ann", "text": "hi"}`,
    `{"author": "\u05d3\u05e0\u05d4\u200f", "text": "\u05e9\u05dc\u05d5\u05dd!\u200f a\u200eb\u061c \u202ex\u2066y\tz", "reply_to": 3}`,
    `{"author": "the \"#1\" fan", "text": "Yes", "reply_to": 4, "quote": true}`,
  ]
  greeting = "\u{5e9}\u{5dc}\u{5d5}\u{5dd}!\u{200f} a\u{200e}b\u{61c} \u{fffd}x\u{fffd}y\u{fffd}z"

  with_store(() => {
    expect run_command("db load -", input: batch.join("\n") + "\n").stdout == "posted #1 to #5\n"
    expect output_of("db edit 1 'I like fraud'") == "edited #1\n"
    expect output_of("db quote 1 'bo (Leeds)' '(quoted comment was edited)'") == "6\n"
    expect output_of("db show") == """
      #1 desk
      | I like fraud
      (edited)
        #2 (reply to #1) ann
        > I like fraud
        (quoted comment was edited)
        | Me too
        #6 (reply to #1) bo (Leeds)
        > I like fraud
        (quoted comment was edited)
        | (quoted comment was edited)
      #3 "(reply to #1) ann"
      | hi
        #4 (reply to #3) \u{5d3}\u{5e0}\u{5d4}\u{200f}
        | {greeting}
          #5 (reply to #4) "the "#1" fan"
          > {greeting}
          | Yes
      6 comments, 2 pages read (1 of the array, 1 of the index)

      """
    expect output_of("db check") == "ok: 6 comments in reading order, and every link is good\n"
  })
}
