// A kill, a power cut or a failing disk at each file operation of a command.
import server/scenarios { check_all_or_nothing }
import ../main { with_machine }
import ./helpers { array_pages, output_of, reads, with_crowded_store, with_long_reply }

table Insertion | text_size: Int | pages_changed: Int | pages_after: Int {
  in_place      | 10             | 1                  | 4
  spreading     | 2000           | 2                  | 4
  doubling      | 6000           | 8                  | 8
}

fn Insertion.command(self) -> Text { "db reply 1 bo {"y".repeat(@text_size)}" }

test "the insertions that are put through crashes move what they're meant to" with scenarios {
  insertion = each(Insertion.all)
  with_crowded_store(() => {
    before = array_pages()
    _ = output_of(insertion.command())
    after = array_pages()
    expect after.size == insertion.pages_after
    expect after.count(page => not before.has(page)) == insertion.pages_changed
  })
}

test "whatever fails, a reply and its moves are all made or not at all" with scenarios {
  set_time_limit(120s)
  insertion = each(Insertion.all)
  with_crowded_store(() => check_all_or_nothing(insertion.command(), reads: reads))
}

table Erasure | arguments: Str        | text_size: Int | pages_after: Int {
  lengthening | "edit 9 "             | 12_000         | 16
  shortening  | "edit 33 "            | 3000           | 8
  removing    | "remove 9 33 10"      | 0              | 4
  clearing    | "remove --thread 1 2" | 0              | 1
}

fn Erasure.command(self) -> Text { "db {@arguments}{"y".repeat(@text_size)}" }

test "the erasures that are put through crashes resize the array as they're meant to"
    with scenarios {
  erasure = each(Erasure.all)
  with_long_reply(() => {
    expect array_pages().size == 8
    _ = output_of(erasure.command())
    expect array_pages().size == erasure.pages_after
  })
}

test "whatever fails, an edit or a removal is all done or not at all" with scenarios {
  set_time_limit(240s)
  erasure = each(Erasure.all)
  with_long_reply(() => check_all_or_nothing(erasure.command(), reads: reads))
}

test "whatever fails, a batch is all posted or not at all" with scenarios {
  with_crowded_store(() => check_all_or_nothing("db load batch", reads: reads))
}

test "whatever fails, a new store is whole or can be made again" with scenarios {
  with_machine(() => check_all_or_nothing("db init", reads: ["db check"]))
}
