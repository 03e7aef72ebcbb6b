// Commands that run at the same time.
import server/scenarios { check_concurrent }
import ../main { with_machine }
import ./helpers { reads, with_crowded_store, with_distant_quotation, with_long_reply }

table Concurrent | command: Str {
  post           | "db post cy hello"
  reply          | "db reply 1 di hello"
  load           | "db load batch"
  show           | "db show 32"
  check          | "db check"
}

test "two commands at once act as if one ran after the other" with scenarios {
  set_time_limit(120s)
  (first, second) = (each(Concurrent.all), each(Concurrent.all))
  with_crowded_store(() => check_concurrent(first.command, second.command, reads: reads))
}

test "an edit or a removal takes its turn with other commands" with scenarios {
  set_time_limit(120s)
  first = each("db edit 1 sorry", "db remove --thread 1")
  second = each("db reply 1 di hello", "db edit 1 again", "db remove 1 33", "db show 1")
  with_long_reply(() => check_concurrent(first, second, reads: reads))
}

test "a quotation takes its turn with a change to the comment that it quotes" with scenarios {
  set_time_limit(120s)
  first = each("db edit 2 sorry", "db remove 2")
  second = each("db quote 2 di hello", "db show 4")
  with_distant_quotation(() => check_concurrent(first, second, reads: ["db show", "db check"]))
}

test "of two inits at once, one makes the store, and a post can't slip in between" with scenarios {
  other = each("db init", "db post ann hello")
  with_machine(() => check_concurrent("db init", other, reads: ["db show"]))
}
