// Many comments at once, as JSON with one comment on each line.
import json { Json }
import ./cells { Body, Draft, Id }
import ./display
import ./index { NoSuchComment }
import ./store { Store, WasRemoved }

// A reply names either a comment that's in the store, or an earlier line of the batch.
data Line { author: Text, text: Text, reply_to: Id?, reply_to_line: Int?, quote: Bool = false }
Line is Json

pub data BadLine { number: Int, problem: Text }

// `earlier` has the id that each earlier line was given, or none if it was blank.
fn parse(encoded: [u8], earlier: [Id?]) -> Draft {
  claim if succeeds and result.quotes { result.body.parent is not none }

  number = earlier.size + 1
  line = json.decode_strict<Line>(encoded) catch e {
    if e.path == "reply_to" and display.id_range_problem("{e.reason}") is some(problem) {
      fail BadLine { number, problem: "\"reply_to\": {problem}" }
    }

    // The decoder sees one line at a time, so it calls each of them line 1.
    fail BadLine { number, problem: "{e}".trim_prefix("line 1: ").trim_prefix("line 1, ") }
  }

  var parent = line.reply_to
  if line.reply_to_line is some(target) {
    if parent is not none { fail BadLine { number, problem: "it has two parents" } }
    parent = if 1 <= target < number { earlier[target - 1] } else { none }
    if parent is none {
      fail BadLine { number, problem: "line {target} isn't an earlier comment" }
    }
  }

  if line.quote and parent is none {
    fail BadLine { number, problem: "it quotes, but answers nothing" }
  }

  Draft { body: Body { parent, author: line.author, text: line.text }, quotes: line.quote }
}

// Posts each line's comment in turn, and returns their ids, which are consecutive.
pub fn post_all(edit comments: Store, batch: [u8]) -> List<Id> {
  var ids = List<Id?>()
  for encoded in batch.split('\n') {
    if encoded.trim().is_empty() {
      ids.push(none)
      continue
    }

    number = ids.size + 1
    draft = parse(encoded, ids)
    id = comments.post(draft) catch failure {
      match failure {
        NoSuchComment(e) => fail BadLine { number, problem: "{e}" }
        WasRemoved(e) => fail BadLine { number, problem: "{e}" }
        else => fail failure
      }
    }

    ids.push(id)
  }

  ids.filter_map(id => id)
}
