// The command that drives the engine.
import cli
import io
import system
import unix { Stderr }
import ./batches { BadLine }
import ./cells { Body, Draft, Id }
import ./display { Listing }
import ./index { NoSuchComment, OutOfIds }
import ./inspection
import ./journal
import ./pager { FolderError, MaybeSaved }
import ./pages { Damaged }
import ./store { Saved, WasRemoved }
import ./windows { ArrayIsFull }

// No id or other receipt is printed until its change has been saved.
claim before print_receipt(_) { journal.save returned _ }

// A change that failed may be half made, so it's never saved.
claim before store.commit(_) {
  store.Store.post never failed
    and store.Store.edit_text never failed
    and store.Store.remove never failed
}

// Nothing but the pager and its journal changes a file.
claim never uses files except [
  files.read,
  pager.create,
  pager.open,
  pager.Pager.apply_journal,
  journal.save,
  journal.remove_unfinished,
]

// Keeps threaded comments on disk in the order that they're read.
data Options { folder: cli.File, command: Command }

Options is cli.Cli { folder as "STORE", command as "COMMAND" }

type Command =
  | init  // make an empty store in the folder STORE
  | post(author: cli.AnyText, text: cli.AnyText)  // open a discussion, and print its id
  | reply(id: Id, author: cli.AnyText, text: cli.AnyText)  // answer a comment, and print the new id
  | quote(id: Id, author: cli.AnyText, text: cli.AnyText)  // reply, and quote the comment
  | load(file: cli.FileOrDash)  // post a file of JSON lines, all of it or none
  | edit_text(id: Id, text: cli.AnyText)  // replace a comment's text
  | remove(ids: Ids, Removal)  // erase the author and text of each of these comments
  | show(id: Id?)  // print a comment's thread, or every discussion
  | check  // read every page, and check the order and the links
  | map  // draw how full each page of the array is

Command is cli.Cli { edit_text as "edit" }

type Ids = List<Id> where it.size > 0

data Removal {
  thread: Bool,  // remove everything beneath them too
}

table Exit    | code: u8 {
  refused     | 1
  file_error  | 3
  unconfirmed | 4
}

// A change was saved, but its receipt couldn't be printed.
data ReceiptLost { receipt: Text }

// An erasure is only in the journal, and the warning of that couldn't be written.
data WarningLost {}

const still_on_disk = "the old words are still on disk until the next change"

// What a change does to comments' words.
type Change = adding | erasing

// Prints any receipt, after a warning if the change is only in the journal. An erasure can't do
// without that warning, since exiting with 0 would then say that the words are off the disk.
fn confirm(change: Change, saved: Saved, receipt: Str?) {
  var is_warning_lost = false
  if saved is :in_journal(cause) {
    consequence = if change == :erasing { ", so {still_on_disk}" } else { "" }
    warning = "comments: saved, but only in the journal so far{consequence}: {cause}\n"
    is_warning_lost = Stderr.write(warning) is not :done
  }

  if receipt is some(text) { print_receipt(text) }
  if is_warning_lost and change == :erasing { fail WarningLost {} }
}

fn print_receipt(receipt: Str) {
  io.write_stdout("{receipt}\n") catch _ { fail ReceiptLost { receipt } }
}

fn draft_of(parent: Id?, author: cli.AnyText, text: cli.AnyText) -> Draft {
  Draft { body: Body { parent, author: author.text(), text: text.text() } }
}

fn post(folder: Path, draft: Draft) {
  claim never uses Stdout except [print_receipt]

  var receipt = ""
  saved = store.change(folder, (edit comments) => receipt = "{comments.post(draft)}")
  confirm(:adding, saved, receipt)
}

fn load(folder: Path, file: Path?) {
  claim never uses Stdout except [print_receipt]

  batch = io.reader_or_stdin(file).read_all()  // A slow pipe mustn't hold the lock.
  var ids = List<Id>()
  saved = store.change(folder, (edit comments) => ids = batches.post_all(edit comments, batch))
  confirm(:adding, saved, display.batch_receipt(ids))
}

fn edit_text(folder: Path, id: Id, text: cli.AnyText) {
  claim never uses Stdout except [print_receipt]

  saved = store.change(folder, (edit comments) => comments.edit_text(id, text.text()))
  confirm(:erasing, saved, "edited #{id}")
}

fn remove(folder: Path, ids: [Id], removal: Removal) {
  claim never uses Stdout except [print_receipt]

  var count = 0
  saved = store.change(folder, (edit comments) => {
    count = comments.remove(if removal.thread { comments.with_replies(ids) } else { copy ids })
  })

  confirm(:erasing, saved, "removed {count.with_noun("comment", "comments")}")
}

// This returns the text instead of printing it, so that a slow reader doesn't hold the lock.
fn thread_text(folder: Path, root: Id?) -> Text {
  var comments = store.open_to_read(folder), listing = Listing.of_discussions()
  if root is some(id) {
    thread = comments.open_thread(id)
    listing = Listing.of_thread(thread.root, comments.quoted_by(thread.root))
    comments.read_replies(thread, reply => listing.add(reply))
  } else {
    comments.read_discussions(comment => listing.add(comment))
  }

  footer = display.footer(listing.headings, comments.pager.array_reads, comments.pager.index_reads)
  listing.into_text() + footer
}

spec fn has_erased() -> Bool { pager.Pager.count_erasure called }

spec fn is_in_place_or_warned() -> Bool {
  pager.Pager.apply_journal never failed or Stderr.write returned :done
}

fn run(folder: Path, command: Command) {
  // An edit, a removal or any other erasure only succeeds once its change is in both files, or its
  // warning has been written.
  claim fails
    or not (command is :edit_text(_, _) | :remove(_, _) or has_erased())
    or is_in_place_or_warned()

  match command {
    :init => confirm(:adding, store.create(folder), receipt: none)
    :post(author, text) => post(folder, draft_of(none, author, text))
    :reply(id, author, text) => post(folder, draft_of(id, author, text))
    :quote(id, author, text) => post(folder, Draft { ..draft_of(id, author, text), quotes: true })
    :load(file) => load(folder, file.path())
    :edit_text(id, text) => edit_text(folder, id, text)
    :remove(ids, removal) => remove(folder, ids, removal)
    :show(root) => print(thread_text(folder, root))
    :check => print(display.clean_bill(inspection.check(folder)))
    :map => print(display.page_map(inspection.page_fills(folder)))
  }
}

fn print(text: Str) { io.with_stdout(add => add(text)) }

fn report(exit: Exit, message: Str) -> u8 {
  io.report(exit.code, "comments: {system.unquoted_line(message)}")
}

// The operands of each command that takes a commenter's words.
table operands_with_words(command: Str) -> List<Text>? {
  "post"             => ["AUTHOR", "TEXT"]
  "edit"             => ["ID", "TEXT"]
  "reply" or "quote" => ["ID", "AUTHOR", "TEXT"]
  else               => none
}

// Whether there are enough arguments for a whole command that has a commenter's words.
fn may_have_words(command: Str, argument_count: Size) -> Bool {
  operands = operands_with_words(command) else return false
  argument_count >= ["STORE", "COMMAND"].size + operands.size
}

fn read_options() -> Options {
  cli.read<Options>("comments", prints_help: false) catch e {
    // Words can look like a request for help, and exiting with 0 would say that they were posted.
    if e.reason == :help and may_have_words(e.command, Env.args().size) {
      fail cli.invalid("comments", "put -- before an author or a text that is -h or --help")
    }

    if e.reason == :invalid and display.id_range_problem("{e}") is some(problem) {
      fail cli.invalid("comments", "{e.name} {system.unquoted_line(problem)}")
    }

    fail e
  }
}

fn main() -> u8 {
  // No failure of `run` is reported with exit code 0, so its promise holds for the whole program.
  claim result != 0 or not has_erased() or is_in_place_or_warned()

  options = read_options() catch e { return cli.report(e) }
  run(options.folder.path(), options.command) catch failure {
    name = options.folder.text()
    return match failure {
      FolderError(:not_a_store) => report(:refused, "{name} isn't a store; `init` makes one")
      FolderError(:already_a_store) => report(:refused, "{name} already has a store's files")
      NoSuchComment(e) => report(:refused, "{e}")
      WasRemoved(e) => report(:refused, "{e}")
      BadLine(e) => report(:refused, "line {e.number}: {e.problem}")
      OutOfIds(_) | ArrayIsFull(_) => report(:refused, "the store is full")
      Damaged(e) => report(:file_error, "{e}")
      io.Error(e) => report(:file_error, "{e}")
      MaybeSaved(e) => report(:unconfirmed, "the change may have been saved: {e.cause}")
      ReceiptLost(e) => report(:unconfirmed, "saved, but couldn't print: {e.receipt}")
      WarningLost(_) => report(:unconfirmed, "saved, but {still_on_disk}")
    }
  }

  0
}
