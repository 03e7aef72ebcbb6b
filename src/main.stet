// The command that drives the engine.
import cli
import io
import system
import unix { Stderr }
import ./batches { BadLine }
import ./cells { Body, Id }
import ./display
import ./index { NoSuchComment, OutOfIds }
import ./inspection
import ./journal
import ./pager { FolderError, MaybeSaved }
import ./pages { Damaged }
import ./store { Saved, WasRemoved }
import ./windows { ArrayIsFull }

// No id or other receipt is printed until its change has been saved.
claim before print_receipt(_) { journal.save returned _ }

// A change that failed may be half made, so it's never saved.
claim before store.commit(_) {
  store.Store.post never failed
    and store.Store.edit_text never failed
    and store.Store.remove never failed
}

// Nothing but the pager and its journal changes a file.
claim never uses files except [
  files.read,
  pager.create,
  pager.open,
  pager.Pager.apply_journal,
  journal.save,
  journal.remove_unfinished,
]

// Keeps threaded comments on disk in the order that they're read.
data Options { folder: cli.File, command: Command }

Options is cli.Cli { folder as "STORE", command as "COMMAND" }

type Command =
  | init  // make an empty store in the folder STORE
  | post(author: cli.AnyText, text: cli.AnyText)  // open a discussion, and print its id
  | reply(id: Id, author: cli.AnyText, text: cli.AnyText)  // answer a comment, and print the new id
  | quote(id: Id, author: cli.AnyText, text: cli.AnyText)  // reply, and quote the comment
  | load(file: cli.FileOrDash)  // post a file of JSON lines, all of it or none
  | edit_text(id: Id, text: cli.AnyText)  // replace a comment's text
  | remove(ids: Ids, Removal)  // erase the author and text of each of these comments
  | show(id: Id?)  // print a comment's thread, or every discussion
  | check  // read every page, and check the order and the links
  | map  // draw how full each page of the array is

Command is cli.Cli { edit_text as "edit" }

type Ids = List<Id> where it.size > 0

data Removal {
  thread: Bool,  // remove everything beneath them too
}

table Exit    | code: u8 {
  refused     | 1
  file_error  | 3
  unconfirmed | 4
}

// A change was saved, but its receipt couldn't be printed.
data ReceiptLost { receipt: Text }

// An erasure is only in the journal, and the warning of that couldn't be written.
data WarningLost {}

const still_on_disk = "the old words are still on disk until the next change"

fn warn_if_unapplied(saved: Saved) {
  if saved is :in_journal(cause) {
    io.print_error("comments: saved, but only in the journal so far: {cause}")
  }
}

// With no warning, exiting with 0 says that the words are off the disk.
fn confirm_erasure(saved: Saved, receipt: Str) {
  var is_warning_lost = false
  if saved is :in_journal(cause) {
    warning = "comments: saved, but only in the journal so far, so {still_on_disk}: {cause}\n"
    is_warning_lost = Stderr.write(warning) is not :done
  }

  print_receipt(receipt)
  if is_warning_lost { fail WarningLost {} }
}

fn print_receipt(receipt: Str) {
  io.write_stdout("{receipt}\n") catch _ { fail ReceiptLost { receipt } }
}

fn post(folder: Path, parent: Id?, author: cli.AnyText, text: cli.AnyText, quotes: Bool = false) {
  claim never uses Stdout except [print_receipt]

  body = Body { parent, author: author.text(), text: text.text() }
  var receipt = ""
  warn_if_unapplied(
    store.change(folder, (edit comments) => receipt = "{comments.post(body, quotes)}")
  )
  print_receipt(receipt)
}

fn load(folder: Path, file: Path?) {
  claim never uses Stdout except [print_receipt]

  batch = io.reader_or_stdin(file).read_all()  // A slow pipe mustn't hold the lock.
  var ids = List<Id>()
  warn_if_unapplied(
    store.change(folder, (edit comments) => ids = batches.post_all(edit comments, batch))
  )
  print_receipt(display.batch_receipt(ids))
}

fn edit_text(folder: Path, id: Id, text: cli.AnyText) {
  claim if succeeds {
    pager.Pager.apply_journal never failed or Stderr.write returned :done
  }

  claim never uses Stdout except [print_receipt]

  saved = store.change(folder, (edit comments) => comments.edit_text(id, text.text()))
  confirm_erasure(saved, "edited #{id}")
}

fn remove(folder: Path, ids: [Id], removal: Removal) {
  claim if succeeds {
    pager.Pager.apply_journal never failed or Stderr.write returned :done
  }

  claim never uses Stdout except [print_receipt]

  var count = 0
  saved = store.change(folder, (edit comments) => {
    count = comments.remove(if removal.thread { comments.with_replies(ids) } else { copy ids })
  })

  confirm_erasure(saved, "removed {count.with_noun("comment", "comments")}")
}

// This returns the text instead of printing it, so that a slow reader doesn't hold the lock.
fn thread_text(folder: Path, root: Id?) -> Text {
  var comments = store.open_to_read(folder), listing = display.Listing(root)
  comments.read_thread(root, comment => listing.add(comment), with_quoted: true)
  footer = display.footer(listing.headings, comments.pager.array_reads, comments.pager.index_reads)
  listing.into_text() + footer
}

fn run(folder: Path, command: Command) {
  claim fails
    or pager.Pager.count_erasure never called
    or pager.Pager.apply_journal never failed
    or Stderr.write returned :done

  match command {
    :init => warn_if_unapplied(store.create(folder))
    :post(author, text) => post(folder, none, author, text)
    :reply(parent, author, text) => post(folder, parent, author, text)
    :quote(parent, author, text) => post(folder, parent, author, text, quotes: true)
    :load(file) => load(folder, file.path())
    :edit_text(id, text) => edit_text(folder, id, text)
    :remove(ids, removal) => remove(folder, ids, removal)
    :show(root) => print(thread_text(folder, root))
    :check => print(display.clean_bill(inspection.check(folder)))
    :map => print(display.page_map(inspection.page_fills(folder)))
  }
}

fn print(text: Str) { io.with_stdout(add => add(text)) }

fn report(exit: Exit, message: Str) -> u8 {
  io.report(exit.code, "comments: {system.unquoted_line(message)}")
}

// An author or a text can look like a request for help, and exiting with 0 would say it was posted.
fn read_options() -> Options {
  cli.read<Options>("comments", prints_help: false) catch e {
    count = Env.args().size
    has_comment = (e.command is "post" | "edit" and count >= 4)
      or (e.command is "reply" | "quote" and count >= 5)
    if e.reason == :help and has_comment {
      fail cli.invalid("comments", "put -- before an author or a text that is -h or --help")
    }

    if e.reason == :invalid and "{e}".contains(cells.u32_range) {
      fail cli.invalid("comments", "{e.name} must be from {system.unquoted_line(cells.id_range)}")
    }

    fail e
  }
}

fn main() -> u8 {
  // An erasure that didn't get into both files only exits with 0 once its warning has been written.
  claim result != 0
    or pager.Pager.count_erasure never called
    or pager.Pager.apply_journal never failed
    or Stderr.write returned :done

  options = read_options() catch e { return cli.report(e) }
  run(options.folder.path(), options.command) catch failure {
    name = options.folder.text()
    return match failure {
      FolderError(:not_a_store) => report(:refused, "{name} isn't a store; `init` makes one")
      FolderError(:already_a_store) => report(:refused, "{name} already has a store's files")
      NoSuchComment(e) => report(:refused, "there's no comment #{e.id}")
      WasRemoved(e) => report(:refused, "comment #{e.id} was removed")
      BadLine(e) => report(:refused, "line {e.number}: {e.problem}")
      OutOfIds(_) | ArrayIsFull(_) => report(:refused, "the store is full")
      Damaged(e) => report(:file_error, "{e}")
      io.Error(e) => report(:file_error, "{e}")
      MaybeSaved(e) => report(:unconfirmed, "the change may have been saved: {e.cause}")
      ReceiptLost(e) => report(:unconfirmed, "saved, but couldn't print: {e.receipt}")
      WarningLost(_) => report(:unconfirmed, "saved, but {still_on_disk}")
    }
  }

  0
}
