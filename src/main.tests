// The tests of whole commands are in commands/.
import system { FakeDisk }
import server/scenarios
import ./ledger
import ./pages { PageId, Region }

// Runs the scene on a simulated machine that has this program installed.
pub fn with_machine(scene: fn()) { scenarios.run(main, autostart: false, scene: scene) }

// Changes one byte of a page's body, and gives the page a good checksum again, in the ledger too.
fn forge(id: PageId, at: Int, flipped_bits: u8) {
  var files = pager.open("db", :writing)
  var body = files.read(id)
  body[at] ^= flipped_bits
  header = if id == pages.header_id { copy body } else { files.read(pages.header_id) }
  files.commit(
    header[..ledger.header_room],
    [id].filter(each => each != pages.header_id),
    _ => body,
  )
  files.apply_journal()
}

fn reply_with(size: Int, parent: Id?, quotes: Bool = false) {
  draft = Draft { body: Body { parent, author: "ann", text: "x".repeat(size) }, quotes }
  _ = store.change("db", (edit comments) => _ = comments.post(draft))
}

test "nonsense under a good checksum causes no panic"
    with Fs, Disk, FileInfo, FileControl = FakeDisk.new() {
  _ = store.create("db")
  reply_with(0, none)
  reply_with(0, 1)
  reply_with(5000, 2, quotes: true)
  reply_with(0, none)

  // These bytes have the header, the links, a page's size and the start of each comment in it.
  id = PageId { region: each(Region.all), number: each(0, 1) }
  forge(
    id,
    each(0..32) + if id.region == :array { each(0, 64, 128) } else { 0 },
    each(1, 0x40, 0xff),
  )

  is_sound = { inspection.check("db") == 4 } catch _ { false }
  for root in [Id.of(0), Id.of(1), Id.of(3)] {
    _ = thread_text("db", root) catch _ { expect not is_sound }
    reply_with(3000, root) catch _ { expect not is_sound }
  }

  for size in [9000, 0] {
    _ = store.change("db", (edit comments) => comments.edit_text(3, "y".repeat(size))) catch _ {
      expect not is_sound
    }
  }

  _ = store.change("db", (edit comments) => {
    _ = comments.remove(comments.with_replies([1]))
  }) catch _ {
    expect not is_sound
  }
}
