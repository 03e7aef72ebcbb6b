// The index file: a header page, and then a link for each comment, in the order of their ids. An id
// stays good when its comment moves, because only the link says where the comment is.
import bytes { Bytes }
import io
import ./cells { Id }
import ./pager { Pager, holds }
import ./pages { Damaged, Image, PageId, body_size, header_id }
import ./windows { Height }

pub data Header { array_height: Height, comment_count: u32, last_discussion: Id? }
Header is Bytes { is_saved = true }

// `page` is the array's page that has the comment's first cell.
pub data Link { page: u32, last_reply: Id? }

const link_size = 8
const links_per_page = body_size / link_size

pub data NoSuchComment { id: Id }

pub NoSuchComment is Shown {
  fn text(self) -> Text { "there's no comment #{@id}" }
}

pub data OutOfIds {}

pub type Index {
  pub readonly header: Header,
  loaded: Map<Size, List<u8>> = Map(),
  changed: Set<Size> = Set(),
}
  claim every number, page in @loaded { 1 <= number <= 1 << 32 and page.size == body_size }
  claim every number in @changed { @loaded.has(number) }
  claim every method except [link_page] {
    every image: Image {
      if holds(image) and (old self).tracks_changes(image) { @tracks_changes(image) }
    }
  }

pub fn Index.empty() -> Index {
  Index { header: Header { array_height: 0, comment_count: 0, last_discussion: none } }
}

pub fn Index.load(edit pager: Pager) -> Index {
  claim every image: Image {
    every saved: Index {
      if holds(image) and Pager.read never failed and saved.is_header(image.body(header_id)) {
        succeeds and identical(result, saved.reloaded())
      }
    }
  }

  header = decode_header(pager.read(header_id)) else fail header_id.damaged("isn't a header")
  Index { header }
}

fn decode_header(body: [u8]) -> Header? {
  var at = 0
  bytes.try_decode_at<Header>(body, edit at)
}

pub fn Index.comment_count(self) -> u32 { @header.comment_count }

pub fn Index.array_height(self) -> Height { @header.array_height }

pub fn Index.set_array_height(edit self, height: Height) {
  claim @header == Header { ..old @header, array_height: height }
  claim every image: Image { @links(image) == (old self).links(image) }

  @header.array_height = height
}

pub fn Index.page_count(self) -> Size { 1 + Int(@header.comment_count).ceil_div(links_per_page) }

fn page_of(id: Id) -> Size { 1 + Int(id - 1) / links_per_page }

fn offset_of(id: Id) -> Size { Int((id - 1) % links_per_page) * link_size }

fn decode_link(page: [u8], id: Id) -> Link {
  require page.size == body_size

  Link { page: page.load_le32(offset_of(id)), last_reply: Id.of(page.load_le32(offset_of(id) + 4)) }
}

// The highest id that this page shows to have been given out, or 0. An unused link is all zeros.
pub fn newest_id_in(number: Size, body: [u8]) -> u32 {
  if number == 0 { return decode_header(body)?.comment_count else 0 }
  var newest: u32 = 0
  for slot in 1..=links_per_page {
    id = Id.of((number - 1) * links_per_page + slot) else break
    link = decode_link(body, id)
    if link.page != 0 or link.last_reply is not none {
      newest = max(newest, link.last_reply else id)
    }
  }

  newest
}

spec fn Index.page_for(self, image: Image, id: Id) -> [u8] {
  @loaded.get(page_of(id)) else image.body(PageId { region: :index, number: page_of(id) })
}

// Every comment's link, if the files hold this image. The first is that of #1.
pub spec fn Index.links(self, image: Image) -> [Link] {
  opaque

  claim result.size == @comment_count()
  claim every at, link in result {
    link == decode_link(@page_for(image, Id(at + 1)), Id(at + 1))
  }

  range_list(0, @comment_count()).map(at => decode_link(@page_for(image, Id(at + 1)), Id(at + 1)))
}

fn Index.link_page(edit self, edit pager: Pager, id: Id) -> edit List<u8> fails Damaged | io.Error {
  number = page_of(id)
  @loaded.get_or_insert_by(number, () => pager.read(PageId { region: :index, number }))
}

// The page that has the newest comment's link, unless it's in memory already.
pub fn Index.last_page_if_unread(self) -> PageId? {
  number = page_of(try Id.of(@header.comment_count))
  if @loaded.has(number) { none } else { PageId { region: :index, number } }
}

pub fn Index.link(edit self, edit pager: Pager, id: Id) -> Link {
  claim @header == old @header
  claim if succeeds and result.last_reply is some(reply) { id < reply <= @comment_count() }
  claim every image: Image {
    if succeeds and holds(image) {
      @links(image) == (old self).links(image) and result == @links(image).get(id - 1)
    }
  }

  count = @header.comment_count
  if id > count {
    pager.check_header_is_latest(self)  // An old one would deny a comment that exists.
    fail NoSuchComment { id }
  }

  link = decode_link(@link_page(edit pager, id), id)

  // A reply is newer than its parent, so following these links always ends.
  if link.last_reply is some(reply) and not (id < reply <= count) {
    fail Damaged { what: "comment #{id}'s link names a reply that it can't have" }
  }

  link
}

fn encode_link(edit page: List<u8>, id: Id, link: Link) {
  require page.size == body_size
  claim page.size == body_size and decode_link(page, id) == link
  claim every other: Id {
    offset_of(other) == offset_of(id) or decode_link(page, other) == decode_link(old page, other)
  }

  page.store_le32(offset_of(id), link.page)
  page.store_le32(offset_of(id) + 4, if link.last_reply is some(reply) { u32(reply) } else { 0 })
}

fn Index.set_link(edit self, edit pager: Pager, id: Id, link: Link) {
  proved require id <= @comment_count()
  claim @header == old @header
  claim every image: Image {
    if succeeds and holds(image) {
      @links(image) == (old self).links(image).with_item_at(id - 1, link)
    }
  }

  encode_link(edit @link_page(edit pager, id), id, link)
  @changed.add(page_of(id))
}

// Points a comment's link at the page that it's now in.
pub fn Index.relink(edit self, edit pager: Pager, id: Id, page: u32) {
  claim @header == old @header
  claim every image: Image {
    before = (old self).links(image)
    if succeeds and holds(image) {
      id <= before.size
        and @links(image) == before.with_item_at(id - 1, Link { ..before[id - 1], page })
    }
  }

  link = @link(edit pager, id)
  if link.page != page { @set_link(edit pager, id, Link { ..link, page }) }
}

// There's one more link, and it's the parent's last reply. No other link's last reply is changed.
pub spec fn is_added(before: [Link], after: [Link], parent: Id?) -> Bool {
  after.size == before.size + 1
    and after[before.size].last_reply is none
    and every at, link in before {
      if parent is some(id) and id == at + 1 {
        after[at].last_reply is some(reply) and reply == after.size
      } else {
        after[at].last_reply == link.last_reply
      }
    }
}

// Gives out the next id, as the parent's last reply. Its link leads to this page of the array.
pub fn Index.add(edit self, edit pager: Pager, parent: Id?, page: u32) -> Id {
  claim if succeeds {
    result == (old self).comment_count() + 1 and @comment_count() == result
  }

  claim if succeeds {
    @has_discussion() == ((old self).has_discussion() or parent is none)
  }

  claim every image: Image {
    (before, after) = ((old self).links(image), @links(image))
    if succeeds and holds(image) {
      is_added(before, after, parent)
        and after[before.size].page == page
        and every at, link in before { after[at].page == link.page }
    }
  }

  id = Id.of(Int(@header.comment_count) + 1) else fail OutOfIds {}
  if parent is some(parent_id) {
    link = @link(edit pager, parent_id)
    @set_link(edit pager, parent_id, Link { ..link, last_reply: id })
  } else {
    @header.last_discussion = id
  }

  @grow_to(id)
  @set_link(edit pager, id, Link { page, last_reply: none })
  id
}

fn Index.grow_to(edit self, id: Id) {
  proved require id == @comment_count() + 1
  claim @header == Header { ..old @header, comment_count: id }
  claim every image: Image { (old self).links(image).is_prefix_of(@links(image)) }

  if offset_of(id) == 0 {
    @loaded[page_of(id)] = List.filled(body_size, 0)
    @changed.add(page_of(id))
  }

  @header.comment_count = id
}

pub spec fn replies_are_newer(links: [Link]) -> Bool {
  every at, link in links {
    if link.last_reply is some(reply) { at + 1 < reply <= links.size }
  }
}

pub spec fn have_same_replies(before: [Link], after: [Link]) -> Bool {
  after.size == before.size and every at, link in after { link.last_reply == before[at].last_reply }
}

// The end of the chain of last replies that starts at this comment.
pub spec fn last_descendant(links: [Link], id: Id) -> Id {
  decreases max(links.size - id, 0)

  if links.get(id - 1)?.last_reply is some(reply) and id < reply <= links.size {
    last_descendant(links, reply)
  } else {
    id
  }
}

// The comment that comes last in this one's thread, or with none, in the whole store. Following the
// last replies takes a step for each level of the thread, however many comments it has.
pub fn Index.last_in_thread(edit self, edit pager: Pager, root: Id?) -> Id? {
  claim @header == old @header
  claim if succeeds { (result is none) == (root is none and not @has_discussion()) }
  claim every image: Image {
    if succeeds and holds(image) {
      @links(image) == (old self).links(image)
        and if root is some(id) { result == last_descendant(@links(image), id) }
    }
  }

  var last = try (root else @header.last_discussion)
  while @link(edit pager, last).last_reply is some(reply) {
    invariant every image: Image {
      links = (old self).links(image)
      if holds(image) {
        @links(image) == links
          and if root is some(id) { last_descendant(links, last) == last_descendant(links, id) }
      }
    }

    last = reply
  }

  last
}

pub spec fn Index.has_discussion(self) -> Bool { @header.last_discussion is not none }

pub spec fn Index.is_header(self, body: [u8]) -> Bool {
  any size in 0..=body.size { bytes.spells(body[..size], @header) }
}

pub fn Index.encode_header(self) -> List<u8> { bytes.encode(@header) }

pub spec fn Index.has_changed(self, number: Int) -> Bool { @changed.has(number) }

// The body is that of this page.
pub spec fn Index.is_saved_as(self, number: Int, body: [u8]) -> Bool {
  @loaded.get(number) is some(page) and page == body
}

// Any page in memory that differs from the image is marked as changed.
pub spec fn Index.tracks_changes(self, image: Image) -> Bool {
  every number, page in @loaded {
    @changed.has(number) or page == image.body(PageId { region: :index, number })
  }
}

// The index as it would be just after loading its header.
pub spec fn Index.reloaded(self) -> Index { Index { header: @header } }

// Saving the changed pages is enough: every link then reads back as it is now.
pub proof fn index_reads_back(index: Index, before: Image, after: Image) {
  require index.tracks_changes(before)
  require every number in 1..index.page_count() {
    id = PageId { region: :index, number }
    if index.has_changed(number) {
      index.is_saved_as(number, after.body(id))
    } else {
      after.body(id) == before.body(id)
    }
  }

  claim index.reloaded().links(after) == index.links(before)
}

pub fn Index.changed_pages(self) -> List<PageId> {
  claim every id: PageId {
    result.has(id) == (id.region == :index and @has_changed(id.number))
  }

  @changed.keys().sorted().map(number => PageId { region: :index, number })
}

pub fn Index.encode_changed(self, number: Size) -> List<u8> {
  claim @is_saved_as(number, pages.padded(result))

  @loaded.get(number) else panic("the page is one of changed_pages")
}
