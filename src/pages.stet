// Pages as they are on disk: a checksum, and then a body that other modules give a meaning.
import crc
import io

pub const page_size = 4096
const checksum_size = 4
pub const body_size = page_size - checksum_size

// The store's two files of pages.
pub type Region = index | array

// The array has up to 2^32 pages, and the ledger's sheets come after those.
pub type PageNumber = Int where 0 <= it < 1 << 33

pub data PageId { region: Region, number: PageNumber }

pub const header_id = PageId { region: :index, number: 0 }
pub const first_page_id = PageId { region: :array, number: 0 }

pub fn PageId.offset(self) -> Size { @number * page_size }

// What a store's files hold, for claims.
pub spec data Image { bodies: SpecMap<PageId, List<u8>> }

pub spec fn Image.body(self, id: PageId) -> [u8] {
  opaque

  claim result.size == body_size

  padded(@bodies.get(id) else [])[..body_size]
}

// The files don't hold what the engine wrote.
pub data Damaged { what: Text }

pub Damaged is Shown {
  fn text(self) -> Text { "the store is damaged: {@what}" }
}

pub fn PageId.damaged(self, problem: Str) -> Damaged {
  Damaged { what: "page {@number} of the {@region} {problem}" }
}

// This covers the page's id too, so that a good page in the wrong place doesn't pass.
pub fn checksum(id: PageId, body: [u8]) -> u32 {
  of_region = crc.crc32c(0, id.region.name)
  crc.crc32c(crc.crc32c(of_region, u32.wrap(id.number).le_bytes()), body)
}

pub spec fn padded(contents: [u8]) -> [u8] {
  contents + repeated_byte(0, max(body_size - contents.size, 0))
}

pub spec fn is_sealed(id: PageId, page: [u8]) -> Bool {
  page.size == page_size and checksum_in(page) == checksum(id, body_of(page))
}

// Pads the contents with zeros, and puts the checksum in front.
pub fn seal(id: PageId, contents: [u8]) -> List<u8> {
  require contents.size <= body_size
  claim result.size == page_size
  claim is_sealed(id, result) and body_of(result) == padded(contents)

  var page = List.filled(checksum_size, u8(0))
  page.extend(contents)
  page.grow_to(page_size, 0)
  page.store_le32(0, checksum(id, page[checksum_size..]))
  page
}

// Reads a whole page from this offset of the file, and checks it.
pub fn read_sealed(file: io.File, offset: Int, id: PageId) -> List<u8> {
  claim if succeeds { result.size == page_size }

  // It accepts whatever `seal` made, and nothing with a wrong checksum.
  claim if succeeds { is_sealed(id, result) }
  claim before io.File.read_exact(from, at, size) {
    from.name == file.name and at == offset and size == page_size
  }

  claim every io.File.read_exact returned found {
    if found is some(page) and is_sealed(id, page) { succeeds and result == page } else { fails }
  }

  page = file.read_exact(offset, page_size) else fail id.damaged("is missing")
  if checksum_in(page) != checksum(id, body_of(page)) { fail id.damaged("fails its checksum") }
  page
}

pub fn checksum_in(page: [u8]) -> u32 { page.load_le32(0) }

pub fn body_of(page: [u8]) -> [u8] {
  require page.size == page_size

  page[checksum_size..]
}
