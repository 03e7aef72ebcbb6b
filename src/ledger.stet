// The ledger has the checksum of each page's latest version. An old copy of a page passes its own
// checksum, so this is what gives it away.
//
// It's a tree of sheets, each with the checksums of some pages and of the sheets below it. Sheet 0
// is in the header's page, so a small store has no more pages to read. The others follow the array
// in its file.
import ./pages { PageId, Region, body_size, header_id, page_size }
import ./windows { Height, max_height }

const array_slots = 512
const index_slots = 240
const sheet_slots = 240
const slot_count = array_slots + index_slots + sheet_slots
const sheet_size = 4 * slot_count
const counts_size = 24

// The header's page has this many bytes for the header itself, then the counts of erasures and of
// each file's pages, and then sheet 0.
pub const header_room = body_size - counts_size - sheet_size

type Sheet = List<u32> where it.size == slot_count

fn blank_sheet() -> Sheet { List.filled(slot_count, u32(0)) }

fn encode_sheet(sheet: Sheet) -> List<u8> {
  claim result.size == sheet_size
  claim every at, checksum in sheet { result.load_le32(4 * at) == checksum }

  var encoded = List<u8>()
  for checksum in sheet { encoded.put_le32(checksum) }
  encoded
}

fn decode_sheet(encoded: [u8]) -> Sheet {
  require encoded.size >= sheet_size

  List.filled_by(slot_count, at => encoded.load_le32(4 * at))
}

pub proof fn sheet_reads_back(sheet: Sheet) {
  claim decode_sheet(pages.padded(encode_sheet(sheet))) == sheet
}

pub type PageCount = Int where 0 <= it <= 1 << 32

// How many pages each file has, apart from the sheets.
pub data Extent { index: PageCount = 0, array: PageCount = 0 }

// The smallest extent that has these pages too.
pub fn Extent.covering(self, ids: [PageId]) -> Extent {
  claim every id in ids { result.sheet_in(id) is none }

  var grown = self
  for id in ids {
    match id.region {
      :index => grown.index = max(grown.index, id.number + 1)
      :array => grown.array = max(grown.array, id.number + 1)
    }
  }

  grown
}

fn Extent.sheet_count(self) -> Size {
  max(@array.ceil_div(array_slots), @index.ceil_div(index_slots))
}

fn Extent.page_of(self, sheet: Size) -> PageId {
  if sheet == 0 { header_id } else { PageId { region: :array, number: @array + sheet - 1 } }
}

pub fn Extent.file_size(self, region: Region) -> Int {
  page_size * if region == :index { @index } else { @array + @sheet_count() - 1 }
}

// Which sheet this page is, if it's one of those that follow the array.
pub fn Extent.sheet_in(self, id: PageId) -> Size? {
  if id.region == :array and id.number >= @array { id.number - @array + 1 } else { none }
}

// A run of pages in the array's file.
pub data PageRun { first: Size, end: Size }

pub fn PageRun.has(self, id: PageId) -> Bool { id.region == :array and @first <= id.number < @end }

// Where the sheets are in an array's file of this size, for when its header isn't at hand. There
// are fewer of them than the array has pages, so they follow the largest array that fits.
pub fn sheets_in_array_file(size: Size) -> PageRun {
  end = size / page_size
  var height: Height = max_height
  while height > 0 and windows.page_count(height) > end { height -= 1 }
  PageRun { first: windows.page_count(height), end }
}

// Where a page's checksum is kept.
data Slot { sheet: Size, at: Size }

fn Extent.slot_of(self, id: PageId) -> Slot {
  claim result.at < slot_count
  claim if @sheet_in(id) is some(sheet) { result.sheet < sheet }

  if @sheet_in(id) is some(sheet) {
    return Slot {
      sheet: (sheet - 1) / sheet_slots,
      at: array_slots + index_slots + (sheet - 1) % sheet_slots,
    }
  }

  match id.region {
    :array => Slot { sheet: id.number / array_slots, at: id.number % array_slots }
    :index => Slot { sheet: id.number / index_slots, at: array_slots + id.number % index_slots }
  }
}

// `sheets` has those that are new or have been read, along with every sheet above them.
//
// `erasures` counts the comments that have been edited or removed. Without it, an edit that brought
// back an earlier text would bring back an earlier header, and an old journal would fit again.
pub type Ledger {
  pub readonly extent: Extent,
  pub readonly erasures: u64 = 0,
  sheets: Map<Size, Sheet>,
}
  claim @sheets.has(0)

pub fn Ledger.blank() -> Ledger {
  Ledger { extent: Extent {}, sheets: Map.of_pairs([(0, blank_sheet())]) }
}

// A store from before there were ledgers has zeros after its header, which read as a blank one.
pub fn Ledger.is_blank(self) -> Bool { @extent == Extent {} }

pub fn Ledger.is_sheet(self, id: PageId) -> Bool {
  not @is_blank() and @extent.sheet_in(id) is not none
}

pub fn Ledger.in_header(body: [u8]) -> Ledger? {
  require body.size == body_size

  extent = Extent {
    index: try PageCount.of(body.load_le64(header_room + 8)),
    array: try PageCount.of(body.load_le64(header_room + 16)),
  }

  sheets: Map<Size, Sheet> = Map.of_pairs([(0, decode_sheet(body[header_room + counts_size..]))])
  Ledger { extent, erasures: body.load_le64(header_room), sheets }
}

pub fn Ledger.count_erasure(edit self) { @erasures += 1 }

// The checksum of the page's latest version, or none if its sheet hasn't been read.
pub fn Ledger.checksum(self, id: PageId) -> u32? {
  slot = @extent.slot_of(id)
  (try @sheets.get(slot.sheet))[slot.at]
}

// Sheets may have been read since, but no checksum that was known has changed.
pub spec fn Ledger.keeps(self, earlier: Ledger) -> Bool {
  @extent == earlier.extent
    and every number, sheet in earlier.sheets { @sheets.get(number) == sheet }
}

pub spec fn Ledger.has_read(self, id: PageId) -> Bool {
  @extent.sheet_in(id) is some(sheet) and @sheets.has(sheet)
}

// The page that has this one's checksum.
pub fn Ledger.page_above(self, id: PageId) -> PageId { @extent.page_of(@extent.slot_of(id).sheet) }

pub fn Ledger.unread_sheets(self) -> List<PageId> {
  var ids = List<PageId>()
  for sheet in 1..@extent.sheet_count() {
    if not @sheets.has(sheet) { ids.push(@extent.page_of(sheet)) }
  }

  ids
}

// Takes in a sheet that has been read, and checked against the one above it.
pub fn Ledger.add_sheet(edit self, id: PageId, body: [u8]) {
  sheet = @extent.sheet_in(id) else panic("the page is a sheet")
  @sheets[sheet] = decode_sheet(body)
}

// If the array grows, the sheets move, so they all have to have been read.
pub fn Ledger.grow_to(edit self, grown: Extent) {
  for sheet in max(@extent.sheet_count(), 1)..grown.sheet_count() { @sheets[sheet] = blank_sheet() }
  @extent = grown
}

// The sheets move when the array shrinks too. A dropped page's checksum isn't kept, since it could
// confirm a guess at what the page said.
pub fn Ledger.shrink_array_to(edit self, page_count: PageCount) {
  for number in page_count..@extent.array { @record(PageId { region: :array, number }, 0) }
  @extent.array = page_count
  sheet_count = @extent.sheet_count()
  @sheets.retain((sheet, _) => sheet == 0 or sheet < sheet_count)
}

pub fn Ledger.record(edit self, id: PageId, checksum: u32) {
  // No two pages share a slot.
  claim @checksum(id) == checksum and @extent == old @extent
  claim every other: PageId {
    other == id or @checksum(other) == (old self).checksum(other)
  }

  slot = @extent.slot_of(id)
  edit sheet = @sheets.get(slot.sheet) else panic("the page's sheet has been read")
  sheet[slot.at] = checksum
}

// The pages that a commit saves for the ledger. Each comes before the one that has its checksum, so
// the header is last.
pub fn Ledger.pages_to_save(self) -> List<PageId> {
  claim result.has(header_id)

  @sheets.keys().sorted().reversed().map(sheet => @extent.page_of(sheet))
}

// Seals a page, and takes it to be the latest version.
pub fn Ledger.seal(edit self, id: PageId, contents: [u8]) -> List<u8> {
  page = pages.seal(id, contents)
  if id != header_id { @record(id, pages.checksum_in(page)) }
  page
}

// Returns none unless the page is a sheet or the header's.
pub fn Ledger.own_contents(self, id: PageId, header: [u8]) -> List<u8>? {
  if id == header_id { return @after_header(header) }
  @sheet_contents(try @extent.sheet_in(id))
}

fn Ledger.sheet_contents(self, sheet: Size) -> List<u8> {
  encode_sheet(@sheets.get(sheet) else panic("the sheet has been read"))
}

fn Ledger.after_header(self, header: [u8]) -> List<u8> {
  require header.size <= header_room
  claim result.size == body_size and header.is_prefix_of(result)
  claim Ledger.in_header(result) is some(found)
    and found.extent == @extent
    and found.erasures == @erasures
    and found.sheets.get(0) == @sheets.get(0)

  var contents = copy header
  contents.grow_to(header_room, 0)
  contents.put_le64(@erasures)
  contents.put_le64(u64(@extent.index))
  contents.put_le64(u64(@extent.array))
  contents + @sheet_contents(0)
}
