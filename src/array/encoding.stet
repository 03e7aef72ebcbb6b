// A page's cells as bytes.
part of array

// A page has the number of its cells, and then the cells.
spec fn spells(body: [u8], page: [Cell]) -> Bool {
  page.size <= page_capacity
    and body.size >= 1 + page.size * cell_size
    and body[0] == page.size
    and every at, cell in page { body[1 + at * cell_size..][..cell_size] == cell.bytes }
}

// Any page of cells reads back from its bytes.
pub proof fn page_reads_back(id: PageId, page: [Cell]) {
  require page.size <= page_capacity
  claim decode_page(pages.body_of(pages.seal(id, encode_page(page)))) == page
}

pub fn encoded_size(page: [Cell]) -> Int { 1 + page.size * cell_size }

fn encode_page(page: [Cell]) -> List<u8> {
  require page.size <= page_capacity
  claim result.size == 1 + page.size * cell_size and spells(result, page)

  var contents: List<u8> = [u8(page.size)]
  for cell in page { contents.extend(cell.bytes) }
  contents
}

pub fn decode_page(body: [u8]) -> List<Cell>? {
  require body.size == pages.body_size
  claim never panics
  claim if result is some(page) { spells(body, page) }
  claim every page: List<Cell> {
    if spells(body, page) { result == page }
  }

  count = Int(body[0])
  if count > page_capacity { return none }
  List.filled_by(count, at => {
    var cell = Cell { bytes: [0; cell_size] }
    cell.bytes.copy_from(body[1 + at * cell_size..][..cell_size])
    cell
  })
}
