fn array_page(number: Int) -> PageId { PageId { region: :array, number } }

fn ledger_of(extent: Extent) -> Ledger {
  var ledger = Ledger.blank()
  ledger.grow_to(extent)
  ledger
}

// The pages between this one and the header, which have to be read to check it.
fn sheets_above(array_pages: PageCount, number: Int) -> List<Int> {
  ledger = Ledger { ..Ledger.blank(), extent: Extent { index: 1, array: array_pages } }
  var above = List<Int>(), id = ledger.page_above(array_page(number))
  while id != header_id {
    above.push(id.number - array_pages)
    id = ledger.page_above(id)
  }

  above
}

test sheets_above {
  512, 511               => []
  1024, 511              => []
  1024, 512              => [0]
  131_072, 123_391       => [239]
  131_072, 123_392       => [240, 0]
  1 << 32, (1 << 32) - 1 => [8_388_606, 34_951, 144]
}

test "the sheets are found from the size of the array's file, with a ledger or without" {
  extent = Extent { index: 1, array: windows.page_count(each(0..=max_height)) }
  expect sheets_in_array_file(extent.file_size(:array))
    == PageRun { first: extent.array, end: extent.array + extent.sheet_count() - 1 }
  expect sheets_in_array_file(extent.array * page_size)
    == PageRun { first: extent.array, end: extent.array }
  expect not sheets_in_array_file(0).has(array_page(0))
}

test "each sheet is saved before the one that has its checksum" {
  ledger = ledger_of(Extent { index: 2000, array: 131_072 })
  saved = ledger.pages_to_save()
  expect saved.reversed() == [header_id] + List.filled_by(255, at => array_page(131_072 + at))
  for at, id in saved[..255] { expect saved[at + 1..].has(ledger.page_above(id)) }
}

test "checksums read back from the header and from a sheet" (near: u32, far: u32) {
  var ledger = ledger_of(Extent { index: 3, array: 1024 })
  ledger.record(array_page(511), near)
  ledger.record(array_page(512), far)

  header = ledger.after_header([1, 2, 3])
  expect header.size == body_size and header.starts_with([1, 2, 3, 0])
  var loaded = Ledger.in_header(header) else panic("it was just written")
  expect loaded.extent == ledger.extent
  expect loaded.checksum(array_page(511)) == near and loaded.checksum(array_page(512)) is none
  expect loaded.unread_sheets() == [array_page(1024)]
  loaded.add_sheet(array_page(1024), ledger.sheet_contents(1))
  expect loaded.checksum(array_page(512)) == far
}

test "a shorter array keeps the sheets that the index needs, and no dropped page's checksum" {
  var ledger = ledger_of(Extent { index: 241, array: 2048 })
  for number in [255, 256, 512] { ledger.record(array_page(number), 7) }
  ledger.shrink_array_to(256)
  expect ledger.pages_to_save() == [array_page(256), header_id]
  expect ledger.checksum(array_page(255)) == 7
  expect ledger.sheets.values().sum(sheet => sheet.count(checksum => checksum != 0)) == 1
}

expect Ledger.in_header(List.filled(body_size, u8(0))) is some(ledger) and ledger.is_blank()
expect Ledger.in_header(List.filled(body_size, u8(0xff))) is none
