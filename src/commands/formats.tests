// The bytes on disk, in each format.
import codec
import server/scenarios { read_file_bytes, write_file }
import ./helpers { output_of, with_store }

// Each part is an offset and the bytes there, in hex. The rest is zeros.
fn file_of(page_count: Int, parts: [(Int, Str)]) -> List<u8> {
  var file = List<u8>()
  for (offset, hex) in parts {
    file.grow_to(offset, 0)
    file.extend(codec.from_hex(hex) else panic("it's hex"))
  }

  file.grow_to(page_count * 4096, 0)
  file
}

// A round trip would still pass if the writer and the reader changed together.
test "a store in an earlier format can be read, and the format stays as it is" with scenarios {
  budget = (4, "02dc0100000000000000833016d8f32cf5e046427564676574446465736b")
  too_high = (69, "dd0200000001000000833016d8f32cf50148546f6f206869676843616e6e")
  earlier_array = file_of(1, [(0, "6a4b63f6"), budget, too_high])
  array = file_of(1, [(0, "8623fc02"), budget, too_high, (133, "02")])

  links = (4096, "c9d45a6c0000000002")
  index_before_ledger = file_of(2, [(0, "62448b2483f95e37e859fa000201"), links])
  index_before_counts = file_of(2, [
    (0, "fe478d9a83f95e37e859fa000201"),
    (112, "020000000000000001000000000000006a4b63f6"),
    (2180, "c9d45a6c"),
    links,
  ])
  index = file_of(2, [
    (0, "d14a11b383f95e37e859fa000201"),
    (112, "020000000000000001000000000000008623fc02"),
    (2180, "c9d45a6c"),
    links,
  ])

  earlier_index = if each(true, false) { index_before_ledger } else { index_before_counts }
  with_store(() => {
    _ = output_of("db post desk Budget")
    _ = output_of("db reply 1 ann 'Too high'")
    shown = output_of("db show 1")
    expect read_file_bytes("db/array") == array and read_file_bytes("db/index") == index

    write_file("db/array", earlier_array)
    write_file("db/index", earlier_index)
    expect output_of("db show 1") == shown
    expect output_of("db load -") == "posted nothing\n"
    expect read_file_bytes("db/array") == array and read_file_bytes("db/index") == index
  })
}
