import codec
import system { FakeDisk }

with Fs, Disk, FileInfo, FileControl = FakeDisk.new()

test "a journal in an earlier format can be opened, and names no old header" {
  prefix = "240000000000000017bd85e3"
  directory = "82a645d445a302766b67fd01c0a1a0181fc07e2700c0a1a0827e27a1a01a000002190020"
  io.save("journal", codec.from_hex(prefix + directory) else panic("it's hex"))

  found = open("journal") else panic("it was just saved")
  expect found.old_sizes == OldSizes { index: 2 * page_size, array: 32 * page_size }
  expect found.offsets.keys().map(id => "{id.region} {id.number}")
    == ["index 1", "array 31", "index 0"]
  expect found.old_header is none
}
