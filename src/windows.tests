fn filled(count: Int, mark: u8) -> List<Cell> { List.filled(count, Cell { bytes: [mark; 64] }) }

test upper_limit {
  0, 0   => 63
  0, 4   => 63
  1, 4   => 118
  2, 4   => 220
  3, 4   => 409
  4, 4   => 756
  1, 1   => 94
  32, 32 => 202_937_204_736
}

test lower_limit {
  0, 0   => 0
  0, 4   => 16
  1, 4   => 35
  2, 4   => 74
  3, 4   => 158
  4, 4   => 336
  1, 1   => 42
  32, 32 => 90_194_313_216
}

test "a page may be exactly full" {
  expect Window(3, 5, filled(60, 1), 10, filled(3, 2)).meets_upper_limit()
  expect not Window(3, 5, filled(60, 1), 10, filled(4, 2)).meets_upper_limit()
}

test "a window takes in its neighbors on the correct side" {
  var window = Window(3, 5, filled(63, 5), 63, filled(1, 9))
  expect window.neighbor() == 4
  window.widen(filled(63, 4))
  expect window.first_page() == 4 and window.neighbor() == 6
  window.widen(filled(100, 6))
  expect window.first_page() == 4 and window.neighbor() == 0
  window.widen(filled(64, 0))
  expect window.first_page() == 0 and window.neighbor() is none and window.meets_upper_limit()
  expect window.cells
    == filled(64, 0) + filled(63, 4) + filled(63, 5) + filled(1, 9) + filled(100, 6)
}

test "the array doubles until a long comment fits" {
  var window = Window(0, 0, [], 0, filled(400, 1))
  while not window.meets_upper_limit() { window.double_array() }
  expect window.height == 4 and window.first_page() == 0
}

test "the array halves until its cells meet the lower limit, and they then meet the upper one" {
  (count, height) = each((335, 3), (168, 3), (167, 2), (42, 1), (41, 0), (0, 0))
  var window = Window(4, 9, filled(count % 16, 1), 0, [])
  while window.level < 3 { window.widen([]) }
  window.widen(filled(count - count % 16, 1))
  while not window.meets_lower_limit() { window.halve_array() }
  expect window.height == height and window.first_page() == 0 and window.meets_upper_limit()
  expect window.cells.size == count
}
