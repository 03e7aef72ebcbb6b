// The whole of an array that's just large enough for the cells.
fn window_of(cells: [Cell]) -> Window {
  var window = Window(0, 0, [], 0, cells)
  while not window.meets_limit() { window.double_array() }
  window
}

fn page_sizes(count: Int) -> List<Int> {
  spread(window_of(List.filled(count, Cell { bytes: [0; 64] }))).map(page => page.size)
}

test page_sizes {
  5   => [5]
  63  => [63]
  64  => [32, 32]
  95  => [23, 24, 24, 24]
  189 => [47, 47, 47, 48]
}
