fn rows_of(sizes: [Size], room: Int) -> List<List<Size>> { wrap(sizes, room, Fit.of) }

expect rows_of([], 10).is_empty()
expect rows_of([4, 6, 1], 10) == [[4, 6], [1]]
expect rows_of([2, 30, 2], 10) == [[2], [30], [2]]

test "a thing that needs more than its size breaks early" {
  rows = wrap([1, 2, 3, 4], 10, n => Fit { size: 1, needs: if n == 3 { 9 } else { 1 } })
  expect rows == [[1, 2], [3, 4]]
}

test "a row ends only when the next thing won't fit" (sizes: List<u8>, room: u8) {
  rows = rows_of(sizes.map(size => Size(size)), room)
  for i in 1..rows.size { expect rows[i - 1].sum() + rows[i][0] > room }
}
