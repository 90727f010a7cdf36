fn rows_of(sizes: [Size], room: Int) -> List<List<Size>> { wrap(sizes, sizes.map(Fit.of), room) }

expect rows_of([], 10).is_empty()
expect rows_of([4, 6, 1], 10) == [[4, 6], [1]]
expect rows_of([2, 30, 2], 10) == [[2], [30], [2]]

test "a thing that needs more than its size breaks early" {
  fits = [1, 1, 9, 1].map(needs => Fit { size: 1, needs })
  expect wrap([1, 2, 3, 4], fits, 10) == [[1, 2], [3, 4]]
}

test "a row holds all that fits, and no more" (sizes: List<u8>, room: u8) {
  rows = rows_of(sizes.map(size => Size(size)), room)
  for row in rows { expect row.size == 1 or row.sum() <= room }
  for i in 1..rows.size { expect rows[i - 1].sum() + rows[i][0] > room }
}
