fn groups_of(sizes: [Size], room: Int) -> List<List<Size>> { wrap(sizes, sizes.map(Fit.of), room) }

expect groups_of([], 10).is_empty()
expect groups_of([4, 6, 1], 10) == [[4, 6], [1]]
expect groups_of([2, 30, 2], 10) == [[2], [30], [2]]

test "a thing that needs more than its size breaks early" {
  fits = [1, 1, 9, 1].map(needs => Fit { size: 1, needs })
  expect wrap([1, 2, 3, 4], fits, 10) == [[1, 2], [3, 4]]
}

test "a group holds all that fits, and no more" (sizes: List<u8>, room: u8) {
  groups = groups_of(sizes.map(size => Size(size)), room)
  for group in groups { expect group.size == 1 or group.sum() <= room }
  for i in 1..groups.size { expect groups[i - 1].sum() + groups[i][0] > room }
}
