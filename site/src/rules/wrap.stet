// Breaks a run of things into rows. Words, cards and lines of cards all wrap by this one rule.

// A thing takes up `size`, but only joins a row that still has `needs` to spare. Needing more than
// its size makes it break early, to start a row or to stay with what follows it.
pub data Fit { size: Int, needs: Int } where 0 <= size <= needs

pub fn Fit.of(size: Size) -> Fit { Fit { size, needs: size } }

// `fits` has one Fit for each item. Something that's larger than `room` gets a row to itself.
pub fn wrap<T: Copy + Owned>(items: [T], fits: [Fit], room: Int) -> List<List<T>> {
  require fits.size == items.size
  claim identical(result.flat_map(row => row), items)
  claim every row in result { row.size > 0 }

  var rows = List<List<T>>(), row = List<T>(), used = 0
  for i, item in items {
    if not row.is_empty() and used + fits[i].needs > room {
      rows.push(row)
      row = []
      used = 0
    }

    row.push(item)
    used += fits[i].size
  }

  if not row.is_empty() { rows.push(row) }
  rows
}
