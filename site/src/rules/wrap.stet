// Breaks a run of things into rows. Words, cards and lines of cards all wrap by this one rule.

// A thing takes up `size`, but only joins a row that still has `needs` to spare. Needing more than
// its size makes it break early, to start a row or to stay with what follows it.
pub data Fit { size: Int, needs: Int } where 0 <= size <= needs

pub fn Fit.of(size: Size) -> Fit { Fit { size, needs: size } }

// Something that's larger than `room` gets a row to itself.
pub fn wrap<T: Copy + Owned>(items: [T], room: Int, fit: fn(T) -> Fit) -> List<List<T>> {
  claim identical(result.flat_map(row => row), items)
  claim every row in result { row.size > 0 }
  claim every row in result { row.size == 1 or row.sum(item => fit(item).size) <= room }
  claim every row in result {
    every i in 1..row.size { fit(row[i]).needs <= room }
  }

  var rows = List<List<T>>(), row = List<T>(), used = 0
  for item in items {
    invariant used == row.sum(each => fit(each).size) and (row.size <= 1 or used <= room)
    invariant every i in 1..row.size { fit(row[i]).needs <= room }

    Fit { size, needs } = fit(item)
    if not row.is_empty() and used + needs > room {
      rows.push(row)
      row = []
      used = 0
    }

    row.push(item)
    used += size
  }

  if not row.is_empty() { rows.push(row) }
  rows
}
