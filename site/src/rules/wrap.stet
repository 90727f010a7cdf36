// Breaks a run of things into rows. Words, cards and lines of cards all wrap by this one rule.

// A thing takes up `size`, but only joins a row that still has `needs` to spare. Needing more than
// its size makes it break early, to start a row or to stay with what follows it. If it's the first
// in its row, it takes up `lead` as well.
pub data Fit { size: Int, needs: Int, lead: Size = 0 } where 0 <= size <= needs

pub fn Fit.of(size: Size) -> Fit { Fit { size, needs: size } }

// How many items come before this row.
pub spec fn start_of<T>(rows: [List<T>], row: Int) -> Int {
  require 0 <= row <= rows.size

  rows[..row].sum(each => each.size)
}

// Whether a row has the items from `start` on, and only its first needs more than the room.
pub spec fn is_row<T>(row: [T], start: Int, items: [T], fits: [Fit], room: Int) -> Bool {
  0 <= start
    and start + row.size <= items.size
    and fits.size == items.size
    and (every i in 0..row.size { identical(row[i], items[start + i]) })
    and every i in 1..row.size { fits[start + i].needs <= room }
}

// `fits` has one Fit for each item. Something that's larger than `room` gets a row to itself.
pub fn wrap<T: Copy + Owned>(items: [T], fits: [Fit], room: Int) -> List<List<T>> {
  require fits.size == items.size
  claim identical(result.flat_map(row => row), items)
  claim every row in result { row.size > 0 }

  // Each row goes on from the last.
  claim start_of(result, result.size) == items.size
  claim every r in 0..result.size { is_row(result[r], start_of(result, r), items, fits, room) }

  var rows = List<List<T>>(), row = List<T>(), used = 0
  for i, item in items {
    invariant start_of(rows, rows.size) + row.size == i and used >= 0

    if not row.is_empty() and used + fits[i].needs > room {
      rows.push(row)
      row = []
      used = 0
    }

    if row.is_empty() { used += fits[i].lead }
    row.push(item)
    used += fits[i].size
  }

  if not row.is_empty() { rows.push(row) }
  rows
}
