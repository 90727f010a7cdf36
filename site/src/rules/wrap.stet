// Breaks things into groups that fit: words and cards into lines, and lines into pages.

// A thing takes up `size`, but only joins a group that still has `needs` to spare. Needing more
// than its size makes it break early, to start a group or to stay with what follows it. If it's the
// first in its group, it takes up `lead` as well.
pub data Fit { size: Int, needs: Int, lead: Size = 0 } where 0 <= size <= needs

pub fn Fit.of(size: Size) -> Fit { Fit { size, needs: size } }

// How many items come before this group.
pub spec fn start_of<T>(groups: [List<T>], group: Int) -> Int {
  require 0 <= group <= groups.size

  groups[..group].sum(each => each.size)
}

// Whether a group has the items from `start` on, and only its first needs more than the room.
pub spec fn is_group<T>(group: [T], start: Int, items: [T], fits: [Fit], room: Int) -> Bool {
  0 <= start
    and start + group.size <= items.size
    and fits.size == items.size
    and (every i in 0..group.size { identical(group[i], items[start + i]) })
    and every i in 1..group.size { fits[start + i].needs <= room }
}

// `fits` has one Fit for each item. Something that's larger than `room` gets a group to itself.
pub fn wrap<T: Copy + Owned>(items: [T], fits: [Fit], room: Int) -> List<List<T>> {
  require fits.size == items.size
  claim identical(result.flat_map(group => group), items)
  claim every group in result { group.size > 0 }

  // Each group goes on from the last.
  claim start_of(result, result.size) == items.size
  claim every at in 0..result.size {
    is_group(result[at], start_of(result, at), items, fits, room)
  }

  var groups = List<List<T>>(), group = List<T>(), used = 0
  for i, item in items {
    invariant start_of(groups, groups.size) + group.size == i and used >= 0

    if not group.is_empty() and used + fits[i].needs > room {
      groups.push(group)
      group = []
      used = 0
    }

    if group.is_empty() { used += fits[i].lead }
    group.push(item)
    used += fits[i].size
  }

  if not group.is_empty() { groups.push(group) }
  groups
}
