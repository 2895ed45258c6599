// Many short lists, numbered from 0 and kept end to end in one allocation.

// Group n is `items[starts[n]..starts[n + 1]]`.
pub type Groups<T: Plain> { items: List<T>, starts: List<u32> }

// Puts each item in the group that it's paired with, by a counting sort that keeps their order.
pub fn Groups.new(count: Size, members: [(u32, T)]) -> Groups<T> {
  var starts = List.filled(count + 1, u32(0))
  for (group, _) in members { starts[group] += 1 }
  for group in 0..count { starts[group + 1] += starts[group] }

  // Each entry is now its group's end, and filling the group from the back moves it to the start.
  var items = members.map(((_, item)) => item)
  for (group, item) in reverse members {
    starts[group] -= 1
    items[starts[group]] = item
  }

  Groups { items, starts }
}

pub fn Groups.get(self, group: Int) -> [T] { @items[@starts[group]..@starts[group + 1]] }
