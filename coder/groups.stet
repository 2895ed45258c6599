// Many short lists, numbered from 0 and kept end to end in one allocation.

// Group n is `items[starts[n]..starts[n + 1]]`.
pub type Groups<T: Plain> { items: List<T>, starts: List<u32> }
  claim every group in 0..@starts.size - 1 { @starts[group] <= @starts[group + 1] <= @items.size }

pub spec fn Groups.count(self) -> Int { @starts.size - 1 }

// Puts each item in the group that it's paired with, by a counting sort that keeps their order.
pub fn Groups.new(count: Size, members: [(u32, T)]) -> Groups<T> {
  proved require every member in members { member.0 < count }
  claim result.count() == count
  claim every member in members {
    any item in result.get(member.0) { identical(item, member.1) }
  }

  claim every group in 0..count {
    every item in result.get(group) { is_member(members, group, item) }
  }

  var starts = List.filled(count + 1, u32(0))
  for at, (group, _) in members {
    invariant every each in 0..=count { starts[each] == size_of(members[..at], each) }

    starts[group] += 1
  }

  for group in 0..count {
    invariant every each in 0..=count {
      starts[each]
        == if each <= group { start_of(members, each + 1) } else { size_of(members, each) }
    }

    starts[group + 1] += starts[group]
  }

  // Each entry is now its group's end, and filling the group from the back moves it to the start.
  var items = members.map(((_, item)) => item)
  for at, (group, item) in reverse members {
    invariant every each in 0..=count {
      starts[each] == start_of(members, each) + size_of(members[..at], each)
    }

    invariant every each in 0..=count {
      every place in Int(starts[each])..start_of(members, each + 1) {
        is_member(members, each, items[place])
      }
    }

    invariant every member in members[at..] {
      any place in Int(starts[member.0])..start_of(members, member.0 + 1) {
        identical(items[place], member.1)
      }
    }

    // This group still has room, and no other group's places overlap it.
    prove size_of(members[..at + 1], group) == size_of(members[..at], group) + 1
    prove start_of(members, group) < starts[group] <= start_of(members, group + 1)
    prove every each in 0..Int(group) { start_of(members, each + 1) <= start_of(members, group) }
    prove every each in group + 1..=count {
      start_of(members, group + 1) <= start_of(members, each)
    }

    starts[group] -= 1
    items[starts[group]] = item
  }

  Groups { items, starts }
}

pub fn Groups.get(self, group: Int) -> [T] { @items[@starts[group]..@starts[group + 1]] }

pub spec fn is_member<T: Exact>(members: [(u32, T)], group: Int, item: T) -> Bool {
  any member in members { member.0 == group and identical(member.1, item) }
}

spec fn start_of<T: Exact>(members: [(u32, T)], group: Int) -> Int {
  members.count(member => member.0 < group)
}

spec fn size_of<T: Exact>(members: [(u32, T)], group: Int) -> Int {
  claim result == start_of(members, group + 1) - start_of(members, group)

  members.count(member => member.0 == group)
}
