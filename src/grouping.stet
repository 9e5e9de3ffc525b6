// Divides the items 0, 1, 2 and so on into groups. People, households and envelopes are all made
// this way, which is why nobody can be lost or end up in two.
part proofs/grouping

import graph

// The groups are in the order of their first items.
pub type Grouping { pub readonly group_of: List<Size>, pub readonly groups: List<List<Int>> }
  // Each item is in its own group, and in no other.
  claim every item, group in @group_of { group < @groups.size and @groups[group].has(item) }
  claim every group, items in @groups {
    every item in items { 0 <= item < @group_of.size and @group_of[item] == group }
  }
  // It's only there once, and no group is empty.
  claim every items in @groups { not items.is_empty() }
  claim every items in @groups {
    every at in 1..items.size { items[at - 1] < items[at] }
  }

// Two items, such as two rows or two mentions, by their positions.
pub data Pair { a: Int, b: Int }

pub fn Pair.ordered(a: Int, b: Int) -> Pair { Pair { a: min(a, b), b: max(a, b) } }

pub fn Grouping.together(self, a: Int, b: Int) -> Bool { @group_of[a] == @group_of[b] }

// Says whether each of `finer`'s groups is wholly inside one of these.
pub spec fn Grouping.keeps_together(self, finer: Grouping) -> Bool {
  @group_of.size == finer.group_of.size and every a in 0..@group_of.size {
    every b in 0..@group_of.size {
      if finer.together(a, b) { @together(a, b) }
    }
  }
}

// Returns the groups of a pair's items, lowest first.
pub fn Grouping.between(self, pair: Pair) -> Pair {
  Pair.ordered(@group_of[pair.a], @group_of[pair.b])
}

// Puts two items together if their keys are equal.
pub fn Grouping.by_key<K: Key + Copy + Owned>(keys: [K]) -> Grouping {
  claim result.group_of.size == keys.size
  claim every a in 0..keys.size {
    every b in 0..keys.size { result.together(a, b) == (keys[a] == keys[b]) }
  }

  var group_of = List<Size>(), groups = List<List<Int>>(), seen = Set<K>()
  for item, key in keys {
    invariant group_of.size == item and groups.size == seen.size
    invariant every done in 0..item { seen.position(keys[done]) == group_of[done] }

    group = seen.position(key) else groups.size
    if seen.add(key) { groups.push([]) }
    groups[group].push(item)
    group_of.push(group)
  }

  Grouping { group_of, groups }
}

// Says whether a chain leads from one item to another, where each step stays in a group or crosses
// a pair. It either does without the last pair, or crosses that in one direction or the other.
spec fn Grouping.connects(self, pairs: [Pair], from: Int, to: Int) -> Bool {
  last = pairs.last() else return @group_of.get(from) == @group_of.get(to)
  rest = pairs[..pairs.size - 1]
  @connects(rest, from, to)
    or (@connects(rest, from, last.a) and @connects(rest, last.b, to))
    or (@connects(rest, from, last.b) and @connects(rest, last.a, to))
}

pub spec fn Grouping.is_joined_from(self, before: Grouping, pairs: [Pair]) -> Bool {
  @group_of.size == before.group_of.size and every a in 0..@group_of.size {
    every b in 0..@group_of.size { @together(a, b) == before.connects(pairs, a, b) }
  }
}

// Also puts together the groups of each pair's two items.
pub fn Grouping.joined(self, pairs: [Pair]) -> Grouping {
  claim result.group_of.size == @group_of.size
  claim every pair in pairs { result.together(pair.a, pair.b) }
  claim result.keeps_together(self)

  // It joins nothing that the pairs don't.
  claim result.is_joined_from(self, pairs)

  var sets = graph.UnionFind.new()
  for at, pair in pairs {
    invariant every done in pairs[..at] {
      sets.smallest_in_set(@group_of[done.a]) == sets.smallest_in_set(@group_of[done.b])
    }

    invariant every a, first in @group_of {
      every b, second in @group_of {
        (sets.smallest_in_set(first) == sets.smallest_in_set(second))
          == @connects(pairs[..at], a, b)
      }
    }

    _ = sets.union(@group_of[pair.a], @group_of[pair.b])
  }

  labels = sets.labels(@groups.size)
  Grouping.by_key(@group_of.map(group => labels[group]))
}

pub spec fn Grouping.is_separate(self) -> Bool {
  every a in 0..@group_of.size {
    every b in 0..a { not @together(a, b) }
  }
}

pub fn Grouping.separate(count: Size) -> Grouping {
  claim result.group_of.size == count and result.is_separate()

  Grouping.by_key(List.filled_by(count, item => item))
}

test "pairs join groups, through any number of steps" {
  grouping = Grouping.by_key([7, 8, 7, 9, 5]).joined([Pair { a: 4, b: 1 }, Pair { a: 4, b: 2 }])
  expect grouping.groups == [[0, 1, 2, 4], [3]] and grouping.group_of == [0, 0, 0, 1, 0]
}
