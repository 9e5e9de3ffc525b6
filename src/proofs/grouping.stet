// Lemmas about joining groups.
part of grouping

// There's a key for each item, and the items of a group all have the same one.
pub spec fn Grouping.has_one_key_each(self, keys: [Int]) -> Bool {
  keys.size == @group_of.size and every a in 0..keys.size {
    every b in 0..keys.size {
      if @group_of[a] == @group_of[b] { keys[a] == keys[b] }
    }
  }
}

pub spec fn has_one_key(pair: Pair, keys: [Int]) -> Bool {
  keys.get(pair.a) is some(key) and keys.get(pair.b) == key
}

// Joining groups along pairs that have one key leaves each group with one key.
pub proof fn joining_keeps_key(before: Grouping, pairs: [Pair], after: Grouping, keys: [Int]) {
  require after.is_joined_from(before, pairs), before.has_one_key_each(keys)
  require every pair in pairs { has_one_key(pair, keys) }
  claim after.has_one_key_each(keys)

  prove every a in 0..keys.size {
    every b in 0..keys.size {
      if before.connects(pairs, a, b) { keys[a] == keys[b] }
    }
  } by {
    chain_keeps_key(before, pairs, keys, a, b)
  }
}

// If a key is the same within each group and each pair, it's the same all along a chain of them.
proof fn chain_keeps_key(before: Grouping, pairs: [Pair], keys: [Int], from: Int, to: Int) {
  require before.has_one_key_each(keys)
  require every pair in pairs { has_one_key(pair, keys) }
  require 0 <= from < keys.size, 0 <= to < keys.size
  claim if before.connects(pairs, from, to) { keys[from] == keys[to] }

  if pairs.last() is some(last) {
    rest = pairs[..pairs.size - 1]
    chain_keeps_key(before, rest, keys, from, to)
    chain_keeps_key(before, rest, keys, from, last.a)
    chain_keeps_key(before, rest, keys, last.b, to)
    chain_keeps_key(before, rest, keys, from, last.b)
    chain_keeps_key(before, rest, keys, last.a, to)
  }
}
