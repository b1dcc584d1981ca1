// The default order of packs. Each has a rank, and those with lower ranks have their turns first.

import ./renames { swapped }

pub type Order<K: Key + Copy + Owned> {
  pub readonly ranks: Map<K, Int> = Map(),
  pub readonly last_rank: Int = 0,
}
  claim @last_rank >= 0 and every _, rank in @ranks { 0 < rank <= @last_rank }

pub fn Order.new() -> Order<K> { Order {} }

// A key that isn't in the order has the rank 0.
pub fn Order.rank(self, key: K) -> Int { @ranks.get(key) else 0 }

// Puts these packs behind all the others, and keeps their order among themselves.
pub fn Order.move_to_end(edit self, moved: Set<K>) {
  claim every key: K {
    if moved.has(key) {
      old @last_rank < @rank(key)
    } else {
      @ranks.get(key) == (old @ranks).get(key)
    }
  }

  claim every a in moved {
    every b in moved {
      if (old self).rank(a) < (old self).rank(b) { @rank(a) < @rank(b) }
    }
  }

  in_order = moved.keys().sorted_by(key => @rank(key))
  for at, key in in_order {
    invariant @last_rank == old @last_rank + at
    invariant every i in 0..at { @ranks.get(in_order[i]) == old @last_rank + 1 + i }
    invariant every other: K {
      moved.has(other) or @ranks.get(other) == (old @ranks).get(other)
    }

    invariant every _, rank in @ranks { 0 < rank <= @last_rank }

    @last_rank += 1
    @ranks[key] = @last_rank
  }
}

// Gives the old key's place, if it has one, to the new key.
pub fn Order.rename(edit self, old_key: K, new_key: K) {
  proved require not (@ranks.has(old_key) and @ranks.has(new_key))
  claim every key: K {
    @ranks.get(key) == (old @ranks).get(
      if (old @ranks).has(old_key) { swapped(key, old_key, new_key) } else { key }
    )
  }

  if @ranks.swap_remove(old_key) is some(rank) { @ranks[new_key] = rank }
}
