// Gives an entry of a Map or a Set a new key, in the same place, however many others there are.
//
// A new entry goes last, and a removal moves the last one into the gap. So each of these adds the
// new key first, and then removes the old one.

part proofs/keys

import ./counts { Counts, Packs, adjust, count_in_first, count_of, held, quantity }

// Counts all of one item as another.
pub fn move_count<K: Key + Copy + Owned>(edit counts: Counts<K>, old_key: K, new_key: K) {
  proved require old_key != new_key
  claim is_count_moved(old counts, counts, old_key, new_key)
  claim every packs: Packs<K> {
    every item: K {
      held(packs, counts, item)
        == held(packs, old counts, item) + count_of(old counts, old_key) * (
          quantity(packs, new_key, item) - quantity(packs, old_key, item)
        )
    }
  }

  count = count_of(counts, old_key)
  adjust(edit counts, new_key, count)
  adjust(edit counts, old_key, -count)
}

pub fn replace_key<K: Key + Copy + Owned>(edit keys: Set<K>, old_key: K, new_key: K) {
  proved require not keys.has(old_key) or not keys.has(new_key)
  claim every key: K {
    keys.position(key) == (old keys).position(
      if (old keys).has(old_key) { swapped(key, old_key, new_key) } else { key }
    )
  }

  if not keys.has(old_key) { return }
  keys.add(new_key)
  keys.swap_remove(old_key)
}

// The claims about renaming are written in terms of these definitions.

// How many there are of an item once the two keys are one, where a function says how many there
// were of each.
pub spec fn merged<K: Key>(how_many: fn(K) -> Int, old_key: K, new_key: K, item: K) -> Int {
  if item == old_key { return 0 }
  how_many(item) + if item == new_key { how_many(old_key) } else { 0 }
}

pub spec fn is_count_moved<K: Key>(
  before: Counts<K>,
  after: Counts<K>,
  old_key: K,
  new_key: K,
) -> Bool {
  every item: K {
    count_of(after, item) == merged(key => count_of(before, key), old_key, new_key, item)
  }
}

pub spec fn swapped<K: Key + Copy>(key: K, a: K, b: K) -> K {
  if key == a { b } else if key == b { a } else { key }
}

// Whose definition and settings a key has after a rename. A pack takes its own along, and the key
// that it leaves gets those of a basic item.
pub spec fn former_key<K: Key + Copy>(packs: Packs<K>, old_key: K, new_key: K, key: K) -> K {
  if packs.has(old_key) { swapped(key, old_key, new_key) } else { key }
}

// Each pack has the contents that it had, with the two keys as one.
pub spec fn are_packs_renamed<K: Key + Copy>(
  before: Packs<K>,
  after: Packs<K>,
  old_key: K,
  new_key: K,
) -> Bool {
  every pack: K {
    former = former_key(before, old_key, new_key, pack)
    after.has(pack) == before.has(former) and every item: K {
      quantity(after, pack, item)
        == merged(key => quantity(before, former, key), old_key, new_key, item)
    }
  }
}
