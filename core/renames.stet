// The rules that a rename has to keep. They say what each key has afterward, in terms of what the
// two had before, and call nothing that renames.

part proofs/renames

import ./counts { Counts, Packs, count_in_first, count_of, held, quantity }

// How many there are of an item once the two keys are one, where a function says how many there
// were of each.
pub spec fn merged<K: Key>(how_many: fn(K) -> Int, old_key: K, new_key: K, item: K) -> Int {
  if item == old_key { return 0 }
  how_many(item) + if item == new_key { how_many(old_key) } else { 0 }
}

pub spec fn is_count_moved<K: Key>(
  before: Counts<K>,
  after: Counts<K>,
  old_key: K,
  new_key: K,
) -> Bool {
  every item: K {
    count_of(after, item) == merged(key => count_of(before, key), old_key, new_key, item)
  }
}

pub spec fn swapped<K: Key + Copy>(key: K, a: K, b: K) -> K {
  if key == a { b } else if key == b { a } else { key }
}

// Whose definition and settings a key has after a rename. A pack takes its own along, and the key
// that it leaves gets those of a basic item.
pub spec fn former_key<K: Key + Copy>(packs: Packs<K>, old_key: K, new_key: K, key: K) -> K {
  if packs.has(old_key) { swapped(key, old_key, new_key) } else { key }
}

// Each pack has the contents that it had, with the two keys as one.
pub spec fn are_packs_renamed<K: Key + Copy>(
  before: Packs<K>,
  after: Packs<K>,
  old_key: K,
  new_key: K,
) -> Bool {
  every pack: K {
    former = former_key(before, old_key, new_key, pack)
    after.has(pack) == before.has(former) and every item: K {
      quantity(after, pack, item)
        == merged(key => quantity(before, former, key), old_key, new_key, item)
    }
  }
}
