// Gives an entry of a Map or a Set a new key, in the same place, however many others there are.
//
// A new entry goes last, and a removal moves the last one into the gap. So each of these adds the
// new key first, and then removes the old one.

import ./counts { Counts, Packs, adjust, count_of, held, quantity }
import ./renames { is_count_moved, swapped }

// Counts all of one item as another.
pub fn move_count<K: Key + Copy + Owned>(edit counts: Counts<K>, old_key: K, new_key: K) {
  proved require old_key != new_key
  claim is_count_moved(old counts, counts, old_key, new_key)
  claim every packs: Packs<K> {
    every item: K {
      held(packs, counts, item)
        == held(packs, old counts, item) + count_of(old counts, old_key) * (
          quantity(packs, new_key, item) - quantity(packs, old_key, item)
        )
    }
  }

  count = count_of(counts, old_key)
  adjust(edit counts, new_key, count)
  adjust(edit counts, old_key, -count)
}

pub fn replace_key<K: Key + Copy + Owned>(edit keys: Set<K>, old_key: K, new_key: K) {
  proved require not keys.has(old_key) or not keys.has(new_key)
  claim every key: K {
    keys.position(key) == (old keys).position(
      if (old keys).has(old_key) { swapped(key, old_key, new_key) } else { key }
    )
  }

  if not keys.has(old_key) { return }
  keys.add(new_key)
  keys.swap_remove(old_key)
}
