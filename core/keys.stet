// Gives an entry of a Map or a Set a new key, in the same place, however many others there are.
//
// A new entry goes last, and a removal moves the last one into the gap. So each of these adds the
// new key first, and then removes the old one.

import ./counts { Counts, adjust, count_of }

// Counts all of one item as another.
pub fn move_count<K: Key + Copy + Owned>(edit counts: Counts<K>, old_key: K, new_key: K) {
  count = count_of(counts, old_key)
  adjust(edit counts, new_key, count)
  adjust(edit counts, old_key, -count)
}

pub fn replace_key<K: Key + Copy + Owned>(edit keys: Set<K>, old_key: K, new_key: K) {
  if not keys.has(old_key) { return }
  keys.add(new_key)
  keys.swap_remove(old_key)
}
