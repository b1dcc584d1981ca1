// How many there are of each item. An item that there are none of has no entry.

pub type Positive = Int where it > 0
pub type Counts<K: Key> = Map<K, Positive>

pub fn count_of<K: Key>(counts: Counts<K>, key: K) -> Int { counts.get(key) else 0 }

// Adds to an item's count, or takes from it if the change is negative.
pub fn adjust<K: Key + Copy + Owned>(edit counts: Counts<K>, key: K, change: Int) {
  count = count_of(counts, key) + change
  if count == 0 { counts.swap_remove(key) } else { counts[key] = count }
}

// A copy for the package's users, whose own maps hold plain Ints.
pub fn to_map<K: Key + Copy + Owned>(counts: Counts<K>) -> Map<K, Int> {
  var map = Map<K, Int>()
  for key, count in counts { map[key] = count }
  map
}
