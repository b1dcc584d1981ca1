// How many there are of each item. An item that there are none of has no entry.

part proofs/counts

pub type Positive = Int where it > 0
pub type Counts<K: Key> = Map<K, Positive>

// The direct contents of each kind of pack.
pub type Packs<K: Key> = Map<K, Counts<K>>

pub fn count_of<K: Key>(counts: Counts<K>, key: K) -> Int { counts.get(key) else 0 }

// How many more of an item can be counted.
pub fn room_for<K: Key>(counts: Counts<K>, key: K) -> Int {
  Int.max_value() - count_of(counts, key)
}

// Adds to an item's count, or takes from it if the change is negative.
pub fn adjust<K: Key + Copy + Owned>(edit counts: Counts<K>, key: K, change: Int) {
  // No count is ever taken below zero.
  proved require count_of(counts, key) + change >= 0

  claim every item: K {
    count_of(counts, item) == count_of(old counts, item) + if item == key { change } else { 0 }
  }

  claim every packs: Packs<K> {
    every item: K {
      held(packs, counts, item)
        == held(packs, old counts, item) + change * quantity(packs, key, item)
    }
  }

  count = count_of(counts, key) + change
  if count == 0 { counts.swap_remove(key) } else { counts[key] = count }
}

// Adds a multiple of other counts. A negative multiple takes them away.
pub fn adjust_all<K: Key + Copy + Owned>(edit counts: Counts<K>, other: Counts<K>, times: Int) {
  proved require every item: K { count_of(counts, item) + times * count_of(other, item) >= 0 }

  claim every item: K {
    count_of(counts, item) == count_of(old counts, item) + times * count_of(other, item)
  }

  claim every packs: Packs<K> {
    every item: K {
      held(packs, counts, item) == held(packs, old counts, item) + times * held(packs, other, item)
    }
  }

  for at in 0..other.size {
    invariant every item: K {
      count_of(counts, item)
        == count_of(old counts, item)
          + if other.position(item) is some(i) and i < at {
            times * count_of(other, item)
          } else {
            0
          }
    }

    invariant every packs: Packs<K> {
      every item: K {
        held(packs, counts, item)
          == held(packs, old counts, item)
            + times * other.entry_list()[..at]
              .sum(entry => entry.value * quantity(packs, entry.key, item))
      }
    }

    adjust(edit counts, other.key_at(at), times * other.value_at(at))
  }
}

// Multiplies each key's two counts, and adds those up. It only goes through the shorter of the two.
pub fn sum_of_products<K: Key + Copy>(a: Counts<K>, b: Counts<K>) -> Int {
  claim result == products(a, b, a.size)

  proof products_are_symmetric(a, b)
  if a.size <= b.size { add_up_products(a, b) } else { add_up_products(b, a) }
}

fn add_up_products<K: Key + Copy>(counts: Counts<K>, other: Counts<K>) -> Int {
  claim result == products(counts, other, counts.size)

  var sum = 0
  for at in 0..counts.size {
    sum += counts.value_at(at) * count_of(other, counts.key_at(at))
  }

  sum
}

// A copy for the package's users, whose own maps hold plain Ints.
pub fn to_map<K: Key + Copy + Owned>(counts: Counts<K>) -> Map<K, Int> {
  claim every key: K { (result.get(key) else 0) == count_of(counts, key) }
  claim every key: K { result.has(key) == counts.has(key) }

  var map = Map<K, Int>()
  for key, count in counts { map[key] = count }
  map
}

// How many of an item come out when one pack is opened.
pub fn quantity<K: Key>(packs: Packs<K>, pack: K, item: K) -> Int {
  if packs.get(pack) is some(contents) { count_of(contents, item) } else { 0 }
}

// How many of an item are directly inside the packs that are counted here.
pub spec fn held<K: Key + Copy>(packs: Packs<K>, counts: Counts<K>, item: K) -> Int {
  counts.entry_list().sum(entry => entry.value * quantity(packs, entry.key, item))
}

// The same, where a function says how many there are of each pack.
pub spec fn directly_inside<K: Key + Copy>(
  packs: Packs<K>,
  how_many: fn(K) -> Int,
  item: K,
) -> Int {
  packs.entry_list().sum(entry => how_many(entry.key) * count_of(entry.value, item))
}

// Whether `totals` counts what's in `loose`, and all that's inside it at any depth. No pack
// contains itself, so there's only one such set of totals.
pub spec fn are_totals<K: Key + Copy>(
  packs: Packs<K>,
  loose: Counts<K>,
  totals: Counts<K>,
) -> Bool {
  every item: K {
    count_of(totals, item) == count_of(loose, item) + held(packs, totals, item)
  }
}
