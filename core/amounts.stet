// Turns the amounts that a user gives into Counts, and refuses any that are negative or too large.

import ./counts { Counts, adjust, count_of, room_for }
import ./problem { Problem }

pub fn check_count<K: Key + Copy + Owned>(key: K, count: Int) fails Problem<K> {
  if count < 0 { fail :negative_count(key) }
}

pub fn tally_one<K: Key + Copy + Owned>(key: K, count: Int) -> Counts<K> fails Problem<K> {
  check_count(key, count)
  var counts = Counts<K>()
  adjust(edit counts, key, count)
  counts
}

// Adds up a list in which an item may appear more than once.
pub fn tally<K: Key + Copy + Owned>(amounts: [(K, Int)]) -> Counts<K> fails Problem<K> {
  claim succeeds
    == every (key, count) in amounts { count >= 0 and asked(amounts, key) <= Int.max_value() }
  claim if first_negative(amounts) is some(key) { fails :negative_count(named) and named == key }
  claim if fails problem { problem is :negative_count(_) | :too_many(_) }
  claim if succeeds {
    every item: K { count_of(result, item) == asked(amounts, item) }
  }

  for (key, count) in amounts { check_count(key, count) }

  var sums = Counts<K>()
  for (key, count) in amounts {
    if count > room_for(sums, key) { fail :too_many(key) }
    adjust(edit sums, key, count)
  }

  sums
}

pub fn multiplied<K: Key + Copy + Owned>(items: Counts<K>, times: Int) -> Counts<K>
    fails Problem<K> {
  proved require times >= 0
  claim succeeds == every _, each in items { times * each <= Int.max_value() }
  claim if succeeds {
    every item: K { count_of(result, item) == times * count_of(items, item) }
  }

  var products = Counts<K>()
  for item, each in items {
    invariant every key: K {
      count_of(products, key) == if _rest.has(key) { 0 } else { times * count_of(items, key) }
    }

    adjust(edit products, item, product(item, each, times))
  }

  products
}

// How much of `multiplied(items, times)` isn't on hand. It doesn't build that map first, since a
// repack takes so little time that a second map would show.
pub fn shortfall<K: Key + Copy + Owned>(
  items: Counts<K>,
  times: Int,
  on_hand: Counts<K>,
) -> Map<K, Int> fails Problem<K> {
  var missing = Map<K, Int>()
  for item, each in items {
    invariant every key: K {
      lack_of(missing, key)
        == if _rest.has(key) {
          0
        } else {
          max(0, times * count_of(items, key) - count_of(on_hand, key))
        }
    }

    (needed, available) = (product(item, each, times), count_of(on_hand, item))
    if needed > available { missing[item] = needed - available }
  }

  missing
}

fn product<K: Key + Copy + Owned>(item: K, each: Int, times: Int) -> Int fails Problem<K> {
  times.checked_mul(each) else fail :too_many(item)
}

// The claims about amounts are written in terms of these definitions.

pub spec fn lack_of<K: Key>(missing: Map<K, Int>, item: K) -> Int { missing.get(item) else 0 }

// How many of an item a list has altogether.
pub spec fn asked<K: Key>(request: [(K, Int)], item: K) -> Int {
  request.sum(((key, count)) => if key == item { count } else { 0 })
}

// The first item that's listed with a negative count.
pub spec fn first_negative<K: Key + Copy>(amounts: [(K, Int)]) -> K? {
  amounts[try amounts.find_where(((_, count)) => count < 0)].0
}
