// A counted bag whose items may be sealed packs of other items.
//
// Any key that hasn't been defined as a pack is a basic item. A call that fails changes nothing.

pub module

import ./core/catalog { Catalog }
import ./core/counts { Counts, adjust, count_of, to_map }
import ./core/problem

pub type Problem<K: Key + Owned> = problem.Problem<K>

pub type Bag<K: Key + Copy + Owned> { catalog: Catalog<K> }

pub fn Bag.new() -> Bag<K> { Bag { catalog: Catalog.new() } }

// Says what one pack contains. Packs can be defined in any order.
pub fn Bag.define(edit self, pack: K, contents: [(K, Int)]) fails Problem<K> {
  claim if fails { identical(self, old self) }

  @catalog.define(pack, tally(contents))
}

// What comes out when one pack is opened, or none for a basic item.
pub fn Bag.contents(self, pack: K) -> Map<K, Int>? { to_map(try @catalog.packs.get(pack)) }

// Adds up a list in which an item may appear more than once.
fn tally<K: Key + Copy + Owned>(amounts: [(K, Int)]) -> Counts<K> fails Problem<K> {
  var sums = Counts<K>()
  for (key, count) in amounts {
    if count < 0 { fail :negative_count(key) }
    if count > Int.max_value() - count_of(sums, key) { fail :too_many(key) }
    adjust(edit sums, key, count)
  }

  sums
}
