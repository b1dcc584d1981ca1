// What's still loose once some packs have been opened and a request has left the bag.

import ./counts { Counts, adjust, adjust_all, count_of }
import ./openings { Batch }
import ./stock { Stock }

pub type Surplus<K: Key + Copy + Owned> {
  stock: read Stock<K>,
  wanted: read Counts<K>,
  opened: Counts<K>,
  came_out: Counts<K>,
}

pub fn Surplus.new(stock: Stock<K>, wanted: Counts<K>, openings: [Batch<K>]) -> Surplus<K> {
  var opened = Counts<K>(), came_out = Counts<K>()
  for batch in openings { adjust(edit opened, batch.pack, batch.count) }
  for pack, count in opened { adjust_all(edit came_out, stock.catalog.packs[pack], count) }
  Surplus { stock, wanted, opened, came_out }
}

// How many of an item are loose at the end.
fn Surplus.loose(self, item: K) -> Int {
  count_of(@stock.loose, item)
    + count_of(@came_out, item)
    - count_of(@opened, item)
    - count_of(@wanted, item)
}

// What came out of the packs and is still loose. What was loose at the start counts as used first.
pub fn Surplus.leftovers(self) -> Map<K, Int> {
  var leftovers = Map<K, Int>()
  for item, count in @came_out {
    left = min(count, @loose(item))
    if left > 0 { leftovers[item] = left }
  }

  leftovers
}
