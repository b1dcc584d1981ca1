// What's still loose once some packs have been opened and a request has left the bag.

import ./counts { Counts, adjust, adjust_all, count_of }
import ./openings { Batch }
import ./stock { Stock }

pub type Surplus<K: Key + Copy + Owned> {
  stock: read Stock<K>,
  wanted: read Counts<K>,
  opened: Counts<K>,
  came_out: Counts<K>,
}

pub fn Surplus.new(stock: Stock<K>, wanted: Counts<K>, openings: [Batch<K>]) -> Surplus<K> {
  from stock, wanted

  var opened = Counts<K>(), came_out = Counts<K>()
  for batch in openings { adjust(edit opened, batch.pack, batch.count) }
  for pack, count in opened { adjust_all(edit came_out, stock.catalog.packs[pack], count) }
  Surplus { stock, wanted, opened, came_out }
}

// How many of an item are loose at the end.
fn Surplus.loose(self, item: K) -> Int {
  count_of(@stock.loose, item)
    + count_of(@came_out, item)
    - count_of(@opened, item)
    - count_of(@wanted, item)
}

// Takes off the openings that the request can do without, the latest first, and returns whether
// there were any. Those that remain may be empty, or no longer loose at their places.
//
// One pass is enough. A draft opens the packs that come out of another after it, so by a pack's
// turn here, it's settled whether they're needed.
pub fn Surplus.trim(edit self, edit openings: List<Batch<K>>) -> Bool {
  var needed = Set<K>(), is_trimmed = false
  for at in reverse 0..openings.size {
    Batch { pack, count } = openings[at]
    if needed.has(pack) { continue }

    spared = min(count, @most_to_spare(pack))
    if spared < count { needed.add(pack) }
    if spared > 0 {
      openings[at].count -= spared
      adjust(edit @opened, pack, -spared)
      adjust_all(edit @came_out, @stock.catalog.packs[pack], -spared)
      is_trimmed = true
    }
  }

  is_trimmed
}

// How many of these packs have contents that would all be left loose.
fn Surplus.most_to_spare(self, pack: K) -> Int {
  @stock.catalog.packs[pack].map((item, each) => @loose(item) / each).min()
    else panic("no pack is empty")
}

// What came out of the packs and is still loose. What was loose at the start counts as used first.
pub fn Surplus.leftovers(self) -> Map<K, Int> {
  var leftovers = Map<K, Int>()
  for item, count in @came_out {
    left = min(count, @loose(item))
    if left > 0 { leftovers[item] = left }
  }

  leftovers
}
