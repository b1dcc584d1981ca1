// Does to the stock what a plan lists.

import ./counts { count_of }
import ./openings { Batch, can_follow, count_in, loose_after }
import ./repacks { can_repack, is_in_default_order, loose_at_end }
import ./stock { Stock }

pub fn open_all<K: Key + Copy + Owned>(edit stock: Stock<K>, openings: [Batch<K>]) {
  proved require can_follow(stock, openings)
  claim every batch in openings {
    count_of(stock.totals, batch.pack) < count_of(old stock.totals, batch.pack)
  }

  claim every item: K {
    count_of(stock.loose, item) == loose_after(old stock, openings, item)
      and count_of(stock.totals, item)
        == count_of(old stock.totals, item) - count_in(openings, item)
      and (stock.catalog.packs.has(item) or count_in(openings, item) == 0)
  }

  prove every batch in openings { batch.count > 0 and stock.catalog.packs.has(batch.pack) }
  for at, batch in openings {
    invariant identical(stock.catalog, old stock.catalog)
    invariant every item: K {
      count_of(stock.loose, item) == loose_after(old stock, openings[..at], item)
    }

    invariant every item: K {
      count_of(stock.totals, item)
        == count_of(old stock.totals, item) - count_in(openings[..at], item)
    }

    stock.open(batch.pack, batch.count)
  }
}

pub fn repack_all<K: Key + Copy + Owned>(edit stock: Stock<K>, repacks: [Batch<K>]) {
  proved require is_in_default_order(stock.catalog, repacks) and can_repack(stock, [], repacks)
  claim has_repacked(old stock, stock, repacks)

  for at, batch in repacks {
    invariant has_repacked(old stock, stock, repacks[..at])

    prove every item: K { loose_at_end(old stock, [], repacks[..at + 1], item) >= 0 }
    stock.repack(batch.pack, batch.count)
  }
}

// The loose counts are those after these repacks, and no total has changed but to gain packs.
pub spec fn has_repacked<K: Key + Copy + Owned>(
  before: Stock<K>,
  after: Stock<K>,
  repacks: [Batch<K>],
) -> Bool {
  identical(after.catalog, before.catalog) and every item: K {
    more = count_of(after.totals, item) - count_of(before.totals, item)
    count_of(after.loose, item) == loose_at_end(before, [], repacks, item)
      and (more == 0 or (more > 0 and before.catalog.packs.has(item)))
  }
}
