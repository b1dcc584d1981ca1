part of openings

pub proof fn counts_are_not_negative<K: Key + Copy + Owned>(
  stock: Stock<K>,
  openings: [Batch<K>],
  key: K,
) {
  require can_follow(stock, openings)
  claim count_in(openings, key) >= 0
  claim stock.catalog.packs.has(key) or count_in(openings, key) == 0
}

pub proof fn released_is_directly_inside<K: Key + Copy + Owned>(
  packs: Packs<K>,
  openings: [Batch<K>],
  item: K,
) {
  decreases openings.size
  claim released(packs, openings, item)
    == directly_inside(packs, pack => count_in(openings, pack), item)

  if openings.last() is some(last) {
    earlier = openings[..openings.size - 1]
    released_is_directly_inside(packs, earlier, item)
    one_kind_differs(
      packs,
      pack => count_in(earlier, pack),
      pack => count_in(openings, pack),
      last.pack,
      item,
    )
  }
}

// The bag has all that a withdrawal opens or hands over.
pub proof fn totals_cover<K: Key + Copy + Owned>(
  stock: Stock<K>,
  wanted: Counts<K>,
  openings: [Batch<K>],
  item: K,
) {
  require frees_enough(stock, wanted, openings)
  decreases stock.catalog.depth(item)
  claim count_in(openings, item) + stock.catalog.total_in(wanted, item)
    <= count_of(stock.totals, item)

  catalog = stock.catalog
  prove every pack: K {
    if quantity(catalog.packs, pack, item) > 0 {
      count_in(openings, pack) + catalog.total_in(wanted, pack) <= count_of(stock.totals, pack)
    }
  } by {
    totals_cover(stock, wanted, openings, pack)
  }

  catalog.total_in_adds_up(wanted, item)
  released_is_directly_inside(catalog.packs, openings, item)
  held_is_directly_inside(catalog.packs, stock.totals, item)
  more_packs_hold_more(
    catalog.packs,
    pack => count_in(openings, pack) + catalog.total_in(wanted, pack),
    pack => count_of(stock.totals, pack),
    item,
  )
}
