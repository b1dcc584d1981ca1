// Why `most_openable` is neither too high nor too low.

part of limits

// What `most_openable` works out for the packs that are listed.
spec fn are_limits<K: Key + Copy + Owned>(
  stock: Stock<K>,
  kept: Counts<K>,
  wanted: Counts<K>,
  purpose: Purpose<K>,
  packs: [K],
  openable: Counts<K>,
  leaving: Counts<K>,
) -> Bool {
  every pack: K {
    reachable = count_of(stock.loose, pack) + held(stock.catalog.packs, openable, pack)
    handed_over = min(reachable, count_of(wanted, pack))
    gone = if purpose is :hand_over { count_of(leaving, pack) } else { 0 }
    unkept = if purpose.assembles(pack) {
      0
    } else {
      count_of(stock.totals, pack) - gone - count_of(kept, pack)
    }

    if packs.has(pack) {
      count_of(leaving, pack) == handed_over + held(stock.catalog.packs, leaving, pack)
        and count_of(openable, pack) == min(reachable - handed_over, max(0, unkept))
    } else {
      not leaving.has(pack) and not openable.has(pack)
    }
  }
}

// Any way of meeting the request frees all the packs that it names, so `leaving` counts them all.
// That way then stays within the limits just if it keeps enough sealed.
proof fn limits_fit<K: Key + Copy + Owned>(
  stock: Stock<K>,
  kept: Counts<K>,
  wanted: Counts<K>,
  purpose: Purpose<K>,
  packs: [K],
  openable: Counts<K>,
  leaving: Counts<K>,
  way: [Batch<K>],
  item: K,
) {
  require are_limits(stock, kept, wanted, purpose, packs, openable, leaving)
    and has_all_holders(stock, packs)
  require can_follow(stock, way) and frees_enough(stock, wanted, way) and packs.has(item)
  require stays_within(way, openable) or keeps_sealed(stock, kept, wanted, way, purpose)
  decreases stock.catalog.depth(item)
  claim count_of(leaving, item) == stock.catalog.total_in(wanted, item)
  claim count_in(way, item) <= count_of(openable, item)

  catalog = stock.catalog
  prove every pack: K {
    if quantity(catalog.packs, pack, item) > 0 {
      count_of(leaving, pack) == catalog.total_in(wanted, pack)
        and count_in(way, pack) <= count_of(openable, pack)
    }
  } by {
    if packs.has(pack) {
      limits_fit(stock, kept, wanted, purpose, packs, openable, leaving, way, pack)
    } else {
      totals_cover(stock, wanted, way, pack)
      counts_are_not_negative(stock, way, pack)
    }
  }

  catalog.total_in_adds_up(wanted, item)
  held_is_directly_inside(catalog.packs, leaving, item)
  more_packs_hold_more(
    catalog.packs,
    pack => count_of(leaving, pack),
    pack => catalog.total_in(wanted, pack),
    item,
  )
  more_packs_hold_more(
    catalog.packs,
    pack => catalog.total_in(wanted, pack),
    pack => count_of(leaving, pack),
    item,
  )

  held_is_directly_inside(catalog.packs, openable, item)
  released_is_directly_inside(catalog.packs, way, item)
  more_packs_hold_more(
    catalog.packs,
    pack => count_in(way, pack),
    pack => count_of(openable, pack),
    item,
  )
  counts_are_not_negative(stock, way, item)
  prove loose_after(stock, way, item) >= count_of(wanted, item)
}
