// Why no allowed way makes fewer packs, or does without what's on the shopping list.

part of filling

// A kind is only made, or put on the shopping list, once all that could be got at has been taken.
spec fn is_last_resort<K: Key + Copy + Owned>(
  supply: Supply<K>,
  repackable: Set<K>,
  wanted: Counts<K>,
  repacks: [Batch<K>],
  missing: Counts<K>,
) -> Bool {
  every key: K {
    (made, lack) = (count_in(repacks, key), count_of(missing, key))
    made >= 0
      and count_of(supply.taken, key) + made + lack
        <= needed_for(supply.stock.catalog.packs, wanted, repacks, key)
      and (made + lack == 0 or supply.is_used_up(key))
      and if can_be_made(supply.stock, repackable, key) { lack == 0 } else { made == 0 }
  }
}

// Nothing of a lower rank than this has had its turn.
spec fn has_come_down_to<K: Key + Copy + Owned>(
  supply: Supply<K>,
  repacks: [Batch<K>],
  level: Int,
) -> Bool {
  catalog = supply.stock.catalog
  (every pack in supply.counted { catalog.rank(pack) > level })
    and (every key, _ in supply.taken { catalog.rank(key) >= level })
    and every batch in repacks { catalog.rank(batch.pack) >= level }
}

spec fn is_outermost_first<K: Key + Copy + Owned>(
  catalog: Catalog<K>,
  repacks: [Batch<K>],
) -> Bool {
  every j in 0..repacks.size {
    catalog.packs.has(repacks[j].pack) and repacks[j].count > 0 and every i in 0..j {
      repacks[i].pack != repacks[j].pack
        and catalog.rank(repacks[i].pack) >= catalog.rank(repacks[j].pack)
    }
  }
}

proof fn one_more_is_made<K: Key + Copy + Owned>(
  supply: Supply<K>,
  before: [Batch<K>],
  now: [Batch<K>],
  pack: K,
  count: Int,
) {
  spec catalog = supply.stock.catalog

  require now == before + [Batch { pack, count }] and catalog.packs.has(pack) and count > 0
  require is_outermost_first(catalog, before) and count_in(before, pack) == 0
  require has_come_down_to(supply, before, catalog.rank(pack))

  claim is_outermost_first(catalog, now) and has_come_down_to(supply, now, catalog.rank(pack))
  claim every key: K {
    count_in(now, key) == count_in(before, key) + (if key == pack { count } else { 0 })
      and released(catalog.packs, now, key)
        == released(catalog.packs, before, key) + count * quantity(catalog.packs, pack, key)
  }

  claim every key: K {
    quantity(catalog.packs, pack, key) == 0
      or (count_in(now, key) == 0 and not supply.taken.has(key))
  }

  prove every batch in before { batch.count > 0 }
  prove every batch in before { batch.pack != pack }
}

proof fn no_way_does_better<K: Key + Copy + Owned>(
  supply: Supply<K>,
  repackable: Set<K>,
  wanted: Counts<K>,
  repacks: [Batch<K>],
  missing: Counts<K>,
) {
  spec packs = supply.stock.catalog.packs

  require is_last_resort(supply, repackable, wanted, repacks, missing)

  claim makes_fewest(supply.stock, supply.kept, repackable, wanted, supply.purpose, repacks)
  claim if not missing.is_empty()
      or any item: K { needed_for(packs, wanted, repacks, item) > Int.max_value() } {
    is_out_of_reach(supply.stock, supply.kept, repackable, wanted, supply.purpose)
  }

  prove every opened: List<Batch<K>> {
    every made: List<Batch<K>> {
      if is_allowed_way(
        supply.stock, supply.kept, repackable, wanted, supply.purpose, opened, made,
      ) {
        missing.is_empty() and makes_no_more(repacks, opened, made) and every item: K {
          released(packs, repacks, item) <= released(packs, made, item)
        }
      }
    }
  } by {
    one_way_does_no_better(supply, repackable, wanted, repacks, missing, opened, made)
  }
}

proof fn one_way_does_no_better<K: Key + Copy + Owned>(
  supply: Supply<K>,
  repackable: Set<K>,
  wanted: Counts<K>,
  repacks: [Batch<K>],
  missing: Counts<K>,
  opened: [Batch<K>],
  made: [Batch<K>],
) {
  spec packs = supply.stock.catalog.packs

  require is_last_resort(supply, repackable, wanted, repacks, missing)
  require is_allowed_way(
    supply.stock, supply.kept, repackable, wanted, supply.purpose, opened, made,
  )

  claim missing.is_empty() and makes_no_more(repacks, opened, made)
  claim every item: K {
    released(packs, repacks, item) <= released(packs, made, item)
  } by {
    more_use_more(packs, repacks, made, item)
  }

  prove every key: K {
    if count_in(repacks, key) + count_of(missing, key) > 0 {
      not missing.has(key) and count_in(made, key) - count_in(opened, key) >= count_in(repacks, key)
    }
  } by {
    no_way_frees_more(supply, repackable, wanted, repacks, missing, opened, made, key)
  }

  prove every key: K { not missing.has(key) }
}

// Count each pack that's made as one fewer opened. Going inward, no way then opens more of a kind
// than the supply could, since it has no more of the packs around it to get them from.
proof fn no_way_frees_more<K: Key + Copy + Owned>(
  supply: Supply<K>,
  repackable: Set<K>,
  wanted: Counts<K>,
  repacks: [Batch<K>],
  missing: Counts<K>,
  opened: [Batch<K>],
  made: [Batch<K>],
  item: K,
) {
  spec stock = supply.stock
  spec packs = stock.catalog.packs

  require is_last_resort(supply, repackable, wanted, repacks, missing)
  require is_allowed_way(stock, supply.kept, repackable, wanted, supply.purpose, opened, made)
  require supply.is_settled(item)
  decreases stock.catalog.depth(item)

  claim count_in(opened, item) - count_in(made, item)
    <= supply.spare(item) - count_in(repacks, item) - count_of(missing, item)
  claim if supply.counted.has(item) or not stock.totals.has(item) {
    count_in(opened, item) + count_in(repacks, item)
      <= count_in(supply.openings, item) + count_in(made, item)
  }

  prove every pack: K {
    if quantity(packs, pack, item) > 0 {
      count_in(opened, pack) + count_in(repacks, pack)
        <= count_in(supply.openings, pack) + count_in(made, pack)
    }
  } by {
    prove supply.is_settled(pack)
    no_way_frees_more(supply, repackable, wanted, repacks, missing, opened, made, pack)
  }

  released_is_directly_inside(packs, opened, item)
  released_is_directly_inside(packs, made, item)
  released_is_directly_inside(packs, repacks, item)
  released_is_directly_inside(packs, supply.openings, item)
  more_packs_hold_more(
    packs,
    pack => count_in(opened, pack) + count_in(repacks, pack),
    pack => count_in(supply.openings, pack) + count_in(made, pack),
    item,
  )
  prove released(packs, opened, item) + released(packs, repacks, item)
    <= released(packs, supply.openings, item) + released(packs, made, item)

  // The way has no more room under the number to keep sealed, either.
  if supply.counted.has(item) or not stock.totals.has(item) {
    counts_are_not_negative(stock, supply.openings, item)
    supply.leaving_is_total(item)
    totals_add_up(stock.catalog, wanted, repacks, supply.taken, item)
    prove count_in(opened, item) - count_in(made, item) <= supply.unkept(item)
  }
}

// A withdrawal of what's taken, with these repacks, is itself an allowed way, and so opens no kind
// that's made.
proof fn plan_is_allowed<K: Key + Copy + Owned>(
  stock: Stock<K>,
  kept: Counts<K>,
  repackable: Set<K>,
  wanted: Counts<K>,
  purpose: Purpose<K>,
  taken: Counts<K>,
  openings: [Batch<K>],
  repacks: [Batch<K>],
) {
  require meets(stock, kept, taken, openings, purpose)
    and is_taken(stock.catalog.packs, wanted, repacks, taken)
  require every batch in repacks {
    batch.count > 0 and can_be_made(stock, repackable, batch.pack)
  }

  claim is_allowed_way(stock, kept, repackable, wanted, purpose, openings, repacks)

  prove every key: K {
    count_in(openings, key) >= 0
      and stock.catalog.total_in(taken, key) + count_in(repacks, key)
        == stock.catalog.total_in(wanted, key)
  } by {
    totals_add_up(stock.catalog, wanted, repacks, taken, key)
  }
}

// A way that makes no more makes just the same, and so has to free the same items.
proof fn none_could_stay_sealed<K: Key + Copy + Owned>(
  stock: Stock<K>,
  kept: Counts<K>,
  repackable: Set<K>,
  wanted: Counts<K>,
  purpose: Purpose<K>,
  taken: Counts<K>,
  openings: [Batch<K>],
  repacks: [Batch<K>],
) {
  require is_taken(stock.catalog.packs, wanted, repacks, taken)
    and has_none_to_spare(stock, taken, openings)
  require makes_fewest(stock, kept, repackable, wanted, purpose, repacks)
  claim opens_none_to_spare(stock, kept, repackable, wanted, purpose, openings, repacks)

  prove every opened: List<Batch<K>> {
    every made: List<Batch<K>> {
      if is_allowed_way(stock, kept, repackable, wanted, purpose, opened, made)
          and has_no_more_of_any(made, repacks) {
        frees_enough(stock, taken, opened)
      }
    }
  } by {
    prove every item: K { loose_after(stock, opened, item) >= count_of(taken, item) } by {
      more_use_more(stock.catalog.packs, repacks, made, item)
    }
  }
}
