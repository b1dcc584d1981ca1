part of repacks

// Making a pack changes no other total, so what's wanted adds up to what's taken and what's made.
pub proof fn totals_add_up<K: Key + Copy + Owned>(
  catalog: Catalog<K>,
  wanted: Counts<K>,
  repacks: [Batch<K>],
  taken: Counts<K>,
  item: K,
) {
  spec packs = catalog.packs
  spec is_all = is_taken(packs, wanted, repacks, taken)

  require every key: K {
    count_of(taken, key) + count_in(repacks, key) <= needed_for(packs, wanted, repacks, key)
  }

  decreases catalog.depth(item)

  claim catalog.total_in(taken, item) + count_in(repacks, item) <= catalog.total_in(wanted, item)
  claim if is_all {
    catalog.total_in(taken, item) + count_in(repacks, item) == catalog.total_in(wanted, item)
  }

  prove every pack: K {
    if quantity(packs, pack, item) > 0 {
      found = catalog.total_in(taken, pack) + count_in(repacks, pack)
      found <= catalog.total_in(wanted, pack)
        and (not is_all or found == catalog.total_in(wanted, pack))
    }
  } by {
    totals_add_up(catalog, wanted, repacks, taken, pack)
  }

  // Both totals add up over the same outer packs.
  catalog.total_in_adds_up(taken, item)
  catalog.total_in_adds_up(wanted, item)
  released_is_directly_inside(packs, repacks, item)
  more_packs_hold_more(
    packs,
    pack => catalog.total_in(taken, pack) + count_in(repacks, pack),
    pack => catalog.total_in(wanted, pack),
    item,
  )
  if is_all {
    more_packs_hold_more(
      packs,
      pack => catalog.total_in(wanted, pack),
      pack => catalog.total_in(taken, pack) + count_in(repacks, pack),
      item,
    )
  }
}

pub proof fn more_use_more<K: Key + Copy + Owned>(
  packs: Packs<K>,
  fewer: [Batch<K>],
  more: [Batch<K>],
  item: K,
) {
  require every pack: K { count_in(fewer, pack) <= count_in(more, pack) }
  claim released(packs, fewer, item) <= released(packs, more, item)

  // Both lists' contents add up over the same kinds of pack.
  released_is_directly_inside(packs, fewer, item)
  released_is_directly_inside(packs, more, item)
  more_packs_hold_more(packs, pack => count_in(fewer, pack), pack => count_in(more, pack), item)
}

// With inner packs first, all that are made of an item are there before any is used.
pub proof fn inner_first_is_enough<K: Key + Copy + Owned>(
  stock: Stock<K>,
  openings: [Batch<K>],
  repacks: [Batch<K>],
) {
  require is_in_default_order(stock.catalog, repacks)
  require every item: K {
    loose_after(stock, openings, item) >= 0 and loose_at_end(stock, openings, repacks, item) >= 0
  }

  claim can_repack(stock, openings, repacks)

  prove every done in 0..=repacks.size {
    every item: K { loose_at_end(stock, openings, repacks[..done], item) >= 0 }
  } by {
    made_before_used(stock.catalog, repacks, done, item)
  }
}

proof fn made_before_used<K: Key + Copy + Owned>(
  catalog: Catalog<K>,
  repacks: [Batch<K>],
  done: Int,
  item: K,
) {
  spec packs = catalog.packs

  require is_in_default_order(catalog, repacks) and 0 <= done <= repacks.size

  claim count_in(repacks[..done], item) >= 0
  claim released(packs, repacks[..done], item) <= released(packs, repacks, item)
  claim released(packs, repacks[..done], item) == 0
    or count_in(repacks[..done], item) == count_in(repacks, item)

  prove released(packs, repacks[done..], item) >= 0
  if done > 0 and catalog.rank(item) < catalog.rank(repacks[done - 1].pack) {
    prove count_in(repacks[done..], item) == 0
  } else {
    prove every batch in repacks[..done] { quantity(packs, batch.pack, item) == 0 }
  }
}
