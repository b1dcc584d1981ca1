// The terms and lemmas that say what a Supply has counted.

part of supply

// Whether every pack in the bag that directly contains this item has been counted.
pub spec fn Supply.is_settled(self, item: K) -> Bool {
  every pack, _ in @stock.totals {
    quantity(@stock.catalog.packs, pack, item) == 0 or @counted.has(pack)
  }
}

// How many of an item could be got at, and haven't been taken.
pub spec fn Supply.spare(self, item: K) -> Int {
  count_of(@stock.loose, item)
    + released(@stock.catalog.packs, @openings, item)
    - count_of(@taken, item)
}

pub spec fn Supply.is_used_up(self, item: K) -> Bool { @is_settled(item) and @spare(item) == 0 }

pub spec fn Supply.has_bought_nothing(self) -> Bool {
  every key: K { count_of(@bought, key) == 0 }
}

// How many of these packs don't have to stay sealed, if nothing is bought.
pub spec fn Supply.unkept(self, pack: K) -> Int {
  if @purpose.assembles(pack) { return 0 }
  leaving = if @purpose is :hand_over { count_in(@leaving, pack) } else { 0 }
  max(0, count_of(@stock.totals, pack) - leaving - count_of(@kept, pack))
}

// The list, and then this kind of pack if any are counted.
spec fn with_batch<K: Key + Copy + Owned>(
  batches: [Batch<K>],
  pack: K,
  counts: Counts<K>,
) -> [Batch<K>] {
  if counts.get(pack) is some(count) { batches + [Batch { pack, count }] } else { batches }
}

// What `add_to_limits` works out for one kind.
spec fn Supply.has_right_counts(self, pack: K) -> Bool {
  if @counted.has(pack) and @stock.totals.has(pack) {
    @is_settled(pack)
      and count_in(@leaving, pack)
        == count_of(@taken, pack) + held(@stock.catalog.packs, @limits.leaving, pack)
      and count_in(@openings, pack) >= min(@spare(pack), @unkept(pack))
      and (count_of(@bought, pack) > 0 or count_in(@openings, pack) <= @unkept(pack))
  } else {
    count_in(@leaving, pack) == 0 and count_in(@openings, pack) == 0
  }
}

// A pack that's counted later changes nothing for an item that was settled.
spec fn Supply.has_only_counted_more(self, before: Supply<K>) -> Bool {
  identical(@taken, before.taken)
    and (@has_bought_nothing() or not before.has_bought_nothing())
    and every key: K {
      if before.is_settled(key) { @is_settled(key) and @spare(key) == before.spare(key) }
    }
}

// No more of an item can come out than the bag has inside packs.
proof fn Supply.only_frees_what_is_inside(self, item: K) {
  spec packs = @stock.catalog.packs

  claim 0
    <= released(packs, @openings, item)
    <= count_of(@stock.totals, item) - count_of(@stock.loose, item)

  prove held(packs, @limits.openable, item) >= 0
  prove every pack: K { count_in(@openings, pack) <= count_of(@stock.totals, pack) } by {
    totals_cover(@stock, @taken, @openings, pack)
  }

  released_is_directly_inside(packs, @openings, item)
  held_is_directly_inside(packs, @stock.totals, item)
  more_packs_hold_more(
    packs,
    pack => count_in(@openings, pack),
    pack => count_of(@stock.totals, pack),
    item,
  )
}

pub proof fn Supply.leaving_is_total(self, pack: K) {
  require @counted.has(pack) or not @stock.totals.has(pack)
  decreases @stock.catalog.depth(pack)
  claim count_in(@leaving, pack) == @stock.catalog.total_in(@taken, pack)

  catalog = @stock.catalog
  if @stock.totals.has(pack) {
    prove every outer: K {
      if quantity(catalog.packs, outer, pack) > 0 {
        count_in(@leaving, outer) == catalog.total_in(@taken, outer)
      }
    } by {
      @leaving_is_total(outer)
    }

    catalog.total_in_adds_up(@taken, pack)
    released_is_directly_inside(catalog.packs, @leaving, pack)
    more_packs_hold_more(
      catalog.packs,
      key => count_in(@leaving, key),
      key => catalog.total_in(@taken, key),
      pack,
    )
    more_packs_hold_more(
      catalog.packs,
      key => catalog.total_in(@taken, key),
      key => count_in(@leaving, key),
      pack,
    )
  } else {
    totals_cover(@stock, @taken, @openings, pack)
  }
}

// There's a way to withdraw all that's been taken.
pub proof fn Supply.can_be_withdrawn(self) {
  require @has_bought_nothing()
  claim meets(@stock, @kept, @taken, @openings, @purpose)

  prove every pack: K {
    if count_in(@openings, pack) != 0 {
      count_in(@openings, pack) > 0
        and count_in(@leaving, pack) == @stock.catalog.total_in(@taken, pack)
    }
  } by {
    @leaving_is_total(pack)
  }
}
