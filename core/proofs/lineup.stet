// Why every opening gets listed.

part of lineup

spec fn count_unlisted<K: Key>(unlisted: Map<K, List<Placed>>, pack: K) -> Int {
  claim result >= 0

  batches = unlisted.get(pack) else return 0
  batches.sum(batch => batch.count)
}

// The list so far can be followed, and the loose counts are those after it.
spec fn Lineup.is_sound(self) -> Bool {
  can_follow(@stock, @listed) and every pack, _ in @unlisted {
    @stock.catalog.packs.has(pack) and @loose_now(pack) == loose_after(@stock, @listed, pack)
  }
}

spec fn Lineup.loose_now(self, pack: K) -> Int {
  count_of(@stock.loose, pack) + (@changes.get(pack) else 0)
}

spec fn Lineup.has_turn(self, pack: K) -> Bool {
  any turn in @ready.items() { turn.pack == pack }
}

// This kind has a turn coming, unless it has no use for one.
spec fn Lineup.is_offered(self, pack: K) -> Bool {
  count_unlisted(@unlisted, pack) == 0 or @loose_now(pack) == 0 or @has_turn(pack)
}

// How many of a kind are listed, or have yet to be.
spec fn Lineup.total(self, pack: K) -> Int {
  count_in(@listed, pack) + count_unlisted(@unlisted, pack)
}

// Once all the packs around a kind are listed, enough of it is loose for all of its own batches.
proof fn none_is_left<K: Key + Copy + Owned>(
  stock: Stock<K>,
  batches: [Batch<K>],
  listed: [Batch<K>],
  item: K,
) {
  require every key: K { loose_after(stock, batches, key) >= 0 }
  require has_no_more_of_any(listed, batches)
  require every key: K {
    count_in(listed, key) == count_in(batches, key) or loose_after(stock, listed, key) == 0
  }

  decreases stock.catalog.depth(item)
  claim count_in(listed, item) == count_in(batches, item)
  claim released(stock.catalog.packs, listed, item) == released(stock.catalog.packs, batches, item)

  packs = stock.catalog.packs
  prove every pack: K {
    if quantity(packs, pack, item) > 0 { count_in(listed, pack) == count_in(batches, pack) }
  } by {
    none_is_left(stock, batches, listed, pack)
  }

  released_is_directly_inside(packs, listed, item)
  released_is_directly_inside(packs, batches, item)
  more_packs_hold_more(packs, pack => count_in(listed, pack), pack => count_in(batches, pack), item)
  more_packs_hold_more(packs, pack => count_in(batches, pack), pack => count_in(listed, pack), item)
}
