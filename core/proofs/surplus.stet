// Why one pass from the end leaves nothing to spare.

part of surplus

// This kind is needed for an item, and the rest of the pass won't leave any more of that loose:
// it's needed itself, or isn't among the earlier openings.
spec fn Surplus.stays_needed_for(
  self,
  needed: Set<K>,
  earlier: [Batch<K>],
  pack: K,
  item: K,
) -> Bool {
  @loose_at_end(item) < quantity(@stock.catalog.packs, pack, item)
    and (needed.has(item) or count_in(earlier, item) == 0)
}

spec fn Surplus.stay_needed(self, needed: Set<K>, earlier: [Batch<K>]) -> Bool {
  opaque

  every pack in needed {
    any item: K { @stays_needed_for(needed, earlier, pack, item) }
  }
}

spec fn Surplus.loose_at_end(self, item: K) -> Int {
  count_of(@stock.loose, item)
    + count_of(@came_out, item)
    - count_of(@opened, item)
    - count_of(@wanted, item)
}

proof fn one_batch_shrinks<K: Key + Copy + Owned>(
  packs: Packs<K>,
  before: [Batch<K>],
  now: [Batch<K>],
  at: Int,
  spared: Int,
) {
  require 0 <= at < before.size and 0 < spared <= before[at].count
  require every batch in before { batch.count >= 0 }
  require now
    == before.with_item_at(at, Batch { pack: before[at].pack, count: before[at].count - spared })
  claim every key: K {
    0
      <= count_in(now, key)
      == count_in(before, key) - if key == before[at].pack { spared } else { 0 }
  }

  claim every item: K {
    0
      <= released(packs, now, item)
      == released(packs, before, item) - spared * quantity(packs, before[at].pack, item)
  } by {
    prove every batch in now { batch.count * quantity(packs, batch.pack, item) >= 0 }
  }
}

proof fn needed_after_skip<K: Key + Copy + Owned>(
  surplus: Surplus<K>,
  needed: Set<K>,
  draft: [Batch<K>],
  at: Int,
) {
  require 0 <= at < draft.size and needed.has(draft[at].pack)
  require surplus.stay_needed(needed, draft[..at + 1])
  claim surplus.stay_needed(needed, draft[..at])
}

// The kinds that were needed still are, and so is this batch's if any of it remains.
proof fn needed_after_sparing<K: Key + Copy + Owned>(
  before: Surplus<K>,
  now: Surplus<K>,
  was_needed: Set<K>,
  needed: Set<K>,
  draft: [Batch<K>],
  openings: [Batch<K>],
  at: Int,
) {
  spec packs = now.stock.catalog.packs

  require 0 <= at < draft.size and openings.size == draft.size and openings[..at] == draft[..at]
  require can_follow(now.stock, draft) and sets_aside(now.stock, now.wanted, draft)
  require identical(before.stock, now.stock) and now.is_after(openings)
  require openings[at].pack == draft[at].pack and every batch in openings { batch.count >= 0 }
  require before.stay_needed(was_needed, draft[..at + 1]) and not was_needed.has(draft[at].pack)
  require every key: K {
    was_needed.has(key) or count_in(openings[at + 1..], key) == 0
  }

  require every key: K {
    needed.has(key) == (was_needed.has(key) or (key == draft[at].pack and openings[at].count > 0))
  }

  require every item: K {
    item == draft[at].pack or now.loose_at_end(item) <= before.loose_at_end(item)
  }

  require openings[at].count == 0 or any item: K {
    now.loose_at_end(item) < quantity(packs, draft[at].pack, item)
  }

  claim now.stay_needed(needed, draft[..at])
  claim every key: K { needed.has(key) or count_in(openings[at..], key) == 0 }

  pack = draft[at].pack
  prove every batch in draft { batch.count > 0 }
  prove every key: K {
    count_in(draft[..at], key) >= 0
      and count_in(draft[..at + 1], key)
        == count_in(draft[..at], key) + if key == pack { draft[at].count } else { 0 }
  }

  prove every key: K { needed.has(key) or count_in(openings[at..], key) == 0 }
  prove every key: K {
    every item: K {
      if before.stays_needed_for(was_needed, draft[..at + 1], key, item) {
        now.stays_needed_for(needed, draft[..at], key, item)
      }
    }
  }

  prove every item: K {
    if openings[at].count > 0 and now.loose_at_end(item) < quantity(packs, pack, item) {
      now.stays_needed_for(needed, draft[..at], pack, item)
    }
  } by {
    opened_has_enough(now.stock, now.wanted, draft, at, item)
    later_ones_add(now.stock, openings, at, item)
  }

  prove openings[at].count == 0
    or any item: K { now.stays_needed_for(needed, draft[..at], pack, item) }
}

proof fn needed_at_last<K: Key + Copy + Owned>(
  surplus: Surplus<K>,
  needed: Set<K>,
  earlier: [Batch<K>],
  openings: [Batch<K>],
) {
  require surplus.is_after(openings) and surplus.stay_needed(needed, earlier)
  require every key: K { needed.has(key) or count_in(openings, key) == 0 }
  claim needs_every_kind(surplus.stock, surplus.wanted, openings)

  prove every pack: K {
    every item: K {
      if surplus.stays_needed_for(needed, earlier, pack, item) {
        is_needed_for(surplus.stock, surplus.wanted, openings, pack, item)
      }
    }
  }
}

// Once a draft has opened a kind, it has enough of it loose from then on.
proof fn opened_has_enough<K: Key + Copy + Owned>(
  stock: Stock<K>,
  wanted: Counts<K>,
  draft: [Batch<K>],
  at: Int,
  item: K,
) {
  require can_follow(stock, draft) and sets_aside(stock, wanted, draft) and 0 <= at <= draft.size
  decreases at
  claim count_in(draft[..at], item) == 0
    or loose_after(stock, draft[..at], item) >= count_of(wanted, item)

  if at > 0 { opened_has_enough(stock, wanted, draft, at - 1, item) }
}

// What comes out of a batch adds to what was loose before it, apart from any that's opened later.
proof fn later_ones_add<K: Key + Copy + Owned>(
  stock: Stock<K>,
  openings: [Batch<K>],
  at: Int,
  item: K,
) {
  spec packs = stock.catalog.packs

  require 0 <= at < openings.size and openings[at].count > 0
  require every batch in openings { batch.count >= 0 }

  claim loose_after(stock, openings, item) + count_in(openings[at..], item)
    >= loose_after(stock, openings[..at], item) + quantity(packs, openings[at].pack, item)

  prove released(packs, openings[at + 1..], item) >= 0
}
