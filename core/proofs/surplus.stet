// Why one pass from the end leaves nothing to spare.

part of surplus

// This kind is needed for an item, and the rest of the pass won't leave any more of that loose:
// it's needed itself, or isn't among the earlier openings.
spec fn Surplus.stays_needed_for(
  self,
  needed: Set<K>,
  earlier: [Batch<K>],
  pack: K,
  item: K,
) -> Bool {
  @loose_at_end(item) < quantity(@stock.catalog.packs, pack, item)
    and (needed.has(item) or count_in(earlier, item) == 0)
}

spec fn Surplus.loose_at_end(self, item: K) -> Int {
  count_of(@stock.loose, item)
    + count_of(@came_out, item)
    - count_of(@opened, item)
    - count_of(@wanted, item)
}

// Once a draft has opened a kind, it has enough of it loose from then on.
proof fn opened_has_enough<K: Key + Copy + Owned>(
  stock: Stock<K>,
  wanted: Counts<K>,
  draft: [Batch<K>],
  at: Int,
  item: K,
) {
  require can_follow(stock, draft) and sets_aside(stock, wanted, draft) and 0 <= at <= draft.size
  decreases at
  claim count_in(draft[..at], item) == 0
    or loose_after(stock, draft[..at], item) >= count_of(wanted, item)

  if at > 0 {
    opened_has_enough(stock, wanted, draft, at - 1, item)
    prove draft[..at] == draft[..at - 1] + [draft[at - 1]]
    prove draft[at - 1].count * quantity(stock.catalog.packs, draft[at - 1].pack, item) >= 0
  }
}

// What comes out of a batch adds to what was loose before it, apart from any that's opened later.
proof fn later_ones_add<K: Key + Copy + Owned>(
  stock: Stock<K>,
  openings: [Batch<K>],
  at: Int,
  item: K,
) {
  spec packs = stock.catalog.packs

  require 0 <= at < openings.size and openings[at].count > 0
  require every batch in openings { batch.count >= 0 }

  claim loose_after(stock, openings, item) + count_in(openings[at..], item)
    >= loose_after(stock, openings[..at], item) + quantity(packs, openings[at].pack, item)

  prove every batch in openings[at + 1..] { batch.count * quantity(packs, batch.pack, item) >= 0 }
  prove released(packs, openings[at + 1..], item) >= 0
  prove openings[at].count * quantity(packs, openings[at].pack, item)
    >= quantity(packs, openings[at].pack, item)
  prove released(packs, openings[at..], item) >= quantity(packs, openings[at].pack, item)
}
