// The definitions that the claims in packbag.stet are written in. None of this runs.

part of packbag

spec fn has_same_basic_totals<K: Key + Copy + Owned>(before: Bag<K>, after: Bag<K>) -> Bool {
  every item: K {
    before.is_pack(item) or after.total(item) == before.total(item)
  }
}

// Each basic item's total has fallen by just how many were wanted, by themselves or inside packs.
spec fn has_only_handed_over<K: Key + Copy + Owned>(
  before: Bag<K>,
  after: Bag<K>,
  wanted: Counts<K>,
) -> Bool {
  every item: K {
    before.is_pack(item)
      or after.total(item) == before.total(item) - before.stock.catalog.total_in(wanted, item)
  }
}

// Whether this many loose packs were replaced by their contents.
spec fn has_opened<K: Key + Copy + Owned>(
  before: Bag<K>,
  after: Bag<K>,
  pack: K,
  count: Int,
) -> Bool {
  every item: K {
    after.loose(item) - before.loose(item)
      == if item == pack {
        -count
      } else {
        count * quantity(before.stock.catalog.packs, pack, item)
      }
  }
}

// Whether this many packs were made from loose contents, so that opening them would undo it.
spec fn has_made<K: Key + Copy + Owned>(
  before: Bag<K>,
  after: Bag<K>,
  pack: K,
  count: Int,
) -> Bool {
  has_opened(after, before, pack, count)
}

// It's an allowed way to get what's wanted loose. No other makes fewer of any kind, or leaves a
// pack sealed with nothing more opened or made in its place.
spec fn Bag.is_best_way(
  self,
  wanted: Counts<K>,
  purpose: Purpose<K>,
  openings: [Batch<K>],
  repacks: [Batch<K>],
) -> Bool {
  is_allowed_way(@stock, @policy.kept, @policy.repackable, wanted, purpose, openings, repacks)
    and makes_fewest(@stock, @policy.kept, @policy.repackable, wanted, purpose, repacks)
    and opens_none_to_spare(
      @stock, @policy.kept, @policy.repackable, wanted, purpose, openings, repacks,
    )
    and every pack: K {
      count_in(openings, pack) == 0 or count_in(repacks, pack) == 0
    }
}

spec fn Bag.can_follow_plan(self, plan: Plan<K>) -> Bool {
  can_follow(@stock, plan.openings)
    and is_in_default_order(@stock.catalog, plan.repacks)
    and can_repack(@stock, plan.openings, plan.repacks)
}

// The openings and leftovers keep a withdrawal's rules, for all that's needed and isn't made.
spec fn Bag.withdraws_the_rest(
  self,
  wanted: Counts<K>,
  purpose: Purpose<K>,
  plan: Plan<K>,
  repacks: [Batch<K>],
) -> Bool {
  any taken: Counts<K> {
    is_taken(@stock.catalog.packs, wanted, repacks, taken)
      and meets(@stock, @policy.kept, taken, plan.openings, purpose)
      and opens_only_for_needs(@stock, taken, plan.openings)
      and are_leftovers(@stock, taken, plan.openings, plan.leftovers)
  }
}

spec fn Bag.can_make_none_of(self, items: Map<K, Int>) -> Bool {
  every item, _ in items { not can_be_made(@stock, @policy.repackable, item) }
}
