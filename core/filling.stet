// Works out which packs to make for a request.
//
// It goes through what's needed from the outermost packs inward. Each kind is taken from stock as
// far as it can be, and the rest are made, which adds their contents to what's needed. One
// withdrawal of all that's taken then gives the openings.

part proofs/filling

import ./catalog { Catalog }
import ./counts { Counts, adjust, count_of, more_packs_hold_more, quantity, to_map }
import ./openings {
  Batch, Purpose, are_leftovers, count_in, counts_are_not_negative, frees_enough, has_none_to_spare,
  loose_after, meets, has_no_more_of_any, opens_only_for_needs, released,
  released_is_directly_inside,
}
import ./pile { Pile }
import ./planner { Plan }
import ./policy { Policy }
import ./problem { Problem }
import ./repacks {
  can_be_made, is_allowed_way, is_in_default_order, is_inner, is_out_of_reach, is_taken,
  makes_fewest, makes_no_more, more_use_more, needed_for, opens_none_to_spare, totals_add_up,
}
import ./stock { Stock }
import ./supply { Supply }

// Where the items for a request come from.
pub data Sources<K: Key + Owned> { taken: Counts<K>, repacks: List<Batch<K>> }

// Also returns what the plan takes from stock.
pub fn plan<K: Key + Copy + Owned>(
  stock: Stock<K>,
  policy: Policy<K>,
  wanted: Counts<K>,
  purpose: Purpose<K>,
) -> (Plan<K>, Counts<K>) fails Problem<K> {
  spec kept = policy.kept
  spec repackable = policy.repackable

  proved require every item, _ in wanted { is_inner(stock.catalog, purpose, item) }
  claim fails == (sources(stock, policy, wanted, purpose) fails)
  claim if fails { is_out_of_reach(stock, kept, repackable, wanted, purpose) }
  claim if fails :short(missing) {
    every item, _ in missing { not can_be_made(stock, repackable, item) }
  }

  // The openings and leftovers are those of a withdrawal of what's taken.
  claim if succeeds {
    (Plan { openings, leftovers, repacks }, taken) = result
    is_taken(stock.catalog.packs, wanted, repacks, taken)
      and meets(stock, kept, taken, openings, purpose)
      and are_leftovers(stock, taken, openings, leftovers)
      and opens_only_for_needs(stock, taken, openings)
  }

  claim if succeeds {
    Plan { openings, repacks, .. } = result.0
    is_allowed_way(stock, kept, repackable, wanted, purpose, openings, repacks)
      and is_in_default_order(stock.catalog, repacks)
      and makes_fewest(stock, kept, repackable, wanted, purpose, repacks)
      and opens_none_to_spare(stock, kept, repackable, wanted, purpose, openings, repacks)
  }

  claim if succeeds {
    every batch in result.0.repacks { is_inner(stock.catalog, purpose, batch.pack) }
  }

  Sources { taken, repacks } = sources(stock, policy, wanted, purpose)
  withdrawal = planner.plan(stock, policy, taken, purpose)
  proof plan_is_allowed(
    stock, kept, repackable, wanted, purpose, taken, withdrawal.openings, repacks,
  )
  proof none_could_stay_sealed(
    stock, kept, repackable, wanted, purpose, taken, withdrawal.openings, repacks,
  )
  (Plan { ..withdrawal, repacks }, taken)
}

pub fn sources<K: Key + Copy + Owned>(
  stock: Stock<K>,
  policy: Policy<K>,
  wanted: Counts<K>,
  purpose: Purpose<K>,
) -> Sources<K> fails Problem<K> {
  spec packs = stock.catalog.packs
  spec kept = policy.kept
  spec repackable = policy.repackable

  proved require every item, _ in wanted { is_inner(stock.catalog, purpose, item) }
  claim if fails { is_out_of_reach(stock, kept, repackable, wanted, purpose) }
  claim if fails :short(missing) {
    every item, _ in missing { not can_be_made(stock, repackable, item) }
  }

  claim if succeeds {
    is_taken(packs, wanted, result.repacks, result.taken)
      and any way: List<Batch<K>> { meets(stock, kept, result.taken, way, purpose) }
  }

  claim if succeeds {
    is_in_default_order(stock.catalog, result.repacks)
      and makes_fewest(stock, kept, repackable, wanted, purpose, result.repacks)
      and every batch in result.repacks {
        repackable.has(batch.pack) and is_inner(stock.catalog, purpose, batch.pack)
      }
  }

  catalog = stock.catalog
  var supply = Supply.new(stock, policy.kept, purpose), needed = Pile<K>.new()
  var repacks = List<Batch<K>>(), missing = Counts<K>()
  spec var level = Int.max_value()
  catalog.pile_up(edit needed, wanted, 1)
  while needed.take_outermost() is some((item, count)) {
    invariant identical(supply.stock, stock)
      and identical(supply.kept, kept)
      and identical(supply.purpose, purpose)
    invariant needed.is_ranked_by(catalog)
      and is_last_resort(supply, repackable, wanted, repacks, missing)
    invariant supply.has_bought_nothing() or not missing.is_empty()
    invariant every key: K {
      count_of(supply.taken, key)
          + count_in(repacks, key)
          + count_of(missing, key)
          + count_of(needed.counts, key)
        == needed_for(packs, wanted, repacks, key)
    }

    invariant has_come_down_to(supply, repacks, level) and is_outermost_first(catalog, repacks)
    invariant every key, _ in needed.counts {
      catalog.rank(key) <= level
        and is_inner(catalog, purpose, key)
        and not supply.taken.has(key)
        and count_in(repacks, key) == 0
    }

    invariant every batch in repacks {
      repackable.has(batch.pack) and is_inner(catalog, purpose, batch.pack)
    }

    spec level = catalog.rank(item)
    prove has_come_down_to(supply, repacks, level)
    prove every key, _ in needed.counts { key != item and catalog.rank(key) <= level }
    spec was_taken = supply.taken
    lack = supply.draw(item, count)
    prove every key, _ in supply.taken { key == item or was_taken.has(key) }
    prove has_come_down_to(supply, repacks, level)
    prove is_last_resort(supply, repackable, wanted, repacks, missing)
    if lack == 0 { continue }
    if policy.repackable.has(item) and catalog.packs.get(item) is some(contents) {
      spec (before, pack) = (repacks, item)
      repacks.push(Batch { pack: item, count: lack })
      proof one_more_is_made(supply, before, repacks, pack, lack)
      proof no_way_does_better(supply, repackable, wanted, repacks, missing)
      prove every key: K {
        count_of(needed.counts, key) + lack * count_of(contents, key)
          <= needed_for(packs, wanted, repacks, key)
      }

      spec was_needed = needed.counts
      catalog.pile_up(edit needed, contents, lack)
      prove every key, _ in needed.counts { was_needed.has(key) or quantity(packs, pack, key) > 0 }
      prove every key, _ in needed.counts { catalog.rank(key) <= level }
    } else {
      adjust(edit missing, item, lack)
      supply.buy(item, lack)
    }
  }

  proof no_way_does_better(supply, repackable, wanted, repacks, missing)
  if not missing.is_empty() { fail :short(to_map(missing)) }
  proof supply.can_be_withdrawn()
  inner_first = repacks.reversed()
  prove every key: K {
    count_in(inner_first, key) == count_in(repacks, key)
      and released(packs, inner_first, key) == released(packs, repacks, key)
  }

  Sources { taken: supply.taken, repacks: inner_first }
}
