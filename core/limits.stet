// How many packs of each kind a request may open, given those that are kept sealed.
//
// `Limits.count` has the rule, for one kind at a time. A withdrawal knows its whole request at the
// start, so `most_openable` counts every kind at once. A fill only learns what it takes as it goes
// inward, so supply.stet counts each kind when it's first needed.

part proofs/limits

import ./counts { Counts, count_of, held, held_is_directly_inside, more_packs_hold_more, quantity }
import ./openings {
  Batch, Purpose, can_follow, count_in, counts_are_not_negative, frees_enough, keeps_sealed,
  loose_after, released, released_is_directly_inside, totals_cover,
}
import ./stock { Stock }

pub data Limits<K: Key + Copy + Owned> {
  // How many of each kind would be opened, if every one were that could be.
  openable: Counts<K> = Map(),
  // How many of each kind the request takes, by themselves or inside others.
  leaving: Counts<K> = Map(),
}

// How many of an item would come out of the openable packs.
pub fn Limits.freed(self, stock: Stock<K>, item: K) -> Int {
  stock.catalog.held_in(@openable, item)
}

// Counts a kind of pack, once those around it have been. Any that are `bought` for an assembly
// count toward the number to keep sealed.
pub fn Limits.count(
  edit self,
  stock: Stock<K>,
  kept: Counts<K>,
  wanted: Counts<K>,
  purpose: Purpose<K>,
  pack: K,
  bought: Int = 0,
) {
  total = stock.totals.get(pack) else return
  reachable = count_of(stock.loose, pack) + @freed(stock, pack)
  taken = min(reachable, count_of(wanted, pack))
  leaving = taken + stock.catalog.held_in(@leaving, pack)
  to_keep = max(0, count_of(kept, pack) - bought)
  openable = min(reachable - taken, most_unkept(purpose, pack, total, leaving, to_keep))

  if openable > 0 { @openable[pack] = openable }
  if leaving > 0 { @leaving[pack] = leaving }
}

// How many of each of these packs a withdrawal may open.
pub fn most_openable<K: Key + Copy + Owned>(
  stock: Stock<K>,
  kept: Counts<K>,
  wanted: Counts<K>,
  purpose: Purpose<K>,
  packs: [K],
) -> Counts<K> {
  spec contents = stock.catalog.packs

  proved require stock.catalog.is_innermost_first(packs) and has_all_holders(stock, packs)
  proved require every pack in packs { stock.totals.has(pack) }
  claim every pack, _ in result { packs.has(pack) }

  // Of the ways to meet the request, these limits allow just those that keep enough sealed.
  claim every way: List<Batch<K>> {
    if can_follow(stock, way) and frees_enough(stock, wanted, way) {
      if keeps_sealed(stock, kept, wanted, way, purpose) {
        every pack in packs { count_in(way, pack) <= count_of(result, pack) }
      } else {
        not stays_within(way, result)
      }
    }
  }

  var limits = Limits<K> {}
  for at, pack in reverse packs {
    invariant are_limits(stock, kept, wanted, purpose, packs[at..], limits.openable, limits.leaving)

    prove not packs[at + 1..].has(pack)
    prove every outer in packs[at..] { quantity(contents, pack, outer) == 0 }
    prove every key: K {
      packs[at..].has(key) == (key == pack or packs[at + 1..].has(key))
    }

    limits.count(stock, kept, wanted, purpose, pack)
  }

  Limits { openable, leaving } = take limits
  prove every way: List<Batch<K>> {
    every pack in packs {
      if can_follow(stock, way)
          and frees_enough(stock, wanted, way)
          and (stays_within(way, openable) or keeps_sealed(stock, kept, wanted, way, purpose)) {
        count_of(leaving, pack) == stock.catalog.total_in(wanted, pack)
          and count_in(way, pack) <= count_of(openable, pack)
      }
    }
  } by {
    limits_fit(stock, kept, wanted, purpose, packs, openable, leaving, way, pack)
  }

  openable
}

// How many packs of a kind don't have to stay sealed. Those that a request takes only count as kept
// if they stay in the bag.
fn most_unkept<K: Key + Owned>(
  purpose: Purpose<K>,
  pack: K,
  total: Int,
  leaving: Int,
  kept: Int,
) -> Int {
  match purpose {
    :hand_over => max(0, total - leaving - kept)
    :assemble(kind) => if pack == kind { 0 } else { max(0, total - kept) }
  }
}

// Whether the list has every pack in the bag that contains one of its own.
pub spec fn has_all_holders<K: Key + Copy + Owned>(stock: Stock<K>, packs: [K]) -> Bool {
  every inner in packs {
    every outer, _ in stock.totals {
      quantity(stock.catalog.packs, outer, inner) == 0 or packs.has(outer)
    }
  }
}

pub spec fn stays_within<K: Key + Owned>(openings: [Batch<K>], limits: Counts<K>) -> Bool {
  every pack: K { count_in(openings, pack) <= count_of(limits, pack) }
}
