// How many packs of each kind a withdrawal may open, given those that are kept sealed.

part proofs/limits

import ./counts {
  Counts, adjust, count_of, held, held_is_directly_inside, more_packs_hold_more, quantity,
}
import ./openings {
  Batch, Purpose, can_follow, count_in, counts_are_not_negative, frees_enough, keeps_sealed,
  loose_after, released, released_is_directly_inside, totals_cover,
}
import ./stock { Stock }

// How many of each of these packs would be opened if every one were that could be. Those that are
// wanted, by themselves or inside others, aren't opened.
pub fn most_openable<K: Key + Copy + Owned>(
  stock: Stock<K>,
  kept: Counts<K>,
  wanted: Counts<K>,
  purpose: Purpose<K>,
  packs: [K],
) -> Counts<K> {
  spec contents = stock.catalog.packs

  proved require stock.catalog.is_innermost_first(packs) and has_all_holders(stock, packs)
  claim every pack, _ in result { packs.has(pack) }

  // Of the ways to meet the request, these limits allow just those that keep enough sealed.
  claim every way: List<Batch<K>> {
    if can_follow(stock, way) and frees_enough(stock, wanted, way) {
      if keeps_sealed(stock, kept, wanted, way, purpose) {
        every pack in packs { count_in(way, pack) <= count_of(result, pack) }
      } else {
        not stays_within(way, result)
      }
    }
  }

  var openable = Counts<K>(), leaving = Counts<K>()
  for at, pack in reverse packs {
    invariant are_limits(stock, kept, wanted, purpose, packs[at..], openable, leaving)

    prove not packs[at + 1..].has(pack)
    prove every outer in packs[at..] { quantity(contents, pack, outer) == 0 }
    prove every key: K {
      packs[at..].has(key) == (key == pack or packs[at + 1..].has(key))
    }

    reachable = count_of(stock.loose, pack) + stock.catalog.held_in(openable, pack)
    handed_over = min(reachable, count_of(wanted, pack))
    gone = handed_over + stock.catalog.held_in(leaving, pack)
    unkept = most_unkept(purpose, pack, count_of(stock.totals, pack), gone, count_of(kept, pack))
    count = min(reachable - handed_over, unkept)

    adjust(edit openable, pack, count)
    adjust(edit leaving, pack, gone)
  }

  prove every way: List<Batch<K>> {
    every pack in packs {
      if can_follow(stock, way)
          and frees_enough(stock, wanted, way)
          and (stays_within(way, openable) or keeps_sealed(stock, kept, wanted, way, purpose)) {
        count_of(leaving, pack) == stock.catalog.total_in(wanted, pack)
          and count_in(way, pack) <= count_of(openable, pack)
      }
    }
  } by {
    limits_fit(stock, kept, wanted, purpose, packs, openable, leaving, way, pack)
  }

  openable
}

// How many packs of a kind don't have to stay sealed, if a request takes `taken` of their `total`.
// Those that it takes only count as kept if they stay in the bag.
pub fn most_unkept<K: Key + Owned>(
  purpose: Purpose<K>,
  pack: K,
  total: Int,
  taken: Int,
  kept: Int,
) -> Int {
  match purpose {
    :hand_over => max(0, total - taken - kept)
    :assemble(kind) => if pack == kind { 0 } else { max(0, total - kept) }
  }
}

// Whether the list has every pack in the bag that contains one of its own.
pub spec fn has_all_holders<K: Key + Copy + Owned>(stock: Stock<K>, packs: [K]) -> Bool {
  every inner in packs {
    every outer, _ in stock.totals {
      quantity(stock.catalog.packs, outer, inner) == 0 or packs.has(outer)
    }
  }
}

pub spec fn stays_within<K: Key + Owned>(openings: [Batch<K>], limits: Counts<K>) -> Bool {
  every pack: K { count_in(openings, pack) <= count_of(limits, pack) }
}
