// The rules that a fill or an assembly has to keep. They're written from NOTES.md and README.md's
// "What gets made", in terms of someone who opens and repacks by hand, and call nothing that makes
// a plan.

part proofs/repacks

import ./catalog { Catalog }
import ./counts { Counts, Packs, count_of, more_packs_hold_more, quantity }
import ./openings {
  Batch, Purpose, can_follow, count_in, departing, loose_after, has_no_more_of_any, released,
  released_is_directly_inside,
}
import ./stock { Stock }

// How many of an item are loose once some packs have been opened and others made.
pub spec fn loose_at_end<K: Key + Copy + Owned>(
  stock: Stock<K>,
  openings: [Batch<K>],
  repacks: [Batch<K>],
  item: K,
) -> Int {
  loose_after(stock, openings, item)
    + count_in(repacks, item)
    - released(stock.catalog.packs, repacks, item)
}

// Whether opening and making these packs is an allowed way to get all that's wanted loose. Only the
// numbers matter, so this covers doing them in any order, and even remaking what was opened.
pub spec fn is_allowed_way<K: Key + Copy + Owned>(
  stock: Stock<K>,
  kept: Counts<K>,
  repackable: Set<K>,
  wanted: Counts<K>,
  purpose: Purpose<K>,
  openings: [Batch<K>],
  repacks: [Batch<K>],
) -> Bool {
  opaque

  every key: K {
    (opened, made) = (count_in(openings, key), count_in(repacks, key))
    staying = count_of(stock.totals, key) - opened + made - departing(stock, wanted, purpose, key)
    loose_at_end(stock, openings, repacks, key) >= count_of(wanted, key)
      and (made == 0 or (made > 0 and can_be_made(stock, repackable, key)))
      and (opened == 0
        or (opened > 0 and staying >= count_of(kept, key) and not purpose.assembles(key)))
  }
}

pub spec fn can_be_made<K: Key + Copy + Owned>(
  stock: Stock<K>,
  repackable: Set<K>,
  key: K,
) -> Bool {
  stock.catalog.packs.has(key) and repackable.has(key)
}

// Every allowed way makes at least as many of each kind, over and above any that it opens.
pub spec fn makes_fewest<K: Key + Copy + Owned>(
  stock: Stock<K>,
  kept: Counts<K>,
  repackable: Set<K>,
  wanted: Counts<K>,
  purpose: Purpose<K>,
  repacks: [Batch<K>],
) -> Bool {
  opaque

  every opened: List<Batch<K>> {
    every made: List<Batch<K>> {
      if is_allowed_way(stock, kept, repackable, wanted, purpose, opened, made) {
        makes_no_more(repacks, opened, made)
      }
    }
  }
}

pub spec fn makes_no_more<K: Key + Owned>(
  repacks: [Batch<K>],
  opened: [Batch<K>],
  made: [Batch<K>],
) -> Bool {
  every pack: K {
    count_in(repacks, pack) <= count_in(made, pack)
      and (count_in(repacks, pack) == 0
        or count_in(repacks, pack) <= count_in(made, pack) - count_in(opened, pack))
  }
}

// Of the allowed ways that open and make no more of any kind, none opens fewer of one.
pub spec fn opens_none_to_spare<K: Key + Copy + Owned>(
  stock: Stock<K>,
  kept: Counts<K>,
  repackable: Set<K>,
  wanted: Counts<K>,
  purpose: Purpose<K>,
  openings: [Batch<K>],
  repacks: [Batch<K>],
) -> Bool {
  opaque

  every opened: List<Batch<K>> {
    every made: List<Batch<K>> {
      if is_allowed_way(stock, kept, repackable, wanted, purpose, opened, made)
          and can_follow(stock, opened)
          and has_no_more_of_any(opened, openings)
          and has_no_more_of_any(made, repacks) {
        has_no_more_of_any(openings, opened)
      }
    }
  }
}

// Whether every allowed way, if there is one, needs more of some item than an Int holds.
pub spec fn is_out_of_reach<K: Key + Copy + Owned>(
  stock: Stock<K>,
  kept: Counts<K>,
  repackable: Set<K>,
  wanted: Counts<K>,
  purpose: Purpose<K>,
) -> Bool {
  opaque

  every opened: List<Batch<K>> {
    every made: List<Batch<K>> {
      not is_allowed_way(stock, kept, repackable, wanted, purpose, opened, made) or any item: K {
        needed_for(stock.catalog.packs, wanted, made, item) > Int.max_value()
      }
    }
  }
}

// How many of an item are wanted, or go into these packs.
pub spec fn needed_for<K: Key + Owned>(
  packs: Packs<K>,
  wanted: Counts<K>,
  repacks: [Batch<K>],
  item: K,
) -> Int {
  count_of(wanted, item) + released(packs, repacks, item)
}

// What's taken from stock is all that's needed and isn't made.
pub spec fn is_taken<K: Key + Owned>(
  packs: Packs<K>,
  wanted: Counts<K>,
  repacks: [Batch<K>],
  taken: Counts<K>,
) -> Bool {
  every item: K {
    count_of(taken, item) == needed_for(packs, wanted, repacks, item) - count_in(repacks, item)
  }
}

// Each kind of pack is listed once, in the default order.
pub spec fn is_in_default_order<K: Key + Copy + Owned>(
  catalog: Catalog<K>,
  repacks: [Batch<K>],
) -> Bool {
  every j in 0..repacks.size {
    catalog.packs.has(repacks[j].pack) and repacks[j].count > 0 and every i in 0..j {
      repacks[i].pack != repacks[j].pack
        and catalog.rank(repacks[i].pack) <= catalog.rank(repacks[j].pack)
    }
  }
}

// Whether an item comes before the pack that's being assembled, if any, in the default order.
pub spec fn is_inner<K: Key + Copy + Owned>(
  catalog: Catalog<K>,
  purpose: Purpose<K>,
  item: K,
) -> Bool {
  if purpose is :assemble(pack) { catalog.rank(item) < catalog.rank(pack) } else { true }
}

// After the openings, no batch that's made uses more of anything than is loose at its turn.
pub spec fn can_repack<K: Key + Copy + Owned>(
  stock: Stock<K>,
  openings: [Batch<K>],
  repacks: [Batch<K>],
) -> Bool {
  every done in 0..=repacks.size {
    every item: K { loose_at_end(stock, openings, repacks[..done], item) >= 0 }
  }
}
