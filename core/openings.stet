// A list of packs to open, and the rules that a plan's list has to keep. The rules are written from
// the spec, in terms of someone who follows the list by hand, and call nothing in the planner.

part proofs/openings

import ./counts {
  Counts, Packs, count_of, directly_inside, held_is_directly_inside, more_packs_hold_more,
  one_kind_differs, quantity,
}
import ./stock { Stock }

// Some packs of one kind.
pub data Batch<K: Owned> { pack: K, count: Int }

// What a request's items are for. They leave the bag, or else go into new packs of one kind.
pub type Purpose<K: Owned> = hand_over | assemble(K)

// Adds to a list of openings, as part of its last batch if that's of the same kind.
pub fn note<K: Key + Copy + Owned>(
  edit openings: List<Batch<K>>,
  pack: K,
  count: Int,
  stock: ProofOnly<Stock<K>>,
) {
  spec packs = stock.catalog.packs

  proved require can_follow(stock, openings)
  proved require packs.has(pack) and 0 < count <= loose_after(stock, openings, pack)
  claim can_follow(stock, openings)
  claim every wanted: Counts<K> {
    if sets_aside(stock, wanted, old openings)
        and count + count_of(wanted, pack) <= loose_after(stock, old openings, pack) {
      sets_aside(stock, wanted, openings)
    }
  }

  claim every key: K {
    count_in(openings, key) == count_in(old openings, key) + if key == pack { count } else { 0 }
  }

  claim every item: K {
    released(packs, openings, item)
      == released(packs, old openings, item) + count * quantity(packs, pack, item)
  }

  if edit openings.last() is some(last) and last.pack == pack {
    last.count += count
  } else {
    openings.push(Batch { pack, count })
  }

  spec at = openings.size - 1
  prove quantity(packs, pack, pack) == 0
  prove openings[..at] == (old openings)[..at] and openings[at].pack == pack
  prove loose_after(stock, openings[..at], pack) - openings[at].count
    == loose_after(stock, old openings, pack) - count
  prove openings[at].count > 0
  proof only_last_is_new(stock, Map(), old openings, openings)
  prove every wanted: Counts<K> {
    if sets_aside(stock, wanted, old openings)
        and count + count_of(wanted, pack) <= loose_after(stock, old openings, pack) {
      sets_aside(stock, wanted, openings)
    }
  } by {
    only_last_is_new(stock, wanted, old openings, openings)
  }
}

// How many packs of one kind these batches have.
pub spec fn count_in<K: Key + Owned>(batches: [Batch<K>], pack: K) -> Int {
  batches.sum(batch => if batch.pack == pack { batch.count } else { 0 })
}

// How many of an item come out of these packs.
pub spec fn released<K: Key + Owned>(packs: Packs<K>, openings: [Batch<K>], item: K) -> Int {
  openings.sum(batch => batch.count * quantity(packs, batch.pack, item))
}

// How many of an item are loose once these packs have been opened.
pub spec fn loose_after<K: Key + Copy + Owned>(
  stock: Stock<K>,
  openings: [Batch<K>],
  item: K,
) -> Int {
  count_of(stock.loose, item)
    + released(stock.catalog.packs, openings, item)
    - count_in(openings, item)
}

// Each batch is of packs that are loose when its turn comes.
pub spec fn can_follow<K: Key + Copy + Owned>(stock: Stock<K>, openings: [Batch<K>]) -> Bool {
  opaque

  every at, batch in openings {
    stock.catalog.packs.has(batch.pack)
      and 0 < batch.count <= loose_after(stock, openings[..at], batch.pack)
  }
}

// Afterward, all that's wanted is loose.
pub spec fn frees_enough<K: Key + Copy + Owned>(
  stock: Stock<K>,
  wanted: Counts<K>,
  openings: [Batch<K>],
) -> Bool {
  every item: K { loose_after(stock, openings, item) >= count_of(wanted, item) }
}

// How many of an item leave the bag, by themselves or inside packs.
pub spec fn departing<K: Key + Copy + Owned>(
  stock: Stock<K>,
  wanted: Counts<K>,
  purpose: Purpose<K>,
  item: K,
) -> Int {
  if purpose is :hand_over { stock.catalog.total_in(wanted, item) } else { 0 }
}

pub spec fn Purpose.assembles<K: Key + Owned>(self, pack: K) -> Bool {
  self is :assemble(kind) and kind == pack
}

// Each kind that's opened still has its number to keep sealed at the end, and isn't being
// assembled.
pub spec fn keeps_sealed<K: Key + Copy + Owned>(
  stock: Stock<K>,
  kept: Counts<K>,
  wanted: Counts<K>,
  openings: [Batch<K>],
  purpose: Purpose<K>,
) -> Bool {
  every pack: K {
    staying = count_of(stock.totals, pack) - departing(stock, wanted, purpose, pack)
    count_in(openings, pack) == 0
      or (staying - count_in(openings, pack) >= count_of(kept, pack)
        and not purpose.assembles(pack))
  }
}

// Whether these openings are one way to meet a request.
pub spec fn meets<K: Key + Copy + Owned>(
  stock: Stock<K>,
  kept: Counts<K>,
  wanted: Counts<K>,
  openings: [Batch<K>],
  purpose: Purpose<K>,
) -> Bool {
  can_follow(stock, openings)
    and frees_enough(stock, wanted, openings)
    and keeps_sealed(stock, kept, wanted, openings, purpose)
}

// Each pack has something inside it of which, when it's opened, fewer are loose than are wanted.
pub spec fn opens_only_for_needs<K: Key + Copy + Owned>(
  stock: Stock<K>,
  wanted: Counts<K>,
  openings: [Batch<K>],
) -> Bool {
  opaque

  every at, batch in openings {
    is_needed_after(stock, wanted, openings[..at], batch.pack, batch.count - 1)
  }
}

// Whether a pack is still needed after these openings, and then `more` of its own kind.
pub spec fn is_needed_after<K: Key + Copy + Owned>(
  stock: Stock<K>,
  wanted: Counts<K>,
  openings: [Batch<K>],
  pack: K,
  more: Int,
) -> Bool {
  any item: K {
    loose = loose_after(stock, openings, item) + more * quantity(stock.catalog.packs, pack, item)
    stock.catalog.has_inside(pack, item) and loose < count_of(wanted, item)
  }
}

// Of the ways to free the request that open no more of any kind, none opens fewer of one.
pub spec fn has_none_to_spare<K: Key + Copy + Owned>(
  stock: Stock<K>,
  wanted: Counts<K>,
  openings: [Batch<K>],
) -> Bool {
  opaque

  every way: List<Batch<K>> {
    if can_follow(stock, way)
        and frees_enough(stock, wanted, way)
        and has_no_more_of_any(way, openings) {
      has_no_more_of_any(openings, way)
    }
  }
}

// Whether the first list has no more of any kind than the other. They may be to open or to make.
pub spec fn has_no_more_of_any<K: Key + Owned>(batches: [Batch<K>], other: [Batch<K>]) -> Bool {
  every pack: K { count_in(batches, pack) <= count_in(other, pack) }
}

// Each kind that's opened has something directly inside it that one pack fewer would leave short.
pub spec fn needs_every_kind<K: Key + Copy + Owned>(
  stock: Stock<K>,
  wanted: Counts<K>,
  openings: [Batch<K>],
) -> Bool {
  every pack: K {
    count_in(openings, pack) == 0
      or any item: K { is_needed_for(stock, wanted, openings, pack, item) }
  }
}

pub spec fn is_needed_for<K: Key + Copy + Owned>(
  stock: Stock<K>,
  wanted: Counts<K>,
  openings: [Batch<K>],
  pack: K,
  item: K,
) -> Bool {
  loose_after(stock, openings, item) - quantity(stock.catalog.packs, pack, item)
    < count_of(wanted, item)
}

// Whether each batch leaves as many of its own kind loose as the request names. A draft does, but a
// plan may count on a later opening for them.
pub spec fn sets_aside<K: Key + Copy + Owned>(
  stock: Stock<K>,
  wanted: Counts<K>,
  openings: [Batch<K>],
) -> Bool {
  opaque

  every at, batch in openings {
    batch.count + count_of(wanted, batch.pack) <= loose_after(stock, openings[..at], batch.pack)
  }
}

// An item's leftover is the smaller of how many came out and how many are loose at the end.
pub spec fn are_leftovers<K: Key + Copy + Owned>(
  stock: Stock<K>,
  wanted: Counts<K>,
  openings: [Batch<K>],
  leftovers: Map<K, Int>,
) -> Bool {
  every item: K {
    at_end = loose_after(stock, openings, item) - count_of(wanted, item)
    (leftovers.get(item) else 0) == min(released(stock.catalog.packs, openings, item), at_end)
      and (leftovers.get(item) else 1) > 0
  }
}
