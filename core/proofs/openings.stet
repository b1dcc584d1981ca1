part of openings

pub proof fn counts_are_not_negative<K: Key + Copy + Owned>(
  stock: Stock<K>,
  openings: [Batch<K>],
  key: K,
) {
  require can_follow(stock, openings)
  claim count_in(openings, key) >= 0
  claim stock.catalog.packs.has(key) or count_in(openings, key) == 0
}

pub proof fn released_is_directly_inside<K: Key + Copy + Owned>(
  packs: Packs<K>,
  openings: [Batch<K>],
  item: K,
) {
  decreases openings.size
  claim released(packs, openings, item)
    == directly_inside(packs, pack => count_in(openings, pack), item)

  if openings.last() is some(last) {
    earlier = openings[..openings.size - 1]
    released_is_directly_inside(packs, earlier, item)
    one_kind_differs(
      packs,
      pack => count_in(earlier, pack),
      pack => count_in(openings, pack),
      last.pack,
      item,
    )
  }
}

// The bag has all that a withdrawal opens or hands over.
pub proof fn totals_cover<K: Key + Copy + Owned>(
  stock: Stock<K>,
  wanted: Counts<K>,
  openings: [Batch<K>],
  item: K,
) {
  require frees_enough(stock, wanted, openings)
  decreases stock.catalog.depth(item)
  claim count_in(openings, item) + stock.catalog.total_in(wanted, item)
    <= count_of(stock.totals, item)

  catalog = stock.catalog
  prove every pack: K {
    if quantity(catalog.packs, pack, item) > 0 {
      count_in(openings, pack) + catalog.total_in(wanted, pack) <= count_of(stock.totals, pack)
    }
  } by {
    totals_cover(stock, wanted, openings, pack)
  }

  catalog.total_in_adds_up(wanted, item)
  released_is_directly_inside(catalog.packs, openings, item)
  held_is_directly_inside(catalog.packs, stock.totals, item)
  more_packs_hold_more(
    catalog.packs,
    pack => count_in(openings, pack) + catalog.total_in(wanted, pack),
    pack => count_of(stock.totals, pack),
    item,
  )
}

pub proof fn one_more_can_follow<K: Key + Copy + Owned>(
  stock: Stock<K>,
  openings: [Batch<K>],
  next: Batch<K>,
) {
  require can_follow(stock, openings) and stock.catalog.packs.has(next.pack)
  require 0 < next.count <= loose_after(stock, openings, next.pack)
  claim can_follow(stock, openings + [next])
}

proof fn only_last_is_new<K: Key + Copy + Owned>(
  stock: Stock<K>,
  wanted: Counts<K>,
  before: [Batch<K>],
  now: [Batch<K>],
) {
  spec at = now.size - 1

  require can_follow(stock, before) and 0 <= at <= before.size and now[..at] == before[..at]
  require stock.catalog.packs.has(now[at].pack) and now[at].count > 0
  require now[at].count + count_of(wanted, now[at].pack)
    <= loose_after(stock, now[..at], now[at].pack)

  claim can_follow(stock, now)
  claim if sets_aside(stock, wanted, before) { sets_aside(stock, wanted, now) }

  prove every i in 0..at { now[..i] == before[..i] and now[i] == before[i] }
}

// Fewer openings release less, by at least what one kind's difference holds.
proof fn fewer_release_less<K: Key + Copy + Owned>(
  packs: Packs<K>,
  fewer: [Batch<K>],
  more: [Batch<K>],
  pack: K,
  item: K,
) {
  require has_no_more_of_any(fewer, more) and count_in(fewer, pack) < count_in(more, pack)
  claim released(packs, fewer, item) + quantity(packs, pack, item) <= released(packs, more, item)

  one_more = fewer + [Batch { pack, count: 1 }]
  released_is_directly_inside(packs, one_more, item)

  // Both lists' contents add up over the same kinds of pack.
  released_is_directly_inside(packs, more, item)
  more_packs_hold_more(packs, key => count_in(one_more, key), key => count_in(more, key), item)
}

// If every kind is needed, then openings that stop short of these lack something in the pack that
// they leave sealed. It's what that pack is needed for, or else is inside that.
proof fn lack_something<K: Key + Copy + Owned>(
  stock: Stock<K>,
  wanted: Counts<K>,
  fewer: [Batch<K>],
  openings: [Batch<K>],
  pack: K,
) {
  require needs_every_kind(stock, wanted, openings) and frees_enough(stock, wanted, openings)
  require has_no_more_of_any(fewer, openings) and count_in(fewer, pack) < count_in(openings, pack)
  require every key: K { count_in(fewer, key) >= 0 }
  decreases stock.catalog.rank(pack)
  claim lacks_inside(stock, wanted, fewer, pack)

  prove every item: K {
    if is_needed_for(stock, wanted, openings, pack, item) {
      lacks_inside(stock, wanted, fewer, pack)
    }
  } by {
    prove stock.catalog.has_inside(pack, item)
    if count_in(fewer, item) < count_in(openings, item) {
      lack_something(stock, wanted, fewer, openings, item)
      prove every inner: K {
        not stock.catalog.has_inside(item, inner) or stock.catalog.has_inside(pack, inner)
      }
    } else {
      fewer_release_less(stock.catalog.packs, fewer, openings, pack, item)
    }
  }
}

spec fn lacks_inside<K: Key + Copy + Owned>(
  stock: Stock<K>,
  wanted: Counts<K>,
  openings: [Batch<K>],
  pack: K,
) -> Bool {
  any item: K {
    stock.catalog.has_inside(pack, item)
      and loose_after(stock, openings, item) < count_of(wanted, item)
  }
}

pub proof fn none_is_spare<K: Key + Copy + Owned>(
  stock: Stock<K>,
  wanted: Counts<K>,
  openings: [Batch<K>],
) {
  require needs_every_kind(stock, wanted, openings) and frees_enough(stock, wanted, openings)
  claim has_none_to_spare(stock, wanted, openings)

  prove every way: List<Batch<K>> {
    every pack: K {
      if can_follow(stock, way)
          and frees_enough(stock, wanted, way)
          and has_no_more_of_any(way, openings) {
        count_in(openings, pack) <= count_in(way, pack)
      }
    }
  } by {
    if count_in(way, pack) < count_in(openings, pack) {
      lack_something(stock, wanted, way, openings, pack)
    }
  }
}

// If every kind is needed, then each pack is still needed at its turn, whatever the order.
pub proof fn each_is_needed<K: Key + Copy + Owned>(
  stock: Stock<K>,
  wanted: Counts<K>,
  openings: [Batch<K>],
) {
  require needs_every_kind(stock, wanted, openings) and frees_enough(stock, wanted, openings)
  require can_follow(stock, openings)
  claim opens_only_for_needs(stock, wanted, openings)

  prove every at, batch in openings {
    is_needed_after(stock, wanted, openings[..at], batch.pack, batch.count - 1)
  } by {
    last_is_needed(stock, wanted, openings, at)
  }
}

proof fn last_is_needed<K: Key + Copy + Owned>(
  stock: Stock<K>,
  wanted: Counts<K>,
  openings: [Batch<K>],
  at: Int,
) {
  require needs_every_kind(stock, wanted, openings) and frees_enough(stock, wanted, openings)
  require 0 <= at < openings.size and every batch in openings { batch.count > 0 }
  claim is_needed_after(stock, wanted, openings[..at], openings[at].pack, openings[at].count - 1)

  Batch { pack, count } = openings[at]
  so_far = openings[..at] + [Batch { pack, count: count - 1 }]

  lack_something(stock, wanted, so_far, openings, pack)
  stock.catalog.is_not_inside_itself(pack)
}
