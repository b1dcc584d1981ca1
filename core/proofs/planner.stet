// The terms and lemmas that the planner's helpers are proved with.

part of planner

// A rise or a fall in the count of any item.
data Change<K: Owned> { item: K, amount: Int }

spec fn net_change<K: Key + Owned>(log: [Change<K>], item: K) -> Int {
  log.sum(change => if change.item == item { change.amount } else { 0 })
}

// How many of an item were loose at the start, and weren't asked for.
spec fn Planner.spare(self, item: K) -> Int {
  max(0, count_of(@stock.loose, item) - count_of(@wanted, item))
}

// How many of those haven't been opened.
spec fn Planner.untouched(self, item: K) -> Int {
  loose_after(@stock, @openings, item)
    + count_of(@needs.missing, item)
    - count_of(@wanted, item)
    - net_change(@freed_log, item)
}

// How many packs of a kind can be opened while it's the turn of `source`.
spec fn Planner.at_hand(self, source: K, pack: K) -> Int {
  if pack == source { @untouched(pack) } else { net_change(@freed_log, pack) }
}

spec fn Planner.is_within(self, pack: K, source: K) -> Bool {
  pack == source or @stock.catalog.rank(pack) < @stock.catalog.rank(source)
}

spec fn Planner.is_only_useful(self, key: K) -> Bool {
  @needs.useful.has(key) and not @needs.missing.has(key)
}

// Each useful pack that has come out of another has been handed over or opened.
spec fn Planner.has_used_freed_packs(self) -> Bool {
  every pack, _ in @needs.useful { net_change(@freed_log, pack) == 0 }
}

spec fn Planner.limit(self, pack: K) -> Int {
  count_in(@openings, pack) + count_of(@needs.openable, pack)
}

// This is the same plan, at a later point.
spec fn Planner.continues(self, before: Planner<K>) -> Bool {
  identical(@stock, before.stock)
    and identical(@wanted, before.wanted)
    and (every pack, _ in @needs.useful { before.needs.useful.has(pack) })
    and every pack: K { @limit(pack) == before.limit(pack) }
}

spec fn Planner.has_only_drawn_on(self, source: K, before: Planner<K>) -> Bool {
  net_change(@freed_log, source) == net_change(before.freed_log, source)
    and every key: K { key == source or @untouched(key) == before.untouched(key) }
}

// The stack has just the useful packs that are at hand.
spec fn Planner.has_waiting(self, waiting: [Batch<K>], source: K) -> Bool {
  (every batch in waiting { batch.count >= 0 and @is_within(batch.pack, source) })
    and every key, _ in @needs.useful { count_in(waiting, key) == @at_hand(source, key) }
}

spec fn Planner.can_open(self, pack: K, count: Int, source: K) -> Bool {
  @stock.catalog.packs.has(pack)
    and @is_within(pack, source)
    and 0 < count <= min(@at_hand(source, pack), count_of(@needs.openable, pack))
}

spec fn Planner.has_opened(self, before: Planner<K>, pack: K, count: Int, source: K) -> Bool {
  every key: K {
    opened = if key == pack { count } else { 0 }
    more = count * quantity(before.stock.catalog.packs, pack, key)
    missing = count_of(before.needs.missing, key)
    count_of(@needs.missing, key) == max(0, missing - more)
      and count_of(@needs.openable, key) == count_of(before.needs.openable, key) - opened
      and @at_hand(source, key) == before.at_hand(source, key) - opened + max(0, more - missing)
  }
}

// The batches are just the useful packs that would come out of one pack and not be handed over.
spec fn Planner.are_spare_packs(self, pack: K, batches: [Batch<K>]) -> Bool {
  packs = @stock.catalog.packs
  (every batch in batches {
    batch.count > 0 and quantity(packs, pack, batch.pack) > 0 and @needs.useful.has(batch.pack)
  })
    and every inner, _ in @needs.useful {
      count_in(batches, inner)
        == max(0, quantity(packs, pack, inner) - count_of(@needs.missing, inner))
    }
}

// None of these comes before a pack that directly contains it.
spec fn has_holders_first<K: Key + Copy>(packs: Packs<K>, to_open: Counts<K>) -> Bool {
  every j in 0..to_open.size {
    every i in 0..j {
      quantity(packs, to_open.entry_list()[j].key, to_open.entry_list()[i].key) == 0
    }
  }
}

// `to_open` has one of `pack`, and all that come out that are useful and aren't handed over.
spec fn Planner.is_emptying(self, pack: K, to_open: Counts<K>) -> Bool {
  (every key, _ in to_open { @needs.useful.has(key) and @is_within(key, pack) }) and every item: K {
    count_of(to_open, item)
      == if item == pack {
        1
      } else if @is_only_useful(item) {
        held(@stock.catalog.packs, to_open, item)
      } else {
        0
      }
  }
}

// How many of an item come out of the first few kinds of pack in a run.
spec fn run_yield<K: Key + Copy>(
  packs: Packs<K>,
  to_open: Counts<K>,
  run: Int,
  kinds: Int,
  item: K,
) -> Int {
  require 0 <= kinds <= to_open.size

  run * to_open.entry_list()[..kinds].sum(entry => entry.value * quantity(packs, entry.key, item))
}

// The first few kinds of pack in a run have been opened.
spec fn Planner.is_partway(
  self,
  start: Planner<K>,
  to_open: Counts<K>,
  run: Int,
  source: K,
  kinds: Int,
) -> Bool {
  0 <= kinds <= to_open.size and every key: K {
    opened = if to_open.position(key) is some(at) and at < kinds {
      run * count_of(to_open, key)
    } else {
      0
    }

    more = run_yield(start.stock.catalog.packs, to_open, run, kinds, key)
    missing = count_of(start.needs.missing, key)
    count_of(@needs.missing, key) == max(0, missing - more)
      and count_of(@needs.openable, key) == count_of(start.needs.openable, key) - opened
      and @at_hand(source, key) == start.at_hand(source, key) - opened + max(0, more - missing)
  }
}

proof fn top_is_at_hand<K: Key + Copy + Owned>(
  planner: Planner<K>,
  rest: [Batch<K>],
  next: Batch<K>,
  source: K,
) {
  require planner.has_waiting(rest + [next], source) and planner.needs.useful.has(next.pack)
  claim next.count <= planner.at_hand(source, next.pack) and planner.is_within(next.pack, source)
  claim every batch in rest { batch.count >= 0 and planner.is_within(batch.pack, source) }
  claim every key, _ in planner.needs.useful {
    planner.at_hand(source, key)
      == count_in(rest, key) + if key == next.pack { next.count } else { 0 }
  }
}

proof fn waiting_after_one<K: Key + Copy + Owned>(
  start: Planner<K>,
  now: Planner<K>,
  rest: [Batch<K>],
  next: Batch<K>,
  left: Batch<K>,
  inner: [Batch<K>],
  source: K,
) {
  require start.has_waiting(rest + [next], source) and now.continues(start)
  require start.needs.useful.has(next.pack) and now.has_opened(start, next.pack, 1, source)
  require start.are_spare_packs(next.pack, inner)
  require next.count > 0 and left.pack == next.pack and left.count == next.count - 1
  claim now.has_waiting(rest + [left] + inner, source)

  top_is_at_hand(start, rest, next, source)
  prove every batch in inner { now.is_within(batch.pack, source) }
  prove every key: K {
    count_in(rest + [left] + inner, key)
      == count_in(rest, key) + count_in(inner, key) + if key == next.pack { left.count } else { 0 }
  }
}

// A pack's holders all come before it, so the run has brought out enough of it by its turn.
proof fn ready_for_next<K: Key + Copy + Owned>(
  start: Planner<K>,
  now: Planner<K>,
  pack: K,
  to_open: Counts<K>,
  run: Int,
  source: K,
  at: Int,
) {
  require 0 <= at < to_open.size
    and now.continues(start)
    and now.is_partway(start, to_open, run, source, at)
  require start.is_emptying(pack, to_open) and start.is_within(pack, source)
  require has_holders_first(start.stock.catalog.packs, to_open)
  require 0 < run <= start.at_hand(source, pack)
  require every key: K {
    run * count_of(to_open, key) <= count_of(start.needs.openable, key)
  }

  claim now.can_open(to_open.key_at(at), run * to_open.value_at(at), source)

  packs = start.stock.catalog.packs
  entries = to_open.entry_list()
  next = entries[at].key
  prove to_open.position(next) == at and count_of(to_open, next) == entries[at].value
  prove every entry in entries[at..] { quantity(packs, entry.key, next) == 0 }
  prove entries[at..].sum(entry => entry.value * quantity(packs, entry.key, next)) == 0
  prove run_yield(packs, to_open, run, at, next) == run * held(packs, to_open, next)
  prove start.at_hand(source, next) >= 0
}

proof fn one_further<K: Key + Copy + Owned>(
  start: Planner<K>,
  before: Planner<K>,
  now: Planner<K>,
  to_open: Counts<K>,
  run: Int,
  source: K,
  at: Int,
) {
  require 0 <= at < to_open.size
    and run > 0
    and before.continues(start)
    and before.is_partway(start, to_open, run, source, at)
  require now.has_opened(before, to_open.key_at(at), run * to_open.value_at(at), source)
  claim now.is_partway(start, to_open, run, source, at + 1)

  packs = start.stock.catalog.packs
  prove every key: K {
    run_yield(packs, to_open, run, at + 1, key)
      == run_yield(packs, to_open, run, at, key)
        + run * to_open.value_at(at) * quantity(packs, to_open.key_at(at), key)
  }

  prove every key: K {
    run * to_open.value_at(at) * quantity(packs, to_open.key_at(at), key) >= 0
  }
}

proof fn run_is_done<K: Key + Copy + Owned>(
  start: Planner<K>,
  now: Planner<K>,
  pack: K,
  to_open: Counts<K>,
  run: Int,
  source: K,
) {
  require start.is_emptying(pack, to_open) and run > 0
  require now.is_partway(start, to_open, run, source, to_open.size)
  require every item, count in start.needs.missing {
    run * held(start.stock.catalog.packs, to_open, item) <= count
  }

  claim every key, _ in start.needs.useful {
    now.at_hand(source, key) == start.at_hand(source, key) - if key == pack { run } else { 0 }
  } by {
    packs = start.stock.catalog.packs
    prove every entry in to_open.entry_list() { quantity(packs, entry.key, pack) == 0 }
    prove held(packs, to_open, pack) == 0
    prove held(packs, to_open, key) >= 0
    prove run_yield(packs, to_open, run, to_open.size, key) == run * held(packs, to_open, key)
    prove now.at_hand(source, key)
      == start.at_hand(source, key)
        - run * count_of(to_open, key)
        + max(0, run * held(packs, to_open, key) - count_of(start.needs.missing, key))
  }
}

spec fn are_distinct<K: Key>(keys: [K]) -> Bool {
  every j in 0..keys.size {
    every i in 0..j { keys[i] != keys[j] }
  }
}

proof fn count_in_distinct<K: Key + Owned>(
  batches: [Batch<K>],
  packs: [K],
  counts: Counts<K>,
  pack: K,
) {
  require are_distinct(packs) and batches.size == packs.size
  require every at, batch in batches {
    batch.pack == packs[at] and batch.count == count_of(counts, packs[at])
  }

  claim count_in(batches, pack) == if packs.has(pack) { count_of(counts, pack) } else { 0 }

  if packs.size > 0 {
    count_in_distinct(batches[..packs.size - 1], packs[..packs.size - 1], counts, pack)
  }
}

// Whether the list has every pack in the bag that directly contains something that's needed.
spec fn Planner.has_needed_holders(self, packs: [K]) -> Bool {
  every key: K {
    every pack, _ in @stock.totals {
      not @needs.has(key) or quantity(@stock.catalog.packs, pack, key) == 0 or packs.has(pack)
    }
  }
}

// If something's still missing once every pack has had its turn, the request can't be met.
proof fn no_way_meets<K: Key + Copy + Owned>(
  done: Planner<K>,
  kept: Counts<K>,
  purpose: Purpose<K>,
  relevant: [K],
  sought: Counts<K>,
  limits: Counts<K>,
) {
  spec stock = done.stock

  require done.has_used_freed_packs()
    and every pack, _ in done.needs.useful { done.untouched(pack) == 0 }
  require every item: K {
    count_of(sought, item) == max(0, count_of(done.wanted, item) - count_of(stock.loose, item))
  }

  require has_all_holders(stock, relevant) and every item, _ in sought {
    every pack, _ in stock.totals {
      quantity(stock.catalog.packs, pack, item) == 0 or relevant.has(pack)
    }
  }

  require every pack: K { done.limit(pack) == count_of(limits, pack) }
  require every pack, _ in limits { relevant.has(pack) }
  require every way: List<Batch<K>> {
    if meets(stock, kept, done.wanted, way, purpose) {
      every pack in relevant { count_in(way, pack) <= count_of(limits, pack) }
    }
  }

  require not done.needs.missing.is_empty()

  claim every way: List<Batch<K>> { not meets(stock, kept, done.wanted, way, purpose) } by {
    lacking = done.needs.missing.entry_list()[0].key
    prove every item, _ in done.needs.missing { sought.has(item) }
    prove every pack, _ in done.needs.useful { relevant.has(pack) } by {
      counts_are_not_negative(stock, done.openings, pack)
    }

    prove done.has_needed_holders(relevant)
    no_way_releases_more(done, relevant, way, lacking)
  }
}

// Once every pack has had its turn, as many of each needed item have come out as ever could. A pack
// around it has reached its limit, or else is useful too, and then none of that kind is left.
proof fn no_way_releases_more<K: Key + Copy + Owned>(
  done: Planner<K>,
  relevant: [K],
  way: [Batch<K>],
  item: K,
) {
  spec stock = done.stock

  require done.has_used_freed_packs()
    and every pack, _ in done.needs.useful { done.untouched(pack) == 0 }
  require can_follow(stock, way) and frees_enough(stock, done.wanted, way) and done.needs.has(item)
  require every pack in relevant { count_in(way, pack) <= done.limit(pack) }
  require done.has_needed_holders(relevant)
  decreases stock.catalog.depth(item)

  claim loose_after(stock, way, item) + count_in(way, item)
    <= loose_after(stock, done.openings, item) + count_in(done.openings, item)
  claim not done.needs.missing.has(item)

  packs = stock.catalog.packs
  prove every pack: K {
    if quantity(packs, pack, item) > 0 { count_in(way, pack) <= count_in(done.openings, pack) }
  } by {
    if not stock.totals.has(pack) {
      totals_cover(stock, done.wanted, way, pack)
    } else {
      if done.needs.openable.has(pack) {
        done.needs.holder_is_useful(pack, item)
        no_way_releases_more(done, relevant, way, pack)
      }
    }
  }

  released_is_directly_inside(packs, way, item)

  // The plan has opened at least as many of each pack that holds the item.
  released_is_directly_inside(packs, done.openings, item)
  more_packs_hold_more(
    packs,
    pack => count_in(way, pack),
    pack => count_in(done.openings, pack),
    item,
  )
  counts_are_not_negative(stock, way, item)
}
