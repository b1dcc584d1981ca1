// Why no pack is opened in vain. Whatever comes out of a pack and is needed is used before another
// of its kind is opened, and until then it's near the top of the stack.

part of planner

// How many of an item the plan hands over or opens, less those that came out of this kind of pack.
spec fn Planner.credit(self, pack: K, item: K) -> Int {
  max(0, count_of(@wanted, item) - count_of(@stock.loose, item))
    + count_in(@openings, item)
    - count_in(@openings, pack) * quantity(@stock.catalog.packs, pack, item)
}

// How many of an item are on the stack, above anything that could be this pack or contain it.
spec fn pending<K: Key + Copy + Owned>(
  catalog: Catalog<K>,
  stack: [Batch<K>],
  pack: K,
  item: K,
) -> Int {
  claim result >= 0

  top = stack.last() else return 0
  if catalog.rank(top.pack) >= catalog.rank(pack) { return 0 }
  pending(catalog, stack[..stack.size - 1], pack, item)
    + if top.pack == item { max(0, top.count) } else { 0 }
}

// The last pack of this kind gave one of these items that was used, or is about to be opened.
spec fn Planner.is_used_for(self, stack: [Batch<K>], pack: K, item: K) -> Bool {
  each = quantity(@stock.catalog.packs, pack, item)
  is_next =
    stack.last() is some(top) and top.pack == item and top.count > 0 and @needs.useful.has(item)
  each > 0 and @credit(pack, item) + each + (if is_next { 1 } else { 0 }) > 0
}

spec fn Planner.is_thrifty_with(self, stack: [Batch<K>], pack: K) -> Bool {
  opaque

  (every item, _ in @needs.useful {
    @credit(pack, item) + pending(@stock.catalog, stack, pack, item) >= 0
  }) and (count_in(@openings, pack) == 0 or any item: K { @is_used_for(stack, pack, item) })
}

spec fn Planner.is_thrifty(self, stack: [Batch<K>]) -> Bool {
  opaque

  every pack: K { @is_thrifty_with(stack, pack) }
}

proof fn thrifty_at_first<K: Key + Copy + Owned>(planner: Planner<K>) {
  require planner.openings.is_empty()
  claim planner.is_thrifty([])
}

proof fn thrifty_at_last<K: Key + Copy + Owned>(planner: Planner<K>) {
  require planner.is_thrifty([])
  claim opens_none_in_vain(planner.stock, planner.wanted, planner.openings)

  prove every pack: K {
    count_in(planner.openings, pack) == 0 or any item: K {
      needs_last_for(planner.stock, planner.wanted, planner.openings, pack, item)
    }
  } by {
    prove planner.is_thrifty_with([], pack)
    prove every item: K {
      if planner.is_used_for([], pack, item) {
        needs_last_for(planner.stock, planner.wanted, planner.openings, pack, item)
      }
    }
  }
}

proof fn thrifty_after_push<K: Key + Copy + Owned>(planner: Planner<K>, source: Batch<K>) {
  require planner.is_thrifty([])
  claim planner.is_thrifty([source])

  prove every pack: K { planner.is_thrifty_with([source], pack) } by {
    prove planner.is_thrifty_with([], pack)
  }
}

proof fn thrifty_after_skip<K: Key + Copy + Owned>(
  planner: Planner<K>,
  rest: [Batch<K>],
  next: Batch<K>,
) {
  require planner.is_thrifty(rest + [next])
    and (next.count == 0 or not planner.needs.useful.has(next.pack))
  claim planner.is_thrifty(rest)

  prove every pack: K { planner.is_thrifty_with(rest, pack) } by {
    prove planner.is_thrifty_with(rest + [next], pack)
    prove every item, _ in planner.needs.useful {
      pending(planner.stock.catalog, rest + [next], pack, item)
        <= pending(planner.stock.catalog, rest, pack, item)
    }
  }
}

// All of a missing item that came out has been handed over.
proof fn missing_has_credit<K: Key + Copy + Owned>(planner: Planner<K>, pack: K) {
  claim every item, count in planner.needs.missing { planner.credit(pack, item) >= count } by {
    one_kind_releases_less(planner.stock.catalog.packs, planner.openings, pack, item)
  }
}

proof fn one_kind_releases_less<K: Key + Copy + Owned>(
  packs: Packs<K>,
  openings: [Batch<K>],
  pack: K,
  item: K,
) {
  require every batch in openings { batch.count > 0 }
  decreases openings.size
  claim count_in(openings, pack) * quantity(packs, pack, item) <= released(packs, openings, item)

  if openings.size > 0 {
    one_kind_releases_less(packs, openings[..openings.size - 1], pack, item)
  }
}

// `left` is what remains of `next` after the run.
proof fn thrifty_after_run<K: Key + Copy + Owned>(
  start: Planner<K>,
  now: Planner<K>,
  rest: [Batch<K>],
  next: Batch<K>,
  left: Batch<K>,
  to_open: Counts<K>,
  run: Int,
  pack: K,
) {
  spec catalog = start.stock.catalog

  require start.is_thrifty_with(rest + [next], pack) and now.continues(start)
  require start.is_emptying(next.pack, to_open) and now.has_run(start, to_open, run)
  require every item, count in start.needs.missing {
    run * held(catalog.packs, to_open, item) <= count
  }

  require 0 < run <= next.count and left.pack == next.pack and left.count == next.count - run

  claim now.is_thrifty_with(rest + [left], pack)

  prove every item: K {
    now.credit(pack, item)
      == start.credit(pack, item)
        + run * count_of(to_open, item)
        - run * count_of(to_open, pack) * quantity(catalog.packs, pack, item)
  }

  prove count_of(to_open, next.pack) == 1
  if to_open.position(pack) is some(at) {
    prove start.needs.useful.has(pack) and catalog.rank(pack) <= catalog.rank(next.pack)
    prove every item, _ in start.needs.useful { start.credit(pack, item) >= 0 }
    missing_has_credit(start, pack)
    yield_grows(catalog.packs, to_open, run, 0, at)
    prove every item: K {
      run * count_of(to_open, pack) * quantity(catalog.packs, pack, item)
        <= run * held(catalog.packs, to_open, item)
    }

    prove quantity(catalog.packs, pack, next.pack) == 0
    prove every item: K { run * count_of(to_open, item) >= 0 }
    prove every item: K {
      if start.needs.has(item) { now.credit(pack, item) >= 0 }
    } by {
      cases start.needs.missing.has(item), item == next.pack
    }

    prove now.is_used_for(rest + [left], pack, start.needs.reason_for(pack))
  } else {
    prove count_in(now.openings, pack) == count_in(start.openings, pack)
    prove every item: K {
      now.credit(pack, item) >= start.credit(pack, item) + if item == next.pack { run } else { 0 }
    }

    prove every item: K {
      pending(catalog, rest + [left], pack, item)
        >= pending(catalog, rest + [next], pack, item) - if item == next.pack { run } else { 0 }
    }

    prove every item: K {
      not start.is_used_for(rest + [next], pack, item) or now.is_used_for(rest + [left], pack, item)
    }
  }
}

// `left` is what remains of `next`, and `inner` is what goes on the stack above it.
proof fn thrifty_after_one<K: Key + Copy + Owned>(
  start: Planner<K>,
  now: Planner<K>,
  rest: [Batch<K>],
  next: Batch<K>,
  left: Batch<K>,
  inner: [Batch<K>],
  source: K,
  pack: K,
) {
  spec catalog = start.stock.catalog
  spec stack = rest + [left] + inner

  require start.is_thrifty_with(rest + [next], pack) and now.continues(start)
  require start.needs.useful.has(next.pack) and now.has_opened(start, next.pack, 1, source)
  require start.are_spare_packs(next.pack, inner)
  require next.count > 0 and left.pack == next.pack and left.count == next.count - 1

  claim now.is_thrifty_with(stack, pack)

  prove every key: K {
    count_in(now.openings, key)
      == count_in(start.openings, key) + if key == next.pack { 1 } else { 0 }
  }

  prove every batch in inner { catalog.rank(batch.pack) < catalog.rank(next.pack) }
  if pack == next.pack {
    prove every item: K {
      now.credit(pack, item) >= start.credit(pack, item) - quantity(catalog.packs, pack, item)
    }

    prove every item, _ in start.needs.useful { start.credit(pack, item) >= 0 }
    missing_has_credit(start, pack)
    prove every item, _ in now.needs.useful {
      now.credit(pack, item) + pending(catalog, stack, pack, item) >= 0
    } by {
      pending_adds_up(catalog, rest + [left], inner, pack, item)
    }

    // If nothing directly inside is missing, then one of the packs inside is opened next.
    if any item, _ in start.needs.missing { quantity(catalog.packs, pack, item) > 0 } {
      prove every item, _ in start.needs.missing {
        quantity(catalog.packs, pack, item) == 0 or now.is_used_for(stack, pack, item)
      }
    } else {
      prove count_in(inner, start.needs.reason_for(pack)) > 0
      prove inner.size > 0
      top = inner[inner.size - 1]
      prove every item, _ in start.needs.missing { now.needs.missing.has(item) }
      start.needs.stays_useful(now.needs, top.pack)
      prove now.is_used_for(stack, pack, top.pack)
    }
  } else {
    prove every item: K {
      now.credit(pack, item) == start.credit(pack, item) + if item == next.pack { 1 } else { 0 }
    }

    prove every item: K {
      pending(catalog, stack, pack, item)
        >= pending(catalog, rest + [next], pack, item) - if item == next.pack { 1 } else { 0 }
    } by {
      if catalog.rank(next.pack) < catalog.rank(pack) {
        pending_adds_up(catalog, rest + [left], inner, pack, item)
      }
    }

    prove every item: K {
      not start.is_used_for(rest + [next], pack, item) or now.is_used_for(stack, pack, item)
    }
  }
}

proof fn pending_adds_up<K: Key + Copy + Owned>(
  catalog: Catalog<K>,
  stack: [Batch<K>],
  inner: [Batch<K>],
  pack: K,
  item: K,
) {
  require every batch in inner {
    batch.count > 0 and catalog.rank(batch.pack) < catalog.rank(pack)
  }

  decreases inner.size
  claim pending(catalog, stack + inner, pack, item)
    == pending(catalog, stack, pack, item) + count_in(inner, item)
  claim count_in(inner, item) >= 0

  if inner.size > 0 {
    pending_adds_up(catalog, stack, inner[..inner.size - 1], pack, item)
  }
}
