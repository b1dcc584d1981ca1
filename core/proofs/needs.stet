part of needs

spec fn one_if_inside<K: Key>(packs: Packs<K>, pack: K, item: K) -> Int {
  if quantity(packs, pack, item) > 0 { 1 } else { 0 }
}

// How many of these items a pack directly contains.
spec fn kinds_inside<K: Key>(packs: Packs<K>, pack: K, items: [K]) -> Int {
  claim result >= 0

  items.sum(item => one_if_inside(packs, pack, item))
}

// When one item stops being needed, each pack that contains it has one needed kind fewer.
proof fn one_item_differs<K: Key + Copy>(
  packs: Packs<K>,
  missing: Counts<K>,
  useful: Counts<K>,
  now_missing: Counts<K>,
  now_useful: Counts<K>,
  item: K,
) {
  spec is_dropped =
    (missing.has(item) or useful.has(item)) and not (now_missing.has(item) or now_useful.has(item))

  require every key: K {
    key == item
      or (missing.has(key) == now_missing.has(key) and useful.has(key) == now_useful.has(key))
  }

  require missing.has(item)
    or useful.has(item)
    or not (now_missing.has(item) or now_useful.has(item))

  claim every pack: K {
    needed_kinds(packs, now_missing, now_useful, pack)
      == needed_kinds(packs, missing, useful, pack)
        - if is_dropped { one_if_inside(packs, pack, item) } else { 0 }
  }
}

pub proof fn Needs.holder_is_useful(self, pack: K, item: K) {
  require @openable.has(pack) and quantity(@catalog.packs, pack, item) > 0 and @has(item)
  claim @useful.has(pack)
}

// How many kinds of a pack's direct contents are among these items.
spec fn kinds_among<K: Key + Copy>(packs: Packs<K>, pack: K, items: [K]) -> Int {
  claim result >= 0

  contents = packs.get(pack) else return 0
  contents.entry_list().count(entry => items.has(entry.key))
}

// Whether each openable pack has been told of just these items.
spec fn counts_kinds<K: Key + Copy>(
  packs: Packs<K>,
  openable: Counts<K>,
  told: [K],
  useful: Counts<K>,
) -> Bool {
  every pack: K {
    count_of(useful, pack) == if openable.has(pack) { kinds_among(packs, pack, told) } else { 0 }
  }
}

proof fn one_more_kind<K: Key + Copy>(packs: Packs<K>, items: [K], item: K) {
  require not items.has(item)
  claim every pack: K {
    kinds_among(packs, pack, items + [item])
      == kinds_among(packs, pack, items) + one_if_inside(packs, pack, item)
  }
}

proof fn all_are_told<K: Key + Copy>(
  packs: Packs<K>,
  missing: Counts<K>,
  useful: Counts<K>,
  told: [K],
) {
  require every key: K { told.has(key) == (missing.has(key) or useful.has(key)) }
  claim every pack: K {
    kinds_among(packs, pack, told) == needed_kinds(packs, missing, useful, pack)
  }
}

// Whether each narrowed pack has its true count of every item that's needed.
spec fn has_all_needed<K: Key>(
  packs: Packs<K>,
  missing: Counts<K>,
  useful: Counts<K>,
  narrowed: Packs<K>,
) -> Bool {
  every pack, _ in narrowed {
    every item: K {
      if missing.has(item) or useful.has(item) {
        quantity(narrowed, pack, item) == quantity(packs, pack, item)
      }
    }
  }
}

// The same packs are narrowed as before, and just these of their contents have been listed since.
spec fn has_listed<K: Key>(
  packs: Packs<K>,
  before: Packs<K>,
  now: Packs<K>,
  is_done: fn(K, K) -> Bool,
) -> Bool {
  every pack: K {
    now.has(pack) == before.has(pack) and every item: K {
      is_new = now.has(pack) and is_done(pack, item) and quantity(packs, pack, item) > 0
      quantity(now, pack, item)
        == if is_new { quantity(packs, pack, item) } else { quantity(before, pack, item) }
    }
  }
}
