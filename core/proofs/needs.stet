part of needs

spec fn one_if_inside<K: Key>(packs: Packs<K>, pack: K, item: K) -> Int {
  if quantity(packs, pack, item) > 0 { 1 } else { 0 }
}

// How many of these items a pack directly contains.
spec fn kinds_inside<K: Key>(packs: Packs<K>, pack: K, items: [K]) -> Int {
  claim result >= 0

  items.sum(item => one_if_inside(packs, pack, item))
}

// When one item stops being needed, each pack that contains it has one needed kind fewer.
proof fn one_item_differs<K: Key + Copy>(
  packs: Packs<K>,
  missing: Counts<K>,
  useful: Counts<K>,
  now_missing: Counts<K>,
  now_useful: Counts<K>,
  item: K,
) {
  spec is_dropped =
    (missing.has(item) or useful.has(item)) and not (now_missing.has(item) or now_useful.has(item))

  require every key: K {
    key == item
      or (missing.has(key) == now_missing.has(key) and useful.has(key) == now_useful.has(key))
  }

  require missing.has(item)
    or useful.has(item)
    or not (now_missing.has(item) or now_useful.has(item))

  claim every pack: K {
    needed_kinds(packs, now_missing, now_useful, pack)
      == needed_kinds(packs, missing, useful, pack)
        - if is_dropped { one_if_inside(packs, pack, item) } else { 0 }
  }
}

pub proof fn Needs.holder_is_useful(self, pack: K, item: K) {
  require @openable.has(pack) and quantity(@catalog.packs, pack, item) > 0 and @has(item)
  claim @useful.has(pack)
}
