part of needs

spec fn one_if_inside<K: Key>(packs: Packs<K>, pack: K, item: K) -> Int {
  if quantity(packs, pack, item) > 0 { 1 } else { 0 }
}

// How many of these items a pack directly contains.
spec fn kinds_inside<K: Key>(packs: Packs<K>, pack: K, items: [K]) -> Int {
  claim result >= 0

  items.sum(item => one_if_inside(packs, pack, item))
}

// When one item stops being needed, each pack that contains it has one needed kind fewer.
proof fn one_item_differs<K: Key + Copy>(
  packs: Packs<K>,
  missing: Counts<K>,
  useful: Counts<K>,
  now_missing: Counts<K>,
  now_useful: Counts<K>,
  item: K,
) {
  spec is_dropped =
    (missing.has(item) or useful.has(item)) and not (now_missing.has(item) or now_useful.has(item))

  require every key: K {
    key == item
      or (missing.has(key) == now_missing.has(key) and useful.has(key) == now_useful.has(key))
  }

  require missing.has(item)
    or useful.has(item)
    or not (now_missing.has(item) or now_useful.has(item))

  claim every pack: K {
    needed_kinds(packs, now_missing, now_useful, pack)
      == needed_kinds(packs, missing, useful, pack)
        - if is_dropped { one_if_inside(packs, pack, item) } else { 0 }
  }
}

pub proof fn Needs.holder_is_useful(self, pack: K, item: K) {
  require @openable.has(pack) and quantity(@catalog.packs, pack, item) > 0 and @has(item)
  claim @useful.has(pack)
}

// One of a useful pack's direct contents that's needed.
pub spec fn Needs.reason_for(self, pack: K) -> K {
  opaque

  require @useful.has(pack)
  claim quantity(@catalog.packs, pack, result) > 0 and @has(result)

  entries = @catalog.packs[pack].entry_list()
  at = entries.find_where(entry => @missing.has(entry.key) or @useful.has(entry.key))
    else return pack
  entries[at].key
}

// Following those reasons inward leads to something that's missing.
pub spec fn Needs.sought_in(self, pack: K) -> K {
  opaque

  require @useful.has(pack)
  decreases @catalog.rank(pack)
  claim @missing.has(result) and @catalog.has_inside(pack, result)

  inner = @reason_for(pack)
  if @missing.has(inner) { inner } else { @sought_in(inner) }
}

// Whether a pack is useful depends only on what's missing, and on it and the packs inside it.
pub proof fn Needs.stays_useful(self, later: Needs<K>, pack: K) {
  require @useful.has(pack) and identical(later.catalog, @catalog)
  require every item, _ in @missing { later.missing.has(item) }
  require every key, _ in @openable {
    @catalog.rank(key) > @catalog.rank(pack) or later.openable.has(key)
  }

  decreases @catalog.rank(pack)
  claim later.useful.has(pack)

  inner = @reason_for(pack)
  if not @missing.has(inner) { @stays_useful(later, inner) }
  later.holder_is_useful(pack, inner)
}
