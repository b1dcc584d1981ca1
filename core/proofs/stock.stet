part of stock

// Whether this is what's inside the new packs, when what's booked under one key gets the other's
// contents.
spec fn Stock.is_gain(self, gained: Counts<K>, old_key: K, new_key: K) -> Bool {
  not gained.has(old_key) and not gained.has(new_key) and every item: K {
    count_of(gained, item)
      == count_of(@totals, old_key) * quantity(@catalog.packs, new_key, item)
        + count_of(@totals, new_key) * quantity(@catalog.packs, old_key, item)
        + held(@catalog.packs, gained, item)
  }
}

proof fn totals_still_add_up<K: Key + Copy + Owned>(
  before: Stock<K>,
  packs: Packs<K>,
  loose: Counts<K>,
  totals: Counts<K>,
  gained: Counts<K>,
  old_key: K,
  new_key: K,
  item: K,
) {
  spec was = before.catalog.packs

  require old_key != new_key and before.catalog.can_merge(old_key, new_key)
  require are_packs_renamed(was, packs, old_key, new_key)
    and before.is_gain(gained, old_key, new_key)
  require is_count_moved(before.loose, loose, old_key, new_key)
  require every key: K {
    count_of(totals, key)
      == merged(other => count_of(before.totals, other), old_key, new_key, key)
        + count_of(gained, key)
  }

  require every key: K {
    held(was, totals, key)
      == held(was, before.totals, key)
        + held(was, gained, key)
        + count_of(before.totals, old_key) * (
          quantity(was, new_key, key) - quantity(was, old_key, key)
        )
  }

  claim count_of(totals, item) == count_of(loose, item) + held(packs, totals, item)

  prove every key: K {
    held(was, totals, key) + count_of(totals, new_key) * quantity(was, old_key, key)
      == count_of(before.totals, key) - count_of(before.loose, key) + count_of(gained, key)
  }

  held_after_rename(was, packs, old_key, new_key, totals, item)
}
