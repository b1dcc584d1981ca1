// `held` and `released` add up over different lists. These lemmas put both in one form, so that
// they can be compared.

part of counts

// The terms of one kind of pack can be taken out of the sum.
pub proof fn one_kind_differs<K: Key + Copy>(
  packs: Packs<K>,
  fewer: fn(K) -> Int,
  more: fn(K) -> Int,
  pack: K,
  item: K,
) {
  require every other: K { other == pack or fewer(other) == more(other) }
  claim directly_inside(packs, more, item)
    == directly_inside(packs, fewer, item)
      + (more(pack) - fewer(pack)) * quantity(packs, pack, item)
}

pub proof fn more_packs_hold_more<K: Key + Copy>(
  packs: Packs<K>,
  fewer: fn(K) -> Int,
  more: fn(K) -> Int,
  item: K,
) {
  require every pack: K {
    quantity(packs, pack, item) == 0 or fewer(pack) <= more(pack)
  }

  claim directly_inside(packs, fewer, item) <= directly_inside(packs, more, item)

  prove every entry in packs.entry_list() {
    quantity(packs, entry.key, item) == count_of(entry.value, item)
  }
}

pub proof fn held_is_directly_inside<K: Key + Copy>(packs: Packs<K>, counts: Counts<K>, item: K) {
  claim held(packs, counts, item) == directly_inside(packs, pack => count_of(counts, pack), item)

  first_are_directly_inside(packs, counts, counts.size, item)
}

pub spec fn count_in_first<K: Key>(counts: Counts<K>, kinds: Int, key: K) -> Int {
  if counts.position(key) is some(at) and at < kinds { count_of(counts, key) } else { 0 }
}

proof fn first_are_directly_inside<K: Key + Copy>(
  packs: Packs<K>,
  counts: Counts<K>,
  kinds: Int,
  item: K,
) {
  require 0 <= kinds <= counts.size
  decreases kinds
  claim counts.entry_list()[..kinds].sum(entry => entry.value * quantity(packs, entry.key, item))
    == directly_inside(packs, pack => count_in_first(counts, kinds, pack), item)

  if kinds > 0 {
    first_are_directly_inside(packs, counts, kinds - 1, item)
    one_kind_differs(
      packs,
      pack => count_in_first(counts, kinds - 1, pack),
      pack => count_in_first(counts, kinds, pack),
      counts.entry_list()[kinds - 1].key,
      item,
    )
  }
}

// The sum of the products of two counts, for the first few keys of one.
pub spec fn products<K: Key + Copy>(counts: Counts<K>, other: Counts<K>, kinds: Int) -> Int {
  require 0 <= kinds <= counts.size

  counts.entry_list()[..kinds].sum(entry => entry.value * count_of(other, entry.key))
}

proof fn products_are_symmetric<K: Key + Copy>(a: Counts<K>, b: Counts<K>) {
  claim products(a, b, a.size) == products(b, a, b.size)

  first_products_are_symmetric(a, b, a.size)
}

proof fn first_products_are_symmetric<K: Key + Copy>(a: Counts<K>, b: Counts<K>, kinds: Int) {
  require 0 <= kinds <= a.size
  decreases kinds
  claim products(a, b, kinds) == weighted(b, key => count_in_first(a, kinds, key))

  if kinds > 0 {
    first_products_are_symmetric(a, b, kinds - 1)
    one_weight_differs(
      b,
      key => count_in_first(a, kinds - 1, key),
      key => count_in_first(a, kinds, key),
      a.entry_list()[kinds - 1].key,
    )
  }
}

spec fn weighted<K: Key + Copy>(counts: Counts<K>, weight: fn(K) -> Int) -> Int {
  counts.entry_list().sum(entry => entry.value * weight(entry.key))
}

proof fn one_weight_differs<K: Key + Copy>(
  counts: Counts<K>,
  before: fn(K) -> Int,
  now: fn(K) -> Int,
  key: K,
) {
  require every other: K { other == key or before(other) == now(other) }
  claim weighted(counts, now)
    == weighted(counts, before) + (now(key) - before(key)) * count_of(counts, key)
}
