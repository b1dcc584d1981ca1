part of renames

// What's directly inside some packs under the new definitions, in terms of the old ones. If a pack
// was renamed, it's now those under the new key that have its contents.
pub proof fn held_after_rename<K: Key + Copy>(
  before: Packs<K>,
  after: Packs<K>,
  old_key: K,
  new_key: K,
  counts: Counts<K>,
  item: K,
) {
  require old_key != new_key and are_packs_renamed(before, after, old_key, new_key)
  require not (before.has(old_key) and before.has(new_key)) and not counts.has(old_key)
  claim held(after, counts, item)
    == merged(key => held(before, counts, key), old_key, new_key, item)
      + count_of(counts, new_key) * merged(
        key => quantity(before, old_key, key),
        old_key,
        new_key,
        item,
      )

  first_held_after_rename(before, after, old_key, new_key, counts, counts.size, item)
}

spec fn held_in_first<K: Key + Copy>(
  packs: Packs<K>,
  counts: Counts<K>,
  kinds: Int,
  item: K,
) -> Int {
  require 0 <= kinds <= counts.size

  counts.entry_list()[..kinds].sum(entry => entry.value * quantity(packs, entry.key, item))
}

proof fn first_held_after_rename<K: Key + Copy>(
  before: Packs<K>,
  after: Packs<K>,
  old_key: K,
  new_key: K,
  counts: Counts<K>,
  kinds: Int,
  item: K,
) {
  require old_key != new_key and are_packs_renamed(before, after, old_key, new_key)
  require not (before.has(old_key) and before.has(new_key)) and not counts.has(old_key)
  require 0 <= kinds <= counts.size
  decreases kinds
  claim held_in_first(after, counts, kinds, item)
    == merged(key => held_in_first(before, counts, kinds, key), old_key, new_key, item)
      + count_in_first(counts, kinds, new_key) * merged(
        key => quantity(before, old_key, key),
        old_key,
        new_key,
        item,
      )

  if kinds > 0 {
    first_held_after_rename(before, after, old_key, new_key, counts, kinds - 1, item)
    last = counts.entry_list()[kinds - 1]
    prove every packs: Packs<K> {
      every key: K {
        held_in_first(packs, counts, kinds, key)
          == held_in_first(packs, counts, kinds - 1, key)
            + last.value * quantity(packs, last.key, key)
      }
    }

    prove count_in_first(counts, kinds, new_key)
      == count_in_first(counts, kinds - 1, new_key)
        + if last.key == new_key { last.value } else { 0 }
    prove quantity(after, last.key, item)
      == merged(key => quantity(before, last.key, key), old_key, new_key, item)
        + if last.key == new_key {
          merged(key => quantity(before, old_key, key), old_key, new_key, item)
        } else {
          0
        }
  }
}
