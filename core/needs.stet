// What a plan still has to find, and which packs are worth opening for it.

part proofs/needs

import ./catalog { Catalog }
import ./counts { Counts, Packs, adjust, count_of, quantity }

// It's quicker to pass over a few items that aren't needed than to make a list without them.
const most_listed_for_each_needed = 8

pub type Needs<K: Key + Copy + Owned> {
  pub readonly catalog: read Catalog<K>,
  // The part of the request that hasn't been found yet.
  pub readonly missing: Counts<K>,
  // The most packs of each kind that could still be opened.
  pub readonly openable: Counts<K>,
  // The packs that are worth opening, each with how many kinds of its contents are needed.
  pub readonly useful: Counts<K>,
  // For the useful packs that mostly hold other things, just the contents that were needed at
  // first.
  narrowed: Packs<K>,
}
  claim every pack: K {
    count_of(@useful, pack)
      == if @openable.has(pack) { needed_kinds(@catalog.packs, @missing, @useful, pack) } else { 0 }
  }
  claim has_all_needed(@catalog.packs, @missing, @useful, @narrowed)

// `packs` lists the openable packs, and maybe others, innermost first.
pub fn Needs.new(
  catalog: Catalog<K>,
  take missing: Counts<K>,
  take openable: Counts<K>,
  packs: [K],
) -> Needs<K> {
  proved require catalog.is_innermost_first(packs) and every pack, _ in openable { packs.has(pack) }
  claim identical(result.catalog, catalog)
  claim identical(result.missing, missing) and identical(result.openable, openable)

  var useful = Counts<K>()
  spec var told: List<K> = []
  for item, _ in missing {
    invariant counts_kinds(catalog.packs, openable, told, useful)
    invariant every key: K { told.has(key) == (missing.has(key) and not _rest.has(key)) }

    announce(edit useful, catalog, openable, item)
    proof one_more_kind(catalog.packs, told, item)
    spec told += [item]
  }

  for at, pack in packs {
    invariant counts_kinds(catalog.packs, openable, told, useful)
    invariant every key: K {
      told.has(key) == (missing.has(key) or (useful.has(key) and packs[..at].has(key)))
    }

    if missing.has(pack) or not useful.has(pack) { continue }
    prove not packs[..at].has(pack)
    prove every key in packs[..=at] { quantity(catalog.packs, key, pack) == 0 }
    announce(edit useful, catalog, openable, pack)
    proof one_more_kind(catalog.packs, told, pack)
    spec told += [pack]
  }

  proof all_are_told(catalog.packs, missing, useful, told)
  narrowed = narrow(catalog, missing, useful)
  Needs { catalog, missing, openable, useful, narrowed }
}

// A useful pack's contents, which may leave out any that aren't needed. Going through them takes no
// longer for the number of other items in the pack.
pub fn Needs.contents(self, pack: K) -> read Counts<K> {
  claim every item: K {
    if @has(item) {
      count_of(result, item) == quantity(@catalog.packs, pack, item)
    }
  }

  @narrowed.get(pack) else @catalog.packs[pack]
}

// Whether the item is wanted for itself, or for something inside it.
pub fn Needs.has(self, key: K) -> Bool { @missing.has(key) or @useful.has(key) }

// Uses as many of these items as are missing, and returns how many are left.
pub fn Needs.receive(edit self, item: K, count: Int) -> Int {
  proved require count >= 0
  claim result == max(0, count - count_of(old @missing, item))
  claim every key: K {
    count_of(@missing, key)
      == count_of(old @missing, key) - if key == item { count - result } else { 0 }
  }

  claim identical(@catalog, old @catalog) and identical(@openable, old @openable)
  claim every pack, _ in @useful { (old @useful).has(pack) }

  used = min(count, count_of(@missing, item))
  adjust(edit @missing, item, -used)
  proof one_item_differs(@catalog.packs, old @missing, @useful, @missing, @useful, item)
  if used > 0 and not @missing.has(item) and not @useful.has(item) {
    retire(edit @useful, @catalog, @missing, proof_only(@openable), item)
  }

  count - used
}

// Notes that these packs have been opened.
pub fn Needs.spend(edit self, pack: K, count: Int) {
  proved require 0 <= count <= count_of(@openable, pack)
  claim every key: K {
    count_of(@openable, key) == count_of(old @openable, key) - if key == pack { count } else { 0 }
  }

  claim identical(@catalog, old @catalog) and identical(@missing, old @missing)
  claim every key, _ in @useful { (old @useful).has(key) }

  adjust(edit @openable, pack, -count)
  if @useful.has(pack) and not @openable.has(pack) {
    @useful.swap_remove(pack)
    proof one_item_differs(@catalog.packs, @missing, old @useful, @missing, @useful, pack)
    if not @missing.has(pack) {
      retire(edit @useful, @catalog, @missing, proof_only(@openable), pack)
    }
  }
}

// Picks out the needed contents of each useful pack that mostly holds other things.
fn narrow<K: Key + Copy + Owned>(
  catalog: Catalog<K>,
  missing: Counts<K>,
  useful: Counts<K>,
) -> Packs<K> {
  claim has_all_needed(catalog.packs, missing, useful, result)

  var narrowed = Packs<K>()
  for pack, kinds in useful {
    invariant every _, contents in narrowed { contents.is_empty() }

    if catalog.packs[pack].size > most_listed_for_each_needed * kinds { narrowed[pack] = Map() }
  }

  if narrowed.is_empty() { return narrowed }
  list_in(edit narrowed, catalog, missing)
  list_in(edit narrowed, catalog, useful)
  narrowed
}

// Lists each of these items in the narrowed packs that contain it.
fn list_in<K: Key + Copy + Owned>(edit narrowed: Packs<K>, catalog: Catalog<K>, items: Counts<K>) {
  claim has_listed(catalog.packs, old narrowed, narrowed, (_, key) => items.has(key))

  for item, _ in items {
    invariant has_listed(
      catalog.packs,
      old narrowed,
      narrowed,
      (_, key) => items.has(key) and not _rest.has(key),
    )

    spec before = narrowed
    holders = catalog.holders.get(item) else continue
    for holder, each in holders {
      invariant has_listed(
        catalog.packs,
        before,
        narrowed,
        (pack, key) => key == item and not _rest.has(pack),
      )

      if edit narrowed.get(holder) is some(contents) { contents[item] = each }
    }
  }
}

// Tells the openable packs that directly contain an item that it's needed.
fn announce<K: Key + Copy + Owned>(
  edit useful: Counts<K>,
  catalog: Catalog<K>,
  openable: Counts<K>,
  item: K,
) {
  claim every pack: K {
    count_of(useful, pack)
      == count_of(old useful, pack)
        + if openable.has(pack) { one_if_inside(catalog.packs, pack, item) } else { 0 }
  }

  holders = catalog.holders.get(item) else return
  for holder, _ in holders {
    invariant every pack: K {
      count_of(useful, pack)
        == count_of(old useful, pack)
          + if openable.has(pack) and not _rest.has(pack) {
            one_if_inside(catalog.packs, pack, item)
          } else {
            0
          }
    }

    if openable.has(holder) { adjust(edit useful, holder, 1) }
  }
}

// Tells the packs around an item that it's no longer needed.
fn retire<K: Key + Copy + Owned>(
  edit useful: Counts<K>,
  catalog: Catalog<K>,
  missing: Counts<K>,
  openable: ProofOnly<Counts<K>>,
  item: K,
) {
  spec packs = catalog.packs

  proved require every pack: K {
    count_of(useful, pack)
      == if openable.has(pack) {
        needed_kinds(packs, missing, useful, pack) + one_if_inside(packs, pack, item)
      } else {
        0
      }
  }

  claim every pack: K {
    count_of(useful, pack)
      == if openable.has(pack) { needed_kinds(packs, missing, useful, pack) } else { 0 }
  }

  claim every pack, _ in useful { (old useful).has(pack) }

  var unneeded: List<K> = [item]
  while unneeded.pop() is some(key) {
    invariant every pack, _ in useful { (old useful).has(pack) }
    invariant every pack: K {
      count_of(useful, pack)
        == if openable.has(pack) {
          needed_kinds(packs, missing, useful, pack) + kinds_inside(packs, pack, unneeded)
        } else {
          0
        }
    }

    holders = catalog.holders.get(key) else continue
    for holder, _ in holders {
      invariant every pack, _ in useful { (old useful).has(pack) }
      invariant every pack: K {
        count_of(useful, pack)
          == if openable.has(pack) {
            needed_kinds(packs, missing, useful, pack)
              + kinds_inside(packs, pack, unneeded)
              + if _rest.has(pack) { 1 } else { 0 }
          } else {
            0
          }
      }

      if not useful.has(holder) { continue }
      spec before = useful
      adjust(edit useful, holder, -1)
      proof one_item_differs(packs, missing, before, missing, useful, holder)
      if not missing.has(holder) and not useful.has(holder) { unneeded.push(holder) }
    }
  }
}

// How many kinds of a pack's direct contents are missing, or worth opening.
spec fn needed_kinds<K: Key + Copy>(
  packs: Packs<K>,
  missing: Counts<K>,
  useful: Counts<K>,
  pack: K,
) -> Int {
  claim result >= 0

  contents = packs.get(pack) else return 0
  contents.entry_list().count(entry => missing.has(entry.key) or useful.has(entry.key))
}
