// What a plan still has to find, and which packs are worth opening for it.

part proofs/needs

import ./catalog { Catalog }
import ./counts { Counts, Packs, adjust, count_of, quantity }

// It's quicker to pass over a few items that aren't needed than to make a list without them.
const most_listed_for_each_needed = 8

pub type Needs<K: Key + Copy + Owned> {
  pub readonly catalog: read Catalog<K>,
  // The part of the request that hasn't been found yet.
  pub readonly missing: Counts<K>,
  // The most packs of each kind that could still be opened.
  pub readonly openable: Counts<K>,
  // The packs that are worth opening, each with how many kinds of its contents are needed.
  pub readonly useful: Counts<K>,
  // For the useful packs that mostly hold other things, just the contents that were needed at
  // first.
  narrowed: Packs<K>,
}
  claim every pack: K {
    count_of(@useful, pack)
      == if @openable.has(pack) { needed_kinds(@catalog.packs, @missing, @useful, pack) } else { 0 }
  }

// `packs` lists the openable packs, and maybe others, innermost first.
pub fn Needs.new(
  catalog: Catalog<K>,
  take missing: Counts<K>,
  take openable: Counts<K>,
  packs: [K],
) -> Needs<K> {
  proved require catalog.is_innermost_first(packs) and every pack, _ in openable { packs.has(pack) }
  claim identical(result.catalog, catalog)
  claim identical(result.missing, missing) and identical(result.openable, openable)

  var useful = Counts<K>()
  for item, _ in missing { announce(edit useful, catalog, openable, item) }
  for pack in packs {
    if useful.has(pack) and not missing.has(pack) { announce(edit useful, catalog, openable, pack) }
  }

  narrowed = narrow(catalog, missing, useful)
  Needs { catalog, missing, openable, useful, narrowed }
}

// A useful pack's contents, which may leave out any that aren't needed. Going through them takes no
// longer for the number of other items in the pack.
pub fn Needs.contents(self, pack: K) -> read Counts<K> {
  @narrowed.get(pack) else @catalog.packs[pack]
}

// Whether the item is wanted for itself, or for something inside it.
pub fn Needs.has(self, key: K) -> Bool { @missing.has(key) or @useful.has(key) }

// Uses as many of these items as are missing, and returns how many are left.
pub fn Needs.supply(edit self, item: K, count: Int) -> Int {
  proved require count >= 0
  claim result == max(0, count - count_of(old @missing, item))
  claim every key: K {
    count_of(@missing, key)
      == count_of(old @missing, key) - if key == item { count - result } else { 0 }
  }

  claim identical(@catalog, old @catalog) and identical(@openable, old @openable)
  claim every pack, _ in @useful { (old @useful).has(pack) }

  used = min(count, count_of(@missing, item))
  adjust(edit @missing, item, -used)
  proof one_item_differs(@catalog.packs, old @missing, @useful, @missing, @useful, item)
  if used > 0 and not @missing.has(item) and not @useful.has(item) {
    retire(edit @useful, @catalog, @missing, proof_only(@openable), item)
  }

  count - used
}

// Notes that these packs have been opened.
pub fn Needs.spend(edit self, pack: K, count: Int) {
  proved require 0 <= count <= count_of(@openable, pack)
  claim every key: K {
    count_of(@openable, key) == count_of(old @openable, key) - if key == pack { count } else { 0 }
  }

  claim identical(@catalog, old @catalog) and identical(@missing, old @missing)
  claim every key, _ in @useful { (old @useful).has(key) }

  adjust(edit @openable, pack, -count)
  if @useful.has(pack) and not @openable.has(pack) {
    @useful.swap_remove(pack)
    proof one_item_differs(@catalog.packs, @missing, old @useful, @missing, @useful, pack)
    if not @missing.has(pack) {
      retire(edit @useful, @catalog, @missing, proof_only(@openable), pack)
    }
  }
}

fn narrow<K: Key + Copy + Owned>(
  catalog: Catalog<K>,
  missing: Counts<K>,
  useful: Counts<K>,
) -> Packs<K> {
  var narrowed = Packs<K>()
  for pack, kinds in useful {
    if catalog.packs[pack].size > most_listed_for_each_needed * kinds { narrowed[pack] = Map() }
  }

  if narrowed.is_empty() { return narrowed }
  for item, _ in missing { list_in(edit narrowed, catalog, item) }
  for pack, _ in useful { list_in(edit narrowed, catalog, pack) }
  narrowed
}

// Lists an item in each of these packs that contains it.
fn list_in<K: Key + Copy + Owned>(edit packs: Packs<K>, catalog: Catalog<K>, item: K) {
  holders = catalog.holders.get(item) else return
  for holder, each in holders {
    if edit packs.get(holder) is some(contents) { contents[item] = each }
  }
}

// Tells the openable packs that directly contain an item that it's needed.
fn announce<K: Key + Copy + Owned>(
  edit useful: Counts<K>,
  catalog: Catalog<K>,
  openable: Counts<K>,
  item: K,
) {
  holders = catalog.holders.get(item) else return
  for holder, _ in holders {
    if openable.has(holder) { adjust(edit useful, holder, 1) }
  }
}

// Tells the packs around an item that it's no longer needed.
fn retire<K: Key + Copy + Owned>(
  edit useful: Counts<K>,
  catalog: Catalog<K>,
  missing: Counts<K>,
  openable: ProofOnly<Counts<K>>,
  item: K,
) {
  spec packs = catalog.packs

  proved require every pack: K {
    count_of(useful, pack)
      == if openable.has(pack) {
        needed_kinds(packs, missing, useful, pack) + one_if_inside(packs, pack, item)
      } else {
        0
      }
  }

  claim every pack: K {
    count_of(useful, pack)
      == if openable.has(pack) { needed_kinds(packs, missing, useful, pack) } else { 0 }
  }

  claim every pack, _ in useful { (old useful).has(pack) }

  var unneeded: List<K> = [item]
  while unneeded.pop() is some(key) {
    invariant every pack, _ in useful { (old useful).has(pack) }
    invariant every pack: K {
      count_of(useful, pack)
        == if openable.has(pack) {
          needed_kinds(packs, missing, useful, pack) + kinds_inside(packs, pack, unneeded)
        } else {
          0
        }
    }

    holders = catalog.holders.get(key) else continue
    for holder, _ in holders {
      invariant every pack, _ in useful { (old useful).has(pack) }
      invariant every pack: K {
        count_of(useful, pack)
          == if openable.has(pack) {
            needed_kinds(packs, missing, useful, pack)
              + kinds_inside(packs, pack, unneeded)
              + if _rest.has(pack) { 1 } else { 0 }
          } else {
            0
          }
      }

      if not useful.has(holder) { continue }
      spec before = useful
      adjust(edit useful, holder, -1)
      proof one_item_differs(packs, missing, before, missing, useful, holder)
      if not missing.has(holder) and not useful.has(holder) { unneeded.push(holder) }
    }
  }
}

// How many kinds of a pack's direct contents are missing, or worth opening.
spec fn needed_kinds<K: Key + Copy>(
  packs: Packs<K>,
  missing: Counts<K>,
  useful: Counts<K>,
  pack: K,
) -> Int {
  claim result >= 0

  contents = packs.get(pack) else return 0
  contents.entry_list().count(entry => missing.has(entry.key) or useful.has(entry.key))
}
