// What each kind of pack contains. A key that isn't defined here is a basic item.

part catalog_renaming, proofs/catalog, proofs/catalog_renaming

import ./counts {
  Counts, Packs, Positive, adjust, adjust_all, are_totals, count_of, directly_inside, held,
  held_is_directly_inside, more_packs_hold_more, quantity, room_for, sum_of_products,
}
import ./keys { move_count }
import ./order { Order }
import ./pile { Pile }
import ./problem { Problem }
import ./renames { are_packs_renamed, former_key, merged, swapped }

pub type Catalog<K: Key + Copy + Owned> {
  pub readonly packs: Packs<K> = Map(),
  // The packs that directly contain each item, and how many are in one of each. Until a plan opens
  // a pack, it goes by these and not by the pack's contents, which may be a very long list.
  pub readonly holders: Map<K, Counts<K>> = Map(),
  // The order in which the packs were defined, except that each comes after the packs inside it.
  order: Order<K>,
}
  // No pack contains itself, directly or through others, since it outranks all that it contains.
  claim every pack, contents in @packs {
    every item, _ in contents { @order.rank(item) < @order.rank(pack) }
  }
  claim every key: K { @order.ranks.has(key) == @packs.has(key) }
  claim are_holders(@packs, @holders)

pub fn Catalog.new() -> Catalog<K> {
  claim result.packs.is_empty()

  Catalog { order: Order.new() }
}

// A basic item's rank is 0.
pub fn Catalog.rank(self, key: K) -> Int { @order.rank(key) }

// Whether these are all different, and none comes after a pack that it's in.
pub spec fn Catalog.is_innermost_first(self, keys: [K]) -> Bool {
  every j in 0..keys.size {
    every i in 0..j { keys[i] != keys[j] and @rank(keys[i]) <= @rank(keys[j]) }
  }
}

// Whether a pack has this item in it, at any depth.
pub spec fn Catalog.has_inside(self, pack: K, item: K) -> Bool {
  decreases @rank(pack)

  contents = @packs.get(pack) else return false
  any inner, _ in contents { inner == item or @has_inside(inner, item) }
}

// How many of an item there are among these items and inside them, at any depth.
pub spec fn Catalog.total_in(self, items: Counts<K>, item: K) -> Int {
  opaque

  claim result >= count_of(items, item)

  @total_in_first(items, item, @packs.size)
}

// The same, leaving out those that are directly inside any but the first few kinds of pack.
spec fn Catalog.total_in_first(self, items: Counts<K>, item: K, kinds: Int) -> Int {
  require 0 <= kinds <= @packs.size
  decreases (@depth(item), kinds)
  claim result >= count_of(items, item)

  if kinds == 0 { return count_of(items, item) }
  pack = @packs.entry_list()[kinds - 1].key
  each = quantity(@packs, pack, item)
  inside = if each > 0 { @total_in_first(items, pack, @packs.size) * each } else { 0 }
  @total_in_first(items, item, kinds - 1) + inside
}

// Defines a pack, or replaces its definition.
pub fn Catalog.define(edit self, pack: K, contents: Counts<K>) fails Problem<K> {
  claim if fails { identical(self, old self) }
  claim if succeeds { identical(@packs.get(pack), some(contents)) }
  claim every other: K {
    other == pack or identical(@packs.get(other), (old @packs).get(other))
  }

  // An empty pack would vanish when it was opened, and could be repacked from nothing.
  if contents.is_empty() { fail :empty_pack(pack) }

  outer = @with_outer_packs([pack])
  for item, _ in contents {
    if outer.has(item) { fail :contains_itself(@cycle(pack, item, outer)) }
  }

  // The pack and those around it go to the end of the order, behind its new contents.
  @order.move_to_end(outer)

  if @packs.get(pack) is some(before) { unlist(edit @holders, pack, before) }
  enlist(edit @holders, pack, contents)
  @packs[pack] = contents
}

// Counts these items and all that's inside them, at any depth.
pub fn Catalog.totals_of(self, items: Counts<K>) -> Counts<K> fails Problem<K> {
  claim if succeeds { are_totals(@packs, items, result) }
  claim if fails {
    any item: K { @total_in(items, item) > Int.max_value() }
  }

  var totals = Counts<K>(), uncounted = Pile<K>.new()
  @pile_up(edit uncounted, items, 1)
  while uncounted.take_outermost() is some((key, count)) {
    invariant every item: K {
      count_of(totals, item) + count_of(uncounted.counts, item)
        == count_of(items, item) + held(@packs, totals, item)
    }

    invariant every item: K {
      count_of(totals, item) + count_of(uncounted.counts, item) <= @total_in(items, item)
    }

    adjust(edit totals, key, count)
    prove every item: K {
      count_of(items, item) + held(@packs, totals, item) <= @total_in(items, item)
    } by {
      @stays_within_total(items, totals, item)
    }

    if @packs.get(key) is some(contents) { @pile_up(edit uncounted, contents, count) }
  }

  totals
}

// Adds a multiple of these items to a pile.
pub fn Catalog.pile_up(self, edit pile: Pile<K>, items: Counts<K>, times: Positive)
    fails Problem<K> {
  claim if succeeds {
    every item: K {
      count_of(pile.counts, item) == count_of(old pile.counts, item) + times * count_of(items, item)
    }
  }

  claim if fails {
    any item: K {
      count_of(old pile.counts, item) + times * count_of(items, item) > Int.max_value()
    }
  }

  claim if fails problem { problem is :too_many(_) }
  claim if (old pile).is_ranked_by(self) { pile.is_ranked_by(self) }

  for key, count in items {
    if times > room_for(pile.counts, key) / count { fail :too_many(key) }
    pile.add(key, times * count, @rank(key))
  }
}

// How many of an item are directly inside these packs.
pub fn Catalog.held_in(self, packs: Counts<K>, item: K) -> Int {
  claim result == held(@packs, packs, item)

  if packs.is_empty() { return 0 }
  holders = @holders.get(item) else return 0
  prove every pack: K { count_of(holders, pack) == quantity(@packs, pack, item) }
  sum_of_products(packs, holders)
}

// Returns these items and every pack that has one of them inside, at any depth, nearest first.
pub fn Catalog.with_outer_packs(self, items: [K]) -> Set<K> {
  claim every key: K {
    result.has(key) == any item in items { key == item or @has_inside(key, item) }
  }

  claim every pack, contents in @packs {
    every item, _ in contents {
      if result.has(item) { result.has(pack) }
    }
  }

  outer = @search_outward(items, _ => true)
  prove every item in items {
    every key: K {
      if @has_inside(key, item) { outer.has(key) }
    }
  } by {
    @has_all_around(outer, key, item)
  }

  outer
}

// The same, except that it leaves out any pack that doesn't matter, and doesn't look around that.
pub fn Catalog.search_outward(self, items: [K], matters: pure fn(K) -> Bool) -> Set<K> {
  claim every item in items { result.has(item) }
  claim every pack, contents in @packs {
    every item, _ in contents {
      if result.has(item) and matters(pack) { result.has(pack) }
    }
  }

  claim every key in result {
    any item in items { key == item or (@has_inside(key, item) and matters(key)) }
  }

  var found = Set.of(items), done = 0
  while done < found.size {
    invariant every key in found {
      any item in items { key == item or (@has_inside(key, item) and matters(key)) }
    }

    invariant 0 <= done <= found.size and every item in items { found.has(item) }
    invariant every at in 0..done {
      every pack: K {
        if listed(@holders, found.key_at(at), pack) > 0 and matters(pack) { found.has(pack) }
      }
    }

    if @holders.get(found.key_at(done)) is some(holders) { add_keys(edit found, holders, matters) }
    done += 1
  }

  found
}

fn add_keys<K: Key + Copy + Owned>(
  edit keys: Set<K>,
  counts: Counts<K>,
  matters: pure fn(K) -> Bool,
) {
  claim every key: K {
    keys.has(key) == ((old keys).has(key) or (counts.has(key) and matters(key)))
  }

  claim keys.size >= old keys.size
    and every at in 0..old keys.size { keys.key_at(at) == (old keys).key_at(at) }

  for key, _ in counts {
    if matters(key) { keys.add(key) }
  }
}

// The chain from `pack` back to itself that there would be if it contained `item`, which is among
// `outer`, the pack and those around it.
fn Catalog.cycle(self, pack: K, item: K, outer: Set<K>) -> List<K> {
  var chain: List<K> = [pack, item], last = item
  while last != pack {
    last = @packs[last].keys().first_where(inner => outer.has(inner))
      else panic("a pack is only in `outer` because something inside it is")
    chain.push(last)
  }

  chain
}

// Lists a pack as a holder of each of these items.
fn enlist<K: Key + Copy + Owned>(edit holders: Map<K, Counts<K>>, pack: K, contents: Counts<K>) {
  claim every item: K {
    every other: K {
      listed(holders, item, other)
        == if other == pack and contents.has(item) {
          count_of(contents, item)
        } else {
          listed(old holders, item, other)
        }
    }
  }

  for added, each in contents {
    invariant every item: K {
      every other: K {
        listed(holders, item, other)
          == if other == pack and contents.has(item) and not _rest.has(item) {
            count_of(contents, item)
          } else {
            listed(old holders, item, other)
          }
      }
    }

    holders.get_or_insert(added, Map()).set(pack, each)
  }
}

fn unlist<K: Key + Copy + Owned>(edit holders: Map<K, Counts<K>>, pack: K, contents: Counts<K>) {
  claim every item: K {
    every other: K {
      listed(holders, item, other)
        == if other == pack and contents.has(item) { 0 } else { listed(old holders, item, other) }
    }
  }

  for removed, _ in contents {
    invariant every item: K {
      every other: K {
        listed(holders, item, other)
          == if other == pack and contents.has(item) and not _rest.has(item) {
            0
          } else {
            listed(old holders, item, other)
          }
      }
    }

    if edit holders.get(removed) is some(packs) { packs.swap_remove(pack) }
  }
}

// How many of an item `holders` says that a pack has.
spec fn listed<K: Key>(holders: Map<K, Counts<K>>, item: K, pack: K) -> Int {
  if holders.get(item) is some(packs) { count_of(packs, pack) } else { 0 }
}

spec fn are_holders<K: Key>(packs: Packs<K>, holders: Map<K, Counts<K>>) -> Bool {
  every item: K {
    every pack: K { listed(holders, item, pack) == quantity(packs, pack, item) }
  }
}
