// What a bag has. Every change to a count goes through here.

part proofs/stock

import ./catalog { Catalog }
import ./counts {
  Counts, Packs, adjust, adjust_all, are_totals, count_of, held, quantity, room_for,
}
import ./keys { move_count }
import ./problem { Problem }
import ./renames { are_packs_renamed, held_after_rename, is_count_moved, merged, swapped }

// The totals are kept up to date, so that they're quick to read. Since `add` refuses a total that
// wouldn't fit in an Int, no later count can overflow.
pub type Stock<K: Key + Copy + Owned> {
  pub readonly catalog: Catalog<K>,
  pub readonly loose: Counts<K>,
  pub readonly totals: Counts<K>,
}
  // An item's total is what's loose plus what's inside packs, at any depth.
  claim are_totals(@catalog.packs, @loose, @totals)

pub fn Stock.new() -> Stock<K> {
  Stock { catalog: Catalog.new(), loose: Map(), totals: Map() }
}

pub fn Stock.define(edit self, pack: K, contents: Counts<K>) fails Problem<K> {
  claim if fails { identical(self, old self) }
  claim identical(@totals, old @totals)

  if @catalog.packs.get(pack) == contents { return }
  if @totals.has(pack) { fail :in_stock(pack) }
  @catalog.define(pack, contents)
}

pub fn Stock.is_in_use(self, key: K) -> Bool { @catalog.mentions(key) or @totals.has(key) }

pub fn Stock.rename(edit self, old_key: K, new_key: K) fails Problem<K> {
  spec sealed = (old self).new_packs(old_key, new_key)

  proved require old_key != new_key
  claim succeeds == (old self).can_merge(old_key, new_key, sealed)
  claim if fails { identical(self, old self) }
  claim if succeeds {
    are_packs_renamed(old @catalog.packs, @catalog.packs, old_key, new_key)
      and is_count_moved(old @loose, @loose, old_key, new_key)
  }

  claim if succeeds {
    every item: K {
      count_of(@totals, item) == (old self).merged_total(old_key, new_key, sealed, item)
    }
  }

  @catalog.check_rename(old_key, new_key)
  if count_of(@totals, old_key) > room_for(@totals, new_key) { fail :too_many(new_key) }
  gained = @gained_by_merging(old_key, new_key)
  @check_room(gained)

  @catalog.rename(old_key, new_key)
  move_count(edit @loose, old_key, new_key)
  move_count(edit @totals, old_key, new_key)
  adjust_all(edit @totals, gained, 1)
  prove every item: K {
    count_of(@totals, item) == count_of(@loose, item) + held(@catalog.packs, @totals, item)
  } by {
    totals_still_add_up(old self, @catalog.packs, @loose, @totals, gained, old_key, new_key, item)
  }
}

// If a basic item is merged with a pack, all of it becomes sealed packs. This counts them.
pub fn Stock.new_packs(self, a: K, b: K) -> Counts<K> {
  spec packs = @catalog.packs

  claim every key: K {
    other = swapped(key, a, b)
    count_of(result, key)
      == if packs.has(key) and not packs.has(other) { count_of(@totals, other) } else { 0 }
  }

  var sealed = Counts<K>()
  if @catalog.pack_and_other(a, b) is some((pack, other)) {
    adjust(edit sealed, pack, count_of(@totals, other))
  }

  sealed
}

// What's inside those, at any depth.
fn Stock.gained_by_merging(self, old_key: K, new_key: K) -> Counts<K> fails Problem<K> {
  spec sealed = @new_packs(old_key, new_key)

  proved require @catalog.can_merge(old_key, new_key)
  claim if fails {
    any item: K {
      item != old_key and item != new_key and @catalog.total_in(sealed, item) > Int.max_value()
    }
  }

  claim if succeeds { @is_gain(result, old_key, new_key) }
  claim if succeeds {
    every item: K {
      item == old_key
        or item == new_key
        or count_of(result, item) == @catalog.total_in(sealed, item)
    }
  }

  packs = @new_packs(old_key, new_key)
  prove every item: K {
    if item == old_key or item == new_key {
      @catalog.total_in(packs, item) == count_of(packs, item)
    }
  } by {
    @catalog.is_not_inside_itself(item)
    @catalog.none_is_inside(packs, item)
  }

  var gained = @catalog.totals_of(packs)
  prove every item: K { count_of(gained, item) == @catalog.total_in(packs, item) } by {
    @catalog.totals_are_unique(packs, gained, item)
  }

  adjust_all(edit gained, packs, -1)
  gained
}

fn Stock.check_room(self, gained: Counts<K>) fails Problem<K> {
  claim succeeds == every item: K { count_of(gained, item) <= room_for(@totals, item) }

  for item, count in gained {
    if count > room_for(@totals, item) { fail :too_many(item) }
  }
}

pub fn Stock.add(edit self, items: Counts<K>) fails Problem<K> {
  claim if fails { identical(self, old self) }
  claim if succeeds {
    every item: K {
      count_of(@loose, item) == count_of(old @loose, item) + count_of(items, item)
    }
  }

  gained = @catalog.totals_of(items)
  @check_room(gained)
  adjust_all(edit @loose, items, 1)
  adjust_all(edit @totals, gained, 1)
}

pub fn Stock.remove(edit self, items: Counts<K>) {
  proved require every item: K { count_of(items, item) <= count_of(@loose, item) }

  claim every item: K {
    count_of(@totals, item) == count_of(old @totals, item) - @catalog.total_in(items, item)
  }

  claim every item: K {
    count_of(@loose, item) == count_of(old @loose, item) - count_of(items, item)
  }

  lost = @catalog.totals_of(items) catch _ { panic("the bag's own totals fit in an Int") }

  // Only loose items leave, so what's lost is within the bag's totals.
  prove every item: K {
    @catalog.total_in(items, item) == count_of(lost, item) <= count_of(@totals, item)
  } by {
    // `lost` is the total of the items, as `@totals` is of all that's loose.
    @catalog.totals_are_unique(items, lost, item)
    @catalog.totals_are_unique(@loose, @totals, item)
    @catalog.more_items_total_more(items, @loose, item)
  }

  adjust_all(edit @loose, items, -1)
  adjust_all(edit @totals, lost, -1)
}

// Replaces loose packs with their contents.
pub fn Stock.open(edit self, pack: K, count: Int) {
  require @catalog.packs.has(pack)
  proved require 0 <= count <= count_of(@loose, pack)
  claim every item: K {
    count_of(@loose, item)
      == count_of(old @loose, item)
        + if item == pack { -count } else { count * quantity(@catalog.packs, pack, item) }
  }

  claim every item: K {
    count_of(@totals, item) == count_of(old @totals, item) - if item == pack { count } else { 0 }
  }

  adjust(edit @loose, pack, -count)
  adjust(edit @totals, pack, -count)
  adjust_all(edit @loose, @catalog.packs[pack], count)
}

// Makes loose packs from their loose contents.
pub fn Stock.repack(edit self, pack: K, count: Int) {
  require @catalog.packs.has(pack)
  proved require count >= 0 and every item: K {
    count * quantity(@catalog.packs, pack, item) <= count_of(@loose, item)
  }

  claim every item: K {
    count_of(@loose, item)
      == count_of(old @loose, item)
        + if item == pack { count } else { -count * quantity(@catalog.packs, pack, item) }
  }

  claim every item: K {
    count_of(@totals, item) == count_of(old @totals, item) + if item == pack { count } else { 0 }
  }

  adjust(edit @loose, pack, count)
  adjust(edit @totals, pack, count)
  adjust_all(edit @loose, @catalog.packs[pack], -count)
}

// An item's total once two keys are one, where `sealed` is what `new_packs` returns for them.
pub spec fn Stock.merged_total(self, old_key: K, new_key: K, sealed: Counts<K>, item: K) -> Int {
  merged(key => count_of(@totals, key), old_key, new_key, item)
    + if item == old_key or item == new_key { 0 } else { @catalog.total_in(sealed, item) }
}

// Whether the definitions let two keys be one, and every count would then fit in an Int.
pub spec fn Stock.can_merge(self, old_key: K, new_key: K, sealed: Counts<K>) -> Bool {
  @catalog.can_merge(old_key, new_key)
    and @catalog.can_count_as_one(old_key, new_key)
    and every item: K {
      @merged_total(old_key, new_key, sealed, item) <= Int.max_value()
    }
}
