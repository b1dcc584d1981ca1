// What a bag has. Every change to a count goes through here.

import ./catalog { Catalog }
import ./counts { Counts, adjust, adjust_all, are_totals, count_of, quantity, room_for }
import ./keys { move_count }
import ./problem { Problem }

// The totals are kept up to date, so that they're quick to read. Since `add` refuses a total that
// wouldn't fit in an Int, no later count can overflow.
pub type Stock<K: Key + Copy + Owned> {
  pub readonly catalog: Catalog<K>,
  pub readonly loose: Counts<K>,
  pub readonly totals: Counts<K>,
}
  // An item's total is what's loose plus what's inside packs, at any depth.
  claim are_totals(@catalog.packs, @loose, @totals)

pub fn Stock.new() -> Stock<K> {
  Stock { catalog: Catalog.new(), loose: Map(), totals: Map() }
}

pub fn Stock.define(edit self, pack: K, contents: Counts<K>) fails Problem<K> {
  claim if fails { identical(self, old self) }
  claim identical(@totals, old @totals)

  if @catalog.packs.get(pack) == contents { return }
  if @totals.has(pack) { fail :in_stock(pack) }
  @catalog.define(pack, contents)
}

pub fn Stock.is_in_use(self, key: K) -> Bool { @catalog.mentions(key) or @totals.has(key) }

pub fn Stock.rename(edit self, old_key: K, new_key: K) fails Problem<K> {
  @catalog.check_rename(old_key, new_key)
  if count_of(@totals, old_key) > room_for(@totals, new_key) { fail :too_many(new_key) }
  gained = @gained_by_merging(old_key, new_key)
  @check_room(gained)

  @catalog.rename(old_key, new_key)
  move_count(edit @loose, old_key, new_key)
  move_count(edit @totals, old_key, new_key)
  adjust_all(edit @totals, gained, 1)
}

// If a basic item is merged with a pack, all of it becomes sealed packs. This is what's in those.
fn Stock.gained_by_merging(self, old_key: K, new_key: K) -> Counts<K> fails Problem<K> {
  (pack, other) = @catalog.pack_and_other(old_key, new_key) else return Map()
  var sealed = Counts<K>()
  adjust(edit sealed, pack, count_of(@totals, other))
  var gained = @catalog.totals_of(sealed)
  gained.swap_remove(pack)
  gained
}

fn Stock.check_room(self, gained: Counts<K>) fails Problem<K> {
  for item, count in gained {
    if count > room_for(@totals, item) { fail :too_many(item) }
  }
}

pub fn Stock.add(edit self, items: Counts<K>) fails Problem<K> {
  claim if fails { identical(self, old self) }
  claim if succeeds {
    every item: K {
      count_of(@loose, item) == count_of(old @loose, item) + count_of(items, item)
    }
  }

  gained = @catalog.totals_of(items)
  @check_room(gained)
  adjust_all(edit @loose, items, 1)
  adjust_all(edit @totals, gained, 1)
}

pub fn Stock.remove(edit self, items: Counts<K>) {
  proved require every item: K { count_of(items, item) <= count_of(@loose, item) }

  claim every item: K {
    count_of(@totals, item) == count_of(old @totals, item) - @catalog.total_in(items, item)
  }

  claim every item: K {
    count_of(@loose, item) == count_of(old @loose, item) - count_of(items, item)
  }

  claim any gone: Counts<K> {
    are_totals(@catalog.packs, items, gone) and every item: K {
      count_of(@totals, item) == count_of(old @totals, item) - count_of(gone, item)
    }
  }

  lost = @catalog.totals_of(items) catch _ { panic("the bag's own totals fit in an Int") }

  // Only loose items leave, so what's lost is within the bag's totals.
  prove every item: K {
    @catalog.total_in(items, item) == count_of(lost, item) <= count_of(@totals, item)
  } by {
    // `lost` is the total of the items, as `@totals` is of all that's loose.
    @catalog.totals_are_unique(items, lost, item)
    @catalog.totals_are_unique(@loose, @totals, item)
    @catalog.more_items_total_more(items, @loose, item)
  }

  adjust_all(edit @loose, items, -1)
  adjust_all(edit @totals, lost, -1)
}

// Replaces loose packs with their contents. A negative count does the opposite, and repacks.
pub fn Stock.open(edit self, pack: K, count: Int) {
  require @catalog.packs.has(pack)

  // Whatever is used up has to be loose.
  proved require count <= count_of(@loose, pack)
  proved require every item: K {
    count_of(@loose, item) + count * quantity(@catalog.packs, pack, item) >= 0
  }

  claim every item: K {
    count_of(@loose, item)
      == count_of(old @loose, item)
        + if item == pack { -count } else { count * quantity(@catalog.packs, pack, item) }
  }

  claim every item: K {
    count_of(@totals, item) == count_of(old @totals, item) - if item == pack { count } else { 0 }
  }

  adjust(edit @loose, pack, -count)
  adjust(edit @totals, pack, -count)
  adjust_all(edit @loose, @catalog.packs[pack], count)
}
