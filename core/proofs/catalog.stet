part of catalog

// Going outward through packs makes this smaller, so it bounds an induction.
pub spec fn Catalog.depth(self, key: K) -> Int {
  claim result >= 0
  claim every pack: K {
    quantity(@packs, pack, key) == 0 or @order.last_rank - @rank(pack) < result
  }

  @order.last_rank - @rank(key)
}

pub proof fn Catalog.total_in_adds_up(self, items: Counts<K>, item: K) {
  claim @total_in(items, item)
    == count_of(items, item) + directly_inside(@packs, pack => @total_in(items, pack), item)

  @first_add_up(items, item, @packs.size)
}

proof fn Catalog.first_add_up(self, items: Counts<K>, item: K, kinds: Int) {
  require 0 <= kinds <= @packs.size
  decreases kinds
  claim @total_in_first(items, item, kinds)
    == count_of(items, item) + @packs.entry_list()[..kinds]
      .sum(entry => @total_in(items, entry.key) * count_of(entry.value, item))

  if kinds > 0 { @first_add_up(items, item, kinds - 1) }
}

// There's only one set of totals.
pub proof fn Catalog.totals_are_unique(self, items: Counts<K>, totals: Counts<K>, item: K) {
  require are_totals(@packs, items, totals)
  decreases @depth(item)
  claim count_of(totals, item) == @total_in(items, item)

  prove every pack: K {
    if quantity(@packs, pack, item) > 0 { count_of(totals, pack) == @total_in(items, pack) }
  } by {
    @totals_are_unique(items, totals, pack)
  }

  @total_in_adds_up(items, item)
  held_is_directly_inside(@packs, totals, item)
  more_packs_hold_more(@packs, pack => count_of(totals, pack), pack => @total_in(items, pack), item)
  more_packs_hold_more(@packs, pack => @total_in(items, pack), pack => count_of(totals, pack), item)
}

pub proof fn Catalog.more_items_total_more(self, fewer: Counts<K>, more: Counts<K>, item: K) {
  require every key: K { count_of(fewer, key) <= count_of(more, key) }
  decreases @depth(item)
  claim @total_in(fewer, item) <= @total_in(more, item)

  prove every pack: K {
    if quantity(@packs, pack, item) > 0 { @total_in(fewer, pack) <= @total_in(more, pack) }
  } by {
    @more_items_total_more(fewer, more, pack)
  }

  @total_in_adds_up(fewer, item)

  // Both totals add up over the same outer packs.
  @total_in_adds_up(more, item)
  more_packs_hold_more(@packs, pack => @total_in(fewer, pack), pack => @total_in(more, pack), item)
}

pub proof fn Catalog.is_not_inside_itself(self, pack: K) {
  claim not @has_inside(pack, pack)

  @outranks_contents(pack, pack)
}

pub proof fn Catalog.outranks_contents(self, pack: K, item: K) {
  decreases @rank(pack)
  claim if @has_inside(pack, item) { @rank(item) < @rank(pack) }

  if @packs.get(pack) is some(contents) {
    prove every inner, _ in contents {
      not @has_inside(inner, item) or @rank(item) < @rank(inner)
    } by {
      @outranks_contents(inner, item)
    }
  }
}

// A set that has the holders of everything in it has every pack around those, at any depth.
proof fn Catalog.has_all_around(self, outer: Set<K>, pack: K, item: K) {
  require outer.has(item) and every holder, contents in @packs {
    every inner, _ in contents {
      if outer.has(inner) { outer.has(holder) }
    }
  }

  decreases @rank(pack)
  claim if @has_inside(pack, item) { outer.has(pack) }

  if @packs.get(pack) is some(contents) {
    prove every inner, _ in contents { not @has_inside(inner, item) or outer.has(inner) } by {
      @has_all_around(outer, inner, item)
    }
  }
}

// What's in an inner pack is inside the outer one too.
proof fn Catalog.has_inner_contents(self, pack: K, holder: K, item: K) {
  require quantity(@packs, holder, item) > 0
  decreases @rank(pack)
  claim if pack == holder or @has_inside(pack, holder) { @has_inside(pack, item) }

  if @packs.get(pack) is some(contents) {
    prove every inner, _ in contents {
      if inner == holder or @has_inside(inner, holder) { @has_inside(inner, item) }
    } by {
      @has_inner_contents(inner, holder, item)
    }
  }
}

// If none of these items has a key inside, its total is just how many are listed.
pub proof fn Catalog.none_is_inside(self, items: Counts<K>, item: K) {
  require every pack, _ in items { not @has_inside(pack, item) }
  decreases @depth(item)
  claim @total_in(items, item) == count_of(items, item)

  prove every holder: K {
    if quantity(@packs, holder, item) > 0 { @total_in(items, holder) == 0 }
  } by {
    prove every pack, _ in items { pack != holder and not @has_inside(pack, holder) } by {
      @has_inner_contents(pack, holder, item)
    }

    @none_is_inside(items, holder)
  }

  @total_in_adds_up(items, item)
  more_packs_hold_more(@packs, pack => @total_in(items, pack), _ => 0, item)
}

// A key that no pack lists is inside none.
pub proof fn Catalog.is_inside_none(self, pack: K, item: K) {
  require every holder: K { quantity(@packs, holder, item) == 0 }
  decreases @rank(pack)
  claim not @has_inside(pack, item)

  if @packs.get(pack) is some(contents) {
    prove every inner, _ in contents { not @has_inside(inner, item) } by {
      @is_inside_none(inner, item)
    }
  }
}

// Counting what's in the packs that have been counted so far never goes past the total.
proof fn Catalog.stays_within_total(self, items: Counts<K>, counted: Counts<K>, item: K) {
  require every key: K { count_of(counted, key) <= @total_in(items, key) }
  claim count_of(items, item) + held(@packs, counted, item) <= @total_in(items, item)

  @total_in_adds_up(items, item)
  held_is_directly_inside(@packs, counted, item)
  more_packs_hold_more(
    @packs,
    pack => count_of(counted, pack),
    pack => @total_in(items, pack),
    item,
  )
}
