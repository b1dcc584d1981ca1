// How many of each item can be taken from stock, loose or by opening packs.
//
// Items are taken outermost first. So by an item's turn, it's settled which of the packs around it
// are taken whole, and the rest may be opened. Those packs are only looked at if too little is
// loose, and then just once, however many items they hold.

part proofs/supply

import ./counts {
  Counts, Positive, adjust, count_of, held, held_is_directly_inside, more_packs_hold_more, quantity,
  room_for,
}
import ./limits { Limits }
import ./openings {
  Batch, Purpose, can_follow, count_in, counts_are_not_negative, frees_enough, meets,
  one_more_can_follow, released, released_is_directly_inside, totals_cover,
}
import ./stock { Stock }

pub type Supply<K: Key + Copy + Owned> {
  pub readonly stock: read Stock<K>,
  pub readonly kept: read Counts<K>,
  pub readonly purpose: Purpose<K>,
  pub readonly taken: Counts<K> = Map(),
  // The kinds of pack that `limits` covers.
  pub readonly counted: Set<K> = Set(),
  limits: Limits<K> = Limits {},
  // What would stay in the bag of the things on the shopping list, and what's inside those. More
  // than an Int holds is counted as the largest Int, which is enough for any number to keep sealed.
  bought: Counts<K> = Map(),
  // The limits' `openable` and `leaving` as lists, outermost first.
  pub readonly openings: ProofOnly<List<Batch<K>>> = proof_only([]),
  pub readonly leaving: ProofOnly<List<Batch<K>>> = proof_only([]),
}
  claim can_follow(@stock, @openings) and frees_enough(@stock, @taken, @openings)
  claim every item: K {
    held(@stock.catalog.packs, @limits.openable, item)
        == released(@stock.catalog.packs, @openings, item)
      and held(@stock.catalog.packs, @limits.leaving, item)
        == released(@stock.catalog.packs, @leaving, item)
  }
  claim every pack: K {
    @counted.has(pack) or not (@limits.openable.has(pack) or @limits.leaving.has(pack))
  }
  claim @openings.size <= @counted.size and every pack: K { @has_right_counts(pack) }
  claim every method {
    identical(@stock, old @stock)
      and identical(@kept, old @kept)
      and identical(@purpose, old @purpose)
  }

pub fn Supply.new(stock: Stock<K>, kept: Counts<K>, purpose: Purpose<K>) -> Supply<K> {
  from stock, kept

  claim identical(result.stock, stock)
    and identical(result.kept, kept)
    and identical(result.purpose, purpose)
  claim result.taken.is_empty() and result.counted.is_empty() and result.has_bought_nothing()

  Supply { stock, kept, purpose }
}

// Takes as many of these items as can be had, and returns how many more it would take.
pub fn Supply.draw(edit self, item: K, count: Positive) -> Int {
  proved require not @counted.has(item) and not @taken.has(item)
  claim 0 <= result <= count and (result == 0 or @is_used_up(item))
  claim every key: K {
    count_of(@taken, key) == if key == item { count - result } else { count_of(old @taken, key) }
  }

  claim every key: K { @is_used_up(key) or not (old self).is_used_up(key) }
  claim every pack in @counted {
    (old @counted).has(pack) or @stock.catalog.rank(pack) > @stock.catalog.rank(item)
  }

  claim if (old self).has_bought_nothing() { @has_bought_nothing() }

  loose = count_of(@stock.loose, item)
  var found = min(count, loose)
  if count > loose and count_of(@stock.totals, item) > loose {
    @count_packs_around(item)
    found = min(count, loose + @limits.freed(@stock, item))
  }

  prove count <= loose or @is_settled(item)
  proof @only_frees_what_is_inside(item)
  prove count_in(@openings, item) == 0
  prove found == min(count, @spare(item))
  adjust(edit @taken, item, found)
  count - found
}

// Carries on as if these items had been added and then taken. In an assembly they'd stay in the bag
// and count as kept sealed, so others could be opened in their place.
pub fn Supply.buy(edit self, item: K, count: Positive) {
  claim identical(self, Supply { ..old self, bought: @bought })

  if @purpose is :assemble(_) { add_up_to_max(edit @bought, item, count) }
}

fn Supply.count_packs_around(edit self, item: K) {
  claim @has_only_counted_more(old self) and @is_settled(item)
  claim every pack in @counted {
    (old @counted).has(pack) or @stock.catalog.rank(pack) > @stock.catalog.rank(item)
  }

  packs = @uncounted_around(item)
  for at, pack in reverse packs {
    invariant identical(@stock, old @stock)
      and identical(@kept, old @kept)
      and identical(@purpose, old @purpose)
    invariant @has_only_counted_more(old self)
    invariant every key: K {
      @counted.has(key) == ((old @counted).has(key) or packs[at..].has(key))
    }

    prove not packs[at + 1..].has(pack)
    prove every inner in packs[..=at] { quantity(@stock.catalog.packs, inner, pack) == 0 }
    prove every key: K {
      packs[at..].has(key) == (key == pack or packs[at + 1..].has(key))
    }

    bought = count_of(@bought, pack)
    @add_to_limits(pack, bought)
    if bought > 0 { @buy_contents(pack, bought) }
  }
}

// The packs that have this item inside, at any depth, and haven't been counted. Innermost first.
fn Supply.uncounted_around(self, item: K) -> List<K> {
  spec packs = @stock.catalog.packs

  claim @stock.catalog.is_innermost_first(result)
  claim every pack in result {
    packs.has(pack)
      and not @counted.has(pack)
      and @stock.catalog.rank(pack) > @stock.catalog.rank(item)
  }

  claim every key: K {
    every pack, _ in @stock.totals {
      if (key == item or result.has(key)) and quantity(packs, pack, key) > 0 {
        @counted.has(pack) or result.has(pack)
      }
    }
  }

  // A fill searches once for each item, so unlike a withdrawal it stops at the packs that it has
  // counted. A kind that's out of stock only matters if it could be bought, or be in one that is.
  catalog = @stock.catalog
  found = catalog.search_outward([item], pack => {
    (not @bought.is_empty() or @stock.totals.has(pack)) and not @counted.has(pack)
  })

  prove every pack in found { pack == item or catalog.rank(pack) > catalog.rank(item) } by {
    catalog.outranks_contents(pack, item)
  }

  around = found.keys().filter(key => key != item).sorted_by(pack => catalog.rank(pack))
  prove every key: K { around.has(key) == (found.has(key) and key != item) }
  around
}

// Counts a kind of pack, once those around it have been.
fn Supply.add_to_limits(edit self, pack: K, bought: Int) {
  spec packs = old @stock.catalog.packs

  proved require packs.has(pack) and @is_settled(pack) and not @counted.has(pack)
  proved require bought == count_of(@bought, pack)
  claim @has_only_counted_more(old self)
  claim every key: K {
    @counted.has(key) == (key == pack or (old @counted).has(key))
  }

  @counted.add(pack)
  @limits.count(@stock, @kept, @taken, @purpose, pack, bought)

  spec (openable, leaving) = (count_of(@limits.openable, pack), count_of(@limits.leaving, pack))
  prove if openable > 0 {
    can_follow(@stock, @openings + [Batch { pack, count: openable }])
  } by {
    one_more_can_follow(@stock, @openings, Batch { pack, count: openable })
  }

  @openings = proof_only(with_batch(@openings, pack, @limits.openable))
  @leaving = proof_only(with_batch(@leaving, pack, @limits.leaving))
  prove every key: K {
    count_in(@openings, key)
        == count_in(old @openings, key) + (if key == pack { openable } else { 0 })
      and count_in(@leaving, key)
        == count_in(old @leaving, key) + if key == pack { leaving } else { 0 }
  }

  prove every key: K {
    held(packs, @limits.openable, key)
        == held(packs, old @limits.openable, key) + openable * quantity(packs, pack, key)
      and held(packs, @limits.leaving, key)
        == held(packs, old @limits.leaving, key) + leaving * quantity(packs, pack, key)
  }

  prove every key: K {
    held(packs, @limits.openable, key) >= held(packs, old @limits.openable, key)
      and if (old self).is_settled(key) {
        held(packs, @limits.openable, key) == held(packs, old @limits.openable, key)
          and held(packs, @limits.leaving, key) == held(packs, old @limits.leaving, key)
      }
  }
}

// Counts what's directly inside the packs of one kind that are bought.
fn Supply.buy_contents(edit self, pack: K, count: Positive) {
  proved require count == count_of(@bought, pack)
  claim identical(self, Supply { ..old self, bought: @bought })

  for item, each in @stock.catalog.packs[pack] {
    add_up_to_max(edit @bought, item, count.saturating_mul(each))
  }
}

fn add_up_to_max<K: Key + Copy + Owned>(edit counts: Counts<K>, key: K, count: Positive) {
  claim every item: K { count_of(counts, item) >= count_of(old counts, item) }

  adjust(edit counts, key, min(count, room_for(counts, key)))
}
