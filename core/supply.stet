// How many of each item can be taken from stock, loose or by opening packs.
//
// Items are taken outermost first. So by an item's turn, it's settled which of the packs around it
// are taken whole, and the rest may be opened. Those packs are only looked at if too little is
// loose, and then just once, however many items they hold.

import ./counts { Counts, Positive, adjust, adjust_all, count_of, room_for }
import ./limits { most_unkept }
import ./openings { Purpose }
import ./stock { Stock }

pub type Supply<K: Key + Copy + Owned> {
  pub readonly stock: read Stock<K>,
  pub readonly kept: read Counts<K>,
  pub readonly purpose: Purpose<K>,
  pub readonly taken: Counts<K> = Map(),
  // The kinds of pack that the counts below cover.
  counted: Set<K> = Set(),
  // What would come out of them, if every one were opened that could be.
  coming_out: Counts<K> = Map(),
  // What's directly inside those that are taken, by themselves or inside others.
  taken_inside: Counts<K> = Map(),
  // What would stay in the bag of the things on the shopping list, and what's inside those. More
  // than an Int holds is counted as the largest Int, which is enough for any number to keep sealed.
  bought: Counts<K> = Map(),
}

pub fn Supply.new(stock: Stock<K>, kept: Counts<K>, purpose: Purpose<K>) -> Supply<K> {
  from stock, kept

  Supply { stock, kept, purpose }
}

// Takes as many of these items as can be had, and returns how many more it would take.
pub fn Supply.draw(edit self, item: K, count: Int) -> Int {
  loose = count_of(@stock.loose, item)
  if count > loose and count_of(@stock.totals, item) > loose {
    for pack in reverse @uncounted_around(item) { @count_openable(pack) }
  }

  found = min(count, loose + count_of(@coming_out, item))
  adjust(edit @taken, item, found)
  count - found
}

// Carries on as if these items had been added and then taken. In an assembly they'd stay in the bag
// and count as kept sealed, so others could be opened in their place.
pub fn Supply.buy(edit self, item: K, count: Positive) {
  if @purpose is :assemble(_) { add_up_to_max(edit @bought, item, count) }
}

// The packs that have this item inside, at any depth, and haven't been counted. Innermost first.
fn Supply.uncounted_around(self, item: K) -> List<K> {
  catalog = @stock.catalog
  var found = Set.of([item]), done = 0
  while done < found.size {
    if catalog.holders.get(found.key_at(done)) is some(holders) {
      for holder in holders {
        // A kind that's out of stock only matters if it could be bought, or be in something that
        // is.
        matters = @stock.totals.has(holder) or not @bought.is_empty()
        if matters and not @counted.has(holder) { found.add(holder) }
      }
    }

    done += 1
  }

  found.keys().filter(key => key != item).sorted_by(pack => catalog.rank(pack))
}

// Counts a kind of pack, once those around it have been.
fn Supply.count_openable(edit self, pack: K) {
  @counted.add(pack)
  taken = count_of(@taken, pack)
  spare = count_of(@stock.loose, pack) + count_of(@coming_out, pack) - taken
  gone = taken + count_of(@taken_inside, pack)
  bought = count_of(@bought, pack)
  kept = max(0, count_of(@kept, pack) - bought)
  openable = min(spare, most_unkept(@purpose, pack, count_of(@stock.totals, pack), gone, kept))

  contents = @stock.catalog.packs[pack]
  if openable > 0 { adjust_all(edit @coming_out, contents, openable) }
  if gone > 0 { adjust_all(edit @taken_inside, contents, gone) }
  if bought > 0 {
    for item, each in contents {
      add_up_to_max(edit @bought, item, bought.saturating_mul(each))
    }
  }
}

fn add_up_to_max<K: Key + Copy + Owned>(edit counts: Counts<K>, key: K, count: Positive) {
  adjust(edit counts, key, min(count, room_for(counts, key)))
}
