// Works out which packs to make for a request.
//
// It goes through what's needed from the outermost packs inward. Each kind is taken from stock as
// far as it can be, and the rest are made, which adds their contents to what's needed. One
// withdrawal of all that's taken then gives the openings.

import ./counts { Counts, adjust, to_map }
import ./openings { Batch, Purpose }
import ./pile { Pile }
import ./planner { Plan, Policy }
import ./problem { Problem }
import ./stock { Stock }
import ./supply { Supply }

// Where the items for a request come from.
pub data Sources<K: Key + Owned> { taken: Counts<K>, repacks: List<Batch<K>> }

// Also returns what the plan takes from stock.
pub fn plan<K: Key + Copy + Owned>(
  stock: Stock<K>,
  policy: Policy<K>,
  repackable: Set<K>,
  wanted: Counts<K>,
  purpose: Purpose<K>,
) -> (Plan<K>, Counts<K>) fails Problem<K> {
  Sources { taken, repacks } = sources(stock, policy.kept, repackable, wanted, purpose)
  (Plan { ..planner.plan(stock, policy, taken, purpose), repacks }, taken)
}

pub fn sources<K: Key + Copy + Owned>(
  stock: Stock<K>,
  kept: Counts<K>,
  repackable: Set<K>,
  wanted: Counts<K>,
  purpose: Purpose<K>,
) -> Sources<K> fails Problem<K> {
  catalog = stock.catalog
  var supply = Supply.new(stock, kept, purpose), needed = Pile<K>.new()
  var repacks = List<Batch<K>>(), missing = Counts<K>()
  catalog.pile_up(edit needed, wanted, 1)
  while needed.take_outermost() is some((item, count)) {
    lack = supply.draw(item, count)
    if lack == 0 { continue }
    if repackable.has(item) and catalog.packs.get(item) is some(contents) {
      repacks.push(Batch { pack: item, count: lack })
      catalog.pile_up(edit needed, contents, lack)
    } else {
      adjust(edit missing, item, lack)
      supply.buy(item, lack)
    }
  }

  if not missing.is_empty() { fail :short(to_map(missing)) }
  Sources { taken: supply.taken, repacks: repacks.reversed() }
}
