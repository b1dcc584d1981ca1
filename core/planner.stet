// Works out which packs to open for a request.
//
// The rule is simple when it's put one pack at a time. Loose items are used first. Then each kind
// of loose pack has its turn, and one is opened for as long as something inside it is missing. The
// packs that come out of it are treated in the same way, before another is opened.
//
// Counts can be far too large to go one at a time. So a run of packs that would all be emptied in
// the same way is opened in one step, and only the pack that ends a run is looked at by itself.

import ./catalog { Catalog }
import ./counts { Counts, adjust, adjust_all, count_of, to_map }
import ./needs { Needs }
import ./pile { Pile }
import ./problem { Problem }
import ./stock { Stock }

// Some packs of one kind.
pub data Batch<K: Owned> { pack: K, count: Int }

pub data Plan<K: Key + Owned> {
  // What to open, in order. A kind of pack may appear more than once.
  openings: List<Batch<K>>,
  // What comes out of those packs and stays in the bag, including inner packs that stay sealed.
  leftovers: Map<K, Int>,
}

// How many packs of each kind are opened altogether.
pub fn Plan.opened<K: Key + Copy + Owned>(self) -> Map<K, Int> {
  var counts = Map<K, Int>()
  for batch in @openings { counts.get_or_insert(batch.pack, 0) += batch.count }
  counts
}

// The user's choices about opening packs.
pub data Policy<K: Key + Owned> {
  // These packs have their turns first, in this order.
  preferred: Set<K> = Set(),
  // Opening never brings a pack's total below this.
  kept: Counts<K> = Map(),
}

type Planner<K: Key + Copy + Owned> {
  catalog: read Catalog<K>,
  preferred: read Set<K>,
  needs: Needs<K>,
  openings: List<Batch<K>> = [],
  leftovers: Counts<K> = Map(),
}

pub fn plan<K: Key + Copy + Owned>(stock: Stock<K>, policy: Policy<K>, wanted: Counts<K>) -> Plan<K>
    fails Problem<K> {
  catalog = stock.catalog
  missing = excess(wanted, stock.loose)
  relevant = catalog.with_outer_packs(missing.keys())
    .keys()
    .filter(key => catalog.packs.has(key) and stock.totals.has(key))
    .sorted_by(pack => catalog.rank(pack))
  openable = most_openable(stock, policy.kept, wanted, relevant)

  needs = Needs.new(catalog, missing, openable, relevant)
  var planner = Planner { catalog, preferred: policy.preferred, needs }
  for pack in planner.in_turn(planner.needs.useful.keys()) {
    // A loose pack that was asked for is handed over whole.
    spare = count_of(stock.loose, pack) - count_of(wanted, pack)
    if spare > 0 { planner.draw_on(Batch { pack, count: spare }) }
  }

  if not planner.needs.missing.is_empty() { fail :short(to_map(planner.needs.missing)) }
  Plan { openings: planner.openings, leftovers: to_map(planner.leftovers) }
}

// By how much each count is greater than the one in `other`.
fn excess<K: Key + Copy + Owned>(counts: Counts<K>, other: Counts<K>) -> Counts<K> {
  var more = Counts<K>()
  for key, count in counts {
    if count > count_of(other, key) { more[key] = count - count_of(other, key) }
  }

  more
}

// How many of each of these packs would be opened if every one were that could be. Those that are
// handed over, by themselves or inside others, are neither opened nor kept. The packs come
// innermost first, and include all those in the bag that contain one of them.
fn most_openable<K: Key + Copy + Owned>(
  stock: Stock<K>,
  kept: Counts<K>,
  wanted: Counts<K>,
  packs: [K],
) -> Counts<K> {
  claim every pack, _ in result { packs.has(pack) }

  var openable = Counts<K>(), released = Counts<K>(), leaving_inside = Counts<K>()
  for pack in reverse packs {
    reachable = count_of(stock.loose, pack) + count_of(released, pack)
    handed_over = min(reachable, count_of(wanted, pack))
    leaving = handed_over + count_of(leaving_inside, pack)
    staying = count_of(stock.totals, pack) - leaving
    count = min(reachable - handed_over, max(0, staying - count_of(kept, pack)))

    adjust(edit openable, pack, count)
    adjust_all(edit released, stock.catalog.packs[pack], count)
    adjust_all(edit leaving_inside, stock.catalog.packs[pack], leaving)
  }

  openable
}

fn Planner.in_turn(self, packs: [K]) -> List<K> {
  packs.sorted_by(pack => (@preferred.position(pack) else @preferred.size, @catalog.rank(pack)))
}

// Opens as many of these loose packs as are needed, and the packs inside them. It keeps a stack of
// its own, since packs can be nested to any depth.
fn Planner.draw_on(edit self, source: Batch<K>) {
  var waiting: List<Batch<K>> = [source]
  while waiting.pop() is some(Batch { pack, count }) {
    if count == 0 or not @needs.useful.has(pack) { continue }

    (to_open, found) = @empty_one(pack)
    run = min(
      count,
      min(times_within(found, @needs.missing), times_within(to_open, @needs.openable)),
    )
    if run > 0 {
      waiting.push(Batch { pack, count: count - run })
      for inner, each in to_open { @open(inner, run * each, is_loose: inner == source.pack) }
    } else {
      waiting.push(Batch { pack, count: count - 1 })
      waiting.append(@spare_packs_in(pack).reversed())
      @open(pack, 1, is_loose: pack == source.pack)
    }
  }
}

// What it would take to get every missing item out of one pack, if the request had no end. Returns
// the packs to open, outermost first and starting with that one, and the items that would be found.
fn Planner.empty_one(self, pack: K) -> (Counts<K>, Counts<K>) {
  var to_open = Counts<K>(), found = Counts<K>(), sealed = Pile<K>.new()
  sealed.add(pack, 1, @catalog.rank(pack))
  while sealed.take_outermost() is some((outer, count)) {
    to_open[outer] = count
    for item, each in @catalog.packs[outer] {
      if @needs.missing.has(item) {
        adjust(edit found, item, count * each)
      } else if @needs.useful.has(item) {
        sealed.add(item, count * each, @catalog.rank(item))
      }
    }
  }

  (to_open, found)
}

// How many times all of `part` fits in `whole`.
fn times_within<K: Key + Copy + Owned>(part: Counts<K>, whole: Counts<K>) -> Int {
  part.map((key, count) => count_of(whole, key) / count).min()
    else panic("a useful pack has something to open and something to find")
}

// The useful packs that would come out of one pack and not be handed over, in the order to try.
fn Planner.spare_packs_in(self, pack: K) -> List<Batch<K>> {
  spare = excess(@catalog.packs[pack], @needs.missing)
  @in_turn(spare.keys().filter(inner => @needs.useful.has(inner)))
    .map(inner => Batch { pack: inner, count: spare[inner] })
}

// `is_loose` says that these packs were loose at the start, and didn't come out of others.
fn Planner.open(edit self, pack: K, count: Int, is_loose: Bool) {
  if edit @openings.last() is some(last) and last.pack == pack {
    last.count += count
  } else {
    @openings.push(Batch { pack, count })
  }

  if not is_loose { adjust(edit @leftovers, pack, -count) }
  for item, each in @catalog.packs[pack] {
    adjust(edit @leftovers, item, @needs.supply(item, count * each))
  }

  @needs.spend(pack, count)
}
