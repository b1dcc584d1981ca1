// Works out which packs to open for a request.
//
// The rule is simple when it's put one pack at a time. Loose items are used first. Then each kind
// of loose pack has its turn, and one is opened for as long as something inside it is missing. The
// packs that come out of it are treated in the same way, before another is opened.
//
// That gives a draft. A pack that's opened later may make an earlier one unnecessary, so the plan
// is the draft without the openings that it can spare.
//
// Counts can be far too large to go one at a time. So a run of packs that would all be emptied in
// the same way is opened in one step, and only the pack that ends a run is looked at by itself.

part proofs/planner

import ./catalog { Catalog }
import ./counts {
  Counts, Packs, adjust, adjust_all, count_of, held, more_packs_hold_more, quantity, to_map,
}
import ./limits { has_all_holders, most_openable, stays_within }
import ./lineup { line_up }
import ./needs { Needs }
import ./openings {
  Batch, Purpose, are_leftovers, can_follow, count_in, counts_are_not_negative, frees_enough,
  each_is_needed, has_none_to_spare, none_is_spare, keeps_sealed, loose_after, meets, note,
  opens_only_for_needs, released_is_directly_inside, sets_aside, totals_cover,
}
import ./pile { Pile }
import ./policy { Policy }
import ./problem { Problem }
import ./stock { Stock }
import ./surplus { Surplus }

pub data Plan<K: Key + Owned> {
  // What to open, in order. A kind of pack may appear more than once.
  openings: List<Batch<K>>,
  // What comes out of those packs and stays in the bag, including inner packs that stay sealed.
  // Whatever was loose at the start counts as used first.
  leftovers: Map<K, Int>,
  // What to make once those are open, with each kind once and inner packs first. A withdrawal
  // makes nothing.
  repacks: List<Batch<K>> = [],
}

// How many packs of each kind are opened altogether.
pub fn Plan.opened<K: Key + Copy + Owned>(self) -> Map<K, Int> {
  claim every pack: K { (result.get(pack) else 0) == count_in(@openings, pack) }

  var counts = Map<K, Int>()
  for batch in @openings { counts.get_or_insert(batch.pack, 0) += batch.count }
  counts
}

type Planner<K: Key + Copy + Owned> {
  stock: read Stock<K>,
  wanted: read Counts<K>,
  preferred: read Set<K>,
  needs: Needs<K>,
  openings: List<Batch<K>> = [],
  // For the proofs, each change to how many of an item have come out of packs, and haven't been
  // handed over or opened.
  freed_log: ProofOnly<List<Change<K>>> = proof_only([]),
}
  claim identical(@needs.catalog, @stock.catalog)
  claim can_follow(@stock, @openings) and sets_aside(@stock, @wanted, @openings)
  // What's missing is just what wouldn't be loose after these openings.
  claim every item: K {
    count_of(@needs.missing, item)
      == max(0, count_of(@wanted, item) - loose_after(@stock, @openings, item))
  }
  claim every item: K { net_change(@freed_log, item) >= 0 }
  // Whatever else would be loose has either been freed or was spare from the start.
  claim every item: K {
    max(0, @spare(item) - count_in(@openings, item)) <= @untouched(item) <= @spare(item)
  }
  // An item that's missing has been from the start, so none of it has been opened.
  claim every item, _ in @needs.missing {
    count_in(@openings, item) == 0 and count_of(@stock.loose, item) < count_of(@wanted, item)
  }
  claim every method { @continues(old self) }

pub fn plan<K: Key + Copy + Owned>(
  stock: Stock<K>,
  policy: Policy<K>,
  wanted: Counts<K>,
  purpose: Purpose<K> = :hand_over,
) -> Plan<K> fails Problem<K> {
  claim if succeeds { meets(stock, policy.kept, wanted, result.openings, purpose) }
  claim if succeeds {
    are_leftovers(stock, wanted, result.openings, result.leftovers)
  }

  claim if succeeds { opens_only_for_needs(stock, wanted, result.openings) }
  claim if succeeds {
    has_none_to_spare(stock, wanted, result.openings) and result.repacks.is_empty()
  }

  // It's only refused if no way of opening packs would do.
  claim if fails {
    every way: List<Batch<K>> { not meets(stock, policy.kept, wanted, way, purpose) }
  }

  var openings = draft(stock, policy, wanted, purpose)
  var surplus = Surplus.new(stock, wanted, openings)
  if surplus.trim(edit openings) { openings = line_up(stock, openings) }
  proof none_is_spare(stock, wanted, openings)
  proof each_is_needed(stock, wanted, openings)
  Plan { openings, leftovers: surplus.leftovers() }
}

// The openings that the order of preference gives, some of which may turn out to be unnecessary.
pub fn draft<K: Key + Copy + Owned>(
  stock: Stock<K>,
  policy: Policy<K>,
  wanted: Counts<K>,
  purpose: Purpose<K> = :hand_over,
) -> List<Batch<K>> fails Problem<K> {
  claim if succeeds {
    meets(stock, policy.kept, wanted, result, purpose) and sets_aside(stock, wanted, result)
  }

  claim if fails {
    every way: List<Batch<K>> { not meets(stock, policy.kept, wanted, way, purpose) }
  }

  missing = excess(wanted, stock.loose)
  relevant = relevant_packs(stock, missing)
  openable = most_openable(stock, policy.kept, wanted, purpose, relevant)

  needs = Needs.new(stock.catalog, missing, openable, relevant)
  var planner = Planner { stock, wanted, preferred: policy.preferred, needs }
  spec start = planner
  planner.draw_on_all()
  prove stays_within(planner.openings, start.needs.openable)
  if not planner.needs.missing.is_empty() {
    proof no_way_meets(
      planner, policy.kept, purpose, relevant, start.needs.missing, start.needs.openable,
    )
    fail :short(to_map(planner.needs.missing))
  }

  planner.openings
}

// The packs in the bag that are among these items or have one inside, innermost first.
fn relevant_packs<K: Key + Copy + Owned>(stock: Stock<K>, items: Counts<K>) -> List<K> {
  claim stock.catalog.is_innermost_first(result) and has_all_holders(stock, result)
  claim every pack in result { stock.totals.has(pack) }
  claim every item, _ in items {
    every pack, _ in stock.totals {
      quantity(stock.catalog.packs, pack, item) == 0 or result.has(pack)
    }
  }

  catalog = stock.catalog
  around = catalog.with_outer_packs(items.keys())
  packs = around.keys()
    .filter(key => stock.totals.has(key) and catalog.packs.has(key))
    .sorted_by(pack => catalog.rank(pack))
  prove every key: K {
    packs.has(key) == (around.has(key) and catalog.packs.has(key) and stock.totals.has(key))
  }

  packs
}

// By how much each count is greater than the one in `other`.
fn excess<K: Key + Copy + Owned>(counts: Counts<K>, other: Counts<K>) -> Counts<K> {
  claim every key: K {
    count_of(result, key) == max(0, count_of(counts, key) - count_of(other, key))
  }

  var more = Counts<K>()
  for key, count in counts {
    if count > count_of(other, key) { more[key] = count - count_of(other, key) }
  }

  more
}

fn Planner.in_turn(self, packs: [K]) -> List<K> {
  claim is_permutation(result, packs)
  claim if are_distinct(packs) { are_distinct(result) }

  packs.sorted_by(
    pack => (@preferred.position(pack) else @preferred.size, @stock.catalog.rank(pack))
  )
}

// Gives each kind of loose pack its turn.
fn Planner.draw_on_all(edit self) {
  proved require @openings.is_empty() and @freed_log.is_empty()
  claim @has_used_freed_packs() and every pack, _ in @needs.useful { @untouched(pack) == 0 }

  turns = @in_turn(@needs.useful.keys())
  for at, pack in turns {
    invariant @continues(old self) and @has_used_freed_packs()
    invariant every later in turns[at..] { @untouched(later) == @spare(later) }
    invariant every done in turns[..at] { not @needs.useful.has(done) or @untouched(done) == 0 }

    // A loose pack that was asked for is handed over whole.
    spare = count_of(@stock.loose, pack) - count_of(@wanted, pack)
    if spare > 0 { @draw_on(Batch { pack, count: spare }) }
  }
}

// Opens as many of these loose packs as are needed, and the packs inside them. It keeps a stack of
// its own, since packs can be nested to any depth.
fn Planner.draw_on(edit self, source: Batch<K>) {
  proved require @has_used_freed_packs() and source.count == @untouched(source.pack)
  claim @has_used_freed_packs() and @has_only_drawn_on(source.pack, old self)
  claim if @needs.useful.has(source.pack) { @untouched(source.pack) == 0 }

  var waiting: List<Batch<K>> = [source]
  while waiting.pop() is some(next) {
    invariant @continues(old self) and @has_only_drawn_on(source.pack, old self)
    invariant @has_waiting(waiting, source.pack)

    if next.count > 0 and @needs.useful.has(next.pack) {
      @open_some(edit waiting, next, source.pack)
    }
  }
}

// Opens a run of these packs if it can, and otherwise one. What's left to try goes on the stack.
fn Planner.open_some(edit self, edit waiting: List<Batch<K>>, next: Batch<K>, source: K) {
  proved require @has_waiting(waiting + [next], source)
  proved require next.count > 0 and @needs.useful.has(next.pack)
  claim @has_waiting(waiting, source) and @has_only_drawn_on(source, old self)

  pack = next.pack
  proof top_is_at_hand(self, waiting, next, source)
  (to_open, found) = @empty_one(pack)
  run = min(
    next.count,
    min(times_within(found, @needs.missing), times_within(to_open, @needs.openable)),
  )
  if run == 0 {
    @open_one(edit waiting, next, source)
    return
  }

  left = Batch { pack, count: next.count - run }
  prove every item, count in @needs.missing {
    run * held(@stock.catalog.packs, to_open, item) <= count
  }

  @open_run(pack, @in_opening_order(pack, to_open), run, source)
  waiting.push(left)
}

// Opens one of these packs, and puts the useful packs that come out of it on top of the others.
fn Planner.open_one(edit self, edit waiting: List<Batch<K>>, next: Batch<K>, source: K) {
  proved require @has_waiting(waiting + [next], source)
  proved require next.count > 0 and @needs.useful.has(next.pack)
  claim @has_waiting(waiting, source) and @has_only_drawn_on(source, old self)

  proof top_is_at_hand(self, waiting, next, source)
  left = Batch { pack: next.pack, count: next.count - 1 }
  inner = @spare_packs_in(next.pack)
  @open(next.pack, 1, source)
  proof waiting_after_one(old self, self, waiting, next, left, inner, source)
  waiting.push(left)
  waiting.append(inner)
}

// What it would take to get every missing item out of one pack, if the request had no end. Returns
// the packs to open, including that one, and the items that would be found.
fn Planner.empty_one(self, pack: K) -> (Counts<K>, Counts<K>) {
  spec packs = @stock.catalog.packs

  proved require @needs.useful.has(pack)
  claim @is_emptying(pack, result.0)
  claim every item: K {
    count_of(result.1, item)
      == if @needs.missing.has(item) { held(packs, result.0, item) } else { 0 }
  }

  catalog = @stock.catalog
  var to_open = Counts<K>(), found = Counts<K>(), sealed = Pile<K>.new()
  sealed.add(pack, 1, catalog.rank(pack))
  while sealed.take_outermost() is some((outer, count)) {
    invariant sealed.is_ranked_by(catalog)
    invariant every key, _ in to_open { @needs.useful.has(key) and @is_within(key, pack) }
    invariant every key, _ in sealed.counts {
      @is_within(key, pack)
        and not to_open.has(key)
        and every done, _ in to_open { catalog.rank(key) <= catalog.rank(done) }
    }

    invariant every item: K {
      count_of(found, item) == if @needs.missing.has(item) { held(packs, to_open, item) } else { 0 }
    }

    invariant every item: K {
      count_of(to_open, item) + count_of(sealed.counts, item)
        == if item == pack {
          1
        } else if @is_only_useful(item) {
          held(packs, to_open, item)
        } else {
          0
        }
    }

    spec (was_found, was_sealed, was_open) = (found, sealed.counts, to_open)
    to_open[outer] = count
    prove every item: K {
      held(packs, to_open, item)
        == held(packs, was_open, item) + count * quantity(packs, outer, item)
    }

    contents = @needs.contents(outer)
    for item, each in contents {
      invariant sealed.is_ranked_by(catalog)
      invariant every key: K {
        more = if _rest.has(key) { 0 } else { count * quantity(packs, outer, key) }
        count_of(found, key)
            == count_of(was_found, key) + (if @needs.missing.has(key) { more } else { 0 })
          and count_of(sealed.counts, key)
            == count_of(was_sealed, key) + if @is_only_useful(key) { more } else { 0 }
      }

      if @needs.missing.has(item) {
        adjust(edit found, item, count * each)
      } else if @needs.useful.has(item) {
        sealed.add(item, count * each, catalog.rank(item))
      }
    }

    prove every key, _ in sealed.counts {
      was_sealed.has(key) or catalog.rank(key) < catalog.rank(outer)
    }
  }

  (to_open, found)
}

// Puts the packs that it takes to empty one in the order of their turns, each followed by those
// inside it. A kind that's inside several of them waits for the last.
fn Planner.in_opening_order(self, pack: K, to_open: Counts<K>) -> Counts<K> {
  spec packs = @stock.catalog.packs

  proved require @is_emptying(pack, to_open)
  claim has_holders_first(packs, result)
  claim every key: K {
    count_of(result, key) == count_of(to_open, key)
      and held(packs, result, key) == held(packs, to_open, key)
  }

  catalog = @stock.catalog
  var ordered = Counts<K>(), unlisted = copy to_open, still_inside = Counts<K>()
  for at in 0..to_open.size {
    invariant every item: K {
      count_of(still_inside, item) == run_yield(packs, to_open, 1, at, item)
    }

    adjust_all(edit still_inside, catalog.packs[to_open.key_at(at)], to_open.value_at(at))
  }

  prove every entry in to_open.entry_list() { quantity(packs, entry.key, pack) == 0 }
  prove held(packs, to_open, pack) == 0
  var ready: List<K> = [pack]
  while not unlisted.is_empty() {
    invariant has_holders_first(packs, ordered)
    invariant every key: K {
      count_of(ordered, key) + count_of(unlisted, key) == count_of(to_open, key)
        and held(packs, ordered, key) + held(packs, unlisted, key) == held(packs, to_open, key)
        and count_of(still_inside, key) == held(packs, unlisted, key)
    }

    invariant every key, _ in ordered { not unlisted.has(key) and not still_inside.has(key) }
    invariant every key in ready { not still_inside.has(key) }

    outer = ready.pop() else panic("no pack contains itself")
    count = unlisted[outer]
    contents = catalog.packs[outer]
    prove every item: K {
      count * quantity(packs, outer, item) <= count_of(still_inside, item)
    }

    prove every key, _ in ordered { quantity(packs, outer, key) == 0 }
    spec was_ordered = ordered
    ordered[outer] = count
    prove every item: K {
      held(packs, ordered, item)
        == held(packs, was_ordered, item) + count * quantity(packs, outer, item)
    }

    adjust(edit unlisted, outer, -count)
    adjust_all(edit still_inside, contents, -count)

    freed = contents.keys().filter(inner => unlisted.has(inner) and not still_inside.has(inner))
    ready.append(@in_turn(freed).reversed())
  }

  ordered
}

// How many times all of `part` fits in `whole`.
fn times_within<K: Key + Copy + Owned>(part: Counts<K>, whole: Counts<K>) -> Int {
  claim every key: K { result * count_of(part, key) <= count_of(whole, key) }

  part.map((key, count) => count_of(whole, key) / count).min()
    else panic("a useful pack has something to open and something to find")
}

// The useful packs that would come out of one pack and not be handed over. The last is to be tried
// first.
fn Planner.spare_packs_in(self, pack: K) -> List<Batch<K>> {
  claim @are_spare_packs(pack, result)

  spare = excess(@stock.catalog.packs[pack], @needs.missing)
  useful = spare.keys().filter(inner => @needs.useful.has(inner))
  prove are_distinct(useful)
  prove every inner: K {
    useful.has(inner) == (spare.has(inner) and @needs.useful.has(inner))
  }

  turns = @in_turn(useful).reversed()
  prove every inner: K { turns.has(inner) == useful.has(inner) }

  batches = turns.map(inner => Batch { pack: inner, count: spare[inner] })
  prove every inner: K {
    count_in(batches, inner) == if turns.has(inner) { count_of(spare, inner) } else { 0 }
  } by {
    count_in_distinct(batches, turns, spare, inner)
  }

  batches
}

// Empties a run of packs of one kind, each in the way that `to_open` says.
fn Planner.open_run(edit self, pack: K, to_open: Counts<K>, run: Int, source: K) {
  spec packs = old @stock.catalog.packs

  proved require @is_emptying(pack, to_open) and @is_within(pack, source)
  proved require has_holders_first(packs, to_open)
  proved require 0 < run <= @at_hand(source, pack)
  proved require every key: K {
    run * count_of(to_open, key) <= count_of(@needs.openable, key)
  }

  proved require every item, count in @needs.missing { run * held(packs, to_open, item) <= count }
  claim @has_only_drawn_on(source, old self)
  claim every key, _ in @needs.useful {
    @at_hand(source, key) == (old self).at_hand(source, key) - if key == pack { run } else { 0 }
  }

  for at in 0..to_open.size {
    // The counts are those at the start, changed by the kinds of pack that are done.
    invariant @is_partway(old self, to_open, run, source, at)

    spec before = self
    proof ready_for_next(old self, self, pack, to_open, run, source, at)
    @open(to_open.key_at(at), run * to_open.value_at(at), source)
    proof one_further(old self, before, self, to_open, run, source, at)
  }

  proof run_is_done(old self, self, pack, to_open, run, source)
}

// Opens packs that came out of `source`, or are of that kind and were loose at the start.
fn Planner.open(edit self, pack: K, count: Int, source: K) {
  spec packs = old @stock.catalog.packs

  proved require @can_open(pack, count, source)
  claim @has_opened(old self, pack, count, source) and @has_only_drawn_on(source, old self)

  note(edit @openings, pack, count, proof_only(@stock))
  if pack != source {
    @freed_log = proof_only(@freed_log + [Change { item: pack, amount: -count }])
  }

  spec earlier_log = @freed_log
  contents = @stock.catalog.packs[pack]
  for item, each in contents {
    invariant identical(@needs.catalog, old @needs.catalog)
      and identical(@needs.openable, old @needs.openable)
    invariant every key, _ in @needs.useful { (old @needs).useful.has(key) }
    invariant every key: K {
      more = if _rest.has(key) { 0 } else { count * quantity(packs, pack, key) }
      count_of(@needs.missing, key) == max(0, count_of(old @needs.missing, key) - more)
        and net_change(@freed_log, key)
          == net_change(earlier_log, key) + max(0, more - count_of(old @needs.missing, key))
    }

    left = @needs.receive(item, count * each)
    @freed_log = proof_only(@freed_log + [Change { item, amount: left }])
  }

  @needs.spend(pack, count)
}
