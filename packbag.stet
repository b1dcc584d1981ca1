// A counted bag whose items may be sealed packs of other items.
//
// Any key that hasn't been defined as a pack is a basic item. A call that fails changes nothing.

pub module

part claim_terms

import ./core/amounts {
  asked, check_count, first_negative, lack_of, multiplied, shortfall, tally, tally_one,
}
import ./core/carrying_out { open_all, repack_all }
import ./core/counts { Counts, adjust, count_of, held, quantity, to_map }
import ./core/filling
import ./core/keys { move_count, replace_key }
import ./core/openings {
  Purpose, are_leftovers, can_follow, count_in, has_none_to_spare, loose_after, meets,
  opens_only_for_needs,
}
import ./core/planner
import ./core/policy { Policy }
import ./core/problem
import ./core/renames { are_packs_renamed, former_key, is_count_moved }
import ./core/repacks {
  can_be_made, can_repack, inner_first_is_enough, is_allowed_way, is_in_default_order,
  is_out_of_reach, is_taken, loose_at_end, makes_fewest, opens_none_to_spare, totals_add_up,
}
import ./core/stock { Stock }

pub type Batch<K: Owned> = openings.Batch<K>
pub type Plan<K: Key + Owned> = planner.Plan<K>
pub type Problem<K: Key + Owned> = problem.Problem<K>

pub type Bag<K: Key + Copy + Owned> { stock: Stock<K>, policy: Policy<K> = Policy {} }
  // Only packs have settings, so a key that's given up starts afresh.
  claim every key: K {
    @stock.catalog.packs.has(key)
      or not (@policy.preferred.has(key) or @policy.kept.has(key) or @policy.repackable.has(key))
  }
  // Each part of a bag is changed only by the calls that are for that.
  claim every method except [define, rename] { identical(@stock.catalog, old @stock.catalog) }
  claim every method except [prefer, rename] { identical(@policy.preferred, old @policy.preferred) }
  claim every method except [keep_sealed, rename] { identical(@policy.kept, old @policy.kept) }
  claim every method except [allow_repacking, rename] {
    identical(@policy.repackable, old @policy.repackable)
  }
  claim every method except [add, remove, open, repack, withdraw, fill, assemble, rename] {
    identical(@stock.loose, old @stock.loose) and identical(@stock.totals, old @stock.totals)
  }

pub fn Bag.new() -> Bag<K> { Bag { stock: Stock.new() } }

// Says what one pack contains. Packs can be defined in any order. A definition can't be made or
// changed while the bag has any of that key, loose or inside another pack.
pub fn Bag.define(edit self, pack: K, contents: [(K, Int)]) fails Problem<K> {
  claim if fails { identical(self, old self) }
  claim if first_negative(contents) is some(key) { fails :negative_count(named) and named == key }
  claim every item: K { @total(item) == (old self).total(item) }
  claim if succeeds {
    every item: K {
      quantity(@stock.catalog.packs, pack, item) == asked(contents, item)
    }
  }

  claim every other: K {
    other == pack
      or identical(@stock.catalog.packs.get(other), (old @stock).catalog.packs.get(other))
  }

  @stock.define(pack, tally(contents))
}

// Gives an item a new key, which takes the old one's place everywhere. If the new key is in use,
// the two become one item, which is a pack if either was. That's refused if both are packs, or if
// one is inside the other.
pub fn Bag.rename(edit self, old_key: K, new_key: K) fails Problem<K> {
  spec stock = old @stock
  spec packs = old @stock.catalog.packs
  spec sealed = (old @stock).new_packs(old_key, new_key)
  spec has_renamed = succeeds and old_key != new_key

  claim if fails { identical(self, old self) }
  claim if old_key == new_key or not stock.is_in_use(old_key) {
    succeeds and identical(self, old self)
  }

  // The new key has what both had, loose and in each pack, and the old one is unknown.
  claim if has_renamed {
    is_count_moved(stock.loose, @stock.loose, old_key, new_key)
      and are_packs_renamed(packs, @stock.catalog.packs, old_key, new_key)
      and not @stock.is_in_use(old_key)
  }

  // Every pack keeps its settings.
  claim if has_renamed {
    every key: K {
      former = former_key(packs, old_key, new_key, key)
      @policy.preferred.position(key) == (old @policy).preferred.position(former)
        and @kept_sealed(key) == (old self).kept_sealed(former)
        and @policy.repackable.has(key) == (old @policy).repackable.has(former)
    }
  }

  // The two totals are added, and the others only gain what's in items that have become packs.
  claim if has_renamed {
    every item: K {
      @total(item) == stock.merged_total(old_key, new_key, sealed, item)
    }
  }

  claim if has_renamed
      and (not stock.is_in_use(new_key) or not (packs.has(old_key) or packs.has(new_key))) {
    is_count_moved(stock.totals, @stock.totals, old_key, new_key)
  }

  // It's refused just for two packs, a pack that would contain itself or a count that's too large.
  claim if old_key != new_key and stock.is_in_use(old_key) {
    succeeds == stock.can_merge(old_key, new_key, sealed)
  }

  claim if not stock.is_in_use(new_key) { succeeds }

  prove every item: K {
    if sealed.is_empty() { stock.catalog.total_in(sealed, item) == 0 }
  } by {
    stock.catalog.none_is_inside(sealed, item)
  }

  if old_key == new_key or not @stock.is_in_use(old_key) { return }
  prove if not stock.is_in_use(new_key) { not stock.catalog.has_inside(old_key, new_key) } by {
    stock.catalog.is_inside_none(old_key, new_key)
  }

  @stock.rename(old_key, new_key)
  replace_key(edit @policy.preferred, old_key, new_key)
  move_count(edit @policy.kept, old_key, new_key)
  replace_key(edit @policy.repackable, old_key, new_key)
}

pub fn Bag.is_pack(self, key: K) -> Bool { @stock.catalog.packs.has(key) }

// What comes out when one pack is opened, or none for a basic item.
pub fn Bag.contents(self, pack: K) -> Map<K, Int>? { to_map(try @stock.catalog.packs.get(pack)) }

// How many of an item aren't inside any pack.
pub fn Bag.loose(self, key: K) -> Int { count_of(@stock.loose, key) }

// How many of an item are inside packs, at any depth.
pub fn Bag.inside(self, key: K) -> Int {
  claim result == held(@stock.catalog.packs, @stock.totals, key)

  @total(key) - @loose(key)
}

// How many of an item the bag has, loose or inside packs.
pub fn Bag.total(self, key: K) -> Int { count_of(@stock.totals, key) }

// Every item that's loose, in no particular order.
pub fn Bag.loose_counts(self) -> Map<K, Int> {
  claim every key: K {
    result.get(key) == if @loose(key) > 0 { some(@loose(key)) } else { none }
  }

  to_map(@stock.loose)
}

// Every item that the bag has, loose or inside packs, in no particular order.
pub fn Bag.total_counts(self) -> Map<K, Int> {
  claim every key: K {
    result.get(key) == if @total(key) > 0 { some(@total(key)) } else { none }
  }

  to_map(@stock.totals)
}

// Puts in loose items, which may be sealed packs.
pub fn Bag.add(edit self, key: K, count: Int) fails Problem<K> {
  claim if fails { identical(self, old self) }
  claim if succeeds {
    every item: K {
      @loose(item) == (old self).loose(item) + if item == key { count } else { 0 }
    }
  }

  @stock.add(tally_one(key, count))
}

// Takes out loose items, which may be sealed packs. It never opens anything.
pub fn Bag.remove(edit self, key: K, count: Int) fails Problem<K> {
  claim fails == not (0 <= count <= (old self).loose(key))
  claim if fails :short(missing) {
    every item: K {
      lack_of(missing, item) == if item == key { count - (old self).loose(key) } else { 0 }
    }
  }

  claim if fails { identical(self, old self) }
  claim if succeeds {
    every item: K {
      @loose(item) == (old self).loose(item) - if item == key { count } else { 0 }
    }
  }

  items = tally_one(key, count)
  @check_loose(key, count)
  @stock.remove(items)
}

// Opens loose packs. Packs that come out of them stay sealed.
pub fn Bag.open(edit self, pack: K, count: Int) fails Problem<K> {
  claim succeeds
    == ((old self).is_pack(pack)
      and 0 <= count <= (old self).loose(pack)
      and (count == 0 or (old self).total(pack) - count >= (old self).kept_sealed(pack)))
  claim if fails :short(missing) {
    every item: K {
      lack_of(missing, item) == if item == pack { count - (old self).loose(pack) } else { 0 }
    }
  }

  claim if succeeds and count > 0 { @total(pack) >= @kept_sealed(pack) }
  claim if fails { identical(self, old self) } else { has_opened(old self, self, pack, count) }
  claim has_same_basic_totals(old self, self)

  @check_pack(pack)
  check_count(pack, count)
  @check_loose(pack, count)
  if count > 0 and @total(pack) - count < @kept_sealed(pack) { fail :kept_sealed(pack) }
  @stock.open(pack, count)
}

// Says whether `repack` may make this kind of pack. Until then, it may not.
pub fn Bag.allow_repacking(edit self, pack: K, is_allowed: Bool = true) fails Problem<K> {
  claim succeeds == (old self).is_pack(pack)
  claim if fails { identical(self, old self) } else { @policy.repackable.has(pack) == is_allowed }
  claim every other: K {
    other == pack or @policy.repackable.has(other) == (old @policy).repackable.has(other)
  }

  @check_pack(pack)
  if is_allowed { @policy.repackable.add(pack) } else { @policy.repackable.swap_remove(pack) }
}

// The largest count that `repack` would accept.
pub fn Bag.most_repackable(self, pack: K) -> Int {
  claim if @policy.repackable.has(pack) and @stock.catalog.packs.get(pack) is some(contents) {
    (every item, each in contents { result * each <= @loose(item) })
      and any item, each in contents { (result + 1) * each > @loose(item) }
  } else {
    result == 0
  }

  if not @policy.repackable.has(pack) { return 0 }
  @stock.catalog.packs[pack].map((item, each) => @loose(item) / each).min()
    else panic("no pack is empty")
}

// Makes sealed packs from their direct contents, which have to be loose.
pub fn Bag.repack(edit self, pack: K, count: Int) fails Problem<K> {
  claim succeeds
    == (count >= 0
      and (old @policy).repackable.has(pack)
      and (old @stock).catalog.packs.get(pack) is some(contents)
      and every item, each in contents { count * each <= (old self).loose(item) })
  claim if fails :short(missing) {
    every item: K {
      lack_of(missing, item)
        == max(0, count * quantity((old @stock).catalog.packs, pack, item) - (old self).loose(item))
    }
  }

  claim if fails { identical(self, old self) } else { has_made(old self, self, pack, count) }
  claim has_same_basic_totals(old self, self)

  @check_repack(pack, count)
  missing = shortfall(@stock.catalog.packs[pack], count, @stock.loose)
  if not missing.is_empty() { fail :short(missing) }
  @stock.repack(pack, count)
}

// Sets the order in which withdrawals open packs, in place of any earlier one. Packs that aren't
// listed come afterward, in the order that they were defined, with inner ones before outer ones.
pub fn Bag.prefer(edit self, packs: [K]) fails Problem<K> {
  claim succeeds == every pack in packs { (old self).is_pack(pack) }
  claim if fails { identical(self, old self) }
  claim if succeeds {
    every pack: K { @policy.preferred.has(pack) == packs.has(pack) }
  }

  for pack in packs { @check_pack(pack) }
  @policy.preferred = Set.of(packs)
}

// Stops packs of this kind from being opened if that would leave the bag fewer than `count` of
// them, loose or inside other packs. By default none can be opened, and a count of 0 lifts the
// limit. They can still be taken out whole.
pub fn Bag.keep_sealed(edit self, pack: K, count: Int = Int.max_value()) fails Problem<K> {
  claim succeeds == ((old self).is_pack(pack) and count >= 0)
  claim if fails { identical(self, old self) } else { @kept_sealed(pack) == count }
  claim every other: K {
    other == pack or @kept_sealed(other) == (old self).kept_sealed(other)
  }

  @check_pack(pack)
  check_count(pack, count)
  adjust(edit @policy.kept, pack, count - @kept_sealed(pack))
}

// The count that `keep_sealed` last set, or else 0.
pub fn Bag.kept_sealed(self, pack: K) -> Int { count_of(@policy.kept, pack) }

// Previews `withdraw`, and changes nothing. A request may name packs too, which leave sealed.
pub fn Bag.plan(self, request: [(K, Int)]) -> Plan<K> fails Problem<K> {
  // It opens packs that are there and aren't kept sealed, until all of the request is loose.
  claim if succeeds {
    meets(@stock, @policy.kept, tally(request), result.openings, :hand_over)
  }

  claim if succeeds {
    are_leftovers(@stock, tally(request), result.openings, result.leftovers)
  }

  // A pack is opened only when something inside it is still needed.
  claim if succeeds {
    opens_only_for_needs(@stock, tally(request), result.openings)
  }

  // No pack is opened that could have stayed sealed with nothing more opened in its place.
  claim if succeeds { has_none_to_spare(@stock, tally(request), result.openings) }

  claim if succeeds { result.repacks.is_empty() }
  claim if first_negative(request) is some(key) { fails :negative_count(named) and named == key }

  // A request that can be met in any way is never refused.
  claim if fails and tally(request) returns wanted {
    every way: List<Batch<K>> { not meets(@stock, @policy.kept, wanted, way, :hand_over) }
  }

  planner.plan(@stock, @policy, tally(request))
}

// Takes out all of a request or none of it. It uses loose items first, and opens packs for the
// rest.
pub fn Bag.withdraw(edit self, request: [(K, Int)]) -> Plan<K> fails Problem<K> {
  claim if fails { identical(self, old self) }
  claim if first_negative(request) is some(key) { fails :negative_count(named) and named == key }

  // It does what the preview says.
  claim fails == ((old self).plan(request) fails)
  claim if succeeds { identical(result, (old self).plan(request)) }
  claim if succeeds {
    every item: K {
      @loose(item) == loose_after(old @stock, result.openings, item) - asked(request, item)
    }
  }

  // No basic item leaves the bag unless it was asked for, or is inside a pack that was.
  claim if succeeds { has_only_handed_over(old self, self, tally(request)) }

  // Each kind that it opens still has its number to keep sealed.
  claim if succeeds {
    every batch in result.openings { @total(batch.pack) >= (old self).kept_sealed(batch.pack) }
  }

  plan = @plan(request)
  wanted = tally(request)
  open_all(edit @stock, plan.openings)
  @stock.remove(wanted)
  plan
}

// Previews `fill`, and changes nothing.
pub fn Bag.plan_fill(self, request: [(K, Int)]) -> Plan<K> fails Problem<K> {
  claim succeeds == @can_fill(request)
  claim if first_negative(request) is some(key) { fails :negative_count(named) and named == key }
  claim if succeeds {
    @is_best_way(tally(request), :hand_over, result.openings, result.repacks)
  }

  claim if succeeds { @can_follow_plan(result) }
  claim if succeeds {
    @withdraws_the_rest(tally(request), :hand_over, result, result.repacks)
  }

  // A request that opening and allowed repacking could meet is never refused.
  claim if fails and tally(request) returns wanted {
    is_out_of_reach(@stock, @policy.kept, @policy.repackable, wanted, :hand_over)
  }

  claim if fails :short(missing) { @can_make_none_of(missing) }

  plan = filling.plan(@stock, @policy, tally(request), :hand_over).0
  proof inner_first_is_enough(@stock, plan.openings, plan.repacks)
  plan
}

// Takes out all of a request or none of it. Where the bag can't supply enough sealed packs of a
// kind, it makes the rest if that's allowed, and gets their contents in the same way.
pub fn Bag.fill(edit self, request: [(K, Int)]) -> Plan<K> fails Problem<K> {
  claim if fails { identical(self, old self) }
  claim if first_negative(request) is some(key) { fails :negative_count(named) and named == key }

  // It does what the preview says.
  claim fails == ((old self).plan_fill(request) fails)
  claim if succeeds { identical(result, (old self).plan_fill(request)) }
  claim if succeeds {
    every item: K {
      @loose(item)
        == loose_at_end(old @stock, result.openings, result.repacks, item) - asked(request, item)
    }
  }

  // No basic item leaves the bag unless it was asked for, or is inside a pack that was.
  claim if succeeds { has_only_handed_over(old self, self, tally(request)) }

  // Each kind that it opens still has its number to keep sealed.
  claim if succeeds {
    every batch in result.openings { @total(batch.pack) >= (old self).kept_sealed(batch.pack) }
  }

  // The new packs would all leave at once, so it's quicker to take out what goes into them.
  wanted = tally(request)
  (plan, taken) = filling.plan(@stock, @policy, wanted, :hand_over)
  open_all(edit @stock, plan.openings)
  @stock.remove(taken)
  prove every item: K {
    if not @is_pack(item) {
      @stock.catalog.total_in(taken, item) == @stock.catalog.total_in(wanted, item)
    }
  } by {
    totals_add_up(@stock.catalog, wanted, plan.repacks, taken, item)
  }

  plan
}

// The most that a fill of this item alone could hand over.
pub fn Bag.most_fillable(self, key: K) -> Int {
  claim result >= 0 and (result == 0 or @can_fill([(key, result)]))
  claim result == Int.max_value() or not @can_fill([(key, result + 1)])

  // A smaller order can be filled whenever a larger one can. The search doubles until it's refused,
  // so that it's short if the answer is small.
  var low = 0, high = Int.max_value()
  while low < high {
    // The answer is from `low` to `high`.
    invariant 0 <= low <= high and (low == 0 or @can_fill([(key, low)]))

    // One more than `high` can't be filled.
    invariant high == Int.max_value() or not @can_fill([(key, high + 1)])

    count = low + 1 + min(low, (high - low) / 2)
    if @can_fill([(key, count)]) { low = count } else { high = count - 1 }
  }

  low
}

// Whether `plan_fill` would succeed, without working out the openings.
fn Bag.can_fill(self, request: [(K, Int)]) -> Bool {
  _ = filling.sources(@stock, @policy, tally(request), :hand_over) catch _ { return false }

  true
}

// Previews `assemble`, and changes nothing.
pub fn Bag.plan_assembly(self, pack: K, count: Int) -> Plan<K> fails Problem<K> {
  spec is_allowed = can_be_made(@stock, @policy.repackable, pack) and count >= 0

  claim if succeeds { is_allowed and @can_follow_plan(result) }

  // It gets the contents as a fill would, and then makes just the packs that were asked for.
  claim if succeeds {
    contents = multiplied(@stock.catalog.packs[pack], count)
    inner = result.repacks[..result.repacks.size - min(count, 1)]
    (count == 0 or result.repacks.last() == Batch { pack, count })
      and @is_best_way(contents, :assemble(pack), result.openings, inner)
      and @withdraws_the_rest(contents, :assemble(pack), result, inner)
  }

  // An assembly that opening and allowed repacking could achieve is never refused.
  claim if fails and is_allowed and multiplied(@stock.catalog.packs[pack], count) returns contents {
    is_out_of_reach(@stock, @policy.kept, @policy.repackable, contents, :assemble(pack))
  }

  claim if fails :short(missing) { @can_make_none_of(missing) }

  @check_repack(pack, count)
  contents = multiplied(@stock.catalog.packs[pack], count)
  var plan = filling.plan(@stock, @policy, contents, :assemble(pack)).0
  spec inner = plan.repacks
  if count > 0 { plan.repacks.push(Batch { pack, count }) }
  prove plan.repacks[..plan.repacks.size - min(count, 1)] == inner
  prove every item: K {
    loose_at_end(@stock, plan.openings, plan.repacks, item)
      >= loose_at_end(@stock, plan.openings, inner, item) - count_of(contents, item)
  }

  proof inner_first_is_enough(@stock, plan.openings, plan.repacks)
  plan
}

// Makes new packs of one kind and leaves them loose. It gets their contents as `fill` would, but
// never opens a pack of that kind.
pub fn Bag.assemble(edit self, pack: K, count: Int) -> Plan<K> fails Problem<K> {
  claim if fails { identical(self, old self) }
  claim has_same_basic_totals(old self, self)

  // It does what the preview says.
  claim fails == ((old self).plan_assembly(pack, count) fails)
  claim if succeeds { identical(result, (old self).plan_assembly(pack, count)) }
  claim if succeeds {
    every item: K {
      @loose(item) == loose_at_end(old @stock, result.openings, result.repacks, item)
    }
  }

  // Each kind that it opens still has its number to keep sealed, and none is the one it assembles.
  claim if succeeds {
    every batch in result.openings {
      batch.pack != pack and @total(batch.pack) >= (old self).kept_sealed(batch.pack)
    }
  }

  plan = @plan_assembly(pack, count)
  open_all(edit @stock, plan.openings)
  repack_all(edit @stock, plan.repacks)
  plan
}

fn Bag.check_pack(self, key: K) fails Problem<K> {
  if not @is_pack(key) { fail :not_a_pack(key) }
}

fn Bag.check_repack(self, pack: K, count: Int) fails Problem<K> {
  @check_pack(pack)
  check_count(pack, count)
  if not @policy.repackable.has(pack) { fail :not_repackable(pack) }
}

fn Bag.check_loose(self, key: K, count: Int) fails Problem<K> {
  if count > @loose(key) { fail :short(Map.of_pairs([(key, count - @loose(key))])) }
}
