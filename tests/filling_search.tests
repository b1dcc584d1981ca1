// Checks fills and assemblies in small bags against a search of the ways to open and make packs.

import packbag { Bag, Batch, Plan, Problem }
import random
import ./helpers/shortages { shortage }
import ./helpers/small_bags { Shape, SmallBag, first_pack, random_bag }
import ./stepping_model { Model, Tally, change, count_in, tally }

const key_count = 7

// An assembly hands nothing over, so its request is empty.
data World { bag: Bag<Int>, model: Model, request: Tally = Map(), assembled: Batch<Int>? = none }

data Way { opened: Tally = Map(), made: Tally = Map() }

test "an order is refused only if no way would meet it, and then nothing changes" {
  var world = random_world(each(0..2000))
  if world.ways().is_empty() {
    expect world.carry_out() fails :short(_)
    expect world.bag.loose_counts() == world.model.loose
  } else {
    expect world.carry_out() succeeds
  }
}

test "no way makes fewer of any kind, or opens fewer with nothing more in their place" {
  world = random_world(each(0..2000))
  plan = world.preview() catch :short(_) { return }
  planned = Way { opened: plan.opened(), made: by_kind(plan.repacks) }
  ways = world.ways()
  expect ways.has(planned)
  for way in ways {
    expect is_within(planned.made, way.made)
    expect way == planned or way.made != planned.made or not is_within(way.opened, planned.opened)
  }
}

test "following a preview by hand leaves the bag as the call does" {
  var world = random_world(each(0..2000))
  plan = world.preview() catch :short(_) { return }
  made = by_kind(plan.repacks)
  expect plan.repacks.map(batch => batch.pack) == world.model.defined.filter(pack => made.has(pack))

  var by_hand = copy world.model
  for batch in plan.openings { by_hand.open(batch.pack, batch.count) }
  for batch in plan.repacks { by_hand.repack(batch.pack, batch.count) }
  for item, count in world.request { by_hand.remove(item, count) }

  expect world.carry_out() == plan
  expect world.bag.loose_counts() == by_hand.loose
  for key in 0..key_count { expect world.bag.total(key) == by_hand.total(key) }
}

test "the openings and leftovers are those of one withdrawal of all that's taken from stock" {
  var world = random_world(each(0..2000))
  plan = world.preview() catch :short(_) { return }
  var taken = copy world.request
  for batch in plan.repacks {
    if batch != world.assembled { change(edit taken, batch.pack, -batch.count) }
    for item, each in world.model.packs[batch.pack] { change(edit taken, item, batch.count * each) }
  }

  // What an assembly takes stays in the bag, so a withdrawal would have that many fewer to keep.
  if world.assembled is some(batch) {
    for pack, kept in world.model.kept {
      world.bag.keep_sealed(pack, max(0, kept - Model { ..world.model, loose: taken }.total(pack)))
    }

    world.bag.keep_sealed(batch.pack)
  }

  expect world.bag.plan(taken.into_list()) == Plan { ..plan, repacks: [] }
}

test "a request that a withdrawal can meet is filled in just the same way" {
  World { bag, request, .. } = random_world(each(0..2000))
  plan = bag.plan(request.into_list()) catch :short(_) { return }
  expect bag.plan_fill(request.into_list()) == plan
}

test "a shopping list has just what it would take, and nothing that could be made" {
  world = random_world(each(0..2000))
  missing = shortage(() => world.preview())
  expect world.with_more(missing).preview() succeeds
  for item, _ in missing {
    expect not world.model.repackable.has(item)
    var fewer = copy missing
    change(edit fewer, item, -1)
    expect world.with_more(fewer).ways().is_empty()
  }
}

test "the most that's fillable can be filled, and one more can't" {
  World { bag, model, .. } = random_world(each(0..300))
  for key in 0..key_count {
    most = bag.most_fillable(key)
    expect bag.plan_fill([(key, most)]) succeeds
    expect World { bag, model, request: tally([(key, most + 1)]) }.ways().is_empty()
  }
}

test "the worlds are often refused, often open and make packs, and often feel their limits" {
  var refused = 0, mixed = 0, limited = 0
  for seed in 0..2000 {
    world = random_world(seed)
    plan = world.preview() catch :short(_) {
      refused += 1
      continue
    }

    if plan.repacks.size > 1 and not plan.openings.is_empty() { mixed += 1 }
    var unlimited = copy world
    for pack in first_pack..key_count { unlimited.bag.keep_sealed(pack, 0) }
    if unlimited.preview() != plan { limited += 1 }
  }

  expect refused >= 400 and mixed >= 100 and limited >= 100
}

fn World.preview(self) -> Plan<Int> fails Problem<Int> {
  batch = @assembled else return @bag.plan_fill(@request.into_list())
  @bag.plan_assembly(batch.pack, batch.count)
}

fn World.carry_out(edit self) -> Plan<Int> fails Problem<Int> {
  batch = @assembled else return @bag.fill(@request.into_list())
  @bag.assemble(batch.pack, batch.count)
}

fn World.with_more(self, items: Tally) -> World {
  var world = copy self
  for item, count in items {
    world.bag.add(item, count)
    world.model.add(item, count)
  }

  world
}

fn World.ways(self) -> List<Way> {
  var loose = copy @model.loose
  for item, count in @request { change(edit loose, item, -count) }
  @ways_from(key_count - 1, loose, Way {})
}

// Tries opening each possible number of this pack, or making up to one more than is lacking, and
// goes on to the next lower one. A count in `loose` is negative while that many are lacking.
fn World.ways_from(self, pack: Int, loose: Tally, way: Way) -> List<Way> {
  if pack < first_pack {
    at_end = Model { packs: @model.packs, loose }
    is_allowed = loose.all((_, count) => count >= 0)
      and way.made.all((kind, _) => @model.repackable.has(kind))
      and way.opened.all((kind, _) => at_end.total(kind) >= count_in(@model.kept, kind))
    return if is_allowed { [way] } else { [] }
  }

  var most = count_in(loose, pack), least = min(0, most) - 1
  if @assembled is some(batch) and batch.pack == pack {
    most = -batch.count
    least = most
  }

  var ways = List<Way>()
  for opened in least..=most {
    var next = copy way, after = copy loose
    if opened > 0 { next.opened[pack] = opened }
    if opened < 0 { next.made[pack] = -opened }
    change(edit after, pack, -opened)
    for item, each in @model.packs[pack] { change(edit after, item, opened * each) }
    ways.append(@ways_from(pack - 1, after, next))
  }

  ways
}

fn by_kind(batches: [Batch<Int>]) -> Tally {
  tally(batches.map(batch => (batch.pack, batch.count)))
}

fn is_within(counts: Tally, most: Tally) -> Bool {
  counts.all((key, count) => count <= count_in(most, key))
}

fn random_world(seed: Int) -> World {
  var rng = random.new(seed)
  shape = Shape { key_count, most_listed: 3, quantities: [1, 1, 2], kept_one_in: 2, most_basic: 44 }
  SmallBag { bag, model, favorite } = random_bag(edit rng, shape)
  if rng.below(2) == 0 and model.repackable.has(favorite) {
    return World { bag, model, assembled: Batch { pack: favorite, count: rng.below(9) } }
  }

  request = tally(List.filled_by(1 + rng.below(3), _ => (rng.below(key_count), rng.below(9))))
  World { bag, model, request }
}
