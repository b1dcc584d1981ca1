// Checks withdrawals in small bags against a search of the ways to open packs. It looks for what
// must never happen to a user, without following the planner's rule as the models do.

import packbag { Bag, Plan }
import random
import ./helpers/small_bags { Shape, SmallBag, first_pack, random_bag }
import ./stepping_model { Model, Tally, count_in, tally }

const key_count = 6

data World { bag: Bag<Int>, model: Model, request: List<(Int, Int)> }

test "a request is refused only if no way of opening packs would meet it" {
  world = random_world(each(0..2000))
  totals = world.bag.total_counts()
  if can_be_met(world.model, tally(world.request), key_count - 1, [], totals) {
    _ = world.bag.plan(world.request)
  } else {
    expect world.bag.plan(world.request) fails :short(_)
  }
}

test "someone who follows a plan by hand only opens packs that have something they still need" {
  World { bag, model, request } = random_world(each(0..2000))
  plan = bag.plan(request) catch :short(_) { return }

  var by_hand = copy model
  for pack in one_by_one(plan) {
    expect tally(request).any((item, count) => {
      item != pack and count_in(by_hand.loose, item) < count and model.units(pack, item) > 0
    })

    expect by_hand.open(pack, 1) succeeds
  }

  for (item, count) in request { expect by_hand.remove(item, count) succeeds }
}

test "no pack is opened that could have stayed sealed with nothing more opened in its place" {
  World { bag, model, request } = random_world(each(0..2000))
  opened = (bag.plan(request) catch :short(_) { return }).opened()
  for pack, count in opened {
    var most = copy opened
    most[pack] = count - 1
    expect not can_be_met(model, tally(request), key_count - 1, [], most)
  }
}

test "no pack is opened ahead of its turn, however long the order is" (seed: Int) {
  var rng = random.new(seed), bag = Bag<Int>.new()
  var defined = List.filled_by(100, at => at + 1)
  rng.shuffle(edit defined)
  for pack in defined {
    bag.define(pack, [(0, 1)])
    bag.add(pack, 1)
  }

  // This may list a pack more than once.
  preferred = List.filled_by(rng.below(150), _ => 1 + rng.below(100))
  bag.prefer(preferred)
  var turns = List<Int>()
  for pack in preferred + defined { turns.push_unique(pack) }

  needed = 1 + rng.below(100)
  expect one_by_one(bag.plan([(0, needed)])) == turns[..needed]

  // The order is the same for packs that come out of another.
  bag.define(101, defined.sorted().map(pack => (pack, 1)))
  bag.allow_repacking(101)
  bag.repack(101, 1)
  expect one_by_one(bag.plan([(0, needed)])) == [101] + turns[..needed]
}

test "the worlds have plenty of refusals, and of plans that open several kinds" {
  var refused = 0, mixed = 0
  for seed in 0..500 {
    world = random_world(seed)
    plan = world.bag.plan(world.request) catch :short(_) {
      refused += 1
      continue
    }

    if plan.opened().size > 1 { mixed += 1 }
  }

  expect refused >= 100 and mixed >= 100
}

fn one_by_one(plan: Plan<Int>) -> List<Int> {
  plan.openings.flat_map(batch => List.filled(batch.count, batch.pack))
}

// Tries opening every possible number of this pack, up to its count in `most`, and then of each
// lower one.
fn can_be_met(model: Model, request: Tally, pack: Int, opened: [Int], most: Tally) -> Bool {
  var trial = copy model
  if pack < first_pack {
    for item, count in request {
      trial.remove(item, count) catch :short(_) { return false }
    }

    return opened.all(kind => trial.total(kind) >= count_in(model.kept, kind))
  }

  if can_be_met(trial, request, pack - 1, opened, most) { return true }
  for _ in 0..count_in(most, pack) {
    trial.open(pack, 1) catch _ { return false }
    if can_be_met(trial, request, pack - 1, opened + [pack], most) { return true }
  }

  false
}

fn random_world(seed: Int) -> World {
  var rng = random.new(seed)
  shape = Shape { key_count, most_listed: 2, quantities: [1, 2], kept_one_in: 3, most_basic: 2 }
  SmallBag { bag, model, .. } = random_bag(edit rng, shape)
  request: List<(Int, Int)> = [
    (0, rng.below(8)),
    (1, rng.below(5)),
    (rng.below(key_count), rng.below(2)),
  ]
  World { bag, model, request }
}
