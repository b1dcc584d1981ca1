// Compares withdrawals, fills and assemblies with the leaping model. The bags have counts up to the
// largest Int, an order of preference and numbers to keep sealed.

import packbag { Bag, Plan }
import random
import ./helpers/real_draft { draft_for }
import ./helpers/shortages { shortage }
import ./leaping_model { Row, Shelf, key_count, zeros }
import ./sparing_model { finish }
import ./stepping_model { Model, tally }

// Keys below this are basic.
const first_pack = 2

data World { bag: Bag<Int>, shelf: Shelf, request: Row }

test "a bag agrees with the leaping model on large counts" { compare(random_world(each(0..400))) }

test "it does so for any seed" (seed: Int) { compare(random_world(seed)) }

test "the large worlds are often refused, and often changed by their preferences and limits" {
  var refused = 0, huge = 0, by_preference = 0, by_limits = 0
  for seed in 0..200 {
    World { shelf, request, .. } = random_world(seed)
    outcome = shelf.draft(request)
    if outcome.missing != zeros {
      refused += 1
      continue
    }

    if outcome.opened.any(count => count > 1 << 53) { huge += 1 }
    if Shelf { ..shelf, preferred: [] }.draft(request) != outcome { by_preference += 1 }
    if Shelf { ..shelf, kept: zeros }.draft(request) != outcome { by_limits += 1 }
  }

  expect min(refused, huge) >= 20 and min(by_preference, by_limits) >= 20
}

test "fills and assemblies agree with the model on large counts, and end in every way" {
  var endings = Map<Ending, Int>()
  for seed in 0..2000 { endings.increment(compare_fills(seed)) }
  expect Ending.all.all(ending => endings[ending] >= 100)
}

test "they agree for any seed" (seed: Int) { _ = compare_fills(seed) }

type Ending = too_many | short | made_nothing | made_packs

fn compare_fills(seed: Int) -> Ending {
  var world = random_world(seed), rng = random.new(seed ^ 1)
  shelf = world.shelf
  repackable =
    List.filled_by(key_count, key => key).filter(key => key >= first_pack and rng.below(5) > 0)
  for pack in repackable { world.bag.allow_repacking(pack) }

  // The count is at the edge of what can be filled, within it, or anything at all.
  key = rng.below(key_count)
  most = world.bag.most_fillable(key)
  var request = zeros
  for more in 0..2 {
    request[key] = i128(most) + more
    expect (shelf.fill(request, repackable, none).missing == zeros) == (more == 0)
  }

  count = Int(up_to(edit rng, if rng.below(3) == 0 { Int.max_value() } else { most }))
  request[key] = count
  assembled = if repackable.has(key) and rng.below(2) == 0 { some(key) } else { none }
  if assembled is not none {
    for item in 0..key_count { request[item] = count * shelf.contents[key][item] }
  }

  var expected = shelf.fill(request, repackable, assembled)
  plan = (if assembled is none {
    world.bag.fill([(key, count)])
  } else {
    world.bag.assemble(key, count)
  }) catch problem {
    if problem is :too_many(item) {
      expect expected.needed[item] > Int.max_value()
      return :too_many
    }

    expect problem is :short(missing) and row_of(missing) == expected.missing
    expect expected.needed.all(needed => needed <= Int.max_value())
    return :short
  }

  if assembled is not none { expected.made[key] = count }
  expect expected.missing == zeros
  expect row_of(Map.of(plan.repacks, batch => (batch.pack, batch.count))) == expected.made

  (totals, opened) = (shelf.totals_of(shelf.loose), row_of(plan.opened()))
  gone = if assembled is none { shelf.totals_of(request) } else { zeros }
  for item in 0..key_count {
    expect world.bag.total(item) == totals[item] - gone[item] - opened[item] + expected.made[item]
    expect opened[item] == 0 or world.bag.total(item) >= shelf.kept[item]
  }

  if plan.repacks.is_empty() { :made_nothing } else { :made_packs }
}

fn compare(take world: World) {
  shelf = world.shelf

  // If the request is refused, the part of it that isn't short has to be all that can be had.
  missing = row_of(shortage(() => world.bag.plan(amounts_in(world.request))))
  var part = copy world.request
  for key in 0..key_count { part[key] -= missing[key] }
  for key in 0..key_count {
    var more = copy part
    more[key] += 1
    expect missing[key] == 0 or shelf.draft(more).missing != zeros
  }

  expected = shelf.draft(part)
  (model, request) = (model_of(shelf), tally(amounts_in(part)))
  draft = Plan { openings: draft_for(model, request), leftovers: Map() }
  expect expected.missing == zeros and row_of(draft.opened()) == expected.opened

  plan = world.bag.withdraw(amounts_in(part))
  expect plan == finish(model, request, draft.openings)

  opened = row_of(plan.opened())
  (totals, gone) = (shelf.totals_of(shelf.loose), shelf.totals_of(part))
  for key in 0..key_count {
    expect world.bag.total(key) == totals[key] - gone[key] - opened[key]
    expect opened[key] == 0 or world.bag.total(key) >= shelf.kept[key]
  }
}

fn model_of(shelf: Shelf) -> Model {
  defined = List.filled_by(key_count - first_pack, at => first_pack + at)
  Model {
    packs: Map.of(defined, pack => (pack, tally(amounts_in(shelf.contents[pack])))),
    loose: tally(amounts_in(shelf.loose)),
    defined,
    preferred: shelf.preferred,
    kept: tally(amounts_in(shelf.kept)),
  }
}

fn random_world(seed: Int) -> World {
  var rng = random.new(seed), bag = Bag<Int>.new(), shelf = Shelf {}
  for pack in first_pack..key_count {
    for _ in 0..=rng.below(3) {
      shelf.contents[pack][rng.below(pack)] = 1 + rng.below(if rng.below(5) == 0 { 999 } else { 4 })
    }

    bag.define(pack, amounts_in(shelf.contents[pack]))
  }

  var keys = List.filled_by(key_count, key => key)
  rng.shuffle(edit keys)
  for key in keys {
    room = room_for(shelf, key)
    if room < Int.max_value() { expect bag.add(key, Int(room + 1)) fails :too_many(_) }
    shelf.loose[key] = up_to(edit rng, if key == keys.last() { room } else { room / 4 })
    bag.add(key, Int(shelf.loose[key]))
  }

  totals = shelf.totals_of(shelf.loose)
  var request = zeros
  for key in 0..key_count {
    if key < first_pack or rng.below(8) == 0 { request[key] = up_to(edit rng, totals[key]) }
    if key >= first_pack and rng.below(2) == 0 {
      shelf.kept[key] = up_to(edit rng, totals[key])
      bag.keep_sealed(key, Int(shelf.kept[key]))
    }
  }

  rng.shuffle(edit keys)
  shelf.preferred = keys.filter(key => key >= first_pack and rng.below(4) > 0)
  bag.prefer(shelf.preferred)
  World { bag, shelf, request }
}

// How many more of this key would keep every total within an Int.
fn room_for(shelf: Shelf, key: Int) -> i128 {
  var one = zeros, room: i128 = Int.max_value()
  one[key] = 1
  totals = shelf.totals_of(shelf.loose)
  for item, units in shelf.totals_of(one) {
    if units > 0 { room = min(room, (Int.max_value() - totals[item]) / units) }
  }

  room
}

// Leans toward both ends.
fn up_to(edit rng: random.Rng, most: i128) -> i128 {
  match rng.below(8) {
    0 => min(most, rng.below(3))
    1 => max(0, most - rng.below(3))
    else => rng.below(Int(max(1, most)))
  }
}

fn amounts_in(row: Row) -> List<(Int, Int)> {
  List.filled_by(key_count, key => (key, Int(row[key])))
}

fn row_of(counts: Map<Int, Int>) -> Row {
  var row = zeros
  for key, count in counts { row[key] = count }
  row
}
