// Takes the same steps with a real bag and the stepping model, and compares them after each one.

import packbag { Bag, Plan, Problem }
import random
import ./helpers/real_draft { draft_for }
import ./helpers/shortages { shortage }
import ./sparing_model { finish }
import ./stepping_model { Model, Tally, change, checked_tally, count_in, renamed, tally }

const key_count = 8

type Item = Int where 0 <= it < key_count
type Count = Int where -2 <= it <= 30

type Step =
  | define(Item, List<(Item, Count)>)
  | add(Item, Count)
  | remove(Item, Count)
  | open(Item, Count)
  | allow_repacking(Item, Bool)
  | repack(Item, Count)
  | prefer(List<Item>)
  | keep_sealed(Item, Count)
  | withdraw(List<(Item, Count)>)
  | rename(Item, Item)

test "a bag agrees with the model on any steps" (steps: List<Step>) { compare(steps) }

// Steps that are drawn blindly seldom build a deep catalog, so these are drawn to do that.
test "a bag agrees with the model on nested packs" {
  var rng = random.new(each(0..500))
  var steps = List<Step>()
  for _ in 0..12 { steps.push(random_definition(edit rng)) }
  for _ in 0..40 { steps.push(random_step(edit rng)) }
  compare(steps)
}

// Withdrawals show each pack's turn, and a key that's been freed is soon used again.
test "a bag agrees with the model as its items are renamed and merged" {
  var rng = random.new(each(0..1000))
  var steps = List<Step>()
  for _ in 0..2 + rng.below(6) { steps.push(random_definition(edit rng)) }
  for _ in 0..8 {
    for _ in 0..3 { steps.push(random_step(edit rng)) }
    steps.push(:rename(rng.below(key_count), rng.below(key_count)))
    steps.push(:withdraw(random_amounts(edit rng, key_count, 6)))
  }

  compare(steps)
}

fn random_step(edit rng: random.Rng) -> Step {
  item = rng.below(key_count)
  count = if rng.below(40) == 0 { -1 } else { rng.below(4) }
  match rng.below(18) {
    0 => random_definition(edit rng)
    1 => :remove(item, count)
    2 => :open(item, count)
    3 => :allow_repacking(item, count > 0)
    4 | 5 => :repack(item, count)
    6 | 7 => :withdraw(random_amounts(edit rng, key_count, 3))
    8 | 9 => :withdraw(random_amounts(edit rng, 3, 30))
    10 | 11 => :prefer(List.filled_by(count + 1, _ => Item(2 + rng.below(key_count - 2))))
    12 => :keep_sealed(item, rng.below(12))
    else => :add(item, count)
  }
}

// Most packs contain only lower keys, so that few are refused.
fn random_definition(edit rng: random.Rng) -> Step {
  pack = 2 + rng.below(key_count - 2)
  limit = if rng.below(8) == 0 { key_count } else { pack }
  :define(pack, random_amounts(edit rng, limit, 3))
}

fn random_amounts(edit rng: random.Rng, key_limit: Int, most: Int) -> List<(Item, Count)> {
  var amounts = List<(Item, Count)>()
  for _ in 0..=rng.below(3) { amounts.push((rng.below(key_limit), 1 + rng.below(most))) }
  amounts
}

fn compare(steps: [Step]) {
  var bag = Bag<Int>.new(), model = Model {}
  for step in steps {
    if step is :withdraw(request) and request.all(((_, count)) => count >= 0) {
      compare_plans(bag, model, widened(request))
    }

    expected = model_refusal(edit model, step)
    match (step, bag_refusal(edit bag, step)) {
      (:define(pack, contents), some(:contains_itself(chain))) => {
        expect expected is some(:contains_itself(_))
        expect_cycle(chain, model, pack, tally(widened(contents)))
      }
      (:rename(old_key, new_key), some(:contains_itself(chain))) => {
        expect expected is some(:contains_itself(_))
        expect_merged_cycle(chain, model, old_key, new_key)
      }
      // `compare_plans` has checked the preview's shortage, and this has to be the same one.
      (:withdraw(request), some(:short(missing))) =>
        expect expected is some(:short(_)) and missing == shortage(() => bag.plan(widened(request)))
      (_, problem) => expect problem == expected
    }

    expect bag.loose_counts() == model.loose
    expect bag.total_counts() == tally(List.filled_by(key_count, key => (key, model.total(key))))
    for key in 0..key_count {
      expect bag.loose(key) == count_in(model.loose, key)
      expect bag.kept_sealed(key) == count_in(model.kept, key)
      expect bag.total(key) == model.total(key)
      expect bag.inside(key) == model.total(key) - count_in(model.loose, key)
      expect bag.contents(key) == model.packs.get(key)

      most = bag.most_repackable(key)
      expect (most == 0 or model.can_repack(key, most)) and not model.can_repack(key, most + 1)
    }
  }
}

// Each key in the chain would directly contain the next, if the pack had these contents.
fn expect_cycle(chain: [Int], model: Model, pack: Int, contents: Tally) {
  expect chain.size >= 2 and chain.first() == pack and chain.last() == pack
  expect contents.has(chain[1])
  for at in 2..chain.size {
    expect chain[at - 1] != pack and model.packs[chain[at - 1]].has(chain[at])
  }
}

// The same, if the two keys were one.
fn expect_merged_cycle(chain: [Int], model: Model, old_key: Int, new_key: Int) {
  expect chain.size >= 2 and chain.first() == new_key and chain.last() == new_key
  expect not chain.has(old_key) and chain.count(key => key == new_key) == 2
  for at in 1..chain.size {
    contents = model.packs.get(chain[at - 1]) else model.packs[old_key]
    expect contents.any((item, _) => renamed(item, old_key, new_key) == chain[at])
  }
}

fn compare_plans(bag: Bag<Int>, model: Model, request: [(Int, Int)]) {
  expected = model.draft(tally(request))
  if expected.missing.is_empty() {
    draft = Plan { openings: draft_for(model, tally(request)), leftovers: Map() }
    expect draft.opened() == expected.opened
    expect bag.plan(request) == finish(model, tally(request), draft.openings)

    // A kind that comes out of several others may wait for them all. The rest keep their turns.
    kinds = expected.opened.keys()
    expect draft.opened().keys().filter(kind => has_one_route(model, kinds, kind))
      == kinds.filter(kind => has_one_route(model, kinds, kind))
  } else {
    // Only part of a refused request could leave the bag, and the model takes it that all would. So
    // it's asked about that part, which has to be all that can be had.
    missing = shortage(() => bag.plan(request))
    var part = tally(request)
    for item, count in missing { change(edit part, item, -count) }
    expect not missing.is_empty() and can_meet(model, part)
    for item, _ in missing {
      expect not can_meet(model, tally(part.into_list() + [(item, 1)]))
    }
  }
}

fn has_one_route(model: Model, opened: [Int], kind: Int) -> Bool {
  holders = opened.filter(pack => model.packs[pack].has(kind))
  holders.size <= 1 and holders.all(pack => has_one_route(model, opened, pack))
}

fn can_meet(model: Model, request: Tally) -> Bool { model.draft(request).missing.is_empty() }

fn withdraw(edit model: Model, request: Tally) fails Problem<Int> {
  missing = model.draft(request).missing
  if not missing.is_empty() { fail :short(missing) }
  plan = finish(model, request, draft_for(model, request))
  for batch in plan.openings { model.open(batch.pack, batch.count) }
  for item, count in request { model.remove(item, count) }
}

// Takes a step, and returns why it was refused, if it was.
fn model_refusal(edit model: Model, step: Step) -> Problem<Int>? {
  {
    match step {
      :define(pack, contents) => model.define(pack, checked_tally(widened(contents)))
      :add(item, count) => model.add(item, count)
      :remove(item, count) => model.remove(item, count)
      :open(pack, count) => model.open(pack, count)
      :allow_repacking(pack, is_allowed) => model.allow_repacking(pack, is_allowed)
      :repack(pack, count) => model.repack(pack, count)
      :prefer(packs) => model.prefer(packs.map(pack => Int(pack)))
      :keep_sealed(pack, count) => model.keep_sealed(pack, count)
      :withdraw(request) => withdraw(edit model, checked_tally(widened(request)))
      :rename(old_key, new_key) => model.rename(old_key, new_key)
    }
  } catch problem {
    return problem
  }

  none
}

fn bag_refusal(edit bag: Bag<Int>, step: Step) -> Problem<Int>? {
  {
    match step {
      :define(pack, contents) => bag.define(pack, widened(contents))
      :add(item, count) => bag.add(item, count)
      :remove(item, count) => bag.remove(item, count)
      :open(pack, count) => bag.open(pack, count)
      :allow_repacking(pack, is_allowed) => bag.allow_repacking(pack, is_allowed)
      :repack(pack, count) => bag.repack(pack, count)
      :prefer(packs) => bag.prefer(packs.map(pack => Int(pack)))
      :keep_sealed(pack, count) => bag.keep_sealed(pack, count)
      :withdraw(request) => _ = bag.withdraw(widened(request))
      :rename(old_key, new_key) => bag.rename(old_key, new_key)
    }
  } catch problem {
    return problem
  }

  none
}

fn widened(amounts: [(Item, Count)]) -> List<(Int, Int)> {
  amounts.map(((item, count)) => (Int(item), Int(count)))
}
