// Checks that a request isn't slowed by the other items in a kit that it leaves alone.

import packbag { Bag, Batch, Plan, Problem }
import random

const products = 100_000
const hamper = -1

type Call = withdraw | fill | assemble
type Hamper = absent | in_stock | kept_sealed

// A product's keys are those of its piece, its box, its case and a pouch that can be assembled.
fn keys_of(product: Int) -> (Int, Int, Int, Int) {
  (4 * product, 4 * product + 1, 4 * product + 2, 4 * product + 3)
}

fn store(state: Hamper) -> Bag<Int> {
  var bag = Bag<Int>.new()
  for n in 0..products {
    (piece, box, case, pouch) = keys_of(n)
    bag.define(box, [(piece, 50)])
    bag.define(case, [(box, 12)])
    bag.define(pouch, [(piece, 60)])
    bag.allow_repacking(pouch)
    bag.add(case, 1_000)
  }

  if state is :absent { return bag }
  bag.define(hamper, List.filled_by(products, n => (keys_of(n).1, 1)))
  bag.add(hamper, 1)
  if state is :kept_sealed { bag.keep_sealed(hamper) }
  bag
}

// How long it takes to get 60 of each product in turn. It gives up once that's over the limit.
fn time_each_product(call: Call, state: Hamper, limit: Duration) -> Duration {
  var bag = store(state)
  start = Clock.monotonic()
  for n in 0..products {
    (piece, box, case, pouch) = keys_of(n)
    plan = match call {
      :withdraw => bag.withdraw([(piece, 60)])
      :fill => bag.fill([(piece, 60)])
      :assemble => bag.assemble(pouch, 1)
    }

    confirm(plan.openings == [Batch { pack: case, count: 1 }, Batch { pack: box, count: 2 }])
    confirm(plan.leftovers.size == 2 and plan.leftovers[box] == 10 and plan.leftovers[piece] == 40)
    if n % 100 == 0 and Clock.monotonic() - start > limit { return Clock.monotonic() - start }
  }

  taken = Clock.monotonic() - start
  if state is not :absent {
    confirm(bag.loose(hamper) == 1)
    total = if call is :assemble { 600_050 } else { 599_990 }
    for n in 0..products { confirm(bag.total(keys_of(n).0) == total) }
  }

  taken
}

// A busy machine can slow any one run, so each has a few tries.
fn hamper_is_harmless(call: Call, state: Hamper) -> Bool {
  for _ in 0..3 {
    without = time_each_product(call, :absent, 1h)
    taken = time_each_product(call, state, without * 3)
    Console.print("{call}, hamper {state}: {taken.ms()} ms, against {without.ms()} ms without it")
    if taken <= without * 3 { return true }
  }

  false
}

// In the random bags, keys 0 and 1 are basic, and the rest are packs of lower ones. The hamper
// holds those below `first_outer`, and may be inside the others. Its other items are below 0.
const first_outer = 5
const key_count = 8

type Preview = plan(List<(Int, Int)>) | plan_fill(List<(Int, Int)>) | plan_assembly(Int, Int)
type Answer = planned(Plan<Int>) | refused(Problem<Int>)

fn random_bag(seed: Int, other_items: Int) -> Bag<Int> {
  var rng = random.new(seed), bag = Bag<Int>.new()

  // It has plenty of everything, so if its turn comes, the plan can't do without it.
  plenty = List.filled_by(first_outer, key => (key, 1_000))
  bag.define(hamper, plenty + List.filled_by(other_items, at => (hamper - 1 - at, 1)))
  var packs = List.filled_by(key_count - 2, at => at + 2)
  rng.shuffle(edit packs)
  for pack in packs {
    var contents = List.filled_by(1 + rng.below(2), _ => (rng.below(pack), 1 + rng.below(6)))
    if pack >= first_outer and rng.below(2) == 0 { contents.push((hamper, 1)) }
    bag.define(pack, contents)
    bag.allow_repacking(pack, rng.below(3) > 0)
    if rng.below(5) == 0 { bag.keep_sealed(pack, rng.below(6)) }
  }

  for key in hamper..key_count { bag.add(key, rng.below(3)) }
  if rng.below(3) == 0 { bag.keep_sealed(hamper) }

  // The hamper's turn comes last, among loose packs and among those that come out of another.
  rng.shuffle(edit packs)
  bag.prefer(packs)
  bag
}

// It never asks for the hamper, or for a pack around it.
fn random_preview(edit rng: random.Rng) -> Preview {
  request = List.filled_by(1 + rng.below(2), _ => (rng.below(first_outer), 1 + rng.below(8)))
  match rng.below(3) {
    0 => :plan(request)
    1 => :plan_fill(request)
    else => :plan_assembly(2 + rng.below(first_outer - 2), 1 + rng.below(3))
  }
}

fn answer(bag: Bag<Int>, preview: Preview) -> Answer {
  plan = match preview {
    :plan(request) => bag.plan(request)
    :plan_fill(request) => bag.plan_fill(request)
    :plan_assembly(pack, count) => bag.plan_assembly(pack, count)
  } catch problem {
    return :refused(problem)
  }

  :planned(plan)
}

fn time_preview(bag: Bag<Int>, preview: Preview, expected: Answer) -> Duration {
  start = Clock.monotonic()
  for _ in 0..20 { confirm(answer(bag, preview) == expected) }
  Clock.monotonic() - start
}

fn is_as_quick(wide: Bag<Int>, narrow: Bag<Int>, preview: Preview, expected: Answer) -> Bool {
  for _ in 0..10 {
    limit = time_preview(narrow, preview, expected) * 3
    if time_preview(wide, preview, expected) <= limit { return true }
  }

  false
}

// Counts the random previews that leave the hamper sealed, and are slowed by widening it.
fn count_slowed_previews() -> Int {
  var timed = 0, slowed = 0
  for seed in 0..200 {
    (narrow, wide) = (random_bag(seed, 0), random_bag(seed, 20_000))
    var rng = random.new(-seed - 1)
    for _ in 0..10 {
      preview = random_preview(edit rng)
      expected = answer(narrow, preview)
      if expected is :planned(plan) and plan.opened().has(hamper) { continue }

      timed += 1
      if not is_as_quick(wide, narrow, preview, expected) {
        Console.print("bag {seed}: {preview} is slowed")
        slowed += 1
      }
    }
  }

  Console.print("{slowed} of {timed} random previews were slowed")
  confirm(timed >= 1_000)
  slowed
}

fn confirm(is_right: Bool) {
  if not is_right { panic("wrong answer") }
}

fn main() -> u8 {
  var slowed = count_slowed_previews()
  for call in Call.all {
    for state in [Hamper.in_stock, Hamper.kept_sealed] {
      if not hamper_is_harmless(call, state) { slowed += 1 }
    }
  }

  Console.print("{slowed} took over three times as long")
  if slowed == 0 { 0 } else { 1 }
}
