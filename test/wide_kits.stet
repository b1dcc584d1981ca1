// Checks that a request isn't slowed by the other items in a kit that it leaves alone.

import packbag { Bag, Batch, Plan }

const products = 100_000
const hamper = -1

type Call = withdraw | fill | assemble
type Hamper = absent | in_stock | kept_sealed

// A product's keys are those of its piece, its box, its case and a pouch that can be assembled.
fn keys_of(product: Int) -> (Int, Int, Int, Int) {
  (4 * product, 4 * product + 1, 4 * product + 2, 4 * product + 3)
}

fn store(state: Hamper) -> Bag<Int> {
  var bag = Bag<Int>.new()
  for n in 0..products {
    (piece, box, case, pouch) = keys_of(n)
    bag.define(box, [(piece, 50)])
    bag.define(case, [(box, 12)])
    bag.define(pouch, [(piece, 60)])
    bag.allow_repacking(pouch)
    bag.add(case, 1_000)
  }

  if state is :absent { return bag }
  bag.define(hamper, List.filled_by(products, n => (keys_of(n).1, 1)))
  bag.add(hamper, 1)
  if state is :kept_sealed { bag.keep_sealed(hamper) }
  bag
}

// How long it takes to get 60 of each product in turn. It gives up once that's over the limit.
fn time_each_product(call: Call, state: Hamper, limit: Duration) -> Duration {
  var bag = store(state)
  start = Clock.monotonic()
  for n in 0..products {
    (piece, box, case, pouch) = keys_of(n)
    plan = match call {
      :withdraw => bag.withdraw([(piece, 60)])
      :fill => bag.fill([(piece, 60)])
      :assemble => bag.assemble(pouch, 1)
    }

    confirm(plan.openings == [Batch { pack: case, count: 1 }, Batch { pack: box, count: 2 }])
    confirm(plan.leftovers.size == 2 and plan.leftovers[box] == 10 and plan.leftovers[piece] == 40)
    if n % 100 == 0 and Clock.monotonic() - start > limit { return Clock.monotonic() - start }
  }

  taken = Clock.monotonic() - start
  if state is not :absent {
    confirm(bag.loose(hamper) == 1)
    total = if call is :assemble { 600_050 } else { 599_990 }
    for n in 0..products { confirm(bag.total(keys_of(n).0) == total) }
  }

  taken
}

// A busy machine can slow any one run, so each has a few tries.
fn hamper_is_harmless(call: Call, state: Hamper) -> Bool {
  for _ in 0..3 {
    without = time_each_product(call, :absent, 1h)
    taken = time_each_product(call, state, without * 3)
    Console.print("{call}, hamper {state}: {taken.ms()} ms, against {without.ms()} ms without it")
    if taken <= without * 3 { return true }
  }

  false
}

fn confirm(is_right: Bool) {
  if not is_right { panic("wrong answer") }
}

fn main() -> u8 {
  var slowed = 0
  for call in Call.all {
    for state in [Hamper.in_stock, Hamper.kept_sealed] {
      if not hamper_is_harmless(call, state) { slowed += 1 }
    }
  }

  Console.print("{slowed} took over three times as long")
  if slowed == 0 { 0 } else { 1 }
}
