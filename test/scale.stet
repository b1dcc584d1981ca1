// Runs catalogs that are far wider and deeper than a real one, and prints how long each took.

import packbag { Bag }

// 100,000 products, each in boxes and cases, and a withdrawal of each.
fn many_products() {
  products = 100_000
  var bag = Bag<Int>.new()
  for n in 0..products {
    (piece, box, case) = (3 * n, 3 * n + 1, 3 * n + 2)
    bag.define(case, [(box, 12)])
    bag.define(box, [(piece, 50)])
    bag.add(case, 1_000_000)
  }

  for n in 0..products {
    plan = bag.withdraw([(3 * n, 123_456)])
    confirm(plan.leftovers[3 * n] == 44)
  }
}

// One kind of kit with 2,000 kinds of box, whose pieces are each wanted in a different number.
fn wide_kit() {
  kinds = 2_000
  var bag = Bag<Int>.new()
  for n in 1..=kinds { bag.define(-n, [(n, 10)]) }
  bag.define(0, List.filled_by(kinds, at => (-at - 1, 3)))
  bag.add(0, 1_000_000_000)

  plan = bag.withdraw(List.filled_by(kinds, at => (at + 1, (at + 1) * 1_001)))
  confirm(plan.opened()[0] == (kinds * 1_001).ceil_div(30))
}

// The same boxes come out of preferred crates, which kits that are needed for their labels then
// make unnecessary. So every batch of boxes has to move.
fn wide_kit_to_spare() {
  kinds = 2_000
  (crate, kit, label) = (0, kinds + 1, kinds + 2)
  boxes = List.filled_by(kinds, at => (-at - 1, 3))
  var bag = Bag<Int>.new()
  for n in 1..=kinds { bag.define(-n, [(n, 10)]) }
  bag.define(crate, boxes)
  bag.define(kit, boxes + [(label, 1)])
  for pack in [crate, kit] { bag.add(pack, 1_000_000_000) }

  pieces = List.filled_by(kinds, at => (at + 1, (at + 1) * 1_001))
  plan = bag.withdraw(pieces + [(label, 100_000)])
  confirm(plan.openings[0].pack == kit and bag.loose(crate) == 1_000_000_000)
}

// A screw is in 100,000 kinds of kit, and a tub that comes last has enough for all but one.
fn shared_piece() {
  kinds = 100_000
  tub = kinds + 1
  var bag = Bag<Int>.new()
  for pack in 1..=tub {
    bag.define(pack, [(0, if pack == tub { kinds } else { 1 })])
    bag.add(pack, 1)
  }

  confirm(bag.withdraw([(0, kinds + 1)]).openings.map(batch => batch.pack) == [1, tub])
}

// Each layer holds the next, and the innermost holds two pieces.
fn deep_nesting() {
  depth = 2_000
  var bag = Bag<Int>.new()
  for n in reverse 1..=depth {
    bag.define(n, [(n - 1, if n == 1 { 2 } else { 1 })])
  }

  bag.add(depth, 1_000)

  plan = bag.withdraw([(0, 7)])
  confirm(plan.opened().size == depth and bag.loose(0) == 1)
}

// Each of two packs in a layer holds both of the next, so there are 2^60 routes to the bottom.
fn many_routes() {
  layers = 61
  var bag = Bag<Int>.new()
  for n in 2..2 * layers + 2 { bag.define(n, [(n / 2 * 2 - 2, 1), (n / 2 * 2 - 1, 1)]) }
  bag.add(2 * layers, 3)

  _ = bag.withdraw([(0, (1 << 61) + 12_345), (1, 1_000_000_007)])
  confirm(bag.total(0) == (1 << 60) - 12_345)
}

// 10,000 products with totals near the largest Int. Each one's cases are preferred to its boxes,
// and most of its cases and boxes are kept sealed.
fn large_counts() {
  products = 10_000
  (cases, boxes, spare_cases) = (15_250_000_000_000_000, 1 << 50, 1 << 47)
  spare_boxes = 12 * spare_cases + boxes
  var bag = Bag<Int>.new()
  for n in 0..products {
    (piece, box, case) = (3 * n, 3 * n + 1, 3 * n + 2)
    bag.define(case, [(box, 12)])
    bag.define(box, [(piece, 50)])
    bag.add(case, cases)
    bag.add(box, boxes)
    bag.keep_sealed(case, cases - spare_cases)
    bag.keep_sealed(box, 12 * cases + boxes - spare_boxes)
  }

  bag.prefer(List.filled_by(products, n => 3 * n + 2))
  for n in 0..products {
    (piece, box, case) = (3 * n, 3 * n + 1, 3 * n + 2)
    preview = bag.plan([(piece, 600 * spare_cases - 599)])
    confirm(preview.opened()[case] == (12 * spare_cases - 11 - boxes).ceil_div(12))
    opened = bag.withdraw([(piece, 50 * spare_boxes - 7)]).opened()
    confirm(opened[case] == spare_cases and opened[box] == spare_boxes)
    confirm(shortage(bag, piece, 9) == 2)
  }
}

// 100,000 kinds of kit, each of a box of its own pieces and two of a screw that they all share. The
// pieces and screws come in tubs.
fn kit_parts(products: Int) -> Bag<Int> {
  var bag = Bag<Int>.new()
  bag.define(-1, [(0, 100)])
  bag.add(-1, 1_000_000_000)
  for n in 1..=products {
    (piece, tub, box, kit) = (4 * n, 4 * n + 1, 4 * n + 2, 4 * n + 3)
    bag.define(tub, [(piece, 100)])
    bag.define(box, [(piece, 10)])
    bag.define(kit, [(box, 1), (0, 2)])
    for pack in [box, kit] { bag.allow_repacking(pack) }
    bag.add(tub, 1_000)
  }

  bag
}

// One order for 7 of each kit, beside a withdrawal of their parts.
fn large_order() {
  products = 100_000
  var bag = kit_parts(products)
  timed("  withdrawing the parts", () => {
    _ = bag.withdraw(List.filled_by(products, at => (4 * at + 4, 70)) + [(0, 14 * products)])
  })

  bag = kit_parts(products)
  timed("  filling the order", () => {
    plan = bag.fill(List.filled_by(products, at => (4 * at + 7, 7)))
    confirm(plan.repacks.size == 2 * products and plan.leftovers[4] == 30)
  })

  timed("  the most of one kit", () => confirm(bag.most_fillable(7) == 9_993))
  timed("  the most screws", () => confirm(bag.most_fillable(0) == bag.total(0)))
}

// The same with every part loose, which is the quickest that a withdrawal can be.
fn large_order_of_loose_parts() {
  products = 100_000
  var bag = kit_parts(products)
  bag.open(-1, 1_000_000)
  for n in 1..=products { bag.open(4 * n + 1, 10) }
  timed("  withdrawing the parts", () => {
    _ = bag.withdraw(List.filled_by(products, at => (4 * at + 4, 70)) + [(0, 14 * products)])
  })

  timed("  filling the order", () => {
    confirm(bag.fill(List.filled_by(products, at => (4 * at + 7, 7))).openings.is_empty())
  })
}

// A call for each kit. Enough screws are loose, so none of them has to look at the other kits.
fn many_orders() {
  products = 100_000
  var bag = kit_parts(products)
  bag.open(-1, 1_000_000)
  for n in 1..=products {
    confirm(bag.assemble(4 * n + 3, 5).repacks.size == 2)
    confirm(bag.fill([(4 * n + 3, 7)]).repacks[1].count == 2)
  }
}

// Every layer has to be made: 100,000 in a chain, and 61 with 2^60 routes to the bottom.
fn deep_making() {
  (depth, layers) = (100_000, 61)
  var chain = Bag<Int>.new(), routes = Bag<Int>.new()
  for n in 1..=depth {
    chain.define(n, [(n - 1, 1)])
    chain.allow_repacking(n)
  }

  chain.add(0, Int.max_value())
  confirm(chain.fill([(depth, Int.max_value())]).repacks.size == depth)

  for n in 2..2 * layers + 2 {
    routes.define(n, [(n / 2 * 2 - 2, 1), (n / 2 * 2 - 1, 1)])
    routes.allow_repacking(n)
  }

  for piece in 0..2 { routes.add(piece, Int.max_value()) }
  confirm(routes.most_fillable(2 * layers) == 7)
  confirm(routes.assemble(2 * layers, 7).repacks.size == 2 * layers - 1)
}

type Role = piece | part | box | carton | code | case

fn key_of(role: Role, product: Int) -> Int { product * Role.all.size + Int(role) }

// 100,000 products in boxes and cases, with some boxes booked under a second code. Every box has a
// shared screw and all the settings, and one hamper lists them all.
fn coded_products(screw: Int, hamper: Int) -> Bag<Int> {
  products = 100_000
  var bag = Bag<Int>.new()
  for n in 0..products {
    (box, case) = (key_of(:box, n), key_of(:case, n))
    bag.define(box, [(key_of(:piece, n), 50), (screw, 1)])
    bag.define(case, [(box, 6), (key_of(:code, n), 6)])
    bag.add(case, 1_000)
    bag.keep_sealed(box, 2)
    bag.allow_repacking(box)
  }

  boxes = List.filled_by(products, n => key_of(:box, n))
  codes = List.filled_by(products, n => key_of(:code, n))
  bag.prefer(boxes)
  bag.define(hamper, (boxes + codes).map(key => (key, 1)))
  bag.add(hamper, 1)
  bag
}

// 1,000 renames of each sort, and one of the screw.
fn many_renames() {
  (screw, bolt, hamper) = (-1, -2, -3)
  var bag = coded_products(screw, hamper)
  timed("  basic items", () => rename_some(edit bag, 0, :piece, :part))
  timed("  packs", () => rename_some(edit bag, 0, :box, :carton))
  timed("  merging basic items", () => rename_some(edit bag, 0, :part, :code))
  timed("  merging into packs", () => rename_some(edit bag, 1, :code, :box))
  timed("  merging packs into others", () => rename_some(edit bag, 2, :box, :code))
  timed("  the shared screw", () => bag.rename(screw, bolt))

  confirm(bag.total(key_of(:code, 0)) == 51 * 6_001 and bag.kept_sealed(key_of(:carton, 0)) == 2)
  for n in [1, 2] { confirm(bag.total(key_of(:piece, n)) == 100 * 6_001) }
  confirm(bag.total(bolt) == 102_000 * 6_001)
}

// Renames every hundredth product, which has to take under a second.
fn rename_some(edit bag: Bag<Int>, first: Int, old_role: Role, new_role: Role) {
  start = Clock.monotonic()
  for n in first..100_000 by 100 { bag.rename(key_of(old_role, n), key_of(new_role, n)) }
  confirm(Clock.monotonic() - start < 1s)
}

fn shortage(bag: Bag<Int>, key: Int, count: Int) -> Int {
  _ = bag.plan([(key, count)]) catch :short(missing) { return missing[key] }
  0
}

fn confirm(is_right: Bool) {
  if not is_right { panic("wrong answer") }
}

fn timed<E>(name: Str, run: fn() fails E) fails E {
  start = Clock.monotonic()
  run()
  Console.print("{name}: {(Clock.monotonic() - start).ms()} ms")
}

fn main() {
  timed("many products", many_products)
  timed("wide kit", wide_kit)
  timed("wide kit to spare", wide_kit_to_spare)
  timed("shared piece", shared_piece)
  timed("deep nesting", deep_nesting)
  timed("many routes", many_routes)
  timed("large counts", large_counts)
  timed("large order", large_order)
  timed("large order of loose parts", large_order_of_loose_parts)
  timed("many orders", many_orders)
  timed("deep making", deep_making)
  timed("many renames", many_renames)
}
