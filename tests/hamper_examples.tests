// Examples of when a kit that holds a box of every product is opened, kept sealed or made.
// test/wide_kits.stet times the requests that leave it alone.

import packbag { Bag }
import ./helpers/words { in_order, listed }

fn store() -> Bag<Text> {
  var bag = Bag<Text>.new()
  for piece in ["A", "B", "C"] {
    bag.define("box {piece}", [(piece, 50)])
    bag.define("case {piece}", [("box {piece}", 12)])
    bag.add("case {piece}", 1)
  }

  bag.define("hamper", [("box A", 1), ("box B", 1), ("box C", 1)])
  bag.add("hamper", 1)
  bag
}

test "a hamper is opened once the cases have run out" {
  var bag = store()
  plan = bag.withdraw([("A", 601)])
  expect in_order(plan.openings) == "1 case A, 12 box A, 1 hamper, 1 box A"
  expect listed(plan.leftovers) == "49 A, 1 box B, 1 box C"
}

test "a hamper that's kept sealed can't make up a shortage" {
  var bag = store()
  bag.keep_sealed("hamper")
  expect bag.withdraw([("A", 601)]) fails :short(missing) and missing == Map.of_pairs([("A", 1)])
}

test "a preferred hamper goes first" {
  var bag = store()
  bag.prefer(["hamper"])
  plan = bag.withdraw([("A", 50)])
  expect in_order(plan.openings) == "1 hamper, 1 box A"
    and listed(plan.leftovers) == "1 box B, 1 box C"
}

test "the box in a hamper counts as kept, unless the hamper leaves" {
  var bag = store()
  bag.keep_sealed("box A", 12)
  expect bag.withdraw([("A", 50), ("hamper", 1)]) fails :short(missing)
    and missing == Map.of_pairs([("A", 50)])

  plan = bag.withdraw([("A", 50)])
  expect in_order(plan.openings) == "1 case A, 1 box A" and listed(plan.leftovers) == "11 box A"
}

test "a second hamper is made from a case of each product" {
  var bag = store()
  bag.allow_repacking("hamper")
  plan = bag.fill([("hamper", 2)])
  expect in_order(plan.openings) == "1 case A, 1 case B, 1 case C"
  expect in_order(plan.repacks) == "1 hamper"
    and listed(plan.leftovers) == "11 box A, 11 box B, 11 box C"
}

test "a wide hamper inside a crate is opened for just the boxes that are needed" {
  var bag = Bag<Text>.new()
  for n in 0..30 { bag.define("box {n}", [("piece {n}", 50)]) }
  bag.define("hamper", List.filled_by(30, n => ("box {n}", 1)))
  bag.define("crate", [("hamper", 2)])
  bag.add("crate", 5)

  plan = bag.plan([("piece 7", 260), ("box 9", 5)])
  expect in_order(plan.openings)
    == "2 crate, 4 hamper, 4 box 7, 1 crate, 1 hamper, 1 box 7, 1 hamper, 1 box 7"
  expect (plan.leftovers["piece 7"], plan.leftovers["box 9"], plan.leftovers["box 0"]) == (40, 1, 6)
}
