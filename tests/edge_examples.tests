// Examples at the edges: changed definitions, numbers kept sealed at two depths, and refusals.

import packbag { Bag, Batch, Problem }
import ./helpers/words { listed, told }

fn stocked(stock: [(Text, Int)]) -> Bag<Text> {
  var bag = Bag<Text>.new()
  bag.define("box", [("bolt", 10)])
  bag.define("case", [("box", 4)])
  bag.define("tin", [("bolt", 10)])
  bag.define("pallet", [("case", 2)])
  for (key, count) in stock { bag.add(key, count) }
  bag
}

// The box is defined again, and then one each of a box, a case and a tin is added.
fn with_box_of(bolts: Int) -> Bag<Text> {
  var bag = stocked([])
  bag.define("box", [("bolt", bolts)])
  for pack in ["box", "case", "tin"] { bag.add(pack, 1) }
  bag
}

test "a changed definition goes to the end of the default order, and a repeated one doesn't" {
  expect told(with_box_of(12).plan([("bolt", 70)])) == "open 1 tin, 1 box, 1 case, 4 box"
  expect told(with_box_of(10).plan([("bolt", 60)])) == "open 1 box, 1 case, 4 box, 1 tin"
}

test "a pack that's defined again keeps all three of its settings" {
  var bag = stocked([])
  bag.prefer(["box"])
  bag.keep_sealed("box", 1)
  bag.allow_repacking("box")
  bag.define("box", [("bolt", 12)])
  bag.add("box", 2)
  bag.add("tin", 1)
  expect told(bag.plan([("bolt", 5)])) == "open 1 box; left 7 bolt"
  expect bag.plan([("bolt", 23)]) fails :short(missing) and listed(missing) == "1 bolt"

  bag.add("bolt", 12)
  expect bag.most_repackable("box") == 1
  expect bag.repack("box", 1) succeeds
}

test "a refused preference leaves the last one in place, and an empty one clears it" {
  var bag = stocked([("box", 1), ("case", 1), ("tin", 1)])
  bag.prefer(["tin"])
  expect bag.prefer(["box", "bolt"]) fails :not_a_pack("bolt")
  expect told(bag.plan([("bolt", 10)])) == "open 1 tin"
  bag.prefer([])
  expect told(bag.plan([("bolt", 10)])) == "open 1 box"
}

test "withdrawals and fills agree on what may be opened, with packs kept at two depths" {
  var bag = stocked([("pallet", 2)])
  bag.keep_sealed("case", 1)
  bag.keep_sealed("box", 6)
  expect bag.most_fillable("bolt") == 100

  too_much: List<(Text, Int)> = [("case", 1), ("bolt", 61)]
  expect bag.withdraw(too_much) fails :short(missing) and listed(missing) == "1 bolt"
  expect bag.fill(too_much) fails :short(missing) and listed(missing) == "1 bolt"

  request: List<(Text, Int)> = [("case", 1), ("bolt", 60)]
  plan = if each(true, false) { bag.withdraw(request) } else { bag.fill(request) }
  expect told(plan) == "open 1 pallet, 1 case, 4 box, 1 pallet, 1 case, 2 box; left 2 box, 1 case"
}

test "opening none is accepted, and a shortage is named before packs that are kept sealed" {
  var bag = stocked([("box", 1)])
  bag.keep_sealed("box")
  expect bag.open("box", 0) succeeds
  expect bag.open("box", 1) fails :kept_sealed("box")
  expect bag.open("box", 2) fails :short(missing) and listed(missing) == "1 box"
}

test "a repack names a need that's too large to count before a shortage" {
  var bag = stocked([("nut", 1), ("bolt", 5)])
  bag.define("kit", [("nut", 1), ("bolt", 10)])
  bag.allow_repacking("kit")
  expect bag.repack("kit", 2) fails problem and message(problem) == "short by 1 nut, 15 bolt"
  expect bag.repack("kit", Int.max_value()) fails :too_many("bolt")
}

fn message(problem: Problem<Text>) -> Text { "{problem}" }

test message {
  :negative_count("box") => "the count of box is negative"
  :too_many("box")       => "there would be too many of box to count"
  :empty_pack("box")     => "box would have nothing in it"
  :in_stock("box")       => "box can't be given new contents while the bag has any"
  :not_a_pack("box")     => "box isn't a pack"
  :not_repackable("box") => "box isn't allowed to be repacked"
  :kept_sealed("box")    => "box is being kept sealed"
}

type Item = piece | box | carton

test "a key can be a variant, and can be renamed" {
  var bag = Bag<Item>.new()
  bag.define(:box, [(:piece, 10)])
  bag.add(:box, 2)
  bag.rename(:box, :carton)
  plan = bag.withdraw([(:piece, 13)])
  expect plan.openings == [Batch { pack: Item.carton, count: 2 }]
  expect plan.leftovers == Map.of_pairs([(Item.piece, 7)]) and not bag.is_pack(:box)
}
