// Examples of filling orders, and of assembling packs for the shelf.

import packbag { Bag }
import ./helpers/words { listed, told }

fn stocked(stock: [(Text, Int)]) -> Bag<Text> {
  var bag = Bag<Text>.new()
  bag.define("box", [("bolt", 10)])
  bag.define("tub", [("bolt", 100)])
  bag.define("sachet", [("nut", 5)])
  bag.define("case", [("box", 4)])
  bag.define("kit", [("box", 1), ("nut", 2)])
  bag.define("gift", [("box", 1), ("bolt", 15)])
  for pack in ["box", "case", "kit", "gift"] { bag.allow_repacking(pack) }
  for (key, count) in stock { bag.add(key, count) }
  bag
}

fn mixed_stock() -> Bag<Text> {
  stocked([("nut", 1), ("box", 1), ("tub", 1), ("sachet", 2), ("kit", 1)])
}

fn preview(bag: Bag<Text>, request: [(Text, Int)]) -> Text {
  told(bag.plan_fill(request) catch :short(missing) { return "short by {listed(missing)}" })
}

test "boxes that the bag lacks are made, if that's allowed" {
  var bag = stocked([("bolt", 95), ("box", 1)])
  expect preview(bag, [("box", 3)]) == "make 2 box"
  expect bag.withdraw([("box", 3)]) fails :short(missing) and listed(missing) == "2 box"
  bag.allow_repacking("box", false)
  expect preview(bag, [("box", 3)]) == "short by 2 box"
}

test "sealed boxes go first, unless the case around them is kept sealed" {
  var bag = stocked([("bolt", 95), ("case", 1)])
  expect preview(bag, [("box", 2)]) == "open 1 case; left 2 box"
  expect preview(bag, [("box", 6)]) == "open 1 case; make 2 box"
  bag.keep_sealed("case")
  expect preview(bag, [("box", 2)]) == "make 2 box"
}

test "contents are loose, opened for or made in turn" {
  expect preview(mixed_stock(), [("kit", 4), ("bolt", 5)])
    == "open 1 tub, 1 sachet; make 2 box, 3 kit; left 75 bolt"
}

test "a shortage names only what can't be made" {
  var bag = mixed_stock()
  expect preview(bag, [("kit", 13)]) == "short by 10 bolt, 13 nut"
  bag.allow_repacking("box", false)
  expect preview(bag, [("kit", 13)]) == "short by 11 box, 13 nut"
  bag.allow_repacking("box")
  bag.allow_repacking("kit", false)
  expect preview(bag, [("kit", 13)]) == "short by 12 kit"
}

test "boxes that go into a case aren't opened for their bolts" {
  bag = stocked([("bolt", 10), ("box", 3)])
  expect preview(bag, [("case", 1)]) == "make 1 box, 1 case"
  expect preview(bag, [("case", 1), ("bolt", 1)]) == "short by 1 bolt"
}

test "a box that leaves in a new pack doesn't count as kept sealed" {
  var bag = stocked([("box", 3)])
  bag.keep_sealed("box", 1)
  expect preview(bag, [("gift", 1)]) == "short by 5 bolt"
}

test "huge orders are answered at once" {
  bag = stocked([("tub", 1_000_000_000_000_000)])
  expect preview(bag, [("case", 2_000_000_000_000_000)])
    == "open 800000000000000 tub; make 8000000000000000 box, 2000000000000000 case"
  expect bag.plan_fill([("case", 1_000_000_000_000_000_000)]) fails :too_many("bolt")
}

test "needs that only overflow together are too many, even if something else is short" {
  most = Int.max_value()
  bag = stocked([])
  expect preview(bag, [("box", 1), ("bolt", most - 10)]) == "short by {most} bolt"
  expect bag.plan_fill([("tub", 1), ("box", 1), ("bolt", most - 9)]) fails :too_many("bolt")
  expect preview(bag, [("tub", most)]) == "short by {most} tub"
}

test "a fill reads its request as a withdrawal does" {
  bag = stocked([("bolt", 30)])
  expect preview(bag, [("box", 1), ("kit", 0), ("box", 2)]) == "make 3 box"
  expect preview(bag, []) == ""
  expect preview(bag, [("washer", 2)]) == "short by 2 washer"
  expect bag.plan_fill([("box", 2), ("box", -1)]) fails :negative_count("box")
}

test "a fill does what its preview showed, and hands over the request" {
  var bag = stocked([("bolt", 95), ("box", 1)])
  expect told(bag.fill([("box", 3)])) == "make 2 box"
  expect listed(bag.total_counts()) == "75 bolt"

  bag = mixed_stock()
  plan = bag.plan_fill([("kit", 4), ("bolt", 5)])
  expect bag.fill([("kit", 4), ("bolt", 5)]) == plan
  expect listed(bag.loose_counts()) == "75 bolt, 1 sachet"

  bag = stocked([("bolt", 10), ("box", 3)])
  _ = bag.fill([("case", 1)])
  expect bag.total_counts().is_empty()

  bag = stocked([("tub", 1_000_000_000_000_000)])
  _ = bag.fill([("case", 2_000_000_000_000_000)])
  expect listed(bag.loose_counts()) == "200000000000000 tub"
}

test "a fill that's refused opens nothing" {
  var bag = mixed_stock()
  expect bag.fill([("kit", 13)]) fails :short(missing) and listed(missing) == "10 bolt, 13 nut"
  expect bag.loose_counts() == mixed_stock().loose_counts()
}

test "the most that can be filled counts what's loose, what's inside and what can be made" {
  bag = stocked([("bolt", 95), ("box", 1)])
  keys: List<Text> = ["box", "case", "bolt", "kit", "washer"]
  expect keys.map(key => bag.most_fillable(key)) == [10, 2, 105, 0, 0]
  expect mixed_stock().most_fillable("kit") == 6
}

test "the most that can be filled may be huge" {
  expect stocked([("tub", 1_000_000_000_000_000)]).most_fillable("case") == 2_500_000_000_000_000

  most = Int.max_value()
  var full = stocked([("bolt", most)])
  full.define("spare", [("bolt", 1)])
  full.allow_repacking("spare")
  expect full.most_fillable("bolt") == most and full.most_fillable("spare") == most
  expect full.most_fillable("gift") == most / 25
}

fn assembly(bag: Bag<Text>, pack: Text, count: Int) -> Text {
  told(bag.plan_assembly(pack, count) catch :short(missing) { return "short by {listed(missing)}" })
}

test "assembling makes new packs, and never opens their own kind" {
  var bag = stocked([("sachet", 1), ("case", 1), ("kit", 2)])
  bag.prefer(["kit"])
  expect bag.assemble("kit", 3) fails :short(missing) and listed(missing) == "1 nut"
  expect bag.assemble("tub", 1) fails :not_repackable("tub")

  plan = bag.plan_assembly("kit", 2)
  expect told(plan) == "open 1 sachet, 1 case; make 2 kit; left 2 box, 1 nut"
  expect bag.assemble("kit", 2) == plan
  expect listed(bag.loose_counts()) == "2 box, 4 kit, 1 nut"
}

test "a box that goes into an assembled pack still counts as kept sealed" {
  var bag = stocked([("box", 3)])
  bag.keep_sealed("box", 1)
  expect assembly(bag, "gift", 1) == "open 2 box; make 1 gift; left 5 bolt"
  bag.keep_sealed("box", 2)
  expect assembly(bag, "gift", 1) == "short by 5 bolt"
}

test "an assembly may open a pack around its own kind" {
  var bag = stocked([("bolt", 10)])
  bag.define("crate", [("kit", 3), ("nut", 2)])
  bag.add("crate", 1)
  expect assembly(bag, "kit", 1) == "open 1 crate; make 1 box, 1 kit; left 3 kit"
  expect assembly(bag, "kit", 2) == "short by 10 bolt, 2 nut"
}

test "an assembly is refused for the same faults as a repack, in the same order" {
  bag = stocked([])
  expect bag.plan_assembly("bolt", -1) fails :not_a_pack("bolt")
  expect bag.plan_assembly("tub", -1) fails :negative_count("tub")
  expect bag.plan_assembly("tub", 0) fails :not_repackable("tub")
  expect bag.plan_assembly("case", Int.max_value()) fails :too_many("box")
  expect bag.plan_assembly("case", 1_000_000_000_000_000_000) fails :too_many("bolt")
  expect assembly(bag, "case", 0) == ""
}

test "an assembly's shopping list leaves out what its own packs would free" {
  var bag = stocked([("box", 2)])
  bag.define("hamper", [("case", 1), ("bolt", 15)])
  bag.allow_repacking("hamper")
  bag.allow_repacking("case", false)
  bag.keep_sealed("box", 2)
  expect assembly(bag, "hamper", 1) == "short by 1 case"
  expect preview(bag, [("hamper", 1)]) == "short by 15 bolt, 1 case"

  // These pallets would have more cases than can be counted.
  bag.define("pallet", [("case", Int.max_value())])
  bag.define("load", [("pallet", 3), ("bolt", 25)])
  bag.allow_repacking("load")
  expect assembly(bag, "load", 1) == "short by 5 bolt, 3 pallet"

  bag.add("case", 1)
  expect assembly(bag, "hamper", 1) == "open 2 box; make 1 hamper; left 5 bolt"
}
