// Examples of giving an item a new key, and of merging two items.

import packbag { Bag, Problem }
import ./helpers/words { in_order, listed, told }

// BX and N6 are basic items.
fn stocked() -> Bag<Text> {
  var bag = Bag<Text>.new()
  bag.define("crate", [("BX", 2)])
  bag.define("box", [("bolt", 10)])
  bag.define("tub", [("bolt", 100)])
  bag.define("kit", [("box", 1), ("nut", 2), ("N6", 3)])
  for (key, count) in [("bolt", 5), ("N6", 4), ("BX", 1), ("box", 2)] { bag.add(key, count) }
  for pack in ["tub", "kit", "crate"] { bag.add(pack, 1) }
  bag
}

fn contents(bag: Bag<Text>, pack: Text) -> Text { listed(bag.contents(pack) else Map()) }

fn expect_unchanged(bag: Bag<Text>, before: Bag<Text>) {
  expect bag.loose_counts() == before.loose_counts() and bag.total_counts() == before.total_counts()
  for key in ["bolt", "nut", "N6", "BX", "washer", "crate", "box", "tub", "kit"] {
    expect bag.contents(key) == before.contents(key)
    expect bag.kept_sealed(key) == before.kept_sealed(key)
  }

  expect bag.plan([("bolt", 130)]) == before.plan([("bolt", 130)])
}

test "a basic item is renamed in stock and in the packs that list it" {
  var bag = stocked()
  bag.rename("bolt", "screw")
  expect (bag.loose("screw"), bag.total("screw"), bag.total("bolt")) == (5, 135, 0)
  expect contents(bag, "box") == "10 screw"
  expect told(bag.withdraw([("screw", 20)])) == "open 2 box; left 5 screw"
}

test "a renamed pack keeps its contents and its turn, and its old key is free" {
  var bag = stocked()
  bag.rename("box", "carton")
  expect contents(bag, "kit") == "3 N6, 1 carton, 2 nut" and not bag.is_pack("box")
  expect in_order(bag.withdraw([("bolt", 20)]).openings) == "2 carton"

  totals = bag.total_counts()
  bag.define("box", [("bolt", 12)])
  expect bag.total_counts() == totals
}

test "a renamed pack is still preferred" {
  var bag = stocked()
  bag.prefer(["tub"])
  bag.rename("tub", "drum")
  expect told(bag.withdraw([("bolt", 20)])) == "open 1 drum; left 85 bolt"
}

test "a renamed pack keeps its place among the preferred ones" {
  var bag = stocked()
  bag.prefer(["kit", "tub", "box"])
  bag.rename("kit", "set")
  expect in_order(bag.plan([("bolt", 135)]).openings) == "1 set, 1 box, 1 tub, 2 box"
}

test "a renamed pack is still kept sealed, and may still be repacked" {
  var bag = stocked()
  bag.keep_sealed("box", 3)
  bag.allow_repacking("box")
  bag.rename("box", "carton")
  expect (bag.kept_sealed("carton"), bag.kept_sealed("box")) == (3, 0)
  expect in_order(bag.plan([("bolt", 20)]).openings) == "1 tub"

  plan = bag.fill([("carton", 4)])
  expect (in_order(plan.openings), in_order(plan.repacks)) == ("1 tub, 1 kit", "1 carton")

  bag.define("box", [("bolt", 1)])
  expect bag.repack("box", 1) fails :not_repackable("box")
}

test "renaming a key to itself, or one that isn't in use, changes nothing" {
  var bag = stocked()
  bag.rename(each("box", "washer"), "box")
  expect_unchanged(bag, stocked())
}

test "two basic items become one" {
  var bag = stocked()
  bag.rename("N6", "nut")
  expect contents(bag, "kit") == "1 box, 5 nut"
  expect (bag.loose("nut"), bag.total("nut"), bag.total("N6")) == (4, 9, 0)
  expect told(bag.withdraw([("nut", 9)])) == "open 1 kit; left 1 box"
}

test "two packs can't be merged, even if they're alike" {
  var bag = stocked()
  expect bag.rename("box", "tub") fails :both_packs("box", "tub")
  expect bag.rename("kit", "box") fails :both_packs("kit", "box")
  bag.define("carton", [("bolt", 10)])
  expect bag.rename("carton", "box") fails :both_packs("carton", "box")
  expect_unchanged(bag, stocked())
}

expect "{Problem<Text>.both_packs("box", "tub")}"
  == "box and tub can't be merged, since both are packs"

test "a merged total has to fit in an Int" {
  var bag = stocked()
  bag.add("nut", Int.max_value() - 8)
  before = copy bag
  expect bag.rename("N6", "nut") fails :too_many("nut")
  expect_unchanged(bag, before)

  bag.remove("nut", 1)
  bag.rename("N6", "nut")
  expect bag.total("nut") == Int.max_value()
}

test "so does a merged count in a pack, even one that's out of stock" {
  var bag = stocked()
  bag.define("silo", [("N6", Int.max_value() - 1), ("nut", 2)])
  expect bag.rename("N6", "nut") fails :too_many("nut")
  expect_unchanged(bag, stocked())

  bag.define("silo", [("N6", Int.max_value() - 1), ("nut", 1)])
  bag.rename("N6", "nut")
  expect contents(bag, "silo") == "{Int.max_value()} nut"
}

test "what was booked under another key becomes sealed packs, whichever key is kept" {
  (old_key, box) = each(("BX", "box"), ("box", "BX"))
  var bag = stocked()
  bag.rename(old_key, box)
  expect contents(bag, "crate") == "2 {box}" and not bag.is_pack(old_key)
  expect (bag.loose(box), bag.total(box), bag.total("bolt"), bag.total(old_key)) == (3, 6, 165, 0)
  expect in_order(bag.plan([("bolt", 20)]).openings) == "2 {box}"
  expect in_order(bag.withdraw([(box, 6)]).openings) == "1 kit, 1 crate"
}

test "a merged pack keeps its settings, whichever key is kept" {
  (old_key, tub) = each(("BX", "tub"), ("tub", "BX"))
  var bag = stocked()
  bag.prefer(["tub", "box"])
  bag.keep_sealed("tub", 3)
  bag.allow_repacking("tub")
  bag.rename(old_key, tub)
  expect (bag.kept_sealed(tub), bag.kept_sealed(old_key)) == (3, 0)
  expect in_order(bag.plan([("bolt", 115)]).openings) == "1 {tub}, 1 box"
  bag.add("bolt", 95)
  expect bag.repack(tub, 1) succeeds
}

test "only the packs around the other key go to the end, in the order that they had" {
  var bag = Bag<Text>.new()
  bag.define("crate", [("BX", 1), ("tag", 1)])
  bag.define("pallet", [("crate", 1)])
  bag.define("bin", [("BX", 1), ("tag", 1)])
  bag.define("box", [("tag", 1)])
  bag.define("case", [("box", 1), ("tag", 1)])
  for pack in ["crate", "pallet", "bin", "box", "case"] { bag.add(pack, 1) }
  bag.rename("BX", "box")
  expect in_order(bag.plan([("tag", 9)]).openings)
    == "1 box, 1 case, 1 box, 1 crate, 1 box, 1 pallet, 1 crate, 1 box, 1 bin, 1 box"
}

test "a pack can't be merged with something inside it" {
  var bag = stocked()
  expect bag.rename("bolt", "box") fails :contains_itself(["box", "box"])
  expect bag.rename("box", "bolt") fails :contains_itself(["bolt", "bolt"])
  expect bag.rename("bolt", "kit") fails :contains_itself(["kit", "box", "kit"])
  expect bag.rename("kit", "bolt") fails :contains_itself(["bolt", "box", "bolt"])
  expect_unchanged(bag, stocked())

  // That comes before a count that's too large.
  bag.add("bolt", Int.max_value() - 135)
  expect bag.rename("bolt", "box") fails :contains_itself(_)
}

test "the contents of the new packs have to fit in the totals" {
  var bag = stocked()
  bag.add("BX", 1_000_000_000_000_000_000)
  before = copy bag
  expect bag.rename("BX", "box") fails :too_many("bolt")
  expect bag.rename("box", "BX") fails :too_many("bolt")
  expect bag.total("bolt") == 135
  expect_unchanged(bag, before)
}

test "they may fill a total exactly" {
  var bag = stocked()
  bag.add("bolt", Int.max_value() - 164)
  expect bag.rename("BX", "box") fails :too_many("bolt")
  bag.remove("bolt", 1)
  bag.rename("BX", "box")
  expect bag.total("bolt") == Int.max_value()
}

test "a key that a pack used to list is unused" {
  var bag = stocked()
  bag.define("sachet", [("washer", 5)])
  bag.define("sachet", [("nut", 5)])
  bag.rename("washer", "box")
  expect_unchanged(bag, stocked())

  bag.rename("box", "washer")
  expect contents(bag, "sachet") == "5 nut" and bag.total("bolt") == 135
}
