// Examples of giving an item a new key, and of merging two items.

import packbag { Bag, Batch, Plan, Problem }

// BX and N6 are basic items.
fn stocked() -> Bag<Text> {
  var bag = Bag<Text>.new()
  bag.define("crate", [("BX", 2)])
  bag.define("box", [("bolt", 10)])
  bag.define("tub", [("bolt", 100)])
  bag.define("kit", [("box", 1), ("nut", 2), ("N6", 3)])
  for (key, count) in [("bolt", 5), ("N6", 4), ("BX", 1), ("box", 2)] { bag.add(key, count) }
  for pack in ["tub", "kit", "crate"] { bag.add(pack, 1) }
  bag
}

fn listed(counts: Map<Text, Int>) -> Text {
  counts.into_list().sorted().map(((key, count)) => "{count} {key}").join(", ")
}

fn contents(bag: Bag<Text>, pack: Text) -> Text { listed(bag.contents(pack) else Map()) }

fn in_order(batches: [Batch<Text>]) -> Text {
  batches.map(batch => "{batch.count} {batch.pack}").join(", ")
}

// Leaves out the parts of a plan that are empty.
fn told(plan: Plan<Text>) -> Text {
  var parts = List<Text>()
  if not plan.openings.is_empty() { parts.push("open {in_order(plan.openings)}") }
  if not plan.repacks.is_empty() { parts.push("make {in_order(plan.repacks)}") }
  if not plan.leftovers.is_empty() { parts.push("left {listed(plan.leftovers)}") }
  parts.join("; ")
}

fn expect_unchanged(bag: Bag<Text>, before: Bag<Text>) {
  expect bag.loose_counts() == before.loose_counts() and bag.total_counts() == before.total_counts()
  for key in ["bolt", "nut", "N6", "BX", "washer", "crate", "box", "tub", "kit"] {
    expect bag.contents(key) == before.contents(key)
    expect bag.kept_sealed(key) == before.kept_sealed(key)
  }

  expect bag.plan([("bolt", 130)]) == before.plan([("bolt", 130)])
}

test "a basic item is renamed in stock and in the packs that list it" {
  var bag = stocked()
  bag.rename("bolt", "screw")
  expect (bag.loose("screw"), bag.total("screw"), bag.total("bolt")) == (5, 135, 0)
  expect contents(bag, "box") == "10 screw"
  expect told(bag.withdraw([("screw", 20)])) == "open 2 box; left 5 screw"
}

test "a renamed pack keeps its contents and its turn, and its old key is free" {
  var bag = stocked()
  bag.rename("box", "carton")
  expect contents(bag, "kit") == "3 N6, 1 carton, 2 nut" and not bag.is_pack("box")
  expect in_order(bag.withdraw([("bolt", 20)]).openings) == "2 carton"

  totals = bag.total_counts()
  bag.define("box", [("bolt", 12)])
  expect bag.total_counts() == totals
}

test "a renamed pack is still preferred" {
  var bag = stocked()
  bag.prefer(["tub"])
  bag.rename("tub", "drum")
  expect told(bag.withdraw([("bolt", 20)])) == "open 1 drum; left 85 bolt"
}

test "a renamed pack keeps its place among the preferred ones" {
  var bag = stocked()
  bag.prefer(["kit", "tub", "box"])
  bag.rename("kit", "set")
  expect in_order(bag.plan([("bolt", 135)]).openings) == "1 set, 1 box, 1 tub, 2 box"
}

test "a renamed pack is still kept sealed, and may still be repacked" {
  var bag = stocked()
  bag.keep_sealed("box", 3)
  bag.allow_repacking("box")
  bag.rename("box", "carton")
  expect (bag.kept_sealed("carton"), bag.kept_sealed("box")) == (3, 0)
  expect in_order(bag.plan([("bolt", 20)]).openings) == "1 tub"

  plan = bag.fill([("carton", 4)])
  expect (in_order(plan.openings), in_order(plan.repacks)) == ("1 tub, 1 kit", "1 carton")

  bag.define("box", [("bolt", 1)])
  expect bag.repack("box", 1) fails :not_repackable("box")
}

test "renaming a key to itself, or one that isn't in use, changes nothing" {
  var bag = stocked()
  bag.rename(each("box", "washer"), "box")
  expect_unchanged(bag, stocked())
}

test "two basic items become one" {
  var bag = stocked()
  bag.rename("N6", "nut")
  expect contents(bag, "kit") == "1 box, 5 nut"
  expect (bag.loose("nut"), bag.total("nut"), bag.total("N6")) == (4, 9, 0)
  expect told(bag.withdraw([("nut", 9)])) == "open 1 kit; left 1 box"
}

test "two packs can't be merged, even if they're alike" {
  var bag = stocked()
  expect bag.rename("box", "tub") fails :both_packs("box", "tub")
  expect bag.rename("kit", "box") fails :both_packs("kit", "box")
  bag.define("carton", [("bolt", 10)])
  expect bag.rename("carton", "box") fails :both_packs("carton", "box")
  expect_unchanged(bag, stocked())
}

expect "{Problem<Text>.both_packs("box", "tub")}"
  == "box and tub can't be merged, since both are packs"

test "a merged total has to fit in an Int" {
  var bag = stocked()
  bag.add("nut", Int.max_value() - 8)
  before = copy bag
  expect bag.rename("N6", "nut") fails :too_many("nut")
  expect_unchanged(bag, before)

  bag.remove("nut", 1)
  bag.rename("N6", "nut")
  expect bag.total("nut") == Int.max_value()
}

test "so does a merged count in a pack, even one that's out of stock" {
  var bag = stocked()
  bag.define("silo", [("N6", Int.max_value() - 1), ("nut", 2)])
  expect bag.rename("N6", "nut") fails :too_many("nut")
  expect_unchanged(bag, stocked())

  bag.define("silo", [("N6", Int.max_value() - 1), ("nut", 1)])
  bag.rename("N6", "nut")
  expect contents(bag, "silo") == "{Int.max_value()} nut"
}
