// Examples of plans that leave sealed every pack that they can do without.

import packbag { Bag }
import ./helpers/words { told }

fn stocked(stock: [(Text, Int)], preferred: [Text] = []) -> Bag<Text> {
  var bag = Bag<Text>.new()
  bag.define("box", [("bolt", 10)])
  bag.define("tin", [("bolt", 10)])
  bag.define("case", [("box", 4)])
  bag.define("kit", [("bolt", 10), ("nut", 1)])
  bag.define("toolkit", [("box", 1), ("nut", 1)])
  bag.define("strip", [("pill", 2)])
  bag.define("tub", [("pill", 100)])
  for (key, count) in stock { bag.add(key, count) }
  bag.prefer(preferred)
  bag
}

test "a box stays sealed if a kit that has to be opened has enough bolts" {
  var bag = stocked([("box", 1), ("kit", 1)])
  expect told(bag.plan([("bolt", 10), ("nut", 1)])) == "open 1 kit"
  expect told(bag.plan([("bolt", 11), ("nut", 1)])) == "open 1 box, 1 kit; left 9 bolt"
  bag.keep_sealed("kit")
  expect bag.plan([("bolt", 10), ("nut", 1)]) fails :short(missing)
    and missing == Map.of_pairs([("nut", 1)])
}

test "preferred packs are opened only as far as a later one leaves a need" {
  bag = stocked([("strip", 5), ("tub", 1)], ["strip"])
  expect told(bag.plan([("pill", 10)])) == "open 5 strip"
  expect told(bag.plan([("pill", 100)])) == "open 1 tub"
  expect told(bag.plan([("pill", 103)])) == "open 2 strip, 1 tub; left 1 pill"
}

test "a preferred case stays sealed while enough boxes are loose" {
  var bag = stocked([("case", 3)], ["case"])
  expect told(bag.withdraw([("bolt", 10)])) == "open 1 case, 1 box; left 3 box"
  for _ in 0..2 { expect told(bag.withdraw([("bolt", 10)])) == "open 1 box" }
  expect told(bag.withdraw([("bolt", 45)])) == "open 1 case, 5 box; left 5 bolt"
  expect bag.loose_counts() == Map.of_pairs([("case", 1), ("bolt", 5)])
}

test "of two packs that could stay sealed, the one whose turn came later does" {
  var bag = stocked([("box", 1), ("tin", 1), ("kit", 1)])
  expect told(bag.plan([("bolt", 20), ("nut", 1)])) == "open 1 box, 1 kit"
  bag.prefer(["tin"])
  expect told(bag.plan([("bolt", 20), ("nut", 1)])) == "open 1 tin, 1 kit"
}

test "a box that was to come out of a case waits for the toolkit that frees one" {
  bag = stocked([("case", 1), ("toolkit", 1)], ["case"])
  expect told(bag.plan([("bolt", 10), ("nut", 1)])) == "open 1 toolkit, 1 box"
}

test "the box that was loose counts as the one that's opened" {
  bag = stocked([("box", 1), ("toolkit", 1)], ["toolkit"])
  expect told(bag.plan([("bolt", 10), ("nut", 1)])) == "open 1 toolkit, 1 box; left 1 box"
}

test "boxes that are handed over can't be opened in place of a case's" {
  bag = stocked([("box", 2), ("case", 1)], ["case"])
  expect told(bag.plan([("bolt", 10), ("box", 1)])) == "open 1 box"
  expect told(bag.plan([("bolt", 10), ("box", 2)])) == "open 1 case, 1 box; left 3 box"
}

test "a loose box keeps its place if a later pack frees the one to hand over" {
  bag = stocked([("box", 1), ("case", 1), ("toolkit", 1)], ["case"])
  expect told(bag.plan([("bolt", 10), ("box", 1), ("nut", 1)])) == "open 1 box, 1 toolkit"
}

test "huge numbers of packs are left sealed at once" {
  bag = stocked([("box", 1_000_000_000_000_000), ("kit", 1_000_000_000_000_000)])
  expect told(bag.plan([("bolt", 10_000_000_000_000_000), ("nut", 400_000_000_000_000)]))
    == "open 600000000000000 box, 400000000000000 kit"
}
