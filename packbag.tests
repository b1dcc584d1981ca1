test "packs can be defined in any order, and repeated items add up" {
  var bag = Bag<Text>.new()
  bag.define("case", [("box", 4)])
  bag.define("box", [("bolt", 6), ("nut", 0), ("bolt", 4)])
  expect bag.contents("case") == Map.of_pairs([("box", 4)])
  expect bag.contents("box") == Map.of_pairs([("bolt", 10)])
  expect bag.contents("bolt") is none
}

test "a pack can't contain itself, directly or through others" {
  var bag = Bag<Text>.new()
  expect bag.define("box", [("box", 1)]) fails :contains_itself(["box", "box"])
  bag.define("pallet", [("wrap", 1), ("case", 9)])
  bag.define("case", [("box", 4)])
  expect bag.define("box", [("bolt", 10), ("pallet", 1)]) fails :contains_itself([
    "box", "pallet", "case", "box",
  ])
  expect bag.contents("box") is none
}

test "a definition that was replaced no longer counts toward a cycle" {
  var bag = Bag<Text>.new()
  bag.define("case", [("box", 4)])
  bag.define("case", [("bolt", 40)])
  bag.define("box", [("case", 2)])
  expect bag.contents("box") == Map.of_pairs([("case", 2)])
}

test "a pack's quantities have to make sense" {
  var bag = Bag<Text>.new()
  expect bag.define("box", []) fails :empty_pack("box")
  expect bag.define("box", [("bolt", 0)]) fails :empty_pack("box")
  expect bag.define("box", [("bolt", 5), ("bolt", -1)]) fails :negative_count("bolt")
  expect bag.define("box", [("bolt", Int.max_value()), ("bolt", 1)]) fails :too_many("bolt")
}
