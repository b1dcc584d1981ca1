import ./tests/helpers/words { in_order }

test "packs can be defined in any order, and repeated items add up" {
  var bag = Bag<Text>.new()
  bag.define("case", [("box", 4)])
  bag.define("box", [("bolt", 6), ("nut", 0), ("bolt", 4)])
  expect bag.contents("case") == Map.of_pairs([("box", 4)])
  expect bag.contents("box") == Map.of_pairs([("bolt", 10)])
  expect bag.contents("bolt") is none
}

test "a pack can't contain itself, directly or through others" {
  var bag = Bag<Text>.new()
  expect bag.define("box", [("box", 1)]) fails :contains_itself(["box", "box"])
  bag.define("pallet", [("wrap", 1), ("case", 9)])
  bag.define("case", [("box", 4)])
  expect bag.define("box", [("bolt", 10), ("pallet", 1)]) fails :contains_itself([
    "box", "pallet", "case", "box",
  ])
  expect bag.contents("box") is none
}

test "a definition that was replaced no longer counts toward a cycle" {
  var bag = Bag<Text>.new()
  bag.define("case", [("box", 4)])
  bag.define("case", [("bolt", 40)])
  bag.define("box", [("case", 2)])
  expect bag.contents("box") == Map.of_pairs([("case", 2)])
}

test "a pack's quantities have to make sense" {
  var bag = Bag<Text>.new()
  expect bag.define("box", []) fails :empty_pack("box")
  expect bag.define("box", [("bolt", 0)]) fails :empty_pack("box")
  expect bag.define("box", [("bolt", 5), ("bolt", -1)]) fails :negative_count("bolt")
  expect bag.define("box", [("bolt", Int.max_value()), ("bolt", 1)]) fails :too_many("bolt")
}

// A case has 4 boxes of 10 bolts, and a kit has a box, 2 more bolts and 5 nuts.
fn hardware(stock: [(Text, Int)]) -> Bag<Text> {
  var bag = Bag<Text>.new()
  bag.define("case", [("box", 4)])
  bag.define("box", [("bolt", 10)])
  bag.define("kit", [("box", 1), ("bolt", 2), ("nut", 5)])
  for (key, count) in stock { bag.add(key, count) }
  bag
}

test "totals count what's loose and what's inside, at every depth" {
  bag = hardware([("case", 2), ("kit", 1), ("box", 1), ("bolt", 3)])
  expect (bag.loose("bolt"), bag.inside("bolt"), bag.total("bolt")) == (3, 102, 105)
  expect (bag.loose("box"), bag.inside("box"), bag.total("box")) == (1, 9, 10)
  expect bag.total("washer") == 0
}

test "remove takes only loose items, and a pack leaves with its contents" {
  var bag = hardware([("case", 2), ("bolt", 3)])
  expect bag.remove("bolt", 5) fails :short(missing) and missing == Map.of_pairs([("bolt", 2)])
  expect bag.remove("bolt", -1) fails :negative_count("bolt")
  expect bag.add("bolt", -1) fails :negative_count("bolt")
  bag.remove("case", 2)
  expect bag.total_counts() == Map.of_pairs([("bolt", 3)])
}

test "a definition can't change what's already in the bag" {
  var bag = hardware([("case", 1)])
  expect bag.define("box", [("bolt", 12)]) fails :in_stock("box")
  expect bag.define("bolt", [("head", 1), ("shank", 1)]) fails :in_stock("bolt")
  bag.define("box", [("bolt", 10)])
  bag.remove("case", 1)
  bag.define("box", [("bolt", 12)])
  bag.add("case", 1)
  expect bag.total("bolt") == 48
}

test "a total can reach the largest Int, and can't pass it" {
  most = Int.max_value()
  var bag = hardware([("case", most / 40), ("bolt", most % 40)])
  expect bag.total("bolt") == most
  expect bag.add(each("bolt", "kit", "case"), 1) fails :too_many("bolt")
  expect bag.add("case", most) fails :too_many("box")
  expect bag.total("nut") == 0
}

test "opening a pack takes off one layer" {
  var bag = hardware([("kit", 3)])
  bag.open("kit", 2)
  expect bag.loose_counts() == Map.of_pairs([("kit", 1), ("box", 2), ("bolt", 4), ("nut", 10)])
  expect (bag.total("bolt"), bag.total("nut")) == (36, 15)
  expect bag.open("kit", 2) fails :short(missing) and missing == Map.of_pairs([("kit", 1)])
  expect bag.open("kit", -1) fails :negative_count("kit")
  expect bag.open("bolt", 1) fails :not_a_pack("bolt")
}

test "repacking has to be allowed, and uses only what's loose" {
  var bag = hardware([("case", 1), ("bolt", 25)])
  expect bag.repack("box", 1) fails :not_repackable("box")
  expect bag.allow_repacking("bolt") fails :not_a_pack("bolt")

  bag.allow_repacking("box")
  expect bag.most_repackable("box") == 2
  expect bag.repack("box", 3) fails :short(missing) and missing == Map.of_pairs([("bolt", 5)])
  expect bag.repack("box", -1) fails :negative_count("box")
  expect bag.repack("box", Int.max_value()) fails :too_many("bolt")

  bag.repack("box", 2)
  expect bag.loose_counts() == Map.of_pairs([("case", 1), ("box", 2), ("bolt", 5)])
  expect bag.total("bolt") == 65
}

test "a repack that's refused names everything that's missing" {
  var bag = hardware([("box", 2), ("bolt", 1)])
  bag.allow_repacking("kit")
  expect bag.repack("kit", 2) fails :short(missing)
    and missing == Map.of_pairs([("bolt", 3), ("nut", 10)])
}

test "loose items are used before anything is opened" {
  var bag = hardware([("box", 1), ("bolt", 3)])
  plan = bag.withdraw([("bolt", 3), ("washer", 0)])
  expect plan.openings.is_empty() and plan.leftovers.is_empty()
  expect bag.loose_counts() == Map.of_pairs([("box", 1)])
}

test "a preview lists the openings and leftovers, and the withdrawal follows it" {
  var bag = hardware([("case", 2), ("box", 1), ("bolt", 3)])
  preview = bag.plan([("bolt", 20), ("bolt", 5)])
  expect in_order(preview.openings) == "1 box, 1 case, 2 box"
  expect preview.opened() == Map.of_pairs([("box", 3), ("case", 1)])
  expect preview.leftovers == Map.of_pairs([("box", 2), ("bolt", 8)])

  expect bag.withdraw([("bolt", 25)]) == preview
  expect bag.loose_counts() == Map.of_pairs([("case", 1), ("box", 2), ("bolt", 8)])
}

test "packs that were loose at the start count as opened first, in the leftovers" {
  var bag = hardware([("box", 1), ("kit", 1)])
  bag.prefer(["kit"])
  plan = bag.plan([("bolt", 12), ("nut", 5)])
  expect in_order(plan.openings) == "1 kit, 1 box" and plan.leftovers == Map.of_pairs([("box", 1)])
}

test "a pack that was asked for is handed over whole" {
  var bag = hardware([("case", 1), ("box", 1)])
  expect in_order(bag.withdraw([("bolt", 1), ("box", 2)]).openings) == "1 case, 1 box"
  expect bag.loose_counts() == Map.of_pairs([("box", 2), ("bolt", 9)])
}

test "a request that can't be met says what's missing, and changes nothing" {
  var bag = hardware([("case", 1), ("kit", 1)])
  expect bag.withdraw([("bolt", 50), ("nut", 6), ("washer", 2)]) fails :short(missing)
    and missing == Map.of_pairs([("nut", 1), ("washer", 2)])
  expect bag.withdraw([("bolt", 1), ("nut", -1)]) fails :negative_count("nut")
  expect bag.loose_counts() == Map.of_pairs([("case", 1), ("kit", 1)])
}

test "the largest counts are planned in a few steps" {
  most = Int.max_value()
  var bag = hardware([("case", most / 40), ("bolt", most % 40)])
  expect bag.plan([("case", most), ("bolt", most)]) fails :short(_)
  expect bag.withdraw([("bolt", most - 15)]).openings.size == 4
  expect bag.loose_counts() == Map.of_pairs([("box", 1), ("bolt", 5)])
}

test "packs are opened in the order of preference, and then inner ones first" {
  var bag = hardware([("case", 1), ("kit", 1), ("box", 1)])
  expect in_order(bag.plan([("bolt", 11)]).openings) == "1 box, 1 case, 1 box"
  bag.prefer(["kit"])
  expect in_order(bag.plan([("bolt", 2)]).openings) == "1 kit"
  expect in_order(bag.plan([("bolt", 31)]).openings) == "1 kit, 2 box, 1 case, 1 box"

  // Three boxes are enough for these, so the kit stays sealed.
  expect in_order(bag.plan([("bolt", 23)]).openings) == "1 box, 1 case, 2 box"
  bag.prefer(["box", "kit", "box"])
  expect in_order(bag.plan([("bolt", 11)]).openings) == "1 box, 1 kit"
  expect bag.prefer(["case", "bolt"]) fails :not_a_pack("bolt")
}

test "the packs in a kit are opened in the order of preference, even if all are needed" {
  var bag = Bag<Text>.new()
  bag.define("strip", [("pill", 2)])
  bag.define("tub", [("pill", 100)])
  bag.define("kit", [("strip", 1), ("tub", 1)])
  bag.add("kit", 3)
  bag.prefer(["strip", "tub"])
  expect in_order(bag.plan([("pill", 101)]).openings) == "1 kit, 1 strip, 1 tub"
  expect in_order(bag.plan([("pill", 102)]).openings) == "1 kit, 1 strip, 1 tub"
  expect in_order(bag.plan([("pill", 306)]).openings) == "3 kit, 3 strip, 3 tub"
}

test "a kind that's inside several packs of a run is listed after them all" {
  var bag = hardware([])
  bag.define("pallet", [("box", 1), ("case", 1), ("kit", 1)])
  bag.add("pallet", 2)
  bag.prefer(["box", "case", "kit"])
  expect in_order(bag.plan([("bolt", 124)]).openings) == "2 pallet, 2 case, 2 kit, 12 box"
}

test "a preferred pack stays sealed if nothing inside it is needed" {
  var bag = hardware([("case", 3), ("kit", 1)])
  bag.prefer(["case"])
  expect in_order(bag.plan([("nut", 1)]).openings) == "1 kit"

  // The first case's boxes are used before a second case is opened.
  expect in_order(bag.plan([("bolt", 35)]).openings) == "1 case, 4 box"
}

test "a long withdrawal leaves the user's settings alone" {
  var bag = hardware([("case", 1), ("kit", 1), ("box", 1)])
  bag.prefer(["kit"])
  bag.keep_sealed("case", 1)
  bag.allow_repacking("box")
  for layer in 1..=40 { bag.define("wrap {layer}", [("wrap {layer - 1}", 1)]) }
  bag.add("wrap 40", 1)

  expect bag.withdraw([("wrap 0", 1)]).openings.size == 40
  expect in_order(bag.plan([("bolt", 1)]).openings) == "1 kit"
  expect bag.open("case", 1) fails :kept_sealed("case")
  expect bag.repack("box", 0) succeeds
}

test "a kind that's kept sealed is never opened, but can leave whole" {
  var bag = hardware([("case", 1), ("kit", 1), ("box", 1)])
  bag.keep_sealed("box")
  expect bag.open("box", 1) fails :kept_sealed("box")
  expect bag.plan([("bolt", 3)]) fails :short(missing) and missing == Map.of_pairs([("bolt", 1)])

  // The case has bolts too, but opening it wouldn't get at them.
  expect in_order(bag.plan([("bolt", 2)]).openings) == "1 kit"
  expect in_order(bag.plan([("box", 3)]).openings) == "1 case"

  bag.keep_sealed("box", 0)
  expect in_order(bag.plan([("bolt", 2)]).openings) == "1 box"
  expect bag.keep_sealed("box", -1) fails :negative_count("box")
  expect bag.keep_sealed("bolt") fails :not_a_pack("bolt")
}

test "a kind that's kept sealed is never opened, however many there are" {
  var bag = Bag<Text>.new()
  bag.define("sleeve", [("card", 1)])
  bag.add("sleeve", each(1, 1 << 32, Int.max_value()))
  bag.keep_sealed("sleeve")
  expect bag.open("sleeve", 1) fails :kept_sealed("sleeve")
  expect bag.plan([("card", 1)]) fails :short(missing) and missing == Map.of_pairs([("card", 1)])
}

test "a number to keep counts packs inside others, and not those that leave" {
  var bag = hardware([("case", 1), ("box", 2)])
  bag.keep_sealed("box", 3)
  expect in_order(bag.plan([("bolt", 20)]).openings) == "2 box"
  expect in_order(bag.plan([("bolt", 30)]).openings) == "2 box, 1 case, 1 box"
  expect bag.plan([("bolt", 31)]) fails :short(_)
  expect bag.plan([("bolt", 21), ("box", 1)]) fails :short(_)
  expect bag.plan([("bolt", 1), ("case", 1)]) fails :short(_)
}

test "packs that the bag doesn't have can't make something else seem short" {
  var bag = hardware([("box", 3)])
  bag.keep_sealed("box", 2)
  expect bag.plan([("bolt", 5), ("case", 9)]) fails :short(missing)
    and missing == Map.of_pairs([("case", 9)])
}

test "a problem reads as a message" {
  var bag = hardware([("kit", 1)])
  _ = bag.plan([("bolt", 15), ("nut", 6)]) catch problem {
    expect "{problem}" == "short by 3 bolt, 1 nut"
    return
  }

  expect false
}

expect "{Problem<Text>.contains_itself(["a", "b", "a"])}"
  == "a pack can't contain itself: a > b > a"

data Part { maker: Text, number: Int }

test "a key can be a record" {
  (reel, resistor) = (Part { maker: "Ohm", number: 1 }, Part { maker: "Ohm", number: 2 })
  var bag = Bag<Part>.new()
  bag.define(reel, [(resistor, 5_000)])
  bag.add(reel, 2)
  expect bag.withdraw([(resistor, 1)]).leftovers[resistor] == 4_999
}
