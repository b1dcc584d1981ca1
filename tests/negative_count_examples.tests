// Examples of lists that are refused for a negative count, whatever else is wrong with them.

import packbag { Bag, Problem }

const most = Int.max_value()

// Gives the list to each call that takes one.
fn expect_refused(before: Bag<Text>, list: [(Text, Int)], expected: Problem<Text>) {
  var bag = copy before
  expect bag.plan(list) fails problem and problem == expected
  expect bag.withdraw(list) fails problem and problem == expected
  expect bag.plan_fill(list) fails problem and problem == expected
  expect bag.fill(list) fails problem and problem == expected
  expect bag.define("kit", list) fails problem and problem == expected
  expect not bag.is_pack("kit") and bag.loose_counts() == before.loose_counts()
}

test "a negative count is named before a sum that's too large, in any order" {
  entries: List<(Text, Int)> = [("bolt", most), ("bolt", 1), ("nut", -1)]
  order = each([0, 1, 2], [0, 2, 1], [1, 0, 2], [1, 2, 0], [2, 0, 1], [2, 1, 0])
  expect_refused(Bag.new(), order.map(at => entries[at]), :negative_count("nut"))
}

test "after a sum that's too large, the first negative count is named, if there is one" {
  too_many: List<(Text, Int)> = [("bolt", most), ("bolt", 1)]
  expect_refused(Bag.new(), too_many + [("bolt", -1)], :negative_count("bolt"))
  expect_refused(Bag.new(), too_many + [("nut", -1), ("washer", -2)], :negative_count("nut"))
  expect_refused(Bag.new(), too_many + [("nut", 0)], :too_many("bolt"))
}
