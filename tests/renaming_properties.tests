// Checks the rules that always hold for a rename on random bags, without following the model.

import packbag { Bag, Plan, Problem }
import random

const key_count = 9

// A bag is built with keys below `key_count`, so this one is unused.
const unused = key_count

// With `names`, two bags can be built in just the same way under different keys.
fn random_bag(seed: Int, names: [Int], unit: Int = 1) -> Bag<Int> {
  var rng = random.new(seed), bag = Bag<Int>.new()
  var packs = List.filled_by(key_count - 3, at => at + 3).filter(_ => rng.below(5) > 0)
  rng.shuffle(edit packs)
  for pack in packs {
    contents = List.filled_by(1 + rng.below(4), _ => (names[rng.below(pack)], 1 + rng.below(3)))
    bag.define(names[pack], contents)
  }

  for pack in packs {
    if rng.below(4) == 0 { bag.keep_sealed(names[pack], rng.below(6)) }
    bag.allow_repacking(names[pack], rng.below(3) > 0)
  }

  rng.shuffle(edit packs)
  bag.prefer(packs[..rng.below(packs.size + 1)].map(pack => names[pack]))
  for name in names {
    bag.add(name, rng.below(4) * unit) catch :too_many(_) {}
  }

  bag
}

fn plain_names() -> List<Int> { List.filled_by(key_count, key => key) }

// What a call returns or why it's refused, as it's printed. So the order of a Map's entries shows.
fn outcome(call: fn() -> Plan<Int> fails Problem<Int>) -> Text {
  "{call() catch problem { return "{problem}" }}"
}

fn refusal(call: fn() fails Problem<Int>) -> Text {
  call() catch problem { return "{problem}" }
  "accepted"
}

// Asks a copy of the bag about every key, with calls of each kind.
fn answers(take bag: Bag<Int>, seed: Int) -> List<Text> {
  var rng = random.new(seed)
  var lines: List<Text> = ["{bag.loose_counts()}", "{bag.total_counts()}"]
  for key in 0..=unused {
    (count, other) = (1 + rng.below(4), rng.below(key_count))
    request: List<(Int, Int)> = [(key, count), (other, rng.below(30))]
    lines.push("{bag.contents(key) else Map()} {bag.kept_sealed(key)} {bag.most_fillable(key)}")
    lines.push(outcome(() => bag.plan(request)))
    lines.push(outcome(() => bag.plan_fill(request)))
    lines.push(outcome(() => bag.plan_assembly(key, count)))
    lines.push(refusal(() => bag.repack(key, count)))
    lines.push(refusal(() => bag.open(key, 1)))
    lines.push(refusal(() => bag.define(key, [(other, count)])))
  }

  lines
}

test "after a rename to an unused key, it's as if the item had always had that key" {
  seed = each(0..900)
  key = seed % key_count
  var bag = random_bag(seed, plain_names())
  bag.rename(key, unused)

  var names = plain_names()
  names[key] = unused
  expect answers(bag, seed) == answers(random_bag(seed, names), seed)
}

// Totals are either small or near the largest Int.
fn random_merge(seed: Int) -> (Bag<Int>, Int, Int) {
  var rng = random.new(-seed)
  bag = random_bag(seed, plain_names(), if seed % 3 == 0 { 1 } else { 1 << (58 + seed % 4) })
  (bag, rng.below(5), rng.below(key_count))
}

test "merging two basic items adds their totals, and changes no other" {
  (before, old_key, new_key) = random_merge(each(0..1500))
  if old_key == new_key or before.is_pack(old_key) or before.is_pack(new_key) { return }

  var bag = copy before
  sum = before.total(old_key).checked_add(before.total(new_key)) else {
    expect bag.rename(old_key, new_key) fails :too_many(key) and key == new_key
    return
  }

  bag.rename(old_key, new_key)
  expect (bag.total(old_key), bag.total(new_key)) == (0, sum)
  for key in 0..key_count {
    expect key == old_key or key == new_key or bag.total(key) == before.total(key)
  }
}

test "a rename that's refused changes nothing" {
  seed = each(0..900)
  (before, old_key, new_key) = random_merge(seed)
  var bag = copy before
  bag.rename(old_key, new_key) catch _ { expect answers(bag, seed) == answers(before, seed) }
}

// A new bag with the merged definitions and loose counts, or none if it can't count them all.
fn rebooked(before: Bag<Int>, old_key: Int, new_key: Int) -> Bag<Int>? {
  var bag = Bag<Int>.new(), names = plain_names()
  names[old_key] = new_key
  for pack in 0..key_count {
    contents = before.contents(pack) else continue
    bag.define(names[pack], contents.map((item, count) => (names[item], count)))
  }

  for key, count in before.loose_counts() {
    bag.add(names[key], count) catch :too_many(_) { return none }
  }

  bag
}

test "a merge gives the totals of booking everything again, and is too many just when that is" {
  var accepted = 0, refused = 0
  for seed in 0..3000 {
    (before, old_key, new_key) = random_merge(seed)
    var bag = copy before
    bag.rename(old_key, new_key) catch problem {
      if problem is :too_many(_) {
        refused += 1
        expect rebooked(before, old_key, new_key) is none
      }

      continue
    }

    accepted += 1
    expect rebooked(before, old_key, new_key) is some(expected)
      and bag.total_counts() == expected.total_counts()
  }

  expect accepted >= 500 and refused >= 100
}
