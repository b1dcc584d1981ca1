// Draws a bag beside its model, small enough to search all the ways of opening and making packs.

import packbag { Bag }
import random
import ../stepping_model { Model, tally }

// Keys below this are basic, and each other key is a pack of lower ones.
pub const first_pack = 2

pub data Shape {
  key_count: Int,
  // A pack lists up to this many items, each with a count from `quantities`.
  most_listed: Int,
  quantities: List<Int>,
  // One pack in this many is given a number to keep sealed.
  kept_one_in: Int,
  // Up to this many of each basic item are loose.
  most_basic: Int,
}

// `favorite` is the most preferred pack, or any pack if none is preferred.
pub data SmallBag { bag: Bag<Int>, model: Model, favorite: Int }

pub fn random_bag(edit rng: random.Rng, shape: Shape) -> SmallBag {
  var bag = Bag<Int>.new(), model = Model {}
  var packs = List.filled_by(shape.key_count - first_pack, at => first_pack + at)
  rng.shuffle(edit packs)
  for pack in packs {
    contents = List.filled_by(1 + rng.below(shape.most_listed), _ => {
      (rng.below(pack), shape.quantities[rng.below(shape.quantities.size)])
    })

    bag.define(pack, contents)
    model.define(pack, tally(contents))
  }

  for pack in packs {
    kept = if rng.below(shape.kept_one_in) == 0 { rng.below(5) } else { 0 }
    bag.keep_sealed(pack, kept)
    model.keep_sealed(pack, kept)

    is_allowed = rng.below(5) > 0
    bag.allow_repacking(pack, is_allowed)
    model.allow_repacking(pack, is_allowed)
  }

  rng.shuffle(edit packs)
  preferred = packs[..rng.below(packs.size + 1)]
  bag.prefer(preferred)
  model.prefer(preferred)

  for key in 0..shape.key_count {
    count = rng.below(if key < first_pack { shape.most_basic + 1 } else { 4 })
    bag.add(key, count)
    model.add(key, count)
  }

  SmallBag { bag, model, favorite: packs[0] }
}
