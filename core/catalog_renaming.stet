// How a rename changes the definitions, and when they forbid it. renames.stet has the rules.

part of catalog

// Whether this is a pack, or is listed in one.
pub fn Catalog.mentions(self, key: K) -> Bool {
  claim result == (@packs.has(key) or any pack: K { quantity(@packs, pack, key) > 0 })

  @packs.has(key) or (@holders.get(key) is some(packs) and not packs.is_empty())
}

// If just one of two keys is a pack, returns that and then the other.
pub fn Catalog.pack_and_other(self, a: K, b: K) -> (K, K)? {
  if @packs.has(a) == @packs.has(b) { return none }
  if @packs.has(a) { (a, b) } else { (b, a) }
}

// Whether two keys could be one without merging two packs, or putting a pack inside itself.
pub spec fn Catalog.can_merge(self, a: K, b: K) -> Bool {
  not (@packs.has(a) and @packs.has(b)) and not @has_inside(a, b) and not @has_inside(b, a)
}

// Whether each pack could count two items together.
pub spec fn Catalog.can_count_as_one(self, a: K, b: K) -> Bool {
  every pack: K {
    quantity(@packs, pack, a) + quantity(@packs, pack, b) <= Int.max_value()
  }
}

// Fails if the definitions don't allow these two keys to become one.
pub fn Catalog.check_rename(self, old_key: K, new_key: K) fails Problem<K> {
  claim succeeds == (@can_merge(old_key, new_key) and @can_count_as_one(old_key, new_key))

  if @packs.has(old_key) and @packs.has(new_key) { fail :both_packs(old_key, new_key) }
  if @pack_and_other(old_key, new_key) is some((pack, other)) {
    outer = @with_outer_packs([other])
    if outer.has(pack) {
      // That's `other`, `pack`, the packs between them and `other` again.
      chain = @cycle(other, pack, outer)
      fail :contains_itself([new_key] + chain[2..chain.size - 1] + [new_key])
    }
  }

  holders = @holders.get(old_key) else return
  for holder, each in holders {
    if each > room_for(@packs[holder], new_key) { fail :too_many(new_key) }
  }
}

// Puts the new key in the old one's place, in what packs contain and as a pack's own name. Where a
// pack lists both, their counts are added.
pub fn Catalog.rename(edit self, old_key: K, new_key: K) {
  proved require old_key != new_key and @can_merge(old_key, new_key)
  claim are_packs_renamed(old @packs, @packs, old_key, new_key)

  if @pack_and_other(old_key, new_key) is some((pack, other)) { @move_behind(pack, other) }
  prove @are_ranked_alike(old_key, new_key)
  spec before = self
  rename_in_contents(edit @packs, edit @holders, old_key, new_key)
  rename_pack(edit @packs, edit @holders, old_key, new_key)
  @order.rename(old_key, new_key)
  prove every pack, contents in @packs {
    every item, _ in contents { @order.rank(item) < @order.rank(pack) }
  } by {
    before.still_outranks(@packs, @order, old_key, new_key, pack, item)
  }
}

// The packs around a basic item that's to become this pack go to the end of the order, behind it.
fn Catalog.move_behind(edit self, pack: K, item: K) {
  proved require not @packs.has(item) and @packs.has(pack) and not @has_inside(pack, item)
  claim identical(@packs, old @packs) and @are_ranked_alike(pack, item)

  var outer = @with_outer_packs([item])
  outer.swap_remove(item)
  prove every holder, contents in @packs {
    every inner, _ in contents {
      if inner == item or outer.has(inner) { outer.has(holder) }
    }
  }

  prove every key in outer { @packs.has(key) }
  @order.move_to_end(outer)
}

fn rename_in_contents<K: Key + Copy + Owned>(
  edit packs: Packs<K>,
  edit holders: Map<K, Counts<K>>,
  old_key: K,
  new_key: K,
) {
  proved require old_key != new_key and are_holders(packs, holders)
  claim are_holders(packs, holders)
  claim every pack: K {
    packs.has(pack) == (old packs).has(pack) and every item: K {
      quantity(packs, pack, item)
        == merged(key => quantity(old packs, pack, key), old_key, new_key, item)
    }
  }

  moved = holders.swap_remove(old_key) else return
  for holder, _ in moved {
    invariant every pack: K {
      packs.has(pack) == (old packs).has(pack) and every item: K {
        quantity(packs, pack, item)
          == if _rest.has(pack) {
            quantity(old packs, pack, item)
          } else {
            merged(key => quantity(old packs, pack, key), old_key, new_key, item)
          }
      }
    }

    move_count(edit packs[holder], old_key, new_key)
  }

  adjust_all(edit holders.get_or_insert(new_key, Map()), moved, 1)
}

fn rename_pack<K: Key + Copy + Owned>(
  edit packs: Packs<K>,
  edit holders: Map<K, Counts<K>>,
  old_key: K,
  new_key: K,
) {
  proved require not (packs.has(old_key) and packs.has(new_key)) and are_holders(packs, holders)
  claim are_holders(packs, holders)
  claim every pack: K {
    identical(packs.get(pack), (old packs).get(former_key(old packs, old_key, new_key, pack)))
  }

  contents = packs.swap_remove(old_key) else return
  for inner, each in contents {
    invariant every item: K {
      every pack: K {
        listed(holders, item, pack) == listed(
          old holders,
          item,
          if _rest.has(item) { pack } else { swapped(pack, old_key, new_key) },
        )
      }
    }

    edit around = holders[inner]
    around[new_key] = each
    around.swap_remove(old_key)
  }

  packs[new_key] = contents
}
