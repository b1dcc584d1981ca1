// Why no pack contains itself after a rename.

part of catalog

// Whether both keys would rank below each pack that lists either.
spec fn Catalog.are_ranked_alike(self, a: K, b: K) -> Bool {
  every pack: K {
    if quantity(@packs, pack, a) + quantity(@packs, pack, b) > 0 {
      max(@rank(a), @rank(b)) < @rank(pack)
    }
  }
}

proof fn Catalog.still_outranks(
  self,
  packs: Packs<K>,
  order: Order<K>,
  old_key: K,
  new_key: K,
  pack: K,
  item: K,
) {
  spec former = former_key(@packs, old_key, new_key, pack)

  require old_key != new_key and not (@packs.has(old_key) and @packs.has(new_key))
  require @are_ranked_alike(old_key, new_key) and are_packs_renamed(@packs, packs, old_key, new_key)
  require every key: K {
    order.ranks.get(key) == @order.ranks.get(former_key(@packs, old_key, new_key, key))
  }

  require quantity(packs, pack, item) > 0

  claim order.rank(item) < order.rank(pack)

  prove quantity(packs, pack, item)
    == merged(key => quantity(@packs, former, key), old_key, new_key, item)
  prove order.rank(pack) == @rank(former)
  prove order.rank(item) == @rank(former_key(@packs, old_key, new_key, item))
}
