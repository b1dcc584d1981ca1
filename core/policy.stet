// The user's settings, which say which packs a plan may open or make, and which go first.

import ./counts { Counts }

pub data Policy<K: Key + Owned> {
  // These packs have their turns first, in this order.
  preferred: Set<K> = Set(),
  // Opening never brings a pack's total below this.
  kept: Counts<K> = Map(),
  // Only these packs may be made from their contents.
  repackable: Set<K> = Set(),
}
