// Why a call was refused.
pub type Problem<K: Key + Owned> =
  | negative_count(K)
  // There would be more of this item than an Int can hold.
  | too_many(K)
  | empty_pack(K)
  // Each of these would contain the next, and the last is the same as the first.
  | contains_itself(List<K>)
  // The bag has some of this item, loose or inside a pack, and a new definition would change them.
  | in_stock(K)
  // How many more of each item it would take.
  | short(Map<K, Int>)
  | not_a_pack(K)
  | not_repackable(K)
  // Opening that many would leave fewer of this pack than are to be kept sealed.
  | kept_sealed(K)
