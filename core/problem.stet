// Why a call was refused.
pub type Problem<K: Key + Owned> =
  | negative_count(K)
  // There would be more of this item than an Int can hold.
  | too_many(K)
  | empty_pack(K)
  // Each of these would contain the next, and the last is the same as the first.
  | contains_itself(List<K>)
  // The bag has some of this item, loose or inside a pack, and a new definition would change them.
  | in_stock(K)
  // How many more of each item it would take.
  | short(Map<K, Int>)
  | not_a_pack(K)
  | not_repackable(K)
  // Opening that many would leave fewer of this pack than are to be kept sealed.
  | kept_sealed(K)
  // A rename from the first to the second would merge two packs.
  | both_packs(K, K)

pub Problem<K: Key + Owned + Shown> is Shown {
  fn text(self) -> Text {
    match self {
      :negative_count(key) => "the count of {key} is negative"
      :too_many(key) => "there would be too many of {key} to count"
      :empty_pack(pack) => "{pack} would have nothing in it"
      :contains_itself(chain) =>
        "a pack can't contain itself: {chain.map(key => "{key}").join(" > ")}"
      :in_stock(key) => "{key} can't be given new contents while the bag has any"
      :short(missing) => "short by {missing.map((key, count) => "{count} {key}").join(", ")}"
      :not_a_pack(key) => "{key} isn't a pack"
      :not_repackable(pack) => "{pack} isn't allowed to be repacked"
      :kept_sealed(pack) => "{pack} is being kept sealed"
      :both_packs(old_key, new_key) =>
        "{old_key} and {new_key} can't be merged, since both are packs"
    }
  }
}
