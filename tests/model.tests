// A slow, plain bag, written from the spec. It shares no code with the real one.

pub type Tally = Map<Int, Int>

pub data Model { packs: Map<Int, Tally> = Map() }

pub fn tally(amounts: [(Int, Int)]) -> Tally {
  var sums = Tally()
  for (item, count) in amounts {
    if count > 0 { sums.get_or_insert(item, 0) += count }
  }

  sums
}

// How many of `item` there are in one `key`, counting the key itself.
pub fn Model.units(self, key: Int, item: Int) -> Int {
  if key == item { return 1 }
  contents = @packs.get(key) else return 0
  contents.map((inner, quantity) => quantity * @units(inner, item)).sum()
}

// Each change returns whether it was allowed.
pub fn Model.define(edit self, pack: Int, contents: Tally) -> Bool {
  if contents.is_empty() or contents.any((item, _) => @units(item, pack) > 0) { return false }
  @packs[pack] = contents
  true
}
