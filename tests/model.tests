// A slow, plain bag, written from the spec. It shares no code with the real one.

pub type Tally = Map<Int, Int>

pub data Model {
  packs: Map<Int, Tally> = Map(),
  loose: Tally = Map(),
  repackable: Set<Int> = Set(),
}

pub fn tally(amounts: [(Int, Int)]) -> Tally {
  var sums = Tally()
  for (item, count) in amounts {
    if count > 0 { sums.get_or_insert(item, 0) += count }
  }

  sums
}

// How many of `item` there are in one `key`, counting the key itself.
pub fn Model.units(self, key: Int, item: Int) -> Int {
  if key == item { return 1 }
  contents = @packs.get(key) else return 0
  contents.map((inner, quantity) => quantity * @units(inner, item)).sum()
}

pub fn count_in(counts: Tally, item: Int) -> Int { counts.get(item) else 0 }

pub fn change(edit counts: Tally, item: Int, by_how_many: Int) {
  counts.get_or_insert(item, 0) += by_how_many
  counts.retain((_, count) => count != 0)
}

pub fn Model.total(self, item: Int) -> Int {
  @loose.map((key, count) => count * @units(key, item)).sum()
}

// Each change returns whether it was allowed.
pub fn Model.define(edit self, pack: Int, contents: Tally) -> Bool {
  if @packs.get(pack) == contents { return true }
  if @total(pack) > 0 { return false }
  if contents.is_empty() or contents.any((item, _) => @units(item, pack) > 0) { return false }
  @packs[pack] = contents
  true
}

pub fn Model.add(edit self, item: Int, count: Int) -> Bool {
  change(edit @loose, item, count)
  true
}

pub fn Model.remove(edit self, item: Int, count: Int) -> Bool {
  if count_in(@loose, item) < count { return false }
  change(edit @loose, item, -count)
  true
}

pub fn Model.open(edit self, pack: Int, count: Int) -> Bool {
  if not @packs.has(pack) or count_in(@loose, pack) < count { return false }
  for _ in 0..count { @open_one(pack) }
  true
}

fn Model.open_one(edit self, pack: Int) {
  change(edit @loose, pack, -1)
  for item, quantity in @packs[pack] { change(edit @loose, item, quantity) }
}

pub fn Model.allow_repacking(edit self, pack: Int, is_allowed: Bool) -> Bool {
  if not @packs.has(pack) { return false }
  if is_allowed { @repackable.add(pack) } else { @repackable.swap_remove(pack) }
  true
}

pub fn Model.can_repack(self, pack: Int, count: Int) -> Bool {
  @repackable.has(pack)
    and @packs[pack].all((item, quantity) => count_in(@loose, item) >= count * quantity)
}

pub fn Model.repack(edit self, pack: Int, count: Int) -> Bool {
  if not @can_repack(pack, count) { return false }
  for item, quantity in @packs[pack] { change(edit @loose, item, -count * quantity) }
  change(edit @loose, pack, count)
  true
}
