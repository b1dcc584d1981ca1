// A slow, plain bag, written from the spec. It shares no code with the real one.

pub type Tally = Map<Int, Int>

pub data Model {
  packs: Map<Int, Tally> = Map(),
  loose: Tally = Map(),
  repackable: Set<Int> = Set(),
  // The packs in the order that they were defined, with inner ones before outer ones.
  defined: List<Int> = [],
  preferred: List<Int> = [],
  kept: Tally = Map(),
}

pub fn tally(amounts: [(Int, Int)]) -> Tally {
  var sums = Tally()
  for (item, count) in amounts {
    if count > 0 { sums.get_or_insert(item, 0) += count }
  }

  sums
}

// How many of `item` there are in one `key`, counting the key itself.
pub fn Model.units(self, key: Int, item: Int) -> Int {
  if key == item { return 1 }
  contents = @packs.get(key) else return 0
  contents.map((inner, quantity) => quantity * @units(inner, item)).sum()
}

pub fn count_in(counts: Tally, item: Int) -> Int { counts.get(item) else 0 }

pub fn change(edit counts: Tally, item: Int, by_how_many: Int) {
  counts.get_or_insert(item, 0) += by_how_many
  counts.retain((_, count) => count != 0)
}

pub fn Model.total(self, item: Int) -> Int {
  @loose.map((key, count) => count * @units(key, item)).sum()
}

// Each change returns whether it was allowed.
pub fn Model.define(edit self, pack: Int, contents: Tally) -> Bool {
  if @packs.get(pack) == contents { return true }
  if @total(pack) > 0 { return false }
  if contents.is_empty() or contents.any((item, _) => @units(item, pack) > 0) { return false }
  @packs[pack] = contents

  others = @defined.filter(other => other != pack)
  @defined = others.filter(other => @units(other, pack) == 0)
    + [pack]
    + others.filter(other => @units(other, pack) > 0)
  true
}

pub fn Model.add(edit self, item: Int, count: Int) -> Bool {
  change(edit @loose, item, count)
  true
}

pub fn Model.remove(edit self, item: Int, count: Int) -> Bool {
  if count_in(@loose, item) < count { return false }
  change(edit @loose, item, -count)
  true
}

pub fn Model.open(edit self, pack: Int, count: Int) -> Bool {
  if not @packs.has(pack) or count_in(@loose, pack) < count { return false }
  if count > 0 and @total(pack) - count < count_in(@kept, pack) { return false }
  for _ in 0..count { @open_one(pack) }
  true
}

fn Model.open_one(edit self, pack: Int) {
  change(edit @loose, pack, -1)
  for item, quantity in @packs[pack] { change(edit @loose, item, quantity) }
}

pub fn Model.allow_repacking(edit self, pack: Int, is_allowed: Bool) -> Bool {
  if not @packs.has(pack) { return false }
  if is_allowed { @repackable.add(pack) } else { @repackable.swap_remove(pack) }
  true
}

pub fn Model.can_repack(self, pack: Int, count: Int) -> Bool {
  @repackable.has(pack)
    and @packs[pack].all((item, quantity) => count_in(@loose, item) >= count * quantity)
}

pub fn Model.repack(edit self, pack: Int, count: Int) -> Bool {
  if not @can_repack(pack, count) { return false }
  for item, quantity in @packs[pack] { change(edit @loose, item, -count * quantity) }
  change(edit @loose, pack, count)
  true
}

pub fn Model.prefer(edit self, packs: [Int]) -> Bool {
  if not packs.all(pack => @packs.has(pack)) { return false }
  @preferred = packs
  true
}

pub fn Model.keep_sealed(edit self, pack: Int, count: Int) -> Bool {
  if not @packs.has(pack) { return false }
  @kept[pack] = count
  true
}

// A withdrawal that's under way. Items leave the model as soon as they're found.
pub data Withdrawal { missing: Tally, opened: Tally = Map(), leftovers: Tally = Map() }

// Opens one pack at a time. If anything is still missing at the end, it changes nothing.
pub fn Model.withdraw(edit self, request: Tally) -> Withdrawal {
  var trial = copy self, withdrawal = Withdrawal { missing: request }
  for item, _ in request {
    _ = trial.hand_over(edit withdrawal, item, count_in(@loose, item))
  }

  loose = trial.loose
  for pack in @in_turn() {
    _ = trial.open_while_needed(edit withdrawal, pack, count_in(loose, pack))
  }

  if withdrawal.missing.is_empty() { self = trial }
  withdrawal
}

fn Model.in_turn(self) -> List<Int> {
  var packs = List<Int>()
  for pack in @preferred + @defined { packs.push_unique(pack) }
  packs
}

// Hands over up to this many of an item, and returns how many of them are spare.
fn Model.hand_over(edit self, edit withdrawal: Withdrawal, item: Int, count: Int) -> Int {
  used = min(count, count_in(withdrawal.missing, item))
  change(edit withdrawal.missing, item, -used)
  change(edit @loose, item, -used)
  count - used
}

// Returns how many it opened.
fn Model.open_while_needed(edit self, edit withdrawal: Withdrawal, pack: Int, count: Int) -> Int {
  var opened = 0
  while opened < count and @is_worth_opening(withdrawal, pack) {
    opened += 1
    @open_one(pack)
    change(edit withdrawal.opened, pack, 1)

    var spare = Tally()
    for item, quantity in copy @packs[pack] {
      spare[item] = @hand_over(edit withdrawal, item, quantity)
    }

    for inner in @in_turn() {
      change(edit spare, inner, -@open_while_needed(edit withdrawal, inner, count_in(spare, inner)))
    }

    for item, left in spare { change(edit withdrawal.leftovers, item, left) }
  }

  opened
}

fn Model.is_worth_opening(self, withdrawal: Withdrawal, pack: Int) -> Bool {
  contents = @packs.get(pack) else return false
  leaving = withdrawal.missing.map((key, count) => count * @units(key, pack)).sum()
  if @total(pack) - leaving <= count_in(@kept, pack) { return false }
  contents.any((item, _) => withdrawal.missing.has(item) or @is_worth_opening(withdrawal, item))
}
