// A slow, plain bag that opens one pack at a time. It's written from the spec, and shares no code
// with the real one.

import packbag { Problem }

pub type Tally = Map<Int, Int>

pub data Model {
  packs: Map<Int, Tally> = Map(),
  loose: Tally = Map(),
  repackable: Set<Int> = Set(),
  // The packs in the order that they were defined, with inner ones before outer ones.
  defined: List<Int> = [],
  preferred: List<Int> = [],
  kept: Tally = Map(),
}

pub fn tally(amounts: [(Int, Int)]) -> Tally {
  var sums = Tally()
  for (item, count) in amounts {
    if count > 0 { sums.get_or_insert(item, 0) += count }
  }

  sums
}

// How many of `item` there are in one `key`, counting the key itself.
pub fn Model.units(self, key: Int, item: Int) -> Int {
  if key == item { return 1 }
  contents = @packs.get(key) else return 0
  contents.map((inner, quantity) => quantity * @units(inner, item)).sum()
}

pub fn count_in(counts: Tally, item: Int) -> Int { counts.get(item) else 0 }

pub fn change(edit counts: Tally, item: Int, by_how_many: Int) {
  counts.get_or_insert(item, 0) += by_how_many
  counts.retain((_, count) => count != 0)
}

pub fn Model.total(self, item: Int) -> Int {
  @loose.map((key, count) => count * @units(key, item)).sum()
}

// Adds up a list that the user gave, or says what's wrong with it.
pub fn checked_tally(amounts: [(Int, Int)]) -> Tally fails Problem<Int> {
  for (item, count) in amounts { check_count(item, count) }
  tally(amounts)
}

fn check_count(item: Int, count: Int) fails Problem<Int> {
  if count < 0 { fail :negative_count(item) }
}

fn Model.check_pack(self, key: Int) fails Problem<Int> {
  if not @packs.has(key) { fail :not_a_pack(key) }
}

fn Model.check_loose(self, needed: [(Int, Int)]) fails Problem<Int> {
  missing = tally(needed.map(((item, count)) => (item, count - count_in(@loose, item))))
  if not missing.is_empty() { fail :short(missing) }
}

// There may be several cycles to choose from, so the model doesn't name one.
pub fn Model.define(edit self, pack: Int, contents: Tally) fails Problem<Int> {
  if @packs.get(pack) == contents { return }
  if @total(pack) > 0 { fail :in_stock(pack) }
  if contents.is_empty() { fail :empty_pack(pack) }
  if contents.any((item, _) => @units(item, pack) > 0) { fail :contains_itself([]) }
  @packs[pack] = contents

  others = @defined.filter(other => other != pack)
  @defined = others.filter(other => @units(other, pack) == 0)
    + [pack]
    + others.filter(other => @units(other, pack) > 0)
}

// As for a definition, it doesn't name a cycle.
pub fn Model.rename(edit self, old_key: Int, new_key: Int) fails Problem<Int> {
  if old_key == new_key { return }
  if @packs.has(old_key) and @packs.has(new_key) { fail :both_packs(old_key, new_key) }
  if @units(old_key, new_key) > 0 or @units(new_key, old_key) > 0 { fail :contains_itself([]) }
  if @packs.has(old_key) or @packs.has(new_key) {
    other = if @packs.has(old_key) { new_key } else { old_key }
    @defined = @defined.filter(pack => @units(pack, other) == 0)
      + @defined.filter(pack => @units(pack, other) > 0)
  }

  @packs = Map.of_pairs(@packs.map((pack, contents) => {
    (renamed(pack, old_key, new_key), renamed_tally(contents, old_key, new_key))
  }))

  @loose = renamed_tally(@loose, old_key, new_key)
  @kept = renamed_tally(@kept, old_key, new_key)
  @defined = @defined.map(pack => renamed(pack, old_key, new_key))
  @preferred = @preferred.map(pack => renamed(pack, old_key, new_key))
  @repackable = Set.of(@repackable.map(pack => renamed(pack, old_key, new_key)))
}

pub fn renamed(key: Int, old_key: Int, new_key: Int) -> Int {
  if key == old_key { new_key } else { key }
}

fn renamed_tally(counts: Tally, old_key: Int, new_key: Int) -> Tally {
  tally(counts.map((key, count) => (renamed(key, old_key, new_key), count)))
}

pub fn Model.add(edit self, item: Int, count: Int) fails Problem<Int> {
  check_count(item, count)
  change(edit @loose, item, count)
}

pub fn Model.remove(edit self, item: Int, count: Int) fails Problem<Int> {
  check_count(item, count)
  @check_loose([(item, count)])
  change(edit @loose, item, -count)
}

pub fn Model.open(edit self, pack: Int, count: Int) fails Problem<Int> {
  @check_pack(pack)
  check_count(pack, count)
  @check_loose([(pack, count)])
  if count > 0 and @total(pack) - count < count_in(@kept, pack) { fail :kept_sealed(pack) }
  for _ in 0..count { @open_one(pack) }
}

fn Model.open_one(edit self, pack: Int) {
  change(edit @loose, pack, -1)
  for item, quantity in @packs[pack] { change(edit @loose, item, quantity) }
}

pub fn Model.allow_repacking(edit self, pack: Int, is_allowed: Bool) fails Problem<Int> {
  @check_pack(pack)
  if is_allowed { @repackable.add(pack) } else { @repackable.swap_remove(pack) }
}

pub fn Model.can_repack(self, pack: Int, count: Int) -> Bool {
  @repackable.has(pack)
    and @packs[pack].all((item, quantity) => count_in(@loose, item) >= count * quantity)
}

pub fn Model.repack(edit self, pack: Int, count: Int) fails Problem<Int> {
  @check_pack(pack)
  check_count(pack, count)
  if not @repackable.has(pack) { fail :not_repackable(pack) }
  @check_loose(@packs[pack].map((item, quantity) => (item, count * quantity)))
  for item, quantity in @packs[pack] { change(edit @loose, item, -count * quantity) }
  change(edit @loose, pack, count)
}

pub fn Model.prefer(edit self, packs: [Int]) fails Problem<Int> {
  for pack in packs { @check_pack(pack) }
  @preferred = packs
}

pub fn Model.keep_sealed(edit self, pack: Int, count: Int) fails Problem<Int> {
  @check_pack(pack)
  check_count(pack, count)
  @kept[pack] = count
}

// A withdrawal that's being drafted. Items leave the model as soon as they're found. `opened` has
// each kind in the order that it was first opened.
pub data Withdrawal { missing: Tally, opened: Tally = Map() }

// Opens one pack at a time, for as long as it's needed then. sparing_model.tests does the rest.
pub fn Model.draft(self, request: Tally) -> Withdrawal {
  var trial = copy self, withdrawal = Withdrawal { missing: request }
  for item, _ in request {
    _ = trial.hand_over(edit withdrawal, item, count_in(@loose, item))
  }

  loose = trial.loose
  for pack in @in_turn() {
    trial.open_while_needed(edit withdrawal, pack, count_in(loose, pack))
  }

  withdrawal
}

fn Model.in_turn(self) -> List<Int> {
  var packs = List<Int>()
  for pack in @preferred + @defined { packs.push_unique(pack) }
  packs
}

// Hands over up to this many of an item, and returns how many of them are spare.
fn Model.hand_over(edit self, edit withdrawal: Withdrawal, item: Int, count: Int) -> Int {
  used = min(count, count_in(withdrawal.missing, item))
  change(edit withdrawal.missing, item, -used)
  change(edit @loose, item, -used)
  count - used
}

fn Model.open_while_needed(edit self, edit withdrawal: Withdrawal, pack: Int, count: Int) {
  var opened = 0
  while opened < count and @is_worth_opening(withdrawal, pack) {
    opened += 1
    @open_one(pack)
    change(edit withdrawal.opened, pack, 1)

    var spare = Tally()
    for item, quantity in copy @packs[pack] {
      spare[item] = @hand_over(edit withdrawal, item, quantity)
    }

    for inner in @in_turn() {
      @open_while_needed(edit withdrawal, inner, count_in(spare, inner))
    }
  }
}

fn Model.is_worth_opening(self, withdrawal: Withdrawal, pack: Int) -> Bool {
  contents = @packs.get(pack) else return false
  leaving = withdrawal.missing.map((key, count) => count * @units(key, pack)).sum()
  if @total(pack) - leaving <= count_in(@kept, pack) { return false }
  contents.any((item, _) => withdrawal.missing.has(item) or @is_worth_opening(withdrawal, item))
}
