// Plain models of withdrawals and of fills, for counts that are too large to go through one at a
// time. They share no code with the real ones, and their numbers are too wide to overflow.
//
// `Shelf.draft` opens one pack by the rule, and then repeats whatever that did for as long as the
// same items are missing and the same packs are worth opening. That gives a withdrawal's draft, and
// sparing_model.tests does the rest.
//
// `Shelf.fill` says what a fill or an assembly makes, and what's on its shopping list.

// Each pack contains only lower keys.
pub const key_count = 7

// A number for each key.
pub type Row = [i128; key_count]

pub const zeros: Row = [0; key_count]

pub data Shelf {
  contents: [Row; key_count] = [zeros; key_count],
  loose: Row = zeros,
  kept: Row = zeros,
  preferred: List<Int> = [],
}

pub data Outcome { missing: Row, opened: Row = zeros }

// Counts these items and all that's inside them.
pub fn Shelf.totals_of(self, items: Row) -> Row {
  var totals = items
  for pack in reverse 0..key_count {
    for item in 0..pack { totals[item] += totals[pack] * @contents[pack][item] }
  }

  totals
}

pub fn Shelf.draft(self, request: Row) -> Outcome {
  (totals, leaving) = (@totals_of(@loose), @totals_of(request))
  var rule = Rule { contents: @contents, limits: zeros, turns: [] }
  for pack in @preferred + List.filled_by(key_count, key => key) { rule.turns.push_unique(pack) }
  for key in 0..key_count { rule.limits[key] = totals[key] - leaving[key] - @kept[key] }

  var outcome = Outcome { missing: request }
  rule.use_up(edit outcome, @loose)
  outcome
}

// `limits` says how many packs of each kind can be spared.
type Rule { contents: [Row; key_count], limits: Row, turns: List<Int> }

// Hands over those of these items that are missing, and opens those that are needed.
fn Rule.use_up(self, edit outcome: Outcome, items: Row) {
  var rest = items
  for key in 0..key_count {
    used = min(rest[key], outcome.missing[key])
    outcome.missing[key] -= used
    rest[key] -= used
  }

  for pack in @turns {
    while rest[pack] > 0 and @worth_opening(outcome)[pack] {
      before = outcome
      outcome.opened[pack] += 1
      @use_up(edit outcome, @contents[pack])

      repeats = @most_repeats(before, outcome, rest[pack] - 1)
      outcome = repeated(before, outcome, repeats)
      rest[pack] -= 1 + repeats
    }
  }
}

fn Rule.worth_opening(self, outcome: Outcome) -> [Bool; key_count] {
  var is_worth = [false; key_count]
  for pack in 0..key_count {
    if outcome.opened[pack] >= @limits[pack] { continue }
    for item in 0..pack {
      is_needed = outcome.missing[item] > 0 or is_worth[item]
      if is_needed and @contents[pack][item] > 0 { is_worth[pack] = true }
    }
  }

  is_worth
}

// A binary search, which works since what's no longer needed is never needed again.
fn Rule.most_repeats(self, before: Outcome, after: Outcome, at_most: i128) -> i128 {
  var low: i128 = 0, high = at_most
  while low < high {
    middle = (low + high + 1) / 2
    trial = repeated(before, after, middle)
    is_alike = @worth_opening(trial) == @worth_opening(before)
      and trial.missing.map(n => n > 0) == before.missing.map(n => n > 0)
    if is_alike { low = middle } else { high = middle - 1 }
  }

  low
}

// Makes the change from `before` to `after` some more times.
fn repeated(before: Outcome, after: Outcome, times: i128) -> Outcome {
  var outcome = after
  for key in 0..key_count {
    outcome.missing[key] += times * (after.missing[key] - before.missing[key])
    outcome.opened[key] += times * (after.opened[key] - before.opened[key])
  }

  outcome
}

// What a fill makes, and its shopping list. `needed` has what's handed over or goes into new packs.
pub data Filling { needed: Row, made: Row = zeros, missing: Row = zeros }

// Opens every pack that it may, and makes what's still lacking. Whenever that's something that
// can't be made, it adds it to the shelf and starts again. For an assembly, `request` is the
// contents.
pub fn Shelf.fill(self, request: Row, repackable: [Int], assembled: Int?) -> Filling {
  (totals, leaving) =
    (@totals_of(@loose), if assembled is none { @totals_of(request) } else { zeros })
  var filling = Filling { needed: request }, loose = @loose
  for key in reverse 0..key_count {
    lack = filling.needed[key] - loose[key]
    if lack > 0 and not repackable.has(key) {
      var more = copy self
      more.loose[key] += lack
      filling = more.fill(request, repackable, assembled)
      filling.missing[key] += lack
      return filling
    }

    unkept = if key == assembled { 0 } else { totals[key] - leaving[key] - @kept[key] }
    filling.made[key] = max(0, lack)
    for item in 0..key {
      filling.needed[item] += max(0, lack) * @contents[key][item]
      loose[item] += max(0, min(-lack, unkept)) * @contents[key][item]
    }
  }

  filling
}
