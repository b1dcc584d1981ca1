// A plain way to finish a draft, written from the rules for leaving packs sealed. It shares no code
// with the real one, and copes with counts of any size.
//
// Which packs stay sealed may depend on how the draft lists a run, which the other models don't
// know. So they check the real draft, from helpers/real_draft.tests, and this one starts
// from it.

import packbag { Batch, Plan }
import ./stepping_model { Model, Tally, change, count_in, tally }

pub fn finish(model: Model, request: Tally, draft: [Batch<Int>]) -> Plan<Int> {
  var remaining = copy draft
  while spare_latest(model, request, edit remaining) {}

  at_end = loose_after(model, remaining)
  leftovers = came_out(model, remaining).map((item, count) => {
    (item, min(count, count_in(at_end, item) - count_in(request, item)))
  })

  Plan { openings: by_hand(model, remaining), leftovers: tally(leftovers) }
}

// Leaves packs sealed in the last batch that has any to spare. Returns whether there was one.
fn spare_latest(model: Model, request: Tally, edit batches: List<Batch<Int>>) -> Bool {
  for at in reverse 0..batches.size {
    before = batches[at].count
    var step = before
    while step > 0 {
      batches[at].count -= step
      if batches[at].count < 0 or not is_enough(model, request, batches) {
        batches[at].count += step
        step /= 2
      }
    }

    if batches[at].count < before { return true }
  }

  false
}

fn is_enough(model: Model, request: Tally, batches: [Batch<Int>]) -> Bool {
  at_end = loose_after(model, batches)
  at_end.all((_, count) => count >= 0)
    and request.all((item, count) => count_in(at_end, item) >= count)
}

// Always goes on with the first of these batches that has any loose.
fn by_hand(model: Model, take batches: List<Batch<Int>>) -> List<Batch<Int>> {
  var listed = List<Batch<Int>>()
  loop {
    loose = loose_after(model, listed)
    at = batches.find_where(batch => batch.count > 0 and loose.has(batch.pack)) else break
    count = min(batches[at].count, loose[batches[at].pack])
    batches[at].count -= count
    listed.push(Batch { pack: batches[at].pack, count })
  }

  listed
    .chunks_by(batch => batch.pack)
    .map(alike => Batch { pack: alike[0].pack, count: alike.sum(batch => batch.count) })
}

fn came_out(model: Model, batches: [Batch<Int>]) -> Tally {
  tally(batches.flat_map(batch => {
    model.packs[batch.pack].map((item, quantity) => (item, batch.count * quantity))
  }))
}

// A count is negative if more of that kind are opened than there ever are.
fn loose_after(model: Model, batches: [Batch<Int>]) -> Tally {
  var loose = tally(model.loose.into_list() + came_out(model, batches).into_list())
  for batch in batches { change(edit loose, batch.pack, -batch.count) }
  loose
}
