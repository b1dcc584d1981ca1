// What's still loose once some packs have been opened and a request has left the bag.

part proofs/surplus

import ./counts { Counts, Packs, adjust, adjust_all, count_of, held, quantity }
import ./openings {
  Batch, are_leftovers, can_follow, count_in, frees_enough, is_needed_for, loose_after,
  needs_every_kind, has_no_more_of_any, released, sets_aside,
}
import ./stock { Stock }

pub type Surplus<K: Key + Copy + Owned> {
  pub readonly stock: read Stock<K>,
  pub readonly wanted: read Counts<K>,
  opened: Counts<K>,
  came_out: Counts<K>,
}

// Whether these are the counts for this list of openings.
pub spec fn Surplus.is_after(self, openings: [Batch<K>]) -> Bool {
  every key: K {
    count_of(@opened, key) == count_in(openings, key)
      and count_of(@came_out, key) == released(@stock.catalog.packs, openings, key)
  }
}

pub fn Surplus.new(stock: Stock<K>, wanted: Counts<K>, openings: [Batch<K>]) -> Surplus<K> {
  from stock, wanted

  spec packs = stock.catalog.packs

  proved require every batch in openings { batch.count > 0 }
  claim identical(result.stock, stock)
    and identical(result.wanted, wanted)
    and result.is_after(openings)

  var opened = Counts<K>(), came_out = Counts<K>()
  for at, batch in openings {
    invariant every key: K {
      count_of(opened, key) == count_in(openings[..at], key)
        and held(packs, opened, key) == released(packs, openings[..at], key)
    }

    adjust(edit opened, batch.pack, batch.count)
  }

  for at in 0..opened.size {
    invariant every item: K {
      count_of(came_out, item)
        == opened.entry_list()[..at].sum(entry => entry.value * quantity(packs, entry.key, item))
    }

    adjust_all(edit came_out, stock.catalog.packs[opened.key_at(at)], opened.value_at(at))
  }

  Surplus { stock, wanted, opened, came_out }
}

// How many of an item are loose at the end.
fn Surplus.loose(self, item: K) -> Int {
  count_of(@stock.loose, item)
    + count_of(@came_out, item)
    - count_of(@opened, item)
    - count_of(@wanted, item)
}

// Takes off the openings that the request can do without, the latest first, and returns whether
// there were any. Those that remain may be empty, or no longer loose at their places.
//
// One pass is enough. A draft opens the packs that come out of another after it, so by a pack's
// turn here, it's settled whether they're needed.
pub fn Surplus.trim(edit self, edit openings: List<Batch<K>>) -> Bool {
  spec draft = old openings
  spec packs = old @stock.catalog.packs

  proved require @is_after(openings) and frees_enough(@stock, @wanted, openings)
  proved require can_follow(@stock, openings) and sets_aside(@stock, @wanted, openings)
  claim identical(@stock, old @stock) and identical(@wanted, old @wanted) and @is_after(openings)
  claim frees_enough(@stock, @wanted, openings) and needs_every_kind(@stock, @wanted, openings)
  claim has_no_more_of_any(openings, draft) and (result or openings == draft)
  claim every batch in openings { batch.count >= 0 and packs.has(batch.pack) }

  var needed = Set<K>(), is_trimmed = false
  for at in reverse 0..openings.size {
    invariant identical(@stock, old @stock) and identical(@wanted, old @wanted)
    invariant openings.size == draft.size and openings[..at] == draft[..at]
    invariant is_trimmed or openings == draft
    invariant every batch in openings { batch.count >= 0 and packs.has(batch.pack) }
    invariant @is_after(openings) and has_no_more_of_any(openings, draft)
    invariant every item: K { @loose_at_end(item) >= 0 }
    invariant every key: K { needed.has(key) or count_in(openings[at..], key) == 0 }
    invariant @stay_needed(needed, draft[..at])

    Batch { pack, count } = openings[at]
    if needed.has(pack) {
      proof needed_after_skip(self, needed, draft, at)
      continue
    }

    spec (before, was_needed, was_listed) = (self, needed, openings)
    spared = min(count, @most_to_spare(pack))
    if spared < count { needed.add(pack) }
    if spared > 0 {
      openings[at].count -= spared
      proof one_batch_shrinks(packs, was_listed, openings, at, spared)
      adjust(edit @opened, pack, -spared)
      adjust_all(edit @came_out, @stock.catalog.packs[pack], -spared)
      is_trimmed = true
    }

    proof needed_after_sparing(before, self, was_needed, needed, draft, openings, at)
  }

  proof needed_at_last(self, needed, draft[..0], openings)
  is_trimmed
}

// How many of these packs have contents that would all be left loose.
fn Surplus.most_to_spare(self, pack: K) -> Int {
  spec packs = @stock.catalog.packs

  proved require every item: K { @loose_at_end(item) >= 0 }
  claim result >= 0
    and every item: K { result * quantity(packs, pack, item) <= @loose_at_end(item) }
  claim any item: K {
    @loose_at_end(item) < (result + 1) * quantity(packs, pack, item)
  }

  @stock.catalog.packs[pack].map((item, each) => @loose(item) / each).min()
    else panic("no pack is empty")
}

// What came out of the packs and is still loose. What was loose at the start counts as used first.
pub fn Surplus.leftovers(self) -> Map<K, Int> {
  claim every openings: List<Batch<K>> {
    if @is_after(openings) and frees_enough(@stock, @wanted, openings) {
      are_leftovers(@stock, @wanted, openings, result)
    }
  }

  var leftovers = Map<K, Int>()
  for item, count in @came_out {
    invariant every key: K {
      (leftovers.get(key) else 1) > 0
        and (leftovers.get(key) else 0)
          == if _rest.has(key) {
            0
          } else {
            max(0, min(count_of(@came_out, key), @loose_at_end(key)))
          }
    }

    left = min(count, @loose(item))
    if left > 0 { leftovers[item] = left }
  }

  leftovers
}
