// Puts openings in an order that can be followed by hand. Each keeps its place, unless it isn't
// loose there, and then it waits for the opening that frees it.

part proofs/lineup

import ./counts { Counts, Positive, adjust, count_of, more_packs_hold_more, quantity }
import ./openings {
  Batch, can_follow, count_in, loose_after, note, has_no_more_of_any, released,
  released_is_directly_inside,
}
import ./stock { Stock }

type Lineup<K: Key + Copy + Owned> {
  stock: read Stock<K>,
  // The batches of each kind that have yet to be listed. The earliest is last.
  unlisted: Map<K, List<Placed>>,
  // The kinds that have such a batch, and are loose.
  ready: Heap<Turn<K>> = Heap(),
  listed: List<Batch<K>> = [],
  // How the listed openings change the loose count of each of those kinds.
  changes: Map<K, Int> = Map(),
  // How often each kind has run out partway through a batch.
  splits: Counts<K> = Map(),
  batch_count: Int,
}

type Placed { place: Int, count: Positive }
type Turn<K: Owned> { delay: Int, place: Int, pack: K }

// Also leaves out empty batches, and joins neighbors of one kind.
pub fn line_up<K: Key + Copy + Owned>(stock: Stock<K>, batches: [Batch<K>]) -> List<Batch<K>> {
  spec packs = stock.catalog.packs

  proved require every batch in batches { batch.count >= 0 and packs.has(batch.pack) }
  proved require every key: K { loose_after(stock, batches, key) >= 0 }
  claim can_follow(stock, result)
  claim every key: K {
    count_in(result, key) == count_in(batches, key)
      and released(packs, result, key) == released(packs, batches, key)
  }

  var unlisted = Map<K, List<Placed>>(), batch_count = 0
  for place, batch in reverse batches {
    invariant every pack, _ in unlisted { packs.has(pack) }
    invariant every key: K {
      count_unlisted(unlisted, key) == count_in(batches[place..], key)
    }

    if batch.count == 0 { continue }
    unlisted.get_or_insert(batch.pack, []).push(Placed { place, count: batch.count })
    batch_count += 1
  }

  kinds = unlisted.keys()
  var lineup = Lineup { stock, unlisted, batch_count }
  spec start = lineup
  for at, pack in kinds {
    invariant identical(lineup, Lineup { ..start, ready: lineup.ready })
    invariant every key in kinds[..at] { lineup.is_offered(key) }

    lineup.offer(pack)
  }

  while lineup.ready.pop(goes_first) is some(turn) {
    invariant identical(lineup.stock, stock) and lineup.is_sound()
    invariant every key: K { lineup.total(key) == count_in(batches, key) }
    invariant every key: K { lineup.is_offered(key) }

    lineup.list_earliest(turn.pack)
  }

  prove every key: K {
    count_in(lineup.listed, key) == count_in(batches, key)
      and released(packs, lineup.listed, key) == released(packs, batches, key)
  } by {
    none_is_left(stock, batches, lineup.listed, key)
  }

  lineup.listed
}

fn Lineup.loose(self, item: K) -> Int { count_of(@stock.loose, item) + (@changes.get(item) else 0) }

// Gives a kind a turn, if it has a batch to list and is loose.
fn Lineup.offer(edit self, pack: K) {
  claim identical(self, Lineup { ..old self, ready: @ready }) and @is_offered(pack)
  claim every key: K { @has_turn(key) or not (old self).has_turn(key) }

  batches = @unlisted.get(pack) else return
  earliest = batches.last() else return
  if @loose(pack) == 0 { return }

  // A kind is split more often than there are batches only if several routes lead to it. Then it
  // lets the others go first, since going one route at a time could take as long as its count.
  delay = max(0, count_of(@splits, pack) - @batch_count)
  @ready.push(Turn { delay, place: earliest.place, pack }, goes_first)
}

// Lists as much of a kind's earliest batch as is loose.
fn Lineup.list_earliest(edit self, pack: K) {
  spec packs = old @stock.catalog.packs

  proved require @is_sound() and every key: K { key == pack or @is_offered(key) }
  claim identical(@stock, old @stock) and @is_sound()
  claim every key: K { @total(key) == (old self).total(key) }
  claim every key: K { @is_offered(key) }

  loose = @loose(pack)
  edit batches = @unlisted[pack]
  earliest = batches.pop() else panic("a kind only has a turn while it has a batch")
  count = Positive(min(earliest.count, loose))
  if count < earliest.count {
    batches.push(Placed { ..earliest, count: earliest.count - count })
    adjust(edit @splits, pack, 1)
  }

  note(edit @listed, pack, count, proof_only(@stock))
  @changes.get_or_insert(pack, 0) -= count
  @offer(pack)
  spec before = self
  prove every key: K { @total(key) == (old self).total(key) }
  contents = @stock.catalog.packs[pack]
  for item, each in contents {
    invariant identical(@stock, before.stock)
      and identical(@listed, before.listed)
      and identical(@unlisted, before.unlisted)
    invariant every key: K { @is_offered(key) }
    invariant every key, _ in @unlisted {
      @loose_now(key)
        == before.loose_now(key)
          + if _rest.has(key) { 0 } else { count * quantity(packs, pack, key) }
    }

    if not @unlisted.has(item) { continue }
    was_loose = @loose(item) > 0
    @changes.get_or_insert(item, 0) += count * each
    if not was_loose { @offer(item) }
  }
}

fn goes_first<K: Owned>(a: Turn<K>, b: Turn<K>) -> Bool { (a.delay, a.place) < (b.delay, b.place) }
