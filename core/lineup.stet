// Puts openings in an order that can be followed by hand. Each keeps its place, unless it isn't
// loose there, and then it waits for the opening that frees it.

import ./counts { Counts, Positive, adjust, count_of }
import ./openings { Batch, note }
import ./stock { Stock }

type Lineup<K: Key + Copy + Owned> {
  stock: read Stock<K>,
  // The batches of each kind that have yet to be listed. The earliest is last.
  unlisted: Map<K, List<Placed>>,
  // The kinds that have such a batch, and are loose.
  ready: Heap<Turn<K>> = Heap(),
  listed: List<Batch<K>> = [],
  // How the listed openings change the loose count of each of those kinds.
  changes: Map<K, Int> = Map(),
  // How often each kind has run out partway through a batch.
  splits: Counts<K> = Map(),
  batch_count: Int,
}

type Placed { place: Int, count: Positive }
type Turn<K: Owned> { delay: Int, place: Int, pack: K }

// Also leaves out empty batches, and joins neighbors of one kind.
pub fn line_up<K: Key + Copy + Owned>(stock: Stock<K>, batches: [Batch<K>]) -> List<Batch<K>> {
  var unlisted = Map<K, List<Placed>>(), batch_count = 0
  for place, batch in reverse batches {
    if batch.count == 0 { continue }
    unlisted.get_or_insert(batch.pack, []).push(Placed { place, count: batch.count })
    batch_count += 1
  }

  kinds = unlisted.keys()
  var lineup = Lineup { stock, unlisted, batch_count }
  for pack in kinds { lineup.offer(pack) }
  while lineup.ready.pop(goes_first) is some(turn) { lineup.list_earliest(turn.pack) }
  lineup.listed
}

fn Lineup.loose(self, item: K) -> Int { count_of(@stock.loose, item) + (@changes.get(item) else 0) }

// Gives a kind a turn, if it has a batch to list and is loose.
fn Lineup.offer(edit self, pack: K) {
  batches = @unlisted.get(pack) else return
  earliest = batches.last() else return
  if @loose(pack) == 0 { return }

  // A kind is split more often than there are batches only if several routes lead to it. Then it
  // lets the others go first, since going one route at a time could take as long as its count.
  delay = max(0, count_of(@splits, pack) - @batch_count)
  @ready.push(Turn { delay, place: earliest.place, pack }, goes_first)
}

// Lists as much of a kind's earliest batch as is loose.
fn Lineup.list_earliest(edit self, pack: K) {
  loose = @loose(pack)
  edit batches = @unlisted[pack]
  earliest = batches.pop() else panic("a kind only has a turn while it has a batch")
  count = Positive(min(earliest.count, loose))
  if count < earliest.count {
    batches.push(Placed { ..earliest, count: earliest.count - count })
    adjust(edit @splits, pack, 1)
  }

  note(edit @listed, pack, count, proof_only(@stock))
  @changes.get_or_insert(pack, 0) -= count
  @offer(pack)
  for item, each in @stock.catalog.packs[pack] {
    if not @unlisted.has(item) { continue }
    was_loose = @loose(item) > 0
    @changes.get_or_insert(item, 0) += count * each
    if not was_loose { @offer(item) }
  }
}

fn goes_first<K: Owned>(a: Turn<K>, b: Turn<K>) -> Bool { (a.delay, a.place) < (b.delay, b.place) }
