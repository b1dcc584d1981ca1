// Counted items that are taken out in order of rank, highest first.
//
// Going down through packs in that order reaches each kind once, with its whole count, however many
// routes lead to it.

import ./catalog { Catalog }
import ./counts { Counts, Positive, adjust, count_of }

pub type Pile<K: Key + Copy + Owned> { pub readonly counts: Counts<K>, queue: Heap<Ranked<K>> }
  claim is_heap(@queue.items(), outranks)
  claim every key, _ in @counts {
    any entry in @queue.items() { entry.key == key }
  }

type Ranked<K: Owned> { rank: Int, key: K }

pub fn Pile.new() -> Pile<K> { Pile { counts: Map(), queue: Heap() } }

// Whether each item was added with the rank that this catalog gives it.
pub spec fn Pile.is_ranked_by(self, catalog: Catalog<K>) -> Bool {
  every entry in @queue.items() { entry.rank == catalog.rank(entry.key) }
}

pub fn Pile.add(edit self, key: K, count: Positive, rank: Int) {
  claim every item: K {
    count_of(@counts, item) == count_of(old @counts, item) + if item == key { count } else { 0 }
  }

  claim every catalog: Catalog<K> {
    if (old self).is_ranked_by(catalog) and rank == catalog.rank(key) { @is_ranked_by(catalog) }
  }

  if not @counts.has(key) { @queue.push(Ranked { rank, key }, outranks) }
  adjust(edit @counts, key, count)
}

// Takes out all of one kind.
pub fn Pile.take_outermost(edit self) -> (K, Positive)? {
  claim if result is some((key, count)) {
    every item: K {
      count_of(@counts, item) == count_of(old @counts, item) - if item == key { count } else { 0 }
    }
  } else {
    @counts.is_empty() and (old @counts).is_empty()
  }

  claim if result is some((key, count)) {
    count == count_of(old @counts, key) and every catalog: Catalog<K> {
      if (old self).is_ranked_by(catalog) {
        @is_ranked_by(catalog)
          and every other, _ in @counts { catalog.rank(other) <= catalog.rank(key) }
      }
    }
  }

  if @counts.is_empty() { return none }
  first = @queue.pop(outranks) else panic("every counted item is in the queue")
  count = @counts.swap_remove(first.key) else panic("every item in the queue is counted")
  (first.key, count)
}

fn outranks<K: Owned>(a: Ranked<K>, b: Ranked<K>) -> Bool { a.rank > b.rank }
