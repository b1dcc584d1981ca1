// Puts counts and plans into words, so that an example can give its answer in one line.

import packbag { Batch, Plan }

// In order of key, as in "8 bolt, 2 box".
pub fn listed(counts: Map<Text, Int>) -> Text {
  counts.into_list().sorted().map(((key, count)) => "{count} {key}").join(", ")
}

// In the order given, as in "1 case, 2 box".
pub fn in_order(batches: [Batch<Text>]) -> Text {
  batches.map(batch => "{batch.count} {batch.pack}").join(", ")
}

// All of a plan, as in "open 1 tub; make 2 box; left 80 bolt". It leaves out the empty parts.
pub fn told(plan: Plan<Text>) -> Text {
  var parts = List<Text>()
  if not plan.openings.is_empty() { parts.push("open {in_order(plan.openings)}") }
  if not plan.repacks.is_empty() { parts.push("make {in_order(plan.repacks)}") }
  if not plan.leftovers.is_empty() { parts.push("left {listed(plan.leftovers)}") }
  parts.join("; ")
}
