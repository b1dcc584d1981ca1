// Reads a refusal for shortage as a value.

import packbag { Plan, Problem }

// What a preview is short by, which is nothing if it succeeds.
pub fn shortage<K: Key + Copy + Owned>(preview: fn() -> Plan<K> fails Problem<K>) -> Map<K, Int> {
  _ = preview() catch :short(missing) { return missing }
  Map()
}
