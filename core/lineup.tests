import ../tests/helpers/words { in_order }
import ./amounts { tally }

// A box, a tin and a kit each hold a bolt, a case holds 2 boxes, and a crate a case and a tin.
fn lined_up(loose: [(Text, Int)], batches: [(Text, Int)]) -> Text {
  var stock = Stock<Text>.new()
  for pack in ["box", "tin", "kit"] { stock.define(pack, tally([("bolt", 1)])) }
  stock.define("case", tally([("box", 2)]))
  stock.define("crate", tally([("case", 1), ("tin", 1)]))
  stock.add(tally(loose))
  in_order(line_up(stock, batches.map(((pack, count)) => Batch { pack, count })))
}

test "empty batches are left out, and neighbors of one kind are joined" {
  expect lined_up([("box", 3), ("kit", 1)], [("kit", 1), ("box", 1), ("tin", 0), ("box", 2)])
    == "1 kit, 3 box"
}

test "only the packs that aren't loose move, each to just after the batch that frees it" {
  loose: List<(Text, Int)> = [("box", 1), ("case", 3), ("kit", 2)]
  expect lined_up(loose, [("box", 6), ("kit", 1), ("case", 2), ("kit", 1), ("case", 1)])
    == "1 box, 1 kit, 2 case, 4 box, 1 kit, 1 case, 1 box"
}

test "packs that move keep their order among themselves, as far as they can" {
  expect lined_up([("crate", 1)], [("box", 2), ("case", 1), ("tin", 1), ("crate", 1)])
    == "1 crate, 1 case, 2 box, 1 tin"
  expect lined_up([("crate", 1)], [("box", 2), ("tin", 1), ("case", 1), ("crate", 1)])
    == "1 crate, 1 tin, 1 case, 2 box"
}

// Each of two packs in a layer holds both of the next, and they're all listed inside out.
test "packs with 2^60 routes between them aren't listed a route at a time" {
  layers = 61
  var stock = Stock<Int>.new(), batches = List<Batch<Int>>()
  for pack in 2..2 * layers + 2 {
    stock.define(pack, Map.of([1, 2], back => (pack / 2 * 2 - back, Positive(1))))
    batches.push(Batch { pack, count: 1 << (layers - pack / 2) })
  }

  stock.add(Map.of([0, 1], side => (2 * layers + side, Positive(1))))
  listed = line_up(stock, batches)
  expect listed.size < 2 * batches.size * batches.size
  for batch in listed { stock.open(batch.pack, batch.count) }
  expect stock.loose.keys().sorted() == [0, 1]
}
