// A first-aid cupboard, whose plasters come in boxes, cases and mixed kits.

import packbag { Bag }

fn listed(counts: Map<Text, Int>) -> Text {
  counts.into_list().sorted().map(((key, count)) => "{count} {key}").join(", ")
}

fn main() {
  var cupboard = Bag<Text>.new()
  cupboard.define("box", [("plaster", 20)])
  cupboard.define("case", [("box", 6)])
  cupboard.define("kit", [("box", 1), ("bandage", 4)])

  cupboard.add("plaster", 5)
  cupboard.add("case", 2)
  cupboard.add("kit", 2)
  Console.print("Loose: {listed(cupboard.loose_counts())}")
  Console.print("In all: {listed(cupboard.total_counts())}")

  // Use up the kits first, but keep one for emergencies.
  cupboard.prefer(["kit"])
  cupboard.keep_sealed("kit", 1)

  request: List<(Text, Int)> = [("plaster", 50), ("bandage", 1)]
  plan = cupboard.plan(request)
  Console.print("For 50 plasters and a bandage:")
  for batch in plan.openings { Console.print("  open {batch.count} {batch.pack}") }
  Console.print("  left over: {listed(plan.leftovers)}")
  _ = cupboard.withdraw(request)

  _ = cupboard.withdraw([("bandage", 5)]) catch problem {
    Console.print("Can't take 5 bandages: {problem}")
  }

  // Some plasters come back unused.
  cupboard.add("plaster", 30)
  cupboard.allow_repacking("box")
  cupboard.repack("box", cupboard.most_repackable("box"))
  Console.print("After repacking: {listed(cupboard.loose_counts())}")

  // An order for kits, of which there's only one.
  cupboard.allow_repacking("kit")
  Console.print("Kits that could be filled: {cupboard.most_fillable("kit")}")
  _ = cupboard.fill([("kit", 3)]) catch problem { Console.print("Can't fill 3 kits: {problem}") }
  cupboard.add("bandage", 5)
  for batch in cupboard.fill([("kit", 3)]).repacks {
    Console.print("With more bandages: make {batch.count} {batch.pack}")
  }
}
