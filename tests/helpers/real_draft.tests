// Reaches inside the package for a plan's draft, which no public call shows.

import packbag { Batch }
import ../../core/amounts { tally }
import ../../core/planner
import ../../core/policy { Policy }
import ../../core/stock { Stock }
import ../stepping_model { Model, Tally }

// The real planner's draft, for a bag like this model.
pub fn draft_for(model: Model, request: Tally) -> List<Batch<Int>> {
  var stock = Stock<Int>.new()
  for pack in model.defined { stock.define(pack, tally(model.packs[pack].into_list())) }
  stock.add(tally(model.loose.into_list()))
  policy = Policy { preferred: Set.of(model.preferred), kept: tally(model.kept.into_list()) }
  planner.draft(stock, policy, tally(request.into_list()))
}
