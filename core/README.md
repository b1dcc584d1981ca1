# How core/ fits together
A bag is a `Stock` (stock.stet) and the user's `Policy` (policy.stet). The stock has the counts and a `Catalog` (catalog.stet), which says what each pack contains and keeps the default order (order.stet).

A request becomes a plan in these steps:
1. amounts.stet adds up the user's list.
2. For a fill or an assembly, filling.stet decides what to make and what to take from stock, and asks supply.stet how much there is to take. What it takes then goes on as a withdrawal.
3. limits.stet says how many packs of each kind may be opened.
4. planner.stet drafts the openings in order of preference, while needs.stet tracks what's still missing.
5. surplus.stet takes off the openings that the draft can spare, and lineup.stet puts the rest back in an order that can be followed.
6. Unless it's a preview, carrying_out.stet does what the plan lists.

A rename goes from stock.stet to catalog_renaming.stet. counts.stet, keys.stet and pile.stet are collections that the others use.

openings.stet, repacks.stet and renames.stet state the rules that the claims use, apart from the code that they check. The lemmas for each file are in proofs/, under the same name.
