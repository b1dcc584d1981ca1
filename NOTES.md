# Notes

## Open questions
None.

The owner has settled these:
- A plan leaves sealed every pack that it can do without, even a preferred one. So loose boxes go before a preferred case, if they're enough.
- Keeping sealed takes a kind or a number, and only stops packs from being opened. A kept pack may still leave whole, down to the last one.
- Repacking is off for each kind until the user allows it.
- The costs that README.md gives for deep nesting, long plans, very wide kits and widely shared items are acceptable. The target of 1,000 renames in a second is for items that are each in a few packs.
- A shopping list that the bag has no room for is refused as `:short`, and not as `:too_many`.
- Merging a pack with something inside it is refused as `:contains_itself`, in either direction and at any depth.

## Rules that always hold
1. Opening and repacking never change the total of any basic item.
2. The counts add up: an item's total is what's loose plus what's inside packs, and a withdrawal takes out just what I asked for.
3. A pack is opened only when something inside it is still needed, with loose items used first and packs in my order of preference.
4. A request that can't be met changes nothing, and one that can be met is never refused.
5. No pack contains itself, directly or through others.
6. Packs that I keep sealed are never opened.
7. A withdrawal, a fill or an assembly does exactly what its preview showed, and I can follow its plan by hand, in the order listed.
8. No plan opens a pack that could have stayed sealed with nothing more opened or made in its place.
9. A pack is made only where repacking is allowed, and no other allowed way to meet the request makes fewer of any kind.
10. A fill or an assembly that opening and allowed repacking could achieve is never refused, and it changes no basic item's total except by what's handed over.
11. After a rename to an unused key, every answer is as before, apart from that key.
12. Merging two basic items adds their totals, and changes no other item's total.
13. A rename that's refused changes nothing.
14. A list with a negative count is refused for that count, wherever it stands in the list, and nothing changes. If there are several, the first one listed is named.
15. A request that's met before a kit's turn comes, and that doesn't ask for that kit or make it, takes no longer for the number of other items in the kit. The same goes for a kit that's kept sealed. With a hamper of up to 100,000 products, such calls take at most three times as long as without it.

## Other rules
- An item that's listed twice in a request or a definition is added up. A count of 0 is ignored, and a negative one is refused.
- A pack has to contain something.
- Repeating a pack's current definition is accepted and changes nothing, even while it's in stock.
- A new or changed definition moves that pack, and every pack around it, to the end of the default order. A changed one keeps its preference, its number to keep sealed and whether it may be repacked.
- If `prefer` lists a pack twice, its first place counts.
- `prefer`, `keep_sealed` and `allow_repacking` refuse a key that isn't a pack yet.
- Packs that a withdrawal or a fill hands over, whole or inside others, don't count toward the number to keep sealed.
- A plan or a withdrawal that only kept packs could meet is refused as `:short`, by the items that it can't get at. Only `open` fails with `:kept_sealed`.
- Packs that would all be emptied in the same way are listed together in a plan, as in 2 cases and then 8 boxes. There, a kind that comes out of several others is listed after them all, even if it's preferred.
- Where one pack or another could stay sealed, but not both, the one whose turn came later does. Among packs that are listed together, that's the one that's listed later.
- The openings that remain keep their order. Of a batch that's no longer all loose at its place, the loose packs stay there, and the others move to just after the batches that free them. No batch is empty, and neighboring batches of one kind are joined.
- The exception is a kind that moved packs free by very many routes. Once its batches have been split more times than there were batches to list, it waits behind the others. Otherwise the list could grow with the counts.
- Packs of one kind are alike. So a loose box can be opened at its place even if the request names a box, so long as a later opening frees one to hand over.
- Asking for a pack that has a kit inside counts as asking for that kit in rule 15, since the total of everything in the kit changes.
- `repack` makes one layer: a case is made from loose boxes, and not from loose pieces.
- An assembly may open a pack around the kind that it's assembling, for its other contents. Those of that kind that come out stay sealed, and don't count among the new ones.
- Assembling 0 packs is refused for the same faults as any other count, and otherwise has an empty plan.
- A shopping list is worked out as if the packs on it had been added. So in an assembly, the boxes in a case that's on the list count toward the number of boxes to keep sealed.
- A count that wouldn't fit in an Int is refused as `:too_many`, whether it's a total in the bag, a sum in a list, or what a repack, a fill or an assembly would need of one item.
- A call with several faults is refused for the first of these: a key that isn't a pack, a negative count, repacking that isn't allowed, a need that's too large to count, a shortage, and packs that are kept sealed.
- A key is in use if it's a pack, is listed in one or is in stock. So a basic item that has run out, and that no pack lists any more, is unused.
- Two packs are never merged, even if their contents are the same.
- A merge is refused as `:too_many` if a pack that lists both keys couldn't count them together, even if that pack is out of stock.
- A refused rename calls the merged item by its new key, in `:too_many` and in the chain of `:contains_itself`.
- A rename with several faults is refused for the first of these: two packs, a pack that would contain itself, and a count that's too large.
