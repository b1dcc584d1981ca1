# Notes

## Open questions
None.

## Rules that always hold
1. Opening and repacking never change the total of any basic item. A withdrawal or a fill takes out just what was asked for, and an assembly takes out nothing.
2. An item's total is what's loose plus what's inside packs.
3. No pack contains itself, directly or through others.
4. A call that's refused changes nothing.
5. A request that can be met is never refused. For a fill or an assembly, that includes meeting it by allowed repacking.
6. A pack is opened only when something inside it is still needed, with loose items used first and packs in the user's order of preference. No plan opens a pack that could have stayed sealed with nothing more opened or made in its place.
7. Packs that are kept sealed are never opened.
8. A pack is made only where repacking is allowed, and no other allowed way to meet the request makes fewer of any kind.
9. A withdrawal, a fill or an assembly does exactly what its preview showed, and its plan can be followed by hand, in the order listed.
10. After a rename to an unused key, every answer is as before, apart from that key.
11. Merging two basic items adds their totals, and changes no other item's total.
12. A list with a negative count is refused for the first such count, whatever else is wrong with it.
13. A kit's other items don't slow a request that's met before the kit's turn, or while it's kept sealed, unless the request makes that kit, or asks for it or for a pack around it. With a hamper of up to 100,000 products, such calls take at most three times as long as without it.

## Other rules

### Counts and definitions
- An item that's listed twice in a request or a definition is added up, and a count of 0 is ignored.
- A pack has to contain something.
- Repeating a pack's current definition is accepted and changes nothing, even while it's in stock.
- A new or changed definition moves that pack, and every pack around it, to the end of the default order. A changed one keeps its preference, its number to keep sealed and whether it may be repacked.

### Settings
- `prefer`, `keep_sealed` and `allow_repacking` refuse a key that isn't a pack yet.
- If `prefer` lists a pack twice, its first place counts.
- Packs that a withdrawal or a fill hands over, whole or inside others, don't count toward the number to keep sealed.

### The list of openings
- Packs that would all be emptied in the same way are listed together, as in 2 cases and then 8 boxes. There, a kind that comes out of several others is listed after them all, even if it's preferred.
- If only part of a batch is still loose at its place once other packs stay sealed, that part stays there, and the rest moves to just after the batches that free it. No batch is empty, and neighboring batches of one kind are joined.
- The exception is a kind that moved packs free by very many routes. Once its batches have been split more times than there were batches to list, it waits behind the others. Otherwise the list could grow with the counts.
- A loose box can be opened at its place even if the request names a box, so long as a later opening frees one to hand over.

### Making packs
- `repack` makes one layer: a case is made from loose boxes, and not from loose pieces.
- An assembly may open a pack around the kind that it's assembling, for its other contents. Those of that kind that come out stay sealed, and don't count among the new ones.
- Assembling 0 packs is refused for the same faults as any other count, and otherwise has an empty plan.
- A shopping list is worked out as if the packs on it had been added. So in an assembly, the boxes in a case that's on the list count toward the number of boxes to keep sealed.

### Refusals
- A request that only kept packs could meet is refused as `:short`, by the items that it can't get at. Only `open` fails with `:kept_sealed`.
- A total in the bag, a sum in a list or what a repack would need of one item is refused as `:too_many` if it wouldn't fit in an Int. But a shopping list that the bag has no room for is still `:short`.
- A call with several faults is refused for the first of these: a key that isn't a pack, a negative count, repacking that isn't allowed, a need that's too large to count, a shortage, and packs that are kept sealed.

### Renaming
- A key is in use if it's a pack, is listed in one or is in stock. So a basic item that has run out, and that no pack lists any more, is unused.
- A merge is refused as `:too_many` if a pack that lists both keys couldn't count them together, even if that pack is out of stock.
- A refused rename calls the merged item by its new key, in `:too_many` and in the chain of `:contains_itself`.
- A rename with several faults is refused for the first of these: two packs, a pack that would contain itself, and a count that's too large.
- Renaming 1,000 items that are each in a few packs has to take under a second, even in a bag of 100,000 products.
