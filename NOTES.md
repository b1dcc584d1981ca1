# Notes

## Open questions
- **Is the order of preference followed even where skipping a pack would open fewer?** Taken as yes. With a preferred strip of 2 and a tub of 100, a request for 13 opens the strip and then the tub, since its pieces were still needed when the strip's turn came. That happens in the default order too: a box is opened for bolts even if a kit that has to be opened for its nut has enough of them. The alternative is to drop the openings that the finished plan can do without.
- **Do loose inner packs count as "loose items", to be used before a preferred outer pack?** Taken as no. Someone who prefers cases to boxes, and takes one box's worth three times, gets three cases opened. The alternative is to use up loose boxes first, whatever the order says.
- **Does "keep some packs sealed" mean some kinds, or some number?** Both are offered. It only stops packs from being opened, so a kept pack can still be taken out whole, down to the last one. So with 3 boxes of 10 and 2 to keep, a request for 10 bolts and a box is refused, but asking for the bolts and then the box succeeds and leaves 1. The alternative is to refuse to hand over kept packs too.
- **Where is repacking "allowed"?** Taken as a choice for each kind of pack, which is off until the user turns it on.

## Rules that always hold
1. Opening and repacking never change the total of any basic item.
2. The counts add up: an item's total is what's loose plus what's inside packs, and a withdrawal takes out just what I asked for.
3. A pack is opened only when something inside it is still needed, with loose items used first and packs in my order of preference.
4. A request that can't be met changes nothing, and one that can be met is never refused.
5. No pack contains itself, directly or through others.
6. Packs that I keep sealed are never opened.
7. A withdrawal does exactly what its preview showed.

## Other rules
- An item that's listed twice in a request or a definition is added up. A count of 0 is ignored, and a negative one is refused.
- A pack has to contain something.
- Repeating a pack's current definition is accepted and changes nothing, even while it's in stock.
- A new or changed definition moves that pack, and every pack around it, to the end of the default order. A changed one keeps its preference, its number to keep sealed and whether it may be repacked.
- If `prefer` lists a pack twice, its first place counts.
- `prefer`, `keep_sealed` and `allow_repacking` refuse a key that isn't a pack yet.
- Packs that a withdrawal hands over, whole or inside others, don't count toward the number to keep sealed.
- A plan or a withdrawal that only kept packs could meet is refused as `:short`, by the items that it can't get at. Only `open` fails with `:kept_sealed`.
- Packs that would all be emptied in the same way are listed together in a plan, as in 2 cases and then 8 boxes. There, a kind that comes out of several others is listed after them all, even if it's preferred.
- Repacking makes one layer: a case is made from loose boxes, and not from loose pieces.
- A count that wouldn't fit in an Int is refused as `:too_many`, whether it's a total in the bag, a sum in a list, or what a repack would need.
- A call with several faults is refused for the first of these: a key that isn't a pack, a negative count, repacking that isn't allowed, a shortage, and packs that are kept sealed.
