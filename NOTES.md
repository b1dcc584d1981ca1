# Notes

## Open questions
- **Is the order of preference followed even where skipping a pack would open fewer?** Taken as yes. With a preferred strip of 2 and a tub of 100, a request for 13 opens the strip and then the tub, since its pieces were still needed when the strip's turn came. Likewise, someone who prefers cases to boxes gets a case opened while there are loose boxes.
- **Does "keep some packs sealed" mean some kinds, or some number?** Both are offered. It only stops packs from being opened, so a kept pack can still be taken out whole.
- **Where is repacking "allowed"?** Taken as a choice for each kind of pack, which is off until the user turns it on.

## Rules that always hold
1. Opening and repacking never change the total of any basic item.
2. The counts add up: an item's total is what's loose plus what's inside packs, and a withdrawal takes out just what I asked for.
3. A pack is opened only when something inside it is still needed, with loose items used first and packs in my order of preference.
4. A request that can't be met changes nothing, and one that can be met is never refused.
5. No pack contains itself, directly or through others.
6. Packs that I keep sealed are never opened.
7. A withdrawal does exactly what its preview showed.
