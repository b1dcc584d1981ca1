# Reviews

## 2027-01-09, after renaming was added
One small bug, in which reason a refusal gives. I saw no wrong count, lost stock or panic.

### Bug
**A negative count isn't always the first fault named.**
- Input: on an empty bag, `withdraw([("bolt", Int.max_value()), ("bolt", 1), ("nut", -1)])`.
- Right answer: `:negative_count("nut")`. NOTES.md says that a call with several faults is refused for a negative count before a need that's too large to count.
- What it did: `:too_many("bolt")`. With the nut listed first, it gives `:negative_count("nut")`. `plan`, `plan_fill`, `fill` and `define` also give `:too_many` for that list. The call is refused either way, so no stock is harmed.

### For the owner to decide
These are about speed, and were timed with Text keys.
1. **Should 1,000 renames take under a second in any bag of 100,000?** The ticket asks for that, and README.md says under 10 ms. That holds where each product is in just a few packs. README.md names the extra work for shared ones, but not how far it goes:
   - With 100,000 kinds of kit, each listing 20 of 1,000 parts, renaming the 1,000 parts takes 1.7 to 2.7 s. With 5 parts to a kit it takes 0.4 s.
   - Say that an assortment lists 1,000 basic items, and is in 100,000 kinds of gift. Merging each of those items with its own kind of box takes 34 to 40 s in all, or 1 s with 10,000 kinds of gift.
2. **Is it acceptable that a widely shared assortment slows `define` and `add` too?** README.md doesn't list this cost. In that second catalog, defining the 1,000 items as boxes after the gifts takes 12 to 19 s in all. Defining the gifts and adding one of each takes 12 to 14 s.
3. **Are very long plans acceptable where many packs share their inner packs?** README.md gives that cost only for one wide kit. With 5 layers of 300 kinds, each listing 5 random kinds from the layer below, a request for up to half of every basic item listed 1.3 million batches, in 0.8 s. The worst of 2,000 random catalogs had 25 layers of 12 kinds, and listed 11.6 million in 3 s. Nobody could follow those by hand, though `opened()` stays short.

### What I tried
- About 220,000 random bags with Text keys, against a separate model, with a third of them using counts up to the largest Int. They mixed definitions, renames, merges, preferences, numbers kept sealed, withdrawals, fills and assemblies.
  - Each rename was accepted or refused as the model said, and previews were unchanged by a rename to an unused key.
  - Each shortage that the bag had room for was enough once added, and wasn't with one fewer of any item.
  - Plans could be followed by `open`, `repack` and `remove`, and a fill opened what a withdrawal of its parts would.
  - No plan opened more of a kind than going one pack at a time would. In 29 of 670,000, a different pack stayed sealed. In the three that I traced, the packs were listed together, where NOTES.md lets the listed order decide.
- The gaps that the notes name: merging a pack with something inside it, in both directions, and taking kept packs out whole. Both do as written.
- README.md's example from a separate program, through `stet add`, and then record, variant, empty and very large keys.
- test/scale.stet, whose times were within README.md's, and merging 1,000 codes into a screw that's in 100,000 kinds of box.
- Each sentence under "What's proved" in README.md, against its claims. None was false.

## 2027-01-09, a second look at the same code
No new bug. The bug and the three questions above are still open.

### For the owner to decide
These are about speed, and were timed with Text keys. README.md says that three things cost more, and neither of these is as it describes.
1. **Should one wide kit slow small withdrawals that never open it?** Define 100,000 products, each 50 to a box and 12 boxes to a case, and add 1,000 cases of each. Then define a hamper that lists one of every box, add one hamper, and withdraw 60 of each product in turn.
   - Without the hamper, that takes 0.5 s in all, as README.md says. With it, each call takes about 4 ms, so about 6 minutes in all. The one full run took 13 minutes, on a busy machine. No plan opens the hamper.
   - With 10,000 products it's 3.2 s against 0.04 s, and with 1,000 it's 40 ms against 4 ms.
   - Fills are slowed too. Keeping the hamper sealed cuts the time to a quarter, and a hamper that's out of stock costs nothing.
   - README.md gives a cost only for a large request from a wide kit.
2. **Is it acceptable that nesting can cost the cube of its depth?** README.md says the square, which holds for a request for one item. Let each layer hold the one below and 2 of its own piece, and add 100,000 of the outermost. Then preview a request for 1 of the innermost layer's piece, 3 of the next, 5 of the next, and so on.
   - That takes 25 ms with 100 layers, 3 s with 500, 22 s with 1,000 and 3.5 minutes with 2,000, which is the depth in test/scale.stet.
   - Real supplies aren't nested so deep, so it may be enough to correct README.md.

### What I tried
The calls came from a separate program, and its random bags had up to 40 kinds of pack.
- Changes that shouldn't matter, in 30,000 random bags. Every preview and refusal stayed the same after:
  - shuffling requests and definitions, and splitting their counts over two entries
  - building the bag under shuffled keys, and swapping them back through a spare key, with some renames repeated
  - refused and repeated definitions, stock that came and went, and unrelated packs.
- Counting every basic item in millionths, in 20,000 bags with about half of their kinds given a number to keep sealed. The openings and repacks were the same. Each of their 13,500 shortages was enough once added, and wasn't with one fewer of any item.
- The ties that the last review left untraced. In 129 of 200,000 plans, a different pack stayed sealed than going one at a time would leave. NOTES.md's rule on packs that are listed together explains all 129, and the number of packs opened differed by at most one.
- About 50 calls at the edges: several faults at once, empty lists, counts of 0 and of the smallest and largest Int, and the text of each refusal.
- Optional keys, including none as a piece and as a pack, and tuple, list, decimal, character and look-alike Unicode keys. A copy of a bag was unaffected by changes to the original.
- A million renames of one pack, a million redefinitions, and a million items that came and went. None slowed down as it went.
- The package's tests as JavaScript and as Wasm, `stet release` of the package and of a program that adds it, and `stet prove deps` there. All passed.
