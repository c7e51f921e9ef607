# Reviews

## 2027-01-08, at 844cb1a

Unless it says otherwise, the plot is 20 m square with both south corners at 0. Crescents face 180°,
with a radius of 2.5 m and a bank of 30 cm. The storm is 30 mm in an hour on stony loam, and a tree
needs 450 L. Positions are east, then south.

### Bugs, worst first

Both were seen in the released page, in Chromium.

**1. On level ground, some facings give a dug basin nearly four times its water, and call a thirsty
tree Watered.**

- Input: a new plot with all four corners at 0, and one tree at 10, 10, dug 10 cm. Step its Facing
  from 3° to 6°.
- Right: about 170 L and Thirsty at every facing. No direction is downhill, and README.md says "On
  level ground, only the rain that falls inside a crescent, or about a patch from it, runs into its
  hole."
- Seen: 170 L and Thirsty at 3° and 6°. At 4° and 5° it has "Runoff from its 57 m²", holds 644 L and
  is **Watered**, with no warning. At 344° it's Watered too, with 426 L "From a hollow or shared
  pond" on a plot that has neither, and the map draws a pond from one tip to the south edge.
- It holds 620 L or more at 17 facings: 4, 5, 10, 21, 319, 323, 328, 334, 339, 340, 344, 345, 348,
  349, 350, 355 and 356°. The ticket's case 3, at 10, 15, holds 361 to 431 L at those, and not 173.

**2. Opening one of five earlier plans loses the oldest.**

- Input: make a plan with one tree. Choose Plan, New plot five times, with widths of 11, 12, 13, 14
  and 15 m. The menu lists five earlier plans, and the last is "20 m by 20 m, 1 tree". Open "14 m by
  20 m, 0 trees", and reload.
- Right: the plan with the tree is still listed. README.md says that the menu has "the last five
  plans that a new plot, a file or the example has replaced", and none of those has replaced another
  since. He only swapped two plans that he had, so there's room for it.
- Seen: the menu has four plans, of 15, 13, 12 and 11 m. The one with the tree is gone, with no
  warning, and Undo is disabled.

### For the owner to decide

README.md allows each of these, but they could hurt a grower.

- **Digging can give less room on an even slope, which the ticket says must never happen.** With the
  north corners at 2 m and overlapping crescents at 7, 12 and 7, 14, digging tree 2 by 5 cm takes it
  from 693 L at most to 371 L, and from Starved to Shallow. It's warned of the overlap and of
  flooding. I found no loss in crescents that were clear of each other and the edge.
- **Share water can take water from a tree that's already short, and doesn't say so.** The plot is
  20 by 30 m, the north corners are at 3 m, and the rain is 24 mm. Trees are at 10, 10 and 15.5, 18
  and 14, 21 and 16, 26. Share water on tree 4 takes starved tree 3 from 312 L to 223 L.
- **"No one spillway would be enough" is said when one would,** if the tree above is Shallow. The
  plot is 20 by 30 m, the north corners are at 1.2 m, and the rain is 28 mm. Tree 1 is at 10, 10, and
  tree 2 at 10, 14, dug 5 cm. A spillway at tree 1's belly with a sill of 0 waters tree 2, at the
  cost of tree 1's 254 L. Refusing may be right, but the message gives the wrong reason.
- **Moving a tree 10 cm can change its verdict, and only README.md says not to rely on that.** The
  plot is 60 by 50 m, with its corners at 5 (NW), 2 (NE), 0 (SW) and -3 m (SE). Trees face 153°, at
  12, 7 and 12.4, 12. Tree 2 is Watered with 599 L, and at 12.5, 12 it's Starved with 326 L.
- **On uneven ground a basin's room can be too low, with no warning.** With heights every 10 m, row
  by row from the north-west, of 0.16, 0.36, -0.09; 0.47, 0.43, -0.21; 0.63, 0.06, 0.08, a tree at
  8, 8 that faces 203° and is dug 3 cm has 74 L at most. My own 5 cm model gives 122 L.
- **A drowned tree counts as Watered.** With the corners at 1 m, and a height of 0 and a tree at
  10, 10, it holds 3,251 L "of 35,346 L at most". The card and the sheet warn, but the CSV doesn't.
- **A reload after Lay out rows loses the trees that it replaced.** The dialog says that it replaces
  them, but they aren't kept among the earlier plans.
- **"1,250" is read in two ways.** In an English browser it's 1,250 m in the Height field, but
  1.25 m in a pasted survey.

### What I tried

- In Chromium: sliders with Undo and Escape, half-typed fields, shortcuts in dialogs, two tabs, the
  same file name twice, files that were cut short or dug -1, 2.5 or 21 cm, saved plans with a
  repeated number or a tree off the plot, wild heights, and printing 200 dug crescents on a hectare.
  A change to that plan took under a second.
- Through a caller that isn't committed: 12,000 odd plans, with no panic. Digging on 2,500 even
  slopes, 2,500 uneven ones and 2,500 groves, where no clear crescent lost room. Where overflow
  leaves 6,000 basins, most of them dug.
- The room of 320 basins, on even to rough ground, against my own 5 cm model of the bank and the
  hole. 299 were within a tenth or 20 L, and none was too high.
- Share water on 107 starved trees in groves with dug floors. Each of its 72 refusals was right by
  README.md's rules, against every position and sill.
