# Reviews

## 2027-01-08, at 844cb1a

Unless it says otherwise, the plot is 20 m square with both south corners at 0. Crescents face 180°,
with a radius of 2.5 m and a bank of 30 cm. The storm is 30 mm in an hour on stony loam, and a tree
needs 450 L. Positions are east, then south.

### Bugs, worst first

Both were seen in the released page, in Chromium.

**1. On level ground, some facings give a dug basin nearly four times its water, and call a thirsty
tree Watered.**

- Input: a new plot with all four corners at 0, and one tree at 10, 10, dug 10 cm. Step its Facing
  from 3° to 6°.
- Right: about 170 L and Thirsty at every facing. No direction is downhill, and README.md says "On
  level ground, only the rain that falls inside a crescent, or about a patch from it, runs into its
  hole."
- Seen: 170 L and Thirsty at 3° and 6°. At 4° and 5° it has "Runoff from its 57 m²", holds 644 L and
  is **Watered**, with no warning. At 344° it's Watered too, with 426 L "From a hollow or shared
  pond" on a plot that has neither, and the map draws a pond from one tip to the south edge.
- It holds 620 L or more at 17 facings: 4, 5, 10, 21, 319, 323, 328, 334, 339, 340, 344, 345, 348,
  349, 350, 355 and 356°. The ticket's case 3, at 10, 15, holds 361 to 431 L at those, and not 173.

**2. Opening one of five earlier plans loses the oldest.**

- Input: make a plan with one tree. Choose Plan, New plot five times, with widths of 11, 12, 13, 14
  and 15 m. The menu lists five earlier plans, and the last is "20 m by 20 m, 1 tree". Open "14 m by
  20 m, 0 trees", and reload.
- Right: the plan with the tree is still listed. README.md says that the menu has "the last five
  plans that a new plot, a file or the example has replaced", and none of those has replaced another
  since. He only swapped two plans that he had, so there's room for it.
- Seen: the menu has four plans, of 15, 13, 12 and 11 m. The one with the tree is gone, with no
  warning, and Undo is disabled.

### For the owner to decide

README.md allows each of these, but they could hurt a grower.

- **Digging can give less room on an even slope, which the ticket says must never happen.** With the
  north corners at 2 m and overlapping crescents at 7, 12 and 7, 14, digging tree 2 by 5 cm takes it
  from 693 L at most to 371 L, and from Starved to Shallow. It's warned of the overlap and of
  flooding. I found no loss in crescents that were clear of each other and the edge.
- **Share water can take water from a tree that's already short, and doesn't say so.** The plot is
  20 by 30 m, the north corners are at 3 m, and the rain is 24 mm. Trees are at 10, 10 and 15.5, 18
  and 14, 21 and 16, 26. Share water on tree 4 takes starved tree 3 from 312 L to 223 L.
- **"No one spillway would be enough" is said when one would,** if the tree above is Shallow. The
  plot is 20 by 30 m, the north corners are at 1.2 m, and the rain is 28 mm. Tree 1 is at 10, 10, and
  tree 2 at 10, 14, dug 5 cm. A spillway at tree 1's belly with a sill of 0 waters tree 2, at the
  cost of tree 1's 254 L. Refusing may be right, but the message gives the wrong reason.
- **Moving a tree 10 cm can change its verdict, and only README.md says not to rely on that.** The
  plot is 60 by 50 m, with its corners at 5 (NW), 2 (NE), 0 (SW) and -3 m (SE). Trees face 153°, at
  12, 7 and 12.4, 12. Tree 2 is Watered with 599 L, and at 12.5, 12 it's Starved with 326 L.
- **On uneven ground a basin's room can be too low, with no warning.** With heights every 10 m, row
  by row from the north-west, of 0.16, 0.36, -0.09; 0.47, 0.43, -0.21; 0.63, 0.06, 0.08, a tree at
  8, 8 that faces 203° and is dug 3 cm has 74 L at most. My own 5 cm model gives 122 L.
- **A drowned tree counts as Watered.** With the corners at 1 m, and a height of 0 and a tree at
  10, 10, it holds 3,251 L "of 35,346 L at most". The card and the sheet warn, but the CSV doesn't.
- **A reload after Lay out rows loses the trees that it replaced.** The dialog says that it replaces
  them, but they aren't kept among the earlier plans.
- **"1,250" is read in two ways.** In an English browser it's 1,250 m in the Height field, but
  1.25 m in a pasted survey.

### What I tried

- In Chromium: sliders with Undo and Escape, half-typed fields, shortcuts in dialogs, two tabs, the
  same file name twice, files that were cut short or dug -1, 2.5 or 21 cm, saved plans with a
  repeated number or a tree off the plot, wild heights, and printing 200 dug crescents on a hectare.
  A change to that plan took under a second.
- Through a caller that isn't committed: 12,000 odd plans, with no panic. Digging on 2,500 even
  slopes, 2,500 uneven ones and 2,500 groves, where no clear crescent lost room. Where overflow
  leaves 6,000 basins, most of them dug.
- The room of 320 basins, on even to rough ground, against my own 5 cm model of the bank and the
  hole. 299 were within a tenth or 20 L, and none was too high.
- Share water on 107 starved trees in groves with dug floors. Each of its 72 refusals was right by
  README.md's rules, against every position and sill.

## 2027-01-08, again, at de70551

The code is the same as above, so those two bugs are still open. The defaults are the same too.

### Bugs, worst first

All three were seen in the released page, in Chromium.

**1. Two heights that are close together bend the whole hillside, and can call a shallow basin
Watered.**

- Input: the north corners are at 0.8 m, and a tree is at 10, 15. Add a height of 0.40 at 10, 10,
  which is on the slope. The tree is Shallow, with 254 L. Now add 0.35 at 10, 10.1, as if he'd
  measured again beside a stone.
- Right: about 254 L and Shallow, or a warning about those heights. A step of 5 cm is no reason for
  the ground 5 m away to drop by 40 cm, to below all that he measured.
- Seen: **Watered**, with 736 L and no warning. The ground at the tree goes from 0.20 to -0.20 m,
  and the plot "falls 6.7%" between corners that fall 4%.
- Correct heights do it too. With the north corners at 2 m, measure a terrace wall at 0, 10 and 20 m
  east: 1.25 at 10 m south, and 0.75 at 10.5. The ground at 10, 16 is then -0.87 m, though no height
  is below 0, and 1,255 L is "Held in hollows". With just 1.00 at 10, 10 and 0.70 at 10, 10.1, the
  ground runs from -2.03 to 3.68 m.

**2. A slider's change can be shown, and put on the staking sheet, but not saved.**

- Input: the north corners are at 1.7 m. Lay out rows with a radius of 2.25 m, and open tree 3. In
  one drag, take Radius up to 2.60 m and back to 2.30 m, and let go.
- Right: 2.30 m is saved, as one step to undo. README.md says that the page keeps your plan.
- Seen: the card has 2.30 m and 430 L, and the sheet has its pegs at 2.30 m. After a reload it's
  2.25 m and 397 L again, with no warning. Changing Bank height also puts the radius back. One Undo
  takes away all five trees, and Redo brings them back at 2.25 m.
- The same happens to a bank of 33 cm that's dragged up and back to 35. A slider whose touch is
  cancelled partway is left unsaved too: it showed 3.00 m, and 4.00 m was saved.

**3. "Make the bank higher" can leave a shallow basin with less water, at every higher bank.**

- Input: the north corners are at 4.8 m. A tree at 10, 14 has a radius of 1.5 m and a bank of 35 cm,
  and is dug 10 cm. Its card says "It's 25 L short, and its basin can only hold 425 L. Make the bank
  higher."
- Right: advice that gives it more room, such as to widen it or dig. README.md says that a shallow
  basin's advice helps on even slopes, and the card has a separate warning about the bank's top.
- Seen: banks of 40, 45, 50, 55 and 60 cm hold 405, 364, 324, 289 and 257 L.
- It's uncommon: the next step up lost room in 9 of the 1,039 such cards that I tried on even
  slopes. But it needs no digging or steep hill. With the north corners at 2.05 m, a radius of 2 m
  and a bank of 20 cm at 10, 15, the advice takes 352 L to 346 L at best.

### For the owner to decide

- **Lay out rows can double the spacing without saying so.** On a plot of 40 by 30 m with the north
  corners at 3 m, asking for 5 m between trees plants them 10 m apart, since the usual crescents
  would overlap. The dialog only says "That's 10 trees", and at 6 m it's 17.
- **Only the Ground step says that the slope is a guess.** With heights of just 2 at 10, 0, and 1.1
  at 10.3, 10, and 0 at 10, 20, the plot falls toward 219°. A tree at 10, 15 is told that one tip is
  41 cm below the other, and neither its card nor the sheet has the warning.
- **A survey's headings are accepted, but not read.** Under "South, East, Height", a slope to the
  south comes in as a slope to the east.
- **Some advice can't be followed.** With the north corners at 3 m, a crescent at 10, 14 with a
  radius of 4.5 m is told to "Raise the bank" at 60 cm, on the sheet too. With them at 0.12 m and a
  need of 1,000 L, one of 6 m is told to be wider.
- **On a hectare, the printed plan's tree numbers are about 3.5 points high** on A4.

### What I tried

- In Chromium: numbers typed in French, Spanish and Moroccan Arabic browsers, blocked storage, drags
  at six window sizes and by touch, a typed position followed by a click on another tree, and
  printing from the Trees step, in dark mode, from a phone and with a dialog open. The storm played
  in under 10 s on four plans with 200 overlapping crescents and 100 heights.
- Through a caller that isn't committed, 6,500 groves, compared where no crescent overlapped or
  crossed the edge. Raising every height by 1,234.56 m, or reversing the trees and the heights,
  moved no tree's water by over 2 L, and more rain never gave a tree less. Mirroring changed a
  catchment by over a quarter in 25 groves, which README.md allows.
- 4,452 starved or thirsty trees, each against itself standing alone. One verdict was out, by 5 L.
- The catchments of 4,000 lone crescents against their exact areas. The worst were within
  README.md's exceptions for steep ground and small crescents.
- 8,000 more, following the advice of each that was Shallow. Apart from bug 3, eight lost over 10 L,
  most of them because an idle spillway then began to run.
