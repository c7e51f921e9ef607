# Rain Basins for Olive Trees

This page plans an olive grove on a dry hillside. You put a low crescent of earth below each tree,
and it follows a storm's runoff from one to the next. It shows which trees get water and which are
starved by those above, and prints a sheet for staking out the banks. It runs in the browser with no
server, and keeps your plan there.

To start it, run the first of these commands, and open the address that it prints.

    stet run --watch    # serves the page
    stet test           # runs the tests, which need Chromium
    stet prove          # proves the claims
    stet release        # writes the site to site/dist

You need Node 22.15 or later. The page is written in Stet, whose pages are experimental, and it has
only been tried in Chromium.

## From four heights to a printed sheet

The page first opens on an example grove, with three trees to rescue. These steps replace that with
a small grove of your own. Positions are in metres east, and then south, of the north-west corner.

1. **Give the ground.** Choose Plan, and then New plot. Change the width to 20, and leave the length
   at 20, the north corners at 2 and the south corners at 0. Press Replace this plan, and the Ground
   step says "It falls 10.0% toward 180° S."
2. **Plant a tree.** Go to Trees, and press the N key, which plants one in the middle. At the bottom
   of its card, change South to 9 and press Enter. It's Watered, and holds 684 L.
3. **Plant another below it.** Press All trees, press N again, and change South to 14. This one is
   Starved, with 343 L. Its card says that it's 107 L short, since tree 1 cuts off 49 m² above it.
4. **Rescue it.** Press Share water, which cuts a spillway in tree 1's bank. Press All trees, and
   you'll see that both are Watered, with 484 L and 544 L.
5. **Check the storm.** Those figures are for the one that the Storm step starts with: 30 mm in an
   hour on stony loam, where a tree needs 450 L. Of the 12,000 L that fall, 6,400 L soak in, 1,027 L
   are held at the trees and 4,573 L run off the plot.
6. **Print the sheet.** Go to Stakes, and press Print the sheet. It has 2.60 m³ of earth to move,
   a spillway at 10.00, 10.25 with a sill of 22 cm, and these pegs.

| No. | Centre peg | Left tip | Belly | Right tip |
|-|-|-|-|-|
| 1 | 10.00, 7.75 | 12.50, 7.75 | 10.00, 10.25 | 7.50, 7.75 |
| 2 | 10.00, 12.75 | 12.50, 12.75 | 10.00, 15.25 | 7.50, 12.75 |

On a real hill, click the map on the Ground step wherever you measured a height, or paste a whole
survey. Plant trees by clicking, or lay out rows. Drag a tree to move it, and its knob to turn its
bank. Its card says where its water came from, where it went and what would help, and lets you dig
its floor or add a spillway. You can also play the storm, and follow one raindrop by resting the
mouse on the map or typing a spot on the Storm step.

**The soils' figures and the 450 L are rough guesses,** and aren't from the field. Compare layouts
with the page, and watch a real storm before you dig them all.

## What is proved, and what is only tested

The page fits smooth ground to your heights, builds the banks on it, and cuts that into square
*patches*. A basin's *rim* is the lowest place where water can leave it. A *pit* is a patch with no
way down, and a *hollow* is a pit outside any crescent.

These rules for the water are **proved** for any patches and any storm, whenever the calculation
finishes.

- **All the rain is accounted for.** What falls on the plot is exactly what soaks in, plus what's
  held, plus what runs off. The litres under the map add up too, none is negative, and each is right
  to within a litre. A whole storm's rain is its depth times the plot's area.
- **Water never flows uphill.** Each step is onto a neighbouring patch that's no higher, and water
  only stops at a pit or off the plot.
- **Each patch drains first to exactly one place,** which is a tree, a hollow or off the plot. No
  patch is ever in two basins.
- **No basin holds more than its lowest rim allows.** No way out is lower than its rim, it holds at
  most the room below that, and its level matches the water that it holds. In a flooded hollow this
  is the whole pond's rim, which can be above a tree's own bank.
- **Overflow goes to the basin across the rim,** and never round in a circle. A basin spills only
  when it's full. What it holds and spills is exactly its own runoff, plus the overflow of the
  basins that spill into it, and it can't fill any higher than they do. Two basins become one pond
  only when both are full and spill into each other.
- **A tree's figures add up,** and none is negative. To within a litre, its runoff is that of the
  patches that drain to it, and it holds the water that stands on its ground. Its "Overflow from
  above" is what other trees spill toward it, or what gets there if that's less. The rest is made to
  balance: any other gain shows as "From a hollow or shared pond", and any other loss as "Spilled".
- **A tree's verdict follows from its figures,** as "Water and verdicts" says below. Two of those
  figures are only tested: its litres "at most", and the runoff that other banks cut off.

These rules for the plan and the advice are **proved** too.

- Every tree stands on the plot, and has a number of its own. A saved plan or a file is checked for
  that as it's read, and is refused if it breaks that or the limits of a spillway or a floor.
- Adding or correcting a height leaves those at other spots alone, and never puts two on one spot.
- A height is *set aside* just when it's under a metre from an earlier one that's in use. All the
  others are in use, and the ground is never fitted to two that are closer than that.
- A crescent changes no ground more than a patch or two from it.
- A spillway is its bank's rim just when its sill is lower than the rim would be without it. Finding
  that other rim is only tested.
- Lowering a bank lowers its sill as far as it must, and no further. The floor's depth stays.
- Digging a floor moves no peg, not even a spillway's.
- If Share water changes the plan, it only adds a spillway to one tree that had none. In the chosen
  storm, the starved tree is then watered, every watered tree still is, and no tree has a new
  warning. That's checked on every press, and it's the check that's proved.
- Levelling the tips is only advised when Level the tips would turn that crescent.
- Advice to widen a crescent, or that the ground is level, comes with advice to dig the floor unless
  that's already 20 cm deep. A crescent of 6 m is never told to be wider, but only to dig.
- Opening an earlier plan never loses another from the menu's list.

Everything else is **only tested.**

- Slow models check that the patches match your hill and its banks. On generated groves, they check
  each basin's room and rim, the size of its catchment, the warnings of flooding, overlaps and the
  edge, the facing that Level the tips chooses, the spillway that Share water finds, and the side
  view.
- Other generated tests check the fitted ground, that a height which is set aside changes no figure,
  where a spillway's overflow leaves, what digging does, and that advice helps on even slopes. The
  ground that other banks cut off from a tree is compared with that tree standing alone. A tree that
  shares no pond is checked to get no more "From a hollow or shared pond" than ran into its basin.
- Tests also check that the calculation finishes without a panic, how much has fallen and soaked in
  partway through a storm, and which way a drop goes down a slope or across level ground. They check
  which patches are inside a crescent, where a spill goes after a hollow, where the pegs go and the
  earth to move. Which bank is blamed for cutting off a tree is only tried on a few cases.
- Page tests check what the page draws, says, prints and saves, including the words of each piece of
  advice, the list of earlier plans and the example above. Each slider is dragged in Chromium, by
  mouse and by finger.

## The rules in detail

The brief leaves these open, so they were decided here.

### Plans

- A plot is a rectangle of 10 to 100 m a side, with up to 200 trees and 100 heights. At those
  limits, a change can take a few seconds.
- Making a plot smaller removes the trees outside it. Heights outside it still shape the ground.
- The Plan menu has the last five plans that a new plot, a file or the example has replaced. Opening
  one of those swaps it with the plan that you had, and Undo puts the menu back too.
- Letting go of a slider saves what it shows, as one step to undo, and an interrupted touch puts it
  back. The slider that plays the storm is no part of the plan, and stays where it's left.
- The example, and any plan that was saved before there were spillways or dug floors, opens with
  none.

### Heights

- Pasting a survey replaces all the heights. A second height that's added or pasted on a spot
  replaces the first. If a saved plan or a file already has two on one spot, both stay, and the
  later is set aside.
- Heights are taken in the order in which they were entered or pasted. One that's corrected, dragged
  or replaced keeps its place in that order.
- A height that's set aside has no say in the ground or its slope, since heights that close can't
  say how the ground lies further off. So **the page can't follow a sharp step, such as a terrace
  wall,** and draws a smooth slope through it.
- Such a height stays in the plan, and counts toward its limit. It's marked in the list and struck
  out on the map, and the Ground step says why. It's in use again once nothing sets it aside.

### Crescents

- A bank is half a circle of 1.5 to 6 m in radius, with the string along its middle. Its top is
  25 cm wide, level from side to side, and 10 to 60 cm above the ground at the string. Its sides
  fall at 45° to the ground.
- Its rim is the lowest of the ground at its tips' pegs, its top and any spillway's sill. Its *room*
  is the space behind it, and over any dug floor, that's below the rim.
- A crescent covers a half disc about its centre peg, on the belly's side of its tips. The disc's
  radius is the crescent's, plus 12.5 cm, plus the bank's height. **That's the bank's foot on level
  ground, and on a slope the downhill side runs further.**
- A tree is warned if its half disc is off the plot or on another's, by more than about half a
  centimetre, which is tested to within 2 cm. Lay out rows plants no such crescent. You can place
  one by hand, and its earth is counted in full.
- Level the tips turns a crescent to its most level facing within 30° of straight downhill, if that
  brings the tips within 2 cm. Otherwise it takes the facing nearest to downhill, up to 90° either
  way, at which they pass through level, to the nearest degree. If there's none, it keeps to the
  best within 30°. Planting, Lay out rows and Level every crescent turn a crescent in the same way.
- A crescent keeps its spillway and its floor's depth when it's moved, turned or resized. New trees
  and rows take the newest crescent's depth, and have no spillway.

### Water and verdicts

- No water comes onto the plot from outside it. Rain is steady, and runs off at once. Every patch
  soaks up the same depth, and running water loses no more on its way.
- A tree is *watered* if its basin ends the storm with what it needs, and *shallow* if its basin is
  too small. Otherwise it's *starved* if the runoff that other banks cut off, less any overflow that
  reaches it, would make up the difference, and *thirsty* if it wouldn't.
- That runoff is from the ground that would drain straight to the tree if it stood alone, whether
  the other banks keep it or turn it aside. So a tree that's only kept from a hollow's overflow by
  the trees above is thirsty, and not starved. That's rare, even on rough ground.
- Water that stands inside a crescent is that tree's, even in a flooded hollow. Where two crescents
  overlap, it's the newer one's.
- All of a basin's overflow goes by its one lowest point. Of two exactly level tips, the northern
  one spills, or else the western, if they're in the same row of patches. So a degree's turn can
  send it to the other side. On the hill, leave the tip that you want it to use a little lower.
  Between two banks that nearly touch, it may be drawn leaving further along the bank.
- An overtopped bank gets a warning, but isn't washed away.
- A tree is warned of flooding if any storm, however large, would leave some of its water more than
  a centimetre above its rim. The warning is there whatever storm is chosen.
- On level ground, a basin holds nothing unless its floor is dug. An undug one may be shown with
  runoff from further off, but spills it all. A dug one only gets the rain that falls inside it, or
  about a patch from it, whichever way it faces, so it's usually thirsty. Two that all but touch can
  overflow into each other.

### Advice for a shallow basin

- A higher bank is wider too, and can hold less. So a basin that spills over its bank is told to
  make that higher only if the slider's next step, to a multiple of 5 cm, gives it more room on the
  whole plan. Otherwise it's told to widen the crescent or dig the floor, or to try another spot if
  both are at their limits.
- A basin isn't told to level its tips if its top or an idle spillway would then be its rim, and
  leave it no more room.
- If Level the tips finds no level facing, the card says that the tips can't be levelled there,
  unless you've turned them to within 2 cm by hand.

### Spillways

A spillway is a stone-lined notch in a bank, which sends a basin's surplus down to the trees below.

- A crescent has one at most. Its peg is on the string, from 80° left of the belly to 80° right, in
  steps of 10°. Its sill is in whole centimetres above the ground at that peg, from 0 to 5 cm below
  the bank's height. A new one is at the belly, with the highest sill.
- When the sill is the rim, all the overflow leaves there. If the tree has no warning, its water
  stands at most a centimetre above the sill, and leaves its ground within two and a half patches of
  the peg.
- A spillway that isn't the rim is *idle*, even if its sill is exactly level with that. It changes
  no figure, and brings a warning that it's too high to run.
- The notch adds no room, and doesn't change the earth to move. The sheet says to cut it 0.5 m wide,
  and no figure depends on that. It can move the sides of a catchment by a patch, which on even
  slopes changes its area by under 1% on average.
- On rough ground a basin can have another way out that's as low as its sill, such as a saddle
  behind its tips. It's then warned that some of its overflow can miss the spillway. So, rarely, is
  one whose notch is hard against another bank.

### Share water

- A starved tree's card has this button. Its choices are each position on each tree that cuts that
  one off and has no spillway, with the lowest sill at which that basin can still hold what a tree
  needs.
- Of the choices that pass the proved check above, it takes the one whose peg is nearest the starved
  tree, then the lower-numbered tree, and then the position further left. If none passes, it changes
  nothing. A tree that was already short can lose water, and other storms aren't checked.
- Where crescents overlap, a basin's litres "at most" can include a neighbour's pond. So Share water
  takes a basin that spills in the chosen storm to be full. Its choice there is as safe, but on rare
  groves it isn't the one that the order above would give.
- The page waits while it looks. On the fullest plans that takes a second or two, or up to eight if
  all the crescents overlap.

### Dug floors

The earth for a bank can come from inside its curve, which leaves more room for water.

- The floor is the ground inside the bank, up to the line between the tips. All of it is lowered by
  0 to 20 whole centimetres, so it keeps its slope. The bank's inner side runs on down at 45° to
  meet it, and the cut between the tips is upright.
- Digging leaves the rim where it was. So where a tip's peg is lower than the hole's edge, the water
  is only counted up to that peg, and the real hole may hold a little more. On rough ground a hole
  can hold water above the rim, which brings the warning of flooding.
- On an even slope, digging deeper never gives less room to a crescent that's clear of the others
  and of the plot's edge. Very rarely it loses a litre, from a puddle that a close neighbour had
  trapped by its tip.
- **That isn't so for every crescent that's warned of an overlap or the edge.** Where floors overlap
  the deeper one counts, and digging can open a way out of a pond that the two share. About 1 in 25
  of those lose room at some depth, and a few lose hundreds of litres. Over the edge, nothing is dug
  off the plot, and a rare one loses up to 13 L.
- The dug earth goes into the bank. So a crescent's earth to move is its bank's or its hole's,
  whichever is more, both taken as on level ground.

### The side view, the sheet and the download

- The side view is a cut from the centre peg through the belly. It shows any dug floor, and gives
  the deepest water along the cut. A crescent that's askew to the slope can be deeper to one side.
- The sheet has the pegs, the dug floors' depths, the spillways, the earth to move and each warning
  from the trees' cards. It says to build a bank from its floor's earth first, but not where any
  surplus goes.
- The download is a CSV file of the same figures, with no warnings. Its last column has the floor's
  depth, or 0 if that's undug.

## How far the litres can be trusted

On an even slope, a crescent that's clear of the plot's edge and of the others, even by a
centimetre, keeps to these margins. They hold whatever its size, facing, depth and position, and on
any size of plot.

- Its litres "at most" are within a tenth of its room, or 20 L if that's more.
- Its water stands no more than half a centimetre above its rim.
- It's warned of spilling over the bank just when the top is its rim, give or take 2 cm.

There's one known exception, which is very rare. A sill of a centimetre or less, beside a bank that
nearly touches, can leave a puddle trapped above it by a tip. That can bring a needless warning of
flooding.

Elsewhere the bank is the same, but no accuracy is promised.

- **On uneven ground** the litres are usually as close, and they are in the example grove. But
  they're only as good as your heights: a centimetre at a tip is about 60 L in a basin of the usual
  size. About 1 basin in 8 is over a tenth too low on gentle bumps, and 1 in 3 on rough ground,
  where one can have as little as a fifth of its room.
- **In a flooded hollow,** even one that the bank itself has dammed, most of the earth above the rim
  is left out, so the litres can be far too high. In natural hollows, about 1 tree in 9 is over a
  tenth too high, and one can be nearly four times. A basin that spills into a hollow gives its
  litres "at most" for this storm, and a larger may drown it.
- **A dip that the bank dams above its rim** is filled in, unless the bare ground has a pit there.
- **Where crescents overlap or cross the plot's edge,** take the litres as a rough guide.
- **Outside a bank that faces uphill or sideways,** the patches can trap a puddle. It's counted
  under hollows, and if it spills into the tree's basin, that shows as coming from a hollow.

On any ground, a crescent only reshapes the patches inside it, up to about one beyond its string and
two and a half behind its tips. None ends up more than 5 cm below the fitted ground within a patch
and a half, or more than a centimetre over the bank's height above it. A dug floor's patches can be
lower by up to twice its depth, since those by the cut are given the room of those behind it.

Whether a basin fills depends on the ground that drains to it, whose sides are only found to about
a patch. The table compares that area with the smooth ground's, for levelled crescents of 2 to 3 m
in radius, on slopes of 5 to 15% that are even or gently uneven. Its extremes are the furthest that
have been seen, and aren't limits.

| | Up to 2,500 m², with 25 cm patches | Larger plots, with 50 cm patches |
|-|-|-|
| Scattered trees | 9 in 10 within 15% | 9 in 10 within a quarter |
| A scattered grove's total | within a tenth | within a tenth |
| Rows 6 to 9 m apart | 9 in 10 within 15% | 8 in 10 within a quarter |
| Extremes for a total of rows | 0.91 to 1.06 times the area | 0.83 to 1.08 times |
| Extremes for one tree | 0.4 to 2 times the area | 0.14 to 5 times |

A stream that passes close to a tip is either all caught or all missed. So if a tree's verdict
changes when you move it half a metre, don't rely on it. Small crescents on a large plot, and steep
ground, can be further out. The wider patches make each change over twice as quick, but in rows they
put about 1 tree in 20 on the wrong side of its 450 L of runoff, and not 1 in 40.

## Known limits

- Lay out rows leaves out crescents that would overlap, which can double the spacing. After a
  reload, the trees that it replaced are gone.
- A survey's headings aren't read, so its columns are always east, south and height. "1,250" is
  1.25 m in a survey, but 1,250 m in an English browser's Height field.
- Only the Ground step says when the slope is a guess.
- The warning of flooding changes no litres and no verdict, so a flooded tree can count as Watered.
- The warning about spilling over the bank says "Raise the bank" even at 60 cm, or where that would
  hold less.
- Share water gives no Shallow tree a spillway, even if that would water the one below.
- On a hectare, the printed tree numbers are very small.

## The code

The program is in site/src. water/ has the water's rules, and grove/ has the plan and all that's
worked out from it. The proofs are in those two, which have no vars or views, and in
state/shelf.stet. state/ holds the open plan, and map/, panels/, dialogs/ and sheet/ draw it.

- grove/earthwork.stet shapes one crescent's patches, with a part each for a dug floor and a
  spillway. grove/built_ground.stet joins the crescents into one ground.
- grove/remedy.stet chooses the advice for a shallow basin, and panels/advice.stet words it.
- grove/sharing.stet tries Share water's choices on grove/trial_site.stet and water/sketch.stet. The
  sketch is a quick, unproved copy of the flood. It's tested against the proved one, and no figure
  that's shown comes from it.
- The tests get their slopes, crescents and plans from grove/slopes.tests, and open and read the
  page with pages.tests. Each slow model is kept apart from the code that it checks.

The page uses Stet's look, data_table, zoomable, undo, uploads, icons, dialog, toasts, tabs, menus,
tooltips and shortcuts. It leaves data_table's editable grid, so that a height is entered in the
same form whether it was picked on the map or in the list. It leaves panes too, since the side
panel needs no more room and goes under the map on a phone.
