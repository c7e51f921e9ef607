# Rain Basins for Olive Trees

A planner for a grove on a dry hillside. You put a low crescent of earth below each tree, and the
page follows a storm's runoff from one to the next, to show which trees get water and which are
starved by those above. It runs in the browser with no server, and keeps your plan there.

It's written in Stet, whose pages are experimental, and has only been tried in Chromium.

    stet run --watch    # serves the page
    stet test           # needs Node 22.15 or later, and Chromium
    stet prove
    stet release        # writes the site to site/dist

## Using it

It opens on an example with three trees to rescue. For your own hill, choose Plan, then New plot.
The same menu has the last five plans that a new plot, a file or the example has replaced.
Opening one of those swaps it with the plan that you had, and Undo puts the menu back too.

Letting go of a slider saves what it shows, as one step to undo, and an interrupted touch puts it
back. The slider that plays the storm is no part of the plan, and stays where it's left.

1. **Ground.** Click the map where you measured a height, or paste a whole survey. A spot
   has one height, so a second that's added or pasted there replaces the first. One that's under
   a metre from an earlier one is set aside.
2. **Trees.** Plant them by clicking, or lay out rows. Drag a tree to move it, and its knob to turn
   its bank. A tree's card says where its water came from, where it went and what would help.
   There you can dig its floor, give its bank a spillway, or have a tree above share water with a
   starved one.
3. **Storm.** Choose the rain, the soil and the litres that a tree needs, and play the storm. To
   follow one raindrop, rest the mouse on the map, or type a spot here.
4. **Stakes.** Print the pegs' positions, the dug floors, the spillways and the earth to move, or
   download them. The sheet has each tree's warnings, and the download has only the figures.

## The rules that it keeps

The page builds the banks on the ground that it has fitted to your heights, and cuts that into
square *patches*. A basin's *rim* is the lowest place where water can leave it. A *pit* is a patch
with no way down, and a *hollow* is a pit outside any crescent.

These rules for the water are **proved** for any patches and any storm, whenever the calculation
finishes. That the patches match your hill and its real banks and holes is only tested.

- **All the rain is accounted for.** What falls on the plot is exactly what soaks in, plus what's
  held, plus what runs off. The litres under the map add up too, none is negative, and each is right
  to within a litre. A whole storm's rain is its depth times the plot's area.
- **Water never flows uphill.** Each step is onto a neighbouring patch that's no higher, and water
  only stops at a pit or off the plot. A crescent changes no ground more than a patch or two from
  it. Which way water goes, down a slope or across level ground, isn't proved.
- **Overflow goes to the basin across the rim.** A basin spills only when it's full. What it holds
  and spills is exactly its own runoff, plus the overflow of the basins that spill into it, and it
  can't fill any higher than they do. Two basins become one pond only when both are full and spill
  into each other. Overflow never goes round in a circle.
- **No basin holds more than its lowest rim allows.** No way out is lower than its rim, it holds at
  most the room below that, and its level matches the water that it holds. In a flooded hollow this
  is the whole pond's rim, which can be above a tree's own bank.
- **Each patch drains first to exactly one place:** one tree, a hollow, or off the plot. No patch is
  ever in two basins.
- **A tree's figures add up,** and none is negative. To within a litre, its runoff is that of the
  patches that drain to it, and it holds the water that stands on its ground. Its "Overflow from
  above" is what other trees spill toward it, or what gets there if that's less. The rest is made to
  balance: any other gain shows as "From a hollow or shared pond", and any other loss as "Spilled".
- **A tree's verdict follows from its figures,** by the rules under "What it assumes". Two of those
  figures are only tested: its litres "at most", and the runoff that other banks cut off.

These are **proved** of the plan and of the page's advice:

- **Share water leaves every watered tree watered, in the chosen storm.** If it changes the plan, it
  only adds a spillway to one tree that had none. The starved tree is then watered, and no tree has
  a new warning. That's checked on every press, and it's the check that's proved. A tree that was
  already short can lose water, and other storms aren't checked.
- **Digging a floor moves no peg,** a spillway's included.
- A spillway is its bank's rim just when its sill is lower than the rim would be without it. Finding
  that other rim is only tested.
- Lowering a bank lowers its sill as far as it must, and no further. The floor's depth stays.
- A card only says to level the tips when Level the tips would turn that crescent.
- When a card says to widen a crescent, or that the ground is level, it also says to dig the floor,
  unless that's already 20 cm deep.
- **A height is set aside just when it's under a metre from an earlier one that's in use.** All the
  others are in use, and the ground is never fitted to two that are closer than that.
- **Opening an earlier plan never loses another from the menu's list.** Adding the plan that you had
  to that list, saving it, and putting it back on Undo are only tested.
- Adding or correcting a height leaves those at other spots alone, and never puts two on one spot.
  Pasting a survey replaces them all.
- Every tree stands on the plot, and has a number of its own. A saved plan or a file is checked for
  that as it's read, and for the limits of its spillways and floors.

These are **only tested**:

- That the whole calculation finishes, and doesn't panic.
- How much has fallen partway through a storm, and how much of it each soil takes.
- That a height which is set aside changes no figure. Generated surveys give exactly the same ground
  with such heights as without.
- Fitting the ground to your heights, and the height of each patch that a crescent reshapes.
  Generated crescents and slopes are compared with a slow model of the real bank.
- That on an even slope, digging deeper never gives less room to a crescent that's clear of the
  others and the edge. Generated crescents are tried at every depth. See "Dug floors" for the rest.
- That on level ground, only the rain that falls in or by a dug crescent reaches it. It's tried at
  every facing, and on generated crescents and plots.
- Which way down a drop takes, and so the size of each catchment. Generated groves are compared
  with drops that are run down the smooth ground. The margins for both models are below.
- Which patches are inside a crescent, where a spill goes once it has run into a hollow, and a
  tree's litres "at most".
- Which ground other banks have cut off from a tree. It's compared with that tree standing alone.
  Which bank is blamed for it is only tried on a few cases.
- Which trees can be flooded. Generated groves are compared with a slow model of the deepest that
  water could stand on their patches.
- That a crescent with a spillway and no warning holds no water over a centimetre above its sill,
  and that its overflow only leaves its ground within two and a half patches of the peg. That an
  idle one changes no figure. Both are tried on generated groves, on rough ground too.
- That Share water finds a spillway when there is one, and the right one. Generated groves are
  compared with a slow model that works out every sill and position in full. They agreed in all
  2,400 whose crescents didn't overlap.
- The warnings of the edge and of overlaps, and that rows get neither. Generated crescents are
  compared with a slow model of their feet, to within 2 cm.
- The facing that Level the tips chooses, and when a card says that there's none. Generated
  crescents on rough ground are compared with a slow model.
- That a shallow basin's advice helps, which is tested on even slopes. Each step that was advised
  for 60,000 lone crescents gave more room. A higher bank is also tried on the whole plan each time,
  before it's advised.
- That letting go of a slider saves what it shows. Each is dragged in Chromium, by mouse and finger.
- That a tree which shares no pond gets no more "From a hollow or shared pond" than has run into its
  basin.
- Where the pegs go, the earth to move, and all that the page draws, prints and does. The side view
  is compared with the real bank on generated slopes.

## How far the litres can be trusted

The bank is the one on the staking sheet: half a circle, with the string along its middle. Its top
is 25 cm wide, level from side to side, and the bank's height above the ground at the string. Its
sides fall at 45° to the ground. Its *rim* is the lowest of the ground at its tips' pegs, its top
and any spillway's sill. Its *room* is the space behind it, and over any dug floor, that's below the
rim.

On an even slope, a crescent that's clear of the plot's edge and of the others, even by a
centimetre, keeps to these, whatever its size, facing, depth and position, and on any size of plot:

- Its litres "at most" are within a tenth of its room, or 20 L if that's more.
- Its water stands no more than half a centimetre above its rim.
- It's warned of spilling over the bank just when the top is its rim, give or take 2 cm.

There's one known exception, for a sill of a centimetre or less beside a bank that nearly touches.
About 1 in 25,000 of the spillways that were tried between close neighbours had a puddle trapped by
a tip, above the sill. That can bring a needless warning of flooding.

Elsewhere the bank is the same, but no accuracy is promised.

- **On uneven ground** the litres are usually as close, and they are in the example. But they're
  only as good as your heights: a centimetre at a tip is about 60 L in a basin of the usual size.
  Against a model with 5 cm patches, 1 basin in 8 was over a tenth too low on gentle bumps, and 1
  in 3 on rough ground, where the worst had a fifth of the room.
- **In a flooded hollow,** even one that the bank itself has dammed, water can stand above the rim.
  Most of the earth above the rim is left out there, so the litres can be far too high, and the
  tree is warned. Against a model with 5 cm patches, 1 in 9 of the trees in natural hollows was over
  a tenth too high, and the worst nearly four times. A basin that spills into a hollow gives its
  litres "at most" for this storm, and a larger may drown it.
- **A dip that the bank dams above its rim** is filled in, unless the bare ground has a pit there.
- **Where crescents overlap or cross the plot's edge,** take the litres as a rough guide.

On uneven ground too, it's tested that a crescent only reshapes the patches inside it, up to about
one beyond its string and two and a half behind its tips. None ends up more than 5 cm below the
fitted ground within a patch and a half, or more than a centimetre over the bank's height above it.
A dug floor's patches can be lower by up to twice its depth, since those by the cut are given the
room of those behind it.

Whether a basin fills depends on the ground that drains to it, whose sides are only found to about
a patch. These are for levelled crescents, 2 to 3 m in radius, on slopes of 5 to 15% that are even
or gently uneven. The extremes were measured on thousands of groves, and aren't limits.

| Against smooth ground | Up to 2,500 m² | Larger plots |
|-|-|-|
| Scattered trees | 9 in 10 within 15% | 9 in 10 within a quarter |
| A scattered grove's total | within a tenth | within a tenth |
| Rows 6 to 9 m apart | 9 in 10 within 15% | 8 in 10 within a quarter |
| Extremes for a total of rows | 0.91 to 1.06 times the area | 0.83 to 1.08 times |
| Extremes for one tree | 0.4 to 2 times the area | 0.14 to 5 times |

A stream that passes close to a tip is either all caught or all missed. So if a tree's verdict
changes when you move it half a metre, don't rely on it. Small crescents on a large plot, and steep
ground, can be further out.

Plots over 2,500 m² have 50 cm patches, to keep each change quick. In rows on 70 m squares, that put
1 tree in 20 on the wrong side of its 450 L of runoff. With 25 cm patches it was 1 in 40, and each
change took over twice as long.

The patches can also trap a puddle against the outside of a bank that faces uphill or sideways. It's
counted under hollows, and if it spills into the tree's basin, that shows as coming from a hollow.

## What it assumes

The brief leaves these open, so they were decided here.

- **The soils' figures and the 450 L that a tree needs are rough guesses,** and aren't from the
  field. Compare layouts with the page, and watch a real storm before you dig them all.
- No water comes onto the plot from outside it. Rain is steady, and runs off at once. Every patch
  soaks up the same depth, and running water loses no more on its way.
- A tree is *watered* if its basin ends the storm with what it needs, and *shallow* if its basin is
  too small. Otherwise it's *starved* if the runoff that other banks cut off, less any overflow that
  reaches it, would make up the difference, and else *thirsty*. That runoff is from the ground that
  would drain straight to it if it stood alone, whether the other banks keep it or turn it aside.
  So a tree that's only kept from a hollow's overflow by the trees above is thirsty, and not
  starved. On rough ground, that was under 1 in 100 of the thirsty trees.
- Water that stands inside a crescent is that tree's, even in a flooded hollow. Where two crescents
  overlap, it's the newer one's.
- A tree is warned of flooding if any storm, however large, would leave some of its water more than
  a centimetre above its rim. The warning is on its card and the staking sheet whatever storm is
  chosen, and doesn't change its litres or its verdict.
- On level ground a basin holds nothing, unless its floor is dug. An overtopped bank gets a
  warning, but isn't washed away.
- A crescent covers a half disc about its centre peg, on the belly's side of its tips. Its radius is
  the crescent's, plus 12.5 cm, plus the bank's height. **That's the bank's foot on level ground,
  and on a slope the downhill side runs further.** A tree is warned if its half disc is off the plot
  or on another's, by more than about half a centimetre. Lay out rows plants no such crescent, but
  you can place one by hand, and its earth is counted in full.
- All of a basin's overflow goes by its one lowest point. Of two exactly level tips, the northern
  one spills, or else the western, if they're in the same row of patches. So a degree's turn can
  send it to the other side. On the hill, leave the tip that you want it to use a little lower.
  Between two banks that nearly touch, it may be drawn leaving further along the bank.
- A plot is a rectangle of 10 to 100 m a side, with up to 200 trees and 100 heights. Its patches are
  25 cm wide, or 50 cm above 2,500 m². At those limits, a change can take a few seconds.
- Level the tips turns a crescent to its most level facing within 30° of straight downhill, if that
  brings the tips within 2 cm. Otherwise it takes the facing nearest to downhill, up to 90° either
  way, at which they pass through level, to the nearest degree. If there's none, it keeps to the
  best within 30°, and a shallow basin's card says that its tips can't be levelled there, unless
  you've turned them to within 2 cm by hand. Planting, Lay out rows and Level every crescent turn a
  crescent in the same way.
- A higher bank is wider too, and can hold less. So a shallow basin that spills over its bank is told
  to make that higher only if the slider's next step, to a multiple of 5 cm, gives it more room.
  Otherwise it's told to widen the crescent or dig the floor, or to try another spot if both are at
  their limits. The warning about spilling over the bank stays either way.
- A basin isn't told to level its tips if its top or an idle spillway would then be its rim, and
  leave it no more room.
- The side view is a cut from the centre peg through the belly, and gives the deepest water along
  it. A crescent that's askew to the slope can be deeper to one side.
- Making a plot smaller removes the trees outside it. Heights outside it still shape the ground.

## Heights that are close together

Heights that are under a metre apart can't say how the ground lies further off. So **the page can't
follow a sharp step, such as a terrace wall,** and draws a smooth slope through it.

- The heights are taken in the order in which they were entered or pasted. One that's less than 1 m
  from an earlier one that's in use is *set aside*, and has no say in the ground or its slope.
- It stays in the plan, and counts toward the 100 heights. It's marked in the list and struck out on
  the map, and the Ground step says why. It's in use once nothing sets it aside, as when the earlier
  one is removed.
- A height that's corrected or dragged keeps its place in the order. So does one that's replaced by
  a second on the very same spot.
- The rule holds for saved plans and files too. If one of those already has two heights on one spot,
  both stay, and the later is set aside.

## Spillways

A spillway is a stone-lined notch in a bank, which sends a basin's surplus down to the trees below.

- A crescent has one at most. Its peg is on the string, from 80° left of the belly to 80° right, in
  steps of 10°. Its sill is in whole centimetres above the ground at that peg, from 0 to 5 cm below
  the bank's height. A file that breaks these limits is refused.
- A new one is at the belly, with the highest sill. It keeps its settings when the crescent is
  moved, turned or resized, but lowering the bank lowers the sill as far as it must. New trees and
  rows have none, and nor has any plan that was saved before there were spillways.
- If the sill is lower than the rim would otherwise be, it's the rim, and all the overflow leaves
  there. The notch adds no room, and doesn't change the earth to move. Otherwise the spillway is
  idle: it changes no figure, and the card and the sheet warn that it's too high to run. A sill
  that's exactly level with the rim is idle.
- The sheet says to cut the notch 0.5 m wide. No figure depends on that.
- On rough ground a basin can have another way out that's as low as its sill, such as a saddle
  behind its tips. It's then warned that some of its overflow can miss the spillway. So, rarely, is
  one whose notch is hard against another bank.
- Cutting a spillway can move the sides of a catchment by a patch. On even slopes, that changed its
  area by under 1% on average.
- **Share water,** on a starved tree's card, adds a spillway to one of the trees that cut it off and
  have none. Its choices are each position on each of those, with the lowest sill at which that
  basin can still hold what a tree needs. A choice works if, after the chosen storm, the starved
  tree is watered, every tree that was watered still is, and no tree has a new warning. It takes the
  working choice whose peg is nearest the starved tree, then the lower-numbered tree, and then the
  position further left. If none works, it changes nothing.
- Where crescents overlap, a basin's litres "at most" can include a neighbour's pond. So Share water
  takes a basin that spills in the chosen storm to be full. Its choice there is as safe, but differed
  from the slow model's in 3 of 2,000 groves.
- The page waits while Share water looks. On the fullest plans that took a second or two, and up to
  eight where all 200 crescents overlapped.

## Dug floors

The earth for a bank can come from inside its curve, which leaves more room for water.

- **Dig the floor,** on a tree's card, is in whole centimetres from 0 to 20. A file with any other
  depth is refused. The example, and any plan that was saved before floors were dug, opens undug.
- The floor is the ground inside the bank, up to the line between the tips. All of it is lowered by
  that much, so it keeps its slope. The bank's inner side runs on down at 45° to meet it, and the
  cut between the tips is upright.
- Digging moves no peg, and leaves the rim where it was. So where a tip's peg is lower than the
  hole's edge, the water is only counted up to that peg, and the real hole may hold a little more.
- On an even slope, digging deeper never gives a basin less room, so long as its crescent is clear
  of the others and of the plot's edge. In 60,000 that were tried, one lost a litre, from a puddle
  that a close neighbour had trapped by its tip.
- **That isn't so for every crescent that's warned of an overlap or the edge.** Where floors overlap
  the deeper one counts, and digging can open a way out of a pond that the two share. About 1 in 25
  of those lost room at some depth, and a few lost hundreds of litres. Over the edge, nothing is dug
  off the plot, and about 1 in 3,000 lost up to 13 L.
- On level ground, only the rain that falls inside a crescent, or about a patch from it, runs into
  its hole, whichever way it faces. So a dug basin there is usually thirsty. Two that all but touch
  can overflow into each other. An undug one may be shown with runoff from further off, but spills
  it all.
- On rough ground a hole can hold water above the rim, which brings the warning of flooding.
- The dug earth goes into the bank. So a crescent's earth to move is its bank's or its hole's,
  whichever is more, both taken as on level ground. The sheet doesn't say where any surplus goes.
- The depth stays when a crescent is moved, turned or resized. New trees and rows take the newest
  crescent's depth.
- Where a shallow basin's card says to widen the crescent, or that the ground is level, it also says
  to dig the floor, unless that's already at 20 cm. One of 6 m is only told to dig.
- The side view shows the dug floor. The sheet has a table of the dug floors' depths, and says to
  build the bank from that earth first. The CSV's last column has the depth, or 0 if it's undug.

## The code

In site/src, water/ has the water's rules, and grove/ has the plan and all that's worked out from it.
The proofs are in those two, which have no vars or views, and in panels/advice.stet and
state/shelf.stet. state/ holds the open plan, and map/, panels/, dialogs/ and sheet/ draw it.
water/sketch.stet is a quick, unproved copy of the flood, on which grove/sharing.stet tries its
choices. It's tested against the proved one, and no figure that's shown comes from it.

The page uses Stet's look, data_table, zoomable, undo, uploads, icons, dialog, toasts, tabs, menus,
tooltips and shortcuts. It leaves data_table's editable grid, so that a height is entered in the
same form whether it was picked on the map or in the list. It leaves panes too, since the side
panel needs no more room and goes under the map on a phone.
