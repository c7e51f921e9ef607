// Chooses what would give a shallow basin more room. panels/advice.stet puts that in words.
import ./bank { Bank }
import ./crescent { Crescent, deepest_dig_cm }
import ./grid { in_metres }
import ./grove { Tree }
import ./hillside { Hillside }
import ./layout { Levelling, level_enough }
import ./terrain { Terrain }
import ./watering { Watering }

// Tips that differ by fewer centimetres than this are as level as anyone could dig them.
const least_tilt_cm = 3

// Ground that falls less than this holds next to nothing behind a crescent of any size.
const least_fall = 0.005

// A gap in the bank that's fewer metres than this below the rim lets next to nothing out.
const least_leak = 0.01

pub type Digging = begin | deepen

// The digging that goes with a remedy is none if the floor is already as deep as it goes.
pub type Remedy =
  | raise_sill
  | level_ground(Digging?)
  | turn_round
  | move_in
  | raise_bank
  | stuck_tips
  | level_tips(tilt_cm: Int)
  | widen(Digging?)
  | at_widest(Digging?)

// Only the lowest way out matters, so nothing else is worth mending until that has been. The answer
// is the first remedy here that applies. Unless a spillway is the rim, it adds any stuck tips.
pub fn remedies_for(terrain: Terrain, crescents: [Crescent], tree: Tree) -> List<Remedy> {
  claim every remedy in result { remedy.suits(terrain, tree.crescent) }

  if tree.outflow is :running | :bypassed { return [:raise_sill] }
  shape = tree.crescent
  (fall, tips) = (terrain.spline.fall(shape.tree.point()), Tips(terrain, shape))
  first: Remedy = if fall.length() < least_fall {
    :level_ground(digging_left(shape))
  } else if tips.would_turn and fall.dot(shape.forward()) < 0.0 {
    // One that's levelled already can face a shade uphill, if it was turned the full 90 degrees.
    :turn_round
  } else if leaks_off_the_plot(terrain, shape) {
    :move_in
  } else if higher_bank_helps(terrain, crescents, tree) {
    :raise_bank
  } else if tips.are_stuck {
    :stuck_tips
  } else if levelling_helps(terrain, crescents, tree, tips) {
    :level_tips(tips.tilt_cm)
  } else if shape.is_widest() {
    :at_widest(digging_left(shape))
  } else {
    :widen(digging_left(shape))
  }

  if tips.are_stuck and first != :stuck_tips { [first, :stuck_tips] } else { [first] }
}

// He's never told to level the tips when Level the tips would change nothing, or to widen a
// crescent that's as wide as it goes. Where digging can help, he's told to dig just while he still
// can.
spec fn Remedy.suits(self, terrain: Terrain, shape: Crescent) -> Bool {
  can_dig = shape.dug_cm < 20
  match self {
    :level_tips(_) => layout.levelled(terrain, shape) != shape
    :level_ground(digging) => (digging is not none) == can_dig
    :widen(digging) => (digging is not none) == can_dig and shape.radius < 6
    :at_widest(digging) => (digging is not none) == can_dig and shape.radius >= 6
    else => true
  }
}

fn digging_left(shape: Crescent) -> Digging? {
  if shape.dug_cm == deepest_dig_cm { return none }
  if shape.is_dug() { :deepen } else { :begin }
}

// `levelled` is the crescent as Level the tips would leave it. The tips are stuck if they're out of
// level, and no facing would mend that.
data Tips { tilt_cm: Int, levelled: Crescent, would_turn: Bool, are_stuck: Bool }

fn Tips.new(terrain: Terrain, shape: Crescent) -> Tips {
  (best, tilt) = (Levelling(terrain, shape), layout.tilt(terrain, shape).abs())
  Tips {
    tilt_cm: (tilt * 100.0).round().to_int_clamped(),
    levelled: best.crescent,
    would_turn: best.crescent != shape,
    are_stuck: best.is_stuck and tilt > level_enough,
  }
}

fn leaks_off_the_plot(terrain: Terrain, crescent: Crescent) -> Bool {
  rim = in_metres(Bank(terrain, crescent).rim.height)
  crescent.bank_points()
    .any(at => not terrain.plot.covers(at) and terrain.height(at) < rim - least_leak)
}

// A higher bank is wider too. Once a tip is the rim, its side can take more room than it adds.
fn higher_bank_helps(terrain: Terrain, crescents: [Crescent], tree: Tree) -> Bool {
  tree.may_breach
    and tree.crescent.with_next_bank() is some(higher)
    and gains_by(terrain, crescents, tree, higher)
}

// Levelling can lower the rim instead, if that's then the bank's top or a sill.
fn levelling_helps(terrain: Terrain, crescents: [Crescent], tree: Tree, tips: Tips) -> Bool {
  if not tips.would_turn or tips.tilt_cm < least_tilt_cm or tree.may_breach { return false }
  Bank(terrain, tips.levelled).rim.way == :tip or gains_by(terrain, crescents, tree, tips.levelled)
}

// Whether a tree's basin would have more room with this crescent in place of its own.
fn gains_by(terrain: Terrain, crescents: [Crescent], tree: Tree, changed: Crescent) -> Bool {
  hillside = Hillside(terrain, crescents.map(it => if it.id == changed.id { changed } else { it }))
  room = Watering.brimful(hillside).held_at(:tree(changed.id))
  terrain.grid.litres(room) > terrain.grid.litres(tree.capacity)
}
