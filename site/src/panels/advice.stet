// Says in words why a tree fares as it does, and what would help.
import ../grove/bank { Bank }
import ../grove/crescent { Crescent, deepest_dig_cm }
import ../grove/grid { in_metres }
import ../grove/grove { Tree }
import ../grove/harvest { Outcome }
import ../grove/hillside { Hillside }
import ../grove/layout { Levelling }
import ../grove/terrain { Terrain }
import ../grove/watering { Watering }
import ../words

// Tips that differ by fewer centimetres than this are as level as anyone could dig them.
const least_tilt_cm = 3

// Ground that falls less than this holds next to nothing behind a crescent of any size.
const least_fall = 0.005

// A gap in the bank that's fewer metres than this below the rim lets next to nothing out.
const least_leak = 0.01

pub fn explain(
  terrain: Terrain,
  crescents: [Crescent],
  tree: Tree,
  outcome: Outcome,
  need: Int,
) -> Text {
  short = "It's {words.litres(need - outcome.share.held)} short"
  match outcome.verdict {
    :watered => "It has the {words.litres(need)} that it needs."
    :starved => "{short}, since {loss(terrain, tree)}. Try Share water, or move it below a gap."
    :thirsty => "{short}. Too little runs off the ground above it in this storm."
    :shallow => {
      capacity = words.litres(outcome.capacity)
      "{short}, and its basin can only hold {capacity}. {how_to_deepen(terrain, crescents, tree)}"
    }
  }
}

pub fn warnings(tree: Tree) -> List<Text> {
  tree.warnings().map(warning => match warning {
    :flood => "The tree can be flooded, and its litres may be far too high."
    :breach => "When it's full, it spills over the bank and may cut through it. Raise the bank."
    :idle_spillway => "Its spillway is too high to run."
    :bypassed_spillway => "Some of its overflow can miss the spillway, and leave by another way."
    :overlap(ids) => "It overlaps the crescent of {words.trees(ids)}."
    :edge => "Its bank crosses the edge of the plot."
  })
}

fn loss(terrain: Terrain, tree: Tree) -> Text {
  area = words.area(terrain.grid.square_metres(tree.lost_ground().size))
  "the hatched {area} above it are cut off by {words.trees(tree.rivals.map(it => it.id))}"
}

fn how_to_deepen(terrain: Terrain, crescents: [Crescent], tree: Tree) -> Text {
  // He's never told to level the tips when Level the tips would change nothing.
  claim if result.contains("level them") {
    layout.levelled(terrain, tree.crescent) != tree.crescent
  }

  // Advice to widen it, or that the ground is level, comes with advice to dig while he still can.
  claim if result.starts_with("Make the crescent wider")
      or result.starts_with("The ground is level") {
    result.contains("dig the floor") == (tree.crescent.dug_cm < 20)
  }

  if tree.outflow is :running | :bypassed { return "Raise the sill, or remove the spillway." }
  best = Levelling(terrain, tree.crescent)
  would_turn = best.crescent != tree.crescent
  tilt = layout.tilt(terrain, tree.crescent).abs()

  // A higher bank is wider too. Once a tip is the rim, its side can take more room than it adds.
  should_raise = tree.may_breach
    and tree.crescent.with_next_bank() is some(higher)
    and gains_by(terrain, crescents, tree, higher)
  first = before_the_tips(terrain, tree, would_turn, should_raise)
  if best.is_stuck and tilt > layout.level_enough {
    stuck = "Its tips can't be levelled here, so try another spot."
    return if first is some(step) { "{step} {stuck}" } else { stuck }
  }

  if first is some(step) { return step }
  tilt_cm = (tilt * 100.0).round().to_int_clamped()
  if would_turn and tilt_cm >= least_tilt_cm and not tree.may_breach {
    // Levelling can lower the rim instead, if that's then the bank's top or a sill.
    stays_at_a_tip = Bank(terrain, best.crescent).rim.way == :tip
    if stays_at_a_tip or gains_by(terrain, crescents, tree, best.crescent) {
      return "One tip is {tilt_cm} cm below the other, so level them."
    }
  }

  widen_or_dig(tree.crescent)
}

fn widen_or_dig(shape: Crescent) -> Text {
  claim result.contains("wider") == (shape.radius < 6) and not result.contains("level them")
  claim result.contains("dig the floor") == (shape.dug_cm < 20)

  match (shape.is_widest(), shape.dug_cm) {
    (false, 0) => "Make the crescent wider, or dig the floor."
    (false, crescent.deepest_dig_cm) => "Make the crescent wider."
    (false, _) => "Make the crescent wider, or dig the floor deeper."
    (true, 0) => "To hold more, dig the floor."
    (true, crescent.deepest_dig_cm) => "It's as wide and as deep as it goes, so try another spot."
    (true, _) => "To hold more, dig the floor deeper."
  }
}

// Only the lowest way out matters, so nothing else is worth mending until that has been.
fn before_the_tips(terrain: Terrain, tree: Tree, would_turn: Bool, should_raise: Bool) -> Text? {
  fall = terrain.spline.fall(tree.crescent.tree.point())
  if fall.length() < least_fall {
    level = "The ground is level here, so water runs out between the tips."
    return match tree.crescent.dug_cm {
      0 => "{level} To hold more, dig the floor."
      crescent.deepest_dig_cm => level
      else => "{level} To hold more, dig the floor deeper."
    }
  }

  // A levelled crescent can face a shade uphill, if it was turned the full 90 degrees.
  if would_turn and fall.dot(tree.crescent.forward()) < 0.0 {
    return "It faces uphill, so turn it round."
  }

  if leaks_off_the_plot(terrain, tree.crescent) {
    return "It leaks where its bank is off the plot, so move it further in."
  }

  if should_raise { "Make the bank higher." } else { none }
}

// Whether a tree's basin would have more room with this crescent in place of its own.
fn gains_by(terrain: Terrain, crescents: [Crescent], tree: Tree, changed: Crescent) -> Bool {
  hillside = Hillside(terrain, crescents.map(it => if it.id == changed.id { changed } else { it }))
  room = Watering.brimful(hillside).held_at(:tree(changed.id))
  terrain.grid.litres(room) > terrain.grid.litres(tree.capacity)
}

fn leaks_off_the_plot(terrain: Terrain, crescent: Crescent) -> Bool {
  rim = in_metres(Bank(terrain, crescent).rim.height)
  crescent.bank_points()
    .any(at => not terrain.plot.covers(at) and terrain.height(at) < rim - least_leak)
}
