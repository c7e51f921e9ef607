// Says in words why a tree fares as it does, and what would help.
import ../grove/bank { Bank }
import ../grove/crescent { Crescent, deepest_dig_cm }
import ../grove/grid { in_metres }
import ../grove/grove { Tree }
import ../grove/harvest { Outcome }
import ../grove/layout { Levelling }
import ../grove/terrain { Terrain }
import ../words

// Tips that differ by fewer centimetres than this are as level as anyone could dig them.
const least_tilt_cm = 3

// Ground that falls less than this holds next to nothing behind a crescent of any size.
const least_fall = 0.005

// A gap in the bank that's fewer metres than this below the rim lets next to nothing out.
const least_leak = 0.01

pub fn explain(terrain: Terrain, tree: Tree, outcome: Outcome, need: Int) -> Text {
  short = "It's {words.litres(need - outcome.share.held)} short"
  match outcome.verdict {
    :watered => "It has the {words.litres(need)} that it needs."
    :starved => "{short}, since {loss(terrain, tree)}. Try Share water, or move it below a gap."
    :thirsty => "{short}. Too little runs off the ground above it in this storm."
    :shallow => {
      capacity = words.litres(outcome.capacity)
      "{short}, and its basin can only hold {capacity}. {how_to_deepen(terrain, tree)}"
    }
  }
}

pub fn warnings(tree: Tree) -> List<Text> {
  tree.warnings().map(warning => match warning {
    :flood => "The tree can be flooded, and its litres may be far too high."
    :breach => "When it's full, it spills over the bank and may cut through it. Raise the bank."
    :idle_spillway => "Its spillway is too high to run."
    :bypassed_spillway => "Some of its overflow can miss the spillway, and leave by another way."
    :overlap(ids) => "It overlaps the crescent of {words.trees(ids)}."
    :edge => "Its bank crosses the edge of the plot."
  })
}

fn loss(terrain: Terrain, tree: Tree) -> Text {
  area = words.area(terrain.grid.square_metres(tree.lost_ground().size))
  "the hatched {area} above it are cut off by {words.trees(tree.rivals.map(it => it.id))}"
}

fn how_to_deepen(terrain: Terrain, tree: Tree) -> Text {
  // He's never told to level the tips when Level the tips would change nothing.
  claim if result.contains("level them") {
    layout.levelled(terrain, tree.crescent) != tree.crescent
  }

  // Advice to widen it, or that the ground is level, comes with advice to dig while he still can.
  claim if result.starts_with("Make the crescent wider")
      or result.starts_with("The ground is level") {
    result.contains("dig the floor") == (tree.crescent.dug_cm < 20)
  }

  if tree.outflow is :running | :bypassed { return "Raise the sill, or remove the spillway." }
  best = Levelling(terrain, tree.crescent)
  would_turn = best.crescent != tree.crescent
  tilt = layout.tilt(terrain, tree.crescent).abs()
  first = before_the_tips(terrain, tree, would_turn)
  if best.is_stuck and tilt > layout.level_enough {
    stuck = "Its tips can't be levelled here, so try another spot."
    return if first is some(step) { "{step} {stuck}" } else { stuck }
  }

  if first is some(step) { return step }
  tilt_cm = (tilt * 100.0).round().to_int_clamped()
  if would_turn and tilt_cm >= least_tilt_cm {
    return "One tip is {tilt_cm} cm below the other, so level them."
  }

  match tree.crescent.dug_cm {
    0 => "Make the crescent wider, or dig the floor."
    crescent.deepest_dig_cm => "Make the crescent wider."
    else => "Make the crescent wider, or dig the floor deeper."
  }
}

// Only the lowest way out matters, so nothing else is worth mending until that has been.
fn before_the_tips(terrain: Terrain, tree: Tree, would_turn: Bool) -> Text? {
  fall = terrain.spline.fall(tree.crescent.tree.point())
  if fall.length() < least_fall {
    level = "The ground is level here, so water runs out between the tips."
    return match tree.crescent.dug_cm {
      0 => "{level} To hold more, dig the floor."
      crescent.deepest_dig_cm => level
      else => "{level} To hold more, dig the floor deeper."
    }
  }

  // A levelled crescent can face a shade uphill, if it was turned the full 90 degrees.
  if would_turn and fall.dot(tree.crescent.forward()) < 0.0 {
    return "It faces uphill, so turn it round."
  }

  if leaks_off_the_plot(terrain, tree.crescent) {
    return "It leaks where its bank is off the plot, so move it further in."
  }

  if tree.may_breach { "Make the bank higher." } else { none }
}

fn leaks_off_the_plot(terrain: Terrain, crescent: Crescent) -> Bool {
  rim = in_metres(Bank(terrain, crescent).rim.height)
  crescent.bank_points()
    .any(at => not terrain.plot.covers(at) and terrain.height(at) < rim - least_leak)
}
