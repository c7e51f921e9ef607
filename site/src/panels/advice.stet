// Says in words why a tree fares as it does, and what would help.
import ../grove/grove { Tree }
import ../grove/harvest { Outcome }
import ../grove/layout
import ../grove/terrain { Terrain }
import ../words

// Tips that differ by fewer centimetres than this are as level as anyone could dig them.
const least_tilt_cm = 3

// Ground that falls less than this holds next to nothing behind a crescent of any size.
const least_fall = 0.005

pub fn explain(terrain: Terrain, tree: Tree, outcome: Outcome, need: Int) -> Text {
  short = "It's {words.litres(need - outcome.share.held)} short"
  match outcome.verdict {
    :watered => "It has the {words.litres(need)} that it needs."
    :starved => "{short}, since {loss(terrain, tree)}. Move it below a gap."
    :thirsty => "{short}. Too little runs off the ground above it in this storm."
    :shallow => {
      capacity = words.litres(outcome.capacity)
      "{short}, and its basin can only hold {capacity}. {how_to_deepen(terrain, tree)}"
    }
  }
}

pub fn warnings(tree: Tree) -> List<Text> {
  var found = List<Text>()
  if tree.may_breach {
    found.push("When it's full, it spills over the bank and may cut through it. Raise the bank.")
  }

  if not tree.overlaps.is_empty() {
    found.push("It overlaps the crescent of {words.trees(tree.overlaps)}.")
  }

  if tree.crosses_edge { found.push("Its bank crosses the edge of the plot.") }
  found
}

fn loss(terrain: Terrain, tree: Tree) -> Text {
  area = words.area(terrain.grid.square_metres(tree.lost_ground().size))
  "the hatched {area} above it are cut off by {words.trees(tree.rivals.map(it => it.id))}"
}

fn how_to_deepen(terrain: Terrain, tree: Tree) -> Text {
  fall = terrain.spline.fall(tree.crescent.tree.point())
  if fall.length() < least_fall {
    return "The ground is level here, so water runs out between the tips."
  }

  if fall.dot(tree.crescent.forward()) < 0.0 { return "It faces uphill, so turn it round." }
  tilt_cm = (layout.tilt(terrain, tree.crescent).abs() * 100.0).round().to_int_clamped()
  if tilt_cm >= least_tilt_cm {
    return "One tip is {tilt_cm} cm below the other, so level them."
  }

  if tree.may_breach { "Make the bank higher." } else { "Make the crescent wider." }
}
