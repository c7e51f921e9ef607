// Says in words why a tree fares as it does, and what would help.
import ../grove/crescent { Crescent }
import ../grove/grove { Tree }
import ../grove/harvest { Outcome }
import ../grove/remedy { Digging, Remedy, remedies_for }
import ../grove/terrain { Terrain }
import ../words

pub fn explain(
  terrain: Terrain,
  crescents: [Crescent],
  tree: Tree,
  outcome: Outcome,
  need: Int,
) -> Text {
  short = "It's {words.litres(need - outcome.share.held)} short"
  match outcome.verdict {
    :watered => "It has the {words.litres(need)} that it needs."
    :starved => "{short}, since {loss(terrain, tree)}. Try Share water, or move it below a gap."
    :thirsty => "{short}. Too little runs off the ground above it in this storm."
    :shallow => {
      capacity = words.litres(outcome.capacity)
      "{short}, and its basin can only hold {capacity}. {how_to_hold_more(terrain, crescents, tree)}"
    }
  }
}

pub fn warnings(tree: Tree) -> List<Text> {
  tree.warnings().map(warning => match warning {
    :flood => "The tree can be flooded, and its litres may be far too high."
    :breach => "When it's full, it spills over the bank and may cut through it. Raise the bank."
    :idle_spillway => "Its spillway is too high to run."
    :bypassed_spillway => "Some of its overflow can miss the spillway, and leave by another way."
    :overlap(ids) => "It overlaps the crescent of {words.trees(ids)}."
    :edge => "Its bank crosses the edge of the plot."
  })
}

fn loss(terrain: Terrain, tree: Tree) -> Text {
  area = words.area(terrain.grid.square_metres(tree.lost_ground().size))
  "the hatched {area} above it are cut off by {words.trees(tree.rivals.map(it => it.id))}"
}

fn how_to_hold_more(terrain: Terrain, crescents: [Crescent], tree: Tree) -> Text {
  remedies_for(terrain, crescents, tree).map(in_words).join(" ")
}

fn in_words(step: Remedy) -> Text {
  level = "The ground is level here, so water runs out between the tips."
  match step {
    :raise_sill => "Raise the sill, or remove the spillway."
    :level_ground(none) => level
    :level_ground(some(digging)) => "{level} To hold more, {dig(digging)}."
    :turn_round => "It faces uphill, so turn it round."
    :move_in => "It leaks where its bank is off the plot, so move it further in."
    :raise_bank => "Make the bank higher."
    :stuck_tips => "Its tips can't be levelled here, so try another spot."
    :level_tips(tilt_cm) => "One tip is {tilt_cm} cm below the other, so level them."
    :widen(none) => "Make the crescent wider."
    :widen(some(digging)) => "Make the crescent wider, or {dig(digging)}."
    :at_widest(none) => "It's as wide and as deep as it goes, so try another spot."
    :at_widest(some(digging)) => "To hold more, {dig(digging)}."
  }
}

table dig(digging: Digging) -> Str {
  :begin  => "dig the floor"
  :deepen => "dig the floor deeper"
}
