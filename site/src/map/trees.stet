// The crescents and their trees.
import ../grove/crescent { Crescent, Spillway, direction_of, notch_width }
import ../grove/harvest { Outcome, Verdict }
import ../grove/plot { Point }
import ../state/editor
import ../state/playback
import ../words
import ./outline
import ./pointer

const leaves_in_ring = 10

pub view Bank(shape: Crescent) {
  foot = shape.half_base()

  <path class="shadow" d={sliver(shape, -foot, foot)} transform="translate(0.08 0.14)"/>
  <path class="bank" d={sliver(shape, -foot, foot)}/>
  <path class="inner-face" d={sliver(shape, -foot, 0.0)}/>
  if shape.spillway is some(spillway) {
    <g class="stones">
      for i, side in notch_sides(shape, spillway) key i {
        for step in -1..=1 {
          at = bank_edge(shape, side, F64(step) * 0.7 * foot)
          <circle cx={at.x.round_to(2)} cy={at.y.round_to(2)} r="0.11"/>
        }
      }
    </g>
  }
}

// In degrees from the belly.
fn notch_sides(shape: Crescent, spillway: Spillway) -> [F64; 2] {
  half = (notch_width / 2.0 / shape.reach()).to_degrees()
  [F64(spillway.position) - half, F64(spillway.position) + half]
}

// The strip between two distances from the bank's top, with a gap for any spillway.
fn sliver(shape: Crescent, inner: F64, outer: F64) -> Text {
  spillway = shape.spillway else return strip(shape, -90.0, 90.0, inner, outer)
  [left, right] = notch_sides(shape, spillway)
  strip(shape, -90.0, left, inner, outer) + strip(shape, right, 90.0, inner, outer)
}

fn strip(shape: Crescent, from: F64, to: F64, inner: F64, outer: F64) -> Text {
  turns = List.filled_by(37, step => from + (to - from) * F64(step) / 36.0)
  (outside, inside) =
    (turns.map(it => bank_edge(shape, it, outer)), turns.map(it => bank_edge(shape, it, inner)))
  outline.polyline(outside + inside.reversed()) + "Z"
}

// The bank is drawn tapering toward its tips.
fn bank_edge(shape: Crescent, degrees: F64, distance: F64) -> Point {
  taper = 0.15 + 0.85 * degrees.to_radians().cos().abs().sqrt()
  shape.on_bank(degrees) + direction_of(F64(shape.facing) + degrees) * (distance * taper)
}

// An olive's crown from above. It's drawn small enough to leave the pond in view.
view Crown(shape: Crescent, unit: F64, children: view()) {
  at = shape.tree.point()

  <g transform="translate({at.x} {at.y}) scale({min(unit, shape.reach() / 46.0)})">
    <circle class="shade" cx="2" cy="4" r="14"/>
    for leaf in 0..2 * leaves_in_ring {
      is_under = leaf < leaves_in_ring
      turn = leaf * 360 / leaves_in_ring + if is_under { 180 / leaves_in_ring } else { 0 }
      <path
        class="leaf"
        class.silver={is_under}
        d="M0 -5q6 -6 1 -13q-7 6 -1 13"
        transform="rotate({turn})"
      />
    }
    <circle class="heart" r="10"/>
    children()
  </g>
}

pub view PlantedTree(shape: Crescent, outcome: Outcome, unit: F64) {
  <g
    id="tree-{shape.id}"
    class="tree"
    data-tree={shape.id}
    data-verdict={playback.state_of(outcome)}
    role="button"
    tabindex="0"
    aria-label="Tree {shape.id}, {playback.state_of(outcome)}"
    on.focus={editor.choose_tree(shape.id)}
    on.keydown.enter={editor.choose_tree(shape.id)}
    on.keydown={pointer.nudge(event, shape)}
    on.pointerdown={pointer.begin(event, :tree(shape))}
    on.pointermove={}
  >
    <path class="floor" d={outline.polyline(shape.bank_points())}/>
    <Bank shape={shape}/>
    <Crown shape={shape} unit={unit}><text class="tree-number" y="4">"{shape.id}"</text></Crown>
  </g>
}

// The crescent that a click would plant.
pub view Sapling(shape: Crescent, unit: F64) {
  <g class="sapling" data-verdict="watered">
    <Bank shape={shape}/><Crown shape={shape} unit={unit}/>
  </g>
}

// Marks the chosen crescent, and gives it a knob on its uphill side to turn it by.
pub view Knob(shape: Crescent, unit: F64) {
  (centre, foot) = (shape.centre(), shape.half_base())
  at = centre - shape.forward() * (34.0 * unit)

  <path class="chosen" d={sliver(shape, -foot, foot)}/>
  <path class="string" d={outline.polyline([shape.left_tip(), at, shape.right_tip()])}/>
  <g
    class="knob"
    transform="translate({at.x} {at.y}) scale({unit})"
    on.pointerdown={pointer.begin(event, :knob(shape))}
    on.pointermove={}
  >
    <title>"Drag to turn"</title>
    <circle class="grip" r="26"/>
    <circle r="11"/>
    <path d="M5 1.5a5.2 5.2 0 1 1 -1.2 -5l1.7 1.7m0 -4v4h-4"/>
  </g>
}

// It's drawn apart from its tree, so that no other tree's bank can cover it.
pub view TreeLabel(shape: Crescent, outcome: Outcome, unit: F64) {
  foot = shape.bank_points().max_by(point => point.y.ordered_bits())?.y else 0.0
  size = min(unit, shape.reach() / 30.0)

  <g
    class="tree-label"
    data-verdict={playback.state_of(outcome)}
    transform="translate({shape.tree.point().x} {foot + shape.half_base()}) scale({size})"
  >
    <text y="14">"{words.litres(outcome.share.held)}{tag(playback.verdict_so_far(outcome))}"</text>
  </g>
}

// The verdict is written out too, for those who can't tell the colours apart.
fn tag(verdict: Verdict?) -> Text {
  if verdict is some(known) and known != :watered { ", {known.name}" } else { "" }
}
