// The crescents and their trees.
import ../grove/crescent { Crescent }
import ../grove/harvest { Outcome, Verdict }
import ../grove/plot { Point }
import ../words
import ./outline

pub view Bank(shape: Crescent) {
  foot = shape.base_width() / 2.0

  <path class="shadow" d={sliver(shape, -foot, foot)} transform="translate(0.08 0.14)"/>
  <path class="bank" d={sliver(shape, -foot, foot)}/>
  <path class="inner-face" d={sliver(shape, -foot, 0.0)}/>
}

// The strip between two distances from the bank's top, tapering toward the tips.
fn sliver(shape: Crescent, inner: F64, outer: F64) -> Text {
  outline.polyline(bank_edge(shape, outer) + bank_edge(shape, inner).reversed()) + "Z"
}

fn bank_edge(shape: Crescent, distance: F64) -> List<Point> {
  (centre, forward) = (shape.centre(), shape.forward())
  shape.bank_points().map(point => {
    outward = (point - centre) / shape.reach()
    point + outward * (distance * (0.15 + 0.85 * outward.dot(forward).abs().sqrt()))
  })
}

// An olive's crown from above, about 32 units across.
pub view Crown() {
  <circle class="shade" cx="2" cy="4" r="14"/>
  for turn in 0..22 {
    <path
      class="leaf"
      class.silver={turn < 11}
      d="M0 -5q6 -6 1 -13q-7 6 -1 13"
      transform="rotate({turn * 360 / 11 + turn / 11 * 16})"
    />
  }
  <circle class="heart" r="10"/>
}

pub view PlantedTree(shape: Crescent, outcome: Outcome, unit: F64) {
  at = shape.tree.point()

  <g class="tree" data-tree={shape.id} data-verdict={outcome.verdict.name}>
    <Bank shape={shape}/>
    <g transform="translate({at.x} {at.y}) scale({min(unit, shape.reach() / 46.0)})">
      <Crown/>
      <text class="tree-number" y="4">"{shape.id}"</text>
    </g>
  </g>
}

// It's drawn apart from its tree, so that no other tree's bank can cover it.
pub view TreeLabel(shape: Crescent, outcome: Outcome, unit: F64) {
  foot = shape.bank_points().max_by(point => point.y.ordered_bits())?.y else 0.0
  size = min(unit, shape.reach() / 30.0)

  <g
    class="tree-label"
    data-verdict={outcome.verdict.name}
    transform="translate({shape.tree.point().x} {foot + shape.base_width() / 2.0}) scale({size})"
  >
    <text y="14">"{words.litres(outcome.share.held)}{tag(outcome.verdict)}"</text>
  </g>
}

// The verdict is written out too, for those who can't tell the colours apart.
table tag(verdict: Verdict) -> Str {
  :watered => ""
  :starved => ", starved"
  :thirsty => ", thirsty"
  :shallow => ", shallow"
}
