// Follows a raindrop from under the mouse or from a spot that's typed in, and otherwise says what
// the map is for.
import ../grove/plot { Distance, Point, Spot }
import ../state/editor
import ../state/results
import ../water/surface { centimetre }
import ../words
import ./ground
import ./outline
import ./pointer

var east: Distance? = none
var south: Distance? = none
live typed = spot_at(@east, @south)

// Where the raindrop that's drawn has fallen.
pub live drop: Point? = if pointer.hover is some(point) {
  point
} else if editor.step == :storm and @typed is some(spot) and results.plot.has(spot) {
  spot.point()
} else {
  none
}

fn spot_at(across: Distance?, down: Distance?) -> Spot? {
  Spot { east: try across, south: try down }
}

pub view DropFields() {
  <div class="side-by-side">
    <label>"Raindrop east (m)" <input inputmode="decimal" value={edit @east}/></label>
    <label>"Raindrop south (m)" <input inputmode="decimal" value={edit @south}/></label>
  </div>
  <p class="raindrop muted" role="status">
    match @typed {
      some(spot) if results.plot.has(spot) => "{describe(spot.point())}"
      some(_) => "That's off the plot."
      none => "Give a spot, to see where its rain runs."
    }
  </p>
}

pub view DropPath(from: Point) {
  land = results.grove.hillside

  <path
    class="drop-path"
    d={outline.along_patches(land.grid, land.drainage.path(land.grid.patch_at(from)))}
  />
}

pub view Caption() {
  <div class="caption">
    <p class="hint">{hint()}</p>
    <p class="reading muted">
      if pointer.hover is some(point) { {describe(point)} } else { {legend()} }
    </p>
  </div>
}

fn hint() -> Str {
  if editor.step == :ground { return "Click where you measured a height, or drag a peg." }
  if editor.is_placing { return "Click the ground to plant a tree." }
  if editor.chosen is not none {
    return "Drag the tree to move it, or its knob to turn the bank."
  }

  if results.crescents.is_empty() { return "Plant some trees to catch this rain." }
  "Drag a tree to move it, or click it to see how it fares."
}

fn legend() -> Text {
  if editor.chosen is not none {
    return "The deeper tint drains to it. Any hatched ground would too, but for the trees above."
  }

  if editor.step != :ground {
    return "Tinted ground drains to the tree below it. Blue lines are overflow."
  }

  "Contours are {ground.contours.interval / centimetre} cm apart, and paler ground is higher."
}

fn describe(point: Point) -> Text {
  land = results.grove.hillside
  height = results.terrain.spline.height(point).round_to(2).to_fixed(2)
  place = words.toward(land.place_of(land.grid.patch_at(point)))
  "{point.x.abs().to_fixed(1)} m east, {point.y.abs().to_fixed(1)} m south, {height} m high. Rain here runs {place}."
}
