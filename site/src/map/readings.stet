// The pegs where the ground's height was measured.
import vectors { vec2 }
import ../grove/plan { Reading }
import ../grove/plot { Point }
import ../state/document
import ../state/editor
import ../state/results
import ./pointer

pub view Readings(unit: F64) {
  for at, reading in document.current.readings key at {
    if document.current.plot.has(reading.at) { <Peg at={at} reading={reading} unit={unit}/> }
  }
  if editor.choice is :spot(spot) {
    <g class="new-peg" transform="translate({spot.point().x} {spot.point().y}) scale({unit})">
      <circle r="8"/>
      <path d="M-13 0h26M0 -13v26"/>
    </g>
  }
}

view Peg(at: Size, reading: Reading, unit: F64) {
  point = reading.at.point()
  label = label_offset(point / unit, F64(document.current.plot.width) / unit)

  <g
    class="peg"
    class.set-aside={results.survey.is_set_aside.get(at) == true}
    class.chosen={editor.choice == :reading(reading)}
    transform="translate({point.x} {point.y}) scale({unit})"
    on.pointerdown={pointer.begin(event, :peg(at, reading))}
    on.pointermove={}
  >
    <circle class="grip" r="20"/>
    <rect x={label.x - 28.0} y={label.y - 9.0} width="56" height="18" rx="9"/>
    <text x={label.x} y={label.y + 4.0}>"{reading.height}"</text>
    <circle r="4.5"/>
  </g>
}

// A label sits above its peg, but steps inward near an edge, where it would hide the rulers.
fn label_offset(peg: Point, width: F64) -> Point {
  near = 40.0
  across = if peg.x < near { 30.0 } else if peg.x > width - near { -30.0 } else { 0.0 }
  vec2(across, if peg.y < near { 16.0 } else { -16.0 })
}
