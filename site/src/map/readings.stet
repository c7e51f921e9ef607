// The pegs where the ground's height was measured.
import ../grove/plan { Reading }
import ../state/document
import ../state/editor
import ./pointer

pub view Readings(unit: F64) {
  for at, reading in document.current.readings key at {
    if document.current.plot.has(reading.at) { <Peg at={at} reading={reading} unit={unit}/> }
  }
  if editor.choice is :spot(spot) {
    <g class="new-peg" transform="translate({spot.point().x} {spot.point().y}) scale({unit})">
      <circle r="8"/>
      <path d="M-13 0h26M0 -13v26"/>
    </g>
  }
}

view Peg(at: Size, reading: Reading, unit: F64) {
  point = reading.at.point()

  <g
    class="peg"
    class.chosen={editor.choice == :reading(reading)}
    transform="translate({point.x} {point.y}) scale({unit})"
    on.pointerdown={pointer.begin(event, :peg(at, reading))}
    on.pointermove={}
  >
    <circle class="grip" r="20"/>
    <rect x="-28" y="-25" width="56" height="18" rx="9"/>
    <text y="-12">"{reading.height}"</text>
    <circle r="4.5"/>
  </g>
}
