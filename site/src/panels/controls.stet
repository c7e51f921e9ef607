// Labelled fields that the panels share.
import ../grove/plot { Distance, Spot }
import ../state/document

// `on.slide` should preview its change, which is kept as one step when the slider is let go. A
// browser sends no change event for a drag that ends on the step where it began, though an amount
// that was between two steps has changed. So that event is only relied on for the keys.
pub view Slider(
  label: Str,
  amount: Int,
  shown: Str,
  low: Int,
  high: Int,
  step: Int = 1,
  on.slide: Int,
) {
  <label class="slider">
    <span>{label}</span>
    <input
      type="range"
      aria-label={label}
      aria-valuetext={shown}
      min={low}
      max={high}
      step={step}
      value={amount}
      on.input={on.slide(value)}
      on.change={document.keep_preview()}
      on.pointerup={document.keep_preview()}
      on.pointercancel={document.drop_preview()}
    />
    <b>{shown}</b>
  </label>
}

pub view SpotFields(spot: Spot, on.move: Spot) {
  east: Distance = spot.east
  south: Distance = spot.south

  <label>
    "East (m)"
    <input inputmode="decimal" value={east} on.change={on.move(Spot { east: value, south })}/>
  </label>
  <label>
    "South (m)"
    <input inputmode="decimal" value={south} on.change={on.move(Spot { east, south: value })}/>
  </label>
}
