// The map of the plot, seen from above with north at the top.
import ../state/results
import ./frame { Frame }
import ./ground { Ground, Rulers }

pub view PlotMap() {
  live box = Frame(results.plot)

  <svg
    id="map"
    viewBox="{@box.left} {@box.top} {@box.width} {@box.height}"
    role="group"
    aria-label="The plot"
  >
    <Ground/>
    <Rulers frame={@box}/>
  </svg>
}
