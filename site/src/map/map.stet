// The map of the plot, seen from above with north at the top.
import ../state/results
import ./frame { Frame }
import ./ground { Ground, Rulers }
import ./trees { PlantedTree, TreeLabel }
import ./water { Catchments, Water }

pub view PlotMap() {
  live box = Frame(results.plot)

  <svg
    id="map"
    viewBox="{@box.left} {@box.top} {@box.width} {@box.height}"
    role="group"
    aria-label="The plot"
  >
    <Ground/>
    <Rulers frame={@box}/>
    <Catchments/>
    <Water watering={results.harvest.watering}/>
    for i, tree in results.grove.trees key tree.crescent.id {
      <PlantedTree shape={tree.crescent} outcome={results.harvest.outcomes[i]} unit={@box.unit}/>
    }
    for i, tree in results.grove.trees key tree.crescent.id {
      <TreeLabel shape={tree.crescent} outcome={results.harvest.outcomes[i]} unit={@box.unit}/>
    }
  </svg>
}
