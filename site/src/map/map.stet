// The map of the plot, seen from above with north at the top.
import extra/zoomable { Zoomable }
import ../state/editor
import ../state/playback
import ../state/results
import ./frame { Frame }
import ./ground { Ground, Rulers }
import ./pointer
import ./probe { Caption, DropPath }
import ./readings { Readings }
import ./trees { Bank, Knob, PlantedTree, Sapling, TreeLabel }
import ./water { Catchments, LostGround, Runoff, Water }

live box = Frame(results.plot)

pub view PlotMap() {
  <Caption/>
  <div
    class="sheet"
    style.aspect-ratio={max(@box.width / @box.height, 0.8)}
    on.pointermove={pointer.follow(event)}
    on.pointerup={pointer.finish(event)}
    on.pointercancel={pointer.cancel()}
    on.pointerleave={pointer.leave()}
  >
    <Zoomable label="Map" fills={true}><Drawing/></Zoomable>
    if playback.is_playing { <div class="rain"></div> }
  </div>
}

view Drawing() {
  <svg
    id="map"
    class.placing={editor.is_placing or editor.step == :ground}
    viewBox="{@box.left} {@box.top} {@box.width} {@box.height}"
    role="group"
    aria-label="The plot"
    on.pointerdown={pointer.begin(event, :ground)}
  >
    <Ground/>
    <Rulers frame={@box}/>
    if editor.step == :ground {
      <g opacity="0.3">
        for shape in results.crescents { <Bank shape={shape}/> }
      </g>
      <Readings unit={@box.unit}/>
    } else {
      <Catchments/>
      <LostGround unit={@box.unit}/>
      <Runoff/>
      <Water watering={playback.now.watering}/>
      if probe.drop is some(point) and not editor.is_placing { <DropPath from={point}/> }
      <Trees/>
    }
  </svg>
}

view Trees() {
  for i, tree in results.grove.trees key tree.crescent.id {
    <PlantedTree shape={tree.crescent} outcome={playback.now.outcomes[i]} unit={@box.unit}/>
  }
  for i, tree in results.grove.trees key tree.crescent.id {
    <TreeLabel shape={tree.crescent} outcome={playback.now.outcomes[i]} unit={@box.unit}/>
  }
  if editor.chosen is some(shape) { <Knob shape={shape} unit={@box.unit}/> }
  if editor.is_placing and pointer.hover is some(point) {
    <Sapling shape={editor.sapling_at(point)} unit={@box.unit}/>
  }
}
