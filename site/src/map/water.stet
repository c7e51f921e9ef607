// The ground that drains to each tree, and the water that runs and stands on it.
import ../grove/watering { Watering }
import ../state/editor
import ../state/results
import ../water/surface { Patch }
import ./outline

pub view Catchments() {
  for i, tree in results.grove.trees key tree.crescent.id {
    <Region
      patches={tree.catchment}
      class="catchment"
      class.chosen={tree.crescent == editor.chosen}
      data-tree={tree.crescent.id}
      data-verdict={results.harvest.outcomes[i].verdict.name}
    />
  }
}

// Hatches the ground that the trees above have taken from the chosen one.
pub view LostGround(unit: F64) {
  tree = results.grove.trees.first_where(it => it.crescent == editor.chosen) else return

  <pattern
    id="hatching"
    width="7"
    height="7"
    patternUnits="userSpaceOnUse"
    patternTransform="rotate(45) scale({unit})"
  >
    <rect width="1.6" height="7" fill="#c0301c"/>
  </pattern>
  <Region patches={tree.lost_ground()} class="lost"/>
}

view Region(patches: List<Patch>, ...path) {
  // As a live value, the outline is only traced again when its patches change.
  live traced = outline.round_patches(results.terrain.grid, patches)

  <path d={@traced} .../>
}

pub view Water(watering: Watering) {
  hillside = results.grove.hillside

  for spill in watering.spills key spill.rim.inside {
    litres = hillside.grid.litres(spill.volume)
    if litres == 0 { continue }
    course = [spill.rim.inside] + hillside.drainage.path(spill.rim.outside)
    <path
      class="stream"
      data-from={spill.from.first()}
      d={outline.along_patches(hillside.grid, course)}
      stroke-width={stream_width(litres)}
    />
  }
  for i, pond in watering.ponds key i {
    <Region patches={pond.patches} class="pond"/>
  }
}

// In metres. A trickle still shows, and a torrent doesn't hide the trees.
fn stream_width(litres: Int) -> F64 { min(0.05 + 0.007 * F64(litres).sqrt(), 0.6).round_to(2) }
