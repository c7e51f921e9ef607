// The ground that drains to each tree, and the water that runs and stands on it.
import vectors { vec2 }
import ../grove/grove { is_at_notch }
import ../grove/hillside { Hillside }
import ../grove/plot { Plot }
import ../grove/watering { Spill, Watering }
import ../state/editor
import ../state/playback
import ../state/results
import ../water/surface { Patch }
import ./outline

const streak_count = 300
const streak_patches = 16

pub view Catchments() {
  for i, tree in results.grove.trees key tree.crescent.id {
    <Region
      patches={tree.catchment}
      class="catchment"
      class.chosen={tree.crescent == editor.chosen}
      data-tree={tree.crescent.id}
      data-verdict={playback.state_of(playback.now.outcomes[i])}
    />
  }
}

// Hatches the ground that the trees above have taken from the chosen one.
pub view LostGround(unit: F64) {
  tree = results.grove.trees.first_where(it => it.crescent == editor.chosen) else return

  <pattern
    id="hatching"
    width="7"
    height="7"
    patternUnits="userSpaceOnUse"
    patternTransform="rotate(45) scale({unit})"
  >
    <rect width="1.6" height="7" fill="#c0301c"/>
  </pattern>
  <Region patches={tree.lost_ground()} class="lost"/>
}

view Region(patches: List<Patch>, ...path) {
  // As a live value, the outline is only traced again when its patches change.
  live traced = outline.round_patches(results.terrain.grid, patches)

  <path d={@traced} .../>
}

// Streaks that show which way the rain runs, once it's falling faster than it soaks in.
pub view Runoff() {
  live is_running = playback.is_playing and playback.now.account.rain > playback.now.account.soaked
  live courses = if @is_running { streaks(results.grove.hillside, results.plot) } else { [] }

  for i, course in @courses key i {
    <path class="streak" d={course} pathLength="10" style.animation-delay="{-(i * 137 % 1000)}ms"/>
  }
}

// Steps of these two sizes scatter the starts evenly, with no rows or columns to be seen.
fn streaks(land: Hillside, size: Plot) -> List<Text> {
  List.filled_by(streak_count, i => {
    start = vec2(
      (F64(i) * 0.7549).floor_mod(1.0) * F64(size.width),
      (F64(i) * 0.5698).floor_mod(1.0) * F64(size.length),
    )
    course = land.drainage.path(land.grid.patch_at(start))
    outline.along_patches(land.grid, course[..min(course.size, streak_patches)])
  })
}

pub view Water(watering: Watering) {
  hillside = results.grove.hillside

  for spill in watering.spills key spill.rim.inside {
    litres = hillside.grid.litres(spill.volume)
    if litres == 0 { continue }
    <path
      class="stream"
      data-from={spill.from.first()}
      d={stream(hillside, spill)}
      stroke-width={stream_width(litres)}
    />
  }
  for i, pond in watering.ponds key i {
    <Region patches={pond.patches} class="pond"/>
  }
}

// A spillway's outlet can be a patch or two from its peg, but its stream is drawn through the
// notch.
fn stream(land: Hillside, spill: Spill) -> Text {
  course = [spill.rim.inside] + land.drainage.path(spill.rim.outside)
  bank = land.banks.first_where(
    it => spill.from.has(it.crescent.id) and is_at_notch(land.grid, it, spill.rim.inside)
  ) else return outline.along_patches(land.grid, course)
  (peg, foot) = (bank.rim.at, bank.crescent.half_base())
  outward = (peg - bank.centre) * (foot / bank.crescent.reach())
  points = course.map(patch => land.grid.middle_of(patch))
  clear = points.find_where(
    point => (point - peg).length() > 2.0 * foot and bank.inset(point) < 0.0
  ) else points.size
  outline.polyline(
    [peg - outward, peg] + outline.smoothed([peg + outward] + points[clear..], is_ring: false)
  )
}

// In metres. A trickle still shows, and a torrent doesn't hide the trees.
fn stream_width(litres: Int) -> F64 { min(0.05 + 0.007 * F64(litres).sqrt(), 0.6).round_to(2) }
