// Starts a plan from a plot's size and the heights of its corners.
import vectors { vec2 }
import widgets/dialog
import ../grove/plan { Elevation, Plan, Reading }
import ../grove/plot { Plot, Side }
import ../state/editor
import ../state/results

// `east` and `south` are shares of the plot's sides.
table Corner | label: Str   | east: F64 | south: F64 {
  north_west | "North-west" | 0.0       | 0.0
  north_east | "North-east" | 1.0       | 0.0
  south_west | "South-west" | 0.0       | 1.0
  south_east | "South-east" | 1.0       | 1.0
}

pub view NewPlotDialog(on.close) {
  var width: Side? = 30
  var length: Side? = 20
  var heights: List<Elevation?> = [2, 2, 0, 0]

  fn submit() {
    size = Plot { width: @width else return, length: @length else return }
    var fresh = Plan(size, results.weather)
    for corner in Corner.all {
      at = size.nearest_spot(vec2(corner.east * F64(size.width), corner.south * F64(size.length)))
      if @heights[Int(corner)] is some(height) { fresh.measure(Reading { at, height }) }
    }

    editor.open(fresh, :ground)
    on.close()
  }

  <dialog.Dialog aria-label="New plot" on.close={on.close()}>
    <h2>"New plot"</h2>
    <form on.submit={submit()}>
      <div class="side-by-side">
        <label>
          "Width, west to east (m)" <input inputmode="numeric" required value={edit @width}/>
        </label>
        <label>
          "Length, north to south (m)" <input inputmode="numeric" required value={edit @length}/>
        </label>
      </div>
      <p class="muted">
        "Give each corner's height in metres, above any level that you like. Leave out any that you don't know."
      </p>
      <div class="corners">
        for corner in Corner.all {
          <label>{corner.label} <input value={edit @heights[Int(corner)]}/></label>
        }
      </div>
      <footer>
        <button type="button" on.click={on.close()}>"Cancel"</button>
        <button class="primary">"Replace this plan"</button>
      </footer>
    </form>
  </dialog.Dialog>
}
