// The side panel for the plot's size and its measured heights.
import icons { Icon }
import widgets/toasts
import ../dialogs/paste_heights { PasteHeightsDialog }
import ../grove/crescent { bearing_of }
import ../grove/plot { Plot, Side }
import ../grove/spline { fixes_a_slope }
import ../state/document
import ../state/editor
import ../state/results
import ../words
import ./heights { HeightForm, HeightList }

pub view GroundPanel() {
  var is_pasting = false

  <hgroup>
    <h2>"The ground"</h2>
    <p class="slope">{describe_slope()}</p>
  </hgroup>
  <PlotSize width={results.plot.width} length={results.plot.length}/>
  <HeightForm key={editor.choice} choice={editor.choice}/>
  if not fixes_a_slope(results.survey.in_use) {
    <p class="alert warning">
      "The slope is a guess until there are three heights that aren't in a line."
    </p>
  }
  <SetAside count={results.survey.is_set_aside.count(it => it)}/>
  <HeightList/>
  <button class="ghost" on.click={@is_pasting = true}>
    <Icon name={icons.clipboard_paste}/>"Paste a survey…"
  </button>
  if @is_pasting { <PasteHeightsDialog on.close={@is_pasting = false}/> }
}

view SetAside(count: Int) {
  if count == 0 { return }

  <p class="alert warning" role="status">
    "{count.with_noun("height is", "heights are")} set aside, for being less than 1 m from an earlier one. "
    "Heights that close can't say how the ground lies further off, so only the earlier one is used."
  </p>
}

view PlotSize(width: Side, length: Side) {
  <div class="side-by-side">
    <label>
      "West to east (m)"
      <input inputmode="numeric" value={width} on.change={resize(Plot { width: value, length })}/>
    </label>
    <label>
      "North to south (m)"
      <input inputmode="numeric" value={length} on.change={resize(Plot { width, length: value })}/>
    </label>
  </div>
}

fn resize(size: Plot) {
  lost = document.current.crescents.count(it => not size.has(it.tree))
  document.change(it => it.resize(size))
  if lost > 0 {
    toasts.show(
      "The smaller plot has lost {lost.with_noun("tree", "trees")}. You can undo that.",
      kind: :warning,
    )
  }
}

fn describe_slope() -> Text {
  fall = results.terrain.overall_fall()
  if fall.length() < 0.001 { return "On the whole, it's level." }
  "It falls {(fall.length() * 100.0).to_fixed(1)}% toward {words.bearing(bearing_of(fall))}."
}
